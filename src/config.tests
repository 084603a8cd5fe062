test "a setting is replaced or added to, and the rest stay standard" {
  config = parse("# ours\ntest_names = it_* should_?  # two\n\nassertions += expect*\nignore =")
  expect config.matches(:test_names, "should_a") and not config.matches(:test_names, "test_a")
  expect config.matches(:assertions, "expect_ok") and config.matches(:assertions, "assert_ok")
  expect not config.matches(:ignore, "venv")
  expect config.matches(:fail_calls, "fail") and not config.matches(:fail_calls, "job.fail")
}

test "a path is matched by its last name, or with a slash by its end" {
  config = parse("test_files = test_*.py unit/*.t")
  expect config.matches_path(
    :test_files,
    each("test_a.py", "a/test_a.py", "unit/a.t", "a/unit/a.t"),
  )
  expect not config.matches_path(:test_files, each("test_a/b.py", "subunit/a.t", "a.t"))
}

test "a mistake is reported with its line" {
  expect parse("\nasertions = a") fails BadSetting {
    line: 2,
    message: "no setting is named `asertions`",
  }

  expect parse("assertions") fails BadSetting { line: 1, .. }
  expect parse("assertions = a, b") fails BadSetting { line: 1, .. }
}

test "what's shown reads back" {
  config = parse("ignore =\nassertions += a")
  expect parse(config.shown()) == config
}

table Letter | text: Str {
  a          | "a"
  b          | "b"
  any_text   | "*"
  any_char   | "?"
  escape     | `\`
}

test "the shortcut changes no match" (pattern: List<Letter>, name: List<Letter>) {
  pattern_text = pattern.first_items(4).map(letter => letter.text).join("")
  name_text = name.first_items(4).map(letter => letter.text).join("")
  expect Pattern(pattern_text).matches(name_text) == glob.matches_wildcard(pattern_text, name_text)
}
