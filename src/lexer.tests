// Shows each line as its number, its indent and its tokens.
fn shown(source: Str) -> List<Text> {
  lex(source, 0).lines.map(line => {
    tokens = line.tokens.map(token => token.text).join(" ")
    "{line.tokens[0].span.line}:{line.indent}: {tokens}"
  })
}

fn damage_in(source: Str) -> Text? {
  problem = try lex(source, 0).damage
  "{problem.span.line}: {problem.message}"
}

test "blank lines and comments are left out" {
  expect shown("a=1 # one\n\n  # two\n  b>=2.5e-3\r\n\tc")
    == ["1:0: a = 1", "4:2: b >= 2.5e-3", "5:8: c"]
  expect shown("\u{feff}größe") == ["1:0: größe"]
}

test "a line goes on inside brackets and after a backslash" {
  expect shown("f(1,\n2)\na = \\\n b\nc") == ["1:0: f ( 1 , 2 )", "3:0: a = b", "5:0: c"]
}

test "a string hides what's in it" {
  expect shown(`a = f"#(\"" + 'x'`) == [`1:0: a = f"#(\"" + 'x'`]
  expect shown("'''\ndef test_a():\n'''\nb") == ["1:0: '''\ndef test_a():\n'''", "4:0: b"]
}

test "damage is reported, and doesn't hide the next definition" {
  expect damage_in("a = 1") is none
  expect damage_in("a\n)") == "2: a bracket is closed that was never opened"
  expect damage_in("f(\ndef g") == "1: a bracket is never closed"
  expect shown("f(\ndef g") == ["1:0: f (", "2:0: def g"]
  expect damage_in("'''a\ndef g") == "1: a string is never closed"
  expect shown("'''a\ndef g") == ["1:0: '''a", "2:0: def g"]
}

test "every token is the text in its span" (source: Text) {
  for line in lex(source, 0).lines {
    for token in line.tokens {
      expect token.text == source[token.span.start..token.span.end]
    }
  }
}
