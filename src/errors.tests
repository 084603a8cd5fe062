import ./trial { Check, indented, single_file_report, verdict_of }

test "an assertion whose failure is caught and ignored counts for nothing" {
  assertion = each(
    "assert f()",
    "assert_equal(f(), 1)",
    "check(f())",
    "if f(): fail()",
    "with raises(KeyError): f()",
  )
  handler = each(
    "except:",
    "except Exception:",
    "except (KeyError, AssertionError) as e:",
    "except ERRORS:",
  )
  top = "ERRORS = (AssertionError,)\ndef check(a): assert a"
  expect verdict_of("try:\n  {assertion}\n{handler}\n  log()", top) is "swallowed"
}

test "there are many ways to swallow a failure" {
  body = each(
    "with suppress(KeyError, AssertionError):\n  assert f()",
    "with suppress((KeyError, AssertionError)):\n  assert f()",
    "quiet = suppress(Exception)\nwith quiet:\n  assert f()",
    "try:\n  assert f()\nfinally:\n  return",
    "try:\n  assert a\nfinally:\n  if b:\n    return\n  assert c",
    "try:\n  assert a\nexcept AssertionError:\n  if strict:\n    raise",
    "try:\n  assert f()\nexcept AssertionError:\n  if strict:\n    raise",
    "try:\n  try:\n    assert f()\n  except AssertionError:\n    raise\nexcept Exception:\n  pass",
    "try:\n  f()\n  fail()\nexcept Exception:\n  pass",
    "try:\n  a = f()\nexcept OSError:\n  return\nassert a",
    "a = f()\ntry:\n  b = a['id']\nexcept KeyError:\n  return\nassert b",
    "errors = []\ntry:\n  assert f()\nexcept AssertionError as e:\n  errors.append(e)",
    "for a in range(50):\n  try:\n    assert f(a)\n  except AssertionError:\n    continue",
    "while True:\n  try:\n    assert f()\n    break\n  except AssertionError:\n    pass",
    "def quietly(g):\n  try:\n    g()\n  except:\n    pass\ndef check():\n  assert f()\nquietly(check)",
  )
  expect verdict_of(body) == "swallowed"
}

test "a failure that's caught and acted on still counts" {
  body = each(
    "a = f()\ntry:\n  assert a\nexcept KeyError:\n  pass",
    "try:\n  assert f()\nfinally:\n  g()",
    "try:\n  f()\nfinally:\n  with suppress(AssertionError):\n    assert a\n    return\nassert b",
    "try:\n  assert f()\nexcept AssertionError:\n  log()\n  raise",
    "try:\n  assert f()\nexcept Exception as e:\n  raise e",
    "try:\n  assert f()\nexcept Exception as e:\n  raise Wrapped(e) from e",
    "try:\n  assert f()\nexcept AssertionError:\n  assert g()",
    "ok = True\ntry:\n  assert f()\nexcept AssertionError:\n  ok = False\nassert ok",
    "errors = []\nfor a in [1, 2]:\n  try:\n    assert f(a)\n  except AssertionError as e:\n    errors.append(e)\nassert not errors",
    "for a in range(3):\n  try:\n    assert f()\n    return\n  except AssertionError:\n    pass\nfail()",
    "try:\n  assert f()\nexcept:\n  pass\nassert g()",
    "try:\n  f()\nexcept KeyError:\n  raise\nelse:\n  assert g()",
    "with open('a') as file:\n  assert file.read()",
  )
  expect verdict_of(body) == "effective"
}

test "an expected error is a check" {
  body = each(
    "with raises(KeyError):\n  f()",
    "with raises(KeyError):\n  a = f()\n  g(a)",
    "a = f()\nwith raises(TypeError):\n  a + 1",
    "with raises(AssertionError):\n  assert f()",
    "assert_raises(KeyError, f, 1)",
    "try:\n  f()\n  fail()\nexcept KeyError:\n  pass",
    "try:\n  f()\nexcept Exception:\n  return\nfail()",
    "error = None\ntry:\n  f()\nexcept KeyError as e:\n  error = e\nassert error is not None",
    "try:\n  f()\nexcept KeyError:\n  fail()",
  )
  expect verdict_of(body) == "effective"
}

test "an error that isn't insisted on is no check" {
  body = each(
    "try:\n  f()\nexcept KeyError as e:\n  assert e.args",
    "raises(KeyError)\nf()",
    "if a:\n  with raises(KeyError):\n    f()",
    "try:\n  if f():\n    assert g()\nexcept Exception as e:\n  fail(e)",
  )
  expect verdict_of(body) == "bypassed"
  expect verdict_of(
    "try:\n  f()\nfinally:\n  try:\n    if a:\n      assert b\n  finally:\n    pass"
  ) == "bypassed"
  expect verdict_of("try:\n  f()\nfinally:\n  g()") == "no_assertion"
  expect verdict_of("try:\n  f()\nexcept OSError:\n  return\nwith raises(KeyError):\n  g()")
    == "swallowed"
  expect verdict_of("with raises(KeyError):\n  raise KeyError()") == "always_true"
}

test "errors that can't be followed are not understood" {
  expect verdict_of("with raises(ZeroDivisionError):\n  1 / 0")
    .starts_with("? no code under test runs here")
  expect verdict_of("try:\n  assert a\nexcept kinds():\n  pass")
    .starts_with("? the verdict depends on a value")
  expect verdict_of("raise") == "? there's no error to raise again"
}

test "managers count when they're written in brackets" {
  expect verdict_of("with (suppress(AssertionError), open('a')):\n  assert f()") == "swallowed"
  expect verdict_of("with (open('a'), raises(KeyError)):\n  f()") == "effective"
}

test "every way to write several managers means one `with` inside another" {
  managers = [
    "suppress(AssertionError)",
    "raises(KeyError) as error",
    "patch('shop.rate', return_value=5)",
    "(lock)",
    "(a or b).open() as file",
  ]
  (first, second) = (each(managers), each(managers))
  body = each("assert shop.rate() == 5", "f()")
  nested = verdict_of("with {first}:\n  with {second}:\n    {body}")
  for header in ["{first}, {second}", "({first}, {second})", "(\n{first},\n{second},\n)"] {
    expect verdict_of("with {header}:\n  {body}") == nested
  }
}

test "asserting that a caught failure is one still ignores it" {
  check = each("isinstance(e, AssertionError)", "e is not None")
  expect verdict_of("try:\n  assert f()\nexcept Exception as e:\n  assert {check}") == "swallowed"
}

test "nothing that's sure of a caught error makes up for ignoring it" {
  (caught, check) = (each("AssertionError", "Exception"), each(Check.all))
  for sure in [
    "e",
    "e is not None",
    "e != None",
    "isinstance(e, Exception)",
    "isinstance(e, (KeyError, AssertionError))",
  ] {
    for start in ["try:\n  assert f()", "try:\n  check(f())"] {
      body = "{start}\nexcept {caught} as e:\n  log(e)\n{indented(check.of(sure))}"
      expect verdict_of(body, top: "def check(a): assert a") == "swallowed"
    }
  }
}

test "a handler that can still fail the test isn't ignoring the error" {
  check = each("e is None", "not e", "isinstance(e, KeyError)", "'total' in str(e)")
  expect verdict_of("try:\n  assert f()\nexcept Exception as e:\n  assert {check}") == "effective"
  expect verdict_of(
    "try:\n  f()\nexcept Exception as e:\n  assert isinstance(e, KeyError)\nelse:\n  fail()"
  ) == "effective"
}

test "a lookup on the right of `and` only fails if it's reached" {
  body = "seen = \{}\ntry:\n  a = f() and seen['a']\nexcept KeyError:\n  assert g()"
  expect verdict_of(body) == "bypassed"
}

test "`a and b` does just what `if a: b` does" {
  action = each(
    "rows[3]",
    "seen['a']",
    "seen.pop('a')",
    "rows.remove(9)",
    "rows.append(2)",
    "split(rows)",
    "fail()",
    "skip()",
  )
  top = "def split(rows):\n  a, b = rows"
  for ending in [
    "assert g()\nelse:\n  pass",
    "pass\nelse:\n  assert g()",
    "assert g()\nassert rows[1]",
  ] {
    (start, end) = ("rows = [1]\nseen = \{}\ntry:", "except Exception:\n  {ending}")
    by_branch = verdict_of("{start}\n  if a:\n    {action}\n{end}", top)
    for joined in ["a and {action}", "not a or {action}"] {
      expect verdict_of("{start}\n  {joined}\n{end}", top) == by_branch
    }
  }
}

test "an error that's expected of a builtin is no check of the code under test" {
  expect single_file_report("def test_int():\n    assert_raises(ValueError, int, \"a\")")
    .starts_with("""
      not understood  tests/test_shop.py:1 test_int
          line 2: no code under test runs here, and the checker can't tell what else raises
      """)
}

test "`assert_raises(E, f, a)` does just what `f(a)` does under `with assert_raises(E)`" {
  (callee, arguments) = each(
    ("parse", "'a'"),
    ("shop.parse", "a, strict=True"),
    ("int", "'a'"),
    ("int", "a"),
    ("number", "'a'"),
    ("sorted", "rows, key=a"),
    ("rows.remove", "9"),
    ("rows.remove", "a"),
    ("'ab'.index", "'c'"),
    ("a.get", "1"),
    ("m.save", "1"),
    ("m.assert_called_with", "1"),
    ("assert_equal", "a, 1"),
    ("assert_equal", "1, 2"),
    ("assert_almost_equal", "a, a, 3"),
    ("fail", "'why'"),
    ("check", "a"),
    ("check", "0"),
    ("assert_raises", "KeyError, int, 'a'"),
  )
  top = "number = int\ndef check(a): assert a"
  start = "a = f()\nrows = [1]\nm = Mock()"
  for error in ["ValueError", "AssertionError"] {
    expect verdict_of("{start}\nassert_raises({error}, {callee}, {arguments})", top)
      == verdict_of("{start}\nwith assert_raises({error}):\n  {callee}({arguments})", top)
  }
}

test "the arguments of `assert_raises` are worked out before the error is expected" {
  expect verdict_of("assert_raises(KeyError, str, \{}['a'])").starts_with("? no path")
}
