import ./trial { remarks_on, verdict_of, verdicts_of }

const helpers = """
  def check(actual, expected=1):
    assert actual == expected
  def check_twice_removed(actual):
    check(expected=2, actual=actual)
  def check_if(enabled, actual):
    if enabled:
      check(actual)
  def same(value):
    return value
  def is_one(value):
    return value == 1
  def call(function, value):
    function(value)
  def check_chain(node):
    if node is None:
      return
    check_chain(node.next)
    assert node.ok
  def forever():
    forever()
  def unreadable():
    yield
  """

fn with_helpers(body: Str) -> Text { verdict_of(body, top: helpers) }

test "an assertion in a helper counts" {
  body = each(
    "check(f())",
    "check_twice_removed(f())",
    "check_if(True, f())",
    "call(check, f())",
    "alias = check\nalias(f())",
    "a = f()\ndef inner():\n  assert a\ninner()",
    "assert is_one(f())",
  )
  expect with_helpers(body) == "effective"
}

test "a helper's assertion has the same weaknesses as the test's own" {
  expect with_helpers("a = f()\ncheck(a, same(a))") == "self_comparison"
  expect with_helpers("check(1)") == "always_true"
  expect with_helpers(each("check_if(a, f())", "check_if(False, f())", "check", "check_chain(f())"))
    == "bypassed"
  expect with_helpers("is_one(f())") == "no_assertion"
}

test "two calls of a helper are two separate branches" {
  top = "def is_on(a):\n  if a:\n    return True\n  return False"
  expect verdict_of("if is_on(a):\n  return\nif not is_on(b):\n  assert False", top) == "bypassed"
}

test "a helper on the right of `and` or `or` may not run" {
  expect with_helpers(each("a and check(f())", "a or b or check(f())", "a and (b or check(f()))"))
    == "bypassed"
  expect with_helpers(each("True and check(f())", "assert is_one(f()) or is_one(g())"))
    == "effective"
}

test "a path doesn't show a call that `and` or `or` leaves out" {
  top = "def check(a):\n  assert a"
  expect remarks_on("a and check(f())", top) == ["`a` is false"]
  expect remarks_on("a or (b or check(1))", top) == [
    "`a` is false",
    "`b` is false",
    "`check(1)` calls a helper",
    "`assert a` holds, whatever the code under test does",
  ]
}

test "outside code may never call a function that it's given" {
  expect with_helpers("subscribe(check)") == "bypassed"
  expect with_helpers("seen = [0]\ndef record(a):\n  seen[0] = a\nrun(record)\nassert seen == [0]")
    == "effective"
}

test "a helper that can't be followed is not understood, unless a check comes first" {
  expect with_helpers(each("unreadable()", "run(unreadable)"))
    == "? `yield` is outside the syntax here"
  expect with_helpers("forever()") == "? it's nested too deeply"
  expect with_helpers(each("check()", "check(1, 2, 3)", "check(1, other=2)", "check(1, actual=2)"))
    == "? the arguments don't fit the helper's parameters"
  expect with_helpers("check(f())\nunreadable()") == "effective"
}

test "a default or a decorator is worked out where its function is defined" {
  top = "STRICT = False\ndef check(a, strict=STRICT):\n  if strict:\n    assert a\nSTRICT = True"
  expect verdict_of("check(f())", top) == "bypassed"
  expect verdict_of("def check(before=cart.total):\n  assert cart.total == before\nadd()\ncheck()")
    == "effective"
  expect verdicts_of("OFF = True\n@skipif(OFF)\ndef test_a(): assert f()\nOFF = False")
    == ["test_a: always_skipped"]
}

test "a default means the same as a variable that's set just before the `def`" {
  default = each("on", "not on", "[]", "cases", "len(cases)", "cart.total", "f()")
  later = each("pass", "on = not on", "cases = []", "cases.clear()", "cart.add()")
  for use in [
    "if kept:\n    assert f()",
    "assert kept == cart.total",
    "if kept == []:\n    kept.append(1)\n  else:\n    assert f()",
  ] {
    start = "on = False\ncases = [1]"
    by_default = "{start}\ndef check(kept={default}):\n  {use}\n{later}"
    by_variable = "{start}\nkept = {default}\ndef check():\n  {use}\n{later}"
    calls = "check()\ncheck()"
    expect verdict_of("{by_default}\n{calls}") == verdict_of("{by_variable}\n{calls}")
    expect verdict_of(calls, top: by_default) == verdict_of(calls, top: by_variable)
  }
}

test "a default that can't be followed only matters where it's needed" {
  top = "ROWS = [a for a in b]\ndef check(a, rows=ROWS): assert a == rows"
  expect verdict_of("check(f(), 1)", top) == "effective"
  expect verdict_of("check(f())", top) == "? `for` is outside the syntax here"
}
