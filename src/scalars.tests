// The test's own numbers and texts.
import ./trial { Check, single_file_report, verdict_of }

test "a number is changed by every assignment that has an operator" {
  expect verdict_of("rounds = 1\nrounds //= 2\nfor a in range(rounds):\n  assert f()") == "bypassed"
  expect verdict_of("share = 10\nshare /= f()\nassert share == 10") == "effective"
}

test "a number can be multiplied by a list" {
  expect verdict_of("a = 2\na *= [f()]\nassert len(a) == 2") == "always_true"
}

const operators: List<Text> = ["+", "-", "*", "/", "//", "%", "**", "&", "|", "^", "<<", ">>"]

test "for a value that can't change in place, `a += b` and the like mean `a = a + b`" {
  operator = each(operators)
  for left in ["3", "True", "1.5", "'%s'", "(1,)"] {
    start = "a = {left}\nseen = [1]\nlog(seen)"
    for right in ["0", "2", "'b'", "[1]", "(2,)", "f()", "seen"] {
      for use in ["assert a == {left}", "for b in a:\n  assert g()", "if a:\n  assert g()"] {
        expect verdict_of("{start}\na {operator}= {right}\n{use}")
          == verdict_of("{start}\na = a {operator} {right}\n{use}")
      }
    }
  }
}

test "a message that's asserted by mistake checks nothing" {
  expect verdict_of("assert f'the total is \{total()}'") == "always_true"
}

test "a literal after `or` checks nothing, however it's spelled" {
  expect verdict_of(`assert f() == b"a" or b"b"`) == "always_true"
  expect verdict_of(`assert f() == "a\n" or "b\n"`) == "always_true"
}

// The ways for one true value to make a whole condition true.
fn resting_on(value: Str) -> List<Text> {
  [
    value,
    "f() == 1 or {value}",
    "{value} or f()",
    "f() or {value} or g()",
    "(f() or {value}) and (g() or {value})",
    "not (f() and not {value})",
  ]
}

test "a condition that's true whatever the code under test does is never a check" {
  value = each(
    `f"{a} is wrong"`,
    `f"{a}: {a:>{a}}"`,
    `"got %s" % a`,
    `"%(total)5d cents" % a`,
    `"{}\n".format(a)`,
    `"{total} cents".format(total=a)`,
    `"got " + str(a) + str(a)`,
    `message`,
    `b"ok"`,
    `"\n"`,
    `0x20`,
    `-1.5`,
    `2.5 * 2 == 5`,
    `"b" > "a"`,
  )
  start = "a = f()\nmessage = f'got \{a}'\nlog(message)"
  for condition in resting_on(value) {
    for check in Check.all {
      expect verdict_of("{start}\n{check.of(condition)}") != "effective"
    }
  }
}

test "a text or a condition that the code under test can make false is a check" {
  condition = each(
    `f"{f()}"`,
    `f"{f():{g()}}{g()!s}"`,
    `"%s" % f()`,
    `"%(a)s%(b)-s" % f()`,
    `"{}{a}".format(f(), a=g())`,
    `"" + f()`,
    `f"got {f()}" == "got 1"`,
    `f() and 2.5 * 2 == 5`,
    `(f() or 0x20) and g()`,
    `(f() or -1.5) == 2`,
  )
  expect verdict_of("assert {condition}") == "effective"
}

test "1 is equal to True, but isn't it" {
  expect verdict_of("strict = 1\nif strict is True:\n  assert f()") == "bypassed"
}

test "None, True and False are only themselves" {
  (single, other) =
    (each("None", "True", "False"), each("None", "True", "False", "0", "1", "1.0", "''"))
  for asked in ["{single} is {other}", "{other} is {single}"] {
    expect (verdict_of("if {asked}:\n  assert f()") == "effective") == (single == other)
  }
}

test "what only plain values decide is no check" {
  source = """
    def test_int():
        assert_raises(ValueError, int, "a")

    def test_parse():
        assert_raises(ValueError, parse, "a")

    def test_brace():
        assert f"}}" == "}"

    def test_range():
        assert range(0) != []
    """

  expect single_file_report(source) == """
    not understood  tests/test_shop.py:1 test_int
        line 2: no code under test runs here, and the checker can't tell what else raises
    effective       tests/test_shop.py:4 test_parse
    suspect         tests/test_shop.py:7 test_brace: passes by an assertion that can't fail on this path
        line 8: `assert f"}}" == "}"` holds, whatever the code under test does
        the test ends without failing
    suspect         tests/test_shop.py:10 test_range: passes by an assertion that can't fail on this path
        line 11: `assert range(0) != []` holds, whatever the code under test does
        the test ends without failing

    4 tests: 1 effective, 2 suspect, 0 never run, 1 not understood

    """
}

test "a set may be unpacked in any order" {
  expect verdict_of(`a, b = {"x", "y"}` + "\nif a == 'x':\n  assert f()")
    == "? the verdict depends on a value that the checker can't work out"
}

test "no verdict depends on the order in which a set is written" {
  unpacking = each("a, b = SET", "[a, b] = SET", "for a, b in [SET]:\n  pass", "c, (a, b) = 1, SET")
  (one, other) = each(("'x'", "'y'"), ("'x'", "'y', 'x'"), ("'x'", "g()"), ("''", "g()"))
  for use in ["if a == 'x':\n  assert f()", "if b:\n  assert f()", "assert a", "assert f(a) != b"] {
    expect verdict_of("{unpacking.replace("SET", "\{{one}, {other}}")}\n{use}")
      == verdict_of("{unpacking.replace("SET", "\{{other}, {one}}")}\n{use}")
  }
}

test "a check that holds for any order of a set is still one" {
  body = each(
    "a, b = \{'x', 'y', 'x'}\nassert f(a) != b",
    "a, b = \{f(), g()}\nassert a < b",
    "a, = \{'x'}\nif a == 'x':\n  assert f()",
  )
  expect verdict_of(body) == "effective"
}
