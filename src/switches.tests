// Tests that are turned off.
import ./trial {
  only_verdict, suite_report, single_file_report, verdict_of, verdicts_in, verdicts_of,
}

test "a file or a test is turned off by `__test__`" {
  off = """
    __test__ = False

    def test_total():
        assert total() == 250
    """

  shop = """
    def test_old():
        assert total() == 200
    test_old.__test__ = False

    def test_new():
        assert total() == 250
    """

  files: List<(Str, Str)> = [("tests/test_off.py", off), ("tests/test_shop.py", shop)]
  expect suite_report(files) == """
    never run       tests/test_off.py:3 test_total: it's turned off, on line 1 of tests/test_off.py
    never run       tests/test_shop.py:1 test_old: it's turned off, on line 3 of tests/test_shop.py
    effective       tests/test_shop.py:5 test_new

    3 tests: 1 effective, 0 suspect, 2 never run, 0 not understood

    """
}

test "a test with an empty list of cases is turned off" {
  source = """
    import pytest
    from shop import load_cases, price

    RETIRED = []

    @pytest.mark.parametrize("name", RETIRED)
    def test_retired(name):
        assert price(name) == 0

    @pytest.mark.parametrize("name", ["pen", "ink"])
    def test_listed(name):
        assert price(name) > 0

    @pytest.mark.parametrize("name", load_cases())
    def test_loaded(name):
        assert price(name) > 0
    """

  expect single_file_report(source) == """
    never run       tests/test_shop.py:7 test_retired: it's turned off, on line 6 of tests/test_shop.py
    effective       tests/test_shop.py:11 test_listed
    effective       tests/test_shop.py:15 test_loaded

    3 tests: 2 effective, 0 suspect, 1 never run, 0 not understood

    """
}

// Where a value X decides whether test_a runs. TEST stands for its definition.
table Placing | code: Str {
  file        | "__test__ = X\nTEST"
  file_later  | "__test__ = True\nTEST\n__test__ = X"
  function    | "TEST\ntest_a.__test__ = X"
  again       | "TEST\ntest_a.__test__ = False\ntest_a.__test__ = X"
  other_name  | "TEST\nold = test_a\nold.__test__ = X"
  in_loop     | "TEST\nfor old in [test_a]:\n  old.__test__ = X"
  in_helper   | "def retire(old):\n  old.__test__ = X\nTEST\nretire(test_a)"
}

const sound_test = "def test_a(): assert f()"

fn Placing.verdicts(self, value: Str, definition: Str = sound_test) -> List<Text> {
  verdicts_of("OFF = False\n{@code.replace("X", value).replace("TEST", definition)}")
}

test "a test runs just when its `__test__` and its file's are true, however they're set" {
  placing = each(Placing.all)
  for value in ["False", "0", "None", "OFF", "1 > 2"] {
    for definition in [sound_test, "def test_a(): pass", "def test_a(): f(lambda: 1)"] {
      expect placing.verdicts(value, definition) == ["test_a: turned_off"]
    }
  }

  for value in ["True", "1", "not OFF"] { expect placing.verdicts(value) == ["test_a: effective"] }
  expect placing.verdicts("has_db()") == ["test_a: skipped"]
}

test "a test that's turned off when a package is missing may be skipped" {
  owner = each("", "test_a.")
  (start, handler) = ("{sound_test}\ntry:\n  import numpy", "except ImportError:")
  (on, off) = ("{owner}__test__ = True", "{owner}__test__ = False")
  expect verdicts_of("{start}\n{handler}\n  {off}") == ["test_a: skipped"]
  expect verdicts_of("{start}\n  {off}\n{handler}\n  pass") == ["test_a: skipped"]
  expect verdicts_of("{start}\n  {on}\n{handler}\n  {off}") == ["test_a: skipped"]
  expect verdicts_of("{sound_test}\n{off}\ntry:\n  import numpy\n  {on}\n{handler}\n  pass")
    == ["test_a: skipped"]
  expect verdicts_of("{start}\n  {on}\n{handler}\n  pass") == ["test_a: effective"]
  expect verdicts_of("{start}\n  {off}\n{handler}\n  {off}") == ["test_a: turned_off"]
}

test "a handler may set `__test__` to a value from outside" {
  expect verdicts_of("{sound_test}\ntry: import numpy\nexcept: __test__ = FORCED")
    == ["test_a: skipped"]
}

test "only the truth of each `__test__` counts, whatever the `try` and its handler make" {
  owner = each("", "test_a.")
  choices: List<(Str, Bool?)> = [
    ("True", true),
    ("[1]", true),
    ("0", false),
    ("[]", false),
    ("[[], []][1]", false),
    ("g()", none),
  ]
  for (own, is_on) in choices {
    for (handled, is_other_on) in choices {
      code = "try:\n  import numpy\n  {owner}__test__ = {own}\nexcept: {owner}__test__ = {handled}"
      verdict = match (is_on, is_other_on) {
        (some(true), some(true)) => "effective"
        (some(false), some(false)) => "turned_off"
        else => "skipped"
      }

      expect verdicts_of("{sound_test}\n{code}") == ["test_a: {verdict}"]
    }
  }
}

test "a switch turns off nothing but its own file or function" {
  off = ("test_a.py", "__test__ = False\n{sound_test}"[..])
  importer = each("from test_a import test_a", "from test_a import *")
  expect verdicts_in([off, ("test_b.py", importer)]) == ["test_a: effective"]
  expect verdicts_of("{sound_test}\ntest_a.__test__ = False\n{sound_test}")[1]
    == "test_a: effective"
  expect verdict_of("__test__ = False\ntest_it.__test__ = False\nassert f()") == "effective"
  expect verdict_of("test_a()", top: "{sound_test}\ntest_a.__test__ = False") == "effective"
}

// The ways to give a test the cases X.
const parametrizations: List<Text> = [
  "@pytest.mark.parametrize('a', X)",
  "@pytest.mark.parametrize('a', ids=str, argvalues=X)",
  "from pytest import mark\n@mark.parametrize('a', X, ids=[])",
  "cases = pytest.mark.parametrize\n@cases('a', X)",
  "@pytest.mark.parametrize('b', [1])\n@pytest.mark.parametrize('a', X)\n@pytest.mark.slow",
  "CASES = X\n@pytest.mark.parametrize('a', CASES)",
  "def cases(): return X\n@pytest.mark.parametrize('a', cases())",
  "pytestmark = [pytest.mark.parametrize('a', X)]",
]

fn verdict_with_cases(top: Str, bottom: Str = "") -> Text {
  only_verdict("test_a", [("test_a.py", "{top}\ndef test_a(a): assert f(a)\n{bottom}")])
}

test "a test runs unless it's sure to have no cases, however it's given them" {
  top = each(parametrizations)
  for cases in ["[]", "()", "\{}.items()", "range(0)", "[1][1:]", "zip([1], [])", "sorted(set())"] {
    expect verdict_with_cases(top.replace("X", cases)) == "turned_off"
  }

  for cases in ["[0]", "[[]]", "range(999)", "zip([1], [2])", "load()", "shop.ALL", "[] + load()"] {
    expect verdict_with_cases(top.replace("X", cases)) == "effective"
  }
}

test "the cases are worked out at the def, and read once the file is loaded" {
  (start, cases, later, verdict) = each(
    ("[]", "CASES", "CASES.append(1)", "effective"),
    ("[]", "CASES", "fill(CASES)", "effective"),
    ("[]", "CASES", "CASES = [1]", "turned_off"),
    ("[]", "CASES[:]", "CASES.append(1)", "turned_off"),
    ("[]", "CASES", "def setup_module(): fill(CASES)", "turned_off"),
    ("[1]", "CASES", "CASES.clear()", "turned_off"),
    ("[1]", "list(CASES)", "CASES.clear()", "effective"),
    ("\{}", "CASES.items()", "CASES[1] = 2", "effective"),
  )
  top = "CASES = {start}\n@pytest.mark.parametrize('a', {cases})"
  expect verdict_with_cases(top, later) == verdict
}

test "working out the cases changes nothing else that's said of a test" {
  cases = each("[1] if f() else []", "LONG", "checked(1)", "load(seen)", "[][0]")
  top = "seen = []\nLONG = [a for a in f()]\ndef checked(a):\n  assert g()\n  return [1]"
  for body in ["pass", "assert not seen", "assert f()"] {
    expect single_file_report(
      "{top}\n@pytest.mark.parametrize('a', {cases})\ndef test_a(a): {body}"
    ) == single_file_report("{top}\n@pytest.mark.slow\ndef test_a(a): {body}")
  }
}

test "a list that code which isn't followed may have filled is taken to have cases" {
  start = "CASES = []\ndef add(a): CASES.append(a)\ndef register(a, b=None): return add(a)"
  filling = each(
    "@register\ndef case(): pass",
    "@register\nclass Case: pass",
    "@CASES.append\ndef case(): pass",
    "def into(*lists): pass\n@into(CASES)\ndef case(): pass",
  )
  cases = each("CASES", "sorted(CASES)")
  expect verdict_with_cases("{start}\n{filling}\n@pytest.mark.parametrize('a', {cases})")
    == "effective"
  expect verdict_with_cases("{start}\n@pytest.mark.parametrize('a', add(1) or CASES)")
    == "effective"
  expect verdict_with_cases("{start}\n@pytest.mark.parametrize('a', {cases}, ids=register)")
    == "turned_off"
}
