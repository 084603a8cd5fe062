import ./trial { verdict_of, verdicts_in, verdicts_of }

test "a test that's skipped on every path never runs" {
  top = each(
    "@skip",
    "@pytest.mark.skip(reason='later')",
    "OFF = True\n@skipif(OFF)",
    "skip('all of it')",
  )
  expect verdict_of("assert f()", top) == "always_skipped"
  body = each("skip()", "raise SkipTest()", "if f():\n  skip()\nelse:\n  skip()")
  expect verdict_of("{body}\nassert f()") == "always_skipped"
}

test "a test that may be skipped before its first check is suspect" {
  expect verdict_of("assert f()", top: "@pytest.mark.skipif(not has_db())") == "skipped"
  expect verdict_of("if not has_db():\n  skip()\nassert f()") == "skipped"
  expect verdict_of("try:\n  assert f()\nexcept AssertionError:\n  skip()") == "swallowed"
  expect verdict_of("assert f()", top: "@skipif(False)") == "effective"
  expect verdict_of("assert f()\nskip()") == "effective"
}

test "a test that's allowed to fail is suspect" {
  expect verdict_of("assert f()", top: "@pytest.mark.xfail") == "swallowed"
}

test "a decorator has to be named in the settings" {
  unknown = "? the settings don't say what this decorator does"
  expect verdict_of("assert f()", top: each("@retry(3)", "@skipif('a')")) == unknown
  expect verdict_of("check()", top: "@retry\ndef check(): assert f()") == unknown
  expect verdict_of("assert f()", top: "@retry(3)", settings: "harmless_marks += retry")
    == "effective"
}

test "patches give a test its first parameters, from the bottom up" {
  top = "@patch('shop.tax')\n@patch('shop.rate', return_value=5)\ndef test_a(rate, tax, db):\n"
  expect verdicts_of("{top}  assert rate() == 5 and shop.rate() == 5") == ["test_a: echo"]
  expect verdicts_of("{top}  assert db.total == 5") == ["test_a: effective"]
}

test "a fixture's value is unknown, unless the verdict may depend on the fixture" {
  source = "def test_a(db): assert db.total == 5"
  expect verdicts_of("class A:\n  @property\n  def db(self): assert a\n{source}")
    == ["test_a: effective"]
  expect verdicts_of("@fixture\ndef db():\n  yield connect()\n{source}") == ["test_a: effective"]
  expect verdicts_of("@fixture\ndef db(): return Mock(total=5)\n{source}")[0]
    .starts_with("test_a: ? `db` seems to")
}

test "what a hook or a registered function can change is unknown" {
  expect verdict_of("assert seen == []", top: "seen = []") == "always_true"
  expect verdict_of("assert seen == []", top: "seen = []\ndef setup(): watch(seen)") == "effective"
  expect verdict_of("seen = []\n@app.route\ndef record(): seen.append(1)\nf()\nassert seen == []")
    == "effective"
}

test "a call that may be of any helper is not understood" {
  expect verdict_of("[check][f()](1)", top: "def check(a): assert g(a)")
    == "? the checker can't tell which function is called"
}

test "raising the runner's own error for a skip is a skip" {
  expect verdict_of("raise Skipped('later')") == "always_skipped"
  expect verdicts_of("raise outcomes.Skipped\ndef test_a(): pass") == ["test_a: always_skipped"]
}

test "a loop before a skip doesn't make the test one that can run" {
  expect verdict_of("for a in f():\n  g(a)\nskip()") == "always_skipped"
}

test "a mark for the whole file counts for each of its tests" {
  expect verdict_of("assert f()", top: "pytestmark = pytest.mark.skip('later')") == "always_skipped"
  expect verdict_of("assert f()", top: "pytestmark = [pytest.mark.xfail]") == "swallowed"
}

test "the runner's other calls that end a test count as skips" {
  expect verdict_of("pytest.xfail('later')\nassert f()") == "always_skipped"
  expect verdict_of("pytest.importorskip('numpy')\nassert f()") == "skipped"
}

test "an import at the top of a file may fail" {
  top = "try:\n  import numpy\n  HAS = True\nexcept ImportError:\n  HAS = False\n@skipif(not HAS)"
  expect verdict_of("assert f()", top) == "skipped"
}

test "a fixture that patches or skips isn't taken for a plain value" {
  body = each("with patch('shop.rate', return_value=5) as m:\n    yield m", "pytest.skip('later')")
  expect verdicts_of("@fixture\ndef rate():\n  {body}\ndef test_a(rate): assert rate() == 5")[0]
    .starts_with("test_a: ? `rate` seems to")
}

test "whatever would decide a verdict is noticed in a fixture, however it's reached" {
  (source, name) = each(
    ("checks", "assert_true"),
    ("pytest", "fail"),
    ("unittest.mock", "Mock"),
    ("unittest.mock", "patch"),
    ("pytest", "skip"),
    ("pytest", "importorskip"),
  )
  for fixture in [
    "from {source} import {name}\n@fixture\ndef db(): return {name}('a')",
    "from {source} import {name} as other\n@fixture\ndef db(): return other('a')",
    "def make(): return {name}('a')\n@fixture\ndef db(): return make()",
    "@fixture\ndef base(): return {name}('a')\n@fixture\ndef db(base): return base",
  ] {
    expect verdict_with_db([("conftest.py", fixture)]).starts_with("test_a: ? `db` seems to")
  }
}

test "the words in the code under test say nothing of a fixture that calls it" {
  expect verdict_with_db([
    ("conftest.py", "from shop import connect\n@fixture\ndef db(): return connect()"),
    ("shop.py", "def connect(skip=0, patch=1): return open_db(skip, patch)"),
  ]) == "test_a: effective"
}

fn verdict_with_db(others: [(Str, Str)]) -> Text {
  verdicts_in(others + [("test_a.py", "def test_a(db): assert db.size() == 1"[..])]).join(", ")
}
