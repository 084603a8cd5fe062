import ./trial { only_verdict, verdict_of, verdicts_in }

fn verdict_beside_others(top: Str, body: Str, settings: Str = "") -> Text {
  files = [
    ("app/spec/unit/test_a.py", "{top}\ndef test_a():\n  {body}"[..]),
    ("app/spec/checks.py", "ON = True\ndef check(a):\n  if ON:\n    assert a"),
    ("app/spec/kit/__init__.py", "from ..checks import check as verify"),
    ("app/spec/kit/loop.py", "import kit.loop\ndef assert_nothing(a): pass"),
    ("app/spec/listed.py", "__all__ = ['_idle']\ndef _idle(a): assert 1\ndef check(a): pass"),
    ("app/spec/cases.py", "CASES = [1, 2]"),
    ("app/spec/broken.py", "def check(a): assert (a"),
    ("app/shop.py", "def total(): return 5"),
  ]
  only_verdict("test_a", files, settings)
}

test "an assertion in another file's helper counts" {
  (top, body) = each(
    ("from checks import check", "check(f())"),
    ("from checks import check as ok", "ok(f())"),
    ("from checks import *", "check(f())"),
    ("from .. import checks", "checks.check(f())"),
    ("import spec.checks", "spec.checks.check(f())"),
    ("import spec.checks as c", "c.check(f())"),
    ("from kit import verify", "verify(f())"),
    ("", "import checks\n  checks.check(f())"),
  )
  expect verdict_beside_others(top, body) == "effective"
}

test "another file's helper is read for what it does" {
  expect verdict_beside_others("from kit.loop import assert_nothing", "assert_nothing(f())")
    == "bypassed"
  expect verdict_beside_others("import checks\nchecks.ON = False", "checks.check(f())")
    == "bypassed"
  expect verdict_beside_others("from broken import check", "check(f())")
    == "? a bracket is never closed"
}

test "a file with no check in it is code under test, unless the settings name it" {
  expect verdict_beside_others("from shop import total", "assert total() == 5") == "effective"
  (top, body) = ("from cases import CASES", "for a in CASES: assert f(a)")
  expect verdict_beside_others(top, body) == "bypassed"
  expect verdict_beside_others(top, body, "helper_files = spec/*") == "effective"
}

test "an imported name is known by where it came from" {
  expect verdict_of("m = Fake(a=1)\nassert m.a == 1", top: "from unittest.mock import Mock as Fake")
    == "echo"
  expect verdict_of("assert sum([]) == 0", top: "from shop import sum") == "effective"
  expect verdict_of("try:\n  import shop\nexcept ImportError:\n  return\nassert shop.ok")
    == "swallowed"
  expect verdict_of("assert f()", top: "try:\n  import shop\nexcept ImportError:\n  pass")
    == "effective"
}

test "an import can bring a test in, or overwrite one" {
  shared = ("shared.py", "def test_a(): assert f()\ndef test_b(): assert f()")
  expect verdicts_in([shared, ("test_x.py", "def test_a(): pass\nfrom shared import test_a")])
    == ["test_a: effective", "test_b: not_a_test_file", "test_a: overwritten on line 2"]
  expect verdicts_in([
    shared,
    ("test_x.py", "from shared import *"),
    ("test_y.py", "from shared import *"),
  ]) == ["test_a: effective", "test_b: effective"]
}

test "a second import from a package leaves its helpers in sight" {
  expect verdict_beside_others(
    "import app.spec.checks\nimport app.shop",
    "app.spec.checks.check(f())",
  ) == "effective"
}

test "`import *` takes the names that a file lists" {
  expect verdicts_in([
    ("checks.py", "__all__ = ['other']\ndef other(a): assert a\ndef check(a): assert a"),
    ("test_a.py", "def check(a): pass\nfrom checks import *\ndef test_a(): check(f())"),
  ]) == ["test_a: bypassed"]
}

test "a line that's outside the syntax may set more than one name" {
  top = each("ON = True\nother = 1; ON = False", "ON = True\nother = ON = any(a for a in [])")
  expect verdict_of("if ON:\n  assert f()", top).starts_with("?")
}

test "a line that doesn't name a helper leaves it as it was, before or after its import" {
  (own, body) = each(
    ("import app.spec.checks", "app.spec.checks.check(f())"),
    ("from app.spec import checks", "checks.check(f())"),
    ("from checks import check", "check(f())"),
  )
  for other in [
    "import app",
    "import app.shop",
    "import app.spec.missing",
    "import app.shop as shop",
    "from app import shop",
    "from listed import *",
    "other = [a for a in f(b=1)]",
    "other = lambda a=1: a",
  ] {
    for top in ["{own}\n{other}", "{other}\n{own}"] {
      expect verdict_beside_others(top, body) == "effective"
    }
  }
}

test "a line that replaces a helper is never passed over" {
  line = each(
    "from listed import _idle as check",
    "from listed import *\ncheck = _idle",
    "check = lambda a: a",
    "other = check = lambda a: a",
    "other, check = 1, lambda a: a",
    "other = 1; check = print",
    "other = [a for a in b]; check = print",
    "other = lambda a=1: a; check = print",
  )
  expect verdict_beside_others("from checks import check\n{line}", "check(f())") != "effective"
}
