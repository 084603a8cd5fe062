// A test's verdict doesn't depend on files that it doesn't import.
import ./trial { partial_report, verdicts_in }

// Each of these leans on a name that a bystander may use too.
table Subject  | code: Str {
  patched      | "import shop\ndef test_a():\n  shop.total = Mock(return_value=5)\n  assert shop.total() == 5"
  patched_deep | "from shop import cart\ndef test_a():\n  with patch('shop.cart.size', return_value=5):\n    assert cart.size() == 5"
  optional     | "def test_a():\n  try:\n    import shop\n  except ImportError:\n    return\n  assert shop.ok"
  helped       | "from checks import check\ndef test_a(): check(f())"
  from_folder  | "from kit import deep\ndef test_a(): deep.check(f())"
  with_fixture | "def test_a(db): assert db.size() == 1"
  no_error     | "def test_a():\n  try:\n    save()\n  except Exception:\n    fail()"
  answered     | "def is_ok(a):\n  if a:\n    return True\n  save()\n  return False\ndef test_a(): assert is_ok(f())"
  no_assertion | "def test_a(): save()"
  with_hook    | "def setup_module(): save()\n@pytest.mark.usefixtures('db')\ndef test_a(): assert f()"
  misnamed     | "def tset_a(): assert f()"
}

table Place      | path: Str {
  beside         | "tests/test_b.py"
  helper         | "tests/others.py"
  code           | "others.py"
  like_code      | "tests/shop/test_b.py"
  like_its_part  | "tests/shop/cart/test_b.py"
  like_helper    | "tests/checks/test_b.py"
  like_folder    | "tests/kit/test_b.py"
  their_fixtures | "tests/other/conftest.py"
}

table Contents | code: Str {
  a_test       | "def test_a(): assert f()"
  damage       | "def check(a): assert (a"
  skipped      | "import checks\nchecks.check = None\nskip()"
  fixture      | "@fixture\ndef db(): return Mock()\ndef test_b(db): pass"
  skipping     | "import shop as pt\nsave = skip\ndef setup_module(): skip()\n@fixture(autouse=True)\ndef db(): skip()"
  namesakes    | "def save(): assert f()\ndef test_b():\n  save()\n  tset_a()"
}

const helper = "def check(a): assert a"

// Returns what's printed about the subject's file.
fn report_beside(subject: Subject, others: [(Str, Str)], are_first: Bool) -> Text {
  own: List<(Str, Str)> = [
    ("tests/test_a.py", subject.code),
    ("checks.py", helper),
    ("kit/deep.py", helper),
  ]

  partial_report(if are_first { others + own } else { own + others }, about: "tests/test_a.py")
}

test "a file that a test doesn't import changes nothing that's said of it" {
  subject = each(Subject.all)
  alone = report_beside(subject, [], are_first: false)
  expect not alone.contains("0 tests")
  for place in Place.all {
    for contents in Contents.all {
      for are_first in [false, true] {
        expect report_beside(subject, [(place.path, contents.code)], are_first) == alone
      }
    }
  }
}

test "a fixture counts wherever the runner would find it" {
  fixture = "@fixture\ndef db(): return Mock()"
  (top, others): (Str, List<(Str, Str)>) = each(
    (fixture, []),
    ("from kit import *", [("kit.py", fixture)]),
    ("", [("tests/unit/conftest.py", fixture)]),
    ("", [("conftest.py", "from kit import db"), ("kit.py", fixture)]),
    ("", [("conftest.py", "pytest_plugins = ['kit.store']"), ("kit/store.py", fixture)]),
    ("@fixture\ndef db(base): return base", [("conftest.py", "@fixture\ndef base(): assert f()")]),
  )
  source = "{top}\ndef test_a(db): assert db.size() == 1"
  expect verdicts_in(others + [("tests/unit/test_a.py", source)]) == [
    "test_a: ? `db` seems to come from a fixture with an assertion or a stand-in, and fixtures aren't followed",
  ]
}

test "a function that another file imports and calls is a helper, and not a misnamed test" {
  caller = ("test_b.py", "import test_a\ndef test_b(): test_a.verify()"[..])
  expect verdicts_in([("test_a.py", "def verify(): assert f()"), caller]) == ["test_b: effective"]
}

test "a helper is known for one however it's imported" {
  (top, call) =
    each(("from checks import check as ok", "ok(1)"), ("from relay import verify", "verify(1)"))
  relay = "def verify(a):\n  from checks import check\n  check(a)"
  source = "{top}\ndef test_a():\n  try:\n    f()\n    {call}\n  except Exception:\n    fail()"
  expect verdicts_in([("checks.py", helper), ("relay.py", relay), ("test_a.py", source)])
    == ["test_a: always_true"]
}
