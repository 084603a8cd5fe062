// A test's verdict doesn't depend on files that it doesn't import.
import ./trial { report_in }

// Each of these leans on a name that a bystander may use too.
table Subject  | code: Str {
  patched      | "import shop\ndef test_a():\n  shop.total = Mock(return_value=5)\n  assert shop.total() == 5"
  patched_deep | "from shop import cart\ndef test_a():\n  with patch('shop.cart.size', return_value=5):\n    assert cart.size() == 5"
  optional     | "def test_a():\n  try:\n    import shop\n  except ImportError:\n    return\n  assert shop.ok"
  helped       | "from checks import check\ndef test_a(): check(f())"
  from_folder  | "from kit import deep\ndef test_a(): deep.check(f())"
}

table Place     | path: Str {
  beside        | "tests/test_b.py"
  helper        | "tests/others.py"
  code          | "others.py"
  like_code     | "tests/shop/test_b.py"
  like_its_part | "tests/shop/cart/test_b.py"
  like_helper   | "tests/checks/test_b.py"
  like_folder   | "tests/kit/test_b.py"
}

table Contents | code: Str {
  a_test       | "def test_a(): assert f()"
  damage       | "def check(a): assert (a"
  skipped      | "import checks\nchecks.check = None\nskip()"
}

const helper = "def check(a): assert a"

// Returns what's printed about the subject's file.
fn report_beside(subject: Subject, others: [(Str, Str)], are_first: Bool) -> Text {
  own: List<(Str, Str)> = [
    ("tests/test_a.py", subject.code),
    ("checks.py", helper),
    ("kit/deep.py", helper),
  ]

  report_in(if are_first { others + own } else { own + others }, about: "tests/test_a.py")
}

test "a file that a test doesn't import changes nothing that's said of it" {
  subject = each(Subject.all)
  alone = report_beside(subject, [], are_first: false)
  expect not alone.contains("0 tests")
  for place in Place.all {
    for contents in Contents.all {
      for are_first in [false, true] {
        expect report_beside(subject, [(place.path, contents.code)], are_first) == alone
      }
    }
  }
}
