// A class's marks and its `__test__`.
import ./trial { joined_verdicts, single_file_report, verdict_of, verdicts_of }

test "a class's marks and `__test__` apply to its tests, and its heirs inherit them" {
  source = """
    import unittest

    @unittest.skip("retired")
    class Old(unittest.TestCase):
        pass

    class Newer(Old):
        def test_total(self):
            self.assertEqual(total(), 250)

    class TestBase:
        __test__ = False

        def test_open(self):
            assert is_open()

    class TestShop(TestBase):
        __test__ = True

    class TestSale(TestBase):
        def test_sale(self):
            assert discount() == 10

    class Rates(unittest.TestCase):
        @unittest.skipUnless(online(), "offline")
        def test_rate(self):
            self.assertEqual(rate(), 5)

        @unittest.expectedFailure
        def test_tax(self):
            self.assertEqual(tax(100), 8)
    """
  expect single_file_report(source) == """
    never run       tests/test_shop.py:8 Newer.test_total: it's always skipped, on line 3 of tests/test_shop.py
    effective       tests/test_shop.py:14 TestBase.test_open
    never run       tests/test_shop.py:21 TestSale.test_sale: it's turned off, on line 12 of tests/test_shop.py
    suspect         tests/test_shop.py:26 Rates.test_rate: can be skipped before it checks anything
        line 25: `online()` is false
        line 25: `unittest.skipUnless(online(), "offline")` skips the test
        the test ends without failing
    suspect         tests/test_shop.py:30 Rates.test_tax: passes although a failure is caught and ignored
        line 31: `self.assertEqual(tax(100), 8)` fails
        line 29: `unittest.expectedFailure` catches that
        the test ends without failing

    5 tests: 1 effective, 2 suspect, 2 never run, 0 not understood

    """
}

// The places where a MARK applies to a TEST.
table Placing | code: Str {
  on_method   | "class TestA:\n  @MARK\n  TEST"
  on_class    | "@MARK\nclass TestA:\n  TEST"
  in_body     | "class TestA:\n  pytestmark = [MARK]\n  TEST"
  on_base     | "@MARK\nclass B: pass\nclass TestA(B):\n  TEST"
  in_mixin    | "class B: pytestmark = pytest.mark.slow\nclass C: pytestmark = MARK\nclass TestA(B, C):\n  TEST"
  on_heir     | "class A:\n  TEST\n@MARK\nclass TestB(A): pass"
  on_file     | "pytestmark = MARK\nclass TestA:\n  TEST"
}

const method = "def test_a(self): assert f()"

test "a mark does to a method what it does to a function, wherever it's put" {
  placing = each(Placing.all)
  for mark in [
    "pytest.mark.skip('why')",
    "pytest.mark.skipif(OFF)",
    "pytest.mark.skipif(not OFF)",
    "pytest.mark.skipif(f())",
    "pytest.mark.xfail",
    "pytest.mark.slow",
    "pytest.mark.parametrize('a', [])",
    "pytest.mark.usefixtures('db')",
    "retry(3)",
  ] {
    top = "OFF = True\n@fixture\ndef db(): skip()"
    source = placing.code.replace("MARK", mark).replace("TEST", method)
    expect joined_verdicts("{top}\n{source}") == verdict_of("assert f()", "{top}\n@{mark}")
  }
}

test "a class's mark sees the variables as they were, and doesn't reach its base's other heirs" {
  expect joined_verdicts("OFF = True\n@skipIf(OFF)\nclass TestA:\n  {method}\nOFF = False")
    == "always_skipped"
  expect joined_verdicts("class TestA:\n  OFF = True\n  @skipIf(OFF)\n  {method}")
    == "always_skipped"
  expect joined_verdicts("class TestA:\n  {method}\n@skip\nclass TestB(TestA): pass") == "effective"
  expect joined_verdicts("class TestA:\n  {method}\n@xfail\nclass TestB(TestA): pass")
    == "swallowed"
}

test "a class's patch comes after a method's own, and doesn't reach an heir's tests" {
  source = """
    @patch('shop.rate', return_value=5)
    class TestA:
      @patch('shop.tax', return_value=8)
      def test_a(self, tax, rate): assert tax() == 8 and rate() == shop.rate() == 5
    class TestB(TestA):
      def test_b(self): assert shop.rate() == 5
    """
  expect verdicts_of(source) == ["TestA.test_a: echo", "TestB.test_b: effective"]
}

test "the nearest `__test__` counts, however it's set" {
  placing = each(
    "class TestA:\n  __test__ = X\n  TEST",
    "class TestA:\n  TEST\nTestA.__test__ = X",
    "class TestA:\n  TEST\n  test_a.__test__ = X",
    "class TestA:\n  @classmethod\n  TEST\nTestA.test_a.__test__ = X",
    "class B: __test__ = X\nclass TestA(B):\n  TEST",
    "class B: __test__ = not X\nclass TestA(B):\n  __test__ = X\n  TEST",
    "class A(web.Case):\n  __test__ = False\n  TEST\nclass TestB(A): __test__ = X",
    "__test__ = X\nclass TestA:\n  TEST",
  )
  for (value, verdict) in [("False", "turned_off"), ("True", "effective"), ("f()", "skipped")] {
    expect joined_verdicts(placing.replace("TEST", method).replace("X", value)) == verdict
  }
}

test "a class whose `__test__` is True is collected, whatever its name" {
  source = """
    class Prices:
        __test__ = True

        def test_total(self):
            assert total() == 250

    class SalePrices(Prices):
        def test_discount(self):
            assert discount() == 10

    class OldPrices(Prices):
        __test__ = False

        def test_old(self):
            assert old_total() == 200

    class Taxes:
        def test_tax(self):
            assert tax(100) == 8
    """
  expect single_file_report(source) == """
    effective       tests/test_shop.py:4 Prices.test_total
    effective       tests/test_shop.py:8 SalePrices.test_discount
    never run       tests/test_shop.py:14 OldPrices.test_old: no collected class has it
    never run       tests/test_shop.py:18 Taxes.test_tax: no collected class has it

    4 tests: 2 effective, 0 suspect, 2 never run, 0 not understood

    """
}

// The ways to give the class Cart a `__test__` of X.
const switchings: List<Text> = [
  "class Cart:\n  __test__ = X\n  TEST",
  "class Cart:\n  TEST\nCart.__test__ = X",
  "ON = X\nclass Cart:\n  __test__ = ON\n  TEST",
  "class B: __test__ = X\nclass Cart(B):\n  TEST",
  "class B: __test__ = False\nclass C: __test__ = X\nclass Cart(C, B):\n  TEST",
  "class Cart:\n  __test__ = True\n  TEST\nCart.__test__ = X",
]

test "only True collects it, however that's set" {
  code = each(switchings).replace("TEST", method)
  expect joined_verdicts(code.replace("X", "True")) == "effective"
  for other in ["False", "None", "1", "'yes'", "[f()]"] {
    expect joined_verdicts(code.replace("X", other)) == "no_collected_class"
  }
}

test "a misnamed class may run if its `__test__` may be True" {
  code = each(switchings).replace("TEST", method)
  for value in ["f()", "not f()", "db.ON", "f() == 1"] {
    expect joined_verdicts(code.replace("X", value))
      == "? `Cart` is only collected if this is True, so its tests may or may not run"
  }
}

test "so may one whose `__test__` can't be followed, unless it has an `__init__`" {
  setting = each(
    "__test__ = all(a for a in b)",
    "try:\n    import db\n    __test__ = True\n  except ImportError:\n    __test__ = False",
  )
  code = "class Cart:\n  {setting}\n  {method}"
  expect joined_verdicts(code).starts_with("? `Cart` is only collected if")
  expect joined_verdicts("{code}\n  def __init__(self): pass") == "no_collected_class"
}

test "a class that True collects is treated as if its name matched" {
  code = each(
    "class Cart:\n  ON\n  def test_a(self): pass\n  def check_b(self): assert f()",
    "class Cart:\n  ON\n  def __init__(self): pass\n  TEST",
    "class Cart(web.Case):\n  ON\n  TEST",
    "@skip\nclass Cart:\n  ON\n  TEST",
    "class Cart:\n  ON\n  TEST\nCart = None",
    "class Cart:\n  ON\n  TEST\nregister(Cart)",
    "class Cart(web.Case):\n  ON\n  size = 1\ndef test_a(): assert f() == Cart.size",
    "class Base:\n  TEST\nclass Cart(Base):\n  ON",
    "class Cart:\n  ON\n  def check_b(self): assert f()\nif f(): pass",
    "__test__ = False\nclass Cart:\n  ON\n  TEST",
  ).replace("TEST", method)
  expect joined_verdicts(code.replace("ON", "__test__ = True"))
    == joined_verdicts(code.replace("ON", "pass").replace("Cart", "TestCart"))
}

test "a file's `__test__` collects no class" {
  expect joined_verdicts("__test__ = True\nclass Cart:\n  {method}") == "no_collected_class"
}
