// Which classes are collected, and how their methods are listed.
import ./trial { judged, suite_report, single_file_report, verdicts_in, verdicts_of }

test "a method is followed, with the helpers of its class" {
  source = """
    class TestCart:
        def check(self, order, cents):
            assert order.total == cents

        @staticmethod
        def check_paid(order):
            assert order.paid

        def test_total(self):
            self.check(place("pen"), 250)

        def test_paid(self):
            self.check_paid(place("pen"))

        def test_receipt(self):
            order = place("pen")
            if order.paid:
                self.check(order, 250)

        def test_history(self):
            assert [o.total for o in find("ann")] == [250]

    def test_tax():
        assert tax(100) == 8
    """
  expect single_file_report(source) == """
    effective       tests/test_shop.py:9 TestCart.test_total
    effective       tests/test_shop.py:12 TestCart.test_paid
    suspect         tests/test_shop.py:15 TestCart.test_receipt: passes without reaching an assertion
        line 17: `order.paid` is false
        the test ends without failing
    not understood  tests/test_shop.py:20 TestCart.test_history
        line 21: `for` is outside the syntax here
    effective       tests/test_shop.py:23 test_tax

    5 tests: 3 effective, 1 suspect, 0 never run, 1 not understood

    """
}

test "a method is judged in each heir, with that heir's helpers" {
  source = """
    class Base:
        def check(self, order):
            assert order.total == 250

        def test_total(self):
            self.check(place("pen"))

    class Quiet(Base):
        def check(self, order):
            try:
                super().check(order)
            except AssertionError:
                pass

    class Plain(Base):
        pass

    class TestPlain(Plain):
        pass

    class TestBoth(Plain, Quiet):
        pass
    """
  expect single_file_report(source) == """
    suspect         tests/test_shop.py:5 Base.test_total: passes although a failure is caught and ignored
        line 21: `TestBoth` inherits the test
        line 6: `self.check(place("pen"))` calls a helper
        line 11: `super().check(order)` calls a helper
        line 3: `assert order.total == 250` fails
        line 12: `except AssertionError` catches that
        the test ends without failing

    1 test: 0 effective, 1 suspect, 0 never run, 0 not understood

    """
}

const method = "def test_a(self): assert f()"

test "a class is collected by its name or by its base, and an unknown base leaves that in doubt" {
  (header, verdict) = each(
    ("class TestA:", "effective"),
    ("class TestA(web.Mixin):", "effective"),
    ("class A(unittest.TestCase):", "effective"),
    ("from web import APITestCase as Base\nclass B(Base): pass\nclass A(B):", "effective"),
    ("class A:", "no_collected_class"),
    ("class A(object):", "no_collected_class"),
    ("import abc\nclass A(abc.ABC):", "no_collected_class"),
    ("class A(web.Case):", "? `A` has an outside base"),
    ("class B(make()): pass\nclass A(B):", "? `A` has an outside base"),
    ("class A(metaclass=Meta):", "? metaclasses"),
    ("@register\nclass A:", "? the settings don't say"),
    ("class TestB:\n class A:", "? nested classes"),
    ("if False:\n class A:", "no_collected_class"),
  )
  expect verdicts_of("{header}\n  {method}") is [line] and line.contains("A.test_a: {verdict}")
}

test "a class is collected under the name that a test file has for it" {
  expect verdicts_of("class A:\n  {method}\nTestB = A") == ["A.test_a: effective"]
  (top, verdict) = each(
    ("from base import TestA", "effective"),
    ("from base import *", "effective"),
    ("import base\nclass TestB(base.TestA): pass", "effective"),
    ("from base import TestA as A", "not_a_test_file"),
    ("import base", "not_a_test_file"),
  )
  expect verdicts_in([("base.py", "class TestA:\n  {method}"), ("test_a.py", top)])
    == ["TestA.test_a: {verdict}"]
}

test "a method that never runs is given the reason" {
  init = "def __init__(self): pass"
  (before, after, verdict) = each(
    ("class TestA:", "  test_a = None", "overwritten on line 3"),
    ("class TestA:", "TestA.test_a = None", "overwritten on line 3"),
    ("class TestA:", "class TestA: pass", "class overwritten on line 3"),
    ("class TestA:", "TestA = None", "class overwritten on line 3"),
    ("class TestA:", "class TestA(TestA): pass", "effective"),
    ("class TestA:", "  {init}", "has_init"),
    ("class B:\n  {init}\nclass TestA(B):", "", "has_init"),
    ("class A:", "class TestB(A):\n  {init}", "has_init"),
    ("class A(TestCase):", "  {init}", "effective"),
    ("class TestA(web.Case):", "  {init}", "? `TestA` has an outside base"),
    ("class A:", "class TestB(A):\n  test_a = None", "no_collected_class"),
    ("class TestA:", "  test_a = wrap(test_a)", "? it's overwritten here"),
    ("class A:", "class TestB(A):\n  test_a = wrap(A.test_a)", "? this class overrides"),
    ("class A:", "class TestB:\n  test_b = wrap(A.test_a)", "? it's used as a value"),
    ("class A:", "class TestB(A):\n  if f():\n    test_a = None", "? the file's top level"),
    ("class A:", "class TestB:\n  class TestC(A): pass", "? nested classes"),
    ("class A:", "class TestB:\n  test_b = A.test_a", "effective"),
  )
  expect verdicts_of("{before}\n  {method}\n{after}") is [line]
    and line.contains("A.test_a: {verdict}")
}

test "the worst verdict is shown, and on a tie the first by file and line" {
  base = "class Base:\n  on = False\n  def test_a(self):\n    if self.on: assert f()"
  heirs = "from base import Base\nclass TestOn(Base): on = True\nclass TestY(Base): pass"
  files: List<(Str, Str)> = [
    ("base.py", base),
    ("test_b.py", heirs),
    (
      "test_a.py",
      "TestX = 1\n{heirs}\nclass TestX(Base): pass\nclass TestZ(Base): on = [a for a in b]",
    ),
  ]
  expect suite_report(files).lines().first_items(2) == [
    "suspect         base.py:3 Base.test_a: passes without reaching an assertion",
    "    test_a.py:4: `TestY` inherits the test",
  ]
}

test "a method is listed once, where it's written, and counts as inherited if its override calls it" {
  base = """
    class PriceChecks:
        names = ["pen", "ink"]

        def test_open(self):
            assert is_open()

        def test_prices(self):
            for name in self.names:
                assert price(name) > 0
    """

  shop = """
    from base import PriceChecks

    class TestShop(PriceChecks):
        pass

    class TestSale(PriceChecks):
        names = []

    class RefundChecks:
        def test_refund(self):
            assert refund("pen") == 250

        def test_late(self):
            assert refund("ink") == 0

    class TestRefund(RefundChecks):
        def test_refund(self):
            assert refund("pen") == 200

        def test_late(self):
            wait(90)
            super().test_late()
    """

  expect suite_report([("tests/base.py", base), ("tests/test_shop.py", shop)]) == """
    effective       tests/base.py:4 PriceChecks.test_open
    suspect         tests/base.py:7 PriceChecks.test_prices: passes without reaching an assertion
        tests/test_shop.py:6: `TestSale` inherits the test
        line 8: `self.names` is empty, so the loop's body never runs
        the test ends without failing
    never run       tests/test_shop.py:10 RefundChecks.test_refund: no collected class has it
    effective       tests/test_shop.py:13 RefundChecks.test_late
    effective       tests/test_shop.py:17 TestRefund.test_refund
    effective       tests/test_shop.py:20 TestRefund.test_late

    6 tests: 4 effective, 1 suspect, 1 never run, 0 not understood

    """
}

// Returns the verdicts on the two methods that an override hides, the farther one first.
fn overridden(override: Str, middle: Str = "assert f()") -> List<Text> {
  base = "class A:\n  {method}\nclass B(A):\n  def test_a(self): {middle}"
  heir = "import base\nfrom base import A, B\nclass TestC(B):\n{trial.indented(override)}"
  judged([("base.py", base), ("test_a.py", heir)]).first_items(2).map(one => {
    if one.verdict == "effective" {
      "runs"
    } else {
      one.verdict.replace("not_a_test_file", "never")
    }
  })
}

test "only the method that's really called counts, however that's written" {
  (override, verdicts) = each(
    ("def test_a(self): super().test_a()", ["never", "runs"]),
    ("def test_a(self): super(TestC, self).test_a()", ["never", "runs"]),
    ("def test_a(self): super(B, self).test_a()", ["runs", "never"]),
    ("def test_a(self): B.test_a(self)", ["never", "runs"]),
    ("def test_a(self): base.A.test_a(self)", ["runs", "never"]),
    ("def test_a(self, *a):\n  assert f()\n  super().test_a(*a)", ["never", "runs"]),
    ("def test_a(self): self.old()\ndef old(self): super().test_a()", ["never", "runs"]),
    ("test_a = None\ndef test_b(self): super().test_a()", ["never", "runs"]),
    ("def test_a(self): shop.test_a()", ["never", "never"]),
    ("def test_a(self): super().check()", ["never", "never"]),
    ("@skip\ndef test_a(self): super().test_a()", ["never", "never"]),
  )
  expect overridden(override).join(" ") == verdicts.join(" ")
}

test "a call is followed up through each override" {
  expect overridden("def test_a(self): super().test_a()", middle: "super().test_a()")
    == ["runs", "runs"]
}

test "a method is listed for a reason of its own, or of its class" {
  source = """
    class TestCart:
        def test_total(self):
            assert total() == 200

        def test_total(self):
            assert total() == 250

        def tset_tax(self):
            assert tax(100) == 8

    class TestRefund:
        def test_early(self):
            assert refund(1) == 250

    class TestRefund:
        def test_late(self):
            assert refund(90) == 0

    class CouponTests:
        def test_half(self):
            assert total("HALF") == 125

    class TestStock:
        def __init__(self):
            self.name = "pen"

        def test_count(self):
            assert stock(self.name) == 3
    """
  expect single_file_report(source) == """
    never run       tests/test_shop.py:2 TestCart.test_total: its name is overwritten on line 5
    effective       tests/test_shop.py:5 TestCart.test_total
    never run       tests/test_shop.py:8 TestCart.tset_tax: its name doesn't match test_names, and nothing calls it
    never run       tests/test_shop.py:12 TestRefund.test_early: its class is overwritten on line 15
    effective       tests/test_shop.py:16 TestRefund.test_late
    never run       tests/test_shop.py:20 CouponTests.test_half: no collected class has it
    never run       tests/test_shop.py:27 TestStock.test_count: its class has an `__init__`

    7 tests: 2 effective, 0 suspect, 5 never run, 0 not understood

    """
}

test "a misnamed method is listed as a function is, not counting self" {
  definition = each(
    "def verify(SELF): assert f()",
    "def verify(SELF a): assert a",
    "def Test_a(SELF a): assert a",
    "@slow\ndef verify(SELF): assert f()",
    "def verify(SELF): f()",
    "def setUpAll(SELF): assert f()",
    "def verify(SELF): assert f()\ndef other(SELF a): a.verify()",
  )
  header = each("class TestA:", "class A(TestCase):", "class ATests:")
  expect verdicts_of("{header}\n{trial.indented(definition.replace("SELF", "self,"))}").size
    == verdicts_of(definition.replace("SELF", "")).size
}

test "a method that something else may call isn't taken for a misnamed test" {
  verify = "def verify(self): self.assertTrue(f())"
  base = ("base.py", "class Base:\n  def check(self): self.verify(assert_true)"[..])
  source = each(
    "class Fake:\n  {verify}",
    "class Handler(web.Handler):\n  {verify}",
    "from base import Base\nclass TestA(Base):\n  {verify}",
    "class A(TestCase):\n  def __init__(self): assert f()\n  def runTest(self): assert f()",
  )
  expect verdicts_in([base, ("test_a.py", source)]) == []
  expect verdicts_of("class TestA(web.Checks):\n  {verify}")[0].starts_with("TestA.verify: ?")
  for (name, verdict) in [("name", "?"), ("'_' + name", "?"), ("'other'", "not_a_test_name")] {
    calling = "class TestA:\n  {verify}\n  def run_one(self, name): getattr(self, {name})()"
    expect verdicts_of(calling)[0].starts_with("TestA.verify: {verdict}")
  }
}
