// The assertions and the marks of unittest.
import ./trial {
  Setting, method_verdict, suite_report, single_file_report, verdict_of, verdicts_in,
}

test "assertions on self work with the standard settings" {
  source = """
    import unittest

    class Prices(unittest.TestCase):
        def test_total(self):
            self.assertEqual(total(), 250)

        def test_same(self):
            cents = total()
            self.assertEqual(cents, cents, "wrong total")

        def test_status(self):
            self.assertTrue("paid", status())

        def test_listed(self):
            self.assertIn("pen", ["pen", "ink"])

        def test_unknown(self):
            with self.assertRaises(KeyError):
                price("nothing")

        def test_quiet(self):
            try:
                self.assertGreater(total(), 0)
            except AssertionError:
                pass

        def test_each(self):
            for name in ["pen", "ink"]:
                with self.subTest(name=name):
                    self.assertRegex(label(name), "cents")
    """
  expect single_file_report(source) == """
    effective       tests/test_shop.py:4 Prices.test_total
    suspect         tests/test_shop.py:7 Prices.test_same: passes by comparing a value with itself
        line 9: `self.assertEqual(cents, cents, "wrong total")` holds, since it compares a value with itself
        the test ends without failing
    suspect         tests/test_shop.py:11 Prices.test_status: passes by an assertion that can't fail on this path
        line 12: `self.assertTrue("paid", status())` holds, whatever the code under test does
        the test ends without failing
    suspect         tests/test_shop.py:14 Prices.test_listed: passes by an assertion that can't fail on this path
        line 15: `self.assertIn("pen", ["pen", "ink"])` holds, whatever the code under test does
        the test ends without failing
    effective       tests/test_shop.py:17 Prices.test_unknown
    suspect         tests/test_shop.py:21 Prices.test_quiet: passes although a failure is caught and ignored
        line 23: `self.assertGreater(total(), 0)` fails
        line 24: `except AssertionError` catches that
        the test ends without failing
    effective       tests/test_shop.py:27 Prices.test_each

    7 tests: 3 effective, 4 suspect, 0 never run, 0 not understood

    """
}

fn case_verdict(body: Str, members: Str = "", top: Str = "") -> Text {
  method_verdict(body, members, top, bases: "unittest.TestCase")
}

// Each call, and the condition that it stands for.
const meanings: List<(Text, Text)> = [
  ("assertTrue(A", "A"),
  ("assertFalse(A", "not A"),
  ("assertIsNone(A", "A is None"),
  ("assertIsNotNone(A", "A is not None"),
  ("assertEqual(A, B", "A == B"),
  ("assertNotEqual(A, B", "A != B"),
  ("assertIs(A, B", "A is B"),
  ("assertIsNot(A, B", "A is not B"),
  ("assertIn(A, B", "A in B"),
  ("assertIn(container=B, member=A", "A in B"),
  ("assertNotIn(A, B", "A not in B"),
  ("assertLess(A, B", "A < B"),
  ("assertLess(b=B, a=A", "A < B"),
  ("assertLessEqual(A, B", "A <= B"),
  ("assertGreater(A, B", "A > B"),
  ("assertGreaterEqual(A, B", "A >= B"),
]

const operands: List<Text> = ["x", "y", "1", "2", "True", "None", "[1]", "m()"]

test "each counts as the assert that it stands for" {
  (call, condition) = each(meanings)
  start = "x, y, m = f(), f(), Mock(return_value=1)"
  for a in operands {
    for b in operands {
      filled = call.replace("A", a).replace("B", b)
      expect case_verdict("{start}\nself.{filled}, msg=y)")
        == verdict_of("{start}\nassert {condition.replace("A", a).replace("B", b)}")
    }
  }
}

test "an operand is looked at, which may call a patched stand-in" {
  start = "m, a = Mock(), f()\na.get = m\nwith suppress(AssertionError):"
  expect case_verdict("{start} self.assertIsNone(a)\nassert not m.called")
    == verdict_of("{start} assert a is None\nassert not m.called")
}

test "a further argument is only a message" {
  label = each("", "msg=")
  expect case_verdict("a = []\nself.assertEqual(a, [], {label}describe(a))") == "always_true"
  expect case_verdict("self.assertTrue(f(), {label}Fake())", top: "class Fake: pass") == "effective"
}

test "assertRaises is read as assert_raises is" {
  (setting, body) = (each(Setting.all), each("f()", "pass", "raise KeyError", "\{}[1]"))
  top = "def act():\n  {body}"
  for (call, plain) in [
    ("with self.assertRaises(KeyError) as e: act()", "with assert_raises(KeyError): act()"),
    ("with self.assertRaisesRegex(KeyError, 'a'): act()", "with assert_raises(KeyError): act()"),
    ("self.assertRaises(KeyError, act)", "assert_raises(KeyError, act)"),
    ("self.assertRaisesRegex(KeyError, 'a', act)", "assert_raises(KeyError, act)"),
  ] {
    expect case_verdict(setting.around(call), top: top) == verdict_of(setting.around(plain), top)
  }
}

test "the other calls on self" {
  (body, verdict) = each(
    ("a = f()\nself.assertAlmostEqual(a, a, 2)", "self_comparison"),
    ("self.assertAlmostEqual(f(), 1.5)", "effective"),
    ("a = f()\nself.assertCountEqual(a, a)", "self_comparison"),
    ("with self.assertLogs(): f()", "effective"),
    ("a = f()\nself.spy.assert_called_with(a, a)", "effective"),
    ("self.assertions = []\nself.assertions.append(f())", "no_assertion"),
    ("self.assertQuiet(f())", "bypassed"),
    ("if f(): self.fail('why')", "effective"),
    ("try: raise self.failureException()\nexcept AssertionError: pass", "swallowed"),
    ("if f(): self.skipTest('why')\nassert g()", "skipped"),
    ("self.skipTest('why')", "always_skipped"),
    ("a = f()\nb = a.total\nwith self.subTest(1):\n  assert a.total == b", "self_comparison"),
  )
  expect case_verdict(body, members: "def assertQuiet(self, a): pass") == verdict
}

test "an assertion is known however self is reached" {
  call = each(
    "same(self, A, a)",
    "super().assertEqual(A, a)",
    "equal = self.assertEqual\nequal(A, a)",
    "unittest.TestCase.assertEqual(self, A, a)",
    "TestIt.assertEqual(self, A, a)",
  )
  top = "def same(case, a, b): case.assertEqual(a, b)"
  expect case_verdict("a = f()\n{call.replace("A", "g()")}", top: top) == "effective"
  expect case_verdict("a = f()\n{call.replace("A", "a")}", top: top) == "self_comparison"
}

test "a file is followed for such an assertion or for a test base, and not for a word like one" {
  (other, verdict) = each(
    ("class Base:\n  def check(self): self.assertTrue(True)", "always_true"),
    ("class Base:\n  def check(case): case.assertTrue(True)", "always_true"),
    ("class Base(unittest.TestCase):\n  def check(self): self.skipTest('')", "always_skipped"),
    ("class Base:\n  def check(self): self.assertions = skip()", "no_assertion"),
  )
  source = "from kit import Base\nclass TestA(Base):\n  def test_a(self): self.check()"
  expect verdicts_in([("kit.py", other), ("test_a.py", source)]) == ["TestA.test_a: {verdict}"]
}

test "unittest's marks are known, with and without its name" {
  prefix = each("", "unittest.")
  for (mark, verdict) in [
    ("skipUnless(f(), 'why')", "skipped"),
    ("skipUnless(True, 'why')", "effective"),
    ("skipUnless(False, 'why')", "always_skipped"),
    ("skipIf(True, 'why')", "always_skipped"),
    ("expectedFailure", "swallowed"),
  ] {
    expect case_verdict("assert f()", members: "@{prefix}{mark}") == verdict
  }
}

test "calls through a base, with a pattern, with a message and for a cleanup are each read" {
  base = """
    SEEN = []

    class Checks:
        def test_total(self):
            assert total() == 250
    """

  shop = """
    import base
    import unittest

    @on_error
    def note(*args):
        base.SEEN.append(args)

    class Prices(base.Checks, unittest.TestCase):
        def check_paid(self):
            self.assertTrue(is_paid())

        def test_total(self):
            base.Checks.test_total(self)

        def test_quiet(self):
            run()
            self.assertEqual(base.SEEN, [])

        def test_unknown(self):
            self.assertRaisesRegex(KeyError, "no such", price, "nothing")

        def test_same(self):
            cents = total()
            unittest.TestCase.assertEqual(self, cents, cents, msg=describe(cents))

        def test_cleanup(self):
            self.addCleanup(self.check_paid)
    """

  expect suite_report([("tests/base.py", base), ("tests/test_shop.py", shop)]) == """
    effective       tests/base.py:4 Checks.test_total
    effective       tests/test_shop.py:12 Prices.test_total
    effective       tests/test_shop.py:15 Prices.test_quiet
    effective       tests/test_shop.py:19 Prices.test_unknown
    suspect         tests/test_shop.py:22 Prices.test_same: passes by comparing a value with itself
        line 24: `unittest.TestCase.assertEqual(self, cents, cents, msg=describe(cents))` holds, since it compares a value with itself
        the test ends without failing
    suspect         tests/test_shop.py:26 Prices.test_cleanup: passes without reaching an assertion
        the test ends without failing

    6 tests: 4 effective, 2 suspect, 0 never run, 0 not understood

    """
}
