// The methods that run before a test in a class.
import ./trial { indented, method_verdict, single_file_report, verdict_of, verdicts_of }

test "hooks are followed, and a check in one doesn't count" {
  source = """
    from unittest import TestCase
    from unittest.mock import Mock

    class Payments(TestCase):
        def setUp(self):
            self.gateway = Mock()
            self.gateway.charge.return_value = "paid"

        def test_charge(self):
            self.assertEqual(self.gateway.charge(250), "paid")

        def test_pay(self):
            self.assertEqual(pay(self.gateway, 250), "paid")

    class Rows(TestCase):
        def setUp(self):
            if not connect():
                self.skipTest("no database")

        def test_count(self):
            self.assertEqual(count_rows(), 3)

    class Orders(TestCase):
        def setUp(self):
            self.assertTrue(open_shop())

        def test_receipt(self):
            order = place("pen")
            if order.paid:
                self.assertEqual(order.total, 250)
    """
  expect single_file_report(source) == """
    suspect         tests/test_shop.py:9 Payments.test_charge: passes by repeating a stand-in's preset answer
        line 7: `self.gateway.charge.return_value` is preset on a stand-in
        line 10: `self.assertEqual(self.gateway.charge(250), "paid")` holds, since it only repeats what a stand-in was told
        the test ends without failing
    effective       tests/test_shop.py:12 Payments.test_pay
    suspect         tests/test_shop.py:20 Rows.test_count: can be skipped before it checks anything
        line 17: `not connect()` is true
        line 18: `self.skipTest("no database")` skips the test
        the test ends without failing
    suspect         tests/test_shop.py:27 Orders.test_receipt: passes without reaching an assertion
        line 25: `self.assertTrue(open_shop())` holds
        line 29: `order.paid` is false
        the test ends without failing

    4 tests: 1 effective, 3 suspect, 0 never run, 0 not understood

    """
}

// Each hook, with BODY to be filled in. `it` is the class or the instance.
const hooks: List<Text> = [
  "@classmethod\ndef setUpClass(it):\nBODY",
  "@classmethod\ndef setup_class(it):\nBODY",
  "def setup_class(it):\nBODY",
  "def setUp(it):\nBODY",
  "def setup_method(it):\nBODY",
  "def setup_method(it, method):\nBODY",
  "def setUp(self): self.start()\ndef start(it):\nBODY",
]

fn after(hook: Str, start: Str, body: Str) -> Text {
  method_verdict(body, hook.replace("BODY", indented(start)), bases: "TestCase")
}

test "what a hook stores, presets, patches and skips counts as if the test had done it" {
  hook = each(hooks)
  for (start, body) in [
    ("it.a = []", "for b in it.a: assert f(b)"),
    ("it.a = [1]", "for b in it.a: assert f(b)"),
    ("it.a = it.b = f()", "assert it.a == it.b"),
    ("it.a = shop.total", "assert shop.total == it.a"),
    ("it.a = Mock(return_value=5)", "assert it.a() == 5"),
    ("patch('shop.rate', return_value=5).start()", "assert shop.rate() == 5"),
    ("with patch('shop.rate', return_value=5): pass", "assert shop.rate() == 5"),
    ("it.a = False\nif f(): it.a = True", "assert it.a"),
    ("it.a = False\nif f(): it.a = True", "if it.a: assert g()"),
    ("it.a = True\ntry: assert f()\nexcept AssertionError: it.a = False", "assert it.a"),
    ("raise SkipTest", "assert f()"),
    ("if f(): pytest.skip()", "assert f()"),
    ("it.a = lambda: 1", "assert f()"),
  ] {
    expect after(hook, start, body.replace("it.", "self."))
      == verdict_of("{start}\n{body}".replace("it.", "it_"))
  }
}

test "no kind of check counts in a hook, or keeps the test's own from counting" {
  hook = each(hooks)
  for check in [
    "assert it.ok",
    "assert_true(it.ok)",
    "if not it.ok: fail()",
    "if not it.ok: log()\nassert it.ok",
    "try: assert it.ok\nfinally: close()",
    "try: f()\nexcept Exception: fail()",
    "with raises(KeyError): f()",
    "assert True",
  ] {
    start = "it.ok = f()\n{check}"
    expect after(hook, start, "pass") == "no_assertion"
    expect after(hook, start, "assert self.ok") == "effective"
  }

  expect after(hook, "it.ok = f()\nassert it.ok", "if self.ok: assert g()") == "effective"
}

test "a hook's assertions get no notes" {
  source = "class TestA:\n  def setUp(self):\n    assert True\n    if f(): assert g()\n  def test_a(self): assert f()"
  expect single_file_report(source).lines()[..2]
    == ["effective       tests/test_shop.py:5 TestA.test_a", ""]
}

test "the hook that runs is the one that the class resolves" {
  top = "class Off:\n  def setUp(self): self.skipTest('why')"
  (bases, members, verdict) = each(
    ("Off, TestCase", "", "always_skipped"),
    ("TestCase, Off", "", "effective"),
    ("Off, TestCase", "def setUp(self): pass", "effective"),
    ("Off, TestCase", "def setUp(self): super().setUp()", "always_skipped"),
    ("TestCase", "def tearDown(self): self.skipTest('why')", "effective"),
  )
  expect method_verdict("assert f()", members, top, bases) == verdict
}

test "a test's marks skip it before its hooks, and patch after them" {
  expect method_verdict("assert f()", "def setUp(self): f(lambda: 1)\n@skip") == "always_skipped"
  members = "def setUp(self): self.a = shop.rate()\n@patch('shop.rate', new=Mock(return_value=5))"
  expect method_verdict("assert self.a == 5", members) == "effective"
  expect method_verdict("assert shop.rate() == 5", members) == "echo"
}

test "unittest's hooks aren't taken for misnamed tests" {
  expect verdicts_of("def setUpModule(): assert f()\ndef tearDownModule(): assert f()") == []
  expect verdicts_of("class TestA:\n  def setUp(self): assert f()", settings: "hook_names =") == []
}

test "a class's hooks are followed, may skip or are ignored, by their names" {
  source = """
    import pytest
    import unittest

    class TestCart:
        @classmethod
        def setup_class(cls):
            cls.names = ["pen"]

        def setup_method(self, method):
            self.rows = []

        def teardown_method(self, method):
            pytest.skip("later")

        def test_names(self):
            for name in self.names:
                assert price(name) > 0

        def test_rows(self):
            for row in self.rows:
                assert row.total > 0

    class TestOld:
        def setup(self):
            if offline():
                pytest.skip("offline")

        def test_rate(self):
            assert rate() == 5

    class Orders(unittest.IsolatedAsyncioTestCase):
        async def asyncSetUp(self):
            if offline():
                self.skipTest("offline")

        def doCleanups(self):
            self.assertTrue(close())

        def test_count(self):
            self.assertEqual(count(), 0)
    """

  expect single_file_report(source) == """
    effective       tests/test_shop.py:15 TestCart.test_names
    suspect         tests/test_shop.py:19 TestCart.test_rows: passes without reaching an assertion
        line 20: `self.rows` is empty, so the loop's body never runs
        the test ends without failing
    not understood  tests/test_shop.py:28 TestOld.test_rate
        line 28: `setup` may skip the test, and isn't followed
    not understood  tests/test_shop.py:39 Orders.test_count
        line 39: `asyncSetUp` may skip the test, and isn't followed

    4 tests: 1 effective, 1 suspect, 0 never run, 2 not understood

    """
}
