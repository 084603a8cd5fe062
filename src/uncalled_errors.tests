// Errors that outside code raises without being called.
import ./trial { indented, method_verdict, remarks_on, suite_report, verdict_of }

test "a swallowed error from a setter or an ordering is noticed" {
  source = """
    import pytest

    def test_qty():
        cart = make()
        try:
            cart.qty = 5
        except ValueError:
            return
        assert cart.qty == 5

    def test_item():
        cart = make()
        try:
            cart["pen"] = 5
        except KeyError:
            pytest.skip("no pens")
        assert cart.total() == 250

    def test_cheap():
        price = lowest_price()
        try:
            assert price < 100
        except TypeError:
            pass
    """

  expect suite_report([("tests/test_cart.py", source)]) == """
    suspect         tests/test_cart.py:3 test_qty: passes although a failure is caught and ignored
        line 6: `cart.qty` raises an error
        line 7: `except ValueError` catches that
        line 8: `return` leaves the function
        the test ends without failing
    suspect         tests/test_cart.py:11 test_item: passes although a failure is caught and ignored
        line 14: `cart["pen"]` raises an error
        line 15: `except KeyError` catches that
        line 16: `pytest.skip("no pens")` skips the test
        the test ends without failing
    suspect         tests/test_cart.py:19 test_cheap: passes although a failure is caught and ignored
        line 22: `price < 100` raises an error
        line 23: `except TypeError` catches that
        the test ends without failing

    3 tests: 0 effective, 3 suspect, 0 never run, 0 not understood

    """
}

test "a test may expect a setter to refuse, and its own data raises nothing new" {
  source = """
    import pytest

    def test_refuses():
        cart = make()
        try:
            cart.qty = -1
            pytest.fail("accepted")
        except ValueError:
            pass

    def test_raises():
        cart = make()
        with pytest.raises(ValueError):
            cart.qty = -1

    def test_own_row():
        row = \{}
        try:
            row["qty"] = 5
        except ValueError:
            return
        assert total(row) == 250

    def test_closes():
        cart = make()
        try:
            cart.qty = 5
        finally:
            cart.close()
        assert cart.total() == 250
    """

  expect suite_report([("tests/test_cart.py", source)]) == """
    effective       tests/test_cart.py:3 test_refuses
    effective       tests/test_cart.py:11 test_raises
    effective       tests/test_cart.py:16 test_own_row
    effective       tests/test_cart.py:24 test_closes

    4 tests: 4 effective, 0 suspect, 0 never run, 0 not understood

    """
}

// The ways to use `it` that run its own code, each with what a path then quotes.
table Use     | code: Str                      | quoted: Str {
  setter      | "it.qty = 5"                   | "it.qty"
  deep_setter | "it.line.qty = 5"              | "it.line.qty"
  stand_in    | "it.conn = Mock()"             | "it.conn"
  among       | "a, it.qty = 1, 2"             | "it.qty"
  item        | "it['pen'] = 5"                | "it['pen']"
  slice       | "it[1:] = []"                  | "it[1:]"
  added_to    | "it += 1"                      | "it += 1"
  added       | "a = 0\na -= it"               | "a -= it"
  extending   | "a = []\na += it"              | "a += it"
  unpacked    | "a, b = it"                    | "a, b"
  inner       | "for a, b in [it]: pass"       | "a, b"
  managing    | "with it: pass"                | "it"
  named       | "with it as a: pass"           | "it"
  looped      | "for a in it: pass"            | "it"
  joined      | "b = 0\nfor a in JOINED: pass" | "JOINED"
  less        | "a = it < 1"                   | "it < 1"
  at_least    | "a = 1 >= it"                  | "1 >= it"
  chained     | "a = 0 < 1 <= it"              | "0 < 1 <= it"
  holding     | "a = 1 in it"                  | "1 in it"
  held        | "a = it not in 'abc'"          | "it not in 'abc'"
}

// The ways for a test to deal with an error from USE.
const dealings: List<Text> = [
  "USE\nassert f()",
  "try:\nUSE\nexcept ValueError:\n  return\nassert f()",
  "try:\nUSE\nexcept ValueError:\n  skip()\nassert f()",
  "try:\nUSE\nexcept ValueError:\n  pass\nelse:\n  assert f()",
  "try:\nUSE\nexcept ValueError:\n  pass\nassert f()",
  "try:\nUSE\nexcept ValueError:\n  fail()",
  "try:\nUSE\nexcept ValueError:\n  return\nfail()",
  "try:\nUSE\n  fail()\nexcept ValueError:\n  pass",
  "try:\nUSE\nfinally:\n  close()\nassert f()",
  "try:\nUSE\nfinally:\n  close()",
  "with suppress(ValueError):\nUSE\n  fail()",
  "with raises(ValueError):\nUSE",
  "def use(it):\nUSE\nassert_raises(ValueError, use, it)",
]

fn dealing_with(dealing: Str, code: Str, value: Str = "make()") -> Text {
  use = if dealing.starts_with("USE") { "{code}" } else { indented(code) }
  "it = {value}\nJOINED = [1] + it\n{dealing.replace("USE", use)}"
}

test "however a test deals with an error, any use of an outside value counts as a call does" {
  use = each(Use.all)
  for dealing in dealings {
    (body, by_call) = (dealing_with(dealing, use.code), dealing_with(dealing, "it.run()"))
    expect verdict_of(body) == verdict_of(by_call)
    if verdict_of(body) == "effective" { expect remarks_on(body) == remarks_on(by_call) }
  }

  expect remarks_on(dealing_with(dealings[1], use.code)).has("`{use.quoted}` raises an error")
}

test "the test's own data, its stand-ins, `==`, `is` and truth tests raise nothing" {
  (value, code) = each(
    ("\{}", "it[key] = price"),
    ("[]", "it += [price]"),
    ("1", "it += 1"),
    ("[price, 1]", "a, b = it"),
    ("[price]", "for a in it: pass"),
    ("[price]", "a = 1 in it or it < [1]"),
    ("[]\nwatch(it)", "it += [1]\nit[0] = 1\nfor a in it: pass"),
    ("Mock()\nwatch(it)", "it.qty = 5\nwith it: pass"),
    ("make()", "it.total.return_value = 5"),
    ("make()", "a = it == 1 or it != 2 or it is None or not it"),
    ("make()", "if it: pass"),
  )
  expect verdict_of(dealing_with(dealings[1], code, value)) == "effective"
}

test "an error may come after a loop's first round, or as a `with` is left" {
  start = each("for a in it:", "with it:")
  use = "{start}\n  begun = True"
  dealing = "begun = False\ntry:\nUSE\nexcept ValueError:\n  if begun: return\n  raise\nassert f()"
  expect verdict_of("it = make()\n{dealing.replace("USE", indented(use))}") == "swallowed"
}

test "a setter that refuses a stand-in hasn't put it in place" {
  body = "m = Mock()\nwith raises(TypeError):\n  cart.conn = m\nassert cart.conn is not m"
  expect remarks_on(body) == []
}

test "an assertion on self raises as the assert that it stands for does" {
  (call, verdict) = each(
    ("assertLess", "swallowed"),
    ("assertGreaterEqual", "swallowed"),
    ("assertIn", "swallowed"),
    ("assertEqual", "effective"),
    ("assertIs", "effective"),
  )
  expect method_verdict("a = f()\ntry: self.{call}(1, a)\nexcept TypeError: pass") == verdict
}

test "a path still blames a call that comes just before" {
  code = each("a, b = f()", "a = f() < 1", "with it: f()", "for a in it: f()", "it += f()")
  expect remarks_on(dealing_with(dealings[1], code)).has("`f()` raises an error")
}
