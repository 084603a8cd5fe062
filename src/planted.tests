// A stand-in that's set on a real object, which may then replace it.
import ./trial {
  indented, method_verdict, remarks_on, suite_report, single_file_report, verdict_of,
}

test "outside code decides whether an attribute still holds its stand-in" {
  source = """
    def test_guard():
        cart = make()
        cart.conn = Mock()
        cart.close()
        if cart.conn is not None:
            assert total() == 250

    def test_keeps():
        cart = make()
        cart.conn = conn = Mock()
        cart.refresh()
        assert cart.conn is conn

    def test_clears():
        cart = make()
        cart.conn = Mock()
        cart.close()
        assert cart.conn is None

    def test_at_once():
        cart = make()
        cart.conn = conn = Mock()
        assert cart.conn is conn

    def test_rate():
        cart = make()
        cart.conn = Mock()
        cart.conn.rate.return_value = 3
        cart.refresh()
        assert cart.conn.rate() == 3
    """

  expect suite_report([("tests/test_cart.py", source)]) == """
    suspect         tests/test_cart.py:1 test_guard: passes without reaching an assertion
        line 5: `cart.conn is not None` is false
        the test ends without failing
    effective       tests/test_cart.py:8 test_keeps
    effective       tests/test_cart.py:14 test_clears
    suspect         tests/test_cart.py:20 test_at_once: passes by comparing a value with itself
        line 23: `assert cart.conn is conn` holds, since it compares a value with itself
        the test ends without failing
    suspect         tests/test_cart.py:25 test_rate: passes by repeating a stand-in's preset answer
        line 28: `cart.conn.rate.return_value` is preset on a stand-in
        line 30: `assert cart.conn.rate() == 3` holds, since it only repeats what a stand-in was told
        the test ends without failing

    5 tests: 2 effective, 3 suspect, 0 never run, 0 not understood

    """
}

// The ways to put the stand-in `m` in a place, around BODY.
table Placing | place: Str     | code: Str {
  on_object   | "cart.conn"    | "cart.conn = m\nBODY"
  deep        | "cart.db.conn" | "cart.db.conn = m\nBODY"
  on_module   | "shop.conn"    | "shop.conn = m\nBODY"
  on_class    | "cart.conn"    | "Cart.conn = m\nBODY"
  patched     | "cart.conn"    | "with patch.object(cart, 'conn', m):\n  BODY"
  started     | "shop.conn"    | "patch('shop.conn', new=m).start()\nBODY"
}

// What may come between that and the test's question.
table Event | code: Str           | runs_outside: Bool {
  method    | "cart.close()"      | true
  function  | "reset()"           | true
  setter    | "cart.qty = 1"      | true
  managing  | "with cart: pass"   | true
  nothing   | "pass"              | false
  looking   | "a = cart.qty"      | false
  printing  | "print(cart)"       | false
  other     | "cart.log = Mock()" | false
  own_call  | "m.ping()"          | false
}

type Events = List<Event> where it.size <= 3

fn Placing.body(self, events: [Event], question: Str) -> Text {
  code = (events.map(event => "{event.code}") + [question.replace("IT", @place)]).join("\n")
  "cart = Cart()\nm = Mock()\nm.rate.return_value = 3\n"
    + @code.replace("  BODY", indented(code)).replace("BODY", code)
}

// Each with the verdict while the stand-in is sure to be there, and once outside code has run.
const questions: List<(Text, Text, Text)> = [
  ("assert IT is m", "self_comparison", "effective"),
  ("assert IT == m", "self_comparison", "effective"),
  ("assert IT in [m]", "self_comparison", "effective"),
  ("assert IT is not None", "always_true", "effective"),
  ("assert IT", "always_true", "effective"),
  ("if IT is not None: assert f()", "effective", "bypassed"),
  ("if IT: assert f()", "effective", "bypassed"),
  ("if IT is None: skip()\nassert f()", "effective", "skipped"),
  ("held = IT\nreset()\nassert IT is held", "effective", "effective"),
  ("held = IT\nm.ping()\nassert IT is held", "self_comparison", "self_comparison"),
  ("IT = m\nassert IT is m", "self_comparison", "self_comparison"),
  ("assert IT.rate() == 3", "echo", "echo"),
  ("held = IT\nassert held.rate() == 3", "echo", "echo"),
  ("def rate(of): return of.rate()\nassert rate(IT) == 3", "echo", "echo"),
  ("till.conn = IT\nreset()\nassert till.conn.rate() == 3", "echo", "echo"),
  ("IT.return_value = 4\nassert IT() == 4", "echo", "echo"),
  ("held = IT\nheld.return_value = 4\nassert held() == 4", "echo", "echo"),
  ("m.__enter__.return_value = 4\nwith IT as a: assert a == 4", "echo", "echo"),
  ("assert IT.assert_called_once", "echo", "echo"),
  ("held = IT\nassert held.close.assert_called_once", "echo", "echo"),
  ("reset()\nIT.close.assert_called_once()", "effective", "effective"),
]

test "the stand-in is sure to be there just until outside code runs, and its answers stay preset" (
  placing: Placing,
  events: Events,
) {
  has_run = events.any(event => event.runs_outside)
  for (question, before, after) in questions {
    expect (question, verdict_of(placing.body(events, question)))
      == (question, if has_run { after } else { before })
  }

  gone = placing.body(events, "assert IT is None")
  expect verdict_of(gone) == "effective" and remarks_on(gone).is_empty() == has_run
}

test "that goes for one that a top level or a hook has put in place" {
  (call, verdict) = each(("pass", "self_comparison"), ("reset()", "effective"))
  expect verdict_of("{call}\nassert shop.conn is m", top: "shop.conn = m = Mock()") == verdict
  hook = "def setUp(self):\n  self.cart = Cart()\n  self.cart.conn = self.m = Mock()"
  expect method_verdict("{call}\nassert self.cart.conn is self.m", hook) == verdict
}

test "what the top level planted stands as a test begins, until outside code runs" {
  source = """
    import shop
    from unittest.mock import AsyncMock, Mock

    shop.conn = conn = Mock()
    COUNT = 0

    @shop.on_error
    def note(error):
        global COUNT
        COUNT += 1

    def test_still_there():
        assert shop.conn is conn

    def test_kept():
        shop.refresh()
        assert shop.conn is conn

    def test_no_errors():
        before = COUNT
        shop.run()
        assert COUNT == before

    def test_not_awaited():
        m = AsyncMock()
        job = m.save(1)
        m.save.assert_not_awaited()

    def test_awaited():
        m = AsyncMock()
        job = m.save(1)
        shop.schedule(job)
        m.save.assert_awaited_once()
    """

  expect single_file_report(source) == """
    suspect         tests/test_shop.py:12 test_still_there: passes by comparing a value with itself
        line 13: `assert shop.conn is conn` holds, since it compares a value with itself
        the test ends without failing
    effective       tests/test_shop.py:15 test_kept
    effective       tests/test_shop.py:19 test_no_errors
    suspect         tests/test_shop.py:24 test_not_awaited: passes by repeating a stand-in's preset answer
        line 27: `m.save.assert_not_awaited()` holds, since it only repeats what a stand-in was told
        the test ends without failing
    effective       tests/test_shop.py:29 test_awaited

    5 tests: 3 effective, 2 suspect, 0 never run, 0 not understood

    """
}

test "between the top level and a test, outside code may await a call, but assigns nothing" {
  top = """
    m = AsyncMock()
    m.save(1)
    def listen():
      @on_error
      def note():
        global COUNT
        COUNT += 1
    listen()
    COUNT = 0
    """

  expect verdict_of("m.save.assert_awaited_once()", top) == "effective"
  expect verdict_of("assert COUNT == 0", top) == "always_true"
  expect verdict_of("run()\nassert COUNT == 0", top) == "effective"
}
