// A stand-in that's set on a real object, which may then replace it.
import ./trial { report_of }

test "outside code decides whether an attribute still holds its stand-in" {
  source = """
    def test_guard():
        cart = make()
        cart.conn = Mock()
        cart.close()
        if cart.conn is not None:
            assert total() == 250

    def test_keeps():
        cart = make()
        cart.conn = conn = Mock()
        cart.refresh()
        assert cart.conn is conn

    def test_clears():
        cart = make()
        cart.conn = Mock()
        cart.close()
        assert cart.conn is None

    def test_at_once():
        cart = make()
        cart.conn = conn = Mock()
        assert cart.conn is conn

    def test_rate():
        cart = make()
        cart.conn = Mock()
        cart.conn.rate.return_value = 3
        cart.refresh()
        assert cart.conn.rate() == 3
    """

  expect report_of([("tests/test_cart.py", source)]) == """
    suspect         tests/test_cart.py:1 test_guard: passes without reaching an assertion
        line 5: `cart.conn is not None` is false
        the test ends without failing
    effective       tests/test_cart.py:8 test_keeps
    effective       tests/test_cart.py:14 test_clears
    suspect         tests/test_cart.py:20 test_at_once: passes by comparing a value with itself
        line 23: `assert cart.conn is conn` holds, since it compares a value with itself
        the test ends without failing
    suspect         tests/test_cart.py:25 test_rate: passes by repeating a stand-in's preset answer
        line 28: `cart.conn.rate.return_value` is preset on a stand-in
        line 30: `assert cart.conn.rate() == 3` holds, since it only repeats what a stand-in was told
        the test ends without failing

    5 tests: 2 effective, 3 suspect, 0 never run, 0 not understood

    """
}
