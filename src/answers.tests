import ./trial { report_on }

test "a helper may choose its answer by `if`" {
  source = """
    def close(x, y):
        if x == y:
            return True
        return abs(x - y) < 0.001

    def succeeded(r):
        if r.status_code == 200:
            return True
        if r.status_code == 201:
            return True
        return False

    def test_tax():
        assert close(tax(100), 8.25)

    def test_create():
        ok = succeeded(post("/orders"))
        assert ok
    """
  expect report_on(source) == """
    effective       tests/test_shop.py:13 test_tax
    effective       tests/test_shop.py:16 test_create

    2 tests: 2 effective, 0 suspect, 0 never run, 0 not understood

    """
}

test "a helper that answers true because its loop is empty checks nothing" {
  source = """
    def all_paid(orders):
        for order in orders:
            if not order.paid:
                return False
        return True

    def test_paid():
        assert all_paid(find_orders("ann"))
    """
  expect report_on(source) == """
    suspect         tests/test_shop.py:7 test_paid: passes by an assertion that can't fail on this path
        line 8: `all_paid(find_orders("ann"))` calls a helper
        line 2: `orders` is empty, so the loop's body never runs
        line 5: `return True` leaves the function
        line 8: `assert all_paid(find_orders("ann"))` holds, whatever the code under test does
        the test ends without failing

    1 test: 0 effective, 1 suspect, 0 never run, 0 not understood

    """
}
