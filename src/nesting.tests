import ./trial { report_on }

test "a nested function that's called is a helper, and one that isn't never runs" {
  source = """
    def test_prices():
        def test_one(name, cents):
            assert price(name) == cents
        test_one("pen", 250)

    def test_refunds():
        assert refund("pen") == 250
        def test_late_refund():
            assert refund("ink") == 900
    """
  expect report_on(source) == """
    effective       tests/test_shop.py:1 test_prices
    effective       tests/test_shop.py:6 test_refunds
    never run       tests/test_shop.py:8 test_late_refund: it's defined inside test_refunds, where the runner doesn't look

    3 tests: 2 effective, 0 suspect, 1 never run, 0 not understood

    """
}
