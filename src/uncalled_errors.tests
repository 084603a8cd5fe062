// Errors that outside code raises without being called.
import ./trial { report_of }

test "a swallowed error from a setter or an ordering is noticed" {
  source = """
    import pytest

    def test_qty():
        cart = make()
        try:
            cart.qty = 5
        except ValueError:
            return
        assert cart.qty == 5

    def test_item():
        cart = make()
        try:
            cart["pen"] = 5
        except KeyError:
            pytest.skip("no pens")
        assert cart.total() == 250

    def test_cheap():
        price = lowest_price()
        try:
            assert price < 100
        except TypeError:
            pass
    """

  expect report_of([("tests/test_cart.py", source)]) == """
    suspect         tests/test_cart.py:3 test_qty: passes although a failure is caught and ignored
        line 6: `cart.qty` raises an error
        line 7: `except ValueError` catches that
        line 8: `return` leaves the function
        the test ends without failing
    suspect         tests/test_cart.py:11 test_item: passes although a failure is caught and ignored
        line 14: `cart["pen"]` raises an error
        line 15: `except KeyError` catches that
        line 16: `pytest.skip("no pens")` skips the test
        the test ends without failing
    suspect         tests/test_cart.py:19 test_cheap: passes although a failure is caught and ignored
        line 22: `price < 100` raises an error
        line 23: `except TypeError` catches that
        the test ends without failing

    3 tests: 0 effective, 3 suspect, 0 never run, 0 not understood

    """
}

test "a test may expect a setter to refuse, and its own data raises nothing new" {
  source = """
    import pytest

    def test_refuses():
        cart = make()
        try:
            cart.qty = -1
            pytest.fail("accepted")
        except ValueError:
            pass

    def test_raises():
        cart = make()
        with pytest.raises(ValueError):
            cart.qty = -1

    def test_own_row():
        row = \{}
        try:
            row["qty"] = 5
        except ValueError:
            return
        assert total(row) == 250

    def test_closes():
        cart = make()
        try:
            cart.qty = 5
        finally:
            cart.close()
        assert cart.total() == 250
    """

  expect report_of([("tests/test_cart.py", source)]) == """
    effective       tests/test_cart.py:3 test_refuses
    effective       tests/test_cart.py:11 test_raises
    effective       tests/test_cart.py:16 test_own_row
    effective       tests/test_cart.py:24 test_closes

    4 tests: 4 effective, 0 suspect, 0 never run, 0 not understood

    """
}
