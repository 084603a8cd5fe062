// Tests that are turned off.
import ./trial { report_of, report_on }

test "a file or a test is turned off by `__test__`" {
  off = """
    __test__ = False

    def test_total():
        assert total() == 250
    """

  shop = """
    def test_old():
        assert total() == 200
    test_old.__test__ = False

    def test_new():
        assert total() == 250
    """

  files: List<(Str, Str)> = [("tests/test_off.py", off), ("tests/test_shop.py", shop)]
  expect report_of(files) == """
    never run       tests/test_off.py:3 test_total: it's turned off, on line 1 of tests/test_off.py
    never run       tests/test_shop.py:1 test_old: it's turned off, on line 3 of tests/test_shop.py
    effective       tests/test_shop.py:5 test_new

    3 tests: 1 effective, 0 suspect, 2 never run, 0 not understood

    """
}

test "a test with an empty list of cases is turned off" {
  source = """
    import pytest
    from shop import load_cases, price

    RETIRED = []

    @pytest.mark.parametrize("name", RETIRED)
    def test_retired(name):
        assert price(name) == 0

    @pytest.mark.parametrize("name", ["pen", "ink"])
    def test_listed(name):
        assert price(name) > 0

    @pytest.mark.parametrize("name", load_cases())
    def test_loaded(name):
        assert price(name) > 0
    """

  expect report_on(source) == """
    never run       tests/test_shop.py:7 test_retired: it's turned off, on line 6 of tests/test_shop.py
    effective       tests/test_shop.py:11 test_listed
    effective       tests/test_shop.py:15 test_loaded

    3 tests: 2 effective, 0 suspect, 1 never run, 0 not understood

    """
}
