// What fixtures and decorated handlers do to the variables around them.
import ./trial { report_on }

test "a variable that a fixture assigns under `global` comes from outside" {
  source = """
    import pytest

    DB = None
    STRICT = True
    LIMIT = 5

    @pytest.fixture(autouse=True)
    def database():
        global DB, STRICT
        DB = connect()
        STRICT = False

    def test_total():
        assert DB.total() == 250

    def test_count():
        if DB is None:
            pytest.skip("no database")
        assert DB.count() == 1

    def test_tax():
        if STRICT:
            assert tax(100) == 8

    def test_limit():
        assert LIMIT == 5
    """

  expect report_on(source) == """
    effective       tests/test_shop.py:13 test_total
    suspect         tests/test_shop.py:16 test_count: can be skipped before it checks anything
        line 17: `DB is None` is true
        line 18: `pytest.skip("no database")` skips the test
        the test ends without failing
    suspect         tests/test_shop.py:21 test_tax: passes without reaching an assertion
        line 22: `STRICT` is false
        the test ends without failing
    suspect         tests/test_shop.py:25 test_limit: passes by an assertion that can't fail on this path
        line 26: `assert LIMIT == 5` holds, whatever the code under test does
        the test ends without failing

    4 tests: 1 effective, 3 suspect, 0 never run, 0 not understood

    """
}

test "a fixture or a handler that's outside the syntax may still change a list" {
  source = """
    import pytest

    SEEN = []
    NAMES = ["pen"]

    @pytest.fixture(autouse=True)
    def listen():
        subscribe(SEEN.append)
        yield

    def test_quiet():
        run()
        assert SEEN == []

    def test_no_errors():
        errors = []

        @on_error
        def note(*args):
            errors.append(args)

        run()
        assert errors == []

    def test_names():
        run()
        assert NAMES == ["pen"]
    """

  expect report_on(source) == """
    effective       tests/test_shop.py:11 test_quiet
    effective       tests/test_shop.py:15 test_no_errors
    suspect         tests/test_shop.py:25 test_names: passes by an assertion that can't fail on this path
        line 27: `assert NAMES == ["pen"]` holds, whatever the code under test does
        the test ends without failing

    3 tests: 2 effective, 1 suspect, 0 never run, 0 not understood

    """
}
