// Hooks and fixtures that may skip a test which doesn't take them as a parameter.
import ./trial { report_of }

test "a test that a hook or a fixture may skip is not understood" {
  conftest = """
    import pytest

    @pytest.fixture(autouse=True)
    def database():
        if not connect():
            pytest.skip("no database")
    """

  rows = """
    def test_rows():
        assert count_rows() == 3
    """

  hook = """
    import pytest

    def setup_module():
        pytest.skip("later")

    def test_tax():
        assert tax(100) == 8
    """

  shop = """
    import pytest

    def setup_module():
        open_shop()

    @pytest.fixture
    def online():
        pytest.skip("offline")

    @pytest.mark.usefixtures("online")
    def test_rate():
        assert rate() == 5

    def test_total():
        assert total() == 250
    """

  files: List<(Str, Str)> = [
    ("tests/db/conftest.py", conftest),
    ("tests/db/test_rows.py", rows),
    ("tests/test_hook.py", hook),
    ("tests/test_shop.py", shop),
  ]
  expect report_of(files) == """
    not understood  tests/db/test_rows.py:1 test_rows
        line 1: `database` may skip the test, and isn't followed
    not understood  tests/test_hook.py:6 test_tax
        line 6: `setup_module` may skip the test, and isn't followed
    not understood  tests/test_shop.py:11 test_rate
        line 11: `online` may skip the test, and isn't followed
    effective       tests/test_shop.py:14 test_total

    4 tests: 1 effective, 0 suspect, 0 never run, 3 not understood

    """
}
