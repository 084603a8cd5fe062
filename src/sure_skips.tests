// A skip that always happens can't be accepted.
import ./trial { report_of }

test "a named hook or fixture that always skips isn't accepted" {
  old = """
    import pytest

    def setup_module():
        if True:
            pytest.skip("retired")

    def test_total():
        assert total() == 250
    """

  shop = """
    import pytest

    def give_up():
        pytest.skip("broken")

    @pytest.fixture
    def needs_db():
        pytest.skip("broken since March")
        yield connect()

    @pytest.fixture
    def needs_printer():
        give_up()

    @pytest.fixture
    def server():
        pytest.skip("retired")

    @pytest.fixture
    def needs_server(server):
        return connect(server)

    @pytest.fixture
    def needs_network():
        if offline():
            pytest.skip("offline")
        yield open_link()

    def test_orders(needs_db):
        assert count(needs_db) == 0

    @pytest.mark.usefixtures("needs_printer")
    def test_print():
        assert print_receipt() == "printed"

    @pytest.mark.usefixtures("needs_server")
    def test_ping():
        assert ping() == "pong"

    def test_rate(needs_network):
        assert rate(needs_network) == 5
    """

  files: List<(Str, Str)> = [("tests/test_old.py", old), ("tests/test_shop.py", shop)]
  expect report_of(files, "accepted_skips = setup_module needs_*") == """
    not understood  tests/test_old.py:7 test_total
        line 7: `setup_module` may skip the test, and isn't followed
    not understood  tests/test_shop.py:29 test_orders
        line 29: `needs_db` seems to come from a fixture that may skip the test, and fixtures aren't followed
    not understood  tests/test_shop.py:33 test_print
        line 33: `needs_printer` may skip the test, and isn't followed
    not understood  tests/test_shop.py:37 test_ping
        line 37: `needs_server` may skip the test, and isn't followed
    effective       tests/test_shop.py:40 test_rate

    5 tests: 1 effective, 0 suspect, 0 never run, 4 not understood

    """
}
