// A skip that always happens can't be accepted.
import ./trial { indented, suite_report }

test "a named hook or fixture that always skips isn't accepted" {
  old = """
    import pytest

    def setup_module():
        if True:
            pytest.skip("retired")

    def test_total():
        assert total() == 250
    """

  shop = """
    import pytest

    def give_up():
        pytest.skip("broken")

    @pytest.fixture
    def needs_db():
        pytest.skip("broken since March")
        yield connect()

    @pytest.fixture
    def needs_printer():
        give_up()

    @pytest.fixture
    def server():
        pytest.skip("retired")

    @pytest.fixture
    def needs_server(server):
        return connect(server)

    @pytest.fixture
    def needs_network():
        if offline():
            pytest.skip("offline")
        yield open_link()

    def test_orders(needs_db):
        assert count(needs_db) == 0

    @pytest.mark.usefixtures("needs_printer")
    def test_print():
        assert print_receipt() == "printed"

    @pytest.mark.usefixtures("needs_server")
    def test_ping():
        assert ping() == "pong"

    def test_rate(needs_network):
        assert rate(needs_network) == 5
    """

  files: List<(Str, Str)> = [("tests/test_old.py", old), ("tests/test_shop.py", shop)]
  expect suite_report(files, "accepted_skips = setup_module needs_*") == """
    not understood  tests/test_old.py:7 test_total
        line 7: `setup_module` may skip the test, and isn't followed
    not understood  tests/test_shop.py:29 test_orders
        line 29: `needs_db` seems to come from a fixture that may skip the test, and fixtures aren't followed
    not understood  tests/test_shop.py:33 test_print
        line 33: `needs_printer` may skip the test, and isn't followed
    not understood  tests/test_shop.py:37 test_ping
        line 37: `needs_server` may skip the test, and isn't followed
    effective       tests/test_shop.py:40 test_rate

    5 tests: 1 effective, 0 suspect, 0 never run, 4 not understood

    """
}

// Where a hook or a fixture with BODY may be, each with a test that it runs before. TOP is for the
// start of its file. A name that begins with `needs` or `setup` is accepted.
table Place     | conftest: Str                     | source: Str {
  hook          | ""                                | "TOP\ndef setup_module():BODY\ndef test_a(): assert f()"
  parameter     | ""                                | "TOP\n@fixture\ndef needs():BODY\ndef test_a(needs): assert f()"
  marked        | ""                                | "TOP\n@fixture(name='needs')\ndef a(*b):BODY\n@pytest.mark.usefixtures('needs')\ndef test_a(): assert f()"
  shared        | "TOP\n@fixture(autouse=True)\ndef needs():BODY" | "def test_a(): assert f()"
  unfollowed    | "if g(): h()\nTOP\n@fixture\nasync def needs():BODY" | "def test_a(needs): assert f()"
  asked_for     | "TOP\n@fixture\ndef db():BODY"    | "@fixture\ndef needs(db): yield\ndef test_a(needs): assert f()"
  asked_by      | "TOP\n@fixture\ndef needs():BODY" | "@fixture(autouse=True)\ndef app(needs): pass\ndef test_a(): pass"
  hidden        | "TOP\n@fixture\ndef needs():BODY" | "@fixture\ndef needs(needs): pass\ndef test_a(needs): assert f()"
  second        | "@fixture(autouse=True)\ndef needs_os(): importorskip('os')" | "TOP\n@fixture\ndef needs():BODY\ndef test_a(needs): assert f()"
  class_fixture | ""                                | "TOP\nclass TestA:\n @fixture\n def needs(self):BODY\n def test_a(self, needs): assert f()"
  class_hook    | ""                                | "TOP\nclass TestA:\n def setup(self):BODY\n def test_a(self): assert f()"
}

fn Place.report(self, top: Str, body: Str, settings: Str) -> Text {
  texts =
    [@conftest, @source].map(text => text.replace("TOP", top).replace("BODY", "\n{indented(body)}"))
  suite_report([("conftest.py", texts[0]), ("test_a.py", texts[1])], settings)
}

// Returns whether the test gets its own verdict. If not, the setting must have changed nothing.
fn Place.accepts(self, top: Str, body: Str) -> Bool {
  report = @report(top, body, "accepted_skips = needs* setup*")
  if report.ends_with(" 0 not understood\n") { return true }
  expect report == @report(top, body, "")
  false
}

table Deed  | code: Str               | skips: Bool | ends: Bool {
  work      | "db = connect()"        | false       | false
  optional  | "importorskip('numpy')" | false       | false
  skip      | "pytest.skip('why')"    | true        | true
  raise     | "raise SkipTest"        | true        | true
  helper    | "give_up(True)"         | true        | true
  unwilling | "give_up(False)"        | false       | false
  leave     | "return"                | false       | true
  pause     | "yield"                 | false       | true
  resume    | "db = yield"            | false       | true
}

table When | code: Str                                 | may: Bool | must: Bool {
  plainly  | "DEED"                                    | true      | true
  if_true  | "if True:\n  DEED"                        | true      | true
  if_false | "if False:\n  DEED"                       | false     | false
  maybe    | "if offline():\n  DEED"                   | true      | false
  both     | "if offline():\n  DEED\nelse:\n  DEED"    | true      | true
  for_one  | "for n in [1]:\n  DEED"                   | true      | true
  for_any  | "for n in rows():\n  DEED"                | true      | false
  on_error | "try: connect()\nexcept OSError:\n  DEED" | true      | false
  cleaning | "try:\n  DEED\nfinally: close()"          | true      | true
  managed  | "with lock:\n  DEED"                      | true      | true
}

type Lines = List<(When, Deed)> where 1 <= it.size <= 4

fn can_get_through(lines: Lines) -> Bool {
  for (when, deed) in lines {
    if when.must and deed.skips { return false }
    if when.may and deed.ends and not deed.skips { return true }
  }

  true
}

test "a skip is accepted just if the test can get past it" (lines: Lines) {
  body = lines.map(((when, deed)) => when.code.replace("DEED", deed.code)).join("\n")
  for place in Place.all {
    // A file's hook has to be in the syntax.
    if place == :hook and body.contains("yield") { continue }
    expect place.accepts("def give_up(now):\n  if now: skip()", body) == can_get_through(lines)
  }
}

test "a variable of the file only makes a skip sure if nothing else may change it" {
  place = each(Place.all)
  expect not place.accepts("OFF = True", "if OFF: skip()")
  for (top, condition) in [
    ("OFF = offline()", "OFF"),
    ("OFF = True\ndef pytest_configure(config):\n  global OFF\n  OFF = config.off", "OFF"),
    ("OFF = [1]\ndef pytest_configure(config): OFF.clear()", "OFF"),
    ("class Db:\n  off = True\ndef pytest_configure(config): Db.off = config.off", "Db.off"),
  ] {
    expect place.accepts(top, "if {condition}: skip()")
  }
}

test "a class's fixture is followed in each class that has it" {
  source = """
    class Base:
      off = False
      @fixture(autouse=True)
      def needs(self): self.check()
      def check(self):
        if self.off or offline(): self.skipTest('why')
    class TestA(Base):
      off = True
      def test_a(self): assert f()
    class TestB(Base):
      def test_b(self): assert f()
    """
  expect trial.verdicts_of(source, "accepted_skips = needs")
    == ["TestA.test_a: ? `needs` may skip the test, and isn't followed", "TestB.test_b: effective"]
}

test "a fixture is followed past `global` and odd assignments, but no other unknown syntax" {
  expect not Place.shared.accepts("", "global DB\nrows = [a for a in b]\nskip()")
  expect Place.shared.accepts("", each("log(*rows)\nskip()", "if any(a for a in b): skip()"))
}

test "a definition on a fixture's first line isn't followed" {
  source = "@fixture\ndef db(\n): {each("class A", "def a()")}: skip()"
  files: List<(Str, Str)> = [("conftest.py", source), ("test_a.py", "def test_a(db): assert f()")]
  expect trial.verdicts_in(files, "accepted_skips = db") == ["test_a: effective"]
}

test "a plugin's fixtures may skip, and one that always does undoes the setting" {
  conftest = """
    import pytest

    pytest_plugins = ["kit"]
    OFF = True

    def pytest_configure(config):
        global OFF
        OFF = config.getoption("--off")

    @pytest.fixture
    def needs_switch():
        if OFF:
            pytest.skip("off")
    """

  kit = """
    import pytest

    @pytest.fixture
    def printer():
        if not has_printer():
            pytest.skip("no printer")

    @pytest.fixture
    def needs_fax():
        pytest.skip("retired")
    """

  shop = """
    import pytest

    @pytest.fixture
    def office(printer):
        return open_office(printer)

    def test_switch(needs_switch):
        assert total() == 250

    def test_print(printer):
        assert print_with(printer) == "printed"

    @pytest.mark.usefixtures("office")
    def test_office():
        assert is_open()

    @pytest.mark.usefixtures("needs_switch", "needs_fax")
    def test_fax():
        assert fax() == "sent"
    """

  expect suite_report(
    [("tests/conftest.py", conftest), ("tests/kit.py", kit), ("tests/test_shop.py", shop)],
    "accepted_skips = needs_*",
  ) == """
    effective       tests/test_shop.py:7 test_switch
    not understood  tests/test_shop.py:10 test_print
        line 10: `printer` seems to come from a fixture that may skip the test, and fixtures aren't followed
    not understood  tests/test_shop.py:14 test_office
        line 14: `office` may skip the test, and isn't followed
    not understood  tests/test_shop.py:18 test_fax
        line 18: `needs_switch` may skip the test, and isn't followed

    4 tests: 1 effective, 0 suspect, 0 never run, 3 not understood

    """
}
