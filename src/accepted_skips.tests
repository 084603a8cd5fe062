// The skips of the fixtures that `accepted_skips` names.
import ./trial { indented, judged, suite_report, verdicts_in, verdicts_of }

test "a test gets its own verdict once its fixture's skip is accepted" {
  conftest = """
    import pytest

    @pytest.fixture(autouse=True)
    def needs_network():
        if offline():
            pytest.skip("offline")
    """

  shop = """
    def test_total():
        assert total() == 250

    def test_receipt():
        cents = total()
        assert cents == cents
    """

  expect suite_report(
    [("tests/conftest.py", conftest), ("tests/test_shop.py", shop)],
    "accepted_skips = needs_network",
  ) == """
    effective       tests/test_shop.py:1 test_total
    suspect         tests/test_shop.py:4 test_receipt: passes by comparing a value with itself
        line 6: `assert cents == cents` holds, since it compares a value with itself
        the test ends without failing

    2 tests: 1 effective, 1 suspect, 0 never run, 0 not understood

    """
}

test "another fixture's skip still counts, and so do the test's own skips and marks" {
  conftest = """
    import pytest

    @pytest.fixture(autouse=True)
    def needs_network():
        if offline():
            pytest.skip("offline")
    """

  shop = """
    import pytest

    @pytest.fixture
    def needs_disk():
        if is_full():
            pytest.skip("no room")

    @pytest.mark.usefixtures("needs_disk")
    def test_save():
        assert save() == "saved"

    def test_tax():
        if is_holiday():
            pytest.skip("closed")
        assert tax(100) == 8

    @pytest.mark.skip
    def test_old():
        assert total() == 250
    """

  expect suite_report(
    [("tests/conftest.py", conftest), ("tests/test_shop.py", shop)],
    "accepted_skips = needs_network",
  ) == """
    not understood  tests/test_shop.py:9 test_save
        line 9: `needs_disk` may skip the test, and isn't followed
    suspect         tests/test_shop.py:12 test_tax: can be skipped before it checks anything
        line 13: `is_holiday()` is true
        line 14: `pytest.skip("closed")` skips the test
        the test ends without failing
    never run       tests/test_shop.py:18 test_old: it's always skipped, on line 17 of tests/test_shop.py

    3 tests: 0 effective, 1 suspect, 1 never run, 1 not understood

    """
}

test "hooks, used fixtures and parameters are all accepted by patterns" {
  shop = """
    import pytest

    def setup_module():
        if not has_printer():
            pytest.skip("no printer")

    @pytest.fixture
    def needs_disk():
        if is_full():
            pytest.skip("no room")

    @pytest.fixture
    def needs_driver():
        return pytest.importorskip("driver")

    @pytest.mark.usefixtures("needs_disk")
    def test_save():
        assert save() == "saved"

    def test_print(needs_driver):
        assert print_with(needs_driver) == "printed"
    """

  expect suite_report(
    [("tests/test_shop.py", shop)],
    "accepted_skips = setup_module\naccepted_skips += needs_*",
  ) == """
    effective       tests/test_shop.py:17 test_save
    effective       tests/test_shop.py:20 test_print

    2 tests: 2 effective, 0 suspect, 0 never run, 0 not understood

    """
}

test "a named fixture covers those that it asks for, unless they're reached another way" {
  shop = """
    import pytest

    @pytest.fixture
    def server():
        if offline():
            pytest.skip("offline")

    @pytest.fixture(name="database")
    def open_database(server):
        return connect(server)

    @pytest.fixture
    def printer():
        if not has_printer():
            pytest.skip("no printer")

    @pytest.fixture
    def office(printer):
        return open_office(printer)

    def test_orders(database):
        assert count(database) == 0

    @pytest.mark.usefixtures("server")
    def test_ping():
        assert ping() == "pong"

    @pytest.mark.usefixtures("office")
    def test_print():
        assert print_receipt() == "printed"
    """

  expect suite_report([("tests/test_shop.py", shop)], "accepted_skips = database printer") == """
    effective       tests/test_shop.py:21 test_orders
    not understood  tests/test_shop.py:25 test_ping
        line 25: `server` may skip the test, and isn't followed
    effective       tests/test_shop.py:29 test_print

    3 tests: 2 effective, 0 suspect, 0 never run, 1 not understood

    """
}

test "a stand-in in a named fixture still counts, and so does a skip in setUp" {
  shop = """
    import pytest
    import unittest

    @pytest.fixture
    def gateway():
        if offline():
            pytest.skip("offline")
        return Mock()

    def test_pay(gateway):
        assert pay(gateway) == "paid"

    class TestCart:
        @pytest.fixture(autouse=True)
        def needs_disk(self):
            if is_full():
                pytest.skip("no room")

        def test_save(self):
            assert save() == "saved"

    class Rates(unittest.TestCase):
        def setUp(self):
            if offline():
                self.skipTest("offline")

        def test_rate(self):
            self.assertEqual(rate(), 5)
    """

  expect suite_report([("tests/test_shop.py", shop)], "accepted_skips = gateway needs_disk setUp")
    == """
      not understood  tests/test_shop.py:10 test_pay
          line 10: `gateway` seems to come from a fixture with an assertion or a stand-in, and fixtures aren't followed
      effective       tests/test_shop.py:19 TestCart.test_save
      suspect         tests/test_shop.py:27 Rates.test_rate: can be skipped before it checks anything
          line 24: `offline()` is true
          line 25: `self.skipTest("offline")` skips the test
          the test ends without failing

      3 tests: 1 effective, 1 suspect, 0 never run, 1 not understood

      """
}

// The ways for a test to get the fixture `app`. SELF is for a method's first parameter.
table Use   | header: Str              | test: Str {
  automatic | "@fixture(autouse=True)" | "def test_a(SELF): assert f()"
  marked    | "@fixture"               | "@pytest.mark.usefixtures('app')\ndef test_a(SELF): assert f()"
  parameter | "@fixture"               | "def test_a(SELF app): assert f(app)"
}

// Returns a test's verdict, or just "?" if it's not understood, both in a file and in a class.
fn Use.verdict(self, names: Str, fixtures: Str, app: Str, top: Str = "") -> Text {
  code = "{fixtures}\n{@header}\n{app}\n{@test}"
  sources = [code.replace("SELF", ""), "class TestA:\n{indented(code.replace("SELF", "self,"))}"]
  settings = "accepted_skips = {names}"
  found = sources.flat_map(source => judged([("test_a.py", "{top}\n{source}")], settings))
  Set.of(found.map(one => "{one.verdict.cut(' ').0}")).keys().join(" and ")
}

const db = "@fixture\ndef db(SELF): offline() and skip()"

test "a fixture is accepted by the name that it's asked for, and not by its helper's" {
  use = each(Use.all)
  fixtures = "@fixture(name='db')\ndef open_db(SELF): need()"
  (app, top) = ("def app(SELF db): pass", "def need(): offline() and skip()")
  expect use.verdict(each("db", "app"), fixtures, app, top) == "effective"

  // Behind another fixture, a parameter doesn't notice a renamed one's skip (README.md, Limits).
  unaccepted = if use == :parameter { "effective" } else { "?" }
  expect use.verdict(each("", "open_db need"), fixtures, app, top) == unaccepted
}

test "so is a parameter's own fixture" {
  source = "@fixture(name='db')\ndef open_db(): offline() and skip()\ndef test_a(db): assert db"
  expect verdicts_of(source, "accepted_skips = db") == ["test_a: effective"]
  expect verdicts_of(source, "accepted_skips = open_db") == [
    "test_a: ? `db` seems to come from a fixture that may skip the test, and fixtures aren't followed",
  ]
}

test "a fixture may keep an accepted one under its name" {
  use = each(Use.all)
  top = "def wire(shop, db): shop.db = db"
  for body in ["request.cls.db = db", "shop.db.open()", "wire(shop, db)"] {
    expect use.verdict("db", db, "def app(SELF db, request): {body}", top) == "effective"
  }
}

test "fixtures and hooks may read what an accepted autouse fixture keeps under its name" {
  use = each(Use.all)
  automatic = "@fixture(autouse=True)\ndef db(SELF): shop.db = connect() or skip()"
  for (body, verdict) in [("shop.db.open()", "effective"), ("shop.db.open(skip())", "?")] {
    expect use.verdict("db", automatic, "def app(SELF): {body}") == verdict
    expect use.verdict("db", "{automatic}\ndef setup(SELF): {body}", "def app(SELF): pass")
      == verdict
  }
}

test "a fixture that asks for an accepted one may still skip by itself" {
  use = each(Use.all)
  for (top, app) in [
    ("", "def app(SELF db): skip()"),
    ("def db_ready(): offline() and skip()", "def app(SELF db): db_ready()"),
    ("@cache\ndef db_ready(): offline() and skip()", "def app(SELF db): db_ready()"),
    ("class Kit:\n  def db(): offline() and skip()", "def app(SELF db): Kit.db()"),
    ("@fixture(name='disk')\ndef make(): skip()", "def app(SELF db, disk): pass"),
    ("def make(): skip()\ndisk = make", "def app(SELF db, disk): pass"),
  ] {
    expect use.verdict("db*", db, app, top) == "?"
  }
}

test "what only seems to skip stays so, if it asks for no accepted skip" {
  use = each(Use.all)
  fixtures = "{db}\n@fixture\ndef clock(SELF): pass"
  expect use.verdict(each("", "db", "clock"), fixtures, "def app(SELF clock): shop.db.open()")
    == "?"
}

test "a name covers the fixture that it hides, and an imported one goes by its new name" {
  kit = "@fixture(autouse=True)\ndef store(): offline() and skip()"
  files: List<(Str, Str)> = [
    ("kit.py", kit),
    ("conftest.py", "from kit import store as db"),
    ("test_a.py", "@fixture\ndef db(db): return db\ndef test_a(): assert f()"),
  ]
  expect verdicts_in(files, "accepted_skips = db") == ["test_a: effective"]
  expect verdicts_in(files, "accepted_skips = store") == verdicts_in(files)
}

test "an assertion, a stand-in or a patch in a parameter's named fixture still counts" {
  body = each("assert f()", "return Mock()", "patch('shop.rate').start()")
  fixtures = "@fixture\ndef db():\n  if offline(): skip()\n  {body}\n@fixture\ndef app(db): pass"
  name = each("db", "app")
  expect verdicts_of("{fixtures}\ndef test_a({name}): assert f()", "accepted_skips = db") == [
    "test_a: ? `{name}` seems to come from a fixture with an assertion or a stand-in, and fixtures aren't followed",
  ]
}

test "a test that doesn't use a named fixture is left alone, even if it hides one that does" {
  files: List<(Str, Str)> = [
    ("conftest.py", "@fixture\ndef db(): skip()\n@fixture\ndef app(db): pass"),
    ("test_a.py", "@fixture\ndef app(): pass\ndef test_a(app): assert f()"),
  ]
  expect verdicts_in(files, "accepted_skips = db") == verdicts_in(files)
}

// A drawn suite has these four fixtures, each of which may ask for the later ones. The first two
// are in the test's class, the third is in its file and the last is in a conftest.py.
type Name = app | cart | db | net

type Drawn {
  skipping: Set<Name>,
  automatic: Set<Name>,
  requests: Set<(Name, Name)>,
  marked: Set<Name>,
  parameters: Set<Name>,
}

fn Drawn.asked_by(self, name: Name) -> List<Name> {
  Name.all.filter(other => Int(other) > Int(name) and @requests.has((name, other)))
}

// Each fixture also reads the attributes that are named after those in `reads`.
fn Drawn.verdicts(self, named: Set<Name>, reads: Set<Name> = Set()) -> List<Text> {
  var code = List<Text>()
  for name in Name.all {
    asked = @asked_by(name).map(other => "{other.name}, ").join("")
    body = reads.map(other => "shop.{other.name}, ").join("")
      + (if @skipping.has(name) { "offline() and skip()" } else { "f()" })
    own = if name is :app | :cart { "self, " } else { "" }
    header = if @automatic.has(name) { "@fixture(autouse=True)" } else { "@fixture" }
    code.push("{header}\ndef {name.name}({own}{asked}): return [{body}]")
  }

  mark = "@pytest.mark.usefixtures({@marked.map(name => "'{name.name}'").join(", ")})"
  method = "def test_a(self, {@parameters.map(name => "{name.name}").join(", ")}): assert f()"
  source = "{code[2]}\nclass TestA:\n{indented("{code[0]}\n{code[1]}\n{mark}\n{method}")}"
  settings = "accepted_skips = {named.map(name => "{name.name}").join(" ")}"
  verdicts_in([("conftest.py", code[3]), ("test_a.py", source)], settings)
}

// Returns the fixtures that the test reaches by some way that has none of `avoided` on it.
fn Drawn.reached(self, avoided: Set<Name>) -> Set<Name> {
  var found = @automatic.union(@marked).union(@parameters).difference(avoided)
  for name in Name.all {
    if found.has(name) { found.add_all(Set.of(@asked_by(name)).difference(avoided)) }
  }

  found
}

test "a skip counts just if the test reaches it by no named fixture" (drawn: Drawn) {
  for bits in 0..16 {
    named = Set.of(Name.all.filter(name => ((bits >> Int(name)) & 1) == 1))
    line = drawn.verdicts(named).join(" and ")
    if drawn.reached(named).has_any(drawn.skipping) {
      expect line.contains("may skip the test")
      expect not named.any(name => line.contains("`{name.name}`"))
    } else {
      expect line == "TestA.test_a: effective"
    }
  }
}

test "naming a fixture changes nothing for a test that doesn't use it" (
  drawn: Drawn,
  named: Set<Name>,
  reads: Set<Name>,
) {
  used = drawn.reached(Set())
  expect drawn.verdicts(Set.of(Name.all).difference(used).union(named), reads)
    == drawn.verdicts(named.intersection(used), reads)
}
