// Hooks and fixtures that may skip a test which doesn't take them as a parameter.
import ./trial { indented, only_verdict, suite_report, verdict_of, verdicts_in, verdicts_of }

test "a test that a hook or a fixture may skip is not understood" {
  conftest = """
    import pytest

    @pytest.fixture(autouse=True)
    def database():
        if not connect():
            pytest.skip("no database")
    """

  rows = """
    def test_rows():
        assert count_rows() == 3
    """

  hook = """
    import pytest

    def setup_module():
        pytest.skip("later")

    def test_tax():
        assert tax(100) == 8
    """

  shop = """
    import pytest

    def setup_module():
        open_shop()

    @pytest.fixture
    def online():
        pytest.skip("offline")

    @pytest.mark.usefixtures("online")
    def test_rate():
        assert rate() == 5

    def test_total():
        assert total() == 250
    """

  files: List<(Str, Str)> = [
    ("tests/db/conftest.py", conftest),
    ("tests/db/test_rows.py", rows),
    ("tests/test_hook.py", hook),
    ("tests/test_shop.py", shop),
  ]
  expect suite_report(files) == """
    not understood  tests/db/test_rows.py:1 test_rows
        line 1: `database` may skip the test, and isn't followed
    not understood  tests/test_hook.py:6 test_tax
        line 6: `setup_module` may skip the test, and isn't followed
    not understood  tests/test_shop.py:11 test_rate
        line 11: `online` may skip the test, and isn't followed
    effective       tests/test_shop.py:14 test_total

    4 tests: 1 effective, 0 suspect, 0 never run, 3 not understood

    """
}

fn skipped_by(name: Str) -> Text { "? `{name}` may skip the test, and isn't followed" }

// The ways to have BODY run before a test, with the name that's then reported.
table Setup | reported: Str    | code: Str {
  of_module | "setup_module"   | "def setup_module(module):BODY"
  of_test   | "setup_function" | "def setup_function():BODY"
  unittest  | "setUpModule"    | "def setUpModule():BODY"
  renamed   | "setup_module"   | "def start():BODY\nsetup_module = start"
  automatic | "db"             | "@pytest.fixture(scope='module', autouse=True)\ndef db():BODY"
  yielding  | "db"             | "@fixture(autouse=ON)\ndef db():BODY\n  yield"
  requested | "app"            | "@fixture\ndef db():BODY\n@fixture(autouse=True)\ndef app(a, db: Db): yield"
  used      | "db"             | "@fixture\ndef db():BODY\n@pytest.mark.usefixtures('app', 'db')"
  by_name   | "db"             | "@fixture(name='db')\ndef make():BODY\nDB = 'db'\n@pytest.mark.usefixtures(DB)"
  for_file  | "db"             | "@fixture\ndef db():BODY\npytestmark = pytest.mark.usefixtures('db')"
}

fn Setup.verdict(self, top: Str, body: Str, test: Str = "assert f()") -> Text {
  verdict_of(test, top: "{top}\n{@code.replace("BODY", "\n{indented(body)}")}")
}

// What's at the top of the file, and the body that may then skip.
const skipping_code: List<(Text, Text)> = [
  ("", "if not connect():\n  pytest.skip('why')"),
  ("", "numpy = pytest.importorskip('numpy')"),
  ("", "raise unittest.SkipTest"),
  ("", "raise Skipped('why')"),
  ("from pytest import skip as leave", "leave()"),
  ("from pytest import xfail", "xfail()"),
  ("import pytest as pt", "pt.skip()"),
  ("leave = pytest.skip", "leave()"),
  ("def need(a): skip()\ndef need_db(): need(1)", "need_db()"),
  ("", "connect(skip=skip)"),
]

test "a skip that comes before a test is noticed, however it's written and reached" {
  setup = each(Setup.all)
  for (top, body) in skipping_code {
    expect setup.verdict(top, body) == skipped_by(setup.reported)
  }
}

test "those skips are noticed in a parameter's fixture too" {
  (top, body) = each(skipping_code)
  header = each("@fixture\ndef db():", "@fixture(name='db')\ndef make():")
  expect verdicts_of("{top}\n{header}\n{indented(body)}\ndef test_a(db): assert db")[0]
    .starts_with("test_a: ? `db` seems to come from a fixture that may skip")
}

test "a hook or a fixture without a skip changes nothing" {
  setup = each(Setup.all)
  for body in ["connect()", "load(skip=1)", "skip = 1\nload(skip)", "rows.skip(1)", "f(need=1)"] {
    expect setup.verdict("def need(): skip()", body) == "effective"
    expect setup.verdict("", body, test: "pass") == "no_assertion"
  }
}

test "only a test that would otherwise run is put in doubt" {
  hook = "def setup_module(): skip()"
  expect verdict_of(each("pass", "f(lambda: 1)"), top: hook) == skipped_by("setup_module")
  expect verdict_of("assert f()", top: "{hook}\n@skip") == "always_skipped"
  expect verdict_of("assert f()", top: "{hook}\n@pytest.mark.parametrize('a', [])") == "turned_off"
}

test "a skip that doesn't come before a test changes nothing" {
  top = each(
    "def teardown_module(): skip()",
    "def setup_db(): skip()\ndef test_b(): setup_db()",
    "def setup_module(): skip()\ndef setup_module(): pass",
    "@fixture\ndef setup(): skip()",
    "@fixture(autouse=False)\ndef db(): skip()",
    "@fixture\ndef db(): skip()\n@fixture(autouse=True)\ndef app(db=None): pass",
    "@fixture\ndef db(): skip()\n@pytest.mark.usefixtures('db')\ndef test_b(): pass",
    "@pytest.mark.usefixtures('from_a_plugin', name())",
  )
  expect verdict_of("assert f()", top) == "effective"
}

test "the settings can name other hooks" {
  expect verdict_of("assert f()", "def before_all(): skip()", settings: "hook_names += before_*")
    == skipped_by("before_all")
}

const skipped_hooks = "def setup_module(): f() or skip()\ndef setup_function(): f() or skip()"

test "a hook's skip is accepted by the hook's name, and another's still counts" {
  (names, verdict) = each(
    ("setup_module setup_function", "effective"),
    ("setup_*", "effective"),
    ("setup_module", skipped_by("setup_function")),
    ("setup_function", skipped_by("setup_module")),
    ("nothing skip test_it", skipped_by("setup_module")),
  )
  expect verdict_of("assert f()", skipped_hooks, "accepted_skips = {names}") == verdict
}

test "an accepted hook's skip counts where the hook is called as a helper" {
  (hook, settings) = ("def setup_module():\n  if f(): skip()", "accepted_skips = setup_module")
  expect verdict_of("setup_module()\nassert f()", hook, settings) == "skipped"
  expect verdict_of("assert f()", "{hook}\ndef setup_function(): setup_module()", settings)
    == skipped_by("setup_function")
}

const skipping = "@fixture(autouse=True)\ndef db(): skip()\ndef row(): return 1"
const harmless = "@fixture\ndef db(): return 1"

fn verdict_among(top: Str, others: [(Str, Str)]) -> Text {
  source = "{top}\ndef test_a(): assert f()"
  only_verdict("test_a", others + [("tests/unit/test_a.py", source)])
}

test "an autouse fixture counts wherever the runner would find it" {
  (top, others): (Str, List<(Str, Str)>) = each(
    ("", [("tests/unit/conftest.py", skipping)]),
    ("", [("conftest.py", skipping), ("tests/conftest.py", "if a: pass")]),
    ("from kit import db", [("kit.py", skipping)]),
    ("from kit import *", [("kit.py", "from base import *"), ("base.py", skipping)]),
    (
      "",
      [
        ("conftest.py", "from kit import store as db"),
        ("kit.py", "@fixture(autouse=1)\ndef store(): skip()"),
      ],
    ),
    ("", [("conftest.py", "pytest_plugins = ['kit.store']"), ("kit/store.py", skipping)]),
    ("@fixture\ndef db(db): return db", [("conftest.py", skipping)]),
    (
      "@fixture\ndef base(): skip()",
      [("conftest.py", "@fixture(autouse=True)\ndef db(base): pass")],
    ),
  )
  expect verdict_among(top, others) == skipped_by("db")
}

test "and it counts nowhere else" {
  (top, others): (Str, List<(Str, Str)>) = each(
    ("", [("tests/other/conftest.py", skipping)]),
    ("", [("tests/unit/test_b.py", skipping)]),
    ("from test_b import row", [("tests/unit/test_b.py", skipping)]),
    ("import kit", [("kit.py", skipping)]),
    ("", [("conftest.py", "from kit import row"), ("kit.py", skipping)]),
    ("from kit import *", [("kit.py", "@fixture(autouse=True)\ndef _db(): skip()")]),
    (harmless, [("conftest.py", skipping)]),
    ("", [("conftest.py", skipping), ("tests/conftest.py", harmless)]),
    ("", [("tests/unit/conftest.py", "def setup_module(): skip()")]),
  )
  expect verdict_among(top, others) == "effective"
}

test "a fixture that a nearer one hides still counts for a parameter, but not for `usefixtures`" {
  source = """
    @fixture
    def db(): return connect()
    def test_a(db): assert f()
    @pytest.mark.usefixtures('db')
    def test_b(): assert f()
    """

  expect verdicts_in([("conftest.py", "@fixture\ndef db(): skip()"), ("test_a.py", source)]) == [
    "test_a: ? `db` seems to come from a fixture that may skip the test, and fixtures aren't followed",
    "test_b: effective",
  ]
}
