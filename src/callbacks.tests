// What fixtures and callbacks do to the variables around them.
import ./trial {
  indented, joined_verdicts, method_verdict, single_file_report, verdict_of, verdicts_in,
}

test "a variable that a fixture assigns under `global` comes from outside" {
  source = """
    import pytest

    DB = None
    STRICT = True
    LIMIT = 5

    @pytest.fixture(autouse=True)
    def database():
        global DB, STRICT
        DB = connect()
        STRICT = False

    def test_total():
        assert DB.total() == 250

    def test_count():
        if DB is None:
            pytest.skip("no database")
        assert DB.count() == 1

    def test_tax():
        if STRICT:
            assert tax(100) == 8

    def test_limit():
        assert LIMIT == 5
    """

  expect single_file_report(source) == """
    effective       tests/test_shop.py:13 test_total
    suspect         tests/test_shop.py:16 test_count: can be skipped before it checks anything
        line 17: `DB is None` is true
        line 18: `pytest.skip("no database")` skips the test
        the test ends without failing
    suspect         tests/test_shop.py:21 test_tax: passes without reaching an assertion
        line 22: `STRICT` is false
        the test ends without failing
    suspect         tests/test_shop.py:25 test_limit: passes by an assertion that can't fail on this path
        line 26: `assert LIMIT == 5` holds, whatever the code under test does
        the test ends without failing

    4 tests: 1 effective, 3 suspect, 0 never run, 0 not understood

    """
}

test "a fixture or a callback that's outside the syntax may still change a list" {
  source = """
    import pytest

    SEEN = []
    NAMES = ["pen"]

    @pytest.fixture(autouse=True)
    def listen():
        subscribe(SEEN.append)
        yield

    def test_quiet():
        run()
        assert SEEN == []

    def test_no_errors():
        errors = []

        @on_error
        def note(*args):
            errors.append(args)

        run()
        assert errors == []

    def test_names():
        run()
        assert NAMES == ["pen"]
    """

  expect single_file_report(source) == """
    effective       tests/test_shop.py:11 test_quiet
    effective       tests/test_shop.py:15 test_no_errors
    suspect         tests/test_shop.py:25 test_names: passes by an assertion that can't fail on this path
        line 27: `assert NAMES == ["pen"]` holds, whatever the code under test does
        the test ends without failing

    3 tests: 2 effective, 1 suspect, 0 never run, 0 not understood

    """
}

// The ways to write a function with BODY, only the first of which is in the syntax.
table Style | code: Str {
  plain     | "def act(SELF):\nBODY"
  yielding  | "def act(SELF):\nBODY\n  yield"
  starred   | "def act(SELF *args):\nBODY"
  awaiting  | "async def act(SELF):\nBODY"
  deleting  | "def act(SELF):\nBODY\n  del other"
}

// Where that function may be, so that outside code runs it. START defines the variables.
table Home | keyword: Str | code: Str {
  fixture  | "global"     | "START\n@fixture(autouse=True)\nACT\ndef test_it():\nTEST"
  early    | "global"     | "@fixture(autouse=True)\nACT\nSTART\ndef test_it():\nTEST"
  helper   | "global"     | "START\nACT\n@fixture\ndef app(): yield act()\ndef test_it(app):\nTEST"
  in_class | "global"     | "START\nclass TestA:\n  @fixture(autouse=True)\n  ACT\n  def test_it(self):\n  TEST"
  callback | "global"     | "START\n@on_error\nACT\nact = None\ndef test_it():\nTEST"
  inner    | "global"     | "START\ndef test_it():\n  @on_error\n  ACT\nTEST"
  local    | "nonlocal"   | "def test_it():\n  START\n  @on_error\n  ACT\nTEST"
  late     | "nonlocal"   | "def test_it():\n  @on_error\n  ACT\n  START\nTEST"
}

fn filled(template: Str, hole: Str, code: Str) -> Text {
  template.replace("  {hole}", indented(code)).replace(hole, code)
}

fn Home.verdict(self, style: Style, body: Str, test: Str) -> Text {
  act = style.code
    .replace("SELF", if self == :in_class { "self," } else { "" })
    .replace("BODY", indented(body.replace("SHARED", @keyword)))
  start = "db = None\nstrict = True\ncount = 0\nseen = []\nlimit = 5\nnames = ['pen']"
  source =
    filled(filled(filled(@code, "START", start), "ACT", act), "TEST", indented("run()\n{test}"))
  joined_verdicts(source)
}

// What the function may do, a test that depends on that, and its verdict with and without it.
table Change | body: Str                          | test: Str                             | changed: Str  | unchanged: Str {
  connects   | "SHARED db\ndb = connect()"        | "if db is None: skip()\nassert db.ok" | "skipped"     | "always_skipped"
  unpacks    | "SHARED a, db\na, db = connect()"  | "assert db is not None"               | "effective"   | "effective"
  relaxes    | "SHARED strict; strict = False"    | "if strict: assert f()"               | "bypassed"    | "effective"
  counts     | "SHARED count\nif f(): count += 1" | "assert count == 0"                   | "effective"   | "always_true"
  hands_over | "subscribe(seen.append)"           | "assert seen == []"                   | "effective"   | "always_true"
  fills      | "seen.append(f())"                 | "assert not seen"                     | "effective"   | "always_true"
  only_reads | "SHARED limit\nf(limit)"           | "assert limit == 5"                   | "always_true" | "always_true"
  has_local  | "limit = f()"                      | "assert limit == 5"                   | "always_true" | "always_true"
  bystander  | "f()"                              | "assert names == ['pen']"             | "always_true" | "always_true"
}

test "a variable is unknown just if such a function may change it, however that's written" (
  home: Home,
  style: Style,
  changes: Set<Change>,
) {
  // `only_reads` and `has_local` don't go in one function.
  made = Change.all.filter(
    change => changes.has(change) and not (change == :has_local and changes.has(:only_reads))
  )
  body = (["pass"] + made.map(change => change.body)).join("\n")
  for change in Change.all {
    is_changed = made.has(change)
      or (change is :connects | :unpacks and (made.has(:connects) or made.has(:unpacks)))
      or (change is :hands_over | :fills and (made.has(:hands_over) or made.has(:fills)))
    expect (change, home.verdict(style, body, change.test))
      == (change, if is_changed { "{change.changed}" } else { "{change.unchanged}" })
  }
}

const connecting =
  "DB = None\nON = [1]\n@fixture(autouse=True)\ndef db():\n  global DB\n  DB = f(ON)"

test "a mark sees the variables as they are before any fixture runs" {
  top = "{connecting}\ndef has_db(): return DB is not None"
  for mark in ["@pytest.mark.skipif(IT)", "pytestmark = pytest.mark.skipif(IT)"] {
    for (condition, verdict) in [
      ("DB is None", "always_skipped"),
      ("not has_db()", "always_skipped"),
      ("has_db()", "effective"),
      ("not ON", "effective"),
    ] {
      expect verdict_of("assert f()", "{top}\n{mark.replace("IT", condition)}") == verdict
    }
  }
}

test "a fixture sets its variable once, but a callback may at any call" {
  check = "before = DB\nrun()\nassert DB == before"
  expect verdict_of(check, connecting) == "self_comparison"
  expect verdict_of(check, connecting.replace("@fixture", "@on_event")) == "effective"
  expect verdict_of("DB.rate = Mock(return_value=3)\nassert DB.rate() == 3", connecting) == "echo"
  counter = "@on_error\ndef note():\n  nonlocal count\n  count += 1\ncount = 0"
  expect verdict_of("count = 0\n{counter}\nrun()\nbefore = count\nassert count == before")
    == "self_comparison"
  expect verdict_of("count = 0\n{counter}\nassert count == 0") == "always_true"
}

test "a function under @contextmanager changes nothing for a test that doesn't use it" {
  top = connecting.replace("@fixture(autouse=True)", "@contextlib.contextmanager")
  expect verdict_of("run()\nassert DB is None and ON == [1]", "{top}\n  yield") == "always_true"
}

test "that goes for a helper file's variables, wherever they're read" {
  (top, body, verdict) = each(
    ("import kit", "assert kit.DB is None", "effective"),
    ("from kit import *", "assert get() is None", "effective"),
    ("from kit import DB", "assert DB is None", "always_true"),
    ("", "from kit import DB\nassert DB is None", "effective"),
    ("import kit", "kit.DB = None\nassert kit.DB is None", "always_true"),
    (
      "import kit\n@fixture\ndef log(): yield watch(kit.SEEN)",
      "assert kit.SEEN == []",
      "effective",
    ),
  )
  expect verdicts_in([
    ("tests/kit.py", "{connecting}\nSEEN = []\ndef get(): return DB"),
    ("tests/test_a.py", "{top}\ndef test_a():\n{indented(body)}"),
  ]) == ["test_a: {verdict}"]
}

test "a callback may fill what's on self, or what's its default, but its locals are its own" {
  callback = "@on_error\ndef note(*args): self.seen.append(args)"
  expect method_verdict("{callback}\nself.seen = []\nrun()\nassert self.seen == []") == "effective"
  for (note, verdict) in [
    ("def note(*args, seen=seen): seen.append(args)", "effective"),
    ("def note(*args):\n  seen = list(args)", "always_true"),
  ] {
    expect verdict_of("seen = []\n@on_error\n{note}\nrun()\nassert seen == []") == verdict
  }
}
