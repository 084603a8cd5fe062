// A class's fixtures, and its hooks that aren't followed.
import ./trial { indented, method_verdict, only_verdict, verdict_of, verdicts_in, verdicts_of }

// A fixture with a BODY, and a test that may depend on it. SELF is for a method's first parameter.
const uses: List<Text> = [
  "@fixture\ndef db(SELF): BODY\ndef test_a(SELF db): assert db.size == 1",
  "@fixture(name='db')\ndef make(SELF): BODY\ndef test_a(SELF db): assert db.size == 1",
  "@fixture\ndef base(SELF): BODY\n@fixture\ndef db(SELF base): yield\ndef test_a(SELF db): assert db",
  "@fixture(autouse=True)\ndef db(SELF): BODY\ndef test_a(SELF): assert f()",
  "@fixture\ndef db(SELF): BODY\n@fixture(autouse=True)\ndef app(SELF db): yield\ndef test_a(SELF): assert f()",
  "@fixture\ndef db(SELF): BODY\n@pytest.mark.usefixtures('db')\ndef test_a(SELF): assert f()",
  "@fixture\ndef db(SELF): BODY\ndef test_a(SELF): assert f()",
]

test "a class's fixtures are treated as a file's are" {
  use = each(uses)
  for body in ["yield connect()", "return Mock()", "assert f()", "skip()", "need()"] {
    top = "def need(): skip()"
    code = use.replace("BODY", body)
    in_class = "class Base:\n{indented(code.replace("SELF", "self,"))}\nclass TestA(Base): pass"
    expect verdicts_of("{top}\n{in_class}").map(line => line.replace("Base.", ""))
      == verdicts_of("{top}\n{code.replace("SELF", "")}")
  }
}

test "they're only for that class, where they hide the file's" {
  (header, test) = each(("@fixture", "db): assert db"), ("@fixture(autouse=True)", "): assert f()"))
  (outer, inner) = each(("skip()", "pass"), ("pass", "skip()"))
  source = """
    {header}
    def db(): {outer}
    class TestA:
      {header}
      def db(self): {inner}
      def test_a(self, {test}
    class TestB:
      def test_b(self, {test}
    def test_c({test}
    """
  expect verdicts_of(source).map(line => line.contains(": ?"))
    == [inner, outer, outer].map(body => body == "skip()")
}

test "a fixture may skip by a helper that only an heir has" {
  base = "class Base:\n  @fixture(autouse=True)\n  def db(self): self.need()\n  def test_a(self): assert f()"
  heir = "from base import Base\nclass TestA(Base):\n  def need(self): skip()"
  expect verdicts_in([("base.py", base), ("test_a.py", heir)])
    == ["Base.test_a: ? `db` may skip the test, and isn't followed"]
}

// What runs before a test without being followed.
const preparers: List<Text> = [
  "@fixture(autouse=True)\ndef start(self):\n  BODY\n  yield",
  "@fixture(autouse=True)\ndef setup_method(self): BODY",
  "@fixture\ndef start(self): BODY\n@pytest.mark.usefixtures('start')",
  "def setup(self): BODY",
  "@classmethod\ndef setUpTestData(self): BODY",
  "def __init__(self, *names): BODY",
]

fn prepared(preparer: Str, body: Str, test: Str) -> Text {
  method_verdict(test, "db = None\nrows = []\n{preparer.replace("BODY", body)}", bases: "TestCase")
}

test "what they may set or fill comes from outside, and a skip in one is noticed" {
  preparer = each(preparers)
  expect prepared(preparer, "self.db = connect()", "assert self.db.size == 1") == "effective"
  expect prepared(preparer, "self.rows.append(f())", "assert self.rows == []") == "effective"
  expect prepared(preparer, "self.db = connect()", "assert self.rows == []") == "always_true"
  expect prepared(preparer, "assert f()", "pass") == "no_assertion"
  expect prepared(preparer, "self.skipTest('why')", "assert f()").contains("may skip the test")
}

test "what doesn't run before the test changes nothing" {
  preparer = each(
    "@fixture\ndef start(self): BODY",
    "def tearDown(self): BODY",
    "def setup_db(self): BODY\ndef other(self): self.setup_db()",
  )
  expect prepared(preparer, "self.db = self.skipTest('')", "assert self.db is None")
    == "always_true"
}

test "a file's fixture may set an attribute on the test's class" {
  top = "@fixture\ndef start(request):\n  request.cls.db = connect()\n  yield"
  expect method_verdict("assert self.db.size == 1", "db = None", top) == "effective"
  expect verdict_of("assert f()", top) == "effective"
}

fn accepting(names: Str, members: Str) -> Text {
  source = "class TestA(TestCase):\n{indented(members)}\n  def test_a(self): assert f()"
  only_verdict("TestA.test_a", [("test_a.py", source)], "accepted_skips = {names}")
}

test "the skip of a class's hook is accepted by the hook's name" {
  name = each("setup", "setUpTestData", "asyncSetUp", "run")
  hook = "def {name}(self):\n  if offline(): self.skipTest('why')"
  expect accepting(name, hook) == "effective"
  expect accepting(name, "{hook}\ndef setup_db(self): skip()").starts_with("? `setup_db` may skip")
  expect accepting(each(name, "start"), "def start(self): f() or skip()\n{name} = start")
    == "effective"
}

test "a skip in one of the four setup hooks is the test's own, and can't be accepted" {
  name = each("setUp", "setUpClass", "setup_class", "setup_method")
  expect accepting("*", "def {name}(self):\n  if f(): skip()") == "skipped"
  expect accepting("*", "def {name}(self): skip()") == "always_skipped"
}
