// A method that may run, for all that the checker can tell.
import ./trial { verdict_by_name, verdicts_in }

const base = "class Base:\n  on = True\n  def test_a(self):\n    if self.on: assert f()"

// Each of these really has a class run Base.test_a, or may.
const heirs: List<Text> = [
  "class TestA(Base): pass\nif f(): pass",
  "class Middle(Base): pass\nif f():\n  class TestA(Middle): pass",
  "class TestA(Base): pass\na = (",
  "class TestA(Base):\n  test_a = expectedFailure(Base.test_a)",
  "class TestA(Base):\n  test_a = skip('why')(Base.test_a)",
  "class TestA(Base, metaclass=Meta): pass",
  "@retry\nclass TestA(Base): pass",
  "class A(Base, web.Case): pass",
  "bases = (Base,)\nclass TestA(*bases): pass",
  "class Middle[T](Base): pass\nclass TestA(Middle): pass",
  "class TestA(with_metaclass(Meta, Base)): pass",
  "class TestB:\n  class TestA(Base): pass",
  "def make():\n  class TestA(Base): pass\n  return TestA\nTestA = make()",
  "def make():\n  class TestA(Base): pass\n  return TestA\nTestA = make(*a)",
  "TestA = type('TestA', (Base,), \{'on': False})",
  "A = type('A', (Base, TestCase), \{})",
  "TestA = with_cases(Base)",
  "for name in ['A']:\n  globals()[name] = type(name, (Base,), \{})",
  "register(Base)",
  "try:\n  import a\nexcept ImportError:\n  class TestA(Base): pass",
  "try:\n  import a\n  class TestA(Base): pass\nexcept ImportError:\n  TestA = None",
]

fn verdict_with(heir: Str, others: [(Str, Str)] = []) -> Text {
  files: List<(Str, Str)> = [("base.py", base), ("test_a.py", "from base import Base\n{heir}")]
  verdict_by_name("Base.test_a", files + others)
}

test "a method that an unfollowed heir may run is neither never run nor effective" {
  heir = each(heirs)
  expect verdict_with(heir).starts_with("?")
  sound = "from base import Base\nclass TestOn(Base): pass"
  expect verdict_with(heir, [("test_b.py", sound)]).starts_with("?")
  expect verdict_with(heir, [("test_b.py", "{sound}\nclass TestOff(Base): on = False")])
    == "bypassed"
}

test "a class in a function only keeps a method from being called never run" {
  heir = "def test_b():\n  class A(Base): pass"
  expect verdict_with(heir).starts_with("?")
  expect verdict_with("{heir}\nclass TestA(Base): pass") == "effective"
}

test "what can't make an heir leaves a method in no doubt" {
  other = each(
    "ON = [a for a in Base.on]",
    "class TestB(make()): pass",
    "class TestB(web.Base): pass",
    "from web import TestClient\nTestData = load()",
    "class Meta(type):\n  class Inner: pass",
  )
  expect verdict_with(other) == "not_a_test_file"
  expect verdict_with("{other}\nclass TestA(Base): pass") == "effective"
  expect verdict_with("class TestA(Base): pass", [("test_b.py", "import base\nif f(): pass")])
    == "effective"
  expect verdict_with("class TestA(Base): pass\nsuite = load(TestA)") == "effective"
}

test "a file that can't be loaded may collect what it imports" {
  kit = "class TestA:\n  def test_a(self): assert f()\nclass B:\n  def test_b(self): assert f()"
  expect verdicts_in([("kit.py", kit), ("test_a.py", "from kit import *\nif f(): pass")]) == [
    "TestA.test_a: ? the file's top level depends on something unknown",
    "B.test_b: not_a_test_file",
  ]
}

test "a class in a file that isn't followed may be inherited or imported" {
  kit = "class Smoke:\n  def test_a(self): f()"
  (source, may_run) = each(
    ("from kit import Smoke\nclass TestA(Smoke): pass", true),
    ("import kit\nclass TestA(kit.Smoke): pass", true),
    ("from kit import *\nclass TestA(Smoke): pass", true),
    ("from kit import Smoke as TestA", true),
    ("from kit import Smoke", false),
    ("class TestA(web.Smoke): pass", false),
  )
  expect verdicts_in([("kit.py", kit), ("test_a.py", source)]) is [line]
    and line.starts_with(if may_run { "Smoke.test_a: ?" } else { "Smoke.test_a: not_a_test_file" })
}

test "a `__test__` may collect an imported class that isn't loaded" {
  (kit, source) = each(
    ("  __test__ = X", "from kit import Smoke"),
    ("Smoke.__test__ = X", "from kit import *"),
    ("", "from kit import Smoke as Quick\nQuick.__test__ = X"),
    ("  __test__ = X\n  def check(self): assert f()", "from kit import *\nif f(): pass"),
  )
  for (value, verdict) in [("True", "?"), ("f()", "?"), ("False", "not_a_test_file")] {
    home = "class Smoke:\n  def test_a(self): f()\n{kit}".replace("X", value)
    expect verdicts_in([("kit.py", home), ("test_a.py", source.replace("X", value))]) is [line]
      and line.starts_with("Smoke.test_a: {verdict}")
  }
}

test "a method that only an error's handler defines may run" {
  source =
    "class TestA:\n  try:\n    import a\n  except ImportError:\n    def test_a(self): assert f()"
  expect verdicts_in([("test_a.py", source)])[0].starts_with("TestA.test_a: ?")
}
