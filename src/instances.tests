// Following a method, and its `self`.
import ./trial { method_verdict, verdicts_of }

test "what's stored on self is followed, and anything else comes from outside" {
  (body, verdict) = each(
    ("self.a = f()\nassert self.a == self.a", "self_comparison"),
    ("self.a = 1\nself.a += 1\nassert self.a == 2", "always_true"),
    ("assert self.rate == 5", "always_true"),
    ("assert type(self).rate == self.__class__.rate == getattr(self, 'rate')", "always_true"),
    ("setattr(self, 'a', 1)\nif not hasattr(self, 'a'): assert f()", "bypassed"),
    ("self.rate = f()\nassert self.rate == 5", "effective"),
    ("self.rate = f()\nassert TestIt.rate == 5", "always_true"),
    ("assert self.other == 5", "effective"),
    ("assert self.other == self.other", "self_comparison"),
    ("before = self.other\nf()\nassert self.other == before", "effective"),
    ("self.db.get.return_value = 5\nassert self.db.get() == 5", "echo"),
    ("if type(self) is not TestIt: return\nassert f()", "effective"),
    ("getattr(self, f())()", "? the checker can't tell which attribute is read"),
    ("with patch.object(self, 'rate'): assert f()", "? the checker can't tell what's patched"),
  )
  expect method_verdict(body, members: "rate = 5") == verdict
}

test "each test has a fresh self" {
  source = "class TestA:\n  def test_a(self): self.a = 1\n  def test_b(self): assert self.a == 1"
  expect verdicts_of(source) == ["TestA.test_a: no_assertion", "TestA.test_b: effective"]
}

test "a helper is found as the collected class resolves it" {
  top =
    "class Base:\n  def check(self, a): assert a\n  @classmethod\n  def make(cls): return cls.on"
  members = "on = True\ndef check(self, a): pass"
  (call, verdict) = each(
    ("self.check(f())", "bypassed"),
    ("super().check(f())", "effective"),
    ("super(TestIt, self).check(f())", "effective"),
    ("Base.check(self, f())", "effective"),
    ("verify = super().check\nverify(a=f())", "effective"),
    ("if self.make(): assert f()", "effective"),
    ("if super().make(): assert f()", "effective"),
    ("if Base.make(): assert f()", "bypassed"),
  )
  expect method_verdict(call, members, top, bases: "Base") == verdict
}

test "a test is given self, its class or nothing, and then its parameters" {
  (header, verdict) = each(
    ("def test_a(this, a): assert this.rate == a", "effective"),
    ("def test_a(this, a=5): assert this.rate == a", "always_true"),
    ("@classmethod\n  def test_a(cls): assert cls.rate", "always_true"),
    ("@staticmethod\n  def test_a(a): assert a.rate", "effective"),
    ("@patch('a.b', return_value=5)\n  def test_a(self, m): assert m() == self.rate", "echo"),
    ("def test_a(): assert f()", "? the method has no parameter for `self`"),
  )
  expect verdicts_of("class TestA:\n  rate = 5\n  {header}") == ["TestA.test_a: {verdict}"]
}

test "a property isn't taken for a plain attribute" {
  members = "@property\ndef a(self): return 1"
  expect method_verdict(each("assert self.a", "self.a = 1\nassert self.a"), members)
    == "? the settings don't say what this decorator does"
}

test "a private name that two classes have is not understood" {
  top = "class Base:\n  def __check(self): assert f()\n  def run(self): self.__check()"
  expect method_verdict("self.run()", top: top, bases: "Base") == "effective"
  expect method_verdict("self.run()", "def __check(self): pass", top, bases: "Base")
    == "? the checker can't tell which class's `__check` is meant"
}

test "a try around an heir's helper isn't taken for a try around plain calls" {
  base = "class Base:\n  def test_a(self):\n    try:\n      f()\n      self.verify()\n    except Exception:\n      fail()\n  def verify(self): self.check()"
  heir = "from base import Base\nclass TestA(Base):\n  def check(self): assert True"
  expect trial.verdicts_in([("base.py", base), ("test_a.py", heir)]) == ["Base.test_a: always_true"]
}
