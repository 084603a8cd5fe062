// Classes as values, which tests that are plain functions can use too.
import ./trial { verdict_of }

const instances = "? instances of the suite's own classes aren't followed"

test "a class's attributes are followed" {
  top = "class A:\n  rate = 5\n  names = ['pen']\n  twice = rate * 2\nclass B(A):\n  names = []"
  expect verdict_of("assert B.twice == 10", top) == "always_true"
  expect verdict_of("for name in A.names:\n  assert f(name)", top) == "effective"
  expect verdict_of("for name in B.names:\n  assert f(name)", top) == "bypassed"
  expect verdict_of("A.rate = f()\nassert B.rate == 5", top) == "effective"
  expect verdict_of("B.rate = f()\nassert A.rate == 5", top) == "always_true"
  expect verdict_of("assert A.rate == 5", "{top}\nA.rate = f()") == "effective"
  expect verdict_of("assert B.other == 5", top) == "effective"
}

test "a method that needs no instance is a helper" {
  method = each(
    "@staticmethod\n  def check(a): assert a",
    "@classmethod\n  def check(cls, a): assert a == cls.rate",
    "def check(a): assert a",
    "def verify(cls, a): assert a == cls.rate\n  check = classmethod(verify)",
    "check = staticmethod(helper)",
    "check = staticmethod(assert_true)",
  )
  top = "def helper(a): assert a\nclass A:\n  {method}\nclass B(A):\n  rate = 5"
  expect verdict_of("B.check(f())", top) == "effective"
  expect verdict_of("B.check(5)", top) == "always_true"
}

test "a method doesn't see its class's variables, but its defaults do" {
  top = "on = True\nclass A:\n  on = False\n  def a():\n    if on: assert f()\n  def b(on=on):\n    if on: assert f()"
  expect verdict_of("A.a()", top) == "effective"
  expect verdict_of("A.b()", top) == "bypassed"
}

test "bases are searched in the language's order" {
  top = "class A: on = False\nclass B(A): pass\nclass C(A): on = True\nclass D(B, C): pass"
  expect verdict_of("if D.on:\n  assert f()", top) == "effective"
  expect verdict_of("if E.on:\n  assert f()", "{top}\nclass E(A, C): pass")
    == "? its bases are in no valid order"
}

test "what can't be followed in a class only matters to a test that needs it" {
  statement = each(
    "a = [b for b in c]",
    "a, d = [b for b in c]",
    "a = 1 if f() else 2",
    "if f():\n    a = 1",
    "a = 1\n  del a",
    "@property\n  def a(self): return 1",
    "class a: pass",
    "a = skip('why')(f)",
  )
  top = "class A:\n  {statement}\n  rate = 5"
  expect verdict_of("assert A.a == 1", top).starts_with("?")
  expect verdict_of("assert A.rate == 5", top) == "always_true"
  expect verdict_of("assert f()", top) == "effective"
}

test "a list that such a statement may have filled isn't taken to be empty" {
  top = "class A:\n  names = []\n  for name in f():\n    names.append(name)"
  expect verdict_of("assert not A.names", top) == "effective"
}

test "a class that may do more than its body says is not understood" {
  top = each(
    "class A(Enum): rate = 5",
    "class A(metaclass=Meta): rate = 5",
    "@dataclass\nclass A: rate = 5",
    "class B(metaclass=Meta): pass\nclass A(B): rate = 5",
    "class A(*bases): rate = 5",
    "class A: class B: rate = 5",
    "class A:\n  rate = 5\n  def __init_subclass__(cls): pass",
  )
  expect verdict_of("assert A.rate == 5", top).starts_with("?")
  expect verdict_of("assert f()", top) == "effective"
}

test "an instance of the suite's own class is not understood, whoever makes it" {
  body = each("assert A()", "raise A", "raise A()", "run(A)", "run([A])")
  expect verdict_of(body, top: "class A: pass") == instances
}
