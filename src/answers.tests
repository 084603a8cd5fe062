import ./trial { Check, Setting, indented, is_suspect, single_file_report, verdict_of }

test "a helper may choose its answer by `if`" {
  source = """
    def close(x, y):
        if x == y:
            return True
        return abs(x - y) < 0.001

    def succeeded(r):
        if r.status_code == 200:
            return True
        if r.status_code == 201:
            return True
        return False

    def test_tax():
        assert close(tax(100), 8.25)

    def test_create():
        ok = succeeded(post("/orders"))
        assert ok
    """
  expect single_file_report(source) == """
    effective       tests/test_shop.py:13 test_tax
    effective       tests/test_shop.py:16 test_create

    2 tests: 2 effective, 0 suspect, 0 never run, 0 not understood

    """
}

test "a helper that answers true because its loop is empty checks nothing" {
  source = """
    def all_paid(orders):
        for order in orders:
            if not order.paid:
                return False
        return True

    def test_paid():
        assert all_paid(find_orders("ann"))
    """
  expect single_file_report(source) == """
    suspect         tests/test_shop.py:7 test_paid: passes by an assertion that can't fail on this path
        line 8: `all_paid(find_orders("ann"))` calls a helper
        line 2: `orders` is empty, so the loop's body never runs
        line 5: `return True` leaves the function
        line 8: `assert all_paid(find_orders("ann"))` holds, whatever the code under test does
        the test ends without failing

    1 test: 0 effective, 1 suspect, 0 never run, 0 not understood

    """
}

const helpers = """
  def close(x, y, margin=0.001):
    if x == y:
      return True
    return abs(x - y) < margin
  def succeeded(r):
    if r.code == 200:
      return True
    if r.code == 201:
      return True
    return False
  def always(x):
    if x > 0:
      return True
    return True
  def all_paid(orders):
    for order in orders:
      if not order.paid:
        return False
    return True
  """

test "a helper's answer may be combined with others, or waited for" {
  body = each(
    "assert close(f(), 1) and close(g(), 2)",
    "assert succeeded(f()) or succeeded(g())",
    "assert (succeeded(f()), succeeded(g())) == (True, False)",
    "ok = True\nfor n in [1, 2]:\n  ok &= succeeded(f(n))\nassert ok",
    "bad = []\nfor n in [1, 2]:\n  if not close(f(n), n):\n    bad.append(n)\nassert not bad",
    "for n in range(50):\n  assert succeeded(f(n))",
    "for n in range(10):\n  if close(f(), 1):\n    return\nfail()",
    "n = 0\nwhile not close(f(), 1):\n  n += 1\n  assert n < 50",
    "r = f()\nn = 0\nwhile not succeeded(r) and n < 5:\n  r = f()\n  n += 1\nassert succeeded(r)",
    "def near(x, margin):\n  assert margin > 0\n  if x == 0:\n    return True\n  return x < margin\nassert near(f(), 1)",
  )
  expect verdict_of(body, helpers) == "effective"
}

test "an answer that its `if`s couldn't have made false checks nothing" {
  body = each(
    "assert always(f())",
    "assert always(f()) and all_paid(g())",
    "assert succeeded(f()) or all_paid(g())",
    "assert succeeded(f()) in [True, False]",
    "ok = always(f())\nif a:\n  ok = g()\nassert ok",
    "r = f()\nwhile not succeeded(r):\n  r = f()\nassert succeeded(r)",
    "def paid(orders):\n  if a:\n    return orders.ok\n  return all_paid(orders)\nassert paid(f())",
    "def paid(orders):\n  if not orders:\n    return True\n  return all_paid(orders)\nassert paid(f())",
    "def paid():\n  if a:\n    return b\n  while f():\n    if g():\n      return False\n  return True\nassert paid()",
  )
  expect verdict_of(body, helpers) == "always_true"
  expect verdict_of("a = f()\nassert close(a, a)", helpers) == "self_comparison"
  expect verdict_of("while not succeeded(f()):\n  g()", helpers) == "no_assertion"
}

test "only a true-or-false answer counts as a condition" {
  top = "def load(cached):\n  if a:\n    return cached\n  return f()"
  expect verdict_of("assert load(1) == 1", top) == "always_true"
  expect verdict_of("assert load(b) == b", top) == "self_comparison"
}

test "a helper that returns before its own assertion isn't saved by its answer" {
  own = each("assert x.ok", "assert_true(x.ok)", "if x.is_bad: raise AssertionError()")
  top = "def valid(x):\n  if x is None:\n    return True\n  {own}\n  return x.total > 0"
  expect verdict_of("assert valid(f())", top) == "always_true"
}

test "an answer whose failure is ignored is shown failing" {
  expect verdict_of("try:\n  assert close(f(), 1)\nexcept AssertionError:\n  pass", helpers)
    == "swallowed"
}

// How a helper comes to its answer. No two of its conditions are related.
type Answer = yes | no | condition | choice(if_true: Answer, if_false: Answer)

fn Answer.joined(self, name: Str = "v") -> Text {
  match self {
    :yes => "True"
    :no => "False"
    :condition => "{name} > 0"
    :choice(if_true, if_false) => {
      first = if_true.joined(name + "a")
      second = if_false.joined(name + "b")
      if first == second { first } else { "({name} and {first} or not {name} and {second})" }
    }
  }
}

type Style = early_return | if_else | variable | expression | inner_helper

// Returns the body of a helper that chooses the answer by `if`.
fn Answer.chosen(self, style: Style, name: Str = "v") -> Text {
  :choice(if_true, if_false) = self else return "return {@joined(name)}"
  first = indented(if_true.chosen(style, name + "a"))
  second = if_false.chosen(style, name + "b")
  parts = "def {name}_yes():\n{first}\ndef {name}_no():\n{indented(second)}"
  match style {
    :early_return => "if {name}:\n{first}\n{second}"
    :if_else => "if {name}:\n{first}\nelse:\n{indented(second)}"
    :variable => "{parts}\nif {name}:\n  ok = {name}_yes()\nelse:\n  ok = {name}_no()\nreturn ok"
    :expression => "{parts}\nreturn {name}_yes() if {name} else {name}_no()"
    :inner_helper => "def {name}_is():\n  if {name}:\n    return True\n  return False\nif {name}_is():\n{first}\n{second}"
  }
}

// What a test does with the answer. Only some of these can make a check of it.
table Use  | before: Str                                 | condition: Str {
  direct   | "pass"                                      | "helper()"
  opposite | "pass"                                      | "not helper()"
  compared | "pass"                                      | "helper() == True"
  and_true | "pass"                                      | "helper() and 1 == 1"
  or_true  | "pass"                                      | "helper() or 1 == 1"
  listed   | "oks = [True, helper()]"                    | "all(oks)"
  shown    | "ok = helper()\nif not ok:\n  print(ok)"    | "ok"
  replaced | "ok = helper()\nif a:\n  ok = True"         | "ok"
  way_out  | "ok = helper()\nif not ok and a:\n  return" | "ok"
}

test "a helper that chooses its answer by `if` counts as one that joins the conditions" (
  answer: Answer,
  style: Style,
  use: Use,
  check: Check,
  setting: Setting,
) {
  // Here the check could only fail, so the way out is either a check or a way around one.
  if use == :way_out and answer.joined() == "False" { return }

  body = setting.around("{use.before}\n{check.of(use.condition)}")
  by_if = verdict_of(body, top: "def helper():\n{indented(answer.chosen(style))}")
  joined = verdict_of(body, top: "def helper():\n  return {answer.joined()}")
  expect (by_if == "effective", is_suspect(by_if)) == (joined == "effective", is_suspect(joined))
}
