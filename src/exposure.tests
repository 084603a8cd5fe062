// What outside code can do to `self`.
import ./trial { method_verdict, verdict_of }

// The ways to let outside code run BODY, which has `self`.
table Way  | call: Str                            | members: Str {
  method   | "run(self.act)"                      | "def act(self): BODY"
  indirect | "run(self.start)"                    | "def start(self): self.act()\ndef act(self): BODY"
  closure  | "def act(): BODY\nrun(act)"          | ""
  helper   | "def start(): act(self)\nrun(start)" | ""
  computed | "run(Mock(side_effect=self.act))"    | "def act(self): BODY"
  whole    | "run(self)"                          | "def act(self): BODY"
  in_list  | "run([self])"                        | "def act(self): BODY"
}

fn Way.verdict(self, body: Str, test: Str, members: Str = "") -> Text {
  method_verdict(
    test.replace("CALL", @call.replace("BODY", body)),
    "{members}\n{@members.replace("BODY", body)}",
    top: "SEEN = []\ndef act(self): {body}",
  )
}

test "what a callback can change on self is unknown once outside code has run" {
  way = each(Way.all)
  for (start, body, check) in [
    ("a = False", "self.a = True", "assert not self.a"),
    ("a = 0", "self.a += 1", "assert self.a == 0"),
    ("a = 0", "self.b, self.a = 1, 1", "assert self.a == 0"),
    ("a = []", "self.a.append(1)", "assert self.a == []"),
    ("a = []", "self.a = [1]", "assert self.a == []"),
    ("a = Mock()", "self.a()", "self.a.assert_not_called()"),
    ("a = 0", "SEEN.append(1)", "assert SEEN == []"),
  ] {
    expect way.verdict(body, "self.{start}\nCALL\n{check}") == "effective"
    expect way.verdict(body, "CALL\n{check}", members: start) == "effective"
    expect way.verdict(body, "CALL\nself.{start}\nfire()\n{check}") == "effective"
    expect trial.is_suspect(way.verdict(body, "self.{start}\nfire()\n{check}"))
  }
}

test "the rest is still followed" {
  way = each(Way.all)
  body = "self.other = 1"
  expect way.verdict(body, "CALL\nself.a = 0\nassert self.a == 0") == "always_true"
  expect way.verdict(body, "self.a = Mock(return_value=5)\nCALL\nassert self.a() == 5") == "echo"
  expect way.verdict(body, "CALL\nfor b in self.a: assert f(b)", members: "a = [1]") == "effective"
  expect way.verdict(body, "self.a = 0\nCALL\nassert self.a == 0")
    == if way is :whole | :in_list { "effective" } else { "always_true" }
}

test "a method that's given away is read as a function that is" {
  body = each("assert f()", "f(lambda: 1)")
  expect Way.method.verdict(body, "CALL") == verdict_of("run(act)", top: "def act(): {body}")
  expect Way.whole.verdict(body, "CALL\nassert f()") == "effective"
}

test "an outside base's methods may change self, apart from the class's settings" {
  for (start, check, verdict) in [
    ("self.a = 0", "assert self.a == 0", "effective"),
    ("self.a = []", "assert self.a == []", "effective"),
    ("", "assert self.page.ok", "effective"),
    ("", "if self.strict: assert f()", "effective"),
    ("", "assert self.strict", "always_true"),
  ] {
    members = "page = None\nstrict = True"
    expect method_verdict("{start}\nself.visit()\n{check}", members, bases: "web.Case") == verdict
  }
}

test "unittest's own methods change nothing" {
  call = each("super().setUp()", "self.addCleanup(self.reset)", "self.id()", "TestCase.setUp(self)")
  members = "def reset(self): self.a = 1\ndef setUp(self):\n  self.a = 0\n  {call}"
  expect method_verdict("f()\nassert self.a == 0", members, bases: "TestCase") == "always_true"
}

test "a patch that's to be stopped after the test is followed" {
  start = each(
    "self.rate = self.enterContext(patcher)",
    "self.rate = patcher.start()\n  self.addCleanup(patcher.stop)",
  )
  members = "def setUp(self):\n  patcher = patch('shop.rate', return_value=5)\n  {start}"
  for (body, verdict) in [
    ("assert shop.rate() == 5", "echo"),
    ("self.rate(1)\nself.rate.assert_called_with(1)", "echo"),
    ("total()\nself.rate.assert_called_with(1)", "effective"),
  ] {
    expect method_verdict(body, members, bases: "TestCase") == verdict
  }
}

test "a function that's given away may change a class that it names" {
  top = "class A:\n  count = 0\n  def odd(): f(lambda: 1)\ndef act():\n  A.count += 1\n  A.odd()"
  expect verdict_of("run(act)\nassert A.count == 0", top) == "effective"
  expect verdict_of("assert A.count == 0", "{top}\nsetup_module = act") == "effective"
  expect verdict_of("f()\nassert A.count == 0", top) == "always_true"
}
