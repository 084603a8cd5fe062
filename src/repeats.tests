import ./trial { Check, Setting, indented, is_suspect, remarks_on, single_file_report, verdict_of }

test "an assertion is still a check after a branch that logs, saves a diff or retries" {
  source = """
    def test_status():
        r = get("/orders")
        if r.status_code != 200:
            print(r.json())
        assert r.status_code == 200

    def check_same(got, want):
        if got != want:
            save_diff(got, want)
        assert got == want

    def test_total():
        check_same(total(), 250)

    def test_retry():
        r = get("/orders")
        if not r.ok:
            r = get("/orders")
        assert r.ok
    """
  expect single_file_report(source) == """
    effective       tests/test_shop.py:1 test_status
    effective       tests/test_shop.py:12 test_total
    effective       tests/test_shop.py:15 test_retry

    3 tests: 3 effective, 0 suspect, 0 never run, 0 not understood

    """
}

test "an assertion is no check if the branch's other way misses it" {
  source = """
    def test_guarded():
        r = get("/orders")
        if r.status_code == 200:
            assert r.status_code == 200
    """
  expect single_file_report(source) == """
    suspect         tests/test_shop.py:1 test_guarded: passes without reaching an assertion
        line 3: `r.status_code == 200` is false
        the test ends without failing

    1 test: 0 effective, 1 suspect, 0 never run, 0 not understood

    """
  expect remarks_on("r = f()\nif r.code != 200:\n  print(r.json())\n  return\nassert r.code == 200")
    == [
      "`r.code != 200` is false",
      "`assert r.code == 200` holds, since an earlier condition settled that",
    ]
}

test "a loop or the left side of `or` may have asked the question too" {
  body = each(
    "errors = f()\nfor error in errors:\n  print(error)\nassert not errors",
    "r = f()\nfor n in range(100):\n  if r.ok:\n    break\n  r = f()\nassert r.ok",
    "r = f()\nn = 0\nwhile not r.ok and n < 5:\n  r = f()\n  n += 1\nassert r.ok",
    "def g():\n  if b:\n    log()\n  return c\nassert a or g()",
    "if not a:\n  assert f()\nassert a",
    "if not a:\n  log()\ntry:\n  assert a\nexcept AssertionError:\n  assert f()",
    "if not a:\n  log()\nassert a\nunreadable()",
  )
  expect verdict_of(body, top: "def unreadable(): yield") == "effective"
}

test "an assertion is no check unless the branch that asked can make it fail" {
  body = each(
    "r = f()\nwhile not r.ok:\n  r = f()\nassert r.ok",
    "a = f()\nif not a:\n  a = True\nassert a",
    "if not a:\n  assert f()\n  return\nassert a",
    "if b:\n  if not a:\n    assert f()\n    return\nassert a",
    "a = f()\nif not a:\n  a = True\nif b:\n  a = g()\nassert a",
    "if not a:\n  log()\nwith suppress(AssertionError):\n  assert a",
  )
  expect verdict_of(body) == "always_true"
}

test "an assertion right after a branch can't contradict it, even if an earlier one decided that" {
  asked_long_ago = "if not a:\n  assert f()\nlog()"
  expect verdict_of("{asked_long_ago}\nif {each("a", "a and True")}:\n  assert a") == "always_true"
  expect verdict_of("{asked_long_ago}\nif not a:\n  assert a") == "effective"
}

test "one part of a condition is known once the whole and the other part are" {
  expect verdict_of("if a or b:\n  if not a:\n    assert b\n    return\nassert f()")
    == "always_true"
  expect verdict_of("if a and b:\n  assert f()\nif a:\n  assert b") == "bypassed"
  body = each(
    "if not (a and b):\n  assert a\n  assert a and b",
    "if a and b:\n  log()\nif a:\n  assert not b\nelse:\n  assert c",
    "if a and b:\n  log()\nif a:\n  if b:\n    fail()\nelse:\n  assert c",
  )
  expect verdict_of(body) == "effective"
}

test "a way out before the assertion is the path that's shown" {
  expect remarks_on("if not a:\n  if is_flaky:\n    return\nassert a")
    == ["`not a` is true", "`is_flaky` is true", "`return` leaves the function"]
}

test "a way out is no check, however the assertion behind it came to be doomed" {
  check = each(Check.all)
  doom = each(
    "if a:\n  assert f()",
    "if b:\n  assert f()\nif a or b:\n  if not b:\n    fail()",
    "with suppress(AssertionError):\n  assert a",
    "try:\n  assert a\nexcept AssertionError:\n  pass",
  )
  way_out = each(
    "if is_flaky:\n  return\n{check.of("a")}",
    "if is_flaky:\n  return\nassert a\n{check.of("a")}\nassert a",
    "if is_flaky:\n  return\n{check.of("a")}\nif not a:\n  assert a",
    "for row in rows:\n{indented(check.of("a"))}",
    "if is_flaky:\n  return\nif a:\n  log()\nelse:\n  raise Wrong()",
  )
  expect is_suspect(verdict_of("{doom}\n{way_out}"))
}

test "an assertion that can only fail where it stands still makes a check of its branch" {
  body = "r = f()\nif r.code == 200:\n  assert r.body\nelif r.code != 404:\n  assert r.code == 200"
  expect verdict_of(body) == "effective"
}

test "the branches after an assertion that was missed aren't all tried" {
  branches = "if f():\n  g()\n".repeat(40)
  expect verdict_of("if a:\n  assert a\nassert h()\n{branches}") == "effective"
  expect verdict_of("if not a:\n  log()\nelse:\n  assert a\nassert h()\n{branches}") == "effective"
  expect verdict_of("if not a:\n  log()\nelse:\n  assert a\n{branches}") == "always_true"
}

test "an assertion that a branch has decided gets a note only if it's idle or can be missed" {
  expect remarks_on("assert f()\nif not a:\n  log()\nassert a") == []
  expect remarks_on("assert f()\nif a:\n  assert a")
    == ["`assert a` always holds, since an earlier condition settled that"]
  expect remarks_on("assert f()\nif not a:\n  log()\nif b:\n  assert a")
    == ["`assert a` can be skipped"]
}

// What a test does about a wrong value, before it checks that value.
type Reaction =
  | nothing
  | log
  | show_value
  | retry
  | leave
  | skip
  | both(Reaction, Reaction)
  | branch(Reaction, Reaction)
  | repeat(Reaction)

fn Reaction.has_way_out(self) -> Bool {
  match self {
    :leave | :skip => true
    :both(first, second) | :branch(first, second) => first.has_way_out() or second.has_way_out()
    :repeat(body) => body.has_way_out()
    :nothing | :log | :show_value | :retry => false
  }
}

// A test with very many paths before its first check is rightly given up on.
const max_paths = 30

type SmallReaction = Reaction where it.paths() <= max_paths

// Stops counting just above `max_paths`.
fn Reaction.paths(self) -> Int {
  count = match self {
    :both(first, second) => first.paths() * second.paths()
    :branch(first, second) => first.paths() + second.paths()
    :repeat(body) => {
      round = body.paths()
      1 + round + round * round
    }
    else => 1
  }

  min(count, max_paths + 1)
}

fn Reaction.code(self, name: Str = "v") -> Text {
  match self {
    :nothing => "pass"
    :log => "log()"
    :show_value => "print(r.json())"
    :retry => "r = get()"
    :leave => "return"
    :skip => "skip()"
    :both(first, second) => "{first.code(name + "a")}\n{second.code(name + "b")}"
    :branch(first, second) =>
      "if {name}:\n{indented(first.code(name + "a"))}\nelse:\n{indented(second.code(name + "b"))}"
    :repeat(body) => "for item in {name}:\n{indented(body.code(name + "a"))}"
  }
}

table Question | right: Str           | wrong: Str {
  truth        | "r.ok"               | "not r.ok"
  equality     | "r.code == 200"      | "200 != r.code"
  order        | "r.code < 400"       | "r.code >= 400"
  identity     | "r.error is None"    | "r.error is not None"
  both         | "r.ok and r.body"    | "not (r.ok and r.body)"
  either       | "r.ok or r.is_moved" | "not (r.ok or r.is_moved)"
}

test "a wrong value fails the test, unless there's a way out or the failure is ignored" (
  question: Question,
  reaction: SmallReaction,
  check: Check,
  setting: Setting,
) {
  asked = "r = get()\nif {question.wrong}:\n{indented(reaction.code())}"
  verdict = verdict_of(setting.around("{asked}\n{check.of(question.right)}"))
  if reaction.has_way_out() or setting == :swallowed {
    expect is_suspect(verdict)
  } else {
    expect verdict == "effective"
  }
}
