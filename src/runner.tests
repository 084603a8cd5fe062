import ./config { Config }
import ./suites { Source }

// Follows the only function in a file, and shows each step's line and event, and the ending.
fn trace_of(source: Str, take ways: List<Bool> = []) -> Text {
  suite = Suite.new([Source { path: "test_a.py", text: source }], Config.standard())
  loaded = load(suite, 0, [], 1000)
  var budget = 1000
  path = loaded.follow(loaded.named_functions()[0].1, Map(), Plan { ways }, edit budget)
  "{path.steps.map(step => "{step.span.line} {step.event}, ").join("")}{path.ending}"
}

test "a plan chooses the way at each fork" {
  source = "def test_a(a):\n  if a:\n    return\n  assert f()"
  expect trace_of(source) == "2 chose(false), 4 called_outside, 4 held, passed"
  expect trace_of(source, [true]) == "2 chose(true), 3 returned, passed"
}

test "a condition goes the same way twice" {
  expect trace_of("def test_a(a):\n  if a > 1: pass\n  if a <= 1: pass")
    == "2 chose(false), 3 found(true, settled), passed"
}

test "assignments are followed, from the top of the file on" {
  expect trace_of(
    "limit = 2\ndef test_a(a):\n  b, c = a, limit\n  c += 1\n  assert b == a\n  assert c < 3"
  ) == "5 held_anyway(itself), 6 broke, failed"
}

test "a file's top level has to be followed to its end" {
  expect trace_of("if a: pass") fails Problem {
    message: "the file's top level depends on something unknown",
    ..,
  }

  expect trace_of("assert False") fails Problem { message: "the file fails as it's loaded", .. }
  expect trace_of("a = 'b") fails Problem { message: "a string is never closed", .. }
}
