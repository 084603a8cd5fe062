// Compares the checker with a model that's written from the spec: break the code under test, so
// that every real assertion fails, and a test that can still pass checks nothing.
import ./trial { indented, is_suspect, method_verdict, verdict_of }

type Piece =
  | real_check
  | self_check
  | echo_check
  | leave
  | both(Piece, Piece)
  | branch(Piece, Piece)
  | repeat(Piece)
  | swallow(body: Piece, handler: Piece)
  | rethrow(Piece)
  | catch_other(Piece)
  | helper(Piece)

type Exit = goes_on | returns | failure

// Every way in which a piece can end, while the code under test is broken.
fn Piece.exits(self) -> Set<Exit> {
  match self {
    :real_check => Set.of([Exit.failure])
    :self_check | :echo_check => Set.of([Exit.goes_on])
    :leave => Set.of([Exit.returns])
    :both(first, second) => replacing(first.exits(), :goes_on, second.exits())
    :branch(first, second) => first.exits().union(second.exits())
    :repeat(body) => body.exits().union(Set.of([Exit.goes_on]))
    :swallow(body, handler) => replacing(body.exits(), :failure, handler.exits())
    :rethrow(body) | :catch_other(body) => body.exits()
    :helper(body) => replacing(body.exits(), :returns, Set.of([Exit.goes_on]))
  }
}

fn replacing(exits: Set<Exit>, exit: Exit, others: Set<Exit>) -> Set<Exit> {
  if exits.has(exit) { exits.difference(Set.of([exit])).union(others) } else { exits }
}

// Each piece has a name of its own, so that no two conditions are related.
fn Piece.code(self, name: Str = "v") -> Text {
  match self {
    :real_check => "assert {name}"
    :self_check => "copy = {name}\nassert copy == {name}"
    :echo_check => "m = Mock(return_value=5)\nassert m() == 5"
    :leave => "return"
    :both(first, second) => "{first.code(name + "a")}\n{second.code(name + "b")}"
    :branch(first, second) =>
      "if {name}:\n{first.block(name + "a")}\nelse:\n{second.block(name + "b")}"
    :repeat(body) => "for item in {name}:\n{body.block(name + "a")}"
    :swallow(body, handler) =>
      "try:\n{body.block(name + "a")}\nexcept Exception:\n{handler.block(name + "b")}"
    :rethrow(body) => "try:\n{body.block(name + "a")}\nexcept AssertionError:\n  raise"
    :catch_other(body) => "try:\n{body.block(name + "a")}\nexcept KeyError:\n  pass"
    :helper(body) => "def {name}():\n{body.block(name + "a")}\n{name}()"
  }
}

fn Piece.block(self, name: Str) -> Text { indented(@code(name)) }

test "a test is effective just if broken code fails it, and otherwise is suspect" (piece: Piece) {
  verdict = verdict_of(piece.code())
  if piece.exits() == Set.of([Exit.failure]) {
    expect verdict == "effective"
  } else {
    expect is_suspect(verdict)
  }
}

test "moving a test's body into a helper doesn't change its verdict" (piece: Piece) {
  expect verdict_of("helper()", top: "def helper():\n{piece.block("v")}")
    == verdict_of(piece.code())
}

test "nothing counts inside a try that ignores every failure" (piece: Piece) {
  expect is_suspect(verdict_of("try:\n{piece.block("v")}\nexcept AssertionError:\n  pass"))
}

test "a method gets the verdict of a function that does the same" (piece: Piece) {
  verdict = verdict_of(piece.code())
  expect method_verdict(piece.code()) == verdict
  base = "class Base:\n{indented("def helper(self):\n{piece.block("v")}")}"
  call = each("self.helper()", "super().helper()", "Base.helper(self)")
  expect method_verdict(call, top: base, bases: "Base") == verdict
}
