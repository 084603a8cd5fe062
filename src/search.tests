import ./lexer { Problem, Span }
import ./paths { Ending, ForkKind }

// Every path through a test. A fork's first tree is its way `false`.
type Tree = pass | skip | failure | crash | cut | split(ForkKind, Tree, Tree)

const nowhere = Span { file: 0, line: 1, start: 0, end: 0 }

// Each fork's site is its depth, so no site is visited twice.
fn Tree.follow(self, plan: Plan, take forks: List<Fork> = [], depth: Int = 0) -> Path<Int> {
  ending: Ending = match self {
    :pass => :passed
    :skip => :skipped
    :failure => :failed
    :crash => :crashed
    :cut => :cut
    :split(kind, if_false, if_true) => {
      site: List<Span> = [Span { ..nowhere, start: depth }]
      var way = plan.ways.get(forks.size) == true
      if plan.pin is some(pin) and pin.fork.site == site {
        way = pin.fork.way
      } else {
        forks.push(Fork { site, kind, way })
      }

      return if way {
        if_true.follow(plan, forks, depth + 1)
      } else {
        if_false.follow(plan, forks, depth + 1)
      }
    }
  }

  Path { forks, steps: [], ending }
}

fn Tree.outcome(self) -> Outcome<Int> { search(plan => @follow(plan)) }

fn Tree.has(self, leaf: Tree) -> Bool {
  if self is :split(_, a, b) { a.has(leaf) or b.has(leaf) } else { self == leaf }
}

// It can fail even if every assertion on the way holds.
fn Tree.fails_outright(self) -> Bool {
  :split(kind, if_false, if_true) = self else return self == :failure
  if_true.fails_outright() or (kind != :assertion and if_false.fails_outright())
}

fn Tree.always_fails(self) -> Bool { @fails_outright() and not @has(:pass) and not @has(:skip) }

// The model, which looks at the whole tree: the ways along each path that's green and unchecked.
fn Tree.unchecked_paths(self) -> List<List<Bool>> {
  :split(kind, if_false, if_true) = self else {
    return if self is :pass | :skip { [[]] } else { [] }
  }

  is_false_a_check = kind is :outside | :assertion and if_true.always_fails()
  is_true_a_check = match kind {
    :incidental => false
    :assertion => if_false.has(:failure)
    :outside | :raising => if_false.always_fails()
  }

  var found = List<List<Bool>>()
  if not is_false_a_check {
    for ways in if_false.unchecked_paths() { found.push([false] + ways) }
  }

  if not is_true_a_check {
    for ways in if_true.unchecked_paths() { found.push([true] + ways) }
  }

  found
}

test "the search agrees with a look at the whole tree" (tree: Tree) {
  expected = tree.unchecked_paths()
  only_skips = not (tree.has(:pass) or tree.has(:failure) or tree.has(:crash))
  match tree.outcome() {
    :unchecked(path) => expect expected.has(path.forks.map(fork => fork.way)) and not only_skips
    :always_skipped(_) => expect only_skips
    :checked => expect expected.is_empty() and tree.has(:failure)
    :inconclusive => expect expected.is_empty() and not tree.has(:failure)
  }
}

test "a branch is a check only if its other way always fails" {
  guard = Tree.split(:outside, :pass, :failure)
  expect guard.outcome() == :checked
  expect Tree.split(:outside, guard, :pass).outcome() is :unchecked(_)
  expect Tree.split(:outside, :pass, :crash).outcome() is :unchecked(_)
  expect Tree.split(:incidental, :pass, :failure).outcome() is :unchecked(_)
}

test "an assertion counts unless its failure can be ignored" {
  guard = Tree.split(:outside, :pass, :failure)
  expect Tree.split(:assertion, guard, :pass).outcome() == :checked
  expect Tree.split(:assertion, :pass, :pass).outcome() is :unchecked(_)
  expect Tree.split(:assertion, :cut, :pass).outcome() is :unchecked(_)
  expect Tree.split(:assertion, :split(:outside, :failure, guard), :pass).outcome() == :checked
}

test "a lost path is never taken for an answer" {
  problem = Problem { span: nowhere, message: "lost" }
  expect search(_ => Path<Int> { forks: [], steps: [], ending: :lost(problem) }) fails Problem {
    ..,
  }
}
