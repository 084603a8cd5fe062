// Looks for idle assertions in a test that's effective thanks to its other ones. This takes every
// path to its end, where the search for a verdict stops at the first check.
import ./lexer { Problem, Span }
import ./paths { Path, Plan }
import ./steps { Step }
import ./values { Basis }

pub data Note { span: Span, remark: Remark }

pub type Remark =
  | swallowed
  | idle(Basis)
  | skippable
  | unreachable
  | always_fails
  | unfinished(why: Text)

// These notes are extras, so a test with very many paths goes without them.
const max_paths = 256

// An assertion, and the place in the test's own body that leads to it.
data Place { origin: Span, span: Span }

type Survey {
  idle: Map<Place, Basis> = Map(),
  able_to_fail: Set<Place> = Set(),
  swallowed: Set<Place> = Set(),
  checks_by_path: List<Set<Place>> = [],  // For the paths that pass.
  visited: Set<Span> = Set(),
  is_exact: Bool = true,  // No loop was cut short, and nothing was guessed.
}

// `assertions` are the ones in the test's own body.
pub fn notes(test: Span, assertions: [Span], follow: fn(Plan) -> Path<Step>) -> List<Note> {
  var survey = Survey {}, count = 0
  has_too_many = paths.any_path(Plan {}, follow, path => {
    survey.add(path)
    count += 1
    count > max_paths
  }) catch Problem(problem) {
    return [Note { span: problem.span, remark: :unfinished(problem.message) }]
  }

  if has_too_many {
    return [Note { span: test, remark: :unfinished("it has too many paths") }]
  }

  survey.notes(test, assertions).sorted_by(note => note.span.start)
}

fn Survey.add(edit self, path: Path<Step>) {
  var held = Set<Place>(), caught = Set<Place>(), failing: Place? = none
  for step in path.steps {
    if step.is_in_hook and step.event != :guessed { continue }
    place = Place { origin: step.origin, span: step.span }
    @visited.add(step.span)
    match step.event {
      :held | :held_again(_) => {
        if step.event is :held_again(basis) {
          @idle[place] = basis
        } else {
          @able_to_fail.add(place)
        }

        held.add(place)
        _ = caught.swap_remove(place)  // It was tried again.
      }
      :held_anyway(basis) => @idle[place] = basis
      :broke => {
        @able_to_fail.add(place)
        failing = place
      }
      :caught | :dropped => if failing is some(broken) { caught.add(broken) }
      :raised | :raised_outside | :expected => failing = none
      :guessed => @is_exact = false
      else => {}
    }
  }

  if path.ending == :cut { @is_exact = false }
  if not path.ending.is_green() { return }
  @swallowed.add_all(caught)
  @checks_by_path.push_unique(held)
}

fn Survey.notes(self, test: Span, assertions: [Span]) -> List<Note> {
  var found = List<Note>()
  for place in @swallowed {
    found.push_unique(Note { span: place.origin, remark: :swallowed })
  }

  for place, basis in @idle {
    if not @able_to_fail.has(place) and (@is_exact or basis is :itself | :preset) {
      found.push_unique(Note { span: place.origin, remark: :idle(basis) })
    }
  }

  // The two sides of an `if` that both assert are alternatives, and neither is skipped.
  checks_by_path = @checks_by_path.map(held => held.intersection(@able_to_fail))
  for fewer in checks_by_path {
    for more in checks_by_path {
      if more.size <= fewer.size or not more.has_all(fewer) { continue }
      for place in more.difference(fewer).difference(@swallowed) {
        found.push_unique(Note { span: place.origin, remark: :skippable })
      }
    }
  }

  if not @is_exact { return found }
  if @checks_by_path.is_empty() { return [Note { span: test, remark: :always_fails }] }
  for span in assertions {
    if not @visited.has(span) { found.push(Note { span, remark: :unreachable }) }
  }

  found
}
