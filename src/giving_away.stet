// Giving values to outside code. That code may call a function that it's given, or may not. So no
// assertion in one counts, and whatever it could change is given away with it.
part of runner

// How outside code gets at a function or a class.
type Access =
  | passed      // The suite hands it over, so it has to be in the syntax.
  | registered  // It's a fixture or a callback, or one of those names it.
  | unseen      // It can be reached, and isn't kept to be called later.

// A function or a class that outside code has got at.
type Given = (Shape, Access)

fn Runner.give_away(edit self, given: [Value], span: Span) {
  @give_away_functions(@heap.share(given), span)
}

// This runs for every outside call, and most give no function away.
fn Runner.give_away_functions(edit self, given: [Shape], span: Span) {
  if not given.is_empty() {
    @give_away_code(given.map(shape => (shape, Access.passed)), span)
  }
}

fn Runner.give_away_unseen(edit self, reached: [Value], span: Span) {
  @give_away_code(@share(reached, :unseen), span)
}

// Gives away the data among these values, and returns the code.
fn Runner.share(edit self, reached: [Value], access: Access) -> List<Given> {
  @heap.share(reached).map(shape => (shape, access))
}

fn Runner.give_away_code(edit self, take waiting: List<Given>, span: Span) {
  if waiting.is_empty() { return }
  var seen = Set<Given>(), reaches_self = false
  while waiting.pop() is some((shape, access)) {
    if not seen.add((shape, access)) { continue }
    if access == :passed { waiting.append(@hand_over(shape, span)) }
    :function(closure) = shape else continue
    @note_reassigned(closure)
    var reached = @defaults_of(closure), subjects = Set<Subject>()
    for value in first_argument_of(closure) + @values_named_in(closure, access) {
      if subject_in(value) is some((subject, _)) {
        subjects.add(subject)
      } else {
        reached.push(value)
      }
    }

    waiting.append(@share(reached, access))

    // A function that has `self` may pass it on to those that it calls.
    if reaches_self { subjects.add(:instance) }
    reaches_self = subjects.has(:instance)
    for subject in subjects { waiting.append(@share_through(subject, closure, access)) }
  }
}

// Does what only passing does. A function may be noted on the path, and a class or `self` gives
// away all that it has. Returns the code among that.
fn Runner.hand_over(edit self, shape: Shape, span: Span) -> List<Given> {
  if subject_in(Value { shape }) is some((subject, _)) {
    return @share(@give_away_subject(subject, span), :unseen)
  }

  :function(closure) = shape else return []
  _ = readable_code(@suite, closure.function)
  function = @suite.function(closure.function)
  if @seems_to_assert(closure.function.file, function.mentions) {
    @note(span, :gave_away(function.name))
  }

  []
}

// Only what's registered is taken to reach another file's variable, by a name such as a.b. And only
// for that are a function's own variables told from those around it.
fn Runner.values_named_in(edit self, closure: Closure, access: Access) -> List<Value> {
  function = @suite.function(closure.function)
  @heap.work += function.mentions.size
  match access {
    :registered => function.outer_names()
      .filter_map(name => (try @binding_named(closure.scope, name, :variable)).known())
    :passed | :unseen =>
      function.mentions.filter_map(name => (try @find(closure.scope, name)).known())
  }
}

// Shares what a function reaches through `self` or a class. Only on the test's own `self` and class
// is that kept for later.
fn Runner.share_through(
  edit self,
  subject: Subject,
  closure: Closure,
  access: Access,
) -> List<Given> {
  onward = if @is_test_class(@class_of(subject)) { access } else { Access.unseen }
  @share(@expose_to(closure.function, subject, keeps: onward != :unseen), onward)
}
