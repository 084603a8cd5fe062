// A helper's true-or-false answer. Its `if`s are followed one way at a time, so on each path the
// answer may be a constant. That constant remembers the forks that chose it, and so whatever asks
// about it is a repeat, which is a check if they could have chosen otherwise.
part of runner

// Returns whether the condition of an `if` is true.
fn Runner.chooses(edit self, value: Value, span: Span) -> Bool {
  is_true = @decide(value, span)
  if edit @frames.last() is some(frame) { frame.choices.add_all(@heap.causes(value)) }
  is_true
}

// Returns what the caller gets, when a helper returns `value`.
fn Runner.answer(edit self, frame: Frame, body: [Statement], value: Value) -> Value {
  if frame.is_led_by_loop and value.shape is :constant(:flag(_)) { fail Halt { ending: :unmoved } }
  if frame.choices.is_empty() { return value }

  // A helper that can miss its own assertion is judged by that, and not by its answer.
  first_branch = body.find_where(statement => not statement.children().is_empty()) else body.size
  if @suite.has_assertion(body[first_branch..]) { return value }
  answer = @heap.decided_by(value, frame.choices)
  if answer.causes is not none { @choices.add_all(frame.choices) }
  answer
}

// An answer that comes after a loop may be true just because the loop had nothing to go through, so
// no earlier `if` has chosen it.
fn Runner.forget_choices(edit self) {
  for edit frame in @frames { frame.choices.clear() }
}

// Nor has an `if` chosen an answer if its other way only differs thanks to such a loop. That keeps
// `if not items: return True` from making a check of an empty loop.
fn Runner.note_open_round(edit self) {
  if @pinned_forks == 0 or not @is_seeking_aim() { return }
  if edit @frames.last() is some(frame) { frame.is_led_by_loop = true }
}
