// Assertions.
part of runner

const assertion_error = "AssertionError"

fn Runner.assert_true(edit self, condition: Value, span: Span) {
  @decide_guards()
  match @heap.truth(condition, is_strict: true) {
    :known(true, basis) => @note(span, :held_anyway(basis))
    :known(false, _) => @break_assertion(span)
    :open(false) => {
      // The code under test has no say in this, so in a suite that passes, it holds. But after a
      // fork, it may hold only on some other path.
      if not @forks.is_empty() and condition.basis == :plain { @note(span, :guessed) }
      @note(span, :held_anyway(condition.basis))
    }
    :open(true) => {
      @heap.settle(condition, true)
      @note(span, :held)
      if @plan?.stops_at_check == true { fail Halt { ending: :checked } }
    }
  }
}

fn Runner.break_assertion(edit self, span: Span) {
  @note(span, :broke)
  fail Raised { name: assertion_error, is_deliberate: true }
}
