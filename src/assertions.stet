// Assertions.
part of runner

fn Runner.call_assertion(edit self, call: Call) {
  condition = match (call.role, call.operands()) {
    (some(:assert_true), [value, ..]) => value
    (some(:assert_false), [value, ..]) => @heap.negate(value)
    (some(:assert_none), [value, ..]) => @heap.compare(:identical, value, values.nothing())
    (some(:assert_not_none), [value, ..]) => @heap.compare(:not_identical, value, values.nothing())
    (some(role), [left, right, ..]) if relation_of(role) is some(relation) =>
      @compare(relation, left, right, call.span)
    (some(:fail_calls), _) => values.constant(:flag(false))
    (some(:assertions), _) => @unknown_condition(call)
    else => fail Problem { span: call.span, message: "the assertion has too few arguments" }
  }

  @assert_true(condition, call.span)
}

table relation_of(role: Key) -> Relation? {
  :assert_equal     => :equal
  :assert_not_equal => :not_equal
  :assert_is        => :identical
  :assert_is_not    => :not_identical
  :assert_in        => :member
  :assert_not_in    => :not_member
  :assert_less      => :less
  :assert_at_most   => :at_most
  :assert_greater   => :greater
  :assert_at_least  => :at_least
  else              => none
}

// Returns how many arguments come before the message, in an assertion on `self` that stands for an
// `assert`.
fn Runner.count_of_operands(self, callee: Value, role: Key?) -> Int? {
  key = try role
  if not config.plain_assertions.has(key) { return none }
  if not as_in_settings(try @heap.name_of(callee)).starts_with("self.") { return none }
  if relation_of(key) is none { 1 } else { 2 }
}

// Such a message is passed over, as that of an `assert` is.
fn is_message(argument: Argument, position: Int, operands: Int) -> Bool {
  if argument.label is some(label) { label == "msg" } else { position >= operands }
}

// Returns an assertion's arguments in the order of its parameters, as unittest labels them.
fn Call.operands(self) -> List<Value> {
  labeled = @labeled.sorted_by(((label, _)) => label is "second" | "b" | "container" | "expr2")
  @positional + labeled.map(((_, value)) => value)
}

// The checker doesn't know what this assertion asks, so it counts unless its arguments show that
// it can't ask anything.
fn Runner.unknown_condition(edit self, call: Call) -> Value {
  if call.foregone is some(result) { return result }

  // In spy.assert_called_with(a, a), the arguments aren't compared with each other.
  has_subject =
    call.receiver is some(receiver) and (@heap.name_of(receiver) else "?").starts_with("?")
  compared = if call.positional.size == 2 { call.positional } else { call.arguments() }
  if not has_subject and compared is [left, right] and @heap.is_same_value(left, right) {
    return values.constant(:flag(true), values.basis_of([left, right]).with_also(:itself))
  }

  arguments = call.arguments()
  is_echo = if call.receiver is some(spy) and @heap.stand_in(spy) is not none {
    @heap.only_repeats_calls(spy, arguments)
      and not @heap.has_unseen_awaits(spy, call.method else "")
  } else {
    not has_subject and values.basis_of(arguments) == :preset and not @heap.any_outside(arguments)
  }

  if is_echo { values.constant(:flag(true), :preset) } else { @heap.unknown() }
}

fn Runner.assert_true(edit self, condition: Value, span: Span) {
  @decide_guards()
  var truth = @heap.truth(condition, is_strict: true)
  if @is_in_hook() and truth == :open(true) { return @assert_in_hook(condition, span) }
  causes = if @is_in_hook() { Set<Int>() } else { @heap.causes(condition) }
  if truth is :known(false, _) and @reopens(:assertion, true, causes, span) { truth = :open(true) }
  match truth {
    :known(true, basis) => {
      @path.asserted.add(span)
      if @is_in_hook() { @heap.settle_for_branches(condition, true) }
      @repeat(:assertion, true, causes, span)
      @note(span, if causes.is_empty() { :held_anyway(basis) } else { :held_again(basis) })
    }
    :known(false, _) => {
      @repeat(:assertion, false, Set(), span)
      @break_assertion(span)
    }
    :open(false) => {
      // The code under test has no say in this, so in a suite that passes, it holds. But after a
      // fork, it may hold only on some other path.
      if not @path.forks.is_empty() and condition.basis == :plain { @note(span, :guessed) }
      @note(span, :held_anyway(condition.basis))
    }
    :open(true) if @heap.may_be_given(condition, true) => @note(span, :guessed)
    :open(true) => {
      may_be_caught = not @shields.is_empty() and @is_on_a_path()
      may_break = may_be_caught or @aim_at(:assertion, span) is not none
      at = @path.forks.size
      holds = not may_break or @fork(:assertion, span)
      @heap.settle(condition, holds, cause: if holds { none } else { at })
      if not holds { @break_assertion(span) }
      @note(span, :held)
      if not may_be_caught and @plan.stops_at_check and not @is_seeking_aim() {
        fail Halt { ending: :checked }
      }
    }
  }
}

fn Runner.break_assertion(edit self, span: Span) {
  @note(span, :broke)
  fail @error(assertion_error, is_deliberate: true)
}
