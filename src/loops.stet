// Loops. One over known items is followed exactly. Where unknown values decide when a loop ends,
// it's followed up to `max_open_rounds` times around.
part of runner

fn Runner.for_loop(edit self, scope: Int, target: Expr, source: Expr, bodies: Loop) -> Flow {
  collection = @evaluate(scope, source)
  var rounds = 0, is_open = false
  for stretch in @heap.stretches(collection) {
    flow = if @heap.go_through(stretch) is some(items) {
      rounds += items.values.size
      @known_rounds(scope, target, stretch, items, bodies.body, source.span)
    } else {
      is_open = true
      @open_rounds(scope, target, stretch, edit rounds, bodies.body, source.span)
    }

    if flow is some(ending) { return ending }
  }

  if is_open or rounds == 0 { @run_out(source.span, rounds) }
  @execute_block(scope, bodies.otherwise)
}

// The same as `known_rounds`, where the items aren't known. `rounds` counts the whole loop's.
fn Runner.open_rounds(
  edit self,
  scope: Int,
  target: Expr,
  collection: Value,
  edit rounds: Int,
  body: [Statement],
  span: Span,
) -> Flow? {
  var at = 0, flow: Flow? = none
  loop {
    @draw_from([collection], span)
    @may_raise_by([collection], span)
    if not @has_another_item(collection, at == 0, rounds, span) { break }
    if at == max_open_rounds { fail Halt { ending: :cut } }
    @note_open_round()
    @assign(scope, target, @heap.item(collection, at))
    flow = @round(scope, body)
    if flow is not none { break }
    at += 1
    rounds += 1
  }

  @heap.note_loop(collection)
  flow
}

// Returns how the whole loop ends, or none if it gets through the items.
fn Runner.known_rounds(
  edit self,
  scope: Int,
  target: Expr,
  collection: Value,
  take items: Items,
  body: [Statement],
  span: Span,
) -> Flow? {
  // Where the order isn't known, any item may be the one that ends the loop before its check.
  if not items.is_ordered and can_leave(body) {
    @decide_guards()
    for at in 1..items.values.size {
      if not @fork(:incidental, Span { ..span, end: span.end + at }) { continue }
      items.values.swap(0, at)
      break
    }
  }

  var at = 0
  while at < items.values.size {
    before = @heap.version(collection)
    @assign(scope, target, items.values[at])
    at += 1
    if @round(scope, body) is some(flow) {
      @heap.leave_in_iterator(collection, Items { ..items, values: items.values[at..] })
      return flow
    }

    // The body may have changed the very list that it's going through.
    if @heap.version(collection) != before and @heap.kind(collection) == :list {
      items = @heap.go_through(collection) else panic("a list has contents")
    }
  }

  none
}

fn can_leave(block: [Statement]) -> Bool {
  block.any(statement => {
    statement.action is :leave_loop | :give_back(_) or can_leave(statement.children())
  })
}

fn Runner.run_out(edit self, span: Span, rounds: Int) {
  @note(span, :ran_out(rounds))
  @forget_choices()
}

fn Runner.has_another_item(
  edit self,
  collection: Value,
  is_first: Bool,
  rounds: Int,
  span: Span,
) -> Bool {
  @decide_guards()
  if is_first {
    emptiness = @heap.emptiness(collection)
    if emptiness == :filled { return true }
    if @heap.truth(collection) is :known(has_items, _) { return has_items }
    if emptiness == :unclear { @note(span, :guessed) }
  }

  is_outside = @heap.any_outside([collection])
  if not is_outside { @has_guessed_a_length = true }

  // Each round has its own site, or a pin could make a collection endless.
  at = @path.forks.size
  has_item =
    @fork(if is_outside { :outside } else { :incidental }, Span { ..span, end: span.end + rounds })
  if is_first {
    @heap.settle(collection, has_item, cause: if is_outside { at } else { none })
  }

  has_item
}

fn Runner.while_loop(edit self, scope: Int, condition: Expr, bodies: Loop) -> Flow {
  pinned_before = @pinned_forks
  var open_rounds = 0, chosen_rounds = 0, has_run = false
  while open_rounds <= max_open_rounds and chosen_rounds <= max_chosen_rounds {
    forks_before = @path.forks.size
    pinned_before_round = @pinned_forks
    value = @evaluate(scope, condition)
    if not @decide(value, condition.span) {
      if not has_run { @forget_choices() }
      return @execute_block(scope, bodies.otherwise)
    }

    has_run = true
    if @path.forks.size > forks_before { @note_open_round() }
    if @heap.is_outside_object(value) { @heap.stir() }

    // A loop that counts up to a known limit ends by itself, however often its body forks.
    is_counting = @path.forks.size == forks_before and is_ordering(condition)
    if @round(scope, bodies.body) is some(flow) { return flow }
    if @path.forks.size == forks_before or is_counting { continue }

    // A helper's answer is one condition, so if a pin holds that, its other forks open nothing.
    is_held = @pinned_forks > pinned_before_round
      and every at in forks_before..@path.forks.size { @choices.has(at) }
    if is_held { chosen_rounds += 1 } else { open_rounds += 1 }
  }

  fail Halt { ending: if @pinned_forks > pinned_before { :endless } else { :cut } }
}

fn is_ordering(condition: Expr) -> Bool {
  condition.form is :comparison(_, [(:less | :at_most | :greater | :at_least, _), ..])
}

// Runs a loop's body once. Returns how the whole loop ends, or none if it goes on.
fn Runner.round(edit self, scope: Int, body: [Statement]) -> Flow? {
  match @execute_block(scope, body) {
    :onward | :next_round => none
    :leave_loop => Flow.onward
    :returned(value) => Flow.returned(value)
  }
}
