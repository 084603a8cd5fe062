// Stand-ins that have taken the place of outside code. Such a one is within that code's reach, but
// nothing can happen to it until that code runs.
part of runner

fn Runner.put_within_reach(edit self, value: Value, span: Span) {
  if @heap.stand_in(value) is none { return @give_away([value], span) }
  @heap.note_change()
  @heap.within_reach.push(value)
}

// Outside code is called, and may do anything to them.
fn Runner.give_away_within_reach(edit self, span: Span) {
  @note_outside_run(span)
  @give_away_stored(span)
  if not @heap.within_reach.is_empty() { @give_away(replace(edit @heap.within_reach, []), span) }
}

fn Runner.note_outside_run(edit self, span: Span) {
  @give_away_functions(@heap.note_outside_run(), span)
}

// Outside code runs, if only to enter a `with` or to give a loop its items.
fn Runner.run_without_call(edit self, span: Span) {
  @heap.stir()
  @note_outside_run(span)
}

// The test takes items from these values, and one from outside may be a generator.
fn Runner.draw_from(edit self, sources: [Value], span: Span) {
  if sources.any(source => @heap.is_outside_object(source)) { @run_without_call(span) }
}

// The test looks at these values. That changes nothing, but one from outside may have a property or
// an operator that calls a stand-in.
fn Runner.look_at(edit self, values: [Value]) {
  if @heap.has_standing_records() and @heap.any_outside(values) { @heap.forget_records() }
  if @heap.within_reach.is_empty() or not @heap.any_outside(values) { return }
  @heap.note_possible_calls(@heap.within_reach)
}

// Evaluates something that's only passed on. If it's a name, or stored on `self`, its value isn't
// looked at.
fn Runner.evaluate_passed(edit self, scope: Int, expr: Expr) -> Value {
  if expr.form is :attribute(Expr { form: :name(owner), .. }, attribute)
      and copy @find(scope, owner) is some(:value(value))
      and @look_up_attribute(value, attribute, expr.span) is some(own) {
    @spend(expr.span)
    return own
  }

  :name(name) = expr.form else return @evaluate(scope, expr)
  @spend(expr.span)
  @look_up(scope, name, expr.span)
}
