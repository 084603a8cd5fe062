// Making stand-ins, presetting them, and putting them in the place of outside code.
part of runner

fn Runner.slot(self, attribute: Str) -> Slot {
  if @suite.config.matches(:preset_answers, attribute) { return :answer }
  if @suite.config.matches(:computed_answers, attribute) {
    :computed_answer
  } else {
    :attribute(attribute)
  }
}

fn Runner.make_stand_in(edit self, call: Call) -> Value {
  stand_in = @heap.make(:stand_in(StandIn {}))
  for (label, value) in call.labeled { @preset(stand_in, label, value, call.span) }
  stand_in
}

fn Runner.preset(edit self, stand_in: Value, attribute: Str, value: Value, span: Span) {
  @note(span, :preset)
  @give_away_functions(@heap.preset(stand_in, @slot(attribute), value), span)
}

fn Runner.call_stand_in(edit self, call: Call) -> Value {
  if @heap.stand_in(call.callee)?.computes_answer == true {
    fail Problem { span: call.span, message: "the test calls a stand-in whose answer is computed" }
  }

  if call.method == "configure_mock" and call.receiver is some(owner) {
    for (label, value) in call.labeled { @set_attribute(owner, label, value, call.span) }
  }

  @heap.call_stand_in(call.callee, call.arguments())
}

fn Runner.attribute(edit self, owner: Value, name: Str, is_on_the_way: Bool) -> Value {
  if owner.shape is :module(stem) { return @admitted(@member(stem, name).needed()) }
  if subject_in(owner) is some((subject, _)) {
    return @own_attribute(owner, name) else @outside_attribute(subject, name)
  }

  if @placements.is_adopted(owner) and @slot(name) == :answer {
    return @heap.answer_of(@placements.as_adopted(owner))
  }

  if @heap.stand_in(owner) is not none {
    if @slot(name) == :answer { return @heap.answer_of(owner) }
    return @heap.stand_in_attribute(owner, name, is_on_the_way)
  }

  if @heap.name_of(owner) is some(owner_name)
      and @placements.value_at("{owner_name}.{name}", edit @heap) is some(held) {
    return held
  }

  @patched_member(owner, name) else @heap.attribute(owner, name)
}

fn Runner.patched_member(edit self, instance: Value, name: Str) -> Value? {
  held = try @placements.member_of(instance, name, edit @heap)
  member = @placements.as_presumed(held)

  // A property is called as it's read.
  kind: Value? = @heap.stand_in(member)?.attributes.get("new_callable")
  if kind is some(made) and @heap.name_of(made)?.ends_with("PropertyMock") == true {
    if @heap.stand_in(member)?.computes_answer == true { return none }
    return @heap.call_stand_in(member, [])
  }

  held
}

// Returns what `m.assert_called` gives without its brackets, which outside code has no say in.
fn Runner.uncalled_assertion(edit self, owner: Value, name: Str, written: Expr) -> Value? {
  spy = @placements.as_adopted(owner)
  if not @heap.may_have_method(spy, name) { return none }
  if not @suite.config.matches(:assertions, written.dotted_name() else "?.{name}") { return none }
  method = @heap.make(:stand_in(StandIn {}))
  @uncalled[method.shape] = (spy, name)
  Value { ..method, basis: :preset }
}

// Evaluates the a.b in `a.b.c`.
fn Runner.evaluate_owner(edit self, scope: Int, expr: Expr) -> Value {
  value = if expr.form is :attribute(inner, name) {
    owner = @evaluate_owner(scope, inner)
    @attribute(owner, name, is_on_the_way: true)
  } else {
    @evaluate_passed(scope, expr)
  }

  @placements.as_presumed(value)
}

fn Runner.set_attribute(edit self, owner: Value, name: Str, value: Value, span: Span) {
  if @heap.stand_in(owner) is not none { return @preset(owner, name, value, span) }
  if owner.shape is :subject(subject) { return @store(subject, name, value, span) }
  if owner.shape is :module(stem) and @scope_of_module(stem) is some(scope) {
    return @bind(scope, name, :value(value), span)
  }

  if owner.shape is :function(closure) and name == switch_name {
    // A class method is kept in its class unbound.
    kept = if closure.attachment is :bound(_) {
      Closure { ..closure, attachment: :for_class }
    } else {
      closure
    }

    return @set_switch(Shape.function(kept), :value(value), span)
  }

  // A setter may run, but isn't taken to do more than look while stand-ins are being set up.
  is_setup =
    @heap.stand_in(@placements.as_presumed(value)) is not none or @slot(name) is not :attribute(_)
  if is_setup { @look_at([owner]) } else { @give_away_within_reach(span) }
  @give_away([owner], span)
  if @slot(name) is :attribute(_) and @heap.is_outside_object(owner) {
    // A setter that refuses a value has still seen it.
    @may_raise(span) catch Raised(raised) {
      @give_away([value], span)
      fail raised
    }
  }

  owner_name = @heap.name_of(owner) else return @give_away([value], span)

  // An outside value that's given a preset answer must be a stand-in that was made elsewhere.
  if @slot(name) == :answer and not @placements.is_adopted(owner) {
    stand_in = @heap.make(:stand_in(StandIn {}))
    @placements.adopt(owner, stand_in)
    @plant(owner_name, stand_in, span)
    @give_away([stand_in], span)
  }

  if @slot(name) is not :attribute(_) and @placements.is_adopted(owner) {
    @preset(@placements.as_adopted(owner), name, value, span)
  } else {
    @plant("{owner_name}.{name}", value, span)
  }
}

fn Runner.plant(edit self, name: Str, value: Value, span: Span) {
  @put_within_reach(@placements.as_presumed(value), span)
  @placements.plant(name, value, @heap)
}

// Reads `patch("a.b")` or `patch.object(a, "b")`. One more argument replaces the stand-in.
fn Runner.patcher(edit self, call: Call) -> Manager {
  (name, by_position) = match call.positional {
    [Value { shape: :constant(:text(name)), .. }, ..] => ("{name}", call.positional.get(1))
    [owner, Value { shape: :constant(:text(name)), .. }, ..] if owner.shape is not :subject(_) =>
      ("{@heap.name_of(owner) else "?"}.{name}", call.positional.get(2))
    else => fail Problem { span: call.span, message: "the checker can't tell what's patched" }
  }

  replacement: Value? = by_position else call.labeled.first_where(((label, _)) => label == "new")?.1
  value = if replacement is some(given) { given } else { @make_stand_in(call) }
  @put_within_reach(value, call.span)  // Outside code may be what starts the patch.
  :patches(name, value, is_made: replacement is none)
}

// Handles a patch that's started and stopped by hand. Returns none for any other call.
fn Runner.call_on_patch(edit self, call: Call) -> Value? {
  if call.method == "stopall" { @placements.stop_all(edit @heap) }
  some(:patches(name, value, _)) = copy @managers.get((try call.receiver).shape) else return none
  match try call.method {
    "start" => {
      @plant(name, value, call.span)
      @placements.note_started(name)
    }
    "stop" => @placements.unpatch(name, none, edit @heap)
    else => return none
  }

  value
}

// Returns the `b` of `with a as b`, where the settings don't name `a`.
fn Runner.enter(edit self, manager: Value) -> Value {
  if @heap.stand_in(manager) is none { return @heap.unknown() }
  method = @attribute(manager, "__enter__", is_on_the_way: true)
  is_preset = @heap.stand_in(method)?.computes_answer == false
  if is_preset { @heap.call_stand_in(method, []) } else { @heap.unknown() }
}

fn Runner.with_patch(
  edit self,
  scope: Int,
  name: Str,
  value: Value,
  span: Span,
  body: [Statement],
) -> Flow {
  before = @placements.before_patch(name)
  @plant(name, value, span)
  flow = @execute_block(scope, body) catch Raised(raised) {
    @placements.unpatch(name, before, edit @heap)
    fail raised
  }

  @placements.unpatch(name, before, edit @heap)
  flow
}
