// Calls, of the suite's own functions and of outside code.
part of runner

// `receiver` is the a in a.b().
type Call {
  span: Span,
  callee: Value,
  role: Key?,  // The setting that names the callee.
  method: Text?,
  receiver: Value?,
  positional: List<Value> = [],
  labeled: List<(Text, Value)> = [],
  foregone: Value? = none,   // The result of a comparison that's sure to hold.
  inner: Box<Call>? = none,  // The f(a) that `assert_raises(E, f, a)` makes.
}

fn Call.arguments(self) -> List<Value> { @positional + @labeled.map(((_, value)) => value) }

fn Call.labels(self) -> Text { @labeled.map(((label, _)) => " {label}=").join("") }

// A helper that's running, and the number of forks before it began.
type Frame {
  span: Span,
  function: FunctionId,
  forks_before: Int,
  choices: Set<Int> = Set(),  // The forks that have decided its `if`s.
  is_led_by_loop: Bool = false,
  is_in_doubt: Bool = false,  // As a file was loaded, an error could have changed its result.
}

// Evaluates a call's callee, and then its arguments. This runs for every call on every path, so its
// parts are inlined.
fn Runner.prepare_call(
  edit self,
  scope: Int,
  span: Span,
  target: Expr,
  written: [Argument],
) -> Call {
  max_depth max_recursion

  callee = @find_callee(scope, target, written)
  arguments = if callee.is_given_self { written[1..] } else { written }
  var call = @call_of(callee, target, span)
  if position_of_raiser(call.role, arguments) is some(at) {
    for argument in arguments[..at] {
      call.positional.push(@evaluate_passed(scope, argument.value))
    }

    call.inner = Box.of(@prepare_call(scope, span, arguments[at].value, arguments[at + 1..]))
  } else if @is_cleanup(call.callee) {
    for argument in arguments { _ = @evaluate_owner(scope, argument.value) }
  } else {
    @add_arguments(scope, edit call, arguments)
    call.foregone = @foregone_result(call, target, arguments)
  }

  call
}

// `is_given_self` is for a call such as `TestCase.fail(self)`, which is read as `self.fail()`.
type Callee {
  value: Value,
  method: Text? = none,
  receiver: Value? = none,
  is_given_self: Bool = false,
}

inline fn Runner.find_callee(edit self, scope: Int, target: Expr, arguments: [Argument]) -> Callee {
  :attribute(written_owner, name) = target.form else {
    value = @evaluate_passed(scope, target)
    return Callee { value: @placements.as_adopted(@placements.as_presumed(value)) }
  }

  var owner = @evaluate_owner(scope, written_owner)
  is_given_self = @is_outside_base_call(scope, owner, name, arguments)
  if is_given_self {
    owner = Value { shape: :parent(@classes[@class_of(:instance)].last_own(), :instance) }
  }

  held = @attribute(owner, name, is_on_the_way: true)
  value = @placements.as_presumed(held)

  // What a file, a class or `self` has is a variable, and so has no receiver.
  if subject_in(owner) is not none {
    return Callee { value: @placements.as_adopted(value), is_given_self }
  }

  if owner.shape is :module(_) { return Callee { value } }
  Callee { value, method: name, receiver: owner }
}

// Returns a call that has no arguments yet. An `m.assert_called` that was read earlier is called on
// its `m`.
fn Runner.call_of(self, take callee: Callee, target: Expr, span: Span) -> Call {
  Callee { value, method, receiver, .. } = take callee
  if @uncalled.get(value.shape) is some((spy, name)) {
    return Call { span, callee: value, role: :assertions, method: name, receiver: spy }
  }

  Call { span, role: @role_of(value, target, call_roles), callee: value, method, receiver }
}

// Returns the position of the f in `assert_raises(E, f, a)`, which may come after a pattern.
fn position_of_raiser(role: Key?, arguments: [Argument]) -> Int? {
  at = match role {
    some(:assert_raises) => 1
    some(:assert_raises_text) => 2
    else => return none
  }

  is_given = at < arguments.size and arguments[1..=at].all(argument => argument.label is none)
  if is_given { at } else { none }
}

inline fn Runner.add_arguments(edit self, scope: Int, edit call: Call, arguments: [Argument]) {
  operands = @count_of_operands(call.callee, call.role)
  for at, argument in arguments {
    if operands is some(count) and is_message(argument, at, count) { continue }
    value = @evaluate_passed(scope, argument.value)
    if operands is not none { @look_at([value]) }
    if argument.label is some(label) {
      call.labeled.push((label, value))
    } else {
      call.positional.push(value)
    }
  }
}

// Returns the result of a call in `comparisons` that's sure to hold.
inline fn Runner.foregone_result(
  edit self,
  call: Call,
  target: Expr,
  arguments: [Argument],
) -> Value? {
  [first, second, ..] = arguments else return none
  if @role_of(call.callee, target, [:comparisons]) is none { return none }
  [left, right, ..] = call.operands() else return none
  if @heap.stand_in(call.callee) is not none { return none }
  basis = values.basis_of([left, right]).with_also(:itself)

  // Two constants may only be equal because of an earlier fork, and so be checking that.
  is_written_twice = first.value.dotted_name() is some(name) and second.value.dotted_name() == name
  is_on_any_path = is_written_twice or basis == :preset or @path.forks.size + @pinned_forks == 0
  is_one_value = @heap.is_same_value(left, right) or (left.shape == right.shape and is_on_any_path)
  if is_one_value { values.constant(:flag(true), basis) } else { none }
}

// The first of these that matches a call decides what it does.
const call_roles: List<Key> = config.plain_assertions + [
  :assert_raises,
  :assert_raises_text,
  :fail_calls,
  :skip_calls,
  :may_skip_calls,
  :suppressors,
  :sub_tests,
  :stand_ins,
  :patchers,
  :assertions,
  :pure_calls,
  :builtins,
]

// A setting may name something as it's written, or as it was imported or first named. But what the
// suite defines is read for what it does, whatever its name.
fn Runner.role_of(self, value: Value, written: Expr, roles: [Key]) -> Key? {
  if value.shape is :function(_) { return none }
  origin = @heap.name_of(value).map(name => as_in_settings(name))
  spelling = as_in_settings(
    written.dotted_name() else if written.form is :attribute(_, name) { "?.{name}" } else { "?" }
  )
  is_respelled = origin != spelling
  roles.first_where(role => {
    // A `sum` that's imported from the code under test isn't the builtin.
    (origin is some(name) and @suite.config.matches(role, name))
      or (is_respelled and role != :builtins and @suite.config.matches(role, spelling))
  })
}

// The test's `self` has that name in the settings, whatever a helper calls it. But `self.assert*`
// isn't meant to match `self.assertions.append`.
fn as_in_settings(take name: Text) -> Text {
  rest = name.trim_prefix("?").strip_prefix("self.") else return name
  if rest.starts_with("assert") and rest.has('.') { "?.{rest}" } else { "self.{rest}" }
}

fn Runner.call(edit self, call: Call) -> Value {
  if call.callee.shape is :function(helper) { return @call_helper(helper, call) }
  if @call_about_class(call) is some(result) { return result }
  if call.foregone is some(result) and call.role is none | some(:pure_calls | :builtins) {
    @note_pure_call(call.span)
    return result
  }

  match call.role {
    some(role) if role is :fail_calls | :assertions or config.plain_assertions.has(role) => {
      @call_assertion(call)
      values.nothing()
    }
    some(:assert_raises | :assert_raises_text | :suppressors | :sub_tests | :patchers) =>
      @call_manager(call)
    some(:skip_calls) => {
      @skip(call.span)
      values.nothing()
    }
    some(:may_skip_calls) => {
      @may_skip(call.span)
      @call_outside(call)
    }
    some(:stand_ins) => @make_stand_in(call)
    some(:builtins) => {
      name = @heap.name_of(call.callee) else panic("only a value with a name is a builtin")
      if name == "dict" and call.positional.is_empty() {
        return @heap.make_dict(
          call.labeled.map(((label, value)) => (values.constant(:text(label)), value))
        )
      }

      if @is_sure_of_error(name, call.positional) { return values.constant(:flag(true)) }
      @look_at(call.arguments())
      if values.reads_items(name) and call.positional.any(value => @heap.is_outside_object(value)) {
        @note_outside_run(call.span)
      }

      @risky(@heap.call_pure(name + call.labels(), call.arguments()), call.span)
    }
    some(:pure_calls) => {
      @note_pure_call(call.span)
      result = @heap.derive("call{call.labels()}", [call.callee] + call.arguments())
      @heap.made_by(result, call.callee)
    }
    _ if @heap.stand_in(call.callee) is not none => @call_stand_in(call)
    else => @call_base_method(call)
      else @call_on_patch(call)
      else @call_on_own_value(call)
      else @call_outside(call)
  }
}

// Outside code runs, and changes nothing but the records of the stand-ins that it calls.
fn Runner.note_pure_call(edit self, span: Span) {
  @note(span, :called_outside)
  @heap.note_possible_calls(@heap.within_reach)
  @heap.forget_records()
  @may_raise(span)
}

// Handles a method of a value that the test made. Returns none if outside code is involved.
fn Runner.call_on_own_value(edit self, call: Call) -> Value? {
  owner = try call.receiver
  name = try call.method
  arguments = call.arguments()
  operands = [owner] + arguments
  @look_at(operands)
  if name is "join" | "extend" | "update" { @draw_from(arguments, call.span) }
  if @heap.is_own_collection(owner) { @decide_guards() }
  has_function = operands.any(value => value.shape is :function(_))
  if not (has_function and name == "sort") {
    is_risky = (name is "remove" | "sort" and @heap.any_outside(operands))
      or (name == "pop" and @heap.any_outside(arguments))
    if is_risky and @heap.is_collection(owner) { @may_raise(call.span) }
    if @call_method(owner, name + call.labels(), arguments) is some(result) { return result }
  }

  if has_function or @heap.any_outside(operands) { return none }

  if values.may_change_owner(name) { @heap.blur(owner, arguments) }
  @heap.derive(".{name}()", operands)
}

fn Runner.call_method(edit self, owner: Value, name: Str, arguments: [Value]) -> Value? {
  @heap.call_method(owner, name, arguments) catch missing { fail @crash(missing.error) }
}

fn Runner.call_helper(edit self, helper: Closure, call: Call) -> Value {
  code = readable_code(@suite, helper.function)
  @need_harmless_marks(helper, code)

  // Recursion on unknown data is followed as far as a loop over it would be.
  active = @frames.filter(frame => frame.function == helper.function)
  if active.size > max_open_rounds and active[0].forks_before < @path.forks.size {
    fail Halt { ending: :cut }
  }

  positional = first_argument_of(helper) + call.positional
  scope = @scope_for_call(helper, positional.first(), call.span)
  @bind_arguments(scope, helper, code, positional, call)
  @note(call.span, :entered)
  @frames.push(Frame { span: call.span, function: helper.function, forks_before: @path.forks.size })
  flow = @execute_block(scope, code.body)
  frame = @frames.pop() else panic("a helper's frame stays until it returns")
  result = if flow is :returned(value) {
    @answer(frame, code.body, value)
  } else {
    values.nothing()
  }

  if frame.is_in_doubt and result.shape is :constant(_) { @heap.unknown() } else { result }
}

fn Runner.need_harmless_marks(edit self, helper: Closure, code: Code) {
  for decorator in code.decorators {
    if @role_of_mark(helper.scope, decorator) != :harmless_marks { fail unknown_mark(decorator) }
  }
}

fn first_argument_of(method: Closure) -> List<Value> {
  if method.attachment is :bound(subject) { [Value { shape: :subject(subject) }] } else { [] }
}

fn Runner.bind_arguments(
  edit self,
  scope: Int,
  helper: Closure,
  code: Code,
  positional: [Value],
  call: Call,
) {
  mismatch = Problem { span: call.span, message: "the arguments don't fit the helper's parameters" }
  var labels_used = 0
  for at, parameter in code.parameters {
    value = if positional.get(at) is some(given) {
      given
    } else if call.labeled.first_where(((label, _)) => label == parameter.name)
        is some((_, given)) {
      labels_used += 1
      given
    } else {
      @default_of(helper, parameter.name) else fail mismatch
    }

    @bind(scope, parameter.name, :value(value), call.span)
  }

  if positional.size > code.parameters.size or labels_used != call.labeled.size { fail mismatch }
}

fn Runner.call_outside(edit self, call: Call) -> Value {
  // In `checks[kind](a)`, the callee may well be one of the suite's own functions.
  if call.receiver is none and not @heap.share([call.callee]).is_empty() {
    fail Problem { span: call.span, message: "the checker can't tell which function is called" }
  }

  var given = call.arguments()
  given.push(call.receiver else call.callee)
  @note(call.span, :called_outside)
  @give_away(given, call.span)
  @give_away_within_reach(call.span)
  if call.receiver is some(owner) and call.method is some(name) {
    @heap.note_method(owner, name + call.labels(), call.arguments())
  }

  @may_raise(call.span)
  @heap.made_by(@heap.unknown(), call.callee)
}
