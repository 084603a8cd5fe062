// What the test runner does around a test: its decorators, its parameters, hooks and skipping.
part of runner

const skip_error = "Skipped"

// The first of these that matches a decorator decides what it does.
const mark_roles: List<Key> = [
  :skip_if_marks,
  :skip_unless_marks,
  :skip_marks,
  :may_fail_marks,
  :patchers,
  :harmless_marks,
]

// What a test's decorators ask for.
type Marks {
  may_fail: Span? = none,
  stand_ins: List<Value> = [],
  patches: List<(Int, Expr)> = [],  // With their scopes. A method's only begin after its hooks.
}

fn Runner.run_test(edit self, test: Closure, unfollowed_parameters: Map<Text, Problem>) {
  @heap.stage = :marking
  code = readable_code(@suite, test.function)
  span = @suite.function(test.function).span
  if @top_level.possible_skip is some(place) { @may_skip(place) }
  @obey_switch(none)
  if @instance is some(instance) { @obey_switch(@switch_owner_of(instance.class)) }
  @obey_switch(Shape.function(test))
  var marks = Marks {}
  outer = @scope_of_decorators(test.scope, test.header)
  for decorator in reverse code.decorators { @apply_mark(outer, decorator, edit marks) }
  @apply_class_marks(test, edit marks)
  for mark in copy @top_level.file_marks.value { @apply_mark(0, mark, edit marks) }

  if @instance?.class is some(class) { @run_hooks(class, test, span) }
  @heap.stage = :in_test
  for (home, patch) in replace(edit marks.patches, []) { @start_patch(home, patch, edit marks) }
  method = if @instance is some(instance) {
    attached(test, :instance, instance.class)
  } else {
    test
  }

  scope = @scope_of_run(method, marks.stand_ins, unfollowed_parameters, span)
  mark = marks.may_fail else {
    _ = @execute_block(scope, code.body)
    return
  }

  :raised(raised) =
    @shielded(mark, :raising, inner => inner.execute_block(scope, code.body)) else return
  if raised.name == skip_error { fail raised }
  @note(mark, :caught)
}

fn Runner.apply_class_marks(edit self, test: Closure, edit marks: Marks) {
  lineage = @classes[@instance?.class else return].lineage()
  home = lineage.first_where(class => @suite.class_of(test.function) == @classes[class].id)
  for class in lineage {
    for marking in copy @classes[class].markings {
      // A patch wraps the tests that its class has as it's defined, and not an heir's own.
      is_wrapped = home is not some(own) or @classes[class].order.has(:own(own))
      scope = @scope_of_decorators(marking.scope, marking.header)
      for mark in marking.marks {
        if is_wrapped or @role_of_mark(scope, mark) != :patchers {
          @apply_mark(scope, mark, edit marks)
        }
      }
    }
  }
}

// Returns a scope with the parameters of a function that the runner calls. What the runner supplies
// is a value from outside, unless it's `unfollowed`.
fn Runner.scope_of_run(
  edit self,
  function: Closure,
  stand_ins: [Value],
  unfollowed: Map<Text, Problem>,
  span: Span,
) -> Int {
  parameters = readable_code(@suite, function.function).parameters
  first = first_argument_of(function)
  if parameters.size < first.size {
    fail Problem { span, message: "the method has no parameter for `self`" }
  }

  scope = @scope_for_call(function, first.first(), span)
  given = first + stand_ins
  for at, parameter in parameters {
    value = if given.get(at) is some(known) {
      known
    } else if @default_of(function, parameter.name) is some(fallback) {
      fallback
    } else if unfollowed.get(parameter.name) is some(problem) {
      fail problem
    } else {
      @heap.unknown()
    }

    @bind(scope, parameter.name, :value(value), span)
  }

  scope
}

fn Runner.role_of_mark(edit self, scope: Int, decorator: Expr) -> Key? {
  named = decorator.without_call()
  @role_of(@evaluate_owner(scope, named), named, mark_roles)
}

// Returns no arguments unless the decorator is a call of the runner's mark of this name.
fn Runner.arguments_of_mark(self, scope: Int, decorator: Expr, wanted: Str) -> List<Argument> {
  :call(callee, arguments) = decorator.form else return []
  name = if callee.form is :name(written) and @find(scope, written) is some(:value(value)) {
    @heap.name_of(value)
  } else {
    callee.dotted_name()
  }

  if last_part(name else return []) == wanted { arguments } else { [] }
}

// Returns the value of a mark's argument, if that can be worked out. Working it out is no part of
// any test, so this is called on a copy of the state.
fn Runner.preview(edit self, scope: Int, expr: Expr) -> Value? {
  @evaluate(scope, expr) catch _ { none }
}

fn unknown_mark(decorator: Expr) -> Problem {
  Problem { span: decorator.span, message: "the settings don't say what this decorator does" }
}

fn Runner.apply_mark(edit self, scope: Int, decorator: Expr, edit marks: Marks) {
  match (@role_of_mark(scope, decorator), decorator.form) {
    (some(:harmless_marks), _) => {}
    (some(:skip_marks), _) => @skip(decorator.span)
    (some(:skip_if_marks), :call(_, [first, ..]))
        if first.value.form is not :constant(:text(_)) => {
      if @holds(scope, first.value) { @skip(decorator.span) }
    }
    (some(:skip_unless_marks), :call(_, [first, ..])) if first.label != "reason" => {
      if not @holds(scope, first.value) { @skip(decorator.span) }
    }
    (some(:may_fail_marks), _) => marks.may_fail = decorator.span
    (some(:patchers), :call(_, _)) if @instance is none =>
      @start_patch(scope, decorator, edit marks)
    (some(:patchers), :call(_, _)) => marks.patches.push((scope, decorator))
    else => fail unknown_mark(decorator)
  }
}

fn Runner.start_patch(edit self, scope: Int, decorator: Expr, edit marks: Marks) {
  :call(callee, arguments) = decorator.form else panic("a patch is a call")
  patcher = @patcher(@prepare_call(scope, decorator.span, callee, arguments))
  :patches(name, value, is_made) = patcher else panic("a patcher patches")
  @plant(name, value, decorator.span)
  if is_made { marks.stand_ins.push(value) }
}

fn Runner.skip(edit self, span: Span) {
  @decide_guards()
  @note(span, :skipped)
  fail @error(skip_error, is_deliberate: false)
}

// A file's hooks aren't followed, so whatever they could change is unknown by the time that a test
// runs.
fn Runner.give_away_hooks(edit self, span: Span) {
  hooks = @named_functions().filter(((name, _)) => @suite.config.matches(:hook_names, name))
  @give_away_functions(hooks.map(((_, hook)) => Shape.function(hook)), span)
}
