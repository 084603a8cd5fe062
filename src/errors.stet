// Raising and catching errors, which is how a failure gets swallowed.
part of runner

const assertion_error = "AssertionError"

// An error on its way up through the test. One from outside code has no name until it's caught.
type Raised { name: Text?, is_deliberate: Bool, is_before_pin: Bool, ruled_out: List<Text> = [] }

fn Runner.error(self, take name: Text?, is_deliberate: Bool) -> Raised {
  Raised { name, is_deliberate, is_before_pin: @plan.pin is not none and @pinned_forks == 0 }
}

// Returns an error of the language's own. On the right of `and` or `or`, it may not be reached.
fn Runner.crash(edit self, name: Str) -> Raised {
  @decide_guards()
  @error(name, is_deliberate: false)
}

// A block that's running, and whose errors may be caught. Outside code that raises in it forks at
// `site`. Anywhere else, such an error just ends the test, so it needs no path of its own.
type Shield {
  site: Site,
  kind: ForkKind,
  has_just_forked: Bool = false,  // It has done so since the last statement began.
}

type Completion = finished(Flow) | raised(Raised)

// What `raises(…)`, `suppress(…)`, `patch(…)` and `subTest(…)` have a `with` do.
type Manager =
  | expects(types: Value)
  | ignores(types: Value)
  | patches(name: Text, Value, is_made: Bool)
  | changes_nothing

fn Runner.may_raise(edit self, span: Span) {
  shield: Shield = @shields.last() else return
  if not @is_on_a_path() {
    @top_level.unfollowed_errors += 1
    return
  }

  @shields[@shields.size - 1].has_just_forked = true
  if not @fork_at(shield.kind, shield.site, span) { return }
  @note(span, :raised_outside)
  fail @error(none, is_deliberate: false)
}

// Returns `result`, of an operation that may raise an error if outside code has a say in it.
fn Runner.risky(edit self, take result: Value, span: Span) -> Value {
  if not @shields.is_empty() and @heap.any_outside([result]) { @may_raise(span) }
  result
}

// These values are used in a way that runs their own code, as by `<`, `+=` or a loop. If an error
// could have come just before, its path stands for this one too.
fn Runner.may_raise_by(edit self, used: [Value], span: Span) {
  if @shields.last()?.has_just_forked == false
      and used.any(value => @heap.is_outside_object(value)) {
    @may_raise(span)
  }
}

fn Runner.shielded(
  edit self,
  span: Span,
  kind: ForkKind,
  body: fn(edit Runner) -> Flow fails Raised | Halt | Problem | TooDeep | ShortCircuit,
) -> Completion {
  @decide_guards()
  depth = @frames.size
  @shields.push(Shield { site: @site(span), kind })
  completion = Completion.finished(body(edit self)) catch Raised(raised) {
    Completion.raised(raised)
  }

  _ = @shields.pop()
  @frames.truncate(depth)
  @guards.clear()
  completion
}

fn Runner.attempt(edit self, scope: Int, span: Span, attempt: Attempt) -> Flow {
  if attempt.cleanup.is_empty() { return @attempt_and_handle(scope, span, attempt) }
  kind = @shields.last()?.kind else ForkKind.raising
  completion = @shielded(span, kind, inner => inner.attempt_and_handle(scope, span, attempt))
  cleanup_flow = @execute_block(scope, attempt.cleanup)
  match completion {
    :finished(flow) => if cleanup_flow == :onward { flow } else { cleanup_flow }
    :raised(raised) => {
      if cleanup_flow == :onward { fail raised }
      @note(span, :dropped)
      cleanup_flow
    }
  }
}

fn Runner.attempt_and_handle(edit self, scope: Int, span: Span, attempt: Attempt) -> Flow {
  if attempt.handlers.is_empty() { return @execute_block(scope, attempt.body) }

  // `try: f()` with `except: fail()` checks that f doesn't raise. Around other assertions, the same
  // handler only rewords a crash, and mustn't hide that those assertions check nothing.
  kind: ForkKind = if @seems_to_assert(span.file, attempt.mentions) { :raising } else { :outside }

  start = @start(scope)
  var raised = match @shielded(span, kind, inner => inner.execute_block(scope, attempt.body)) {
    :finished(ended) => {
      flow = if ended == :onward { @execute_block(scope, attempt.otherwise) } else { ended }
      if start is some(began) {
        @doubt(scope, began, attempt.handlers.map(handler => handler.body), span)
      }

      return flow
    }
    :raised(raised) => raised
  }

  for handler in attempt.handlers {
    types = if handler.types is some(expr) {
      @evaluate(scope, expr)
    } else {
      @heap.outside_name("BaseException")
    }

    if not @catches(types, edit raised, handler.span) { continue }
    @note(handler.span, :caught)
    error = @heap.always_true(@heap.unknown())
    @caught[error.shape] = raised
    if handler.name is some(name) { @bind(scope, name, :value(error), handler.span) }

    outer = replace(edit @handling, raised)
    flow = @execute_block(scope, handler.body) catch Raised(next) {
      @handling = outer
      fail next
    }

    @handling = outer
    return flow
  }

  fail raised
}

// Errors are matched by the last part of their name. No other kinship between them is known.
fn Runner.catches(edit self, types: Value, edit raised: Raised, span: Span) -> Bool {
  max_depth max_recursion

  @spend(span)
  for named in @heap.items(types) else [types] {
    if @heap.has_known_keys(named) {
      if @catches(named, edit raised, span) { return true }
      continue
    }

    full_name = @heap.name_of(named)
      else fail Problem { span, message: "this isn't the name of an error" }
    name = last_part(full_name)
    if raised.is_surely(name) { return true }
    if raised.ruled_out.has(name) or (raised.name is not none and not name.starts_with("?")) {
      continue
    }

    // Outside code may raise anything, but the suite's own error is one thing or another.
    if raised.is_deliberate { @note(span, :guessed) }
    if @fork(:incidental, span) {
      if raised.name is none and not name.starts_with("?") { raised.name = name }
      return true
    }

    raised.ruled_out.push(name)
  }

  false
}

// Returns whether a call is an `isinstance` that a caught error is sure to pass.
fn Runner.is_sure_of_error(edit self, name: Str, arguments: [Value]) -> Bool {
  [error, types] = arguments else return false
  raised: Raised = @caught.get(error.shape) else return false
  name == "isinstance" and (@heap.items(types) else [types]).any(named => {
    @heap.name_of(named) is some(full_name) and raised.is_surely(last_part(full_name))
  })
}

fn Raised.is_surely(self, kind: Str) -> Bool {
  kind is "BaseException" | "Exception" or @name == kind
}

fn Runner.raise(edit self, scope: Int, span: Span, error: Expr?) {
  @decide_guards()
  expr = error else {
    fail @handling else fail Problem { span, message: "there's no error to raise again" }
  }

  named = expr.without_call()
  value = @evaluate(scope, named)
  if value.shape is :subject(_) { fail own_instance(span) }
  if @role_of(value, named, [:skip_calls]) is not none { @skip(span) }
  if @caught.get(value.shape) is some(earlier) { fail earlier }
  full_name = @heap.name_of(value) else "?"
  name = last_part(full_name)
  if name == skip_error { @skip(span) }
  @note(span, if name == assertion_error { :broke } else { :raised })
  fail @error(if name.starts_with("?") { none } else { name }, is_deliberate: true)
}

fn Runner.call_manager(edit self, call: Call) -> Value {
  manager: Manager = match (call.role, call.positional) {
    (some(:patchers), _) => @patcher(call)
    (some(:suppressors), types) => :ignores(@heap.make(:sequence(:tuple, types)))
    (some(:sub_tests), _) => :changes_nothing
    (_, [types, ..]) if call.inner is some(direct) => {
      _ = @expect_error(types, call.span, inner => {
        _ = inner.call(direct.value)
        :onward
      })

      return @heap.unknown()
    }
    (_, [types, ..]) => :expects(types)
    else => fail Problem { span: call.span, message: "the assertion has too few arguments" }
  }

  handle = @heap.unknown()
  @managers[handle.shape] = manager
  handle
}

// Any manager that the settings don't name is taken to let errors through.
fn Runner.manage(edit self, scope: Int, source: Expr, target: Expr?, body: [Statement]) -> Flow {
  written = @evaluate(scope, source)
  handle = @placements.as_presumed(written)
  manager: Manager? = @managers.get(handle.shape)
  is_outside = manager is none and @heap.stand_in(handle) is none
  if is_outside { @enter_or_leave(handle, source.span) }
  if target is some(name) {
    entered = if manager is some(:patches(_, value, _)) { value } else { @enter(handle) }
    @assign(scope, name, entered)
  }

  match manager {
    none if is_outside => @manage_outside(scope, handle, source.span, body)
    none | some(:changes_nothing) => @execute_block(scope, body)
    some(:patches(name, value, _)) => @with_patch(scope, name, value, source.span, body)
    some(:expects(types)) =>
      @expect_error(types, source.span, inner => inner.execute_block(scope, body))
    some(:ignores(types)) => {
      start = @start(scope)
      flow = @ignore_errors(types, source.span, inner => inner.execute_block(scope, body))
      if start is some(began) { @doubt(scope, began, [[]], source.span) }
      flow
    }
  }
}

fn Runner.manage_outside(
  edit self,
  scope: Int,
  handle: Value,
  span: Span,
  body: [Statement],
) -> Flow {
  flow = @execute_block(scope, body) catch Raised(raised) {
    @run_without_call(span)
    fail raised
  }

  @enter_or_leave(handle, span)
  flow
}

fn Runner.enter_or_leave(edit self, manager: Value, span: Span) {
  @run_without_call(span)
  @may_raise_by([manager], span)
}

fn Runner.expect_error(
  edit self,
  types: Value,
  span: Span,
  body: fn(edit Runner) -> Flow fails Raised | Halt | Problem | TooDeep | ShortCircuit,
) -> Flow {
  forks_before = @path.forks.size + @pinned_forks
  match take @shielded(span, :raising, body) {
    :raised(error) => {
      var raised = copy error
      if not @catches(types, edit raised, span) { fail raised }
      is_from_outside = error.name is none and not error.is_deliberate
      if is_from_outside { @assert_true(@heap.unknown(), span) } else { @note(span, :expected) }
    }
    :finished(_) => {
      // The suite's own code, such as 1 / 0, may raise in ways that the checker doesn't know.
      if @path.forks.size + @pinned_forks == forks_before {
        fail Problem {
          span,
          message: "no code under test runs here, and the checker can't tell what else raises",
        }
      }

      @break_assertion(span)
    }
  }

  :onward
}

fn Runner.ignore_errors(
  edit self,
  types: Value,
  span: Span,
  body: fn(edit Runner) -> Flow fails Raised | Halt | Problem | TooDeep | ShortCircuit,
) -> Flow {
  var raised = match @shielded(span, :raising, body) {
    :finished(flow) => return flow
    :raised(raised) => raised
  }

  if not @catches(types, edit raised, span) { fail raised }
  @note(span, :caught)
  :onward
}
