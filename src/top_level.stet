// A file's top level is followed just one way, on which outside code raises no error. This is what
// the other ways leave in doubt, and what else the top level does to every test in the file.
part of runner

type TopLevel {
  assigned_marks: Map<Int, AssignedMarks> = Map(),  // By scope.
  file_marks: Frozen<List<Expr>> = Frozen.of(List<Expr>()),
  switches: Switches = Frozen.of(Map<Shape?, Switch>()),
  possible_skip: Span? = none,
  unfollowed_errors: Int = 0,        // How often outside code could have raised one that's caught.
  unfollowed_skip: Problem? = none,  // The first statement that a probe passed over, and may skip.
}

// The last assignment to a name in `file_marks`, and the version of the value that it gave.
type AssignedMarks { source: Expr, value: Value, version: Int? }

// The state in which a `try` or the like began, as a file was loaded.
type Start { scope: Frozen<Scope>, switches: Switches, unfollowed_errors: Int }

fn Runner.start(self, scope: Int) -> Start? {
  if @is_on_a_path() { return none }
  Start {
    scope: @scopes[scope],
    switches: @top_level.switches,
    unfollowed_errors: @top_level.unfollowed_errors,
  }
}

// A block has ended without an error. If outside code could have raised one, whatever that would
// have changed is unknown from now on.
fn Runner.doubt(edit self, scope: Int, start: Start, handlers: [List<Statement>], span: Span) {
  if @top_level.unfollowed_errors == start.unfollowed_errors { return }
  for handler in handlers {
    var other = copy self
    other.handling = @error(none, is_deliberate: false)
    ending = other.ending_of(span, inner => _ = inner.execute_block(scope, handler))
    @heap.work = other.heap.work + other.heap.size() / 16 + @scopes[scope].variables.size
    @top_level.possible_skip = other.top_level.possible_skip
    match ending {
      :lost(problem) => fail problem
      :skipped => @top_level.possible_skip = steps.place_of_skip(other.path.steps)

      // A fallback import is taken to give the same things.
      :passed if handler.is_empty() or not handler.all(statement => statement.is_import()) =>
        @doubt_differences(scope, start, edit other, span)
      else => {}
    }
  }
}

// `other` has gone on to run a handler.
fn Runner.doubt_differences(edit self, scope: Int, start: Start, edit other: Runner, span: Span) {
  if edit @frames.last() is some(frame) { frame.is_in_doubt = true }
  @doubt_switches(start.switches, edit other)
  for name, handled in other.scopes[scope].variables {
    if name == switch_name { continue }
    own: Binding? = @scopes[scope].variables.get(name)
    earlier: Binding? = start.scope.variables.get(name)
    is_in_class = @scopes[scope].class is not none
    if own is none and (is_in_class or handled is :value(Value { shape: :subject(_), .. })) {
      @bind(scope, name, :unreadable(depends_on_error(span)), span)
    } else if own != handled or (earlier is not none and earlier != own) {
      @doubt_name(scope, name, span)
    } else if handled is :value(value) and other.heap.version(value) != @heap.version(value) {
      @give_away([value], span)
    }
  }
}

fn depends_on_error(span: Span) -> Problem {
  Problem { span, message: "a name depends on whether outside code raises an error here" }
}

// A flag becomes a value from outside. A helper or a table can't be followed any more.
fn Runner.doubt_name(edit self, scope: Int, name: Str, span: Span) {
  problem = depends_on_error(span)
  if @suite.config.matches(:file_marks, name) {
    return @bind(scope, name, :unreadable(problem), span)
  }

  some(:value(value)) = copy @scopes[scope].variables.get(name) else return
  if value.shape is :constant(_) {
    @bind(scope, name, :value(@heap.unknown()), span)
  } else if @heap.is_own_collection(value) or not @heap.any_outside([value]) {
    @note_use(value)  // A test then counts as used, and isn't called never run.
    @bind(scope, name, :unreadable(problem), span)
  }
}

// Skips the test or doesn't, as outside code decides.
fn Runner.may_skip(edit self, span: Span) {
  if not @is_on_a_path() {
    @top_level.possible_skip = span
  } else if @fork(:incidental, span) {
    @skip(span)
  }
}

fn Runner.note_assignment(edit self, scope: Int, target: Expr, source: Expr, value: Value) {
  if scope != 0 and @scopes[scope].class is none { return }
  if target.form is :name(name) and @suite.config.matches(:file_marks, name) {
    @top_level.assigned_marks[scope] = AssignedMarks {
      source,
      value,
      version: @heap.version(value),
    }
  }
}

// Returns the decorators that the loaded file, or a class's body, has for all of its tests.
fn Runner.take_assigned_marks(edit self, scope: Int, span: Span) -> List<Expr> {
  assigned = @top_level.assigned_marks.swap_remove(scope)
  var found = List<Expr>()
  for name, binding in @scopes[scope].variables {
    if not @suite.config.matches(:file_marks, name) { continue }
    if binding is :unreadable(problem) { fail problem }
    unclear = Problem { span, message: "`{name}` isn't just assigned its marks, in this file" }
    marks = assigned else fail unclear
    if binding != :value(marks.value) or @heap.version(marks.value) != marks.version {
      fail unclear
    }

    found = if marks.source.form is :list(items) | :tuple(items) { items } else { [marks.source] }
  }

  found
}
