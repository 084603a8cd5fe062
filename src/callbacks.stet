// Decorated functions that outside code may call: fixtures, and callbacks such as one under
// @on_error. They aren't followed, so what they can change is found by the names in them.
part of runner

// The maps are by scope.
type Callbacks {
  waiting: List<Closure> = [],  // Those whose files are still being loaded.
  watched: Map<Int, Set<Text>> = Map(),
  reassigned: Map<Int, Map<Text, Reassigned>> = Map(),
}

// What a variable holds, if such a function assigns it. Unless it's a fixture, that may do so again
// once outside code has run more than `since` times.
type Reassigned { value: Value, since: Int? }

// One at a top level waits until its file is loaded, and so has all of its variables.
fn Runner.register(edit self, callback: Closure, span: Span) {
  if @scopes[callback.scope].parent is none { return @callbacks.waiting.push(callback) }
  names = @suite.function(callback.function).outer_names()
  @callbacks.watched.get_or_insert(callback.scope, Set()).add_all(names)
  @give_away_code([(:function(callback), :registered)], span)
}

fn Runner.give_away_callbacks(edit self, first: Int, span: Span) {
  waiting = @callbacks.waiting.split_off(first)
    .map(callback => (Shape.function(callback), Access.registered))
  @give_away_code(waiting, span)
}

// A callback also sees what its variables are given after it's defined.
fn Runner.show_to_callbacks(edit self, scope: Int, name: Str, value: Value, span: Span) {
  if @callbacks.watched.get(scope)?.has(name) != true or @heap.is_outside_object(value) { return }
  @give_away_unseen([value], span)
}

// Outside code may call a function, and so decides what that assigns under `global` or `nonlocal`.
fn Runner.note_reassigned(edit self, closure: Closure) {
  id = closure.function
  function = @suite.function(id)
  if function.globals_set.is_empty() and function.nonlocals_set.is_empty() { return }
  var enclosing = List<Int>(), outermost = closure.scope
  while @scopes[outermost].parent is some(parent) {
    enclosing.push(replace(edit outermost, parent))
  }

  // A function inside a fixture may be called at any time.
  has_inner = @suite.scripts[id.file].functions.get(id.index + 1)?.home is some(:in_function(_))
  is_once = function.fixture?.is_declared == true and not has_inner
  for name in function.globals_set { @reassign(outermost, name, is_once) }
  for name in function.nonlocals_set {
    scope = enclosing.first_where(at => @scopes[at].variables.has(name)) else enclosing.first()
    @reassign(scope else continue, name, is_once: false)
  }
}

fn Runner.reassign(edit self, scope: Int, name: Str, is_once: Bool) {
  value = @heap.unknown()
  edit names = @callbacks.reassigned.get_or_insert(scope, Map())
  is_over = is_once and names.get(name)?.since is none
  names[name] = Reassigned { value, since: if is_over { none } else { @heap.outside_runs } }
}

// Returns none if the variable holds what the suite last gave it.
fn Runner.reassigned_value(edit self, scope: Int, name: Str) -> Value? {
  if not @heap.stage.is_after_fixtures { return none }
  edit known = (try @callbacks.reassigned.get(scope)).get(name) else return none
  if known.since is some(runs) and runs != @heap.outside_runs {
    known = Reassigned { value: @heap.unknown(), since: @heap.outside_runs }
  }

  known.value
}

// The suite itself gives a variable a value.
fn Runner.overrule(edit self, scope: Int, name: Str, value: Value) {
  edit known = (@callbacks.reassigned.get(scope) else return).get(name) else return
  known = Reassigned { value, since: known.since.map(_ => @heap.outside_runs) }
}

// The last run of outside code is taken to have called no callback.
fn Callbacks.keep_through_a_run(edit self) {
  for _, edit names in @reassigned {
    for _, edit known in names { known.since = known.since.map(runs => runs + 1) }
  }
}
