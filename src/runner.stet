// Follows one path through a test, without running any of it. Code outside the suite gives unknown
// values, and wherever one of those decides the way, a plan says which way to go.
part evaluation
part execution
part loops
part calls
part giving_away
part headers
part answers
part assertions
part repeats
part errors
part presets
part reach
part imports
part test_runs
part top_level
part switches
part classes
part subjects
part overrides
part hooks
part class_fixtures
part exposure
part always_skips
part shared_skips
part callbacks

import ./config { Key }
import ./expressions { Argument, Constant, Expr, Joiner, Relation }
import ./known_hooks
import ./lexer { Problem, Span }
import ./modules
import ./names { last_part }
import ./paths { Ending, Fork, ForkKind, Path, Plan, Repeat, Site }
import ./placements { Placements }
import ./scripts { Code, Member, switch_name }
import ./statements { Arm, Attempt, Import, Loop, Statement }
import ./steps { Event, Step }
import ./suites { ClassId, FunctionId, Suite }
import ./values { Attachment, Closure, Heap, Items, Shape, Slot, StandIn, Subject, Value }

// `class` is the one whose body this is.
type Scope { variables: Map<Text, Binding> = Map(), parent: Int?, class: Int? = none }
type Binding = value(Value) | unreadable(Problem)

fn Binding.needed(self) -> Value {
  match self {
    :value(value) => value
    :unreadable(problem) => fail problem
  }
}

fn Binding.known(self) -> Value? {
  if self is :value(value) { value } else { none }
}

// Ends a path at once.
type Halt { ending: Ending }

// The recursion limits only protect the stack. No test that a person wrote comes near them.
const max_recursion = 400

// How often a loop or a recursion is followed around, where unknown values decide when it ends.
const max_open_rounds = 2

// A loop that's held to one way this often is taken to go on forever.
const max_pinned_forks = 1000

// The same, where a helper's answer holds it. That takes a path for each round, so it's lower.
const max_chosen_rounds = 100

// The state of one path. Each path starts from a copy of the state in which a file was loaded.
pub type Runner {
  suite: read Suite,
  file: Int,  // The one that the tests are collected from.
  max_work: Int,

  // The values, and the variables and classes that hold them.
  heap: Heap = Heap.new(),
  scopes: List<Frozen<Scope>> = [],
  file_scopes: Map<Int, Int> = Map(),
  headers: Frozen<List<Header>> = Frozen.of(List<Header>()),
  pub readonly classes: Frozen<List<Frozen<Class>>> = Frozen.of(List<Frozen<Class>>()),
  class_changes: Map<(Int, Text), Value?> = Map(),  // None is for what now comes from outside.
  instance: Instance? = none,

  // What some values from outside stand for, and what outside code may call.
  placements: Placements = Placements(),
  caught: Map<Shape, Raised> = Map(),
  managers: Map<Shape, Manager> = Map(),
  uncalled: Map<Shape, (Value, Text)> = Map(),  // The two parts of each `m.assert_called`.
  callbacks: Callbacks = Callbacks {},

  // What has begun, and hasn't ended yet.
  frames: List<Frame> = [],
  guards: List<Guard> = [],
  shields: List<Shield> = [],
  handling: Raised? = none,  // What a bare `raise` raises again.

  // The way to go, and the way so far. The path's ending is only set once it has ended.
  plan: Plan = Plan {},
  path: Path<Step> = Path { forks: [], steps: [], ending: :passed },
  pinned_forks: Int = 0,
  choices: Set<Int> = Set(),  // The forks by which helpers have chosen their answers.

  // A loop has gone over the test's own data without knowing its length, so counts may be wrong.
  has_guessed_a_length: Bool = false,

  // What loading the file showed.
  top_level: TopLevel = TopLevel {},
  pub readonly fates: Fates = Fates {},
}

// What became of functions and classes as a file was loaded.
pub type Fates {
  pub readonly overwritten: Frozen<Map<FunctionId, Span>> = Frozen.of(Map<FunctionId, Span>()),
  pub readonly used: Frozen<Set<FunctionId>> = Frozen.of(Set<FunctionId>()),
  pub readonly overwritten_classes: Frozen<Map<Int, Span>> = Frozen.of(Map<Int, Span>()),
  pub readonly given_classes: Frozen<Map<Int, Span>> = Frozen.of(Map<Int, Span>()),
  turned_off: Frozen<Map<Shape, Span>> = Frozen.of(Map<Shape, Span>()),
}

fn Runner.is_on_a_path(self) -> Bool { @heap.stage.is_on_a_path }

fn Runner.is_in_hook(self) -> Bool { @heap.stage == :in_hook }

pub data FileSkipped { span: Span }
pub data FileTurnedOff { span: Span }

// Runs a file's top level, whose variables are then in the first scope. Fails with a Problem if
// that can't be followed, or with FileSkipped or FileTurnedOff. `shared_skips` come first.
pub fn load(suite: Suite, file: Int, shared_skips: [SharedSkip], max_work: Int) -> Runner {
  var runner = Runner { suite, file, max_work }
  start = start_of(file)
  ending = runner.ending_of(start, inner => {
    for shared in shared_skips { inner.obey_shared_skip(shared) }
    _ = inner.load_file(file)
    if inner.place_turned_off(none) is not none { return }
    inner.top_level.file_marks = Frozen.of(inner.take_assigned_marks(0, start))
    inner.fates.turned_off = Frozen.of(inner.find_turned_off())
    inner.give_away_hooks(start)

    // Outside code runs between the top level and a test. It may call or await a stand-in, but what
    // the top level planted or assigned last is still there as the test begins.
    inner.give_away_within_reach(start)
    inner.placements.keep_through_a_run()
    inner.callbacks.keep_through_a_run()

    inner.heap.stage = :registering
    inner.give_away_callbacks(0, start)
    inner.heap.stage = :loaded
  })

  match ending {
    :passed => if runner.place_turned_off(none) is some(span) { fail FileTurnedOff { span } }
    :skipped => fail FileSkipped { span: steps.place_of_skip(runner.path.steps) }
    :lost(problem) => fail problem
    else => fail failure_to_load(start)
  }

  runner.path.steps.clear()
  runner
}

fn start_of(file: Int) -> Span { Span { file, line: 1, start: 0, end: 0 } }

fn failure_to_load(span: Span) -> Problem {
  Problem { span, message: "the file fails as it's loaded" }
}

// Returns the functions that the loaded file has names for.
pub fn Runner.named_functions(self) -> List<(Text, Closure)> {
  @scopes[0].variables.filter_map((name, binding) => {
    :value(Value { shape: :function(closure), .. }) = binding else return none
    (name, closure)
  })
}

// Returns the loaded file's names whose values couldn't be followed.
pub fn Runner.unreadable_names(self) -> List<(Text, Problem)> {
  @scopes[0].variables.filter_map((name, binding) => {
    :unreadable(problem) = binding else return none
    (name, problem)
  })
}

// Returns its names for what a call gave, or for anything else that's neither imported nor code.
pub fn Runner.names_of_unknown_values(self) -> List<Text> {
  @scopes[0].variables.filter_map((name, binding) => {
    :value(value) = binding else return none
    is_unknown = value.shape is :object(_) and (@heap.name_of(value) else "?").starts_with("?")
    if is_unknown { name } else { none }
  })
}

// Follows a test along one path, and takes the work that this needed out of `budget`.
pub fn Runner.follow(
  self,
  test: Closure,
  unfollowed_parameters: Map<Text, Problem>,
  plan: Plan,
  edit budget: Int,
) -> Path<Step> {
  @path_through(test, plan, edit budget, inner => inner.run_test(test, unfollowed_parameters))
}

fn Runner.path_through(
  self,
  function: Closure,
  plan: Plan,
  edit budget: Int,
  run: fn(edit Runner) fails Raised | Halt | Problem | TooDeep | ShortCircuit,
) -> Path<Step> {
  var runner = Runner { ..self, plan, max_work: budget }
  runner.heap.work = runner.heap.size() / 16 + plan.ways.size
  ending = runner.ending_of(@suite.function(function.function).span, run)
  budget -= runner.heap.work
  runner.path.ending = ending
  runner.path
}

fn Runner.ending_of(
  edit self,
  span: Span,
  run: fn(edit Runner) fails Raised | Halt | Problem | TooDeep | ShortCircuit,
) -> Ending {
  run(edit self) catch failure {
    return match failure {
      Raised(raised) if raised.name == skip_error => :skipped
      Raised(raised) if raised.is_before_pin => :doomed
      Raised(raised) => if raised.is_deliberate { :failed } else { :crashed }
      Halt(halt) => halt.ending
      ShortCircuit(_) => panic("the `and` or `or` that set a guard catches its ShortCircuit")
      Problem(problem) => :lost(problem)
      TooDeep(_) => :lost(Problem { span, message: "it's nested too deeply" })
    }
  }

  :passed
}

// Returns what kept `run` from being followed, if anything did. The path goes on either way.
fn Runner.trouble_in(
  edit self,
  run: fn(edit Runner) fails Raised | Halt | Problem | TooDeep | ShortCircuit,
) -> Problem? {
  (frames, guards, shields) = (@frames.size, @guards.size, @shields.size)
  run(edit self) catch Problem(problem) {
    @frames.truncate(frames)
    @guards.truncate(guards)
    @shields.truncate(shields)
    return problem
  }

  none
}

fn readable_code(suite: Suite, function: FunctionId) -> read Code {
  match suite.function(function).code {
    :readable(code) => code
    :unreadable(problem) => fail problem
  }
}

fn Runner.new_scope(edit self, parent: Int?) -> Int {
  @scopes.push(Frozen.of(Scope { parent }))
  @scopes.size - 1
}

fn Runner.bind(edit self, scope: Int, name: Str, take binding: Binding, span: Span) {
  if not @is_on_a_path() {
    @note_overwritten(copy @scopes[scope].variables.get(name), name, span)
  }

  if name == switch_name {
    if scope == 0 { @set_switch(none, binding, span) }
    if @scopes[scope].class is some(class) { @set_switch(class_value(class).shape, binding, span) }
  }

  if binding is :value(value) { @overrule(scope, name, value) }
  @scopes[scope].edit_value(inner => inner.variables[name] = binding)
}

fn Runner.note_overwritten(edit self, earlier: Binding?, name: Str, span: Span) {
  some(:value(value)) = earlier else return
  if value.shape is :function(closure) and @suite.function(closure.function).name == name {
    @fates.overwritten.edit_value(spans => spans[closure.function] = span)
  }

  if value.shape is :subject(:class(at)) and @suite.class(@classes[at].id).name == name {
    @fates.overwritten_classes.edit_value(spans => if span.file == @file { spans[at] = span })
  }
}

fn Runner.note_use(edit self, value: Value) {
  if not @is_on_a_path() and value.shape is :function(closure) {
    @fates.used.edit_value(used => _ = used.add(closure.function))
  }
}

fn Runner.find(self, scope: Int, name: Str) -> Binding? {
  if @scopes[scope].variables.get(name) is some(binding) { return binding }
  @find(try @scopes[scope].parent, name)
}

// The same, for code that reads the variable now.
fn Runner.variable(edit self, scope: Int, name: Str) -> Binding? {
  binding: Binding =
    @scopes[scope].variables.get(name) else return @variable(try @scopes[scope].parent, name)
  if @reassigned_value(scope, name) is some(value) { return :value(value) }
  if @scopes[scope].parent is none and binding is :value(value) {
    return :value(@as_setup_finds(name, value))
  }

  binding
}

// Only a callee is looked for in a class. And where a package has a variable and a file of one
// name, a callee is looked for in the file.
type Sought = variable | callee

// Looks up a name such as a.b, without loading any file.
fn Runner.binding_named(self, scope: Int, dotted: Str, sought: Sought) -> Binding? {
  (owner, some(name)) = dotted.cut_last('.') else return @find(scope, dotted)
  :value(value) = try @binding_named(scope, owner, sought) else return none
  if sought == :callee and value.shape is :subject(:class(class)) { return @inherited(class, name) }
  :module(stem) = value.shape else return none
  inner = modules.inside(stem, name)
  file = Binding.value(Value { shape: :module(inner) })
  match sought {
    :variable => @loaded_variable(stem, name) else file
    :callee => if @suite.modules.has(inner) { file } else { @loaded_variable(stem, name) }
  }
}

fn Runner.loaded_variable(self, stem: Str, name: Str) -> Binding? {
  @find(try @file_scopes.get(try @suite.modules.file_of(stem)), name)
}

fn Runner.note(edit self, span: Span, take event: Event) {
  @path.steps.push(Step {
    span,
    origin: @frames.first()?.span else span,
    event,
    is_in_hook: @is_in_hook(),
  })
}

fn Runner.spend(edit self, span: Span) {
  @heap.work += 1
  if @heap.work > @max_work {
    fail Problem { span, message: "there's more to follow than --max-steps allows" }
  }
}

fn Runner.site(self, span: Span) -> Site { @frames.map(frame => frame.span) + [span] }

fn Runner.fork(edit self, kind: ForkKind, span: Span) -> Bool { @fork_at(kind, @site(span), span) }

// Returns the way that the plan takes at a fork.
fn Runner.fork_at(edit self, kind: ForkKind, take site: Site, span: Span) -> Bool {
  if @pinned_way(kind, site) is some(pinned) {
    @pinned_forks += 1
    if @pinned_forks > max_pinned_forks { fail Halt { ending: :endless } }
    return pinned
  }

  if not @is_on_a_path() {
    fail Problem { span, message: "the file's top level depends on something unknown" }
  }

  way = @plan.ways.get(@path.forks.size) == true
  @path.forks.push(Fork { site, kind, way })
  way
}

// Returns whether a condition is true on this path.
fn Runner.decide(edit self, condition: Value, span: Span) -> Bool {
  @decide_guards()
  match @heap.truth(condition) {
    :known(is_true, basis) => {
      @note(
        span,
        if @has_guessed_a_length and basis == :plain { :guessed } else { :found(is_true, basis) },
      )
      @heap.confirm(condition)
      @repeat(:outside, is_true == @shields.is_empty(), @heap.causes(condition), span)
      is_true
    }
    :open(_) => {
      is_outside = not (@heap.may_be_given(condition, true) or @heap.may_be_given(condition, false))

      // Inside a `try`, true comes first, so that a finding shows `if bad: fail()` being swallowed.
      at = @path.forks.size
      way = @fork(if is_outside { :outside } else { :incidental }, span) == @shields.is_empty()
      @heap.settle(condition, way, cause: if is_outside { at } else { none })
      @note(span, if is_outside { :chose(way) } else { :guessed })
      way
    }
  }
}
