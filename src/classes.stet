// Defining a class, and finding what it has or inherits.
part of runner

// `object` and `ABC` are left out, since they give a class nothing.
pub type Ancestor = own(Int) | outside(name: Text, is_test_base: Bool)

// What a `class` statement made. It's known by its position in the runner's list.
pub type Class {
  pub readonly id: ClassId,
  pub readonly order: List<Ancestor>,  // Where an attribute is looked for, beginning with itself.
  pub readonly problem: Problem?,  // Its own, or that of an ancestor.
  pub readonly unread_bases: List<Span>,  // Those that may be the suite's own, but aren't known.
  members: Map<Text, Binding> = Map(),
  other_names: Set<Text> = Set(),  // The members that aren't tests, of which there are far fewer.
  markings: List<Marking>,
}

// Returns the suite's own classes in its order.
pub fn Class.lineage(self) -> List<Int> {
  @order.filter_map(ancestor => if ancestor is :own(at) { at } else { none })
}

fn Class.last_own(self) -> Int { @lineage().last() else panic("a class is in its own order") }

pub fn Class.has_test_base(self) -> Bool { @order.any(ancestor => ancestor is :outside(_, true)) }

pub fn Class.has_unknown_base(self) -> Bool {
  @order.any(ancestor => ancestor is :outside(_, false))
}

fn class_value(class: Int) -> Value { Value { shape: :subject(:class(class)) } }

fn Runner.define_class(edit self, scope: Int, id: ClassId) {
  written = @suite.class(id)
  bases = written.bases else {
    unread = written.problem else panic("a class without bases has a problem")
    return @bind(scope, written.name, :unreadable(unread), written.span)
  }

  var problem = written.problem, lines = List<List<Ancestor>>(), unread_bases = List<Span>()
  for base in bases {
    trouble = @trouble_in(inner => {
      line = inner.order_of_base(scope, base)
      if line.first() is some(:own(at)) { problem = problem else inner.classes[at].problem }
      if line is [:outside(name, _)] and name.starts_with("?") { unread_bases.push(base.span) }
      if not line.is_empty() { lines.push(line) }
    })

    if trouble is not none { unread_bases.push(base.span) }
    problem = problem else trouble
  }

  for decorator in written.decorators {
    problem = problem else @trouble_in(inner => inner.need_known_mark(scope, decorator))
  }

  @heap.work += lines.sum(line => line.size) * lines.size
  ancestors = merged(lines) else {
    problem = problem
      else Problem { span: written.span, message: "its bases are in no valid order" }
    Set.of(lines.flat_map(line => line)).keys()
  }

  markings = @read_marking(scope, written.decorators.reversed(), written.decorator_mentions)
  at = @classes.size
  class = Class { id, order: [Ancestor.own(at)] + ancestors, problem, unread_bases, markings }
  @classes.edit_value(classes => classes.push(Frozen.of(class)))
  @fill_class(at, @home_of(scope))
  @bind(scope, written.name, :value(class_value(at)), written.span)
}

fn Runner.edit_class(edit self, at: Int, apply: fn(edit Class)) {
  @classes.edit_value(classes => classes[at].edit_value(class => apply(edit class)))
}

// What's defined in a class's body doesn't see that class's variables.
fn Runner.home_of(self, scope: Int) -> Int {
  if @scopes[scope].class is none { return scope }
  @scopes[scope].parent else panic("a class's body is inside something")
}

// These change what every use of a class or of its instances does.
const reshapers: List<Text> = [
  "__new__", "__init_subclass__", "__getattr__", "__getattribute__", "__setattr__",
]

// Runs a class's body.
fn Runner.fill_class(edit self, at: Int, home: Int) {
  written = @suite.class(@classes[at].id)
  scope = @scopes.size
  @scopes.push(Frozen.of(Scope { parent: home, class: at }))
  for member in written.body {
    if @trouble_in(inner => inner.execute_member(scope, member.statement)) is some(problem) {
      @give_up_on(scope, member, problem)
    }
  }

  members = copy @scopes[scope].variables
  reshaping = reshapers.first_where(name => members.has(name)).map(name => Problem {
    span: written.span,
    message: "a class that has `{name}` isn't followed",
  })

  var markings = List<Marking>()
  trouble = @trouble_in(inner => {
    marks = inner.take_assigned_marks(scope, written.span)
    if marks.is_empty() { return }
    names = Set.of(written.body.flat_map(member => member.mentions.keys()))
    markings = inner.read_marking(scope, marks, names)
  })

  other_names = Set.of(members.filter_map((name, binding) => {
    is_test = binding.function() is not none and @suite.config.matches(:test_names, name)
    if is_test { none } else { copy name }
  }))

  @edit_class(at, class => {
    class.members = copy members
    class.other_names = copy other_names
    class.markings.extend(markings)
    class.problem = class.problem else reshaping else trouble
  })

  // Every path starts from a copy of the scopes, so none is kept that nothing refers to.
  if scope == @scopes.size - 1 { _ = @scopes.pop() }
}

// In `test_a = skip("why")(test_a)`, the `skip` is a decorator, and doesn't skip the whole file.
fn Runner.execute_member(edit self, scope: Int, statement: Statement) {
  _ = @execute(scope, statement) catch Raised(raised) {
    if raised.name != skip_error or statement.action is not :assign(_, _) { fail raised }
    fail Problem { span: statement.span, message: "the checker can't tell what's skipped here" }
  }
}

// The statement may have gone on to change any collection that it names.
fn Runner.give_up_on(edit self, scope: Int, member: Member, problem: Problem) {
  for name in member.mentions {
    if copy @find(scope, name) is some(:value(value)) and @heap.is_own_collection(value) {
      _ = @heap.share([value])
    }
  }

  for name in member.binds {
    @bind(scope, name, :unreadable(problem), member.statement.span)
  }
}

fn Runner.need_known_mark(edit self, scope: Int, decorator: Expr) {
  named = decorator.without_call()
  if @role_of(@resolve(scope, named), named, mark_roles) is none { fail unknown_mark(decorator) }
}

// Evaluates a base or a mark. An outside one leaves nothing new on the heap for each path to copy.
fn Runner.resolve(edit self, scope: Int, expr: Expr) -> Value {
  binding: Binding? = match expr.form {
    :name(name) => @find(scope, name)
    :attribute(inner, name) => {
      owner = @resolve(scope, inner)
      if @heap.name_of(owner) is some(outer) { return @heap.outside_name("{outer}.{name}") }
      match owner.shape {
        :module(stem) => @member(stem, name)
        :subject(:class(class)) => @inherited(class, name)
        else => none
      }
    }
    :index(inner, _) => {
      generic = @resolve(scope, inner)
      if generic.shape is :subject(_) or @heap.name_of(generic) is not none { return generic }
      none
    }
    else => none
  }

  (binding else return @evaluate(scope, expr)).needed()
}

fn Runner.order_of_base(edit self, scope: Int, base: Expr) -> List<Ancestor> {
  value = @resolve(scope, base)
  if value.shape is :subject(:class(at)) { return @classes[at].order }
  name = @heap.name_of(value)
    else fail Problem { span: base.span, message: "the checker can't tell which class this is" }
  if last_part(name) is "object" | "ABC" { return [] }
  spellings: List<Text> = [name, last_part(name), base.dotted_name() else name]
  [:outside(name, spellings.any(spelling => @suite.config.matches(:test_bases, spelling)))]
}

// Merges the orders of a class's bases as Python does, so that each class comes before its own
// bases, and those come as they're written. Returns none if that can't be done.
fn merged(orders: [List<Ancestor>]) -> List<Ancestor>? {
  lines = orders + [orders.map(order => order[0])]
  var heads = List.filled(lines.size, 0), waiting = Map<Ancestor, Int>(), found = List<Ancestor>()
  for line in lines {
    for ancestor in line.last_items(max(line.size - 1, 0)) { waiting.increment(ancestor) }
  }

  loop {
    var candidates = List<Ancestor>()
    for at, line in lines { candidates.push(line.get(heads[at]) else continue) }
    if candidates.is_empty() { return found }
    next: Ancestor = try candidates.first_where(ancestor => (waiting.get(ancestor) else 0) == 0)
    for at, line in lines {
      if line.get(heads[at]) != next { continue }
      heads[at] += 1
      waiting[line.get(heads[at]) else continue] -= 1
    }

    found.push(next)
  }
}

// Returns what a class has under a name, or none if that comes from outside. `super()` only looks
// `after` one of its ancestors.
fn Runner.inherited(self, class: Int, name: Str, after: Int? = none) -> Binding? {
  order = @classes[class].order
  if name.starts_with("__") and not name.ends_with("__") and @definitions(class, name).size > 1 {
    span = @suite.class(@classes[class].id).span
    return :unreadable(Problem {
      span,
      message: "the checker can't tell which class's `{name}` is meant",
    })
  }

  start = if after is some(heir) { (try order.find(:own(heir))) + 1 } else { 0 }
  case = order.find_last_where(ancestor => ancestor is :outside(_, true)) else order.size
  end = if start <= case < order.size - 1 and @is_case_method(name) { case } else { order.size }
  for ancestor in order[start..end] {
    :own(at) = ancestor else continue
    if @class_changes.get((at, "{name}")) is some(changed) { return :value(try changed) }
    if @classes[at].members.get(name) is some(binding) { return binding }
  }

  none
}

// Returns all that a class and its ancestors have under a name, beginning with the nearest.
fn Runner.definitions(self, class: Int, name: Str) -> List<Binding> {
  @classes[class].lineage().filter_map(at => @classes[at].members.get(name))
}

pub fn Runner.has_member(self, class: Int, name: Str) -> Bool {
  @inherited(class, name) is not none
}

fn Binding.function(self) -> Closure? {
  if self is :value(Value { shape: :function(closure), .. }) { closure } else { none }
}

fn Class.own_methods(self) -> List<Closure> {
  @members.filter_map((_, binding) => binding.function())
}

// Returns the classes that the runner may look at, each with the name that it sees.
pub fn Runner.candidate_classes(self) -> List<(Text, Int)> {
  var found = List<(Text, Int)>()
  for name, binding in @scopes[0].variables {
    if binding is :value(Value { shape: :subject(:class(at)), .. }) { found.push((name, at)) }
  }

  for at, class in @classes.value {
    written = @suite.class(class.id)
    if written.is_nested { found.push((written.name, at)) }
  }

  found
}

// Returns what a class has or inherits under a test's name.
fn Runner.test_members(self, class: Int) -> Map<Text, Binding> {
  var found = Map<Text, Binding>()
  for at in @classes[class].lineage() {
    for name, binding in @classes[at].members {
      if not found.has(name) and @suite.config.matches(:test_names, name) { found[name] = binding }
    }
  }

  found
}

pub fn Runner.tests_of(self, class: Int) -> List<Closure> {
  @test_members(class).filter_map((_, binding) => binding.function())
}

// Where it isn't known what a class has under a test's name, that may be any method of this name.
pub fn Runner.unfollowed_tests_of(self, class: Int) -> List<(FunctionId, Problem)> {
  unknown = @test_members(class).filter((_, binding) => {
    binding is :unreadable(_) | :value(Value { shape: :object(_), .. })
  })

  if unknown.is_empty() { return [] }
  methods = @classes[class].lineage().flat_map(at => @suite.methods_in(@classes[at].id))
  methods.filter_map(method => match try unknown.get(@suite.function(method).name) {
    :unreadable(problem) => (method, problem)
    :value(_) if @fates.used.has(method) and not @fates.overwritten.has(method) => (
      method,
      Problem {
        span: @suite.class(@classes[class].id).span,
        message: "this class overrides the test by something that may still call it",
      },
    )
    :value(_) => none
  })
}

// Returns the methods of the test's class that code with these names in it may lead to.
fn Runner.methods_reached(self, names: Set<Text>) -> List<FunctionId> {
  class = @instance?.class else return []
  var waiting = names.keys(), seen = Set<Text>(), found = List<FunctionId>()
  while waiting.pop() is some(mention) {
    name = mention.strip_prefix(".") else continue
    if not seen.add(name) { continue }
    for binding in @definitions(class, name) {
      method = (binding.function() else continue).function
      found.push(method)
      waiting.append(@suite.function(method).mentions.keys())
    }
  }

  found
}

// A base class may call a helper that only its heir has, in a file that the base can't see.
pub fn Runner.seems_to_assert(self, file: Int, names: Set<Text>) -> Bool {
  @suite.seems_to_assert(file, names) or @methods_reached(names).any(method => {
    @suite.seems_to_assert(method.file, @suite.function(method).mentions)
  })
}

// Returns `value`, unless it's a class that may do more than its body says, as an enum does.
fn Runner.admitted(self, take value: Value) -> Value {
  :subject(:class(at)) = value.shape else return value
  class = @classes[at]
  if @is_test_class(at) { return value }
  if class.problem is some(problem) { fail problem }
  written = @suite.class(class.id)
  holds_tests = class.has_test_base() or @is_marked_for_tests(at, written.name)
  if holds_tests or not class.has_unknown_base() { return value }
  fail Problem {
    span: written.span,
    message: "`{written.name}` has an outside base and isn't a test class, so it isn't followed",
  }
}

fn own_instance(span: Span) -> Problem {
  Problem { span, message: "instances of the suite's own classes aren't followed" }
}
