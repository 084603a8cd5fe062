// Defining a class, and finding what it has or inherits.
part of runner

// `object` and `ABC` are left out, since they give a class nothing.
pub type Ancestor = own(Int) | outside(name: Text, is_test_base: Bool)

// What a `class` statement made. It's known by its position in the runner's list.
pub type Class {
  pub readonly id: ClassId,
  pub readonly order: List<Ancestor>,  // Where an attribute is looked for, beginning with itself.
  pub readonly problem: Problem?,      // Its own, or that of an ancestor.
  members: Map<Text, Binding> = Map(),
}

// Returns the suite's own classes in its order.
pub fn Class.lineage(self) -> List<Int> {
  @order.filter_map(ancestor => if ancestor is :own(at) { at } else { none })
}

pub fn Class.has_test_base(self) -> Bool { @order.any(ancestor => ancestor is :outside(_, true)) }

pub fn Class.has_unknown_base(self) -> Bool {
  @order.any(ancestor => ancestor is :outside(_, false))
}

fn class_value(class: Int) -> Value { Value { shape: :subject(:class(class)) } }

fn Runner.define_class(edit self, scope: Int, id: ClassId) {
  written = @suite.class(id)
  bases = written.bases else {
    unread = written.problem else panic("a class without bases has a problem")
    return @bind(scope, written.name, :unreadable(unread), written.span)
  }

  var problem = written.problem, lines = List<List<Ancestor>>()
  for base in bases {
    trouble = @trouble_in(inner => {
      line = inner.order_of_base(scope, base)
      if line.first() is some(:own(at)) { problem = problem else inner.classes[at].problem }
      if not line.is_empty() { lines.push(line) }
    })

    problem = problem else trouble
  }

  for decorator in written.decorators {
    problem = problem else @trouble_in(inner => inner.need_known_mark(scope, decorator))
  }

  @heap.work += lines.sum(line => line.size) * lines.size
  ancestors = merged(lines) else {
    problem = problem
      else Problem { span: written.span, message: "its bases are in no valid order" }
    Set.of(lines.flat_map(line => line)).keys()
  }

  at = @classes.size
  class = Class { id, order: [Ancestor.own(at)] + ancestors, problem }
  @classes.edit_value(classes => classes.push(Frozen.of(class)))
  @fill_class(at, @home_of(scope))
  @bind(scope, written.name, :value(class_value(at)), written.span)
}

fn Runner.edit_class(edit self, at: Int, apply: fn(edit Class)) {
  @classes.edit_value(classes => classes[at].edit_value(class => apply(edit class)))
}

// What's defined in a class's body doesn't see that class's variables.
fn Runner.home_of(self, scope: Int) -> Int {
  if @scopes[scope].class is none { return scope }
  @scopes[scope].parent else panic("a class's body is inside something")
}

// These change what every use of a class or of its instances does.
const reshapers: List<Text> = [
  "__new__", "__init_subclass__", "__getattr__", "__getattribute__", "__setattr__",
]

// Runs a class's body.
fn Runner.fill_class(edit self, at: Int, home: Int) {
  written = @suite.class(@classes[at].id)
  scope = @scopes.size
  @scopes.push(Frozen.of(Scope { parent: home, class: at }))
  for member in written.body {
    if @trouble_in(inner => _ = inner.execute(scope, member.statement)) is some(problem) {
      @give_up_on(scope, member, problem)
    }
  }

  members = copy @scopes[scope].variables
  reshaping = reshapers.first_where(name => members.has(name)).map(name => Problem {
    span: written.span,
    message: "a class that has `{name}` isn't followed",
  })

  @edit_class(at, class => {
    class.members = copy members
    class.problem = class.problem else reshaping
  })

  // Every path starts from a copy of the scopes, so none is kept that nothing refers to.
  if scope == @scopes.size - 1 { _ = @scopes.pop() }
}

// The statement may have gone on to change any collection that it names.
fn Runner.give_up_on(edit self, scope: Int, member: Member, problem: Problem) {
  for name in member.mentions {
    if copy @find(scope, name) is some(:value(value)) and @heap.is_own_collection(value) {
      _ = @heap.share([value])
    }
  }

  for name in member.binds {
    @bind(scope, name, :unreadable(problem), member.statement.span)
  }
}

fn Runner.need_known_mark(edit self, scope: Int, decorator: Expr) {
  named = if decorator.form is :call(callee, _) { callee } else { decorator }
  if @role_of(@resolve(scope, named), named, mark_roles) is none { fail unknown_mark(decorator) }
}

// Evaluates a base or a mark. An outside one leaves nothing new on the heap for each path to copy.
fn Runner.resolve(edit self, scope: Int, expr: Expr) -> Value {
  binding: Binding? = match expr.form {
    :name(name) => @find(scope, name)
    :attribute(inner, name) => {
      owner = @resolve(scope, inner)
      if @heap.name_of(owner) is some(outer) { return @heap.outside_name("{outer}.{name}") }
      match owner.shape {
        :module(stem) => @member(stem, name)
        :subject(:class(class)) => @inherited(class, name)
        else => none
      }
    }
    :index(inner, _) => {
      generic = @resolve(scope, inner)
      if generic.shape is :subject(_) or @heap.name_of(generic) is not none { return generic }
      none
    }
    else => none
  }

  (binding else return @evaluate(scope, expr)).needed()
}

fn Runner.order_of_base(edit self, scope: Int, base: Expr) -> List<Ancestor> {
  value = @resolve(scope, base)
  if value.shape is :subject(:class(at)) { return @classes[at].order }
  name = @heap.name_of(value)
    else fail Problem { span: base.span, message: "the checker can't tell which class this is" }
  if last_part(name) is "object" | "ABC" { return [] }
  spellings: List<Text> = [name, last_part(name), base.dotted_name() else name]
  [:outside(name, spellings.any(spelling => @suite.config.matches(:test_bases, spelling)))]
}

// Merges the orders of a class's bases as Python does, so that each class comes before its own
// bases, and those come as they're written. Returns none if that can't be done.
fn merged(orders: [List<Ancestor>]) -> List<Ancestor>? {
  lines = orders + [orders.map(order => order[0])]
  var heads = List.filled(lines.size, 0), waiting = Map<Ancestor, Int>(), found = List<Ancestor>()
  for line in lines {
    for ancestor in line.last_items(max(line.size - 1, 0)) { waiting.increment(ancestor) }
  }

  loop {
    var candidates = List<Ancestor>()
    for at, line in lines { candidates.push(line.get(heads[at]) else continue) }
    if candidates.is_empty() { return found }
    next: Ancestor = try candidates.first_where(ancestor => (waiting.get(ancestor) else 0) == 0)
    for at, line in lines {
      if line.get(heads[at]) != next { continue }
      heads[at] += 1
      waiting[line.get(heads[at]) else continue] -= 1
    }

    found.push(next)
  }
}

// Returns what a class has under a name, or none if that comes from outside.
fn Runner.inherited(self, class: Int, name: Str) -> Binding? {
  for ancestor in @classes[class].order {
    :own(at) = ancestor else continue
    if @class_changes.get((at, "{name}")) is some(changed) { return :value(changed) }
    if @classes[at].members.get(name) is some(binding) { return binding }
  }

  none
}

// Returns `value`, unless it's a class that may do more than its body says, as an enum does.
fn Runner.admitted(self, take value: Value) -> Value {
  :subject(:class(at)) = value.shape else return value
  class = @classes[at]
  if class.problem is some(problem) { fail problem }
  written = @suite.class(class.id)
  holds_tests = class.has_test_base() or @suite.config.matches(:test_classes, written.name)
  if holds_tests or not class.has_unknown_base() { return value }
  fail Problem {
    span: written.span,
    message: "`{written.name}` has an outside base and isn't a test class, so it isn't followed",
  }
}

fn own_instance(span: Span) -> Problem {
  Problem { span, message: "instances of the suite's own classes aren't followed" }
}
