// The attributes and the methods of a class, and of the `self` that a test in one is given.
part of runner

// The test's `self`. Its attributes are followed as a function's variables are.
type Instance {
  class: Int,
  preparation: Frozen<Preparation>,
  attributes: Map<Text, Value> = Map(),
  is_given_away: Bool = false,
  watched: Map<Text, Bool> = Map(),  // What kept functions name, and whether they may set that.
  unseen: Set<Text> = Set(),  // What outside code can get at, and was stored since that last ran.
}

// Returns the state from which the tests of a class are followed.
pub fn Runner.for_class(self, class: Int) -> Runner {
  Runner { ..self, instance: Instance { class, preparation: Frozen.of(@find_preparation(class)) } }
}

fn Runner.class_of(self, subject: Subject) -> Int {
  match subject {
    :class(class) => class
    :instance => @instance?.class else panic("only a test in a class has a `self`")
  }
}

// Returns what a value's attributes are read from. For a `super()`, that's with the class that the
// search begins after.
fn subject_in(owner: Value) -> (Subject, Int?)? {
  match owner.shape {
    :subject(subject) => (subject, none)
    :parent(after, subject) => (subject, after)
    else => none
  }
}

// Returns none for an attribute that comes from outside, and for any other kind of owner.
fn Runner.own_attribute(edit self, owner: Value, name: Str) -> Value? {
  (subject, after) = try subject_in(owner)
  class = @class_of(subject)
  if owner.shape == :subject(:instance) {
    if @instance?.attributes.get(name) is some(value) { return value }
    if name == "__class__" { return class_value(class) }
  } else if name is "__name__" | "__qualname__" {
    return values.constant(:text(@suite.class(@classes[class].id).name))
  }

  value = (try @inherited(class, name, after)).needed()
  :function(method) = value.shape else return @admitted(@as_setup_finds(name, value))
  @need_plain_method(method)
  @note_use(value)
  Value { shape: :function(attached(method, subject, class)) }
}

// A property, for one, is no function by the time that it's used.
fn Runner.need_plain_method(edit self, method: Closure) {
  if not @suite.function(method.function).is_decorated { return }
  for decorator in readable_code(@suite, method.function).decorators {
    @need_known_mark(method.scope, decorator)
  }
}

// Returns a method as it is when it's read from `subject`, whose class is `class`.
fn attached(method: Closure, subject: Subject, class: Int) -> Closure {
  match (method.attachment, subject) {
    (:for_class, _) => Closure { ..method, attachment: :bound(:class(class)) }
    (:plain, :instance) => Closure { ..method, attachment: :bound(:instance) }
    else => method
  }
}

// Reads `self.a` as if it were a variable, if the suite has set it.
fn Runner.look_up_attribute(edit self, owner: Value, name: Str, span: Span) -> Value? {
  value = try @own_attribute(owner, name)
  @need_unspoiled(value, name, span)
  value
}

// What the suite hasn't set on `self` or on its class is read from an outside value of this name.
const outside_self = "?self"

fn Runner.outside_attribute(edit self, subject: Subject, name: Str) -> Value {
  if name == "failureException" { return @heap.outside_name(assertion_error) }
  class = @class_of(subject)
  owner = if @is_test_class(class) { outside_self } else { "?class {class}" }
  @attribute(@heap.outside_name(owner), name, is_on_the_way: false)
}

// Returns whether the test's `self` is an instance of a class.
fn Runner.is_test_class(self, class: Int) -> Bool {
  @instance is some(instance) and @classes[instance.class].order.has(:own(class))
}

// Returns whether a call is like `TestCase.fail(self)`, of a method that an outside base gives
// `self`.
fn Runner.is_outside_base_call(
  self,
  scope: Int,
  owner: Value,
  name: Str,
  arguments: [Argument],
) -> Bool {
  class = @instance?.class else return false
  [Argument { label: none, value: Expr { form: :name(first), .. } }, ..] =
    arguments else return false
  if @find(scope, first) is not some(:value(Value { shape: :subject(:instance), .. })) {
    return false
  }

  if owner.shape is :subject(:class(base)) { return not @has_member(base, name) }
  @classes[class].order.any(base => base is :outside(known, _) and @heap.name_of(owner) == known)
}

fn Runner.store(edit self, subject: Subject, name: Str, value: Value, span: Span) {
  class = @class_of(subject)
  if subject == :instance
      and @inherited(class, name) is some(:value(Value { shape: :function(method), .. })) {
    @need_plain_method(method)
  }

  if edit @instance is some(instance) and (instance.is_given_away or instance.watched.has(name)) {
    instance.unseen.add(name)
  }

  if subject == :instance and edit @instance is some(instance) {
    instance.attributes[name] = value
  } else if @is_on_a_path() {
    @class_changes[(class, "{name}")] = value
  } else {
    if @suite.config.matches(:file_marks, name) {
      fail Problem { span, message: "a class's `{name}` is only followed in its body" }
    }

    if name == switch_name { @set_switch(Shape.subject(subject), :value(value), span) }
    @note_overwritten(copy @classes[class].members.get(name), name, span)
    _ = @class_changes.swap_remove((class, "{name}"))
    @edit_class(class, changed => {
      changed.members[name] = :value(value)
      changed.other_names.add(name)
    })
  }
}

// Returns a scope for one call of a function. In a method, `super` stands for what it would return.
fn Runner.scope_for_call(edit self, callee: Closure, first_argument: Value?, span: Span) -> Int {
  scope = @new_scope(callee.scope)
  function = @suite.function(callee.function)
  :in_class(_, index) = function.home else return scope
  some(:subject(subject)) = first_argument?.shape else return scope
  if not function.mentions.has("super") { return scope }
  home = ClassId { file: callee.function.file, index }
  lineage = @classes[@class_of(subject)].lineage()
  if lineage.first_where(class => @classes[class].id == home) is some(after) {
    @bind(scope, "super", :value(Value { shape: :parent(after, subject) }), span)
  }

  scope
}

// Handles the language's own calls that concern classes. Returns none for any other call.
fn Runner.call_about_class(edit self, call: Call) -> Value? {
  if call.callee.shape is :subject(_) { fail own_instance(call.span) }
  is_super = call.callee.shape is :parent(_, _)
  first = call.positional.first() else return if is_super { call.callee } else { none }
  if call.positional is [_, bases, _] and @heap.name_of(call.callee) == "type" {
    @give_away([bases], call.span)
  }

  if first.shape is :object(_) and @heap.name_of(call.callee) == "staticmethod" { return first }
  if first.shape is not (:function(_) | :subject(_)) { return none }
  name = if is_super { "super" } else { try @heap.name_of(call.callee) }
  match (name, call.positional.map(value => value.shape)) {
    ("staticmethod", [:function(method)]) => Value {
      shape: :function(Closure { ..method, attachment: :static }),
    }
    ("classmethod", [:function(method)]) => Value {
      shape: :function(Closure { ..method, attachment: :for_class }),
    }
    ("super", [:subject(:class(after)), :subject(subject)]) => Value {
      shape: :parent(after, subject),
    }
    ("type", [:subject(:instance)]) => class_value(@class_of(:instance))
    ("getattr", [:subject(_), :constant(:text(wanted)), ..]) =>
      @attribute(first, wanted, is_on_the_way: false)
    ("getattr", [:subject(_), ..]) => fail Problem {
      span: call.span,
      message: "the checker can't tell which attribute is read",
    }
    ("hasattr", [:subject(subject), :constant(:text(wanted))]) => {
      if @own_attribute(first, wanted) is not none { return values.constant(:flag(true)) }
      @heap.derive("hasattr", [@outside_attribute(subject, wanted)])
    }
    ("setattr", [:subject(subject), :constant(:text(wanted)), _]) => {
      @store(subject, wanted, call.positional[2], call.span)
      values.nothing()
    }
    else => none
  }
}
