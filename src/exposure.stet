// What outside code can do to `self` and to a class, once it has them or one of their methods.
part of runner

// Returns the values that a name leads to. If it `may_be_set`, it comes from outside from now on.
fn Runner.expose(edit self, subject: Subject, name: Str, may_be_set: Bool) -> List<Value> {
  class = @class_of(subject)
  @heap.work += 1
  var found = @definitions(class, name).filter_map(binding => match binding {
    :value(Value { shape: :function(method), .. }) => Value {
      shape: :function(attached(method, subject, class)),
    }
    :value(value) => value
    :unreadable(_) => none
  })

  nearest = @inherited(class, name)
  if nearest is some(:value(value)) and value.shape is not :function(_) { found.push(value) }
  if may_be_set and nearest is some(binding) and binding.function() is none {
    @class_changes[(class, "{name}")] = none
  }

  if subject == :instance and edit @instance is some(instance) {
    if instance.attributes.get(name) is some(value) { found.push(value) }
    if may_be_set { _ = instance.attributes.swap_remove(name) }
  }

  found
}

// Returns what a function reaches through `self` or a class. If outside code `keeps` the function,
// it will also see what's stored under those names later.
fn Runner.expose_to(edit self, function: FunctionId, subject: Subject, keeps: Bool) -> List<Value> {
  written = @suite.function(function)
  var found = List<Value>()
  for mention in written.mentions {
    name = mention.strip_prefix(".") else continue
    may_be_set = written.attributes_set.has(name)
    found.append(@expose(subject, name, may_be_set))
    if keeps and edit @instance is some(instance) {
      edit is_settable = instance.watched.get_or_insert(name, false)
      is_settable = is_settable or may_be_set
    }
  }

  found
}

// Returns the names that `self` or a class has, apart from the methods that aren't `wanted`.
fn Runner.names_on(self, subject: Subject, is_wanted: fn(Str) -> Bool) -> Set<Text> {
  lineage = @classes[@class_of(subject)].lineage()
  var names = Set<Text>()
  if subject == :instance and @instance is some(instance) {
    names.extend(instance.attributes.keys())
  }

  for (class, name), _ in @class_changes {
    if lineage.has(class) { names.add(name) }
  }

  for class in lineage {
    for name in @classes[class].other_names {
      if @classes[class].members.get(name)?.function() is none or is_wanted(name) {
        names.add(name)
      }
    }
  }

  names
}

// Returns the constant that's stored on `self`, or else on its class, under a name.
fn Runner.constant_at(self, name: Str) -> Constant? {
  instance = try @instance
  binding: Binding = if instance.attributes.get(name) is some(own) {
    :value(own)
  } else {
    try @inherited(instance.class, name)
  }

  if binding is :value(Value { shape: :constant(known), .. }) { known } else { none }
}

// Outside code is given `self` or a class, and so all that those have. Returns those values.
fn Runner.give_away_subject(edit self, given: Subject, span: Span) -> List<Value> {
  class = @class_of(given)
  is_self = @is_test_class(class)
  if not is_self and @is_on_a_path() { fail own_instance(span) }
  if not is_self {
    @fates.given_classes.edit_value(spans => spans[class] = span)
  }

  if is_self and edit @instance is some(instance) { instance.is_given_away = true }
  subject: Subject = if is_self { :instance } else { given }
  var found = List<Value>()
  for name in @names_on(subject, method => not @suite.config.matches(:hook_names, method)) {
    found.append(@expose(subject, name, may_be_set: @constant_at(name) is not none))
  }

  found
}

// Outside code runs, and may look at what's been stored on `self` since it last did.
fn Runner.give_away_stored(edit self, span: Span) {
  edit instance = @instance else return
  if instance.unseen.is_empty() { return }
  is_given_away = instance.is_given_away
  unseen =
    replace(edit instance.unseen, Set()).map(name => (name, instance.watched.get(name) == true))
  for (name, is_settable) in unseen {
    may_be_set = is_settable or (is_given_away and @constant_at(name) is not none)
    @give_away_unseen(@expose(:instance, name, may_be_set), span)
  }
}

// What's given to these only runs after the test.
const cleanups: List<Text> = ["addCleanup", "addClassCleanup", "addAsyncCleanup"]

// `self.addCleanup(patcher.stop)` only names what's to be called, and so gives nothing away.
fn Runner.is_cleanup(self, callee: Value) -> Bool {
  @base_method(callee) is some(name) and cleanups.has(name)
}

// Returns the name of a method that `self` has from outside.
fn Runner.base_method(self, callee: Value) -> Text? {
  if @instance is none { return none }
  dotted = try @heap.name_of(callee)
  (owner, some(name)) = dotted.cut_last('.') else return none
  if owner == outside_self { name } else { none }
}

// Handles a call of such a method. Returns none if the rest of it is like
// any other outside call.
fn Runner.call_base_method(edit self, call: Call) -> Value? {
  name = try @base_method(call.callee)
  if name is "enterContext" | "enterClassContext" and call.positional is [manager] {
    return @call_on_patch(Call { ..call, receiver: manager, method: "start" })
  }

  // unittest's own methods leave the test's attributes alone, and its hooks are empty.
  is_plain = @classes[@class_of(:instance)].order.all(ancestor => {
    ancestor is :own(_) | :outside("unittest.TestCase" | "TestCase", _)
  })

  does_nothing = is_plain and (known_hooks.is_empty_in_test_case(name) or name == "id")
  if does_nothing or cleanups.has(name) {
    @note(call.span, :called_outside)
    return @heap.unknown()
  }

  if is_plain { return none }

  // A constant in the class's body is taken for a setting, unless it only keeps a place.
  for stored in @names_on(:instance, _ => false) {
    is_own = @instance?.attributes.has(stored) == true
    may_be_set = @constant_at(stored) is some(known) and (is_own or known == :nothing)
    @give_away_unseen(@expose(:instance, stored, may_be_set), call.span)
  }

  none
}
