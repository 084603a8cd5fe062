// The attributes and the methods of a class.
part of runner

fn Runner.class_of(self, subject: Subject) -> Int {
  match subject {
    :class(class) => class
  }
}

// Returns none for an attribute that comes from outside.
fn Runner.own_attribute(edit self, subject: Subject, name: Str) -> Value? {
  class = @class_of(subject)
  if name == "__name__" {
    return values.constant(:text(@suite.class(@classes[class].id).name))
  }

  value = (try @inherited(class, name)).needed()
  :function(method) = value.shape else return @admitted(value)

  // A property, for one, is no function by the time that it's read.
  if @suite.function(method.function).is_decorated {
    for decorator in readable_code(@suite, method.function).decorators {
      @need_known_mark(method.scope, decorator)
    }
  }

  @note_use(value)
  Value { shape: :function(attached(method, subject, class)) }
}

// Returns a method as it is when it's read from `subject`, whose class is `class`.
fn attached(method: Closure, _subject: Subject, class: Int) -> Closure {
  match method.attachment {
    :for_class => Closure { ..method, attachment: :bound(:class(class)) }
    :plain | :static | :bound(_) => method
  }
}

fn Runner.subject_attribute(edit self, subject: Subject, name: Str) -> Value {
  if @own_attribute(subject, name) is some(value) { return value }
  @attribute(@heap.outside_name("?class {@class_of(subject)}"), name, is_on_the_way: false)
}

fn Runner.store(edit self, subject: Subject, name: Str, value: Value, span: Span) {
  class = @class_of(subject)
  if @plan is not none {
    @class_changes[(class, "{name}")] = value
    return
  }

  @note_overwritten(copy @classes[class].members.get(name), name, span)
  @edit_class(class, changed => changed.members[name] = :value(value))
}

// Handles the language's own calls that concern classes. Returns none for any other call.
fn Runner.call_about_class(edit self, call: Call) -> Value? {
  if call.callee.shape is :subject(_) { fail own_instance(call.span) }
  first = try call.positional.first()
  :function(method) = first.shape else return none
  attachment: Attachment = match try @heap.name_of(call.callee) {
    "staticmethod" => :static
    "classmethod" => :for_class
    else => return none
  }

  Value { shape: :function(Closure { ..method, attachment }) }
}
