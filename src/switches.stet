// What turns a test off as it's collected: a false `__test__` on it, its class or its file, or
// having no cases.
part of runner

// The last value that a `__test__` was given.
type Switch { binding: Binding, span: Span }

// By function or class, and under none for the file.
type Switches = Frozen<Map<Shape?, Switch>>

// The list of a `parametrize`, and that decorator's place. There's no list if it's empty for good.
type Cases { list: Value?, span: Span }

// Setting one has no effect once the tests are running.
fn Runner.set_switch(edit self, owner: Shape?, binding: Binding, span: Span) {
  if @is_on_a_path() { return }
  @top_level.switches.edit_value(switches => switches[owner] = Switch { binding, span })
}

// Returns none if that isn't known.
fn Runner.is_on(edit self, switch: Switch?) -> Bool? {
  :value(value) = (switch else return true).binding else return none
  if @heap.truth(value) is :known(is_true, _) { is_true } else { none }
}

// `handled` is the state after a handler that outside code may or may not make run. Only it knows
// the values that the handler made.
fn Runner.doubt_switches(edit self, earlier: Switches, edit handled: Runner) {
  for owner, switch in copy handled.top_level.switches.value {
    own: Switch? = @top_level.switches.get(owner)
    other: Switch? = if own == switch { earlier.get(owner) } else { switch }
    if own == other { continue }
    (is_on, is_other_on) = (@is_on(own), handled.is_on(other))
    if is_on is not none and is_on == is_other_on { continue }
    span = (if is_on == true { other } else { own })?.span else switch.span
    @set_switch(owner, :value(@heap.unknown()), span)
  }
}

// Returns those lists of cases that may be empty by the time that the file is loaded.
fn Runner.read_cases(edit self, scope: Int, marks: [Expr]) -> List<Cases> {
  var found = List<Cases>()
  for mark in marks {
    arguments = @arguments_of_mark(scope, mark, "parametrize")
    at = arguments.find_where(argument => argument.label == "argvalues") else 1
    expr = (arguments.get(at) else continue).value
    if expr.form is :list([_, ..]) | :tuple([_, ..]) { continue }

    var trial = copy self
    list = trial.preview(scope, expr) else continue
    if @heap.holds(list) and @heap.version(list) == trial.heap.version(list) {
      found.push(Cases { list, span: mark.span })
    } else if trial.heap.is_empty_collection(list) {
      is_view = trial.heap.kind(list) is some(:keys | :values | :iterator)
      found.push(Cases {
        list: if is_view { @evaluate(scope, expr) } else { none },
        span: mark.span,
      })
    }
  }

  found
}

// A decorator isn't followed. If it's the suite's own, it may fill any empty list that it can
// reach, as one that registers cases does.
fn Runner.note_decorator(edit self, scope: Int, head: Str, mentions: Set<Text>) {
  some(:value(decorator)) = @find(scope, head) else return
  if @is_on_a_path() or @heap.name_of(decorator) is not none { return }
  var waiting = mentions.map(name => (scope, name)), seen = Set<Shape>()
  while waiting.pop() is some((home, name)) {
    @heap.work += 1
    some(:value(value)) = copy @find(home, name) else continue
    if not seen.add(value.shape) { continue }
    match value.shape {
      :function(closure) => waiting.append(
        @suite.function(closure.function).mentions.map(inner => (closure.scope, inner))
      )
      :module(stem) => if @scope_of_module(stem) is some(loaded) {
        waiting.append(mentions.map(inner => (loaded, "{last_part(inner)}")))
      }
      else => if @heap.is_empty_collection(value) { _ = @heap.share([value]) }
    }
  }
}

// Returns the functions and the classes that are sure to be turned off, each with the place where.
fn Runner.find_turned_off(edit self) -> Map<Shape, Span> {
  cases = @read_cases(0, copy @top_level.file_marks.value)
  for_file = @place_without_cases(cases)
  var found = Map<Shape, Span>(), tests = @named_functions().map(((_, test)) => test)
  for class in 0..@classes.size {
    tests.append(@classes[class].own_methods())
    lists = @markings_of(class).flat_map(marking => @cases_in(marking.header))
    place = @place_turned_off(@switch_owner_of(class)) else @place_without_cases(lists)
    found[class_value(class).shape] = place else continue
  }

  for test in tests {
    shape = Shape.function(test)
    place = @place_turned_off(shape) else @place_without_cases(@cases_in(test.header)) else for_file
    found[shape] = place else continue
  }

  found
}

// Returns the class whose `__test__` a class has, or else that class itself.
fn Runner.switch_owner_of(self, class: Int) -> Shape {
  owners = @classes[class].lineage().map(at => class_value(at).shape)
  owners.first_where(owner => @top_level.switches.has(owner)) else owners[0]
}

// Returns whether a class is taken for one of tests, by its name or by its `__test__`. No true
// value but `True` itself does that.
pub fn Runner.is_marked_for_tests(self, class: Int, name: Str) -> Bool {
  @suite.config.matches(:test_classes, name)
    or @top_level.switches.get(@switch_owner_of(class))?.binding
      is some(:value(Value { shape: :constant(:flag(true)), .. }))
}

// Returns where a class got a `__test__` that may or may not be `True`.
pub fn Runner.place_of_open_switch(self, class: Int) -> Span? {
  switch = try @top_level.switches.get(@switch_owner_of(class))
  :value(value) = switch.binding else return switch.span
  if @heap.is_outside_object(value) { switch.span } else { none }
}

pub fn Runner.is_turned_off(self, class: Int) -> Bool {
  @fates.turned_off.has(class_value(class).shape)
}

pub fn Runner.where_turned_off(self, test: Closure) -> Span? {
  if @instance is some(instance)
      and @fates.turned_off.get(class_value(instance.class).shape) is some(span) {
    return span
  }

  @fates.turned_off.get(:function(test))
}

fn Runner.place_without_cases(self, lists: [Cases]) -> Span? {
  lists.first_where(cases => cases.list is not some(list) or @heap.is_empty_collection(list))?.span
}

fn Runner.place_turned_off(edit self, owner: Shape?) -> Span? {
  switch: Switch = try @top_level.switches.get(owner)
  if @is_on(switch) == false { switch.span } else { none }
}

// Where outside code decides whether a test is turned off, that's like a skip.
fn Runner.obey_switch(edit self, owner: Shape?) {
  switch: Switch = @top_level.switches.get(owner) else return
  if @is_on(switch) == true { return }
  match switch.binding {
    :value(value) => if not @decide(value, switch.span) { @skip(switch.span) }
    :unreadable(problem) => fail problem
  }
}
