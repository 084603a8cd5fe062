// Stand-ins, which give the answers that a test preset and remember how they were called. Whatever
// is read from one is marked as `:preset`.
part of values

pub data StandIn {
  attributes: Map<Text, Value> = Map(),
  answer: Value? = none,
  computes_answer: Bool = false,
  arguments_seen: List<Value> = [],
  // Outside code may have called it, although it wasn't given away.
  has_unseen_calls: Bool = false,
  first_called: Int? = none,  // How often outside code had run, when the test itself called it.

  // It was made up when an attribute was read. It may be a method, or a record such as `called`.
  is_invented: Bool = false,
}

// What setting an attribute of a stand-in does.
pub type Slot = answer | computed_answer | attribute(Text)

pub fn Heap.stand_in(self, value: Value) -> read StandIn? {
  :object(id) = value.shape else return none
  if @objects[id].content is :stand_in(stand_in) { stand_in } else { none }
}

// Returns whether a value is a stand-in, or was read from one, and the test hasn't set this name on
// it.
pub fn Heap.may_have_method(self, value: Value, name: Str) -> Bool {
  :object(id) = value.shape else return false
  @objects[id].is_from_stand_in
    or (@stand_in(value) is some(owner)
      and (owner.attributes.get(name) is not some(known) or @stand_in(known)?.is_invented == true))
}

pub fn Heap.is_shared(self, value: Value) -> Bool {
  value.shape is :object(id) and @objects[id].is_shared
}

fn Heap.edit_stand_in(edit self, owner: Value, apply: fn(edit StandIn)) {
  :object(id) = owner.shape else panic("a stand-in is an object")
  @note_change_to(id)
  @objects[id].edit_value(object => if edit object.content is :stand_in(stand_in) {
    apply(edit stand_in)
  })
}

// Returns the functions that outside code can now reach, as `share` does.
pub fn Heap.preset(edit self, owner: Value, slot: Slot, value: Value) -> List<Shape> {
  @edit_stand_in(owner, stand_in => match slot {
    :answer => stand_in.answer = value
    :computed_answer => stand_in.computes_answer = value.shape != :constant(:nothing)
    :attribute(name) => stand_in.attributes[name] = value
  })

  if @stand_in(owner)?.has_unseen_calls == true { @note_possible_calls([value]) }

  // What computes an answer can be run by any call, so it's given away at once.
  if slot == :computed_answer { return @share([value]) }
  if not @is_shared(owner) { return [] }
  if slot is :attribute(name) { @let_stand(owner, name) }
  @hand_over([(value, true)], is_late: true)
}

// An attribute stays as the test has set it until outside code runs, although that has its owner.
fn Heap.let_stand(edit self, owner: Value, name: Str) {
  value: Value = @stand_in(owner)?.attributes.get(name) else panic("the attribute is set")
  if @stand_in(value)?.is_invented == true { return }
  key = (owner.shape, "{name}")
  if not records.has(name) {
    @standing[key] = value
  } else if value.shape is :constant(_) {
    @standing_records[key] = value
  } else {
    _ = @standing_records.swap_remove(key)
  }
}

// Any call of a stand-in may change these, even one by a property that the test reads.
const records: List<Text> = [
  "called", "call_count", "call_args", "call_args_list", "mock_calls", "method_calls",
  "await_count", "await_args", "await_args_list",
]

// Returns the functions that outside code can now reach, as `share` does.
pub fn Heap.note_outside_run(edit self) -> List<Shape> {
  @outside_runs += 1
  @forget_records()
  if @standing.is_empty() { return [] }
  @share(replace(edit @standing, Map()).values().filter(value => value.shape is :object(_)))
}

pub fn Heap.has_standing_records(self) -> Bool { not @standing_records.is_empty() }

pub fn Heap.forget_records(edit self) { @standing_records.clear() }

// Outside code may have called any of the stand-ins that these lead to.
pub fn Heap.note_possible_calls(edit self, values: [Value]) {
  var waiting = copy values, seen = Set<Int>()
  while waiting.pop() is some(value) {
    @work += 1
    :object(id) = value.shape else continue
    if not seen.add(id) or @stand_in(value)?.has_unseen_calls == true { continue }
    waiting.append(@objects[id].content.parts())
    if @stand_in(value) is none { continue }
    if @stand_in(value)?.answer is some(answer) { waiting.push(answer) }
    @objects[id].edit_value(object => if edit object.content is :stand_in(stand_in) {
      stand_in.has_unseen_calls = true
    })
  }
}

fn Heap.invent(edit self, owner: Value, slot: Slot) -> Value {
  child = @make(:stand_in(StandIn { is_invented: slot != :answer }))
  _ = @preset(owner, slot, child)
  child
}

pub fn Heap.answer_of(edit self, owner: Value) -> Value {
  answer: Value? = @stand_in(owner)?.answer
  (answer else @invent(owner, :answer)).based_on(:preset)
}

pub fn Heap.call_stand_in(edit self, owner: Value, arguments: [Value]) -> Value {
  @forget_records()
  runs = @outside_runs
  @edit_stand_in(owner, stand_in => {
    stand_in.arguments_seen.extend(arguments)
    stand_in.first_called = stand_in.first_called else runs
  })

  @answer_of(owner)
}

// Returns whether this is a record of awaits, and outside code may have awaited the test's own
// call.
pub fn Heap.has_unseen_awaits(self, owner: Value, record: Str) -> Bool {
  record.contains("await") and @stand_in(owner)?.first_called is some(runs) and runs < @outside_runs
}

// Once outside code has a stand-in, it may set attributes and it changes records such as `called`.
// But where the attribute is only a step on the way, as in `a.b.c()`, it's still a stand-in.
pub fn Heap.stand_in_attribute(edit self, owner: Value, name: Str, is_on_the_way: Bool) -> Value {
  key = (owner.shape, "{name}")
  if (@standing.get(key) else @standing_records.get(key)) is some(value) {
    return value.based_on(:preset)
  }

  known: Value? = @stand_in(owner)?.attributes.get(name)
  leads_on =
    is_on_the_way and (known is none or (known is some(value) and @stand_in(value) is not none))
  if @is_shared(owner) and not leads_on { return @from_stand_in(@derive(".{name}", [owner])) }
  may_be_record =
    not is_on_the_way and (known is not some(preset) or @stand_in(preset)?.is_invented == true)
  if may_be_record
      and (@stand_in(owner)?.has_unseen_calls == true or @has_unseen_awaits(owner, name)) {
    calls = @outside_name("?calls of {@version(owner) else panic("a stand-in is an object")}")
    return @from_stand_in(@attribute(calls, name))
  }

  (known else @invent(owner, :attribute(name))).based_on(:preset)
}

// Returns `attribute`, which isn't known, but may be another stand-in.
fn Heap.from_stand_in(edit self, take attribute: Value) -> Value {
  :object(id) = attribute.shape else panic("an unknown value is an object")
  @objects[id].edit_value(object => object.is_from_stand_in = true)
  attribute
}

// Returns whether an assertion about a stand-in's calls can only repeat what the test itself did.
pub fn Heap.only_repeats_calls(edit self, owner: Value, expected: [Value]) -> Bool {
  seen: List<Value> = (@stand_in(owner) else return false).arguments_seen
  if @is_shared(owner) or @stand_in(owner)?.has_unseen_calls == true { return false }
  if expected.is_empty() { return true }
  @work += seen.size * expected.size
  for (these, those) in [(seen[..], expected), (expected, seen[..])] {
    for value in these {
      if @any_outside([value]) and not those.any(other => @is_same_value(value, other)) {
        return false
      }
    }
  }

  true
}
