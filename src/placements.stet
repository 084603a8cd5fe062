// Where stand-ins have taken the place of outside names and values, on one path through a test.
import ./values { Heap, Shape, Value }

pub type Placements {
  planted: Map<Text, Planted> = Map(),  // By the outside name that each has taken.
  presumed: Map<Shape, Value> = Map(),  // The stand-in that each outside value may still be.
  adopted: Map<Shape, Value> = Map(),   // Those for outside values that were given a preset answer.
  replaced: Set<Text> = Set(),          // Attributes of instances that were given any other value.
  started: List<Text> = [],             // The names that were patched without a `with`.
}

// What an outside name held, when outside code had run `since` times.
pub type Planted { value: Value, since: Int }

pub fn Placements.new() -> Placements { Placements {} }

// Gives an outside name a new value. Only a stand-in is remembered there, since reading back any
// other value checks the code that keeps it.
pub fn Placements.plant(edit self, name: Str, value: Value, heap: Heap) {
  if heap.stand_in(@as_presumed(value)) is none {
    _ = @planted.swap_remove(name)
    if name.starts_with("?") { @replaced.add(name) }
  } else {
    @planted[name] = Planted { value, since: heap.outside_runs }
  }
}

// Once outside code has run, it decides what the name holds. That's then a value from outside,
// which is only taken for the stand-in where it's called, entered or asked for an attribute.
pub fn Placements.value_at(edit self, name: Str, edit heap: Heap) -> Value? {
  planted: Planted = try @planted.get(name)
  if planted.since == heap.outside_runs { return planted.value }
  held = heap.unknown()
  @presumed[held.shape] = @as_presumed(planted.value)
  @planted[name] = Planted { value: held, since: heap.outside_runs }
  held
}

pub fn Placements.as_presumed(self, value: Value) -> Value { @presumed.get(value.shape) else value }

// Returns a method that's patched on an instance's class, unless the instance has its own. Calling
// a class is taken to give an instance of it.
pub fn Placements.member_of(edit self, instance: Value, name: Str, edit heap: Heap) -> Value? {
  if @planted.is_empty() { return none }
  held = try @value_at("{try heap.name_of_maker(instance)}.{name}", edit heap)
  if heap.name_of(instance) is some(own) and @replaced.has("{own}.{name}") { none } else { held }
}

// The last run of outside code is taken to have replaced nothing.
pub fn Placements.keep_through_a_run(edit self) {
  for _, edit planted in @planted { planted.since += 1 }
}

// Returns what to give `unpatch`, when a patch that begins now ends.
pub fn Placements.before_patch(self, name: Str) -> Planted? { @planted.get(name) }

pub fn Placements.unpatch(edit self, name: Str, before: Planted?, edit heap: Heap) {
  heap.note_change()
  if before is some(planted) { @planted[name] = planted } else { _ = @planted.swap_remove(name) }
}

pub fn Placements.note_started(edit self, name: Str) { @started.push(name) }

pub fn Placements.stop_all(edit self, edit heap: Heap) {
  for name in replace(edit @started, []) { @unpatch(name, none, edit heap) }
}

// Records that an outside value has turned out to be a stand-in.
pub fn Placements.adopt(edit self, value: Value, stand_in: Value) {
  @adopted[value.shape] = stand_in
}

pub fn Placements.is_adopted(self, value: Value) -> Bool { @adopted.has(value.shape) }

// Returns that stand-in, or else the value itself.
pub inline fn Placements.as_adopted(self, value: Value) -> Value {
  @adopted.get(value.shape) else value
}
