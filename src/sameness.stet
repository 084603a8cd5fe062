// Telling that two values are the same, although they're different objects.
part of values

// A collection that's deeper or longer than this is only like itself, which is cheap to tell.
const likeness_depth = 50
const likeness_size = 100

// Returns a shape that two values share if they're one, or are collections of the same things.
fn Heap.likeness(edit self, value: Value) -> Shape {
  if not @is_collection(value) { return @identity(value) }
  var seen = Map<Shape, Shape>()
  @likeness_within(value, likeness_depth, edit seen)
}

fn Heap.likeness_within(
  edit self,
  value: Value,
  depth: Int,
  edit seen: Map<Shape, Shape>,
) -> Shape {
  if depth == 0 or not @is_collection(value) { return @identity(value) }
  if seen.get(value.shape) is some(known) { return known }
  (kind, parts): (Text, List<Value>) = match @visible(value) {
    some(:sequence(kind, items)) if kind != :iterator and items.size <= likeness_size =>
      (kind.name, items)
    some(:dict(entries)) if entries.size <= likeness_size =>
      ("dict", entries.entry_list().flat_map(entry => [constant(entry.key), entry.value]))
    some(:loose_dict(entries)) if entries.size <= likeness_size =>
      ("dict", entries.flat_map(((key, item)) => [key, item]))
    else => return @identity(value)
  }

  seen[value.shape] = @identity(value)  // It may hold itself.
  @work += parts.size
  var operands = List<Shape>()
  for part in parts {
    operands.push(@likeness_within(part.based_on(value.basis), depth - 1, edit seen))
  }

  likeness = Shape.object(@stamp_of(Recipe { operation: "a {kind}", operands, epoch: none }))
  seen[value.shape] = likeness
  likeness
}

// Two constants that are equal don't count, since they were written separately.
pub fn Heap.is_same_value(edit self, first: Value, second: Value) -> Bool {
  if first.shape is not :object(_) or second.shape is not :object(_) { return false }
  @repeats_a_name(first, second) or @likeness(first) == @likeness(second)
}

// Returns whether a stand-in was told an imported name, such as Status.OK, that's now read again.
fn Heap.repeats_a_name(self, first: Value, second: Value) -> Bool {
  basis_of([first, second]) == :preset
    and @name_of(first) is some(name)
    and not name.starts_with("?")
    and @name_of(second) == name
}

// Returns whether `near` is what `approx` makes of this very value.
fn Heap.is_around(edit self, near: Value, value: Value) -> Bool {
  :object(id) = near.shape else return false
  :around([center, ..]) = copy @objects[id].content else return false
  @is_same_value(center, value)
}

// Returns 0 for `a - a`. That's only right where it's used as a number.
fn Heap.as_cancelled(self, value: Value) -> Value? {
  :object(id) = value.shape else return none
  if @objects[id].content is :cancelled(_) { constant(:number(0), :itself) } else { none }
}

// Returns one side of a comparison, as the other side has it used.
fn Heap.as_compared(self, side: Value, other: Value) -> Value {
  if other.real() is none { side } else { @as_cancelled(side) else side }
}
