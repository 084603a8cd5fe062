// What's in the test's own collections.
part of values

// The items of a collection. Unless `is_counted`, some may be equal, and so really be one.
pub data Items { values: List<Value>, is_ordered: Bool = true, is_counted: Bool = true }

fn Items.is_exact(self) -> Bool { @values.size <= 1 or (@is_counted and @is_ordered) }

fn Items.held_by(take self, kind: Sequence) -> Content {
  if kind == :set or @is_exact() { :sequence(kind, @values) } else { :loose_sequence(kind, self) }
}

fn Heap.make_sequence(edit self, kind: Sequence, take items: Items) -> Value {
  @make(items.held_by(kind))
}

fn Heap.make_from(edit self, take content: Content, operation: Str, operands: [Value]) -> Value {
  result = @make(content)
  @stamp_if_loose(result, operation, operands)
  result
}

// Two such results can't be compared item by item, so their stamp has to say if they're equal.
fn Heap.stamp_if_loose(edit self, result: Value, operation: Str, operands: [Value]) {
  :object(id) = result.shape else return
  if @objects[id].content is not (:loose_sequence(_, _) | :sequence(:set, _)) { return }
  stamp = @stamp_for(operation, operands, @epoch_of(operands))
  @objects[id].edit_value(object => object.stamp = stamp)
}

pub fn Heap.kind(self, value: Value) -> Sequence? {
  if @visible(value) is some(:sequence(kind, _) | :loose_sequence(kind, _)) { kind } else { none }
}

// Returns what a loop over this value would go through, if that's known.
fn Heap.contents(edit self, value: Value) -> Items? {
  var items = match (value.shape, @visible(value)) {
    (:constant(:text(text)), _) => Items {
      values: text.char_list().map(letter => constant(:text("{letter}"))),
    }
    (_, some(:sequence(:set, values))) => {
      distinct = Map.of(values, item => (@key_or_identity(item), item)).values()
      is_counted = distinct.size <= 1 or distinct.all(item => item.key() is not none)
      Items { is_ordered: distinct.size <= 1, is_counted, values: distinct }
    }
    (_, some(:sequence(_, values))) => Items { values }
    (_, some(:joined([]))) => Items { values: [] }
    (_, some(:loose_sequence(_, loose))) => copy loose
    (_, some(:dict(entries))) => Items { values: entries.map((key, _) => constant(key)) }
    (_, some(:loose_dict(entries))) => Items {
      values: entries.map(((key, _)) => key),
      is_counted: entries.size <= 1,
    }
    else => return none
  }

  @work += items.values.size
  for edit item in items.values { item.basis = item.basis.with_also(value.basis) }
  items
}

pub fn Heap.is_empty_collection(self, value: Value) -> Bool {
  match @visible(value) {
    some(:sequence(_, parts) | :joined(parts)) => parts.is_empty()
    some(:dict(entries)) => entries.is_empty()
    else => value.shape == :constant(:text(""))
  }
}

fn Heap.key_or_identity(self, value: Value) -> Shape {
  if value.key() is some(key) { :constant(key) } else { @identity(value) }
}

// The same, and uses an iterator up.
pub fn Heap.go_through(edit self, value: Value) -> Items? {
  items = try @contents(value)
  @leave_in_iterator(value, Items { values: [] })
  items
}

// Does nothing to any other collection.
pub fn Heap.leave_in_iterator(edit self, value: Value, take rest: Items) {
  :object(id) = value.shape else return
  content: Content = match @visible(value) {
    some(:unlisted(parts, true)) if @objects[id].is_iterator => :unlisted(parts, false)
    _ if @kind(value) == :iterator => rest.held_by(:iterator)
    else => return
  }

  stamp = @fresh_stamp()
  @objects[id].edit_value(object => {
    object.content = content
    object.stamp = stamp
  })
}

// Returns values that stand for `count` of a collection's items, without saying which.
fn Heap.some_items(edit self, count: Int, sources: [Value]) -> List<Value> {
  whole = @derive("items", sources)
  var values = List<Value>()
  for at in 0..count { values.push(@derive("item {at}", [whole])) }
  values
}

// Returns values that stand for a set's items, of which there may be as few as `wanted`. Returns
// none if outside code has a say in only some, since a check of one of them might then be none.
pub fn Heap.in_any_order(edit self, set: Value, wanted: Int) -> List<Value>? {
  items = @contents(set) else panic("a set has contents")
  if items.is_ordered { return items.values }
  var outside = 0
  for item in items.values {
    if @any_outside([item]) { outside += 1 }
  }

  if 0 < outside < items.values.size { return none }
  size = items.values.size
  @some_items(if items.is_counted { size } else { wanted.clamp(1, size) }, [set])
}

// Returns what a loop over this value goes through, one after another.
pub fn Heap.stretches(edit self, value: Value) -> List<Value> {
  some(:joined(parts)) = @visible(value) else return [value]
  stretches = parts.map(part => part.based_on(value.basis))
  @work += stretches.size
  stretches
}

// Returns what stands for one side of `a + b`, where the items of either aren't known. Keeping the
// sides apart stops an assertion on a known item from passing for a check on an unknown one.
fn Heap.parts_to_join(edit self, side: Value) -> List<Value> {
  if @is_own_collection(@recall(side)) and @visible(side) is not some(:joined(_)) {
    [@call_pure("list", [side])]  // A copy, since the original may change.
  } else {
    @stretches(side)
  }
}

fn Heap.can_be_joined(self, value: Value) -> Bool {
  (@kind(value) is some(kind) and kind != :iterator) or @visible(value) is some(:joined(_))
}
