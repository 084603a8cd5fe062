// Whether a collection has items, where they aren't known one by one.
//
// One that the test filled is taken to have items still, even after outside code has seen it. So
// what's made from such a collection is worked out twice: as a derived value, which is what an
// assertion sees, and as it would be if nothing had changed, which only says whether a loop runs.
part of values

pub type Emptiness =
  | filled
  | up_to_outside
  | unclear  // The checker has lost track of the test's own data.

fn Heap.recall(self, value: Value) -> Value {
  if value.shape is :object(id) and @objects[id].recalled is some(earlier) {
    earlier
  } else {
    value
  }
}

pub fn Heap.is_own_collection(self, value: Value) -> Bool {
  :object(id) = value.shape else return false
  @objects[id].content is :sequence(_, _)
    | :loose_sequence(_, _)
    | :dict(_)
    | :loose_dict(_)
    | :unlisted(_, _)
    | :joined(_)
}

// Returns whether a value's operators and its items may be up to outside code.
pub fn Heap.is_outside_object(self, value: Value) -> Bool {
  value.shape is :object(id) and @objects[id].is_outside and not @is_own_collection(@recall(value))
}

fn Heap.is_recallable(self, value: Value) -> Bool {
  :object(id) = value.shape else return false
  @objects[id].recalled is not none or (@visible(value) is none and @is_own_collection(value))
}

// Returns what an operation would give if outside code had changed none of its operands, provided
// that it could have.
fn Heap.as_recalled(
  edit self,
  operands: [Value],
  operation: fn(edit Heap, [Value]) -> Value? fails NotFound,
) -> Value? {
  if @is_recalling or not operands.any(operand => @is_recallable(operand)) { return none }
  earlier = operands.map(operand => @recall(operand))
  @is_recalling = true
  result = operation(edit self, earlier) catch _ { none }
  @is_recalling = false
  @recall(try result)
}

// Returns `result`, which now remembers `recalled`.
fn Heap.recalling(edit self, take result: Value, recalled: Value?) -> Value {
  if recalled is not none and result.shape is :object(id) {
    @objects[id].edit_value(object => object.recalled = recalled)
  }

  result
}

// Records what a method does to a collection that outside code has.
pub fn Heap.note_method(edit self, owner: Value, name: Str, arguments: [Value]) {
  _ = @as_recalled([owner] + arguments, (edit heap, earlier) => {
    heap.call_method(earlier[0], name, earlier[1..])
  })
}

// The same for `owner[key] = value`.
pub fn Heap.note_put(edit self, owner: Value, key: Value, value: Value) {
  _ = @as_recalled([owner, key, value], (edit heap, earlier) => {
    _ = heap.put(earlier[0], earlier[1], earlier[2])
    none
  })
}

// Returns the item that a loop gets in a round, when it doesn't know the items.
pub fn Heap.item(edit self, collection: Value, round: Int) -> Value {
  item = @derive("item {round}", [collection])
  recalled = @as_recalled([collection], (edit heap, earlier) => {
    (try heap.contents(earlier[0])).values.get(round)
  })

  @recalling(item, recalled)
}

// A loop has gone through some of these items, so an iterator may have none left.
pub fn Heap.note_loop(edit self, collection: Value) {
  @leave_in_iterator(collection, Items { values: [] })
  _ = @as_recalled([collection], (edit heap, earlier) => {
    heap.leave_in_iterator(earlier[0], Items { values: [] })
    none
  })
}

// A text only counts if it has more than whitespace, since `split` and `strip` then leave some.
fn Heap.is_filled(self, value: Value) -> Bool {
  match (value.shape, @visible(value)) {
    (:constant(:text(text)), _) => not text.is_blank()
    (:constant(:spelled(text)), _) => has_a_mark(text)
    (_, some(:sequence(_, items))) => not items.is_empty()
    (_, some(:dict(entries))) => not entries.is_empty()
    (_, some(:loose_dict(entries))) => not entries.is_empty()
    (_, some(:loose_sequence(_, _) | :unlisted(_, true))) => true
    else => false
  }
}

// Returns whether a string, as it's spelled, is sure to have more than whitespace.
fn has_a_mark(spelling: Str) -> Bool {
  quote = spelling.find_in(ascii_set(`"'`)) else return false
  for at, stretch in spelling[quote..].split('\\').list() {
    escape_size = match stretch.get(0) {
      _ if at == 0 => 0
      some('x' | 'u' | 'U' | 'N' | '0'..='7') => stretch.size
      else => 1
    }

    rest = stretch.bytes[min(escape_size, stretch.size)..]
    if rest.any(byte => byte is '!'..='~' and byte is not ('"' | '\'')) { return true }
  }

  false
}

pub fn Heap.emptiness(edit self, collection: Value) -> Emptiness {
  // Outside code that's given an iterator is likely to use it up.
  earlier = @recall(collection)
  is_hidden = @visible(earlier) is none
  was_recalling = replace(edit @is_recalling, true)
  is_filled = (if is_hidden { @stretches(earlier) } else { [earlier] }).any(
    part => @is_filled(@recall(part)) and not (is_hidden and @kind(part) == :iterator)
  )
  @is_recalling = was_recalling
  if is_filled { return :filled }

  var waiting: List<Value> = [collection], seen = Set<Int>(), found = Emptiness.unclear
  while waiting.pop() is some(value) {
    @work += 1
    :object(id) = value.shape else continue
    match @visible(value) {
      some(:unlisted(_, _)) => return :unclear
      some(:joined(parts)) if parts.any(part => @is_filled(@recall(part))) => return :unclear
      some(:derived(parts) | :joined(parts)) if not parts.is_empty() => if seen.add(id) {
        waiting.extend(parts)
      }
      some(:count(counted)) => waiting.push(counted)
      none => found = :up_to_outside
      else => if @objects[id].is_outside { found = :up_to_outside }
    }
  }

  found
}

// Returns the result of an operation that isn't worked out, but that's known to have items.
fn Heap.derive_filled(edit self, operation: Str, operands: [Value]) -> Value {
  @derive_as(:unlisted(operands, true), operation, operands)
}

// The same for one that may be empty. It's the test's own unless outside code decides that.
fn Heap.derive_collection(edit self, operation: Str, operands: [Value]) -> Value {
  result = @derive(operation, operands)
  if @emptiness(result) != :unclear { return result }
  @derive_as(:unlisted(operands, false), operation, operands)
}

fn Heap.derive_as(edit self, take content: Content, operation: Str, operands: [Value]) -> Value {
  result = @derive(operation, operands)
  :object(id) = result.shape else panic("a derived value is an object")
  @objects[id].edit_value(object => object.content = copy content)
  result
}

// A view or an iterator shows its source as that is when it's read, and not when it's made.
fn Heap.note_view(edit self, view: Value, source: Value) {
  if view.shape is :object(id) and source.shape is :object(viewed) {
    @views.get_or_insert(viewed, []).push(id)
  }
}

// Gives up on a view, and on any that look into it.
fn Heap.spoil(edit self, id: Int) {
  var waiting: List<Int> = [id]
  while waiting.pop() is some(view) {
    @work += 1
    @change(view, object => {
      object.content = :unlisted(object.content.parts(), false)
      object.is_spoiled = true
    })

    waiting.append(@views.swap_remove(view) else [])
  }
}

pub fn Heap.is_spoiled(self, value: Value) -> Bool {
  value.shape is :object(id) and @objects[id].is_spoiled
}
