// Slices of the test's own collections, and the operators that combine two.
part of values

// A longer list isn't worked out by `*`.
const max_repeated_items = 10_000

// Returns the content of a result, if that's a collection and is known.
fn Heap.combine(edit self, operator: Str, left: Value, right: Value) -> Content? {
  if operator == "*" and left.integer() is not none and @kind(right) is not none {
    return @combine(operator, right, left)
  }

  kind = @kind(left) else {
    return if operator == "|" {
      @dict_of(try @merged(try @entries(left), try @entries(right)))
    } else {
      none
    }
  }

  if operator == "*" and kind is :list | :tuple {
    items = try @contents(left)
    size = try items.values.size.checked_mul(max(try right.integer(), 0))
    if size > max_repeated_items { return none }
    @work += size
    values = List.filled_by(size, at => items.values[at % items.values.size])
    return Items { ..items, values }.held_by(kind)
  }

  if @kind(right) != kind { return none }
  first = try @contents(left)
  second = try @contents(right)
  match (kind, operator) {
    (:list | :tuple, "+") | (:set, "|") => first.followed_by(second).held_by(kind)
    (:set, "-") => :sequence(:set, try @sift(first, second, keeps_shared: false))
    (:set, "&") => :sequence(:set, try @sift(first, second, keeps_shared: true))
    (:set, "^") => {
      only_left = try @sift(first, second, keeps_shared: false)
      :sequence(:set, only_left + try @sift(second, first, keeps_shared: false))
    }
    else => none
  }
}

// Returns the items that are among `others`, or else those that aren't.
fn Heap.sift(edit self, items: Items, others: Items, keeps_shared: Bool) -> List<Value>? {
  keys = Set.of(others.values.map(other => @key_or_identity(other)))
  are_keys_known = others.values.all(other => other.key() is not none)
  var kept = List<Value>()
  for item in items.values {
    is_shared = keys.has(@key_or_identity(item))
    is_certain = is_shared or keys.is_empty() or (are_keys_known and item.key() is not none)
    if not is_certain { return none }
    if is_shared == keeps_shared { kept.push(item) }
  }

  kept
}

// The a:b:c in x[a:b:c].
type Bounds { start: Int?, end: Int?, step: Int }

// A slice's bounds are evaluated as a tuple, which can be no other index of a sequence.
fn Heap.bounds(self, key: Value) -> Bounds? {
  some(:sequence(:tuple, written)) = @visible(key) else return none
  var numbers = List<Int?>()
  for bound in written {
    numbers.push(if bound.shape == :constant(:nothing) { none } else { try bound.integer() })
  }

  match numbers {
    [start, end] => Bounds { start, end, step: 1 }
    [start, end, step] if step != 0 => Bounds { start, end, step: step else 1 }
    else => none
  }
}

// Returns where a bound lies, among `size` items. Going backward, -1 is before the first.
fn place_of(bound: Int, size: Size, is_forward: Bool) -> Int {
  lowest = if is_forward { 0 } else { -1 }
  (if bound < 0 { bound + size } else { bound }).clamp(lowest, lowest + size)
}

fn Bounds.positions(self, size: Size) -> List<Int> {
  // No bounds in a suite can make the checker look outside a list.
  claim every at in result { 0 <= at < size }

  is_forward = @step > 0
  (front, back) = (Int.min_value(), Int.max_value())
  end = place_of(@end else if is_forward { back } else { front }, size, is_forward)
  var at = place_of(@start else if is_forward { front } else { back }, size, is_forward)
  var found = List<Int>()
  while if is_forward { at < end } else { at > end } {
    found.push(at)
    at = at.checked_add(@step) else break
  }

  found
}

fn Heap.slice(edit self, owner: Value, key: Value) -> Value? {
  bounds = try @bounds(key)
  if owner.shape is :constant(:text(text)) {
    letters = text.char_list()
    @work += letters.size
    kept = bounds.positions(letters.size).map(at => "{letters[at]}")
    return constant(:text(kept.join("")), owner.basis)
  }

  kind = try @kind(owner)
  if kind is :set | :iterator { return none }
  var items = try @contents(owner)
  positions = bounds.positions(items.values.size)
  items.values = if items.is_ordered or positions.size == items.values.size {
    positions.map(at => items.values[at])
  } else {
    @some_items(positions.size, [owner, key])
  }

  @make_from(items.held_by(kind), "[]", [owner, key])
}

// Stores `owner[a:b] = value`, and returns none if the effect of that isn't known.
fn Heap.put_slice(edit self, owner: Value, key: Value, value: Value) -> Value? {
  bounds = try @bounds(key)
  items = try @contents(owner)
  if bounds.step != 1 { return none }
  size = items.values.size
  start = place_of(bounds.start else 0, size, is_forward: true)
  end = max(start, place_of(bounds.end else size, size, is_forward: true))
  old_values = if items.is_ordered { items.values } else { @some_items(size, [owner]) }
  middle = try @go_through(value)
  before = Items {
    values: old_values[..start],
    is_counted: items.is_counted or end - start == size,
  }

  @refill(
    owner,
    before.followed_by(middle).followed_by(Items { values: old_values[end..] }).held_by(:list),
  )
  nothing()
}

// Does `owner += operand` or the like in place, and returns none if its effect isn't known.
fn Heap.update(edit self, owner: Value, operator: Str, operand: Value) -> Value? {
  if @kind(owner) == :tuple { return none }
  @refill(owner, try @combine(operator, owner, operand))
  nothing()
}
