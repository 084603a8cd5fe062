// Operators and collections. Each is worked out exactly where that's simple, and is otherwise left
// as a derived value.
part of values

// A key or an index that's certainly missing.
pub data NotFound { error: Text }

// Longer texts are left as derived values, which are cheap however large they are.
const max_known_text = 4096

fn Value.flag(self) -> Bool? {
  if @shape is :constant(:flag(flag)) { flag } else { none }
}

fn Value.integer(self) -> Int? {
  match @shape {
    :constant(:number(number)) => number
    :constant(:flag(flag)) => if flag { 1 } else { 0 }
    else => none
  }
}

// Returns a number only if a float holds it closely enough to compare it.
fn Value.real(self) -> F64? {
  real = if @shape is :constant(:spelled(text)) { try text.to_float() } else { F64(try @integer()) }
  if real.abs() < 1e15 { real } else { none }
}

fn Value.key(self) -> Constant? {
  if @integer() is some(number) { return :number(number) }
  if @shape is :constant(key) and key is not :spelled(_) { key } else { none }
}

pub fn Heap.make_dict(edit self, entries: [(Value, Value)]) -> Value {
  var known = Map<Constant, Value>()
  for (key, value) in entries {
    known_key = key.key() else return @make_loose_dict(entries)
    known[known_key] = value
  }

  @make(:dict(known))
}

fn Heap.make_loose_dict(edit self, entries: [(Value, Value)]) -> Value {
  // Where a key is plainly written twice, the later value wins.
  distinct = Map.of(entries, entry => (@identity(entry.0), entry))
  @make(:loose_dict(distinct.values()))
}

// Returns what a loop over this value would go through, if that's known.
pub fn Heap.items(edit self, value: Value) -> List<Value>? {
  items = match @visible(value) {
    some(:sequence(_, items)) => items.map(item => item.based_on(value.basis))
    some(:dict(entries)) => entries.map((key, _) => constant(key, value.basis))
    some(:loose_dict(entries)) => entries.map(((key, _)) => key.based_on(value.basis))
    else => return none
  }

  @work += items.size
  items
}

// A collection that the test filled is taken to have items still, even after outside code saw it.
pub fn Heap.may_be_empty(edit self, collection: Value) -> Bool {
  var waiting: List<Value> = [collection], seen = Set<Int>()
  while waiting.pop() is some(value) {
    @work += 1
    :object(id) = value.shape else continue
    if not seen.add(id) { continue }
    parts = @objects[id].content.parts()
    if parts.is_empty() { return true }
    if @objects[id].content is not (:sequence(_, _)
        | :loose_sequence(_, _)
        | :dict(_)
        | :loose_dict(_)) {
      waiting.extend(parts)
    }
  }

  false
}

pub fn Heap.compare(edit self, relation: Relation, left: Value, right: Value) -> Value {
  // Comparing a value with itself gives a constant, so it can never count as a check.
  claim if left.shape == right.shape and relation is not (:member | :not_member) {
    result.shape is :constant(:flag(is_true))
      and is_true == (relation is :equal | :identical | :at_most | :at_least)
  }

  positive = match relation {
    :equal | :not_equal => @equality("==", left, right)
    :identical | :not_identical => @equality("is", left, right)
    :less | :at_least => @less(left, right)
    :greater | :at_most => @less(right, left)
    :member | :not_member => @membership(left, right)
  }

  is_negated = relation is :not_equal | :not_identical | :at_least | :at_most | :not_member
  result = if is_negated { @negate(positive) } else { positive }
  result.caused_by(@causes_in([left, right]))
}

fn Heap.open_condition(edit self, operation: Str, left: Value, right: Value) -> Value {
  question = @stamp_for(operation, [left, right], none)
  @condition(question, [left, right])
}

// How far to compare collections inside collections, which may hold themselves.
const comparison_depth = 4

fn Heap.equality(edit self, operation: Str, left: Value, right: Value) -> Value {
  // Two collections that are equal needn't be one object.
  depth = if operation == "is" { 0 } else { comparison_depth }
  if @are_equal(left, right, depth) is some((are_equal, basis)) {
    return constant(:flag(are_equal), basis)
  }

  swapped = Recipe { operation, operands: [@identity(right), @identity(left)], epoch: none }
  if @stamps.has(swapped) {
    @open_condition(operation, right, left)
  } else {
    @open_condition(operation, left, right)
  }
}

fn Heap.are_equal(edit self, left: Value, right: Value, depth: Int) -> (Bool, Basis)? {
  claim if left.shape == right.shape { result is some((true, _)) }

  @work += 1
  basis = basis_of([left, right])
  if @identity(left) == @identity(right) {
    return (true, if left.shape is :constant(_) { basis } else { basis.with_also(:itself) })
  }

  if left.key() is some(a) and right.key() is some(b) { return (a == b, basis) }
  if left.real() is some(a) and right.real() is some(b) { return (a == b, basis) }
  if (try @family(left)) != (try @family(right)) { return (false, basis) }

  first = try @items(left)
  second = try @items(right)
  if first.is_empty() != second.is_empty() { return (false, basis) }
  if depth == 0 or (@family(left) == "set" and not first.is_empty()) { return none }
  if first.size != second.size { return (false, basis) }

  var pairs = List<(Value, Value)>()
  for at, item in first {
    if @family(left) != "dict" {
      pairs.push((item, second[at]))
    } else {
      other = @entry(right, item) else return (false, basis)
      pairs.push((try @entry(left, item), other))
    }
  }

  @are_all_equal(pairs, basis, depth - 1)
}

fn Heap.are_all_equal(
  edit self,
  pairs: [(Value, Value)],
  start: Basis,
  depth: Int,
) -> (Bool, Basis)? {
  var basis = start, is_known = true
  for (left, right) in pairs {
    match @are_equal(left, right, depth) {
      some((true, why)) => basis = basis.with_also(why)
      some((false, why)) => return (false, why)
      none => is_known = false
    }
  }

  if is_known { (true, basis) } else { none }
}

pub fn Heap.is_collection(self, value: Value) -> Bool {
  @visible(value) is some(:sequence(_, _) | :dict(_))
}

// Values of different families are never equal.
fn Heap.family(self, value: Value) -> Text? {
  match value.shape {
    :constant(:nothing) => "none"
    :constant(_) => "literal"
    :function(_) | :module(_) => "code"
    :object(_) if @stand_in(value)?.is_invented == false => "stand-in"
    :object(_) => match @visible(value) {
      some(:sequence(kind, _)) => kind.name
      some(:dict(_)) => "dict"
      else => none
    }
  }
}

fn Heap.entry(self, dict: Value, key: Value) -> Value? {
  some(:dict(entries)) = @visible(dict) else return none
  (try entries.get(try key.key())).based_on(dict.basis)
}

// Returns the value for one of the very keys that a dict was made with.
fn Heap.loose_entry(edit self, dict: Value, key: Value) -> Value? {
  some(:loose_dict(entries)) = @visible(dict) else return none
  size = entries.size
  found: Value? = entries.first_where(((own, _)) => own.shape == key.shape)?.1
  @work += size / 16
  (try found).based_on(dict.basis)
}

fn Heap.less(edit self, left: Value, right: Value) -> Value {
  basis = basis_of([left, right])
  if left.real() is some(a) and right.real() is some(b) { return constant(:flag(a < b), basis) }
  if @identity(left) == @identity(right) { return constant(:flag(false), basis.with_also(:itself)) }
  if @is_count(left) and right.integer() is some(bound) and bound <= 0 {
    return constant(:flag(false))
  }

  if @is_count(right) and left.integer() is some(bound) and bound < 0 {
    return constant(:flag(true))
  }

  @open_condition("<", left, right)
}

fn Heap.is_count(self, value: Value) -> Bool {
  value.shape is :object(id) and @objects[id].content is :count(_)
}

fn Heap.membership(edit self, needle: Value, haystack: Value) -> Value {
  basis = basis_of([needle, haystack])
  if needle.shape is :constant(:text(part)) and haystack.shape is :constant(:text(whole)) {
    return constant(:flag(whole.contains(part)), basis)
  }

  if haystack.shape is :constant(_) { return @open_condition("in", needle, haystack) }
  items = @contents(haystack)?.values else return @open_condition("in", needle, haystack)
  var is_known = true
  for item in items {
    match @are_equal(needle, item, comparison_depth) {
      some((true, why)) => return constant(:flag(true), why)
      some((false, _)) => {}
      none => is_known = false
    }
  }

  if is_known { constant(:flag(false), basis) } else { @open_condition("in", needle, haystack) }
}

pub fn Heap.calculate(edit self, operator: Str, left: Value, right: Value) -> Value {
  basis = basis_of([left, right])
  if left.integer() is some(a)
      and right.integer() is some(b)
      and integer_result(operator, a, b) is some(result) {
    return constant(:number(result), basis).caused_by(causes_of([left, right]))
  }

  if operator is "&" | "|" and left.flag() is some(a) and right.flag() is some(b) {
    result = if operator == "&" { a and b } else { a or b }
    return constant(:flag(result), basis).caused_by(causes_of([left, right]))
  }

  if operator == "+" and left.shape is :constant(:text(a)) and right.shape is :constant(:text(b)) {
    if a.size + b.size <= max_known_text { return constant(:text(a + b), basis) }
  }

  if operator == "+" and @family(left) == "list" and @family(right) == "list" {
    if @items(left) is some(a) and @items(right) is some(b) {
      return @make(:sequence(:list, a + b))
    }
  }

  @derive(operator, [left, right])
}

fn integer_result(operator: Str, a: Int, b: Int) -> Int? {
  match operator {
    "+" => a.checked_add(b)
    "-" => a.checked_sub(b)
    "*" => a.checked_mul(b)
    "**" if b >= 0 => a.checked_pow(b)
    "//" if b > 0 => a.floor_div(b)
    "%" if b > 0 => a.floor_mod(b)
    else => none
  }
}

fn position(key: Value, size: Size) -> Int? {
  at = try key.integer()
  if not -size <= at < size { return none }
  if at < 0 { at + size } else { at }
}

pub fn Heap.index(edit self, owner: Value, key: Value) -> Value {
  match @visible(owner) {
    some(:dict(_)) if key.key() is not none => @entry(owner, key)
      else fail NotFound { error: "KeyError" }
    some(:sequence(:list | :tuple, items)) if key.integer() is not none => {
      items[position(key, items.size) else fail NotFound { error: "IndexError" }].based_on(
        owner.basis
      )
    }
    else => @loose_entry(owner, key) else @derive("[]", [owner, key])
  }
}

pub fn Heap.attribute(edit self, owner: Value, name: Str) -> Value {
  owner_name = @name_of(owner) else return @derive(".{name}", [owner])
  @work += owner_name.size / 16
  stamp = @stamp_for(".{name}", [owner], @epoch)
  @store(Object { content: :outside("{owner_name}.{name}"), stamp, truth: stamp, is_outside: true })
}

// Stores `owner[key] = value`, and returns false if the effect of that isn't known.
pub fn Heap.put(edit self, owner: Value, key: Value, value: Value) -> Bool {
  :object(id) = owner.shape else return false
  if @family(owner) == "dict" and key.key() is some(known_key) {
    @change(id, object => if edit object.content is :dict(entries) { entries[known_key] = value })
    return true
  }

  some(:sequence(:list, known_items)) = @visible(owner) else return false
  at = position(key, known_items.size) else return false
  @change(id, object => if edit object.content is :sequence(_, items) { items[at] = value })
  true
}

// Calls a method of a collection, and returns none if its effect isn't known.
pub fn Heap.call_method(edit self, owner: Value, name: Str, arguments: [Value]) -> Value? {
  :object(id) = owner.shape else return none
  if name is "keys" | "values" | "items" | "copy" and arguments.is_empty() {
    return @view_of_dict(owner, name)
  }

  if name == "get" and arguments is [key] and @loose_entry(owner, key) is some(value) {
    return value
  }

  match (try @family(owner), name, arguments) {
    ("list", "append", [item]) | ("set", "add", [item]) => @add_items(id, [item])
    ("list", "extend", [more]) => @add_items(id, try @items(more))
    ("dict", "get", [key]) if key.key() is not none =>
      @entry(owner, key) else constant(:nothing, owner.basis)
    else => none
  }
}

// Returns a dict's keys with their values, if those are known.
fn Heap.entries(edit self, dict: Value) -> List<(Value, Value)>? {
  entries = match @visible(dict) {
    some(:dict(entries)) => entries.map((key, value) => (constant(key), value))
    some(:loose_dict(entries)) => copy entries
    else => return none
  }

  @work += entries.size
  entries.map(((key, value)) => (key.based_on(dict.basis), value.based_on(dict.basis)))
}

// Returns the result of `keys`, `values`, `items` or `copy`.
fn Heap.view_of_dict(edit self, dict: Value, name: Str) -> Value? {
  entries = @entries(dict) else {
    // Outside code may have changed what's in it, but it's taken to have entries still.
    :object(id) = dict.shape else return none
    is_filled = @objects[id].content is :dict(_) | :loose_dict(_) and not @may_be_empty(dict)
    return if is_filled and name != "copy" { @derive(".{name}()", [dict]) } else { none }
  }

  if name == "copy" { return @make_dict(entries).based_on(dict.basis) }
  var items = List<Value>()
  for (key, value) in entries {
    items.push(match name {
      "keys" => key
      "values" => value
      else => @make(:sequence(:tuple, [key, value])).based_on(dict.basis)
    })
  }

  is_counted = items.size <= 1 or @family(dict) == "dict"
  @make_sequence(:list, Items { values: items, is_counted }).based_on(dict.basis)
}

// Records what a method may have taken out of a dict that outside code has. By then all that
// matters is how many entries are left.
pub fn Heap.note_removal(edit self, dict: Value, method: Str) {
  :object(id) = dict.shape else return
  if method is not ("clear" | "pop" | "popitem") { return }
  @change(id, object => match edit object.content {
    :dict(entries) => if method == "clear" {
      entries.clear()
    } else if entries.keys().last() is some(key) {
      _ = entries.swap_remove(key)
    }
    :loose_dict(entries) => if method == "clear" { entries.clear() } else { _ = entries.pop() }
    else => {}
  })
}

fn Heap.add_items(edit self, id: Int, more: [Value]) -> Value {
  @change(id, object => if edit object.content is :sequence(_, items) { items.extend(more) })
  nothing()
}

// Forgets what's in the collections that `value` reaches, after a method that may have changed
// them.
pub fn Heap.blur(edit self, value: Value, arguments: [Value]) {
  var waiting: List<Value> = [value], seen = Set<Int>()
  while waiting.pop() is some(next) {
    @work += 1
    :object(id) = next.shape else continue
    if not seen.add(id) or @objects[id].content is :stand_in(_) | :outside(_) { continue }
    parts = @objects[id].content.parts()
    waiting.extend(parts)
    @change(id, object => object.content = :derived(parts + arguments))
  }
}
