// Operators, indexes and attributes. Each is worked out exactly where that's simple, and is
// otherwise left as a derived value.
part of values

// A key or an index that's certainly missing.
pub data NotFound { error: Text }

// Longer texts are left as derived values, which are cheap however large they are.
const max_known_text = 4096

fn Value.flag(self) -> Bool? {
  if @shape is :constant(:flag(flag)) { flag } else { none }
}

fn Value.integer(self) -> Int? {
  match @shape {
    :constant(:number(number)) => number
    :constant(:flag(flag)) => if flag { 1 } else { 0 }
    else => none
  }
}

// Returns a number only if a float holds it closely enough to compare it.
fn Value.real(self) -> F64? {
  real = if @shape is :constant(:spelled(text)) { try text.to_float() } else { F64(try @integer()) }
  if real.abs() < 1e15 { real } else { none }
}

fn Value.key(self) -> Constant? {
  if @integer() is some(number) { return :number(number) }
  if @shape is :constant(key) and key is not :spelled(_) { key } else { none }
}

pub fn Heap.make_dict(edit self, entries: [(Value, Value)]) -> Value { @make(@dict_of(entries)) }

fn Heap.dict_of(self, entries: [(Value, Value)]) -> Content {
  var known = Map<Constant, Value>()
  for (key, value) in entries {
    known_key = key.key() else return @loose_dict_of(entries)
    known[known_key] = value
  }

  :dict(known)
}

fn Heap.loose_dict_of(self, entries: [(Value, Value)]) -> Content {
  // Where a key is plainly written twice, the later value wins.
  :loose_dict(Map.of(entries, entry => (@key_or_identity(entry.0), entry)).values())
}

// Returns what a loop over this value would go through, if that's known.
pub fn Heap.items(edit self, value: Value) -> List<Value>? {
  items = match @visible(value) {
    some(:sequence(_, items)) => items.map(item => item.based_on(value.basis))
    some(:dict(entries)) => entries.map((key, _) => constant(key, value.basis))
    some(:loose_dict(entries)) => entries.map(((key, _)) => key.based_on(value.basis))
    else => return none
  }

  @work += items.size
  items
}

pub fn Heap.compare(edit self, relation: Relation, left: Value, right: Value) -> Value {
  // Comparing a value with itself gives a constant, so it can never count as a check.
  claim if left.shape == right.shape and relation is not (:member | :not_member) {
    result.shape is :constant(:flag(is_true))
      and is_true == (relation is :equal | :identical | :at_most | :at_least)
  }

  (first, second) = (@as_compared(left, right), @as_compared(right, left))
  positive = match relation {
    :equal | :not_equal => @equality("==", first, second)
    :identical | :not_identical => @equality("is", left, right)
    :less | :at_least => @less(first, second)
    :greater | :at_most => @less(second, first)
    :member | :not_member => @membership(left, right)
  }

  is_negated = relation is :not_equal | :not_identical | :at_least | :at_most | :not_member
  result = if is_negated { @negate(positive) } else { positive }
  result.caused_by(@causes_in([left, right]))
}

fn Heap.open_condition(edit self, operation: Str, left: Value, right: Value) -> Value {
  question = @stamp_for(operation, [left, right], none)
  @condition(question, [left, right])
}

// How far to compare collections inside collections, which may hold themselves.
const comparison_depth = 4

fn Heap.equality(edit self, operation: Str, left: Value, right: Value) -> Value {
  answer = if operation == "is" { @are_identical(left, right) } else { @equals(left, right) }
  if answer is some((are_equal, basis)) { return constant(:flag(are_equal), basis) }

  swapped = @recipe(operation, [right, left], none)
  if @stamps.has(swapped) {
    @open_condition(operation, right, left)
  } else {
    @open_condition(operation, left, right)
  }
}

// Two values that are equal needn't be one, as with two lists, or with 1 and True.
fn Heap.are_identical(edit self, left: Value, right: Value) -> (Bool, Basis)? {
  claim if left.shape == right.shape { result is some((true, _)) }

  are_constants = left.shape is :constant(_) and right.shape is :constant(_)
  if are_constants and left.flag() != right.flag() { return (false, basis_of([left, right])) }
  @are_equal(left, right, 0)
}

// Returns what `==` gives, and why, if that's known.
fn Heap.equals(edit self, left: Value, right: Value) -> (Bool, Basis)? {
  claim if left.shape == right.shape { result is some((true, _)) }

  if @are_equal(left, right, comparison_depth) is some(answer) { return answer }
  is_same = @is_same_value(left, right) or @is_around(left, right) or @is_around(right, left)
  if is_same { (true, basis_of([left, right]).with_also(:itself)) } else { none }
}

fn Heap.are_equal(edit self, left: Value, right: Value, depth: Int) -> (Bool, Basis)? {
  claim if left.shape == right.shape { result is some((true, _)) }

  @work += 1
  basis = basis_of([left, right])
  if @identity(left) == @identity(right) {
    return (true, if left.shape is :constant(_) { basis } else { basis.with_also(:itself) })
  }

  if left.shape is :subject(_) and right.shape is :subject(_) { return (false, basis) }
  if @repeats_a_name(left, right) { return (true, basis) }
  if left.key() is some(a) and right.key() is some(b) { return (a == b, basis) }
  if left.real() is some(a) and right.real() is some(b) { return (a == b, basis) }
  for (one, other) in [(left, right), (right, left)] {
    if one.shape == :constant(:nothing) and @is_always_true(other) { return (false, basis) }
  }

  if (try @family(left)) != (try @family(right)) { return (false, basis) }
  if @kind(left) is some(:iterator | :values) { return (left.shape == right.shape, basis) }

  first = try @items(left)
  second = try @items(right)
  if first.is_empty() != second.is_empty() { return (false, basis) }
  if depth == 0 or (@family(left) == "set" and not first.is_empty()) { return none }
  if first.size != second.size { return (false, basis) }

  var pairs = List<(Value, Value)>()
  for at, item in first {
    if @family(left) != "dict" {
      pairs.push((item, second[at]))
    } else {
      other = @entry(right, item) else return (false, basis)
      pairs.push((try @entry(left, item), other))
    }
  }

  @are_all_equal(pairs, basis, depth - 1)
}

fn Heap.are_all_equal(
  edit self,
  pairs: [(Value, Value)],
  start: Basis,
  depth: Int,
) -> (Bool, Basis)? {
  var basis = start, is_known = true
  for (left, right) in pairs {
    match @are_equal(left, right, depth) {
      some((true, why)) => basis = basis.with_also(why)
      some((false, why)) => return (false, why)
      none => is_known = false
    }
  }

  if is_known { (true, basis) } else { none }
}

pub fn Heap.has_known_keys(self, value: Value) -> Bool {
  @visible(value) is some(:sequence(_, _) | :dict(_))
}

pub fn Heap.is_collection(self, value: Value) -> Bool {
  @visible(value) is some(:sequence(_, _) | :loose_sequence(_, _) | :dict(_) | :loose_dict(_))
}

// Values of different families are never equal.
fn Heap.family(self, value: Value) -> Text? {
  match value.shape {
    :constant(:nothing) => "none"
    :constant(_) => "literal"
    :function(_) | :module(_) | :subject(_) | :parent(_, _) => "code"
    :object(_) if @stand_in(value)?.is_invented == false => "stand-in"
    :object(_) => match @visible(value) {
      some(:sequence(:keys, _)) => "set"
      some(:sequence(kind, _)) => kind.name
      some(:dict(_)) => "dict"
      else => none
    }
  }
}

fn Heap.entry(self, dict: Value, key: Value) -> Value? {
  some(:dict(entries)) = @visible(dict) else return none
  (try entries.get(try key.key())).based_on(dict.basis)
}

// Returns the value for one of the very keys that a dict was made with.
fn Heap.loose_entry(edit self, dict: Value, key: Value) -> Value? {
  some(:loose_dict(entries)) = @visible(dict) else return none
  size = entries.size
  found: Value? = entries.first_where(((own, _)) => own.shape == key.shape)?.1
  @work += size / 16
  (try found).based_on(dict.basis)
}

fn Heap.less(edit self, left: Value, right: Value) -> Value {
  basis = basis_of([left, right])
  if left.real() is some(a) and right.real() is some(b) { return constant(:flag(a < b), basis) }
  if @identity(left) == @identity(right) or @is_same_value(left, right) {
    return constant(:flag(false), basis.with_also(:itself))
  }

  if @is_count(left) and right.integer() is some(bound) and bound <= 0 {
    return constant(:flag(false))
  }

  if @is_count(right) and left.integer() is some(bound) and bound < 0 {
    return constant(:flag(true))
  }

  @open_condition("<", left, right)
}

fn Heap.is_count(self, value: Value) -> Bool {
  value.shape is :object(id) and @objects[id].content is :count(_)
}

fn Heap.membership(edit self, needle: Value, haystack: Value) -> Value {
  basis = basis_of([needle, haystack])
  if needle.shape is :constant(:text(part)) and haystack.shape is :constant(:text(whole)) {
    return constant(:flag(whole.contains(part)), basis)
  }

  if haystack.shape is :constant(_) { return @open_condition("in", needle, haystack) }
  items = @contents(haystack)?.values else return @open_condition("in", needle, haystack)
  var is_known = true
  for item in items {
    match @equals(needle, item) {
      some((true, why)) => return constant(:flag(true), why)
      some((false, _)) => {}
      none => is_known = false
    }
  }

  if is_known { constant(:flag(false), basis) } else { @open_condition("in", needle, haystack) }
}

pub fn Heap.calculate(edit self, operator: Str, left: Value, right: Value) -> Value {
  basis = basis_of([left, right])
  if left.integer() is some(a)
      and right.integer() is some(b)
      and integer_result(operator, a, b) is some(result) {
    return constant(:number(result), basis).caused_by(causes_of([left, right]))
  }

  if operator is "&" | "|" and left.flag() is some(a) and right.flag() is some(b) {
    result = if operator == "&" { a and b } else { a or b }
    return constant(:flag(result), basis).caused_by(causes_of([left, right]))
  }

  if operator == "+" and left.shape is :constant(:text(a)) and right.shape is :constant(:text(b)) {
    if a.size + b.size <= max_known_text { return constant(:text(a + b), basis) }
  }

  if operator == "*" and left.shape is :constant(:text(a)) and right.integer() is some(times) {
    if a.size <= max_known_text / max(times, 1) and times <= max_known_text {
      return constant(:text(a.repeat(max(times, 0))), basis)
    }
  }

  if operator == "-" and not @is_own_collection(left) and @is_same_value(left, right) {
    return @derive_as(:cancelled(left), operator, [left, right])
  }

  if @combine(operator, left, right) is some(content) {
    return @make_from(content, operator, [left, right])
  }

  // An outside value's operator may keep the collection that it's given.
  if @is_outside_object(left) and @is_own_collection(right) { @exposed.add(right.shape) }
  is_sum = operator is "+" | "|"
  result = if is_sum and (@can_be_joined(left) or @can_be_joined(right)) {
    @derive_as(:joined(@parts_to_join(left) + @parts_to_join(right)), operator, [left, right])
  } else if is_sum and (@is_filled(left) or @is_filled(right)) and not @any_outside([left, right]) {
    @derive_filled(operator, [left, right])
  } else if [left, right].all(
    operand => @is_own_collection(operand) and not @is_recallable(operand)
  ) {
    is_filled = is_sum and (@is_filled(left) or @is_filled(right))
    @derive_as(:unlisted([left, right], is_filled), operator, [left, right])
  } else {
    @derive(operator, [left, right])
  }

  if @gives_words(operator, left, right) { return @always_true(result) }
  recalled = @as_recalled(
    [left, right],
    (edit heap, earlier) => heap.calculate(operator, earlier[0], earlier[1]),
  )
  @recalling(result, recalled)
}

fn integer_result(operator: Str, a: Int, b: Int) -> Int? {
  match operator {
    "+" => a.checked_add(b)
    "-" => a.checked_sub(b)
    "*" => a.checked_mul(b)
    "**" if b >= 0 => a.checked_pow(b)
    "//" if b > 0 => a.floor_div(b)
    "%" if b > 0 => a.floor_mod(b)
    else => none
  }
}

fn position(key: Value, size: Size) -> Int? {
  at = try key.integer()
  if not -size <= at < size { return none }
  if at < 0 { at + size } else { at }
}

pub fn Heap.index(edit self, owner: Value, key: Value) -> Value {
  match @visible(owner) {
    some(:dict(_)) if key.key() is not none => @entry(owner, key)
      else fail NotFound { error: "KeyError" }
    some(:sequence(:list | :tuple | :range, items)) if key.integer() is not none => {
      items[position(key, items.size) else fail NotFound { error: "IndexError" }].based_on(
        owner.basis
      )
    }
    else => @slice(owner, key) else @loose_entry(owner, key) else {
      is_slice = @bounds(key) is not none and @visible(owner) is some(:joined(_) | :unlisted(_, _))
      result = if is_slice {
        @derive_collection("[]", [owner, key])
      } else {
        @derive("[]", [owner, key])
      }

      recalled =
        @as_recalled([owner, key], (edit heap, earlier) => heap.index(earlier[0], earlier[1]))
      return @recalling(result, recalled)
    }
  }
}

pub fn Heap.attribute(edit self, owner: Value, name: Str) -> Value {
  found = @unknown_attribute(owner, name)
  if owner.shape is :object(id) and @objects[id].is_from_stand_in {
    @from_stand_in(found)
  } else {
    found
  }
}

fn Heap.unknown_attribute(edit self, owner: Value, name: Str) -> Value {
  owner_name = @name_of(owner) else return @derive(".{name}", [owner])
  @work += owner_name.size / 16
  stamp = @stamp_for(".{name}", [owner], @epoch_of([owner]))
  @store(Object { content: :outside("{owner_name}.{name}"), stamp, truth: stamp, is_outside: true })
}
