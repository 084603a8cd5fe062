// The methods of the test's own collections.
part of values

// These change nothing, and their result has items if their collection or text has.
const keepers: List<Text> = [
  "copy", "items", "keys", "values", "union", "encode", "lower", "upper", "split", "splitlines",
  "strip",
]

// These change nothing either.
const lookups: List<Text> = [
  "count", "get", "index", "difference", "intersection", "symmetric_difference", "isdisjoint",
  "issubset", "issuperset",
]

// These change a collection, but take nothing out of it.
const adders: List<Text> = [
  "add", "append", "extend", "insert", "reverse", "setdefault", "sort", "update", "+=", "|=",
]

const removers: List<Text> = [
  "clear", "discard", "pop", "popitem", "remove", "difference_update", "intersection_update",
  "symmetric_difference_update", "-=", "&=", "^=", "*=",
]

pub fn may_change_owner(method: Str) -> Bool { adders.has(method) or removers.has(method) }

fn is_operator(method: Str) -> Bool { method.ends_with("=") and not method.has(' ') }

// Calls a method of a text or of one of the test's own collections. Its labels are a part of
// `name`, and an operator such as += counts as one. Returns none for any other call, and for one
// that changes what outside code has.
pub fn Heap.call_method(edit self, owner: Value, name: Str, arguments: [Value]) -> Value? {
  is_constant = owner.shape is :constant(_)
  if not is_constant and not @is_own_collection(@recall(owner)) { return none }
  if is_constant and is_operator(name) { return none }  // It can't change in place.
  if @known_method(owner, name, arguments) is some(result) { return result }
  if @text_method(owner, name, arguments) is some(result) { return result }

  method = name.cut(' ').0
  if method == "format" and owner.wording() is some(format) {
    return @fill_in(format, arguments, labels: name.trim_prefix(method)).based_on(owner.basis)
  }

  operands = [owner] + arguments
  if may_change_owner(method) {
    is_fixed = is_constant or @kind(owner) is some(:tuple | :range)
    if is_fixed or @visible(owner) is none or @is_recallable(owner) { return none }
    return @join_on(owner, method, arguments) else @blur_by(owner, method, arguments)
  }

  if not (is_constant or keepers.has(method) or lookups.has(method)) { return none }
  result = if keepers.has(method)
      and @is_filled(owner)
      and (method != "strip" or arguments.is_empty()) {
    @derive_filled(".{name}()", operands)
  } else if not is_constant
      and (keepers.has(method) or method.ends_with("difference") or method == "intersection") {
    @derive_collection(".{name}()", operands)
  } else {
    @derive(".{name}()", operands)
  }

  recalled =
    @as_recalled(operands, (edit heap, earlier) => heap.call_method(earlier[0], name, earlier[1..]))
  @recalling(result, recalled)
}

// Only ASCII is worked out, since other texts have more kinds of whitespace.
fn Heap.text_method(edit self, owner: Value, name: Str, arguments: [Value]) -> Value? {
  :constant(:text(text)) = owner.shape else return none
  @work += text.size / 16
  if not text.bytes.all(byte => byte is ' '..='~' | '\n' | '\t') { return none }
  pieces: List<Text> = match (name, arguments) {
    ("strip", []) => return constant(:text(text.trim()), owner.basis)
    ("split", []) => text.words().map(word => "{word}")
    ("splitlines", []) => text.lines().map(line => "{line}")
    ("split", [Value { shape: :constant(:text(gap)), .. }]) if not gap.is_empty() =>
      text.split_text(gap).map(piece => "{piece}")
    else => return none
  }

  @make(:sequence(:list, pieces.map(piece => constant(:text(piece))))).based_on(owner.basis)
}

// Handles a method that adds items or sorts them, where those or the collection's own aren't all
// known.
fn Heap.join_on(edit self, owner: Value, method: Str, arguments: [Value]) -> Value? {
  if method is "sort" | "reverse"
      and @visible(owner) is some(:joined(parts))
      and not parts.any(part => @is_filled(@recall(part))) {
    @refill(owner, :joined([@derive(method, copy parts)]))
    return nothing()
  }

  [argument] = arguments else return none
  more = match method {
    "append" | "add" => @make(:sequence(:list, [argument]))
    "extend" | "update" | "+=" | "|=" => argument
    else => return none
  }

  if not @can_be_joined(owner) and @question(owner) != -certainly { return none }
  added = @parts_to_join(more)
  if @visible(owner) is some(:joined(_)) {
    @edit_content(owner, content => if edit content is :joined(parts) { parts.extend(added) })
  } else {
    @refill(owner, :joined(@parts_to_join(owner) + added))
  }

  nothing()
}

// Forgets what's in a collection, after a method whose effect isn't worked out.
fn Heap.blur_by(edit self, owner: Value, method: Str, arguments: [Value]) -> Value {
  is_filled = if @visible(owner) is some(:joined(_)) {
    false
  } else if adders.has(method) {
    @is_filled(owner)
      or method is "add" | "append" | "insert" | "setdefault"
      or (arguments is [more] and @is_filled(more))
  } else {
    method is "discard" | "pop" and @contents(owner) is some(items) and items.values.size > 1
  }

  parts = (@visible(owner) else panic("only a visible collection is blurred")).parts() + arguments
  @work += parts.size
  @refill(owner, :unlisted(parts, is_filled))
  if method == "clear" and arguments.is_empty() { @refill(owner, :joined([])) }
  @derive(".{method}()", [owner])
}

fn Heap.known_method(edit self, owner: Value, name: Str, arguments: [Value]) -> Value? {
  if name is "keys" | "values" | "items" | "copy"
      and arguments.is_empty()
      and @kind(owner) is none {
    return @view_of_dict(owner, name)
  }

  match (@kind(owner), name, arguments) {
    (some(:list), "append", [item]) | (some(:set), "add", [item]) =>
      @add_items(owner, Items { values: [item] })
    (some(:list), "extend" | "+=", [more]) | (some(:set), "update", [more]) =>
      @add_items(owner, try @go_through(more))
    (some(:list), "insert", [before, item])
        if @visible(owner) is some(:sequence(_, known)) and before.integer() is some(at) => {
      size = known.size
      @work += size / 64
      @edit_content(owner, content => if edit content is :sequence(_, items) {
        items.insert(place_of(at, size, is_forward: true), item)
      })

      nothing()
    }
    (_, _, [operand]) if is_operator(name) => @update(owner, name.trim_suffix("="), operand)
    (some(:set), "union" | "difference" | "intersection", [other]) => {
      operator = match name {
        "union" => "|"
        "difference" => "-"
        else => "&"
      }

      others = @make_sequence(:set, try @contents(other))
      @make(try @combine(operator, owner, others))
    }
    (some(kind), "copy", []) => @make_sequence(kind, try @contents(owner))
    (some(:list), _, _) => @call_list_method(owner, name, arguments)
    (some(:set), _, _) => @call_set_method(owner, name, arguments)
    (some(_), _, _) => none
    (none, _, _) => @call_dict_method(owner, name, arguments)
  }
}

// Changes what's in a collection.
fn Heap.edit_content(edit self, owner: Value, apply: fn(edit Content)) {
  :object(id) = owner.shape else panic("a collection is an object")
  @change(id, object => {
    apply(edit object.content)
    object.recalled = none
  })

  if @objects[id].is_lent { @exposed.add(owner.shape) }
  for view in @views.swap_remove(id) else [] { @spoil(view) }
}

fn Heap.refill(edit self, owner: Value, take content: Content) {
  @edit_content(owner, own => own = copy content)
}

fn Heap.add_items(edit self, owner: Value, more: Items) -> Value {
  if more.is_exact() and @visible(owner) is some(:sequence(_, _)) {
    @edit_content(owner, content => if edit content is :sequence(_, items) {
      items.extend(more.values)
    })
  } else {
    kind = @kind(owner) else panic("only a sequence is added to")
    items = @contents(owner) else panic("a sequence has contents")
    @refill(owner, items.followed_by(more).held_by(kind))
  }

  nothing()
}

fn Items.followed_by(take self, more: Items) -> Items {
  Items {
    is_ordered: @is_ordered and more.is_ordered,
    is_counted: @is_counted and more.is_counted,
    values: @values + more.values,
  }
}

fn Heap.call_list_method(edit self, owner: Value, name: Str, arguments: [Value]) -> Value? {
  var items = try @contents(owner), result = nothing()
  size = items.values.size
  match (name, arguments) {
    ("clear", []) => items.values.clear()
    ("insert", [before, item]) => if before.integer() is some(at) {
      items.values.insert(place_of(at, size, is_forward: true), item)
    } else {
      items = Items { ..items, values: @some_items(size + 1, [owner] + arguments) }
    }
    ("reverse", []) => items.values.reverse()
    ("pop", [] | [_]) => {
      key = arguments.first() else number(-1)
      if key.integer() is none or not items.is_ordered {
        result = @take_any(edit items, owner, arguments, error: "IndexError")
      } else {
        result = items.values.remove(position(key, size) else fail NotFound { error: "IndexError" })
      }
    }
    ("remove", [item]) => match @find_item(items, item) {
      :at(at) => _ = items.values.remove(at)
      :absent => fail NotFound { error: "ValueError" }
      :unsure => _ = @take_any(edit items, owner, arguments, error: "ValueError")
    }
    _ if name.cut(' ').0 == "sort" =>
      items = try @sorted(items, name.trim_prefix("sort"), arguments)
    else => return none
  }

  @refill(owner, items.held_by(:list))
  result
}

fn Heap.call_set_method(edit self, owner: Value, name: Str, arguments: [Value]) -> Value? {
  var items = try @contents(owner), result = nothing()
  match (name, arguments) {
    ("clear", []) => items.values.clear()
    ("pop", []) if items.values.size <= 1 or @any_outside([owner]) =>
      result = @take_any(edit items, owner, [], error: "KeyError")
    ("remove" | "discard", [item]) => match (@find_item(items, item), name) {
      (:at(at), _) => _ = items.values.remove(at)
      (:absent, "remove") => fail NotFound { error: "KeyError" }
      (:absent, _) => {}
      (:unsure, "remove") => _ = @take_any(edit items, owner, arguments, error: "KeyError")
      (:unsure, _) => return none
    }
    else => return none
  }

  @refill(owner, items.held_by(:set))
  result
}

// Takes one item out and returns it, without saying which it was.
fn Heap.take_any(
  edit self,
  edit items: Items,
  owner: Value,
  arguments: [Value],
  error: Str,
) -> Value {
  if items.values.size > 1 {
    items.values = @some_items(items.values.size, [owner] + arguments)
  }

  items.values.pop() else fail NotFound { error }
}

type Finding = at(Int) | absent | unsure

// Looks for the first item that's equal to `wanted`. Where equal items would be one, any will do.
fn Heap.find_item(edit self, items: Items, wanted: Value) -> Finding {
  var finding = Finding.absent
  for at, item in items.values {
    match @are_equal(item, wanted, comparison_depth) {
      some((true, _)) if finding == :absent or not items.is_counted => return :at(at)
      some((false, _)) => {}
      else => finding = :unsure
    }
  }

  finding
}

fn Heap.call_dict_method(edit self, owner: Value, name: Str, arguments: [Value]) -> Value? {
  if name == "get" and arguments is [key] | [key, _] {
    if @loose_entry(owner, key) is some(value) { return value }
    if @family(owner) != "dict" or key.key() is none { return none }
    return @entry(owner, key) else arguments.get(1) else constant(:nothing, owner.basis)
  }

  var entries = try @entries(owner), result = nothing()
  match (name, arguments) {
    ("clear", []) => entries.clear()
    ("update", [other]) => entries = try @merged(entries, try @entries(other))
    ("popitem", []) => {
      (key, value) = entries.pop() else fail NotFound { error: "KeyError" }
      result = @make(:sequence(:tuple, [key, value]))
    }
    ("pop" | "setdefault", [key] | [key, _]) => {
      keys = try @contents(owner)
      match (@find_item(keys, key), name, arguments.get(1)) {
        (:at(at), "pop", _) => result = entries.remove(at).1
        (:at(at), _, _) => return entries[at].1
        (:absent, "pop", fallback) => return fallback else fail NotFound { error: "KeyError" }
        (:absent, _, fallback) => {
          result = fallback else nothing()
          entries.push((key, result))
        }
        (:unsure, "pop", none) => {
          if entries.size > 1 { entries = @some_entries(entries.size, [owner, key]) }
          result = (entries.pop() else panic("a key can only be in doubt if there is one")).1
        }
        (:unsure, _, _) => return none
      }
    }
    else => return none
  }

  @refill(owner, @dict_of(entries))
  result
}

fn Heap.some_entries(edit self, count: Int, sources: [Value]) -> List<(Value, Value)> {
  @some_items(2 * count, sources).chunks(2).map(pair => (pair[0], pair[1]))
}

// Beyond this size, a dict isn't followed through a change that may touch any of its entries.
const max_doubtful_entries = 100

// Where a later key may or may not be an earlier one, that one's value is in doubt.
fn Heap.merged(
  edit self,
  earlier: [(Value, Value)],
  later: [(Value, Value)],
) -> List<(Value, Value)>? {
  var entries = earlier + later
  if earlier.is_empty() or entries.all(((key, _)) => key.key() is not none) { return entries }
  if entries.size > max_doubtful_entries { return none }
  for edit entry in entries[..earlier.size] {
    for (key, value) in later {
      is_harmless =
        value.shape == entry.1.shape or @are_equal(entry.0, key, comparison_depth) is not none
      if not is_harmless {
        entry.1 = @derive("replaced", [key, value, entry.0, entry.1])
      }
    }
  }

  entries
}

// Stores `owner[key] = value`, and returns false if the effect of that isn't known.
pub fn Heap.put(edit self, owner: Value, key: Value, value: Value) -> Bool {
  if @family(owner) == "dict" and key.key() is some(known_key) {
    @edit_content(owner, content => if edit content is :dict(entries) {
      entries[known_key] = value
    })

    return true
  }

  if @visible(owner) is some(:sequence(:list, known)) and position(key, known.size) is some(at) {
    @edit_content(owner, content => if edit content is :sequence(_, items) { items[at] = value })
    return true
  }

  if @kind(owner) == :list and @kind(key) == :tuple {
    if @put_slice(owner, key, value) is none { _ = @blur_by(owner, "clear", [key, value]) }
    return true
  }

  if @kind(owner) == :list and @contents(owner) is some(items) {
    values = @some_items(items.values.size, [owner, key, value])
    @refill(owner, Items { ..items, values }.held_by(:list))
    return true
  }

  if @visible(owner) is some(:unlisted(_, _) | :joined(_)) {
    _ = @blur_by(owner, if @kind(key) == :tuple { "clear" } else { "insert" }, [key, value])
  } else if @merged(@entries(owner) else return false, [(key, value)]) is some(merged) {
    @refill(owner, @dict_of(merged))
  } else {
    _ = @blur_by(owner, "setdefault", [key, value])
  }

  true
}

// Returns a dict's keys with their values, if those are known.
fn Heap.entries(edit self, dict: Value) -> List<(Value, Value)>? {
  entries = match @visible(dict) {
    some(:dict(entries)) => entries.map((key, value) => (constant(key), value))
    some(:loose_dict(entries)) => copy entries
    else => return none
  }

  @work += entries.size
  entries.map(((key, value)) => (key.based_on(dict.basis), value.based_on(dict.basis)))
}

// Returns the result of `keys`, `values`, `items` or `copy`.
fn Heap.view_of_dict(edit self, dict: Value, name: Str) -> Value? {
  entries = try @entries(dict)
  if name == "copy" { return @make_dict(entries).based_on(dict.basis) }
  var items = List<Value>()
  for (key, value) in entries {
    items.push(match name {
      "keys" => key
      "values" => value
      else => @make(:sequence(:tuple, [key, value])).based_on(dict.basis)
    })
  }

  is_counted = items.size <= 1 or @family(dict) == "dict"
  view = @make_sequence(if name == "values" { :values } else { :keys }, Items {
    values: items,
    is_counted,
  })

  @note_view(view, dict)
  view.based_on(dict.basis)
}

// Forgets what's in the collections that `value` reaches, after a method that may have changed
// them.
pub fn Heap.blur(edit self, value: Value, arguments: [Value]) {
  var waiting: List<Value> = [value], seen = Set<Int>()
  while waiting.pop() is some(next) {
    @work += 1
    :object(id) = next.shape else continue
    if not seen.add(id) or @objects[id].content is :stand_in(_) | :outside(_) { continue }
    parts = @objects[id].content.parts()
    waiting.extend(parts)
    @change(id, object => object.content = :derived(parts + arguments))
  }
}
