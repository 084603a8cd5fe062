// The language's own calls. Each is worked out where that's simple, and is otherwise left as a
// derived value.
part of values

// A longer range is left as a derived value, which is cheap however large it is.
const max_known_range = 100

// Returns the result of a call that changes nothing. Its labels are a part of `name`.
pub fn Heap.call_pure(edit self, name: Str, arguments: [Value]) -> Value {
  result = @result_of(name, arguments)
  if name.cut(' ').0 is "enumerate" | "reversed" | "zip" and result.shape is :object(id) {
    @objects[id].edit_value(object => object.is_iterator = true)
    for argument in arguments {
      // An iterator that's wrapped is only used up as the new one is read.
      if argument.shape is :object(inner) and @objects[inner].is_iterator { @spoil(inner) }
      @note_view(result, argument)
    }
  }

  if reads_items(name) {
    for argument in arguments { @leave_in_iterator(argument, Items { values: [] }) }
  }

  result
}

// These use up an iterator that they're given.
const readers: List<Text> = [
  "all", "any", "dict", "list", "max", "min", "set", "sorted", "sum", "tuple",
]

pub fn reads_items(name: Str) -> Bool { readers.has(name.cut(' ').0) }

fn Heap.result_of(edit self, name: Str, arguments: [Value]) -> Value {
  if @known_result(name, arguments) is some(result) {
    if not name.ends_with("approx") { @stamp_if_loose(result, "{name}()", arguments) }
    return result.based_on(basis_of(arguments))
  }

  result = if @keeps_items(name, arguments) {
    @derive_filled("{name}()", arguments)
  } else if name.cut(' ').0 is "dict" | "list" | "set" | "sorted" {
    @derive_collection("{name}()", arguments)
  } else if name.cut(' ').0 is "approx" | "pytest.approx" {
    @derive_as(:around(arguments), "{name}()", arguments)
  } else {
    @derive("{name}()", arguments)
  }

  if name == "len" and arguments is [counted] and result.shape is :object(id) {
    @objects[id].edit_value(object => object.content = :count(counted))
  }

  recalled = @as_recalled(arguments, (edit heap, earlier) => heap.call_pure(name, earlier))
  @recalling(result, recalled)
}

// Returns whether a call's result has items, although it isn't worked out.
fn Heap.keeps_items(self, name: Str, arguments: [Value]) -> Bool {
  match (name.cut(' ').0, arguments) {
    ("dict" | "enumerate" | "list" | "reversed" | "set" | "sorted" | "tuple", [source, ..]) =>
      @is_filled(source)
    ("zip", [_, ..]) => arguments.all(source => @is_filled(source))
    ("range", [end]) if @visible(end) is some(:count(counted)) => @is_filled(counted)
    ("range", _) => range_of(arguments) is some(range) and range.size > 0
    else => false
  }
}

fn Heap.known_result(edit self, name: Str, arguments: [Value]) -> Value? {
  match (name, arguments) {
    ("approx" | "pytest.approx", [value]) => value
    ("abs" | "round", [value, ..]) => @as_cancelled(value)
    ("bool", [value]) => @condition(@question(value), [value]).caused_by(causes_of([value]))
    ("range", _) => {
      range = try range_of(arguments)
      if range.size > max_known_range { return none }
      @make(
        :sequence(:range, List.filled_by(range.size, at => number(range.start + at * range.step)))
      )
    }
    ("list" | "tuple" | "set", []) => @make(:sequence(try Sequence.from_name(name), []))
    ("list" | "tuple" | "set", [source]) =>
      @make_sequence(try Sequence.from_name(name), try @contents(source))
    ("dict", [source]) => @make_dict(try @entries(source))
    ("len", [source]) => {
      if @visible(source) is some(:sequence(:list | :tuple | :range, known)) {
        return number(known.size)
      }

      if @visible(source) is some(:dict(entries)) { return number(entries.size) }
      items = try @contents(source)
      if items.is_counted { constant(:number(items.values.size)) } else { none }
    }
    ("sum", [source]) => if (try @contents(source)).values.is_empty() { number(0) } else { none }
    ("all" | "any", [source]) => @all_or_any(name == "all", (try @contents(source)).values)
    ("reversed", [source]) => {
      items = try @contents(source)
      @make_sequence(:iterator, Items { ..items, values: items.values.reversed() })
    }
    ("enumerate", [source]) => @enumerate(source, 0)
    ("enumerate" | "enumerate start=", [source, start]) => @enumerate(source, try start.integer())
    ("zip", [_, ..]) => @zip(arguments)
    (_, [source, ..]) if name.cut(' ').0 == "sorted" => {
      items = try @contents(source)
      @make_sequence(:list, try @sorted(items, name.trim_prefix("sorted"), arguments[1..]))
    }
    else => none
  }
}

fn number(value: Int) -> Value { constant(:number(value)) }

type Range { start: Int, step: Int, size: Int }

fn range_of(arguments: [Value]) -> Range? {
  (start, end, step) = match arguments {
    [last] => (0, try last.integer(), 1)
    [first, last] => (try first.integer(), try last.integer(), 1)
    [first, last, stride] => (try first.integer(), try last.integer(), try stride.integer())
    else => return none
  }

  if step == 0 { return none }
  distance = try if step > 0 { end.checked_sub(start) } else { start.checked_sub(end) }
  size = if distance <= 0 { 0 } else { (distance - 1) / (try step.checked_mul(step.sign())) + 1 }
  Range { start, step, size }
}

fn Heap.all_or_any(edit self, is_all: Bool, items: [Value]) -> Value? {
  var known = List<Value>(), decisive = List<Value>()
  for item in items {
    question = @question(item)
    if question.abs() != certainly { continue }
    known.push(item)
    if (question == certainly) != is_all { decisive.push(item) }
  }

  if known.size < items.size and decisive.is_empty() { return none }
  constant(:flag(decisive.is_empty() == is_all), basis_of(items)).caused_by(@causes_in(known))
}

fn Heap.enumerate(edit self, source: Value, start: Int) -> Value? {
  items = try @contents(source)
  var pairs = List<Value>()
  for at, item in items.values {
    position = if items.is_ordered {
      number(try start.checked_add(at))
    } else {
      @derive("position {at} from {start}", [source])
    }

    pairs.push(@make(:sequence(:tuple, [position, item])))
  }

  @make_sequence(:iterator, Items { ..items, values: pairs })
}

fn Heap.zip(edit self, sources: [Value]) -> Value? {
  var columns = List<List<Value>>(), is_counted = true
  for source in sources {
    items = try @contents(source)
    is_counted = is_counted and items.is_counted
    columns.push(
      if items.is_ordered { items.values } else { @some_items(items.values.size, [source]) }
    )
  }

  var rows = List<Value>()
  for at in 0..(try columns.map(column => column.size).min()) {
    rows.push(@make(:sequence(:tuple, columns.map(column => column[at]))))
  }

  @make_sequence(:iterator, Items { values: rows, is_counted })
}

// `labels` are those of `options`. Returns none if the order is certain, but isn't worked out.
fn Heap.sorted(edit self, take items: Items, labels: Str, options: [Value]) -> Items? {
  if items.values.size <= 1 { return items }
  var ranked = items.values.filter_map(item => (try @rank(item), item))
  is_reversed = if labels == " reverse=" and options is [flag] { flag.flag() } else { false }
  is_plain = items.values.all(item => item.shape is :constant(_))
  is_certain = ranked.size == items.values.size
    and labels is "" | " reverse="
    and (is_plain or Set.of(ranked.map(((rank, _)) => rank)).size == ranked.size)
  if not is_certain or is_reversed is none {
    return if @any_outside(items.values + options) {
      Items { ..items, is_ordered: false }
    } else {
      none
    }
  }

  ranked.sort_by(((rank, _)) => rank)
  if is_reversed == true { ranked.reverse() }
  Items { values: ranked.map(((_, item)) => item) }
}

// Returns what a number or a text is sorted by. A tuple is sorted by its first item, if no other
// has the same.
fn Heap.rank(self, item: Value) -> (Int, Text)? {
  first = if @visible(item) is some(:sequence(:tuple, [head, ..])) { head } else { item }
  if first.shape is :constant(:text(text)) { (0, text) } else { (try first.integer(), "") }
}
