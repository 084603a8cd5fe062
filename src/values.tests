test "an operation gives the same value until something may have changed" {
  var heap = Heap.new()
  cart = heap.unknown()
  first = heap.derive("size", [cart])
  second = heap.derive("size", [cart])
  heap.note_change()
  third = heap.derive("size", [cart])
  expect heap.identity(first) == heap.identity(second)
  expect heap.identity(first) != heap.identity(third)
}

test "a list is known until it's given to outside code, even inside another" {
  var heap = Heap.new()
  inner = heap.make(:sequence(:list, []))
  outer = heap.make(:sequence(:list, [inner]))
  expect heap.truth(inner) == :known(false, :plain) and not heap.any_outside([outer])
  _ = heap.share([outer])
  expect heap.truth(inner) == :open(true)
}

test "an answer is remembered, until its value is given away" {
  var heap = Heap.new()
  flag = heap.unknown()
  heap.settle(flag, true)
  opposite = heap.negate(flag)
  expect heap.truth(opposite, is_strict: true) == :known(false, :settled)
  heap.note_change()
  expect heap.truth(flag) == :known(true, :settled)
  expect heap.truth(flag, is_strict: true) == :open(true)
  _ = heap.share([flag])
  expect heap.truth(flag) == :open(true)
}

type Formula = first | second | truth(Bool) | opposite(Formula) | joined(Bool, Formula, Formula)

fn Formula.holds(self, first: Bool, second: Bool) -> Bool {
  match self {
    :first => first
    :second => second
    :truth(is_true) => is_true
    :opposite(inner) => not inner.holds(first, second)
    :joined(true, left, right) => left.holds(first, second) and right.holds(first, second)
    :joined(false, left, right) => left.holds(first, second) or right.holds(first, second)
  }
}

fn Formula.value(self, edit heap: Heap) -> Value {
  match self {
    :first => heap.outside_name("first")
    :second => heap.outside_name("second")
    :truth(is_true) => constant(:flag(is_true))
    :opposite(inner) => {
      operand = inner.value(edit heap)
      heap.negate(operand)
    }
    :joined(is_and, left, right) => {
      a = left.value(edit heap)
      b = right.value(edit heap)
      match heap.truth(a) {
        :known(is_true, _) => if is_true == is_and { b } else { a }
        :open(_) => heap.join(is_and, a, b)
      }
    }
  }
}

test "what's known about a condition is true" (
  settled: Formula,
  asked: Formula,
  first: Bool,
  second: Bool,
) {
  var heap = Heap.new()
  earlier = settled.value(edit heap)
  heap.settle(earlier, settled.holds(first, second))
  later = asked.value(edit heap)
  if heap.truth(later) is :known(is_true, _) { expect is_true == asked.holds(first, second) }
}

test "what's worked out from several conditions together is true" (
  settled: List<Formula>,
  first: Bool,
  second: Bool,
) {
  var heap = Heap.new()
  for formula in settled {
    value = formula.value(edit heap)
    heap.settle(value, formula.holds(first, second))
  }

  for formula in settled + [Formula.first, :second] {
    value = formula.value(edit heap)
    if heap.truth(value) is :known(is_true, _) { expect is_true == formula.holds(first, second) }
  }
}

test "a condition that can't be false is known" {
  var heap = Heap.new()
  value = Formula.joined(false, :first, each(Formula.truth(true), Formula.opposite(:first)))
    .value(edit heap)
  expect heap.truth(value) == :known(true, :plain)
}

fn Heap.verdict(edit self, relation: Relation, left: Value, right: Value) -> Truth {
  result = @compare(relation, left, right)
  @truth(result)
}

test "no comparison of a value with itself is open" {
  var heap = Heap.new()
  value = heap.unknown()
  relation = each(Relation.all.filter(relation => relation is not (:member | :not_member)))
  expect heap.verdict(relation, value, value)
    == :known(relation is :equal | :identical | :at_most | :at_least, :itself)
}

test "known numbers compare as numbers do" (a: i8, b: i8) {
  var heap = Heap.new()
  (relation, expected) = each(
    (Relation.equal, a == b),
    (Relation.not_equal, a != b),
    (Relation.less, a < b),
    (Relation.at_most, a <= b),
    (Relation.greater, a > b),
    (Relation.at_least, a >= b),
  )
  expect heap.verdict(relation, number(a), number(b)) == :known(expected, :plain)
  expect heap.verdict(relation, number(a), constant(:spelled("{b}.0"))) == :known(expected, :plain)
}

test "collections are compared item by item" {
  var heap = Heap.new()
  unknown = heap.unknown()
  list = heap.make(:sequence(:list, [unknown, number(1)]))
  same = heap.make(:sequence(:list, [unknown, number(1)]))
  maybe = heap.make(:sequence(:list, [number(2), number(1)]))
  tuple = heap.make(:sequence(:tuple, [unknown, number(1)]))
  expect heap.verdict(:equal, list, same) == :known(true, :itself)
  expect heap.verdict(:equal, list, maybe) == :open(true)
  expect heap.verdict(:equal, list, tuple) == :known(false, :plain)
  expect heap.verdict(:member, unknown, list) == :known(true, :itself)
  expect heap.verdict(:member, number(3), list) == :open(true)
}

test "a list that holds itself can be compared" {
  var heap = Heap.new()
  first = heap.make(:sequence(:list, []))
  second = heap.make(:sequence(:list, []))
  for list in [first, second] { _ = heap.call_method(list, "append", [list]) }
  expect heap.verdict(:equal, first, second) == :open(false)
}

test "a dict remembers what's put in it" {
  var heap = Heap.new()
  dict = heap.make_dict([])
  expect heap.index(dict, number(1)) fails NotFound { error: "KeyError" }
  expect heap.put(dict, number(1), number(5)) and heap.index(dict, number(1)) == number(5)
  expect heap.call_pure("len", [dict]) == number(1)
}

test "a length is never negative" {
  var heap = Heap.new()
  unknown = heap.unknown()
  length = heap.call_pure("len", [unknown])
  expect heap.verdict(:at_least, length, number(0)) == :known(true, :plain)
  expect heap.verdict(:greater, length, number(0)) == :open(true)
}

test "arithmetic that overflows is left unknown" {
  var heap = Heap.new()
  expect heap.calculate("*", number(6), number(7)) == number(42)
  expect heap.calculate("+", number(Int.max_value()), number(1)).shape is :object(_)
}
