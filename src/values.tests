test "an operation gives the same value until something may have changed" {
  var heap = Heap.new()
  cart = heap.unknown()
  first = heap.derive("size", [cart])
  second = heap.derive("size", [cart])
  heap.note_change()
  third = heap.derive("size", [cart])
  expect heap.identity(first) == heap.identity(second)
  expect heap.identity(first) != heap.identity(third)
}

test "a list is known until it's given to outside code, even inside another" {
  var heap = Heap.new()
  inner = heap.make(:sequence(:list, []))
  outer = heap.make(:sequence(:list, [inner]))
  expect heap.truth(inner) == :known(false, :plain) and not heap.any_outside([outer])
  _ = heap.share([outer])
  expect heap.truth(inner) == :open(true)
}

test "an answer is remembered, until its value is given away" {
  var heap = Heap.new()
  flag = heap.unknown()
  heap.settle(flag, true)
  opposite = heap.negate(flag)
  expect heap.truth(opposite, is_strict: true) == :known(false, :settled)
  heap.note_change()
  expect heap.truth(flag) == :known(true, :settled)
  expect heap.truth(flag, is_strict: true) == :open(true)
  _ = heap.share([flag])
  expect heap.truth(flag) == :open(true)
}

type Formula = first | second | truth(Bool) | opposite(Formula) | joined(Bool, Formula, Formula)

fn Formula.holds(self, first: Bool, second: Bool) -> Bool {
  match self {
    :first => first
    :second => second
    :truth(is_true) => is_true
    :opposite(inner) => not inner.holds(first, second)
    :joined(true, left, right) => left.holds(first, second) and right.holds(first, second)
    :joined(false, left, right) => left.holds(first, second) or right.holds(first, second)
  }
}

fn Formula.value(self, edit heap: Heap) -> Value {
  match self {
    :first => heap.outside_name("first")
    :second => heap.outside_name("second")
    :truth(is_true) => constant(:flag(is_true))
    :opposite(inner) => {
      operand = inner.value(edit heap)
      heap.negate(operand)
    }
    :joined(is_and, left, right) => {
      a = left.value(edit heap)
      b = right.value(edit heap)
      match heap.truth(a) {
        :known(is_true, _) => if is_true == is_and { b } else { a }
        :open(_) => heap.join(is_and, a, b)
      }
    }
  }
}

test "what's known about a condition is true" (
  settled: Formula,
  asked: Formula,
  first: Bool,
  second: Bool,
) {
  var heap = Heap.new()
  earlier = settled.value(edit heap)
  heap.settle(earlier, settled.holds(first, second))
  later = asked.value(edit heap)
  if heap.truth(later) is :known(is_true, _) { expect is_true == asked.holds(first, second) }
}

test "a condition that can't be false is known" {
  var heap = Heap.new()
  value = Formula.joined(false, :first, each(Formula.truth(true), Formula.opposite(:first)))
    .value(edit heap)
  expect heap.truth(value) == :known(true, :plain)
}
