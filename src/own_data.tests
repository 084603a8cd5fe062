// The test's own collections, after it has changed them or passed them through a builtin.
import ./trial { verdict_of }

const prices = "PRICES = \{Size.SMALL: 250, Size.LARGE: 400}"

test "a table's own values check nothing after a builtin, whatever its keys are" {
  head = each(
    "size, cents in sorted(PRICES.items())",
    "size, cents in sorted(PRICES.items(), key=rank, reverse=True)",
    "size, cents in reversed(list(PRICES.items()))",
    "size, cents in zip(PRICES, PRICES.values())",
    "size, cents in dict(PRICES).items()",
    "at, (size, cents) in enumerate(sorted(PRICES.items()), 1)",
  )
  expect verdict_of("for {head}:\n  assert cents > 0", prices) == "always_true"
  expect verdict_of("for {head}:\n  assert price(size) == cents", prices) == "effective"
}

test "what a builtin can't change about a list is no check" {
  claimed = each(
    "len(sorted(a)) == 3",
    "sorted(a)",
    "1 in sorted(a)",
    "any(a)",
    "len(list(zip(a, range(9, 0, -4)))) == 3",
    "zip(a, [])",
  )
  expect verdict_of("a = [f(), g(), 1]\nassert {claimed}") == "always_true"
  expect verdict_of("a = [f(), g()]\nassert sorted(a) == sorted(a)") == "self_comparison"
}

test "the order or the number of items is a check if outside code decides it" {
  claimed = each(
    "sorted(a) == a",
    "sorted(a)[0] == 1",
    "len(set(a)) == 3",
    "len(sorted(set(a))) == 3",
    "len(PRICES.keys()) == 2",
    "all(a)",
    "sum(reversed(a)) == 3",
  )
  expect verdict_of("a = [f(), g(), 1]\nassert {claimed}", prices) == "effective"
}

test "a loop over what a builtin leaves empty never runs" {
  body = each(
    "cases = range(5, 0, 1)",
    "cases = ''",
    "cases = zip([f(), g()], [])",
    "cases = zip([1, 2], [3, 4])\nlog(len(list(cases)))",
    "cases = enumerate([1, 2])\nfor case in cases:\n  log(case)",
    "cases = reversed([1])\nfor case in cases:\n  break",
  )
  expect verdict_of("{body}\nfor case in cases:\n  assert f(case)") == "bypassed"
  expect verdict_of("a = reversed([1, 2])\nfor b in a:\n  break\nfor b in a:\n  assert f(b)")
    == "effective"
}

test "any item may come first, unless their order is known" {
  rest = "\n  if a == 1:\n    break\n  assert f(a)"
  expect verdict_of("for a in {each("\{2, 1}", "sorted([2, 1])", "reversed([2, 1])")}:{rest}")
    == "bypassed"
  expect verdict_of("for a in {each("\{2, 3}", "sorted([1, 2], reverse=True)")}:{rest}")
    == "effective"
}
