// The test's own collections, after it has changed them or passed them through a builtin.
import ./trial { verdict_of }

const prices = "PRICES = \{Size.SMALL: 250, Size.LARGE: 400}"

test "a table's own values check nothing after a builtin, whatever its keys are" {
  head = each(
    "size, cents in sorted(PRICES.items())",
    "size, cents in sorted(PRICES.items(), key=rank, reverse=True)",
    "size, cents in reversed(list(PRICES.items()))",
    "size, cents in zip(PRICES, PRICES.values())",
    "size, cents in dict(PRICES).items()",
    "at, (size, cents) in enumerate(sorted(PRICES.items()), 1)",
  )
  expect verdict_of("for {head}:\n  assert cents > 0", prices) == "always_true"
  expect verdict_of("for {head}:\n  assert price(size) == cents", prices) == "effective"
}

test "what a builtin can't change about a list is no check" {
  claimed = each(
    "len(sorted(a)) == 3",
    "sorted(a)",
    "1 in sorted(a)",
    "any(a)",
    "len(list(zip(a, range(9, 0, -4)))) == 3",
    "zip(a, [])",
  )
  expect verdict_of("a = [f(), g(), 1]\nassert {claimed}") == "always_true"
  expect verdict_of("a = [f(), g()]\nassert sorted(a) == sorted(a)") == "self_comparison"
}

test "the order or the number of items is a check if outside code decides it" {
  claimed = each(
    "sorted(a) == a",
    "sorted(a)[0] == 1",
    "len(set(a)) == 3",
    "len(sorted(set(a))) == 3",
    "len(PRICES.keys()) == 2",
    "all(a)",
    "sum(reversed(a)) == 3",
  )
  expect verdict_of("a = [f(), g(), 1]\nassert {claimed}", prices) == "effective"
}

test "a loop over what a builtin leaves empty never runs" {
  body = each(
    "cases = range(5, 0, 1)",
    "cases = ''",
    "cases = zip([f(), g()], [])",
    "cases = zip([1, 2], [3, 4])\nlog(len(list(cases)))",
    "cases = enumerate([1, 2])\nfor case in cases:\n  log(case)",
    "cases = reversed([1])\nfor case in cases:\n  break",
  )
  expect verdict_of("{body}\nfor case in cases:\n  assert f(case)") == "bypassed"
  expect verdict_of("a = reversed([1, 2])\nfor b in a:\n  break\nfor b in a:\n  assert f(b)")
    == "effective"
}

test "any item may come first, unless their order is known" {
  rest = "\n  if a == 1:\n    break\n  assert f(a)"
  expect verdict_of("for a in {each("\{2, 1}", "sorted([2, 1])", "reversed([2, 1])")}:{rest}")
    == "bypassed"
  expect verdict_of("for a in {each("\{2, 3}", "sorted([1, 2], reverse=True)")}:{rest}")
    == "effective"
}

test "a loop over a collection that the test has emptied never runs" {
  emptied = each(
    "a = [f(), g()]\na.clear()",
    "a = [f()]\nb = a\nb.pop()",
    "a = [f()]\na.remove(g())",
    "a = [1, 2]\nwhile a:\n  a.pop(0)",
    "a = \{1, 1}\na.discard(1)",
    "a = \{f()}\na.pop()",
    "a = \{'b': 1}\na.clear()",
    "a = \{f()} - \{g()}\na.clear()",
    "a = ' '.split()",
    "a = ' '.strip().splitlines()",
    "a = \{'b': 1}\na.pop('b', None)",
    "a = [1]\nb = a.copy()\na.pop()\nb.append(2)",
  )
  expect verdict_of("{emptied}\nfor item in a:\n  assert h(item)") == "bypassed"
}

test "what the test has done to its own collection is no check" {
  body = each(
    "a = [f(), 1]\na.pop(0)\nassert a == [1]",
    "a = [f()]\na.insert(0, 1)\na.reverse()\nassert a[1] == 1",
    "a = [f(), g()]\na.sort()\nassert len(a) == 2",
    "a = [f(), g()]\na.remove(1)\nassert len(a) == 1",
    "a = [1, 2]\na[f()] = 3\nassert len(a) == 2",
    "a = \{'b': f()}\na.update(\{'c': 2})\nassert a.setdefault('c', 3) == 2",
    "a = \{}\na[f()] = 1\nassert a",
    "a = \{f(): 1} | \{g(): 1}\nfor b in a.values():\n  assert b",
  )
  expect verdict_of(body) == "always_true"
}

test "a change is a check where outside code decides its effect" {
  body = each(
    "a = [f(), g()]\na.sort()\nassert a.pop() == 1",
    "a = [1, 2]\na.remove(f())\nassert a == [1]",
    "a = [0, 0]\na[f()] = 1\nassert a[0] == 0",
    "a = \{'b': 0}\na[f()] = 1\nassert a['b'] == 0",
    "a = \{1}\na.discard(f())\nassert not a",
    "a = [1]\ntry:\n  a.remove(f())\nexcept ValueError:\n  fail()",
  )
  expect verdict_of(body) == "effective"
}

test "a loop over what a slice or an operator leaves empty never runs" {
  emptied = each(
    "a = [f(), g()][2:]",
    "a = sorted([f(), g()])[1:][:-1]",
    "a = 'ab'[1:1]",
    "a = (1, 2)[0:1:-1]",
    "a = [1, 2] * 0",
    "a = 'ab' * 0",
    "a = \{1} - \{1, 2}",
    "a = \{1} & \{2}",
    "a = b = \{1}\nb ^= \{1}",
    "a = b = [f()]\nb *= 0",
    "a = [1, 2]\na[:] = []",
  )
  expect verdict_of("{emptied}\nfor item in a:\n  assert h(item)") == "bypassed"
}

test "a slice or an operator's result is the test's own data" {
  claimed = each("a[1:] == [1]", "a[::-1][0] == 1", "len(2 * a + a) == 6", "set(a) | \{2}")
  expect verdict_of("a = [f(), 1]\nassert {claimed}") == "always_true"
  expect verdict_of("a = [f(), 1]\nassert a[:1] == [1]") == "effective"
}

test "a loop misses the items that its body takes out of its list" {
  body = "a = [1, 2]\nfor item in {each("a", "a[:]")}:"
  expected = if body.contains("[:]") { "effective" } else { "bypassed" }
  expect verdict_of("{body}\n  a.remove(item)\n  if item == 2:\n    assert f()") == expected
}

test "a collection that outside code has seen is taken to hold what the test left in it" {
  start = "a = [[1], [2, 3]]\nd = \{'none': [], 'some': [1]}\ng(a, d)"
  (change, source, expected) = each(
    ("pass", "a[1:]", "effective"),
    ("pass", "a[2:]", "bypassed"),
    ("pass", "sorted(a.copy())", "effective"),
    ("pass", "range(len(a) - 1)", "effective"),
    ("pass", "range(len(a) - 2)", "bypassed"),
    ("pass", "d['some']", "effective"),
    ("pass", "d['none']", "bypassed"),
    ("d['none'].append(1)", "d['none']", "effective"),
    ("d['some'] = []", "d['some']", "bypassed"),
    ("a.pop()", "a", "effective"),
    ("a.clear()", "a", "bypassed"),
    ("b = a\nb *= 0", "a", "bypassed"),
    ("b = zip([1], [2])\ng(b)", "b", "bypassed"),
    ("for b in a:\n  break", "b", "effective"),
    ("b = [] + rows()\ng(b)", "sorted(b)", "bypassed"),
  )
  expect verdict_of("{start}\n{change}\nfor item in {source}:\n  assert h(item)") == expected
}

test "a loop is sure to run over what's made from items without dropping them all" {
  source = each(
    "range(10 ** 3, 0, -1)",
    "sorted(range(1000))",
    "sorted([2.5, 1.5])",
    "'a b'.split()",
    "'\\na\\n'.strip().splitlines()",
    "'\\\\^-'",
    "range(len(PRICES))",
  )
  expect verdict_of("for item in {source}:\n  assert h(item)", prices) == "effective"
}

test "a loop that may or may not run over the test's own data is not understood" {
  start = each(
    "a = range(1000)[2000:]",
    "a = '\\n'.split()",
    "a = \{f(), 1} & \{2}",
    "a = \{1}\na.discard(f())",
    "a = [1] + rows()\na[:] = []",
    "b = [1]\ng(b)\na = [] + b\na[:] = []",
    "a = \{3, 1}\na.pop()\na.add(3)\na.pop()",
    "a = enumerate(range(1000))\nb = list(a)",
    "a = [1]\nmin([a, [2]]).clear()",
    "a = [[], [1]]\na = min(a)",
  )
  expect verdict_of("{start}\nfor item in a:\n  assert h(item)")
    == "? the verdict depends on a value that the checker can't work out"
}

test "what's made from the test's own collection stays its own, even if its items aren't known" {
  start = each(
    "a = \{f()}.difference([1])\na.add(2)",
    "a = sorted([1] + rows())\na.append(2)",
    "a = ([1] + rows())[1:]\na.append(2)",
    "a = []\na.extend(rows())\na.sort()\na.append(2)",
  )
  expect verdict_of("{start}\nfor item in a:\n  assert h(item)") == "effective"
}

test "a view or an iterator isn't understood once its source has changed or is shared" {
  start = each(
    "b = \{1: f()}\na = b.values()\nb.clear()",
    "b = [1]\na = zip(enumerate(b), [1])\nb.pop()",
    "a = reversed([f()])\nb = enumerate(a)",
  )
  expect verdict_of("{start}\n{each("for item in a:\n  assert h(item)", "assert not list(a)")}")
    == "? `a` is a view or an iterator, and the checker can't tell what's left in it"
  expect verdict_of("a = \{1: 2}\nfor b, c in a.items():\n  a[b] = f(c)\nassert a[1]")
    == "effective"
}

test "a list that has outside items added still has its own" {
  start = each(
    "a = [1] + rows()",
    "a = rows() + [1]",
    "a = [1]\na.extend(rows())",
    "a = [1]\na += rows()\na.append(2)",
    "a = \{1} | set(rows())",
  )
  expect verdict_of("{start}\n{each("pass", "g(a)")}\nfor item in a:\n  assert f(item)")
    == "effective"
  expect verdict_of("{start}\nfor item in a:\n  assert item > 0") == "always_true"
  expect verdict_of("{start}\nassert a") == "always_true"
  expect verdict_of("{start}\nassert len(a) == 5") == "effective"
}

test "an empty collection that has outside items added may stay empty" {
  start = each("a = [] + rows()", "a = []\na.extend(rows())", "a = \{}\na.update(rows())")
  expect verdict_of("{start}\nfor item in {each("a", "sorted(a)")}:\n  assert item") == "bypassed"
}

test "a list that outside code has seen is filled by any collection that has items" {
  more = each("[1]", "range(1)", "\{1: 2}.keys()", "\{1: 2}.values()")
  expect verdict_of("a = []\nlog(a)\na += {more}\nfor b in a:\n  assert f(b)") == "effective"
}
