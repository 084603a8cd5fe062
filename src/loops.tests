import ./trial { verdict_of }

test "a loop that may not run its assertion checks nothing" {
  body = each(
    "for a in f():\n  assert a",
    "for a in []:\n  assert f(a)",
    "for a in range(0):\n  assert f(a)",
    "for at, a in enumerate(f()):\n  assert a",
    "for a in [1, 2]:\n  if f(a):\n    continue\n  assert g(a)",
    "for a in [1, 2]:\n  break\n  assert g(a)",
    "for a in f():\n  if a:\n    fail()",
    "while f():\n  assert g()",
    "while f():\n  if g():\n    fail()",
    "for a in [1]:\n  if f():\n    break\nelse:\n  assert g()",
    "a = []\nfill(a)\nfor b in a:\n  assert b",
  )
  expect verdict_of(body) == "bypassed"
  expect verdict_of("bad = []\nfor a in f():\n  if a:\n    bad.append(a)\nassert not bad")
    == "always_true"
}

test "a loop that's sure to run its assertion is effective" {
  body = each(
    "for a, b in [(1, 2), (3, 4)]:\n  assert f(a) == b",
    "for a in range(1000000):\n  assert f(a)",
    "for a in 'xy':\n  assert f(a)",
    "for a, b in zip([1], [2]):\n  assert f(a) == b",
    "for a, b in \{'a': 1}.items():\n  assert f(a) == b",
    "for at, a in enumerate([f(), g()]):\n  if at == 1:\n    assert a",
    "a = [1, 2]\nb = f(a)\nfor c in a:\n  assert c in b",
    "a = f()\nif not a:\n  assert g()\nfor b in a:\n  assert b",
    "n = 0\nwhile n < 5:\n  if f():\n    g()\n  n += 1\nassert h()",
  )
  expect verdict_of(body) == "effective"
}

test "a loop is a check if the test fails without its items" {
  body = each(
    "for a in f():\n  if a == 3:\n    return\nfail()",
    "n = 0\nfor a in f():\n  n += 1\nassert n == 5",
    "n = 0.0\nfor a in f():\n  n += a\nassert n == 2.5",
    "b = set()\nfor a in f():\n  b.add(a)\nassert b == \{1, 2}",
    "b = []\nfor a in f():\n  b.append(a)\nassert sorted(b) == [1, 2]",
  )
  expect verdict_of(body) == "effective"
}

test "polling is a check only if it can give up and fail" {
  body = each(
    "for a in range(10):\n  if f():\n    return\nfail()",
    "for a in range(1000):\n  if f():\n    break\nelse:\n  fail()",
    "n = 0\nwhile not f():\n  n += 1\n  if n > 50:\n    fail()",
    "n = 0\nwhile True:\n  if f():\n    break\n  n += 1\n  assert n < 50",
  )
  expect verdict_of(body) == "effective"
  expect verdict_of(each("while not f():\n  g()", "while True:\n  if f():\n    break"))
    == "no_assertion"
}

test "a loop that can't be followed is not understood" {
  expect verdict_of("while True:\n  f()") == "? there's more to follow than --max-steps allows"
  expect verdict_of("n = 0\nfor a in range(500):\n  n += 1\nif n == 500:\n  assert f()")
    == "? the verdict depends on a value that the checker can't work out"
}
