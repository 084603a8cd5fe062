import ./trial { remarks_on }

test "an effective test's idle assertions are pointed out" {
  (rest, note) = each(
    (
      "try:\n  assert g()\nexcept AssertionError:\n  pass",
      "`assert g()` can fail without failing the test",
    ),
    ("assert a == a", "`assert a == a` always holds, since it compares a value with itself"),
    (
      "same(a, g())\nsame(a, a)",
      "`same(a, a)` always holds, since it compares a value with itself",
    ),
    ("if b:\n  assert g()", "`assert g()` can be skipped"),
    ("for b in g():\n  same(b, 1)", "`same(b, 1)` can be skipped"),
    ("return\nassert_true(g())", "`assert_true(g())` is never reached"),
    ("fail()", "as far as the checker can tell, this test always fails"),
    (
      "if g():\n  h()\n".repeat(9)[..],
      "its other assertions weren't examined: it has too many paths",
    ),
    (
      "A()",
      "its other assertions weren't examined: instances of the suite's own classes aren't followed",
    ),
  )
  expect remarks_on(
    "a = f()\nassert a\n{rest}",
    top: "class A: pass\ndef same(a, b): assert a == b",
  ) == [note]
}

test "a sound test has no notes" {
  body = each(
    "if a:\n  assert f()\nelse:\n  assert g()",
    "for a in [1, 2]:\n  assert f(a)",
    "n = 0\nfor a in f():\n  n += 1\nassert n == 5",
    "ok = True\ntry:\n  assert f()\nexcept AssertionError:\n  ok = False\nassert ok",
    "for a in range(3):\n  try:\n    assert f()\n    return\n  except AssertionError:\n    pass\nfail()",
    "try:\n  f()\n  fail()\nexcept KeyError:\n  pass",
    "with raises(KeyError):\n  f()",
  )
  expect remarks_on(body) == []
}
