import ./trial { verdict_of }

test "a call counts as an assertion if the settings name it" {
  body = each(
    "assert_true(f())",
    "assert_false(f(), 'why')",
    "assert_equal(f(), 1)",
    "assert_file_exists('a')",
    "a = f()\nspy().assert_called_with(a, a)",
    "if f():\n  fail('why')",
    "same = assert_equal\nsame(f(), 1)",
  )
  expect verdict_of(body) == "effective"
  expect verdict_of(each("expect_ok(f())", "job.fail()")) == "no_assertion"
  expect verdict_of("expect_ok(f())", settings: "assertions += expect_*") == "effective"
  expect verdict_of("assert_equal(1)") == "? the assertion has too few arguments"
}

test "a named assertion can be empty too" {
  expect verdict_of(each("assert_true(1)", "assert_false([])", "assert_equal(2, 2)"))
    == "always_true"
  expect verdict_of("a = f()\n{each("assert_equal", "assert_close", "numpy.assert_close")}(a, a)")
    == "self_comparison"
  expect verdict_of("eq(a, a)", settings: "assert_equal = eq") == "self_comparison"
}

test "a helper is read for what it does, whatever its name" {
  expect verdict_of("assert_equal(f(), 1)", top: "def assert_equal(a, b): pass") == "bypassed"
}

test "builtins change nothing" {
  expect verdict_of("a = f()\nassert a == pytest.approx(a)") == "self_comparison"
  expect verdict_of("a = f()\nsize = len(a)\nprint(a)\nassert len(a) == size") == "self_comparison"
  expect verdict_of(
    each("assert len(f()) >= 0", "assert isinstance([], list)", "assert 'a'.upper() == 'A'")
  ) == "always_true"
  body = each(
    "a = f()\nsize = len(a)\ng()\nassert len(a) == size",
    "a = f()\nb = list(a)\nc = list(a)\nshuffle(b)\nassert b == c",
    "a = f()\nassert sorted(a) == sorted(a, reverse=True)",
  )
  expect verdict_of(body) == "effective"
}

test "two calls give the same result only if the settings say so" {
  body = "expected = total(1)\nassert total(1) == expected"
  expect verdict_of(body) == "effective"
  expect verdict_of(body, settings: "pure_calls = total") == "self_comparison"
  expect verdict_of("assert total(1) == 1", settings: "pure_calls = total") == "effective"
}

test "what's put in a collection is followed" {
  expect verdict_of("a = f()\nb = []\nb.append(a)\nassert b[0] == a") == "self_comparison"
  expect verdict_of("a = [2, 1]\na.sort()\nassert a == [1, 2]") == "always_true"
  body = each(
    "a = []\nif f():\n  a.append(1)\nassert not a",
    "a = []\nrun(a.append)\nassert a == []",
    "a = \{}\na.setdefault(1, []).append(f())\nassert a == \{}",
    "a = []\nb = a\nb += [f()]\nassert a == [1]",
  )
  expect verdict_of(body) == "effective"
}
