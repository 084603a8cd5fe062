import ./trial { suite_report, verdict_of, verdicts_in, verdicts_of }

test "a test is effective if every path that passes has a check" {
  body = each(
    "assert f() == 1",
    "if a:\n  assert f()\nelse:\n  assert g()",
    "if a:\n  assert f()\nif not a:\n  assert g()",
    "assert f()\nif a:\n  assert g()",
    "if f() != 1:\n  assert False",
    "if a and b:\n  assert False",
    "assert a or b",
    "ok = False\nif f():\n  ok = True\nassert ok",
    "assert False",
  )
  expect verdict_of(body) == "effective"
}

test "a path around the assertions makes a test suspect" {
  body = each(
    "if a:\n  assert f()",
    "if a:\n  return\nassert f()",
    "if a:\n  assert f()\nelif b:\n  assert g()",
    "if a:\n  if b:\n    assert False",
    "return\nassert f()",
    "on = False\nif on:\n  assert f()",
  )
  expect verdict_of(body) == "bypassed"
  expect verdict_of(each("pass", "f()", "f() == 1")) == "no_assertion"
}

test "a value that's compared with itself checks nothing" {
  body = each(
    "a = f()\nassert a == a",
    "a = f()\nb = a\nassert f'<\{a}>' == f'<\{b}>'",
    "a = f()\nb = a\ng(a)\nassert a == b",
    "a = f()\nassert a.b[0] + 1 == a.b[0] + 1",
    "a = f()\nb = a.total\nassert not a.total != b",
    "a = f()\nassert [a, 1] == [a, 1]",
    "a = f()\nassert a <= a <= a",
    "a = [2, 1]\nbefore = a\nsort(a)\nassert a == before",
    "a = f()\nif a != a:\n  assert False",
  )
  expect verdict_of(body) == "self_comparison"
}

test "values that only look alike are really compared" {
  body = each(
    "assert f() == f()",
    "a = f()\nassert f'\{a}' == f'\{a!r}'",
    "a = f()\nbefore = a.total\ng()\nassert a.total == before",
    "a = f()\nb = a\na = g()\nassert a == b",
    "a = []\nfill(a)\nassert a == []",
    "a = f()\nassert (a or 1) == (a or 2)",
  )
  expect verdict_of(body) == "effective"
}

test "an assertion that's true regardless checks nothing" {
  body = each(
    "assert True",
    "f()\nassert 1 + 1 == 2",
    "assert (f() == 1, 'why')",
    "assert f() == 200 or 201",
    "a = f()\nassert a == 1 or a != 1",
    "assert 2.5 * 2 == 5",
    "if a:\n  assert a\nelse:\n  assert not a",
  )
  expect verdict_of(body) == "always_true"
}

test "what can't be followed is not understood" {
  expect verdict_of("assert [a for a in b]") == "? `for` is outside the syntax here"
  expect verdict_of("assert A()", top: "class A: pass")
    == "? instances of the suite's own classes aren't followed"
  expect verdict_of("class A: pass\nassert f()") == "? `class` is outside the syntax here"
  expect verdict_of("assert f()", top: "class A: pass") == "effective"
  expect verdict_of("assert \{}['a']") == "? no path through it passes or reaches a check"
  expect verdict_of(
    each("if 2.5 * 2 == 5:\n  assert f()", "a = 1.5\nif f():\n  a = 2.5\nassert a * 2 == 5")
  ) == "? the verdict depends on a value that the checker can't work out"
}

test "too many paths are not understood, unless an early one settles it" {
  branches = "if f():\n  g()\n".repeat(40)
  expect verdict_of("{branches}assert f()") == "? there's more to follow than --max-steps allows"
  expect verdict_of("assert f()\n{branches}") == "effective"
  expect verdict_of(branches) == "no_assertion"
}

test "a test whose name is used again never runs" {
  expect verdicts_of("def test_a(): assert f()\ndef test_a(): pass\ndef test_a(): assert g()")
    == ["test_a: overwritten on line 2", "test_a: overwritten on line 3", "test_a: effective"]
  expect verdicts_of("def test_a(): assert f()\ntest_a = 1") == ["test_a: overwritten on line 2"]
  expect verdicts_of("def test_a(): assert f()\ntest_b = test_a\ntest_c = test_a\ntest_a = 1")
    == ["test_a: effective"]
  expect verdicts_of("def test_a(): assert f()\ntest_a = wrap(test_a)")
    == ["test_a: ? it's overwritten here, by something that may still call it"]
}

test "a test that the runner doesn't find is still listed" {
  source = """
    def test_outer():
      assert f()
      def test_inner(): assert f()
    def tset_typo(): assert f()
    def Test_capital(db): assert f()
    def unused_helper(order): assert order
    def setup_module(): assert f()
    def make_order(): return f()
    if __name__ == "__main__":
      def test_hidden(): assert f()
    class TestCart:
      def test_method(self): assert f()
    """
  expect verdicts_of(source) == [
    "test_outer: effective",
    "test_inner: nested",
    "tset_typo: not_a_test_name",
    "Test_capital: not_a_test_name",
    "test_hidden: never_defined",
    "TestCart.test_method: effective",
  ]
}

test "the settings say how tests are discovered" {
  files = [("cart_spec.py", "def it_adds(): assert f()\ndef test_a(): assert f()")]
  expect verdicts_in(files) == ["test_a: not_a_test_file"]
  expect verdicts_in(files, "test_files = *_spec.py\ntest_names = it_*")
    == ["it_adds: effective", "test_a: not_a_test_name"]
}

test "every test in a damaged file is not understood" {
  expect verdicts_of("def test_a(): assert f(\ndef test_b(): assert f()")
    == ["test_a: ? a bracket is never closed", "test_b: ? a bracket is never closed"]
}

test "a wrong file, a damaged one and a definition that isn't reached are each explained" {
  checks = """
    def test_total():
        assert total() == 250
    """

  cut = """
    def test_tax():
        assert tax(100 == 8

    def test_rate():
        assert rate() == 5
    """

  shop = """
    def test_open():
        is_open() == True

    if __name__ == "__main__":
        def test_hidden():
            assert total() == 250
    """

  expect suite_report([
    ("tests/shop_checks.py", checks),
    ("tests/test_cut.py", cut),
    ("tests/test_shop.py", shop),
  ]) == """
    never run       tests/shop_checks.py:1 test_total: its file's name doesn't match test_files
    not understood  tests/test_cut.py:1 test_tax
        line 2: a bracket is never closed
    not understood  tests/test_cut.py:4 test_rate
        line 2: a bracket is never closed
    suspect         tests/test_shop.py:1 test_open: has no assertion
        line 2: `is_open()` calls code outside the suite, and isn't named as an assertion
        line 2: `is_open() == True` is compared, and the result is thrown away
        the test ends without failing
    never run       tests/test_shop.py:5 test_hidden: its definition isn't reached when the file is loaded

    5 tests: 0 effective, 1 suspect, 2 never run, 2 not understood

    """
}
