# Reviews
A bug is taken out once it's fixed, and the others keep their numbers.

## 2027-01-09, at 8de7fe7
I tried about 250 small tests of skips, marks, swallowed failures, stand-ins, classes and fixtures,
with and without `accepted_skips`. I also tried two projects at once, files named twice, links, files
cut short, other encodings, made suites of 30,000 tests, and the suites of CPython and eight packages.
Nothing panicked, and I found no fault in `accepted_skips` itself.

Below, `total` and `rate` are imported from `shop`, which is outside code, and the settings are the
standard ones. "Run" means that I ran the case under Python 3.11's unittest. pytest wasn't at hand, so
what it does is taken from its rules. The numbered rules are those in NOTES.md.

### Bugs, worst first
**2. Giving a skip decorator a name makes every test in the file never run.** Run.

    from unittest import TestCase, skip
    slow = skip("slow")
    class T(TestCase):
        def test_a(self): self.assertEqual(total(), 5)
        @slow
        def test_b(self): self.assertEqual(total(), 5)

- Right: `test_a` is effective, as it is with `slow = unittest.skip("slow")`. It runs, and fails when
  `total` is wrong (rule 11).
- Got: both are "never run: it's always skipped", on the line of `slow`. A top-level
  `test_b = skip("slow")(test_b)` does the same to a file of functions.

**3. A stand-in's preset answer counts as a check when the patched name is used bare.** Run.

    def test_import(self):
        with patch("shop.rate", return_value=3):
            from shop import rate
            self.assertEqual(rate(), 3)

    def test_own(self):  # in test_2.py, after `from shop import total`
        with patch("test_2.total", return_value=3):
            self.assertEqual(total(), 3)

- Right: suspect, as with `shop.rate()` (rule 6). Both pass although the real functions are broken.
- Got: effective. So is the first with `@patch` in place of the `with`.

**4. `subTest` is taken to change nothing, but it stops a skip or a failure from going further.** Run.

    def test_sub(self):
        for n in [1, 2]:
            with self.subTest(n):
                if n == 1:
                    self.skipTest("not yet")
                self.assertEqual(total(), 5)

- Right: anything but never run (rule 11). Only the first case is skipped, and the second fails the
  test when `total` is wrong. SYNTAX.md's table says that `subTest` changes nothing, and is wrong too.
- Got: "never run: it's always skipped". And a `subTest` with an assertion, inside a `try` with
  `except AssertionError: pass`, is suspect by a path on which the test really fails (rule 3).

**5. Code that runs is called never run, when a test file's top level can't be followed.**

    # shared.py
    def test_shared(): assert total() == 5

    # test_a.py
    import sys
    from shared import test_shared
    if sys.platform == "win32":
        pass

- Right: not understood (rule 7). pytest collects it, and without the `if` it's effective.
- Got: "never run: its file's name doesn't match test_files".
- Likewise, in a file with that `if`, a `_test_a` that asserts, and that `tearDown` calls by
  `getattr(self, "_" + self._testMethodName)()`, is "never run: … nothing calls it" (rule 11; run).
  Without the `if` it's not understood. CPython's `_testShutdown_overflow`, in test_socket.py, gets
  this wrong answer.

**6. Tests that a factory makes are called never run, if `setattr` names them.** Run.

    class T(TestCase):
        pass
    def make(n):
        def test(self): self.assertEqual(total(), n)
        return test
    for n in [5]:
        setattr(T, f"test_{n}", make(n))

- Right: effective, as with `T.test_five = make(5)`, or not understood. It runs and can fail. NOTES.md
  says that a nested function which is returned and given a test's name is a test.
- Got: "never run: it's defined inside make, where the runner doesn't look". The same is said after
  `globals()[f"test_{n}"] = make(n)`.

**7. A parameter's fixture that always skips is missed if it's imported under another name.**

    # tests/helpers.py
    @pytest.fixture
    def gpu(): pytest.skip("no gpu")

    # tests/test_a.py
    from helpers import gpu as card
    def test_a(card): assert total() == 5

- Right: not understood (rule 2), as with `usefixtures("card")`. README.md's limit on renaming is only
  for a fixture that another asks for.
- Got: effective. So is `test_a(db)` after `db = pytest.fixture(open_db)`, where `open_db` skips.

**8. Some other ways to turn a test off leave it effective** (rule 2). No limit names them.
- `raise pytest.skip.Exception("offline")` as a test's first line gives effective, with the note
  "this test always fails". It's always skipped. In an `except ConnectionError:` before the check it
  gives plain effective, where suspect is right. In an autouse fixture it's noticed.
- `request.applymarker(pytest.mark.xfail)` before the assertion, whose failure is then ignored.
- `test_a.pytestmark = [pytest.mark.skip]` after the function.
- `__unittest_skip__ = True` in a class, or a bare `unittest.skip("x")(T)` after it. Both were run.

**9. Some assertions that can't fail count as checks** (rule 2). Each of these is effective, and should
be suspect. The first three were run.
- `with self.assertRaises(ValueError) as caught: raise ValueError("x")`, and then
  `self.assertEqual(str(caught.exception), "x")`. No code under test is even called.
- `self.assertIsNotNone(str(total()))`.
- `self.assertIsNot(total(), [])`.
- `assert list(f()) is not None`, `assert isinstance(str(f()), str)` and `assert f() == mock.ANY`.

### For the owner to decide
These follow from the documents, or may be meant. I tried each, and each could mislead a user.

Called effective, although it's turned off or checks nothing:
- Any `self.assert*` that has no row of its own counts, whatever it's given. So do
  `self.assertIsInstance([], list)`, `self.assertAlmostEqual(0.1 + 0.2, 0.3)` and
  `self.assertListEqual(a, a, "differs")`. So do `self.assertWarns(UserWarning)` and
  `self.assertLogs("shop")` with the `with` forgotten, which is caught for `assertRaises`.
- `with self.assertRaises(Exception): self.assertEqual(total(), 99)`, which passes for any wrong total
  and any crash.
- `assert n != 1 or n != 2`, since conditions are taken to be unrelated.
- An echo of a stand-in that's put in place by `mocker.patch`, `monkeypatch.setattr`, `setattr` or an
  autouse fixture, and `assert shop.RATE == 5` under `patch("shop.RATE", 5)`.
- A test whose only case is `pytest.param(1, marks=pytest.mark.skip)`, and one that only asserts on
  its `parametrize` values.
- A skip by `pytest_runtest_setup`, by a package's `setup_module` or through `getfixturevalue`, and a
  file in a `conftest.py`'s `collect_ignore`.
- A skip behind a parameter's fixture, in the two cases that NOTES.md gives. The owner has settled this.
- A loop over a list that only `setUp` fills, in a class that isn't a `TestCase`.

Other answers:
- The standard `skip` and `fail` also match code under test. After `from shop import skip`,
  `assert skip([1, 2], 1) == [2]` is never run. After `from shop import fail`, a test that only calls
  `fail(job)` is effective.
- Any `xfail` makes a test suspect, even `xfail(False, reason="x")` and `xfail(raises=KeyError)`, which
  let a failed assertion fail the test.
- `load_tests` is listed as a test that's never run if it seems to assert, though unittest calls it.
- Little of a real suite gets a verdict. With their whole packages named, 4,331 of networkx's 4,335
  tests are not understood. So are 20,959 of CPython's 22,617, and 19,423 of those because "the file
  fails as it's loaded", which isn't so.
- 300 tests that each loop over one table of 20,000 rows take 15 seconds.

## 2027-01-09, at c0dec01
I looked where the review above didn't, in about 200 small tests: errors that come from no call, state
that a fixture or a `conftest.py` changes, stand-ins set on real objects, decorated functions inside a
test, and packages whose names clash. I also read a sample of the findings on 1,930 real test files,
each named alone, and timed suites whose files share large helpers. About 900,000 random tests, with
odd arguments and extreme numbers, gave no panic and no hang.

The conventions are as above, and the bugs' numbers go on from there. `make` and `cached` come from
`shop` too. "Run" cases were run as methods of a `TestCase`, against a sound `shop` and a broken one.

### Bugs, worst first
**12. Verdicts are swapped if a package of tests has the name of the code that it tests.** Run.

    # tests/shop/test_a.py, with an empty tests/__init__.py and tests/shop/__init__.py
    import shop
    def test_sends():
        shop.send = send = Mock()
        shop.run()
        send.assert_called_once()
    def test_echo():
        with patch.object(shop, "rate", return_value=3):
            assert shop.rate() == 3

- Right: `test_sends` is effective and `test_echo` is suspect, as they are if the folder is named
  tests/unit (rules 3 and 6). The folder is `tests.shop` to Python, so `import shop` gives the real code.
- Got: `test_sends` is suspect and `test_echo` is effective.

**14. What a `conftest.py` sets in a helper file is ignored.**

    # tests/options.py
    SLOW = True

    # tests/conftest.py
    import options
    options.SLOW = False

    # tests/test_a.py
    import options, pytest
    @pytest.mark.skipif(not options.SLOW, reason="slow")
    def test_a(): assert total() == 5

- Right: never run, or not understood (rules 2 and 7). It's always skipped.
- Got: effective. If `SLOW` begins as False, and `pytest_configure` sets it from the command line, the
  test is "never run: it's always skipped", though it runs with that option.

**15. A test of a decorator is suspect.** Run.

    def test_name():
        @cached
        def f(): pass
        assert f.__name__ == "f"

- Right: effective, as with `f = cached(f)`, or not understood. It fails if `cached` forgets
  `functools.wraps` (rule 3).
- Got: suspect, since the assertion "holds, whatever the code under test does". So is sympy's
  `test_cacheit_doc`.

**16. `except unittest.SkipTest` doesn't catch a skip.** Run.

    def need_db():
        if not shop.has_db(): raise unittest.SkipTest("no db")
    def test_a():
        try:
            need_db()
        except unittest.SkipTest:
            shop.use_memory()
        assert total() == 5

- Right: effective. It's never skipped (rule 3), and NOTES.md says that errors are matched by name.
- Got: "suspect: can be skipped before it checks anything". A method that has `self.skipTest("x")`
  under `with self.assertRaises(unittest.SkipTest):`, and then a check, is "never run" (rule 11).

**17. A top-level assignment that's outside the syntax is taken to do nothing.**

    mods = [pytest.importorskip(m) for m in ["numpy", "scipy"]]
    def test_a(): assert total() == 5

- Right: not understood (rule 7), or suspect. SYNTAX.md only excuses such a statement in a class.
- Got: effective. It's so too if the comprehension calls a helper that always raises `SkipTest`, which
  gives never run when it's called plainly. That case was run.

**18. Some other echoes of a stand-in count as checks** (rule 6). Run. Each is effective, and should be
suspect.
- `m = Mock()`, `m(1)`, and then `m.assert_has_calls([call(1)])` or `assert m.call_args == call(1)`. No
  code under test is called.
- `assert hasattr(Mock(), "x")`.
- `assert helpers.load() == 3` under `patch.object(helpers, "load", return_value=3)`, where `load` is
  in tests/helpers.py and returns `shop.total()`.

**19. A `skipif` is misread unless its one condition comes first.** These are rare.
- `@unittest.skipIf(reason=WHY, condition=False)`, after `WHY = "slow"`, is "never run: it's always
  skipped". It runs and can fail (rule 11; run).
- `@pytest.mark.skipif(False, True, reason="x")` and `@pytest.mark.skip.with_args(reason="x")` are
  effective. Both are always skipped (rule 2).

**20. Two names in a file that isn't UTF-8 can be taken for one.** In a file that's saved as cp1251
and begins with `# coding: cp1251`, define `test_да` and then `test_не`, each with a check.
- Right: both are effective, or not understood. Python loads the file and keeps both.
- Got: the first is "never run: its name is overwritten".

### For the owner to decide
These follow from the documents, or may be meant, and aren't in the list above. I tried each.

Called effective, although it's turned off or checks nothing:
- Every test in a package whose `__init__.py` raises `SkipTest`, and a test that imports a helper from
  such a package.
- A test in tests/build or tests/dist, which pytest doesn't search as standard. And one in a folder such
  as tests/.old isn't listed at all, where a user would look for "never run".
- A test that calls a skipping helper which is only found through `sys.path`, as in tests/support,
  although that file is among those named. A test that has its one check in such a helper is suspect.
- `assert m.called_once` after outside code has had `m`. It's a well-known slip, and is always true.
- `assert total`, with the brackets forgotten.
- An echo of a preset list that was first given to `logging.info`. So is one through `NonCallableMock`,
  `mock_open`, `patch.multiple` or `ExitStack.enter_context(patch(…))`, and a failure that's swallowed
  by `enter_context(suppress(AssertionError))`.

Called suspect, although it's sound:
- A test whose check is `with pytest.warns(UserWarning):` "has no assertion".
- `assert list(rows) == list(rows)`, which checks that `rows` can be read twice, and
  `before = len(a)`, `c = a + b`, `assert len(a) == before`, which checks that `+` leaves `a` alone.
  Both were run. Tests of a class's operators, such as `assert (a == b) == (b == a)`, go the same way.
- `pytest.fail("no")` after a call, in a `try` with `except AssertionError: pass`, and an assertion in a
  `try` with `except pytest.skip.Exception: pass`. Neither handler catches that failure.

Other answers:
- A fixture named `test_client` is listed as a test, never run in a `conftest.py` and not understood in
  a test file. So a sound suite exits with 1. A helper file's `test_roundtrip`, which tests do call, is
  never run too.
- A test that appends 3,000 pairs to a list is beyond `--max-steps`. If a helper builds a list of 10,000
  that way as it loads, no test in a file that imports it is understood, and 1,000 such files take 68
  seconds.
- A test that branches until it reaches `--max-steps` takes about half a second, so 200 of them take
  over 100. A `try` around one call, in a loop of 14 rounds, is enough.
