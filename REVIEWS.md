# Reviews

## 2027-01-09, at 8de7fe7
I tried about 250 small tests of skips, marks, swallowed failures, stand-ins, classes and fixtures,
with and without `accepted_skips`. I also tried two projects at once, files named twice, links, files
cut short, other encodings, made suites of 30,000 tests, and the suites of CPython and eight packages.
Nothing panicked, and I found no fault in `accepted_skips` itself.

Below, `total` and `rate` are imported from `shop`, which is outside code, and the settings are the
standard ones. "Run" means that I ran the case under Python 3.11's unittest. pytest wasn't at hand, so
what it does is taken from its rules. The numbered rules are those in NOTES.md.

### Bugs, worst first
**1. A skip at the top of a `conftest.py` is missed, so tests that are turned off are effective.**

    # tests/conftest.py
    import pytest
    pytest.skip("off", allow_module_level=True)

    # tests/test_a.py
    def test_a(): assert total() == 5

- Right: never run, or not understood. pytest runs no test in that folder. Rules 2 and 8 cover this,
  and no limit excuses it. The same line in the test's own file gives never run.
- Got: effective. So it is with `pytest.importorskip("numpy")` there, which makes the test suspect
  when it's in a helper that the test imports.

**2. Giving a skip decorator a name makes every test in the file never run.** Run.

    from unittest import TestCase, skip
    slow = skip("slow")
    class T(TestCase):
        def test_a(self): self.assertEqual(total(), 5)
        @slow
        def test_b(self): self.assertEqual(total(), 5)

- Right: `test_a` is effective, as it is with `slow = unittest.skip("slow")`. It runs, and fails when
  `total` is wrong (rule 11).
- Got: both are "never run: it's always skipped", on the line of `slow`. A top-level
  `test_b = skip("slow")(test_b)` does the same to a file of functions.

**3. A stand-in's preset answer counts as a check when the patched name is used bare.** Run.

    def test_import(self):
        with patch("shop.rate", return_value=3):
            from shop import rate
            self.assertEqual(rate(), 3)

    def test_own(self):  # in test_2.py, after `from shop import total`
        with patch("test_2.total", return_value=3):
            self.assertEqual(total(), 3)

- Right: suspect, as with `shop.rate()` (rule 6). Both pass although the real functions are broken.
- Got: effective. So is the first with `@patch` in place of the `with`.

**4. `subTest` is taken to change nothing, but it stops a skip or a failure from going further.** Run.

    def test_sub(self):
        for n in [1, 2]:
            with self.subTest(n):
                if n == 1:
                    self.skipTest("not yet")
                self.assertEqual(total(), 5)

- Right: anything but never run (rule 11). Only the first case is skipped, and the second fails the
  test when `total` is wrong. SYNTAX.md's table says that `subTest` changes nothing, and is wrong too.
- Got: "never run: it's always skipped". And a `subTest` with an assertion, inside a `try` with
  `except AssertionError: pass`, is suspect by a path on which the test really fails (rule 3).

**5. Code that runs is called never run, when a test file's top level can't be followed.**

    # shared.py
    def test_shared(): assert total() == 5

    # test_a.py
    import sys
    from shared import test_shared
    if sys.platform == "win32":
        pass

- Right: not understood (rule 7). pytest collects it, and without the `if` it's effective.
- Got: "never run: its file's name doesn't match test_files".
- Likewise, in a file with that `if`, a `_test_a` that asserts, and that `tearDown` calls by
  `getattr(self, "_" + self._testMethodName)()`, is "never run: … nothing calls it" (rule 11; run).
  Without the `if` it's not understood. CPython's `_testShutdown_overflow`, in test_socket.py, gets
  this wrong answer.

**6. Tests that a factory makes are called never run, if `setattr` names them.** Run.

    class T(TestCase):
        pass
    def make(n):
        def test(self): self.assertEqual(total(), n)
        return test
    for n in [5]:
        setattr(T, f"test_{n}", make(n))

- Right: effective, as with `T.test_five = make(5)`, or not understood. It runs and can fail. NOTES.md
  says that a nested function which is returned and given a test's name is a test.
- Got: "never run: it's defined inside make, where the runner doesn't look". The same is said after
  `globals()[f"test_{n}"] = make(n)`.

**7. A parameter's fixture that always skips is missed if it's imported under another name.**

    # tests/helpers.py
    @pytest.fixture
    def gpu(): pytest.skip("no gpu")

    # tests/test_a.py
    from helpers import gpu as card
    def test_a(card): assert total() == 5

- Right: not understood (rule 2), as with `usefixtures("card")`. README.md's limit on renaming is only
  for a fixture that another asks for.
- Got: effective. So is `test_a(db)` after `db = pytest.fixture(open_db)`, where `open_db` skips.

**8. Some other ways to turn a test off leave it effective** (rule 2). No limit names them.
- `raise pytest.skip.Exception("offline")` as a test's first line gives effective, with the note
  "this test always fails". It's always skipped. In an `except ConnectionError:` before the check it
  gives plain effective, where suspect is right. In an autouse fixture it's noticed.
- `request.applymarker(pytest.mark.xfail)` before the assertion, whose failure is then ignored.
- `test_a.pytestmark = [pytest.mark.skip]` after the function.
- `__unittest_skip__ = True` in a class, or a bare `unittest.skip("x")(T)` after it. Both were run.

**9. Some assertions that can't fail count as checks** (rule 2). Each of these is effective, and should
be suspect. The first three were run.
- `with self.assertRaises(ValueError) as caught: raise ValueError("x")`, and then
  `self.assertEqual(str(caught.exception), "x")`. No code under test is even called.
- `self.assertIsNotNone(str(total()))`.
- `self.assertIsNot(total(), [])`.
- `assert list(f()) is not None`, `assert isinstance(str(f()), str)` and `assert f() == mock.ANY`.

### For the owner to decide
These follow from the documents, or may be meant. I tried each, and each could mislead a user.

Called effective, although it's turned off or checks nothing:
- Any `self.assert*` that has no row of its own counts, whatever it's given. So do
  `self.assertIsInstance([], list)`, `self.assertAlmostEqual(0.1 + 0.2, 0.3)` and
  `self.assertListEqual(a, a, "differs")`. So do `self.assertWarns(UserWarning)` and
  `self.assertLogs("shop")` with the `with` forgotten, which is caught for `assertRaises`.
- `with self.assertRaises(Exception): self.assertEqual(total(), 99)`, which passes for any wrong total
  and any crash.
- `assert n != 1 or n != 2`, since conditions are taken to be unrelated.
- An echo of a stand-in that's put in place by `mocker.patch`, `monkeypatch.setattr`, `setattr` or an
  autouse fixture, and `assert shop.RATE == 5` under `patch("shop.RATE", 5)`.
- A test whose only case is `pytest.param(1, marks=pytest.mark.skip)`, and one that only asserts on
  its `parametrize` values.
- A skip by `pytest_runtest_setup`, by a package's `setup_module` or through `getfixturevalue`, and a
  file in a `conftest.py`'s `collect_ignore`.
- Both cases in the second open question of NOTES.md.
- A loop over a list that only `setUp` fills, in a class that isn't a `TestCase`.

Other answers:
- The standard `skip` and `fail` also match code under test. After `from shop import skip`,
  `assert skip([1, 2], 1) == [2]` is never run. After `from shop import fail`, a test that only calls
  `fail(job)` is effective.
- Any `xfail` makes a test suspect, even `xfail(False, reason="x")` and `xfail(raises=KeyError)`, which
  let a failed assertion fail the test.
- `load_tests` is listed as a test that's never run if it seems to assert, though unittest calls it.
- Little of a real suite gets a verdict. With their whole packages named, 4,331 of networkx's 4,335
  tests are not understood. So are 20,959 of CPython's 22,617, and 19,423 of those because "the file
  fails as it's loaded", which isn't so.
- 300 tests that each loop over one table of 20,000 rows take 15 seconds.
