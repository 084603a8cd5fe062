# Notes

## Open questions
There are none.

## Rules that must always hold
These hold within the limits that README.md gives, and the assumptions that SYNTAX.md lists. Rules 2
and 7 don't cover a skip that `accepted_skips` accepts, which is only one that may not happen. They do
cover a skip that always happens.

1. Every test is listed exactly once, as effective, suspect, never run or not understood. One that's
   run under several names, by several files or in several classes has the worst of its verdicts, and
   so is effective only if it's effective wherever it runs.
2. A test that's turned off, or that can pass without checking anything, is never called effective.
3. A sound test isn't suspect. Every suspect comes with a path on which it really passes, and on
   which nothing is checked.
4. An assertion in a called helper counts just as one written in the test does.
5. An assertion whose failure is always caught and ignored counts for nothing.
6. Comparing a value with itself, or with a stand-in's preset answer, counts for nothing.
7. What the checker can't follow is reported as not understood, and never guessed at.
8. A file that a test doesn't import, and that doesn't import the test, changes nothing that's said
   of it. A `conftest.py` beside or above it counts as imported.
9. A method gets the verdict that it would get as a function that does the same.
10. A method that some class runs, or may run for all that the checker can tell, is never listed as
    never run.
11. Naming a hook or a fixture in `accepted_skips` changes nothing that's said of a test that doesn't
    use it. It never hides the skip of one that isn't named, unless the test only reaches that through
    a named one.

## Other rules
These are the ones that SPEC.md, README.md and SYNTAX.md don't give.

### Files and tests
- A file with several names, as by a link, is read once and can be imported by any of them. It's
  listed under one that the runner collects.
- A link that leads out of a named folder isn't followed. If it's named like a source file, the
  check stops with exit code 2, since tests might otherwise go unlisted. Add it to `ignore`, and name
  its target.
- A nested function that the runner collects, because it's returned and given a test's name, is a
  test even if the function around it calls it too.
- The last `__test__` that's set counts. Any false one turns a test off, but only `True` itself
  collects a misnamed class, as in pytest. If outside code decides whether a test is off, that test is
  suspect, as with `skipif`. A file that imports the test still runs it, unless the `__test__` is the
  function's own.
- A test that fails on every path is effective, with a note that says so. A test with too many paths
  for its assertions to be examined has a note to that effect.

### Checks
- An assertion that can only fail where it stands is read as `fail()`. So after
  `if r.code == 200: assert r.body`, an `elif r.code != 404: assert r.code == 200` makes its branch a
  check. If that assertion also passes on some other path, the way around it is unchecked.
- Polling with a deadline from outside, as in `while not ready(): if late(): fail()`, is suspect,
  since it has the same shape as `while has_next(): if is_bad(): fail()`. Polling a known number of
  times and then failing is effective.
- A helper that begins with `if not items: return True`, and then loops over the items, still answers
  true because its loop is empty, so the test is suspect.
- `None`, a number or a text that a helper chooses by `if` isn't a true-or-false answer. So
  `assert load() == 1` is suspect if `load` may return a plain 1.
- To a call in `comparisons`, two equal constants are one value, unless an earlier branch may be
  why they're equal.

### Errors
- An error that nothing in the suite catches is a crash and not a check, so a test that only calls
  the code is suspect. A `try` around plain calls is a check that they don't raise, if its handler
  fails the test, or sometimes does and otherwise raises the error again. Around other assertions it
  isn't, so that it can't hide their faults.
- A value from outside may raise an error on either side of `in`, `+=` or an ordering, in any round
  of a loop, and as its `with` is left. If a call just before could raise it too, the path blames
  that call. Presetting an answer raises nothing.
- Errors are matched by the last part of their name. `Exception`, `BaseException` and a bare
  `except` catch everything, including what `fail()` and `skip()` raise.

### Values and stand-ins
- A list or a dict that the test filled is taken to have items still, even after outside code has
  seen it. Otherwise every table of cases would be suspect once it had been passed to a call.
  What the test itself takes out or puts in afterward is followed, but an iterator that outside code
  has seen may be used up.
- A set, or a list that's sorted by values from outside, may begin with any of its items. So a loop
  that can leave at one of them before its check is suspect. A test that unpacks a set is not
  understood if only some of its items come from outside.
- An outside `with`, a loop over an outside value, a setter and an import count as calls of outside
  code, for how long an attribute stands on a stand-in, or a stand-in on a real object. Reading a
  property doesn't, except for records such as `called`.
- A stand-in's answer that was preset to an imported name, such as `Status.OK`, is taken to equal
  that name for the rest of the test.

### Hooks and fixtures
- `setup_module`, `setUpModule` and `setup_function` are hooks that can skip a test. So is any other
  function in `hook_names`, unless it's a teardown, has a decorator or is called as a helper. A
  `TestCase`'s `__init__`, `run` and `asyncSetUp`, and a class's other hooks that aren't followed, are
  treated as autouse fixtures.
- A test that a hook or a fixture may skip is not understood even if it would be suspect, but not if
  it's never run.
- A name in `accepted_skips` stands for every hook and fixture of that name, in any file or class. A
  class's hook that's assigned, as in `setup = start`, is accepted by either name, since the report
  gives the second. The skip of a helper isn't accepted, and nor is a hook's where something calls
  it as one.
- A hook or a fixture always skips if some path through it skips, and none returns or comes to a
  `yield`. If it's named, the report on its tests may still name another fixture that may skip.
- A `conftest.py` has a skip at its top level if loading it may come to one, even in a helper or in a
  file that it imports. Its tests are then not understood if any of that top level can't be followed.
- What a file's fixture may change counts for every test that loads the file, whether or not it asks
  for the fixture, and even if the fixture only reads the list. A fixture assigns its `global` once,
  before the test but after a `skipif`, which sees the earlier value. A callback may assign it
  whenever outside code runs. A function under `@contextmanager` is no callback.
- What a class's fixture sets on `self` comes from outside, even if the class has a value for it. The
  same goes for a file's fixture that uses `request.cls`.
- A failure in a hook is a crash. The test's own assertion counts even if a hook has made the same
  one. A hook's assertions get no notes.

### Classes
- A class with an `__init__` is not understood, and not never run, if it has an outside base that
  isn't in `test_bases`, since that base may be a `TestCase`. A false `__test__` still turns it off.
- A class with `__new__`, `__init_subclass__`, `__getattr__`, `__getattribute__` or `__setattr__` is
  not understood, like one with a metaclass. So is a private name, such as `__check`, that two of a
  class's ancestors define.
- A method of a nested class is listed under the innermost class's name.
- A method whose definition isn't reached is one that no collected class has.
- A method counts as inherited if any test that the class runs calls it, even through a helper or
  under another name. A call from a test that's never run doesn't count.
- A misnamed method is only listed in a class that has tests or looks as if it should, and so not in a
  fake. It's not understood if an unknown outside base or a `getattr(self, name)` may call it. Names
  such as `__init__` and `run`, which Python or unittest calls, are never misnamed.
- `TestCase` hides the `setUp`, the `setUpClass` and the standard assertions of a base that comes
  after it, as it really does.
- A `patch` on a class wraps the tests that the class has, and not an heir's own. A method's patches
  begin after its hooks.
- A method of an outside base, other than unittest's own, may change what's stored on `self`. It may
  also set a plain value that the test or a hook stored, or a class attribute that's `None`. The
  class's other plain values stand.
- `self.addCleanup` changes nothing, so an assertion in a cleanup doesn't count. `self.enterContext`
  starts a patch.
