# Notes

## Open questions
There are none.

## Rules that must always hold
These hold within the limits that README.md gives, and the assumptions that SYNTAX.md lists. Rules 2
and 7 don't cover a skip that `accepted_skips` accepts, which is only one that may not happen. They do
cover a skip that always happens.

1. Every test is listed exactly once, as effective, suspect, never run or not understood.
2. A test that's turned off, or that can pass without checking anything, is never called effective.
3. A sound test isn't suspect. Every suspect comes with a path on which it really passes, and on
   which nothing is checked.
4. An assertion in a called helper counts just as one written in the test does.
5. An assertion whose failure is always caught and ignored counts for nothing.
6. Comparing a value with itself, or with a stand-in's preset answer, counts for nothing.
7. What the checker can't follow is reported as not understood, and never guessed at.
8. A file that a test doesn't import, and that doesn't import the test, changes nothing that's said
   of it. A `conftest.py` beside or above it counts as imported.
9. A method gets the verdict that it would get as a function that does the same.
10. A method is listed once, however many classes inherit it, and is effective only if it's effective
    in every class that runs it.
11. A method that some class runs, or may run for all that the checker can tell, is never listed as
    never run.
12. Naming a hook or a fixture in `accepted_skips` changes nothing that's said of a test that doesn't
    use it. It never hides the skip of one that isn't named, unless the test only reaches that through
    a named one.

## Other rules
The owner has settled the first seven.

- The syntax is a subset of Python, so that people can read it without learning it, and so that a
  real interpreter can check the checker.
- A test is suspect if there's any path by which it passes without a check, even where another path
  has one.
- So is a test whose skip can come before its first check, since the suite then stays green. One
  that's skipped on every path is never run.
- An assertion that can only fail where it stands is read as `fail()`. So after
  `if r.code == 200: assert r.body`, an `elif r.code != 404: assert r.code == 200` makes its branch a
  check. If that assertion also passes on some other path, the way around it is unchecked.
- A `try` around plain calls is a check if its handler sometimes fails the test, and otherwise raises
  the error again.
- If outside code decides a misnamed class's `__test__`, as in `__test__ = has_db()`, its tests are not
  understood, since the runner may run them.
- If a parameter's fixture asks for another, that one's skip goes unnoticed when it's renamed by
  `name=`, or when the first is in a `conftest.py` and the other is in the test's file. `usefixtures`
  notices both.
- Any false `__test__` turns a test off, and the last one that's set counts. If outside code decides
  it, the test is suspect, as with `skipif`. A file that imports the test still runs it, unless the
  `__test__` is the function's own.
- A test that a hook or a fixture may skip is not understood even if it would be suspect, unless
  `accepted_skips` accepts that skip. One that's never run stays so.
- A name in `accepted_skips` stands for every hook and fixture of that name, in any file or class. It
  doesn't accept the skip of a helper, or of a hook where something else calls it as one.
- A named hook or fixture always skips if some path through it skips, and none returns or comes to a
  `yield`. No other skip is then accepted for its tests either, so the report may name another fixture.
- A class's hook that's assigned, as in `setup = start`, is accepted by either name, since the report
  gives the second.
- A `conftest.py` has a skip at its top level if loading it may come to one, even in a helper or in a
  file that it imports. Its tests are then not understood if any of that top level can't be followed.
- `setup_module`, `setUpModule` and `setup_function` are hooks that can skip a test. So is any other
  function in `hook_names`, unless it's a teardown, has a decorator or is called as a helper.
- What a file's fixture may change counts for every test that loads the file, whether or not it asks
  for the fixture, and even if the fixture only reads the list. A `skipif` comes first, and so still
  sees the variable that's assigned under `global`.
- A fixture assigns its `global` once, before the test. A callback may do so whenever outside code runs.
  A function under `@contextmanager` is no callback.
- An outside `with`, a loop over an outside value, a setter and an import count as calls of outside
  code, for how long an attribute stands on a stand-in, or a stand-in on a real object. Reading a
  property doesn't, except for records such as `called`.
- To a call in `comparisons`, two equal constants are one value, unless an earlier branch may be
  why they're equal.
- A test that unpacks a set is not understood if only some of its items come from outside.
- Polling with a deadline from outside, as in `while not ready(): if late(): fail()`, is suspect,
  since it has the same shape as `while has_next(): if is_bad(): fail()`. Polling a known number of
  times and then failing is effective.
- A list or a dict that the test filled is taken to have items still, even after outside code has
  seen it. Otherwise every table of cases would be suspect once it had been passed to a call.
  What the test itself takes out or puts in afterward is followed, but an iterator that outside code
  has seen may be used up.
- A set, or a list that's sorted by values from outside, may begin with any of its items. So a loop
  that can leave at one of them before its check is suspect.
- An error that nothing in the suite catches is a crash and not a check, so a test that only calls
  the code is suspect. A `try` around plain calls, whose handler fails the test, is a check that
  they don't raise. Around other assertions it isn't, so that it can't hide their faults.
- A value from outside may raise an error on either side of `in`, `+=` or an ordering, in any round of a
  loop, and as its `with` is left. If a call just before could raise it too, the path blames that call.
  Presetting an answer raises nothing.
- Errors are matched by the last part of their name. `Exception`, `BaseException` and a bare
  `except` catch everything, including what `fail()` and `skip()` raise.
- A helper that begins with `if not items: return True`, and then loops over the items, still
  answers true because its loop is empty, so the test is suspect.
- `None`, a number or a text that a helper chooses by `if` isn't a true-or-false answer. So
  `assert load() == 1` is suspect if `load` may return a plain 1.
- A test that fails on every path is effective, with a note that says so.
- Notes on an effective test don't change the exit code. They're left out, with a note to that
  effect, if it has more than 256 paths.
- A function that's collected under several names, or by several files, is listed once, with the
  worst of its verdicts.
- A nested function that the runner collects, because it's returned and given a test's name, is a
  test even if the function around it calls it too.
- A stand-in's answer that was preset to an imported name, such as `Status.OK`, is taken to equal
  that name for the rest of the test.
- A file with several names, as by a link, is read once and can be imported by any of them. It's
  listed under one that the runner collects.
- A link that leads out of a named folder isn't followed. If it's named like a source file, the
  check stops with exit code 2, since tests might otherwise go unlisted. Add it to `ignore`, and name
  its target.

### Classes
SYNTAX.md has the ticket's rules. These are the ones that it left open.

- Only `True` itself collects a misnamed class, and not another true `__test__` such as 1, as in pytest.
- A class with an `__init__` is not understood, and not never run, if it has an outside base that
  isn't in `test_bases`, since that base may be a `TestCase`. A false `__test__` still turns it off.
- A method of a nested class is listed under the innermost class's name.
- A method whose definition isn't reached is one that no collected class has.
- A method counts as inherited if any test that the class runs calls it, even through a helper or
  under another name. A call from a test that's never run doesn't count.
- A misnamed method is only listed in a class that has tests or looks as if it should, and so not in a
  fake. It's not understood if an unknown outside base or a `getattr(self, name)` may call it. Names
  such as `__init__` and `run`, which Python or unittest calls, are never misnamed.
- `TestCase` hides the `setUp`, the `setUpClass` and the standard assertions of a base that comes after
  it, as it really does.
- A `patch` on a class wraps the tests that the class has, and not an heir's own. A method's patches
  begin after its hooks.
- A failure in a hook is a crash. The test's own assertion counts even if a hook has made the same one.
  A hook's assertions get no notes.
- A `TestCase`'s `__init__`, `run` and `asyncSetUp`, and a class's other hooks, are treated as autouse
  fixtures. What a fixture sets on `self` comes from outside, even if the class has a value for it. That
  includes a file's fixture that uses `request.cls`.
- A method of an outside base, other than unittest's own, may change what's stored on `self`. It may
  also set a plain value that the test or a hook stored, or a class attribute that's `None`. The class's
  other plain values stand.
- `self.addCleanup` changes nothing, so an assertion in a cleanup doesn't count. `self.enterContext`
  starts a patch.
- A class with `__new__`, `__init_subclass__`, `__getattr__`, `__getattribute__` or `__setattr__` is not
  understood, like one with a metaclass. So is a private name, such as `__check`, that two of a class's
  ancestors define.
