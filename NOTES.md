# Notes

## Open questions
- Should a fixture count if the runner only finds it by a plugin on its command line? The checker
  can't tell that file from one that has nothing to do with the test, so it takes the parameter for
  a value from outside. A stand-in from such a fixture then goes unnoticed.
- Is a branch a check if its other way leads to an assertion that can only fail there? After
  `if r.code == 200: assert r.body`, an `elif r.code != 404: assert r.code == 200` is read as
  `fail()`, so the test is effective. If that assertion also passes on some other path, as after
  `elif r.code == 404: return`, the way around it is unchecked and the test is suspect.
- Is a `try` around plain calls a check, if its handler only sometimes fails the test itself and
  otherwise raises the error again? It counts as one, since `if e.code == 500: fail()` and then `raise`
  is a common shape. Yet the test fails on just the errors that it would without the `try`.
- Should hooks, fixtures and `parametrize` be followed? They aren't, so these are all effective: a
  test that `setup_module` or an autouse fixture skips, one that repeats what an autouse fixture
  patched in, one that only asserts on its own parameters, and one with an empty list of cases.
  Calling them not understood would also take in many sound tests.
- Is a plain value or function that's put in the place of outside code a stand-in? Only what the
  settings name is. So `assert shop.RATE == 5` is effective after `patch("shop.RATE", 5)`, as it is
  after `shop.RATE = 5`, where it may check a setter.
- Should a file be followed because it names `patch`, `skip` or `suppress`? It isn't, since code under
  test has those words too. A helper with nothing else in it has to be in `helper_files`, or what it
  hides goes unnoticed.
- Should paths be taken from the project's top, and how would the checker find that? They're taken as
  the command line spells them. From inside tests/, a helper file with no assertion is outside code,
  and `from tests.checks import` isn't found. In a project that lies below some other folder named
  tests, an absolute path makes every file a helper.

## Rules that must always hold
These hold within the assumptions that SYNTAX.md lists.

1. Every test is listed exactly once, as effective, suspect, never run or not understood.
2. A test that can pass without checking anything is never called effective.
3. Every suspect comes with a path on which it really passes, and on which nothing is checked.
4. An assertion in a called helper counts just as one written in the test does.
5. An assertion whose failure is always caught and ignored counts for nothing.
6. Comparing a value with itself, or with a stand-in's preset answer, counts for nothing.
7. What the checker can't follow is reported as not understood, and never guessed at.
8. A file that a test doesn't import, and that doesn't import the test, changes nothing that's said
   of it. A `conftest.py` beside or above it counts as imported.

## Other rules
The owner has settled the first three.

- The syntax is a subset of Python, so that people can read it without learning it, and so that a
  real interpreter can check the checker.
- A test is suspect if there's any path by which it passes without a check, even where another path
  has one.
- So is a test whose skip can come before its first check, since the suite then stays green. One
  that's skipped on every path is never run.
- Polling with a deadline from outside, as in `while not ready(): if late(): fail()`, is suspect,
  since it has the same shape as `while has_next(): if is_bad(): fail()`. Polling a known number of
  times and then failing is effective.
- A list or a dict that the test filled is taken to have items still, even after outside code has
  seen it. Otherwise every table of cases would be suspect once it had been passed to a call.
  What the test itself takes out or puts in afterward is followed, but an iterator that outside code
  has seen may be used up.
- A set, or a list that's sorted by values from outside, may begin with any of its items. So a loop
  that can leave at one of them before its check is suspect.
- An error that nothing in the suite catches is a crash and not a check, so a test that only calls
  the code is suspect. A `try` around plain calls, whose handler fails the test, is a check that
  they don't raise. Around other assertions it isn't, so that it can't hide their faults.
- Errors are matched by the last part of their name. `Exception`, `BaseException` and a bare
  `except` catch everything, including what `fail()` and `skip()` raise.
- A helper that begins with `if not items: return True`, and then loops over the items, still
  answers true because its loop is empty, so the test is suspect.
- `None`, a number or a text that a helper chooses by `if` isn't a true-or-false answer. So
  `assert load() == 1` is suspect if `load` may return a plain 1.
- A test that fails on every path is effective, with a note that says so.
- Notes on an effective test don't change the exit code. They're left out, with a note to that
  effect, if it has more than 256 paths.
- A function that's collected under several names, or by several files, is listed once, with the
  worst of its verdicts.
- A nested function that the runner collects, because it's returned and given a test's name, is a
  test even if the function around it calls it too.
- A stand-in's answer that was preset to an imported name, such as `Status.OK`, is taken to equal
  that name for the rest of the test.
- A file with several names, as by a link, is read once and can be imported by any of them. It's
  listed under one that the runner collects.
- A link that leads out of a named folder isn't followed. If it's named like a source file, the
  check stops with exit code 2, since tests might otherwise go unlisted. Add it to `ignore`, and name
  its target.
