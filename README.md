# cannotfail
Reads a test suite for tests that never run, assertions that can be skipped, and checks that only
compare a value with itself or repeat a stand-in's preset answer. Tests are written in a small subset
of Python, which [SYNTAX.md](SYNTAX.md) describes, along with how they're read. Nothing is run.

    stet build
    tmp/main example/tests

Each test is listed once, and each suspect comes with the path by which it passes unchecked:

    effective       example/tests/test_orders.py:7 test_total
    suspect         example/tests/test_orders.py:11 test_discount: passes although a failure is caught and ignored
        line 12: `try_to_check_total(place_order("pen", coupon="HALF"), 125)` calls a helper
        example/tests/checks.py:7: `check_total(order, cents)` calls a helper
        example/tests/checks.py:2: `assert order.total == cents` fails
        example/tests/checks.py:8: `except AssertionError as error` catches that
        the test ends without failing

| Verdict | Meaning |
|-|-|
| effective | Every path that passes has a real check. Any idle assertions are noted below it |
| suspect | It can pass, or be skipped, without checking anything |
| never run | It's overwritten, misnamed, nested and never called, in the wrong file, in no class that's collected, turned off or always skipped |
| not understood | It's outside the syntax, or the checker can't follow it or a hook or fixture that may skip it. The line and the reason are given |

A test in a class is listed once, where it's written, as `TestCart.test_total`. It has the worst of its
verdicts in the classes that run it.

Name any number of folders and files, including the ones that hold helpers. Run it from the project's
top, since settings and imports go by the paths as you spell them. The exit code is 0 if every test
is effective, 1 if any isn't, and 2 if something can't be read or there are no tests.
`--json` prints a line of JSON for each test. `--max-steps` raises the limit on work for one test,
which is reached at about 15 unrelated branches before the first check.

A helper that chooses its true-or-false answer by `if` counts just as one that joins the same
conditions with `and` and `or`. That has limits:
- The rule doesn't cover a helper that returns early, and so misses its own assertion. Its early
  `return True` checks nothing, even if the test asserts that answer. Nor does a `True` that's due to
  a loop that may be empty.
- Each such `if` still counts as a branch, for `--max-steps` and for the 256 paths beyond which an
  effective test's other assertions aren't examined.

## Settings
The settings name the assertions and stand-ins, and say how tests are discovered. Each is a list of
patterns, in which `*` stands for any text. `=` replaces the standard list, and `+=` adds to it.

    printf 'test_names += it_*\nassertions += expect_*\n' > tmp/ours.conf
    tmp/main example/tests --settings tmp/ours.conf
    tmp/main --show-settings

The last command prints every setting, with what it's for.

A test that a hook or a fixture may skip is not understood. If you know about that skip, name the hook
or the fixture in `accepted_skips`, and the test gets its own verdict:

    accepted_skips = setup_module needs_*

A fixture goes by the name that it's asked for. Naming it also covers those that it asks for, except
for a test that reaches them another way too. An assertion, a stand-in or a patch in it counts as
before, and so do the test's own skips and marks, and a skip in a class's four setup hooks.

Only a skip that may not happen can be accepted. If a named hook or fixture skips on every path, or
asks for a fixture that does, its tests are reported just as without the setting.

## How sure it is
**Proved**, for calls that return:
- Each line that begins with `def` or `async def` and a name gives one function, with that name and
  place.
- Every function that has a test's name gets a verdict, unless it's taken for a local helper. None
  gets two. Only a function that was found inside another can be taken for a local helper.
- A test's entry in the list has its own name, file, line and verdict. A method's name comes after
  that of the class it was found in.
- The exit code for a list of verdicts is 0 just when all are effective.
- When the search finds a path with no check, that path ends in a pass or a skip. No step of a
  suspect's path is one that the checker marked as a guess.
- In stepping from one path to the next, the search misses neither way of a branch that it's given.
- `==`, `!=`, `is` or an ordering, with one value on both sides, is read as always true or always
  false. So `a == a` is true, and `a < a` is false.
- Following a slice never reads outside its list.

The work around those rules is only tested:
- finding and reading the files, splitting them into lines and words, and printing the list
- matching names against the settings, and telling what's inside what and which helpers are called
- which branches the search is given, whether a path goes as the real test would, whether it has a
  check, and whether every guess is marked
- that a suspect's verdict and path come from what the search found
- telling that two expressions are one value, and which items a slice takes

So nothing is proved about which verdict a test gets. A checker that called every test effective, or
every test never run, would meet all of these claims. That goes for tests in classes and for
`accepted_skips` too. [REVIEWS.md](REVIEWS.md) lists verdicts that are known to be wrong.

**Tested:** the verdicts themselves, including that a helper's assertion counts and a swallowed one
doesn't. They're checked on examples and against a model on generated tests, which also cover a branch
that asks an assertion's question first, helpers that answer by `if`, loops over tables, and nested
functions. Drawn expressions are compared with themselves, and tables cross the ways to preset and
patch a stand-in, to turn a test off, and to skip it from a hook or a fixture. Others cross the hooks,
marks and fixtures of a class, and the ways in which an heir may be out of sight. Drawn sets of
fixtures are checked against a model of `accepted_skips`, and to see that naming one changes nothing
for a test that doesn't use it. Drawn hooks and fixtures are checked against a model of which always
skip, and drawn top levels to count in a `conftest.py` as in a helper. Others show which variables a
fixture or a callback leaves unknown, and how long a stand-in stays on a real object. A table compares
each use of an outside value that may raise an error with a call in its place. What the runner does
with those was written from pytest's rules, and isn't compared with pytest. A table of tests is checked
beside each of a table of files that they don't import, which must change nothing. The built program is
run on suites of 100,000 tests, which take a second or two, or under ten in classes, and on files made
to exhaust it. It's also compared with Python itself:

| Script in test/ | What it compares |
|-|-|
| against_python.py | The verdicts on 5,000 random tests, with skips, helpers in other files, and conditions that are related to an assertion. Each suspect's path is replayed, to see that it can happen and has no check |
| collections_against_python.py | The verdicts on 4,000 tests of collections that are changed or go through builtins. A path is replayed too, unless outside code has had the collection |
| classes_against_unittest.py | The verdicts on the methods of 800 random families of classes, with what unittest does when it runs them, and which heir is blamed |
| methods_against_functions.py | The verdicts on 5,000 random tests, with those on the same tests rewritten as methods. Nothing is run |
| values_against_python.py | Which way `==` and `in` go on each pair from a table of plain values, and which f-strings can be empty |
| functions_against_python.py | The functions that are listed, with what Python's parser finds in 3,000 random files and 200 of its own library's |

`SEED=2 SCALE=10` in the environment of a script with random tests draws other tests, and ten times as
many.

**Enforced as it runs:** it can only read what its command line names, and it writes no files.

## Limits
Beyond these, a test may be called effective although it's turned off or checks nothing.
[SYNTAX.md](SYNTAX.md) lists what else is assumed.
- **Paths** are taken as they're spelled. From inside tests/, a helper file with no assertion is
  outside code, and `from tests.checks import` isn't found. Below some other folder named tests, an
  absolute path makes every file a helper.
- **A file** isn't followed just because it names `patch`, `skip` or `suppress`. Add a helper that has
  nothing else in it to `helper_files`.
- **Hooks and fixtures** aren't followed, apart from a class's four setup hooks. A skip in one that
  runs before the test is found by its name, as is an assertion or a stand-in in a parameter's
  fixture. What an autouse fixture patches goes unnoticed, and so does a skip by a `pytest_` hook, by
  a package's `__init__.py` or through `getfixturevalue`. A fixture from a plugin on the runner's
  command line comes from outside. If a parameter's fixture asks for another, that one's skip goes
  unnoticed when it's renamed by `name=`, or is in a file that the first doesn't import or lie below.
- **What a fixture changes** is found by the names in it, and only in a file that the test loads. What
  a `conftest.py` or its fixtures change in a helper file goes unnoticed, and so does a variable that's
  set through `globals()`, `setattr` or `helpers.DB = …`.
- **`accepted_skips`** goes by names too. If `db` is named, another fixture that reads `shop.db` may
  still seem to skip, unless it asks for `db` or `db` is autouse. Name that one as well.
- **A skip that always happens** stays accepted if the checker can't follow the hook or the fixture far
  enough to tell. That's so if the way to it needs a statement or a helper that's outside the syntax,
  or more than `--max-steps`. It's also so if the skip depends on a parameter, on what's in one of the
  file's lists or dicts, or on a variable that other code may set.
- **An outside base class** is taken to leave its heir's tests alone. What its own hooks skip or set
  goes unnoticed, and so does what a `run` that the suite overrides does with a failure.
- **A base class** has to be in a file that its import leads to, among those that you name. If it
  isn't, its methods are listed as though nothing inherited them.
- **`setUp` and `setUpClass`** are followed in every class, though pytest only calls them in a
  `TestCase`. In any other, a test is judged with what they store, patch and skip, but runs without it.
- **Only the settings and `__test__` collect a class,** and `load_tests` isn't read. A `runTest`, or a
  misnamed function whose own `__test__` is true, is only collected if you add it to `test_names`.
- **A class that's made as a file loads,** as by `type(…)` or a factory, is traced to its bases by
  their names. Outside code that's given a collected class is taken to run it as it is.
- **A call of an overridden test** is found by how it's written, whether or not it's reached.
- **The suite's other classes** are only followed for their attributes, static methods and class
  methods. A test that needs an instance, an error class, an enum or a property is not understood, as
  is one that gives such a class to outside code. So is a whole file whose top level makes an instance.
- **The values of `parametrize`** aren't followed, so a test that only asserts on its parameters is
  effective. Its cases are taken to exist if they come from outside or can't be worked out, or if
  outside code, a fixture or a decorator could have filled their list. A fixture's `params` and a
  case's own marks aren't read.
- **`__test__`** is only seen where it's assigned or imported, and not through `setattr` or the like.
  A `True` that only an error's handler sets doesn't collect a class.
- **A stand-in** is only what the settings name. So `assert shop.RATE == 5` is effective after
  `patch("shop.RATE", 5)`. An answer that comes back through outside code is a value from outside, as
  in `asyncio.run(m())`. Only a direct call of a patched class is taken for an instance of it, and not
  a fixture's value, a factory's result or the `b` of `with Cart() as b`.
- **A comparison with itself** by a call is only known if `comparisons` names the call, or if it's an
  assertion of just those two arguments. Any other counts, since `assert_distance(a, a, 0)` is a real
  check.
- **A change to the test's own data** makes two reads of an outside value differ if there's also an
  outside `with` or loop between them, or if that value is made from over 200 others.
