# cannotfail
A test suite that always passes may not be checking much. cannotfail is a command that reads a
suite, and finds the tests that never run, the assertions that can be skipped, and the checks that
only compare a value with itself or repeat the preset answer of a stand-in, such as a `Mock`.

It reads tests in the style of pytest and unittest, and never runs them. It understands a small subset
of Python, which [SYNTAX.md](SYNTAX.md) describes.

## Checking a suite
Build the program, and give it a folder of tests. These commands check the example in this project:

    stet build
    tmp/main example/tests

The report lists each test once. Below a suspect, it shows the path by which that test passes without
checking anything:

    effective       example/tests/test_orders.py:7 test_total
    suspect         example/tests/test_orders.py:11 test_discount: passes although a failure is caught and ignored
        line 12: `try_to_check_total(place_order("pen", coupon="HALF"), 125)` calls a helper
        example/tests/checks.py:7: `check_total(order, cents)` calls a helper
        example/tests/checks.py:2: `assert order.total == cents` fails
        example/tests/checks.py:8: `except AssertionError as error` catches that
        the test ends without failing
    suspect         example/tests/test_orders.py:15 test_history: passes without reaching an assertion
        line 16: `find_orders("ann")` is empty, so the loop's body never runs
        the test ends without failing
    suspect         example/tests/test_orders.py:20 test_receipt: passes by comparing a value with itself
        line 22: `expected = receipt` gives the same value another name
        line 23: `assert receipt == expected` holds, since it compares a value with itself
        the test ends without failing
    suspect         example/tests/test_orders.py:26 test_payment: passes by repeating a stand-in's preset answer
        line 28: `gateway.charge.return_value` is preset on a stand-in
        line 30: `assert gateway.charge(250) == "paid"` holds, since it only repeats what a stand-in was told
        the test ends without failing
    never run       example/tests/test_orders.py:33 test_refund: its name is overwritten on line 37
    effective       example/tests/test_orders.py:37 test_refund
        line 41: `assert order.total == 0` can be skipped
    not understood  example/tests/test_orders.py:44 test_prices
        line 45: `for` is outside the syntax here

    8 tests: 2 effective, 4 suspect, 1 never run, 1 not understood

| Verdict | Meaning |
|-|-|
| effective | Every path that passes has a real check. Any assertions that add nothing are noted below it |
| suspect | On some path it passes, or is skipped, before it checks anything, even if other paths have a check |
| never run | It's overwritten, misnamed, nested and never called, in the wrong file, in no class that's collected, turned off or skipped on every path |
| not understood | It's outside the syntax, or the checker can't follow it or a hook or fixture that may skip it. The line and the reason are given |

A test in a class is listed once, where it's written, as `TestCart.test_total`. It has the worst of
its verdicts in the classes that run it.

You can name any number of folders and files. Include the ones that hold helpers, and run the command
from your project's top, since settings and imports go by the paths as you spell them.

The exit code is 0 if every test is effective, 1 if any isn't, and 2 if something can't be read or
there are no tests. The option `--json` prints a line of JSON for each test. The option
`--max-steps` raises the limit on work for one test, which is reached at about 15 unrelated branches
before the first check.

## Settings
The settings name the assertions and stand-ins, and say how tests are discovered. Each is a list of
patterns, in which `*` stands for any text. `=` replaces the standard list, and `+=` adds to it.

    printf 'test_names += it_*\nassertions += expect_*\n' > tmp/ours.conf
    tmp/main example/tests --settings tmp/ours.conf
    tmp/main --show-settings

The last command prints every setting, with what it's for.

A test that a hook or a fixture may skip is not understood. If you know about that skip, name the hook
or the fixture in `accepted_skips`, and the test gets its own verdict:

    accepted_skips = setup_module needs_*

A fixture goes by the name that it's asked for. Naming it also covers those that it asks for, except
for a test that reaches them another way too. Only its skip is accepted, so an assertion, a stand-in
or a patch in it still counts. So do the test's own skips and marks, and a skip in `setUp`,
`setUpClass`, `setup_method` or `setup_class`, which are a class's four setup hooks.

Only a skip that may not happen can be accepted. If a named hook or fixture skips on every path, or
asks for a fixture that does, its tests are reported just as without the setting.

## How sure it is
It's proved that each test that's found gets exactly one verdict. Whether that's the right one is only
tested. As the program runs, it can only read what its command line names, and it writes no files.

### What's proved
The compiler proves these, provided that the code in question returns.
- Each line that begins with `def` or `async def` and a name gives one function, with that name and
  place.
- Every function that has a test's name gets a verdict, unless it's taken for a local helper. None
  gets two. Only a function that was found inside another can be taken for a local helper.
- A test's entry in the list has its own name, file, line and verdict. A method's name comes after
  that of the class it was found in.
- The exit code for a list of verdicts is 0 just when all are effective.
- When the search finds a path with no check, that path ends in a pass or a skip. No step of a
  suspect's path is one that the checker marked as a guess.
- In stepping from one path to the next, the search misses neither way of a branch that it's given.
- `==`, `!=`, `is` or an ordering, with one value on both sides, is read as always true or always
  false. So `a == a` is true, and `a < a` is false.
- Following a slice never reads outside its list.

The work around those rules is only tested:
- finding and reading the files, splitting them into lines and words, and printing the list
- matching names against the settings, and telling what's inside what and which helpers are called
- which branches the search is given, whether a path goes as the real test would, whether it has a
  check, and whether every guess is marked
- that a suspect's verdict and path come from what the search found
- telling that two expressions are one value, and which items a slice takes

So nothing is proved about which verdict a test gets. A checker that called every test effective, or
every test never run, would meet all of these claims. That goes for tests in classes and for
`accepted_skips` too. The [limits](#limits) below give the verdicts that are known to be wrong.

### What's tested
The verdicts are checked on examples, including that a helper's assertion counts and a swallowed one
doesn't. They're also checked on tests that are drawn at random, and on tables that try every
combination of some cases:

- **Paths.** Drawn tests are compared with a model. They cover a branch that asks an assertion's
  question first, helpers that answer by `if`, loops over tables, and nested functions.
- **Values.** Drawn expressions are compared with themselves.
- **Stand-ins.** Tables try the ways to preset and patch one. Drawn events show how long one stays
  on a real object.
- **Errors.** Each use of an outside value that may raise one is compared with a call in its place.
- **Skips.** Tables try the ways to turn a test off, and to skip it from a hook or a fixture. A
  drawn top level has to count in a `conftest.py` as it does in a helper.
- **Accepted skips.** Drawn hooks and fixtures are compared with models of `accepted_skips` and of
  which always skip. Naming a fixture has to change nothing for a test that doesn't use it.
- **Fixtures and callbacks.** Drawn ones show which variables they leave unknown.
- **Classes.** Tables try a class's hooks, marks and fixtures, and the ways in which an heir may be
  out of sight.
- **Other files.** Tests are checked beside files that they don't import, which must change nothing.
- **Size.** The built program is run on files that are made to exhaust it, and on suites of 100,000
  tests. Those take a second or two, or under ten in classes.

What pytest does was written from its rules, and isn't compared with pytest. But the built program is
compared with Python itself:

| Script in test/ | What it compares |
|-|-|
| against_python.py | The verdicts on 5,000 random tests, with skips, helpers in other files, and conditions that are related to an assertion. Each suspect's path is replayed, to see that it can happen and has no check |
| collections_against_python.py | The verdicts on 4,000 tests of collections that are changed or go through builtins. A path is replayed too, unless outside code has had the collection |
| classes_against_unittest.py | The verdicts on the methods of 800 random families of classes, with what unittest does when it runs them, and which heir is blamed |
| methods_against_functions.py | The verdicts on 5,000 random tests, with those on the same tests rewritten as methods. Nothing is run |
| values_against_python.py | Which way `==` and `in` go on each pair from a table of plain values, and which f-strings can be empty |
| functions_against_python.py | The functions that are listed, with what Python's parser finds in 3,000 random files and 200 of its own library's |

To run all the tests, use `stet test --scripts`. If a script's environment has `SEED=2 SCALE=10`, it
draws other random tests, and ten times as many.

## Limits
In the cases below, a test may be called effective although it's turned off or checks nothing. A sound
test can be called suspect or never run, too. [SYNTAX.md](SYNTAX.md) lists what else is assumed.

### Those that you're likeliest to meet
- **A package of tests that's named like the code it tests** is taken for that code. In tests/shop,
  `import shop` then makes a sound test of a stand-in suspect, and an echo of one effective.
- **A skip decorator that's given a name,** as in `slow = skip("slow")`, makes every test in its file
  never run. Write `unittest.skip` there instead.
- **A patched name that's used bare** isn't seen as a stand-in, so `assert rate() == 3` is effective
  under `patch("shop.rate", return_value=3)`. Nor is one that's patched by `mocker`, `monkeypatch` or
  `setattr`.
- **`pytest.warns`** isn't a check, so a test that has no other is suspect.
- **A fixture named `test_client`,** or a helper with such a name, is listed as a test that's never
  run or not understood. A sound suite then exits with 1.
- **An outside `with`** isn't taken to change an attribute. So `assert lock.held` inside `with lock:`,
  and `assert not lock.held` after it, get the note that the test always fails.
- **Much of a real suite is not understood,** since it goes beyond the syntax. The reason may be given
  as "the file fails as it's loaded", even where it doesn't.

### Other tests that are wrongly called effective
- **Some ways to turn a test off** are missed: `raise pytest.skip.Exception`, `request.applymarker`, a
  function's own `pytestmark`, `__unittest_skip__`, `unittest.skip("x")(T)`, `skip.with_args`, a
  `skipif`'s second condition and `collect_ignore`. So are folders that pytest doesn't search, such as
  tests/build. A hidden folder's tests aren't listed at all.
- **Some skips** are missed: one in a top-level assignment that's outside the syntax, one in the
  `__init__.py` of a helper's package, and one in a parameter's fixture that's imported under another
  name or made by `db = fixture(open_db)`.
- **Some assertions that can't fail** count, such as `assert total` without its brackets,
  `assert m.called_once`, `assert str(f()) is not None`, `assert f() == ANY` and
  `assert n != 1 or n != 2`. So does one on an error that the test itself raised.
- **A `self.assert*` with no row of its own** in SYNTAX.md counts even on constants, and `assertWarns`
  does without its `with`. So does an assertion under `assertRaises(Exception)`, or under a `suppress`
  that's given to `enter_context`.
- **Some echoes of a stand-in** count: `assert_has_calls` or `call_args` after the test's own call,
  `hasattr`, a patch on one of the suite's helpers, and a preset list that outside code has seen. So
  does one through `NonCallableMock`, `mock_open`, `patch.multiple` or `ExitStack`.

### Other sound tests that are called suspect or never run
- **`subTest`** is taken to change nothing, though it stops a skip or a failure from going further. A
  test that skips its first case is never run.
- **Handlers** can be misread. `except SkipTest` isn't taken to catch a skip.
  `except AssertionError` is taken to catch `pytest.fail`, and `except pytest.skip.Exception` to
  catch an assertion.
- **Marks** can be misread. Any `xfail` makes a test suspect, even `xfail(False)`. A `skipIf` whose
  reason comes first may make it never run.
- **A test of a decorator or an operator** may be suspect, as with `assert f.__name__ == "f"` on a
  decorated `f`, `assert (a == b) == (b == a)` or `assert list(rows) == list(rows)`.
- **Code under test that's named `skip` or `fail`** is taken for the runner's. So a test that calls
  it is never run, or else effective with no check.
- **A helper that's only found through `sys.path`** is outside code. A test whose check is in it is
  suspect, and a skip in it is missed.
- **A test that's reached indirectly** may be called never run. That's so if `setattr` or `globals()`
  names it, or if it's imported, or called by `getattr`, in a file whose top level can't be followed.
  A `load_tests` that seems to assert is listed as never run, too.
- **In a file that isn't UTF-8,** two names can be taken for one, so that a test seems overwritten.

### What isn't followed
- **Paths** are taken as they're spelled. From inside tests/, a helper file with no assertion is
  outside code, and `from tests.checks import` isn't found. Below some other folder named tests, an
  absolute path makes every file a helper.
- **A file** isn't followed just because it names `patch`, `skip` or `suppress`. Add a helper that has
  nothing else in it to `helper_files`.
- **Hooks and fixtures** aren't followed, apart from a class's four setup hooks. A skip in one that
  runs before the test is found by its name, as is an assertion or a stand-in in a parameter's
  fixture. What an autouse fixture patches goes unnoticed, and so does a skip by a `pytest_` hook, by
  a package's `__init__.py` or through `getfixturevalue`. A fixture from a plugin on the runner's
  command line comes from outside. If a parameter's fixture asks for another, that one's skip goes
  unnoticed when it's renamed by `name=`, or is in a file that the first doesn't import or lie below.
  `usefixtures` notices both.
- **What a fixture changes** is found by the names in it, and only in a file that the test loads.
  What a `conftest.py` or its fixtures change in a helper file goes unnoticed, and so does a
  variable that's set through `globals()`, `setattr` or `helpers.DB = …`.
- **`accepted_skips`** goes by names too. If `db` is named, another fixture that reads `shop.db` may
  still seem to skip, unless it asks for `db` or `db` is autouse. Name that one as well.
- **A skip that always happens** stays accepted if the checker can't follow the hook or the fixture
  far enough to tell. That's so if the way to it needs a statement or a helper that's outside the
  syntax, or more than `--max-steps`. It's also so if the skip depends on a parameter, on what's in
  one of the file's lists or dicts, or on a variable that other code may set.
- **An outside base class** is taken to leave its heir's tests alone. What its own hooks skip or set
  goes unnoticed, and so does what a `run` that the suite overrides does with a failure.
- **A base class** has to be in a file that its import leads to, among those that you name. If it
  isn't, its methods are listed as though nothing inherited them.
- **`setUp` and `setUpClass`** are followed in every class, though pytest only calls them in a
  `TestCase`. In any other, a test is judged with what they store, patch and skip, but runs without
  it.
- **Only the settings and `__test__` collect a class,** and `load_tests` isn't read. A `runTest`, or a
  misnamed function whose own `__test__` is true, is only collected if you add it to `test_names`.
- **A class that's made as a file loads,** as by `type(…)` or a factory, is traced to its bases by
  their names. Outside code that's given a collected class is taken to run it as it is.
- **A call of an overridden test** is found by how it's written, whether or not it's reached.
- **The suite's other classes** are only followed for their attributes, static methods and class
  methods. A test that needs an instance, an error class, an enum or a property is not understood,
  as is one that gives such a class to outside code. So is a whole file whose top level makes an
  instance.
- **The values of `parametrize`** aren't followed, so a test that only asserts on its parameters is
  effective. Its cases are taken to exist if they come from outside or can't be worked out, or if
  outside code, a fixture or a decorator could have filled their list. A fixture's `params` and a
  case's own marks aren't read.
- **`__test__`** is only seen where it's assigned or imported, and not through `setattr` or the like.
  A `True` that only an error's handler sets doesn't collect a class.
- **A stand-in** is only what the settings name. So `assert shop.RATE == 5` is effective after
  `patch("shop.RATE", 5)`. An answer that comes back through outside code is a value from outside, as
  in `asyncio.run(m())`. Only a direct call of a patched class is taken for an instance of it, and not
  a fixture's value, a factory's result or the `b` of `with Cart() as b`.
- **A comparison with itself** by a call is only known if `comparisons` names the call, or if it's an
  assertion of just those two arguments. Any other counts, since `assert_distance(a, a, 0)` is a real
  check.
- **A change to the test's own data** makes two reads of an outside value differ if there's also an
  outside `with` or loop between them, or if that value is made from over 200 others.
- **A helper that chooses its true-or-false answer by `if`** checks nothing by an early `return True`
  that misses its own assertion, or by a `True` that's due to a loop that may be empty. Each such `if`
  counts as a branch, for `--max-steps` and for the 256 paths beyond which an effective test's other
  assertions aren't examined.
- **Large tables** are slow. 300 tests that each loop over 20,000 rows take about 15 seconds.
  Appending 3,000 pairs to a list goes beyond `--max-steps`, and each test that reaches that limit
  takes about half a second. A helper that reaches it as it loads does so again for each file that
  imports it.
