# The test syntax
Test files are written in a small subset of Python, with blocks marked by indentation and comments
by `#`. The checker reads them and never runs them.

## Statements
| Kind | Forms |
|-|-|
| Functions | `def name(a, b=1):`, which may be nested or have `@decorators`. Types are ignored |
| Classes | `class Name(A, b.C):`, at a file's top level, with any of these statements in it and with `@decorators` |
| Imports | `import a.b as c, d`, `from .a import b as c, d`, `from a import *` |
| Assignments | `a = b = c`, `a, b = c`, `a.b = c`, `a[b] = c`, `a += b` and the like |
| Branches | `if`, `elif`, `else` |
| Loops | `for` and `while`, with `break`, `continue` and `else` |
| Errors | `try`, `except A as e`, `except (A, B)`, `except`, `else`, `finally`, `raise` |
| Others | `assert a, "why"`, `with a as b, c:`, also in brackets, `return`, `pass`, and any expression |

## Expressions
- Numbers, strings, `True`, `False`, `None`, and lists, tuples, sets and dicts.
- Names, `a.b`, `a[b]`, `a[b:c]`, and calls such as `f(a, b=c)`.
- Arithmetic, comparisons (with `is` and `in`), `not`, `and`, `or`, and `a if b else c`.
- f-strings, such as `f"{a.b:>5}"`.

## What's outside it
Nested classes, metaclasses, instances of the suite's own classes, lambdas, comprehensions, `yield`,
`async`, `global`, `nonlocal`, `del`, `*args`, `:=` and `;`. A test is *not understood* if it has any
of those, or if it needs a helper or a name that has one before its first check. So is every test in
a file with an unclosed bracket or string, or whose top level can't be followed to its end, as when it
branches on something unknown. In a class, such a statement only affects the names that it binds.

# How a test is read
**Discovery.** Each file that matches `test_files` is loaded from top to bottom. Its tests are the
functions that then have a name that matches `test_names`. Any other function with such a name is
listed too, with the reason that it wasn't collected. So is a function in a test file that asserts
and that nothing calls, if it has "test" in its name, or else no parameters and no decorators.
A nested function is a helper, whatever its name, if a call of it by name is written inside the
function around it, and outside its own body. It isn't listed or counted.

**Turning off.** A test is never run if its own `__test__` or its file's is false once the file is
loaded, or if a `parametrize` gives it no cases. It's not understood if there's a skip in a setup hook,
in an autouse fixture, in one that `usefixtures` names, or in one that those ask for. Fixtures are
looked for in the test's file, then in each `conftest.py` from the nearest, and then in their plugins.
The skip of a hook or a fixture that's in `accepted_skips` doesn't count, and nor does that of a fixture
which the test only reaches through such a one. But if one of those always skips, the setting does
nothing for the test. To tell, it's followed as far as its `yield`, and past any `global`.

**The top level.** The marks in `pytestmark` count for every test in the file. If outside code could
raise an error that the top level catches, as when a package is missing, the flags that this would
change are values from outside, and a skip in the handler is one that any test may take. A test is
not understood if it needs a helper or a table that the handler replaces, other than by an import.
A skip at the top of a `conftest.py` counts for each test beside or below it, as if that file were a
helper that the test imports. Nothing else at that top level counts, even if it can't be followed.

**Helpers.** An import is looked for beside the importing file, and then in each folder above it,
among the files that the command line names. A file is followed if it matches `test_files` or
`helper_files`, has an assertion, a stand-in or an heir of `test_bases` in it, or imports a file that
has. Everything else is *outside code*, about which nothing is known. If code under test has `assert`
statements or a `self.fail` of its own and lies in a folder that you name, add it to `ignore`. A folder
without an `__init__` is only a way to the files in it, and isn't a module itself.

What's said of a test depends only on its file, on what that imports, and on any `conftest.py` beside
or above it, with what that imports or lists in `pytest_plugins`. The exception is a file that imports
the test, and so collects it or calls it.

**Checks.** A check is a place where outside code decides whether the test fails:
- an assertion on a value from outside, unless its failure can be caught and ignored
- a branch whose other way always fails, as in `if a != b: fail()`
- an error that has to be raised, as in `with raises(KeyError):`

An assertion or a branch is still a check when an earlier branch asked the same question, provided
that the earlier branch's other way reaches it too, and can fail the test there. So
`if not ok: log()` and then `assert ok` is a check, and `if ok: assert ok` isn't. If that other way
can also leave before the assertion, as by `if is_flaky: return`, that path is unchecked.

A helper that chooses its true-or-false answer by `if` counts just as one that joins the same
conditions with `and` and `or`. That doesn't cover an answer that's due to an empty loop, or a
helper that has an assertion of its own in or after its first branch.

An assertion that's named only by `assertions` counts unless its two arguments are one value, or it
only looks at what the test told a stand-in. A call in `comparisons` holds if its first two arguments
are one value. A stand-in's assertion that's read without its brackets is always true.
`assert_raises(E, f, a)` is read as `f(a)` under `with assert_raises(E):`.

**Errors.** Outside code may raise an error when it's called or imported. So may a value from outside
when its attribute or item is read or set, and when it's used in arithmetic, `+=` and the like,
unpacking, `with`, a loop, an ordering or `in`. It raises none in `==`, `is` or a truth test.

**Values.** Assignments, arguments and the test's own collections are followed exactly. Reading
`a.b` twice gives one value if nothing was called in between, and nothing changed that outside code
can reach. Two calls give two values, unless they're `builtins` or `pure_calls`. Once outside code has
been given a collection or a stand-in, its contents and its record of calls are unknown. But a preset
answer stays preset, and an attribute that's set later stands until outside code is next called. An
assertion doesn't rely on what a branch found out if anything has been called since.

A value is also compared with itself by `approx`, or where `a - a` is rounded, given to `abs` or
compared with a number. A text with words of its own, such as `f"got {a}"`, is always true.

A stand-in that's patched in is given to outside code when any is next called. Until then its preset
attributes stand, and so does its record of calls, unless the test looks at a value from outside.
Calling a class whose method is patched is taken to give an instance of it.

Once outside code has been called, it decides whether an attribute still holds the stand-in that was
set or patched there. What the test calls or reads through that attribute is still the stand-in's.

A collection is followed through its methods, slices and operators, and through the `builtins`. The
result of `zip`, `enumerate` or `reversed` is used up once it's been read. A test is not understood if
it depends on a loop over its own data that may or may not be empty, or if it uses a view or an
iterator after changing its source. An assertion on a collection counts once outside code has a say
in which items it has, as in `assert not {f()} - {1}`.

**Fixtures and callbacks.** A *callback* is any other decorated function that isn't a test. Outside code
may call either, even one that's outside the syntax. So a list or a dict that it names may change, and a
variable that it assigns under `global` or `nonlocal` comes from outside. That includes what its helpers
name and assign.

**What's assumed.**
- Conditions are unrelated, unless one is the same as another, its opposite, or a part of it.
- Where unknown values decide when a loop or a recursion ends, two or three rounds stand for any
  number. A `range` of over 100 items counts as being of unknown length, but not empty.
- A dict that's written with an entry isn't empty, whatever its keys are. A loop goes through each
  entry that's written, even if two keys from outside might be equal. The same goes for a set.
- A branch's other way is taken to miss an assertion once 16 of its paths have.
- A `while` that waits for a helper's answer is taken to be endless if it hasn't given up after 100
  rounds.
- Outside code may never call a function that it's given, and a `with` that the settings don't name
  lets errors through.
- Each test runs alone. Its parameters come from outside. A test's path doesn't go through its fixtures
  or its file's hooks, so an assertion in a hook doesn't count, and a test whose fixture has an
  assertion, a stand-in, a patch or a skip that isn't accepted in it is not understood.

# Tests in classes
**Collection.** A class that a test file's top level defines or imports is collected if its name there
matches `test_classes`, if it has or inherits a `__test__` of `True`, or if it descends from an outside
class in `test_bases`. Its tests are its methods that match `test_names`, its own or inherited. Bases
are followed across files, in Python's order. If nothing collects it, but it descends from an outside
class other than `object` or `ABC`, or its `__test__` may be `True`, its tests are not understood. So
are those of a class with a metaclass, or with a decorator that the settings don't name.

**Listing.** A method is listed once, where it's written, as `TestCart.test_total`. It has the worst
verdict among the classes that run it, and on a tie that of the first by path and line. If that's an
heir, a suspect's path begins at the heir's line. A method that its override calls counts as inherited.
Misnamed methods are listed as misnamed functions are, not counting `self`.

| A method is never run if | The reason that's given |
|-|-|
| Its class gives its name to something else | its name is overwritten on line N |
| Its class's name is given to something else, and no heir runs it | its class is overwritten on line N |
| Its class has or inherits an `__init__`, and doesn't descend from `test_bases` | its class has an `__init__` |
| Its class isn't collected, or every heir overrides it | no collected class has it |

Outside test files, the last of those is "its file's name doesn't match test_files". A method is not
understood, and never effective or never run, if an heir that can't be followed may run it.

A class's decorators, its `pytestmark` and its `__test__` apply to its tests, and its heirs inherit
them. An heir can set `__test__` again. A class's fixtures are treated as a file's are.

**Following a method.** Each test has a fresh `self`. The class's attributes are followed. So are
`setUpClass`, `setup_class`, `setup_method` and `setUp`, in that order, with what they store, preset
and patch. Any other attribute comes from outside. A skip in one of those hooks is the test's own. A
check in one doesn't count, though a path shows that it holds.

`self.check(x)`, `super().check(x)` and `Base.check(self, x)` call helpers, as the collected class
resolves them. `classmethod`, `staticmethod` and `type(self)` work as usual, and so do `getattr`,
`hasattr` and `setattr` with a known name.

Outside code that's given a method may change or set the attributes that the method names. If it's
given `self`, it may change all that's stored there, and set any plain value.

**Assertions on `self`** are in the standard settings, under whatever name a helper has for `self`.

| Call on `self` | How it's read |
|-|-|
| `assertTrue`, `assertFalse`, `assertIsNone`, `assertIsNotNone`, `assertEqual`, `assertNotEqual`, `assertIs`, `assertIsNot`, `assertIn`, `assertNotIn`, `assertLess`, `assertLessEqual`, `assertGreater`, `assertGreaterEqual` | As the `assert` that it stands for. A further argument is only a message |
| `assertRaises`, `assertRaisesRegex` | As `assert_raises` is |
| `assertAlmostEqual` | As one of the `comparisons` |
| Any other `assert*` | As one of the `assertions`, or as a helper if the suite defines it |
| `fail`, `skipTest`, `subTest` | It fails, skips or changes nothing |
