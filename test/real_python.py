"""Has a real interpreter run drawn tests, in every way that the code under test can behave.

That code is a few functions: `is_right()` and `result()` are what a test should insist on, while
`maybe()`, `rows()` and `value()` give answers that are neither right nor wrong. Any of them may
raise an error.
"""
import builtins
import contextlib
import sys
from types import SimpleNamespace

MAX_RUNS = 5000
ERRORS = [KeyError, AssertionError, OSError]


class TooManyRuns(Exception):
    pass


class SkipTest(Exception):
    pass


class Mock:
    """Enough of a stand-in for these tests, and much faster to make than the real one."""

    def __init__(self, return_value):
        self.return_value = return_value

    def __call__(self):
        return self.return_value


class Result:
    """An object that's right or wrong. Any call of the code under test may change which,
    unless the run is steady."""

    def __init__(self):
        self.is_right, self.asked_at = None, None

    def __bool__(self):
        run = Run.current
        if self.asked_at is None or (self.asked_at != run.calls and not run.is_steady):
            self.is_right, self.asked_at = run.choose(run.verdicts), run.calls
            run.is_all_right &= self.is_right
        return self.is_right


class Run:
    """One run of a test. The code under test takes its behavior from `choices`."""

    current = None

    def __init__(self, choices, is_broken, is_steady, follower):
        self.choices, self.used, self.calls = choices, 0, 0
        self.verdicts, self.is_steady = [False] if is_broken else [False, True], is_steady
        self.follower, self.steps, self.is_lost = follower, [], False
        self.outside_errors, self.ending = [], None
        self.is_all_right, self.steps_while_right = True, []

    def choose(self, options):
        if self.is_lost:
            return options[0]
        if self.used == len(self.choices):
            self.choices.append([0, len(options)])
        self.used += 1
        return options[self.choices[self.used - 1][0]]

    def answer(self, values):
        self.calls += 1
        chosen = self.choose(values + ERRORS)
        if isinstance(chosen, type):
            self.see((*place_of_call(depth=3), "raises an error"))
            self.is_all_right = False
            self.outside_errors.append(chosen())
            raise self.outside_errors[-1]
        self.is_all_right &= values is not self.verdicts or chosen
        return chosen

    def see(self, step, is_always_shown=True):
        if is_always_shown:
            self.steps.append(step)
            self.steps_while_right += [step] * self.is_all_right
        if self.follower and not self.follower.accepts(step, is_always_shown):
            self.is_lost = True

    def is_green(self):
        return self.ending in ("passed", "skipped")


def place_of_call(depth=2):
    caller = sys._getframe(depth)
    return caller.f_code.co_filename, caller.f_lineno


def fail():
    Run.current.see((*place_of_call(), "fails"))
    raise AssertionError


def skip_at(place):
    Run.current.see((*place, "skips the test"))
    raise SkipTest


def skip(reason=None):
    if callable(reason):
        return mark(place_of_call(), "skip")(reason)
    skip_at(place_of_call())


def mark(place, kind, condition=lambda: True):
    """The suite is rewritten to pass a condition as a function, so that each run can ask it."""

    def decorate(test):
        vars(test).setdefault("marks", []).append((place, kind, condition))
        return test

    return decorate


def call_with_marks(test):
    """As pytest does, this begins with the decorator that's nearest to the function."""
    may_fail = None
    for place, kind, condition in getattr(test, "marks", []):
        if kind == "xfail":
            may_fail = place
        elif condition():
            skip_at(place)
    try:
        test()
    except tuple(ERRORS):
        if not may_fail:
            raise
        Run.current.see((*may_fail, "catches that"))


marks = SimpleNamespace(
    skip=lambda reason: mark(place_of_call(), "skip"),
    skipif=lambda condition: mark(place_of_call(), "skip", condition),
    xfail=lambda test: mark(place_of_call(), "xfail")(test),
    slow=lambda test: test,
)

vars(builtins).update(
    pytest=SimpleNamespace(skip=skip, mark=marks),
    fail=fail,
    skip=skip,
    SkipTest=SkipTest,
    Mock=Mock,
    suppress=contextlib.suppress,
    is_right=lambda: Run.current.answer(Run.current.verdicts),
    result=lambda: Run.current.answer([Result()]),
    maybe=lambda: Run.current.answer([False, True]),
    rows=lambda: Run.current.answer([[], [1], [1, 2]]),
    value=lambda: Run.current.answer([object()]),
)


def runs(test, is_broken, new_follower=lambda: None, is_steady=False):
    """Yields every run, but doesn't vary one beyond the step at which its follower loses it."""
    choices = []
    for _ in range(MAX_RUNS):
        run = Run.current = Run(choices, is_broken, is_steady, new_follower())
        try:
            call_with_marks(test)
            run.ending = "passed"
        except SkipTest:
            run.ending = "skipped"
        except tuple(ERRORS) as error:
            is_own_assertion = type(error) is AssertionError and error not in run.outside_errors
            run.ending = "failed" if is_own_assertion else "crashed"
        except (LookupError, RuntimeError, TypeError, ValueError):
            run.ending = "crashed"
        yield run

        del choices[run.used :]
        while choices and choices[-1][0] + 1 == choices[-1][1]:
            choices.pop()
        if not choices:
            return
        choices[-1][0] += 1
    raise TooManyRuns
