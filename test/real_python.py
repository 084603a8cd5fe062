"""Has a real interpreter run drawn tests, in every way that the code under test can behave.

That code is a few functions: `is_right()` is what a test should insist on, while `maybe()`,
`rows()` and `value()` give answers that are neither right nor wrong. Any of them may raise an error.
"""
import builtins
import collections
import contextlib
import json
import os
import subprocess
import sys
from types import SimpleNamespace

MAX_RUNS = 5000
ERRORS = [KeyError, AssertionError, OSError]


class TooManyRuns(Exception):
    pass


class SkipTest(Exception):
    pass


class Mock:
    """Enough of a stand-in for these tests, and much faster to make than the real one."""

    def __init__(self, return_value):
        self.return_value = return_value

    def __call__(self):
        return self.return_value


class Run:
    """One run of a test. Each call of the code under test takes its behavior from `choices`."""

    current = None

    def __init__(self, choices, is_broken, fixed, follower):
        self.choices, self.is_broken, self.fixed, self.follower = choices, is_broken, fixed, follower
        self.used, self.is_lost, self.ending = 0, False, None
        self.visits, self.answers, self.right_answers = collections.Counter(), {}, []
        self.outside_errors = []

    def choose(self, values, is_judged=False):
        caller = sys._getframe(2)
        place = (caller.f_code, caller.f_lasti)
        self.visits[place] += 1
        call = (place, self.visits[place])
        options = values + ERRORS
        if call in self.fixed:
            position = self.fixed[call]
        elif self.is_lost:
            position = 0
        else:
            if self.used == len(self.choices):
                self.choices.append([0, len(options)])
            position = self.choices[self.used][0]
            self.used += 1

        self.answers[call] = position
        chosen = options[position]
        if is_judged and chosen is True:
            self.right_answers.append(call)
        if isinstance(chosen, type):
            self.see((caller.f_code.co_filename, caller.f_lineno, "raises an error"))
            self.outside_errors.append(chosen())
            raise self.outside_errors[-1]
        return chosen

    def see(self, step, is_always_shown=True):
        if self.follower and not self.follower.accepts(step, is_always_shown):
            self.is_lost = True

    def is_green(self):
        return self.ending in ("passed", "skipped")


def place_of_call():
    caller = sys._getframe(2)
    return caller.f_code.co_filename, caller.f_lineno


def skip_at(place):
    Run.current.see((*place, "skips the test"))
    raise SkipTest


def skip(reason=None):
    if callable(reason):
        return mark(place_of_call(), "skip")(reason)
    skip_at(place_of_call())


def mark(place, kind, condition=lambda: True):
    """The suite is rewritten to pass a condition as a function, so that each run can ask it."""

    def decorate(test):
        vars(test).setdefault("marks", []).append((place, kind, condition))
        return test

    return decorate


def call_with_marks(test):
    """As pytest does, this begins with the decorator that's nearest to the function."""
    may_fail = None
    for place, kind, condition in getattr(test, "marks", []):
        if kind == "xfail":
            may_fail = place
        elif condition():
            skip_at(place)
    try:
        test()
    except tuple(ERRORS):
        if not may_fail:
            raise
        Run.current.see((*may_fail, "catches that"))


marks = SimpleNamespace(
    skip=lambda reason: mark(place_of_call(), "skip"),
    skipif=lambda condition: mark(place_of_call(), "skip", condition),
    xfail=lambda test: mark(place_of_call(), "xfail")(test),
    slow=lambda test: test,
)

vars(builtins).update(
    pytest=SimpleNamespace(skip=skip, mark=marks),
    skip=skip,
    SkipTest=SkipTest,
    Mock=Mock,
    suppress=contextlib.suppress,
    is_right=lambda: Run.current.choose([False] if Run.current.is_broken else [False, True], True),
    maybe=lambda: Run.current.choose([False, True]),
    rows=lambda: Run.current.choose([[], [1], [1, 2]]),
    value=lambda: Run.current.choose([object()]),
)


def runs(test, is_broken, fixed={}, new_follower=lambda: None):
    """Yields every run in which the calls in `fixed` behave as it says."""
    choices = []
    for _ in range(MAX_RUNS):
        run = Run.current = Run(choices, is_broken, fixed, new_follower())
        try:
            call_with_marks(test)
            run.ending = "passed"
        except SkipTest:
            run.ending = "skipped"
        except tuple(ERRORS) as error:
            run.ending = "crashed" if error in run.outside_errors else "failed"
        yield run

        del choices[run.used :]
        while choices and choices[-1][0] + 1 == choices[-1][1]:
            choices.pop()
        if not choices:
            return
        choices[-1][0] += 1
    raise TooManyRuns


def listings_for(files):
    """Writes out a suite, and returns what the built program says of it."""
    for path, text in files.items():
        os.makedirs(os.path.dirname(path) or ".", exist_ok=True)
        with open(path, "w", encoding="utf-8", newline="") as file:
            file.write(text)
    run = subprocess.run([os.environ["PROGRAM"], "--json", *files], capture_output=True)
    assert run.returncode == 1, run.stderr
    return [json.loads(line) for line in run.stdout.splitlines()]
