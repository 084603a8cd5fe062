#!/usr/bin/env python3
"""Checks the built program's verdicts against a real interpreter.

Each random test is run by Python in every way that the code under test can behave while it's
broken. It must be called suspect if one of those runs passes, and effective if none does.
"""
import contextlib
import json
import os
import random
import subprocess
import sys

TEST_COUNT = int(os.environ.get("TEST_COUNT", 1000))
MAX_RUNS = 5000

# What a test may do about a wrong result, before it asserts that result.
REACTIONS = ["pass", "maybe()", "result = is_right()", "return"]


class Mock:
    """Enough of a stand-in for these tests, and much faster to make than the real one."""

    def __init__(self, return_value):
        self.return_value = return_value

    def __call__(self):
        return self.return_value


class BrokenCode:
    """The code under test. Every call takes its behavior from a list of choices."""

    def __init__(self):
        self.choices, self.used = [], 0

    def choose(self, values):
        options = values + [KeyError, AssertionError, OSError]
        if self.used == len(self.choices):
            self.choices.append([0, len(options)])
        chosen = options[self.choices[self.used][0]]
        self.used += 1
        if isinstance(chosen, type):
            raise chosen()
        return chosen

    def advance(self):
        """Moves on to the next list of choices, and returns whether there is one."""
        self.used = 0
        while self.choices and self.choices[-1][0] + 1 == self.choices[-1][1]:
            self.choices.pop()
        if self.choices:
            self.choices[-1][0] += 1
        return bool(self.choices)


def can_pass(test):
    """Returns None if there are too many runs to tell."""
    code = BrokenCode()
    test.__globals__.update(
        Mock=Mock,
        suppress=contextlib.suppress,
        is_right=lambda: code.choose([False]),
        maybe=lambda: code.choose([False, True]),
        rows=lambda: code.choose([[], [1], [1, 2]]),
        value=lambda: code.choose([object()]),
    )
    for _ in range(MAX_RUNS):
        with contextlib.suppress(KeyError, AssertionError, OSError):
            test()
            return True
        if not code.advance():
            return False
    return None


def block(rng, depth, in_loop):
    lines = [line for _ in range(rng.randint(1, 2)) for line in statement(rng, depth, in_loop)]
    return ["    " + line for line in lines]


def statement(rng, depth, in_loop):
    if depth == 0 or rng.random() < 0.35:
        return rng.choice(
            [["assert is_right()"]] * 5
            + [["result = is_right()", "assert result"], ["return"], ["maybe()"]]
            + [["result = is_right()", "if not result:", "    " + rng.choice(REACTIONS), "assert result"]]
            + [["def passes():", "    if is_right():", "        return True", "    return is_right()", "assert passes()"]]
            + [["a = value()", "b = a", "assert a == b"]]
            + [["m = Mock(return_value=[5])", "assert m()[0] == 5"]]
            + ([["break"], ["continue"]] if in_loop else [])
        )

    def inner(is_loop=in_loop):
        return block(rng, depth - 1, is_loop)

    def sometimes(clause):
        return [clause] + inner() if rng.random() < 0.35 else []

    error = rng.choice(["Exception", "AssertionError", "KeyError", "(KeyError, AssertionError)"])
    helper = f"helper_{depth}"
    return rng.choice(
        [
            lambda: ["if maybe():"] + inner() + sometimes("elif maybe():") + sometimes("else:"),
            lambda: [f"for row in {rng.choice(['rows()', '[1, 2]', '[]'])}:"]
            + inner(True)
            + sometimes("else:"),
            lambda: ["try:"] + inner() + [f"except {error}:"]
            + (inner() if rng.random() < 0.6 else ["    raise"])
            + sometimes("else:")
            + sometimes("finally:"),
            lambda: ["try:"] + inner() + ["finally:"] + inner(),
            lambda: [f"with suppress({error}):"] + inner(),
            lambda: [f"def {helper}():"] + inner(False)
            + [rng.choice(["", "", "maybe() and ", "maybe() or "]) + f"{helper}()"],
        ]
    )()


def main():
    rng = random.Random(int(os.environ.get("SEED", 1)))

    # A few names are used twice, so that the earlier test never runs.
    sources, first_lines, line = [], [], 1
    for number in range(TEST_COUNT):
        name = f"test_{number if rng.random() < 0.97 else rng.randrange(TEST_COUNT)}"
        lines = [f"def {name}():"] + block(rng, 3, False)
        sources.append("\n".join(lines) + "\n")
        first_lines.append(line)
        line += len(lines)

    with open("test_random.py", "w") as file:
        file.write("".join(sources))
    run = subprocess.run([os.environ["PROGRAM"], "--json", "test_random.py"], capture_output=True)
    listings = [json.loads(line) for line in run.stdout.splitlines()]
    assert run.returncode == 1, run.stderr
    assert [listed["line"] for listed in listings] == first_lines, "each test is listed once"

    namespace = {}
    exec("".join(sources), namespace)
    collected = {
        test.__code__.co_firstlineno: test
        for name, test in namespace.items()
        if name.startswith("test")
    }

    totals = {"effective": 0, "suspect": 0, "never_run": 0, None: 0}
    for listed, source in zip(listings, sources):
        test = collected.get(listed["line"])
        expected = "never_run"
        if test:
            expected = {True: "suspect", False: "effective", None: None}[can_pass(test)]
        if any("--max-steps" in note["text"] for note in listed["notes"]):
            if listed["verdict"] == "not_understood":
                expected = None  # The checker may give up on a tangle, as Python's side does.
        if expected not in (None, listed["verdict"]):
            sys.exit(f"{source}\nshould be {expected}, but got {listed}")
        totals[expected] += 1

    print(totals)
    assert totals[None] < TEST_COUNT // 25, "too many tests have too many runs to try"


main()
