#!/usr/bin/env python3
"""Checks the built program's verdicts against a real interpreter.

Each random test is run by Python in every way that the code under test can behave while it's
broken. It must be called suspect if one of those runs passes, and effective if none does. A
suspect's path is then replayed.
"""
import os
import random
import sys

sys.dont_write_bytecode = True
import replay
from real_python import TooManyRuns, can_pass_while_broken, listings_for

TEST_COUNT = int(os.environ.get("TEST_COUNT", 1000))

# What a test may do about a wrong result, before it asserts that result.
REACTIONS = ["pass", "maybe()", "result = is_right()", "return"]


def block(rng, depth, in_loop):
    lines = [line for _ in range(rng.randint(1, 2)) for line in statement(rng, depth, in_loop)]
    return ["    " + line for line in lines]


def statement(rng, depth, in_loop):
    if depth == 0 or rng.random() < 0.35:
        return rng.choice(
            [["assert is_right()"]] * 5
            + [["result = is_right()", "assert result"], ["return"], ["maybe()"]]
            + [["result = is_right()", "if not result:", "    " + rng.choice(REACTIONS), "assert result"]]
            + [["def passes():", "    if is_right():", "        return True", "    return is_right()", "assert passes()"]]
            + [["a = value()", "b = a", "assert a == b"]]
            + [["m = Mock(return_value=[5])", "assert m()[0] == 5"]]
            + ([["break"], ["continue"]] if in_loop else [])
        )

    def inner(is_loop=in_loop):
        return block(rng, depth - 1, is_loop)

    def sometimes(clause):
        return [clause] + inner() if rng.random() < 0.35 else []

    error = rng.choice(["Exception", "AssertionError", "KeyError", "(KeyError, AssertionError)"])
    helper = f"helper_{depth}"
    return rng.choice(
        [
            lambda: ["if maybe():"] + inner() + sometimes("elif maybe():") + sometimes("else:"),
            lambda: [f"for row in {rng.choice(['rows()', '[1, 2]', '[]'])}:"]
            + inner(True)
            + sometimes("else:"),
            lambda: ["try:"] + inner() + [f"except {error}:"]
            + (inner() if rng.random() < 0.6 else ["    raise"])
            + sometimes("else:")
            + sometimes("finally:"),
            lambda: ["try:"] + inner() + ["finally:"] + inner(),
            lambda: [f"with suppress({error}):"] + inner(),
            lambda: [f"def {helper}():"] + inner(False)
            + [rng.choice(["", "", "maybe() and ", "maybe() or "]) + f"{helper}()"],
        ]
    )()


def fault_in(listed, test):
    expected = "never_run"
    if test:
        expected = "suspect" if can_pass_while_broken(test) else "effective"
    if listed["verdict"] != expected:
        return f"it should be {expected}"
    return replay.fault_in(test, listed["path"]) if expected == "suspect" else None


def describe(fault, listed, source):
    lines = [f"{at:6} {line}" for at, line in enumerate(source.splitlines(), listed["line"])]
    lines += [f"{remark['line']:6} {remark['text']}" for remark in listed["path"] + listed["notes"]]
    return "\n".join(lines + [f"is {listed['verdict']}, but {fault}"])


def main():
    replay.test_itself()
    rng = random.Random(int(os.environ.get("SEED", 1)))

    # A few names are used twice, so that the earlier test never runs.
    sources, first_lines, line = [], [], 1
    for number in range(TEST_COUNT):
        name = f"test_{number if rng.random() < 0.97 else rng.randrange(TEST_COUNT)}"
        lines = [f"def {name}():"] + block(rng, 3, False)
        sources.append("\n".join(lines) + "\n")
        first_lines.append(line)
        line += len(lines)

    listings = listings_for({"test_random.py": "".join(sources)})
    assert [listed["line"] for listed in listings] == first_lines, "each test is listed once"

    namespace = {"__name__": "suite"}
    exec(replay.compile_reporting("".join(sources), "test_random.py"), namespace)
    collected = {
        test.__code__.co_firstlineno: test
        for name, test in namespace.items()
        if name.startswith("test")
    }

    totals, faults = {"effective": 0, "suspect": 0, "never_run": 0, None: 0}, []
    for listed, source in zip(listings, sources):
        verdict = listed["verdict"]
        try:
            if verdict == "not_understood" and "--max-steps" in listed["notes"][0]["text"]:
                raise TooManyRuns  # The checker may give up on a tangle, as Python's side does.
            if fault := fault_in(listed, collected.get(listed["line"])):
                faults.append(describe(fault, listed, source))
        except TooManyRuns:
            verdict = None
        totals[verdict] = totals.get(verdict, 0) + 1

    print(totals)
    assert not faults, f"{len(faults)} faults, of which the shortest is:\n{min(faults, key=len)}"
    assert totals[None] < TEST_COUNT // 25, "too many tests have too many runs to try"


main()
