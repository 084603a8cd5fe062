#!/usr/bin/env python3
"""Checks the built program's verdicts against a real interpreter.

Each random test is run by Python in every way that the code under test can behave while it's
broken. It must be called suspect if one of those runs passes, and effective if none does, apart
from what `is_exact` allows. A suspect's path is then replayed.

SEED and SCALE in the environment draw other and more tests.
"""
import collections
import inspect
import linecache
import multiprocessing
import os
import re
import sys

sys.dont_write_bytecode = True
import drawn_tests
import replay
from harness import describe, exit_if_any, listings_for, scaled, seeded_random
from real_python import TooManyRuns, runs


def has_fail_in_disguise(test):
    """Returns whether an assertion can only fail where it stands, as in `if not ok: assert ok`.
    The branch that leads to it is then a check, which broken code can get through."""
    steps = {step for run in runs(test, is_broken=False, is_steady=True) for step in run.steps}
    passed = {(file, line) for file, line, words in steps if words == "holds"}
    passed |= {
        (file, line + 1)
        for file, line, words in steps
        if words.endswith("is false") and linecache.getline(file, line + 1).strip() == "fail()"
    }
    return any(words == "fails" and (file, line) not in passed for file, line, words in steps)


def possible_verdicts(test, is_exact):
    if not test:
        return ["never_run"]
    if any(run.ending == "passed" for run in runs(test, is_broken=True)):
        is_in_doubt = not is_exact and has_fail_in_disguise(test)
        return ["suspect", "effective"] if is_in_doubt else ["suspect"]
    if all(run.ending != "skipped" for run in runs(test, is_broken=True)):
        return ["effective"] if is_exact else ["effective", "suspect"]
    if any(run.ending in ("passed", "failed") for run in runs(test, is_broken=False)):
        return ["suspect"]

    # It's skipped unless it crashes. The checker only looks for crashes where they might be caught.
    source = inspect.getsource(test)
    return ["never_run", "suspect"] if re.search("try:|with |xfail", source) else ["never_run"]


def fault_in(listed, test, is_exact):
    expected = possible_verdicts(test, is_exact)
    if listed["verdict"] not in expected:
        return f"it should be {' or '.join(expected)}"
    return replay.fault_in(test, listed["path"]) if listed["verdict"] == "suspect" else None


def check(kind):
    """Returns a description of each fault. It has a process to itself."""
    os.mkdir(kind.__name__)
    os.chdir(kind.__name__)
    rng = seeded_random()
    drawing, count = kind(rng), scaled(kind.count)

    # A few names are used twice, so that the earlier test never runs.
    numbers = [at if rng.random() < 0.97 else rng.randrange(count) for at in range(count)]
    tests = [drawing.test(f"test_{number}") for number in numbers]
    lines, first_lines, def_lines = list(drawing.imports), [], []
    for test in tests:
        first_lines.append(len(lines) + 1)
        def_lines.append(len(lines) + 1 + sum(line.startswith("@") for line in test))
        lines += test

    files = {"tests/test_random.py": lines} | drawing.other_files
    listings = listings_for({path: "\n".join(lines) + "\n" for path, lines in files.items()})
    assert [listed["line"] for listed in listings] == def_lines, "each test is listed once"
    collected = {
        test.__code__.co_firstlineno: test
        for name, test in vars(replay.import_reporting("tests", "test_random")).items()
        if name.startswith("test")
    }

    totals, faults = collections.Counter(), []
    for listed, first_line, test in zip(listings, first_lines, tests):
        try:
            if listed["verdict"] == "not_understood" and "--max-steps" in listed["notes"][0]["text"]:
                raise TooManyRuns  # The checker may give up on a tangle, as Python's side does.
            if fault := fault_in(listed, collected.get(first_line), kind.is_exact):
                faults.append(describe(fault, listed, first_line, test))
            totals[listed["verdict"]] += 1
        except TooManyRuns:
            totals[None] += 1

    print(kind.__name__, dict(totals), flush=True)
    assert totals[None] < count // 25, "too many tests have too many runs to try"
    assert min(totals["effective"], totals["suspect"]) > count // 5, "the draw is lopsided"
    return faults


if __name__ == "__main__":
    replay.test_itself()
    with multiprocessing.Pool(2, maxtasksperchild=1) as pool:
        faults = sum(pool.map(check, drawn_tests.KINDS, chunksize=1), [])
    exit_if_any(faults)
