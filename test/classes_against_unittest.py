#!/usr/bin/env python3
"""Checks the verdicts on tests in classes against unittest itself.

Each family of classes is drawn across two files, and unittest runs it while the code under test is
broken. A method is suspect if it's still green in any class that runs it, never run if no class
does, and otherwise effective. A suspect's path has to begin with the first such class.

SEED and SCALE in the environment draw other and more families.
"""
import builtins
import collections
import importlib
import itertools
import sys
import unittest

sys.dont_write_bytecode = True
from harness import exit_if_any, listings_for, scaled, seeded_random

# `total()` should be 1. `maybe()` and `flaky()` may be anything, but each is steady within a run.
world = {}
vars(builtins).update(
    total=lambda: world["total"],
    maybe=lambda: world["maybe"],
    flaky=lambda: world["flaky"],
    is_ready=lambda: True,
)
IMPORTS = ["import unittest", "from unittest.mock import Mock"]

# Each of these holds if A is 1, and fails if it's 0.
ASSERTIONS = [
    "assertEqual(A, 1)",
    "assertNotEqual(A, 0, 'why')",
    "assertTrue(A)",
    "assertFalse(A != 1)",
    "assertIs(A == 1, True)",
    "assertIn(A, [1, 2])",
    "assertNotIn(A, [0])",
    "assertLess(0, A)",
    "assertGreaterEqual(A, 1)",
]
MARKS = [
    "@unittest.skip('why')",
    "@unittest.skipIf(False, 'why')",
    "@unittest.skipUnless(True, 'why')",
    "@unittest.expectedFailure",
]
DEFAULTS = ["on = True", "rows = [1]", "source = None", "def check(self, a): self.assertEqual(a, 1)"]


def indented(lines):
    return ["    " + line for line in lines]


class Drawing:
    def __init__(self, rng):
        self.rng = rng

    def assertion(self, value):
        return "self." + self.rng.choice(ASSERTIONS).replace("A", value)

    def check(self):
        rng = self.rng
        value = rng.choice(["total()", "total()", "total()", "1", "(self.source or total)()"])
        line = rng.choice([self.assertion(value), f"self.check({value})"])
        return rng.choice(
            [[line]] * 4
            + [
                ["if self.on:", "    " + line],
                ["for row in self.rows:", "    with self.subTest(row):", "        " + line],
                [f"if {value} != 1:", "    self.fail()"],
            ]
        )

    def store(self, owner):
        rng = self.rng
        return rng.choice(
            [
                f"{owner}on = {rng.choice([True, False])}",
                f"{owner}rows = {rng.choice([[], [1]])}",
                f"{owner}source = {rng.choice(['None', 'Mock(return_value=1)'])}",
            ]
        )

    def members(self, has):
        """`has` says whether the class inherits a name."""
        rng, lines = self.rng, []

        def sometimes(odds, more):
            return more if rng.random() < odds else []

        lines += sometimes(0.3, [self.store("")])
        lines += sometimes(0.1, [f"__test__ = {rng.choice([True, False])}"])
        helper = rng.choice(
            [[self.assertion("a")], ["pass"]]
            + [["super().check(a)"], ["try:", "    super().check(a)", "except AssertionError:", "    pass"]]
            * has("check")
        )
        lines += sometimes(0.2, ["def check(self, a):"] + indented(helper))

        start = ["@classmethod", "def setUpClass(cls):", "    " + self.store("cls.")]
        lines += sometimes(0.15, start + sometimes(0.5 * has("setUpClass"), ["    super().setUpClass()"]))
        setup = sometimes(0.5 * has("setUp"), ["super().setUp()"]) + rng.choice(
            [[self.store("self.")]] * 4
            + [["self.assertTrue(is_ready())"], ["self.skipTest('why')"]]
            + [["if flaky():", "    self.skipTest('why')"], ["self.on = maybe()"]]
        )
        lines += sometimes(0.3, ["def setUp(self):"] + indented(setup))

        # Only test_a is called by its overrides, and only test_b has marks.
        for _ in range(rng.choice([0, 0, 1, 1, 2])):
            if rng.random() < 0.5:
                call = sometimes(0.5 * has("test_a"), ["super().test_a()"])
                lines += ["def test_a(self):"] + indented(call + self.check())
            else:
                lines += sometimes(0.2, [rng.choice(MARKS)]) + ["def test_b(self):"] + indented(self.check())
        return lines + sometimes(0.05, ["test_b = None"]) or ["pass"]

    def family(self, number):
        """Returns the lines of each class. Each is run as it's drawn, to see what it inherits."""
        rng, space = self.rng, {}
        exec("\n".join(IMPORTS), space)
        names, classes = [], []
        while len(names) < 5:
            name = f"Class{number}_{len(names)}"
            choices = names + ["unittest.TestCase"]
            bases = rng.sample(choices, min(len(choices), rng.choice([0, 1, 1, 2, 2, 3])))
            try:
                bare = type(name, tuple(eval(base, space) for base in bases), {})
            except TypeError:
                continue  # Those bases are in no valid order.
            members = self.members(lambda wanted: hasattr(bare, wanted))
            lines = [rng.choice(MARKS)] * (rng.random() < 0.1) + [f"class {name}({', '.join(bases)}):"]
            lines += indented(DEFAULTS * (not hasattr(bare, "rows")) + members)
            exec("\n".join(lines), space)
            names.append(name)
            classes.append(lines)
        return classes


def run(case, name, **state):
    """Returns how a test ends, and the names of the tests that it entered. What it sets on its class is undone."""
    world.update(state)
    entered, result, before = [], unittest.TestResult(), dict(vars(case))
    sys.setprofile(lambda frame, event, _: event == "call" and entered.append(frame.f_code))
    unittest.TestSuite([case(name)]).run(result)
    sys.setprofile(None)
    for attribute in ["on", "rows", "source"]:
        if attribute in before:
            setattr(case, attribute, before[attribute])
        elif attribute in vars(case):
            delattr(case, attribute)
    assert not result.errors, result.errors[0][1]
    ending = "skipped" if result.skipped else "failed" if result.failures else "green"
    return ending, [code.co_qualname for code in entered if code.co_name == "test_a"]


def verdict_in(case, name):
    """Returns a test's verdict in one class, and the tests that it calls."""
    states = [dict(maybe=a, flaky=b) for a, b in itertools.product([False, True], repeat=2)]
    endings = {run(case, name, total=0, **state)[0] for state in states}
    verdict = "never_run" if endings == {"skipped"} else "effective" if endings == {"failed"} else "suspect"
    return verdict, run(case, name, total=1, **states[0])[1][1:]


def expected_for(module):
    """Returns, for each method that runs, its verdict and the class that's to blame."""
    expected = {}
    for case in [case for case in vars(module).values() if isinstance(case, type)]:
        is_test_case = issubclass(case, unittest.TestCase)
        if not getattr(case, "__test__", is_test_case):
            continue
        if not is_test_case:  # Its `__test__` collects it, but unittest can only run a TestCase.
            case = type(case.__name__, (case, unittest.TestCase), {})
        for name in unittest.TestLoader().getTestCaseNames(case):
            verdict, called = verdict_in(case, name)
            found = [(getattr(case, name), verdict)]
            for place in called:
                method = eval(place, vars(module))
                inheriting = type("Inheriting", (case,), {name: method})
                found.append((method, verdict_in(inheriting, name)[0]))
            for method, verdict in found:
                place = method.__qualname__
                if verdict != "never_run" and expected.get(place, ("",))[0] != "suspect":
                    expected[place] = (verdict, case.__name__)
    return expected


def main():
    drawing = Drawing(seeded_random())
    count = scaled(800)
    base, heirs, sources = list(IMPORTS), ["from base import *"], {}
    for number in range(count):
        classes, split = drawing.family(number), drawing.rng.randrange(4)
        base += sum(classes[:split], [])
        heirs += sum(classes[split:], [])
        sources[f"Class{number}"] = "\n".join(sum(classes, []))

    files = {"tests/base.py": base, "tests/test_heirs.py": heirs}
    listings = listings_for({path: "\n".join(lines) + "\n" for path, lines in files.items()})
    written = [
        (path, at)
        for path, lines in files.items()
        for at, line in enumerate(lines, 1)
        if line.startswith("    def test")
    ]
    assert [(listed["file"], listed["line"]) for listed in listings] == written, "each is listed once"

    sys.path.insert(0, "tests")
    expected = expected_for(importlib.import_module("test_heirs"))

    # Of two methods with one name in a class, only the later can run.
    last = {listed["name"]: listed for listed in listings}
    faults = []
    for listed in listings:
        owner = listed["name"].split(".")[0]
        is_last = last[listed["name"]] is listed
        verdict, blamed = is_last and expected.get(listed["name"]) or ("never_run", None)
        start = listed["path"][0]["text"] if listed["path"] else ""
        shown = start.split("`")[1] if start.endswith("inherits the test") else owner
        if listed["verdict"] != verdict or (verdict == "suspect" and shown != blamed):
            faults.append(f"{sources[owner.split('_')[0]]}\n{listed}\nshould be {verdict} in {blamed}")

    totals = collections.Counter(listed["verdict"] for listed in listings)
    print(dict(totals))
    exit_if_any(faults)
    assert min(totals.values()) > len(listings) // 10 and len(totals) == 3, "the draw is lopsided"


main()
