#!/usr/bin/env python3
"""Checks against a real interpreter what the built program makes of a test's own collections.

Each random test writes a collection, changes it or passes it through builtins, and then loops over
it or asserts something about it. SEED and SCALE in the environment draw other and more tests.
"""
import builtins
import collections
import re
import sys

sys.dont_write_bytecode = True
import replay
from harness import describe, exit_if_any, listings_for, scaled, seeded_random
from real_python import Run, runs

# In these, A stands for the collection, X for an item, N for a small number, and L, S and D for
# another list, set and dict.
CHANGES = {
    list: """A.append(X); A.extend(L); A += L; A.insert(N, X); A.pop(); A.pop(N); A.remove(X)
        A.clear(); A.reverse(); A.sort(); A.sort(reverse=True); A[N] = X; A[N:] = L; A[:] = []
        A *= N; A.count(X); A.extend(rows())""",
    set: """A.add(X); A.update(L); A.discard(X); A.remove(X); A.pop(); A.clear(); A -= S; A &= S
        A |= S; A ^= S; A.difference_update(S)""",
    dict: """A[X] = X; A.pop(X); A.pop(X, None); A.popitem(); A.clear(); A.update(D); A |= D
        A.setdefault(X, X); A.get(X)""",
}
RESULTS = {
    list: """A[N:]; A[:N]; A[N:N]; A[::-1]; A[::2]; A + L; L + A; A * N; A.copy(); A + rows()
        reversed(A); range(len(A)); range(N, len(A))""",
    tuple: "A[N:]; A[:N]; A + A; A * N; reversed(A)",
    str: "A[N:]; A[:N]; A.split(); A.strip(); A * N",
    range: "A[N:]; reversed(A)",
    set: "A - S; A & S; A | S; A ^ S; A.copy(); A.difference(L); A.intersection(L); A.union(L)",
    dict: "A.keys(); A.values(); A.items(); A.copy(); dict(A); A | D",
}
BUILTINS = """list(A); tuple(A); set(A); sorted(A); sorted(A, reverse=True); enumerate(A)
    enumerate(A, 1); zip(A, L); zip(L, A)"""


# Outside code has a say in a collection that it has seen or added to, and in what's left of a set
# or a dict once its keys have been compared with an unknown one. An assertion on that counts.
SIFTS = r"( [-&^]=? |difference|intersection|discard|set\(\w|: 7.*(\] =| \||update|setdefault|pop\())"
SAYS = re.compile(rf"log\(|rows\(|(?=.*item\().*{SIFTS}")


def item():
    """The code under test gives an item that's new, or else equal to one that a test may have."""
    run = Run.current
    run.calls += 1
    new = [10 + run.calls, -10 - run.calls]
    return run.choose(new if run.is_steady else new + [-1, 0, 1, 2, 3])


vars(builtins).update(item=item, rows=lambda: Run.current.choose([[], [3], [3, 4]]), log=lambda a: 0)


class Drawing:
    def __init__(self, rng):
        self.rng, self.items_left, self.is_seen = rng, 3 * (rng.random() < 0.5), False

    def item(self):
        if self.items_left and self.rng.random() < 0.4:
            self.items_left -= 1
            return "item()"
        return self.rng.choice("123")

    def written(self, kind):
        items = [self.item() for _ in range(self.rng.choice([0, 1, 1, 2, 2, 3]))]
        return {
            list: f"[{', '.join(items)}]",
            tuple: f"({''.join(item + ', ' for item in items)})",
            set: f"{{{', '.join(items)}}}" if items else "set()",
            dict: f"{{{', '.join(f'{item}: 7' for item in items)}}}",
            str: repr("".join(self.rng.choice("a ") for _ in items)),
            range: f"range{self.rng.randint(-1, 3), self.rng.randint(0, 3), self.rng.choice([1, -1, 2])}",
        }[kind]

    def fill_in(self, templates, name):
        template = self.rng.choice([t.strip() for t in templates.replace("\n", ";").split(";")])
        parts = {
            "A": lambda: name,
            "X": self.item,
            "N": lambda: str(self.rng.randint(-1, 2)),
            "L": lambda: self.written(list),
            "S": lambda: self.written(set),
            "D": lambda: self.written(dict),
        }
        return "".join(parts[c]() if c in parts else c for c in template.replace("None", "0"))

    def history(self):
        """Returns lines that write a collection and work on it, without crashing."""
        rng = self.rng
        lines = ["a = " + self.written(rng.choice([list, set, dict] * 2 + [list, tuple, str, range]))]
        for name in "bcd"[: rng.randint(1, 3)]:
            known = variables_after(lines, is_steady=True)[0]
            source = rng.choice(list(known) + [list(known)[-1]] * 2)
            kind = known[source][0]
            options = [f"{name} = {self.fill_in(BUILTINS, source)}", f"{name} = {source}"]
            options += [f"{name} = {self.fill_in(RESULTS[kind], source)}"] * 2 if kind in RESULTS else []
            options += [self.fill_in(CHANGES[kind], source)] * 4 if kind in CHANGES else []
            options += [rng.choice([f"log({source})", f"for each in {source}: pass"])]
            line = rng.choice(options)
            if variables_after(lines + [line], is_steady=True):
                lines.append(line)
        return lines


def variables_after(lines, is_steady):
    """Returns the type and the items of each variable, for each run that doesn't crash."""
    code, found = compile("\n".join(lines), "history", "exec"), []

    def run_it():
        variables = {}
        exec(code, {}, variables)
        variables.pop("each", None)
        found.append({name: (type(value), list(value)) for name, value in variables.items()})

    collections.deque(runs(run_it, True, is_steady=is_steady), 0)
    return found


def draw(rng):
    """Returns a test's body, and whether outside code has a say in what its last line looks at."""
    history = Drawing(rng).history()
    names = list(variables_after(history, is_steady=True)[0])
    name = rng.choice(names + names[-1:] * 2)
    worlds = variables_after(history + [f"chosen = list({name})"], is_steady=False)
    items = worlds[0]["chosen"][1]
    size = len(items)
    own = "x[-1]" if items and all(type(x) is tuple for x in items) else "x"
    use = rng.choice(
        [f"for x in {name}:\n        assert is_right()"] * 3
        + [f"for x in {name}:\n        assert {rng.choice(['x == x', f'{own} != 0'])}"] * 2
        + [f"for x in list({name})[1:]:\n        assert is_right()"]
        + [f"assert len(list({name})) == {size}", f"assert {'' if size else 'not '}list({name})"]
    )

    def looked_at(world):
        if "!= 0" in use:
            return {str(x[-1] if type(x) is tuple else x) for x in world["chosen"][1]}
        return [len(held) for _, held in world.values()]

    has_a_say = any(looked_at(world) != looked_at(worlds[0]) for world in worlds)
    return history + [use], has_a_say or bool(SAYS.search(" ".join(history)))


def fault_in(listed, test, body, has_a_say):
    is_loop = body[-1].startswith("for")
    if listed["verdict"] == "effective":
        if "is_right" in body[-1] and any(run.is_green() for run in runs(test, True, is_steady=True)):
            return "it can pass while the code under test is broken"
        if not has_a_say and all(run.is_green() for run in runs(test, False)):
            return "it can't fail"
    if listed["verdict"] == "suspect":
        if "log(" in "".join(body) or "rows(" in "".join(body[:-2]):
            return None  # The path may rest on what's unknown of a collection that outside code has.
        if not is_loop and any(run.ending == "failed" for run in runs(test, True, is_steady=True)):
            return "its assertion can fail"

        # A few rounds stand for any number, and items that may be equal each get one.
        if len(listed["path"]) > 1 and (" item" in listed["path"][-1]["text"] or "{" in "".join(body)):
            return replay.fault_in(test, listed["path"], replay.InAnyRounds)
        return replay.fault_in(test, listed["path"])
    return None


def main():
    rng = seeded_random()
    drawn = [draw(rng) for _ in range(scaled(4000))]
    tests = [
        [f"def test_{at}():"] + ["    " + line for line in body] for at, (body, _) in enumerate(drawn)
    ]
    listings = listings_for({"tests/test_own.py": "".join("\n".join(test) + "\n" for test in tests)})
    suite = replay.import_reporting("tests", "test_own")
    assert len(listings) == len(tests)

    faults = []
    for listed, (body, has_a_say), test in zip(listings, drawn, tests):
        if fault := fault_in(listed, getattr(suite, listed["name"]), body, has_a_say):
            faults.append(describe(fault, listed, listed["line"], "\n".join(test).splitlines()))

    totals = collections.Counter(listed["verdict"] for listed in listings)
    print(dict(totals))
    exit_if_any(faults)
    assert min(totals["effective"], totals["suspect"]) > len(tests) // 4, "the draw is lopsided"
    assert totals["not_understood"] < len(tests) // 20, "the checker gives up too often"


main()
