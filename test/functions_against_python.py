#!/usr/bin/env python3
"""Checks which functions the built program lists, against Python's own parser.

Every function with a test's name has to be listed once, unless it's a local helper. That's tried on
random files, and on Python's standard library with every name taken for a test's. SEED and SCALE in
the environment draw other and more files.
"""
import ast
import collections
import glob
import json
import os
import subprocess
import sys
import warnings

sys.dont_write_bytecode = True
from harness import exit_if_any, scaled, seeded_random

FUNCTIONS = (ast.FunctionDef, ast.AsyncFunctionDef)


def defined_in(node):
    """Yields the functions whose nearest enclosing function or class is this one."""
    for child in ast.iter_child_nodes(node):
        if isinstance(child, FUNCTIONS):
            yield child
        elif not isinstance(child, ast.ClassDef):
            yield from defined_in(child)


def calls_in(node, name, left_out):
    """Returns whether a name is called in here, other than where a function has its own."""
    if node is left_out:
        return False
    if isinstance(node, ast.Call) and isinstance(node.func, ast.Name) and node.func.id == name:
        return True
    parts = list(ast.iter_child_nodes(node))
    if isinstance(node, FUNCTIONS) and any(inner.name == name for inner in defined_in(node)):
        parts = [part for part in parts if part not in node.body]
    return any(calls_in(part, name, left_out) for part in parts)


def expected_in(source):
    """Returns the line and the name of each function that isn't a local helper, as SYNTAX.md says."""
    tree = ast.parse(source)
    functions = [node for node in ast.walk(tree) if isinstance(node, FUNCTIONS)]
    helpers = {
        inner
        for outer in functions
        for inner in defined_in(outer)
        if any(calls_in(statement, inner.name, left_out=inner) for statement in outer.body)
    }
    prefixes = {
        method: f"{node.name}."
        for node in ast.walk(tree)
        if isinstance(node, ast.ClassDef)
        for method in defined_in(node)
    }
    listed = [node for node in functions if node not in helpers]
    return sorted((node.lineno, prefixes.get(node, "") + node.name) for node in listed)


# In these, N stands for a function's name.
HEADERS = [
    "def N():",
    "def N(a, b=1):",
    "async def N():",
    "def\tN ():  # def N():",
    "def \\\n  N():",
    "def N(\na,\n\n    b='):',\n):",
    "@mark\ndef N():",
    "@mark(\n1)\n\n# why\ndef N() -> None:",
    "def N(*a, **b):",
    "def N(a=N()):",
]
BLOCKS = ["if a:", "for a in b:", "with a as b:", "while N():", "class A:", "class N(B):"]
LINES = [
    "N()",
    "N(a=1)",
    "a = [N (b) for b in c]",
    "a = lambda: N()",
    "a = (N\n  ())",
    "(N)()",
    "f(N)",
    "f(N) (a)",
    "a.N()",
    "a = (b.\nN())",
    "my_N()",
    "a = f'{N()}'",
    "a = f'{a:{N()}}'",
    "a = f'{ {1: 2}[N()] }'",
    """a = f'{"N()"} {{N()}} N()'""",
    "a = 'N()'  # N()",
    "a = '''\ndef N():\n  N()\n'''",
    'a = "\\\ndef N(): \\""',
    "a = r'\\''; N()",
    "def N(): N()",
    "default = 1",
    "# def N():",
    "pass",
]


def block(rng, depth, indent):
    lines = []
    for _ in range(rng.randint(1, 3)):
        kind = rng.choice([HEADERS, HEADERS, BLOCKS, LINES, LINES] if depth else [LINES])
        name = rng.choice(["test_a", "test_a", "test_b", "test_é"])
        code = rng.choice(kind).replace("None", "0").replace("N", name)
        lines += [""] * (rng.random() < 0.1) + ["\f"] * (rng.random() < 0.03)

        # What's inside a bracket or a string keeps its own indentation.
        lines.append(indent + code.replace("\ndef", "\n" + indent + "def", code.startswith("@")))
        if kind is not LINES:
            inner = indent + rng.choice([" ", "    ", "\t"] if " " not in indent else [" ", "    "])
            lines += block(rng, depth - 1, inner) + [inner + "pass"]
    return lines


def drawn_file(rng):
    text = "\n".join(block(rng, 4, "")) + rng.choice(["\n", ""])
    text = rng.choice(["", "", "", "\ufeff"]) + text.replace("\ndef", "\n\fdef", rng.random() < 0.2)
    return text.replace("\n", rng.choice(["\n", "\n", "\r\n", "\r"])).encode()


def check(folder, sources):
    """No file counts as a test file, so that none is loaded, and all that's found is listed."""
    os.mkdir(folder)
    for at, source in enumerate(sources):
        with open(f"{folder}/{at}.py", "wb") as file:
            file.write(source)
    with open("all.conf", "w") as file:
        file.write("test_names = *\ntest_files =\n")
    command = [os.environ["PROGRAM"], "--json", "--settings", "all.conf", folder]
    run = subprocess.run(command, capture_output=True)
    assert run.returncode == 1, run.stderr

    found = collections.defaultdict(list)
    for listed in map(json.loads, run.stdout.splitlines()):
        found[listed["file"]].append((listed["line"], listed["name"]))
    faults = []
    for at, source in enumerate(sources):
        listed, expected = found[f"{folder}/{at}.py"], expected_in(source)
        if listed != expected:
            missing, extra = sorted({*expected} - {*listed}), sorted({*listed} - {*expected})
            faults.append(f"{source[:600]}\nmissing: {missing}\nextra: {extra}")

    print(f"{folder}: {sum(map(len, found.values()))} functions in {len(sources)} files")
    exit_if_any(faults)


def main():
    warnings.simplefilter("ignore")
    rng = seeded_random()
    check("drawn", [drawn_file(rng) for _ in range(scaled(3000))])

    library = os.path.dirname(ast.__file__)
    paths = glob.glob(f"{library}/*.py") + glob.glob(f"{library}/asyncio/*.py")
    check("library", [open(path, "rb").read() for path in sorted(paths)])


main()
