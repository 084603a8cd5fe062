#!/usr/bin/env python3
"""Checks that a method gets the verdict of a function that does the same.

Each random test is rewritten as an inherited method. Its variables are stored on `self`, its
assertions are unittest's, and the assignments that it begins with move to `setUp`.

SEED and SCALE in the environment draw other and more tests.
"""
import ast
import collections
import sys

sys.dont_write_bytecode = True
import drawn_tests
from harness import exit_if_any, listings_for, scaled, seeded_random


class Data(drawn_tests.Plain):
    """Stand-ins, patches and lists, which outside code may or may not get."""

    depth = 1
    START = ["m = Mock(return_value=5)", "rows = []", "size = 0", "cart = make()", "old = cart.total"]
    STEPS = """
        m.size = 5; m(); run(m); rows.append(1); rows = [cart]; run(rows); size += 1; maybe()
        cart.total = 5; cart.get = m; patch('shop.rate', m).start(); old = cart.total; new = m
        assert m() == 5; assert m.size == 5; m.assert_called(); assert not m.called; assert rows
        assert len(rows) <= 1; assert size in [0, 1]; assert cart.total == old; assert cart.get() != 4
        assert shop.rate() == 5; assert cart is not None; assert cart.total >= old; assert 1 not in rows
    """

    def test(self, name):
        start = ["    " + line for line in self.START]
        return [f"def {name}():"] + start + self.block(0, False) + self.block(self.depth, False)

    def simple(self):
        return [[step.strip()] for step in self.STEPS.strip().replace("\n", ";").split(";")]


ASSERTIONS = {
    ast.Eq: "assertEqual",
    ast.NotEq: "assertNotEqual",
    ast.LtE: "assertLessEqual",
    ast.GtE: "assertGreaterEqual",
    ast.In: "assertIn",
    ast.NotIn: "assertNotIn",
    ast.IsNot: "assertIsNot",
}


def on_self(name, context=ast.Load()):
    return ast.Attribute(ast.Name("self", ast.Load()), name, context)


def assigned_in(node):
    return {n.id for n in ast.walk(node) if isinstance(n, ast.Name) and isinstance(n.ctx, ast.Store)}


class AsMethod(ast.NodeTransformer):
    def __init__(self, test):
        """A variable that a local helper assigns to is that helper's own, and stays a variable."""
        helpers = [node for node in ast.walk(test) if isinstance(node, ast.FunctionDef)][1:]
        self.names = {name: name for name in assigned_in(test).difference(*map(assigned_in, helpers))}
        self.names |= {"fail": "fail", "skip": "skipTest"}

    def visit_Name(self, node):
        return on_self(self.names[node.id], node.ctx) if node.id in self.names else node

    def visit_Assert(self, node):
        condition = self.visit(node.test)
        name, arguments = "assertTrue", [condition]
        if isinstance(condition, ast.Compare):
            name, arguments = ASSERTIONS[type(condition.ops[0])], [condition.left, *condition.comparators]
        elif isinstance(condition, ast.UnaryOp):
            name, arguments = "assertFalse", [condition.operand]
        return ast.Expr(ast.Call(on_self(name), arguments + [ast.Constant("why")], []))


def as_classes(lines, number):
    test = ast.parse("\n".join(lines)).body[0]
    rewriting = AsMethod(test)
    body, start = [rewriting.visit(statement) for statement in test.body], []
    while len(body) > 1 and isinstance(body[0], ast.Assign) and not test.decorator_list:
        if not isinstance(body[0].targets[0], ast.Attribute):
            break
        start.append(body.pop(0))

    def method(name, statements):
        code = "\n".join(map(ast.unparse, statements)) or "pass"
        return [f"    def {name}(self):"] + ["        " + line for line in code.splitlines()]

    marks = ["    @" + ast.unparse(mark) for mark in test.decorator_list]
    heir = [f"class Heir{number}(Base{number}, unittest.TestCase):"] + method("setUp", start)
    return [f"class Base{number}:"] + marks + method("test_it", body) + heir


def main():
    rng = seeded_random()
    count = scaled(1000)
    kinds = [drawn_tests.Plain, drawn_tests.Skips, drawn_tests.Related, Data, Data]
    drawings = [kind(rng) for kind in kinds for _ in range(count)]
    functions = [drawing.test(f"test_{at}") for at, drawing in enumerate(drawings)]
    methods = [as_classes(lines, at) for at, lines in enumerate(functions)]
    listings = [
        listings_for({path: "".join(line + "\n" for lines in tests for line in lines)})
        for path, tests in [("tests/test_functions.py", functions), ("tests/test_methods.py", methods)]
    ]

    faults = []
    for lines, plain, listed in zip(methods, *listings, strict=True):
        # A method takes a few more steps, so a tangle may reach the limit in just one of its forms.
        if "not_understood" in (listed["verdict"], plain["verdict"]):
            gave_up = listed if listed["verdict"] == "not_understood" else plain
            if "--max-steps" in gave_up["notes"][0]["text"]:
                continue
        if listed["verdict"] != plain["verdict"]:
            faults.append("\n".join(lines + [str(listed), f"as a function: {plain}"]))

    totals = collections.Counter(listed["verdict"] for listed in listings[1])
    print(dict(totals))
    exit_if_any(faults)
    assert min(totals["effective"], totals["suspect"]) > len(methods) // 5, "the draw is lopsided"
    assert totals["not_understood"] < len(methods) // 100, "the checker gives up too often"


main()
