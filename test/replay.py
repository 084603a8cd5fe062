"""Replays the path that's shown for a suspect, to see that it can happen and checks nothing.

The suite is rewritten so that it reports its steps as it runs, in the checker's own words.
"""
import ast
import builtins
import collections
import contextlib
import importlib.machinery
import os
import re
import sys

from real_python import Run, runs

# These explain a path, and don't say which way it goes.
COMMENTS = re.compile(
    "gives the same value|is compared, and|calls code outside|is preset on|loses the error"
)


def bare(code):
    return re.sub(r"[\s()]", "", code)[:40]


def step(file, line, words, is_always_shown=True):
    if Run.current:
        Run.current.see((file, line, words), is_always_shown)


def condition(file, line, code, is_always_shown, value):
    step(file, line, f"{code} is {str(bool(value)).lower()}", is_always_shown)
    return value


def assertion(file, line, value):
    step(file, line, "holds" if value else "fails")
    return value


def items(file, line, collection):
    count = 0
    for count, item in enumerate(collection, 1):
        yield item
    if count == 0:
        step(file, line, "is empty")
    else:
        step(file, line, f"has {count} item{'s' * (count > 1)}", is_always_shown=False)


def callee(file, line, function):
    """The step comes after the arguments have been worked out."""
    if "is_in_suite" not in getattr(function, "__globals__", {}):
        return function

    def call(*arguments, **labeled):
        step(file, line, "calls a helper")
        return function(*arguments, **labeled)

    return call


@contextlib.contextmanager
def managed(file, line, manager):
    with manager:
        yield
        return
    step(file, line, "catches that")


for report in [step, condition, assertion, items, callee, managed]:
    setattr(builtins, f"_{report.__name__}", report)


class Reporting(ast.NodeTransformer):
    def __init__(self, file):
        self.file = file

    def report(self, name, node, *arguments):
        arguments = [
            argument if isinstance(argument, ast.AST) else ast.Constant(argument)
            for argument in [self.file, node.lineno, *arguments]
        ]
        return ast.copy_location(ast.Call(ast.Name(f"_{name}", ast.Load()), arguments, []), node)

    def step(self, node, words):
        return ast.copy_location(ast.Expr(self.report("step", node, words)), node)

    def visit_FunctionDef(self, node):
        marks, node.decorator_list = node.decorator_list, []
        self.generic_visit(node)
        node.decorator_list = marks
        for mark in marks:
            if isinstance(mark, ast.Call) and mark.func.attr == "skipif":
                asked = mark.args[0]
                report = self.report("condition", asked, bare(ast.unparse(asked)), True, asked)
                mark.args[0] = ast.Lambda(ast.arguments([], [], None, [], [], None, []), report)
        return node

    def visit_Raise(self, node):
        is_skip = ast.unparse(node) == "raise SkipTest()"
        return [self.step(node, "skips the test"), node] if is_skip else node

    def visit_If(self, node):
        code = bare(ast.unparse(node.test))
        self.generic_visit(node)
        node.test = self.report("condition", node.test, code, True, node.test)
        return node

    visit_While = visit_IfExp = visit_If

    def visit_BoolOp(self, node):
        """The left side of `and` or `or` is only shown where it matters."""
        *rest, last = node.values
        left = rest[0] if len(rest) == 1 else ast.copy_location(ast.BoolOp(node.op, rest), node)
        code = bare(ast.unparse(left))
        left = self.report("condition", node, code, False, self.visit(left))
        node.values = [left, self.visit(last)]
        return node

    def visit_Assert(self, node):
        node.test = self.report("assertion", node, self.visit(node.test))
        return node

    def visit_For(self, node):
        self.generic_visit(node)
        node.iter = self.report("items", node, node.iter)
        return node

    def visit_Call(self, node):
        self.generic_visit(node)
        node.func = self.report("callee", node, node.func)
        return node

    def visit_Return(self, node):
        result = ast.Tuple([self.visit(node.value or ast.Constant(None))], ast.Load())
        result.elts.append(self.report("step", node, "leaves the function"))
        node.value = ast.Subscript(result, ast.Constant(0), ast.Load())
        return node

    def visit_Break(self, node):
        return [self.step(node, "skips the rest of the loop's body"), node]

    visit_Continue = visit_Break

    def visit_ExceptHandler(self, node):
        self.generic_visit(node)
        node.body.insert(0, self.step(node, "catches that"))
        return node

    def visit_With(self, node):
        self.generic_visit(node)
        for item in node.items:
            item.context_expr = self.report("managed", node, item.context_expr)
        return node


def compile_reporting(source, file):
    tree = Reporting(file).visit(ast.parse(source + "\nis_in_suite = True"))
    return compile(ast.fix_missing_locations(tree), file, "exec")


class Loader(importlib.machinery.SourceFileLoader):
    def get_code(self, name):
        return compile_reporting(self.get_source(name), os.path.relpath(self.path))


def import_reporting(folder, name):
    """From now on, whatever is imported from a folder that's new to Python reports its steps."""
    sys.path_hooks.insert(0, importlib.machinery.FileFinder.path_hook((Loader, [".py"])))
    sys.path.insert(0, os.path.abspath(folder))
    return importlib.import_module(name)


def steps_of(path):
    """Yields each step of a path, and how often it's taken."""
    for remark in path:
        code, words, times = re.fullmatch(
            r"`(.*?)` (.*?)(?: \((\d+) times\))?", remark["text"]
        ).groups()
        if COMMENTS.match(words):
            continue
        words = words.split(",")[0]
        if words in ("is true", "is false"):
            words = f"{bare(code)} {words}"
        yield (remark["file"], remark["line"], words), int(times or 1)


class InOrder:
    """Follows a run along a path. A step that needn't be shown may or may not be the next one."""

    def __init__(self, steps):
        self.steps, self.positions = [step for step, _ in steps], {0}

    def accepts(self, step, is_always_shown):
        moved = {at + 1 for at in self.positions if self.steps[at : at + 1] == [step]}
        self.positions = moved if is_always_shown else moved | self.positions
        return bool(self.positions)

    def is_at_end(self):
        return len(self.steps) in self.positions


class Counted:
    """The same for a long path, which shows each step once with its count."""

    def __init__(self, steps):
        self.left = collections.Counter()
        for step, times in steps:
            self.left[step] += times

    def accepts(self, step, is_always_shown):
        self.left[step] -= 1
        return self.left[step] >= 0 or not is_always_shown

    def is_at_end(self):
        return not +self.left


class InAnyRounds:
    """Follows a run that takes just these steps, however often a loop has it take each."""

    def __init__(self, steps):
        self.steps = {step for step, _ in steps if not step[2].startswith("has ")}
        self.left = set(self.steps)

    def accepts(self, step, is_always_shown):
        self.left.discard(step)
        return step in self.steps or not is_always_shown

    def is_at_end(self):
        return not self.left


class Beginning:
    """Follows the runs that begin with these steps, however they go on."""

    def __init__(self, steps):
        self.left = steps[::-1]

    def accepts(self, step, is_always_shown):
        return not (is_always_shown and self.left) or self.left.pop() == step

    def is_at_end(self):
        return not self.left


def runs_along(test, is_broken, follower, steps, is_steady=False):
    for run in runs(test, is_broken, lambda: follower(steps), is_steady):
        if not run.is_lost and run.follower.is_at_end():
            yield run


OTHER_WAYS = {"holds": "fails", "is true": "is false", "is false": "is true"}


def is_sure_to_fail(test, beginning, is_steady):
    has_failed = False
    for run in runs_along(test, False, Beginning, beginning, is_steady):
        if run.is_green():
            return False
        has_failed |= run.ending == "failed"
    return has_failed


def has_a_check(test, run):
    """Returns whether the test is sure to fail if one of a run's steps goes the other way. After
    a wrong answer or an error, such a failure may be due to that, so those steps are left out."""
    steps = run.steps_while_right
    for at, (file, line, words) in enumerate(steps):
        for way, other_way in OTHER_WAYS.items():
            turned = steps[:at] + [(file, line, words.removesuffix(way) + other_way)]
            if words.endswith(way) and all(is_sure_to_fail(test, turned, s) for s in (True, False)):
                return True
    return False


def fault_in(test, path, follower=InOrder):
    """Returns what's wrong with a suspect's path, if anything is."""
    steps = list(steps_of(path))
    if follower is InOrder and any(remark["text"].endswith(" times)") for remark in path):
        follower = Counted
    if any(run.is_green() for run in runs_along(test, True, follower, steps)):
        return None  # What broken code can get through has no check.
    for run in runs_along(test, False, follower, steps):
        if run.is_green():
            return "something is checked on this path" if has_a_check(test, run) else None
    return "no run that passes takes this path"


def test_itself():
    """A replay that accepted every path would be one more test that cannot fail."""
    source = "def test():\n ok = is_right()\n if maybe(): return\n if ok: pass\n assert ok"
    namespace = {}
    exec(compile_reporting(source, "a.py"), namespace)

    def fault_for(*steps):
        path = [{"file": "a.py", "line": line, "text": text} for line, text in steps]
        return fault_in(namespace["test"], path)

    leaves, stays = (3, "`maybe()` is true"), (3, "`maybe()` is false")
    returns, holds = (3, "`return` leaves the function"), (5, "`assert ok` holds")
    assert fault_for(leaves, returns) is None
    assert fault_for(stays, (4, "`ok` is true"), holds) == "something is checked on this path"
    for steps in [
        [leaves],
        [returns, leaves],
        [stays, returns],
        [leaves, returns, holds],
        [leaves, (3, "`return` leaves the function (2 times)")],
        [stays, (4, "`ok` is false"), holds],
        [stays, (4, "`ok` is false"), (5, "`assert ok` fails")],
    ]:
        assert fault_for(*steps) == "no run that passes takes this path", steps
