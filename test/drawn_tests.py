"""Draws random suites, for against_python.py."""

# What a test may do about a wrong result, before it asserts that result.
REACTIONS = ["pass", "maybe()", "result = is_right()", "return"]


class Plain:
    """Branches, loops, errors and local helpers, around assertions."""

    count, depth = 1000, 3

    # A test of this kind is only suspect if it can pass while the code under test is broken.
    is_exact = True

    def __init__(self, rng):
        self.rng = rng
        self.imports, self.other_files = [], {}

    def test(self, name):
        return [f"def {name}():"] + self.block(self.depth, False)

    def block(self, depth, in_loop):
        count = self.rng.randint(1, 2)
        return ["    " + line for _ in range(count) for line in self.statement(depth, in_loop)]

    def statement(self, depth, in_loop):
        if depth == 0 or self.rng.random() < 0.35:
            return self.rng.choice(self.simple() + ([["break"], ["continue"]] if in_loop else []))
        return self.compound(depth, in_loop)

    def simple(self):
        reaction = self.rng.choice(REACTIONS)
        return [["assert is_right()"]] * 5 + [
            ["result = is_right()", "assert result"],
            ["return"],
            ["maybe()"],
            ["result = is_right()", "if not result:", "    " + reaction, "assert result"],
            ["def passes():", "    if is_right():", "        return True", "    return is_right()", "assert passes()"],
            ["a = value()", "b = a", "assert a == b"],
            ["m = Mock(return_value=[5])", "assert m()[0] == 5"],
        ]

    def condition(self):
        return "maybe()"

    def collection(self):
        return self.rng.choice(["rows()", "[1, 2]", "[]"])

    def compound(self, depth, in_loop):
        rng = self.rng

        def inner(is_loop=in_loop):
            return self.block(depth - 1, is_loop)

        def sometimes(clause):
            return [clause] + inner() if rng.random() < 0.35 else []

        error = rng.choice(["Exception", "AssertionError", "KeyError", "(KeyError, AssertionError)"])
        helper = f"helper_{depth}"
        return rng.choice(
            [
                lambda: [f"if {self.condition()}:"] + inner()
                + sometimes(f"elif {self.condition()}:")
                + sometimes("else:"),
                lambda: [f"for row in {self.collection()}:"] + inner(True) + sometimes("else:"),
                lambda: ["try:"] + inner() + [f"except {error}:"]
                + (inner() if rng.random() < 0.6 else ["    raise"])
                + sometimes("else:")
                + sometimes("finally:"),
                lambda: ["try:"] + inner() + ["finally:"] + inner(),
                lambda: [f"with suppress({error}):"] + inner(),
                lambda: [f"def {helper}():"] + inner(False)
                + [rng.choice(["", "", "maybe() and ", "maybe() or "]) + f"{helper}()"],
            ]
        )()


class Skips(Plain):
    """Skips anywhere in a test, and the decorators that turn it off or let it fail."""

    count, depth = 1500, 2

    def test(self, name):
        conditions = ["True", "False", "maybe()"]
        marks = ["@skip", '@pytest.mark.skip("later")', "@pytest.mark.xfail", "@pytest.mark.slow"]
        marks += [f"@pytest.mark.skipif({condition})" for condition in conditions]
        return self.rng.sample(marks, self.rng.choice([0, 0, 0, 0, 1, 2])) + super().test(name)

    def simple(self):
        skip = self.rng.choice(["skip()", 'pytest.skip("later")', "raise SkipTest()"])
        return super().simple() + [[skip], ["if maybe():", "    " + skip]] * 2


KINDS = [Plain, Skips]
