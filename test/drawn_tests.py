"""Draws random suites, for against_python.py."""

# What a test may do about a wrong result, before it asserts that result.
REACTIONS = ["pass", "maybe()", "result = is_right()", "return"]


class Plain:
    """Branches, loops, errors and local helpers, around assertions."""

    count, depth = 1000, 3

    # A test of this kind is only suspect if it can pass while the code under test is broken.
    is_exact = True

    def __init__(self, rng):
        self.rng = rng
        self.imports, self.other_files = [], {}

    def test(self, name):
        return [f"def {name}():"] + self.block(self.depth, False)

    def block(self, depth, in_loop):
        count = self.rng.randint(1, 2)
        return ["    " + line for _ in range(count) for line in self.statement(depth, in_loop)]

    def statement(self, depth, in_loop):
        if depth == 0 or self.rng.random() < 0.35:
            return self.rng.choice(self.simple() + ([["break"], ["continue"]] if in_loop else []))
        return self.compound(depth, in_loop)

    def simple(self):
        reaction = self.rng.choice(REACTIONS)
        return [["assert is_right()"]] * 5 + [
            ["result = is_right()", "assert result"],
            ["return"],
            ["maybe()"],
            ["result = is_right()", "if not result:", "    " + reaction, "assert result"],
            ["def passes():", "    if is_right():", "        return True", "    return is_right()", "assert passes()"],
            ["a = value()", "b = a", "assert a == b"],
            ["m = Mock(return_value=[5])", "assert m()[0] == 5"],
        ]

    def condition(self):
        return "maybe()"

    def collection(self):
        return self.rng.choice(["rows()", "[1, 2]", "[]"])

    def compound(self, depth, in_loop):
        rng = self.rng

        def inner(is_loop=in_loop):
            return self.block(depth - 1, is_loop)

        def sometimes(clause):
            return [clause] + inner() if rng.random() < 0.35 else []

        error = rng.choice(["Exception", "AssertionError", "KeyError", "(KeyError, AssertionError)"])
        helper = f"helper_{depth}"
        return rng.choice(
            [
                lambda: [f"if {self.condition()}:"] + inner()
                + sometimes(f"elif {self.condition()}:")
                + sometimes("else:"),
                lambda: [f"for row in {self.collection()}:"] + inner(True) + sometimes("else:"),
                lambda: ["try:"] + inner() + [f"except {error}:"]
                + (inner() if rng.random() < 0.6 else ["    raise"])
                + sometimes("else:")
                + sometimes("finally:"),
                lambda: ["try:"] + inner() + ["finally:"] + inner(),
                lambda: [f"with suppress({error}):"] + inner(),
                lambda: [f"def {helper}():"] + inner(False)
                + [rng.choice(["", "", "maybe() and ", "maybe() or "]) + f"{helper}()"],
            ]
        )()


class Skips(Plain):
    """Skips anywhere in a test, and the decorators that turn it off or let it fail."""

    count, depth = 1500, 2

    def test(self, name):
        conditions = ["True", "False", "maybe()"]
        marks = ["@skip", '@pytest.mark.skip("later")', "@pytest.mark.xfail", "@pytest.mark.slow"]
        marks += [f"@pytest.mark.skipif({condition})" for condition in conditions]
        return self.rng.sample(marks, self.rng.choice([0, 0, 0, 0, 1, 2])) + super().test(name)

    def simple(self):
        skip = self.rng.choice(["skip()", 'pytest.skip("later")', "raise SkipTest()"])
        return super().simple() + [[skip], ["if maybe():", "    " + skip]] * 2


class Helpers(Plain):
    """Helpers that take arguments and call each other, in the test's file and in two others."""

    count, depth = 1000, 1

    # The ways for a file to call a helper in another, each with the import that it needs.
    WAYS = {
        "tests/checks.py": [("import checks", "checks.{}"), ("from checks import {}", "{}")],
        "tests/kit/deep.py": [
            ("import kit.deep", "kit.deep.{}"),
            ("from kit import deep", "deep.{}"),
            ("import kit.deep as far", "far.{}"),
            ("from kit.deep import {0} as my_{0}", "my_{}"),
        ],
    }

    def __init__(self, rng):
        super().__init__(rng)
        self.other_files = {"tests/kit/__init__.py": [], "tests/checks.py": [], "tests/kit/deep.py": []}

        # A file only calls into itself and the later ones, so that no import is circular.
        self.files = [("", self.imports)] + [(path, self.other_files[path]) for path in self.WAYS]
        self.file, self.calls_deep, self.helper_count = 0, 0, 0

    def statement(self, depth, in_loop):
        if self.rng.random() < [0.5, 0.15, 0][self.calls_deep]:
            return self.call()
        return super().statement(depth, in_loop)

    def simple(self):
        if not self.calls_deep:
            return super().simple()
        return super().simple()[4:] + [["assert ok"], ["assert ok == wanted"], ["verify(ok)"]] * 3

    def condition(self):
        return self.rng.choice(["maybe()"] + ["strict", "not strict"] * self.calls_deep)

    def collection(self):
        return self.rng.choice([super().collection()] + ["cases"] * 2 * self.calls_deep)

    def helper(self):
        """Writes a new helper, and returns what the current file calls it."""
        self.helper_count += 1
        name, caller = f"check_{self.helper_count}", self.file
        self.file, self.calls_deep = self.rng.randrange(caller, len(self.files)), self.calls_deep + 1
        body = self.block(self.depth, False)
        path, lines = self.files[self.file]
        lines += [f"def {name}(verify, ok, wanted=True, strict={self.rng.random() < 0.7}, cases=[1]):"]
        lines += body
        is_near, self.file, self.calls_deep = self.file == caller, caller, self.calls_deep - 1
        if is_near:
            return name

        statement, spelling = self.rng.choice(self.WAYS[path])
        self.files[caller][1].append(statement.format(name))
        return spelling.format(name)

    def call(self):
        rng = self.rng
        setup, ok, wanted = rng.choice(
            [([], "is_right()", None)] * 3
            + [([], "True", None), (["a = is_right()"], "a", "a")]
            + [(["m = Mock(return_value=5)"], "m()", "5")]
            + [([], "ok", "wanted")] * 3 * self.calls_deep
        )
        labeled = [f"wanted={wanted}"] if wanted else []
        if rng.random() < 0.5:
            labeled.append(f"strict={rng.choice(['True', 'False', self.condition()])}")
        if rng.random() < 0.5:
            labeled.append(f"cases={self.collection()}")
        is_by_position = rng.random() < 0.5
        labeled += [] if is_by_position else [f"ok={ok}"]
        rng.shuffle(labeled)

        setup = setup + ["def callback(given):", "    " + rng.choice(["assert given", "pass"])]
        arguments = ["callback"] + [ok] * is_by_position + labeled
        return setup + [f"{self.helper()}({', '.join(arguments)})"]


class Related(Plain):
    """Conditions that ask what an assertion asks, or its opposite, or a part of it."""

    count, depth = 1500, 2

    # `if ok: return` is unchecked, even if broken code would go on to fail the test.
    is_exact = False

    # Each of these is false while the code under test is broken.
    DEMANDS = ["ok", "ok", "other", "ok and other", "ok or other", "not (not ok)", "ok and last"]

    def test(self, name):
        start = [f"{name} = result()" for name in ["ok", "other", "last"]] + ["flag = maybe()"]
        return [f"def {name}():"] + ["    " + line for line in start] + self.block(self.depth, False)

    def simple(self):
        demand = self.rng.choice(self.DEMANDS)
        return [[f"assert {demand}"]] * 5 + [
            [f"if not ({demand}):", "    fail()"],
            ["assert is_right()"],
            ["return"],
            ["maybe()"],
            ["pass"],
        ]

    def condition(self):
        asked = self.rng.choice(self.DEMANDS + ["flag", "maybe()"])
        return self.rng.choice([asked, f"not ({asked})"])

    def compound(self, depth, in_loop):
        if self.rng.random() < 0.5:
            return super().compound(depth, in_loop)
        branch = [f"if {self.condition()}:"] + self.block(depth - 1, in_loop)
        return branch + self.statement(depth - 1, in_loop)


KINDS = [Plain, Skips, Helpers, Related]
