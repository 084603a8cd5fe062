import ./trial { indented, judged, single_file_report, verdicts_in, verdicts_of }

test "a nested function that's called is a helper, and one that isn't never runs" {
  source = """
    def test_prices():
        def test_one(name, cents):
            assert price(name) == cents
        test_one("pen", 250)

    def test_refunds():
        assert refund("pen") == 250
        def test_late_refund():
            assert refund("ink") == 900
    """
  expect single_file_report(source) == """
    effective       tests/test_shop.py:1 test_prices
    effective       tests/test_shop.py:6 test_refunds
    never run       tests/test_shop.py:8 test_late_refund: it's defined inside test_refunds, where the runner doesn't look

    3 tests: 2 effective, 0 suspect, 1 never run, 0 not understood

    """
}

test "a call is of the nearest function with that name" {
  source = """
    def test_outer():
      def test_one(): test_one()
      def other():
        def test_one(): assert f()
        test_one()
      other()
    """
  expect verdicts_of(source) == ["test_outer: effective", "test_one: nested"]
}

test "a method doesn't hide a call of a function with its name" {
  source = """
    def test_outer():
      def test_one(): assert f()
      def other():
        class A:
          def test_one(self): pass
        test_one()
    """
  expect verdicts_of(source)
    == ["test_outer: bypassed", "A.test_one: ? nested classes are outside the syntax"]
}

test "a test is found after any of Python's line breaks, and after a form feed" {
  end = each("\n", "\r\n", "\r", "\n  \u{c}")
  expect verdicts_of("def test_a(): assert f()  # why{end}def test_b(): pass")
    == ["test_a: effective", "test_b: no_assertion"]
}

test "a local helper isn't listed in any file, unless the runner collects it" {
  source = "def make():\n  def test_one(): assert f()\n  if False: test_one()\n  return test_one\n"
  expect verdicts_in([(each("test_a.py", "checks.py"), source)])
    .all(line => not line.starts_with("test_one"))
  expect verdicts_of("{source}test_made = make()") == ["test_one: effective"]
}

// The ways in which a function's name may be written.
table Mention   | code: Str                     | is_call: Bool {
  statement     | "test_one(1)"                 | true
  argument      | "log(a=test_one (1))"         | true
  unreached     | "if False:\n  test_one(1)"    | true
  in_sibling    | "def other():\n  test_one(1)" | true
  in_template   | "log(f'a \{test_one(1)}')"    | true
  beyond_syntax | "[test_one(a) for a in b]"    | true
  in_brackets   | "(test_one)(1)"               | true
  in_format     | "log(f'\{a:\{test_one(1)}}')" | true
  passed_on     | "run(test_one)(1)"            | false
  passed        | "run(test_one)"               | false
  method        | "shop.test_one(1)"            | false
  longer_name   | "my_test_one(1)"              | false
  in_text       | "log('\{test_one(1)}', f'test_one(1) \{\{test_one(1)}}')" | false
  in_comment    | "pass  # test_one(1)"         | false
}

type Position = before | own_body | after | top_level | other_function

test "a nested function is listed unless the function around it calls it" (
  mentions: List<(Position, Mention)>,
) {
  code = Position.all.map(place => {
    here = mentions.filter(((position, _)) => position == place)
    (["pass"[..]] + here.map(((_, mention)) => mention.code)).join("\n")
  })

  [before, own_body, after, top_level, other_function] = code else panic("there are five positions")
  outer = "{before}\ndef test_one(a):\n{indented(own_body)}\n{after}"
  source =
    "def test_outer():\n{indented(outer)}\n{top_level}\ndef helper():\n{indented(other_function)}"
  is_helper =
    mentions.any(((position, mention)) => position is :before | :after and mention.is_call)
  expect judged([("test_a.py", source)]).map(one => one.name)
    == if is_helper { ["test_outer"] } else { ["test_outer", "test_one"] }
}
