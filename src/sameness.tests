// Comparisons of a value with itself, where it's written out twice or compared loosely.
import ./trial { Check, single_file_report, verdict_of }

test "comparing a value with itself checks nothing, even within a tolerance" {
  check = each("got == approx(wanted, rel=0.01)", "abs(got - wanted) < 0.01")
  expect verdict_of("got = total()\nwanted = got\nassert {check}") == "self_comparison"
}

test "two slices of a value are one value" {
  expect verdict_of("a = f()\nassert a[1:] == a[1:]") == "self_comparison"
}

// What can be made of a value without calling the code under test. X stands for the value.
table Wrapping | code: Str {
  attribute    | "X.total"
  item         | "X[0]"
  slice        | "X[1:]"
  cell         | "X[1, 2]"
  sum          | "(X + 1)"
  longer       | "(X + [1])"
  in_list      | "[X, 1]"
  in_tuple     | "(X,)"
  in_set       | "\{X, 1}"
  as_key       | "\{X: 1}"
  as_value     | "\{'a': X}"
  as_text      | "str(X)"
  in_text      | "'%s' % (X,)"
  sorted       | "sorted(X)"
  largest      | "max([X, 1])"
}

table Comparison | code: Str {
  equal          | "LEFT == RIGHT"
  not_different  | "not LEFT != RIGHT"
  at_most        | "LEFT <= RIGHT"
  among          | "LEFT in [RIGHT, 1]"
  near           | "LEFT == approx(RIGHT, abs=0.1)"
  near_first     | "pytest.approx(LEFT, 0.1) == RIGHT"
  close          | "abs(float(LEFT) - float(RIGHT)) < 0.001"
  rounded        | "round(float(LEFT) - float(RIGHT), 7) == 0"
  no_gap         | "float(LEFT) - float(RIGHT) == 0"
}

fn wrapped(name: Str, wrappings: [Wrapping]) -> Text {
  var code = "{name}"
  for wrapping in wrappings { code = "({wrapping.code.replace("X", code)})" }
  code
}

fn Comparison.of(self, left: Str, right: Str) -> Text {
  @code.replace("LEFT", left).replace("RIGHT", right)
}

type Wrappings = List<Wrapping> where it.size <= 8

test "whatever is made of a value, comparing it with the same again is no check" (
  wrappings: Wrappings,
  check: Check,
) {
  for comparison in Comparison.all {
    condition = comparison.of(wrapped("a", wrappings), wrapped("b", wrappings))
    expect verdict_of("a = f()\nb = a\n{check.of(condition)}") != "effective"
  }

  // To an assertion that's only named, two equal constants are two values.
  listed = "[{wrapped("a", wrappings)}]"
  expect verdict_of("a = f()\nassert_close({listed}, {listed})") != "effective"
}

test "the same comparisons of two values are checks" {
  (wrapping, comparison) = (each(Wrapping.all), each(Comparison.all))
  condition = comparison.of(wrapped("a", [wrapping]), wrapped("b", [wrapping]))
  expect verdict_of("a = f()\nb = f()\nassert {condition}") == "effective"
}

test "a collection is compared as it is by then" {
  body = each(
    "a = [[1]]\nif b == a:\n  a[0].append(2)\nassert b == a",
    "a = [f()]\nbefore = max(a)\na.append(1)\nassert max(a) == before",
    "a = [1]\nb = [1]\nrun(a)\nassert str(a) == str(b)",
    "a = f()\nassert (a - a).is_zero()",
  )
  expect verdict_of(body) == "effective"
}

test "a named assertion's two arguments may be one value, with or without labels" {
  arguments = each("a, a", "a, right=a", "left=a, right=a", "a, a, check_names=False")
  expect verdict_of("a = f()\nassert_frame_equal({arguments})") == "self_comparison"
}

test "a value is compared with itself by the calls in `comparisons`" {
  source = """
    import math

    def test_close():
        a = tax(100)
        assert math.isclose(a, a)

    def test_almost():
        a = tax(100)
        assert_almost_equal(a, a, 3)

    def test_near():
        assert math.isclose(tax(100), 8.25)

    def test_distance():
        a = place("Oslo")
        assert_distance(a, a, 0)
    """

  expect single_file_report(source) == """
    suspect         tests/test_shop.py:3 test_close: passes by comparing a value with itself
        line 5: `assert math.isclose(a, a)` holds, since it compares a value with itself
        the test ends without failing
    suspect         tests/test_shop.py:7 test_almost: passes by comparing a value with itself
        line 9: `assert_almost_equal(a, a, 3)` holds, since it compares a value with itself
        the test ends without failing
    effective       tests/test_shop.py:11 test_near
    effective       tests/test_shop.py:14 test_distance

    4 tests: 2 effective, 2 suspect, 0 never run, 0 not understood

    """
}

const comparing_calls: List<Text> = [
  "assert isclose(LEFT, RIGHT)",
  "assert math.isclose(LEFT, RIGHT, rel_tol=tolerance)",
  "assert math.isclose(a=LEFT, b=RIGHT)",
  "assert numpy.isclose(LEFT, RIGHT).all()",
  "if not numpy.allclose(LEFT, RIGHT, 0.1):\n  fail()",
  "from math import isclose as near\nassert near(LEFT, RIGHT)",
  "assert_almost_equal(LEFT, RIGHT, 3)",
  "assert_allclose(LEFT, desired=RIGHT, rtol=0.1)",
  "numpy.testing.assert_almost_equal(LEFT, RIGHT, 3)",
  "checker().assert_almost_equal(LEFT, RIGHT)",
]

test "a call in `comparisons` is a check just when its first two arguments may differ" {
  call = each(comparing_calls)
  for wrapping in Wrapping.all {
    code =
      call.replace("LEFT", wrapped("[a]", [wrapping])).replace("RIGHT", wrapped("[b]", [wrapping]))
    expect verdict_of("a = f()\nb = a\n{code}") != "effective"
  }

  code = call.replace("LEFT", "a").replace("RIGHT", "b")
  expect verdict_of("a = f()\nb = a\n{code}") == "self_comparison"
  expect verdict_of("a = f()\nb = f()\n{code}") == "effective"
  expect verdict_of("a = Mock(rate=5).rate\nb = 5\n{code}") == "echo"
  expect verdict_of("a = 5\n{call.replace("LEFT", "a").replace("RIGHT", "a")}") == "self_comparison"
}

test "any other call of one value may be a check" {
  body = each(
    "assert_distance(a, a, 0)",
    "assert distance(a, a) == 0",
    "assert math.isclose(f(), a, a)",
    "with patch('shop.log') as m:\n  assert shop.isclose(a, a)\nm.assert_called()",
    "with raises(TypeError):\n  math.isclose(a, a)",
    "count = 0\nfor b in a:\n  count += 1\nassert_almost_equal(count, 0, 3)",
  )
  expect verdict_of("a = f()\n{body}") == "effective"
}

test "the settings say which calls are comparisons" {
  expect verdict_of("assert same(a, a)", settings: "comparisons += same") == "self_comparison"
  expect verdict_of("assert isclose(a, a)", settings: "comparisons =") == "effective"
  expect verdict_of("assert isclose(a, a)", top: "def isclose(a, b): return f(a)") == "effective"
}

test "a value stays the same while the test changes a list of its own" {
  source = """
    def test_own_list():
        seen = []
        r = order()
        a = r.total
        seen.append(1)
        assert a == r.total

    def test_shared_list():
        items = []
        r = order(items)
        a = r.total
        items.append(1)
        assert a == r.total
    """

  expect single_file_report(source) == """
    suspect         tests/test_shop.py:1 test_own_list: passes by comparing a value with itself
        line 4: `a = r.total` gives the same value another name
        line 6: `assert a == r.total` holds, since it compares a value with itself
        the test ends without failing
    effective       tests/test_shop.py:8 test_shared_list

    2 tests: 1 effective, 1 suspect, 0 never run, 0 not understood

    """
}

// Something of the test's own, and a change to it.
table Change | own: Str          | code: Str {
  appended   | "[]"              | "own.append(1)"
  extended   | "[1]"             | "own += [r]"
  stored     | "\{}"             | "own[r.id] = 1"
  added      | "set()"           | "own.add(1)"
  inner      | "\{'a': [[]]}"    | "own['a'][0].append(1)"
  sorted     | "[r.low, r.high]" | "own.sort()"
  preset     | "Mock()"          | "own.rate = 5"
  called     | "Mock()"          | "own.save(1)"
}

fn Change.verdict(self, start: Str, read: Str) -> Text {
  verdict_of("r = order()\nown = {@own}\n{start}\na = {read}\n{@code}\nassert a == {read}")
}

test "what outside code has never had can't change what it says" (wrappings: Wrappings) {
  for change in Change.all {
    expect change.verdict("print(own)", wrapped("r.total", wrappings)) != "effective"
  }
}

test "what outside code can reach may change what it says, however it got there" {
  change = each(Change.all)
  for start in [
    "r = order(own)",
    "r = order(\{'rows': [own]})",
    "r.rows = own",
    "def rows(): return own\nr = order(rows)",
    "r = order(Mock(return_value=own))",
    "m = Mock()\nr = order(m)\nm.rows = own",
    "m = Mock(return_value=[])\nr = order(m)\nm().append(own)",
    "patch('shop.ROWS', own).start()",
    "patch('shop.rows', return_value=own).start()",
    "shop.db = Mock(rows=[own])",
    "r = r + own",
  ] {
    expect change.verdict(start, "r.total") == "effective"
  }
}

test "what's made from a collection changes with it, however deep or long that is" {
  own = each("[inner]", "[inner] * 500", "[" + "[".repeat(60) + "inner" + "]".repeat(60) + "]")
  read = each("f(own)", "r[own]", "str([r, own])", "(r + own).total")
  body = "inner = []\nown = {own}\nr = order()\na = {read}\ninner.append(1)\nassert a == {read}"
  expect verdict_of(body, settings: "pure_calls = f") == "effective"
}

test "outside code that runs without a call may change a value too" {
  between = each(
    "with r:\n  seen.append(1)",
    "seen.append(1)\nwith r:\n  pass",
    "seen.extend(r)",
    "for b in r:\n  seen.append(b)\nif not seen:\n  assert g()",
    "while r.is_busy:\n  seen.append(1)\nassert g()",
  )
  expect verdict_of("seen = []\nr = f()\na = r.total\n{between}\nassert a == r.total")
    == "effective"
  expect verdict_of(
    "seen = []\nwith f() as r:\n  a = r.total\n  seen.append(1)\n  assert a == r.total"
  ) == "self_comparison"
}

test "a comparison of two equal constants can't fail either" {
  body = each("a = 8.25\nb = a\nassert isclose(a, b)", "assert_almost_equal(5, 5, 3)")
  expect verdict_of(body) == "self_comparison"
}
