import ./trial { is_suspect, single_file_report, verdict_of }

test "a table whose keys come from the code under test isn't empty" {
  source = """
    from shop import Size, price

    PRICES = \{Size.SMALL: 250, Size.LARGE: 400}

    def test_items():
        for size, cents in PRICES.items():
            assert price(size) == cents

    def test_keys():
        for size in PRICES:
            assert price(size) == PRICES[size]

    def test_values():
        for cents in \{Size.SMALL: 250}.values():
            assert price(Size.SMALL) == cents
    """
  expect single_file_report(source) == """
    effective       tests/test_shop.py:5 test_items
    effective       tests/test_shop.py:9 test_keys
    effective       tests/test_shop.py:13 test_values

    3 tests: 3 effective, 0 suspect, 0 never run, 0 not understood

    """
}

const prices = "PRICES = \{Size.SMALL: 250, Size.LARGE: 400}"

test "a table may also be copied, or written as a call" {
  source = each("PRICES.copy()", "dict(small=Size.SMALL)")
  expect verdict_of("for a, b in {source}.items():\n  assert f(a) == b", prices) == "effective"
}

test "a loop that only looks at the table itself checks nothing" {
  body = each(
    "for size, cents in PRICES.items():\n  assert cents > 0",
    "for size, cents in PRICES.items():\n  assert PRICES[size] == cents",
    "for size in PRICES:\n  assert PRICES.get(size) > 0",
    "for cents in \{a: 1, a: 2}.values():\n  if cents == 1:\n    assert f()\nassert True",
  )
  expect verdict_of(body, prices) == "always_true"

  // Two of its keys may be equal, which only the code under test can say.
  expect verdict_of("assert len(PRICES) == 2", prices) == "effective"
}

test "a table is empty if it's written so, or if the test empties it" {
  start = each(
    "a = \{}",
    "a = \{}\ng(a)",
    "a = PRICES\na.clear()",
    "a = \{Size.SMALL: 1}\na.pop(Size.SMALL)",
    "a = \{'small': Size.SMALL}\na.popitem()",
  )
  expect verdict_of("{start}\nfor b in {each("a", "a.items()")}:\n  assert f(b)", prices)
    == "bypassed"
}

table Item | code: Str {
  text     | "'a'"
  number   | "1"
  float    | "2.5"
  nothing  | "None"
  pair     | "(1, Size.SMALL)"
  empty    | "()"
  member   | "Size.LARGE"
  made     | "f()"
}

table View | code: Str {
  itself   | "TABLE"
  keys     | "TABLE.keys()"
  values   | "TABLE.values()"
  items    | "TABLE.items()"
  sorted   | "sorted(TABLE.items())"
  listed   | "list(TABLE)"
  numbered | "enumerate(TABLE.values())"
}

// What happens to a table before the loop. None of these takes an entry out.
table History | code: Str {
  untouched   | "pass"
  given_away  | "g(TABLE)"
  looked_up   | "TABLE.get(g())"
  added_to    | "TABLE[g()] = 1"
  looped_over | "for key in TABLE:\n  g(key)"
}

test "a loop over a table that's written with an entry always runs" (
  first: (Item, Item),
  rest: List<(Item, Item)>,
  view: View,
  history: History,
) {
  entries = ([first] + rest).map(((key, value)) => "{key.code}: {value.code}")
  top = "TABLE = \{{entries.join(", ")}}"
  loop_head = "{history.code}\nfor entry in {view.code}:"
  expect verdict_of("{loop_head}\n  assert h(entry)", top) == "effective"
  expect is_suspect(verdict_of("{loop_head}\n  assert entry == entry", top))
}
