import ./trial { is_suspect, report_on, verdict_of }

test "a table whose keys come from the code under test isn't empty" {
  source = """
    from shop import Size, price

    PRICES = \{Size.SMALL: 250, Size.LARGE: 400}

    def test_items():
        for size, cents in PRICES.items():
            assert price(size) == cents

    def test_keys():
        for size in PRICES:
            assert price(size) == PRICES[size]

    def test_values():
        for cents in \{Size.SMALL: 250}.values():
            assert price(Size.SMALL) == cents
    """
  expect report_on(source) == """
    effective       tests/test_shop.py:5 test_items
    effective       tests/test_shop.py:9 test_keys
    effective       tests/test_shop.py:13 test_values

    3 tests: 3 effective, 0 suspect, 0 never run, 0 not understood

    """
}

table Item | code: Str {
  text     | "'a'"
  number   | "1"
  float    | "2.5"
  nothing  | "None"
  pair     | "(1, Size.SMALL)"
  empty    | "()"
  member   | "Size.LARGE"
  made     | "f()"
}

table View | code: Str {
  itself   | "TABLE"
  keys     | "TABLE.keys()"
  values   | "TABLE.values()"
  items    | "TABLE.items()"
  sorted   | "sorted(TABLE.items())"
  listed   | "list(TABLE)"
  numbered | "enumerate(TABLE.values())"
}

// What happens to a table before the loop. None of these takes an entry out.
table History | code: Str {
  untouched   | "pass"
  given_away  | "g(TABLE)"
  looked_up   | "TABLE.get(g())"
  added_to    | "TABLE[g()] = 1"
  looped_over | "for key in TABLE:\n  g(key)"
}

test "a loop over a table that's written with an entry always runs" (
  first: (Item, Item),
  rest: List<(Item, Item)>,
  view: View,
  history: History,
) {
  entries = ([first] + rest).map(((key, value)) => "{key.code}: {value.code}")
  top = "TABLE = \{{entries.join(", ")}}"
  loop_head = "{history.code}\nfor entry in {view.code}:"
  expect verdict_of("{loop_head}\n  assert h(entry)", top) == "effective"
  expect is_suspect(verdict_of("{loop_head}\n  assert entry == entry", top))
}
