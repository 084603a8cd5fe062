import ./trial { report_on }

test "a table whose keys come from the code under test isn't empty" {
  source = """
    from shop import Size, price

    PRICES = \{Size.SMALL: 250, Size.LARGE: 400}

    def test_items():
        for size, cents in PRICES.items():
            assert price(size) == cents

    def test_keys():
        for size in PRICES:
            assert price(size) == PRICES[size]

    def test_values():
        for cents in \{Size.SMALL: 250}.values():
            assert price(Size.SMALL) == cents
    """
  expect report_on(source) == """
    effective       tests/test_shop.py:5 test_items
    effective       tests/test_shop.py:9 test_keys
    effective       tests/test_shop.py:13 test_values

    3 tests: 3 effective, 0 suspect, 0 never run, 0 not understood

    """
}
