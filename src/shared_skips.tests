// A skip at the top of a conftest.py.
import ./trial { report_of }

test "a skip at the top of a conftest.py counts for the tests beside and below it" {
  conftest = """
    import sys

    if sys.platform == "win32":
        use_short_paths()
    """

  gpu_conftest = """
    import pytest

    if not has_gpu():
        pytest.skip("no card", allow_module_level=True)
    """

  gpu_render = """
    def test_render():
        assert render() == "done"
    """

  old_conftest = """
    import pytest

    pytest.skip("off", allow_module_level=True)
    """

  old_deep_tax = """
    def test_tax():
        assert tax(100) == 8
    """

  plots_conftest = """
    import pytest

    pytest.importorskip("numpy")
    """

  plots_bars = """
    def test_bars():
        assert bars() == 3
    """

  shop = """
    def test_total():
        assert total() == 250
    """

  files: List<(Str, Str)> = [
    ("tests/conftest.py", conftest),
    ("tests/gpu/conftest.py", gpu_conftest),
    ("tests/gpu/test_render.py", gpu_render),
    ("tests/old/conftest.py", old_conftest),
    ("tests/old/deep/test_tax.py", old_deep_tax),
    ("tests/plots/conftest.py", plots_conftest),
    ("tests/plots/test_bars.py", plots_bars),
    ("tests/test_shop.py", shop),
  ]
  expect report_of(files) == """
    not understood  tests/gpu/test_render.py:1 test_render
        tests/gpu/conftest.py:3: the file's top level depends on something unknown
    never run       tests/old/deep/test_tax.py:1 test_tax: it's always skipped, on line 3 of tests/old/conftest.py
    suspect         tests/plots/test_bars.py:1 test_bars: can be skipped before it checks anything
        tests/plots/conftest.py:3: `pytest.importorskip("numpy")` skips the test
        the test ends without failing
    effective       tests/test_shop.py:1 test_total

    4 tests: 1 effective, 1 suspect, 1 never run, 1 not understood

    """
}
