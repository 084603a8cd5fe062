// A skip at the top of a conftest.py.
import ./trial { only_verdict, suite_report }

test "a skip at the top of a conftest.py counts for the tests beside and below it" {
  conftest = """
    import sys

    if sys.platform == "win32":
        use_short_paths()
    """

  gpu_conftest = """
    import pytest

    if not has_gpu():
        pytest.skip("no card", allow_module_level=True)
    """

  gpu_render = """
    def test_render():
        assert render() == "done"
    """

  old_conftest = """
    import pytest

    pytest.skip("off", allow_module_level=True)
    """

  old_deep_tax = """
    def test_tax():
        assert tax(100) == 8
    """

  plots_conftest = """
    import pytest

    pytest.importorskip("numpy")
    """

  plots_bars = """
    def test_bars():
        assert bars() == 3
    """

  shop = """
    def test_total():
        assert total() == 250
    """

  files: List<(Str, Str)> = [
    ("tests/conftest.py", conftest),
    ("tests/gpu/conftest.py", gpu_conftest),
    ("tests/gpu/test_render.py", gpu_render),
    ("tests/old/conftest.py", old_conftest),
    ("tests/old/deep/test_tax.py", old_deep_tax),
    ("tests/plots/conftest.py", plots_conftest),
    ("tests/plots/test_bars.py", plots_bars),
    ("tests/test_shop.py", shop),
  ]
  expect suite_report(files) == """
    not understood  tests/gpu/test_render.py:1 test_render
        tests/gpu/conftest.py:3: the file's top level depends on something unknown
    never run       tests/old/deep/test_tax.py:1 test_tax: it's always skipped, on line 3 of tests/old/conftest.py
    suspect         tests/plots/test_bars.py:1 test_bars: can be skipped before it checks anything
        tests/plots/conftest.py:3: `pytest.importorskip("numpy")` skips the test
        the test ends without failing
    effective       tests/test_shop.py:1 test_total

    4 tests: 1 effective, 1 suspect, 1 never run, 1 not understood

    """
}

// What a top level may have in it.
table Piece  | code: Str                                     | has_skip: Bool {
  plain      | "pytest.skip('off', allow_module_level=True)" | true
  raised     | "raise unittest.SkipTest"                     | true
  optional   | "numpy = pytest.importorskip('numpy')"        | true
  renamed    | "from pytest import skip as leave\nleave()"   | true
  handled    | "try: import numpy\nexcept ImportError: pytest.skip()" | true
  asked      | "if not has_gpu(): pytest.skip()"             | true
  unreached  | "if False: pytest.skip()"                     | false
  helped     | "def need(): pytest.skip()\nneed()"           | true
  from_kit   | "import kit\nkit.give_up()"                   | true
  imported   | "from off import check"                       | true
  in_class   | "class Plots:\n  numpy = pytest.importorskip('numpy')" | true
  unfollowed | "if sys.platform == 'win32': shorten()"       | false
  unreadable | "print(*sys.path)"                            | false
  failing    | "\{}['a']"                                    | false
  uncalled   | "import kit\nfrom pytest import importorskip\ndef later():\n  import off\n  pytest.skip()" | false
  namesake   | "@fixture\ndef connect(): pytest.skip()\nshop.connect()" | false
  mark       | "pytestmark = pytest.mark.skip('off')\n__test__ = False" | false
  decorator  | "@skip('off')\nclass Old: pass"               | false
  deferred   | "give_up = lambda: pytest.skip()"             | false
}

type Pieces = List<Piece> where it.size <= 3

const suite_tests = """
  def test_sound(): assert f()
  def test_idle(): pass
  class TestA:
    def test_method(self): assert f()
  """

// Returns what's printed about a test file that begins with `top`, if `code` is in the other file.
fn report_with(path: Str, code: Str, top: Str = "") -> Text {
  suite_report([
    ("tests/kit.py", "def give_up(): pytest.skip()"),
    ("tests/off.py", "pytest.skip()"),
    (path, code),
    ("tests/unit/test_a.py", "{top}\n{suite_tests}"),
  ])
}

test "a conftest.py counts as an imported helper if it has a skip, and else not at all" (
  pieces: Pieces,
) {
  code = pieces.map(piece => piece.code).join("\n")
  alone = report_with("tests/other.py", "")
  for folder in ["tests", "tests/unit"] {
    as_helper = report_with("{folder}/helper.py", code, top: "import helper")
      .replace("helper.py", "conftest.py")
    expect report_with("{folder}/conftest.py", code)
      == if pieces.any(piece => piece.has_skip) { as_helper } else { alone }
  }

  expect report_with("tests/other/conftest.py", code) == alone
}

fn verdict_below(outer: Str, inner: Str) -> Text {
  only_verdict("test_a", [
    ("conftest.py", outer),
    ("tests/conftest.py", inner),
    ("tests/test_a.py", "def test_a(): assert f()"),
  ])
}

test "each conftest.py above a test is taken by itself, from the outermost" {
  (skip, optional, unfollowed) = (Piece.plain.code, Piece.optional.code, Piece.unfollowed.code)
  expect verdict_below(skip, Piece.asked.code) == "always_skipped"
  expect verdict_below(optional, skip) == "always_skipped"
  expect verdict_below(optional, unfollowed) == "skipped"
  expect verdict_below(unfollowed, skip) == "always_skipped"
}

test "a skip that's outside the syntax isn't passed over, and a named decorator is no skip" {
  expect verdict_below("", "found = [pytest.importorskip(a) for a in ['numpy']]").starts_with("?")
  expect verdict_below("", "from unittest import skip\nslow = skip('slow')") == "effective"
}
