// What a file's top level does to its tests.
import ./trial { suite_report, verdict_of, verdicts_in }

// The ways to find out whether something is there. Each leaves the answer in `found`.
const probes: List<Text> = [
  "found = has_numpy()",
  "try:\n  import numpy\n  found = True\nexcept ImportError:\n  found = False",
  "found = False\ntry:\n  import numpy\n  found = True\nexcept ImportError:\n  pass",
  "found = True\ntry:\n  connect()\nexcept OSError:\n  found = False",
  "try:\n  import numpy\nexcept ImportError:\n  found = 0\nelse:\n  found = 1",
  "try:\n  import numpy as found\nexcept ImportError:\n  found = None",
  "found = False\nwith suppress(ImportError):\n  import numpy\n  found = True",
  "missing = []\ntry:\n  import numpy\nexcept ImportError:\n  missing.append(1)\nfound = not missing",
  "def probe():\n  try:\n    import numpy\n  except ImportError:\n    return False\n  return True\nfound = probe()",
]

// The ways to turn a test off unless `found` is true: at the top of the file, and in the test.
const switches: List<(Text, Text)> = [
  ("@pytest.mark.skipif(not found)", ""),
  ("pytestmark = pytest.mark.skipif(not found)", ""),
  ("pytestmark = [pytest.mark.slow, pytest.mark.skipif(not found, reason='why')]", ""),
  ("", "if not found:\n  pytest.skip()"),
  ("", "if not found:\n  pytest.xfail()"),
]

test "a test that may be turned off is suspect, wherever that's decided" {
  (probe, (top, start)) = (each(probes), each(switches))
  expect verdict_of("{start}\nassert f()", top: "{probe}\n{top}") == "skipped"
  expect verdict_of("{start}\nassert f()", top: "found = True\n{top}") == "effective"
  expect verdict_of("assert f()", top: probe) == "effective"
}

test "a skip counts the same at the top of a file as at the start of a test" {
  code = each(
    "numpy = pytest.importorskip('numpy')",
    "try:\n  import numpy\nexcept ImportError:\n  pytest.skip('why')",
    "try:\n  connect()\nexcept OSError:\n  raise SkipTest",
    "try:\n  connect()\nexcept OSError:\n  log()\n  raise",
    "def need():\n  skip()\ntry:\n  connect()\nexcept OSError:\n  need()",
  )
  expect (verdict_of("assert f()", top: code) == "effective")
    == (verdict_of("{code}\nassert f()") == "effective")
}

test "marks or helpers that the top level leaves in doubt are not understood" {
  optional = "try:\n  import numpy\nexcept ImportError:\n"
  top = each(
    "{optional}  pytestmark = pytest.mark.skip",
    "{optional}  def check(a): pass",
    "pytestmark = []\npytestmark.append(pytest.mark.skip)",
    "from marks import pytestmark",
  )
  expect verdict_of("check(f())", top: "def check(a): assert a\n{top}").starts_with("?")
}

test "a second way to import a helper leaves it in no doubt" {
  top = "try:\n  from checks import check\nexcept ImportError:\n  from .checks import check"
  expect verdicts_in([
    ("checks.py", "import shop\ndef check(a): assert a"),
    ("test_a.py", "{top}\ndef test_a(): check(f())"),
  ]) == ["test_a: effective"]
}

test "a mark sees a variable before a fixture sets it, but after an import may have failed" {
  db = """
    import pytest

    DB = None

    @pytest.fixture(autouse=True)
    def database():
        global DB
        DB = connect()
        yield

    @pytest.mark.skipif(DB is None, reason="no database")
    def test_marked():
        assert DB.count() == 1

    def test_plain():
        assert DB.count() == 1
    """

  plots = """
    import pytest

    try:
        import numpy
        HAS_NUMPY = True
    except ImportError:
        HAS_NUMPY = False

    pytestmark = pytest.mark.skipif(not HAS_NUMPY, reason="no numpy")

    def test_bars():
        assert bars() == 3
    """

  expect suite_report([("tests/test_db.py", db), ("tests/test_plots.py", plots)]) == """
    never run       tests/test_db.py:12 test_marked: it's always skipped, on line 11 of tests/test_db.py
    effective       tests/test_db.py:15 test_plain
    suspect         tests/test_plots.py:11 test_bars: can be skipped before it checks anything
        line 9: `not HAS_NUMPY` is true
        line 9: `pytest.mark.skipif(not HAS_NUMPY, reason="no numpy")` skips the test
        the test ends without failing

    3 tests: 1 effective, 1 suspect, 1 never run, 0 not understood

    """
}
