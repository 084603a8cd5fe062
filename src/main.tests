// These tests run the real main on a simulated machine.
import server/scenarios { CommandResult, run_command }

const cart_tests = """
  def test_total():
      assert total() == 1

  def test_total():
      assert total() == 2

  def test_discount():
      if not is_sale():
          return
      assert discount() == 5

  def test_copy():
      cart = make_cart()
      expected = cart
      assert cart == expected

  def test_all():
      assert all(x for x in items())
  """

const cart_report = """
  never run       tests/test_cart.py:1 test_total: its name is overwritten on line 4
  effective       tests/test_cart.py:4 test_total
  suspect         tests/test_cart.py:7 test_discount: passes without reaching an assertion
      line 8: `not is_sale()` is true
      line 9: `return` leaves the function
      the test ends without failing
  suspect         tests/test_cart.py:12 test_copy: passes by comparing a value with itself
      line 14: `expected = cart` gives the same value another name
      line 15: `assert cart == expected` holds, since it compares a value with itself
      the test ends without failing
  not understood  tests/test_cart.py:17 test_all
      line 18: `for` is outside the syntax here

  5 tests: 1 effective, 2 suspect, 1 never run, 1 not understood

  """

fn with_suite(scene: fn()) {
  scenarios.run(
    main,
    autostart: false,
    files: [
      ("tests/test_cart.py", cart_tests),
      ("tests/.cache/test_old.py", "def test_old(): pass"),
      ("tests/notes.txt", "def test_prose(): pass"),
      ("good/deep/it_works.t", "def it_works(): assert f()"),
      ("odd/test_odd.py", "def test_odd(): f('\u{1b}[2J')"),
      ("good.conf", "source_files = *.t\ntest_files = it_*\ntest_names = it_*"),
      ("bad.conf", "\ntests = a"),
    ],
    scene,
  )
}

fn refusal(message: Str) -> CommandResult {
  CommandResult { exit_code: 2, stderr: "cannotfail: {message}\n" }
}

test "each test is listed once, however often its file is named" with scenarios {
  with_suite(() => {
    for operands in [
      "tests",
      "./tests/",
      "tests/test_cart.py",
      "tests tests ./tests/test_cart.py",
    ] {
      expect run_command(operands) == CommandResult { exit_code: 1, stdout: cart_report }
    }
  })
}

test "a suite of effective tests exits with 0" with scenarios {
  with_suite(() => {
    expect run_command("good --settings good.conf") == CommandResult {
      stdout: "effective       good/deep/it_works.t:1 it_works\n\n1 test: 1 effective, 0 suspect, 0 never run, 0 not understood\n",
    }

    expect run_command("--show-settings --settings good.conf").stdout
      .contains("\ntest_names = it_*\n")
  })
}

test "no skip is accepted as standard" with scenarios {
  with_suite(() => {
    expect run_command("--show-settings").stdout
      .contains("\n# Hooks and fixtures whose skips are known and accepted.\naccepted_skips =\n")
  })
}

test "a suite that can't be checked exits with 2" with scenarios {
  with_suite(() => {
    expect run_command("good") == refusal("no tests were found in 0 files")
    expect run_command("tests gone") == refusal("\"gone\": no such file or folder")
    expect run_command("tests --settings bad.conf")
      == refusal("bad.conf:2: no setting is named `tests`")
    expect run_command(each("", "tests --max-steps 0")).exit_code == 2
  })
}

test "a script can't send escape codes to the terminal" with scenarios {
  with_suite(
    () => expect run_command("odd").stdout.contains("`f('\u{fffd}[2J')` calls code outside")
  )
}

test "--json has a line for each test" with scenarios {
  with_suite(() => {
    result = run_command("tests --json")
    lines = result.stdout.lines()
    expect result.exit_code == 1 and lines.size == 5
    expect lines[1]
      == `{"name":"test_total","file":"tests/test_cart.py","line":4,"verdict":"effective","path":[],"notes":[]}`
    expect lines[2].contains(`"path":[{"file":"tests/test_cart.py","line":8,"text":`)
  })
}

test "the settings say which classes are collected" with scenarios {
  source = """
    from web import WebCase

    class CartSpec:
        def test_total(self):
            assert total() == 250

    class Pages(WebCase):
        def test_home(self):
            self.assertEqual(self.client.get("/").status, 200)
    """

  listed = """
    \{"name":"CartSpec.test_total","file":"tests/test_shop.py","line":4,"verdict":"effective","path":[],"notes":[]}
    \{"name":"Pages.test_home","file":"tests/test_shop.py","line":8,"verdict":"effective","path":[],"notes":[]}

    """

  settings = "test_classes += *Spec\ntest_bases += WebCase\n"
  scenarios.run(
    main,
    autostart: false,
    files: [("tests/test_shop.py", source), ("ours.conf", settings)],
    () => expect run_command("tests --settings ours.conf --json")
      == CommandResult { stdout: listed },
  )
}

test "notes on effective tests leave the exit code at 0" with scenarios {
  source = """
    def test_order():
        order = place("pen")
        assert order.total == 250
        assert order == order
        try:
            assert is_sent(order)
        except AssertionError:
            pass

    def test_refund():
        assert refund("pen") == 250
        if is_closed():
            assert total() == 0

    def test_early():
        assert total() == 250
        return
        assert tax(100) == 8

    def test_unwritten():
        assert False
    """

  listed = """
    effective       tests/test_shop.py:1 test_order
        line 4: `assert order == order` always holds, since it compares a value with itself
        line 6: `assert is_sent(order)` can fail without failing the test
    effective       tests/test_shop.py:10 test_refund
        line 13: `assert total() == 0` can be skipped
    effective       tests/test_shop.py:15 test_early
        line 18: `assert tax(100) == 8` is never reached
    effective       tests/test_shop.py:20 test_unwritten
        line 20: as far as the checker can tell, this test always fails

    4 tests: 4 effective, 0 suspect, 0 never run, 0 not understood

    """

  scenarios.run(
    main,
    autostart: false,
    files: [("tests/test_shop.py", source)],
    () => expect run_command("tests") == CommandResult { stdout: listed },
  )
}

test "a suite of helpers alone exits with 2" with scenarios {
  scenarios.run(
    main,
    autostart: false,
    files: [("tests/checks.py", "def check(a):\n    assert a\n")],
    () => expect run_command("tests") == refusal("no tests were found in 1 file"),
  )
}
