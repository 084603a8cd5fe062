import ./trial { remarks_on, report_on }

test "an assertion is still a check after a branch that logs, saves a diff or retries" {
  source = """
    def test_status():
        r = get("/orders")
        if r.status_code != 200:
            print(r.json())
        assert r.status_code == 200

    def check_same(got, want):
        if got != want:
            save_diff(got, want)
        assert got == want

    def test_total():
        check_same(total(), 250)

    def test_retry():
        r = get("/orders")
        if not r.ok:
            r = get("/orders")
        assert r.ok
    """
  expect report_on(source) == """
    effective       tests/test_shop.py:1 test_status
    effective       tests/test_shop.py:12 test_total
    effective       tests/test_shop.py:15 test_retry

    3 tests: 3 effective, 0 suspect, 0 never run, 0 not understood

    """
}

test "an assertion is no check if the branch's other way misses it" {
  source = """
    def test_guarded():
        r = get("/orders")
        if r.status_code == 200:
            assert r.status_code == 200
    """
  expect report_on(source) == """
    suspect         tests/test_shop.py:1 test_guarded: passes without reaching an assertion
        line 3: `r.status_code == 200` is false
        the test ends without failing

    1 test: 0 effective, 1 suspect, 0 never run, 0 not understood

    """
  expect remarks_on("r = f()\nif r.code != 200:\n  print(r.json())\n  return\nassert r.code == 200")
    == [
      "`r.code != 200` is false",
      "`assert r.code == 200` holds, since an earlier condition settled that",
    ]
}
