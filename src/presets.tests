import ./trial { single_file_report, verdict_of }

test "repeating a preset answer checks nothing, even after the code under test has run" {
  (answer, check) = each(
    ("5", "assert m.get(1) == 5"),
    ("5", "assert f'x\{m.get()}' == 'x5'"),
    ("5", "a = m.get()\nassert_equal(a + 1, 6)"),
    ("5", "assert m.get.return_value == 5"),
    ("5", "assert_greater(m.get(), 1)"),
    ("5", "if m.get() != 5:\n  fail()"),
    ("order", "assert m.get() is order"),
    ("\{'a': [1]}", "assert m.get()['a'] == [1]"),
    ("[2, 1]", "assert sorted(m.get()) == [1, 2] and len(m.get()) == 2"),
    ("5", "assert m.get.called_once_with(1)"),
  )
  use = each("", "run(m)\n")
  expect verdict_of("m = Mock()\nm.get.return_value = {answer}\n{use}{check}") == "echo"
}

test "there are many ways to preset an answer" {
  body = each(
    "m = Mock(return_value=5)\nassert m() == 5",
    "m = Mock(total=5)\nassert m.total == 5",
    "m = Mock()\nm.a.return_value.b.c = 5\nassert m.a().b.c == 5",
    "m = Mock()\nrun(m)\nm.get.return_value = 5\nassert m.get() == 5",
    "a = f()\na.get = Mock(return_value=5)\nassert a.get() == 5",
    "a = f()\na.get.return_value = 5\nrun(a)\nassert a.get() == 5",
    "with patch('shop.rate', return_value=5):\n  assert shop.rate() == 5",
    "with patch.object(shop, 'rate') as m:\n  m.return_value = 5\n  assert shop.rate() == 5",
  )
  expect verdict_of(body) == "echo"
  expect verdict_of(
    "m = fake(gives=5)\nassert m() == 5",
    settings: "stand_ins = fake\npreset_answers = gives",
  ) == "echo"
}

test "a stand-in that only the test has called says nothing about the code" {
  check = each(
    "m.save.assert_called_once()",
    "m.save.assert_called_with(a)",
    "assert m.save.call_count == 1",
  )
  expect verdict_of("m = Mock()\na = f()\nm.save(a)\n{check}") == "echo"
  expect verdict_of("m = Mock()\na = f()\nrun(m)\n{check}") == "effective"
}

test "a stand-in can serve a real check" {
  body = each(
    "m.get.return_value = 5\nassert total(m) == 5",
    "m.get.return_value = 5\nassert total(m) == m.get()",
    "m.get.return_value = f()\nassert m.get().total == 5",
    "m.total = 0\nrun([m])\nassert m.total == 0",
    "run(m)\nbefore = m.call_count\nrun(m)\nassert m.call_count == before",
    "run(m)\nm.cursor.return_value.execute.assert_called()",
    "a = [1]\nm.get.return_value = a\nrun(m)\nassert a == [1]",
    "m.get.return_value = [1]\na = m.get()\nrun(a)\nassert a == [1]",
    "m(f())\nm.assert_called_with(3)",
    "shop.mailer = m\nrun()\nm.send.assert_called()",
    "with patch('shop.rate') as rate:\n  run()\nrate.assert_called()",
    "with patch('shop.rate', return_value=5):\n  pass\nassert shop.rate() == 5",
    "a = f()\na.total = 5\nassert a.total == 5",
    "m.get.side_effect = KeyError\nwith raises(KeyError):\n  run(m)",
  )
  expect verdict_of("m = Mock()\n{body}") == "effective"
}

test "an answer that's computed is not understood" {
  expect verdict_of("m = Mock(side_effect=[1])\nassert m() == 1")
    == "? the test calls a stand-in whose answer is computed"
}

test "a preset answer is repeated by the name that it was given as" {
  expect verdict_of("m = Mock(return_value=Status.OK)\nassert m() == Status.OK") == "echo"
}

test "a stand-in that's patched in knows nothing until the code under test runs" {
  body = each(
    "m.return_value.status_code = 200\n  assert requests.get('/').status_code == 200",
    "requests.get('/')\n  m.assert_called_once_with('/')",
  )
  expect verdict_of("with patch('requests.get') as m:\n  {body}") == "echo"
}

test "a stand-in is one however it's put in place" {
  body = each(
    "with patch('shop.rate', new=Mock(return_value=5)):\n  assert shop.rate() == 5",
    "patch('shop.rate', return_value=5).start()\nassert shop.rate() == 5",
    "m = mocker.patch('shop.rate')\nm.return_value = 5\nassert m() == 5",
    "m = mocker.patch('shop.rate')\nm.return_value = [5]\nassert m.return_value == [5]",
    "m = Mock()\nm.__enter__.return_value.get.return_value = 5\nwith m as a:\n  assert a.get() == 5",
  )
  expect verdict_of(body) == "echo"
}

test "a stand-in's assertion checks nothing without its brackets" {
  source = """
    from unittest.mock import Mock

    def test_forgot():
        m = Mock()
        send(m)
        assert m.assert_called_once

    def test_called():
        m = Mock()
        send(m)
        assert m.called

    def test_brackets():
        m = Mock()
        send(m)
        m.assert_called_once()
    """

  expect single_file_report(source) == """
    suspect         tests/test_shop.py:3 test_forgot: passes by repeating a stand-in's preset answer
        line 6: `assert m.assert_called_once` holds, since it only repeats what a stand-in was told
        the test ends without failing
    effective       tests/test_shop.py:8 test_called
    effective       tests/test_shop.py:13 test_brackets

    3 tests: 2 effective, 1 suspect, 0 never run, 0 not understood

    """
}

test "an answer is repeated from any stand-in, after a late preset and through an instance" {
  source = """
    from unittest.mock import AsyncMock, Mock, patch
    from shop import Cart, send

    def test_async():
        m = AsyncMock(rate=5)
        assert m.rate == 5

    def test_set_late():
        m = Mock()
        send(m)
        m.rate = 5
        assert m.rate == 5

    def test_sent_again():
        m = Mock()
        send(m)
        m.rate = 5
        send(m)
        assert m.rate == 5

    def test_instance():
        with patch.object(Cart, "total", return_value=5):
            assert Cart().total() == 5

    def test_other_method():
        with patch.object(Cart, "total", return_value=5):
            assert Cart().total_with_tax() == 6
    """

  expect single_file_report(source) == """
    suspect         tests/test_shop.py:4 test_async: passes by repeating a stand-in's preset answer
        line 5: `AsyncMock(rate=5)` is preset on a stand-in
        line 6: `assert m.rate == 5` holds, since it only repeats what a stand-in was told
        the test ends without failing
    suspect         tests/test_shop.py:8 test_set_late: passes by repeating a stand-in's preset answer
        line 11: `m.rate` is preset on a stand-in
        line 12: `assert m.rate == 5` holds, since it only repeats what a stand-in was told
        the test ends without failing
    effective       tests/test_shop.py:14 test_sent_again
    suspect         tests/test_shop.py:21 test_instance: passes by repeating a stand-in's preset answer
        line 22: `patch.object(Cart, "total", return_value=5)` is preset on a stand-in
        line 23: `assert Cart().total() == 5` holds, since it only repeats what a stand-in was told
        the test ends without failing
    effective       tests/test_shop.py:25 test_other_method

    5 tests: 2 effective, 3 suspect, 0 never run, 0 not understood

    """
}
