// Every way to put a stand-in in place, with every way to preset it and to ask it.
import ./trial { Check, indented, only_verdict, verdict_of, verdicts_of }

// In each of these, `m` is the stand-in, and the test reaches it as the code under test would.
type Placing = by_with | by_object | by_new | by_start | by_assignment | by_decorator

fn Placing.verdict_of(self, body: Str) -> Text {
  code = match self {
    :by_with => "with patch('shop.mail.send') as m:\n{indented(body)}"
    :by_object => "with patch.object(shop.mail, 'send') as m:\n{indented(body)}"
    :by_new => "m = Mock()\nwith patch('shop.mail.send', new=m):\n{indented(body)}"
    :by_start => "patcher = patch('shop.mail.send')\nm = patcher.start()\n{body}\npatcher.stop()"
    :by_assignment => "m = Mock()\nshop.mail.send = m\n{body}"
    :by_decorator => body
  }

  header = if self == :by_decorator {
    "@mock.patch('shop.log')\n@mock.patch('shop.mail.send')\ndef test_a(m, log, cart):"
  } else {
    "def test_a(cart):"
  }

  only_verdict("test_a", [("test_a.py", "{header}\n{indented(code)}")])
}

// Where an answer is preset on `m`, and how it's got back from a call of `m`.
table Route   | preset: Str                                         | read: Str {
  answer      | "m.return_value = X"                                | ""
  configured  | "m.configure_mock(return_value=X)"                  | ""
  in_list     | "m.return_value = [\{'a': X}]"                      | "[0]['a']"
  attribute   | "m.return_value.status = X"                         | ".status"
  made_apart  | "m.return_value = Mock(status=X)"                   | ".status"
  method      | "m.return_value.json.return_value = X"              | ".json()"
  of_a_method | "m.return_value.json.return_value = Mock(status=X)" | ".json().status"
}

test "a preset answer checks nothing, however it's placed, preset and read" {
  (placing, route) = (each(Placing.all), each(Route.all))
  for answer in ["200", "'ok'", "Status.OK", "cart", "[Status.OK, 1]"] {
    preset = route.preset.replace("X", answer)
    for callee in ["m", "shop.mail.send"] {
      expect placing.verdict_of("{preset}\nassert {callee}(URL){route.read} == {answer}") == "echo"
    }

    expect placing.verdict_of("{preset}\nassert notify(){route.read} == {answer}") == "effective"
  }
}

const records: List<Text> = [
  "m.assert_called_once_with(cart)",
  "assert m.call_count == 1",
  "m.return_value.close.assert_not_called()",
]

test "a record of the test's own calls checks nothing" {
  expect each(Placing.all).verdict_of("shop.mail.send(cart)\n{each(records)}") == "echo"
}

test "that record is a check once outside code may have run, even without a call" {
  placing = each(Placing.all)
  use = each(
    "notify()",
    "a = cart.total",
    "a = shop.cart.total",
    "cart.total = 1",
    "a = cart[0]",
    "a = cart + 1",
    "a = cart == 1",
    "a, b = cart",
    "a = list(cart)",
    "a = ' '.join(cart)",
    "for a in cart:\n  pass",
    "with cart:\n  pass",
    "cart.mailer = Mock()",
    "import plugin",
    "from plugin import *",
  )
  for record in records { expect placing.verdict_of("{use}\n{record}") == "effective" }
}

test "the code under test may change a stand-in's attribute" {
  use = each("notify()", "cart.total = 1", "cart[0] = 1", "import plugin")
  expect each(Placing.all).verdict_of("m.return_value.status = 0\n{use}\nassert m().status == 0")
    == "effective"
}

test "a patch that's been stopped answers nothing" {
  start = "def test_a():\n  patcher = patch('shop.rate', return_value=5)\n  patcher.start()"
  stop = each("patcher.stop()", "patch.stopall()")
  expect verdicts_of("{start}\n  {stop}\n  assert shop.rate() == 5") == ["test_a: effective"]
}

test "a stand-in's assertion is a check just when it's called, whoever has had the stand-in" {
  (placing, use) = (each(Placing.all), each("notify()", "run(m)", "a = cart.total"))
  for owner in ["m", "shop.mail.send", "m.save", "m().close", "part"] {
    start = "{use}\npart = m.save\nmethod = {owner}.assert_called_once"
    for read in ["{owner}.assert_not_called", "method", "method is not None"] {
      expect placing.verdict_of("{start}\nassert {read}") == "echo"
    }

    for asked in ["{owner}.assert_not_called()", "method()", "assert {owner}.called"] {
      expect placing.verdict_of("{start}\n{asked}") == "effective"
    }
  }
}

test "only the settings say which of a stand-in's attributes are assertions" {
  check = each(Check.all)
  start = "m = Mock(assert_mode=0)\nrun(m)"
  expect verdict_of("{start}\n{check.of("m.assert_called")}") == "echo"
  expect verdict_of("{start}\n{check.of("m.verify")}", settings: "assertions += *.verify") == "echo"
  for read in ["m.verify", "m.assert_mode", "f().assert_called"] {
    expect verdict_of("{start}\n{check.of(read)}") == "effective"
  }

  expect verdict_of("m = Mock()\nm()\nmethod = m.assert_called\nmethod()") == "echo"
}

test "every kind of stand-in is read as a Mock is" {
  maker = each("MagicMock(", "AsyncMock(", "create_autospec(Cart, ")
  for body in [
    "assert m.rate == 5",
    "run(m)\nassert m.rate == 5",
    "m.save()\nm.save.assert_called_once()",
    "run(m)\nm.save.assert_called_once()",
    "assert total(m) == 5",
  ] {
    wanted = verdict_of("m = Mock(rate=5)\n{body}")
    for prefix in ["", "mock.", "unittest.mock.", "mocker."] {
      expect verdict_of("m = {prefix}{maker}rate=5)\n{body}") == wanted
    }
  }
}

test "outside code decides whether the test's own call is awaited" {
  start = "m = AsyncMock()\njob = m.save(1)"
  record =
    each("m.save.assert_awaited_once()", "m.save.assert_not_awaited()", "assert m.save.await_count")
  expect verdict_of("{start}\nschedule(job)\n{record}") == "effective"
  expect verdict_of("{start}\n{record}") == "echo"
}

// Where X is set on `m`, and how it's read back.
const late_presets: List<(Text, Text)> = [
  ("m.rate = X", "m.rate"),
  ("m.configure_mock(rate=X)", "m.rate"),
  ("m.rate = [\{'a': X}]", "m.rate[0]['a']"),
  ("m.shop.rate = X", "m.shop.rate"),
  ("m.shop = Mock(rate=X)", "m.shop.rate"),
  ("m.return_value.rate = X", "m().rate"),
  ("m.return_value = Mock(shop=Mock(rate=X))", "m().shop.rate"),
]

fn verdict_after_late(preset: Str, value: Str, between: Str, read: Str) -> Text {
  start = "m = Mock()\ncart = make(m)"
  verdict_of("{start}\n{preset.replace("X", value)}\n{between}\nassert {read} == {value}")
}

test "what's set on a stand-in stands until outside code is next called" {
  (preset, read) = each(late_presets)
  for value in ["5", "[1, 2]", "Status.OK", "cart"] {
    for between in ["", "m.other = 1", "m.save(1)", "print(m, len(cart))", "a = cart.total"] {
      expect verdict_after_late(preset, value, between, read) == "echo"
    }
  }
}

test "and it's in doubt after that, however outside code comes to run" {
  (preset, read) = each(late_presets)
  for between in [
    "send(m)",
    "cart.update()",
    "cart.total = 1",
    "cart[0] = 1",
    "import plugin",
    "with cart:\n  pass",
    "for a in cart:\n  pass",
    "a, b = cart",
    "a = list(cart)",
    "a = ' '.join(cart)",
  ] {
    for value in ["5", "[1, 2]"] {
      expect verdict_after_late(preset, value, between, read) == "effective"
    }
  }
}

test "what outside code can do without being called is still a check" {
  body = each(
    "with cart:\n  m.rate = 5\nassert m.rate == 5",
    "with suppress(KeyError):\n  with cart:\n    m.rate = 5\n    raise KeyError\nassert m.rate == 5",
    "m.rate = 5\nfor a in cart:\n  m.rate = 5\nassert m.rate == 5",
    "m.called = False\na = cart.total\nassert not m.called",
    "m.save = Mock()\na = cart.total\nm.save.assert_not_called()",
    "seen = []\nm.log = seen\na = cart.total\nassert seen == []",
    "m.rows = []\nrows = m.rows\nsend(m)\nassert rows == []",
    "m.rate += 1\nassert m.rate == 5",
    "m.rate = 5\nassert m.other == 5",
  )
  expect verdict_of("m = Mock()\ncart = make(m)\n{body}") == "effective"
}

// The ways to patch Cart.total around BODY.
const method_patches: List<Text> = [
  "with patch.object(Cart, 'total', return_value=5):\n  BODY",
  "with patch('shop.Cart.total') as m:\n  m.return_value = 5\n  BODY",
  "patch.object(shop.Cart, 'total', return_value=5).start()\nBODY",
  "Cart.total = Mock(return_value=5)\nBODY",
]

fn verdict_with_cart(body: Str) -> Text {
  verdict_of("early = Cart()\nother = Basket()\n{body}", top: "import shop\nfrom shop import Cart")
}

test "a patched method answers for each instance of its class, and for nothing else" {
  patching = each(method_patches)
  for call in ["Cart().total()", "shop.Cart(1).total(2)", "early.total()"] {
    expect verdict_with_cart(patching.replace("BODY", "assert {call} == 5")) == "echo"
  }

  for call in ["Cart().tax()", "other.total()", "Cart.make().total()", "early.copy().total()"] {
    expect verdict_with_cart(patching.replace("BODY", "assert {call} == 5")) == "effective"
  }

  hidden = "early.total = other.total\n{patching.replace("BODY", "assert early.total() == 5")}"
  expect verdict_with_cart(hidden) == "effective"
}

test "a patched property gives its answer, and a patch that has ended gives none" {
  start = "with patch.object(Cart, 'total', new_callable=PropertyMock, return_value=5):"
  expect verdict_with_cart("{start}\n  assert Cart().total == 5") == "echo"
  expect verdict_with_cart("{start}\n  cart = Cart()\nassert cart.total == 5") == "effective"
}
