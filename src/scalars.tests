// The test's own numbers and texts.
import ./trial { verdict_of }

test "a number is changed by every assignment that has an operator" {
  expect verdict_of("rounds = 1\nrounds //= 2\nfor a in range(rounds):\n  assert f()") == "bypassed"
  expect verdict_of("share = 10\nshare /= f()\nassert share == 10") == "effective"
}

test "a number can be multiplied by a list" {
  expect verdict_of("a = 2\na *= [f()]\nassert len(a) == 2") == "always_true"
}
