// The test's own numbers and texts.
import ./trial { verdict_of }

test "a number is changed by every assignment that has an operator" {
  expect verdict_of("rounds = 1\nrounds //= 2\nfor a in range(rounds):\n  assert f()") == "bypassed"
  expect verdict_of("share = 10\nshare /= f()\nassert share == 10") == "effective"
}

test "a number can be multiplied by a list" {
  expect verdict_of("a = 2\na *= [f()]\nassert len(a) == 2") == "always_true"
}

const operators: List<Text> = ["+", "-", "*", "/", "//", "%", "**", "&", "|", "^", "<<", ">>"]

test "for a value that can't change in place, `a += b` and the like mean `a = a + b`" {
  operator = each(operators)
  for left in ["3", "True", "1.5", "'%s'", "(1,)"] {
    for right in ["0", "2", "'b'", "[1]", "(2,)", "f()"] {
      for use in ["assert a == {left}", "for b in a:\n  assert g()", "if a:\n  assert g()"] {
        expect verdict_of("a = {left}\na {operator}= {right}\n{use}")
          == verdict_of("a = {left}\na = a {operator} {right}\n{use}")
      }
    }
  }
}

test "a message that's asserted by mistake checks nothing" {
  expect verdict_of("assert f'the total is \{total()}'") == "always_true"
}

test "a literal after `or` checks nothing, however it's spelled" {
  expect verdict_of(`assert f() == b"a" or b"b"`) == "always_true"
  expect verdict_of(`assert f() == "a\n" or "b\n"`) == "always_true"
}
