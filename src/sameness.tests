// Comparisons of a value with itself, where it's written out twice or compared loosely.
import ./trial { verdict_of }

test "comparing a value with itself checks nothing, even within a tolerance" {
  check = each("got == approx(wanted, rel=0.01)", "abs(got - wanted) < 0.01")
  expect verdict_of("got = total()\nwanted = got\nassert {check}") == "self_comparison"
}

test "two slices of a value are one value" {
  expect verdict_of("a = f()\nassert a[1:] == a[1:]") == "self_comparison"
}
