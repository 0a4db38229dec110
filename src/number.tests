fn n(text: Str) -> Number { parse(text) else panic("{text} isn't a number") }

test "arithmetic loses nothing" {
  expect "{n("0.1").plus(n("0.2"))}" == "0.3"
  expect "{n("0.1").minus(n("1/3"))}" == "-7/30"
  expect n("100").divided_by(n("3"))?.times(n("3")) == n("100")
  expect n("1").divided_by(n("-8")) == n("-0.125")
  expect n("1").divided_by(n("0.00")) is none
  expect "{n("9223372036854775807").plus(n("1.000"))}" == "9223372036854775808"
}

test "each mode rounds as its name says" {
  for (mode, wanted) in [
    (Round.up, "3 -3 4 3 -3 2"),
    (Round.down, "2 -2 3 2 -2 2"),
    (Round.ceiling, "3 -2 4 3 -2 2"),
    (Round.floor, "2 -3 3 2 -3 2"),
    (Round.half_up, "3 -3 4 2 -3 2"),
    (Round.half_down, "2 -2 3 2 -3 2"),
    (Round.half_even, "2 -2 4 2 -3 2"),
  ] {
    inputs = ["2.5", "-2.5", "3.5", "2.1", "-2.9", "2"]
    expect inputs.map(input => "{n(input).round(whole(1), mode)}").join(" ") == wanted
  }

  expect n("2/3").round(n("0.01"), :half_up) == n("0.67")
  expect n("1249").round(n("50"), :down) == n("1200")
}

test "only plain decimals and fractions are read" {
  text =
    each("", "-", "--1", "+1", ".5", "5.", "1.2.3", "1e3", " 1", "1,000", "1/0", "1/-2", "1.5/2")
  expect parse(text) is none
}

test "the longest numbers read back, and larger ones are refused" {
  largest = "9".repeat(200)
  halved = "-{largest}/{Integer.from_int(2).pow(664)}"
  expect "{n(largest)}" == largest
  expect parse("{n(halved)}") == n(halved)
  expect parse("1{"0".repeat(200)}") is none
  expect parse("0.{"0".repeat(199)}1") is none
}

test "a number reads back from its text" (top: Int, bottom: i16) {
  quotient = whole(top).divided_by(whole(bottom)) else return
  expect parse("{quotient}") == quotient
}

// The text of a number, and whether it's too large, depend on this.
test "results are in lowest terms" (a: i16, b: i16, c: i16, d: i16, mode: Round) {
  x = whole(a).divided_by(whole(b)) else return
  y = whole(c).divided_by(whole(d)) else return
  var results: List<Number> = [x, x.negated(), x.plus(y), x.minus(y), x.minus(x), x.times(y)]
  if x.divided_by(y) is some(quotient) { results.push(quotient) }
  if y.is_positive() { results.push(x.round(y, mode)) }
  for found in results {
    expect (found.numerator.to_int() else 0).gcd(found.denominator.to_int() else 0) == 1
  }
}

test "a factor of many digits cancels too" {
  factor = n("{"123456789".repeat(each(3, 10, 22))}7")
  expect n("14").times(factor).divided_by(n("21").times(factor)) == n("2/3")
}

test "equal values are equal, whatever their terms" {
  two_quarters = Number { numerator: Integer.from_int(2), denominator: Integer.from_int(4) }
  expect two_quarters.equals(n("0.5")) and not two_quarters.equals(n("2/5"))
}
