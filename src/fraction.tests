fn ratio(numerator: Int, denominator: Int) -> Fraction {
  Fraction.reduced(Integer.from_int(numerator), Integer.from_int(denominator))
}

expect ratio(-6, 4).exact_text() == "-3/2"
expect ratio(0, 7) == Fraction.whole(0)
expect ratio(1, 3).plus(ratio(1, 6)) == ratio(1, 2)
expect ratio(1, 3).over(ratio(-2, 3)) == ratio(-1, 2)
expect ratio(1, 3).over(ratio(0, 1)) is none

test "decimals are read without rounding" {
  expect Fraction.parse("0.3048") == ratio(381, 1250)
  expect Fraction.parse("1e-3") == ratio(1, 1000)
  expect Fraction.parse("2.5E+2") == ratio(250, 1)
  expect Fraction.parse("1e30")?.exact_text() == "1{"0".repeat(30)}"
}

test "other text isn't a number" {
  expect Fraction.parse(each("", ".", "1e", "-1", "1.2.3", "inf", "1e999999999")) is none
}

test "a power is exact or absent" {
  expect ratio(-2, 3).power(ratio(-3, 1)) == ratio(-27, 8)
  expect ratio(2, 1).power(ratio(1, 2)) is none
  expect ratio(0, 1).power(ratio(-1, 1)) is none
  expect ratio(9, 1).power(ratio(387_420_489, 1)) is none
}

type Denominator = Int where it > 0

test "equal values are equal, however they were reached" (
  a: Int,
  b: Denominator,
  c: Int,
  d: Denominator,
) {
  (first, second) = (ratio(a, b), ratio(c, d))
  expect first.plus(second).minus(second) == first
  if c != 0 { expect first.times(second).over(second) == first }
  expect first.is_less_than(second) == (i128(a) * d < i128(c) * b)
}

expect ratio(-2, 30).rounded_text() == "-0.0666667"
expect ratio(381, 1250).rounded_text() == "0.3048"
