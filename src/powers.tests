fn shown(powers: Powers) -> Text { powers.written(key => "x{key}") }

test "a product is written as an engineer would" {
  (a, b, c) = (Powers.of(0), Powers.of(1), Powers.of(2))
  expect shown(a.over(a)) == "1"
  expect shown(b.times(a).inverse()) == "1/(x0*x1)"
  expect shown(a.over(b).over(c).over(c)) == "x0/(x1*x2^2)"
  expect shown(a.over(b).raised(Fraction.parse("1.5") else panic("a number")))
    == "x0^(3/2)/x1^(3/2)"
}

test "three cube roots make a whole" {
  third = Fraction.whole(3).inverse() else panic("3 isn't zero")
  root = Powers.of(0).raised(third)
  expect root.times(root).times(root) == Powers.of(0)
}

fn product(exponents: [i8; 3]) -> Powers {
  var powers = Powers.one()
  for key, exponent in exponents { powers.multiply_by(key, Fraction.whole(exponent)) }
  powers
}

test "products follow the laws of exponents" (left: [i8; 3], right: [i8; 3], power: i8) {
  (a, b, exponent) = (product(left), product(right), Fraction.whole(power))
  expect a.times(b) == b.times(a)
  expect a.times(b).over(b) == a
  expect a.over(b).is_one() == (left == right)
  expect a.times(b).raised(exponent) == a.raised(exponent).times(b.raised(exponent))
}
