type Small = Int where 1 <= it <= 400

fn ratio(numerator: Int, denominator: Int) -> Fraction {
  Fraction.whole(numerator).over(Fraction.whole(denominator)) else panic("not zero")
}

test "every ratio reads back, and a product has one spelling" (pairs: List<(Small, Small)>) {
  var ratios = pairs.map(((numerator, denominator)) => ratio(numerator, denominator))
  for (numerator, denominator) in pairs {
    ratios.extend([ratio(numerator, 1), ratio(denominator, 1)])
  }

  basis = Basis.of(ratios)
  for (numerator, denominator) in pairs {
    powers = basis.powers_of(ratio(numerator, denominator))
    expect basis.ratio_of(powers) == ratio(numerator, denominator)
    expect powers.times(basis.powers_of(ratio(denominator, 1)))
      == basis.powers_of(ratio(numerator, 1))
  }

  for i, factor in basis.factors {
    expect basis.factors[..i].all(other => other.gcd(factor).to_u64() == 1)
  }
}

test "a root stays exact" {
  basis = Basis.of([ratio(100, 1), ratio(10, 1)])
  expect basis.exact_text(basis.powers_of(ratio(100, 1)).raised(ratio(1, 2))) == "10"
  expect basis.exact_text(basis.powers_of(ratio(10, 1)).raised(ratio(-1, 2))) == "1/10^(1/2)"
}

fn root_of(number: Fraction, degree: Int) -> Fraction? {
  basis = Basis.of([number])
  basis.ratio_of(basis.powers_of(number).raised(ratio(1, degree)))
}

test "a root that's a fraction is found, and no other" (base: Small) {
  degree = each(2..=7)
  whole = ratio(base, 1).power(ratio(degree, 1)) else panic("it's small")
  expect root_of(whole, degree) == ratio(base, 1)
  expect root_of(whole.plus(ratio(1, 1)), degree) is none
}

test "the root of 1.44 is 1.2, though 25 is never split" {
  basis = Basis.of([ratio(144, 100), ratio(12, 1), ratio(3, 1)])
  expect basis.exact_text(basis.powers_of(ratio(144, 100)).raised(ratio(1, 2))) == "6/5"
}
