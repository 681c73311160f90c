// Exact fractions of any size, for exponents and conversion ratios.
import big { Integer, Nat }
import ./math/primes { Prime }
import ./math/rational { Rational }

// A fraction in lowest terms, so `==` compares values.
pub type Fraction { pub readonly numerator: Integer, pub readonly denominator: Integer }
  claim @denominator.value() > 0

// Says that this fraction is exactly `numerator / denominator`.
pub spec fn Fraction.is_exactly(self, numerator: Int, denominator: Int) -> Bool {
  @numerator.value() * denominator == numerator * @denominator.value()
}

pub spec fn Fraction.value(self) -> Rational {
  opaque

  claim result.is_ratio(@numerator.value(), @denominator.value())

  Rational.of(@numerator.value(), @denominator.value())
}

pub proof fn Fraction.has_value(self, value: Rational, numerator: Int, denominator: Int) {
  require @is_exactly(numerator, denominator), value.is_ratio(numerator, denominator)
  claim @value() == value

  rational.compare(
    @value(),
    @numerator.value(),
    @denominator.value(),
    value,
    numerator,
    denominator,
  )
}

pub proof fn Fraction.zero_value(self) {
  claim (@value() == rational.zero()) == (@numerator.value() == 0)

  rational.compare(@value(), @numerator.value(), @denominator.value(), rational.zero(), 0, 1)
}

// The exponent of a prime in this fraction. In 12/5, that of 2 is 2, and that of 5 is -1.
pub spec fn Fraction.count_of(self, prime: Prime) -> Int {
  prime.count_in(@numerator.magnitude.value()) - prime.count_in(@denominator.value())
}

pub spec fn Fraction.is_positive(self) -> Bool { @numerator.value() > 0 }

pub proof fn Fraction.counts_as(self, numerator: Int, denominator: Int, prime: Prime) {
  require @is_exactly(numerator, denominator), numerator > 0, denominator > 0
  claim @is_positive()
  claim @count_of(prime) == prime.count_in(numerator) - prime.count_in(denominator)

  prime.count_in_product(@numerator.value(), denominator)
  prime.count_in_product(numerator, @denominator.value())
}

pub fn Fraction.whole(number: Int) -> Fraction {
  claim result.is_exactly(number, 1)
  claim result.value() == Rational.whole(number)

  Fraction { numerator: Integer.from_int(number), denominator: Integer.from_int(1) }
}

pub fn Fraction.of(number: Integer) -> Fraction { Fraction.reduced(number, Integer.from_int(1)) }

pub fn Fraction.reduced(numerator: Integer, denominator: Integer) -> Fraction {
  require denominator.sign() > 0
  claim result.is_exactly(numerator.value(), denominator.value())

  if denominator.to_int() == 1 { return Fraction { numerator, denominator } }
  common = numerator.magnitude.gcd(denominator.magnitude).to_integer()
  Fraction {
    numerator: divide_evenly(numerator, common),
    denominator: divide_evenly(denominator, common),
  }
}

fn divide_evenly(number: Integer, divisor: Integer) -> Integer {
  claim result.value() * divisor.value() == number.value() and divisor.value() != 0

  division = number.div_rem_truncated(divisor) else panic("a common divisor isn't zero")
  if not division.remainder.is_zero() { panic("a common divisor leaves no remainder") }
  division.quotient
}

pub fn Fraction.is_zero(self) -> Bool {
  claim result == (@numerator.value() == 0)
  claim result == (@value() == rational.zero()) by { @zero_value() }

  @numerator.is_zero()
}

pub fn Fraction.is_negative(self) -> Bool { @numerator.negative }
pub fn Fraction.is_whole(self) -> Bool { @denominator.to_int() == 1 }

pub fn Fraction.to_int(self) -> Int? {
  if @is_whole() { @numerator.to_int() } else { none }
}

pub fn Fraction.negated(self) -> Fraction {
  claim result.is_exactly(-@numerator.value(), @denominator.value())
  claim result.value() == rational.minus_one().times(@value()) by {
    (p, q) = (@numerator.value(), @denominator.value())
    rational.product_of_ratios(rational.minus_one(), -1, 1, @value(), p, q)
    result.has_value(rational.minus_one().times(@value()), -p, q)
  }

  Fraction { numerator: @numerator.neg(), denominator: @denominator }
}

pub fn Fraction.abs(self) -> Fraction {
  if @is_negative() { @negated() } else { self }
}

pub fn Fraction.plus(self, other: Fraction) -> Fraction {
  claim result.is_exactly(
    @numerator.value() * other.denominator.value() + other.numerator.value() * @denominator.value(),
    @denominator.value() * other.denominator.value(),
  )
  claim result.value() == @value().plus(other.value()) by {
    (p, q) = (@numerator.value(), @denominator.value())
    (r, s) = (other.numerator.value(), other.denominator.value())
    rational.sum_of_ratios(@value(), p, q, other.value(), r, s)
    result.has_value(@value().plus(other.value()), p * s + r * q, q * s)
  }

  Fraction.reduced(
    @numerator.mul(other.denominator).add(other.numerator.mul(@denominator)),
    @denominator.mul(other.denominator),
  )
}

pub fn Fraction.minus(self, other: Fraction) -> Fraction { @plus(other.negated()) }

pub fn Fraction.times(self, other: Fraction) -> Fraction {
  claim result.is_exactly(
    @numerator.value() * other.numerator.value(),
    @denominator.value() * other.denominator.value(),
  )
  claim result.value() == @value().times(other.value()) by {
    (p, q) = (@numerator.value(), @denominator.value())
    (r, s) = (other.numerator.value(), other.denominator.value())
    rational.product_of_ratios(@value(), p, q, other.value(), r, s)
    result.has_value(@value().times(other.value()), p * r, q * s)
  }

  claim if @is_positive() and other.is_positive() { result.is_positive() }
  claim every prime: Prime {
    if @is_positive() and other.is_positive() {
      result.count_of(prime) == @count_of(prime) + other.count_of(prime)
    }
  } by {
    (p, q) = (@numerator.value(), @denominator.value())
    (r, s) = (other.numerator.value(), other.denominator.value())
    result.counts_as(p * r, q * s, prime)
    prime.count_in_product(p, r)
    prime.count_in_product(q, s)
  }

  Fraction.reduced(@numerator.mul(other.numerator), @denominator.mul(other.denominator))
}

proof fn Fraction.undoes(self, other: Fraction) {
  require @is_exactly(other.denominator.value(), other.numerator.value())
  claim @value().times(other.value()) == rational.one()

  (p, q) = (@numerator.value(), @denominator.value())
  (r, s) = (other.numerator.value(), other.denominator.value())
  rational.product_of_ratios(@value(), p, q, other.value(), r, s)
  rational.compare(@value().times(other.value()), p * r, q * s, rational.one(), 1, 1)
}

// Returns none for zero.
pub fn Fraction.inverse(self) -> Fraction? {
  claim (result is none) == (@numerator.value() == 0)
  claim if result is some(inverse) { inverse.is_exactly(@denominator.value(), @numerator.value()) }
  claim if result is some(inverse) { inverse.value().times(@value()) == rational.one() } by {
    if result is some(inverse) { inverse.undoes(self) }
  }

  if @is_zero() { return none }
  numerator = if @is_negative() { @denominator.neg() } else { @denominator }
  Fraction { numerator, denominator: @numerator.abs() }
}

pub fn Fraction.over(self, divisor: Fraction) -> Fraction? { @times(try divisor.inverse()) }
pub fn Fraction.is_less_than(self, other: Fraction) -> Bool { @minus(other).is_negative() }

// A few characters, such as 9 ** 9 ** 9, can name a number that would fill the memory.
const max_power_bits = 65_536

// Returns none if the result would be irrational, infinite or too long to write out.
pub fn Fraction.power(self, exponent: Fraction) -> Fraction? {
  claim if result is some(raised) and @is_positive() { raised.is_positive() }
  claim every prime: Prime {
    if result is some(raised) and @is_positive() {
      Rational.whole(raised.count_of(prime))
        == exponent.value().times(Rational.whole(@count_of(prime)))
    }
  } by {
    rational.whole_numbers(exponent.numerator.value(), @count_of(prime))
  }

  count = try Size.of(try exponent.abs().to_int())
  base = if exponent.is_negative() { try @inverse() } else { self }
  if count > max_power_bits / max(base.bit_length(), 1) { return none }
  raised = Fraction.reduced(base.numerator.pow(count), base.denominator.pow(count))
  prove if @is_positive() { base.is_positive() and raised.is_positive() }
  prove every prime: Prime {
    if @is_positive() {
      raised.count_of(prime) == exponent.numerator.value() * @count_of(prime)
    }
  } by {
    (p, q) = (base.numerator.value(), base.denominator.value())
    if exponent.is_negative() {
      base.counts_as(@denominator.value(), @numerator.value(), prime)
    }

    raised.counts_as(big.power(p, count), big.power(q, count), prime)
    prime.count_in_power(p, count)
    prime.count_in_power(q, count)
    prove raised.count_of(prime) == count * base.count_of(prime)
  }

  raised
}

fn Fraction.bit_length(self) -> Int {
  max(@numerator.magnitude.bit_length(), @denominator.magnitude.bit_length())
}

// Reads an unsigned decimal such as 12, 0.3048 or 1e-3, with no rounding.
pub fn Fraction.parse(text: Str) -> Fraction? {
  lowered = text.lower_ascii()
  (mantissa, exponent_text) = lowered.cut('e')
  (whole, after_point) = mantissa.cut('.')
  decimals = after_point else ""
  digits = "{whole}{decimals}"
  if not digits.bytes.all(byte => byte.is_digit()) { return none }

  exponent = try (try (exponent_text else "0").to_int()).checked_sub(decimals.size)
  number = (try Nat.parse_decimal(digits)).to_integer()
  scale = try Fraction.whole(10).power(Fraction.whole(exponent))
  Fraction.of(number).times(scale)
}

// Writes the exact value, as in 3 or -1/2.
pub fn Fraction.exact_text(self) -> Text {
  if @is_whole() { "{@numerator}" } else { "{@numerator}/{@denominator}" }
}

pub fn Fraction.to_float(self) -> F64 {
  @numerator.divide_to_float(@denominator) else F64.infinity()
}

// Returns about the logarithm of a positive fraction, for ranking.
pub fn Fraction.rough_logarithm(self) -> F64 { @to_float().ln() }

// Rounds to six digits, for a reader. Returns none for zero, or a number that's very large or
// small.
pub fn Fraction.rounded_text(self) -> Text? {
  float = try @numerator.divide_to_float(@denominator)
  magnitude = try float.abs().log10().floor().to_int(-20, 20)
  float.to_fixed(max(5 - magnitude, 0)).to_float()?.without_exponent()
}
