// The rational numbers, for claims. Each has one spelling, so `==` compares values, and a proof can
// put one in place of another. None of this is built into the program.
import ./divisors { euclid }

// `x` and `y` show that nothing divides both the numerator and the denominator.
spec data Witness { x: Int, y: Int }

spec fn is_witness(witness: Witness, a: Int, b: Int) -> Bool { a * witness.x + b * witness.y == 1 }

spec fn are_coprime(a: Int, b: Int) -> Bool {
  opaque
  any witness: Witness { is_witness(witness, a, b) }
}

pub spec data Rational { numerator: Int, denominator: Int }
  where denominator > 0 and are_coprime(numerator, denominator)

// Says that this number is `numerator / denominator`.
pub spec fn Rational.is_ratio(self, numerator: Int, denominator: Int) -> Bool {
  opaque
  denominator > 0 and @numerator * denominator == numerator * @denominator
}

pub spec fn Rational.of(numerator: Int, denominator: Int) -> Rational {
  opaque

  require denominator > 0
  claim result.is_ratio(numerator, denominator)

  sign = if numerator < 0 { -1 } else { 1 }
  found = euclid(sign * numerator, denominator)
  prove is_witness(Witness { x: sign * found.x, y: found.y }, sign * found.a_part, found.b_part)
  prove found.b_part > 0
  prove sign * found.a_part * denominator == numerator * found.b_part
  Rational { numerator: sign * found.a_part, denominator: found.b_part }
}

pub spec fn Rational.whole(number: Int) -> Rational { Rational.of(number, 1) }

pub spec fn Rational.plus(self, other: Rational) -> Rational {
  opaque
  Rational.of(
    @numerator * other.denominator + other.numerator * @denominator,
    @denominator * other.denominator,
  )
}

pub spec fn Rational.times(self, other: Rational) -> Rational {
  opaque
  Rational.of(@numerator * other.numerator, @denominator * other.denominator)
}

pub spec fn zero() -> Rational { Rational.whole(0) }
pub spec fn one() -> Rational { Rational.whole(1) }
pub spec fn minus_one() -> Rational { Rational.whole(-1) }
pub spec fn Rational.minus(self, other: Rational) -> Rational { @plus(minus_one().times(other)) }

// From fractions to numbers.

proof fn denominator_is_least(a: Rational, numerator: Int, denominator: Int) {
  require a.is_ratio(numerator, denominator)
  claim a.denominator <= denominator

  // Any other denominator is a multiple of the one in lowest terms.
  prove every witness: Witness {
    if is_witness(witness, a.numerator, a.denominator) { a.denominator <= denominator }
  } by {
    prove denominator * (a.numerator * witness.x + a.denominator * witness.y) == denominator
    prove denominator == a.denominator * (numerator * witness.x + denominator * witness.y)
  }
}

pub proof fn respell(a: Rational, p: Int, q: Int, r: Int, s: Int) {
  require a.is_ratio(p, q), s > 0, p * s == r * q
  claim a.is_ratio(r, s)
}

pub proof fn spelling(a: Rational) { claim a.is_ratio(a.numerator, a.denominator) }

// Two numbers are equal exactly when cross-multiplying says so.
pub proof fn compare(a: Rational, p: Int, q: Int, b: Rational, r: Int, s: Int) {
  require a.is_ratio(p, q), b.is_ratio(r, s)
  claim (a == b) == (p * s == r * q)

  if p * s == r * q {
    // Each is a spelling of the other, and both are in lowest terms, so they're the same one.
    respell(a, p, q, r, s)
    respell(a, r, s, b.numerator, b.denominator)
    respell(b, r, s, p, q)
    respell(b, p, q, a.numerator, a.denominator)
    denominator_is_least(a, b.numerator, b.denominator)
    denominator_is_least(b, a.numerator, a.denominator)
  }
}

pub proof fn sum_of_ratios(a: Rational, p: Int, q: Int, b: Rational, r: Int, s: Int) {
  require a.is_ratio(p, q), b.is_ratio(r, s)
  claim a.plus(b).is_ratio(p * s + r * q, q * s)

  above = a.numerator * b.denominator + b.numerator * a.denominator
  below = a.denominator * b.denominator
  respell(a.plus(b), above, below, p * s + r * q, q * s)
}

pub proof fn product_of_ratios(a: Rational, p: Int, q: Int, b: Rational, r: Int, s: Int) {
  require a.is_ratio(p, q), b.is_ratio(r, s)
  claim a.times(b).is_ratio(p * r, q * s)

  above = a.numerator * b.numerator
  below = a.denominator * b.denominator
  respell(a.times(b), above, below, p * r, q * s)
}

pub proof fn whole_numbers(m: Int, n: Int) {
  claim Rational.whole(m).plus(Rational.whole(n)) == Rational.whole(m + n)
  claim Rational.whole(m).times(Rational.whole(n)) == Rational.whole(m * n)
  claim (Rational.whole(m) == Rational.whole(n)) == (m == n)

  (a, b) = (Rational.whole(m), Rational.whole(n))
  compare(a.plus(b), m + n, 1, Rational.whole(m + n), m + n, 1)
  compare(a.times(b), m * n, 1, Rational.whole(m * n), m * n, 1)
}

// The laws of arithmetic.

pub proof fn commute(a: Rational, b: Rational) {
  claim a.plus(b) == b.plus(a)

  claim a.times(b) == b.times(a)
}

pub proof fn identities(a: Rational) {
  claim a.plus(zero()) == a, zero().plus(a) == a
  claim a.times(one()) == a, one().times(a) == a
  claim a.times(zero()) == zero(), zero().times(a) == zero()

  (p, q) = (a.numerator, a.denominator)
  sum_of_ratios(a, p, q, zero(), 0, 1)
  compare(a.plus(zero()), p, q, a, p, q)
  product_of_ratios(a, p, q, one(), 1, 1)
  compare(a.times(one()), p, q, a, p, q)
  product_of_ratios(a, p, q, zero(), 0, 1)
  compare(a.times(zero()), 0, q, zero(), 0, 1)
}

pub proof fn regroup_sum(a: Rational, b: Rational, c: Rational) {
  claim a.plus(b).plus(c) == a.plus(b.plus(c))

  (p, q, r, s, t, u) =
    (a.numerator, a.denominator, b.numerator, b.denominator, c.numerator, c.denominator)
  sum_of_ratios(a.plus(b), p * s + r * q, q * s, c, t, u)
  sum_of_ratios(a, p, q, b.plus(c), r * u + t * s, s * u)
  (above, below) = ((p * s + r * q) * u + t * (q * s), q * s * u)
  compare(a.plus(b).plus(c), above, below, a.plus(b.plus(c)), above, below)
}

pub proof fn regroup_product(a: Rational, b: Rational, c: Rational) {
  claim a.times(b).times(c) == a.times(b.times(c))

  (p, q, r, s, t, u) =
    (a.numerator, a.denominator, b.numerator, b.denominator, c.numerator, c.denominator)
  product_of_ratios(a.times(b), p * r, q * s, c, t, u)
  product_of_ratios(a, p, q, b.times(c), r * t, s * u)
  compare(a.times(b).times(c), p * r * t, q * s * u, a.times(b.times(c)), p * r * t, q * s * u)
}

pub proof fn distribute(a: Rational, b: Rational, c: Rational) {
  claim a.times(b.plus(c)) == a.times(b).plus(a.times(c))

  (p, q, r, s, t, u) =
    (a.numerator, a.denominator, b.numerator, b.denominator, c.numerator, c.denominator)
  product_of_ratios(a, p, q, b.plus(c), r * u + t * s, s * u)
  sum_of_ratios(a.times(b), p * r, q * s, a.times(c), p * t, q * u)
  compare(
    a.times(b.plus(c)),
    p * (r * u + t * s),
    q * (s * u),
    a.times(b).plus(a.times(c)),
    p * r * (q * u) + p * t * (q * s),
    q * s * (q * u),
  )
}

pub proof fn difference_is_zero(a: Rational, b: Rational) {
  claim (a.minus(b) == zero()) == (a == b)

  (p, q, r, s) = (a.numerator, a.denominator, b.numerator, b.denominator)
  spelling(a)
  spelling(b)
  sum_of_ratios(a, p, q, minus_one().times(b), -r, s)
  compare(a.minus(b), p * s - r * q, q * s, zero(), 0, 1)
  compare(a, p, q, b, r, s)
}

pub proof fn cancel_term(a: Rational, b: Rational, c: Rational) {
  claim (a.plus(b) == a.plus(c)) == (b == c)

  opposite = minus_one().times(a)
  difference_is_zero(a, a)
  regroup_sum(opposite, a, b)
  regroup_sum(opposite, a, c)
  identities(b)
  identities(c)
}

pub proof fn adding_changes(a: Rational, b: Rational) {
  claim (a.plus(b) == a) == (b == zero())

  cancel_term(a, b, zero())
  identities(a)
}

pub proof fn product_is_zero(a: Rational, b: Rational) {
  claim (a.times(b) == zero()) == (a == zero() or b == zero())

  (p, q, r, s) = (a.numerator, a.denominator, b.numerator, b.denominator)
  compare(a.times(b), p * r, q * s, zero(), 0, 1)
}
