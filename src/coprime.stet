// Writes ratios as products of powers, so that bar^(1/2) has an exact size just as bar does.
//
// The factors needn't be prime, which would be slow to find. If no two of them share a divisor,
// each ratio can still be written in only one way.
import big { Nat }
import ./fraction { Fraction }
import ./math/divisors { divides, divides_combination }
import ./math/primes { Prime, share_no_prime }
import ./math/rational { Rational, identities, product_is_zero, whole_numbers, zero }
import ./math/weights { Weights }
import ./powers { Powers }

pub type Basis { factors: List<Nat> }
  claim are_coprime(@factors)

spec fn are_coprime(factors: [Nat]) -> Bool {
  (every factor in factors { factor.value() > 1 }) and every i in 0..factors.size {
    every j in 0..factors.size {
      i == j or share_no_prime(factors[i].value(), factors[j].value())
    }
  }
}

// Weighs a product of the factors by how many times a prime is in it.
pub spec fn Basis.scale(self, prime: Prime) -> Weights {
  Weights { values: @factors.map(factor => Rational.whole(prime.count_in(factor.value()))) }
}

pub spec fn Basis.covers(self, powers: Powers) -> Bool {
  every key: Int { not powers.exponents.has(key) or 0 <= key < @factors.size }
}

// Returns a prime that's in this product of the factors. So only the empty product is 1.
pub spec fn Basis.prime_in(self, powers: Powers) -> Prime {
  opaque

  require @covers(powers), not powers.exponents.is_empty()
  claim powers.weight(@scale(result)) != zero()

  key = powers.exponents.entry_list()[0].key
  prove powers.exponents.has(key)
  prime = Prime.in_number(@factors[key].value())
  proof {
    @scale(prime).of_only(powers.entries(), key)
    powers.has_key(key)
    whole_numbers(prime.count_in(@factors[key].value()), 0)
    product_is_zero(powers.exponent(key), @scale(prime).at(key))
  }

  prime
}

// Returns factors from which each of these ratios can be made.
pub fn Basis.of(ratios: [Fraction]) -> Basis {
  var factors = List<Nat>(), pending = List<Nat>()
  for ratio in ratios {
    pending.extend([ratio.numerator.magnitude, ratio.denominator.magnitude])
  }

  while pending.pop() is some(number) {
    if number.bit_length() <= 1 { continue }
    (at, common) = first_shared(factors, number) else {
      factors.push(number)
      continue
    }

    factor = factors.swap_remove(at)
    pending.extend([divide_out(factor, common).rest, divide_out(number, common).rest, common])
  }

  Basis { factors }
}

// Returns the position of the first factor that shares a divisor with `number`, and that divisor.
fn first_shared(factors: [Nat], number: Nat) -> (Size, Nat)? {
  claim if result is none {
    every factor in factors { share_no_prime(factor.value(), number.value()) }
  }

  for at, factor in factors {
    common = common_divisor(factor, number)
    if common.to_u64() != 1 { return (at, common) }
  }

  none
}

// Nat.gcd isn't proved, and if it missed a divisor, two units of one size could be told apart.
fn common_divisor(a: Nat, b: Nat) -> Nat {
  claim if result.value() == 1 { share_no_prime(a.value(), b.value()) }

  var larger = a, smaller = b
  while larger.div_rem(smaller) is some(division) {
    invariant every prime: Prime {
      if divides(prime.value, a.value()) and divides(prime.value, b.value()) {
        divides(prime.value, larger.value()) and divides(prime.value, smaller.value())
      }
    }

    (larger, smaller) = (smaller, division.remainder)
  }

  larger
}

data Divided { times: Int, rest: Nat }

spec fn Divided.is_from(self, number: Nat, factor: Nat) -> Bool {
  @rest.value() > 0 and every prime: Prime {
    prime.count_in(number.value())
      == prime.count_in(@rest.value()) + @times * prime.count_in(factor.value())
  }
}

// Divides `number` by `factor` as often as it goes.
fn divide_out(number: Nat, factor: Nat) -> Divided {
  require not number.is_zero() and factor.bit_length() > 1
  claim result.is_from(number, factor)

  var times = 0, rest = number
  while rest.div_rem(factor) is some(division) and division.remainder.is_zero() {
    prove every prime: Prime {
      prime.count_in(rest.value())
        == prime.count_in(division.quotient.value()) + prime.count_in(factor.value())
    } by {
      prime.count_in_product(division.quotient.value(), factor.value())
    }

    times += 1
    rest = division.quotient
  }

  Divided { times, rest }
}

// Writes one of the positive ratios that this basis was made from.
pub fn Basis.powers_of(self, ratio: Fraction) -> Powers {
  claim @covers(result)
  claim every prime: Prime {
    result.weight(@scale(prime)) == Rational.whole(ratio.count_of(prime))
  } by {
    below = prime.count_in(ratio.denominator.value())
    whole_numbers(-1, below)
    whole_numbers(prime.count_in(ratio.numerator.magnitude.value()), -below)
  }

  @powers_of_whole(ratio.numerator.magnitude).over(@powers_of_whole(ratio.denominator.magnitude))
}

fn Basis.powers_of_whole(self, number: Nat) -> Powers {
  claim @covers(result)
  claim every prime: Prime {
    result.weight(@scale(prime)) == Rational.whole(prime.count_in(number.value()))
  }

  var powers = Powers.one(), rest = number
  for key, factor in @factors {
    invariant every prime: Prime {
      powers.weight(@scale(prime))
        == Rational.whole(prime.count_in(number.value()) - prime.count_in(rest.value()))
    }

    divided = divide_out(rest, factor)
    powers.multiply_by(key, Fraction.whole(divided.times))
    prove every prime: Prime {
      powers.weight(@scale(prime))
        == Rational.whole(prime.count_in(number.value()) - prime.count_in(divided.rest.value()))
    } by {
      each = prime.count_in(factor.value())
      whole_numbers(divided.times, each)
      whole_numbers(
        prime.count_in(number.value()) - prime.count_in(rest.value()),
        divided.times * each,
      )
    }

    rest = divided.rest
  }

  if rest.to_u64() != 1 { panic("the basis was made from this number") }
  powers
}

// Returns none if the ratio has a root in it, or is too long to write out.
pub fn Basis.ratio_of(self, powers: Powers) -> Fraction? {
  claim if result is some(found) { found.is_positive() }
  claim every prime: Prime {
    if result is some(found) {
      Rational.whole(found.count_of(prime)) == powers.weight(@scale(prime))
    }
  }

  var ratio = Fraction.whole(1)
  spec var left = powers.entries()
  prove every prime: Prime { @is_partway(ratio, left, powers, prime) } by {
    ratio.counts_as(1, 1, prime)
    identities(powers.weight(@scale(prime)))
  }

  for key, exponent in powers.exponents {
    invariant ratio.is_positive()
    invariant every at: Int { left.get(at) == _rest.get(at) }
    invariant every prime: Prime { @is_partway(ratio, left, powers, prime) }

    raised = try exact_power(@factors[key], exponent)
    next = ratio.times(raised)
    prove every prime: Prime { @is_partway(next, left.without(key), powers, prime) } by {
      prove @is_partway(ratio, left, powers, prime)
      whole_numbers(ratio.count_of(prime), raised.count_of(prime))
      @scale(prime).of_next(left, key, Rational.whole(ratio.count_of(prime)))
    }

    ratio = next
    spec left = left.without(key)
  }

  prove every prime: Prime {
    Rational.whole(ratio.count_of(prime)) == powers.weight(@scale(prime))
  } by {
    prove @is_partway(ratio, left, powers, prime)
    @scale(prime).of_none_left(left, Rational.whole(ratio.count_of(prime)))
  }

  ratio
}

spec fn Basis.is_partway(
  self,
  done: Fraction,
  left: SpecMap<Int, Fraction>,
  powers: Powers,
  prime: Prime,
) -> Bool {
  Rational.whole(done.count_of(prime)).plus(@scale(prime).of(left)) == powers.weight(@scale(prime))
}

// A factor needn't be prime, so a root of it may be whole, as that of 25 is.
fn exact_power(factor: Nat, exponent: Fraction) -> Fraction? {
  proved require factor.value() > 0
  claim if result is some(raised) { raised.is_positive() }
  claim every prime: Prime {
    if result is some(raised) {
      Rational.whole(raised.count_of(prime))
        == exponent.value().times(Rational.whole(prime.count_in(factor.value())))
    }
  }

  degree = try Size.of(try exponent.denominator.to_int())
  if degree > factor.bit_length() { return none }
  root = rough_root(factor, degree)
  if root.pow(degree) != factor { return none }
  (base, count) = (Fraction.of((copy root).to_integer()), Fraction.of(exponent.numerator))
  prove root.value() > 0, base.is_positive()
  prove every prime: Prime {
    count.value().times(Rational.whole(base.count_of(prime)))
      == exponent.value().times(Rational.whole(prime.count_in(factor.value())))
  } by {
    (times, each) = (exponent.numerator.value(), prime.count_in(root.value()))
    base.counts_as(root.value(), 1, prime)
    prime.count_in_power(root.value(), degree)
    count.has_value(Rational.whole(times), times, 1)
    whole_numbers(times, each)
    product = exponent.value().times(Rational.whole(degree * each))
    rational.product_of_ratios(
      exponent.value(),
      times,
      degree,
      Rational.whole(degree * each),
      degree * each,
      1,
    )
    rational.compare(
      product,
      times * (degree * each),
      degree,
      Rational.whole(times * each),
      times * each,
      1,
    )
  }

  base.power(count)
}

// Returns the root, rounded down, by Newton's method.
fn rough_root(number: Nat, degree: Size) -> Nat {
  if degree == 1 { return copy number }
  var root = Nat.from_u64(1).shl(number.bit_length().ceil_div(degree))
  loop {
    share = number.div_rem(root.pow(degree - 1)) else panic("a root isn't zero")
    total = root.mul(Nat.from_u64(u64(degree - 1))).add(share.quotient)
    next = total.div_rem(Nat.from_u64(u64(degree)))?.quotient else panic("a degree isn't zero")
    if next.compare(root) >= 0 { return root }
    root = next
  }
}

pub fn Basis.rough_logarithm(self, powers: Powers) -> F64 {
  var total = 0.0
  for key, exponent in powers.exponents {
    total += exponent.to_float() * Fraction.of((copy @factors[key]).to_integer()).rough_logarithm()
  }

  total
}

// Writes the ratio exactly, as a fraction if it can, and otherwise as in 2^(5/2)*5^(5/2).
pub fn Basis.exact_text(self, powers: Powers) -> Text {
  @ratio_of(powers)?.exact_text() else powers.written(key => @factors[key].decimal())
}
