// Writes ratios as products of powers, so that bar^(1/2) has an exact size just as bar does.
//
// The factors needn't be prime, which would be slow to find. If no two of them share a divisor,
// each ratio can still be written in only one way.
import big { Nat }
import ./fraction { Fraction }
import ./powers { Powers }

pub type Basis { factors: List<Nat> }

// Returns factors from which each of these ratios can be made.
pub fn Basis.of(ratios: [Fraction]) -> Basis {
  var factors = List<Nat>(), pending = List<Nat>()
  for ratio in ratios {
    pending.extend([ratio.numerator.magnitude, ratio.denominator.magnitude])
  }

  while pending.pop() is some(number) {
    if number.bit_length() <= 1 { continue }
    at = factors.find_where(factor => factor.gcd(number).bit_length() > 1) else {
      factors.push(number)
      continue
    }

    factor = factors.swap_remove(at)
    common = factor.gcd(number)
    pending.extend([divide_out(factor, common).rest, divide_out(number, common).rest, common])
  }

  Basis { factors }
}

data Divided { times: Int, rest: Nat }

// Divides `number` by `factor` as often as it goes.
fn divide_out(number: Nat, factor: Nat) -> Divided {
  require not number.is_zero() and factor.bit_length() > 1

  var times = 0, rest = number
  while rest.div_rem(factor) is some(division) and division.remainder.is_zero() {
    times += 1
    rest = division.quotient
  }

  Divided { times, rest }
}

// Writes one of the positive ratios that this basis was made from.
pub fn Basis.powers_of(self, ratio: Fraction) -> Powers {
  @powers_of_whole(ratio.numerator.magnitude).over(@powers_of_whole(ratio.denominator.magnitude))
}

fn Basis.powers_of_whole(self, number: Nat) -> Powers {
  var powers = Powers.one(), rest = number
  for key, factor in @factors {
    divided = divide_out(rest, factor)
    powers.multiply_by(key, Fraction.whole(divided.times))
    rest = divided.rest
  }

  if rest.to_u64() != 1 { panic("the basis was made from this number") }
  powers
}

// Returns none if the ratio has a root in it, or is too long to write out.
pub fn Basis.ratio_of(self, powers: Powers) -> Fraction? {
  var ratio = Fraction.whole(1)
  for key, exponent in powers.exponents {
    factor = Fraction.reduced(@factors[key].to_integer(), big.Integer.from_int(1))
    ratio = ratio.times(try factor.power(exponent))
  }

  ratio
}

// Writes the ratio exactly, as a fraction if it can, and otherwise as in 2^(5/2)*5^(5/2).
pub fn Basis.exact_text(self, powers: Powers) -> Text {
  @ratio_of(powers)?.exact_text() else powers.written(key => @factors[key].decimal())
}
