// A product of things raised to exact powers, such as kg * m^-1 * s^-2. Each thing is a number
// that the caller gives a meaning: a unit, an unknown or a factor of a size.
import ./fraction { Fraction }

pub type Powers { pub readonly exponents: Map<Int, Fraction> }
  // What has canceled out is gone, so `==` compares products.
  claim every _, exponent in @exponents { exponent.numerator.value() != 0 }

pub fn Powers.one() -> Powers { Powers { exponents: Map() } }

pub fn Powers.of(key: Int) -> Powers {
  var powers = Powers.one()
  powers.multiply_by(key, Fraction.whole(1))
  powers
}

pub fn Powers.is_one(self) -> Bool { @exponents.is_empty() }

// The exponent of `key` is this numerator over this denominator.
spec fn Powers.numerator(self, key: Int) -> Int {
  if @exponents.get(key) is some(exponent) { exponent.numerator.value() } else { 0 }
}

spec fn Powers.denominator(self, key: Int) -> Int {
  if @exponents.get(key) is some(exponent) { exponent.denominator.value() } else { 1 }
}

// Multiplies this product by `key` to the power `exponent`.
pub fn Powers.multiply_by(edit self, key: Int, exponent: Fraction) {
  // The exponents add exactly, and no other changes.
  claim @numerator(key) * ((old self).denominator(key) * exponent.denominator.value())
    == (
      (old self).numerator(key) * exponent.denominator.value()
        + exponent.numerator.value() * (old self).denominator(key)
    ) * @denominator(key)
  claim every other: Int {
    if other != key { @exponents.get(other) == (old @exponents).get(other) }
  }

  sum = if @exponents.get(key) is some(before) { before.plus(exponent) } else { exponent }
  if sum.is_zero() { _ = @exponents.swap_remove(key) } else { @exponents[key] = sum }
}

// Multiplies this product by `other` to the power `exponent`.
pub fn Powers.multiply(edit self, other: Powers, exponent: Fraction) {
  for key, inner in other.exponents { @multiply_by(key, inner.times(exponent)) }
}

pub fn Powers.times(take self, other: Powers) -> Powers {
  for key, exponent in other.exponents { @multiply_by(key, exponent) }
  self
}

pub fn Powers.over(self, other: Powers) -> Powers {
  var quotient = self
  for key, exponent in other.exponents { quotient.multiply_by(key, exponent.negated()) }
  quotient
}

pub fn Powers.raised(self, exponent: Fraction) -> Powers {
  var power = Powers.one()
  power.multiply(self, exponent)
  power
}

pub fn Powers.inverse(self) -> Powers { Powers.one().over(self) }

// Writes the product as in kg/(m*s^2) or bar^(1/2).
pub fn Powers.written(self, name: fn(Int) -> Text) -> Text {
  var above = List<Text>(), below = List<Text>()
  for entry in @exponents.entry_list().sorted_by(entry => entry.key) {
    factor = "{name(entry.key)}{exponent_text(entry.value.abs())}"
    if entry.value.is_negative() { below.push(factor) } else { above.push(factor) }
  }

  numerator = if above.is_empty() { "1" } else { above.join("*") }
  match below.size {
    0 => numerator
    1 => "{numerator}/{below[0]}"
    else => "{numerator}/({below.join("*")})"
  }
}

fn exponent_text(exponent: Fraction) -> Text {
  if exponent.to_int() == 1 { return "" }
  if exponent.is_whole() { "^{exponent.exact_text()}" } else { "^({exponent.exact_text()})" }
}
