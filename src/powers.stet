// A product of things raised to exact powers, such as kg * m^-1 * s^-2. Each thing is a number
// that the caller gives a meaning: a unit, an unknown or a factor of a size.
import ./fraction { Fraction }
import ./math/rational { Rational, commute, identities, minus_one, one, zero }
import ./math/weights { Weights, exponent_of, is_product }

pub type Powers { pub readonly exponents: Map<Int, Fraction> }
  // What has canceled out is gone, so `==` compares products.
  claim every _, exponent in @exponents { exponent.numerator.value() != 0 }

pub spec fn Powers.entries(self) -> SpecMap<Int, Fraction> { SpecMap.of(@exponents) }
pub spec fn Powers.exponent(self, key: Int) -> Rational { exponent_of(@entries(), key) }
pub spec fn Powers.weight(self, scale: Weights) -> Rational { scale.of(@entries()) }

pub proof fn Powers.weighs_nothing(self, scale: Weights) {
  require @exponents.is_empty()
  claim @weight(scale) == zero()

  scale.of_weightless(@entries())
}

pub proof fn Powers.has_key(self, key: Int) {
  claim @exponents.has(key) == (@exponent(key) != zero())
}

pub fn Powers.one() -> Powers {
  claim result.exponents.is_empty()
  claim every scale: Weights { result.weight(scale) == zero() } by { result.weighs_nothing(scale) }

  Powers { exponents: Map() }
}

pub fn Powers.of(key: Int) -> Powers {
  claim result.exponent(key) == one()
  claim every other: Int { other == key or not result.exponents.has(other) }
  claim every scale: Weights { result.weight(scale) == scale.at(key) } by {
    identities(scale.at(key))
  }

  var powers = Powers.one()
  powers.multiply_by(key, Fraction.whole(1))
  powers
}

pub fn Powers.is_one(self) -> Bool { @exponents.is_empty() }

// Multiplies this product by `key` to the power `exponent`.
pub fn Powers.multiply_by(edit self, key: Int, exponent: Fraction) {
  // The exponents add exactly, and no other changes.
  claim @exponent(key) == (old self).exponent(key).plus(exponent.value()) by {
    identities(exponent.value())
  }

  claim every other: Int {
    if other != key { @exponents.get(other) == (old @exponents).get(other) }
  }

  claim every scale: Weights {
    @weight(scale) == (old self).weight(scale).plus(exponent.value().times(scale.at(key)))
  } by {
    scale.of_step(@entries(), (old self).entries(), key, exponent.value())
  }

  sum = if @exponents.get(key) is some(before) { before.plus(exponent) } else { exponent }
  if sum.is_zero() { _ = @exponents.swap_remove(key) } else { @exponents[key] = sum }
}

// Says that this is `start` times `other` to the power `power`, but for the keys in `rest`.
spec fn Powers.is_partway(
  self,
  start: Powers,
  other: Powers,
  power: Rational,
  rest: SpecMap<Int, Fraction>,
) -> Bool {
  every key: Int {
    if other.exponents.has(key) and not rest.has(key) {
      @exponent(key) == start.exponent(key).plus(power.times(other.exponent(key)))
    } else {
      @exponents.get(key) == start.exponents.get(key)
    }
  }
}

// Says that each of this product's keys is in one of those.
pub spec fn Powers.has_keys_from(self, a: Powers, b: Powers) -> Bool {
  every key: Int {
    not @exponents.has(key) or a.exponents.has(key) or b.exponents.has(key)
  }
}

proof fn Powers.finished(self, start: Powers, other: Powers, power: Rational) {
  require @is_partway(start, other, power, SpecMap<Int, Fraction>())
  claim is_product(@entries(), start.entries(), other.entries(), power)
  claim every scale: Weights {
    @weight(scale) == start.weight(scale).plus(power.times(other.weight(scale)))
  } by {
    scale.of_product(@entries(), start.entries(), other.entries(), power)
  }

  identities(power)
  prove every key: Int { start.exponent(key).plus(zero()) == start.exponent(key) } by {
    identities(start.exponent(key))
  }
}

// Multiplies this product by `other` to the power `exponent`.
pub fn Powers.multiply(edit self, other: Powers, exponent: Fraction) {
  claim is_product(@entries(), (old self).entries(), other.entries(), exponent.value())
  claim @has_keys_from(old self, other)
  claim every scale: Weights {
    @weight(scale) == (old self).weight(scale).plus(exponent.value().times(other.weight(scale)))
  }

  for key, inner in other.exponents {
    invariant @is_partway(old self, other, exponent.value(), _rest)

    proof commute(exponent.value(), inner.value())
    @multiply_by(key, inner.times(exponent))
  }

  proof @finished(old self, other, exponent.value())
}

pub fn Powers.times(take self, other: Powers) -> Powers {
  claim result.has_keys_from(self, other)
  claim every scale: Weights {
    result.weight(scale) == @weight(scale).plus(other.weight(scale))
  } by {
    identities(other.weight(scale))
  }

  for key, exponent in other.exponents {
    invariant @is_partway(old self, other, one(), _rest)

    proof identities(exponent.value())
    @multiply_by(key, exponent)
  }

  proof @finished(old self, other, one())
  self
}

pub fn Powers.over(self, other: Powers) -> Powers {
  claim is_product(result.entries(), @entries(), other.entries(), minus_one())
  claim result.has_keys_from(self, other)
  claim every scale: Weights {
    result.weight(scale) == @weight(scale).minus(other.weight(scale))
  }

  var quotient = copy self
  for key, exponent in other.exponents {
    invariant quotient.is_partway(self, other, minus_one(), _rest)

    quotient.multiply_by(key, exponent.negated())
  }

  proof quotient.finished(self, other, minus_one())
  quotient
}

pub fn Powers.raised(self, exponent: Fraction) -> Powers {
  claim every key: Int { not result.exponents.has(key) or @exponents.has(key) }
  claim every scale: Weights {
    result.weight(scale) == exponent.value().times(@weight(scale))
  } by {
    identities(exponent.value().times(@weight(scale)))
  }

  var power = Powers.one()
  power.multiply(self, exponent)
  power
}

pub fn Powers.inverse(self) -> Powers { Powers.one().over(self) }

// Writes the product as in kg/(m*s^2) or bar^(1/2).
pub fn Powers.written(self, name: fn(Int) -> Text) -> Text {
  var above = List<Text>(), below = List<Text>()
  for entry in @exponents.entry_list().sorted_by(entry => entry.key) {
    factor = "{name(entry.key)}{exponent_text(entry.value.abs())}"
    if entry.value.is_negative() { below.push(factor) } else { above.push(factor) }
  }

  numerator = if above.is_empty() { "1" } else { above.join("*") }
  match below.size {
    0 => numerator
    1 => "{numerator}/{below[0]}"
    else => "{numerator}/({below.join("*")})"
  }
}

fn exponent_text(exponent: Fraction) -> Text {
  if exponent.to_int() == 1 { return "" }
  if exponent.is_whole() { "^{exponent.exact_text()}" } else { "^({exponent.exact_text()})" }
}
