// Why the sides agree once a plan's numerals have been read. None of this is built into the
// program.
part of solver

spec fn keeps_corrections(after: [Reading], before: [Reading]) -> Bool {
  every key: Int {
    correction_of(before, key) is none
      or identical(correction_of(after, key), correction_of(before, key))
  }
}

// The weight of the unit that a numeral brings unless it's read otherwise.
spec fn unit_weight(readings: [Reading], key: Int, scale: Weights) -> Rational {
  if readings.get(key) is some(reading) { reading.numeral.unit.weight(scale) } else { zero() }
}

spec fn correction_weight(readings: [Reading], key: Int, scale: Weights) -> Rational {
  if correction_of(readings, key) is some(correction) {
    correction.unit.weight(scale)
  } else {
    zero()
  }
}

spec fn has_same_units(a: [Reading], b: [Reading]) -> Bool {
  a.size == b.size
    and every key in 0..a.size { identical(a[key].numeral.unit, b[key].numeral.unit) }
}

spec fn corrects_only(after: [Reading], before: [Reading], key: Int) -> Bool {
  has_same_units(after, before) and every other: Int {
    other == key or identical(correction_of(after, other), correction_of(before, other))
  }
}

// Says that some open numerals have been made final, and none has changed its unit.
spec fn is_closed_from(after: [Reading], before: [Reading]) -> Bool {
  keeps_corrections(after, before) and every world: World {
    if world.fits_readings(after) { world.fits_readings(before) }
  }
}

// Says that the sides agree, apart from their unknowns.
spec fn are_reconciled(units: Units, readings: [Reading], sides: Mismatch) -> Bool {
  every atom: Atom {
    every world: World {
      if world.is_for(units, atom) and world.fits_readings(readings) {
        sides.left.known_weight(world) == sides.right.known_weight(world)
      }
    }
  }
}

// A count takes back the unit that it brought.
spec fn World.counts(self, readings: [Reading], key: Int) -> Bool {
  @numerals.at(key) == minus_one().times(unit_weight(readings, key, @units))
}

spec fn World.counts_all(self, readings: [Reading], counts: [Factor]) -> Bool {
  every factor in counts { @counts(readings, factor.key) }
}

spec fn is_count(after: [Reading], before: [Reading], key: Int) -> Bool {
  correction_of(after, key) is some(correction)
    and correction.numerals.exponents.is_empty()
    and every scale: Weights {
      correction_weight(after, key, scale) == minus_one().times(unit_weight(before, key, scale))
    }
}

spec fn has_key(factors: [Factor], key: Int) -> Bool {
  any factor in factors { factor.key == key }
}

spec fn has_counted(after: [Reading], before: [Reading], counts: [Factor]) -> Bool {
  every key: Int {
    if has_key(counts, key) {
      is_count(after, before, key)
    } else {
      identical(correction_of(after, key), correction_of(before, key))
    }
  }
}

// Says that a plan's sides are what it started with, once its counts have been read.
spec fn Plan.is_sound(self, readings: [Reading]) -> Bool {
  are_all_open(readings, @counts)
    and are_all_open(readings, @conversions)
    and @leaves(readings, @start.left, @sides.left)
    and @leaves(readings, @start.right, @sides.right)
}

spec fn Plan.leaves(self, readings: [Reading], start: Quantity, side: Quantity) -> Bool {
  are_open(readings, side.numerals)
    and (every factor in @counts { not side.numerals.exponents.has(factor.key) })
    and every world: World {
      if world.counts_all(readings, @counts) {
        side.known_weight(world) == start.known_weight(world)
      }
    }
}

// A conversion can close any gap, and a plan that has none mustn't leave one.
spec fn Plan.is_complete(self, units: Units, readings: [Reading], start: Mismatch) -> Bool {
  identical(@start, start)
    and @is_sound(readings)
    and (not @conversions.is_empty() or units.agree(@sides.left.unit, @sides.right.unit))
}

proof fn Plan.is_done(self, units: Units, before: [Reading], after: [Reading]) {
  require @is_complete(units, before, @start), @conversions.is_empty()
  require has_counted(after, before, @counts)
  claim are_reconciled(units, after, @start)

  prove are_open(after, @sides.left.numerals), are_open(after, @sides.right.numerals)
  prove every world: World {
    if world.fits_readings(after) {
      @start.left.known_weight(world) == @sides.left.unit.weight(world.units)
        and @start.right.known_weight(world) == @sides.right.unit.weight(world.units)
    }
  } by {
    prove every factor in @counts { world.counts(before, factor.key) } by {
      world.weight_of_read(after, factor.key)
    }

    world.weight_when_open(after, @sides.left)
  }
}

proof fn World.weight_of_read(self, readings: [Reading], key: Int) {
  require @fits_readings(readings), Int.min_value() <= key <= Int.max_value()
  require correction_of(readings, key) is some(correction)
    and correction.numerals.exponents.is_empty()
  claim @numerals.at(key) == correction_weight(readings, key, @units)

  if correction_of(readings, key) is some(correction) { @weight_when_open(readings, correction) }
}

// (unit - power * own) + (numerals + -power * -own) == unit + numerals
proof fn drop_count(unit: Rational, numerals: Rational, own: Rational, power: Rational) {
  claim unit.minus(power.times(own))
      .plus(numerals.plus(minus_one().times(power).times(minus_one().times(own))))
    == unit.plus(numerals)

  opposite = minus_one().times(power)
  regroup_product(minus_one(), power, own)
  collect_terms(unit, own, numerals, minus_one().times(own), opposite)
  difference_is_zero(own, own)
  identities(opposite)
  identities(unit.plus(numerals))
}

proof fn add_and_take(a: Rational, b: Rational) {
  claim a.plus(b).minus(a) == b

  swap_terms(a, b, minus_one().times(a))
  difference_is_zero(a, a)
  identities(b)
}

// If (r - l) * x == left - right, then left + l * x == right + r * x.
proof fn balance(left: Rational, l: Rational, right: Rational, r: Rational, x: Rational) {
  require r.minus(l).times(x) == left.minus(right)
  claim left.plus(l.times(x)) == right.plus(r.times(x))

  take_and_add(left, right)
  weights.distribute_right(r.minus(l), l, x)
  regroup_sum(right, left.minus(right), l.times(x))
}

proof fn take_and_add(a: Rational, b: Rational) {
  claim a.minus(b).plus(b) == a

  regroup_sum(a, minus_one().times(b), b)
  difference_is_zero(b, b)
  identities(a)
}
