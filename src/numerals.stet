// Bare numbers in products. The 100 in `p_bar * 100` may be a margin or a conversion, and the 60 in
// `60 * joint_m` a conversion or a count, so each stays open until its product meets another unit.
// The first reading that makes them agree is final.
part of solver

// `unit` is what it brings to a product unless it's read otherwise, and `fact` is where it's
// written.
pub data Numeral {
  value: Fraction,
  unit: Unit,
  fact: Fact,
  depth: Size,
  may_be_count: Bool = false,
  use: Int? = none,  // a position in Solver.uses, once it's a factor
}

type Reading {
  numeral: Numeral,
  distance: F64,                 // how far it is from 1, which only serves to rank it
  correction: Quantity? = none,  // what takes its place in each product, once it has been read
  // in a function, what stands in for it when its product has this unit
  copies: List<(Unit, Int)> = [],
}

// An open numeral, by its position in Solver.readings, and its power in a product.
type Factor = MapEntry<Int, Fraction>

// The numerals to read otherwise, and the sides once the counts have lost their units.
type Plan {
  sides: Mismatch,
  counts: List<Factor> = [],
  conversions: List<Factor> = [],
  start: ProofOnly<Mismatch>,
}

// A long chain of products would otherwise take quadratic time, and a clash exponential time.
const max_open_numerals = 6
const max_reread_numerals = 4

// Returns what a bare number brings to a product.
pub fn Solver.open(edit self, take numeral: Numeral, reason: Reason = none) -> Quantity {
  var quantity = Quantity.of(numeral.unit, reason)
  if numeral.value.is_zero() or numeral.value.to_int() == 1 { return quantity }
  @readings.push(Reading { distance: numeral.value.rough_logarithm().abs(), numeral })
  prove has_same_corrections(@readings, old @readings)
  quantity.numerals = Powers.of(@readings.size - 1)
  quantity
}

pub fn Solver.note_factor(edit self, number: Quantity) {
  for key, _ in number.numerals.exponents { @factors.add(key) }
}

// Returns each value that a script uses as a factor, and that hasn't been reread there.
pub fn Solver.plain_factors(self) -> List<Fraction> {
  plain = @factors.filter(key => @readings[key].correction?.unit.is_one() else true)
  Set.of(plain.map(key => @readings[key].numeral.value)).keys()
}

// Replaces every unknown that has been solved, and every numeral that has been read.
pub fn Solver.settle(edit self, quantity: Quantity) -> Quantity {
  claim @is_tidied_from(old self), @identifies(result, quantity), @is_settled(result)
  claim every world: World {
    if quantity.unknowns.is_one() and world.fits_corrections(@readings) {
      result.weight(world) == quantity.weight(world)
    }
  }

  claim if quantity.unknowns.is_one() and are_open(@readings, quantity.numerals) {
    identical(result, quantity)
  }

  @corrected(@resolve(quantity))
}

fn Solver.corrected(edit self, take quantity: Quantity) -> Quantity {
  claim @has_records_of(old self)
  claim identical(result.unknowns, quantity.unknowns), are_open(@readings, result.numerals)
  claim if are_open(@readings, quantity.numerals) { identical(result, quantity) }
  claim every world: World {
    if world.fits_corrections(@readings) {
      result.known_weight(world) == quantity.known_weight(world)
    }
  }

  while @first_read(quantity) is some(key) {
    spec before = quantity
    exponent = quantity.numerals.exponents.get(key) else panic("it's one of the keys")
    correction = @readings[key].correction else panic("it has been read")
    quantity.numerals.multiply_by(key, exponent.negated())
    quantity.numerals.multiply(correction.numerals, exponent)
    quantity.unit.multiply(correction.unit, exponent)
    prove every world: World {
      if world.fits_corrections(old @readings) {
        quantity.known_weight(world) == before.known_weight(world)
      }
    } by {
      swap_for_parts(
        before.unit.weight(world.units),
        before.numerals.weight(world.numerals),
        correction.unit.weight(world.units),
        correction.numerals.weight(world.numerals),
        exponent.value(),
      )
    }

    quantity.reason = @evidence.both(quantity.reason, correction.reason)
  }

  quantity
}

fn Solver.first_read(self, quantity: Quantity) -> Int? {
  claim (result is none) == are_open(@readings, quantity.numerals)

  quantity.numerals.exponents.keys().first_where(key => @readings[key].correction is not none)
}

// Keeps the numerals that are furthest from 1, since those nearest are the likeliest margins.
fn Solver.trimmed(edit self, take quantity: Quantity) -> Quantity {
  claim @has_records_of(old self), identical(result.unknowns, quantity.unknowns)
  claim every world: World {
    if world.fits_readings(@readings) { result.known_weight(world) == quantity.known_weight(world) }
  }

  if quantity.numerals.exponents.size <= max_open_numerals { return quantity }
  var kept = @corrected(quantity)
  spec whole = kept
  while kept.numerals.exponents.size > max_open_numerals {
    nearest = kept.numerals.exponents.entry_list().min_by(factor => @readings[factor.key].distance)
      else panic("there are too many")
    kept.numerals.multiply_by(nearest.key, nearest.value.negated())
  }

  prove every world: World {
    if world.fits_readings(@readings) { kept.known_weight(world) == whole.known_weight(world) }
  } by {
    world.weight_when_open(@readings, kept)
  }

  kept
}

// Is `equate`, but first reads the sides' numerals so that they agree, if they can.
pub fn Solver.reconcile(
  edit self,
  known: UnitTable,
  left: Quantity,
  right: Quantity,
  fact: Fact,
) -> Mismatch? {
  // A clash is real, and leaves every numeral as it was. So one is only read if that does some
  // good.
  claim if result is some(sides) {
    (old self).must_differ(known.units, left, right)
      and @identifies(sides.left, left)
      and @identifies(sides.right, right)
      and has_same_corrections(@readings, old @readings)
  }

  // Unless it reads a numeral, it does just what `equate` does.
  claim if result is none and has_same_corrections(@readings, old @readings) {
    @has_learned(old self, known.units, left, right)
  }

  // It only takes a clash away if the sides then agree. Where they have unknowns, that's claimed of
  // their settled forms below, as settling may trim some numerals.
  claim if result is none and left.unknowns.is_one() and right.unknowns.is_one() {
    @must_agree(known.units, left, right)
  }

  // A reading is final.
  claim keeps_corrections(@readings, old @readings)

  sides = Mismatch { left: @settle(left), right: @settle(right) }
  prove @is_tidied_from(old self), @identifies(sides.left, left), @identifies(sides.right, right)
  spec settled = self
  clash = @reconcile_settled(known, sides, fact)

  prove if clash is not none {
    every atom: Atom {
      if settled.must_differ_in(known.units, sides.left, sides.right, atom) {
        (old self).must_differ_in(known.units, left, right, atom)
      }
    }
  }

  if clash is none { @note_agreement(sides) }
  clash
}

// Says whether some reading of their numerals makes the two agree, without making it.
pub fn Solver.could_agree(edit self, known: UnitTable, left: Quantity, right: Quantity) -> Bool {
  claim @is_tidied_from(old self)

  @plan_for(known, left, right) is not none
}

fn Solver.plan_for(edit self, known: UnitTable, left: Quantity, right: Quantity) -> Plan? {
  claim @is_tidied_from(old self)

  sides = Mismatch { left: @settle(left), right: @settle(right) }
  if sides.left.unknowns != sides.right.unknowns { return none }
  @shortest_plan(known, sides, factors_of(sides.right.numerals.over(sides.left.numerals)))
}

fn Solver.reconcile_settled(edit self, known: UnitTable, sides: Mismatch, fact: Fact) -> Mismatch? {
  proved require @is_settled(sides.left), @is_settled(sides.right)
  claim if result is none { @must_agree(known.units, sides.left, sides.right) }
  claim if result is some(found) {
    (old self).must_differ(known.units, sides.left, sides.right)
      and @identifies(found.left, sides.left)
      and @identifies(found.right, sides.right)
      and has_same_corrections(@readings, old @readings)
      and @allows_same_as(old self)
  }

  claim if result is none and has_same_corrections(@readings, old @readings) {
    @has_learned(old self, known.units, sides.left, sides.right)
  }

  claim keeps_corrections(@readings, old @readings)

  if sides.left.unknowns != sides.right.unknowns {
    @rule_out_counts(known, sides.left, sides.right)
    @rule_out_counts(known, sides.right, sides.left)
  } else if sides.left.numerals != sides.right.numerals {
    @read_numerals(known, sides, fact)
  }

  spec before = self
  proof {
    if @must_agree(known.units, sides.left, sides.right) {
      @cannot_differ(known.units, sides.left, sides.right)
    }
  }

  prove if has_same_corrections(@readings, old @readings) { @allows_same_as(old self) }

  @equate(known.units, sides.left, sides.right, fact)
}

// Reads the fewest numerals that make the sides agree, or none if no reading does.
fn Solver.read_numerals(edit self, known: UnitTable, sides: Mismatch, fact: Fact) {
  proved require @is_settled(sides.left), @is_settled(sides.right)
  proved require sides.left.unknowns == sides.right.unknowns
  claim identical(@unknowns, old @unknowns), keeps_corrections(@readings, old @readings)
  claim identical(@readings, old @readings) or @must_agree(known.units, sides.left, sides.right)

  open = factors_of(sides.right.numerals.over(sides.left.numerals))
  plan = @shortest_plan(known, sides, open) else return
  reason = @reason_for(plan, sides, fact)
  @reread(known, sides, plan, reason)
  @close(known, @still_open(open), reason)
  prove every world: World {
    sides.left.unknowns.weight(world.unknowns) == sides.right.unknowns.weight(world.unknowns)
  } by {
    world.unknowns.of_equal(sides.left.unknowns.entries(), sides.right.unknowns.entries())
  }
}

// A line such as `p *= 100` isn't among a side's reasons, but each reading relies on the others.
fn Solver.reason_for(edit self, plan: Plan, sides: Mismatch, fact: Fact) -> Reason {
  claim @has_records_of(old self)

  var reason = @evidence.note(fact, @evidence.both(sides.left.reason, sides.right.reason))
  for factor in plan.conversions {
    written = copy @readings[factor.key].numeral.fact
    if plan.counts.size + plan.conversions.size > 1 and written.remark is none {
      reason = @evidence.note(written, reason)
    }
  }

  reason
}

fn Solver.still_open(self, factors: [Factor]) -> List<Factor> {
  claim if are_distinct(factors) { are_distinct(result) }
  claim are_all_open(@readings, result)

  factors.filter(factor => @readings[factor.key].correction is none)
}

fn Solver.shortest_plan(self, known: UnitTable, sides: Mismatch, open: [Factor]) -> Plan? {
  proved require @is_settled(sides.left), @is_settled(sides.right), are_all_open(@readings, open)
  claim if result is some(plan) { plan.is_complete(known.units, @readings, sides) }

  for count in 0..=min(open.size, max_reread_numerals) {
    empty = Plan { sides: copy sides, start: proof_only(sides) }
    if @search(known, empty, open, count) is some(plan) { return plan }
  }

  none
}

fn factors_of(numerals: Powers) -> List<Factor> {
  claim are_distinct(result)
  claim every factor in result { numerals.exponents.get(factor.key) == factor.value }

  numerals.exponents.entry_list().sorted_by(factor => factor.key)
}

// Returns the plan with `count` more of the open numerals, if rereading those removes the clash.
fn Solver.search(self, known: UnitTable, take plan: Plan, open: [Factor], count: Int) -> Plan? {
  proved require plan.is_sound(@readings), are_all_open(@readings, open)
  claim if result is some(found) { found.is_complete(known.units, @readings, plan.start) }

  if count == 0 {
    is_possible = @explains(known, plan.sides, plan.conversions) and plan.counts.all(factor => {
      conversion = @readings[factor.key].numeral.unit
      not known.is_written_with(plan.sides.left.unit, conversion)
        and not known.is_written_with(plan.sides.right.unit, conversion)
    })

    return if is_possible { plan } else { none }
  }

  for at, factor in open {
    for next in @extended(plan, factor) {
      if @search(known, next, open[at + 1..], count - 1) is some(found) { return found }
    }
  }

  none
}

// Returns a plan for each other way of reading this numeral.
fn Solver.extended(self, plan: Plan, factor: Factor) -> List<Plan> {
  proved require plan.is_sound(@readings), correction_of(@readings, factor.key) is none
  claim every next in result {
    next.is_sound(@readings) and identical(next.start, plan.start)
  }

  converted = Plan { ..plan, conversions: plan.conversions + [factor] }
  if not @readings[factor.key].numeral.may_be_count { return [converted] }
  sides = Mismatch {
    left: @counted(plan.sides.left, factor.key),
    right: @counted(plan.sides.right, factor.key),
  }

  counted = Plan { ..plan, sides, counts: plan.counts + [factor] }
  prove every world: World {
    if world.counts_all(@readings, counted.counts) {
      world.counts(@readings, factor.key) and world.counts_all(@readings, plan.counts)
    }
  }

  [counted, converted]
}

// Returns the product without this numeral, or the unit that it brought.
fn Solver.counted(self, product: Quantity, key: Int) -> Quantity {
  claim every other: Int {
    not result.numerals.exponents.has(other)
      or (other != key and product.numerals.exponents.has(other))
  }

  claim every world: World {
    if world.counts(@readings, key) { result.known_weight(world) == product.known_weight(world) }
  }

  exponent = product.numerals.exponents.get(key) else return product
  var plain = Quantity {
    ..copy product,
    unit: product.unit.over(@readings[key].numeral.unit.raised(exponent)),
  }

  plain.numerals.multiply_by(key, exponent.negated())
  prove not plain.numerals.exponents.has(key) by {
    plain.numerals.has_key(key)
    difference_is_zero(exponent.value(), exponent.value())
  }

  prove every world: World {
    if world.counts(@readings, key) { plain.known_weight(world) == product.known_weight(world) }
  } by {
    drop_count(
      product.unit.weight(world.units),
      product.numerals.weight(world.numerals),
      @readings[key].numeral.unit.weight(world.units),
      exponent.value(),
    )
  }

  plain
}

// In `daily_m3d = 24 * q_m3d * margin` an unknown makes the sides agree, and 24 still isn't a
// count.
fn Solver.rule_out_counts(edit self, known: UnitTable, product: Quantity, other: Quantity) {
  claim identical(@unknowns, old @unknowns), has_same_corrections(@readings, old @readings)

  is_open = other.numerals.exponents.any((key, _) => @readings[key].numeral.may_be_count)
  if is_open or not other.unknowns.is_one() { return }
  for key, _ in product.numerals.exponents {
    edit numeral = @readings[key].numeral
    if numeral.may_be_count and known.is_written_with(other.unit, numeral.unit) {
      numeral.may_be_count = false
    }
  }
}

// Says whether these numerals together are just the ratio between the sides.
fn Solver.explains(self, known: UnitTable, sides: Mismatch, chosen: [Factor]) -> Bool {
  claim if result and chosen.is_empty() { known.units.agree(sides.left.unit, sides.right.unit) }

  // Going by the least power keeps the others whole, whatever their order.
  least = chosen.reversed().min_by(factor => factor.value.abs().to_float())?.value
    else return known.units.are_same(sides.left.unit, sides.right.unit)
  needed = root(@gap(sides, chosen), least)
  exact = known.units.ratio(Powers.one(), needed) else return @inverts(known, sides, chosen)
  var value = Fraction.whole(1)
  for factor in chosen {
    exponent = factor.value.over(least) else panic("an exponent in a product isn't zero")
    value = value.times(@readings[factor.key].numeral.value.power(exponent) else return false)
  }

  labels.stands_for(value, exact)
}

// Is `explains`, for sides of different kinds. One numeral then has to be a constant's inverse.
fn Solver.inverts(self, known: UnitTable, sides: Mismatch, chosen: [Factor]) -> Bool {
  for at, factor in chosen {
    numeral = @readings[factor.key].numeral
    unit = labels.inverse_constant(known, numeral.value) else continue
    var rest = copy sides
    rest.right.unit.multiply(unit.over(numeral.unit), factor.value)
    if @explains(known, rest, chosen[..at] + chosen[at + 1..]) { return true }
  }

  false
}

// Returns the unit that these numerals have to bring, to turn the right side into the left.
fn Solver.gap(self, sides: Mismatch, chosen: [Factor]) -> Unit {
  var gap = sides.left.unit.over(sides.right.unit)
  for factor in chosen {
    gap.multiply(@readings[factor.key].numeral.unit, factor.value)
  }

  gap
}

fn root(unit: Unit, exponent: Fraction) -> Unit {
  claim every key: Int { not result.exponents.has(key) or unit.exponents.has(key) }
  claim every scale: Weights {
    exponent.value().times(result.weight(scale)) == unit.weight(scale)
  }

  inverse = exponent.inverse() else panic("an exponent in a product isn't zero")
  prove every scale: Weights {
    exponent.value().times(inverse.value().times(unit.weight(scale))) == unit.weight(scale)
  } by {
    regroup_product(exponent.value(), inverse.value(), unit.weight(scale))
    commute(exponent.value(), inverse.value())
    identities(unit.weight(scale))
  }

  unit.raised(inverse)
}

// Each conversion leads to a unit that the table spells if it can, and the last closes the gap.
fn Solver.reread(edit self, known: UnitTable, sides: Mismatch, plan: Plan, reason: Reason) {
  proved require plan.is_complete(known.units, @readings, sides)
  claim identical(@unknowns, old @unknowns), keeps_corrections(@readings, old @readings)
  claim are_reconciled(known.units, @readings, sides)

  @read_counts(plan.counts, reason)
  last = plan.conversions.last() else {
    proof plan.is_done(known.units, old @readings, @readings)
    return
  }

  for factor in plan.conversions[..plan.conversions.size - 1] {
    now = Mismatch { left: @corrected(sides.left), right: @corrected(sides.right) }
    side = if now.left.numerals.exponents.has(factor.key) { now.left } else { now.right }
    unit = @spelled_conversion(known, side, factor.key) else Powers.one()
    @read_as(factor.key, unit, "the conversion {known.units.written(unit)}", reason)
  }

  @close_gap(known, sides, last.key, reason)
}

fn Solver.read_counts(edit self, counts: [Factor], reason: Reason) {
  claim identical(@unknowns, old @unknowns), has_counted(@readings, old @readings, counts)

  for at, factor in counts {
    invariant has_counted(@readings, old @readings, counts[..at])

    @read_as(factor.key, Powers.one(), "a count", reason)
    prove is_count(@readings, old @readings, factor.key) by {
      prove every scale: Weights {
        zero().minus(unit_weight(old @readings, factor.key, scale))
          == minus_one().times(unit_weight(old @readings, factor.key, scale))
      } by {
        identities(minus_one().times(unit_weight(old @readings, factor.key, scale)))
      }
    }
  }
}

// Reads this numeral as whatever conversion makes the sides agree.
fn Solver.close_gap(edit self, known: UnitTable, sides: Mismatch, key: Int, reason: Reason) {
  claim identical(@unknowns, old @unknowns), keeps_corrections(@readings, old @readings)
  claim are_reconciled(known.units, @readings, sides)

  now = Mismatch { left: @corrected(sides.left), right: @corrected(sides.right) }
  numerals = now.right.numerals.over(now.left.numerals)
  exponent = numerals.exponents.get(key) else panic("a plan reads each numeral once")
  missing = root(now.left.unit.over(now.right.unit), exponent)
  unit = @readings[key].numeral.unit.times(missing)
  @read_as(key, unit, "the conversion {known.units.written(unit)}", reason)
  prove correction_of(old @readings, key) is none
  prove every world: World {
    if world.fits_readings(@readings) {
      sides.left.known_weight(world) == sides.right.known_weight(world)
    }
  } by {
    own = unit_weight(old @readings, key, world.units)
    world.weight_of_read(@readings, key)
    add_and_take(own, missing.weight(world.units))
    world.numerals.of_only(now.left.numerals.entries(), key)
    world.numerals.of_only(now.right.numerals.entries(), key)
    prove exponent.value()
      == now.right.numerals.exponent(key).minus(now.left.numerals.exponent(key))
    balance(
      now.left.unit.weight(world.units),
      now.left.numerals.exponent(key),
      now.right.unit.weight(world.units),
      now.right.numerals.exponent(key),
      missing.weight(world.units),
    )
  }
}

fn Solver.read_as(edit self, key: Int, unit: Unit, words: Str, reason: Reason) {
  claim identical(@unknowns, old @unknowns), corrects_only(@readings, old @readings, key)
  claim correction_of(@readings, key) is some(correction)
    and correction.numerals.exponents.is_empty()
  claim every scale: Weights {
    correction_weight(@readings, key, scale)
      == unit.weight(scale).minus(unit_weight(old @readings, key, scale))
  }

  numeral = copy @readings[key].numeral
  number = numeral.value.rounded_text() else numeral.value.exact_text()
  var noted = @evidence.note(Fact { ..numeral.fact, remark: "{number} is read as {words}" }, reason)
  if numeral.fact.remark is not none { noted = @evidence.without(numeral.fact, noted) }
  @correct(key, Quantity.of(unit.over(numeral.unit), noted))
}

fn Solver.correct(edit self, key: Int, take correction: Quantity) {
  proved require are_open(@readings, correction.numerals),
    not correction.numerals.exponents.has(key)
  claim identical(@unknowns, old @unknowns),
    identical(correction_of(@readings, key), some(correction))
  claim corrects_only(@readings, old @readings, key)

  @reading_order = proof_only(@reading_order + [key])
  @readings[key].correction = correction
}

// Returns the conversion that one of a product's numerals is, if it turns the product into a unit
// that the table spells.
fn Solver.spelled_conversion(self, known: UnitTable, product: Quantity, key: Int) -> Unit? {
  (numeral, exponent) = (@readings[key].numeral, try product.numerals.exponents.get(key))
  plain = product.unit.over(numeral.unit.raised(exponent))
  known.spellings().map(spelling => root(spelling.over(plain), exponent)).first_where(unit => {
    known.units.ratio(Powers.one(), unit) is some(exact) and labels.stands_for(numeral.value, exact)
  })
}

// Makes these numerals' present reading final. Two that cancel stay open as one, so that
// `a_bar * 100 + b_bar * 100` may still turn out to be kPa.
fn Solver.close(edit self, known: UnitTable, factors: [Factor], reason: Reason) {
  proved require are_distinct(factors), are_all_open(@readings, factors)
  claim identical(@unknowns, old @unknowns), is_closed_from(@readings, old @readings)

  var single = List<Factor>()
  for done, factor in factors {
    invariant are_distinct(single), are_all_open(@readings, single)
    invariant every later in done..factors.size {
      correction_of(@readings, factors[later].key) is none
        and every other in single { other.key != factors[later].key }
    }

    at = single.find_where(other => @cancel(known, other, factor)) else {
      single.push(factor)
      continue
    }

    // As with unknowns, a function's own numeral mustn't stand in for one from outside it.
    var kept = single.remove(at), linked = factor
    if @readings[kept.key].numeral.depth > @readings[linked.key].numeral.depth {
      swap(edit kept, edit linked)
    }

    numerals = root(Powers.of(kept.key).raised(kept.value), linked.value.negated())
    @stand_for(linked.key, numerals, reason)
  }

  for done, factor in single {
    invariant every later in done..single.size {
      correction_of(@readings, single[later].key) is none
    }

    @stand_for(factor.key, Powers.one(), reason)
  }
}

// Puts other open numerals, or none, in this one's place. That changes no unit, so the reason is
// only an aside.
fn Solver.stand_for(edit self, key: Int, take numerals: Powers, reason: Reason) {
  proved require correction_of(@readings, key) is none
  proved require are_open(@readings, numerals), not numerals.exponents.has(key)
  claim identical(@unknowns, old @unknowns), corrects_only(@readings, old @readings, key)
  claim is_closed_from(@readings, old @readings)

  correction = Quantity { ..Quantity.of(Powers.one(), @evidence.aside(key, reason)), numerals }
  spec stored = correction
  @correct(key, correction)
  prove every world: World {
    if world.fits_readings(@readings) { world.fits_readings(old @readings) }
  } by {
    world.weight_when_open(@readings, stored)
  }
}

fn Solver.cancel(self, known: UnitTable, first: Factor, second: Factor) -> Bool {
  if first.value.abs() != second.value.abs() { return false }
  (a, b) = (@readings[first.key].numeral, @readings[second.key].numeral)
  sign = Fraction.whole(if first.value == second.value { -1 } else { 1 })
  other = b.value.power(sign) else return false
  (is_written_for(a.value, other) or is_written_for(other, a.value))
    and known.units.are_same(a.unit, b.unit.raised(sign))
}

// Calls that give a function's product the same unit share one reading of its numeral.
fn Solver.numeral_in_call(edit self, key: Int, product: Unit?, edit renaming: Renaming) -> Int {
  numeral = copy @readings[key].numeral
  if numeral.depth <= renaming.deeper_than { return key }
  if renaming.numerals.get(key) is some(earlier) { return earlier }
  found = @readings[key].copies.first_where(((unit, _)) => unit == product)?.1
  stand_in = found else @readings.size
  if found is none {
    depth = if product is none { renaming.depth } else { 0 }
    @readings.push(Reading {
      numeral: Numeral { ..numeral, depth },
      distance: @readings[key].distance,
    })

    if product is some(unit) { @readings[key].copies.push((unit, stand_in)) }
  }

  renaming.numerals[key] = stand_in
  stand_in
}

// Returns one product for paths that agree. If its unit is unknown, any of their plain factors may
// yet convert it, as in `if is_bar: p = p * 100`.
pub fn Solver.any_of(edit self, paths: [Quantity]) -> Quantity {
  var merged = paths[0]
  if @known_unit(merged) is not none { return merged }
  for other in paths[1..] {
    present = @settle(merged).numerals
    for key, exponent in @settle(other).numerals.exponents {
      is_plain = @readings[key].numeral.unit.is_one()
      if not is_plain or present.exponents.has(key) { continue }
      merged.numerals.multiply_by(key, exponent)
      if @readings[key].numeral.use is some(use) { merged.uses.multiply_by(use, exponent) }
    }

    merged.uses = @fewer_uses(take merged.uses)
    merged = @trimmed(merged)
  }

  merged
}

// Returns `first` with only the numerals that `other` has too, so that it can stand for both.
pub fn Solver.shared(edit self, known: UnitTable, first: Quantity, other: Quantity) -> Quantity {
  var kept = @settle(first)
  settled = @settle(other)
  if kept.numerals.is_one() and kept.uses == settled.uses { return first }
  kept.uses = @shared_uses(kept.uses, settled.uses)
  var others = factors_of(settled.numerals.inverse())
  for factor in factors_of(kept.numerals) {
    if others.find_where(each => @cancel(known, factor, each)) is some(at) {
      _ = others.remove(at)
    } else {
      kept.numerals.multiply_by(factor.key, factor.value.negated())
    }
  }

  kept
}

// Says whether one of two products in the same unit looks converted, and the other doesn't.
pub fn Solver.may_differ(edit self, known: UnitTable, first: Quantity, second: Quantity) -> Bool {
  (a, b) = (@settle(first), @settle(second))
  [(a, b), (b, a)].any(((one, other)) => {
    unshared = one.numerals.over(@shared(known, one, other).numerals)
    unshared.exponents.keys().any(key => {
      @spelled_conversion(known, one, key) is some(unit)
        and not known.units.are_same(unit, @readings[key].numeral.unit)
    })
  })
}
