// What the solver's state means, for its claims. None of this is built into the program.
//
// Two units are the same if they have the same exponent of each atom, such as m or the prime 5, so
// the claims take one atom at a time. A world gives an exponent of it to every unknown, named unit
// and numeral. The solver allows the worlds that fit all that it has recorded, and a quantity is
// known if it weighs the same in each of those.
part of solver

pub spec data World { unknowns: Weights, units: Weights, numerals: Weights }

// Says that the named units have the exponents of this atom that the table gives them.
pub spec fn World.is_for(self, units: Units, atom: Atom) -> Bool {
  identical(@units, units.scale(atom))
}

pub spec fn Quantity.weight(self, world: World) -> Rational {
  @unknowns.weight(world.unknowns).plus(@known_weight(world))
}

spec fn Quantity.known_weight(self, world: World) -> Rational {
  @unit.weight(world.units).plus(@numerals.weight(world.numerals))
}

spec fn solution_of(unknowns: [Unknown], key: Int) -> Quantity? { unknowns.get(key)?.solution }
spec fn correction_of(readings: [Reading], key: Int) -> Quantity? { readings.get(key)?.correction }

spec fn World.fits_solutions(self, unknowns: [Unknown]) -> Bool {
  every key: Int {
    if solution_of(unknowns, key) is some(solution) { @unknowns.at(key) == solution.weight(self) }
  }
}

// A numeral that's still open changes nothing.
spec fn World.fits_readings(self, readings: [Reading]) -> Bool {
  every key: Int {
    @numerals.at(key)
      == if correction_of(readings, key) is some(correction) {
        correction.known_weight(self)
      } else {
        zero()
      }
  }
}

// The same, but an open numeral may yet be anything.
spec fn World.fits_corrections(self, readings: [Reading]) -> Bool {
  every key: Int {
    if correction_of(readings, key) is some(correction) {
      @numerals.at(key) == correction.known_weight(self)
    }
  }
}

pub spec fn Solver.allows(self, world: World) -> Bool {
  world.fits_solutions(@unknowns) and world.fits_readings(@readings)
}

// Says that the two are one quantity, in every world that the solver allows.
pub spec fn Solver.identifies(self, a: Quantity, b: Quantity) -> Bool {
  every world: World {
    if @allows(world) { a.weight(world) == b.weight(world) }
  }
}

spec fn Solver.allows_same_as(self, other: Solver) -> Bool {
  every world: World { @allows(world) == other.allows(world) }
}

// Says that only the evidence has changed.
pub spec fn Solver.has_records_of(self, before: Solver) -> Bool {
  identical(@unknowns, before.unknowns) and identical(@readings, before.readings)
}

// Says that solutions may have been brought up to date, but nothing has been learned or forgotten.
pub spec fn Solver.is_tidied_from(self, before: Solver) -> Bool {
  identical(@readings, before.readings)
    and solves_same_keys(@unknowns, before.unknowns)
    and every world: World { @allows(world) == before.allows(world) }
}

// Says that of the worlds that it allowed before, it now allows just those where the two agree.
pub spec fn Solver.has_learned(
  self,
  before: Solver,
  units: Units,
  a: Quantity,
  b: Quantity,
) -> Bool {
  every atom: Atom {
    every world: World {
      if world.is_for(units, atom) {
        @allows(world) == (before.allows(world) and a.weight(world) == b.weight(world))
      }
    }
  }
}

// Says that the two have the same unit, whatever their unknowns turn out to be.
pub spec fn Solver.must_agree(self, units: Units, a: Quantity, b: Quantity) -> Bool {
  every atom: Atom {
    every world: World {
      if world.is_for(units, atom) and @allows(world) { a.weight(world) == b.weight(world) }
    }
  }
}

// Says that the two have different units, whatever their unknowns turn out to be.
pub spec fn Solver.must_differ(self, units: Units, a: Quantity, b: Quantity) -> Bool {
  any atom: Atom { @must_differ_in(units, a, b, atom) }
}

spec fn Solver.must_differ_in(self, units: Units, a: Quantity, b: Quantity, atom: Atom) -> Bool {
  every world: World {
    if world.is_for(units, atom) and @allows(world) { a.weight(world) != b.weight(world) }
  }
}

spec fn are_solved_in_order(unknowns: [Unknown], order: [Int]) -> Bool {
  every key: Int {
    every named: Int {
      if solution_of(unknowns, key) is some(solution) and solution.unknowns.exponents.has(named) {
        solution_of(unknowns, named) is none or turn(order, named) > turn(order, key)
      }
    }
  }
}

spec fn are_read_in_order(readings: [Reading], order: [Int]) -> Bool {
  every key: Int {
    every named: Int {
      if correction_of(readings, key) is some(correction)
          and correction.numerals.exponents.has(named) {
        correction_of(readings, named) is none or turn(order, named) > turn(order, key)
      }
    }
  }
}

// There's always a world that the solver allows, so a claim about all of them is never empty.
pub spec fn Solver.some_world(self, units: Weights) -> World {
  opaque

  claim @allows(result), identical(result.units, units)

  numerals = fitting_numerals(@readings, @reading_order, units)
  known = World { unknowns: Weights { values: [] }, units, numerals }
  world = World { ..known, unknowns: fitting_unknowns(@unknowns, @solving_order, known) }
  world
}

spec fn reading_rule(reading: Reading, units: Weights) -> Rule? {
  correction = reading.correction else return none
  Rule { product: correction.numerals.entries(), offset: correction.unit.weight(units) }
}

spec fn fitting_numerals(readings: [Reading], order: [Int], units: Weights) -> Weights {
  opaque

  require are_read_in_order(readings, order)
  claim World { unknowns: Weights { values: [] }, units, numerals: result }.fits_readings(readings)

  rules = readings.map(reading => reading_rule(reading, units))
  prove every key: Int {
    (rule_for(rules, key) is none) == (correction_of(readings, key) is none)
  }

  prove has_no_cycle(rules, order)
  numerals = systems.solved(rules, order, -1)
  world = World { unknowns: Weights { values: [] }, units, numerals }
  prove every key: Int {
    numerals.at(key)
      == if correction_of(readings, key) is some(correction) {
        correction.known_weight(world)
      } else {
        zero()
      }
  } by {
    prove systems.follows_rule(numerals, rules, key)
    if correction_of(readings, key) is some(correction) {
      commute(correction.unit.weight(units), correction.numerals.weight(numerals))
    }
  }

  numerals
}

spec fn solution_rule(unknown: Unknown, known: World) -> Rule? {
  solution = unknown.solution else return none
  Rule { product: solution.unknowns.entries(), offset: solution.known_weight(known) }
}

spec fn fitting_unknowns(unknowns: [Unknown], order: [Int], known: World) -> Weights {
  opaque

  require are_solved_in_order(unknowns, order)
  claim World { ..known, unknowns: result }.fits_solutions(unknowns)

  rules = unknowns.map(unknown => solution_rule(unknown, known))
  prove every key: Int {
    (rule_for(rules, key) is none) == (solution_of(unknowns, key) is none)
  }

  prove has_no_cycle(rules, order)
  found = systems.solved(rules, order, -1)
  world = World { ..known, unknowns: found }
  prove every key: Int {
    if solution_of(unknowns, key) is some(solution) { found.at(key) == solution.weight(world) }
  } by {
    prove systems.follows_rule(found, rules, key)
  }

  found
}

// If the solver could learn that two quantities agree, nothing before said that they can't.
proof fn Solver.can_agree(self, before: Solver, units: Units, a: Quantity, b: Quantity) {
  require @has_learned(before, units, a, b)
  claim not before.must_differ(units, a, b)

  prove every atom: Atom { not before.must_differ_in(units, a, b, atom) } by {
    world = @some_world(units.scale(atom))
    prove world.is_for(units, atom), before.allows(world), a.weight(world) == b.weight(world)
  }
}

proof fn Solver.cannot_differ(self, units: Units, a: Quantity, b: Quantity) {
  require @must_agree(units, a, b)
  claim not @must_differ(units, a, b)

  prove every atom: Atom { not @must_differ_in(units, a, b, atom) } by {
    world = @some_world(units.scale(atom))
    prove world.is_for(units, atom), a.weight(world) == b.weight(world)
  }
}

spec fn has_same_corrections(a: [Reading], b: [Reading]) -> Bool {
  every key: Int { identical(correction_of(a, key), correction_of(b, key)) }
}

spec fn are_distinct(factors: [Factor]) -> Bool {
  every i in 0..factors.size {
    every j in 0..factors.size { i == j or factors[i].key != factors[j].key }
  }
}

spec fn are_all_open(readings: [Reading], factors: [Factor]) -> Bool {
  every factor in factors { correction_of(readings, factor.key) is none }
}

spec fn are_unsolved(unknowns: [Unknown], keys: Powers) -> Bool {
  every key: Int {
    not keys.exponents.has(key) or solution_of(unknowns, key) is none
  }
}

spec fn are_open(readings: [Reading], keys: Powers) -> Bool {
  every key: Int {
    not keys.exponents.has(key) or correction_of(readings, key) is none
  }
}

spec fn solves_same_keys(a: [Unknown], b: [Unknown]) -> Bool {
  every key: Int {
    (solution_of(a, key) is none) == (solution_of(b, key) is none)
  }
}

// Says that it has no unknown that has been solved, and no numeral that has been read.
pub spec fn Solver.is_settled(self, quantity: Quantity) -> Bool {
  are_unsolved(@unknowns, quantity.unknowns) and are_open(@readings, quantity.numerals)
}

spec fn World.fits_solutions_of(self, unknowns: [Unknown], keys: Powers) -> Bool {
  every key: Int {
    if keys.exponents.has(key) and solution_of(unknowns, key) is some(solution) {
      @unknowns.at(key) == solution.weight(self)
    }
  }
}

// Says that `whole` is `done` times the unknowns that are `left`.
spec fn World.is_partway(
  self,
  done: Quantity,
  left: SpecMap<Int, Fraction>,
  whole: Quantity,
) -> Bool {
  done.weight(self).plus(@unknowns.of(left)) == whole.weight(self)
}

// An unknown is current unless its solution names one that has been solved since.
spec fn is_current(unknowns: [Unknown], key: Int) -> Bool {
  if solution_of(unknowns, key) is some(solution) {
    are_unsolved(unknowns, solution.unknowns)
  } else {
    true
  }
}

spec fn are_current(unknowns: [Unknown], keys: Powers) -> Bool {
  every key: Int { not keys.exponents.has(key) or is_current(unknowns, key) }
}

spec fn is_pending(pending: [Task], key: Int, from: Int) -> Bool {
  any at in max(from, 0)..pending.size { pending[at].key == key }
}

// Says that it will be current once the tasks from `from` on are done.
spec fn is_awaited(unknowns: [Unknown], key: Int, pending: [Task], from: Int) -> Bool {
  is_current(unknowns, key) or is_pending(pending, key, from)
}

spec fn are_awaited(unknowns: [Unknown], keys: Powers, pending: [Task], from: Int) -> Bool {
  every key: Int {
    not keys.exponents.has(key) or is_awaited(unknowns, key, pending, from)
  }
}

spec fn are_in_order(unknowns: [Unknown], pending: [Task]) -> Bool {
  every at in 0..pending.size {
    if pending[at].is_ready and solution_of(unknowns, pending[at].key) is some(solution) {
      are_awaited(unknowns, solution.unknowns, pending, at + 1)
    }
  }
}

spec fn makes_progress(
  before: [Unknown],
  was_pending: [Task],
  after: [Unknown],
  pending: [Task],
) -> Bool {
  every key: Int {
    every from in 0..was_pending.size {
      if is_awaited(before, key, was_pending, from) { is_awaited(after, key, pending, from) }
    }
  }
}

// Says that `product` is `left` times `right` to the power `power`, part by part.
spec fn World.multiplies(
  self,
  product: Quantity,
  left: Quantity,
  right: Quantity,
  power: Rational,
) -> Bool {
  product.unknowns.weight(@unknowns)
      == left.unknowns.weight(@unknowns).plus(power.times(right.unknowns.weight(@unknowns)))
    and product.unit.weight(@units)
      == left.unit.weight(@units).plus(power.times(right.unit.weight(@units)))
    and product.numerals.weight(@numerals)
      == left.numerals.weight(@numerals).plus(power.times(right.numerals.weight(@numerals)))
}

proof fn World.weight_of_product(
  self,
  product: Quantity,
  left: Quantity,
  right: Quantity,
  power: Rational,
) {
  require @multiplies(product, left, right, power)
  claim product.weight(self) == left.weight(self).plus(power.times(right.weight(self)))

  collect_terms(
    left.unit.weight(@units),
    right.unit.weight(@units),
    left.numerals.weight(@numerals),
    right.numerals.weight(@numerals),
    power,
  )
  collect_terms(
    left.unknowns.weight(@unknowns),
    right.unknowns.weight(@unknowns),
    left.known_weight(self),
    right.known_weight(self),
    power,
  )
}

// Swapping a numeral for its correction, which is a unit and other numerals, changes no weight.
proof fn swap_for_parts(
  unit: Rational,
  numerals: Rational,
  u: Rational,
  n: Rational,
  power: Rational,
) {
  claim unit
      .plus(power.times(u))
      .plus(numerals.plus(minus_one().times(power).times(u.plus(n))).plus(power.times(n)))
    == unit.plus(numerals)

  less = numerals.plus(minus_one().times(power).times(u.plus(n)))
  collect_terms(unit, u, less, n, power)
  regroup_sum(unit, less, power.times(u.plus(n)))
  take_and_put_back(numerals, u.plus(n), power)
}

proof fn take_and_put_back(a: Rational, b: Rational, power: Rational) {
  claim a.plus(minus_one().times(power).times(b)).plus(power.times(b)) == a

  regroup_product(minus_one(), power, b)
  swap_terms(a, minus_one().times(power.times(b)), power.times(b))
  regroup_sum(a, power.times(b), minus_one().times(power.times(b)))
  difference_is_zero(power.times(b), power.times(b))
  identities(a)
}

// Open numerals weigh nothing.
proof fn World.weight_when_open(self, readings: [Reading], quantity: Quantity) {
  require @fits_readings(readings), are_open(readings, quantity.numerals)
  claim quantity.known_weight(self) == quantity.unit.weight(@units)

  @numerals.of_weightless(quantity.numerals.entries())
  identities(quantity.unit.weight(@units))
}

// Settled sides with the same unknowns agree just where their units do.
proof fn World.compare_settled(self, readings: [Reading], sides: Mismatch) {
  require @fits_readings(readings), sides.left.unknowns == sides.right.unknowns
  require are_open(readings, sides.left.numerals), are_open(readings, sides.right.numerals)
  claim (sides.left.weight(self) == sides.right.weight(self))
    == (sides.left.unit.weight(@units) == sides.right.unit.weight(@units))

  @weight_when_open(readings, sides.left)
  @unknowns.of_equal(sides.left.unknowns.entries(), sides.right.unknowns.entries())
  cancel_term(
    sides.left.unknowns.weight(@unknowns),
    sides.left.known_weight(self),
    sides.right.known_weight(self),
  )
}

// If `rest` is `ratio` without one unknown, the ratio is 1 just when that unknown is a root of
// `rest`.
proof fn isolate(ratio: Rational, unknown: Rational, power: Rational, root: Rational) {
  require root.times(minus_one().times(power)) == one()
  claim (unknown == root.times(ratio.plus(minus_one().times(power).times(unknown))))
    == (ratio == zero())

  distribute(root, ratio, minus_one().times(power).times(unknown))
  regroup_product(root, minus_one().times(power), unknown)
  identities(unknown)
  adding_changes(unknown, root.times(ratio))
  product_is_zero(root, ratio)
  identities(minus_one().times(power))
}
