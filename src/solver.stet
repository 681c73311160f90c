// Solves for unknown units, one equation at a time.
//
// Units multiply, so equations between them are linear in their exponents, and this is Gaussian
// elimination over exact fractions. An equation that contradicts the earlier ones is a clash, and
// teaches nothing.
part asides, counts, directions, guesses, numerals, plans, worlds

import ./evidence { Evidence, Fact, Reason }
import ./findings { Place }
import ./fraction { Fraction }
import ./labels
import ./math/rational {
  Rational, adding_changes, cancel_term, commute, difference_is_zero, distribute, identities,
  minus_one, one, product_is_zero, regroup_product, regroup_sum, whole_numbers, zero,
}
import ./math/systems { Rule, has_no_cycle, next_turn, rule_for, turn }
import ./math/weights { Weights, collect_terms, swap_terms }
import ./powers { Powers }
import ./unit_table { UnitTable, is_written_for }
import ./units { Atom, Unit, Units }

// The unit of a value: a product of unknowns and of the table's units.
pub data Quantity {
  unknowns: Powers,
  unit: Unit,
  numerals: Powers = Powers.one(),  // the bare numbers that it's a multiple of
  uses: Powers = Powers.one(),      // its factors in Solver.uses, which solving ignores
  reason: Reason = none,
  trace: Trace? = none,
  is_marked: Bool = false,  // whether it's straight from a name that labels it, with no arithmetic
  identity: Int? = none,    // which value it is, for the checker. Solving ignores it.
}

// Says that a value is a multiple of one of a loop's items, raised to this power. Solving ignores
// it.
pub data Trace { item: Size, exponent: Fraction }

fn Trace.raised(self, exponent: Fraction) -> Trace? {
  if exponent.is_zero() { none } else { Trace { item: @item, exponent: @exponent.times(exponent) } }
}

// A product of two items is traced to the first.
fn trace_of_product(left: Trace?, right: Trace?) -> Trace? {
  (some(a), some(b)) = (left, right) else return left else right
  if a.item != b.item { return a }
  exponent = a.exponent.plus(b.exponent)
  if exponent.is_zero() { none } else { Trace { item: a.item, exponent } }
}

pub fn Quantity.of(take unit: Unit, reason: Reason = none) -> Quantity {
  Quantity { unknowns: Powers.one(), unit, reason }
}

pub fn Quantity.raised(self, exponent: Fraction) -> Quantity {
  claim every key: Int {
    not result.unknowns.exponents.has(key) or @unknowns.exponents.has(key)
  }

  claim every world: World {
    result.weight(world) == exponent.value().times(@weight(world))
  } by {
    distribute(exponent.value(), @unknowns.weight(world.unknowns), @known_weight(world))
    distribute(exponent.value(), @unit.weight(world.units), @numerals.weight(world.numerals))
  }

  Quantity {
    unknowns: @unknowns.raised(exponent),
    unit: @unit.raised(exponent),
    numerals: @numerals.raised(exponent),
    uses: @uses.raised(exponent),
    reason: @reason,
    trace: @trace?.raised(exponent),
  }
}

// Two sides that can't be equal, whatever their unknowns turn out to be.
pub data Mismatch { left: Quantity, right: Quantity }

// `depth` counts the functions around the code that the unknown comes from.
type Unknown { depth: Size, solution: Quantity? = none }

pub type Solver {
  unknowns: List<Unknown>,
  readings: List<Reading>,
  pub evidence: Evidence,
  factors: Set<Int> = Set(),  // the numerals that something has been multiplied or divided by
  uses: List<Use> = [],
  partial_uses: Map<Place, Int> = Map(),  // the partial one of `uses` for each place
  agreed: Set<Place> = Set(),  // the uses whose product has agreed with a unit as it stands
  rereadings: Set<(Place, Bool)> = Set(),  // each settled number, and whether it was reread
  reread_if_turned: Map<(Place, Int), Bool> = Map(),  // for a wrong-way factor, and a numeral by it
  echoes: Map<Fact, List<Fact>> = Map(),  // by a numeral's fact, those that go if it's a count
  guesses: Map<Int, List<Quantity>> = Map(),  // for the unknowns that have any
  solving_order: ProofOnly<List<Int>> = proof_only([]),
  reading_order: ProofOnly<List<Int>> = proof_only([]),
}
  // Nothing is ever solved or read in terms of itself, so what's recorded can't be contradictory.
  claim are_solved_in_order(@unknowns, @solving_order)
  claim are_read_in_order(@readings, @reading_order)

pub fn Solver.new() -> Solver { Solver { unknowns: [], readings: [], evidence: Evidence() } }

pub fn Solver.fresh(edit self, depth: Size) -> Quantity {
  @unknowns.push(Unknown { depth })
  prove every key: Int {
    identical(solution_of(@unknowns, key), solution_of(old @unknowns, key))
  }

  Quantity { unknowns: Powers.of(@unknowns.size - 1), unit: Powers.one() }
}

// Returns `left` times `right` to the power `exponent`.
pub fn Solver.product(
  edit self,
  take left: Quantity,
  right: Quantity,
  exponent: Fraction,
) -> Quantity {
  claim @has_records_of(old self)
  claim result.unknowns.has_keys_from(left.unknowns, right.unknowns)
  claim every world: World {
    if world.fits_readings(@readings) {
      result.weight(world) == left.weight(world).plus(exponent.value().times(right.weight(world)))
    }
  }

  left.unknowns.multiply(right.unknowns, exponent)
  left.unit.multiply(right.unit, exponent)
  left.numerals.multiply(right.numerals, exponent)
  left.uses.multiply(right.uses, exponent)
  left.uses = @fewer_uses(take left.uses)
  left.is_marked = false
  left.reason = @evidence.both(left.reason, right.reason)
  left.trace = trace_of_product(left.trace, right.trace?.raised(exponent))
  prove every world: World {
    left.weight(world) == (old left).weight(world).plus(exponent.value().times(right.weight(world)))
  } by {
    world.weight_of_product(left, old left, right, exponent.value())
  }

  @trimmed(left)
}

// Replaces every unknown that has been solved.
pub fn Solver.resolve(edit self, quantity: Quantity) -> Quantity {
  claim if quantity.unknowns.is_one() { identical(result, quantity) }
  claim @is_tidied_from(old self), @identifies(result, quantity)
  claim are_unsolved(@unknowns, result.unknowns)

  if quantity.unknowns.is_one() { return quantity }

  // A solution may name unknowns that were solved later. Those are brought up to date first, with
  // no recursion, since a chain of them can be as long as the script.
  var pending = List<Task>()
  push_all(edit pending, @solved_in(quantity))
  while not pending.is_empty() {
    invariant are_awaited(@unknowns, quantity.unknowns, pending, 0)

    @take_task(edit pending)
  }

  @substitute(quantity)
}

// An unknown whose solution is to be brought up to date, and whether those that it names have been.
type Task { key: Int, is_ready: Bool }

fn push_all(edit pending: List<Task>, keys: [Int]) {
  claim pending.size == old pending.size + keys.size
  claim every at in 0..old pending.size { pending[at] == (old pending)[at] }
  claim every at in old pending.size..pending.size { not pending[at].is_ready }
  claim every key in keys { is_pending(pending, key, old pending.size) }

  pending.extend(keys.map(key => Task { key, is_ready: false }))
}

fn Solver.take_task(edit self, edit pending: List<Task>) {
  proved require are_in_order(@unknowns, pending)
  claim @is_tidied_from(old self), are_in_order(@unknowns, pending)
  claim makes_progress(old @unknowns, old pending, @unknowns, pending)

  Task { key, is_ready } = pending.pop() else panic("a task is pending")
  solution = @unknowns[key].solution else panic("only solved unknowns are pending")
  stale = @solved_in(solution)
  if not stale.is_empty() {
    if is_ready {
      @update(key)
    } else {
      pending.push(Task { key, is_ready: true })
      push_all(edit pending, stale)
      prove pending[old pending.size - 1].key == key
      prove are_awaited(@unknowns, solution.unknowns, pending, old pending.size)
    }
  }

  prove makes_progress(old @unknowns, old pending, @unknowns, pending)
}

// Replaces the solved unknowns in one solution.
fn Solver.update(edit self, key: Int) {
  proved require solution_of(@unknowns, key) is some(solution)
    and are_current(@unknowns, solution.unknowns)
  proved require not is_current(@unknowns, key)
  claim @is_tidied_from(old self), is_current(@unknowns, key)
  claim every other: Int {
    other == key or identical(solution_of(@unknowns, other), solution_of(old @unknowns, other))
  }

  solution = copy @unknowns[key].solution else panic("it has been solved")
  @unknowns[key].solution = @substitute(solution)
}

fn Solver.solved_in(self, quantity: Quantity) -> List<Int> {
  claim every key: Int {
    result.has(key)
      == (quantity.unknowns.exponents.has(key) and solution_of(@unknowns, key) is not none)
  }

  quantity.unknowns.exponents.keys().filter(key => @unknowns[key].solution is not none)
}

fn Solver.substitute(edit self, quantity: Quantity) -> Quantity {
  claim @has_records_of(old self)
  claim every world: World {
    if world.fits_readings(@readings) and world.fits_solutions_of(@unknowns, quantity.unknowns) {
      result.weight(world) == quantity.weight(world)
    }
  }

  claim if are_current(@unknowns, quantity.unknowns) { are_unsolved(@unknowns, result.unknowns) }

  var done = Quantity.of(copy quantity.unit, quantity.reason)
  done.numerals = copy quantity.numerals
  done.uses = copy quantity.uses
  done.trace = copy quantity.trace
  spec var left = quantity.unknowns.entries()
  prove every world: World { world.is_partway(done, left, quantity) } by {
    identities(quantity.known_weight(world))
    commute(quantity.known_weight(world), world.unknowns.of(left))
  }

  for key, exponent in quantity.unknowns.exponents {
    invariant @has_records_of(old self)
    invariant every at: Int { left.get(at) == _rest.get(at) }
    invariant if are_current(@unknowns, quantity.unknowns) {
      are_unsolved(@unknowns, done.unknowns)
    }

    invariant every world: World {
      if world.fits_readings(old @readings)
          and world.fits_solutions_of(old @unknowns, quantity.unknowns) {
        world.is_partway(done, left, quantity)
      }
    }

    spec before = done
    if @unknowns[key].solution is some(solution) {
      done = @product(done, solution, exponent)
    } else {
      done.unknowns.multiply_by(key, exponent)
    }

    prove every world: World {
      if world.fits_readings(old @readings)
          and world.fits_solutions_of(old @unknowns, quantity.unknowns) {
        world.is_partway(done, left.without(key), quantity)
      }
    } by {
      term = exponent.value().times(world.unknowns.at(key))
      swap_terms(before.unknowns.weight(world.unknowns), term, before.known_weight(world))
      prove done.weight(world) == before.weight(world).plus(term)
      prove weights.exponent_of(left, key) == exponent.value()
      world.unknowns.of_next(left, key, before.weight(world))
    }

    spec left = left.without(key)
  }

  prove every world: World {
    if world.is_partway(done, left, quantity) { done.weight(world) == quantity.weight(world) }
  } by {
    world.unknowns.of_none_left(left, done.weight(world))
  }

  done
}

// Returns the quantity's unit, or none if the equations so far allow more than one.
pub fn Solver.known_unit(edit self, quantity: Quantity) -> Unit? {
  claim @is_tidied_from(old self)

  // It never guesses: the quantity has that unit in every world that the solver allows.
  claim every world: World {
    if result is some(unit) and @allows(world) {
      quantity.weight(world) == unit.weight(world.units)
    }
  }

  resolved = @settle(quantity)
  prove every world: World {
    if resolved.unknowns.is_one() and @allows(world) {
      resolved.weight(world) == resolved.unit.weight(world.units)
    }
  } by {
    world.weight_when_open(@readings, resolved)
    resolved.unknowns.weighs_nothing(world.unknowns)
    identities(resolved.known_weight(world))
  }

  if resolved.unknowns.is_one() { resolved.unit } else { none }
}

// Records that two quantities have the same unit, because of `fact`, unless they can't.
pub fn Solver.equate(
  edit self,
  units: Units,
  left: Quantity,
  right: Quantity,
  fact: Fact?,
) -> Mismatch? {
  // Units that are the same are never reported.
  claim if result is some(sides) { not units.are_same(sides.left.unit, sides.right.unit) }

  // Two known units that differ always are.
  claim if left.unknowns.is_one()
      and right.unknowns.is_one()
      and are_open(old @readings, left.numerals)
      and are_open(old @readings, right.numerals) {
    (result is none) == units.agree(left.unit, right.unit)
  }

  // Sides that can't agree, whatever their unknowns turn out to be, always clash.
  claim if (old self).must_differ(units, left, right) { result is not none } by {
    if result is none { @can_agree(old self, units, left, right) }
  }

  // No others do. A clash has the sides that were given, and teaches nothing.
  claim if result is some(sides) {
    (old self).must_differ(units, left, right)
      and @identifies(sides.left, left)
      and @identifies(sides.right, right)
      and @is_tidied_from(old self)
  }

  // Otherwise the sides agree from then on, and that's all that the solver has learned.
  claim if result is none { @has_learned(old self, units, left, right) }
  claim identical(@readings, old @readings)

  sides = Mismatch { left: @settle(left), right: @settle(right) }
  prove @is_tidied_from(old self), @identifies(sides.left, left), @identifies(sides.right, right)
  if sides.left.unknowns == sides.right.unknowns {
    prove every world: World {
      if @allows(world) {
        (left.weight(world) == right.weight(world))
          == (sides.left.unit.weight(world.units) == sides.right.unit.weight(world.units))
      }
    } by {
      world.compare_settled(@readings, sides)
    }

    return if units.are_same(sides.left.unit, sides.right.unit) { none } else { sides }
  }

  ratio = @product(sides.left, sides.right, Fraction.whole(-1))
  prove every world: World {
    if (old self).allows(world) {
      (ratio.weight(world) == zero()) == (left.weight(world) == right.weight(world))
    }
  } by {
    difference_is_zero(left.weight(world), right.weight(world))
  }

  @solve(ratio, fact)
  none
}

// Takes `ratio` to be 1, and solves that for one of its unknowns.
fn Solver.solve(edit self, take ratio: Quantity, fact: Fact?) {
  proved require are_unsolved(@unknowns, ratio.unknowns)
  claim identical(@readings, old @readings)
  claim every world: World {
    @allows(world) == ((old self).allows(world) and ratio.weight(world) == zero())
  }

  // Choosing the deepest keeps a function's own unknowns out of the solutions for those around it.
  pivot = ratio.unknowns.exponents.entry_list()
      .max_by(entry => (@unknowns[entry.key].depth, not @has_guess(entry.key), entry.key))
    else panic("the two sides' unknowns differ")
  ratio.unknowns.multiply_by(pivot.key, pivot.value.negated())
  if fact is some(line) { ratio.reason = @evidence.note(line, ratio.reason) }
  prove not ratio.unknowns.exponents.has(pivot.key) by {
    ratio.unknowns.has_key(pivot.key)
    difference_is_zero(pivot.value.value(), pivot.value.value())
  }

  root = pivot.value.negated().inverse() else panic("an exponent in a product isn't zero")
  solution = ratio.raised(root)
  prove every world: World {
    (world.unknowns.at(pivot.key) == solution.weight(world))
      == ((old ratio).weight(world) == zero())
  } by {
    term = minus_one().times(pivot.value.value()).times(world.unknowns.at(pivot.key))
    swap_terms((old ratio).unknowns.weight(world.unknowns), term, ratio.known_weight(world))
    isolate(
      (old ratio).weight(world),
      world.unknowns.at(pivot.key),
      pivot.value.value(),
      root.value(),
    )
  }

  spec stored = solution
  proof next_turn(@solving_order, pivot.key)
  @solving_order = proof_only(@solving_order + [pivot.key])
  @unknowns[pivot.key].solution = solution
  prove identical(solution_of(@unknowns, pivot.key), some(stored)),
    solution_of(old @unknowns, pivot.key) is none
  prove every other: Int {
    other == pivot.key
      or identical(solution_of(@unknowns, other), solution_of(old @unknowns, other))
  }
}

pub fn Solver.unknowns_deeper_than(self, quantity: Quantity, depth: Int) -> List<Int> {
  quantity.unknowns.exponents.keys().filter(key => @unknowns[key].depth > depth)
}

// The unknowns and numerals that stand in for a function's own, in one call that's made at `depth`.
pub data Renaming {
  deeper_than: Size,
  depth: Size,
  copies: Map<Int, Powers> = Map(),
  numerals: Map<Int, Int> = Map(),
}

pub fn Solver.instantiate(edit self, quantity: Quantity, edit renaming: Renaming) -> Quantity {
  resolved = @settle(quantity)
  var unknowns = Powers.one()
  for key, exponent in resolved.unknowns.exponents {
    if @unknowns[key].depth > renaming.deeper_than {
      unknowns.multiply(
        renaming.copies.get_or_insert_by(key, () => @copy_of(key, renaming.depth)),
        exponent,
      )
    } else {
      unknowns.multiply_by(key, exponent)
    }
  }

  // A product whose unit doesn't depend on the call is the same product in every call.
  if unknowns == resolved.unknowns { return resolved }
  product = @known_unit(Quantity { ..Quantity.of(resolved.unit), unknowns })
  var numerals = Powers.one()
  for key, exponent in resolved.numerals.exponents {
    numerals.multiply_by(@numeral_in_call(key, product, edit renaming), exponent)
  }

  Quantity { ..resolved, unknowns, numerals }
}
