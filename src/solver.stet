// Solves for unknown units, one equation at a time.
//
// Units multiply, so equations between them are linear in their exponents, and this is Gaussian
// elimination over exact fractions. An equation that contradicts the earlier ones is a clash, and
// teaches nothing.
part numerals

import ./evidence { Evidence, Fact, Reason }
import ./fraction { Fraction }
import ./labels
import ./powers { Powers }
import ./unit_table { UnitTable, is_written_for }
import ./units { Unit, Units }

// The unit of a value: a product of unknowns and of the table's units.
// the bare numbers that it's a multiple of
pub data Quantity {
  unknowns: Powers,
  unit: Unit,
  numerals: Powers = Powers.one(),
  reason: Reason = none,
  trace: Trace? = none,
}

// Says that a value is a multiple of one of a loop's items, raised to this power. Solving ignores
// it.
pub data Trace { item: Size, exponent: Fraction }

fn Trace.raised(self, exponent: Fraction) -> Trace? {
  if exponent.is_zero() { none } else { Trace { item: @item, exponent: @exponent.times(exponent) } }
}

// A product of two items is traced to the first.
fn trace_of_product(left: Trace?, right: Trace?) -> Trace? {
  (some(a), some(b)) = (left, right) else return left else right
  if a.item != b.item { return a }
  exponent = a.exponent.plus(b.exponent)
  if exponent.is_zero() { none } else { Trace { item: a.item, exponent } }
}

pub fn Quantity.of(take unit: Unit, reason: Reason = none) -> Quantity {
  Quantity { unknowns: Powers.one(), unit, reason }
}

pub fn Quantity.raised(self, exponent: Fraction) -> Quantity {
  Quantity {
    unknowns: @unknowns.raised(exponent),
    unit: @unit.raised(exponent),
    numerals: @numerals.raised(exponent),
    reason: @reason,
    trace: @trace?.raised(exponent),
  }
}

// Two sides that can't be equal, whatever their unknowns turn out to be.
pub data Mismatch { left: Quantity, right: Quantity }

// `depth` counts the functions around the code that the unknown comes from.
type Unknown { depth: Size, solution: Quantity? = none }

pub type Solver { unknowns: List<Unknown>, readings: List<Reading>, pub evidence: Evidence }

pub fn Solver.new() -> Solver { Solver { unknowns: [], readings: [], evidence: Evidence() } }

pub fn Solver.fresh(edit self, depth: Size) -> Quantity {
  @unknowns.push(Unknown { depth })
  Quantity { unknowns: Powers.of(@unknowns.size - 1), unit: Powers.one() }
}

// Returns `left` times `right` to the power `exponent`.
pub fn Solver.product(
  edit self,
  take left: Quantity,
  right: Quantity,
  exponent: Fraction,
) -> Quantity {
  left.unknowns.multiply(right.unknowns, exponent)
  left.unit.multiply(right.unit, exponent)
  left.numerals.multiply(right.numerals, exponent)
  left.reason = @evidence.both(left.reason, right.reason)
  left.trace = trace_of_product(left.trace, right.trace?.raised(exponent))
  @trimmed(left)
}

// Replaces every unknown that has been solved.
pub fn Solver.resolve(edit self, quantity: Quantity) -> Quantity {
  claim if quantity.unknowns.is_one() { identical(result, quantity) }

  if quantity.unknowns.is_one() { return quantity }

  // A solution may name unknowns that were solved later. Those are brought up to date first, with
  // no recursion, since a chain of them can be as long as the script.
  var pending = @solved_in(quantity).map(key => (key, false))
  while pending.pop() is some((key, is_ready)) {
    solution = @unknowns[key].solution else panic("only solved unknowns are pending")
    stale = @solved_in(solution)
    if stale.is_empty() { continue }
    if is_ready {
      @unknowns[key].solution = @substitute(copy solution)
    } else {
      pending.push((key, true))
      pending.extend(stale.map(inner => (inner, false)))
    }
  }

  @substitute(quantity)
}

fn Solver.solved_in(self, quantity: Quantity) -> List<Int> {
  quantity.unknowns.exponents.keys().filter(key => @unknowns[key].solution is not none)
}

fn Solver.substitute(edit self, quantity: Quantity) -> Quantity {
  var result = Quantity.of(copy quantity.unit, quantity.reason)
  result.numerals = copy quantity.numerals
  result.trace = copy quantity.trace
  for key, exponent in quantity.unknowns.exponents {
    if @unknowns[key].solution is some(solution) {
      result = @product(result, solution, exponent)
    } else {
      result.unknowns.multiply_by(key, exponent)
    }
  }

  result
}

// Returns the quantity's unit, or none if the equations so far allow more than one.
pub fn Solver.known_unit(edit self, quantity: Quantity) -> Unit? {
  resolved = @settle(quantity)
  if resolved.unknowns.is_one() { resolved.unit } else { none }
}

// Records that two quantities have the same unit, because of `fact`, unless they can't.
pub fn Solver.equate(
  edit self,
  units: Units,
  left: Quantity,
  right: Quantity,
  fact: Fact,
) -> Mismatch? {
  // Units that are the same are never reported.
  claim if result is some(sides) { not units.are_same(sides.left.unit, sides.right.unit) }

  // Two known units that differ always are.
  claim if left.unknowns.is_one() and right.unknowns.is_one() {
    (result is none) == units.are_same(left.unit, right.unit)
  }

  sides = Mismatch { left: @resolve(left), right: @resolve(right) }
  if sides.left.unknowns == sides.right.unknowns {
    return if units.are_same(sides.left.unit, sides.right.unit) { none } else { sides }
  }

  @solve(@product(sides.left, sides.right, Fraction.whole(-1)), fact)
  none
}

// Takes `ratio` to be 1, and solves that for one of its unknowns.
fn Solver.solve(edit self, take ratio: Quantity, fact: Fact) {
  // Choosing the deepest keeps a function's own unknowns out of the solutions for those around it.
  pivot = ratio.unknowns.exponents.entry_list()
      .max_by(entry => (@unknowns[entry.key].depth, entry.key))
    else panic("the two sides' unknowns differ")
  ratio.unknowns.multiply_by(pivot.key, pivot.value.negated())
  ratio.reason = @evidence.note(fact, ratio.reason)
  root = pivot.value.negated().inverse() else panic("an exponent in a product isn't zero")
  @unknowns[pivot.key].solution = ratio.raised(root)
}

// The unknowns and numerals that stand in for a function's own, in one call that's made at `depth`.
pub data Renaming {
  deeper_than: Size,
  depth: Size,
  copies: Map<Int, Powers> = Map(),
  numerals: Map<Int, Int> = Map(),
}

pub fn Solver.instantiate(edit self, quantity: Quantity, edit renaming: Renaming) -> Quantity {
  resolved = @settle(quantity)
  var unknowns = Powers.one()
  for key, exponent in resolved.unknowns.exponents {
    if @unknowns[key].depth > renaming.deeper_than {
      unknowns.multiply(
        renaming.copies.get_or_insert_by(key, () => @fresh(renaming.depth).unknowns),
        exponent,
      )
    } else {
      unknowns.multiply_by(key, exponent)
    }
  }

  // A product whose unit doesn't depend on the call is the same product in every call.
  if unknowns == resolved.unknowns { return resolved }
  product = @known_unit(Quantity { ..Quantity.of(resolved.unit), unknowns })
  var numerals = Powers.one()
  for key, exponent in resolved.numerals.exponents {
    numerals.multiply_by(@numeral_in_call(key, product, edit renaming), exponent)
  }

  Quantity { ..resolved, unknowns, numerals }
}
