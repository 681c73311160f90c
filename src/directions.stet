// Conversions that go the wrong way. After `p_kpa = p_bar / 100`, multiplying by 100 would remove
// the clash and leave the pressure 100 times too low. So a product remembers where its numbers and
// conversions are written, and a clash tries turning each of them over.
part of solver

// A number or a conversion, where a script uses it as a factor.
pub data Use {
  place: Place,
  unit: Unit,
  is_conversion: Bool,  // whether it's one of the table's
  is_bare: Bool,
  is_divisor: Bool? = none,  // none while it's only the base of a power
  is_partial: Bool = false,  // whether just some of the values that a product stands for have it
}

// A long chain of products would otherwise take quadratic time.
const max_uses = 6

// Returns the factor with this as its only use.
pub fn Solver.used(edit self, take factor: Quantity, take use: Use) -> Quantity {
  @uses.push(use)
  for key, _ in factor.numerals.exponents { @readings[key].numeral.use = @uses.size - 1 }
  factor.uses = Powers.of(@uses.size - 1)
  factor
}

// Notes which way a factor goes, unless an earlier product has said.
pub fn Solver.note_direction(edit self, factor: Quantity, is_divisor: Bool) {
  for key, _ in factor.uses.exponents {
    @uses[key].is_divisor = @uses[key].is_divisor else is_divisor
  }
}

// Keeps the uses that are likeliest to be named: the latest conversions that haven't agreed.
fn Solver.fewer_uses(self, take uses: Powers) -> Powers {
  while uses.exponents.size > max_uses {
    dropped = uses.exponents.entry_list().min_by(entry => {
      (not @has_agreed(entry.key), @uses[entry.key].is_conversion, entry.key)
    }) else panic("there are too many")

    uses.multiply_by(dropped.key, dropped.value.negated())
  }

  uses
}

// Returns the uses of one product that stands for two, as it may for a list's members.
fn Solver.shared_uses(edit self, first: Powers, other: Powers) -> Powers {
  var shared = copy first
  for key, _ in first.over(other).exponents {
    if first.exponents.get(key) is some(exponent) { shared.multiply_by(key, exponent.negated()) }
    place = copy @uses[key].place
    if not @partial_uses.has(place) {
      @partial_uses[place] = @uses.size
      @uses.push(Use { ..@uses[key], is_partial: true })
    }

    partial = @partial_uses.get(place) else panic("it has been added")
    if not shared.exponents.has(partial) { shared.multiply_by(partial, Fraction.whole(1)) }
  }

  @fewer_uses(shared)
}

// This goes by the code, as turning a factor over would turn it in every call and every pass.
fn Solver.has_agreed(self, use: Int) -> Bool { @agreed.has(@uses[use].place) }

// Notes the factors that these sides agree with as they stand. An unknown would suit a factor
// either way round, but a list's members that meet it have to agree with each other.
fn Solver.note_agreement(edit self, sides: Mismatch) {
  is_solving = sides.left.unknowns != sides.right.unknowns
  for key, _ in sides.left.uses.over(sides.right.uses).exponents {
    if not is_solving or @uses[key].is_partial { @agreed.add(@uses[key].place) }
  }

  for key, _ in sides.left.numerals.over(sides.right.numerals).exponents {
    if @readings[key].correction is some(correction) and @readings[key].numeral.use is some(use) {
      @rereadings.add((@uses[use].place, not correction.unit.is_one()))
    }
  }
}

// Returns each factor that would make the sides agree if it were turned over.
pub fn Solver.wrong_ways(edit self, known: UnitTable, sides: Mismatch, counts: [Int]) -> List<Use> {
  uses = @turnable_uses(sides.left, counts) + @turnable_uses(sides.right, counts)

  // Turning over a factor that just some of a list's members have wouldn't mend them all.
  partial = uses.filter(use => use.is_partial).map(use => use.place)
  uses.filter(use => not partial.has(use.place) and @try_turning(known, sides, use.place))
}

// Says whether the sides would agree with the factor at `place` turned over. Their numerals might
// then be settled first by an earlier clash that it mends too, or by another call of their
// function, so each has to be read as it is there.
fn Solver.try_turning(edit self, known: UnitTable, sides: Mismatch, place: Place) -> Bool {
  (left, right) = (@turned(sides.left, place), @turned(sides.right, place))
  plan = @plan_for(known, left, right) else return false
  reread = (plan.counts + plan.conversions).map(factor => factor.key)
  open = left.numerals.over(right.numerals).exponents.keys()
  for key in open {
    opposite = not reread.has(key)
    if @reread_if_turned.get((place, key)) == opposite { return false }
    use = @readings[key].numeral.use else continue
    if @uses[use].is_bare and @rereadings.has((@uses[use].place, opposite)) { return false }
  }

  for key in open { @reread_if_turned[(place, key)] = reread.has(key) }
  true
}

// Beside another bare number, one that isn't the table's may well be the 100 of a percentage.
fn Solver.turnable_uses(self, product: Quantity, counts: [Int]) -> List<Use> {
  bare = product.numerals.exponents.keys()
    .map(key => @readings[key].numeral.use)
    .filter(use => use is not some(key) or (@uses[key].is_bare and not @has_agreed(key)))
  product.uses.exponents.keys().filter_map(key => {
    is_count = counts.any(count => @readings[count].numeral.use == key)
    is_turnable =
      @uses[key].is_partial or (@uses[key].is_conversion and not is_count) or bare == [some(key)]
    if is_turnable and not @has_agreed(key) { @uses[key] } else { none }
  })
}

// Returns what a product would be if the factor at `place` were turned over.
fn Solver.turned(self, product: Quantity, place: Place) -> Quantity {
  var turned = copy product
  for key, exponent in product.uses.exponents {
    if @uses[key].place == place {
      turned.unit.multiply(@uses[key].unit, exponent.times(Fraction.whole(-2)))
    }
  }

  for key, exponent in product.numerals.exponents {
    if @readings[key].numeral.use is some(use) and @uses[use].place == place {
      turned.numerals.multiply_by(key, exponent.times(Fraction.whole(-2)))
    }
  }

  turned
}
