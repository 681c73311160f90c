// Numbers. A bare one takes the unit of whatever it's added to, compared with or stored in. As a
// factor it has no unit, unless it's the value of one of the table's constants, as 14.5038 is, or
// the solver finds that it's a conversion or a count.
part of checker

type Number {
  value: Fraction?,                              // none if it isn't an exact fraction
  factor: Quantity = Quantity.of(Powers.one()),  // what it brings to a product
  kind: NumberKind = :bare,
}

// The kind gives a number's unit outside a product. `constants` is its factor, with none of its
// bare numbers read as a constant. A conversion or a pure number isn't a constant here.
type NumberKind =
  | bare                                                  // 0.9, or 200 * PSI_PER_BAR
  | named(own: Quantity)                                  // PSI_PER_BAR, math.pi, or a variable
  | constant(own: Quantity, constants: Frozen<Quantity>)  // MAWP, or RHO * G
  | scaled(guess: Quantity, constants: Frozen<Quantity>)  // 0.9 * MAWP, or 1030 * G

fn Number.own(self) -> read Quantity? {
  match @kind {
    :bare => none
    :named(own) | :constant(own, _) | :scaled(own, _) => own
  }
}

fn Number.constants(self) -> Frozen<Quantity>? {
  match @kind {
    :bare | :named(_) => none
    :constant(_, constants) | :scaled(_, constants) => constants
  }
}

// Says whether a number could stand for an amount of anything, as `math.pi` and `len(xs)` could.
fn Number.acts_as_bare(self) -> Bool {
  match @kind {
    :bare | :scaled(_, _) => true
    :named(_) | :constant(_, _) =>
      @value is none and @factor.unknowns.is_one() and @factor.unit.is_one()
  }
}

// Says whether a number has constants in it, and their units don't cancel in kind.
fn Number.is_amount(self, known: UnitTable) -> Bool {
  @kind is :constant(_, _) | :scaled(_, _)
    and not known.units.are_convertible(@factor.unit, Powers.one())
}

// Says whether a scaled constant could only be a ratio by what its numbers supply. It's then
// checked against a ratio, or as a conversion, as a bare number is.
fn Number.is_scaled_amount(self, known: UnitTable) -> Bool {
  @kind is :scaled(_, _) and @is_amount(known)
}

fn is_bare(value: Value) -> Bool { value is :number(Number { kind: :bare, .. }) }
fn is_scaled(value: Value) -> Bool { value is :number(Number { kind: :scaled(_, _), .. }) }

fn Number.with_quantities(self, change: fn(Quantity) -> Quantity) -> Number {
  factor = change(@factor)
  kind: NumberKind = match @kind {
    :bare => :bare
    :named(own) => :named(change(own))
    :constant(own, constants) => :constant(change(own), Frozen.of(change(constants)))
    :scaled(guess, constants) => :scaled(change(guess), Frozen.of(change(constants)))
  }

  Number { value: @value, factor, kind }
}

// Returns what a number brings to a product, if it's the value of one of the table's constants.
fn Checker.as_constant(
  edit self,
  value: Fraction,
  place: Place,
  is_bare: Bool = true,
) -> Quantity? {
  readings = labels.of_number(@known, value)
  label = try readings.first()

  // If 1000 could be a density or a conversion, there's too little evidence to choose.
  if readings.any(other => not @known.units.are_same(other.unit, label.unit)) { return @fresh() }

  fact = @fact(place, "{@excerpt(place)} {label.reason}")
  may_be_count = is_bare and labels.is_whole_conversion(@known, value)
  numeral = Numeral { value, unit: label.unit, fact, depth: @scopes[@current].depth, may_be_count }
  @solver.open(numeral, @solver.evidence.note(fact))
}

fn Checker.as_plain_factor(edit self, value: Fraction, place: Place) -> Quantity {
  @solver.open(Numeral {
    value: value.abs(),
    unit: Powers.one(),
    fact: @fact(place),
    depth: @scopes[@current].depth,
  })
}

fn Checker.literal(edit self, digits: Str, place: Place) -> Value {
  value = Fraction.parse(digits) else return :number(Number { value: none })
  :number(Number { value, factor: @as_constant(value, place) else @as_plain_factor(value, place) })
}

fn negated(value: Value) -> Value {
  :number(number) = value else return value
  :number(Number { ..number, value: number.value?.negated() })
}

// Returns an operand that a script multiplies or divides by.
fn Checker.as_factor(edit self, operand: Operand, is_divisor: Bool) -> Operand {
  if operand.value is :number(number) { @solver.note_factor(number.factor) }
  value = @as_used(operand) else copy operand.value
  if factor_of(value) is some(factor) { @solver.note_direction(factor, is_divisor) }
  Operand { ..operand, value }
}

// In `M_PER_FT ** 2`, it's the base that is one of the table's conversions.
fn Checker.as_base(edit self, base: Operand, exponent: Value) -> Operand {
  is_positive = exponent is :number(Number { value: some(value), .. }) and not value.is_negative()
  if not is_positive or not @is_conversion(base) { return copy base }
  Operand { ..base, value: @as_used(base) else base.value }
}

// Returns a number or a conversion with a note of where it's written, unless its parts have theirs.
fn Checker.as_used(edit self, operand: Operand) -> Value? {
  factor = try factor_of(operand.value)
  if not factor.uses.is_one() and @name_at(operand.place) is none { return none }
  (is_conversion, is_bare_number) = (@is_conversion(operand), is_bare(operand.value))
  if not is_conversion and not (is_bare_number and not factor.numerals.is_one()) { return none }
  unit = try @solver.known_unit(factor)
  use = Use { place: operand.place, unit, is_conversion, is_bare: is_bare_number }
  used = @solver.used(factor, use)
  if operand.value is :number(number) {
    :number(Number { ..number, factor: used })
  } else {
    :quantity(used)
  }
}

// Says whether this is one of the table's conversions, by name or by value.
fn Checker.is_conversion(edit self, operand: Operand) -> Bool {
  unit = @solver.known_unit(factor_of(operand.value) else return false) else return false
  if unit.is_one() or not @known.units.are_convertible(unit, Powers.one()) { return false }
  if @label_at(operand.place) is some(label) {
    return label.names_factor() and labels.is_listed(@known, unit)
  }

  operand.value is :number(Number { value: some(value), .. })
    and labels.of_number(@known, value.abs()).any(label => label.is_conversion)
}

// Returns what an unlabeled variable holds once it's given this number.
fn Checker.stored_number(edit self, number: Number, place: Place) -> Value {
  match number.kind {
    :bare => @stored_bare(number, place)
    :named(_) | :constant(_, _) => @noted_value(:number(number), place)
    :scaled(_, _) => @stored_scaled(number, place)
  }
}

// The variable's unit is an unknown to solve for. It stays a number if the table has its value.
fn Checker.stored_bare(edit self, number: Number, place: Place) -> Value {
  own = @fresh()
  held = @in_place_of(:number(number), own, place)
  value = number.value else return held
  if labels.of_number(@known, value).is_empty() { return held }
  factor = if @may_be_anything(value, number.factor) { own } else { @noted(number.factor, place) }
  :number(Number { value, factor, kind: :named(own) })
}

// As a factor, `k = 14.5038` is the table's conversion. But `n = 24` could be anything, and so
// could `TOL = 1e-5`, unless it's made of the table's names.
fn Checker.may_be_anything(self, value: Fraction, factor: Quantity) -> Bool {
  value.is_whole() or (labels.is_whole_conversion(@known, value) and not factor.numerals.is_one())
}

// Returns one unknown for any of these, if they're all bare numbers. A list of them may be long, so
// only the first that could be a factor is noted.
fn Checker.any_number(edit self, numbers: [Operand]) -> Value? {
  if numbers.is_empty() or not numbers.all(number => is_bare(number.value)) { return none }
  quantity = @fresh()
  first = numbers.first_where(each => whole_number(each.value) != 0) else return :quantity(quantity)
  @in_place_of(first.value, quantity, first.place)
}
