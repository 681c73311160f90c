// Bare numbers. One takes the unit of whatever it's added to, compared with or stored in. As a
// factor it has no unit, unless it's the value of one of the table's constants, as 14.5038 is, or
// the solver finds that it's a conversion or a count.
part of checker

type Number {
  value: Fraction?,                              // none if it isn't an exact fraction
  factor: Quantity = Quantity.of(Powers.one()),  // what it brings to a product
  own: Quantity? = none,                         // its unit outside a product, if it has a name
  // if it has a constant with a unit in it by name, its factor with no number read as another
  constants: Frozen<Quantity>? = none,
  is_scaled: Bool = false,  // whether it has a number in it too, so that `own` is just guessed
}

// Returns what a number brings to a product, if it's the value of one of the table's constants.
fn Checker.as_constant(
  edit self,
  value: Fraction,
  place: Place,
  is_bare: Bool = true,
) -> Quantity? {
  readings = labels.of_number(@known, value)
  label = try readings.first()

  // If 1000 could be a density or a conversion, there's too little evidence to choose.
  if readings.any(other => not @known.units.are_same(other.unit, label.unit)) { return @fresh() }

  fact = @fact(place, "{@excerpt(place)} {label.reason}")
  may_be_count = is_bare and labels.is_whole_conversion(@known, value)
  numeral = Numeral { value, unit: label.unit, fact, depth: @scopes[@current].depth, may_be_count }
  @solver.open(numeral, @solver.evidence.note(fact))
}

fn Checker.as_plain_factor(edit self, value: Fraction, place: Place) -> Quantity {
  @solver.open(Numeral {
    value: value.abs(),
    unit: Powers.one(),
    fact: @fact(place),
    depth: @scopes[@current].depth,
  })
}

fn Checker.literal(edit self, digits: Str, place: Place) -> Value {
  value = Fraction.parse(digits) else return :number(Number { value: none })
  :number(Number { value, factor: @as_constant(value, place) else @as_plain_factor(value, place) })
}

fn negated(value: Value) -> Value {
  :number(number) = value else return value
  :number(Number { ..number, value: number.value?.negated() })
}

// Returns an operand that a script multiplies or divides by.
fn Checker.as_factor(edit self, operand: Operand, is_divisor: Bool) -> Operand {
  if operand.value is :number(number) { @solver.note_factor(number.factor) }
  value = @as_used(operand) else copy operand.value
  if factor_of(value) is some(factor) { @solver.note_direction(factor, is_divisor) }
  Operand { ..operand, value }
}

// In `M_PER_FT ** 2`, it's the base that is one of the table's conversions.
fn Checker.as_base(edit self, base: Operand, exponent: Value) -> Operand {
  is_positive = exponent is :number(Number { value: some(value), .. }) and not value.is_negative()
  if not is_positive or not @is_conversion(base) { return copy base }
  Operand { ..base, value: @as_used(base) else base.value }
}

// Returns a number or a conversion with a note of where it's written, unless its parts have theirs.
fn Checker.as_used(edit self, operand: Operand) -> Value? {
  factor = try factor_of(operand.value)
  if not factor.uses.is_one() and @name_at(operand.place) is none { return none }
  (is_conversion, is_bare_number) = (@is_conversion(operand), is_bare(operand.value))
  if not is_conversion and not (is_bare_number and not factor.numerals.is_one()) { return none }
  unit = try @solver.known_unit(factor)
  use = Use { place: operand.place, unit, is_conversion, is_bare: is_bare_number }
  used = @solver.used(factor, use)
  if operand.value is :number(number) {
    :number(Number { ..number, factor: used })
  } else {
    :quantity(used)
  }
}

// Says whether this is one of the table's conversions, by name or by value.
fn Checker.is_conversion(edit self, operand: Operand) -> Bool {
  unit = @solver.known_unit(factor_of(operand.value) else return false) else return false
  if unit.is_one() or not @known.units.are_convertible(unit, Powers.one()) { return false }
  if @label_at(operand.place) is some(label) {
    return label.names_factor() and labels.is_listed(@known, unit)
  }

  operand.value is :number(Number { value: some(value), .. })
    and labels.of_number(@known, value.abs()).any(label => label.is_conversion)
}

// With a bare number in it the result is bare too, so `200 * PSI_PER_BAR` may be a pressure. But
// if it also has a constant in it, as `0.9 * MAWP` has, it's a scaled constant.
fn Checker.fold(edit self, left: Number, operator: Operator, right: Number, place: Place) -> Value {
  var number = Number {
    value: exact_result(left.value, operator, right.value),
    factor: @operate(left.factor, operator, right.factor, right.value)
      else Quantity.of(Powers.one()),
    own: @operate(left.own, operator, right.own, right.value),
    constants: @constants_in(left, operator, right, place).map(product => Frozen.of(product)),
  }

  // `0.9 * MAWP / TEST` is a ratio like any other, if one is in psi and the other in bar.
  if @is_amount(left) and @is_amount(right) and @known.is_uneven(number.factor.unit) {
    return :quantity(number.factor)
  }

  is_bare = left.own is none and right.own is none

  // `1 / n` is whatever `n` turns out to be, turned over.
  is_inverse = not number.factor.unknowns.is_one()
    and (number.value == right.value?.inverse() or number.value == left.value?.inverse())
  if not is_inverse {
    number.factor = @folded_factor(number, operator, is_bare, place)
  }

  number.is_scaled = number.constants is not none
    and number.own?.unknowns.is_one() != true
    and (is_number(:number(left)) or is_number(:number(right)))
  if number.is_scaled { number.own = @guess_for(number) }
  :number(number)
}

// Returns what the result of some arithmetic brings to a product, which may go by its value.
fn Checker.folded_factor(
  edit self,
  number: Number,
  operator: Operator,
  is_bare: Bool,
  place: Place,
) -> Quantity {
  var factor = number.factor
  value = number.value else return factor

  // `G / 10` converts kgf/cm² to bar, but it's just by chance that `0.3 * MAWP` is LDA's value.
  is_readable = number.constants is none
    or (not value.is_whole() and labels.of_number(@known, value).any(label => label.is_conversion))
  if is_readable and @as_constant(value, place, is_bare) is some(constant) {
    // The 24 in `1 / 24` may still be a count.
    is_same = not value.is_whole() and factor.unit == constant.unit and constant.unknowns.is_one()
    if is_same {
      for fact in @solver.evidence.facts(constant.reason) {
        @solver.note_echo(factor.numerals, fact)
      }
    }

    factor = if is_same {
      Quantity { ..constant, numerals: factor.numerals, uses: factor.uses }
    } else {
      constant
    }
  } else if operator is not :multiply | :divide
      and factor.unknowns.is_one()
      and factor.unit.is_one() {
    // `10 ** 3` is one number, while either part of `0.9 * 100` may be the conversion.
    factor = @as_plain_factor(value, place)
  }

  factor
}

fn Checker.operate(
  edit self,
  left: Quantity?,
  operator: Operator,
  right: Quantity?,
  right_value: Fraction?,
) -> Quantity? {
  match operator {
    :multiply => @solver.product(try left, try right, Fraction.whole(1))
    :divide | :floor_divide => @solver.product(try left, try right, Fraction.whole(-1))
    :power => (try left).raised(try right_value)
    :add | :subtract | :remainder => none
  }
}

fn exact_result(left: Fraction?, operator: Operator, right: Fraction?) -> Fraction? {
  (a, b) = (try left, try right)
  match operator {
    :add => a.plus(b)
    :subtract => a.minus(b)
    :multiply => a.times(b)
    :divide => a.over(b)
    :power => a.power(b)
    :floor_divide | :remainder => none
  }
}

// Returns what an unlabeled variable holds once it's given this number: an unknown to solve for.
fn Checker.named_number(edit self, number: Number, place: Place) -> Value {
  if number.is_scaled { return @named_constant(number, place) }
  if number.own is not none { return @noted_value(:number(number), place) }
  own = @fresh()
  held = @in_place_of(:number(number), own, place)
  value = number.value else return held
  if labels.of_number(@known, value).is_empty() { return held }

  // As a factor, `k = 14.5038` is the table's conversion. But `n = 24` could be anything, and so
  // could `TOL = 1e-5`, unless it's made of the table's names.
  is_inverse = labels.is_whole_conversion(@known, value) and not number.factor.numerals.is_one()
  factor = if value.is_whole() or is_inverse { own } else { @noted(number.factor, place) }
  :number(Number { value, factor, own })
}

fn is_bare(value: Value) -> Bool { value is :number(Number { own: none, .. }) }

// Returns one unknown for any of these, if they're all bare numbers. A list of them may be long, so
// only the first that could be a factor is noted.
fn Checker.any_number(edit self, numbers: [Operand]) -> Value? {
  if numbers.is_empty() or not numbers.all(number => is_bare(number.value)) { return none }
  quantity = @fresh()
  first = numbers.first_where(each => whole_number(each.value) != 0) else return :quantity(quantity)
  @in_place_of(first.value, quantity, first.place)
}
