// Arithmetic on two numbers, whose result is a number too. Its value, its factor and its kind are
// each worked out from theirs.
part of checker

// A sum of numbers that have units has to agree like any other.
fn can_fold(left: Number, operator: Operator, right: Number) -> Bool {
  operator is not :add | :subtract | :remainder or (left.kind is :bare and right.kind is :bare)
}

fn Checker.fold(edit self, left: Number, operator: Operator, right: Number, place: Place) -> Value {
  var number = Number {
    value: exact_result(left.value, operator, right.value),
    factor: @operate(left.factor, operator, right.factor, right.value)
      else Quantity.of(Powers.one()),
  }

  own = @operate(left.own(), operator, right.own(), right.value)
  constants = @constants_in(left, operator, right, place)
  if @is_ratio_of_amounts(left, right, number.factor) { return :quantity(number.factor) }
  if number.value is some(value) and not number.inverts_an_unknown(left, right) {
    is_bare = left.kind is :bare and right.kind is :bare
    number.factor = @as_one_constant(value, number.factor, is_bare, constants is not none, place)
      else @as_one_number(value, number.factor, operator, place)
  }

  has_bare_number = left.acts_as_bare() or right.acts_as_bare()
  number.kind = @kind_with(number.factor, own, constants, has_bare_number)
  :number(number)
}

// `1 / n` is whatever `n` turns out to be, turned over, so its value says nothing.
fn Number.inverts_an_unknown(self, left: Number, right: Number) -> Bool {
  not @factor.unknowns.is_one()
    and (@value == right.value?.inverse() or @value == left.value?.inverse())
}

// Returns a result's factor, if it has the value of one of the table's constants.
fn Checker.as_one_constant(
  edit self,
  value: Fraction,
  product: Quantity,
  is_bare: Bool,
  has_constants: Bool,
  place: Place,
) -> Quantity? {
  // `G / 10` converts kgf/cm² to bar, but it's just by chance that `0.3 * MAWP` is LDA's value.
  is_readable = not has_constants
    or (not value.is_whole() and labels.of_number(@known, value).any(label => label.is_conversion))
  if not is_readable { return none }
  constant = try @as_constant(value, place, is_bare)

  // The 24 in `1 / 24` may still be a count.
  is_same = not value.is_whole() and product.unit == constant.unit and constant.unknowns.is_one()
  if not is_same { return constant }
  for fact in @solver.evidence.facts(constant.reason) { @solver.note_echo(product.numerals, fact) }
  Quantity { ..constant, numerals: product.numerals, uses: product.uses }
}

// `10 ** 3` is one number, while either part of `0.9 * 100` may be the conversion.
fn Checker.as_one_number(
  edit self,
  value: Fraction,
  product: Quantity,
  operator: Operator,
  place: Place,
) -> Quantity {
  is_one_number =
    operator is not :multiply | :divide and product.unknowns.is_one() and product.unit.is_one()
  if is_one_number { @as_plain_factor(value, place) } else { product }
}

// With a bare number in it a result is bare too, so `200 * PSI_PER_BAR` may be a pressure. But if
// it also has a constant in it, as `0.9 * MAWP` has, it's a scaled constant.
fn Checker.kind_with(
  edit self,
  factor: Quantity,
  take own: Quantity?,
  take constants: Quantity?,
  has_bare_number: Bool,
) -> NumberKind {
  product = take constants else return :named(take own else return :bare)
  if own is some(unit) and (unit.unknowns.is_one() or not has_bare_number) {
    return :constant(unit, Frozen.of(product))
  }

  :scaled(@guess_for(factor, product), Frozen.of(product))
}

fn Checker.operate(
  edit self,
  left: read Quantity?,
  operator: Operator,
  right: read Quantity?,
  right_value: Fraction?,
) -> Quantity? {
  match operator {
    :multiply => @solver.product(try left, try right, Fraction.whole(1))
    :divide | :floor_divide => @solver.product(try left, try right, Fraction.whole(-1))
    :power => (try left).raised(try right_value)
    :add | :subtract | :remainder => none
  }
}

fn exact_result(left: Fraction?, operator: Operator, right: Fraction?) -> Fraction? {
  (a, b) = (try left, try right)
  match operator {
    :add => a.plus(b)
    :subtract => a.minus(b)
    :multiply => a.times(b)
    :divide => a.over(b)
    :power => a.power(b)
    :floor_divide | :remainder => none
  }
}
