// The table's constants, where a script scales them by numbers. As a factor `0.9 * MAWP` is in psi.
// Anywhere else that's just a guess, since its numbers may be amounts too.
part of checker

// `0.9 * MAWP / TEST` is a ratio like any other, if one is in psi and the other in bar.
fn Checker.is_ratio_of_amounts(self, left: Number, right: Number, product: Quantity) -> Bool {
  left.is_amount(@known) and right.is_amount(@known) and @known.is_uneven(product.unit)
}

// Returns a sum of two numbers, which is noted as a number if either is a scaled constant. So
// `1 + 0.001 * LDA` can't stand in for a conversion, any more than a named number can.
fn Checker.noted_sum(
  edit self,
  take sum: Value,
  left: Number,
  operator: Operator,
  right: Number,
  place: Place,
) -> Value {
  if not left.is_scaled_amount(@known) and not right.is_scaled_amount(@known) { return sum }
  :quantity(quantity) = sum else return sum
  number = Number { value: exact_result(left.value, operator, right.value) }
  @in_place_of(:number(number), quantity, place)
}

// Returns the `constants` of a product or a power.
fn Checker.constants_in(
  edit self,
  left: Number,
  operator: Operator,
  right: Number,
  place: Place,
) -> Quantity? {
  if left.constants() is none and (right.constants() is none or operator is :power) { return none }
  @operate(@as_plain(left, place), operator, @as_plain(right, place), right.value)
}

// Returns what a number brings to a product if it isn't taken for a constant by its value.
fn Checker.as_plain(edit self, number: Number, place: Place) -> Quantity {
  if number.constants() is some(constants) { return constants }
  is_ratio = number.factor.unknowns.is_one()
    and @known.units.are_convertible(number.factor.unit, Powers.one())
  if is_ratio { return number.factor }
  @as_plain_factor(number.value else return Quantity.of(Powers.one()), place)
}

// Returns an unknown for a number that has a constant in it. The 9.81 in `RHO * 9.81 * LDA` is G,
// but the 1500 in `1500 * MAWP` needn't be LDA, so it has a guess for each.
fn Checker.guess_for(edit self, factor: Quantity, constants: Quantity) -> Quantity {
  @solver.guessed(@known.units, @scopes[@current].depth, [copy factor, constants])
}

// Returns what an unlabeled variable holds once it's given a scaled constant.
fn Checker.stored_scaled(edit self, number: Number, place: Place) -> Value {
  noted = number.with_quantities(quantity => @noted(quantity, place))
  constants = noted.constants() else panic("it's a scaled constant")
  @in_place_of(:number(number), @guess_for(noted.factor, constants), place)
}

// Returns a quantity that has its unit, if that's known or guessed.
fn Checker.as_guessed(edit self, value: Value) -> Quantity? {
  guessed = @solver.by_guess(try quantity_of(value))
  if guessed.unknowns.is_one() { guessed } else { none }
}

// Says whether two members of a list share a unit if their guesses are right.
fn Checker.seem_alike(edit self, first: Value, second: Value) -> Bool {
  if @are_alike(first, second) { return true }
  (a, b) = (@as_guessed(first) else return false, @as_guessed(second) else return false)
  @known.units.are_same(a.unit, b.unit) and not @solver.may_differ(@known, a, b)
}
