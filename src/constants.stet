// The table's constants, where a script scales them by numbers. As a factor `0.9 * MAWP` is in psi.
// Anywhere else that's just a guess, since its numbers may be amounts too.
part of checker

fn is_scaled(value: Value) -> Bool { value is :number(Number { is_scaled: true, .. }) }

// Says whether a scaled constant could only be a ratio by what its numbers supply. Against a ratio
// it then counts as a bare number.
fn Checker.is_scaled_amount(self, value: Value) -> Bool {
  value is :number(number) and number.is_scaled and @is_amount(number)
}

// Says whether a number has a constant in it, and isn't a pure number or a ratio.
fn Checker.is_amount(self, number: Number) -> Bool {
  number.constants is not none
    and not @known.units.are_convertible(number.factor.unit, Powers.one())
}

// Returns the `constants` of a product or a power.
fn Checker.constants_in(
  edit self,
  left: Number,
  operator: Operator,
  right: Number,
  place: Place,
) -> Quantity? {
  if left.constants is none and (right.constants is none or operator is :power) { return none }
  @operate(@as_plain(left, place), operator, @as_plain(right, place), right.value)
}

// Returns what a number brings to a product if it isn't taken for a constant by its value.
fn Checker.as_plain(edit self, number: Number, place: Place) -> Quantity {
  if number.constants is some(constants) { return constants }
  is_ratio = number.factor.unknowns.is_one()
    and @known.units.are_convertible(number.factor.unit, Powers.one())
  if is_ratio { return number.factor }
  @as_plain_factor(number.value else return Quantity.of(Powers.one()), place)
}

// Returns an unknown for a number that has a constant in it. The 9.81 in `RHO * 9.81 * LDA` is G,
// but the 1500 in `1500 * MAWP` needn't be LDA, so it has a guess for each.
fn Checker.guess_for(edit self, number: Number) -> Quantity {
  constants = number.constants else panic("it has a constant in it")
  @solver.guessed(@known.units, @scopes[@current].depth, [copy number.factor, constants])
}

// Returns what an unlabeled variable holds once it's given a scaled constant.
fn Checker.named_constant(edit self, number: Number, place: Place) -> Value {
  :number(noted) = @noted_value(:number(number), place) else panic("it stays a number")
  @in_place_of(:number(number), @guess_for(noted), place)
}

// Returns a quantity that has its unit, if that's known or guessed.
fn Checker.as_guessed(edit self, value: Value) -> Quantity? {
  guessed = @solver.by_guess(try quantity_of(value))
  if guessed.unknowns.is_one() { guessed } else { none }
}

// Says whether two members of a list share a unit if their guesses are right.
fn Checker.seem_alike(edit self, first: Value, second: Value) -> Bool {
  if @are_alike(first, second) { return true }
  (a, b) = (@as_guessed(first) else return false, @as_guessed(second) else return false)
  @known.units.are_same(a.unit, b.unit) and not @solver.may_differ(@known, a, b)
}
