// Unknowns that come with a guess. `0.9 * MAWP` is in psi, but `1030 * G / 1e5` is a gradient, as
// its 1030 is a density. So each is an unknown that takes the unit of its constants if it meets
// that kind of quantity, and otherwise whatever unit it meets.
part of solver

// Returns an unknown with these guesses, of which the first is the likeliest.
pub fn Solver.guessed(edit self, units: Units, depth: Size, guesses: [Quantity]) -> Quantity {
  unknown = @fresh(depth)
  for guess in guesses { @add_guess(units, @unknowns.size - 1, guess) }
  unknown
}

// A second guess of one kind would never be taken.
fn Solver.add_guess(edit self, units: Units, key: Int, guess: Quantity) {
  settled = @settle(guess)
  if not settled.unknowns.is_one() { return }
  edit earlier = @guesses.get_or_insert(key, [])
  if not earlier.any(other => units.are_convertible(other.unit, settled.unit)) {
    earlier.push(settled)
  }
}

pub fn Solver.has_guess(self, key: Int) -> Bool { @guesses.has(key) }

// Replaces each unknown that has guesses with the one at this position, or else with its last.
pub fn Solver.by_guess(edit self, quantity: Quantity, position: Size = 0) -> Quantity {
  var guessed = @settle(quantity)
  for key, exponent in copy guessed.unknowns.exponents {
    guesses = @guesses.get(key) else continue
    guess = copy guesses[min(position, guesses.size - 1)]
    guessed.unknowns.multiply_by(key, exponent.negated())
    guessed = @product(guessed, guess, exponent)
  }

  @settle(guessed)
}

// Returns the position of the guesses that make a settled quantity's units cancel in kind.
fn Solver.fitting_guess(edit self, units: Units, ratio: Quantity) -> Size? {
  var count = 0
  for key, _ in ratio.unknowns.exponents { count = max(count, (try @guesses.get(key)).size) }
  for position in 0..count {
    if units.are_convertible(@by_guess(ratio, position).unit, Powers.one()) { return position }
  }

  none
}

// Is `settle`, but goes by the guesses if they make the quantity's units cancel in kind.
pub fn Solver.as_ratio(edit self, units: Units, quantity: Quantity) -> Quantity {
  settled = @settle(quantity)
  @by_guess(settled, @fitting_guess(units, settled) else return settled)
}

// Call this before reconciling two sides. If a guess makes them one kind of quantity, it's taken.
// If that needs several, it returns the sides as guessed and takes none, since each may still lack
// what its numbers supply, as in `1030 * G - 850 * G`.
pub fn Solver.try_guesses(
  edit self,
  units: Units,
  left: Quantity,
  right: Quantity,
  fact: Fact,
) -> Mismatch? {
  if @guesses.is_empty() { return none }
  ratio = @settle(@product(left, right, Fraction.whole(-1)))
  @keep_guesses(units, ratio, fact)
  position = try @fitting_guess(units, ratio)
  [key] = ratio.unknowns.exponents.keys()
    else return Mismatch { left: @by_guess(left, position), right: @by_guess(right, position) }

  unknown = Quantity { unknowns: Powers.of(key), unit: Powers.one() }
  _ = @equate(units, unknown, @by_guess(unknown, position), none)
  none
}

// Sees that taking `ratio` to be 1 loses no guess. Of unknowns at one depth, `solve` picks one with
// no guess if it can, so those with a guess move out to the others' depth.
fn Solver.keep_guesses(edit self, units: Units, ratio: Quantity, fact: Fact) {
  unknowns = ratio.unknowns.exponents.entry_list()
  others = unknowns.filter(unknown => not @has_guess(unknown.key))
  if others.map(other => @unknowns[other.key].depth).max() is some(depth) {
    for unknown in unknowns { @move_out(unknown.key, depth) }
  } else if unknowns is [first, second] {
    @pass_guesses(units, ratio, first, second, fact)
    @pass_guesses(units, ratio, second, first, fact)
  }
}

fn Solver.move_out(edit self, key: Int, depth: Size) {
  @unknowns[key].depth = min(@unknowns[key].depth, depth)
  prove every other: Int {
    identical(solution_of(@unknowns, other), solution_of(old @unknowns, other))
  }
}

// Gives one of a ratio's two unknowns what it would be by each of the other's guesses.
fn Solver.pass_guesses(
  edit self,
  units: Units,
  ratio: Quantity,
  from: Factor,
  to: Factor,
  fact: Fact,
) {
  rest = Quantity { ..ratio, unknowns: Powers.one(), reason: @evidence.note(fact, ratio.reason) }
  root = to.value.negated().inverse() else panic("an exponent in a product isn't zero")
  for guess in copy @guesses.get(from.key) else panic("both have guesses") {
    @add_guess(units, to.key, @product(rest, guess, from.value).raised(root))
  }
}

// A function's unknown has the same guesses in each call.
fn Solver.copy_of(edit self, key: Int, depth: Size) -> Powers {
  if @guesses.get(key) is some(guesses) { @guesses[@unknowns.size] = guesses }
  @fresh(depth).unknowns
}
