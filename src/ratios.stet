// Ratios whose units cancel in kind but not in size. The 0.9 in `whp_bar / rating_psi > 0.9` would
// take the unit bar/psi and hide the clash, so against such a ratio a bare number is a pure number.
part of checker

type Ratios {
  waiting: List<Suspect> = [],  // those whose unit is still unknown, in the current function
  clashed: List<Suspect> = [],
  marked: Set<Int> = Set(),  // the unknowns that have met a value that's straight from its label
}

// A bare number that's compared with the code at `ratio`, or is in a sum or a difference with it.
// `was_unknown`, `identity` and `reason` describe that code's value before any solving.
type Meeting {
  action: Action,
  ratio: Place,
  number: Operand,
  is_number_first: Bool,
  was_unknown: Bool,
  identity: Identity?,
  reason: Reason,
}

// A meeting, and the unit of what may turn out to be a ratio.
type Suspect { meeting: Frozen<Meeting>, quantity: Quantity, calls: Calls = (none, none) }

// The outermost call that a function's ratio has been copied for, and the next one inside that.
type Calls = (Place?, Place?)

fn Suspect.occasion(self) -> Occasion { Occasion { ratio: @meeting.ratio, calls: @calls } }

// Checks each number against the nearest values before and after it. Returns the first operand as a
// pure number, if it has clashed as one.
fn Checker.meet_numbers(edit self, action: Action, operands: [Operand]) -> Value? {
  if action is not :add | :subtract | :compare { return none }
  @meet_unknowns(operands)
  var latest: Operand? = none, waiting = List<Operand>(), first: Value? = none
  for operand in operands {
    if operand.value is :unknown { continue }
    if leaves_of(operand).all(member => member.value is :number(number) and number.acts_as_bare()) {
      if latest is some(value) { _ = @meet(action, value, operand, is_number_first: false) }
      waiting.push(operand)
      continue
    }

    for number in waiting {
      pure = @meet(action, operand, number, is_number_first: true)
      if number.place == operands[0].place { first = pure }
    }

    (latest, waiting) = (operand, [])
  }

  first
}

fn leaves_of(operand: Operand) -> List<Operand> { members_of(operand.value) else [copy operand] }

// Zero is the same in every unit, so it doesn't count.
fn first_bare_number(operands: [Operand]) -> Operand? {
  copy operands.flat_map(leaves_of)
    .first_where(each => is_bare(each.value) and whole_number(each.value) != 0)
}

// Zero is the same in every unit, and a scaled constant that's a ratio has a unit to compare.
fn Checker.can_clash_with_ratio(self, value: Value) -> Bool {
  :number(number) = value else panic("a ratio only meets numbers")
  whole_number(value) != 0 and (not is_scaled(value) or number.is_amount(@known))
}

// Either may be a list, but two lists needn't meet member by member.
fn Checker.meet(
  edit self,
  action: Action,
  values: Operand,
  numbers: Operand,
  is_number_first: Bool,
) -> Value? {
  if [values, numbers].all(each => members_of(each.value) is not none) { return none }
  nonzero = leaves_of(numbers).filter(number => @can_clash_with_ratio(number.value))
  var pure: Value? = none
  for ratio in leaves_of(values) {
    :quantity(quantity) = ratio.value else continue
    for number in nonzero {
      meeting = Frozen.of(Meeting {
        action,
        ratio: ratio.place,
        number,
        is_number_first,
        was_unknown: not quantity.unknowns.is_one(),
        identity: identity_of(quantity),
        reason: quantity.reason,
      })

      pure = @check_ratio(Suspect { meeting, quantity }) else pure
    }
  }

  pure
}

// Returns the number as a pure one if they clash. While the unit is unknown, the check waits.
fn Checker.check_ratio(edit self, suspect: Suspect) -> Value? {
  if @is_marked(suspect.quantity) or @holds_number(suspect.quantity) { return none }
  @meet_held_cell(suspect)
  (meeting, number) = (suspect.meeting, suspect.meeting.number.place)
  ratio = @solver.settle(suspect.quantity)
  guessed = @solver.as_ratio(@known.units, ratio)
  if not guessed.unknowns.is_one() or not @has_to_be_pure(guessed, meeting.number) {
    if not ratio.unknowns.is_one() {
      @ratios.waiting.push(suspect)
    } else if ratio.unit.is_one() {
      @settle_percentage(ratio, meeting)
    }

    return none
  }

  if @stand_ins.numbers.has(suspect.occasion()) { return none }
  reason = @solver.evidence.note(@number_fact(number))
  pure = Operand { value: :quantity(Quantity.of(Powers.one(), reason)), place: number }
  measured = Operand { value: :quantity(ratio), place: meeting.ratio }
  (left, right) = if meeting.is_number_first { (pure, measured) } else { (measured, pure) }
  sides = try @mismatch(left, right)
  @report(meeting.action, left, right, sides, right.place, ratio: meeting.ratio)
  @ratios.clashed.push(suspect)
  pure.value
}

// Once `margin` has been solved or declared as a pure number, the 100 in `1 + margin / 100`
// converts nothing. In `100 + 100 * margin` it still may.
fn Checker.settle_percentage(edit self, term: Quantity, meeting: Meeting) {
  if meeting.action is :compare or term.numerals.is_one() { return }
  if not meeting.was_unknown and not @is_declared_pure(term) { return }
  number = factor_of(meeting.number.value) else panic("a ratio only meets numbers")
  if number.unknowns.is_one() {
    _ = @solver.reconcile(@known, term, number, @fact(meeting.ratio))
  }
}

// Says whether this is a ratio that mustn't pass against the number with the unit that it has.
fn Checker.has_to_be_pure(edit self, ratio: Quantity, number: Operand) -> Bool {
  @known.is_uneven(ratio.unit)
    and @known.is_uneven(@solver.by_itself(@known, ratio).unit)
    and not @has_suffix(ratio)
    and not @is_conversion_of(number, ratio)
}

// Says whether a number is a ratio's conversion, or has that as a factor, as `0.9 / PSI_PER_BAR`
// does.
fn Checker.is_conversion_of(edit self, operand: Operand, ratio: Quantity) -> Bool {
  :number(number) = operand.value else panic("a ratio only meets numbers")
  unit = @solver.by_itself(@known, ratio).unit
  if number.value is some(value)
      and @known.is_value_of(value.abs(), unit)
      and (@known.units.ratio(Powers.one(), unit) is not some(exact)
        or labels.stands_for(value.abs(), exact)) {
    return true
  }

  // The `hours` in `0.9 * hours` is solved and then checked, as any named number is. But a number
  // that's unknown because it fits two constants never would be.
  factor = @solver.settle(number.factor)
  if not factor.unknowns.is_one() {
    return @holds_number(factor)
      and @solver.reconcile(@known, ratio, factor, @fact(operand.place)) is none
  }

  // Plain numbers on both sides, as in `10 * a_bar / b_kpa > 0.1`, don't make a conversion.
  @solver.could_agree(@known, if factor.unit.is_one() { Quantity.of(unit) } else { ratio }, factor)
}

// Says whether the table has a suffix for a ratio's unit, either way round, perhaps once a bare
// number has converted it.
fn Checker.has_suffix(edit self, ratio: Quantity) -> Bool {
  unit = @solver.by_itself(@known, ratio).unit
  @known.suffixed_ratios(unit).any(real => @solver.could_agree(@known, ratio, Quantity.of(real)))
}

// Says whether a value comes straight from a name that labels it, or has met one that does.
fn Checker.is_marked(self, quantity: Quantity) -> Bool {
  quantity.is_marked or (lone_unknown(quantity) is some(key) and @ratios.marked.has(key))
}

fn Checker.pass_mark(edit self, from: Quantity, to: Quantity) {
  if lone_unknown(to) is some(key) and @is_marked(from) { @ratios.marked.add(key) }
}

fn lone_unknown(quantity: Quantity) -> Int? {
  if quantity.unknowns.exponents.size != 1 or not quantity.unit.is_one() { return none }
  only = quantity.unknowns.exponents.entry_list()[0]
  if only.value.to_int() == 1 { only.key } else { none }
}

// Checks the waiting ratios again. Those whose unit is still unknown go on waiting.
fn Checker.recheck_ratios(edit self) {
  for suspect in replace(edit @ratios.waiting, []) { _ = @check_ratio(suspect) }
}

// A margin mustn't hide a clash, as it would in `margin * a_bar / b_psi > 1`. So where a named
// number is a ratio's last unknown, it's checked as the conversion that's missing.
fn Checker.finish_ratios(edit self) {
  @recheck_ratios()
  numbers = @numbers.by_unknown()
  for suspect in replace(edit @ratios.waiting, []) {
    var ratio = @solver.settle(suspect.quantity)
    if ratio.unknowns.exponents.size > 1 { ratio = @solver.by_guess(ratio) }
    [unknown] = ratio.unknowns.exponents.entry_list() else continue
    number = numbers.get(unknown.key) else continue
    rest = @noted(Quantity { ..ratio, unknowns: Powers.one() }, suspect.meeting.ratio)
    if not @has_to_be_pure(rest, suspect.meeting.number) { continue }
    quantity = rest.raised(unknown.value.negated().inverse() else panic("an exponent isn't zero"))
    @note_again(number, quantity)
  }
}

// At the end of a function, returns the ratios that wait for its calls. The others go on waiting,
// along with those from outside it.
fn Checker.ratios_for_calls(edit self, take outside: List<Suspect>) -> List<Suspect> {
  @recheck_ratios()
  var own = Map<(Place, Place, Text, Bool, Place?), Suspect>()
  for suspect in replace(edit @ratios.waiting, outside) {
    quantity = @solver.settle(suspect.quantity)
    if @solver.unknowns_deeper_than(quantity, @scopes[@current].depth - 1).is_empty() {
      @ratios.waiting.push(suspect)
      continue
    }

    // Calls that fan out would otherwise double the list at each level.
    unit = "{quantity.unknowns.written(key => "?{key}")} {@known.units.written(quantity.unit)}"

    // Each call has its own copy of a bare factor, though, and may read it in its own way.
    has_bare_factor = not quantity.numerals.is_one()
    call = if has_bare_factor { suspect.calls.0 } else { none }
    key = (suspect.meeting.ratio, suspect.meeting.number.place, unit, has_bare_factor, call)
    if own.has(key) { continue }
    identity = identity_of(suspect.quantity)
    own[key] = Suspect { ..suspect, quantity: Quantity { ..quantity, identity } }
  }

  own.values()
}

// Checks this call's copy of each ratio whose unit follows from its arguments or its result.
fn Checker.check_ratios_in_call(
  edit self,
  suspects: [Suspect],
  call: Place,
  edit renaming: Renaming,
) {
  for suspect in suspects {
    own = @solver.unknowns_deeper_than(suspect.quantity, renaming.deeper_than)
    if not own.all(key => renaming.copies.has(key) or @solver.has_guess(key)) { continue }
    quantity = @in_call(suspect.quantity, call, edit renaming)
    _ = @check_ratio(Suspect { meeting: suspect.meeting, quantity, calls: (call, suspect.calls.0) })
  }
}
