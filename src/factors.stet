// Checking a number as a conversion. After `k = 1.1`, solving `p_psi = p_bar * k` makes k psi/bar,
// which would hide the clash. So the numbers that a script stores are noted as it's walked, and
// each one that's a conversion in the end has to have that conversion's value.
//
// Code that stores a value calls `note_store`, whatever the value is and whatever holds it.
part of checker

// A number, the unit of what holds it, and where to report it. Most are never conversions.
type StoredNumber {
  holder: Side,
  value: Fraction,
  is_named: Bool = false,  // whether its name says that it's a conversion, as BAR_TO_KPA does
  is_declared: Bool = false,
}

type StoredNumbers {
  noted: List<StoredNumber> = [],
  holders: Set<Identity> = Set(),  // the unlabeled values that have been given a nonzero number
}

// How a script stores a value. A wrong number is reported at an assignment's target, and otherwise
// where it's written.
type Store =
  | assignment(Operand)  // to a variable, an attribute, a labeled key or a keyword
  | argument(Operand)    // for this parameter of one of the scripts' functions
  | under(Place)         // as a member of this list or dictionary, or a result of this function
  | column(Text, Place)  // as in `df.loc[rows, "k"] = 1.1`, with its key and the whole target

fn Checker.note_store(edit self, store: Store, given: Operand) {
  match store {
    :assignment(target) if @label_at(target.place) is some(label) =>
      @note_labeled(target.place, label, given.value)
    :assignment(target) => @note_unlabeled(target.value, given.value, target.place)
    :argument(parameter) if not @is_labeled(parameter.place) =>
      @note_unlabeled(parameter.value, given.value, given.place)
    :argument(Operand { place, .. }) | :under(place) =>
      @note_declared(@name_at(place) else return, place, given)
    :column(key, place) => @note_declared(key, place, given)
  }
}

// Notes the number that's assigned to a name such as PSI_PER_BAR.
fn Checker.note_labeled(edit self, place: Place, label: Label, assigned: Value) {
  if not label.names_factor() { return }
  name = @name_at(place) else panic("a target that's labeled has a name")
  if label.is_declared {
    for leaf in leaves_of(Operand { value: assigned, place }) {
      @note_declared(name, place, Operand { ..leaf, place })
    }
  } else if assigned is :number(Number { value: some(value), .. }) {
    holder = Side { place, quantity: @from_label(name, label, place) }
    @numbers.noted.push(StoredNumber { holder, value, is_named: label.is_conversion })
  }
}

// Notes the numbers that are given to the name at `place`, if it's declared as a ratio.
fn Checker.note_declared(edit self, name: Str, place: Place, given: Operand) {
  for leaf in leaves_of(given) {
    value = @checked_value(leaf.value) else continue
    label = @label_of(name, place) else return
    if not label.is_declared or not @known.is_uneven(label.unit) { return }
    holder = Side { place: leaf.place, quantity: @from_label(name, label, place) }
    @numbers.noted.push(StoredNumber { holder, value, is_declared: true })
  }
}

fn Checker.note_unlabeled(edit self, holder: Value, given: Value, place: Place) {
  quantity = quantity_of(holder) else return
  is_nonzero = match given {
    :number(number) => number.value?.is_zero() == false
    :quantity(other) => @holds_number(other)
    else => false
  }

  if is_nonzero and lone_unknown(quantity) is some(key) { @numbers.holders.add(key) }
  if is_nonzero and quantity.identity is some(identity) { @numbers.holders.add(identity) }
  if @checked_value(given) is some(value) {
    @numbers.noted.push(StoredNumber { holder: Side { place, quantity }, value })
  }
}

// Returns the quantity that takes a number's place, so that its unit can be solved for.
fn Checker.in_place_of(edit self, number: Value, take quantity: Quantity, place: Place) -> Value {
  holder = Value.quantity(quantity)
  @note_unlabeled(holder, number, place)
  holder
}

// A number that a comment declares is its own holder, and is noted once for its line.
fn Checker.note_declared_numbers(edit self) {
  for script, source in @sources {
    for declaration in source.declarations {
      place = Place { script, node: declaration.nodes[0] }
      value = @written_value(place) else continue
      quantity = @from_label(declaration.subject, labels.of_comment(declaration, script), place)
      holder = Side { place, quantity }
      @numbers.noted.push(StoredNumber { holder, value, is_declared: true })
    }
  }
}

// Notes that a number also has to be right for this unit.
fn Checker.note_again(edit self, number: StoredNumber, take quantity: Quantity) {
  @numbers.noted.push(StoredNumber { ..number, holder: Side { ..number.holder, quantity } })
}

// Returns the value of a number that has to be right if it's used as a conversion.
fn Checker.checked_value(self, given: Value) -> Fraction? {
  :number(number) = given else return none
  if number.kind is :bare or number.is_scaled_amount(@known) { number.value } else { none }
}

// After `k = 100`, `k > 1` only compares two numbers, whatever k converts.
fn Checker.holds_number(self, quantity: Quantity) -> Bool {
  lone_unknown(quantity) is some(key) and @numbers.holders.has(key)
}

// Returns the first number that each unknown has been given.
fn StoredNumbers.by_unknown(self) -> Map<Int, StoredNumber> {
  var first = Map<Int, StoredNumber>()
  for number in reverse @noted {
    if lone_unknown(number.holder.quantity) is some(key) { first[key] = number }
  }

  first
}

// Returns each number that has been noted from this position on, and whose unit is still unknown.
fn Checker.unsolved_numbers(edit self, start: Size) -> List<StoredNumber> {
  var unsolved = List<StoredNumber>(), seen = Set<(Place, List<Int>)>()
  for number in copy @numbers.noted[start..] {
    unknowns = @solver.resolve(number.holder.quantity).unknowns.exponents.keys().sorted()
    if unknowns.is_empty() or seen.has((number.holder.place, unknowns)) { continue }
    seen.add((number.holder.place, unknowns))
    unsolved.push(number)
  }

  unsolved
}

// Notes this call's copy of each number whose unit has to do with its arguments or its result.
fn Checker.note_numbers_in_call(edit self, numbers: [StoredNumber], edit renaming: Renaming) {
  for number in numbers {
    unknowns = @solver.resolve(number.holder.quantity).unknowns.exponents
    if not unknowns.any((key, _) => renaming.copies.has(key)) { continue }
    @note_again(number, @solver.instantiate(number.holder.quantity, edit renaming))
  }
}

// Call this once the scripts have been walked.
fn Checker.wrong_factors(edit self) -> List<WrongFactor> {
  @note_declared_numbers()
  var wrong = Map<(Place, Text), WrongFactor>()
  for number in copy @numbers.noted {
    quantity = @conversion_missed_by(number) else continue
    (place, value) = (number.holder.place, number.value)

    // Each pass of a loop finds the same one again.
    found = WrongFactor { variable: Side { place, quantity }, value }
    _ = wrong.get_or_insert((place, value.exact_text()), found)
  }

  wrong.values()
}

// Returns the conversion that a number is used as, unless it may have the value that it has.
fn Checker.conversion_missed_by(edit self, number: StoredNumber) -> Quantity? {
  holder = number.holder
  value = number.value
  settled = @solver.as_ratio(@known.units, holder.quantity)
  if value.is_zero() or not settled.unknowns.is_one() { return none }
  ratio = @solver.by_itself(@known, settled)
  if not @known.is_uneven(ratio.unit) or @known.is_value_of(value.abs(), ratio.unit) { return none }

  // In `a_pa = a_bar * 100 * 1000 * margin`, the conversion is in the other numbers.
  if not settled.numerals.is_one() {
    alone = @as_plain_factor(value, holder.place)
    if @solver.reconcile(@known, settled, alone, @fact(holder.place)) is none { return none }
  }

  // A real ratio may have any value, unless its name or the table says that it's a conversion.
  is_real = @is_marked(holder.quantity) or @has_suffix(settled)
  is_free = is_real
    and (number.is_declared or not (number.is_named or labels.is_listed(@known, ratio.unit)))
  if is_free { none } else { ratio }
}
