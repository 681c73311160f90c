// A cell is an unlabeled column, key or attribute. Like other code whose value is just unknown, it
// has no unit to solve for, so it could stand in for a conversion unseen. The first run notes those
// that meet a bare number, and a survey then gives them an unknown each time that they're read.
part of checker

// `path` is the same for each read of one object's cell, until it's given another value.
type Cell { path: Text, key: Text }

// A bare number that some code meets, and the lines that lead there. It has nothing of a solver's.
type Encounter { number: Operand, lines: List<Fact> = [] }

// Code for a survey to follow. All the reads of a cell have the same `first_read`.
type Watch { encounter: Encounter, first_read: Place, key: Text? = none }

// The read of a cell whose value a variable or a parameter has been given.
type Held { read_at: Place, is_variable: Bool }

type Cells {
  reads: Map<Place, Cell> = Map(),
  assignments: Map<Text, Int> = Map(),        // how many values each cell has been given
  stored: Map<Text, List<Quantity>> = Map(),  // by key, what the scripts store in such a cell
  held: Map<Int, Held> = Map(),               // by the holder's unknown
  encounters: Map<Text, Encounter> = Map(),   // the first of each path
  watches: Map<Place, Watch> = Map(),         // for the very code that meets a number
  // reads whose variable meets a number, and is evidence enough
  left_to_variables: Set<Place> = Set(),
}

fn Checker.note_cell(edit self, owner: Operand, key: Str, place: Place) {
  name: Text = match owner.value {
    :quantity(quantity) => "{lone_unknown(quantity) else return}"
    :unknown => (@cells.reads.get(owner.place) else return).path
    :other_module => @excerpt(owner.place)
    else => return
  }

  path = "{name}[{key}]"
  @cells.reads[place] = Cell { path: "{path}{@cells.assignments.get(path) else 0}", key }
}

// Notes that the cell at `place` has another value, unless that's the old one cleaned or scaled.
fn Checker.renew_cell(edit self, place: Place, assigned: Operand) {
  cell = copy @cells.reads.get(place) else return
  if @read_behind(assigned.place) is some(source) and @cells.reads.get(source) == cell { return }
  @cells.assignments.increment("{cell.path.cut_last(']').0}]")
}

fn Checker.note_cell_value(edit self, key: Str, value: Value) {
  if factor_of(value) is some(factor) { @cells.stored.get_or_insert(key, []).push(factor) }
}

// Says whether the scripts store this very conversion or ratio in a cell with this key.
fn Checker.is_cell_value(edit self, key: Str, ratio: Quantity) -> Bool {
  (copy @cells.stored.get(key) else []).any(
    stored => @holds_number(stored) or @solver.could_agree(@known, ratio, stored)
  )
}

// Notes a variable or a parameter that's given a cell's value.
fn Checker.note_cell_holder(edit self, holder: Value, given: Operand, is_variable: Bool) {
  if given.value is :unknown
      and holder is :quantity(quantity)
      and lone_unknown(quantity) is some(key)
      and @read_behind(given.place) is some(place) {
    @cells.held[key] = Held { read_at: place, is_variable }
  }
}

// Returns the read of a cell that this code only cleans, or scales by a number.
fn Checker.read_behind(self, place: Place) -> Place? {
  inner: List<Node> = match @form_at(place) {
    :attribute(owner, "values") => [owner]
    _ if @cells.reads.has(place) => return place
    :negative(node) => [node]
    :binary(left, :multiply | :divide, right) => {
      others = [left, right].filter(node => not @is_unitless_literal(place.child(node)))
      if others.size == 1 { others } else { [] }
    }
    :call(_) if @tidied(place) is some(text) => [text]
    :call(call) => {
      callee = place.child(call.callee)
      if not keeps_unit(try builtin_named(:method, try @name_at(callee))) { return none }
      owners: List<Node> = if @form_at(callee) is :attribute(owner, _) { [owner] } else { [] }
      owners + call.arguments.first_items(1)
    }
    else => []
  }

  inner.filter_map(node => @read_behind(place.child(node))).first()
}

fn keeps_unit(step: Builtin) -> Bool { step is not :operates(_) | :tests_range | :scales(_) }

// Notes that each operand whose value is just unknown meets the first bare number among them.
fn Checker.meet_unknowns(edit self, operands: [Operand]) {
  for unknown in operands.filter(operand => operand.value is :unknown) {
    number = first_bare_number(operands) else return
    encounter = Encounter { number: @portable(number) else return }
    @cells.watches[unknown.place] = Watch { encounter, first_read: unknown.place }
    if @read_behind(unknown.place) is some(place) { @note_encounter(place, encounter) }
  }
}

// After `cut = df["cut"]`, the column meets whatever number the variable does.
fn Checker.meet_held_cell(edit self, suspect: Suspect) {
  held = copy @cells.held.get(lone_unknown(suspect.quantity) else return) else return
  number = @portable(suspect.meeting.number) else return
  @note_encounter(held.read_at, Encounter { number, lines: [@fact(held.read_at)] })
  if held.is_variable { @cells.left_to_variables.add(held.read_at) }
}

// Returns the number in a form that another run can use, unless it has a name of unknown unit in
// it.
fn Checker.portable(edit self, operand: Operand) -> Operand? {
  :number(number) = operand.value else panic("a ratio only meets numbers")
  factor = Quantity.of(try @listed_unit(number.factor))
  Operand { value: :number(Number { value: number.value, factor }), place: operand.place }
}

fn Checker.note_encounter(edit self, place: Place, encounter: Encounter) {
  path = (@cells.reads.get(place) else panic("it's the read of a cell")).path
  is_first = @cells.encounters.get(path) is not some(other)
    or encounter.number.place.position(@sources) < other.number.place.position(@sources)
  if is_first { @cells.encounters[path] = encounter }
}

// Returns what the surveys are to follow, once the first run is over.
fn Cells.watched(self) -> Map<Place, Watch> {
  var watched = copy @watches, first_reads = Map<Text, Place>()
  for place, cell in @reads {
    encounter = @encounters.get(cell.path) else continue
    if @left_to_variables.has(place) { continue }
    first_read = first_reads.get_or_insert(cell.path, place)
    watched[place] = Watch { encounter, first_read, key: cell.key }
  }

  watched
}

// Returns the value of watched code. Outside a survey it stays just unknown, unless it's pure.
fn Checker.watched_value(edit self, place: Place) -> Value {
  watch = copy @stand_ins.watched.get(place) else return :unknown
  if copy @stand_ins.places.get(watch.first_read) is some(purity) {
    quantity = @fresh()
    @make_pure(quantity, purity)
    return :quantity(quantity)
  }

  if @survey is none { return :unknown }
  quantity = @fresh()
  var reason: Reason = none
  for fact in watch.encounter.lines { reason = @solver.evidence.note(fact, reason) }
  meeting = Meeting {
    action: :compare,
    ratio: place,
    number: watch.encounter.number,
    is_number_first: false,
    was_unknown: true,
    identity: identity_of(quantity),
    reason,
  }

  @ratios.waiting.push(Suspect { meeting: Frozen.of(meeting), quantity })
  :quantity(quantity)
}

// At the end of a survey, takes a cell as pure in every read if it's pure in one. That may leave
// just one unknown in a product such as `(1 - df.cut) * (1 - df.loss)`.
fn Checker.share_pure_reads(edit self) {
  reads = (@survey else return).first_uses.filter_map((_, use) => {
    ((try @stand_ins.watched.get(use.0)).first_read, copy use.1)
  })

  var pure = Set<Place>()
  for (cell, quantity) in reads {
    if @solver.known_unit(quantity)?.is_one() == true { pure.add(cell) }
  }

  for (cell, quantity) in reads {
    if not pure.has(cell) { continue }
    _ = @solver.reconcile(@known, quantity, Quantity.of(Powers.one()), @fact(cell))
  }
}
