// Branches in a pass. `if unit == "bar"` is how a loop converts each item by its own factor, so a
// pass only takes the branches that its item's literals allow.
part of checker

type Literal = text(Text) | number(Fraction) | flag(Bool)

fn Checker.is_in_pass(self) -> Bool { @scopes[@current].loops.any(open => open.pass is not none) }

fn Checker.literal_of(self, operand: Operand) -> Literal? {
  if operand.value is :number(Number { value: some(value), .. }) { return :number(value) }
  @literal_at(operand.place)
}

fn Checker.literal_at(self, place: Place) -> Literal? {
  match @form_at(place) {
    :text(text) => :text(text)
    :number(digits) => :number(try Fraction.parse(digits))
    :flag(flag) => :flag(flag)
    else => none
  }
}

// Returns the literal that a pass has given to a variable.
fn Checker.held_literal(self, node: Node) -> Literal? {
  :variable(name) = @form(node) else return @literal_at(@place(node))
  @mixed.literals.get(try @scopes[@current].lookup(name))
}

// Returns whether a condition holds in this pass, or none if it might go either way.
fn Checker.outcome_of(self, condition: Node) -> Bool? {
  if not @is_in_pass() { return none }
  :equality(equality) = @form(condition) else {
    return if @held_literal(condition) is some(:flag(flag)) { flag } else { none }
  }

  held = try @held_literal(equality.subject)
  var is_equal = false
  for option in equality.options {
    literal = try @literal_at(@place(option))

    // Python has rules of its own between kinds, such as that 0 is false.
    if (held, literal) is not (:text(_), :text(_))
        | (:number(_), :number(_))
        | (:flag(_), :flag(_)) {
      return none
    }

    is_equal = is_equal or literal == held
  }

  is_equal != equality.is_negated
}

// Says which of `count` alternatives may be taken. The first whose condition holds is the one.
fn Checker.possible(self, conditions: [Node], count: Size) -> List<Bool> {
  var is_open = true, possible = List<Bool>()
  for at in 0..count {
    outcome = if conditions.get(at) is some(condition) { @outcome_of(condition) } else { none }
    possible.push(is_open and outcome != false)
    if outcome == true { is_open = false }
  }

  possible
}

// Code that this item doesn't reach is still checked, but without the loop's variables.
fn Checker.hide_items(edit self) {
  @scopes[@current].layers.push(Map())
  for name in @scopes[@current].loops.flat_map(open => open.assigned) {
    slot = @new_slot(:one_of([]))
    @scopes[@current].bind(name, slot)
  }
}

fn Checker.show_items(edit self) { _ = @scopes[@current].layers.pop() }

// Does `a if c else b`.
fn Checker.choose(edit self, conditions: [Node], options: [Node]) -> Value {
  _ = @evaluate_all(conditions)
  var taken = List<Operand>()
  for at, is_possible in @possible(conditions, options.size) {
    if not is_possible { @hide_items() }
    option = @evaluate(options[at])
    if is_possible { taken.push(option) } else { @show_items() }
  }

  @one_of(taken)
}

fn Checker.one_of(edit self, options: [Operand]) -> Value {
  @merge(options)?.value else @any_number(options) else :unknown
}
