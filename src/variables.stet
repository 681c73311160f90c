// Reading and assigning variables. A labeled variable always has its label's unit. Any other has
// the unit of the value that it was last given.
part of checker

type ScopeId = Size  // a position in Checker.scopes

// `depth` counts the functions around the scope's code.
type Scope { script: Size, depth: Size, variables: Map<Text, Value> = Map() }

fn Checker.new_scope(edit self, take scope: Scope) -> ScopeId {
  @scopes.push(scope)
  @scopes.size - 1
}

fn Checker.from_label(edit self, name: Str, label: Label, place: Place) -> Quantity {
  Quantity.of(label.unit, @solver.evidence.note(@fact(place, "{name} {label.reason}")))
}

// Returns the value that a name stands for, if the table labels it.
fn Checker.labeled(edit self, name: Str, place: Place) -> Value? {
  quantity = @from_label(name, try labels.of_value(@known, name), place)
  constant = @known.constants.get(name) else return :quantity(quantity)
  :number(Number { value: constant.value, factor: quantity, own: quantity })
}

fn Checker.read_variable(edit self, name: Str, place: Place) -> Value {
  if @labeled(name, place) is some(value) { return value }
  if @scopes[@current].variables.get(name) is some(value) { return value }

  // The script doesn't define this name, but each use of it still means the same thing.
  value = Value.quantity(@fresh())
  @scopes[@current].variables[name] = value
  value
}

fn Checker.assign(edit self, target: Node, operand: Operand) {
  :variable(name) = @form(target) else {
    _ = @evaluate(target)
    return
  }

  place = @place(target)
  if @labeled(name, place) is some(value) {
    return @require_same(:assign, Operand { value, place }, operand)
  }

  // A line such as `total += x` leaves the unit as it was, and isn't evidence for it.
  if @scopes[@current].variables.get(name) == operand.value { return }
  stored = @stored(operand.value, place)
  @scopes[@current].variables[name] = stored
}

// Returns what an unlabeled variable holds once it's given this value.
fn Checker.stored(edit self, value: Value, place: Place) -> Value {
  match value {
    :unknown => :quantity(@fresh())
    :number(number) => @named_number(number, place)
    :quantity(quantity) => :quantity(@noted(quantity, place))
    :text => value
  }
}

fn Checker.noted(edit self, quantity: Quantity, place: Place) -> Quantity {
  Quantity { ..quantity, reason: @solver.evidence.note(@fact(place), quantity.reason) }
}
