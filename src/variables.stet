// Reading and assigning variables. A labeled variable always has its label's unit. Any other has
// the unit of the value that it was last given.
part of checker

type ScopeId = Size  // a position in Checker.scopes

type Scope {
  script: Size,
  depth: Size,                       // how many functions are around its code
  layers: List<Bindings> = [Map()],  // one more for each branch that's open
  is_reachable: Bool = true,
  loops: List<OpenLoop> = [],
}

fn Scope.lookup(self, name: Str) -> SlotId? {
  @layers.last_where(layer => layer.has(name))?.get(name)
}

fn Scope.bind(edit self, name: Str, slot: SlotId) { @layers[@layers.size - 1][name] = slot }

fn Scope.bindings_of(self, names: [Text]) -> Bindings {
  Map.of_pairs(names.filter_map(name => (name, try @lookup(name))))
}

fn Checker.new_scope(edit self, take scope: Scope) -> ScopeId {
  @scopes.push(scope)
  @scopes.size - 1
}

fn Checker.from_label(edit self, name: Str, label: Label, place: Place) -> Quantity {
  Quantity.of(label.unit, @solver.evidence.note(@fact(place, "{name} {label.reason}")))
}

// Returns the value that a name stands for, if the table labels it.
fn Checker.labeled(edit self, name: Str, place: Place) -> Value? {
  quantity = @from_label(name, try labels.of_value(@known, name), place)
  constant = @known.constants.get(name) else return :quantity(quantity)
  :number(Number { value: constant.value, factor: quantity, own: quantity })
}

fn Checker.read_variable(edit self, name: Str, place: Place) -> Value {
  if @labeled(name, place) is some(value) { return value }
  if @scopes[@current].lookup(name) is some(slot) { return @settle(slot, @current, place).value }

  // The script doesn't define this name, but each use of it still means the same thing.
  value = Value.quantity(@fresh())
  slot = @new_slot(:holds(Operand { value, place }))
  @scopes[@current].layers[0][name] = slot
  value
}

fn Checker.assign(edit self, target: Node, operand: Operand) {
  :variable(name) = @form(target) else {
    _ = @evaluate(target)
    return
  }

  place = @place(target)
  if @labeled(name, place) is some(value) {
    return @require_same(:assign, Operand { value, place }, operand)
  }

  // A line such as `total += x` leaves the unit as it was, and isn't evidence for it.
  if @scopes[@current].lookup(name) is some(slot)
      and @slots[slot] is :holds(held)
      and held.value == operand.value {
    return
  }

  @bind(name, Operand { value: @stored(operand.value, place), place })
}

fn Checker.bind(edit self, name: Str, take operand: Operand) {
  slot = @new_slot(:holds(operand))
  @scopes[@current].bind(name, slot)
}

// Returns what an unlabeled variable holds once it's given this value.
fn Checker.stored(edit self, value: Value, place: Place) -> Value {
  match value {
    :unknown => :quantity(@fresh())
    :number(number) => @named_number(number, place)
    :quantity(quantity) => :quantity(@noted(quantity, place))
    :text => value
  }
}

fn Checker.noted(edit self, quantity: Quantity, place: Place) -> Quantity {
  Quantity { ..quantity, reason: @solver.evidence.note(@fact(place), quantity.reason) }
}
