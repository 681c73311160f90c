// Reading and assigning variables. A labeled variable always has its label's unit. Any other has
// the unit of the value that it was last given.
part of checker

type ScopeId = Size  // a position in Checker.scopes

type Scope {
  script: Size,
  depth: Size,  // how many functions are around its code
  parent: ScopeId? = none,
  body: Block? = none,  // if it's a script's or a class's
  class: ClassDetails? = none,
  method_of: ScopeId? = none,  // the class, if it's a method's
  outer_names: List<Text> = [],
  layers: List<Bindings> = [Map()],  // one more for each branch that's open
  is_reachable: Bool = true,
  loops: List<OpenLoop> = [],
  defined: List<RoutineId> = [],
  results: List<Operand> = [],
  captures: Captures = Map(),
  calls: List<Renaming> = [],  // one for each call, if it's a function's
}

// The variables of outer scopes that a function has read, and the slot that each had then.
type Captures = Map<(ScopeId, Text), SlotId>

fn Scope.lookup(self, name: Str) -> SlotId? {
  @layers.last_where(layer => layer.has(name))?.get(name)
}

fn Scope.bind(edit self, name: Str, slot: SlotId) { @layers[@layers.size - 1][name] = slot }

fn Scope.bindings_of(self, names: [Text]) -> Bindings {
  Map.of_pairs(names.filter_map(name => (name, try @lookup(name))))
}

fn Checker.new_scope(edit self, take scope: Scope) -> ScopeId {
  @scopes.push(scope)
  @scopes.size - 1
}

fn Checker.from_label(edit self, name: Str, label: Label, place: Place) -> Quantity {
  fact = label.comment else @fact(place, "{name} {label.reason}")
  reason = @solver.evidence.note(Fact { ..fact, is_declaration: label.is_declared })
  Quantity { ..Quantity.of(label.unit, reason), is_marked: not label.names_factor() }
}

// Says whether it takes a declaration to see that this is a pure number.
fn Checker.is_declared_pure(self, quantity: Quantity) -> Bool {
  quantity.unknowns.is_one()
    and quantity.unit.is_one()
    and @solver.evidence.has_declaration(quantity.reason)
}

// Returns the value that a name stands for, if it's labeled.
fn Checker.labeled(edit self, name: Str, place: Place) -> Value? {
  quantity = @from_label(name, try @label_of(name, place), place)
  constant = @known.constants.get(name) else return :quantity(quantity)
  has_unit = not constant.is_conversion and not quantity.unit.is_one()
  kind: NumberKind = if has_unit {
    :constant(quantity, Frozen.of(quantity))
  } else {
    :named(quantity)
  }

  :number(Number { value: constant.value, factor: quantity, kind })
}

// Returns the nearest scope that has this variable, or else the script's outermost.
fn Checker.owner_of(self, name: Str) -> ScopeId {
  var id = @current
  while @scopes[id].parent is some(parent)
      and (@scopes[id].lookup(name) is none or @scopes[id].outer_names.has(name)) {
    id = parent
  }

  id
}

fn Checker.read_variable(edit self, name: Str, place: Place) -> Value {
  owner = @owner_of(name)
  if is_never_an_amount(name) and @scopes[owner].lookup(name) is none { return :unknown }
  @read_from(owner, name, place)
}

fn Checker.read_from(edit self, owner: ScopeId, name: Str, place: Place) -> Value {
  slot = @slot_in(owner, name, place)
  value = @read_slot(slot, owner, place).value
  if hides_label(value) { return value }
  if @labeled(name, place) is some(labeled) { return labeled }
  if owner != @current { @scopes[@current].captures[(owner, name)] = slot }
  value
}

// A name that nothing has defined still means the same thing each time that it's used.
fn Checker.slot_in(edit self, owner: ScopeId, name: Str, place: Place) -> SlotId {
  if @scopes[owner].lookup(name) is some(slot) { return slot }
  value = Value.quantity(@solver.fresh(@scopes[owner].depth))
  slot = @new_slot(:holds(Operand { value, place }))
  @scopes[owner].layers[0][name] = slot
  slot
}

// A suffix on a function's name is about its result, and doesn't make the function a quantity. But
// what a library has may well be one, as `scipy.constants.atm` is.
fn hides_label(value: Value) -> Bool { is_definition(value) and value is not :library(_) }

fn is_definition(value: Value) -> Bool {
  value is :function(_)
    | :method(_)
    | :class(_)
    | :instance(_)
    | :module(_)
    | :library(_)
    | :other_module
}

// A function is only checked once, so what it reads from outside has to keep its unit.
fn Checker.recheck(edit self, captures: Captures) {
  for (owner, name), slot in captures {
    if owner != @current { @scopes[@current].captures[(owner, name)] = slot }
    latest = @scopes[owner].lookup(name) else continue
    if latest == slot { continue }
    captured = @held_in(slot)
    _ = @paths_agree(captured, @read_slot(latest, owner, captured.place))
  }
}

fn Checker.assign(edit self, target: Node, operand: Operand) {
  place = @place(target)
  match @form(target) {
    :variable(name) => @assign_variable(name, place, operand)
    :sequence(targets) => @unpack(targets, operand)
    :starred(inner) => @assign(inner, operand)
    :item(container, index) => @assign_item(container, index, place, operand)
    :slice(container, bounds) => @assign_slice(target, container, bounds, operand)
    :attribute(owner, name) => @assign_attribute(@evaluate(owner), name, place, operand)
    else => @give(:assign, @evaluate(target), operand)
  }
}

fn Checker.assign_variable(edit self, name: Str, place: Place, operand: Operand) {
  if @scopes[@current].outer_names.has(name) {
    return @assign_shared(@owner_of(name), name, place, operand)
  }

  if not hides_label(operand.value) and @labeled(name, place) is some(value) {
    target = Operand { value, place }
    @give(:assign, target, operand)
    @sight(target)
    @note_store(:assignment(target), operand)
    return @bind(name, Operand { value: :unknown, place })
  }

  // `INF = float("inf")` suits every unit, while `best = float("inf")` is waiting for one.
  if @is_blank(operand.place) and not @sources[@script()].script.reassigned.has(name) {
    return @bind(name, Operand { value: :unknown, place })
  }

  // A line such as `total += x` or `p *= 2` leaves the unit as it was, and isn't evidence for it.
  literal = if @is_in_pass() { @literal_of(operand) } else { none }
  if @scopes[@current].lookup(name) is some(slot)
      and @slots[slot] is :holds(held)
      and literal == @mixed.literals.get(slot) {
    if held.value == operand.value { return }
    if held.value is :quantity(before) and operand.value is :quantity(after) {
      Quantity { numerals, uses, is_marked, .. } = after
      if Quantity { ..before, numerals, uses, is_marked } == after {
        return @bind(name, Operand { value: operand.value, place: held.place })
      }

      if @scales(operand.place, name) {
        @solver.note_echo(after.numerals.over(before.numerals), @fact(place))
      }
    }
  }

  stored = Operand { value: @stored(@as_own_list(operand, place), place), place }
  @note_cell_holder(stored.value, operand, is_variable: true)
  if not @is_import(operand.place) { @sight(stored) }
  slot = @new_slot(:holds(stored))
  @scopes[@current].bind(name, slot)
  if literal is some(assigned) { @mixed.literals[slot] = assigned }
}

// Says whether this code just multiplies or divides a variable by a number.
fn Checker.scales(self, place: Place, name: Str) -> Bool {
  :binary(left, :multiply | :divide, right) = @form_at(place) else return false
  forms = [left, right].map(node => @form_at(place.child(node)))
  forms.has(:variable(name)) and forms.any(form => form is :number(_))
}

// Any function might set such a variable at any time, so it has one unit throughout.
fn Checker.assign_shared(edit self, owner: ScopeId, name: Str, place: Place, operand: Operand) {
  if is_definition(operand.value) and @outlives(operand.value, @scopes[owner].depth) {
    slot = @new_slot(:holds(operand))
    return @scopes[owner].bind(name, slot)
  }

  target = Operand { value: @as_ruled(@read_from(owner, name, place), place), place }
  @sight(target)
  @note_store(:assignment(target), operand)
  @give(:assign, target, operand)
}

fn Checker.bind(edit self, name: Str, take operand: Operand) {
  slot = @new_slot(:holds(operand))
  @scopes[@current].bind(name, slot)
}

// Returns what an unlabeled variable holds once it's given this value.
fn Checker.stored(edit self, value: Value, place: Place) -> Value {
  match value {
    :unknown => :quantity(@fresh())
    :number(number) => @stored_number(number, place)
    :tuple(members) | :bag(members) => @stored_list(value, members, place)
    else => @noted_value(value, place)
  }
}
