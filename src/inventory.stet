// The unit that was inferred for each variable.
part of checker

// An assignment or a parameter.
type Sighting { operand: Operand, scope: ScopeId }

fn Checker.sight(edit self, take operand: Operand) {
  @sightings.push(Sighting { operand, scope: @current })
}

fn Checker.inventory(edit self) -> List<Variable> {
  var variables = Map<Place, Variable>()
  for sighting in copy @sightings {
    (value, place) = (@element_of(sighting.operand.value), sighting.operand.place)
    if value is :text or is_definition(value) { continue }
    verdict = @verdict(value, sighting.scope)

    // In a loop over mixed items, a variable may have another unit in each pass.
    edit variable = variables.get_or_insert(place, Variable { place, verdict })
    if variable.verdict != verdict { variable.verdict = :unknown }
  }

  variables.values()
}

fn Checker.verdict(edit self, value: Value, scope: ScopeId) -> Verdict {
  quantity = quantity_of(value) else return :unknown
  if @listed_unit(quantity) is some(unit) { return :known(unit) }
  if value is :number(number) and @solver.known_unit(number.factor) is some(unit) {
    return :known(unit)
  }

  var units = List<Unit>()
  for call in copy @scopes[scope].calls {
    var renaming = copy call
    unit = @listed_unit(@solver.instantiate(quantity, edit renaming)) else continue
    if not units.any(other => @known.units.are_same(other, unit)) { units.push(unit) }
  }

  if units.is_empty() { :unknown } else { :set_by_calls(units) }
}

fn Checker.listed_unit(edit self, quantity: Quantity) -> Unit? {
  plain = @solver.by_itself(@known, quantity)
  @solver.known_unit(plain)
}
