// What the scripts' comments declare. It labels places in the code, since the same name or number
// means something else in another place.
part of checker

type Declared {
  labels: List<Label> = [],
  places: Map<Place, LabelId> = Map(),
  members: Map<Member, LabelId> = Map(),
}

type LabelId = Size  // a position in Declared.labels

// A variable of a script or a class, which goes by its body.
type Member { script: Size, owner: Block, name: Text }

fn Declared.of(sources: [Source], catalog: Catalog) -> Declared {
  var declared = Declared {}
  for script, source in sources {
    for declaration in source.declarations {
      declared.labels.push(labels.of_comment(declaration, script))
      variable = scoping.Variable {
        name: declaration.subject,
        owner: declaration.owner,
        uses: declaration.nodes,
      }

      declared.label(script, variable, declared.labels.size - 1)
    }
  }

  declared.follow_imports(sources, catalog)
  declared
}

fn Declared.label(edit self, script: Size, variable: scoping.Variable, id: LabelId) {
  for node in variable.uses { @places[Place { script, node }] = id }
  if variable.owner is some(owner) { @members[Member { script, owner, name: variable.name }] = id }
}

fn Declared.has(self, script: Size, variable: scoping.Variable) -> Bool {
  if variable.owner is some(owner) {
    return @members.has(Member { script, owner, name: variable.name })
  }

  @places.has(Place { script, node: variable.uses[0] })
}

// Passes each declaration on to the variables that import it, unless they have their own.
fn Declared.follow_imports(edit self, sources: [Source], catalog: Catalog) {
  var pending = @members.keys().filter(member => member.owner == sources[member.script].script.body)
  if pending.is_empty() or sources.size == 1 { return }
  imports = Imports.of(sources, catalog)
  while pending.pop() is some(member) {
    id = @members.get(member) else panic("it has been labeled")
    for (script, variable) in imports.takers_of(member, sources) {
      if @has(script, variable) { continue }
      @label(script, variable, id)
      owner = sources[script].script.body
      if variable.owner == owner { pending.push(Member { script, owner, name: member.name }) }
    }
  }
}

// `named` and `starred` go by the script that's imported from, and give those that import.
type Imports {
  named: Map<(Size, Text), List<(Size, scoping.Variable)>> = Map(),
  starred: Map<Size, List<Size>> = Map(),
  outermost: Map<(Size, Text), scoping.Variable> = Map(),
}

fn Imports.of(sources: [Source], catalog: Catalog) -> Imports {
  var imports = Imports {}
  for importer, source in sources {
    for variable in scoping.variables(source.script) {
      if variable.owner == source.script.body {
        imports.outermost[(importer, variable.name)] = variable
      }

      for script in variable.imports.filter_map(module => catalog.find(source, module)) {
        imports.named.get_or_insert((script, variable.name), []).push((importer, variable))
      }
    }

    for block in source.script.blocks {
      for statement in block {
        :import_all(module, _) = statement else continue
        imports.starred.get_or_insert(catalog.find(source, module) else continue, []).push(importer)
      }
    }
  }

  imports
}

// A script that imports by * has the variable even if it never names it.
fn Imports.takers_of(self, member: Member, sources: [Source]) -> List<(Size, scoping.Variable)> {
  name = member.name
  var takers = copy @named.get((member.script, name)) else []
  if name.starts_with("_") { return takers }
  for script in @starred.get(member.script) else [] {
    unnamed = scoping.Variable { name, owner: sources[script].script.body }
    takers.push((script, copy @outermost.get((script, name)) else unnamed))
  }

  takers
}

// Notes that the code at `place` means this variable of a script or a class, as in `limits.top`.
fn Checker.reach(edit self, scope: ScopeId, name: Str, place: Place) {
  if @declared.labels.is_empty() { return }
  owner = @scopes[scope].body else panic("a script or a class has a body")
  @reached[place] = @declared.members.get(Member { script: @scopes[scope].script, owner, name })
}

fn Checker.commented(self, place: Place) -> Label? {
  id = if @reached.get(place) is some(member) { member } else { @declared.places.get(place) }
  @declared.labels[try id]
}

// A comment outranks all that the table says of a name.
fn Checker.label_of(self, name: Str, place: Place) -> Label? {
  @commented(place) else labels.of_value(@known, name)
}

// Returns the label of the name or the number at `place`.
fn Checker.label_at(self, place: Place) -> Label? {
  @commented(place) else labels.of_value(@known, try @name_at(place))
}

// A declared number is a quantity, as a labeled name is, so no rule for bare numbers reaches it.
fn Checker.declared_number(edit self, digits: Str, place: Place) -> Value? {
  :quantity(@from_label(digits, try @commented(place), place))
}

// Does `subject == 5000` or `subject in (0, 1)`, whose literals are bare unless they're declared.
fn Checker.compare_options(edit self, subject: Operand, options: [Operand]) {
  var others: List<Operand> = [subject]
  for option in options {
    if @solver.evidence.has_declaration(quantity_of(option.value)?.reason) {
      _ = @combine_arrays(:compare, [copy subject, option])
    } else {
      others.push(option)
    }
  }

  _ = @meet_numbers(:compare, others)
}

// Says whether this code is just a number, and hasn't been declared to have a unit.
fn Checker.is_unitless_literal(self, place: Place) -> Bool {
  @form_at(place) is :number(_) and (@commented(place)?.unit.is_one() else true)
}

// Returns an exponent or a position as a number, even if some of its numbers are declared.
fn Checker.as_written(self, operand: Operand) -> Value {
  if operand.value is :quantity(_) and @written_value(operand.place) is some(value) {
    return :number(Number { value })
  }

  operand.value
}

fn Checker.written_value(self, place: Place) -> Fraction? {
  match @form_at(place) {
    :number(digits) => Fraction.parse(digits)
    :negative(node) => @written_value(place.child(node))?.negated()
    :binary(left, operator, right) => exact_result(
      try @written_value(place.child(left)),
      operator,
      @written_value(place.child(right)),
    )
    else => none
  }
}
