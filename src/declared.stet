// What the scripts' comments declare. It labels places in the code, since the same name or number
// means something else in another place.
part of checker

type Declared { labels: List<Label> = [], places: Map<Place, LabelId> = Map() }
type LabelId = Size  // a position in Declared.labels

fn Declared.of(sources: [Source]) -> Declared {
  var declared = Declared {}
  for script, source in sources {
    for declaration in source.declarations {
      id = declared.labels.size
      declared.labels.push(labels.of_comment(declaration, script))
      for node in declaration.nodes { declared.places[Place { script, node }] = id }
    }
  }

  declared
}

fn Checker.commented(self, place: Place) -> Label? {
  @declared.labels[try @declared.places.get(place)]
}

// A comment outranks all that the table says of a name.
fn Checker.label_of(self, name: Str, place: Place) -> Label? {
  @commented(place) else labels.of_value(@known, name)
}

// Returns the label of the name or the number at `place`.
fn Checker.label_at(self, place: Place) -> Label? {
  @commented(place) else labels.of_value(@known, try @name_at(place))
}

// A declared number is a quantity, as a labeled name is, so no rule for bare numbers reaches it.
fn Checker.declared_number(edit self, digits: Str, place: Place) -> Value? {
  :quantity(@from_label(digits, try @commented(place), place))
}

// Says whether this code is just a number, and hasn't been declared to have a unit.
fn Checker.is_unitless_literal(self, place: Place) -> Bool {
  @form_at(place) is :number(_) and (@commented(place)?.unit.is_one() else true)
}

// Returns an exponent or a position as a number, even if some of its numbers are declared.
fn Checker.as_written(self, operand: Operand) -> Value {
  if operand.value is :quantity(_) and @written_value(operand.place) is some(value) {
    return :number(Number { value })
  }

  operand.value
}

fn Checker.written_value(self, place: Place) -> Fraction? {
  match @form_at(place) {
    :number(digits) => Fraction.parse(digits)
    :negative(node) => @written_value(Place { ..place, node })?.negated()
    :binary(left, operator, right) => exact_result(
      try @written_value(Place { ..place, node: left }),
      operator,
      @written_value(Place { ..place, node: right }),
    )
    else => none
  }
}

// Notes each declared number once, in case its unit makes it a conversion.
fn Checker.note_declared_numbers(edit self) {
  for script, source in @sources {
    for declaration in source.declarations {
      place = Place { script, node: declaration.nodes[0] }
      value = @written_value(place) else continue
      quantity = @from_label(declaration.subject, labels.of_comment(declaration, script), place)
      @possible_factors.push(WrongFactor {
        variable: Side { place, quantity },
        value,
        is_declared: true,
      })
    }
  }
}
