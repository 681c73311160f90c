// What the checker finds.
import ./declarations { Declaration }
import ./fraction { Fraction }
import ./solver { Quantity }
import ./syntax { Expression, Node, Script }
import ./unit_table { UnitTable }
import ./units { Unit }

pub data Source {
  path: Text,  // as a report shows it
  import_paths: Paths,
  link_count: Size = 0,  // how many of those, at the end, are symbolic links
  script: Script,
  declarations: List<Declaration> = [],
}

// Each path by which a script was reached. Where two find an import as near, the first decides.
pub type Paths = List<Text> where it.size > 0

// An import that isn't followed, since it could mean any of the scripts in `fits`.
pub data UnclearImport { script: Size, line: Size, module: Text, fits: List<Size> }

// An expression in one of the sources.
pub data Place { script: Size, node: Node }

// Returns the place of an expression inside this one, which may not be in the script that's being
// checked.
pub fn Place.child(self, node: Node) -> Place { Place { script: @script, node } }

pub fn Place.expression(self, sources: [Source]) -> read Expression {
  from sources

  sources[@script].script.expressions[@node]
}

// Orders places by their script, their line and their column.
pub fn Place.position(self, sources: [Source]) -> (Size, Size, Size) {
  span = @expression(sources).span
  (@script, span.line, span.column)
}

// What a script does that needs two units to be the same.
pub table Action | verb: Str              | preposition: Str {
  add            | "adds"                 | "to"
  subtract       | "subtracts"            | "from"
  remainder      | "takes a remainder by" | "of"
  combine        | "combines"             | "with"
  compare        | "compares"             | "with"
  assign         | "assigns"              | "to"
  choose         | "may give"             | "in place of"
  pass           | "passes"               | "for"
  give_back      | "returns"              | "as"
}

pub data Side { place: Place, quantity: Quantity }

// The code to convert, which removes a clash if these two units measure the same thing.
pub data Remedy { place: Place, from: Unit, to: Unit }

// A factor that removes a clash if it's turned over.
pub data WrongWay { place: Place, is_divisor: Bool }

// The right side is the one that arrives: the term that's added, or the value that's assigned.
pub data Clash {
  at: Place,
  action: Action,
  left: Side,
  right: Side,
  remedy: Remedy,
  wrong_way: WrongWay? = none,  // what's suggested in place of the remedy
}

pub fn Clash.headline(self, known: UnitTable) -> Text {
  (left, right) = (unit_text(known, @left.quantity), unit_text(known, @right.quantity))
  "{@action.verb} {right} {@action.preposition} {left}"
}

// A variable that's given the number `value`, and that the script uses as a conversion which has
// another value. `margin = 1.1` is one if the script then says `a_psi = a_bar * margin`.
pub data WrongFactor { variable: Side, value: Fraction }

pub fn WrongFactor.headline(self, known: UnitTable) -> Text {
  number = @value.rounded_text() else @value.exact_text()
  "uses {number} as the conversion {known.units.written(@variable.quantity.unit)}"
}

// A variable where it's assigned, or a parameter.
pub data Variable { place: Place, verdict: Verdict }

// In a function, a unit may depend on the arguments. Those that its calls give it are listed.
pub type Verdict = known(Unit) | set_by_calls(List<Unit>) | unknown

pub fn Verdict.words(self, known: UnitTable) -> Text {
  match self {
    :known(unit) => unit_text(known, Quantity.of(unit))
    :set_by_calls(units) => {
      written = units.map(unit => unit_text(known, Quantity.of(unit)))
      "set by each call: {written.join(", ")}"
    }
    :unknown => "unknown"
  }
}

// An unknown part is written as ?, as in ?*m.
pub fn unit_text(known: UnitTable, quantity: Quantity) -> Text {
  unit = known.simplest(quantity.unit)
  written = known.units.written(unit)
  if quantity.unknowns.is_one() {
    return if unit.is_one() { "a pure number" } else { written }
  }

  if unit.is_one() { return "?" }
  if written.strip_prefix("1/") is some(divisor) { "?/{divisor}" } else { "?*{written}" }
}
