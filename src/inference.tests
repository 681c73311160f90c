// Drawn scripts with classes, imports and variables of unknown unit, checked against a model that
// knows only linear algebra. Each line's equation is a row of exponents.
import sim
import ./checker
import ./fraction { Fraction }
import ./powers { Powers }
import ./report
import ./reports { Line, Report, Script, reports }
import ./samples { source }
import ./unit_table { UnitTable }

const table_text = """
  unit bar
  unit psi = 0.0689476 bar
  unit m
  suffix _bar = bar
  suffix _psi = psi
  suffix _m = m
  conversion PSI_PER_BAR = psi/bar
  """

const library = """
  limit = read()
  def times(a, b):
    return a * b
  def plus(a, b):
    return a + b
  def is_over(p):
    return p > limit
  class Well:
    def __init__(self, depth):
      self.depth = depth
    def is_below(self, level):
      return level > self.depth
    @property
    def area(self):
      return self.depth ** 2
    @staticmethod
    def share(a, b):
      return a / b
  class Deep(Well):
    pass
  @dataclass
  class Reading:
    level: float
  """

const opening = """
  import lib, math
  from lib import Deep, Reading, plus, times as product
  well, reading = Deep(0), Reading(0)
  """

// The first columns are the table's units, the next are the library's, and the rest are variables.
const unit_names: List<Text> = ["bar", "psi", "m"]
const limit = 3
const depth = 4
const level = 5
const first_variable = 6
const line_count = 14

// The exponent of each column.
type Row = List<Fraction>

fn row_of(exponents: [(Int, Int)]) -> Row {
  var row = List.filled(first_variable + line_count, Fraction.whole(0))
  for (column, exponent) in exponents { row[column] = Fraction.whole(exponent) }
  row
}

fn combined(a: Row, b: Row, power: Fraction) -> Row {
  List.filled_by(a.size, at => a[at].plus(b[at].times(power)))
}

fn times(a: Row, b: Row, power: Int) -> Row { combined(a, b, Fraction.whole(power)) }
fn last_column(row: Row) -> Size? { row.find_last_where(exponent => not exponent.is_zero()) }
fn is_known(row: Row) -> Bool { (last_column(row) else 0) < unit_names.size }

// Says that the product in `row` is 1, to a reader who has seen the lines that it `needs`.
data Equation { row: Row, needs: List<Line> }

// Returns what's left of a product once the equations have removed all the columns that they can.
fn reduced(row: Row, equations: [Equation]) -> Row {
  var pivots = Map<Int, Row>()
  for equation in equations {
    rest = without_pivots(equation.row, pivots)
    if last_column(rest) is some(column) { pivots[column] = rest }
  }

  without_pivots(row, pivots)
}

fn without_pivots(row: Row, pivots: Map<Int, Row>) -> Row {
  var rest = row
  for column in reverse 0..row.size {
    pivot = pivots.get(column) else continue
    rest = combined(rest, pivot, rest[column].negated().over(pivot[column]) else panic("not zero"))
  }

  rest
}

// Returns none if the unit isn't known.
fn unit_of(row: Row, equations: [Equation]) -> Text? {
  rest = reduced(row, equations)
  if not is_known(rest) { return none }
  var unit = Powers.one()
  for key in 0..unit_names.size { unit.multiply_by(key, rest[key]) }
  if unit.is_one() { "a pure number" } else { unit.written(key => unit_names[key]) }
}

fn contradicts(row: Row, equations: [Equation]) -> Bool {
  unit_of(row, equations) is some(unit) and unit != "a pure number"
}

// A piece of code, and the lines of the library that give it its unit.
data Term { code: Text, row: Row, needs: List<Int> = [] }

// Two terms that have to have the same unit, and how a report words it.
data Meeting { left: Term, verb: Text, right: Term, preposition: Text }

// `value` is what the line gives to its variable, if that has a unit to go by.
data Step { code: Text, meeting: Meeting? = none, value: Term? = none }

fn column_term(code: Str, column: Int, needs: [Int] = []) -> Term {
  Term { code, row: row_of([(column, 1)]), needs }
}

fn draw_term(variables: [Term]) -> Term {
  if not variables.is_empty() and Sim.below(3) > 0 { return sim.one_of(variables) }
  sim.one_of([
    column_term("a_bar", 0),
    column_term("a_psi", 1),
    column_term("a_m", 2),
    Term { code: "(a_bar * PSI_PER_BAR)", row: row_of([(1, 1)]) },
    column_term("lib.limit", limit),
    column_term("well.depth", depth),
    Term { code: "well.area", row: row_of([(depth, 2)]), needs: [15] },
    column_term("reading.level", level),
  ])
}

fn giving(code: Str, row: Row, needs: [Int]) -> Step {
  Step { code, value: Term { code, row, needs } }
}

fn meeting(code: Str, left: Term, words: (Str, Str), right: Term) -> Step {
  Step { code, meeting: Meeting { left, verb: words.0, right, preposition: words.1 } }
}

// Returns an expression for a new variable, or else a statement.
fn draw_step(variables: [Term]) -> (Step, Bool) {
  (a, b) = (draw_term(variables), draw_term(variables))
  (both, pair) = (a.needs + b.needs, "{a.code}, {b.code}")
  root = combined(row_of([]), a.row, Fraction.parse("0.5") else panic("a number"))
  passes = ("passes", "for")
  assigns = ("assigns", "to")
  expressions = [
    Step { code: "read()" },
    Step { code: "readings['gauge']" },
    Step { code: "0" },
    giving("{a.code} * {b.code}", times(a.row, b.row, 1), both),
    giving("{a.code} / {b.code}", times(a.row, b.row, -1), both),
    giving("2 * {a.code}", a.row, a.needs),
    giving("math.sqrt({a.code})", root, a.needs),
    giving("product({pair})", times(a.row, b.row, 1), both + [3]),
    giving("well.share({pair})", times(a.row, b.row, -1), both + [18]),
    Step { ..meeting("{a.code} + {b.code}", a, ("adds", "to"), b), value: a },
    Step { ..meeting("plus({pair})", Term { ..a, needs: a.needs + [5] }, passes, b), value: a },
  ]

  statements = [
    meeting("{a.code} < {b.code}", a, ("compares", "with"), b),
    meeting("out_psi = {a.code}", column_term("", 1), assigns, a),
    meeting("lib.is_over({a.code})", column_term("", limit, [7]), passes, a),
    meeting("lib.limit = {a.code}", column_term("", limit), assigns, a),
    meeting("lib.Well({a.code})", column_term("", depth, [10]), passes, a),
    meeting("well.is_below(level={a.code})", column_term("", depth, [12]), passes, a),
    meeting("well.depth = {a.code}", column_term("", depth), assigns, a),
    meeting("Reading({a.code})", column_term("", level), assigns, a),
  ]

  if Sim.below(3) < 2 { (sim.one_of(expressions), true) } else { (sim.one_of(statements), false) }
}

fn in_library(numbers: [Int]) -> List<Line> {
  numbers.map(number => Line { path: "lib.py", number })
}

// A clash that the model expects, and the equations that come before it.
data Expected { at: Line, meeting: Meeting, equations: List<Equation> }

data Drawn {
  scripts: List<Script>,
  clashes: List<Expected>,
  equations: List<Equation>,
  variables: List<(Line, Term)>,
}

fn draw_scripts() -> Drawn {
  var lines = opening.lines().map(line => "{line}"), variables = List<(Line, Term)>()
  var equations = List<Equation>(), clashes = List<Expected>()
  for at in 0..line_count {
    line = Line { path: "a.py", number: lines.size + 1 }
    (step, is_expression) = draw_step(variables.map(((_, variable)) => variable))
    if step.meeting is some(met) {
      row = times(met.left.row, met.right.row, -1)
      if contradicts(row, equations) {
        clashes.push(Expected { at: line, meeting: met, equations })
      } else {
        equations.push(Equation {
          row,
          needs: [line] + in_library(met.left.needs + met.right.needs),
        })
      }
    }

    variable = column_term("v{at}", first_variable + at)
    if step.value is some(value) {
      row = times(variable.row, value.row, -1)
      equations.push(Equation { row, needs: [line] + in_library(value.needs) })
    }

    lines.push(if is_expression { "{variable.code} = {step.code}" } else { step.code })
    if is_expression { variables.push((line, variable)) }
  }

  scripts: List<Script> = [
    Script { path: "a.py", lines },
    Script { path: "lib.py", lines: library.lines().map(line => "{line}") },
  ]

  Drawn { scripts, clashes, equations, variables }
}

fn known() -> UnitTable {
  UnitTable.parse(table_text) catch e { panic("{e.message}") }
}

// Fails with the script, and with the report that's wrong about it.
fn Drawn.require(self, holds: Bool, what: Str, text: Str = "") {
  if holds { return }
  message = "{what}\n{@scripts[0].lines.join("\n")}\n{text}"
  panic("{message}")
}

// What an unknown part of a side is called depends on the order of solving.
fn is_named(said: Str, unit: Text?) -> Bool {
  if unit is some(name) { said == name } else { said.starts_with("?") }
}

test "just the clashes are reported, each with its action and both units" (_run: u64) {
  drawn = draw_scripts()
  found = reports(known(), drawn.scripts)
  drawn.require(
    found.map(each => each.at) == drawn.clashes.map(clash => clash.at),
    "the wrong lines are reported",
    found.map(each => each.text).join(""),
  )

  for at, clash in drawn.clashes {
    (met, said) = (clash.meeting, found[at])
    [left, right] = said.sides else panic("a clash has two sides")
    expect said.headline == "{met.verb} {right.unit} {met.preposition} {left.unit}"
    for (side, term) in [(left, met.left), (right, met.right)] {
      drawn.require(
        is_named(side.unit, unit_of(term.row, clash.equations)),
        "a unit is wrong",
        said.text,
      )
    }
  }
}

fn Expected.shown_by(self, cited: [Line]) -> List<Equation> {
  @equations.filter(equation => equation.needs.all(line => cited.has(line)))
}

test "the lines that are cited for a side are enough to work out its unit" (_run: u64) {
  drawn = draw_scripts()
  found = reports(known(), drawn.scripts)
  expect found.size == drawn.clashes.size
  for at, clash in drawn.clashes {
    (met, said) = (clash.meeting, found[at])
    for (side, term) in [(said.sides[0], met.left), (said.sides[1], met.right)] {
      is_enough = in_library(term.needs).all(line => side.cited.has(line))
        and is_named(side.unit, unit_of(term.row, clash.shown_by(side.cited)))
      drawn.require(is_enough, "too little is cited for `{side.code}`", said.text)
    }

    both = clash.shown_by(said.sides.flat_map(side => side.cited))
    drawn.require(
      contradicts(times(met.left.row, met.right.row, -1), both),
      "no clash is shown",
      said.text,
    )
  }
}

test "a variable is listed with a unit just if the script settles it" (_run: u64) {
  drawn = draw_scripts()
  sources = drawn.scripts.map(script => source(script.lines.join("\n"), script.path))
  analysis = checker.analyze(known(), sources, lists_variables: true)
  listed = report.of_variables(known(), sources, analysis)
  for (line, variable) in drawn.variables {
    unit = unit_of(variable.row, drawn.equations) else "unknown"
    wanted = "a.py:{line.number}: {variable.code} is {unit}"
    expect listed.lines().count(each => each.starts_with("a.py:{line.number}: v")) == 1
    drawn.require(listed.lines().has(wanted), "expected {wanted}", listed)
  }
}
