// Words the findings for the engineer.
import printf
import ./checker { Analysis }
import ./conversions { Step }
import ./evidence { Evidence, Reason }
import ./fraction { Fraction }
import ./labels
import ./findings {
  Clash, Place, Remedy, Side, Source, UnclearImport, Variable, WrongFactor, WrongWay, unit_text,
}
import ./powers { Powers }
import ./unit_table { UnitTable }
import ./units { Unit }

type Writer {
  known: read UnitTable,
  sources: [Source],
  evidence: read Evidence,
  plain_factors: List<(F64, Fraction)> = [],  // each with its distance from 1, for a quick look
  declared: Map<(Size, Size, Text), Unit> = Map(),  // by its comment's script and line
}

// Returns a paragraph for each clash, in the order of the scripts' lines.
pub fn of_findings(known: UnitTable, sources: [Source], analysis: Analysis) -> List<Text> {
  plain_factors =
    analysis.solver.plain_factors().map(value => (value.rough_logarithm().abs(), value))
  var writer = Writer { known, sources, evidence: analysis.solver.evidence, plain_factors }
  for script, source in sources {
    for each in source.declarations {
      writer.declared[(script, each.line, each.subject)] = each.unit
    }
  }

  clashes = analysis.clashes.map(clash => (clash.at, writer.clash(clash)))
  factors = analysis.wrong_factors.map(wrong => (wrong.variable.place, writer.wrong_factor(wrong)))
  (clashes + factors).sorted_by(((place, _)) => place.position(sources)).map(((_, text)) => text)
}

// Returns a line for each variable, in the order of the scripts' lines.
pub fn of_variables(known: UnitTable, sources: [Source], analysis: Analysis) -> Text {
  writer = Writer { known, sources, evidence: analysis.solver.evidence }
  variables = analysis.variables.sorted_by(variable => variable.place.position(sources))
  paragraph(Set.of(variables.map(variable => writer.variable(variable))).keys())
}

pub fn of_import(sources: [Source], unclear: UnclearImport) -> Text {
  fits = unclear.fits.map(script => sources[script].path).join(", ")
  location = "{sources[unclear.script].path}:{unclear.line}"
  "{location}: several scripts fit the import of {unclear.module}: {fits}"
}

fn Writer.variable(self, variable: Variable) -> Text {
  "{@location(variable.place)}: {@code(variable.place)} is {variable.verdict.words(@known)}"
}

fn Writer.opening(self, place: Place, headline: Str) -> List<Text> {
  ["{@location(place)}: {headline}", "    {@line_of(place)}"]
}

fn Writer.clash(self, clash: Clash) -> Text {
  opening = @opening(clash.at, clash.headline(@known))
  advice: List<Text> = if clash.wrong_way is some(factor) {
    [@turning(factor)]
  } else {
    @advice(clash.remedy)
  }

  paragraph(opening + @side(clash.left) + @side(clash.right) + advice)
}

fn Writer.turning(self, factor: WrongWay) -> Text {
  change = if factor.is_divisor {
    "multiply by it instead of dividing"
  } else {
    "divide by it instead of multiplying"
  }

  "  suggestion: `{@code(factor.place)}` on {@location(factor.place)} goes the wrong way: {change}"
}

fn Writer.wrong_factor(self, wrong: WrongFactor) -> Text {
  opening = @opening(wrong.variable.place, wrong.headline(@known))
  correction = "  that conversion is {@ratio(Powers.one(), wrong.variable.quantity.unit)}"
  paragraph(opening + @side(wrong.variable) + [correction])
}

fn Writer.advice(self, remedy: Remedy) -> List<Text> {
  (from, to) = (remedy.from, remedy.to)
  if not @known.units.are_convertible(from, to) {
    return ["  no conversion exists, since these measure different things"]
  }

  ["  suggestion: {@suggestion(remedy)}", "    that factor is {@ratio(from, to)}"]
}

fn Writer.suggestion(self, remedy: Remedy) -> Text {
  (from, to) = (remedy.from, remedy.to)
  action = "multiply `{@code(remedy.place)}` by"
  if conversions.find(@known, from, to) is some(steps) {
    return "{action} {@factor(steps, remedy.place)}"
  }

  missing = conversions.missing(@known, from, to)
  if @as_number(missing.unit) is some(number) {
    step = Step { name: @undeclared(number, remedy.place), exponent: missing.exponent }
    return "{action} {@factor([step], remedy.place)}"
  }

  line = "conversion NAME = {@known.units.written(missing.unit)}"
  factor = @factor([Step { name: "NAME", exponent: missing.exponent }], remedy.place)
  "add `{line}` to the table, and {action} {factor}"
}

fn Writer.factor(self, steps: [Step], beside: Place) -> Text {
  text = conversions.python_text(steps)
  divisor = text.strip_prefix("1 / ") else return text
  "{@undeclared("1", beside)} / {divisor}"
}

// Returns a spelling of the number that's still bare if it's written beside this code. After
// `p_bar > 1  # unitcheck: 1 = psi`, the 1 of `1 / PSI_PER_BAR` would be psi too.
fn Writer.undeclared(self, number: Str, beside: Place) -> Text {
  span = beside.expression(@sources).span
  for line in span.line..=span.end_line {
    unit = @declared.get((beside.script, line, "{number}")) else continue
    if number == "1" and unit.is_one() { continue }
    return @undeclared(if number.has('.') { "{number}0" } else { "{number}.0" }, beside)
  }

  "{number}"
}

// If kPa/bar were in the table, the 100 in `p_kpa = p_bar * 90 / 100` would be read as it, and the
// line would still clash. So there the conversion is written as a number.
fn Writer.as_number(self, conversion: Unit) -> Text? {
  value = try @known.units.ratio(Powers.one(), conversion)
  inverse = try value.inverse()
  distance = value.rough_logarithm().abs()
  is_in_use = @plain_factors.any(((other, number)) => {
    (other - distance).abs() < 0.01
      and (labels.stands_for(number, value) or labels.stands_for(number, inverse))
  })

  if not is_in_use { return none }
  if value.is_whole() { value.exact_text() } else { value.rounded_text() }
}

fn Writer.ratio(self, from: Unit, to: Unit) -> Text {
  exact = "exactly {@known.units.ratio_text(from, to)}"
  ratio = @known.units.ratio(from, to) else return exact
  if not ratio.is_whole() and ratio.rounded_text() is some(rounded) {
    "{exact}, or about {rounded}"
  } else {
    exact
  }
}

// A script's text mustn't be able to control the terminal.
fn paragraph(lines: [Text]) -> Text {
  lines.map(line => "{printf.replace_control_chars(line.replace("\t", " "))}\n").join("")
}

fn Writer.side(self, side: Side) -> List<Text> {
  heading = "  `{@code(side.place)}` is {unit_text(@known, side.quantity)}"
  [heading] + @lines_behind(side.quantity.reason)
}

// Quotes each line of evidence, unless a remark already says what matters about it.
fn Writer.lines_behind(self, reason: Reason) -> List<Text> {
  @evidence.facts(reason).map(fact => {
    source = @sources[fact.script]
    "    {source.path}:{fact.line}: {fact.remark else source.script.lines[fact.line - 1].trim()}"
  })
}

fn Writer.location(self, place: Place) -> Text {
  "{@sources[place.script].path}:{place.expression(@sources).span.line}"
}

fn Writer.line_of(self, place: Place) -> Str {
  @sources[place.script].script.lines[place.expression(@sources).span.line - 1].trim()
}

fn Writer.code(self, place: Place) -> Text {
  expression = place.expression(@sources)
  if expression.form is :variable(name) { return name }
  @sources[place.script].script.excerpt(expression.span)
}
