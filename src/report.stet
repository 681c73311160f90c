// Words the findings for the engineer.
import printf
import ./checker { Analysis }
import ./conversions { Step }
import ./evidence { Evidence, Reason }
import ./findings { Clash, Place, Remedy, Side, Source, Variable, WrongFactor, unit_text }
import ./powers { Powers }
import ./unit_table { UnitTable }
import ./units { Unit }

type Writer { known: read UnitTable, sources: [Source], evidence: read Evidence }

// Returns a paragraph for each clash, in the order of the scripts' lines.
pub fn of_findings(known: UnitTable, sources: [Source], analysis: Analysis) -> List<Text> {
  writer = Writer { known, sources, evidence: analysis.solver.evidence }
  clashes = analysis.clashes.map(clash => (clash.at, writer.clash(clash)))
  factors = analysis.wrong_factors.map(wrong => (wrong.variable.place, writer.wrong_factor(wrong)))
  (clashes + factors).sorted_by(((place, _)) => writer.position(place)).map(((_, text)) => text)
}

// Returns a line for each variable, in the order of the scripts' lines.
pub fn of_variables(known: UnitTable, sources: [Source], analysis: Analysis) -> Text {
  writer = Writer { known, sources, evidence: analysis.solver.evidence }
  variables = analysis.variables.sorted_by(variable => writer.position(variable.place))
  paragraph(Set.of(variables.map(variable => writer.variable(variable))).keys())
}

fn Writer.variable(self, variable: Variable) -> Text {
  "{@location(variable.place)}: {@code(variable.place)} is {variable.verdict.words(@known)}"
}

fn Writer.opening(self, place: Place, headline: Str) -> List<Text> {
  ["{@location(place)}: {headline}", "    {@line_of(place)}"]
}

fn Writer.clash(self, clash: Clash) -> Text {
  opening = @opening(clash.at, clash.headline(@known))
  paragraph(opening + @side(clash.left) + @side(clash.right) + @advice(clash.remedy))
}

fn Writer.wrong_factor(self, wrong: WrongFactor) -> Text {
  opening = @opening(wrong.variable.place, wrong.headline(@known))
  correction = "  that conversion is {@ratio(Powers.one(), wrong.variable.quantity.unit)}"
  paragraph(opening + @side(wrong.variable) + [correction])
}

fn Writer.advice(self, remedy: Remedy) -> List<Text> {
  (from, to) = (remedy.from, remedy.to)
  if not @known.units.are_convertible(from, to) {
    return ["  no conversion exists, since these measure different things"]
  }

  code = @code(remedy.place)
  suggestion = if conversions.find(@known, from, to) is some(steps) {
    "multiply `{code}` by {conversions.python_text(steps)}"
  } else {
    missing = conversions.missing(@known, from, to)
    line = "conversion NAME = {@known.units.written(missing.unit)}"
    factor = conversions.python_text([Step { name: "NAME", exponent: missing.exponent }])
    "add `{line}` to the table, and multiply `{code}` by {factor}"
  }

  ["  suggestion: {suggestion}", "    that factor is {@ratio(from, to)}"]
}

fn Writer.ratio(self, from: Unit, to: Unit) -> Text {
  exact = "exactly {@known.units.ratio_text(from, to)}"
  ratio = @known.units.ratio(from, to) else return exact
  if not ratio.is_whole() and ratio.rounded_text() is some(rounded) {
    "{exact}, or about {rounded}"
  } else {
    exact
  }
}

// A script's text mustn't be able to control the terminal.
fn paragraph(lines: [Text]) -> Text {
  lines.map(line => "{printf.replace_control_chars(line.replace("\t", " "))}\n").join("")
}

fn Writer.side(self, side: Side) -> List<Text> {
  heading = "  `{@code(side.place)}` is {unit_text(@known, side.quantity)}"
  [heading] + @lines_behind(side.quantity.reason)
}

// Quotes each line of evidence, unless a remark already says what matters about it.
fn Writer.lines_behind(self, reason: Reason) -> List<Text> {
  @evidence.facts(reason).map(fact => {
    source = @sources[fact.script]
    "    {source.path}:{fact.line}: {fact.remark else source.script.lines[fact.line - 1].trim()}"
  })
}

fn Writer.position(self, place: Place) -> (Size, Size, Size) {
  span = @sources[place.script].script.expressions[place.node].span
  (place.script, span.line, span.column)
}

fn Writer.location(self, place: Place) -> Text {
  "{@sources[place.script].path}:{@position(place).1}"
}

fn Writer.line_of(self, place: Place) -> Str {
  @sources[place.script].script.lines[@position(place).1 - 1].trim()
}

fn Writer.code(self, place: Place) -> Text {
  script = @sources[place.script].script
  expression = script.expressions[place.node]
  if expression.form is :variable(name) { name } else { script.excerpt(expression.span) }
}
