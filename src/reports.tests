// Reads reports back as an engineer would, and does what they suggest.
import ./checker { Analysis }
import ./report
import ./samples { declared_source }
import ./syntax { Span }
import ./unit_table { UnitTable }

pub data Script { path: Text, lines: List<Text> }
pub data Line { path: Text, number: Int }
pub data Side { code: Text, unit: Text, cited: List<Line> }

// `conversion` is a line for the table, if it needs one. `span` is where in `path` the code is.
pub data Suggestion { conversion: Text?, factor: Text, exact: Text, path: Text, span: Span }

// A factor that's said to go the wrong way.
pub data Turn { is_divisor: Bool, path: Text, span: Span }

// `blamed` is the code that would have to be converted, whether or not it can be.
pub data Report {
  text: Text,
  at: Line,
  headline: Text,
  sides: List<Side>,
  blamed: Span? = none,
  suggestion: Suggestion? = none,
  turn: Turn? = none,
}

// Returns the report of each clash, in the order that they're found, and then of each wrong factor.
pub fn reports(known: UnitTable, scripts: [Script]) -> List<Report> {
  sources = scripts.map(script => declared_source(known, script.lines.join("\n"), script.path))
  var analysis = checker.analyze(known, sources), found = List<Report>()
  clashes = replace(edit analysis.clashes, [])
  wrong_factors = replace(edit analysis.wrong_factors, [])
  for clash in clashes {
    analysis.clashes = [clash]
    (place, text) = (clash.remedy.place, report.of_findings(known, sources, analysis)[0])
    script = sources[place.script].script
    span = place.expression(sources).span
    suggestion = read_suggestion(text, script.excerpt(span), sources[place.script].path, span)
    turn = clash.wrong_way.map(factor => Turn {
      is_divisor: text.ends_with("multiply by it instead of dividing\n"),
      path: sources[factor.place.script].path,
      span: factor.place.expression(sources).span,
    })

    found.push(Report { ..read_report(text), blamed: span, suggestion, turn })
  }

  (analysis.clashes, analysis.wrong_factors) = ([], wrong_factors)
  found + report.of_findings(known, sources, analysis).map(text => read_report(text))
}

// Returns the number that it says to multiply by.
pub fn Report.suggested_number(self) -> F64? {
  (above, below) = (try @suggestion).exact.cut('/')
  (try above.to_float()) / (try (below else "1").to_float())
}

fn between(text: Str, before: Str, after: Str) -> Text? {
  "{(try text.cut_text(before).1).cut_text(after).0}"
}

fn read_line(text: Str) -> Line {
  [path, digits, ..] = text.trim().split(':').list() else panic("a line begins with its place")
  Line { path, number: digits.to_int() else panic("a line has a number") }
}

fn read_report(text: Str) -> Report {
  lines = text.lines()
  var sides = List<Side>()
  for line in lines[2..] {
    if between(line, "  `", "` is ") is some(code) {
      sides.push(Side { code, unit: line.cut_text("` is ").1 else "", cited: [] })
    } else if line.starts_with("    ") and not line.starts_with("    that factor") {
      sides[sides.size - 1].cited.push_unique(read_line(line))
    }
  }

  headline = lines[0].cut_text(": ").1 else panic("a report has a headline")
  Report { text, at: read_line(lines[0]), headline, sides }
}

fn read_suggestion(text: Str, code: Str, path: Str, span: Span) -> Suggestion? {
  if not text.contains("  suggestion: ") or text.contains(" goes the wrong way: ") { return none }
  Suggestion {
    conversion: between(text, "suggestion: add `", "` to the table"),
    factor: between(text, "multiply `{code}` by ", "\n") else panic("it names the code"),
    exact: between(text, "that factor is exactly ", "\n")?.cut(',').0 else panic("it has a value"),
    path,
    span,
  }
}

// Returns the scripts with the code multiplied by the factor. A variable that's being assigned is
// multiplied just afterward.
pub fn Suggestion.applied(self, scripts: [Script]) -> List<Script> {
  var changed = copy scripts
  edit script = changed.first_where(each => each.path == @path) else panic("it's in a script")
  edit line = script.lines[@span.line - 1]
  (head, code, tail) =
    (line[..@span.column], line[@span.column..@span.end_column], line[@span.end_column..])
  is_assigned = [" = ", " += ", " *= "].any(operator => tail.starts_with(operator))
  line = if is_assigned {
    (statement, comment) = line.cut('#')
    "{statement}; {code} = {code} * ({@factor}){if comment is some(text) { "  #{text}" } else { "" }}"
  } else {
    "{head}(({code}) * ({@factor})){tail}"
  }

  changed
}

// Returns the scripts with the other operator before the factor.
pub fn Turn.applied(self, scripts: [Script]) -> List<Script> {
  var changed = copy scripts
  edit script = changed.first_where(each => each.path == @path) else panic("it's in a script")
  edit line = script.lines[@span.line - 1]
  (before, after) = if @is_divisor { (u8('/'), "*") } else { (u8('*'), "/") }
  (head, some(gap)) = line[..@span.column].cut_last(before) else panic("it has an operator")
  if gap is not " " | "= " { panic("the factor doesn't go the way that the report says") }
  line = "{head}{after}{gap}{line[@span.column..]}"
  changed
}
