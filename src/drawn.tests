// Drawn scripts with calls, loops, branches and bare numbers. Each report is put to use: the script
// is cut down to the lines that it cites, or mended as it suggests, and then checked again.
import sim
import ./reports { Line, Report, Script, reports }
import ./samples { sample_table }

const opening = """
  import numpy as np
  def scaled(p):
    return p * 100
  def daily(q):
    return q * 24
  def plus(a, b):
    return a + b
  def over(p):
    return p > alarm_bar
  def check(p_psi):
    pass
  def gauge_bar(p):
    return p
  """

const pressures: List<Text> = ["a_bar", "b_bar", "a_psi", "a_kpa", "a_pa"]
const others: List<Text> = ["a_m", "a_ft", "a_m3h", "a_m3d", "a_bpd"]
const numbers: List<Text> = ["0.9", "2", "100", "1000", "24", "60", "14.5038", "6.895", "0.3048"]

fn draw_name(variables: [Text]) -> Text {
  if not variables.is_empty() and Sim.below(2) > 0 { return sim.one_of(variables) }
  sim.one_of(if Sim.below(4) < 3 { pressures } else { others })
}

fn draw_term(variables: [Text]) -> Text {
  name = draw_name(variables)
  match Sim.below(12) {
    0..=5 => name
    6 | 7 => "{name} * {sim.one_of(numbers)}"
    8 => "{name} / {sim.one_of(numbers)}"
    9 => "{name} {sim.one_of(["*", "/"])} PSI_PER_BAR"
    10 => "{sim.one_of(["scaled", "daily", "abs", "np.sqrt"])}({name})"
    else => "{name}.dropna().max()"
  }
}

// No line has more than one place where units meet, so a line and an item identify a clash.
fn draw_meeting(a: Str, b: Str) -> Text {
  sim.one_of([
    "{a} + {b}",
    "{a} < {b}",
    "plus({a}, {b})",
    "over({a})",
    "check({a})",
    "out_kpa = {a}",
    "np.clip({a}, {b}, None)",
  ])
}

fn draw_script() -> Script {
  var lines = opening.lines().map(line => "{line}"), variables = List<Text>()
  for at in 0..Sim.below(8) + 1 {
    (a, b, made) = (draw_term(variables), draw_term(variables), "v{at}")
    match Sim.below(11) {
      0 | 1 => lines.push("{made} = {a}")
      2 | 3 => lines.push(draw_meeting(a, b))
      4 => lines.push("{made} = {sim.one_of(["read()", "{a} - {b}", "max({a}, {b})"])}")
      5 => lines.extend(["{made} = {a}", "{made} *= {sim.one_of(numbers)}"])
      6 => lines.extend(["if c:", "  {made} = {a}", "else:", "  {made} = {b}"])
      7 => lines.push("{made} = {a} if c else {b}")
      8 => {
        lines.push("{made} = {draw_name(variables)} * {sim.one_of(numbers)}")
        lines.extend([draw_meeting(made, a), draw_meeting(b, made)])
      }
      else => {
        (list, item) = ("xs{at}", "x{at}")
        lines.extend(["{list} = [{a}, {b}]", "{made} = 0", "for {item} in {list}:"])
        term = sim.one_of([item, "{item} * {sim.one_of(numbers)}", "{item} ** 2", "scaled({item})"])
        meeting = draw_meeting(term, draw_name(variables))
        lines.push(sim.one_of(["  {made} += {term}", "  {meeting}"]))
      }
    }

    if lines.any(line => line.contains("{made} = ")) { variables.push(made) }
  }

  Script { path: "a.py", lines }
}

fn complaint(script: Script, report: Report, after: [Report]) -> Text {
  code = script.lines[opening.lines().size..].join("\n")
  "{code}\n{report.text}and afterward:\n{after.map(each => each.text).join("")}"
}

// Keeps a report's own line and those that it cites. Any other still reads its variables, since
// paths only have to agree if they're read, but it does nothing with them.
fn cut_down(script: Script, report: Report) -> Script {
  kept = [report.at] + report.sides.flat_map(side => side.cited)
  var cut = copy script
  for at, edit line in cut.lines {
    is_header = ["import ", "def ", "if c:", "else:"].any(start => line.starts_with(start))
    if is_header or kept.has(Line { path: script.path, number: at + 1 }) { continue }
    code = line.cut('#').0
    value = code.cut_text(" = ").1 else code
    variables = value.split_in(ascii_set(" ()[],.")).filter(word => word.starts_with("v"))
    indent = if line.starts_with(" ") { "  " } else { "" }
    line = if line.starts_with("for ") {
      "while c:"
    } else {
      "{indent}print({variables.join(", ")})"
    }
  }

  cut
}

// Which side comes first depends on whether a loop's other items are there to be told apart, and
// what a side's unknown part is called depends on the order of solving.
fn gist(report: Report) -> (Text, List<Text>) {
  units: List<Text> =
    report.sides.map(side => if side.unit.starts_with("?") { "?" } else { side.unit })
  ("{report.headline.cut(' ').0}", units.sorted())
}

fn weak_citations(script: Script, names: Str = "") -> List<Text> {
  known = sample_table(names)
  reports(known, [script]).filter_map(report => {
    after = reports(known, [cut_down(script, report)])
    is_same = after.any(each => each.at == report.at and gist(each) == gist(report))
    if is_same { none } else { complaint(script, report, after) }
  })
}

test "the lines that a report cites make the same clash by themselves" (_run: u64) {
  expect weak_citations(draw_script()) == []
}

// A loop may have a clash on the same line for each of its items. Mending an item puts a
// parenthesis before it.
fn blames_another_item(after: Report, before: Report) -> Bool {
  (some(span), some(mended)) = (after.blamed, before.blamed) else return false
  is_same = if before.turn is none { span.column == mended.column + 1 } else { span == mended }
  span.line != after.at.number and span.line == mended.line and not is_same
}

// The one exception, which NOTES.md has as a known limit. Once it's converted, a value may pass
// through a function whose number another call has made a conversion from just that unit.
fn is_rescaled(after: Report, before: Report) -> Bool {
  remark = "a.py:3: 100 is read as the conversion"
  after.text.contains(remark) and not before.text.contains(remark)
}

fn failed_suggestions(script: Script, names: Str = "") -> List<Text> {
  before = reports(sample_table(names), [script])
  before.filter_map(report => {
    mended = report.turn?.applied([script]) else (try report.suggestion).applied([script])
    after = reports(sample_table(names + (report.suggestion?.conversion else "")), mended)
    is_removed = after.all(each => {
      each.at != report.at or blames_another_item(each, report) or is_rescaled(each, report)
    })

    if is_removed { none } else { complaint(script, report, after) }
  })
}

test "a suggestion removes its clash" (_run: u64) { expect failed_suggestions(draw_script()) == [] }

// Each labeled name that a drawn script may read, its unit, and a number to write in its place.
// Those are numbers that would be read as something else if they were bare.
const labeled: List<(Text, Text, Text)> = [
  ("a_bar", "bar", "1e2"),
  ("b_bar", "bar", "24.0"),
  ("alarm_bar", "bar", "5000"),
  ("a_psi", "psi", "1"),
  ("a_kpa", "kPa", "14.504"),
  ("a_pa", "Pa", "1e3"),
  ("a_m3h", "m^3/h", "60.0"),
  ("a_m3d", "m^3/d", "9.80665"),
  ("a_m", "m", "3600"),
  ("a_ft", "ft", "0.30480"),
  ("a_bpd", "bbl/d", "6.2898"),
]

fn commented(line: Str, entries: [Text]) -> Text {
  if entries.is_empty() { "{line}" } else { "{line}  # unitcheck: {entries.join(", ")}" }
}

// Returns the script and more lines for its table, with each suffix replaced by a declaration: in
// the table, in a comment on a later line, or as a number. A name may have a misleading suffix.
fn with_declarations(script: Script, endings: [Text] = ["x", "_s"]) -> (Script, Text) {
  var lines = script.lines, entries = script.lines.map(_ => List<Text>()), names = ""
  for at, (name, unit, number) in labeled + [("out_kpa", "kPa", ""), ("p_psi", "psi", "")] {
    renamed = "n{at}{sim.one_of(endings)}"
    way = if number.is_empty() { Sim.below(2) } else { Sim.below(3) }
    for position, edit line in lines {
      if not line.contains(name) { continue }
      line = line.replace(name, if way == 2 { "({number})" } else { renamed })
      if way == 2 { entries[position].push("{number} = {unit}") }
      if way == 1 and line.starts_with("def ") { entries[position].push("{renamed} = {unit}") }
    }

    if way == 0 { names += "name {renamed} = {unit}\n" }
    if way == 1 {
      lines.push("{renamed} = read()")
      entries.push(["{renamed} = {unit}"])
    }
  }

  (
    Script { ..script, lines: List.filled_by(lines.size, at => commented(lines[at], entries[at])) },
    names,
  )
}

fn outline(found: [Report]) -> List<(Int, Text, Text?, Bool?)> {
  found.map(each => (each.at.number, each.headline, each.suggestion?.exact, each.turn?.is_divisor))
}

test "declarations get the reports and the advice that suffixes do" (_run: u64) {
  script = draw_script()
  (declared, names) = with_declarations(script)
  expect (declared.lines, outline(reports(sample_table(names), [declared])))
    == (declared.lines, outline(reports(sample_table(), [script])))
}

test "a clash cites each comment that it rests on" (_run: u64) {
  // Cutting a comment has to leave its name unknown, and not with a suffix's other unit.
  (script, names) = with_declarations(draw_script(), endings: ["x"])
  expect weak_citations(script, names) == []
}

test "a suggestion removes its clash, also with declarations" (_run: u64) {
  (script, names) = with_declarations(draw_script())
  expect failed_suggestions(script, names) == []
}
