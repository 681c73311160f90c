// Drawn scripts with calls, loops, branches and bare numbers. Each report is put to use: the script
// is cut down to the lines that it cites, or mended as it suggests, and then checked again.
import sim
import ./reports { Line, Report, Script, reports }
import ./samples { sample_table }

const opening = """
  import numpy as np
  def scaled(p):
    return p * 100
  def daily(q):
    return q * 24
  def plus(a, b):
    return a + b
  def over(p):
    return p > alarm_bar
  def check(p_psi):
    pass
  def gauge_bar(p):
    return p
  """

const pressures: List<Text> = ["a_bar", "b_bar", "a_psi", "a_kpa", "a_pa"]
const others: List<Text> = ["a_m", "a_ft", "a_m3h", "a_m3d", "a_bpd"]
const numbers: List<Text> = ["0.9", "2", "100", "1000", "24", "60", "14.5038", "6.895", "0.3048"]

fn draw_name(variables: [Text]) -> Text {
  if not variables.is_empty() and Sim.below(2) > 0 { return sim.one_of(variables) }
  sim.one_of(if Sim.below(4) < 3 { pressures } else { others })
}

fn draw_term(variables: [Text]) -> Text {
  name = draw_name(variables)
  match Sim.below(12) {
    0..=5 => name
    6 | 7 => "{name} * {sim.one_of(numbers)}"
    8 => "{name} / {sim.one_of(numbers)}"
    9 => "{name} {sim.one_of(["*", "/"])} PSI_PER_BAR"
    10 => "{sim.one_of(["scaled", "daily", "abs", "np.sqrt"])}({name})"
    else => "{name}.dropna().max()"
  }
}

// No line has more than one place where units meet, so a line and an item identify a clash.
fn draw_meeting(a: Str, b: Str) -> Text {
  sim.one_of([
    "{a} + {b}",
    "{a} < {b}",
    "plus({a}, {b})",
    "over({a})",
    "check({a})",
    "out_kpa = {a}",
    "np.clip({a}, {b}, None)",
  ])
}

fn draw_script() -> Script {
  var lines = opening.lines().map(line => "{line}"), variables = List<Text>()
  for at in 0..Sim.below(8) + 1 {
    (a, b, made) = (draw_term(variables), draw_term(variables), "v{at}")
    match Sim.below(11) {
      0 | 1 => lines.push("{made} = {a}")
      2 | 3 => lines.push(draw_meeting(a, b))
      4 => lines.push("{made} = {sim.one_of(["read()", "{a} - {b}", "max({a}, {b})"])}")
      5 => lines.extend(["{made} = {a}", "{made} *= {sim.one_of(numbers)}"])
      6 => lines.extend(["if c:", "  {made} = {a}", "else:", "  {made} = {b}"])
      7 => lines.push("{made} = {a} if c else {b}")
      8 => {
        lines.push("{made} = {draw_name(variables)} * {sim.one_of(numbers)}")
        lines.extend([draw_meeting(made, a), draw_meeting(b, made)])
      }
      else => {
        (list, item) = ("xs{at}", "x{at}")
        lines.extend(["{list} = [{a}, {b}]", "{made} = 0", "for {item} in {list}:"])
        term = sim.one_of([item, "{item} * {sim.one_of(numbers)}", "{item} ** 2", "scaled({item})"])
        meeting = draw_meeting(term, draw_name(variables))
        lines.push(sim.one_of(["  {made} += {term}", "  {meeting}"]))
      }
    }

    if lines.any(line => line.contains("{made} = ")) { variables.push(made) }
  }

  Script { path: "a.py", lines }
}

fn complaint(script: Script, report: Report, after: [Report]) -> Text {
  code = script.lines[opening.lines().size..].join("\n")
  "{code}\n{report.text}and afterward:\n{after.map(each => each.text).join("")}"
}

// Keeps a report's own line and those that it cites. Any other still reads its variables, since
// paths only have to agree if they're read, but it does nothing with them.
fn cut_down(script: Script, report: Report) -> Script {
  kept = [report.at] + report.sides.flat_map(side => side.cited)
  var cut = copy script
  for at, edit line in cut.lines {
    is_header = ["import ", "def ", "if c:", "else:"].any(start => line.starts_with(start))
    if is_header or kept.has(Line { path: script.path, number: at + 1 }) { continue }
    value = line.cut_text(" = ").1 else line
    variables = value.split_in(ascii_set(" ()[],.")).filter(word => word.starts_with("v"))
    indent = if line.starts_with(" ") { "  " } else { "" }
    line = if line.starts_with("for ") {
      "while c:"
    } else {
      "{indent}print({variables.join(", ")})"
    }
  }

  cut
}

// Which side comes first depends on whether a loop's other items are there to be told apart, and
// what a side's unknown part is called depends on the order of solving.
fn gist(report: Report) -> (Text, List<Text>) {
  units: List<Text> =
    report.sides.map(side => if side.unit.starts_with("?") { "?" } else { side.unit })
  ("{report.headline.cut(' ').0}", units.sorted())
}

fn weak_citations(script: Script) -> List<Text> {
  known = sample_table()
  reports(known, [script]).filter_map(report => {
    after = reports(known, [cut_down(script, report)])
    is_same = after.any(each => each.at == report.at and gist(each) == gist(report))
    if is_same { none } else { complaint(script, report, after) }
  })
}

test "the lines that a report cites make the same clash by themselves" (_run: u64) {
  expect weak_citations(draw_script()) == []
}

// A loop may have a clash on the same line for each of its items. Mending an item puts a
// parenthesis before it.
fn blames_another_item(after: Report, before: Report) -> Bool {
  (some(span), some(mended)) = (after.blamed, before.blamed) else return false
  is_same = if before.turn is none { span.column == mended.column + 1 } else { span == mended }
  span.line != after.at.number and span.line == mended.line and not is_same
}

// The one exception, which NOTES.md has as a known limit. Once it's converted, a value may pass
// through a function whose number another call has made a conversion from just that unit.
fn is_rescaled(after: Report, before: Report) -> Bool {
  remark = "a.py:3: 100 is read as the conversion"
  after.text.contains(remark) and not before.text.contains(remark)
}

fn failed_suggestions(script: Script) -> List<Text> {
  before = reports(sample_table(), [script])
  before.filter_map(report => {
    mended = report.turn?.applied([script]) else (try report.suggestion).applied([script])
    after = reports(sample_table(report.suggestion?.conversion else ""), mended)
    is_removed = after.all(each => {
      each.at != report.at or blames_another_item(each, report) or is_rescaled(each, report)
    })

    if is_removed { none } else { complaint(script, report, after) }
  })
}

test "a suggestion removes its clash" (_run: u64) { expect failed_suggestions(draw_script()) == [] }
