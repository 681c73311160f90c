// A script's comments that declare units, as `# unitcheck: 30 = d` does.
import scan
import ./amounts { UnknownUnit, read_amount }
import ./syntax { Comment, Node, Script }
import ./unit_table { UnitTable }
import ./units { Unit }

// `nodes` are all the places where the subject stands, and `line` is the comment's.
pub data Declaration { subject: Text, unit: Unit, line: Size, nodes: List<Node> }

pub data Refusal { line: Size, message: Text }

// Returns each thing that's declared once, or refuses the first comment that's amiss.
pub fn of_script(known: UnitTable, script: Script) -> List<Declaration> {
  if script.comments.is_empty() { return [] }
  numbers = numbers_by_line(script)

  // Each goes by the first of its nodes.
  var found = Map<Node, Declaration>()
  for comment in script.comments {
    line = comment.line
    for entry in entries_of(comment) {
      (subject, unit) = read_entry(known, entry, line)
      nodes = numbers.get((line, subject))
        else fail Refusal { line, message: "{subject} isn't a number on this line" }
      first = found.get_or_insert(nodes[0], Declaration { subject, unit, line, nodes })
      if not known.units.are_same(first.unit, unit) {
        message =
          "{subject} is already declared as {known.units.written(first.unit)} on line {first.line}"
        fail Refusal { line, message }
      }
    }
  }

  found.values()
}

// Returns each `subject = unit`. On a line with no code, whatever follows a second # has been
// commented out.
fn entries_of(comment: Comment) -> List<Text> {
  parts = comment.text.split('#').map(part => part.trim())[1..]
  if comment.is_alone and not parts[0].starts_with("unitcheck:") { return [] }
  parts
    .filter_map(part => part.strip_prefix("unitcheck:"))
    .flat_map(list => list.split(',').map(entry => "{entry}"))
}

fn read_entry(known: UnitTable, entry: Str, line: Size) -> (Text, Unit) {
  (before, after) = entry.cut('=')
  subject = before.trim()
  if subject.is_empty() or after is none {
    fail Refusal { line, message: "expected a name or a number, then = and its unit" }
  }

  var input = scan.new(after else "")
  amount = {
    whole = read_amount(edit input, known.positions)
    input.expect_end()
    whole
  } catch e {
    message: Text = match e {
      scan.ParseError(error) => "the unit of {subject} can't be read: {error.message}"
      UnknownUnit(unit) => "the table has no unit named {unit.name}"
      TooDeep(_) => "the parentheses are nested too deeply"
    }

    fail Refusal { line, message }
  }

  if amount.number.to_int() != 1 {
    fail Refusal { line, message: "{subject} is given a unit, with no number" }
  }

  ("{subject}", amount.unit)
}

// Returns the numbers on each line that has a comment, by that line and their spelling.
fn numbers_by_line(script: Script) -> Map<(Size, Text), List<Node>> {
  lines = Set.of(script.comments.map(comment => comment.line))
  var numbers = Map<(Size, Text), List<Node>>()
  for node, expression in script.expressions {
    span = expression.span
    if expression.form is not :number(_) or not lines.has(span.line) { continue }

    // Python misplaces some of what's inside an f-string, and the code of +30 has its sign.
    code = script.lines[span.line - 1].bytes.slice(span.column, span.end_column) else continue
    numbers.get_or_insert((span.line, code.trim_chars(signs).utf8_lossy()), []).push(node)
  }

  numbers
}

const signs = ascii_set("+() \t")
