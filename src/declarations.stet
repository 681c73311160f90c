// A script's comments that declare units, as `# unitcheck: 30 = d` does.
import scan
import unicode
import ./amounts { UnknownUnit, read_amount }
import ./scoping
import ./syntax { Block, Comment, Node, Script }
import ./unit_table { UnitTable }
import ./units { Unit }

// `nodes` are all the places where the subject stands, and `line` is the comment's.
pub data Declaration {
  subject: Text,
  unit: Unit,
  line: Size,
  nodes: List<Node>,
  owner: Block?,  // the body of the script or the class that has it as an attribute
}

pub data Refusal { line: Size, message: Text }

// A number or a variable that a comment could declare, and the first declaration of it.
type Subject { nodes: List<Node>, owner: Block? = none, declaration: Size? = none }

// `written` has the positions in `all` for each line with a comment, and each spelling there.
type Subjects { all: List<Subject> = [], written: Map<(Size, Text), List<Size>> = Map() }

// Returns each thing that's declared once, or refuses the first comment that's amiss.
pub fn of_script(known: UnitTable, script: Script) -> List<Declaration> {
  if script.comments.is_empty() { return [] }
  var subjects = Subjects.of(script), found = List<Declaration>()
  for comment in script.comments {
    line = comment.line
    for entry in entries_of(comment) {
      (subject, unit) = read_entry(known, entry, line)
      positions = subjects.written.get((line, subject)) else fail Refusal {
        line,
        message: "{subject} isn't a number on this line, a variable that it assigns or a parameter",
      }

      for at in positions {
        if subjects.all[at].declaration is some(first) {
          require_same_unit(known, found[first], unit, line)
        } else {
          subjects.all[at].declaration = found.size
          found.push(Declaration {
            subject,
            unit,
            line,
            nodes: subjects.all[at].nodes,
            owner: subjects.all[at].owner,
          })
        }
      }
    }
  }

  found
}

fn require_same_unit(known: UnitTable, first: Declaration, unit: Unit, line: Size) {
  if known.units.are_same(first.unit, unit) { return }
  written = known.units.written(first.unit)
  fail Refusal {
    line,
    message: "{first.subject} is already declared as {written} on line {first.line}",
  }
}

fn Subjects.of(script: Script) -> Subjects {
  lines = Set.of(script.comments.map(comment => comment.line))
  var subjects = Subjects {}
  for key, nodes in numbers_on(script, lines) {
    subjects.written[key] = [subjects.all.size]
    subjects.all.push(Subject { nodes })
  }

  for variable in take scoping.variables(script) {
    for node in variable.assignments {
      line = script.expressions[node].span.line
      if not lines.has(line) { continue }
      subjects.written.get_or_insert((line, variable.name), []).push_unique(subjects.all.size)
    }

    subjects.all.push(Subject { nodes: variable.uses, owner: variable.owner })
  }

  subjects
}

// Returns each `subject = unit`. On a line with no code, whatever follows a second # has been
// commented out.
fn entries_of(comment: Comment) -> List<Text> {
  parts = comment.text.split('#').map(part => part.trim())[1..]
  if comment.is_alone and not parts[0].starts_with("unitcheck:") { return [] }
  parts
    .filter_map(part => part.strip_prefix("unitcheck:"))
    .flat_map(list => list.split(',').map(entry => "{entry}"))
}

fn read_entry(known: UnitTable, entry: Str, line: Size) -> (Text, Unit) {
  (before, after) = entry.cut('=')

  // Python respells a name in NFKC.
  subject = unicode.nfkc(before.trim())
  if subject.is_empty() or after is none {
    fail Refusal { line, message: "expected a name or a number, then = and its unit" }
  }

  if known.constants.has(subject) {
    fail Refusal { line, message: "{subject} is one of the table's constants or conversions" }
  }

  var input = scan.new(after else "")
  amount = {
    whole = read_amount(edit input, known.positions)
    input.expect_end()
    whole
  } catch e {
    message: Text = match e {
      scan.ParseError(error) => "the unit of {subject} can't be read: {error.message}"
      UnknownUnit(unit) => "the table has no unit named {unit.name}"
      TooDeep(_) => "the parentheses are nested too deeply"
    }

    fail Refusal { line, message }
  }

  if amount.number.to_int() != 1 {
    fail Refusal { line, message: "{subject} is given a unit, with no number" }
  }

  (subject, amount.unit)
}

// Returns the numbers on these lines, by their line and their spelling.
fn numbers_on(script: Script, lines: Set<Size>) -> Map<(Size, Text), List<Node>> {
  var numbers = Map<(Size, Text), List<Node>>()
  for node, expression in script.expressions {
    span = expression.span
    if expression.form is not :number(_) or not lines.has(span.line) { continue }

    // Python misplaces some of what's inside an f-string, and the code of +30 has its sign.
    code = script.lines[span.line - 1].bytes.slice(span.column, span.end_column) else continue
    numbers.get_or_insert((span.line, code.trim_chars(signs).utf8_lossy()), []).push(node)
  }

  numbers
}

const signs = ascii_set("+() \t")
