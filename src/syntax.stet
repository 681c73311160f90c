// A script as Python's ast module reads it, cut down to what matters for units. syntax.py answers
// the port. It only parses, and never runs a script.
//
// The parts refer to each other by position, since a value that crosses from Python can't nest as
// deeply as a long sum or a chain of `elif` does.

pub type Node = Size   // a position in Script.expressions
pub type Block = Size  // a position in Script.blocks

pub data Script {
  lines: List<Text>,
  expressions: List<Expression>,
  blocks: List<List<Statement>>,
  body: Block,
  reassigned: List<Text>,   // the names that are assigned or imported in more than one place
  comments: List<Comment>,  // just those that have `unitcheck:` in them
  imports: List<Import>,
  standard_modules: List<Text>,  // the outermost names in those that are Python's own
}

// `names` is what follows `from module import`, and is empty for `import module`.
pub data Import { line: Size, module: Text, names: List<Text> }

// `text` runs from the first # to the end of the line.
pub data Comment { line: Size, text: Text, is_alone: Bool }

// Lines count from 1, and columns count bytes from 0, as they do in Python.
pub data Span { line: Size, column: Size, end_line: Size, end_column: Size }

pub fn Span.contains(self, inner: Span) -> Bool {
  (@line, @column) <= (inner.line, inner.column)
    and (inner.end_line, inner.end_column) <= (@end_line, @end_column)
}

pub data Expression { span: Span, form: Form }
pub type Operator = add | subtract | multiply | divide | floor_divide | remainder | power

pub type Form =
  | number(Text)  // the value in decimal
  | text(Text)
  | flag(Bool)
  | nothing  // None
  | variable(Text)
  | negative(Node)
  | binary(Node, Operator, Node)
  | comparison(List<List<Node>>)  // in each list, every operand is compared with the next
  | equality(Equality)
  | choice(conditions: List<Node>, options: List<Node>)  // `a if c else b`, `a or b`, `c and a`
  | named(target: Node, value: Node)  // x := e
  | module(Text)  // what an `import` assigns, by its dotted name
  | imported(module: Text, name: Text)  // a relative import's module begins with its dots
  | attribute(Node, Text)
  | sequence(List<Node>)  // a tuple, a list or a set
  | starred(Node)
  | dictionary(List<Keyword>)
  | item(container: Node, index: Node)
  // a start, an end and a step, each of which may be :nothing
  | slice(container: Node, bounds: List<Node>)
  | comprehension(Comprehension)
  | call(Call)
  | function(Function)  // a lambda, or what a `def` assigns to its name
  | class(Class)
  | result(Node)        // the value of a `return` or a `yield`
  | opaque(List<Node>)  // anything else, with the expressions inside it

// A variable that's compared with literals, as in `unit == "bar"`, `i not in (0, 1)` or `not done`.
pub data Equality { subject: Node, options: List<Node>, is_negated: Bool }

pub data Comprehension { element: Node, clauses: List<Clause> }
pub data Clause { each: Each, conditions: List<Node>, assigned: List<Text> }

pub data Call {
  callee: Node,
  arguments: List<Node>,
  keywords: List<Keyword>,
  unpacked: List<Node>,  // **x, and everything from the first *x on, whose positions aren't known
}

pub data Keyword { name: Node, value: Node }

pub data Function {
  name: Node,  // :nothing for a lambda, and as in `depth.setter` for a property's setter
  kind: FunctionKind,
  parameters: List<Parameter>,
  positional_count: Size,    // how many of the parameters can be passed by position
  outer_names: List<Text>,   // those that it declares `global` or `nonlocal`
  global_names: List<Text>,  // just the first kind
  body: Block,
}

pub type FunctionKind = plain | static_method | class_method | property
pub data Parameter { name: Node, default: Node? }

// `fields` are the names that its body annotates, as a dataclass's does.
pub data Class { bases: List<Node>, fields: List<Node>, body: Block }

pub type Statement =
  | evaluate(Node)
  | assign(targets: List<Node>, value: Node)
  // exactly one runs, and the first few may have a condition
  | branch(conditions: List<Node>, List<Block>)
  | repeat(Loop)
  | delete(Node)  // del xs[i]
  | import_all(module: Text, star: Node)
  | break_loop
  | continue_loop
  | leave  // by `return`, `raise` or `sys.exit`

// A `for` has an `each`, and a `while` has its condition at the start of its body.
pub data Loop {
  span: Span,
  each: Each?,
  body: Block,
  otherwise: Block,      // its `else`
  assigned: List<Text>,  // the variables that are set anywhere in it
  is_endless: Bool,      // as `while True` is
}

pub data Each { target: Node, source: Node }

// `line` is none if Python didn't say where.
pub data Unparsable { line: Int?, message: Text }

pub port Python {
  // Takes bytes, since a script may name its own encoding.
  parse(source: [u8]) readonly -> Script fails Unparsable
}

// Returns the code of an expression, joined into one line.
pub fn Script.excerpt(self, span: Span) -> Text {
  var parts = List<Text>()
  for line in span.line..=span.end_line {
    bytes = @lines[line - 1].bytes
    start = if line == span.line { span.column } else { 0 }
    end = if line == span.end_line { span.end_column } else { bytes.size }
    parts.push(bytes[start..end].trim().utf8_lossy())
  }

  parts.join(" ")
}
