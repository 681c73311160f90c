// Walks through the scripts, and tells the solver which units have to be the same.
part arithmetic, numbers, variables

import ./evidence { Fact, Reason }
import ./findings { Action, Clash, Place, Side, Source }
import ./fraction { Fraction }
import ./labels { Label }
import ./powers { Powers }
import ./solver { Quantity, Solver }
import ./syntax { Block, Form, Node, Operator, Statement }
import ./unit_table { UnitTable }

// What the checker knows about the value of an expression.
type Value = unknown | text | number(Number) | quantity(Quantity)

// A value, and the code that it comes from.
type Operand { value: Value, place: Place }

type Checker {
  known: read UnitTable,
  sources: [Source],
  solver: Solver = Solver(),
  clashes: Map<(Place, Place), Clash> = Map(),
  scopes: List<Scope> = [],
  current: ScopeId = 0,
}

pub data Analysis { clashes: List<Clash>, solver: Solver }

pub fn analyze(known: UnitTable, sources: [Source]) -> Analysis {
  var checker = Checker { known, sources }
  for script, source in sources {
    checker.current = checker.new_scope(Scope { script, depth: 0 })
    checker.run(source.script.body)
  }

  Analysis { clashes: checker.clashes.values(), solver: checker.solver }
}

fn Checker.script(self) -> Size { @scopes[@current].script }
fn Checker.place(self, node: Node) -> Place { Place { script: @script(), node } }
fn Checker.form(self, node: Node) -> Form { @sources[@script()].script.expressions[node].form }
fn Checker.fresh(edit self) -> Quantity { @solver.fresh(@scopes[@current].depth) }

fn Checker.excerpt(self, place: Place) -> Text {
  script = @sources[place.script].script
  script.excerpt(script.expressions[place.node].span)
}

fn Checker.fact(self, place: Place, take remark: Text? = none) -> Fact {
  line = @sources[place.script].script.expressions[place.node].span.line
  Fact { script: place.script, line, remark }
}

fn Checker.run(edit self, block: Block) {
  for statement in copy @sources[@script()].script.blocks[block] { @execute(statement) }
}

fn Checker.execute(edit self, statement: Statement) {
  match statement {
    :evaluate(node) => _ = @evaluate(node)
    :assign(targets, node) => {
      operand = @evaluate(node)
      for target in targets { @assign(target, operand) }
    }
  }
}

fn Checker.evaluate(edit self, node: Node) -> Operand {
  place = @place(node)
  value: Value = match @form(node) {
    :number(digits) => @literal(digits, place)
    :text(_) => :text
    :nothing => :unknown
    :variable(name) => @read_variable(name, place)
    :negative(inner) => negated(@evaluate(inner).value)
    :binary(left, operator, right) => @binary(@evaluate(left), operator, @evaluate(right), place)
    :comparison(runs) => {
      for run in runs { _ = @combine_all(:compare, @evaluate_all(run)) }
      :unknown
    }
    :opaque(parts) => {
      _ = @evaluate_all(parts)
      :unknown
    }
  }

  Operand { value, place }
}

fn Checker.evaluate_all(edit self, nodes: [Node]) -> List<Operand> {
  nodes.map(node => @evaluate(node))
}

// Returns none for a value that fits any unit, as a bare number does.
fn quantity_of(value: Value) -> Quantity? {
  match value {
    :quantity(quantity) => quantity
    :number(number) => number.own
    :unknown | :text => none
  }
}

// Every rule about units comes down to this one: the two have to be the same, or they clash.
fn Checker.require_same(edit self, action: Action, left: Operand, right: Operand) {
  expected = quantity_of(left.value) else return
  found = quantity_of(right.value) else return
  sides = @solver.equate(@known.units, expected, found, @fact(right.place)) else return
  @clashes[(left.place, right.place)] = Clash {
    action,
    left: Side { place: left.place, quantity: sides.left },
    right: Side { place: right.place, quantity: sides.right },
  }
}
