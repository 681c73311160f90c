// Walks through the scripts, and tells the solver which units have to be the same.
part arithmetic, builtins, calls, catalog, cells, changes, cleaning, constants, containers
part declared, factors, flow, folding, inventory, items, keys, library, literals, modules, numbers
part objects, passes, ratios, stand_ins, tidying, variables

import ./evidence { Fact, Reason }
import ./findings {
  Action, Clash, Place, Remedy, Side, Source, UnclearImport, Variable, Verdict, WrongFactor,
  WrongWay,
}
import ./fraction { Fraction }
import ./labels { Label }
import ./powers { Powers }
import ./scoping
import ./solver { Mismatch, Numeral, Quantity, Renaming, Solver, Trace, Use }
import ./syntax {
  Block, Call, Class, Comprehension, Each, Form, Function, FunctionKind, Import, Keyword, Loop,
  Node, Operator, Span, Statement,
}
import ./unit_table { UnitTable }
import ./units { Unit }

// What the checker knows about the value of an expression.
type Value =
  | unknown
  | text
  | number(Number)
  | quantity(Quantity)
  | tuple(List<Operand>)  // a tuple or a list, whose members are in order
  | bag(List<Operand>)    // a list that has any number of members like these
  | function(RoutineId)
  | method(RoutineId)  // a function that has its first argument already
  | class(ScopeId)
  | instance(ScopeId)
  | module(ScopeId)  // one of the scripts
  | library(Text)    // a module such as math, or something in one, by its own name
  | other_module     // any other, which has no unit though its functions may be named like methods

// A value, and the code that it comes from. For a member of a list, `list` is the assignment that
// made that list, which tells it from the same member of a copy.
type Operand { value: Value, place: Place, list: Place? = none }

// One run through the scripts.
type Checker {
  // These are the same in every run.
  known: read UnitTable,
  sources: [Source],
  catalog: read Catalog,
  declared: read Declared,

  // These are the scripts' own state, as far as they've been walked.
  current: ScopeId = 0,
  scopes: List<Scope> = [],
  modules: Map<Size, ScopeId> = Map(),  // the outermost scope of each script that has begun
  slots: List<Slot> = [],
  routines: List<Routine> = [],
  reached: Map<Place, LabelId?> = Map(),  // what's declared of each attribute, by its latest owner

  // Each of these serves one group of rules, whose file has its type.
  numbers: StoredNumbers = StoredNumbers {},
  ratios: Ratios = Ratios {},
  dictionaries: Dictionaries = Dictionaries {},
  cells: Cells = Cells {},
  mixed: MixedLists = MixedLists {},

  // These are for water cuts and margins, which may take several runs to find.
  stand_ins: StandIns = StandIns {},  // what the earlier runs have found
  made_pure: Set<Int> = Set(),        // this run's unknowns in those
  survey: Survey? = none,             // if this run is only to find more of them

  // These are what the run has found.
  solver: Solver = Solver(),
  clashes: Map<(Place, Place, Place, Place, Text), Clash> = Map(),
  sightings: List<Sighting> = [],
}

pub data Analysis {
  clashes: List<Clash>,
  wrong_factors: List<WrongFactor>,
  variables: List<Variable>,
  unclear_imports: List<UnclearImport>,
  solver: Solver,
}

pub fn analyze(known: UnitTable, sources: [Source], lists_variables: Bool = false) -> Analysis {
  catalog = Catalog.of(sources)
  declared = Declared.of(sources, catalog)
  var checker = Checker { known, sources, catalog, declared }
  checker.run_scripts()
  if checker.find_stand_ins() is some(stand_ins) {
    checker = Checker { known, sources, catalog, declared, stand_ins }
    checker.run_scripts()
  }

  wrong_factors = checker.wrong_factors()
  for _, clash in checker.clashes {
    checker.solver.open_asides(known.units, clash.left.quantity, clash.right.quantity)
  }

  variables = if lists_variables { checker.inventory() } else { [] }
  Analysis {
    clashes: checker.clashes.values(),
    wrong_factors,
    variables,
    unclear_imports: catalog.unclear_imports(sources),
    solver: checker.solver,
  }
}

fn Checker.run_scripts(edit self) {
  for script in 0..@sources.size { _ = @load(script) }
  @share_pure_reads()
  @finish_ratios()
}

fn Checker.script(self) -> Size { @scopes[@current].script }
fn Checker.place(self, node: Node) -> Place { Place { script: @script(), node } }
fn Checker.form(self, node: Node) -> Form { @form_at(@place(node)) }
fn Checker.form_at(self, place: Place) -> Form { place.expression(@sources).form }
fn Checker.span_at(self, place: Place) -> Span { place.expression(@sources).span }

fn Checker.fresh(edit self) -> Quantity { @solver.fresh(@scopes[@current].depth) }

fn Checker.name_at(self, place: Place) -> Text? {
  match place.expression(@sources).form {
    :variable(name) | :attribute(_, name) | :text(name) => name
    else => none
  }
}

fn Checker.excerpt(self, place: Place) -> Text {
  @sources[place.script].script.excerpt(@span_at(place))
}

fn Checker.fact(self, place: Place, take remark: Text? = none) -> Fact {
  Fact { script: place.script, line: @span_at(place).line, remark }
}

fn Checker.run(edit self, block: Block) {
  var is_hidden = false
  for statement in copy @sources[@script()].script.blocks[block] {
    // After `if unit == "bar": continue`, the rest of the block isn't for that item.
    if not is_hidden and not @scopes[@current].is_reachable and @is_in_pass() {
      @hide_items()
      is_hidden = true
    }

    @execute(statement)
  }

  if is_hidden { @show_items() }
}

fn Checker.execute(edit self, statement: Statement) {
  match statement {
    :evaluate(node) => _ = @evaluate(node)
    :assign(targets, node) => {
      operand = @evaluate(node)
      for target in targets { @assign(target, operand) }
    }
    :branch(conditions, blocks) => @branch(conditions, blocks)
    :repeat(repeated) => @repeat(repeated)
    :delete(node) => @delete(node)
    :import_all(module, star) => @import_all(module, @place(star))
    :break_loop => @jump(is_break: true)
    :continue_loop => @jump(is_break: false)
    :leave => @scopes[@current].is_reachable = false
  }
}

fn Checker.evaluate(edit self, node: Node) -> Operand {
  place = @place(node)
  value: Value = match @form(node) {
    :number(digits) => @declared_number(digits, place) else @literal(digits, place)
    :text(_) => :text
    :nothing | :flag(_) => :unknown
    :variable(name) => @read_variable(name, place)
    :negative(inner) => negated(@evaluate(inner).value)
    :binary(left, operator, right) => @binary(@evaluate(left), operator, @evaluate(right), place)
    :comparison(runs) => {
      for run in runs { _ = @combine_arrays(:compare, @evaluate_all(run)) }
      :unknown
    }
    :equality(equality) => {
      @compare_options(@evaluate(equality.subject), @evaluate_all(equality.options))
      :unknown
    }
    :choice(conditions, options) => @choose(conditions, options)
    :named(target, inner) => {
      @assign(target, @evaluate(inner))
      @evaluate(target).value
    }
    :module(name) => @module_named(name)
    :imported(module, name) => @imported(module, name, place)
    :attribute(owner, name) => @attribute_of(@evaluate_owner(owner, name), name, place)
    :sequence(nodes) => {
      members = @evaluate_all(nodes)
      is_spread = nodes.any(member => @form(member) is :starred(_))
      if is_spread { @joined(members.map(shallow)) } else { tuple_of(members) }
    }
    :starred(inner) => @evaluate(inner).value
    :dictionary(entries) => @dictionary(entries, place)
    :item(container, index) => @item(@evaluate(container), index, place)
    :slice(container, bounds) => {
      _ = @evaluate_all(bounds)
      @slice(@evaluate(container).value, bounds)
    }
    :comprehension(comprehension) => @comprehension(comprehension, @span_at(place))
    :call(call) => @call(call, place)
    :function(function) => @define(function)
    :class(class) => @define_class(class)
    :result(inner) => {
      @add_result(@evaluate(inner))
      :unknown
    }
    :opaque(parts) => {
      _ = @evaluate_all(parts)
      :unknown
    }
  }

  Operand { value: @as_ruled(value, place), place }
}

fn Checker.evaluate_all(edit self, nodes: [Node]) -> List<Operand> {
  nodes.map(node => @evaluate(node))
}

// Returns none for a value that fits any unit, as a bare number does.
fn quantity_of(value: Value) -> Quantity? {
  match value {
    :quantity(quantity) => quantity
    :number(number) => number.own()
    else => none
  }
}

// Returns the value with each quantity in it replaced.
fn with_quantities(value: Value, change: fn(Quantity) -> Quantity) -> Value {
  match value {
    :quantity(quantity) => :quantity(change(quantity))
    :number(number) => :number(number.with_quantities(change))
    :tuple(members) | :bag(members) => with_members(value, members.map(member => Operand {
      ..member,
      value: with_quantities(member.value, change),
    }))
    else => value
  }
}

// Adds the line of `place` to the evidence for a value's unit.
fn Checker.noted_value(edit self, value: Value, place: Place) -> Value {
  with_quantities(value, quantity => @noted(quantity, place))
}

fn Checker.noted(edit self, quantity: Quantity, place: Place) -> Quantity {
  Quantity { ..quantity, reason: @solver.evidence.note(@fact(place), quantity.reason) }
}

// Reports a clash unless the two can have the same unit. `at` is where that happens, if `right` is
// a member of a list that was built somewhere else.
//
// Most rules come down to this one. `paths_agree` and `check_ratio` use `mismatch` and `report`
// themselves, and factors.stet reports a wrong conversion.
fn Checker.require_same(
  edit self,
  action: Action,
  left: Operand,
  right: Operand,
  at: Place? = none,
) {
  if @members_to_meet(left, right) is some(members) {
    for member in members { @require_same(action, left, member, at else right.place) }
  } else if @mismatch(left, right) is some(sides) {
    @report(action, left, right, sides, at else right.place)
  }
}

// Is `require_same` for a value that's assigned or passed, which may be a dictionary or hold some.
fn Checker.give(edit self, action: Action, target: Operand, given: Operand, at: Place? = none) {
  @follow_dictionary(action, target, given)
  members = @members_to_meet(target, given) else return @require_same(action, target, given, at)
  for member in members { @give(action, target, member, at else given.place) }
}

// If `list` is one, returns what has to agree with `single` in its place. An unknown only takes a
// unit that all the members share.
fn Checker.members_to_meet(edit self, single: Operand, list: Operand) -> List<Operand>? {
  members = try members_of(list.value)
  if quantity_of(single.value) is none { return [] }
  if @as_guessed(single.value) is not none { return members }
  [Operand { ..list, value: @element_of(list.value) }]
}

// If the name at `place` has a label, requires that unit of `operand`.
fn Checker.require_label(edit self, action: Action, place: Place, operand: Operand) {
  name = @name_at(place) else return
  value = @labeled(name, place) else return @note_cell_value(name, operand.value)
  target = Operand { value, place }
  @give(action, target, operand)
  @note_store(:assignment(target), operand)
}

// Gives the two the same unit, or returns why they can't have it.
fn Checker.mismatch(edit self, left: Operand, right: Operand) -> Mismatch? {
  expected = try quantity_of(left.value)
  found = @tied_as_equal(try quantity_of(right.value), expected, right.place)
  fact = @fact(right.place)
  if @solver.try_guesses(@known.units, expected, found, fact) is some(guessed)
      and @reconcile(guessed.left, guessed.right, fact) is some(sides) {
    return sides
  }

  @reconcile(expected, found, fact)
}

fn Checker.reconcile(edit self, expected: Quantity, found: Quantity, fact: Fact) -> Mismatch? {
  sides = @solver.reconcile(@known, expected, found, fact) else {
    @pass_mark(expected, found)
    @pass_mark(found, expected)
    return none
  }

  // The solver doesn't read a count that both sides have, as in `x + 24 * x` after `x = 24 * a_m`.
  counts = @solver.counts_in(@known, [sides.left, sides.right])
  if counts.is_empty() { return sides }
  plain = @without_counts(sides, counts)
  if @solver.reconcile(@known, plain.left, plain.right, fact) is none { none } else { sides }
}

fn Checker.without_counts(edit self, sides: Mismatch, counts: [Int]) -> Mismatch {
  Mismatch {
    left: @solver.without_counts(sides.left, counts),
    right: @solver.without_counts(sides.right, counts),
  }
}

// The side to convert is the right one, unless a `ratio` that has met a bare number is on the left.
fn Checker.report(
  edit self,
  action: Action,
  left: Operand,
  right: Operand,
  sides: Mismatch,
  at: Place,
  ratio: Place? = none,
) {
  counts = @solver.counts_in(@known, [sides.left, sides.right])
  shown = @without_counts(sides, counts)
  direct = Clash {
    at,
    action,
    left: Side { place: left.place, quantity: shown.left },
    right: Side { place: right.place, quantity: shown.right },
    remedy: if ratio == left.place {
      Remedy { place: left.place, from: shown.left.unit, to: shown.right.unit }
    } else {
      Remedy { place: right.place, from: shown.right.unit, to: shown.left.unit }
    },
  }

  clash = Clash { ..@in_terms_of_items(direct, counts), wrong_way: @wrong_way(sides, counts) }

  // A function's ratio may have another unit in each call.
  unit = if ratio is none { "" } else { @known.units.written(clash.remedy.from) }
  @clashes[(at, left.place, right.place, clash.remedy.place, unit)] = clash
}

// Of several factors that could be turned over, returns the last written.
fn Checker.wrong_way(edit self, sides: Mismatch, counts: [Int]) -> WrongWay? {
  found = @solver.wrong_ways(@known, sides, counts)
    .filter_map(use => WrongWay { place: use.place, is_divisor: try use.is_divisor })
  found.max_by(way => way.place.position(@sources))
}
