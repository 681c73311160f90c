// Loops over items that don't share a unit. No one unit can stand for such items, so the loop is
// checked as if it were written out, with a pass for each.
part of checker

type MixedLists {
  items: List<Item> = [],                           // those that passes have been given
  literals: Map<SlotId, Literal> = Map(),           // what passes have assigned
  replaced: Set<(Place, Place?)> = Set(),           // members that may no longer be in their list
  followed: Set<(RoutineId, List<Place>)> = Set(),  // each function, with the items it was given
}

// One of the `count` passes of a loop. `entries` has what it has read from lists of unknown unit.
type Pass { walk: Walk, count: Size, is_first: Bool, entries: List<(Powers, Quantity)> = [] }

// The passes of nested loops multiply. Past this many, an inner loop is only written out in the
// first pass of those around it, and otherwise takes just its first item.
const max_nested_passes = 1000

// Says whether these items, or the same column of these rows, may have different units.
fn Checker.are_mixed(edit self, members: [Operand]) -> Bool {
  if members.size < 2 { return false }
  if columns_of(members) is some(columns) { return columns.any(column => @are_mixed(column)) }
  if members.any(member => members_of(member.value) is not none) {
    return @are_mixed(members.flat_map(member => members_of(member.value) else [copy member]))
  }

  first = members.first_where(member => @is_measured(member)) else return false
  @common_to(members) is :unknown or members.any(member => @may_differ(first.value, member.value))
}

// A literal in a list has a unit to solve for, but is no evidence of one unless it's declared.
fn Checker.is_measured(self, member: Operand) -> Bool {
  var place = member.place
  if @form_at(place) is :negative(inner) { place.node = inner }
  quantity_of(member.value) is not none
    and (@form_at(place) is not :number(_) | :flag(_) | :nothing or @declared.places.has(place))
}

// Returns a list's members as a loop finds them.
fn Checker.items_of(self, list: Value) -> List<Operand>? {
  members_of(list)?.map(member => {
    if @may_be_gone(member) { Operand { value: :unknown, place: member.place } } else { member }
  })
}

fn Checker.mixed_members(edit self, list: Value) -> List<Operand>? {
  members = try @items_of(list)
  if @are_mixed(members) { members } else { none }
}

// The item of each pass, and whether the loop is sure to take just these, in this order.
type Passes { walk: Walk, items: List<Operand>, is_exact: Bool }

fn Passes.pass(self, position: Size) -> Pass {
  Pass { walk: @walk, count: @items.size, is_first: position == 0 }
}

// Returns none if one pass can stand for them all.
fn Checker.passes_over(edit self, source: Operand, walk: Walk) -> Passes? {
  members = @mixed_members(source.value)
  items = if members is some(mixed) {
    @traced_members(mixed, walk)
  } else {
    try @positions_in(source.place)
  }

  outer = @scopes[@current].loops.filter_map(open => open.pass)
  var total = items.size
  for pass in outer {
    total *= pass.count
    if total <= max_nested_passes { continue }
    if outer.all(each => each.is_first) { break }
    return Passes { walk, items: [items[0]], is_exact: false }
  }

  Passes { walk, items, is_exact: source.value is not :bag(_) }
}

// Returns the positions that `range(len(xs))` or the like gives, if xs is a list of mixed items.
fn Checker.positions_in(edit self, source: Place) -> List<Operand>? {
  bounds = try @arguments_of(source.node, "range")
  last = try bounds.last()
  length = if @form(last) is :binary(left, :subtract, _) { left } else { last }
  size = (try @mixed_members(try @list_measured_by(length))).size
  (start, end) =
    (if bounds.size == 1 { 0 } else { try @position_of(bounds[0]) }, try @position_of(last))
  if bounds.size > 2 or not 0 <= start < end <= size { return none }
  List.filled_by(end - start, at => Operand { value: @counter(start + at), place: source })
}

fn Checker.arguments_of(self, node: Node, function: Str) -> List<Node>? {
  :call(call) = @form(node) else return none
  if @form(call.callee) == :variable(function) { call.arguments } else { none }
}

// Returns the list in `len(xs)`, if its members are in order.
fn Checker.list_measured_by(edit self, node: Node) -> Value? {
  some([list]) = @arguments_of(node, "len") else return none
  if @form(list) is not :variable(_) { return none }
  value = @evaluate(list).value
  if value is :tuple(_) { value } else { none }
}

// Returns the value of an index or a bound such as 2, -1, `i - 1` or `len(xs)`, if it's fixed.
fn Checker.position_of(edit self, node: Node) -> Int? {
  match @form(node) {
    :binary(left, :add, right) => (try @position_of(left)).checked_add(try @position_of(right))
    :binary(left, :subtract, right) => (try @position_of(left)).checked_sub(try @position_of(right))
    :call(_) => (try members_of(try @list_measured_by(node))).size
    :negative(inner) => (try @position_of(inner)).checked_mul(-1)
    :number(_) | :variable(_) => whole_number(@as_written(@evaluate(node)))
    else => none
  }
}

fn whole_number(value: Value) -> Int? {
  :number(number) = value else return none
  number.value?.to_int()
}

fn Checker.counter(edit self, position: Int) -> Value {
  :number(Number { value: Fraction.whole(position), kind: :named(@fresh()) })
}

// Keeps each mixed item in a row of its own, beside what the other lists have at its position.
fn Checker.zipped(edit self, lists: [Operand], place: Place) -> Value {
  lead = lists.find_where(list => @mixed_members(list.value) is not none)
    else return :bag([Operand { value: tuple_of(lists.map(list => @element(list))), place }])

  is_ordered = lists[lead].value is :tuple(_)
  var columns = List<List<Operand>>()
  count = members_of(lists[lead].value)?.size else panic("a mixed list has members")
  for at, list in lists {
    if @items_of(list.value) is some(members)
        and (at == lead or (is_ordered and list.value is :tuple(_))) {
      columns.push(members)
    } else {
      columns.push(List.filled(count, Operand { ..list, value: @record_part(list.value) }))
    }
  }

  rows = List.filled_by(columns.map(column => column.size).min() else 0, at => Operand {
    value: tuple_of(columns.map(column => column[at])),
    place,
  })

  if is_ordered { :tuple(rows) } else { :bag(rows) }
}

fn Checker.enumerated(edit self, list: Operand, start: Operand?, place: Place) -> Value {
  var indexes = Operand { value: :unknown, place }
  first = if start is some(given) { whole_number(@as_written(given)) } else { some(0) }
  if list.value is :tuple(members) and first is some(offset) and @are_mixed(members) {
    indexes.value = :tuple(List.filled_by(members.size, at => Operand {
      value: if offset.checked_add(at) is some(position) { @counter(position) } else { :unknown },
      place,
    }))
  }

  @zipped([indexes, list], place)
}

fn Checker.write_out(edit self, repeated: Loop, each: Each, passes: Passes) {
  var breaks = List<Bindings>()
  for at, item in passes.items {
    pass = passes.pass(at)
    @scopes[@current].loops.push(OpenLoop { assigned: repeated.assigned, pass })
    @assign(each.target, item)
    ends = @run_body(repeated)
    breaks.append(ends.breaks)
    @join(ends.repeats)
    if ends.repeats.is_empty() { break }
  }

  @leave_loop(repeated, breaks)

  // There's no telling which item it ended on.
  if not passes.is_exact or not breaks.is_empty() {
    @assign(each.target, Operand { value: :unknown, place: @place(each.target) })
  }
}

// Returns the values that a comprehension makes, from the clause at `depth` inward, and whether
// that's all of them in their order.
fn Checker.generate(
  edit self,
  comprehension: Comprehension,
  span: Span,
  depth: Size,
) -> (List<Operand>, Bool) {
  clause =
    comprehension.clauses.get(depth) else return ([shallow(@evaluate(comprehension.element))], true)
  source = @evaluate(clause.each.source)
  passes = @passes_over(source, Walk { target: @place(clause.each.target), span })
  items = passes?.items else [@element(source)]
  var made = List<Operand>(), is_ordered = passes?.is_exact == true and clause.conditions.is_empty()
  for at, item in items {
    pass = passes?.pass(at)
    @scopes[@current].loops.push(OpenLoop { assigned: clause.assigned, pass })
    @assign(clause.each.target, item)
    _ = @evaluate_all(clause.conditions)
    is_skipped = clause.conditions.any(condition => @outcome_of(condition) == false)
    if is_skipped { @hide_items() }
    (values, is_whole) = @generate(comprehension, span, depth + 1)
    if is_skipped { @show_items() } else { made.append(values) }
    is_ordered = is_ordered and is_whole
    _ = @scopes[@current].loops.pop()
  }

  (made, is_ordered)
}

// Returns `container[index]` for an index that's set in the loop at `level`. In a pass it's one
// entry and not all of them, since a table of factors has a different unit for each item.
fn Checker.entry_of(edit self, container: Value, level: Size) -> Value {
  :quantity(quantity) = container else return @element_of(container)
  unknowns = @solver.resolve(quantity).unknowns
  if unknowns.is_one() { return container }
  fresh = @fresh()
  edit pass = @scopes[@current].loops[level].pass else return container
  if pass.entries.first_where(((key, _)) => key == unknowns) is some((_, entry)) {
    return :quantity(entry)
  }

  pass.entries.push((unknowns, fresh))
  :quantity(fresh)
}
