// Tuples, lists and arrays. A quantity stands for a number or for an array of them, while a list
// that the script builds keeps a unit for each member, since a row may hold anything.
part of checker

fn members_of(value: Value) -> List<Operand>? {
  match value {
    :tuple(members) | :bag(members) => members
    else => none
  }
}

// Returns a list of the same kind as this one, with other members.
fn with_members(list: Value, take members: List<Operand>) -> Value {
  if list is :tuple(_) { :tuple(members) } else { :bag(members) }
}

// Keeps two levels, enough for a list of rows. Otherwise `x = (x, x)` could double on every line.
fn shallow(operand: Operand) -> Operand {
  flat = (members_of(operand.value) else return operand).map(member => {
    if members_of(member.value) is none { member } else { Operand { ..member, value: :unknown } }
  })

  Operand { ..operand, value: with_members(operand.value, flat) }
}

fn tuple_of(members: [Operand]) -> Value { :tuple(members.map(shallow)) }

// Returns a list that has the members of all of these, in no order.
fn Checker.joined(edit self, lists: [Operand]) -> Value {
  var distinct = List<Operand>()
  for list in lists {
    members = members_of(list.value) else [list]
    if distinct.is_empty() {
      distinct = members
      continue
    }

    // Where paths meet, their lists mostly begin alike, and those members needn't be searched for.
    for at, member in members {
      if distinct.get(at) == member { continue }
      alike = distinct.find_where(other => @stands_for(other, member)) else {
        distinct.push(member)
        continue
      }

      if @may_be_gone(distinct[alike]) and not @may_be_gone(member) {
        distinct[alike] = member
      } else {
        distinct[alike].value = @shared(distinct[alike].value, member.value)
      }
    }
  }

  :bag(distinct)
}

// Says whether a list that has `kept` needs no place for `added`. Two rows have to come from the
// same code, as they do when paths meet, since their texts and numbers may differ too.
fn Checker.stands_for(edit self, kept: Operand, added: Operand) -> Bool {
  (:tuple(first) | :bag(first), :tuple(second) | :bag(second)) = (kept.value, added.value)
    else return @are_alike(kept.value, added.value) and not @may_differ(kept.value, added.value)

  if kept.place != added.place or first.size != second.size { return false }
  for at, member in first {
    if not @stands_for(member, second[at]) { return false }
  }

  true
}

// Says whether two values are already known to have the same unit.
fn Checker.are_alike(edit self, first: Value, second: Value) -> Bool {
  if is_bare(first) and is_bare(second) { return true }
  (some(a), some(b)) = (quantity_of(first), quantity_of(second)) else return first == second
  (left, right) = (@solver.settle(a), @solver.settle(b))
  left.unknowns == right.unknowns and @known.units.are_same(left.unit, right.unit)
}

// Of two values that are alike, says whether a bare number may yet turn out to convert just one.
fn Checker.may_differ(edit self, first: Value, second: Value) -> Bool {
  first is :quantity(a) and second is :quantity(b) and @solver.may_differ(@known, a, b)
}

// Of two values that are alike, returns the first without any bare number that only it has.
fn Checker.shared(edit self, first: Value, second: Value) -> Value {
  (:quantity(a), some(b)) = (first, quantity_of(second)) else return first
  :quantity(@solver.shared(@known, a, b))
}

// If these are all tuples of one size, returns their first members, their second, and so on.
fn columns_of(rows: [Operand]) -> List<List<Operand>>? {
  :tuple(first) = (try rows.first()).value else return none
  var columns = first.map(_ => List<Operand>())
  for row in rows {
    :tuple(members) = row.value else return none
    if members.size != columns.size { return none }
    for at, member in members { columns[at].push(member) }
  }

  columns
}

// Returns one value that stands for every item of this one. Mixed members say nothing.
fn Checker.element_of(edit self, value: Value) -> Value {
  @common_to(members_of(value) else return value)
}

fn Checker.element(edit self, list: Operand) -> Operand {
  if @is_grouping(list.place.node) { return Operand { ..list, value: :unknown } }
  value = @any_number(members_of(list.value) else []) else @element_of(list.value)
  Operand { ..list, value }
}

fn Checker.common_to(edit self, members: [Operand]) -> Value {
  if columns_of(members) is some(columns) {
    return :tuple(columns.map(column => Operand { ..column[0], value: @common_to(column) }))
  }

  informative =
    members.filter(member => not is_bare(member.value)).sorted_by(member => is_scaled(member.value))
  first = informative.first() else return :unknown
  if not informative.all(member => @seem_alike(first.value, member.value)) { return :unknown }
  var common = first.value
  for member in informative[1..] { common = @shared(common, member.value) }
  common
}

// Returns one part of what may be a record. Its parts share a unit only if that unit is known.
fn Checker.record_part(edit self, value: Value) -> Value {
  if quantity_of(value) is none { return @element_of(value) }
  if @has_known_unit(value) { value } else { :unknown }
}

fn Checker.item(edit self, whole: Operand, index: Node, place: Place) -> Value {
  if @form(index) is :text(key) { return @keyed(whole, key, place) }
  if @form(index) is :number(digits) { @note_cell(whole, digits, place) }
  (container, position) = (whole.value, @evaluate(index).value)
  if @column_named(whole, index) is some(key) { return @keyed(whole, key, place) }
  if @column_at(whole, index) is some(key) { @note_cell(whole, key, place) }
  level = @loop_of(index)
  if container is :tuple(members)
      and (whole_number(position) else @position_of(index)) is some(at) {
    member = members.get(if at < 0 { members.size + at } else { at }) else return :unknown
    pass =
      copy @scopes[@current].loops[level else return member.value].pass else return member.value
    if not @are_mixed(members) { return member.value }
    return @traced(member, at.floor_mod(members.size), pass.walk).value
  }

  if level is some(moving) { return @entry_of(container, moving) }
  if @is_mask(index) { @element_of(container) } else { @record_part(container) }
}

// Returns the labeled key of df.loc[rows, "whp_bar"].
fn Checker.column_named(self, whole: Operand, index: Node) -> Text? {
  key = try @column_at(whole, index)
  if labels.of_value(@known, key) is none { none } else { key }
}

fn Checker.column_at(self, whole: Operand, index: Node) -> Text? {
  :attribute(_, "loc" | "at") = @form(whole.place.node) else return none
  :sequence([_, column]) = @form(index) else return none
  if @form(column) is :text(key) { key } else { none }
}

// Returns the innermost loop that an index moves with, as in xs[i - 1], so that it passes over all
// the items.
fn Checker.loop_of(self, index: Node) -> Size? {
  match @form(index) {
    :variable(name) => @scopes[@current].loops.find_last_where(open => open.assigned.has(name))
    :binary(left, _, right) => [left, right].filter_map(part => @loop_of(part)).max()
    else => none
  }
}

fn slice_of(container: Value) -> Value {
  if container is :tuple(members) { :bag(members) } else { container }
}

// Returns just the members that are selected, if the bounds are fixed.
fn Checker.slice(edit self, container: Value, bounds: [Node]) -> Value {
  :tuple(members) = container else {
    // `line[8:16]` may be one part of a record, as `row[1]` may.
    is_record_part =
      container is :quantity(_) and bounds[..2].all(bound => @form(bound) is :number(_))
    return if is_record_part { @record_part(container) } else { container }
  }

  var fixed: List<Int> = [0, members.size, 1]
  for at, bound in bounds {
    if @form(bound) is not :nothing { fixed[at] = @position_of(bound) else return :bag(members) }
  }

  if fixed[2] < 1 { return :bag(members) }
  (start, end) = (slice_bound(fixed[0], members.size), slice_bound(fixed[1], members.size))
  var selected = List<Operand>()
  for at in start..end {
    if (at - start) % fixed[2] == 0 { selected.push(members[at]) }
  }

  :tuple(selected)
}

// Python counts a negative bound from the end, and stops any bound at the ends.
fn slice_bound(bound: Int, size: Size) -> Int {
  if bound < 0 { max(size + bound, 0) } else { min(bound, size) }
}

fn Checker.comprehension(edit self, comprehension: Comprehension, span: Span) -> Value {
  @scopes[@current].layers.push(Map())
  (members, is_ordered) = @generate(comprehension, span, 0)
  _ = @scopes[@current].layers.pop()

  // Otherwise `xs = [x for x in xs for y in xs]` could double on every line.
  if comprehension.clauses.size > 1 and members.size > max_nested_passes {
    return @joined(members.map(member => Operand { ..member, value: :bag([member]) }))
  }

  if is_ordered { :tuple(members) } else { :bag(members) }
}

fn Checker.unpack(edit self, targets: [Node], operand: Operand) {
  if operand.value is :tuple(members) and members.size == targets.size {
    for at, target in targets { @assign(target, members[at]) }
    return
  }

  unpacked = Operand { ..operand, value: @record_part(operand.value) }
  for target in targets { @assign(target, unpacked) }
}

fn Checker.is_labeled(self, place: Place) -> Bool { @label_at(place) is not none }

// Returns what an unlabeled variable holds once it's given this list.
fn Checker.stored_list(edit self, list: Value, members: [Operand], place: Place) -> Value {
  if @any_number(members) is some(value) { return value }
  kept = members.map(member => Operand { ..member, value: @stored(member.value, place) })
  with_members(list, kept)
}
