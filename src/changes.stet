// Lists and arrays that are changed in place. A change at a fixed position is followed exactly.
// After any other, a list keeps the members that may be gone, but a loop doesn't count on them.
part of checker

// Does `container[index] = operand`. An unlabeled array may be converted in place.
fn Checker.assign_item(edit self, container: Node, index: Node, place: Place, operand: Operand) {
  whole = @evaluate(container)
  target = Operand { value: @item(whole, index, place), place }
  if @cells.reads.get(place) is some(cell) { @note_cell_value(copy cell.key, operand.value) }
  @renew_cell(place, operand)
  store = @store_at(whole, index, target)
  @note_store(store, operand)
  if store is not :under(_) or @is_under_label(whole.place) {
    return @give(:assign, target, operand)
  }

  members = members_of(whole.value) else {
    if @mismatch(target, operand) is not none { @update(container, :unknown) }
    return
  }

  if @form(index) is :text(_) { return }
  if whole.value is :tuple(_) and index_in(members, @position_of(index)) is some(at) {
    @forget([members[at]])
    added = Operand { value: @noted_value(operand.value, place), place: operand.place }
    return @update(container, tuple_of(members[..at] + [added] + members[at + 1..]))
  }

  @forget(members)
  kept = if @loop_of(index) is none { copy members } else { @unconverted(members, operand.value) }
  lists = [
    Operand { ..whole, value: :bag(kept) },
    Operand { ..operand, value: tuple_of([operand]) },
  ]
  @update(container, @joined(lists))
}

// A key's own label comes before that of the whole.
fn Checker.store_at(self, whole: Operand, index: Node, target: Operand) -> Store {
  if @is_labeled_key(@place(index)) {
    return :assignment(Operand { ..target, place: @place(index) })
  }

  if @column_named(whole, index) is some(key) { return :column(key, target.place) }
  :under(whole.place)
}

// A loop that stores what it has made of a member converts all the members like that one.
fn Checker.unconverted(edit self, members: [Operand], stored: Value) -> List<Operand> {
  behind = @solver.evidence.behind(quantity_of(stored)?.reason)
  source = members.first_where(
    member => quantity_of(member.value)?.reason is some(at) and behind.has(at)
  ) else return copy members
  members.filter(member => not @are_alike(member.value, source.value))
}

// Does `container[a:b] = operand`. All of an unlabeled variable may be given a new unit.
fn Checker.assign_slice(
  edit self,
  target: Node,
  container: Node,
  bounds: [Node],
  operand: Operand,
) {
  is_whole = bounds.all(bound => @form(bound) is :nothing)
  before = @evaluate(target)
  @note_store(:under(@place(container)), operand)
  if not is_whole or not @is_local(container) or @is_labeled(@place(container)) {
    return @give(:assign, before, operand)
  }

  @forget(members_of(before.value) else [])
  has_list = [before, operand].any(side => members_of(side.value) is not none)
  if has_list or @mismatch(before, operand) is not none { @assign(container, operand) }
}

fn Checker.delete(edit self, target: Node) {
  _ = @evaluate(target)
  match @form(target) {
    :item(container, index) => _ = @remove_member(@evaluate(container), @position_of(index))
    :slice(container, _) => _ = @remove_member(@evaluate(container), none)
    else => {}
  }
}

// Returns the member that's removed. In a loop, there's no telling how many are.
fn Checker.remove_member(edit self, list: Operand, position: Int?) -> Value {
  members = members_of(list.value) else {
    return if list.value is :quantity(_) { @record_part(list.value) } else { :unknown }
  }

  is_exact = list.value is :tuple(_) and @scopes[@current].loops.is_empty()
  if is_exact and index_in(members, position) is some(at) {
    @forget([members[at]])
    @update(list.place.node, :tuple(members[..at] + members[at + 1..]))
    return members[at].value
  }

  @forget(members)
  @update(list.place.node, :bag(members))
  @common_to(members)
}

fn Checker.pop_member(edit self, list: Operand, given: [Operand]) -> Value {
  position = if given is [index] { whole_number(@as_written(index)) } else { some(-1) }
  @remove_member(list, position)
}

// Does `list.remove(removed)`, which is only followed exactly if a member has the same name.
fn Checker.remove_by_name(edit self, list: Operand, removed: Operand) {
  members = members_of(list.value) else return
  name = @name_at(removed.place)
  at = members.find_where(member => name is not none and @name_at(member.place) == name)
  _ = @remove_member(list, at)
}

fn Checker.clear(edit self, list: Operand) {
  @forget(members_of(list.value) else return)
  @update(list.place.node, :bag([]))
}

fn Checker.reorder(edit self, list: Operand) {
  @update(list.place.node, :bag(members_of(list.value) else return))
}

fn Checker.append_member(edit self, list: Operand, member: Operand) {
  @extend_list(list, Operand { ..member, value: tuple_of([member]) })
}

fn Checker.extend_list(edit self, list: Operand, added: Operand) {
  if not @is_labeled(list.place) { return @update(list.place.node, @joined([list, added])) }
  @give(:assign, list, added)
  @note_store(:under(list.place), added)
}

// Python counts a negative position from the end.
fn index_in(members: [Operand], position: Int?) -> Size? {
  at = try position
  if -members.size <= at < members.size { at.floor_mod(members.size) } else { none }
}

// The list may have other names, which `update` doesn't reach.
fn Checker.forget(edit self, members: [Operand]) {
  @mixed.replaced.extend(members.map(member => (member.place, member.list)))
}

fn Checker.may_be_gone(self, member: Operand) -> Bool {
  @mixed.replaced.has((member.place, member.list))
}

// Returns what an assignment at `place` stores. A list is a new one, unless it's only being
// renamed.
fn Checker.as_own_list(self, operand: Operand, place: Place) -> Value {
  if @form_at(operand.place) is :variable(_) { return operand.value }
  members = (members_of(operand.value) else return operand.value).map(member => {
    if @may_be_gone(member) { member } else { Operand { ..member, list: place } }
  })

  with_members(operand.value, members)
}

fn Checker.is_local(self, node: Node) -> Bool {
  @form(node) is :variable(name) and @owner_of(name) == @current
}

// Records what a container holds now, if it's one of this scope's variables.
fn Checker.update(edit self, container: Node, value: Value) {
  if @is_local(container) and @form(container) is :variable(name) {
    @bind(name, Operand { value, place: @place(container) })
  }
}
