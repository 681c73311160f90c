// Branches and loops. Where paths meet, a variable may hold any of several values. They only have
// to agree if it's then read, so a scratch variable can be reused freely.
part of checker

type SlotId = Size  // a position in Checker.slots
type Slot = holds(Operand) | one_of(List<SlotId>)

// The variables that one path through the code has set.
type Bindings = Map<Text, SlotId>

// The paths that have reached the end of a loop's body, and those that have left by `break`.
type OpenLoop {
  assigned: List<Text>,
  pass: Pass? = none,
  repeats: List<Bindings> = [],
  breaks: List<Bindings> = [],
}

fn Checker.new_slot(edit self, take slot: Slot) -> SlotId {
  @slots.push(slot)
  @slots.size - 1
}

// Returns what a slot of `owner` holds when it's read at `place`. This doesn't recurse, since a
// script may set one variable under thousands of `if`s.
fn Checker.read_slot(edit self, slot: SlotId, owner: ScopeId, place: Place) -> Operand {
  var pending: List<SlotId> = [slot]
  while pending.last() is some(next) {
    :one_of(options) = copy @slots[next] else {
      _ = pending.pop()
      continue
    }

    unmerged = options.filter(option => @slots[option] is :one_of(_))
    pending.extend(unmerged)
    if not unmerged.is_empty() { continue }

    var operand = @merge(options.map(option => @held_in(option)))
      else Operand { value: :unknown, place }
    if operand.value is :unknown {
      operand.value = :quantity(@solver.fresh(@scopes[owner].depth))
    }

    @slots[next] = :holds(operand)
  }

  @held_in(slot)
}

fn Checker.held_in(self, slot: SlotId) -> Operand {
  :holds(operand) = @slots[slot] else panic("its paths have been merged")
  operand
}

// Returns one operand that stands for any of these, or none if nothing does.
fn Checker.merge(edit self, options: [Operand]) -> Operand? {
  informative = options.filter(option => option.value is not :unknown)
  first = try informative.first()
  if informative.all(option => option.value == first.value) { return first }
  if columns_of(informative) is some(columns) {
    merged = columns.map(column => @merge(column) else Operand { ..column[0], value: :unknown })
    return Operand { ..first, value: :tuple(merged) }
  }

  if informative.any(option => members_of(option.value) is not none) {
    return Operand { ..first, value: @joined(informative) }
  }

  measured = informative.filter(option => quantity_of(option.value) is not none)
  chosen = try measured.first()
  agreeing = measured[1..].filter(other => @paths_agree(chosen, other))
  if agreeing.size < measured.size - 1 { return none }
  quantities = measured.filter_map(option => quantity_of(option.value))
  Operand { ..chosen, value: :quantity(@solver.any_of(quantities)) }
}

// `if imperial: p = p / PSI_PER_BAR` is how a script accepts either unit, so paths only clash if
// both of their units are known.
fn Checker.paths_agree(edit self, first: Operand, other: Operand) -> Bool {
  (some(a), some(b)) = (quantity_of(first.value), quantity_of(other.value)) else return true
  unknowns = @solver.resolve(a).unknowns
  if not unknowns.is_one() and unknowns == @solver.resolve(b).unknowns {
    return @are_alike(first.value, other.value)
  }

  sides = @mismatch(first, other) else return true
  @report(:choose, first, other, sides, other.place)
  false
}

// Runs blocks of which exactly one is taken.
fn Checker.branch(edit self, conditions: [Node], blocks: [Block]) {
  was_reachable = @scopes[@current].is_reachable
  var paths = List<Bindings>()
  for at, is_possible in @possible(conditions, blocks.size) {
    @scopes[@current].is_reachable = was_reachable and is_possible
    if is_possible { @scopes[@current].layers.push(Map()) } else { @hide_items() }
    @run(blocks[at])
    changes = @scopes[@current].layers.pop() else panic("this branch pushed a layer")
    if @scopes[@current].is_reachable { paths.push(changes) }
  }

  @join(paths)
}

// Goes on from the point where these paths meet.
fn Checker.join(edit self, paths: [Bindings]) {
  @scopes[@current].is_reachable = not paths.is_empty()
  for name in Set.of(paths.flat_map(path => path.keys())) {
    before = @scopes[@current].lookup(name)
    options = Set.of(paths.filter_map(path => path.get(name) else before)).keys().sorted()
    slot = if options.size == 1 { options[0] } else { @new_slot(:one_of(options)) }
    @scopes[@current].bind(name, slot)
  }
}

fn Checker.repeat(edit self, repeated: Loop) {
  source = repeated.each.map(each => @evaluate(each.source))
  if repeated.each is some(each)
      and source is some(list)
      and @passes_over(list, Walk { target: @place(each.target), span: repeated.span })
        is some(passes) {
    return @write_out(repeated, each, passes)
  }

  assigned = repeated.assigned
  entry = @scopes[@current].bindings_of(assigned)
  was_reachable = @scopes[@current].is_reachable

  // A slot of its own shows whether the body reads what a variable held when the iteration began.
  for name in assigned {
    slot = @new_slot(:one_of(if entry.get(name) is some(before) { [before] } else { [] }))
    @scopes[@current].bind(name, slot)
  }

  heads = @scopes[@current].bindings_of(assigned)
  @scopes[@current].loops.push(OpenLoop { assigned })
  if repeated.each is some(each) and source is some(items) { @assign(each.target, @element(items)) }
  ends = @run_body(repeated)
  for path in ends.repeats { @carry_over(path, heads) }

  @join(if was_reachable and not repeated.is_endless { [entry] + ends.repeats } else { [] })
  @leave_loop(repeated, ends.breaks)
}

// Runs the innermost loop's body once, and closes the loop.
fn Checker.run_body(edit self, repeated: Loop) -> OpenLoop {
  @run(repeated.body)
  @jump(is_break: false)
  @scopes[@current].loops.pop() else panic("this loop was pushed")
}

fn Checker.leave_loop(edit self, repeated: Loop, breaks: [Bindings]) {
  @run(repeated.otherwise)
  finished: List<Bindings> = if @scopes[@current].is_reachable {
    [@scopes[@current].bindings_of(repeated.assigned)]
  } else {
    []
  }

  @join(finished + breaks)
}

// What one iteration leaves has to suit what the next one reads.
fn Checker.carry_over(edit self, path: Bindings, heads: Bindings) {
  for name, head in heads {
    :holds(read_first) = copy @slots[head] else continue
    left_last =
      @read_slot(path.get(name) else panic("the loop bound this name"), @current, read_first.place)
    _ = @paths_agree(read_first, left_last)
  }
}

// Ends this path with a `break` or a `continue`.
fn Checker.jump(edit self, is_break: Bool) {
  edit scope = @scopes[@current]
  if scope.is_reachable and not scope.loops.is_empty() {
    innermost = scope.loops.size - 1
    path = scope.bindings_of(scope.loops[innermost].assigned)
    if is_break {
      scope.loops[innermost].breaks.push(path)
    } else {
      scope.loops[innermost].repeats.push(path)
    }
  }

  scope.is_reachable = false
}
