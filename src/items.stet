// Tracing a clash in a pass back to the loop's item, which is what has to be converted. The code at
// the clash is the same in every pass, so converting it there would break the other items.
part of checker

// An item of mixed units, the position of its pass, and the loop that passes over it.
type Item { place: Place, quantity: Quantity, position: Size, walk: Walk }

// A loop's variable, and the whole of its code.
type Walk { target: Place, span: Span }

// Returns the members with a trace on each one, or on each column, whose unit isn't shared.
fn Checker.traced_members(edit self, members: [Operand], walk: Walk) -> List<Operand> {
  if not @are_mixed(members) { return copy members }
  if columns_of(members) is some(columns) {
    traced = columns.map(column => @traced_members(column, walk))
    return List.filled_by(members.size, at => Operand {
      value: :tuple(traced.map(column => column[at])),
      place: members[at].place,
    })
  }

  List.filled_by(members.size, at => @traced(members[at], at, walk))
}

fn Checker.traced(edit self, member: Operand, position: Size, walk: Walk) -> Operand {
  if members_of(member.value) is some(inner) {
    members = inner.map(each => @traced(each, position, walk))
    return Operand { value: with_members(member.value, members), place: member.place }
  }

  :quantity(quantity) = member.value else return copy member
  if not @is_measured(member) { return copy member }

  // What an earlier loop made of an item still leads back to that item.
  var item = Item { place: member.place, quantity, position, walk }, exponent = Fraction.whole(1)
  if @trace_at(member.place, quantity) is some(earlier) {
    item = Item { ..@mixed.items[earlier.item], position, walk }
    exponent = earlier.exponent
  }

  @mixed.items.push(item)
  trace = Trace { item: @mixed.items.size - 1, exponent }
  Operand {
    value: :quantity(Quantity { ..@noted(quantity, walk.target), trace }),
    place: walk.target,
  }
}

// Code outside a loop isn't about one of its items, even if it got its unit from one.
fn Checker.trace_at(self, place: Place, quantity: Quantity) -> Trace? {
  trace = try quantity.trace
  walk = @mixed.items[trace.item].walk
  is_inside = place.script == walk.target.script and walk.span.contains(@span_at(place))
  if is_inside { trace } else { none }
}

// Returns the clash in terms of the items behind it, if there are any.
fn Checker.in_terms_of_items(edit self, clash: Clash, counts: [Int]) -> Clash {
  // A parameter is outside the loop, but in `plus(x, b_bar)` it gets its unit from an item.
  left =
    @trace_at(if clash.action is :pass { clash.at } else { clash.left.place }, clash.left.quantity)
  right = @trace_at(clash.right.place, clash.right.quantity)
  var is_left_odd = right is none
  if left is some(a) and right is some(b) {
    (first, second) = (@mixed.items[a.item], @mixed.items[b.item])
    if first.place == second.place { return clash }
    is_left_odd = first.walk == second.walk and first.position > second.position
  }

  odd = (if is_left_odd { left } else { right }) else return clash
  sides =
    (@as_item(clash.left, left, clash.at, counts), @as_item(clash.right, right, clash.at, counts))
  (other, arriving) = if is_left_odd { (sides.1, sides.0) } else { sides }
  root = odd.exponent.inverse() else panic("a trace's exponent isn't zero")
  remedy = Remedy {
    place: @mixed.items[odd.item].place,
    from: arriving.quantity.unit.raised(root),
    to: other.quantity.unit.raised(root),
  }

  // The odd item comes second, as in a `sum`, unless that would misstate what the line does.
  (first, second) = if clash.action is :add | :compare { (other, arriving) } else { sides }
  Clash { at: clash.at, action: clash.action, left: first, right: second, remedy }
}

// A side that still has its item's unit is named as that item.
fn Checker.as_item(edit self, side: Side, trace: Trace?, at: Place, counts: [Int]) -> Side {
  item = copy @mixed.items[(trace else return side).item]
  own = @solver.without_counts(item.quantity, counts)
  if not @are_alike(:quantity(own), :quantity(side.quantity)) { return side }

  // An earlier pass over the line of the clash isn't evidence for the item's unit.
  var quantity = side.quantity
  if @fact(at) != @fact(item.walk.target) {
    quantity.reason = @solver.evidence.without(@fact(at), quantity.reason)
  }

  Side { place: item.place, quantity }
}
