// How units pass through Python's operators.
part of checker

fn Checker.binary(
  edit self,
  left: Operand,
  operator: Operator,
  right: Operand,
  place: Place,
) -> Value {
  // These join, repeat or format a string.
  if left.value is :text or right.value is :text { return :text }

  // And these join or repeat lists.
  lists = [left, right].filter(operand => members_of(operand.value) is not none)
  if not lists.is_empty() {
    return match operator {
      :add => @joined([left, right])
      :multiply if lists.size == 1 => slice_of(lists[0].value)
      else => :unknown
    }
  }

  if operator is :multiply | :divide | :floor_divide {
    if left.value is :number(number) { @solver.note_factor(number.factor) }
    if right.value is :number(number) { @solver.note_factor(number.factor) }
  }

  if left.value is :number(a) and right.value is :number(b) {
    is_sum = operator is :add | :subtract | :remainder
    if not is_sum or (a.own is none and b.own is none) { return @fold(a, operator, b, place) }
  }

  match operator {
    :add => @combine_all(:add, [left, right])
    :subtract => @combine_all(:subtract, [left, right])
    :remainder => @combine_all(:remainder, [left, right])
    :multiply => @product(left.value, right.value, 1)
    :divide | :floor_divide => @product(left.value, right.value, -1)
    :power => power(left.value, if right.value is :number(number) { number.value } else { none })
  }
}

// Requires one unit of all the operands. After a clash the result has the first one's unit, so
// that later lines are still checked.
fn Checker.combine_all(edit self, action: Action, operands: [Operand], at: Place? = none) -> Value {
  if columns_of(operands) is some(columns) {
    return :tuple(columns.map(column => Operand {
      ..column[0],
      value: @combine_all(action, column, at),
    }))
  }

  measured = operands.filter(operand => quantity_of(operand.value) is not none)
  first = measured.first() else return :unknown
  for next in 1..measured.size {
    @require_same(action, measured[next - 1], measured[next], at)
  }

  :number(number) = first.value else return first.value
  if operands.all(operand => operand.value is :number(_)) {
    return :number(Number { ..number, value: none })
  }

  :quantity(number.own else panic("it was measured"))
}

// Returns the unit that a value brings to a product.
fn factor_of(value: Value) -> Quantity? {
  if value is :number(number) { number.factor } else { quantity_of(value) }
}

fn Checker.product(edit self, left: Value, right: Value, exponent: Int) -> Value {
  a = factor_of(left) else return :unknown
  b = factor_of(right) else return :unknown
  :quantity(@solver.product(a, b, Fraction.whole(exponent)))
}

fn power(base: Value, exponent: Fraction?) -> Value {
  quantity = factor_of(base) else return :unknown
  if exponent is some(exact) { return :quantity(quantity.raised(exact)) }

  // Only a pure number has a unit that doesn't depend on the exponent.
  if quantity.unknowns.is_one() and quantity.unit.is_one() {
    :number(Number { value: none })
  } else {
    :unknown
  }
}
