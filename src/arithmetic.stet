// How units pass through Python's operators.
part of checker

fn Checker.binary(
  edit self,
  left: Operand,
  operator: Operator,
  right: Operand,
  place: Place,
) -> Value {
  // These join, repeat or format a string.
  if left.value is :text or right.value is :text { return :text }
  if operator is :remainder and @may_format(left.value, right.value) { return :unknown }

  if members_of(left.value) is not none or members_of(right.value) is not none {
    return @with_list(left, operator, right)
  }

  factors = match operator {
    :multiply | :divide | :floor_divide => (
      @as_factor(left, is_divisor: false),
      @as_factor(right, is_divisor: operator is not :multiply),
    )
    :power => {
      exponent = Operand { ..right, value: @as_written(right) }
      (@as_base(left, exponent.value), exponent)
    }
    else => return @calculate(left, operator, right, place)
  }

  @calculate(factors.0, operator, factors.1, place)
}

// The left side of a `%` may be a text if its unit is unknown, and then mustn't get the right's.
fn Checker.may_format(edit self, left: Value, right: Value) -> Bool {
  if is_bare(left) or @has_known_unit(left) { return false }
  value = quantity_of(right) else return not is_bare(right)
  format = quantity_of(left) else return true
  @solver.resolve(format).unknowns != @solver.resolve(value).unknowns
}

// Does `binary` for operands that aren't texts or lists.
fn Checker.calculate(
  edit self,
  left: Operand,
  operator: Operator,
  right: Operand,
  place: Place,
) -> Value {
  :number(a) = left.value else return @by_units(left, operator, right)
  :number(b) = right.value else return @by_units(left, operator, right)
  if can_fold(a, operator, b) { return @fold(a, operator, b, place) }
  @noted_sum(@by_units(left, operator, right), a, operator, b, place)
}

fn Checker.by_units(edit self, left: Operand, operator: Operator, right: Operand) -> Value {
  match operator {
    :add => @combine_all(:add, [left, right])
    :subtract => @combine_all(:subtract, [left, right])
    :remainder => @combine_all(:remainder, [left, right])
    :multiply => @product(left.value, right.value, 1)
    :divide | :floor_divide => @product(left.value, right.value, -1)
    :power => @power(left.value, if right.value is :number(number) { number.value } else { none })
  }
}

// `+` and `*` may join or repeat lists. Any other operator only takes a list as an array.
fn Checker.with_list(edit self, left: Operand, operator: Operator, right: Operand) -> Value {
  match operator {
    :add => @joined([left, right])
    :subtract => @combine_arrays(:subtract, [left, right])
    :remainder => @combine_arrays(:remainder, [left, right])
    :multiply if @repeats(left.value, right.value) => slice_of(left.value)
    :multiply if @repeats(right.value, left.value) => slice_of(right.value)
    :divide | :floor_divide => @product(@as_array(left.value), @as_array(right.value), -1)
    else => :unknown
  }
}

// Says whether a product keeps the units of a list's members. `xs * n_days` may repeat the list or
// multiply an array, and an array of mixed units may be given a factor for each.
fn Checker.repeats(edit self, list: Value, count: Value) -> Bool {
  members = members_of(list) else return false
  if members_of(count) is not none { return false }
  if count is :number(number) {
    return number.factor.unit.is_one() or whole_number(count) is not none
  }

  if list is :tuple([_]) { return true }
  has_unit =
    quantity_of(count) is some(quantity) and @solver.known_unit(quantity)?.is_one() == false
  not has_unit and not (list is :bag(_) and @are_mixed(members))
}

// Is `combine_all`, for operands that may be lists and that meet member by member.
fn Checker.combine_arrays(edit self, action: Action, operands: [Operand]) -> Value {
  if columns_of(operands) is not none { return @as_array(@combine_all(action, operands)) }
  arrays = @as_arrays(operands)
  value = @combine_all(action, arrays)
  @require_of_mixed(action, arrays)
  if arrays.any(array => members_of(array.value) is not none) { :unknown } else { value }
}

// An array of mixed units may meet another like it, but not one that has a single unit.
fn Checker.require_of_mixed(edit self, action: Action, arrays: [Operand]) {
  single = arrays.first_where(array => quantity_of(array.value) is not none) else return
  for mixed in arrays.filter(array => members_of(array.value) is not none) {
    @require_same(if action is :subtract | :remainder { :combine } else { action }, single, mixed)
  }
}

// Requires one unit of all the operands. After a clash the result has the first one's unit, so
// that later lines are still checked.
fn Checker.combine_all(edit self, action: Action, operands: [Operand], at: Place? = none) -> Value {
  if columns_of(operands) is some(columns) {
    return :tuple(columns.map(column => Operand {
      ..column[0],
      value: @combine_all(action, column, at),
    }))
  }

  measured = operands.filter(operand => quantity_of(operand.value) is not none)
  for next in 1..measured.size {
    @require_same(action, measured[next - 1], measured[next], at)
  }

  if @meet_numbers(action, operands) is some(pure) { return pure }
  first = measured.first() else return :unknown
  :number(number) = first.value else return @as_sum(first.value, operands)
  if not is_scaled(first.value) and operands.all(operand => operand.value is :number(_)) {
    return :number(Number { ..number, value: none })
  }

  :quantity(number.own() else panic("it was measured"))
}

// Returns the unit that a value brings to a product.
fn factor_of(value: Value) -> Quantity? {
  if value is :number(number) { number.factor } else { quantity_of(value) }
}

fn Checker.product(edit self, left: Value, right: Value, exponent: Int) -> Value {
  a = factor_of(left) else return :unknown
  b = factor_of(right) else return :unknown
  :quantity(@made_of(@solver.product(a, b, Fraction.whole(exponent)), [left, right]))
}

fn Checker.power(edit self, base: Value, exponent: Fraction?) -> Value {
  quantity = factor_of(base) else return :unknown
  if exponent is some(exact) { return :quantity(@made_of(quantity.raised(exact), [base])) }

  // Only a pure number has a unit that doesn't depend on the exponent.
  if quantity.unknowns.is_one() and quantity.unit.is_one() {
    reason = if @is_declared_pure(quantity) { quantity.reason } else { none }
    :number(Number { value: none, factor: Quantity.of(Powers.one(), reason) })
  } else {
    :unknown
  }
}
