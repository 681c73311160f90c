// The steps of pandas and numpy that drop, fill, order, select, smooth or repackage data. They keep
// its unit, and any value that they put into it or compare it with needs that unit.
part of checker

// Requires the data's unit of each of those arguments, and returns a value that has it.
fn Checker.require_of_arguments(
  edit self,
  action: Action,
  data: Operand,
  arguments: Arguments,
  parameters: Parameters,
) -> Value {
  operands = @as_arrays([data] + @arguments_for(arguments, parameters))
  measured = operands.filter(operand => quantity_of(operand.value) is not none)
  for at in 1..measured.size { @require_same(action, measured[0], measured[at]) }
  _ = @meet_numbers(action, operands)
  first = measured.first() else return operands[0].value
  @require_of_mixed(action, operands)
  if members_of(operands[0].value) is none {
    @as_sum(@combine_all(action, [first]), operands)
  } else {
    operands[0].value
  }
}

// Says whether an index selects rows, as in xs[xs > 0], and so can't name one part of a record.
fn Checker.is_mask(self, index: Node) -> Bool {
  match @form(index) {
    :comparison(_) | :equality(_) => true
    :opaque(parts) => parts.any(part => @is_mask(part))
    :call(call) => @name_at(@place(call.callee))
      is some("notna" | "notnull" | "isna" | "isnull" | "isnan" | "isfinite" | "between")
    else => false
  }
}

// A loop over these is given pairs, of a key and a part of the data.
fn Checker.is_grouping(self, node: Node) -> Bool {
  @form(node) is :call(call) and @name_at(@place(call.callee)) is some("groupby" | "resample")
}
