// The steps of pandas and numpy that drop, fill, order, select, smooth or repackage data. They keep
// its unit, and any value that they put into it or compare it with needs that unit.
part of checker

// The parameters that follow a step's data. `_` is one that needs no unit, and those after `*` are
// only given by keyword.
type Parameters = Text

const fillers: Parameters = "* fill_value na_value"

// A script's own function may well be called `head` or `interpolate`, so these are only methods.
fn method_named(name: Str) -> Builtin? {
  match name {
    "dropna" | "drop" | "drop_duplicates" | "unique" | "head" | "tail" | "first" | "last" =>
      :cleans(fillers)
    "nlargest" | "nsmallest" | "sample" | "take" | "truncate" | "between_time" => :cleans(fillers)
    "sort_index" | "shift" => :cleans(fillers)
    "sort" => :sorts
    "cummax" | "cummin" | "sort_values" => :compares_members
    "ffill" | "bfill" | "pad" | "backfill" | "interpolate" | "reindex" | "asfreq" =>
      :cleans(fillers)
    "rolling" | "resample" | "expanding" | "ewm" | "groupby" => :cleans(fillers)
    "to_numpy" | "to_list" | "item" | "squeeze" | "ravel" | "flatten" | "reshape" =>
      :cleans(fillers)
    "rename" | "reset_index" | "convert_dtypes" => :cleans(fillers)
    "fillna" => :cleans("value")
    "combine_first" => :cleans("other")
    "where" | "mask" => :cleans("_ other")
    "replace" => :cleans("_ value")
    "add" | "radd" => :operates(:add, "other * fill_value")
    "sub" => :operates(:subtract, "other * fill_value")
    "gt" | "ge" | "lt" | "le" | "eq" | "ne" => :operates(:compare, "other * fill_value")
    "mul" | "multiply" => :scales(:multiply)
    "div" | "divide" | "truediv" => :scales(:divide)
    "between" => :operates(:compare, "left right")
    else => match try library_function_named(name) {
      :copies_list | :keeps_unit | :adds_members | :adds_all | :clips =>
        library_function_named(name)
      :parses | :compares_members | :compares_all => library_function_named(name)
      else => none
    }
  }
}

// These are only known when they come from one of the libraries.
fn library_function_named(name: Str) -> Builtin? {
  match name {
    "unique" | "flip" | "roll" | "take" | "delete" | "squeeze" | "ravel" | "reshape" =>
      :cleans(fillers)
    "sort" | "quantile" | "nanquantile" | "nanpercentile" | "nanmedian" => :compares_members
    "savgol_filter" | "medfilt" => :cleans(fillers)
    "concat" | "concatenate" => :concatenates
    "append" => :appends
    "greater" | "greater_equal" | "less" | "less_equal" | "equal" | "not_equal" => :tests_two
    "multiply" => :scales(:multiply)
    "divide" | "true_divide" => :scales(:divide)

    // Their second argument is an axis, and not another value as in Python's own.
    "sum" => :adds_members
    "min" | "max" | "amin" | "amax" | "nanmin" | "nanmax" => :compares_members
    else => builtin_named(name)
  }
}

fn Checker.keyword(self, arguments: Arguments, name: Str) -> Operand? {
  arguments.keywords.first_where(((keyword, _)) => @name_at(keyword) == "{name}")?.1
}

// Returns the arguments that need the unit of the data, which is the first.
fn Checker.arguments_for(self, arguments: Arguments, parameters: Str) -> List<Operand> {
  var found = List<Operand>(), is_positional = true
  for at, name in parameters.words().list() {
    if name == "*" { is_positional = false }
    if name is "*" | "_" { continue }
    placed = if is_positional { arguments.positional.get(at + 1) } else { none }
    if (placed else @keyword(arguments, name)) is some(argument) { found.push(argument) }
  }

  found
}

// Requires the data's unit of each of those arguments, and returns a value that has it.
fn Checker.require_of_arguments(
  edit self,
  action: Action,
  data: Operand,
  arguments: Arguments,
  parameters: Str,
) -> Value {
  operands = @as_arrays([data] + @arguments_for(arguments, parameters))
  measured = operands.filter(operand => quantity_of(operand.value) is not none)
  for at in 1..measured.size { @require_same(action, measured[0], measured[at]) }
  _ = @meet_numbers(action, operands)
  first = measured.first() else return operands[0].value
  @require_of_mixed(action, operands)
  if members_of(operands[0].value) is none {
    @as_sum(@combine_all(action, [first]), operands)
  } else {
    operands[0].value
  }
}

// Returns what a method does when it's given these arguments.
fn Checker.step_of(self, name: Str, arguments: Arguments) -> Builtin? {
  given = arguments.positional
  match name {
    "agg" | "aggregate" | "transform" if given is [named] => {
      :text(method) = @form(named.place.node) else return none
      if method_named(method) is none { none } else { :keeps_unit }
    }
    "add" if given.size > 1 => :adds_all

    // Strings, regular expressions and curves have methods with these names too.
    "replace" if given.get(1)?.value is some(:text) => none
    "sub" | "mul" | "multiply" | "div" | "divide" | "truediv" if given.size > 1 => none
    "interpolate" if given.any(argument => argument.value is not :text) => none

    // The index becomes a second column.
    "reset_index" if @keyword(arguments, "drop") is none => none
    else => method_named(name)
  }
}

// Says whether an index selects rows, as in xs[xs > 0], and so can't name one field of a record.
fn Checker.is_mask(self, index: Node) -> Bool {
  match @form(index) {
    :comparison(_) | :equality(_) => true
    :opaque(parts) => parts.any(part => @is_mask(part))
    :call(call) => @name_at(@place(call.callee))
      is some("notna" | "notnull" | "isna" | "isnull" | "isnan" | "isfinite" | "between")
    else => false
  }
}

// A loop over these is given pairs, of a key and a part of the data.
fn Checker.is_grouping(self, node: Node) -> Bool {
  @form(node) is :call(call) and @name_at(@place(call.callee)) is some("groupby" | "resample")
}
