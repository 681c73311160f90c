// What Python's own functions, and those of math, numpy and pandas, do to units.
part of checker

const libraries: List<Text> = ["math", "cmath", "statistics", "numpy", "pandas", "scipy", "pylab"]

type Builtin =
  | copies_list
  | keeps_unit
  | parses
  | cleans(Parameters)
  | concatenates
  | appends
  | clips
  | operates(Action, Parameters)
  | scales(Operator)
  | sums
  | adds_members
  | sorts
  | compares_members
  | compares_all
  | adds_all
  | spans_two
  | tests_two
  | chooses
  | interpolates
  | root(Int)
  | square
  | power
  | pure_number
  | zip
  | enumerate

fn builtin_named(name: Str) -> Builtin? {
  match name {
    "list" | "tuple" | "set" | "reversed" | "tolist" => :copies_list
    "sorted" => :sorts
    "abs" | "fabs" | "round" | "floor" | "ceil" | "trunc" | "copysign" => :keeps_unit
    "int" | "float" => :parses
    "absolute" | "float32" | "float64" => :keeps_unit
    "array" | "asarray" | "astype" | "copy" | "values" => :keeps_unit
    "diff" | "percentile" => :compares_members
    "Series" | "to_numeric" => :cleans(fillers)
    "nan_to_num" => :cleans("_ nan posinf neginf")
    "clip" => :clips
    "sum" => :sums
    "fsum" | "nansum" | "cumsum" | "mean" | "nanmean" | "average" => :adds_members
    "median" | "std" | "stdev" => :adds_members
    "min" | "max" | "amin" | "amax" | "nanmin" | "nanmax" => :compares_all
    "minimum" | "maximum" | "fmin" | "fmax" | "range" | "arange" => :compares_all
    "hypot" | "add" | "subtract" => :adds_all
    "linspace" => :spans_two
    "isclose" | "allclose" | "atan2" | "arctan2" => :tests_two
    "where" => :chooses
    "interp" => :interpolates
    "sqrt" => :root(2)
    "cbrt" => :root(3)
    "square" => :square
    "pow" | "power" => :power

    // Empirical correlations take logarithms of pressures, so these arguments aren't checked.
    "len" | "sin" | "cos" | "tan" | "exp" | "log" | "log2" | "log10" => :pure_number
    "zip" => :zip
    "enumerate" => :enumerate
    else => none
  }
}

// As a factor it has no unit, but like a bare number it may stand for an amount of anything.
fn Checker.pure_number(edit self) -> Value {
  :number(Number { value: none, kind: :named(@fresh()) })
}

// What `from math import *` brings, besides functions that are known by name anyway.
const library_numbers: List<Text> = ["pi", "e", "tau"]

fn Checker.library_member(edit self, name: Str) -> Value {
  if library_numbers.has(name) { return @pure_number() }
  if blank_names.has(name) { :unknown } else { :library(name) }
}

const blank_names: List<Text> = ["inf", "nan", "NA", "NaT"]

// Says whether this code is infinity or a missing value, which is the same in every unit.
fn Checker.is_blank(self, place: Place) -> Bool {
  match @form_at(place) {
    :negative(inner) => @is_blank(place.child(inner))
    :imported(_, name) | :attribute(_, name) => blank_names.has(name)
    :call(call) => @name_at(place.child(call.callee)) == "float"
      and call.arguments is [argument]
      and @form_at(place.child(argument)) is :text(text)
      and text.lower_ascii().trim_chars("-") is "inf" | "infinity" | "nan"
    else => false
  }
}

// Unless a script defines them, these are blanks, or Python's own types and functions.
fn is_never_an_amount(name: Str) -> Bool {
  blank_names.has(name)
    or name is "float" | "int" | "str" | "bool" | "object" | "list" | "min" | "max" | "sum" | "len"
}

fn Checker.call_builtin(edit self, called: Builtin?, arguments: Arguments, place: Place) -> Value {
  builtin = called else return :unknown
  given = arguments.positional
  if builtin is :copies_list and given.is_empty() { return :bag([]) }
  data_names = if builtin is :cleans(_) | :clips | :appends { "* data arg a x arr" } else { "" }
  first = given.first() else @arguments_for(arguments, data_names).first() else return :unknown
  has_key = @keyword(arguments, "key") is not none
  match builtin {
    :copies_list => slice_of(first.value)
    :keeps_unit => @as_array(first.value)
    :parses => @parsed(first)
    :cleans(parameters) => @require_of_arguments(:choose, first, arguments, parameters)

    // Along another axis, the parts stay columns of their own.
    :concatenates if given.size > 1 or @keyword(arguments, "axis") is not none => :unknown
    :concatenates => @as_array(first.value)
    :appends if not @arguments_for(arguments, "_ axis").is_empty() => :unknown
    :appends => @as_array(@joined([first] + @arguments_for(arguments, "values")))
    :clips => @require_of_arguments(:compare, first, arguments, "lower upper * a_min a_max min max")
    :operates(action, parameters) => {
      value = @require_of_arguments(action, first, arguments, parameters)
      if action is :compare { :unknown } else { value }
    }
    :scales(operator) => {
      other = @arguments_for(arguments, "other").first() else return :unknown
      arrays = @as_arrays([first, other])
      if arrays.any(array => members_of(array.value) is not none) { return :unknown }
      @binary(arrays[0], operator, arrays[1], place)
    }
    :sums | :adds_members => {
      total = Operand { ..first, value: @combine_members(:add, first, place) }
      starts = @arguments_for(arguments, if builtin is :sums { "start" } else { "* initial" })
      if starts.is_empty() { total.value } else { @combine_all(:add, [total] + starts) }
    }
    :sorts => {
      // Rows are sorted by their first field, which may be a name that settles the order.
      members = members_of(first.value) else []
      if not has_key {
        _ = @combine_all(:compare, columns_of(members)?.first() else members, place)
      }

      slice_of(first.value)
    }
    :compares_members if has_key or @is_along_later_axis(arguments) => @as_array(first.value)
    :compares_members => @combine_members(:compare, first, place)
    :compares_all if given.size == 1 => {
      value = if has_key {
        @element_of(first.value)
      } else {
        @combine_members(:compare, first, place)
      }

      @or_else(Operand { ..first, value }, @arguments_for(arguments, "* default"))
    }
    :compares_all if has_key => @common_to(given)
    :compares_all => @combine_arrays(:compare, given)
    :adds_all => @combine_arrays(:add, given)
    :spans_two => @combine_all(:compare, given.first_items(2))
    :tests_two => {
      _ = @combine_arrays(:compare, given.first_items(2))
      @require_if_known(:compare, first, @arguments_for(arguments, "* abs_tol atol"))
      :unknown
    }
    :chooses => @one_of(given[1..])
    :interpolates => {
      _ = @combine_arrays(:compare, given.first_items(2))
      values = given.get(2) else return :unknown
      @or_else(
        Operand { ..values, value: @as_array(values.value) },
        @arguments_for(arguments, "_ _ left right"),
      )
    }
    :root(degree) => @raise(first, Fraction.whole(degree).inverse(), place)
    :square => @raise(first, Fraction.whole(2), place)
    :power => @raise(
      first,
      if given.get(1) is some(exponent) and @as_written(exponent) is :number(number) {
        number.value
      } else {
        none
      },
      place,
    )
    :pure_number => @pure_number()
    :zip => @zipped(given, place)
    :enumerate => @enumerated(first, @arguments_for(arguments, "start").first(), place)
  }
}

// A slice that's one number is a field of a line of text.
fn Checker.parsed(edit self, text: Operand) -> Value {
  value = @as_array(text.value)
  if @form_at(text.place) is :slice(_, _) { @field_of(value) } else { value }
}

// With `axis=1`, each of a list's members is taken by itself.
fn Checker.is_along_later_axis(self, arguments: Arguments) -> Bool {
  @keyword(arguments, "axis") is some(axis)
    and whole_number(@as_written(axis)) is some(at)
    and at != 0
}

// Returns a value, and requires its unit of those that may be given in its place.
fn Checker.or_else(edit self, operand: Operand, defaults: [Operand]) -> Value {
  @require_if_known(:choose, operand, defaults)
  operand.value
}

// One default or tolerance, such as MISSING or EPSILON, often serves for values of every unit.
fn Checker.require_if_known(edit self, action: Action, operand: Operand, others: [Operand]) {
  for other in others {
    if @has_known_unit(other.value) { @require_same(action, operand, other) }
  }
}

// A list whose members share a unit becomes an array in that unit.
fn Checker.as_array(edit self, value: Value) -> Value {
  element = @element_of(value)
  if element is :quantity(_) | :number(_) { return element }
  if members_of(value) is none { :unknown } else { slice_of(value) }
}

fn Checker.as_arrays(edit self, operands: [Operand]) -> List<Operand> {
  operands.map(operand => Operand { ..operand, value: @as_array(operand.value) })
}

fn Checker.combine_members(edit self, action: Action, list: Operand, place: Place) -> Value {
  @combine_all(action, members_of(list.value) else [list], place)
}

fn Checker.raise(edit self, base: Operand, exponent: Fraction?, place: Place) -> Value {
  array = Operand { ..base, value: @as_array(base.value) }
  @binary(array, :power, Operand { value: :number(Number { value: exponent }), place }, place)
}

// Calls a method of a list, a dictionary or an array.
fn Checker.call_method(
  edit self,
  owner: Operand,
  name: Str,
  arguments: Arguments,
  place: Place,
) -> Value {
  given = arguments.positional
  if @tidied(place) is not none { return @tidy(owner, place) }
  if name == "sub" and @substituted(place, given) is some(text) { return @tidy(text, place) }
  if @call_by_key(owner, name, given, place) is some(value) { return value }
  if @rearrange(owner, name, given) is some(removed) { return removed }
  is_addition = name is "append" | "insert" | "extend"
    or (name == "add" and members_of(owner.value) is not none)
  if is_addition and given.last() is some(added) {
    list = if name == "extend" { added } else { Operand { ..added, value: tuple_of([added]) } }
    if @is_labeled(owner.place) {
      @require_same(:assign, owner, list)
      @note_store(:under(owner.place), list)
    } else {
      @update(owner.place.node, @joined([owner, list]))
    }

    return :unknown
  }

  // In `stats.mean(ps_bar)` the data is the argument, so the owner is a module.
  step = @step_of(name, arguments)
  if step is some(:keeps_unit | :copies_list | :adds_members | :compares_members)
      and given.first() is some(data)
      and @has_known_unit(data.value)
      and not @has_known_unit(owner.value) {
    return :unknown
  }

  @call_builtin(step, Arguments { ..arguments, positional: [owner] + given }, place)
}
