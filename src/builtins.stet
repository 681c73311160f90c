// What Python's own functions, and those of math, numpy and pandas, do to units. library.stet has
// their names.
part of checker

// As a factor it has no unit, but like a bare number it may stand for an amount of anything.
fn Checker.pure_number(edit self) -> Value {
  :number(Number { value: none, kind: :named(@fresh()) })
}

// What `from math import *` brings, besides functions that are known by name anyway.
const library_numbers: List<Text> = ["pi", "e", "tau"]

fn Checker.library_member(edit self, name: Str) -> Value {
  if library_numbers.has(name) { return @pure_number() }
  if blank_names.has(name) { :unknown } else { :library(name) }
}

const blank_names: List<Text> = ["inf", "nan", "NA", "NaT"]

// Says whether this code is infinity or a missing value, which is the same in every unit.
fn Checker.is_blank(self, place: Place) -> Bool {
  match @form_at(place) {
    :negative(inner) => @is_blank(place.child(inner))
    :imported(_, name) | :attribute(_, name) => blank_names.has(name)
    :call(call) => @name_at(place.child(call.callee)) == "float"
      and call.arguments is [argument]
      and @form_at(place.child(argument)) is :text(text)
      and text.lower_ascii().trim_chars("-") is "inf" | "infinity" | "nan"
    else => false
  }
}

// Unless a script defines them, these are blanks, or Python's own types and functions.
fn is_never_an_amount(name: Str) -> Bool {
  blank_names.has(name)
    or name is "float" | "int" | "str" | "bool" | "object" | "list" | "min" | "max" | "sum" | "len"
}

fn Checker.call_builtin(edit self, called: Builtin?, arguments: Arguments, place: Place) -> Value {
  builtin = called else return :unknown
  given = arguments.positional
  if builtin is :copies_list and given.is_empty() { return :bag([]) }
  data = given.first() else @data_by_keyword(builtin, arguments) else return :unknown
  match builtin {
    :copies_list => slice_of(data.value)
    :keeps_unit => @as_array(data.value)
    :parses => @parsed(data)
    :cleans(parameters) => @require_of_arguments(:choose, data, arguments, parameters)
    :concatenates => @concatenated(data, arguments)
    :appends => @appended(data, arguments)
    :clips => @require_of_arguments(:compare, data, arguments, :limits)
    :operates(action) => @operated(action, data, arguments, :operand)
    :tests_range => @operated(:compare, data, arguments, :bounds)
    :scales(operator) => @scaled(data, operator, arguments, place)
    :sums => @summed(data, @arguments_for(arguments, :start), place)
    :adds_members => @summed(data, @arguments_for(arguments, :initial), place)
    :sorts => @sorted(data, arguments, place)
    :compares_members => @compare_members(data, arguments, place)
    :compares_all => @compare_all(arguments, place)
    :adds_all => @combine_arrays(:add, given)
    :spans_two => @combine_all(:compare, given.first_items(2))
    :tests_two => @test_two(arguments)
    :chooses => @one_of(given[1..])
    :interpolates => @interpolated(arguments)
    :root(degree) => @raise(data, Fraction.whole(degree).inverse(), place)
    :square => @raise(data, Fraction.whole(2), place)
    :power => @raise(data, @exponent_in(arguments), place)
    :pure_number => @pure_number()
    :zip => @zipped(given, place)
    :enumerate => @enumerated(data, @arguments_for(arguments, :start).first(), place)
  }
}

fn Checker.data_by_keyword(self, builtin: Builtin, arguments: Arguments) -> Operand? {
  if builtin is not :cleans(_) | :clips | :appends { return none }
  @arguments_for(arguments, :the_data).first()
}

// Along another axis, the parts stay columns of their own.
fn Checker.concatenated(edit self, parts: Operand, arguments: Arguments) -> Value {
  has_axis = arguments.positional.size > 1 or @keyword(arguments, "axis") is not none
  if has_axis { :unknown } else { @as_array(parts.value) }
}

fn Checker.appended(edit self, data: Operand, arguments: Arguments) -> Value {
  if not @arguments_for(arguments, :axis_of_append).is_empty() { return :unknown }
  @as_array(@joined([data] + @arguments_for(arguments, :appended)))
}

fn Checker.operated(
  edit self,
  action: Action,
  data: Operand,
  arguments: Arguments,
  parameters: Parameters,
) -> Value {
  value = @require_of_arguments(action, data, arguments, parameters)
  if action is :compare { :unknown } else { value }
}

fn Checker.scaled(
  edit self,
  data: Operand,
  operator: Operator,
  arguments: Arguments,
  place: Place,
) -> Value {
  other = @arguments_for(arguments, :other).first() else return :unknown
  arrays = @as_arrays([data, other])
  if arrays.any(array => members_of(array.value) is not none) { return :unknown }
  @binary(arrays[0], operator, arrays[1], place)
}

fn Checker.summed(edit self, list: Operand, starts: [Operand], place: Place) -> Value {
  total = Operand { ..list, value: @combine_members(:add, list, place) }
  if starts.is_empty() { total.value } else { @combine_all(:add, [total] + starts) }
}

// Rows are sorted by their first member, which may be a name that settles the order.
fn Checker.sorted(edit self, list: Operand, arguments: Arguments, place: Place) -> Value {
  if not @has_sort_key(arguments) {
    members = members_of(list.value) else []
    _ = @combine_all(:compare, columns_of(members)?.first() else members, place)
  }

  slice_of(list.value)
}

// With `key=`, it isn't the values themselves that are compared.
fn Checker.has_sort_key(self, arguments: Arguments) -> Bool {
  @keyword(arguments, "key") is not none
}

fn Checker.compare_members(edit self, list: Operand, arguments: Arguments, place: Place) -> Value {
  if @has_sort_key(arguments) or @is_along_later_axis(arguments) { return @as_array(list.value) }
  @combine_members(:compare, list, place)
}

// Does `max(a, b)`, or `max(xs, default=x)`.
fn Checker.compare_all(edit self, arguments: Arguments, place: Place) -> Value {
  given = arguments.positional
  has_key = @has_sort_key(arguments)
  [list] = given else {
    return if has_key { @common_to(given) } else { @combine_arrays(:compare, given) }
  }

  value = if has_key { @element_of(list.value) } else { @combine_members(:compare, list, place) }
  @or_else(Operand { ..list, value }, @arguments_for(arguments, :default))
}

fn Checker.test_two(edit self, arguments: Arguments) -> Value {
  given = arguments.positional
  _ = @combine_arrays(:compare, given.first_items(2))
  @require_if_known(:compare, given[0], @arguments_for(arguments, :tolerance))
  :unknown
}

// Does `np.interp(x, xs, values)`.
fn Checker.interpolated(edit self, arguments: Arguments) -> Value {
  given = arguments.positional
  _ = @combine_arrays(:compare, given.first_items(2))
  values = given.get(2) else return :unknown
  array = Operand { ..values, value: @as_array(values.value) }
  @or_else(array, @arguments_for(arguments, :outside_values))
}

fn Checker.exponent_in(self, arguments: Arguments) -> Fraction? {
  :number(number) = @as_written(try arguments.positional.get(1)) else return none
  number.value
}

// A slice that's one number is one part of a line of text.
fn Checker.parsed(edit self, text: Operand) -> Value {
  value = @as_array(text.value)
  if @form_at(text.place) is :slice(_, _) { @record_part(value) } else { value }
}

// With `axis=1`, each of a list's members is taken by itself.
fn Checker.is_along_later_axis(self, arguments: Arguments) -> Bool {
  @keyword(arguments, "axis") is some(axis)
    and whole_number(@as_written(axis)) is some(at)
    and at != 0
}

// Returns a value, and requires its unit of those that may be given in its place.
fn Checker.or_else(edit self, operand: Operand, defaults: [Operand]) -> Value {
  @require_if_known(:choose, operand, defaults)
  operand.value
}

// One default or tolerance, such as MISSING or EPSILON, often serves for values of every unit.
fn Checker.require_if_known(edit self, action: Action, operand: Operand, others: [Operand]) {
  for other in others {
    if @has_known_unit(other.value) { @require_same(action, operand, other) }
  }
}

// A list whose members share a unit becomes an array in that unit.
fn Checker.as_array(edit self, value: Value) -> Value {
  element = @element_of(value)
  if element is :quantity(_) | :number(_) { return element }
  if members_of(value) is none { :unknown } else { slice_of(value) }
}

fn Checker.as_arrays(edit self, operands: [Operand]) -> List<Operand> {
  operands.map(operand => Operand { ..operand, value: @as_array(operand.value) })
}

fn Checker.combine_members(edit self, action: Action, list: Operand, place: Place) -> Value {
  @combine_all(action, members_of(list.value) else [list], place)
}

fn Checker.raise(edit self, base: Operand, exponent: Fraction?, place: Place) -> Value {
  array = Operand { ..base, value: @as_array(base.value) }
  @binary(array, :power, Operand { value: :number(Number { value: exponent }), place }, place)
}
