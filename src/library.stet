// What a call means if it's to none of the scripts' functions. `builtin_named` has the names of
// Python, math, numpy and pandas, and builtins.stet says what each `Builtin` does to units.
// `call_method` has the methods of texts, dictionaries and lists.
part of checker

const libraries: List<Text> = ["math", "cmath", "statistics", "numpy", "pandas", "scipy", "pylab"]

type Builtin =
  | copies_list
  | keeps_unit
  | parses
  | cleans(Parameters)
  | concatenates
  | appends
  | clips
  | operates(Action)
  | tests_range
  | scales(Operator)
  | sums
  | adds_members
  | sorts
  | compares_members
  | compares_all
  | adds_all
  | spans_two
  | tests_two
  | chooses
  | interpolates
  | root(Int)
  | square
  | power
  | pure_number
  | zip
  | enumerate

// As in `max(xs)`, `np.max(xs)` and `xs.max()`. A method's owner is its first argument.
type Calling = plain | library | method

// No name has two rows for one way of calling it, so their order doesn't matter.
table builtin_named(calling: Calling, name: Str) -> Builtin? {
  // These keep the unit.
  _                   | "list" or "tuple" or "set" or "reversed" or "tolist" => :copies_list
  _                   | "abs" or "fabs" or "absolute" or "round" or "floor" => :keeps_unit
  _                   | "ceil" or "trunc" or "copysign" or "float32" or "float64" => :keeps_unit
  _                   | "array" or "asarray" or "astype" or "copy" or "values" => :keeps_unit
  _                   | "int" or "float"       => :parses

  // These are cleaning steps. A script's own function may well be called `head` or `interpolate`,
  // so most are only methods.
  :plain or :library  | "Series" or "to_numeric" => :cleans(:fillers)
  :plain or :library  | "nan_to_num"           => :cleans(:blanks)
  :library            | "flip" or "roll"       => :cleans(:fillers)
  :library            | "delete" or "savgol_filter" or "medfilt" => :cleans(:fillers)
  :library or :method | "unique" or "take" or "squeeze" or "ravel" or "reshape" => :cleans(:fillers)
  :method             | "dropna" or "drop" or "drop_duplicates" => :cleans(:fillers)
  :method             | "head" or "tail" or "first" => :cleans(:fillers)
  :method             | "last" or "nlargest" or "nsmallest" => :cleans(:fillers)
  :method             | "sample" or "truncate" or "between_time" => :cleans(:fillers)
  :method             | "sort_index" or "shift" or "ffill" => :cleans(:fillers)
  :method             | "bfill" or "pad" or "backfill" => :cleans(:fillers)
  :method             | "interpolate" or "reindex" or "asfreq" => :cleans(:fillers)
  :method             | "rolling" or "resample" or "expanding" => :cleans(:fillers)
  :method             | "ewm" or "groupby" or "to_numpy" => :cleans(:fillers)
  :method             | "to_list" or "item" or "flatten" => :cleans(:fillers)
  :method             | "rename" or "reset_index" or "convert_dtypes" => :cleans(:fillers)
  :method             | "fillna"               => :cleans(:value)
  :method             | "combine_first"        => :cleans(:other)
  :method             | "where" or "mask"      => :cleans(:otherwise)
  :method             | "replace"              => :cleans(:new_value)
  _                   | "clip"                 => :clips
  :library            | "concat" or "concatenate" => :concatenates
  :library            | "append"               => :appends

  // Only Python's own `sum`, `min` and `max` take a second value. The others' is an axis.
  :plain              | "sum"                  => :sums
  :library or :method | "sum"                  => :adds_members
  :plain              | "min" or "max" or "amin" or "amax" or "nanmin" or "nanmax" => :compares_all
  :library or :method | "min" or "max" or "amin" => :compares_members
  :library or :method | "amax" or "nanmin" or "nanmax" => :compares_members

  // These add or compare values.
  _                   | "fsum" or "nansum" or "cumsum" or "mean" => :adds_members
  _                   | "nanmean" or "average" or "median" or "std" or "stdev" => :adds_members
  _                   | "hypot" or "subtract"  => :adds_all
  :plain or :library  | "add"                  => :adds_all
  :plain or :library  | "sorted"               => :sorts
  :method             | "sort"                 => :sorts
  :library            | "sort"                 => :compares_members
  _                   | "diff" or "percentile" => :compares_members
  :library or :method | "quantile" or "nanquantile" => :compares_members
  :library or :method | "nanpercentile" or "nanmedian" => :compares_members
  :method             | "cummax" or "cummin" or "sort_values" => :compares_members
  _                   | "minimum" or "maximum" or "fmin" => :compares_all
  _                   | "fmax" or "range" or "arange" => :compares_all
  :plain or :library  | "linspace"             => :spans_two
  :plain or :library  | "isclose" or "allclose" or "atan2" or "arctan2" => :tests_two
  :library            | "greater" or "greater_equal" or "less" => :tests_two
  :library            | "less_equal" or "equal" or "not_equal" => :tests_two
  :plain or :library  | "where"                => :chooses
  :plain or :library  | "interp"               => :interpolates

  // These work like operators.
  :method             | "add" or "radd"        => :operates(:add)
  :method             | "sub"                  => :operates(:subtract)
  :method             | "gt" or "ge" or "lt" or "le" or "eq" or "ne" => :operates(:compare)
  :method             | "between"              => :tests_range
  :library or :method | "multiply"             => :scales(:multiply)
  :method             | "mul"                  => :scales(:multiply)
  :library or :method | "divide"               => :scales(:divide)
  :method             | "div" or "truediv"     => :scales(:divide)
  :library            | "true_divide"          => :scales(:divide)
  :plain or :library  | "sqrt"                 => :root(2)
  :plain or :library  | "cbrt"                 => :root(3)
  :plain or :library  | "square"               => :square
  :plain or :library  | "pow" or "power"       => :power

  // Empirical correlations take logarithms of pressures, so these arguments aren't checked.
  :plain or :library  | "len" or "sin" or "cos" or "tan" => :pure_number
  :plain or :library  | "exp" or "log" or "log2" or "log10" => :pure_number

  // These make rows.
  :plain or :library  | "zip"                  => :zip
  :plain or :library  | "enumerate"            => :enumerate
  else                                         => none
}

// The parameters of a builtin that matter here. Those in `placed` may also be given by position,
// from `first` on, where the data is at 0.
table Parameters | first: Size | placed: List<Text>          | keywords: List<Text> {
  the_data       | 1           | []                          | ["data", "arg", "a", "x", "arr"]
  fillers        | 1           | []                          | ["fill_value", "na_value"]
  blanks         | 2           | ["nan", "posinf", "neginf"] | []
  value          | 1           | ["value"]                   | []
  new_value      | 2           | ["value"]                   | []
  other          | 1           | ["other"]                   | []
  otherwise      | 2           | ["other"]                   | []
  operand        | 1           | ["other"]                   | ["fill_value"]
  limits         | 1           | ["lower", "upper"]          | ["a_min", "a_max", "min", "max"]
  bounds         | 1           | ["left", "right"]           | []
  outside_values | 3           | ["left", "right"]           | []
  appended       | 1           | ["values"]                  | []
  axis_of_append | 2           | ["axis"]                    | []
  start          | 1           | ["start"]                   | []
  initial        | 1           | []                          | ["initial"]
  default        | 1           | []                          | ["default"]
  tolerance      | 1           | []                          | ["abs_tol", "atol"]
}

fn Checker.arguments_for(self, arguments: Arguments, parameters: Parameters) -> List<Operand> {
  var found = List<Operand>()
  for at, name in parameters.placed {
    placed = arguments.positional.get(parameters.first + at)
    found.push(placed else @keyword(arguments, name) else continue)
  }

  for name in parameters.keywords { found.push(@keyword(arguments, name) else continue) }
  found
}

fn Checker.keyword(self, arguments: Arguments, name: Str) -> Operand? {
  arguments.keywords.first_where(((keyword, _)) => @name_at(keyword) == "{name}")?.1
}

// What's called, and the value that it's an attribute of.
type Callee { value: Value, place: Place, owner: Operand? = none }

// A method that only tidies a text belongs to that text, as in `column.str.strip()`.
fn Checker.evaluate_callee(edit self, call: Call, place: Place) -> Callee {
  at = @place(call.callee)
  :attribute(node, name) = @form(call.callee)
    else return Callee { value: @evaluate(call.callee).value, place: at }
  owner = @evaluate_owner(@tidied(place) else node, name)
  Callee { value: @attribute(owner.value, name, at), place: at, owner }
}

// Of a function that's in none of the scripts, only the names in the call say anything.
fn Checker.call_unseen(edit self, callee: Callee, arguments: Arguments, place: Place) -> Value {
  for (name, argument) in arguments.keywords { @require_label(:pass, name, argument) }
  if callee.value is :library(name) {
    return @call_builtin(builtin_named(:library, name), arguments, place)
  }

  name = @name_at(callee.place) else return :unknown
  builtin = builtin_named(:plain, name)

  // A plain function that cleans is never a method, so its owner is pandas or numpy by another
  // name.
  if callee.owner is some(owner) and builtin is not some(:cleans(_)) {
    @call_method(owner, name, arguments, place)
  } else {
    @call_builtin(builtin, arguments, place)
  }
}

// The owner's type isn't known, and several types have a `replace`, a `sub`, a `pop` or an `add`.
// So an arm's condition says that the call looks like that type's, and a column's step is what's
// left.
fn Checker.call_method(
  edit self,
  owner: Operand,
  name: Str,
  arguments: Arguments,
  place: Place,
) -> Value {
  given = arguments.positional
  match name {
    // These are a text's, and a regular expression's.
    _ if @tidied(place) is not none => return @tidy(owner, place)
    "sub" if @substituted(place, given) is some(text) => return @tidy(text, place)

    // These are a dictionary's.
    "get" | "pop" | "setdefault" if given.first() is some(key) and @is_key_of(owner, key) =>
      return @read_by_key(owner, key, given[1..], place)
    "update" if given.first() is some(entries) and @form_at(entries.place) is :dictionary(_) =>
      @follow_dictionary(:assign, owner, entries)

    // These are a list's or a set's.
    "pop" => return @pop_member(owner, given)
    "append" | "insert" if given.last() is some(member) => @append_member(owner, member)
    "add" if members_of(owner.value) is not none and given.last() is some(member) =>
      @append_member(owner, member)
    "extend" if given.last() is some(list) => @extend_list(owner, list)
    "remove" if given.first() is some(member) => @remove_by_name(owner, member)
    "clear" => @clear(owner)
    "reverse" => @reorder(owner)
    "sort" => {
      @reorder(owner)
      return @call_step(owner, name, arguments, place)
    }

    else => return @call_step(owner, name, arguments, place)
  }

  :unknown
}

// Calls a method of a column or an array.
fn Checker.call_step(
  edit self,
  owner: Operand,
  name: Str,
  arguments: Arguments,
  place: Place,
) -> Value {
  given = arguments.positional
  step = @step_of(name, arguments) else return :unknown

  // In `stats.mean(ps_bar)` the data is the argument, so the owner is a module.
  if step is :keeps_unit | :copies_list | :adds_members | :compares_members
      and given.first() is some(data)
      and @has_known_unit(data.value)
      and not @has_known_unit(owner.value) {
    return :unknown
  }

  @call_builtin(step, Arguments { ..arguments, positional: [owner] + given }, place)
}

// Returns what a method does when it's given these arguments.
fn Checker.step_of(self, name: Str, arguments: Arguments) -> Builtin? {
  given = arguments.positional
  match name {
    "agg" | "aggregate" | "transform" if given is [named] => {
      :text(method) = @form(named.place.node) else return none
      if builtin_named(:method, method) is none { none } else { :keeps_unit }
    }
    "add" if given.size > 1 => :adds_all

    // Strings, regular expressions and curves have methods with these names too.
    "replace" if given.get(1)?.value is some(:text) => none
    "sub" | "mul" | "multiply" | "div" | "divide" | "truediv" if given.size > 1 => none
    "interpolate" if given.any(argument => argument.value is not :text) => none

    // The index becomes a second column.
    "reset_index" if @keyword(arguments, "drop") is none => none
    else => builtin_named(:method, name)
  }
}
