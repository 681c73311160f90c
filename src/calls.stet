// Functions. Each is checked once, and what its body leaves unknown is solved afresh at each call,
// so one `average` can serve both pressures and depths.
part of checker

type RoutineId = Size  // a position in Checker.routines

// A function, and the scope that defines it.
type Routine {
  function: Function,
  name: Place,
  parent: ScopeId,
  class: ScopeId?,  // if it's a method
  defaults: List<Operand?>,
  progress: Progress = :waiting,
}

type Progress = waiting | checking | checked(Signature)

// `numbers` and `ratios` are those in its body whose units are left to each call.
type Signature {
  parameters: List<Operand>,
  result: Value,
  numbers: List<StoredNumber>,
  ratios: List<Suspect>,
  scope: ScopeId,
}

type Arguments { positional: List<Operand>, keywords: List<(Place, Operand)> }

fn Checker.define(edit self, function: Function) -> Value {
  var defaults = List<Operand?>()
  for parameter in function.parameters {
    default = parameter.default.map(node => @evaluate(node))
    if default is some(given) { @require_label(:pass, @place(parameter.name), given) }
    defaults.push(default)
  }

  id = @routines.size
  parent = @outside_classes()
  class = if parent == @current { none } else { some(@current) }
  routine = Routine { function, name: @place(function.name), parent, class, defaults }
  @routines.push(routine)

  // A `def` waits for its first call, as it may use variables that are set further down.
  if @name_at(routine.name) is none { @check_routine(id) } else { @scopes[parent].defined.push(id) }

  :function(id)
}

// Runs the current scope's code, and then checks the functions in it that nothing has called.
fn Checker.run_scope(edit self, body: Block) {
  @run(body)
  for id in copy @scopes[@current].defined { @check_routine(id) }
}

fn Checker.check_routine(edit self, id: RoutineId) {
  if @routines[id].progress is not :waiting { return }
  @routines[id].progress = :checking
  signature = @run_routine(id, [])
  @routines[id].progress = :checked(signature)
}

// Each of `lists` is what the parameter at its position holds, if that isn't left to solve for.
fn Checker.run_routine(edit self, id: RoutineId, lists: [Operand?]) -> Signature {
  (function, name, parent) = (@routines[id].function, @routines[id].name, @routines[id].parent)
  (caller, noted) = (@current, @numbers.noted.size)
  outside = replace(edit @ratios.waiting, [])
  @current = @new_scope(Scope {
    script: name.script,
    depth: @scopes[parent].depth + 1,
    parent,
    method_of: @routines[id].class,
    outer_names: function.outer_names,
  })

  var parameters = List<Operand>()
  for at, parameter in function.parameters {
    receiver = if at == 0 { receiver_of(function.kind, @routines[id].class) } else { none }
    place = @place(parameter.name)
    given = if lists.get(at) is some(some(list)) {
      some(@noted_value(list.value, list.place))
    } else {
      receiver
    }

    parameters.push(@declare(place, given))
  }

  @run_scope(function.body)
  result = @result_of(name, copy @scopes[@current].results)
  (numbers, ratios) = (@unsolved_numbers(noted), @ratios_for_calls(outside))
  signature = Signature { parameters, result, numbers, ratios, scope: @current }
  @current = caller
  signature
}

// A parameter has one unit, which can't stand for a list of mixed items. So the function is checked
// again for each such list that it's given.
fn Checker.follow_lists(edit self, id: RoutineId, passed: [Operand?]) {
  lists = passed.map(argument => {
    list = try argument
    members = try @mixed_members(list.value)
    if members.any(member => @has_known_unit(member.value)) { list } else { none }
  })

  places = lists.flat_map(
    list => (members_of(list?.value else :unknown) else []).map(member => member.place)
  )
  if places.is_empty() or @mixed.followed.has((id, places)) { return }
  @mixed.followed.add((id, places))
  (sighted, progress) = (@sightings.size, replace(edit @routines[id].progress, :checking))
  _ = @run_routine(id, lists)
  @routines[id].progress = progress
  @sightings.truncate(sighted)
}

fn Checker.has_known_unit(edit self, value: Value) -> Bool {
  if @as_guessed(value) is not none { return true }
  (members_of(value) else []).any(member => @has_known_unit(member.value))
}

fn Checker.declare(edit self, place: Place, given: Value?) -> Operand {
  name = @name_at(place) else panic("a parameter has a name")
  parameter = Operand { value: given else @labeled(name, place) else :quantity(@fresh()), place }
  @sight(parameter)
  @bind(name, parameter)
  parameter
}

// Records a value that the current function returns or yields.
fn Checker.add_result(edit self, operand: Operand) {
  value = @noted_value(operand.value, operand.place)
  @scopes[@current].results.push(Operand { ..operand, value })
}

fn Checker.result_of(edit self, name: Place, results: [Operand]) -> Value {
  value = @labeled_result(name) else return @merge(results)?.value else :unknown
  expected = Operand { value, place: name }
  for result in results {
    @require_same(:give_back, expected, result)
    @note_store(:under(name), result)
  }

  expected.value
}

fn Checker.labeled_result(edit self, place: Place) -> Value? {
  name = try @name_at(place)
  label = try (@commented(place) else labels.of_result(@known, name))
  :quantity(@from_label(name, label, place))
}

fn Checker.call(edit self, call: Call, place: Place) -> Value {
  callee = @evaluate_callee(call, place)
  var arguments = Arguments { positional: @evaluate_all(call.arguments), keywords: [] }
  _ = @evaluate_all(call.unpacked)
  for keyword in call.keywords {
    arguments.keywords.push((@place(keyword.name), @evaluate(keyword.value)))
  }

  result = match callee.value {
    :function(id) => @call_routine(id, arguments, place)
    :method(id) => @call_bound(id, arguments, place)
    :class(class) => @construct(class, arguments, place)
    else => @call_unseen(callee, arguments, place)
  }

  @labeled_result(callee.place) else result
}

fn Checker.call_routine(edit self, id: RoutineId, arguments: Arguments, place: Place) -> Value {
  @check_routine(id)
  passed = @match_arguments(id, arguments)
  :checked(signature) = copy @routines[id].progress else {
    // A recursive call comes before the function's units are solved, so it has just the labels.
    for at, parameter in copy @routines[id].function.parameters {
      name = @routines[id].name.child(parameter.name)
      if passed[at] is some(argument) { @require_label(:pass, name, argument) }
    }

    return :unknown
  }

  @recheck(copy @scopes[signature.scope].captures)
  var renaming = Renaming {
    deeper_than: @scopes[@routines[id].parent].depth,
    depth: @scopes[@current].depth,
  }

  // A water cut goes first, or the other arguments could make its parameter the conversion.
  @rule_in_call(signature.ratios, place, edit renaming)
  are_first = passed.map(argument => @is_made_pure(argument))
  for at in List.filled_by(passed.size, at => at).sorted_by(at => not are_first[at]) {
    (parameter, argument) = (signature.parameters[at], passed[at] else continue)
    target = Operand { ..parameter, value: @instantiate(parameter.value, place, edit renaming) }
    @give(:pass, target, argument)
    @note_cell_holder(target.value, argument, is_variable: false)

    // A labeled parameter's default has been noted where its function is defined.
    is_noted = @routines[id].defaults[at]?.place == argument.place and @is_labeled(target.place)
    if not is_noted { @note_store(:argument(target), argument) }
  }

  @follow_lists(id, passed)
  result = @instantiate(signature.result, place, edit renaming)
  @note_numbers_in_call(signature.numbers, edit renaming)
  @check_ratios_in_call(signature.ratios, place, edit renaming)
  @scopes[signature.scope].calls.push(renaming)
  @noted_value(result, place)
}

// Returns the argument or the default for each parameter.
fn Checker.match_arguments(edit self, id: RoutineId, arguments: Arguments) -> List<Operand?> {
  (function, definition) = (@routines[id].function, @routines[id].name)
  var passed = @routines[id].defaults
  for at, argument in arguments.positional.first_items(function.positional_count) {
    passed[at] = argument
  }

  names = function.parameters.map(parameter => @name_at(definition.child(parameter.name)))
  for (name, argument) in arguments.keywords {
    if names.find(@name_at(name)) is some(at) {
      passed[at] = argument
    } else {
      @require_label(:pass, name, argument)
    }
  }

  passed
}

// Returns a value of a function's signature, as one call sees it.
fn Checker.instantiate(edit self, value: Value, call: Place, edit renaming: Renaming) -> Value {
  if not @outlives(value, renaming.deeper_than) { return :unknown }
  with_quantities(value, quantity => @in_call(quantity, call, edit renaming))
}

// An inner function's units depend on those of the call that made it, so it can't be followed out.
fn Checker.outlives(self, value: Value, depth: Size) -> Bool {
  match value {
    :tuple(members) | :bag(members) => members.all(member => @outlives(member.value, depth))
    :function(id) | :method(id) => @scopes[@routines[id].parent].depth <= depth
    :class(class) | :instance(class) => @scopes[class].depth <= depth
    else => true
  }
}
