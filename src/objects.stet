// Classes and attributes. An attribute has one unit in all the instances of its class.
part of checker

// What the scope of a class has beyond its variables. `fields` are a dataclass's, in order.
type ClassDetails { bases: List<ScopeId>, fields: List<Place> }

fn Checker.define_class(edit self, class: Class) -> Value {
  bases = @evaluate_all(class.bases)
    .filter_map(base => if base.value is :class(id) { some(id) } else { none })
  fields =
    bases.flat_map(base => @class_details(base).fields) + class.fields.map(node => @place(node))
  outer = @current
  id = @new_scope(Scope {
    script: @script(),
    depth: @scopes[outer].depth,
    parent: @outside_classes(),
    body: class.body,
    class: ClassDetails { bases, fields },
  })

  @current = id
  @run(class.body)

  // Its subclasses share a declared field, even one that has no value here.
  for field in class.fields.map(node => @place(node)) {
    if @declared.places.has(field) and @name_at(field) is some(name) {
      _ = @slot_in(id, name, field)
    }
  }

  @current = outer
  :class(id)
}

fn Checker.class_details(self, id: ScopeId) -> ClassDetails {
  @scopes[id].class else panic("this scope is a class's")
}

// A method can't see its class's variables, so its names are looked up from this scope.
fn Checker.outside_classes(self) -> ScopeId {
  if @scopes[@current].class is none { return @current }
  @scopes[@current].parent else panic("a class is defined in some scope")
}

// Returns the class, or the nearest of its bases, that has this attribute.
fn Checker.class_with(self, class: ScopeId, name: Str) -> ScopeId? {
  var candidates: List<ScopeId> = [class], next = 0
  while candidates.get(next) is some(id) {
    if @scopes[id].lookup(name) is not none { return id }
    next += 1
    for base in @class_details(id).bases { candidates.push_unique(base) }
  }

  none
}

// Evaluates what an attribute is read from. `super()` stands for the first base that has it.
fn Checker.evaluate_owner(edit self, node: Node, name: Str) -> Operand {
  owner = @evaluate(node)

  // These are the libraries even if they come from a script that wasn't named.
  if @form(node) is :variable(module) and module is "np" | "numpy" | "pd" | "pandas" | "math" {
    is_unknown = owner.value is :quantity(_) and not @has_known_unit(owner.value)
    if is_unknown { return Operand { ..owner, value: :library(module) } }
  }

  if @arguments_of(node, "super") is none { return owner }
  class = @scopes[@current].method_of else return owner
  base = @class_details(class).bases.first_where(each => @class_with(each, name) is not none)
    else return owner
  Operand { ..owner, value: :instance(base) }
}

fn Checker.attribute_of(edit self, owner: Operand, name: Str, place: Place) -> Value {
  value = @attribute(owner.value, name, place)
  if value is :unknown { @note_cell(owner, name, place) }
  value
}

fn Checker.attribute(edit self, owner: Value, name: Str, place: Place) -> Value {
  match owner {
    :library(_) => @library_member(name)
    :module(id) => @read_member(id, name, place)
    :class(class) => @member(class, name, place, is_of_instance: false)
    :instance(class) => @member(class, name, place, is_of_instance: true)
    :quantity(_)
      if name is "values" | "iloc" | "loc" | "iat" | "at" and not @known.names.has(name) => owner
    else => @labeled(name, place) else :unknown
  }
}

fn Checker.read_member(edit self, owner: ScopeId, name: Str, place: Place) -> Value {
  @reach(owner, name, place)
  @read_from(owner, name, place)
}

fn Checker.assign_member(edit self, owner: ScopeId, name: Str, place: Place, operand: Operand) {
  @reach(owner, name, place)
  @assign_shared(owner, name, place, operand)
}

fn Checker.member(
  edit self,
  class: ScopeId,
  name: Str,
  place: Place,
  is_of_instance: Bool,
) -> Value {
  value = @read_member(@class_with(class, name) else class, name, place)
  :function(id) = value else return value
  match @routines[id].function.kind {
    :static_method => value
    :class_method => :method(id)
    :plain => if is_of_instance { :method(id) } else { value }
    :property => @call_bound(id, Arguments { positional: [], keywords: [] }, place)
  }
}

fn Checker.call_bound(edit self, id: RoutineId, arguments: Arguments, place: Place) -> Value {
  receiver = Operand { value: :unknown, place }
  @call_routine(id, Arguments { ..arguments, positional: [receiver] + arguments.positional }, place)
}

// Returns what a function's first parameter is, if it's a method of `class`.
fn receiver_of(kind: FunctionKind, class: ScopeId?) -> Value? {
  match kind {
    :static_method => none
    :class_method => :class(try class)
    :plain | :property => :instance(try class)
  }
}

fn Checker.construct(edit self, class: ScopeId, arguments: Arguments, place: Place) -> Value {
  if @class_with(class, "__init__") is some(owner)
      and @read_from(owner, "__init__", place) is :function(id) {
    _ = @call_bound(id, arguments, place)
    return :instance(class)
  }

  for at, field in @class_details(class).fields.first_items(arguments.positional.size) {
    @set_field(class, field, arguments.positional[at])
  }

  for (field, argument) in arguments.keywords { @set_field(class, field, argument) }
  :instance(class)
}

fn Checker.set_field(edit self, class: ScopeId, field: Place, operand: Operand) {
  name = @name_at(field) else panic("a field has a name")
  @assign_member(@class_with(class, name) else class, name, field, operand)
}

// Returns the function that a class, or one of its bases, has by this name.
fn Checker.routine_of(self, class: ScopeId, name: Str) -> RoutineId? {
  slot = try @scopes[try @class_with(class, name)].lookup(name)
  if @slots[slot] is :holds(Operand { value: :function(id), .. }) { id } else { none }
}

fn Checker.is_property(self, class: ScopeId, name: Str) -> Bool {
  @routine_of(class, name) is some(id) and @routines[id].function.kind is :property
}

// A setter says what its property takes. Without one, that's the unit that the property gives.
fn Checker.set_property(edit self, class: ScopeId, name: Str, place: Place, operand: Operand) {
  setter = @routine_of(class, "{name}.setter") else {
    value = @member(class, name, place, is_of_instance: true)
    return @give(:assign, Operand { value, place }, operand)
  }

  @require_label(:assign, place, operand)
  given = if @labeled(name, place) is some(value) { Operand { value, place } } else { operand }
  _ = @call_bound(setter, Arguments { positional: [given], keywords: [] }, place)
}

fn Checker.assign_attribute(edit self, owner: Operand, name: Str, place: Place, operand: Operand) {
  match owner.value {
    :instance(class) if @is_property(class, name) => @set_property(class, name, place, operand)
    :class(class) | :instance(class) => @set_field(class, place, operand)
    :module(id) => @assign_member(id, name, place, operand)
    else => {
      @require_label(:assign, place, operand)
      @note_cell(owner, name, place)
      @renew_cell(place, operand)
    }
  }
}
