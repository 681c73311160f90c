// Which variable each name in a script means, by Python's rules. The checker only learns of a
// variable as it runs the code, while a declaration has to reach earlier lines too.
import ./syntax { Block, Comprehension, Each, Function, Node, Script, Statement }

pub data Variable {
  name: Text,
  owner: Block?,  // the body of the script or the class that has it as an attribute
  uses: List<Node> = [],
  assignments: List<Node> = [],  // the uses that give it a value, or make it a parameter or a field
  imports: List<Text> = [],      // the modules that it's imported from, under this same name
}

type Scope {
  parent: Size?,  // never a class's, since the code inside one doesn't see its variables
  owner: Block? = none,
  is_comprehension: Bool = false,
  bound: Set<Text> = Set(),
  outer_names: List<Text> = [],
  global_names: List<Text> = [],
}

fn Scope.is_class(self) -> Bool { @owner is not none and @parent is not none }

// A `def`, a `class` and the import of a whole module define a name, and give it no amount.
type Role = reads | assigns | defines | imports(module: Text)
type Use { name: Text, node: Node, scope: Size, role: Role }
type Walker { script: read Script, scopes: List<Scope>, uses: List<Use> = [] }

pub fn variables(script: Script) -> List<Variable> {
  var walker = Walker { script, scopes: [Scope { parent: none, owner: script.body }] }
  walker.block(script.body, 0)
  var found = Map<(Size, Text), Variable>()
  for use in walker.uses {
    scope = walker.scope_of(use.name, use.scope)
    edit variable = found.get_or_insert((scope, use.name), Variable {
      name: use.name,
      owner: walker.scopes[scope].owner,
    })

    variable.uses.push(use.node)
    if use.role is :assigns | :imports(_) { variable.assignments.push(use.node) }
    if use.role is :imports(module) { variable.imports.push(module) }
  }

  found.values()
}

fn Walker.scope_of(self, name: Str, start: Size) -> Size {
  var at = start
  while @scopes[at].parent is some(parent) {
    if @scopes[at].global_names.has(name) { return 0 }
    if @scopes[at].bound.has(name) and not @scopes[at].outer_names.has(name) { break }
    at = parent
  }

  at
}

fn Walker.outside_class(self, scope: Size) -> Size {
  if @scopes[scope].is_class() and @scopes[scope].parent is some(parent) { parent } else { scope }
}

fn Walker.open(edit self, take scope: Scope) -> Size {
  @scopes.push(scope)
  @scopes.size - 1
}

fn Walker.block(edit self, block: Block, scope: Size) {
  for statement in copy @script.blocks[block] { @statement(statement, scope) }
}

fn Walker.statement(edit self, statement: Statement, scope: Size) {
  match statement {
    :evaluate(node) | :delete(node) => @read(node, scope)
    :assign(targets, value) => {
      @read(value, scope)
      for target in targets { @assign(target, value, scope) }
    }
    :branch(conditions, blocks) => {
      @read_all(conditions, scope)
      for block in blocks { @block(block, scope) }
    }
    :repeat(repeated) => {
      if repeated.each is some(each) { @pass_over(each, scope, scope) }
      @block(repeated.body, scope)
      @block(repeated.otherwise, scope)
    }
    :import_all(_, _) | :break_loop | :continue_loop | :leave => {}
  }
}

fn Walker.assign(edit self, target: Node, value: Node, scope: Size) {
  match copy @script.expressions[value].form {
    :function(function) if function.name == target => @bind(target, scope, :defines)
    :class(_) | :module(_) => @bind(target, scope, :defines)
    :imported(module, name) if @script.expressions[target].form == :variable(name) => {
      @bind(target, scope, :imports(module))
      @uses.push(Use { name, node: value, scope, role: :reads })
    }
    else => @bind(target, scope)
  }
}

fn Walker.bind(edit self, target: Node, scope: Size, role: Role = :assigns) {
  match copy @script.expressions[target].form {
    :variable(name) => {
      @scopes[scope].bound.add(name)
      @uses.push(Use { name, node: target, scope, role })
    }
    :sequence(targets) => for inner in targets { @bind(inner, scope) }
    :starred(inner) => @bind(inner, scope)
    else => @read(target, scope)
  }
}

fn Walker.pass_over(edit self, each: Each, source_scope: Size, scope: Size) {
  @read(each.source, source_scope)
  @bind(each.target, scope)
}

fn Walker.read_all(edit self, nodes: [Node], scope: Size) {
  for node in nodes { @read(node, scope) }
}

fn Walker.read(edit self, node: Node, scope: Size) {
  match copy @script.expressions[node].form {
    :variable(name) => {
      // A class sees the outer variable until it has assigned its own.
      seen = if @scopes[scope].bound.has(name) { scope } else { @outside_class(scope) }
      @uses.push(Use { name, node, scope: seen, role: :reads })
    }
    :named(target, value) => {
      @read(value, scope)
      var outer = scope
      while @scopes[outer].is_comprehension and @scopes[outer].parent is some(parent) {
        outer = parent
      }

      @bind(target, outer)
    }
    :comprehension(comprehension) => @comprehension(comprehension, scope)
    :function(function) => @function(function, scope)
    :class(class) => {
      @read_all(class.bases, scope)
      inner = @open(Scope { parent: @outside_class(scope), owner: class.body })
      @block(class.body, inner)
      for field in class.fields { @bind(field, inner) }
    }
    :negative(inner) | :attribute(inner, _) | :starred(inner) | :result(inner) =>
      @read(inner, scope)
    :binary(left, _, right) | :item(left, right) => @read_all([left, right], scope)
    :sequence(nodes) | :opaque(nodes) => @read_all(nodes, scope)
    :comparison(runs) => for run in runs { @read_all(run, scope) }
    :equality(equality) => @read_all([equality.subject] + equality.options, scope)
    :choice(conditions, options) => @read_all(conditions + options, scope)
    :dictionary(entries) => for entry in entries { @read_all([entry.name, entry.value], scope) }
    :slice(container, bounds) => @read_all([container] + bounds, scope)
    :call(call) => {
      @read_all([call.callee] + call.arguments + call.unpacked, scope)
      for keyword in call.keywords { @read(keyword.value, scope) }
    }
    :number(_) | :text(_) | :flag(_) | :nothing | :module(_) | :imported(_, _) => {}
  }
}

// Its first source is worked out in the scope around it.
fn Walker.comprehension(edit self, comprehension: Comprehension, scope: Size) {
  inner = @open(Scope { parent: @outside_class(scope), is_comprehension: true })
  for at, clause in comprehension.clauses {
    @pass_over(clause.each, if at == 0 { scope } else { inner }, inner)
    @read_all(clause.conditions, inner)
  }

  @read(comprehension.element, inner)
}

fn Walker.function(edit self, function: Function, scope: Size) {
  inner = @open(Scope {
    parent: @outside_class(scope),
    outer_names: function.outer_names,
    global_names: function.global_names,
  })

  for parameter in function.parameters {
    if parameter.default is some(default) { @read(default, scope) }
    @bind(parameter.name, inner)
  }

  @block(function.body, inner)
}
