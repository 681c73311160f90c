// Imports. A script that's named on the command line, or is in a folder that is, is checked when
// it's first imported. No other file is read.
part of checker

// Returns the script's outermost scope, after checking it if that hasn't begun.
fn Checker.load(edit self, script: Size) -> ScopeId {
  if @modules.get(script) is some(id) { return id }
  importer = @current
  id = @new_scope(Scope { script, depth: 0, body: @sources[script].script.body })
  @modules[script] = id
  @current = id
  @run_scope(@sources[script].script.body)
  @current = importer
  id
}

fn Checker.module_named(edit self, name: Str) -> Value {
  if @catalog.find(@sources[@script()], name) is some(script) { return :module(@load(script)) }
  if libraries.has(name.cut('.').0) { :library(name) } else { :other_module }
}

// The scripts that a module's name may mean. A folder can have thousands, each with many imports.
type Catalog {
  by_path: Map<Text, Size> = Map(),
  by_ending: Map<Text, Set<Size>> = Map(),  // by each tail of the path, from one of its slashes
}

fn Catalog.of(sources: [Source]) -> Catalog {
  var catalog = Catalog {}
  for script, source in sources { catalog.add(script, module_path(source.path)) }
  catalog
}

fn Catalog.add(edit self, script: Size, path: Str) {
  _ = @by_path.get_or_insert(path, script)
  for at, byte in path.bytes {
    if byte == '/' { @by_ending.get_or_insert(path[at..], Set()).add(script) }
  }
}

// A script beside the importer comes first, as in Python. Any other has to be the only one that
// fits, and a relative import has no other.
fn Catalog.find(self, importer: Source, module: Str) -> Size? {
  dots = module.bytes.skip(0, ".")
  ending = "/{module[dots..].replace(".", "/")}"
  beside = plain_path("{importer.path}{"/..".repeat(max(dots, 1))}{ending}")
  if @by_path.get(beside) is some(script) { return script }
  fitting = try @by_ending.get(ending)
  if dots == 0 and fitting.size == 1 { fitting.keys()[0] } else { none }
}

// Returns /lib/limits for lib/limits.py, and /lib for lib/__init__.py. No import leads to a file
// without .py, so its path ends with a slash.
fn module_path(path: Str) -> Text {
  plain = plain_path(path)
  stem = plain.strip_suffix("/__init__.py") else plain.strip_suffix(".py") else return "{plain}/"
  "{stem}"
}

// Puts a slash before each of a path's names, and leaves out each `.` and what `..` undoes.
fn plain_path(path: Str) -> Text {
  var names = List<Text>()
  for name in path.split('/') {
    if name == ".." and names.last() is some(last) and last != ".." {
      _ = names.pop()
    } else if name is not "" | "." {
      names.push(name)
    }
  }

  names.map(name => "/{name}").join("")
}

// Returns what `from module import name` gives, which may be a script in a folder.
fn Checker.imported(edit self, module: Str, name: Str, place: Place) -> Value {
  inner = if module.ends_with(".") { "{module}{name}" } else { "{module}.{name}" }
  if @catalog.find(@sources[@script()], inner) is some(script) { return :module(@load(script)) }
  @attribute(@module_named(module), name, place)
}

fn Checker.import_all(edit self, module: Str, place: Place) {
  match @module_named(module) {
    :module(id) => for name, slot in copy @scopes[id].layers[0] {
      if not name.starts_with("_") { @scopes[@current].bind(name, slot) }
    }
    :library(_) => for name in library_numbers {
      @bind(name, Operand { value: @library_member(name), place })
    }
    else => {}
  }
}

fn Checker.is_import(self, place: Place) -> Bool {
  @sources[place.script].script.expressions[place.node].form is :module(_) | :imported(_, _)
}
