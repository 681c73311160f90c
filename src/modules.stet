// Imports. A script that's named on the command line, or is in a folder that is, is checked when
// it's first imported. No other file is read.
part of checker

// Returns the script's outermost scope, after checking it if that hasn't begun.
fn Checker.load(edit self, script: Size) -> ScopeId {
  if @modules.get(script) is some(id) { return id }
  importer = @current
  id = @new_scope(Scope { script, depth: 0, body: @sources[script].script.body })
  @modules[script] = id
  @current = id
  @run_scope(@sources[script].script.body)
  @current = importer
  id
}

fn Checker.module_named(edit self, name: Str) -> Value {
  if @catalog.find(@sources[@script()], name) is some(script) { return :module(@load(script)) }
  if libraries.has(name.cut('.').0) { :library(name) } else { :other_module }
}

// The scripts that a module's name may mean. A folder can have thousands, each with many imports.
type Catalog {
  by_path: Map<Text, Size> = Map(),
  by_ending: Map<Text, Fits> = Map(),  // by each tail of a path, from one of its slashes
}

// The scripts that fit by the first of their paths, and those that fit by any.
type Fits { by_first: Set<Size> = Set(), by_any: Set<Size> = Set() }

fn Catalog.of(sources: [Source]) -> Catalog {
  var catalog = Catalog {}
  for script, source in sources { catalog.add(script, source.import_paths[0], is_first: true) }
  for script, source in sources {
    for path in source.import_paths[1..] { catalog.add(script, path, is_first: false) }
  }

  catalog
}

fn Catalog.add(edit self, script: Size, path: Str, is_first: Bool) {
  module = module_path(path)
  _ = @by_path.get_or_insert(module, script)
  for at, byte in module.bytes {
    if byte != '/' { continue }
    edit fits = @by_ending.get_or_insert(module[at..], Fits {})
    fits.by_any.add(script)
    if is_first { fits.by_first.add(script) }
  }
}

// A script beside the importer comes first, as in Python. Any other has to be the only one that
// fits, and a relative import has no other. A later path only counts if no first one fits, or else
// reaching a script again could leave an import with two, and lose its clashes.
fn Catalog.find(self, importer: Source, module: Str) -> Size? {
  dots = module.bytes.skip(0, ".")
  ending = "/{module[dots..].replace(".", "/")}"
  for path in importer.import_paths {
    beside = plain_path("{path}{"/..".repeat(max(dots, 1))}{ending}")
    if @by_path.get(beside) is some(script) { return script }
  }

  fits = try @by_ending.get(ending)
  fitting = if fits.by_first.is_empty() { fits.by_any } else { fits.by_first }
  if dots == 0 and fitting.size == 1 { fitting.keys()[0] } else { none }
}

// Returns /lib/limits for lib/limits.py, and /lib for lib/__init__.py. No import leads to a file
// without .py, so its path ends with a slash.
fn module_path(path: Str) -> Text {
  plain = plain_path(path)
  stem = plain.strip_suffix("/__init__.py") else plain.strip_suffix(".py") else return "{plain}/"
  "{stem}"
}

// Puts a slash before each of a path's names, and leaves out each `.` and what `..` undoes.
fn plain_path(path: Str) -> Text {
  var names = List<Text>()
  for name in path.split('/') {
    if name == ".." and names.last() is some(last) and last != ".." {
      _ = names.pop()
    } else if name is not "" | "." {
      names.push(name)
    }
  }

  names.map(name => "/{name}").join("")
}

// Returns what `from module import name` gives, which may be a script in a folder.
fn Checker.imported(edit self, module: Str, name: Str, place: Place) -> Value {
  inner = if module.ends_with(".") { "{module}{name}" } else { "{module}.{name}" }
  if @catalog.find(@sources[@script()], inner) is some(script) { return :module(@load(script)) }
  @attribute(@module_named(module), name, place)
}

fn Checker.import_all(edit self, module: Str, place: Place) {
  match @module_named(module) {
    :module(id) => for name, slot in copy @scopes[id].layers[0] {
      if not name.starts_with("_") { @scopes[@current].bind(name, slot) }
    }
    :library(_) => for name in library_numbers {
      @bind(name, Operand { value: @library_member(name), place })
    }
    else => {}
  }
}

fn Checker.is_import(self, place: Place) -> Bool {
  @sources[place.script].script.expressions[place.node].form is :module(_) | :imported(_, _)
}
