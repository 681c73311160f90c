// Imports. A script that's named on the command line is checked when it's first imported, and no
// other file is read.
part of checker

// Returns the script's outermost scope, after checking it if that hasn't begun.
fn Checker.load(edit self, script: Size) -> ScopeId {
  if @modules.get(script) is some(id) { return id }
  importer = @current
  id = @new_scope(Scope { script, depth: 0, body: @sources[script].script.body })
  @modules[script] = id
  @current = id
  @run_scope(@sources[script].script.body)
  @current = importer
  id
}

fn Checker.module_named(edit self, name: Str) -> Value {
  if find_script(@sources, @script(), name) is some(script) { return :module(@load(script)) }
  if libraries.has(name.cut('.').0) { :library(name) } else { :other_module }
}

// A script beside the importer comes first, as in Python. Any other has to be the only one that
// fits, and a relative import has no other.
fn find_script(sources: [Source], importer: Size, module: Str) -> Size? {
  dots = module.bytes.skip(0, ".")
  ending = "/{module[dots..].replace(".", "/")}"
  modules = sources.map(source => module_path(source.path))
  beside = plain_path("{sources[importer].path}{"/..".repeat(max(dots, 1))}{ending}")
  if modules.find(beside) is some(script) { return script }
  if dots > 0 or modules.count(path => path.ends_with(ending)) != 1 { return none }
  modules.find_where(path => path.ends_with(ending))
}

// Returns /lib/limits for lib/limits.py, and /lib for lib/__init__.py. No import leads to a file
// without .py, so its path ends with a slash.
fn module_path(path: Str) -> Text {
  plain = plain_path(path)
  stem = plain.strip_suffix("/__init__.py") else plain.strip_suffix(".py") else return "{plain}/"
  "{stem}"
}

// Puts a slash before each of a path's names, and leaves out each `.` and what `..` undoes.
fn plain_path(path: Str) -> Text {
  var names = List<Text>()
  for name in path.split('/') {
    if name == ".." and names.last() is some(last) and last != ".." {
      _ = names.pop()
    } else if name is not "" | "." {
      names.push(name)
    }
  }

  names.map(name => "/{name}").join("")
}

// Returns what `from module import name` gives, which may be a script in a folder.
fn Checker.imported(edit self, module: Str, name: Str, place: Place) -> Value {
  inner = if module.ends_with(".") { "{module}{name}" } else { "{module}.{name}" }
  if find_script(@sources, @script(), inner) is some(script) { return :module(@load(script)) }
  @attribute(@module_named(module), name, place)
}

fn Checker.import_all(edit self, module: Str, place: Place) {
  match @module_named(module) {
    :module(id) => for name, slot in copy @scopes[id].layers[0] {
      if not name.starts_with("_") { @scopes[@current].bind(name, slot) }
    }
    :library(_) => for name in library_numbers {
      @bind(name, Operand { value: @library_member(name), place })
    }
    else => {}
  }
}

fn Checker.is_import(self, place: Place) -> Bool {
  @sources[place.script].script.expressions[place.node].form is :module(_) | :imported(_, _)
}
