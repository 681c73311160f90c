// Imports. A script that's named on the command line, or is in a folder that is, is checked when
// it's first imported. No other file is read.
part of checker

// Returns the script's outermost scope, after checking it if that hasn't begun.
fn Checker.load(edit self, script: Size) -> ScopeId {
  if @modules.get(script) is some(id) { return id }
  importer = @current
  id = @new_scope(Scope { script, depth: 0, body: @sources[script].script.body })
  @modules[script] = id
  @current = id
  @run_scope(@sources[script].script.body)
  @current = importer
  id
}

fn Checker.module_named(edit self, name: Str) -> Value {
  importer = @sources[@script()]
  found = match @catalog.fitting(importer, name) {
    [] => none
    [script] => some(script)
    else => @catalog.find_package(@sources, importer, name)
  }

  if found is some(script) { return :module(@load(script)) }
  if libraries.has(name.cut('.').0) { :library(name) } else { :other_module }
}

// Returns what `from module import name` gives, which may be a script in a folder.
fn Checker.imported(edit self, module: Str, name: Str, place: Place) -> Value {
  if @catalog.fitting_member(@sources, @sources[@script()], module, name) is [script] {
    return :module(@load(script))
  }

  @attribute(@module_named(module), name, place)
}

fn Checker.import_all(edit self, module: Str, place: Place) {
  match @module_named(module) {
    :module(id) => for name, slot in copy @scopes[id].layers[0] {
      if not name.starts_with("_") { @scopes[@current].bind(name, slot) }
    }
    :library(_) => for name in library_numbers {
      @bind(name, Operand { value: @library_member(name), place })
    }
    else => {}
  }
}

fn Checker.is_import(self, place: Place) -> Bool {
  place.expression(@sources).form is :module(_) | :imported(_, _)
}
