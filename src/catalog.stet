// Which script an import means.
part of checker

// The scripts that a module's name may mean. A folder can have thousands, each with many imports.
type Catalog {
  by_path: Map<Text, Size> = Map(),
  by_ending: Map<Text, Fits> = Map(),  // by each tail of a path, from one of its slashes
  most_steps_up: Int = 0,              // how far above the working folder a script may be
}

// The scripts that fit by the first of their paths, and those that fit by any.
type Fits { by_first: Set<Size> = Set(), by_any: Set<Size> = Set() }

fn Catalog.of(sources: [Source]) -> Catalog {
  var catalog = Catalog {}
  for script, source in sources { catalog.add(script, source.import_paths[0], is_first: true) }
  for script, source in sources {
    for path in source.import_paths[1..] { catalog.add(script, path, is_first: false) }
  }

  catalog
}

fn Catalog.add(edit self, script: Size, path: Str, is_first: Bool) {
  module = module_path(path)
  _ = @by_path.get_or_insert(module, script)
  @most_steps_up = max(@most_steps_up, module.count("/.."))
  for at, byte in module.bytes {
    if byte != '/' { continue }
    edit fits = @by_ending.get_or_insert(module[at..], Fits {})
    fits.by_any.add(script)
    if is_first { fits.by_first.add(script) }
  }
}

// Returns the scripts that a module's name may mean. One in or above the importer's folder comes
// first, and a relative import has no other. Then comes a module that's known, and then any script
// that fits. A later path only counts there if no first one fits, or else reaching a script again
// could leave an import with two.
fn Catalog.fitting(self, importer: Source, module: Str) -> List<Size> {
  if @nearest(importer, module) is some(near) { return [near.script] }
  outermost = module.cut('.').0
  if outermost == "" or libraries.has(outermost) { return [] }
  if importer.script.standard_modules.has(outermost) { return [] }
  fits = @by_ending.get(ending_of(module)) else return []
  (if fits.by_first.is_empty() { fits.by_any } else { fits.by_first }).keys()
}

fn Catalog.find(self, importer: Source, module: Str) -> Size? {
  if @fitting(importer, module) is [script] { script } else { none }
}

// A script in or above the importer's folder. The nearer it is, the lower its rank.
type Near { script: Size, rank: (Bool, Int) }

// Python looks beside a script's file and not beside a link to it, so links come last.
fn Catalog.nearest(self, importer: Source, module: Str) -> Near? {
  dots = module.bytes.skip(0, ".")
  ending = ending_of(module[dots..])
  if dots == 0 and not @by_ending.has(ending) { return none }
  var found = List<Near>()
  for at, path in importer.import_paths {
    is_link = at >= importer.import_paths.size - importer.link_count
    highest = if dots > 0 { dots } else { path.count("/") + 1 + @most_steps_up }
    for steps in max(dots, 1)..=highest {
      script = @above(path, steps, ending) else continue
      found.push(Near { script, rank: (is_link, steps) })
      break
    }
  }

  found.min_by(near => near.rank)
}

fn Catalog.above(self, path: Str, steps: Int, ending: Str) -> Size? {
  @by_path.get(plain_path("{path}{"/..".repeat(steps)}{ending}"))
}

// Returns the scripts that `from module import name` may mean by that name. None does if a nearer
// module has a variable that's called so.
fn Catalog.fitting_member(
  self,
  sources: [Source],
  importer: Source,
  module: Str,
  name: Str,
) -> List<Size> {
  inner = if module.ends_with(".") { "{module}{name}" } else { "{module}.{name}" }
  fits = @fitting(importer, inner)
  if fits.is_empty() { return fits }
  outer = @nearest(importer, module) else return fits
  if @nearest(importer, inner) is some(near) and near.rank <= outer.rank { return fits }
  code = sources[outer.script].script.expressions
  if code.any(each => each.form is :variable(own) and own == name) { [] } else { fits }
}

// Where several scripts fit `lib`, `import lib.limits` means the one that its `limits` is in.
fn Catalog.find_package(self, sources: [Source], importer: Source, package: Str) -> Size? {
  for each in importer.script.imports {
    below = each.module.strip_prefix("{package}.") else continue
    inner = @find(importer, each.module) else continue
    for path in sources[inner].import_paths {
      steps = below.count(".") + if path.ends_with("/__init__.py") { 2 } else { 1 }
      if @above(path, steps, "") is some(script) { return script }
    }
  }

  none
}

fn Catalog.unclear_imports(self, sources: [Source]) -> List<UnclearImport> {
  var unclear = List<UnclearImport>()
  for script, importer in sources {
    for each in importer.script.imports {
      for module, fits in @targets(sources, importer, each) {
        if fits.size > 1 {
          unclear.push(UnclearImport { script, line: each.line, module, fits })
        }
      }
    }
  }

  unclear
}

// Returns each module that a statement is after, with the scripts that fit it.
fn Catalog.targets(
  self,
  sources: [Source],
  importer: Source,
  statement: Import,
) -> Map<Text, List<Size>> {
  var targets = Map<Text, List<Size>>(), module = statement.module[..]
  if statement.names.is_empty() {
    // `import lib.limits` gives `lib` even if there's no such script in it.
    while @fitting(importer, module).is_empty() and module.has('.') {
      module = module.cut_last('.').0
    }

    targets[module] = @fitting(importer, module)
  }

  for name in statement.names {
    fits = @fitting_member(sources, importer, module, name)
    if fits.is_empty() {
      targets[module] = @fitting(importer, module)
    } else {
      targets["{module}.{name}"] = fits
    }
  }

  targets
}

fn ending_of(module: Str) -> Text { "/{module.replace(".", "/")}" }

// Returns /lib/limits for lib/limits.py, and /lib for lib/__init__.py. No import leads to a file
// without .py, so its path ends with a slash.
fn module_path(path: Str) -> Text {
  plain = plain_path(path)
  stem = plain.strip_suffix("/__init__.py") else plain.strip_suffix(".py") else return "{plain}/"
  "{stem}"
}

// Puts a slash before each of a path's names, and leaves out each `.` and what `..` undoes. An
// absolute path gets one more, so that it never seems to be in the working folder.
fn plain_path(path: Str) -> Text {
  var names = List<Text>()
  for name in path.split('/') {
    if name == ".." and names.last() is some(last) and last != ".." {
      _ = names.pop()
    } else if name is not "" | "." {
      names.push(name)
    }
  }

  root = if path.starts_with("/") { "/" } else { "" }
  "{root}{names.map(name => "/{name}").join("")}"
}
