// Finds the scripts that the command line names, by themselves or by their folders.
import cli
import file_details
import io
import system

pub data Location { path: Path, shown: Text }

// Each problem is a message about a folder that has no scripts, or may have some that weren't seen.
pub data Found { scripts: List<Location> = [], problems: List<Text> = [] }

pub fn find(operands: [cli.File]) -> Found {
  var found = Found {}
  for operand in operands {
    named = Location { path: operand.path(), shown: operand.text() }
    if is_folder(named.path) { found.add_folder(named) } else { found.scripts.push(named) }
  }

  found
}

// What can't be looked up is taken for a script, and reading it then says what's wrong.
fn is_folder(path: Path) -> Bool {
  (io.stat(path)?.kind == :folder) catch _ { false }
}

fn Found.add_folder(edit self, top: Location) {
  earlier_problems = @problems.size
  scripts = @scripts_in(top, "").sorted_by(below => system.raw_name_bytes(below))
  if scripts.is_empty() and @problems.size == earlier_problems {
    @problems.push("{top.shown}: the folder has no script to check")
  }

  @scripts.append(scripts.map(below => top.inside(below)))
}

// Takes and returns paths below `top`, which is itself "". It looks up each name by itself, since
// `io.walk` gives up on a whole folder if one of its entries fails.
fn Found.scripts_in(edit self, top: Location, folder: Str) -> List<Text> {
  names = io.list_names(top.inside(folder).path) catch e {
    @problems.push(top.inside(folder).message(e))
    return []
  }

  if folder != "" and names.has("pyvenv.cfg") { return [] }
  var scripts = List<Text>()
  for name in names {
    (is_script, is_hidden) = (name.ends_with(".py"), name.starts_with("."))
    if is_hidden and not is_script { continue }
    below = if folder == "" { name } else { "{folder}/{name}" }
    details = file_details.metadata(top.inside(below).path, follow: false) catch e {
      @problems.push(top.inside(below).message(e))
      continue
    }

    if details?.kind == :folder {
      if not is_hidden { scripts.append(@scripts_in(top, below)) }
    } else if is_script {
      scripts.push(below)
    }
  }

  scripts
}

// A link can't lead out of the folder that this is called on, so call it on the named one.
fn Location.inside(self, below: Str) -> Location {
  if below == "" { return self }
  var folder = @shown[..]
  while folder.strip_suffix("/") is some(shorter) { folder = shorter }
  path = @path.inside(below) else panic("it's made of the names in listings")
  Location { path, shown: "{folder}/{below}" }
}

// Words a failure with the path as a report would show it.
pub fn Location.message(self, failure: io.Error) -> Text {
  io.Error { ..failure, path: @shown }.unquoted()
}
