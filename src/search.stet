// Finds the scripts that the command line names, by themselves or by their folders.
import cli
import file_details
import io
import system
import ./findings { Paths }

pub data Location { path: Path, shown: Text }
pub data ScriptFile { location: Location, import_paths: Paths, link_count: Size }

// Each problem is a message about a folder that has no scripts, or may have some that weren't seen.
pub data Found { scripts: List<ScriptFile>, problems: List<Text> }

// `reached` has a script as many times as it was reached.
type Search {
  reached: List<Location> = [],
  problems: List<Text> = [],
  open_links: Set<Identity>,           // those that are named, or that have been followed
  blind_links: Set<Identity> = Set(),  // the others, each of which is a problem
}

pub fn find(operands: [cli.File]) -> Found {
  var search = Search.of(operands, Set.of(operands.flat_map(names_of)))

  // A link that leads out of one named folder may have been followed from a later one.
  if search.blind_links.has_any(search.open_links) {
    search = Search.of(operands, search.open_links)
  }

  Found { scripts: each_once(search.reached.map(look_up)), problems: search.problems }
}

// Looking up `fpso/comum/` goes through that link, so there it's only known by its spelling.
fn names_of(operand: cli.File) -> List<Identity> {
  [identity(operand.path(), follow: false), spelling(operand.text())].filter_map(each => copy each)
}

fn spelling(path: Str) -> Identity {
  root = if path.starts_with("/") { "/" } else { "" }
  :spelled("{root}{path.split('/').filter(name => name is not "" | ".").join("/")}")
}

fn Search.of(operands: [cli.File], take open_links: Set<Identity>) -> Search {
  var search = Search { open_links }
  for operand in operands {
    named = Location { path: operand.path(), shown: operand.text() }
    if is_folder(named.path) { search.add_folder(named) } else { search.reached.push(named) }
  }

  search
}

// What can't be looked up is taken for a script, and reading it then says what's wrong.
fn is_folder(path: Path) -> Bool {
  (io.stat(path)?.kind == :folder) catch _ { false }
}

fn Search.add_folder(edit self, top: Location) {
  earlier_problems = @problems.size
  scripts = @scripts_in(top, "").sorted_by(below => system.raw_name_bytes(below))
  if scripts.is_empty() and @problems.size == earlier_problems {
    @problems.push("{top.shown}: the folder has no script to check")
  }

  @reached.append(scripts.map(below => top.inside(below)))
}

// Takes and returns paths below `top`, which is itself "". It looks up each name by itself, since
// `io.walk` gives up on a whole folder if one of its entries fails.
fn Search.scripts_in(edit self, top: Location, folder: Str) -> List<Text> {
  names = io.list_names(top.inside(folder).path) catch e {
    @problems.push(top.inside(folder).message(e))
    return []
  }

  if folder != "" and names.has("pyvenv.cfg") { return [] }
  var scripts = List<Text>()
  for name in names {
    (is_script, is_hidden) = (name.ends_with(".py"), name.starts_with("."))
    if is_hidden and not is_script { continue }
    below = if folder == "" { name } else { "{folder}/{name}" }
    details = file_details.metadata(top.inside(below).path, follow: false) catch e {
      @problems.push(top.inside(below).message(e))
      continue
    }

    if details?.kind == :folder {
      if not is_hidden { scripts.append(@scripts_in(top, below)) }
    } else if is_script {
      scripts.push(below)
    } else if details is some(link) and link.kind == :link and not name.has('.') {
      @add_link(top.inside(below), :on_disk(link.device, link.inode))
    }
  }

  scripts
}

// A link is never searched from its folder. But if it can't be followed, there's no telling whether
// its scripts are checked.
fn Search.add_link(edit self, link: Location, entry: Identity) {
  is_open = @open_links.has(entry) or @open_links.has(spelling(link.shown))
  if is_open or identity(link.path, follow: true) is not none {
    @open_links.add(entry)
  } else {
    @blind_links.add(entry)
    @problems.push("{link.shown}: the link can't be followed, and may hide a folder of scripts")
  }
}

// A link can't lead out of the folder that this is called on, so call it on the named one.
fn Location.inside(self, below: Str) -> Location {
  if below == "" { return self }
  var folder = @shown[..]
  while folder.strip_suffix("/") is some(shorter) { folder = shorter }
  path = @path.inside(below) else panic("it's made of the names in listings")
  Location { path, shown: "{folder}/{below}" }
}

// Words a failure with the path as a report would show it.
pub fn Location.message(self, failure: io.Error) -> Text {
  io.Error { ..failure, path: @shown }.unquoted()
}

// What can't be looked up is only known by its spelling.
type Identity = on_disk(device: Int, inode: Int) | spelled(Text)

// `entry` is what the path names, which may be a symbolic link. `file` is what that leads to, and
// is none if it can't be followed from here.
type Reach { location: Location, entry: Identity, file: Identity? }

fn look_up(location: Location) -> Reach {
  entry = identity(location.path, follow: false) else :spelled(location.shown)
  Reach { location, entry, file: identity(location.path, follow: true) }
}

fn identity(path: Path, follow: Bool) -> Identity? {
  details = try (file_details.metadata(path, follow) catch _ { none })
  :on_disk(details.device, details.inode)
}

fn each_once(reaches: [Reach]) -> List<ScriptFile> {
  // No path is dropped as a repeat without becoming one of a script's own.
  claim every reach in reaches {
    result.any(script => script.import_paths.has(reach.location.shown))
  }

  // A link that leads out of one named folder may still be followed from another operand.
  files = Map.of_pairs(reaches.filter_map(reach => (reach.entry, try reach.file)))
  reaches.group_by(reach => files.get(reach.entry) else reach.entry).values().map(as_one)
}

fn as_one(reaches: [Reach]) -> ScriptFile {
  // The script keeps its first spelling, and imports can still go by each of the others.
  claim result.location.shown == reaches[0].location.shown
  claim every reach in reaches { result.import_paths.has(reach.location.shown) }

  readable = reaches.first_where(reach => reach.file is not none) else reaches[0]

  // Python looks for a script's imports beside its file, and not beside a link to it.
  links_last = reaches.sorted_by(reach => reach.file != reach.entry)
  ScriptFile {
    location: Location { path: readable.location.path, shown: reaches[0].location.shown },
    import_paths: links_last.map(reach => reach.location.shown),
    link_count: reaches.count(reach => reach.file != reach.entry),
  }
}
