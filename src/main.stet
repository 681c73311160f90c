// unitcheck --table FILE SCRIPT_OR_FOLDER...
import cli
import io
import system
import ./checker
import ./declarations
import ./findings { Source }
import ./report
import ./search { ScriptFile }
import ./syntax { Python }
import ./unit_table { UnitTable }

// Finds the places where Python scripts combine different units.
data Options {
  table_file: cli.File,  // the table of units, suffixes and constants
  units: Bool,           // also list the unit of each variable
  scripts: Scripts,      // a script, or a folder to search for .py files
}

type Scripts = List<cli.File> where it.size > 0
Options is cli.Cli { table_file as "-t --table FILE", scripts as "SCRIPT" }

type Unreadable { message: Text }

fn read_table(file: cli.File) -> UnitTable {
  text = io.read_text(file.path()) catch e { fail Unreadable { message: "{e.unquoted()}" } }
  UnitTable.parse(text) catch e {
    fail Unreadable { message: "{file.text()}:{e.line}: {e.message}" }
  }
}

fn read_source(known: UnitTable, found: ScriptFile) -> Source {
  file = found.location
  bytes = io.read(file.path) catch e { fail Unreadable { message: file.message(e) } }
  script = Python.parse(bytes) catch e {
    position = if e.line is some(line) { ":{line}" } else { "" }
    fail Unreadable { message: "{file.shown}{position}: {e.message}" }
  }

  declared = declarations.of_script(known, script) catch e {
    fail Unreadable { message: "{file.shown}:{e.line}: {e.message}" }
  }

  Source {
    path: file.shown,
    import_paths: found.import_paths,
    link_count: found.link_count,
    script,
    declarations: declared,
  }
}

fn complain(message: Str) -> u8 { io.report(2, "unitcheck: {system.unquoted_line(message)}") }

fn exit_code(named: Size, checked: Size, errors: Size, findings: Size) -> u8 {
  // Success means that every script was checked, with no error, and nothing was found.
  claim (result == 0) == (checked == named and errors == 0 and findings == 0)

  if checked != named or errors > 0 { 2 } else if findings > 0 { 1 } else { 0 }
}

fn main() -> u8 {
  options = cli.read<Options>("unitcheck") catch e { return cli.report(e) }
  known = read_table(options.table_file) catch e { return complain(e.message) }

  // One script or folder that can't be read doesn't stop the others from being checked.
  found = search.find(options.scripts)
  for problem in found.problems { _ = complain(problem) }
  var sources = List<Source>()
  for file in found.scripts {
    source = read_source(known, file) catch e {
      _ = complain(e.message)
      continue
    }

    sources.push(source)
  }

  analysis = checker.analyze(known, sources, lists_variables: options.units)
  for unclear in analysis.unclear_imports { _ = complain(report.of_import(sources, unclear)) }
  paragraphs = report.of_findings(known, sources, analysis)
  summary = "{paragraphs.size.with_noun("clash", "clashes")} in {sources.size.with_noun("script", "scripts")}\n"
  sections = [report.of_variables(known, sources, analysis)] + paragraphs + [summary]
  io.write_stdout(sections.filter(section => not section.is_empty()).join("\n")) catch e {
    return complain("the report is incomplete: {e}")
  }

  errors = found.problems.size + analysis.unclear_imports.size
  exit_code(found.scripts.size, sources.size, errors, paragraphs.size)
}
