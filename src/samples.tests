// The example table, and a quick way to check a script against it.
import ./checker
import ./declarations
import ./findings { Source }
import ./syntax { Python }
import ./unit_table { UnitTable }

pub const table_bytes: [u8] = embed "../examples/units.txt"

// `more` is added at the end of the table.
pub fn sample_table(more: Str = "") -> UnitTable {
  UnitTable.parse("{table_bytes.utf8_lossy()}{more}") catch e { panic("{e.message}") }
}

pub fn source(code: Str, path: Str = "a.py") -> Source {
  script = Python.parse(code) catch e { panic("line {e.line else 0}: {e.message}") }
  Source { path, import_paths: [path], script }
}

// Is `source`, with what its comments declare.
pub fn declared_source(known: UnitTable, code: Str, path: Str = "a.py") -> Source {
  parsed = source(code, path)
  declared = declarations.of_script(known, parsed.script) catch e {
    panic("line {e.line}: {e.message}")
  }

  Source { ..parsed, declarations: declared }
}

// Returns each clash as its line and headline, such as "2: adds psi to bar".
pub fn clashes(code: Str, more_table: Str = "") -> List<Text> {
  known = sample_table(more_table)
  parsed = declared_source(known, code)
  analysis = checker.analyze(known, [parsed])
  found = analysis.clashes.map(clash => (clash.at, clash.headline(known)))
    + analysis.wrong_factors.map(wrong => (wrong.variable.place, wrong.headline(known)))
  found.map(((place, headline)) => "{parsed.script.expressions[place.node].span.line}: {headline}")
}

// Is `clashes`, after the usual imports. They share the first line, so the others keep their
// numbers.
pub fn library_clashes(code: Str) -> List<Text> {
  clashes("import math, re, numpy as np, pandas as pd; {code}")
}
