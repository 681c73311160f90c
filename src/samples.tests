// The tables that the tests use, and a quick way to check a script against the example one.
import ./checker
import ./declarations
import ./findings { Source }
import ./syntax { Python }
import ./unit_table { UnitTable }

pub const example_table: Str = embed "../examples/units.txt"

// The table that the engineers use. It names fewer conversions than the example does.
const vessel_lines = """
  unit kg
  unit m
  unit s
  unit in = 0.0254 m
  unit min = 60 s
  unit h = 60 min
  unit d = 24 h
  unit Pa = kg/(m*s^2)
  unit kPa = 1000 Pa
  unit bar = 100 kPa
  unit psi = 0.45359237 * 9.80665 kg*m/(s^2*in^2)
  unit bbl = 42 * 231 in^3
  suffix _m = m
  suffix _kpa = kPa
  suffix _bar = bar
  suffix _psi = psi
  suffix _m3d = m^3/d
  suffix _m3h = m^3/h
  suffix _bpd = bbl/d
  conversion PSI_PER_BAR = psi/bar
  conversion BBL_PER_M3 = bbl/m^3
  conversion HOURS_PER_DAY = h/d
  conversion SECONDS_PER_MINUTE = s/min
  """

pub const pascals = "conversion PA_PER_BAR = Pa/bar\nsuffix _pa = Pa"  // more for that table

pub fn vessel_table(more: Str = "") -> Text { "{vessel_lines}\n{more}" }

// `more` is added at the end of the table.
pub fn sample_table(more: Str = "") -> UnitTable {
  UnitTable.parse("{example_table}{more}") catch e { panic("{e.message}") }
}

pub fn source(code: Str, path: Str = "a.py") -> Source {
  script = Python.parse(code) catch e { panic("line {e.line else 0}: {e.message}") }
  Source { path, import_paths: [path], script }
}

// Is `source`, with what its comments declare.
pub fn declared_source(known: UnitTable, code: Str, path: Str = "a.py") -> Source {
  parsed = source(code, path)
  declared = declarations.of_script(known, parsed.script) catch e {
    panic("line {e.line}: {e.message}")
  }

  Source { ..parsed, declarations: declared }
}

// Returns each clash as its line and headline, such as "2: adds psi to bar".
pub fn clashes(code: Str, more_table: Str = "") -> List<Text> {
  known = sample_table(more_table)
  parsed = declared_source(known, code)
  analysis = checker.analyze(known, [parsed])
  found = analysis.clashes.map(clash => (clash.at, clash.headline(known)))
    + analysis.wrong_factors.map(wrong => (wrong.variable.place, wrong.headline(known)))
  found.map(((place, headline)) => "{parsed.script.expressions[place.node].span.line}: {headline}")
}

// Is `clashes`, after the usual imports. They share the first line, so the others keep their
// numbers.
pub fn library_clashes(code: Str) -> List<Text> {
  clashes("import math, re, numpy as np, pandas as pd; {code}")
}
