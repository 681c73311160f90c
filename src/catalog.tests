// Which script an import means, among a folder's. These tests run the whole program.
import ./main { disk_with, run }
import ./samples { vessel_table }

with Fs, Disk, FileInfo, FileControl = disk_with(vessel_table())

const psi_check = "def acima(p_psi): return p_psi > 5000\n"

test "a backup copy, or a script that's named like a standard module, hides no clash" {
  for path in ["fpso/__init__.py", "fpso/util/math.py"] { Fs.write_file(path, "") }
  for path in ["fpso/limites.py", "fpso/old/fpso/limites.py"] { Fs.write_file(path, psi_check) }
  Fs.write_file("fpso/alarme.py", "from fpso.limites import acima\nalto = acima(whp_bar)\n")
  Fs.write_file("fpso/pocos/s.py", "import math\nx = math.fabs(a_bar) + b_psi\n")
  ran = run("-t units fpso")
  expect ran.exit == 1 and ran.errors == []
  expect ran.out == """
    fpso/alarme.py:2: passes bar for psi
        alto = acima(whp_bar)
      `p_psi` is psi
        fpso/limites.py:1: p_psi has the suffix _psi
      `whp_bar` is bar
        fpso/alarme.py:2: whp_bar has the suffix _bar
      suggestion: multiply `whp_bar` by PSI_PER_BAR
        that factor is exactly 129032000000000/8896443230521, or about 14.5038

    fpso/pocos/s.py:2: adds psi to bar
        x = math.fabs(a_bar) + b_psi
      `math.fabs(a_bar)` is bar
        fpso/pocos/s.py:2: a_bar has the suffix _bar
      `b_psi` is psi
        fpso/pocos/s.py:2: b_psi has the suffix _psi
      suggestion: multiply `b_psi` by 1 / PSI_PER_BAR
        that factor is exactly 8896443230521/129032000000000, or about 0.0689476

    2 clashes in 6 scripts

    """
}

test "an import that several scripts fit is an error, and every script is still checked" {
  for path in ["fpso/comum/limites.py", "fpso/backup/limites.py"] { Fs.write_file(path, psi_check) }
  Fs.write_file("fpso/pocos/alarme.py", "from limites import acima\nalto = acima(whp_bar)\n")
  ran = run("-t units fpso")
  expect ran.exit == 2 and ran.out == "0 clashes in 3 scripts\n"
  expect ran.errors == [
    "unitcheck: fpso/pocos/alarme.py:1: several scripts fit the import of limites: "
      + "fpso/backup/limites.py, fpso/comum/limites.py",
  ]
}

// Where a drawn module or its importer may be.
const places: List<Text> = ["fpso", "fpso/a", "fpso/a/b", "fpso/a/b/c", "fpso/old", "fpso/old/a"]

type Position = Int where 0 <= it < 6  // in `places`

// Each copy of the module has a `top` in the unit of its place.
const place_units: List<Text> = ["m", "kPa", "bar", "psi", "m^3/d", "m^3/h"]

table Module | dotted: Str     | is_known: Bool {
  plain      | "limites"       | false
  packaged   | "comum.limites" | false
  standard   | "statistics"    | true
  unchecked  | "json.limites"  | true
  library    | "scipy"         | true
}

// Each imports MODULE on its second line, and reads its `top`.
const import_forms: List<(Text, Text)> = [
  ("import MODULE", "MODULE.top"),
  ("import os, MODULE as m", "m.top"),
  ("from MODULE import top, low", "top"),
  ("from MODULE import *", "top"),
  ("from PARENT import LAST", "LAST.top"),
]

test "an import leads to the nearest script, a known module or the only fit, or else is an error" (
  has_copy: [Bool; 6],
  importer: Position,
  module: Module,
  is_package: Bool,
  has_inits: Bool,
) {
  (statement, top) = import_forms[each(0..import_forms.size)]
  (parent, last) = module.dotted.cut('.')
  if last is none and statement.contains("PARENT") { return }
  copies = List.filled_by(6, at => at).filter(at => has_copy[at])
  ending = "{module.dotted.replace(".", "/")}{if is_package { "/__init__" } else { "" }}.py"
  for at in copies {
    Fs.write_file("{places[at]}/{ending}", "top = 1  # unitcheck: top = {place_units[at]}\n")
    if has_inits and last is not none { Fs.write_file("{places[at]}/{parent}/__init__.py", "") }
  }

  path = "{places[importer]}/s.py"
  code = "\n{statement}\n{top} + a_bpd\n".replace("MODULE", module.dotted)
  Fs.write_file(path, code.replace("PARENT", parent).replace("LAST", last else ""))
  ran = run("-t units fpso")

  above = copies.filter(at => path.starts_with("{places[at]}/")).max_by(at => places[at].size)
  elsewhere: List<Int> = if module.is_known { [] } else { copies }
  if (above else if elsewhere is [only] { some(only) } else { none }) is some(at) {
    expect (ran.exit, ran.errors.size) == (1, 0)
    expect ran.out.starts_with("{path}:3: adds bbl/d to {place_units[at]}\n")
  } else if elsewhere.is_empty() {
    expect (ran.exit, ran.errors.size) == (0, 0)
  } else {
    fits = elsewhere.map(at => "{places[at]}/{ending}").sorted().join(", ")
    message = "{path}:2: several scripts fit the import of {module.dotted}: {fits}"
    expect (ran.exit, ran.errors) == (2, ["unitcheck: {message}"])
  }
}
