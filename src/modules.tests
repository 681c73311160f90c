import ./samples { sample_table, source }

fn clashes(files: [(Str, Str)]) -> List<Text> {
  (known, sources) = (sample_table(), files.map(((path, code)) => source(code, path)))
  analyze(known, sources).clashes
    .map(clash => "{sources[clash.at.script].path}: {clash.headline(known)}")
}

const limits = "top = a_bar\ndef over(p):\n return p > top"

test "a call into another script is checked, however it's imported" {
  code = each(
    "import limits\nlimits.over(a_psi)",
    "import lib.limits as l\nl.over(a_psi)",
    "from lib import limits\nlimits.over(a_psi)",
    "from limits import over as high\nhigh(a_psi)",
    "from limits import *\nover(a_psi)",
  )

  expect clashes([("a.py", code), ("lib/limits.py", limits)]) == ["a.py: passes psi for bar"]
}

test "a script's variables are its own, unless they're imported" {
  expect clashes([("limits.py", limits), ("a.py", "top + a_psi")]) == []
  expect clashes([("limits.py", limits), ("a.py", "from limits import top\ntop + a_psi")])
    == ["a.py: adds psi to bar"]
  expect clashes([("limits.py", limits), ("a.py", "from . import limits\nlimits.top = a_psi")])
    == ["a.py: assigns psi to bar"]
}

test "of two scripts with one name, only the one beside the importer is used" {
  code = "from limits import top\ntop + a_m"
  expect clashes([
    ("x/limits.py", limits),
    ("y/limits.py", "top = a_s"),
    ("y/a.py", code),
    ("z/a.py", code),
  ]) == ["y/a.py: adds m to s"]
}

test "scripts may import each other" {
  expect clashes([("a.py", "import b\nx = a_m"), ("b.py", "import a\na_m + b_s")])
    == ["b.py: adds s to m"]
}

test "an import through a package leads to the right script" {
  expect clashes([("a.py", "import lib.limits\nlib.limits.over(a_psi)"), ("lib/limits.py", limits)])
    == ["a.py: passes psi for bar"]
  expect clashes([("a.py", "from lib import over\nover(a_psi)"), ("lib/__init__.py", limits)])
    == ["a.py: passes psi for bar"]
  expect clashes([
    ("lib/sub/a.py", "from ..limits import top\ntop + b_bar"),
    ("lib/sub/limits.py", "top = a_psi"),
    ("lib/limits.py", limits),
  ]) == []
}
