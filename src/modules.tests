import ./samples { sample_table, source }

// A script that was reached several times has its paths with spaces between them.
fn clashes(files: [(Str, Str)]) -> List<Text> {
  known = sample_table()
  sources = files.map(((paths, code)) => Source {
    ..source(code, paths.cut(' ').0),
    import_paths: paths.words().map(path => "{path}"),
  })

  analysis = analyze(known, sources)
  analysis.clashes.map(clash => "{sources[clash.at.script].path}: {clash.headline(known)}")
    + analysis.unclear_imports.map(each => "{sources[each.script].path}: several fit {each.module}")
}

const limits = "top = a_bar\ndef over(p):\n return p > top"

test "a call into another script is checked, however it's imported" {
  code = each(
    "import limits\nlimits.over(a_psi)",
    "import lib.limits as l\nl.over(a_psi)",
    "from lib import limits\nlimits.over(a_psi)",
    "from limits import over as high\nhigh(a_psi)",
    "from limits import *\nover(a_psi)",
  )

  expect clashes([("a.py", code), ("lib/limits.py", limits)]) == ["a.py: passes psi for bar"]
}

test "a script's variables are its own, unless they're imported" {
  expect clashes([("limits.py", limits), ("a.py", "top + a_psi")]) == []
  expect clashes([("limits.py", limits), ("a.py", "from limits import top\ntop + a_psi")])
    == ["a.py: adds psi to bar"]
  expect clashes([("limits.py", limits), ("a.py", "from . import limits\nlimits.top = a_psi")])
    == ["a.py: assigns psi to bar"]
}

test "of two scripts with one name, only the one beside the importer is used" {
  code = "from limits import top\ntop + a_m"
  expect clashes([
    ("x/limits.py", limits),
    ("y/limits.py", "top = a_s"),
    ("y/a.py", code),
    ("z/a.py", code),
  ]) == ["y/a.py: adds m to s", "z/a.py: several fit limits"]
}

test "scripts may import each other" {
  expect clashes([("a.py", "import b\nx = a_m"), ("b.py", "import a\na_m + b_s")])
    == ["b.py: adds s to m"]
}

test "an import through a package leads to the right script" {
  expect clashes([("a.py", "import lib.limits\nlib.limits.over(a_psi)"), ("lib/limits.py", limits)])
    == ["a.py: passes psi for bar"]
  expect clashes([("a.py", "from lib import over\nover(a_psi)"), ("lib/__init__.py", limits)])
    == ["a.py: passes psi for bar"]
  expect clashes([
    ("lib/sub/a.py", "from ..limits import top\ntop + b_bar"),
    ("lib/sub/limits.py", "top = a_psi"),
    ("lib/limits.py", limits),
  ]) == []
}

// Each script has a `top` in a unit of its own.
const tree: List<(Text, Text)> = [
  ("limits.py", "m"),
  ("lib/__init__.py", "ft"),
  ("lib/limits.py", "s"),
  ("lib/sub/__init__.py", "h"),
  ("lib/sub/limits.py", "bar"),
  ("lib/other/limits.py", "psi"),
]

// The importer, what it imports, how it then reads `top`, and the script that Python would use.
const imports: List<(Text, Text, Text, Size)> = [
  ("a.py", "import limits", "limits.top", 0),
  ("a.py", "import lib", "lib.top", 1),
  ("a.py", "import lib.limits", "lib.top", 1),
  ("a.py", "import lib.limits", "lib.limits.top", 2),
  ("a.py", "from lib import sub", "sub.top", 3),
  ("a.py", "from lib.sub import *", "top", 3),
  ("a.py", "import lib.sub.limits", "lib.sub.top", 3),
  ("a.py", "import lib.sub.limits", "lib.sub.limits.top", 4),
  ("lib/a.py", "from . import top", "top", 1),
  ("lib/a.py", "from .sub import limits", "limits.top", 4),
  ("lib/sub/a.py", "from .limits import top", "top", 4),
  ("lib/sub/a.py", "from .. import top", "top", 1),
  ("lib/sub/a.py", "from .. import limits", "limits.top", 2),
  ("lib/sub/a.py", "from ..limits import *", "top", 2),
  ("lib/sub/a.py", "from ..other.limits import top", "top", 5),
  ("lib/sub/a.py", "from ...limits import top", "top", 0),
]

test "an import leads where it would in Python, wherever the scripts are named from" {
  (importer, statement, top, wanted) = imports[each(0..imports.size)]
  root = each("", "./", "../rig/", "/rig/")
  files = tree.map(((path, unit)) => ("{root}{path}", "top = a_{unit}"))
    + [("{root}{importer}", "{statement}\n{top} + a_kg")]
  expect clashes(files.map(((path, code)) => (path[..], code[..])))
    == ["{root}{importer}: adds kg to {tree[wanted].1}"]
}

test "a relative import may lead above the working folder, but not to some other script" {
  code = "from ..limits import top\ntop + a_psi"
  expect clashes([("a.py", code), ("../limits.py", limits)]) == ["a.py: adds psi to bar"]
  expect clashes([("a.py", code), ("limits.py", limits)]) == []
}

test "a script that was reached twice imports and is imported by either path" {
  (importer, imported) = each(
    ("lib/a.py", "/rig/lib/limits.py lib/limits.py"),
    ("/rig/lib/a.py lib/a.py", "lib/limits.py"),
  )
  code = "from {each("limits", ".limits")} import top\ntop + a_psi"
  expect clashes([(importer, code), (imported, limits), ("old/limits.py", "top = a_psi")])
    == ["{importer.cut(' ').0}: adds psi to bar"]
}

test "a script is the only one that fits, by however many of its paths" {
  paths = each("lib/limits.py /rig/lib/limits.py", "limits.py ../lib/limits.py")
  expect clashes([("x/a.py", "from lib.limits import top\ntop + a_psi"), (paths, limits)])
    == ["x/a.py: adds psi to bar"]
}

test "a later path doesn't take an import away from the script that it led to" {
  code = "from limits import top\ntop + a_psi"
  other = ("y/b.py y/limits.py", "top = a_psi")
  expect clashes([other, ("x/limits.py", limits), ("a.py", code)]) == ["a.py: adds psi to bar"]
  expect clashes([("x/a.py z/a.py", code), ("z/limits.py", "top = a_psi"), ("x/limits.py", limits)])
    == ["x/a.py: adds psi to bar"]
}

test "the folders above a script go past the working folder, but not from an absolute path to it" {
  code = "from limits import top\ntop + a_psi"
  other = ("old/limits.py", "top = a_psi")
  expect clashes([("x/a.py", code), ("../../limits.py", limits), other])
    == ["x/a.py: adds psi to bar"]
  expect clashes([("/rig/a.py", "import math\nmath.fabs(a_bar) + a_psi"), ("math.py", "")])
    == ["/rig/a.py: adds psi to bar"]
}

test "a script's second spelling may find a nearer module than its first" {
  importer = ("/rig/x/a.py x/a.py", "from limits import top\ntop + a_psi")
  expect clashes([importer, ("/rig/limits.py limits.py", "top = a_psi"), ("x/limits.py", limits)])
    == ["/rig/x/a.py: adds psi to bar"]
}

test "a nearer module's variable comes before a script of that name, if it has one" {
  copies = [("old/lib/top.py", ""), ("new/lib/top.py", "")][..each(1, 2)]
  files = [("a.py", "from lib import top\ntop + a_psi"), ("lib.py", limits)][..] + copies
  expect clashes(files) == ["a.py: adds psi to bar"]

  importer = ("lib/a.py", "from lib import limits\nlimits.top + a_psi")
  expect clashes([importer, ("lib/lib.py", ""), ("lib/limits.py", limits)])
    == ["lib/a.py: adds psi to bar"]
}

test "of several packages with one name, an import means the one that has its script" {
  inner = (each("y/lib/sub/m.py", "y/lib/sub/m/__init__.py"), "")
  packages = [("x/lib/__init__.py", "top = a_psi"), ("y/lib/__init__.py", limits), inner]
  expect clashes([("a.py", "import lib.sub.m\nlib.top + a_psi")][..] + packages)
    == ["a.py: adds psi to bar"]
  expect clashes([("a.py", "import lib.gone\nlib.top + a_psi")][..] + packages)
    == ["a.py: several fit lib"]
}
