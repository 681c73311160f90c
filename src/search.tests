// Which scripts the command line stands for. These tests run the whole program.
import ./main { disk_with, run }
import ./samples { vessel_table }

with Fs, Disk, FileInfo, FileControl = disk_with(vessel_table())

const clashing = "x = a_bar + b_psi\n"
const clean = "x = a_bar + b_bar\n"

// Returns the whole report for scripts that each hold `clashing`.
fn clashing_report(paths: [Str]) -> Text {
  paragraphs = paths.map(path => """
    {path}:1: adds psi to bar
        x = a_bar + b_psi
      `a_bar` is bar
        {path}:1: a_bar has the suffix _bar
      `b_psi` is psi
        {path}:1: b_psi has the suffix _psi
      suggestion: multiply `b_psi` by 1 / PSI_PER_BAR
        that factor is exactly 8896443230521/129032000000000, or about 0.0689476


    """)
  clashes = paths.size.with_noun("clash", "clashes")
  "{paragraphs.join("")}{clashes} in {paths.size.with_noun("script", "scripts")}\n"
}

const limit_script = "TOPO = 5000  # unitcheck: TOPO = psi\n"

// Returns the whole report for a script whose second line compares with `limit_script`'s TOPO.
fn alarm_report(alarm: Str, limits: Str) -> Text {
  """
    {alarm}:2: compares psi with bar
        alto = whp_bar > TOPO
      `whp_bar` is bar
        {alarm}:2: whp_bar has the suffix _bar
      `TOPO` is psi
        {limits}:1: TOPO is declared in the comment
      suggestion: multiply `TOPO` by 1 / PSI_PER_BAR
        that factor is exactly 8896443230521/129032000000000, or about 0.0689476

    1 clash in 2 scripts

    """
}

test "a folder's scripts are found at any depth and import each other, and the rest is passed over" {
  Fs.write_file("fpso/comum/limites.py", limit_script)
  Fs.write_file(
    "fpso/pocos/norte/alarme.py",
    "from comum.limites import TOPO\nalto = whp_bar > TOPO\n",
  )
  Fs.write_file("fpso/dados.csv", "poco;whp\n7-LL-1;182,0\n")
  Fs.write_file("fpso/pocos/alarme.py.bak", clashing)
  ran = run("-t units fpso")
  expect ran.exit == 1 and ran.errors == []
  expect ran.out == alarm_report("fpso/pocos/norte/alarme.py", "fpso/comum/limites.py")
}

test "a folder's scripts take its place, in the byte order of their paths" {
  for path in ["z.py", "fpso/a_b.py", "fpso/a/b.py", "fpso/a.py", "fpso/Z.py"] {
    Fs.write_file(path, clashing)
  }

  ran = run("-t units z.py {each("fpso", "fpso/", "fpso//")}")
  expect ran.exit == 1
  expect ran.out
    == clashing_report(["z.py", "fpso/Z.py", "fpso/a.py", "fpso/a/b.py", "fpso/a_b.py"])
}

test "a name that isn't UTF-8 is ordered by its own bytes" {
  latin = "fpso/{system.decode_file_name([0xe2])}.py"
  for path in ["fpso/€.py", latin[..], "fpso/â.py"] { Fs.write_file(path, clashing) }
  ran = run("-t units fpso")
  expect ran.exit == 1
  expect ran.out == clashing_report(["fpso/â.py", "fpso/\u{fffd}.py", "fpso/€.py"])
}

test "the working folder is shown as it was named" {
  Fs.write_file("s.py", clean)
  Fs.write_file("sub/t.py", "q = a_m3d * 2\n")
  ran = run("-t units --units .")
  expect ran.exit == 0
  expect ran.out == "./s.py:1: x is bar\n./sub/t.py:1: q is m^3/d\n\n0 clashes in 2 scripts\n"
}

test "a hidden folder and a virtual environment are skipped, but not a folder that's called venv" {
  Fs.write_file("fpso/s.py", clean)
  Fs.write_file("fpso/venv/t.py", clean)
  Fs.write_file("fpso/.ipynb_checkpoints/s.py", clashing)
  Fs.write_file("fpso/amb/pyvenv.cfg", "version = 3.11.7\n")
  Fs.write_file("fpso/amb/lib/x.py", clashing)
  ran = run("-t units fpso")
  expect ran.exit == 0 and ran.out == "0 clashes in 2 scripts\n"
}

test "a folder that's named is searched even if it would be skipped" {
  folder = each(".antigos", "amb")
  Fs.write_file("amb/pyvenv.cfg", "version = 3.11.7\n")
  Fs.write_file("{folder}/s.py", clashing)
  Fs.write_file("{folder}/.git/t.py", clashing)
  ran = run("-t units {folder}")
  expect ran.exit == 1 and ran.out == clashing_report(["{folder}/s.py"])
}

test "only its ending makes a file a script, unless it's named" {
  for path in ["fpso/.s.py", "fpso/d.py/t.py", "fpso/U.PY", "fpso/happy", "fpso/v.pyc"] {
    Fs.write_file(path, clashing)
  }

  ran = run("-t units fpso fpso/happy")
  expect ran.exit == 1 and ran.errors == []
  expect ran.out == clashing_report(["fpso/.s.py", "fpso/d.py/t.py", "fpso/happy"])
}

test "a folder with no script to check is an error, and the rest is still checked" {
  Fs.write_file("planilhas/{each("dados.csv", ".antigos/s.py")}", "1;2\n")
  Fs.write_file("s.py", clean)
  ran = run("-t units planilhas s.py")
  expect ran.exit == 2 and ran.out == "0 clashes in 1 script\n"
  expect ran.errors == ["unitcheck: planilhas: the folder has no script to check"]
}

test "what can't be read in a folder never passes, and the rest is still checked" {
  for path in ["fpso/a/s.py", "fpso/b.py"] { Fs.write_file(path, clean) }
  denied = each("fpso/a", "fpso/a/s.py")
  Fs.denied = [denied]
  ran = run("-t units fpso/")
  expect ran.exit == 2 and ran.out == "0 clashes in 1 script\n"
  expect ran.errors == ["unitcheck: {denied}: access is denied"]
}

test "a folder that can't be read isn't said to be empty" {
  Fs.write_file("fpso/a/s.py", clean)
  denied = each("fpso", "fpso/a")
  Fs.denied = [denied]
  ran = run("-t units fpso")
  expect ran.exit == 2 and ran.errors == ["unitcheck: {denied}: access is denied"]
}

test "a folder that's skipped needn't be readable" {
  for path in ["fpso/s.py", "fpso/.git/s.py", "fpso/amb/pyvenv.cfg", "fpso/amb/lib/s.py"] {
    Fs.write_file(path, clean)
  }

  Fs.denied = ["fpso/.git", "fpso/amb/lib"]
  ran = run("-t units fpso")
  expect ran.exit == 0 and ran.errors == []
}

test "a link may lead to a script anywhere in the named folder, but not out of it" {
  Fs.write_file("fpso/antigo.txt", clashing)
  Fs.write_file("fpso/pocos/dados.csv", "1;2\n")
  Fs.write_file("fora.py", clashing)
  file_details.make_symlink("../antigo.txt", "fpso/pocos/s.py")
  file_details.make_symlink("../fora.py", "fpso/t.py")
  ran = run("-t units fpso")
  expect ran.exit == 2 and ran.out == clashing_report(["fpso/pocos/s.py"])
  expect ran.errors == ["unitcheck: fpso/t.py: access is denied"]
}

test "a link to a folder is only searched if it's named" {
  Fs.write_file("fpso/s.py", clean)
  Fs.write_file("comum/t.py", clashing)
  Fs.write_file("fpso/.antigos/t.py", clashing)
  file_details.make_symlink(".", "fpso/aqui")
  file_details.make_symlink(".antigos", "fpso/antigos")
  file_details.make_symlink("../comum", "fpso/comum.old")
  ran = run("-t units fpso")
  expect ran.exit == 0 and ran.out == "0 clashes in 1 script\n" and ran.errors == []
  named = run("-t units fpso/comum.old")
  expect named.exit == 1
  expect named.out == clashing_report(["fpso/comum.old/t.py"])
}

const blind_link = "the link can't be followed, and may hide a folder of scripts"

test "a link that can't be followed, and has no dot in its name, is an error" {
  Fs.write_file("fpso/s.py", clean)
  Fs.write_file("comum/t.py", clean)
  target: Path = each("../comum", "../comum/t.py", "gone", "comum")
  file_details.make_symlink(target, "fpso/comum")
  ran = run("-t units fpso")
  expect ran.exit == 2 and ran.out == "0 clashes in 1 script\n"
  expect ran.errors == ["unitcheck: fpso/comum: {blind_link}"]
  expect run("-t units fpso comum").exit == 2
}

test "but it isn't if it's named too, or another operand can follow it" {
  Fs.write_file("rig/fpso/s.py", clean)
  Fs.write_file("rig/comum/t.py", clashing)
  file_details.make_symlink("../comum", "rig/fpso/comum")
  other = each("/here/rig/fpso/comum", "rig/fpso/comum/", "./rig/fpso//comum/./", "rig")
  ran = run("-t units {each("rig/fpso {other}", "{other} rig/fpso")}")
  expect ran.exit == 1 and ran.errors == []
  expect ran.out.ends_with("1 clash in 2 scripts\n")
}

test "a folder that has just such a link isn't said to be empty, and a broken one is named once" {
  Fs.write_file("fpso/dados.csv", "1;2\n")
  file_details.make_symlink("gone", "fpso/comum")
  ran = run("-t units fpso")
  expect ran.exit == 2 and ran.errors == ["unitcheck: fpso/comum: {blind_link}"]
  Fs.write_file("fpso/s.py", clean)
  named = run("-t units fpso fpso/comum")
  expect named.exit == 2
  expect named.errors == ["unitcheck: fpso/comum: no such file or folder"]
}

test "a script that's reached twice is checked once, with its first spelling" {
  Fs.write_file("fpso/comum/limites.py", limit_script)
  Fs.write_file("fpso/pocos/alarme.py", "from comum.limites import TOPO\nalto = whp_bar > TOPO\n")
  ran = run("-t units ./fpso/comum/limites.py fpso fpso/pocos")
  expect ran.exit == 1 and ran.errors == []
  expect ran.out == alarm_report("fpso/pocos/alarme.py", "./fpso/comum/limites.py")
}

test "it keeps its first place, however it's reached again, and a copy is another script" {
  for path in ["fpso/a.py", "fpso/b.py"] { Fs.write_file(path, clashing) }
  file_details.make_symlink("fpso/b.py", "link.py")
  file_details.make_symlink("fpso", "link")
  file_details.make_hard_link("fpso/b.py", "hard.py")
  first =
    each("fpso/b.py", "fpso/../fpso//b.py", "/here/fpso/b.py", "link.py", "link/b.py", "hard.py")
  ran = run("-t units {first} fpso fpso/b.py")
  expect ran.exit == 1
  expect ran.out == clashing_report([first, "fpso/a.py"])
}

test "an import is followed though one of its ends was first reached by another spelling" {
  Fs.write_file("fpso/limites.py", limit_script)
  Fs.write_file("fpso/alarme.py", "from .limites import TOPO\nalto = whp_bar > TOPO\n")
  ran = run("-t units /here/fpso/limites.py fpso")
  expect ran.exit == 1
  expect ran.out == alarm_report("fpso/alarme.py", "/here/fpso/limites.py")
  other = run("-t units ../here/fpso/alarme.py fpso")
  expect other.exit == 1
  expect other.out == alarm_report("../here/fpso/alarme.py", "fpso/limites.py")
}

test "a link that comes first doesn't change what its script imports" {
  Fs.write_file("fpso/limites.py", "TOPO = a_bar\n")
  Fs.write_file("fpso/v3/limites.py", limit_script)
  script: Path = each("v3/alarme.py", "v3/pocos/alarme.py")
  Fs.write_file("fpso/{script}", "from limites import TOPO\nalto = whp_bar > TOPO\n")
  file_details.make_symlink(script, "fpso/atalho.py")
  ran = run("-t units fpso")
  expect ran.exit == 1
  expect ran.out
    == alarm_report("fpso/atalho.py", "fpso/v3/limites.py").replace("2 scripts", "3 scripts")
}

test "a link out of a folder is followed if another operand reaches it" {
  Fs.write_file("fpso/antigo.txt", clashing)
  Fs.write_file("fpso/pocos/dados.csv", "1;2\n")
  file_details.make_symlink("../antigo.txt", "fpso/pocos/s.py")
  ran = run("-t units fpso/pocos {each("./fpso", "./fpso/pocos/s.py")}")
  expect ran.exit == 1 and ran.errors == []
  expect ran.out == clashing_report(["fpso/pocos/s.py"])
}

test "a script that can't be read is named once, and never passes" {
  Fs.write_file("fpso/s.py", clean)
  Fs.write_file("fpso/t.py", "x = (\n")
  file_details.make_symlink("gone.py", "fpso/u.py")
  ran = run("-t units fpso ./fpso a.py b.py a.py")
  expect ran.exit == 2
  expect ran.out == "0 clashes in 1 script\n"
  expect ran.errors == [
    "unitcheck: fpso/t.py:1: '(' was never closed",
    "unitcheck: fpso/u.py: no such file or folder",
    "unitcheck: a.py: no such file or folder",
    "unitcheck: b.py: no such file or folder",
  ]
}

test "a disk that fails at any one call gives an error or the right report" {
  paths = ["fpso/a.py", "fpso/b/c.py"]
  for path in paths { Fs.write_file(path, clashing) }
  passed = each(0..=80)
  Fs.failing_calls = [passed]
  ran = run("-t units fpso ./fpso/a.py")
  expect ran.exit == if ran.errors.is_empty() { 1 } else { 2 }
  if ran.exit == 1 {
    expect ran.out == clashing_report(paths.map(path => path[..]))
  }

  if passed == 80 { expect not Fs.failing_calls.is_empty() }  // No call was left untried.
}

// These sort on both sides of a slash, and have both reasons to be skipped between them.
const folder_names: List<Text> = ["a", "a-b", "a_b", "B", ".a", "a.py.d"]
const file_names: List<Text> = ["a.py", "b.py", "__init__.py", ".a.py", "a.py~", "pyvenv.cfg"]

const import_lines: List<Text> = [
  "from a import top",
  "from b import *",
  "from .b import top",
  "from ..a import top",
  "from a.b import top",
  "from . import top",
]

type Choice = Int where 0 <= it < 6
type DrawnFolder = List<Choice> where it.size <= 2
type DrawnFile { folder: DrawnFolder, name: Choice, import_line: Choice, is_metric: Bool }
type DrawnFiles = List<DrawnFile> where it.size <= 12

fn DrawnFile.names(self) -> List<Text> {
  @folder.map(choice => folder_names[choice]) + [file_names[@name]]
}

// Each script clashes with a `top` in the other unit, if its import leads to one.
fn write_drawn(files: [DrawnFile]) {
  for file in files {
    suffix = if file.is_metric { "bar" } else { "psi" }
    code = "{import_lines[file.import_line]}\nx = top + a_{suffix}\ntop = b_{suffix}\n"
    Fs.write_file("fpso/{file.names().join("/")}", code)
  }
}

// Works out from the drawn files alone which scripts the folder fpso stands for.
fn scripts_of(files: [DrawnFile]) -> List<Text> {
  all = Set.of(files.map(file => file.names()))
  scripts = all.filter(names => {
    is_skipped = any depth in 1..names.size {
      names[depth - 1].starts_with(".") or all.has(names[..depth] + ["pyvenv.cfg"])
    }

    names[names.size - 1].ends_with(".py") and not is_skipped
  })

  scripts.map(names => "fpso/{names.join("/")}").sorted()
}

test "a drawn folder gets the report of its scripts, named one by one" (files: DrawnFiles) {
  write_drawn(files)
  scripts = scripts_of(files)
  ran = run("-t units --units fpso")
  if scripts.is_empty() {
    expect (ran.exit, ran.out) == (2, "0 clashes in 0 scripts\n") and ran.errors.size == 1
    return
  }

  expect ran.errors.all(line => line.contains(".py:1: several scripts fit the import of "))
  expect ran.out.ends_with(" in {scripts.size.with_noun("script", "scripts")}\n")
  expect ran == run("-t units --units {scripts.join(" ")}")
}

const spellings: List<Text> = ["", "./", "/here/", "../here/", "fpso/../", "/here/./"]

test "reaching a drawn script twice changes only how it's shown" (
  files: DrawnFiles,
  position: u8,
  spelling: Choice,
) {
  write_drawn(files)
  scripts = scripts_of(files)
  if scripts.is_empty() { return }
  (script, prefix) = (scripts[Int(position) % scripts.size], spellings[spelling])
  once = run("-t units --units fpso")
  twice = run("-t units --units fpso {prefix}{script} {prefix}fpso")
  expect (once.exit, once.out) == (twice.exit, twice.out)

  others = scripts.filter(other => other != script).join(" ")
  moved = run("-t units --units {script} {others}")
  respelled = run("-t units --units {prefix}{script} fpso")
  expect (moved.exit, moved.out)
    == (respelled.exit, respelled.out.replace("{prefix}{script}", script))
}
