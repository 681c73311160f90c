// Runs the real main, with the real Python, on a fake disk. The tests here are of the command as a
// whole. Each rule's tests are in that rule's file, and use `run` or `run_script` too.
import system { FakeDisk, FakeEnv, FakeLog, FakeStdout }
import ./samples { example_table }

pub data Run { exit: u8, out: Text, errors: List<Text> }

// Runs the program on the disk that its caller provides.
pub fn run(arguments: Str) -> Run {
  with Env = FakeEnv.new(), Log = FakeLog.new(), Stdout, Console = FakeStdout.new() {
    Env.arguments = arguments.words().map(word => "{word}")
    exit = main()
    Run { exit, out: Stdout.out.utf8() else panic("a report is UTF-8"), errors: Log.lines }
  }
}

// Returns a disk that has just this table, in the file `units`.
pub fn disk_with(table_text: Str) -> FakeDisk {
  var disk = FakeDisk.new()
  disk.files["units"] = copy table_text.bytes
  disk
}

// Is `run`, on a disk of its own that has this code in a.py.
pub fn run_script(code: Str, table_text: Str = example_table, options: Str = "") -> Run {
  with Fs, Disk, FileInfo, FileControl = disk_with(table_text) {
    Fs.write_file("a.py", code)
    run("--table units {options} a.py")
  }
}

with Fs, Disk, FileInfo, FileControl = disk_with(example_table)

test "a clash comes with the lines that established both sides" {
  code = """
    inlet = reading_bar
    other = inlet * 2
    limit = 3000
    if limit < alarm_psi:
        print(inlet > limit)
    """
  Fs.write_file("a.py", code)
  Fs.write_file("good.py", "a_m = b_m\n")
  ran = run("--table units a.py good.py")
  expect ran.exit == 1
  expect ran.out == """
    a.py:5: compares psi with bar
        print(inlet > limit)
      `inlet` is bar
        a.py:1: inlet = reading_bar
        a.py:1: reading_bar has the suffix _bar
      `limit` is psi
        a.py:4: if limit < alarm_psi:
        a.py:4: alarm_psi has the suffix _psi
      suggestion: multiply `limit` by 1 / PSI_PER_BAR
        that factor is exactly 8896443230521/129032000000000, or about 0.0689476

    1 clash in 2 scripts

    """
}

test "a clean script exits with 0" {
  Fs.write_file("a.py", "")
  Fs.write_file("good.py", "a_m = b_m\n")
  ran = run("-t units good.py a.py")
  expect ran.exit == 0 and ran.out == "0 clashes in 2 scripts\n"
}

test "a script that can't be read never passes, and the others are still checked" {
  Fs.write_file("old.py", "x = 1\nprint 'old'\n")
  Fs.write_file("a.py", "a_m + b_s")
  ran = run("-t units old.py missing.py a.py")
  expect ran.exit == 2
  expect ran.errors[0].starts_with("unitcheck: old.py:2: Missing parentheses")
  expect ran.errors[1] == "unitcheck: missing.py: no such file or folder"
  expect ran.out.ends_with("1 clash in 1 script\n")
}

test "a script in Python 2 never passes, even if the others are clean" {
  Fs.write_file("velho.py", "x = 1\nprint \"alarme\"\n")
  Fs.write_file("s.py", "x = a_bar + b_bar\n")
  ran = run("--table units velho.py s.py")
  expect ran.exit == 2 and ran.out == "0 clashes in 1 script\n"
  expect ran.errors.size == 1 and ran.errors[0].contains("velho.py:2")
}

test "a bad table stops the check" {
  Fs.write_file("units", "unit m\nunit m")
  Fs.write_file("good.py", "a_m = b_m\n")
  ran = run("-t units good.py")
  expect ran.exit == 2 and ran.out == ""
  expect ran.errors == ["unitcheck: units:2: the unit m is declared twice"]
}

test "a table and a script are both required" {
  Fs.write_file("good.py", "a_m = b_m\n")
  expect run(each("good.py", "-t units")).exit == 2
}

test "a script can't send control characters to the terminal" {
  ran = run_script("a_m + b_s  # \x1b[2J")
  expect ran.exit == 1 and not ran.out.has(0x1b)
}

test "a script whose comment is refused never passes, and the others are still checked" {
  Fs.write_file("a.py", "q = ler()\nmes = q * 31  # unitcheck: 30 = d\n")
  Fs.write_file("good.py", "a_m = b_m\n")
  ran = run("-t units a.py good.py")
  expect ran.exit == 2
  expect ran.out == "0 clashes in 1 script\n"
  expect ran.errors.size == 1 and ran.errors[0].starts_with("unitcheck: a.py:2: 30 isn't a number")
}
