// Runs the real main, with the real Python, on a fake disk. The tests here are of the command as a
// whole. Each rule's tests are in that rule's file, and use `run` or `run_script` too.
import system { FakeDisk, FakeEnv, FakeLog, FakeStdout }
import ./samples { example_table, vessel_table }

pub data Run { exit: u8, out: Text, errors: List<Text> }

// Runs the program on the disk that its caller provides.
pub fn run(arguments: Str) -> Run {
  with Env = FakeEnv.new(), Log = FakeLog.new(), Stdout, Console = FakeStdout.new() {
    Env.arguments = arguments.words().map(word => "{word}")
    exit = main()
    Run { exit, out: Stdout.out.utf8() else panic("a report is UTF-8"), errors: Log.lines }
  }
}

// Returns a disk that has just this table, in the file `units`.
pub fn disk_with(table_text: Str) -> FakeDisk {
  var disk = FakeDisk.new()
  disk.files["units"] = copy table_text.bytes
  disk
}

// Is `run`, on a disk of its own that has this code in a.py.
pub fn run_script(code: Str, table_text: Str = example_table, options: Str = "") -> Run {
  with Fs, Disk, FileInfo, FileControl = disk_with(table_text) {
    Fs.write_file("a.py", code)
    run("--table units {options} a.py")
  }
}

with Fs, Disk, FileInfo, FileControl = disk_with(example_table)

test "a clash comes with the lines that established both sides" {
  code = """
    inlet = reading_bar
    other = inlet * 2
    limit = 3000
    if limit < alarm_psi:
        print(inlet > limit)
    """
  Fs.write_file("a.py", code)
  Fs.write_file("good.py", "a_m = b_m\n")
  ran = run("--table units a.py good.py")
  expect ran.exit == 1
  expect ran.out == """
    a.py:5: compares psi with bar
        print(inlet > limit)
      `inlet` is bar
        a.py:1: inlet = reading_bar
        a.py:1: reading_bar has the suffix _bar
      `limit` is psi
        a.py:4: if limit < alarm_psi:
        a.py:4: alarm_psi has the suffix _psi
      suggestion: multiply `limit` by 1 / PSI_PER_BAR
        that factor is exactly 8896443230521/129032000000000, or about 0.0689476

    1 clash in 2 scripts

    """
}

test "a clean script exits with 0" {
  Fs.write_file("a.py", "")
  Fs.write_file("good.py", "a_m = b_m\n")
  ran = run("-t units good.py a.py")
  expect ran.exit == 0 and ran.out == "0 clashes in 2 scripts\n"
}

test "a script that can't be read never passes, and the others are still checked" {
  Fs.write_file("old.py", "x = 1\nprint 'old'\n")
  Fs.write_file("a.py", "a_m + b_s")
  ran = run("-t units old.py missing.py a.py")
  expect ran.exit == 2
  expect ran.errors[0].starts_with("unitcheck: old.py:2: Missing parentheses")
  expect ran.errors[1] == "unitcheck: missing.py: no such file or folder"
  expect ran.out.ends_with("1 clash in 1 script\n")
}

test "a bad table stops the check" {
  Fs.write_file("units", "unit m\nunit m")
  Fs.write_file("good.py", "a_m = b_m\n")
  ran = run("-t units good.py")
  expect ran.exit == 2 and ran.out == ""
  expect ran.errors == ["unitcheck: units:2: the unit m is declared twice"]
}

test "a table and a script are both required" {
  Fs.write_file("good.py", "a_m = b_m\n")
  expect run(each("good.py", "-t units")).exit == 2
}

test "a script can't send control characters to the terminal" {
  ran = run_script("a_m + b_s  # \x1b[2J")
  expect ran.exit == 1 and not ran.out.has(0x1b)
}

test "with no known conversion, the report says what the table lacks or that there's none" {
  ran = run_script("a_pa + b_kpa\na_m + b_bar\na_bar ** 0.5 + b_pa ** 0.5")
  expect ran.exit == 1
  expect ran.out.contains("add `conversion NAME = Pa/kPa` to the table, and multiply `b_kpa`")
  expect ran.out.contains("that factor is exactly 1000\n")
  expect ran.out.contains("no conversion exists, since these measure different things")
  expect ran.out.contains("multiply `b_pa ** 0.5` by 1 / PA_PER_BAR ** (1 / 2)\n")
}

test "a conversion that's suggested for a root is one that the table takes" {
  ran = run_script("a_pa ** 0.5 + b_kpa ** 0.5\na_pa ** 1.852 + b_kpa ** 1.852")
  expect ran.exit == 1
  advice = "add `conversion NAME = Pa/kPa` to the table, and multiply"
  expect ran.out.contains("{advice} `b_kpa ** 0.5` by NAME ** (1 / 2)\n")
  expect ran.out.contains("{advice} `b_kpa ** 1.852` by NAME ** (463 / 250)\n")
}

test "a conversion isn't suggested for the table if a plain factor would become it" {
  ran = run_script("a_psi + 0.9 * b_kpa * 6.895")
  expect ran.exit == 1
  expect ran.out.contains("  suggestion: multiply `0.9 * b_kpa * 6.895` by 0.145038\n")
}

test "but it is if that number is already read as it, or isn't a factor" {
  ran = run_script("{each("a_kpa = a_bar * 100", "a_bar > 100")}\nb_kpa + b_bar")
  expect ran.exit == 1
  expect ran.out.contains("add `conversion NAME = kPa/bar` to the table")
}

test "evidence is followed through a call" {
  code = "def head(depth):\n  p = depth * rho_kg_m3 * G\n  return p\n\nx = head(a_m)\nx > top_bar"
  ran = run_script(code)
  expect ran.exit == 1
  expect ran.out.lines()[2..10] == [
    "  `x` is Pa",
    "    a.py:2: p = depth * rho_kg_m3 * G",
    "    a.py:2: G is declared on line 56 of the table",
    "    a.py:2: rho_kg_m3 has the suffix _kg_m3",
    "    a.py:3: return p",
    "    a.py:5: x = head(a_m)",
    "    a.py:5: a_m has the suffix _m",
    "  `top_bar` is bar",
  ]
}

test "a wrong conversion is reported with the lines that make it one" {
  ran = run_script("k = 14.7\na_psi = a_bar * k")
  expect ran.exit == 1
  expect ran.out == """
    a.py:1: uses 14.7 as the conversion psi/bar
        k = 14.7
      `k` is psi/bar
        a.py:2: a_psi = a_bar * k
        a.py:2: a_bar has the suffix _bar
        a.py:2: a_psi has the suffix _psi
      that conversion is exactly 129032000000000/8896443230521, or about 14.5038

    1 clash in 1 script

    """
}

test "--units lists what was inferred, and a variable with too little evidence stays unknown" {
  code = """
    import os
    def double(x):
        y = 2 * x
        return y
    limit, name = 200, "P-1"
    a, b = read(), read()
    product = a * b
    product + area_m2 + double(c_m2)
    root = double(limit + top_bar) ** 0.5
    k = 14.5038
    """
  ran = run_script(code, options: "--units")
  expect ran.exit == 0
  expect ran.out == """
    a.py:2: x is set by each call: m^2, bar
    a.py:3: y is set by each call: m^2, bar
    a.py:5: limit is bar
    a.py:6: a is unknown
    a.py:6: b is unknown
    a.py:7: product is m^2
    a.py:9: root is bar^(1/2)
    a.py:10: k is psi/bar

    0 clashes in 1 script

    """
}

test "a cleaned column keeps its unit, and a count doesn't" {
  code = """
    import pandas as pd
    df = pd.read_csv("well.csv")
    whp = df["whp_bar"].dropna().rolling(3).mean()
    alarm = whp.max() > rating_psi
    enough = df["whp_bar"].count() > df["line_psi"].count()
    """
  ran = run_script(code, vessel_table())
  expect ran.exit == 1
  expect ran.out == """
    a.py:4: compares psi with bar
        alarm = whp.max() > rating_psi
      `whp.max()` is bar
        a.py:3: whp = df["whp_bar"].dropna().rolling(3).mean()
        a.py:3: whp_bar has the suffix _bar
      `rating_psi` is psi
        a.py:4: rating_psi has the suffix _psi
      suggestion: multiply `rating_psi` by 1 / PSI_PER_BAR
        that factor is exactly 8896443230521/129032000000000, or about 0.0689476

    1 clash in 1 script

    """
}

test "a column that's filled or selected is checked, by an operator or a method" {
  code = """
    drop = df["whp_bar"].fillna(0).to_numpy() - line_psi
    high = df.loc[ok, "whp_bar"].gt(rating_psi)
    """
  ran = run_script(code, vessel_table())
  expect ran.exit == 1
  expect ran.out == """
    a.py:1: subtracts psi from bar
        drop = df["whp_bar"].fillna(0).to_numpy() - line_psi
      `df["whp_bar"].fillna(0).to_numpy()` is bar
        a.py:1: whp_bar has the suffix _bar
      `line_psi` is psi
        a.py:1: line_psi has the suffix _psi
      suggestion: multiply `line_psi` by 1 / PSI_PER_BAR
        that factor is exactly 8896443230521/129032000000000, or about 0.0689476

    a.py:2: compares psi with bar
        high = df.loc[ok, "whp_bar"].gt(rating_psi)
      `df.loc[ok, "whp_bar"]` is bar
        a.py:2: whp_bar has the suffix _bar
      `rating_psi` is psi
        a.py:2: rating_psi has the suffix _psi
      suggestion: multiply `rating_psi` by 1 / PSI_PER_BAR
        that factor is exactly 8896443230521/129032000000000, or about 0.0689476

    2 clashes in 1 script

    """
}

test "a loop that adds different units names the items, and cites its own line" {
  code = """
    losses = [choke_bar, riser_psi]
    total = 0
    for loss in losses:
        total += loss
    """
  ran = run_script(code, vessel_table())
  expect ran.exit == 1
  expect ran.out == """
    a.py:4: adds psi to bar
        total += loss
      `choke_bar` is bar
        a.py:1: losses = [choke_bar, riser_psi]
        a.py:1: choke_bar has the suffix _bar
        a.py:3: for loss in losses:
      `riser_psi` is psi
        a.py:1: losses = [choke_bar, riser_psi]
        a.py:1: riser_psi has the suffix _psi
        a.py:3: for loss in losses:
      suggestion: multiply `riser_psi` by 1 / PSI_PER_BAR
        that factor is exactly 8896443230521/129032000000000, or about 0.0689476

    1 clash in 1 script

    """
}

test "a loop may print mixed items, compare them with a number or convert each" {
  code = """
    for reading in [choke_bar, riser_psi, depth_m]:
        if reading < 0:
            print("bad sensor", reading)
    total_psi = 0
    for p, factor in [(choke_bar, PSI_PER_BAR), (riser_psi, 1)]:
        total_psi += p * factor
    """
  ran = run_script(code, vessel_table())
  expect ran.exit == 0 and ran.out == "0 clashes in 1 script\n"
}

test "the odd item is the one to convert, on either side and through a power" {
  code = each(
    "for x in losses:\n  x > limit_bar",
    "for x in losses:\n  limit_bar < x",
    "for x in losses:\n  x - limit_bar",
    "for x in losses:\n  force = x * area_m2; total += force",
    "for i in range(len(losses)):\n  total += losses[i]",
    "for x in losses:\n  total_psi += x * PSI_PER_BAR",
    "for y in [2 * x for x in losses]:\n  total += y",
    "pass\nsum(abs(x) for x in losses)",
    "pass\nsum(x ** 2 for x in losses)",
    "pass\nmax(1 / x for x in losses)",
  )

  ran = run_script("losses = [choke_bar, riser_psi]; total = 0\n{code}")
  expect ran.exit == 1
  expect ran.out.starts_with("a.py:3: ") and ran.out.ends_with("\n1 clash in 1 script\n")
  expect ran.out.contains("suggestion: multiply `riser_psi` by 1 / PSI_PER_BAR\n")
  expect ran.out.contains(": {code.lines().first_where(line => line.contains("for")) else ""}\n")
}

test "the odd item is the one to convert, even if a function compares it with another argument" {
  code = "def plus(a, b): return a + b\nfor x in [choke_bar, riser_psi]:\n  plus(x, limit_bar)"
  ran = run_script(code)
  expect ran.exit == 1
  expect ran.out.contains("suggestion: multiply `riser_psi` by 1 / PSI_PER_BAR\n")
}

test "the later item is the odd one, even if the first gave the other argument its unit" {
  code = "def plus(a, b): return a + b\nfor x in [a_bar, k * PSI_PER_BAR]:\n  plus(x, k)"
  ran = run_script(code)
  expect ran.exit == 1
  expect ran.out.contains("suggestion: multiply `k * PSI_PER_BAR` by 1 / PSI_PER_BAR\n")
}

test "after its loop a total is named as itself, and the loop's variable has no one unit" {
  code = "total = 0\nfor x in [a_bar, b_m]:\n  total += x\ntotal + c_psi"
  ran = run_script(code, options: "--units")
  expect ran.exit == 1
  expect ran.out.starts_with("a.py:1: total is bar\na.py:2: x is unknown\n")
  expect ran.out.contains("  `total` is bar\n")
}

test "a number that's just the ratio needed is the conversion" {
  code = """
    p_kpa = p_bar * 100
    back_bar = p_kpa / 100
    q_bpd = q_m3h * 150.96
    rate = test_m3h * 150.96
    total_bpd = rate + export_bpd
    """
  ran = run_script(code, vessel_table())
  expect ran.exit == 0 and ran.out == "0 clashes in 1 script\n"
}

test "a later clash cites the line that made a number a conversion" {
  ran = run_script("x = p_bar * 100\nx + a_kpa\nx + b_bar")
  expect ran.exit == 1
  expect ran.out.lines()[2..8] == [
    "  `x` is kPa",
    "    a.py:1: x = p_bar * 100",
    "    a.py:1: 100 is read as the conversion kPa/bar",
    "    a.py:1: p_bar has the suffix _bar",
    "    a.py:2: x + a_kpa",
    "    a.py:2: a_kpa has the suffix _kpa",
  ]
}

test "a clash cites the line that kept a number from being the conversion, if it could have been" {
  (number, is_cited) = each(("100", true), ("50 * 2", true), ("0.9", false), ("3", false))
  ran = run_script("x = p_bar * {number}\nx + a_bar\nx + b_kpa")
  expect ran.exit == 1
  expect ran.out.contains("    a.py:2: x + a_bar\n") == is_cited
}

test "so does a later clash of a sum that had that one" {
  ran = run_script("x = p_bar * 100\nx + a_bar\ny = x + b_kpa\ny + a_m")
  expect ran.exit == 1
  expect ran.out.lines().count(line => line == "    a.py:2: x + a_bar") == 2
}

test "a clash cites the line that tied one number to another's conversion" {
  code = "x = a_bar * 100\ny = b_bar * 100\nx + y\nx + a_kpa\ny + a_m"
  ran = run_script(code)
  expect ran.exit == 1
  expect ran.out.contains("  `y` is kPa\n") and ran.out.contains("    a.py:3: x + y\n")
}

test "a count cites the line of a conversion that was read along with it" {
  code = "x = a_psi\nx *= 6.895\ny = a_kpa * 24\nx + y\ny + a_m"
  ran = run_script(code)
  expect ran.exit == 1 and ran.out.contains("    a.py:2: x *= 6.895\n")
}

test "a whole number may be a count" {
  code = """
    string_m = 60 * joint_m
    pump_bar = 24 * stage_bar
    q_m3d = q_m3h * 24
    """
  ran = run_script(code, vessel_table())
  expect ran.exit == 0 and ran.out == "0 clashes in 1 script\n"
}

test "a margin stays in the suggestion, and a rate per day isn't converted again" {
  code = """
    limit_psi = 0.9 * rating_bar
    daily_m3d = 24 * q_m3d
    """
  ran = run_script(code, vessel_table())
  expect ran.exit == 1
  expect ran.out == """
    a.py:1: assigns bar to psi
        limit_psi = 0.9 * rating_bar
      `limit_psi` is psi
        a.py:1: limit_psi has the suffix _psi
      `0.9 * rating_bar` is bar
        a.py:1: rating_bar has the suffix _bar
      suggestion: multiply `0.9 * rating_bar` by PSI_PER_BAR
        that factor is exactly 129032000000000/8896443230521, or about 14.5038

    a.py:2: assigns m^3*h/d^2 to m^3/d
        daily_m3d = 24 * q_m3d
      `daily_m3d` is m^3/d
        a.py:2: daily_m3d has the suffix _m3d
      `24 * q_m3d` is m^3*h/d^2
        a.py:2: 24 is read as HOURS_PER_DAY
        a.py:2: q_m3d has the suffix _m3d
      suggestion: multiply `24 * q_m3d` by 1 / HOURS_PER_DAY
        that factor is exactly 1/24, or about 0.0416667

    2 clashes in 1 script

    """
}

test "a number that's found to be a count is no longer cited as a conversion" {
  ran = run_script("x = 60 * joint_m\nx + a_m\nx + b_ft", options: "--units")
  expect ran.exit == 1
  expect ran.out.starts_with("a.py:1: x is m\n")
  expect ran.out.contains("a.py:1: 60 is read as a count\n")
  expect not ran.out.contains("SECONDS_PER_MINUTE")
}

test "scaling a variable isn't evidence for its unit, though the number may convert it" {
  ran = run_script("p = a_bar\np *= 2\np + b_psi\np *= 100\np + c_kpa", options: "--units")
  expect ran.exit == 1
  expect not ran.out.contains("a.py:2") and ran.out.ends_with("\n1 clash in 1 script\n")
}

test "a bare number that goes the wrong way is named, with its own line" {
  code = """
    p_kpa = p_bar / 100
    p = line_bar / 100
    total = riser_kpa + p
    """
  ran = run_script(code, vessel_table())
  expect ran.exit == 1
  expect ran.out == """
    a.py:1: assigns bar to kPa
        p_kpa = p_bar / 100
      `p_kpa` is kPa
        a.py:1: p_kpa has the suffix _kpa
      `p_bar / 100` is bar
        a.py:1: p_bar has the suffix _bar
      suggestion: `100` on a.py:1 goes the wrong way: multiply by it instead of dividing

    a.py:3: adds bar to kPa
        total = riser_kpa + p
      `riser_kpa` is kPa
        a.py:3: riser_kpa has the suffix _kpa
      `p` is bar
        a.py:2: p = line_bar / 100
        a.py:2: line_bar has the suffix _bar
      suggestion: `100` on a.py:2 goes the wrong way: multiply by it instead of dividing

    2 clashes in 1 script

    """
}

test "so is one of the table's conversions, but not one bare number of several" {
  code = """
    p_psi = p_bar / 14.5038
    q_m3d = 0.9 * q_bpd * BBL_PER_M3
    limit_kpa = rating_bar * 90 / 100
    """
  ran = run_script(code, vessel_table())
  expect ran.exit == 1
  expect ran.out == """
    a.py:1: assigns bar^2/psi to psi
        p_psi = p_bar / 14.5038
      `p_psi` is psi
        a.py:1: p_psi has the suffix _psi
      `p_bar / 14.5038` is bar^2/psi
        a.py:1: 14.5038 is read as PSI_PER_BAR
        a.py:1: p_bar has the suffix _bar
      suggestion: `14.5038` on a.py:1 goes the wrong way: multiply by it instead of dividing

    a.py:2: assigns bbl^2/(m^3*d) to m^3/d
        q_m3d = 0.9 * q_bpd * BBL_PER_M3
      `q_m3d` is m^3/d
        a.py:2: q_m3d has the suffix _m3d
      `0.9 * q_bpd * BBL_PER_M3` is bbl^2/(m^3*d)
        a.py:2: BBL_PER_M3 is declared on line 21 of the table
        a.py:2: q_bpd has the suffix _bpd
      suggestion: `BBL_PER_M3` on a.py:2 goes the wrong way: divide by it instead of multiplying

    a.py:3: assigns bar to kPa
        limit_kpa = rating_bar * 90 / 100
      `limit_kpa` is kPa
        a.py:3: limit_kpa has the suffix _kpa
      `rating_bar * 90 / 100` is bar
        a.py:3: rating_bar has the suffix _bar
      suggestion: multiply `rating_bar * 90 / 100` by 100
        that factor is exactly 100

    3 clashes in 1 script

    """
}

test "a whole number is a count even where the sides still clash" {
  code = """
    pump_psi = 24 * stage_bar
    head = 24 * stage_bar
    q_bpd = 24 * q_m3h
    """
  ran = run_script(code, vessel_table(), "--units")
  expect ran.exit == 1
  expect ran.out == """
    a.py:1: pump_psi is psi
    a.py:2: head is bar
    a.py:3: q_bpd is bbl/d

    a.py:1: assigns bar to psi
        pump_psi = 24 * stage_bar
      `pump_psi` is psi
        a.py:1: pump_psi has the suffix _psi
      `24 * stage_bar` is bar
        a.py:1: stage_bar has the suffix _bar
      suggestion: multiply `24 * stage_bar` by PSI_PER_BAR
        that factor is exactly 129032000000000/8896443230521, or about 14.5038

    a.py:3: assigns m^3/d to bbl/d
        q_bpd = 24 * q_m3h
      `q_bpd` is bbl/d
        a.py:3: q_bpd has the suffix _bpd
      `24 * q_m3h` is m^3/d
        a.py:3: 24 is read as HOURS_PER_DAY
        a.py:3: q_m3h has the suffix _m3h
      suggestion: multiply `24 * q_m3h` by BBL_PER_M3
        that factor is exactly 62500000000/9936705933, or about 6.28981

    2 clashes in 1 script

    """
}

test "a ratio of two units of one kind clashes with a bare number" {
  code = """
    high = whp_bar / rating_psi > 0.9
    margin = 1 - whp_bar / rating_psi
    """
  ran = run_script(code, vessel_table())
  expect ran.exit == 1
  expect ran.out == """
    a.py:1: compares a pure number with bar/psi
        high = whp_bar / rating_psi > 0.9
      `whp_bar / rating_psi` is bar/psi
        a.py:1: rating_psi has the suffix _psi
        a.py:1: whp_bar has the suffix _bar
      `0.9` is a pure number
        a.py:1: 0.9 is a bare number
      suggestion: multiply `whp_bar / rating_psi` by PSI_PER_BAR
        that factor is exactly 129032000000000/8896443230521, or about 14.5038

    a.py:2: subtracts bar/psi from a pure number
        margin = 1 - whp_bar / rating_psi
      `1` is a pure number
        a.py:2: 1 is a bare number
      `whp_bar / rating_psi` is bar/psi
        a.py:2: rating_psi has the suffix _psi
        a.py:2: whp_bar has the suffix _bar
      suggestion: multiply `whp_bar / rating_psi` by PSI_PER_BAR
        that factor is exactly 129032000000000/8896443230521, or about 14.5038

    2 clashes in 1 script

    """
}

test "a ratio passes if it's converted or real, or meets zero or its own conversion" {
  code = """
    high = whp_bar * PSI_PER_BAR / rating_psi > 0.9
    low = line_kpa / rating_bar / 100 < 0.2
    flowing = whp_bar / rating_psi > 0
    gassy = gas_scf / oil_bbl > 500
    GOR = 600
    lift_scf = oil_bbl * GOR
    dry = cgr_m3_per_scf < 0.001
    k = 100
    p_kpa = p_bar * k
    sane = gauge_psi / gauge_bar > 14.5038
    enough = 24 * stage_bar / target_bar > 1
    """
  gas = """
    unit scf = 1728 in^3
    suffix _scf = scf
    suffix _bbl = bbl
    suffix _m3 = m^3
    suffix _scf_bbl = scf/bbl
    """
  ran = run_script(code, vessel_table(gas))
  expect ran.exit == 0
  expect ran.out == "0 clashes in 1 script\n"
}

test "a named number has to be right even if the table lacks its conversion" {
  code = """
    k = 1.1
    p_kpa = p_bar * k
    KPA_PER_BAR = 1000
    """
  ran = run_script(code, vessel_table())
  expect ran.exit == 1
  expect ran.out == """
    a.py:1: uses 1.1 as the conversion kPa/bar
        k = 1.1
      `k` is kPa/bar
        a.py:2: p_kpa = p_bar * k
        a.py:2: p_bar has the suffix _bar
        a.py:2: p_kpa has the suffix _kpa
      that conversion is exactly 100

    a.py:3: uses 1000 as the conversion kPa/bar
        KPA_PER_BAR = 1000
      `KPA_PER_BAR` is kPa/bar
        a.py:3: KPA_PER_BAR has the suffix _kpa per _bar
      that conversion is exactly 100

    2 clashes in 1 script

    """
}

test "printing isn't reported, and what's appended is" {
  code = """
    import numpy as np
    from config import FMT
    print(FMT % p_bar)
    print(FMT % q_m3d)
    top = np.append(a_bar, b_psi).max()
    """
  ran = run_script(code, vessel_table())
  expect ran.exit == 1
  expect ran.out == """
    a.py:5: compares psi with bar
        top = np.append(a_bar, b_psi).max()
      `a_bar` is bar
        a.py:5: a_bar has the suffix _bar
      `b_psi` is psi
        a.py:5: b_psi has the suffix _psi
      suggestion: multiply `b_psi` by 1 / PSI_PER_BAR
        that factor is exactly 8896443230521/129032000000000, or about 0.0689476

    1 clash in 1 script

    """
}

test "a conversion that's written as 1 is refused" {
  ran = run_script(
    "p_psi = p_bar * PSI_PER_BAR",
    vessel_table().replace("= psi/bar", "= 1 psi/bar"),
  )
  expect ran.exit == 2 and ran.out == ""
  expect ran.errors
    == ["unitcheck: units:20: the units make this 129032000000000/8896443230521 psi/bar"]
}

test "a water cut isn't blamed for a missing conversion, and a right line isn't reported" {
  code = """
    oleo_m3d = liq_bpd * (1 - bsw)
    saida_m3d = entrada_m3d * (1 - bsw)
    """
  ran = run_script(code, vessel_table())
  expect ran.exit == 1
  expect ran.out == """
    a.py:1: assigns bbl/d to m^3/d
        oleo_m3d = liq_bpd * (1 - bsw)
      `oleo_m3d` is m^3/d
        a.py:1: oleo_m3d has the suffix _m3d
      `liq_bpd * (1 - bsw)` is bbl/d
        a.py:1: 1 is a bare number
        a.py:1: liq_bpd has the suffix _bpd
      suggestion: multiply `liq_bpd * (1 - bsw)` by 1 / BBL_PER_M3
        that factor is exactly 9936705933/62500000000, or about 0.158987

    1 clash in 1 script

    """
}

test "a water cut is a pure number on the lines before its bare number too" {
  code = """
    agua_m3d = liq_bpd * bsw / 100
    oleo_m3d = liq_bpd * (1 - bsw / 100)
    """
  ran = run_script(code, vessel_table())
  expect ran.exit == 1
  expect ran.out == """
    a.py:1: assigns bbl/d to m^3/d
        agua_m3d = liq_bpd * bsw / 100
      `agua_m3d` is m^3/d
        a.py:1: agua_m3d has the suffix _m3d
      `liq_bpd * bsw / 100` is bbl/d
        a.py:1: liq_bpd has the suffix _bpd
        a.py:2: 1 is a bare number
      suggestion: multiply `liq_bpd * bsw / 100` by 1 / BBL_PER_M3
        that factor is exactly 9936705933/62500000000, or about 0.158987

    a.py:2: assigns bbl/d to m^3/d
        oleo_m3d = liq_bpd * (1 - bsw / 100)
      `oleo_m3d` is m^3/d
        a.py:2: oleo_m3d has the suffix _m3d
      `liq_bpd * (1 - bsw / 100)` is bbl/d
        a.py:2: 1 is a bare number
        a.py:2: liq_bpd has the suffix _bpd
      suggestion: multiply `liq_bpd * (1 - bsw / 100)` by 1 / BBL_PER_M3
        that factor is exactly 9936705933/62500000000, or about 0.158987

    2 clashes in 1 script

    """
}

test "a margin isn't blamed for a missing conversion" {
  code = """
    alto = p_bar > limite_psi * (1 + tol)
    """
  ran = run_script(code, vessel_table())
  expect ran.exit == 1
  expect ran.out == """
    a.py:1: compares psi with bar
        alto = p_bar > limite_psi * (1 + tol)
      `p_bar` is bar
        a.py:1: p_bar has the suffix _bar
      `limite_psi * (1 + tol)` is psi
        a.py:1: 1 is a bare number
        a.py:1: limite_psi has the suffix _psi
      suggestion: multiply `limite_psi * (1 + tol)` by 1 / PSI_PER_BAR
        that factor is exactly 8896443230521/129032000000000, or about 0.0689476

    1 clash in 1 script

    """
}

test "a water cut that's only compared with a number is a pure number too" {
  code = """
    if bsw > 0.5:
        agua_m3d = liq_bpd * bsw
    """
  ran = run_script(code, vessel_table())
  expect ran.exit == 1
  expect ran.out == """
    a.py:2: assigns bbl/d to m^3/d
        agua_m3d = liq_bpd * bsw
      `agua_m3d` is m^3/d
        a.py:2: agua_m3d has the suffix _m3d
      `liq_bpd * bsw` is bbl/d
        a.py:1: 0.5 is a bare number
        a.py:2: liq_bpd has the suffix _bpd
      suggestion: multiply `liq_bpd * bsw` by 1 / BBL_PER_M3
        that factor is exactly 9936705933/62500000000, or about 0.158987

    1 clash in 1 script

    """
}

test "meeting a bare number doesn't make a value a pure number by itself" {
  code = """
    oleo_m3d = liq_bpd * (1 - bsw) * (1 / BBL_PER_M3)
    p = lida + 1
    topo_bar = 2 * p
    liquido = liq_bpd * (1 - perda)
    x_psi = p_bar * fator
    """
  ran = run_script(code, vessel_table(), "--units")
  expect ran.exit == 0
  expect ran.out == """
    a.py:1: oleo_m3d is m^3/d
    a.py:2: p is bar
    a.py:3: topo_bar is bar
    a.py:4: liquido is unknown
    a.py:5: x_psi is psi

    0 clashes in 1 script

    """
}

test "a ratio of labeled values is converted itself, and a named number is a wrong conversion" {
  code = """
    bsw = agua_m3d / liq_bpd
    seco = 1 - bsw
    margem = 0.1
    teste_psi = p_bar * (1 + margem)
    """
  ran = run_script(code, vessel_table())
  expect ran.exit == 1
  expect ran.out == """
    a.py:2: subtracts m^3/bbl from a pure number
        seco = 1 - bsw
      `1` is a pure number
        a.py:2: 1 is a bare number
      `bsw` is m^3/bbl
        a.py:1: bsw = agua_m3d / liq_bpd
        a.py:1: agua_m3d has the suffix _m3d
        a.py:1: liq_bpd has the suffix _bpd
      suggestion: multiply `bsw` by BBL_PER_M3
        that factor is exactly 62500000000/9936705933, or about 6.28981

    a.py:3: uses 0.1 as the conversion psi/bar
        margem = 0.1
      `margem` is psi/bar
        a.py:4: teste_psi = p_bar * (1 + margem)
        a.py:4: p_bar has the suffix _bar
        a.py:4: teste_psi has the suffix _psi
      that conversion is exactly 129032000000000/8896443230521, or about 14.5038

    2 clashes in 1 script

    """
}

test "a function's water cut is reported on the calling line" {
  code = """
    def oleo(liq, bsw):
        return liq * (1 - bsw)
    a_m3d = oleo(liq_bpd, corte)
    b_m3d = oleo(liq_m3d, corte)
    """
  ran = run_script(code, vessel_table())
  expect ran.exit == 1
  expect ran.out == """
    a.py:3: assigns bbl/d to m^3/d
        a_m3d = oleo(liq_bpd, corte)
      `a_m3d` is m^3/d
        a.py:3: a_m3d has the suffix _m3d
      `oleo(liq_bpd, corte)` is bbl/d
        a.py:2: return liq * (1 - bsw)
        a.py:2: 1 is a bare number
        a.py:3: a_m3d = oleo(liq_bpd, corte)
        a.py:3: liq_bpd has the suffix _bpd
      suggestion: multiply `oleo(liq_bpd, corte)` by 1 / BBL_PER_M3
        that factor is exactly 9936705933/62500000000, or about 0.158987

    1 clash in 1 script

    """
}

test "a function that compares with a margin is reported on the calling line" {
  code = """
    def alto(p, limite, tol):
        return p > limite * (1 + tol)
    alto(p_bar, limite_psi, folga)
    alto(p_bar, limite_bar, folga)
    """
  ran = run_script(code, vessel_table())
  expect ran.exit == 1
  expect ran.out == """
    a.py:3: passes psi for bar
        alto(p_bar, limite_psi, folga)
      `limite` is bar
        a.py:2: return p > limite * (1 + tol)
        a.py:2: 1 is a bare number
        a.py:3: alto(p_bar, limite_psi, folga)
        a.py:3: p_bar has the suffix _bar
      `limite_psi` is psi
        a.py:3: limite_psi has the suffix _psi
      suggestion: multiply `limite_psi` by 1 / PSI_PER_BAR
        that factor is exactly 8896443230521/129032000000000, or about 0.0689476

    1 clash in 1 script

    """
}

test "a water cut in a column doesn't hide a missing conversion" {
  code = """
    df["oleo_m3d"] = df["liq_bpd"] * (1 - df["bsw"])
    """
  ran = run_script(code, vessel_table())
  expect ran.exit == 1
  expect ran.out == """
    a.py:1: assigns bbl/d to m^3/d
        df["oleo_m3d"] = df["liq_bpd"] * (1 - df["bsw"])
      `df["oleo_m3d"]` is m^3/d
        a.py:1: oleo_m3d has the suffix _m3d
      `df["liq_bpd"] * (1 - df["bsw"])` is bbl/d
        a.py:1: 1 is a bare number
        a.py:1: liq_bpd has the suffix _bpd
      suggestion: multiply `df["liq_bpd"] * (1 - df["bsw"])` by 1 / BBL_PER_M3
        that factor is exactly 9936705933/62500000000, or about 0.158987

    1 clash in 1 script

    """
}

test "the table declares a column and an attribute" {
  names = """
    name "PT-1201 #2" = bar  # the wellhead
    name pmta = psi
    """
  code = """
    pico = df["PT-1201 #2"].dropna().max()
    if pico > poco.pmta:
        print("alarme")
    """
  ran = run_script(code, vessel_table(names))
  expect ran.exit == 1
  expect ran.out == """
    a.py:2: compares psi with bar
        if pico > poco.pmta:
      `pico` is bar
        a.py:1: pico = df["PT-1201 #2"].dropna().max()
        a.py:1: PT-1201 #2 is declared on line 24 of the table
      `poco.pmta` is psi
        a.py:2: pmta is declared on line 25 of the table
      suggestion: multiply `poco.pmta` by 1 / PSI_PER_BAR
        that factor is exactly 8896443230521/129032000000000, or about 0.0689476

    1 clash in 1 script

    """
}

test "the table declares a pure number" {
  names = """
    name bsw = 1
    name fe = 1
    """
  code = """
    fe = 0.87
    oleo_m3d = liq_bpd * (1 - bsw) * fe
    """
  ran = run_script(code, vessel_table(names), "--units")
  expect ran.exit == 1
  expect ran.out == """
    a.py:1: fe is a pure number
    a.py:2: oleo_m3d is m^3/d

    a.py:2: assigns bbl/d to m^3/d
        oleo_m3d = liq_bpd * (1 - bsw) * fe
      `oleo_m3d` is m^3/d
        a.py:2: oleo_m3d has the suffix _m3d
      `liq_bpd * (1 - bsw) * fe` is bbl/d
        a.py:2: bsw is declared on line 24 of the table
        a.py:2: fe is declared on line 25 of the table
        a.py:2: liq_bpd has the suffix _bpd
      suggestion: multiply `liq_bpd * (1 - bsw) * fe` by 1 / BBL_PER_M3
        that factor is exactly 9936705933/62500000000, or about 0.158987

    1 clash in 1 script

    """
}

test "a name that the table declares twice stops the check" {
  ran = run_script("x = whp", vessel_table("name whp = bar\nname \"whp\" = psi"))
  expect ran.exit == 2
  expect ran.out == "" and ran.errors == ["unitcheck: units:25: the name whp is declared twice"]
}

test "a script whose comment is refused never passes, and the others are still checked" {
  Fs.write_file("a.py", "q = ler()\nmes = q * 31  # unitcheck: 30 = d\n")
  Fs.write_file("good.py", "a_m = b_m\n")
  ran = run("-t units a.py good.py")
  expect ran.exit == 2
  expect ran.out == "0 clashes in 1 script\n"
  expect ran.errors.size == 1 and ran.errors[0].starts_with("unitcheck: a.py:2: 30 isn't a number")
}

test "a declared number has its unit on its own line, and on no other" {
  code = """
    alta = p_bar > 5000  # unitcheck: 5000 = psi
    outra = p_bar > 5000
    """
  ran = run_script(code, vessel_table())
  expect ran.exit == 1
  expect ran.out == """
    a.py:1: compares psi with bar
        alta = p_bar > 5000  # unitcheck: 5000 = psi
      `p_bar` is bar
        a.py:1: p_bar has the suffix _bar
      `5000` is psi
        a.py:1: 5000 is declared in the comment
      suggestion: multiply `5000` by 1 / PSI_PER_BAR
        that factor is exactly 8896443230521/129032000000000, or about 0.0689476

    1 clash in 1 script

    """
}

test "a number that's declared as a conversion has to be that conversion" {
  code = """
    a_psi = a_bar * 14.5038  # unitcheck: 14.5038 = psi/bar
    b_psi = b_bar * 14.7  # unitcheck: 14.7 = psi/bar
    """
  ran = run_script(code, vessel_table())
  expect ran.exit == 1
  expect ran.out == """
    a.py:2: uses 14.7 as the conversion psi/bar
        b_psi = b_bar * 14.7  # unitcheck: 14.7 = psi/bar
      `14.7` is psi/bar
        a.py:2: 14.7 is declared in the comment
      that conversion is exactly 129032000000000/8896443230521, or about 14.5038

    1 clash in 1 script

    """
}

test "a comment outranks the table's name, which outranks a suffix" {
  names = """
    suffix _m3 = m^3
    name p = bar
    name fator_m = 1
    name unused = psi
    """
  code = """
    mes_m3 = q_m3d * 30  # unitcheck: 30 = d
    dia = q_m3h * 24  # um dia  # unitcheck: 24 = h
    fundo_bar = 0.0981 * prof_m  # unitcheck: 0.0981 = bar/m  # agua doce
    # velho = q_m3d * 31  # unitcheck: 31 = d
    nota = "# unitcheck: nada"
    p = ler()  # unitcheck: p = psi
    fator_m = ler()
    def f():
        p = ler()
        P = ler()
    """
  ran = run_script(code, vessel_table(names), "--units")
  expect ran.exit == 0
  expect ran.out == """
    a.py:1: mes_m3 is m^3
    a.py:2: dia is m^3
    a.py:3: fundo_bar is bar
    a.py:6: p is psi
    a.py:7: fator_m is a pure number
    a.py:9: p is bar
    a.py:10: P is unknown

    0 clashes in 1 script

    """
}

test "a declared parameter is checked in each call of just its function" {
  code = """
    def oleo(liq, fe):  # unitcheck: liq = m^3/d, fe = 1
        return liq * fe

    def dobro(liq):
        return 2 * liq

    a_m3d = oleo(teste_bpd, 0.87)
    b_bpd = dobro(teste_bpd)
    """
  ran = run_script(code, vessel_table())
  expect ran.exit == 1
  expect ran.out == """
    a.py:7: passes bbl/d for m^3/d
        a_m3d = oleo(teste_bpd, 0.87)
      `liq` is m^3/d
        a.py:1: liq is declared in the comment
      `teste_bpd` is bbl/d
        a.py:7: teste_bpd has the suffix _bpd
      suggestion: multiply `teste_bpd` by 1 / BBL_PER_M3
        that factor is exactly 9936705933/62500000000, or about 0.158987

    1 clash in 1 script

    """
}

const vessel_constants = """
  conversion PA_PER_BAR = Pa/bar
  constant G = 9.80665 m/s^2
  constant MAWP = 5000 psi
  constant RHO = 1025 kg/m^3
  constant LDA = 1500 m
  """

test "a constant that's scaled by a number clashes with another unit of its kind" {
  code = """
    alto = whp_bar > 0.9 * MAWP
    lim_bar = MAWP / 2
    p_psi = RHO * G * LDA / 1e5
    """
  ran = run_script(code, vessel_table(vessel_constants))
  expect ran.exit == 1
  expect ran.out == """
    a.py:1: compares psi with bar
        alto = whp_bar > 0.9 * MAWP
      `whp_bar` is bar
        a.py:1: whp_bar has the suffix _bar
      `0.9 * MAWP` is psi
        a.py:1: MAWP is declared on line 26 of the table
      suggestion: multiply `0.9 * MAWP` by 1 / PSI_PER_BAR
        that factor is exactly 8896443230521/129032000000000, or about 0.0689476

    a.py:2: assigns psi to bar
        lim_bar = MAWP / 2
      `lim_bar` is bar
        a.py:2: lim_bar has the suffix _bar
      `MAWP / 2` is psi
        a.py:2: MAWP is declared on line 26 of the table
      suggestion: multiply `MAWP / 2` by 1 / PSI_PER_BAR
        that factor is exactly 8896443230521/129032000000000, or about 0.0689476

    a.py:3: assigns bar to psi
        p_psi = RHO * G * LDA / 1e5
      `p_psi` is psi
        a.py:3: p_psi has the suffix _psi
      `RHO * G * LDA / 1e5` is bar
        a.py:3: 1e5 is read as PA_PER_BAR
        a.py:3: G is declared on line 25 of the table
        a.py:3: LDA is declared on line 28 of the table
        a.py:3: RHO is declared on line 27 of the table
      suggestion: multiply `RHO * G * LDA / 1e5` by PSI_PER_BAR
        that factor is exactly 129032000000000/8896443230521, or about 14.5038

    3 clashes in 1 script

    """
}

test "it passes in its own unit, and numbers may supply what another kind needs" {
  code = """
    GRAD = 1025 * G / 1e5
    p_bar = GRAD * h_m
    a = whp_psi > 0.9 * MAWP
    b = whp_bar > 0.9 * MAWP / PSI_PER_BAR
    c = whp_bar > 0.9 * MAWP / 14.5038
    fundo_bar = RHO * G * LDA / 1e5
    """
  ran = run_script(code, vessel_table(vessel_constants))
  expect ran.exit == 0
  expect ran.out == "0 clashes in 1 script\n"
}

test "a scaled constant is cited through a variable, and is unknown until it meets its kind" {
  code = "lim = 0.9 * MAWP\nok = whp_psi < lim\nalto = whp_bar > lim\ngrad = 1030 * G / 1e5"
  ran = run_script(code, vessel_table(vessel_constants), "--units")
  expect ran.exit == 1
  expect ran.out.contains("a.py:1: lim is psi\n")
  expect ran.out.contains("a.py:4: grad is unknown\n")
  expect ran.out.contains("""
      `lim` is psi
        a.py:1: lim = 0.9 * MAWP
        a.py:1: MAWP is declared on line 26 of the table
      suggestion: multiply `lim` by 1 / PSI_PER_BAR
    """)
}

test "what's read or stored by key has the dictionary's unit, unless the key has a label" {
  code = """
    limites_psi = \{"P-1": 5000}
    a = whp_bar > limites_psi["P-1"]
    b = whp_bar > limites_psi.get(poco)
    limites_psi["P-1"] = a_bar
    c = whp_psi > limites_psi["P-1"]
    d = whp_bar > limites_psi["topo_bar"]
    """
  ran = run_script(code, vessel_table())
  expect ran.exit == 1
  expect ran.out == """
    a.py:2: compares psi with bar
        a = whp_bar > limites_psi["P-1"]
      `whp_bar` is bar
        a.py:2: whp_bar has the suffix _bar
      `limites_psi["P-1"]` is psi
        a.py:2: limites_psi has the suffix _psi
      suggestion: multiply `limites_psi["P-1"]` by 1 / PSI_PER_BAR
        that factor is exactly 8896443230521/129032000000000, or about 0.0689476

    a.py:3: compares psi with bar
        b = whp_bar > limites_psi.get(poco)
      `whp_bar` is bar
        a.py:3: whp_bar has the suffix _bar
      `limites_psi.get(poco)` is psi
        a.py:3: limites_psi has the suffix _psi
      suggestion: multiply `limites_psi.get(poco)` by 1 / PSI_PER_BAR
        that factor is exactly 8896443230521/129032000000000, or about 0.0689476

    a.py:4: assigns bar to psi
        limites_psi["P-1"] = a_bar
      `limites_psi["P-1"]` is psi
        a.py:4: limites_psi has the suffix _psi
      `a_bar` is bar
        a.py:4: a_bar has the suffix _bar
      suggestion: multiply `a_bar` by PSI_PER_BAR
        that factor is exactly 129032000000000/8896443230521, or about 14.5038

    3 clashes in 1 script

    """
}

test "stripping a text or replacing its decimal comma keeps the unit, and other changes don't" {
  code = """
    a = float(row["p_bar"].strip().replace(",", ".")) > top_psi
    b = df["p_bar"].str.replace(",", ".").astype(float) > top_psi
    c = float(row["p_psi"].replace(".", "").replace(",", ".")) > top_psi
    coluna_psi = coluna_bar.replace("bar", "psi")
    """
  ran = run_script(code, vessel_table())
  expect ran.exit == 1
  expect ran.out == """
    a.py:1: compares psi with bar
        a = float(row["p_bar"].strip().replace(",", ".")) > top_psi
      `float(row["p_bar"].strip().replace(",", "."))` is bar
        a.py:1: p_bar has the suffix _bar
      `top_psi` is psi
        a.py:1: top_psi has the suffix _psi
      suggestion: multiply `top_psi` by 1 / PSI_PER_BAR
        that factor is exactly 8896443230521/129032000000000, or about 0.0689476

    a.py:2: compares psi with bar
        b = df["p_bar"].str.replace(",", ".").astype(float) > top_psi
      `df["p_bar"].str.replace(",", ".").astype(float)` is bar
        a.py:2: p_bar has the suffix _bar
      `top_psi` is psi
        a.py:2: top_psi has the suffix _psi
      suggestion: multiply `top_psi` by 1 / PSI_PER_BAR
        that factor is exactly 8896443230521/129032000000000, or about 0.0689476

    2 clashes in 1 script

    """
}

test "a relative tolerance or a step of 1e-5 isn't a conversion" {
  code = """
    a = abs(a_m - b_m) < 1e-5 * b_m
    TOL = 1e-5
    b = abs(a_psi - b_psi) < TOL * b_psi
    def derivada(f, x):
        h = 1e-5 * x
        return (f(x + h) - f(x)) / h
    c = abs(a_bar - b_bar) < 1e-5 * b_bar  # unitcheck: 1e-5 = 1
    """
  ran = run_script(code, vessel_table("conversion PA_PER_BAR = Pa/bar"))
  expect ran.exit == 0
  expect ran.out == "0 clashes in 1 script\n"
}

test "but 1e-5 still converts pascals, and hides no other clash" {
  code = """
    p_bar = 1e-5 * p_pa
    p_psi = 1e-5 * p_pa
    perto = a_m3d < 1e-5 * b_bpd
    """
  ran = run_script(code, vessel_table("conversion PA_PER_BAR = Pa/bar\nsuffix _pa = Pa"))
  expect ran.exit == 1
  expect ran.out == """
    a.py:2: assigns bar to psi
        p_psi = 1e-5 * p_pa
      `p_psi` is psi
        a.py:2: p_psi has the suffix _psi
      `1e-5 * p_pa` is bar
        a.py:2: 1e-5 is read as 1 / PA_PER_BAR
        a.py:2: p_pa has the suffix _pa
      suggestion: multiply `1e-5 * p_pa` by PSI_PER_BAR
        that factor is exactly 129032000000000/8896443230521, or about 14.5038

    a.py:3: compares bbl/d with m^3/d
        perto = a_m3d < 1e-5 * b_bpd
      `a_m3d` is m^3/d
        a.py:3: a_m3d has the suffix _m3d
      `1e-5 * b_bpd` is bbl/d
        a.py:3: b_bpd has the suffix _bpd
      suggestion: multiply `1e-5 * b_bpd` by 1 / BBL_PER_M3
        that factor is exactly 9936705933/62500000000, or about 0.158987

    2 clashes in 1 script

    """
}
