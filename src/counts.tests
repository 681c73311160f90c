// Whole conversions that are only counts, as the 24 in `24 * stage_bar` is.
import ./main { run_script }
import ./samples { clashes, vessel_table }

test "a whole conversion is a count of anything that isn't written with its units" {
  (number, above, below) = each(
    ("24", "h", "d"),
    ("60", "s", "min"),
    ("3600", "s", "h"),
    ("86400", "s", "d"),
    ("1e5", "Pa", "bar"),
  )

  known = samples.sample_table()
  for suffix in known.suffixes {
    written = known.units.written(suffix.unit)
    names = written.split_in(ascii_set("*/^()")).list()
    expected = if names.has(above) or names.has(below) { 1 } else { 0 }
    (whole, part) = ("a{suffix.text}", "b{suffix.text}")
    for code in [
      "{whole} = {number} * {part}",
      "{part} = {whole} / {number}",
      "{part} = 1 / {number} * {whole}",
      "x = 2 * {number} * {part}; x > {whole}",
      "def f(v): return v * {number}\n{whole} = f({part})",
      "{whole} = {number} * {part} + {number} * {part}",
      "{whole} = {number} * x; x + {part}",
    ] {
      expect (code, clashes(code).size) == (code, expected)
    }
  }
}

test "a count may stand beside a conversion, or another count" {
  code = each(
    "a_kpa = 24 * b_bar * 100",
    "a_ft = 60 * b_m / 0.3048",
    "a_m = 24 * 60 * b_m + 3600 * c_m",
    "a_m = 60 * b_m + 60 * t_min * v_m_s",
    "stands = 3; a_m = stands * 60 * b_m",
    "for x in [24 * b_bar, c_bar]: a_bar += x",
  )

  expect clashes(code, "suffix _min = min") == []
}

test "only a bare conversion is a count, and it doesn't hide a clash" {
  expect clashes("a_bar = HOURS_PER_DAY * {each("", "1 * ")}b_bar").size == 1
  expect clashes("a_m = 1000 * b_m", "constant WATER = 1000 kg/m^3").size == 1
  expect clashes("a_bar = 14.5038 * b_bar\na_psi = 24 * b_bar").size == 2
  expect clashes("margin = 0.9; a_m3d = 24 * b_m3d * margin")
    == ["1: uses 0.9 as the conversion d/h"]
  expect clashes("x = 24 * a_bar; x + b_bar; x + c_bar * HOURS_PER_DAY")
    == ["1: adds h*bar/d to bar"]
}

test "another name for a rate is written with its divisor, and a length isn't with a volume" {
  expect clashes("a_sm3d = 24 * b_sm3d", "unit sm3d = m^3/d\nsuffix _sm3d = sm3d").size == 1
  litres = "unit L = 0.001 m^3\nconversion L_PER_M3 = L/m^3"
  expect clashes("a_m = 1000 * b_m\na_m3 = 1000 * b_m3", litres) == ["2: assigns L to m^3"]
}

test "a whole number may be a count" {
  code = """
    string_m = 60 * joint_m
    pump_bar = 24 * stage_bar
    q_m3d = q_m3h * 24
    """
  ran = run_script(code, vessel_table())
  expect ran.exit == 0 and ran.out == "0 clashes in 1 script\n"
}

test "a margin stays in the suggestion, and a rate per day isn't converted again" {
  code = """
    limit_psi = 0.9 * rating_bar
    daily_m3d = 24 * q_m3d
    """
  ran = run_script(code, vessel_table())
  expect ran.exit == 1
  expect ran.out == """
    a.py:1: assigns bar to psi
        limit_psi = 0.9 * rating_bar
      `limit_psi` is psi
        a.py:1: limit_psi has the suffix _psi
      `0.9 * rating_bar` is bar
        a.py:1: rating_bar has the suffix _bar
      suggestion: multiply `0.9 * rating_bar` by PSI_PER_BAR
        that factor is exactly 129032000000000/8896443230521, or about 14.5038

    a.py:2: assigns m^3*h/d^2 to m^3/d
        daily_m3d = 24 * q_m3d
      `daily_m3d` is m^3/d
        a.py:2: daily_m3d has the suffix _m3d
      `24 * q_m3d` is m^3*h/d^2
        a.py:2: 24 is read as HOURS_PER_DAY
        a.py:2: q_m3d has the suffix _m3d
      suggestion: multiply `24 * q_m3d` by 1 / HOURS_PER_DAY
        that factor is exactly 1/24, or about 0.0416667

    2 clashes in 1 script

    """
}

test "a number that's found to be a count is no longer cited as a conversion" {
  ran = run_script("x = 60 * joint_m\nx + a_m\nx + b_ft", options: "--units")
  expect ran.exit == 1
  expect ran.out.starts_with("a.py:1: x is m\n")
  expect ran.out.contains("a.py:1: 60 is read as a count\n")
  expect not ran.out.contains("SECONDS_PER_MINUTE")
}

test "a whole number is a count even where the sides still clash" {
  code = """
    pump_psi = 24 * stage_bar
    head = 24 * stage_bar
    q_bpd = 24 * q_m3h
    """
  ran = run_script(code, vessel_table(), "--units")
  expect ran.exit == 1
  expect ran.out == """
    a.py:1: pump_psi is psi
    a.py:2: head is bar
    a.py:3: q_bpd is bbl/d

    a.py:1: assigns bar to psi
        pump_psi = 24 * stage_bar
      `pump_psi` is psi
        a.py:1: pump_psi has the suffix _psi
      `24 * stage_bar` is bar
        a.py:1: stage_bar has the suffix _bar
      suggestion: multiply `24 * stage_bar` by PSI_PER_BAR
        that factor is exactly 129032000000000/8896443230521, or about 14.5038

    a.py:3: assigns m^3/d to bbl/d
        q_bpd = 24 * q_m3h
      `q_bpd` is bbl/d
        a.py:3: q_bpd has the suffix _bpd
      `24 * q_m3h` is m^3/d
        a.py:3: 24 is read as HOURS_PER_DAY
        a.py:3: q_m3h has the suffix _m3h
      suggestion: multiply `24 * q_m3h` by BBL_PER_M3
        that factor is exactly 62500000000/9936705933, or about 6.28981

    2 clashes in 1 script

    """
}
