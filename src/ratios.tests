// Ratios that meet numbers, checked against a model that knows each unit's size as a float.
import ./main { run_script }
import ./measures { Measure }
import ./reports { Script, reports }
import ./samples { clashes, sample_table, vessel_table }

const tried: List<Measure> = [:kpa, :bar, :psi, :m3d, :m3h, :bpd]

// Each sets ABOVE over BELOW against NUMBER, just once.
const meetings: List<Text> = [
  "ABOVE / BELOW > NUMBER",
  "NUMBER <= ABOVE / BELOW",
  "0 < ABOVE / BELOW < NUMBER",
  "x = NUMBER - ABOVE / BELOW",
  "x = 0.7 * ABOVE / BELOW + -NUMBER",
  "r = ABOVE / BELOW\nr == NUMBER",
  "r = ABOVE / BELOW\nr not in (0, NUMBER)",
  "min(ABOVE / BELOW, NUMBER)",
  "sum([NUMBER, 0, ABOVE / BELOW])",
  "np.isclose(ABOVE / BELOW, NUMBER)",
  "np.clip(ABOVE / BELOW, 0, NUMBER)",
  "ABOVE.div(BELOW).dropna().gt(NUMBER)",
  "np.array([0, NUMBER]) < ABOVE / BELOW",
  "np.array([c_m, ABOVE / BELOW]) > NUMBER",
  "(c_m, ABOVE / BELOW) > (5, NUMBER)",
  "for p in [BELOW, ABOVE]: p / BELOW > NUMBER",
  "x / y > NUMBER\nx + ABOVE\ny + BELOW",
  "def f(p, top): return p / top > NUMBER\nf(ABOVE, BELOW)",
  "def f(r): return r > NUMBER\ndef g(p): return f(p / BELOW)\ng(ABOVE)",
  "def f(p): return p / top > NUMBER\ntop = read()\nf(ABOVE)\ntop + BELOW",
  "def f(p):\n def g(): return p / BELOW > NUMBER\n return g()\nf(ABOVE)",
  "class C:\n def f(self): return self.p / BELOW > NUMBER\nc = C(); c.f(); c.p = ABOVE",
]

test "a ratio of two units only passes against zero or its conversion, and the advice mends it" {
  meeting = "import numpy as np\n{meetings[each(0..meetings.size)]}"
  known = sample_table()
  for above in tried {
    for below in above.alike(tried) {
      code = meeting.replace("ABOVE", "a_{above.name}").replace("BELOW", "b_{below.name}")
      conversion = below.size / above.size
      for number in [0.0, conversion, 0.9, 1.0, 60.0, conversion * 1.01, 1.0 / conversion] {
        lines = code.replace("NUMBER", number.to_fixed(10)).lines().map(line => "{line}")
        script = Script { path: "a.py", lines }
        found = reports(known, [script])
        is_right = above == below or number == 0.0 or number == conversion
        expect (lines, found.size) == (lines, if is_right { 0 } else { 1 })

        suggestion = found.first()?.suggestion else continue
        factor = found[0].suggested_number() else 0.0
        expect (factor * conversion - 1.0).abs() < 0.000001
        after = reports(sample_table(suggestion.conversion else ""), suggestion.applied([script]))
        expect (lines, after.map(report => report.text)) == (lines, [])
      }
    }
  }
}

test "a ratio that's converted by the right number passes, on either side" {
  code = each(
    "a_bar / b_psi * 14.5038 > 0.9",
    "a_bar / b_psi > 0.9 / {each("PSI_PER_BAR", "14.5038")}",
    "a_kpa / b_bar > 0.9 * 100",
    "a_psi / b_kpa * 100 > 0.9 * PSI_PER_BAR",
    "hours = 24; a_m3d / b_m3h > 0.9 * hours",
    "100 * a_bar / b_bar > 90; 60 * a_bar / b_bar > 1",
    "def f(p, top): return p / top / 100 > 0.9\nf(a_kpa, b_bar); f(a_m, b_m)",
  )

  expect clashes(code) == []
}

test "numbers that only look like the conversion don't pass" {
  expect clashes("10 * a_bar / b_kpa > 0.1") == ["1: compares a pure number with bar/kPa"]
  expect clashes("a_kgfcm2 / b_bar > {each("1.02", "np.pi", "2 ** 0.5")}").size == 1
  expect clashes("np.sqrt(a_bar / b_psi) > 0.9").size == 1
  expect clashes("a_bar / b_psi > 1000", "conversion K = Pa/kPa\nconstant W = 1000 kg/m^3").size
    == 1
}

test "a named number in a ratio has to be the conversion that's missing" {
  code = each(
    "k = ?; k * a_bar / b_kpa > 0.9",
    "k = ?; 1 - b_kpa / (k * a_bar)",
    "def f(p, top, k=?): return p * k / top > 1\nf(a_bar, b_kpa)",
  )

  expect clashes(code.replace("?", "1.1")) == ["1: uses 1.1 as the conversion kPa/bar"]
  expect clashes(code.replace("?", "100")) == []
  expect clashes(code.replace("?", "1.1").replace("b_kpa", each("b_bar", "b_m", "b"))) == []
}

test "a conversion may be compared with a number" {
  expect clashes("PSI_PER_BAR > 1; k = 100; k > 1; a_kpa = b_bar * k") == []
  scaling = "def f(p, k):\n if k != 1: return p * k\n"
  expect clashes("{scaling}j = 100; a_kpa = f(b_bar, j); a_psi = f(b_bar, PSI_PER_BAR)") == []
}

test "a number that has clashed is pure, and one that has converted a ratio stays its conversion" {
  expect clashes("x = 1 - a_bar / b_psi\nx > 0.1\nx * c_m + d_m")
    == ["1: subtracts bar/psi from a pure number"]
  expect clashes("r = a_kpa / b_bar / 100\nr < 0.2\nc_kpa = r * d_bar") == ["3: assigns bar to kPa"]
}

test "a count stays out of a ratio's unit, and each call's unit is reported" {
  expect clashes("24 * a_bar / b_psi > 1") == ["1: compares a pure number with bar/psi"]
  expect clashes("def f(r): r > 1\nf(a_m / b_ft); f(a_bar / b_psi); f(c_m / d_ft); f(a_m)")
    == ["1: compares a pure number with m/ft", "1: compares a pure number with bar/psi"]
}

test "meeting a number teaches nothing about a ratio of unknown unit" {
  expect clashes("x / y > 0.9; x + a_m; y + b_s") == []
}

test "a function's ratios don't multiply as its calls fan out" {
  step = each("f$(p) + f$(p)", "f$(p * 2) + f$(p * 3)", "print(f$(p * g()), f$(p * g()), f$(p))")
  calls = List.filled_by(60, n => "def f{n + 1}(p): return {step.replace("$", "{n}")}").join("\n")
  found = clashes("def f0(p): return p > 0.9\n{calls}\nf60(a_bar / b_psi)")
  expect found == ["1: compares a pure number with bar/psi"]
}

const gas = "unit scf = ft^3\nunit Mscf = 1000 scf\nsuffix _scf = scf\nsuffix _mscf = Mscf\n"

test "a ratio is real if the table has a suffix for it" {
  code = each(
    "a_scf / b_bbl > 500",
    "b_bbl / a_scf < 0.002",
    "a_mscf * 1000 / b_bbl > 500",
    "24 * a_scf / b_bbl - 1",
  )

  expect clashes(code, gas).size == 1
  expect clashes(code, "{gas}suffix _gor = {each("scf/bbl", "bbl/ft^3")}") == []
}

test "a suffix doesn't make another kind of ratio real, even of the same size" {
  more = "unit pct = 0.01\nsuffix _pct = pct\nunit cm = 0.01 m\nsuffix _slope = cm/m"
  expect clashes("x = a_pct + b_pct; 2 * x > 5\na_kpa / b_bar > 0.9", more)
    == ["2: compares a pure number with pct"]
}

test "a ratio is real if it's read straight from a name that labels it" {
  code = each(
    "$ > 500",
    "df['$'].dropna().mean() - 500",
    "well.$() > 500",
    "gor = df['$']; gor > 500",
    "def f(gor): return gor > 500\nf($)",
  )

  expect clashes(code.replace("$", "gor_scf_per_bbl"), gas) == []
  expect clashes(code.replace("$", "scf_per_bbl"), gas).size == 1
  expect clashes("gor_scf_per_bbl * {each("2", "a_bar / b_psi")} > 500", gas).size == 1
}

test "a ratio of two units of one kind clashes with a bare number" {
  code = """
    high = whp_bar / rating_psi > 0.9
    margin = 1 - whp_bar / rating_psi
    """
  ran = run_script(code, vessel_table())
  expect ran.exit == 1
  expect ran.out == """
    a.py:1: compares a pure number with bar/psi
        high = whp_bar / rating_psi > 0.9
      `whp_bar / rating_psi` is bar/psi
        a.py:1: rating_psi has the suffix _psi
        a.py:1: whp_bar has the suffix _bar
      `0.9` is a pure number
        a.py:1: 0.9 is a bare number
      suggestion: multiply `whp_bar / rating_psi` by PSI_PER_BAR
        that factor is exactly 129032000000000/8896443230521, or about 14.5038

    a.py:2: subtracts bar/psi from a pure number
        margin = 1 - whp_bar / rating_psi
      `1` is a pure number
        a.py:2: 1 is a bare number
      `whp_bar / rating_psi` is bar/psi
        a.py:2: rating_psi has the suffix _psi
        a.py:2: whp_bar has the suffix _bar
      suggestion: multiply `whp_bar / rating_psi` by PSI_PER_BAR
        that factor is exactly 129032000000000/8896443230521, or about 14.5038

    2 clashes in 1 script

    """
}

test "a ratio passes if it's converted or real, or meets zero or its own conversion" {
  code = """
    high = whp_bar * PSI_PER_BAR / rating_psi > 0.9
    low = line_kpa / rating_bar / 100 < 0.2
    flowing = whp_bar / rating_psi > 0
    gassy = gas_scf / oil_bbl > 500
    GOR = 600
    lift_scf = oil_bbl * GOR
    dry = cgr_m3_per_scf < 0.001
    k = 100
    p_kpa = p_bar * k
    sane = gauge_psi / gauge_bar > 14.5038
    enough = 24 * stage_bar / target_bar > 1
    """
  more_table = """
    unit scf = 1728 in^3
    suffix _scf = scf
    suffix _bbl = bbl
    suffix _m3 = m^3
    suffix _scf_bbl = scf/bbl
    """
  ran = run_script(code, vessel_table(more_table))
  expect ran.exit == 0
  expect ran.out == "0 clashes in 1 script\n"
}
