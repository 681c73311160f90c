// Constants that are scaled by numbers, against labeled names of the same units.
import ./main { run_script }
import ./reports { Script, reports }
import ./samples { clashes, sample_table, vessel_table }

const constants = """
  constant MAWP = 5000 psi
  constant TEST = 400 bar
  constant RHO = 1025 kg/m^3
  constant LDA = 1500 m
  """

const names = "name MAWP = psi\nname TEST = bar\nname RHO = kg/m^3\nname LDA = m"

// Each is a pressure in some unit. The values of the last few happen to be other constants'.
const scalings: List<Text> = [
  "0.9 * MAWP",
  "TEST / 2",
  "-MAWP // 3",
  "(1 - 10 / 100) * TEST * 2 ** 0.5",
  "0.9 * MAWP - 50",
  "0.5 * TEST + 0.1 * TEST",
  "(0.9 * MAWP + 14.7) / 14.5038",
  "0.9 * TEST * PSI_PER_BAR",
  "((0.9 * MAWP) ** 2) ** 0.5",
  "min(0.9 * MAWP, 4000)",
  "24 * MAWP",
  "RHO * G * LDA / 1e5",
  "RHO * 9.81 * LDA",
  "0.3 * MAWP",
  "20 * MAWP",
]

// Each brings the scaled constant `$` to a pressure `?`.
const routes: List<Text> = [
  "? > $",
  "$ - ?",
  "? = $",
  "x = $\n? > x",
  "x = $\ny = x * 1.1\n? > y / 2",
  "x = read()\nx > $\nx + ?",
  "x = read()\ny = $\nx > y\nx + ?",
  "x = $ if c else 0\n? > x",
  "x = $ if c else ?",
  "k = 1.1\nx = $\n? > k * x",
  "k = 1.1\n? > k * $",
  "? / $ > 0.9",
  "$ / TEST > 0.9",
  "x = $\n? / x > 0.9",
  "x = $\n? = x * (1 - loss)",
  "xs = [$, 0.5 * $]\n? > xs[1]",
  "xs = [$, 0.5 * $]\n? > xs[level]",
  "for x in [$, 0.5 * $]: ? > x",
  "df['?'].clip(0, $)",
  "row.get('?', $)",
  "def f(?): pass\nf($)",
  "def f(p, top): return p > top\nf(?, $)",
  "def f(p, top): return p > top\nf($, ?)",
  "def f(p, top=$): return p > top\nf(?)",
  "def f(p): return p > $\nf(?)",
  "def f(): return $\n? > f() / 2",
  "def f(k): return k * $\n? > f(0.9)",
  "def f(p):\n x = $\n return p / x > 1\nf(?)",
  "class C:\n def __init__(self): self.top = $\n? > C().top",
  "class C:\n def f(self): return self.p * k > $\nk = a_m / b_m\nc = C(); c.f(); c.p = ?",
  "def f(): return p * q > $\nf()\np + ?\nq + a_m / b_m",
  "x = $\nx > 0.8 * MAWP\nx + ?",
]

// A value of unknown unit isn't named as a loop's item, so the sides may come in either order.
fn outline(code: Str, more_table: Str) -> List<(Int, List<Text>)> {
  script = Script { path: "a.py", lines: code.lines().map(line => "{line}") }
  reports(sample_table(more_table), [script])
    .map(found => (found.at.number, found.sides.map(side => side.unit).sorted()))
}

test "among pressures, a scaled constant gets the reports of a labeled name" {
  route = routes[each(0..routes.size)]
  for scaling in scalings {
    for pressure in ["a_bar", "a_psi", "a_kpa"] {
      code = route.replace("$", "({scaling})").replace("?", pressure)
      expect (code, outline(code, constants)) == (code, outline(code, names))
    }
  }
}

test "no number that scales a constant in psi lets it pass as bar" {
  number =
    each("1500", "1025", "9.81", "1000", "1e5", "math.pi", "len(xs)", "n", "(2 * n)", "(n + 1)")
  scaled = each("{number} * MAWP", "MAWP / {number}", "0.9 * MAWP * {number}")
  route = each("a_bar > $", "x = $; a_bar > x", "def f(p): return p > $\nf(a_bar)")
  more = "{constants}\nconstant WATER = 1000 kg/m^3\nconversion PA_PER_KPA = Pa/kPa"
  expect clashes("import math; n = 24\n{route.replace("$", scaled)}", more).size == 1
}

test "against another kind of quantity, the numbers supply what's missing" {
  code = each(
    "grad = 1030 * G / 1e5; p_bar = grad * h_m",
    "sea = 1030 * G / 1e5; oil = 850 * G / 1e5; p_bar = (sea - oil) * h_m; sea / oil > 1",
    "grads = [1030 * G / 1e5, 850 * G / 1e5]; p_bar = grads[i] * h_m",
    "p_bar = 1030 * G * LDA / 1e5 + 1",
    "p_bar = a_bar * (1 + 0.001 * LDA) * max(1, 0.002 * LDA)",
    "def f(x): return x > 0.9 * MAWP\nf(a_psi); f(a_m); f(a_m3d)",
    "a_bar = G / 10 * b_kgfcm2; k = G / 10; c_bar = k * d_kgfcm2",
  )

  expect clashes(code, constants) == []
}

test "what they supply is one unit, and is never a conversion" {
  expect clashes("grad = 1030 * G / 1e5; p_bar = grad * h_m; p_psi = grad * h_m", constants)
    == ["1: assigns bar to psi"]
  expect clashes("k = G / 100; a_bar = k * b_kgfcm2", constants)
    == ["1: uses 0.0980665 as the conversion bar/kgfcm2"]
  expect clashes("a_psi = b_bar * (1 + 0.001 * LDA)", constants)
    == ["1: uses 2.5 as the conversion psi/bar"]
  expect clashes("a_bar / b_psi > 0.9 * MAWP", constants)
    == ["1: compares a pure number with bar/psi"]
}

test "a scaled constant keeps its unit after it has met one of another kind" {
  (top, bottom) = ("top = 0.9 * MAWP", "bottom = 1030 * G * LDA / 1e5")
  code = "{each("{top}; {bottom}", "{bottom}; {top}")}; bottom > top\na_bar > top"
  expect clashes(code, constants) == ["2: compares psi with bar"]
}

test "a constant may be a ratio, but a pure one or a conversion only scales its number" {
  more = "unit pct = 0.01\nsuffix _pct = pct\nconstant CUT = 30 pct\nconstant SAFETY = 1.5"
  expect clashes("top = 0.9 * CUT; a_pct > top; low = 0.1 * CUT", more) == []
  expect clashes("a_m3 / b_m3 > 0.9 * CUT", more).size == 1
  expect clashes("a_m3 / b_bbl > 0.9 * CUT", more).size == 1
  expect clashes("a_pct > 20 * SAFETY; a_psi > 200 * PSI_PER_BAR", more) == []
}

const vessel_constants = """
  conversion PA_PER_BAR = Pa/bar
  constant G = 9.80665 m/s^2
  constant MAWP = 5000 psi
  constant RHO = 1025 kg/m^3
  constant LDA = 1500 m
  """

test "a constant that's scaled by a number clashes with another unit of its kind" {
  code = """
    alto = whp_bar > 0.9 * MAWP
    lim_bar = MAWP / 2
    p_psi = RHO * G * LDA / 1e5
    """
  ran = run_script(code, vessel_table(vessel_constants))
  expect ran.exit == 1
  expect ran.out == """
    a.py:1: compares psi with bar
        alto = whp_bar > 0.9 * MAWP
      `whp_bar` is bar
        a.py:1: whp_bar has the suffix _bar
      `0.9 * MAWP` is psi
        a.py:1: MAWP is declared on line 26 of the table
      suggestion: multiply `0.9 * MAWP` by 1 / PSI_PER_BAR
        that factor is exactly 8896443230521/129032000000000, or about 0.0689476

    a.py:2: assigns psi to bar
        lim_bar = MAWP / 2
      `lim_bar` is bar
        a.py:2: lim_bar has the suffix _bar
      `MAWP / 2` is psi
        a.py:2: MAWP is declared on line 26 of the table
      suggestion: multiply `MAWP / 2` by 1 / PSI_PER_BAR
        that factor is exactly 8896443230521/129032000000000, or about 0.0689476

    a.py:3: assigns bar to psi
        p_psi = RHO * G * LDA / 1e5
      `p_psi` is psi
        a.py:3: p_psi has the suffix _psi
      `RHO * G * LDA / 1e5` is bar
        a.py:3: 1e5 is read as PA_PER_BAR
        a.py:3: G is declared on line 25 of the table
        a.py:3: LDA is declared on line 28 of the table
        a.py:3: RHO is declared on line 27 of the table
      suggestion: multiply `RHO * G * LDA / 1e5` by PSI_PER_BAR
        that factor is exactly 129032000000000/8896443230521, or about 14.5038

    3 clashes in 1 script

    """
}

test "it passes in its own unit, and numbers may supply what another kind needs" {
  code = """
    GRAD = 1025 * G / 1e5
    p_bar = GRAD * h_m
    a = whp_psi > 0.9 * MAWP
    b = whp_bar > 0.9 * MAWP / PSI_PER_BAR
    c = whp_bar > 0.9 * MAWP / 14.5038
    fundo_bar = RHO * G * LDA / 1e5
    """
  ran = run_script(code, vessel_table(vessel_constants))
  expect ran.exit == 0
  expect ran.out == "0 clashes in 1 script\n"
}

test "a scaled constant is cited through a variable, and is unknown until it meets its kind" {
  code = "lim = 0.9 * MAWP\nok = whp_psi < lim\nalto = whp_bar > lim\ngrad = 1030 * G / 1e5"
  ran = run_script(code, vessel_table(vessel_constants), "--units")
  expect ran.exit == 1
  expect ran.out.contains("a.py:1: lim is psi\n")
  expect ran.out.contains("a.py:4: grad is unknown\n")
  expect ran.out.contains("""
      `lim` is psi
        a.py:1: lim = 0.9 * MAWP
        a.py:1: MAWP is declared on line 26 of the table
      suggestion: multiply `lim` by 1 / PSI_PER_BAR
    """)
}
