import ./main { run_script }
import ./measures { Measure, pairs }
import ./samples { clashes, pascals, vessel_table }

const tried: List<Measure> = [:pa, :kpa, :bar, :psi, :kgfcm2, :m3d, :m3h, :bpd]

// Each leaves the product of VALUE and NUMBER in x. INVERSE is one over that number.
const routes: List<Text> = [
  "x = VALUE * NUMBER",
  "x = NUMBER * VALUE",
  "x = VALUE / INVERSE",
  "x = 0.9 * NUMBER * -VALUE",
  "y = VALUE * NUMBER; z = y * 1.1; _, x = 0, z",
  "x = VALUE * NUMBER + VALUE * NUMBER",
  "x = abs(VALUE.dropna() * NUMBER).max()",
  "x = np.array([VALUE * NUMBER, VALUE / INVERSE])",
  "def f(v): return v * NUMBER\nx = f(VALUE)",
  "def f(): return VALUE * NUMBER\nx = f()",
  "x = 0\nfor v in VALUE: x += v * NUMBER",
]

fn script(route: Str, value: Str, number: F64) -> Text {
  code = route
    .replace("VALUE", value)
    .replace("NUMBER", number.to_fixed(10))
    .replace("INVERSE", (1.0 / number).to_fixed(10))
  "import numpy as np\n{code}\n"
}

test "a product passes as a unit if its number is the right ratio, and then as no other" {
  route = routes[each(0..routes.size)]
  for (from, to) in pairs(tried) {
    (value, ratio) = ("a_{from.name}", from.size / to.size)
    (as_new, as_old) = ("x + b_{to.name}\n", "x + c_{from.name}\n")
    right = script(route, value, ratio)
    expect clashes("{right}{as_new}{as_new}") == []
    expect clashes("{right}{as_new}{as_old}").size == 1
    expect clashes("{right}{as_old}{as_new}").size == 1
    expect clashes("{script(route, value, ratio * 1.002)}{as_new}").size == 1
    expect clashes("{script(route, value, 1.0 / ratio)}{as_new}").size == 1
  }
}

test "the closeness rules are those of the table's own conversions" {
  expect clashes("a_kpa = b_psi * {each("6.895", "6.89", "(1 / 0.145)")}") == []
  expect clashes("a_kpa = b_bar * {each("100.05", "99.99", "0.01", "10")}")
    == ["1: assigns bar to kPa"]
  near_one = "unit atm = 101325 Pa\nsuffix _atm = atm"
  expect clashes("a_bar = b_atm * 1.01325", near_one) == []
  expect clashes("a_bar = b_atm * 1.014", near_one) == ["1: assigns atm to bar"]
  expect clashes("a_bar = 0.0981 * depth_m") == ["1: assigns m to bar"]
}

test "a conversion may be raised, split in parts or written on both sides" {
  code = each(
    "a_pa = b_kpa * 10 ** 3",
    "a_kpa = b_psi / 14.5038 * 100",
    "a_kpa = rho_kg_m3 * 9.81 * d_m / 1000",
    "a_kpa = ((b_bar * 100) ** 2 + (c_bar * 100) ** 2) ** 0.5",
    "x = b_bar * 100; y_pa = x * 1000; x + c_kpa",
    "x = b_bar * 100; y_bar = x / 100; x + c_kpa",
    "a_kpa = b_bar * 100 + c_psi * 6.895",
    "a_bpd = b_m3h * 150.96 + c_m3h * 151",
    "a_kpa = b_bar * 100 if c else d_kpa",
    "a_kpa = x * 100; x + b_bar",
    "margin = 1.1; a_pa = b_bar * 100 * 1000 * margin",
    "x = b_bar * 100\n{"x = x * 1.01\n".repeat(20)}a_kpa = x",
  )

  expect clashes(code) == []
  expect clashes("a_pa = b_kpa * 1000", "constant WATER = 1000 kg/m^3") == []
}

test "several numbers are the conversion in either order, even if one of them is squared" {
  (plain, squared) = ("x = a_kpa * 100", "y = (a_bar ** 0.5 * 100) ** 2")
  expect clashes("{each("{plain}; {squared}", "{squared}; {plain}")}; x + y") == []
}

test "a product that has been read keeps its unit, and passes it on" {
  expect clashes("x = a_bar * 100; y_pa = x * 1000; x + b_bar") == ["1: adds bar to kPa"]
  expect clashes("x = a_bar * 100; y = x * 0.9; y + b_bar; x + c_kpa") == ["1: adds kPa to bar"]
  expect clashes("a_kpa = b_bar * 100 + c_bar") == ["1: assigns bar to kPa"]
  expect clashes("def f(p_bar): return p_bar * 100\nf(a_bar) + b_kpa; f(a_bar) + c_bar")
    == ["2: adds bar to kPa"]
  expect clashes("def to_kpa(p): return p * 100\nto_kpa(a_bar); to_kpa(b_kpa)")
    == ["2: passes kPa for bar"]
  scaling = "def f(x): return x * 100\na_kpa = f(b_bar)\n"
  expect clashes("{scaling}c_m = f(d_m); c_kpa = f(d_bar)") == []
  expect clashes("{scaling}c_bar = f(d_bar)") == ["3: assigns kPa to bar"]
}

test "one member's conversion doesn't cover another's" {
  code = each(
    "a_kpa = [b_bar * 100, c_bar]",
    "a_kpa = np.array([b_bar * 100, c_bar])",
    "xs = [b_bar * 100]; xs.append(c_bar); a_kpa = xs",
    "for x in [b_bar * 100, c_bar]: a_kpa = x",
  )

  expect clashes("import numpy as np\n{code}") == ["2: assigns bar to kPa"]
}

test "a value of unknown unit may be converted on one path, by any number" {
  function = "def f(x, c):\n if c: x = x * NUMBER\n return x\n"
  expect clashes("{function.replace("NUMBER", "24")}a_m3d = f(b_m3h, c)") == []
  expect clashes("{function.replace("NUMBER", "100")}a_kpa = f(b_bar, c) + f(b_kpa, c)") == []
  expect clashes("{function.replace("NUMBER", "1.1")}a_kpa = f(b_bar, c)")
    == ["4: assigns bar to kPa"]
}

// Each scales VALUE by a number, and sets that against GOAL.
const scaling_routes: List<Text> = [
  "GOAL = VALUE SCALED",
  "abs(GOAL - GOAL) < 2 * VALUE SCALED",
  "x = VALUE SCALED\nx + VALUE\nx + GOAL",
  "VALUE SCALED + VALUE SCALED > GOAL",
  "def f(x):\n h = x SCALED\n return x + h\nGOAL = f(VALUE)",
  "def f(x): return x SCALED\nGOAL = f(VALUE)",
  "VALUE SCALED / GOAL > 0.9",
  "GOAL = VALUE SCALED * (1 - cut)",
  "for x in [GOAL, VALUE SCALED]: total += x",
]

// Each whole conversion, and its inverse as someone might write it.
const inverses: List<(Text, Text)> = [
  ("100000", "1e-5"),
  ("100000", "10 ** -5"),
  ("24", "0.04167"),
  ("24", "(1 / 24)"),
  ("60", "0.0166667"),
  ("3600", "2.778e-4"),
  ("86400", "1.1574e-5"),
]

// Pairs that mean the same, with the whole number as N and its inverse as INVERSE.
const spellings: List<(Text, Text)> = [
  ("/ N", "* INVERSE"),
  ("* N", "/ INVERSE"),
  ("/ n", "* k"),
  ("/ n", "* (1 / n)"),
  ("/ n", "* n ** -1"),
  ("* n", "/ k"),
  ("/ n", "/ (1 / k)"),
]

const meetings: List<(Text, Text)> = [
  ("m", "m"),
  ("m", "ft"),
  ("psi", "psi"),
  ("bar", "bar"),
  ("pa", "bar"),
  ("bar", "pa"),
  ("pa", "psi"),
  ("m3d", "m3h"),
  ("m3d", "m3d"),
  ("s", "h"),
]

// A named number that's wrong is reported where it's given, in its own words.
fn verdicts(code: Str) -> List<Text> {
  clashes(code).map(clash => if clash.contains(": uses ") { "a wrong number" } else { clash })
}

test "multiplying by a whole conversion's inverse passes or clashes just as dividing by it does" {
  set_time_limit(120s)
  route = "n = N; k = INVERSE\n{scaling_routes[each(0..scaling_routes.size)]}"
  (plain, inverted) = spellings[each(0..spellings.size)]
  for (whole, inverse) in inverses {
    for (from, to) in meetings {
      codes = [plain, inverted].map(
        scaling => route
          .replace("SCALED", scaling)
          .replace("VALUE", "a_{from}")
          .replace("GOAL", "b_{to}")
          .replace("INVERSE", inverse)
          .replace("N", whole)
      )
      expect (codes[1], verdicts(codes[1])) == (codes[1], verdicts(codes[0]))
    }
  }
}

test "a right line that divides by a constant's value may multiply by its inverse instead" {
  (code, divisor, inverse) = each(
    ("h_m = p_pa / rho_kg_m3 ?", "9.81", "0.102"),
    ("h_m = p_kpa * 1000 / rho_kg_m3 ?", "9.80665", "0.10197"),
    ("v_m3 = mass_kg ?", "1025", "9.756e-4"),
  )

  more = "constant RHO = 1025 kg/m^3"
  expect clashes(code.replace("?", "/ {divisor}"), more) == []
  expect clashes(code.replace("?", "* {inverse}"), more) == []
  expect clashes(code.replace("?", each("* 0.11", "/ {inverse}")), more).size == 1
  expect clashes("a_bar = b_bar * {inverse}", more) == []
}

test "a number that's just the ratio needed is the conversion" {
  code = """
    p_kpa = p_bar * 100
    back_bar = p_kpa / 100
    q_bpd = q_m3h * 150.96
    rate = test_m3h * 150.96
    total_bpd = rate + export_bpd
    """
  ran = run_script(code, vessel_table())
  expect ran.exit == 0 and ran.out == "0 clashes in 1 script\n"
}

test "a later clash cites the line that made a number a conversion" {
  ran = run_script("x = p_bar * 100\nx + a_kpa\nx + b_bar")
  expect ran.exit == 1
  expect ran.out.lines()[2..8] == [
    "  `x` is kPa",
    "    a.py:1: x = p_bar * 100",
    "    a.py:1: 100 is read as the conversion kPa/bar",
    "    a.py:1: p_bar has the suffix _bar",
    "    a.py:2: x + a_kpa",
    "    a.py:2: a_kpa has the suffix _kpa",
  ]
}

test "a clash cites the line that kept a number from being the conversion, if it could have been" {
  (number, is_cited) = each(("100", true), ("50 * 2", true), ("0.9", false), ("3", false))
  ran = run_script("x = p_bar * {number}\nx + a_bar\nx + b_kpa")
  expect ran.exit == 1
  expect ran.out.contains("    a.py:2: x + a_bar\n") == is_cited
}

test "so does a later clash of a sum that had that one" {
  ran = run_script("x = p_bar * 100\nx + a_bar\ny = x + b_kpa\ny + a_m")
  expect ran.exit == 1
  expect ran.out.lines().count(line => line == "    a.py:2: x + a_bar") == 2
}

test "a clash cites the line that tied one number to another's conversion" {
  code = "x = a_bar * 100\ny = b_bar * 100\nx + y\nx + a_kpa\ny + a_m"
  ran = run_script(code)
  expect ran.exit == 1
  expect ran.out.contains("  `y` is kPa\n") and ran.out.contains("    a.py:3: x + y\n")
}

test "a count cites the line of a conversion that was read along with it" {
  code = "x = a_psi\nx *= 6.895\ny = a_kpa * 24\nx + y\ny + a_m"
  ran = run_script(code)
  expect ran.exit == 1 and ran.out.contains("    a.py:2: x *= 6.895\n")
}

test "scaling a variable isn't evidence for its unit, though the number may convert it" {
  ran = run_script("p = a_bar\np *= 2\np + b_psi\np *= 100\np + c_kpa", options: "--units")
  expect ran.exit == 1
  expect not ran.out.contains("a.py:2") and ran.out.ends_with("\n1 clash in 1 script\n")
}

test "a relative tolerance or a step of 1e-5 isn't a conversion" {
  code = """
    a = abs(a_m - b_m) < 1e-5 * b_m
    TOL = 1e-5
    b = abs(a_psi - b_psi) < TOL * b_psi
    def derivada(f, x):
        h = 1e-5 * x
        return (f(x + h) - f(x)) / h
    c = abs(a_bar - b_bar) < 1e-5 * b_bar  # unitcheck: 1e-5 = 1
    """
  ran = run_script(code, vessel_table("conversion PA_PER_BAR = Pa/bar"))
  expect ran.exit == 0
  expect ran.out == "0 clashes in 1 script\n"
}

test "but 1e-5 still converts pascals, and hides no other clash" {
  code = """
    p_bar = 1e-5 * p_pa
    p_psi = 1e-5 * p_pa
    perto = a_m3d < 1e-5 * b_bpd
    """
  ran = run_script(code, vessel_table(pascals))
  expect ran.exit == 1
  expect ran.out == """
    a.py:2: assigns bar to psi
        p_psi = 1e-5 * p_pa
      `p_psi` is psi
        a.py:2: p_psi has the suffix _psi
      `1e-5 * p_pa` is bar
        a.py:2: 1e-5 is read as 1 / PA_PER_BAR
        a.py:2: p_pa has the suffix _pa
      suggestion: multiply `1e-5 * p_pa` by PSI_PER_BAR
        that factor is exactly 129032000000000/8896443230521, or about 14.5038

    a.py:3: compares bbl/d with m^3/d
        perto = a_m3d < 1e-5 * b_bpd
      `a_m3d` is m^3/d
        a.py:3: a_m3d has the suffix _m3d
      `1e-5 * b_bpd` is bbl/d
        a.py:3: b_bpd has the suffix _bpd
      suggestion: multiply `1e-5 * b_bpd` by 1 / BBL_PER_M3
        that factor is exactly 9936705933/62500000000, or about 0.158987

    2 clashes in 1 script

    """
}
