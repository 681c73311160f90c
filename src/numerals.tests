import ./measures { Measure, pairs }
import ./samples { clashes }

const tried: List<Measure> = [:pa, :kpa, :bar, :psi, :kgfcm2, :m3d, :m3h, :bpd]

// Each leaves the product of VALUE and NUMBER in x. INVERSE is one over that number.
const routes: List<Text> = [
  "x = VALUE * NUMBER",
  "x = NUMBER * VALUE",
  "x = VALUE / INVERSE",
  "x = 0.9 * NUMBER * -VALUE",
  "y = VALUE * NUMBER; z = y * 1.1; _, x = 0, z",
  "x = VALUE * NUMBER + VALUE * NUMBER",
  "x = abs(VALUE.dropna() * NUMBER).max()",
  "x = np.array([VALUE * NUMBER, VALUE / INVERSE])",
  "def f(v): return v * NUMBER\nx = f(VALUE)",
  "def f(): return VALUE * NUMBER\nx = f()",
  "x = 0\nfor v in VALUE: x += v * NUMBER",
]

fn script(route: Str, value: Str, number: F64) -> Text {
  code = route
    .replace("VALUE", value)
    .replace("NUMBER", number.to_fixed(10))
    .replace("INVERSE", (1.0 / number).to_fixed(10))
  "import numpy as np\n{code}\n"
}

test "a product passes as a unit if its number is the right ratio, and then as no other" {
  route = routes[each(0..routes.size)]
  for (from, to) in pairs(tried) {
    (value, ratio) = ("a_{from.name}", from.size / to.size)
    (as_new, as_old) = ("x + b_{to.name}\n", "x + c_{from.name}\n")
    right = script(route, value, ratio)
    expect clashes("{right}{as_new}{as_new}") == []
    expect clashes("{right}{as_new}{as_old}").size == 1
    expect clashes("{right}{as_old}{as_new}").size == 1
    expect clashes("{script(route, value, ratio * 1.002)}{as_new}").size == 1
    expect clashes("{script(route, value, 1.0 / ratio)}{as_new}").size == 1
  }
}

test "the closeness rules are those of the table's own conversions" {
  expect clashes("a_kpa = b_psi * {each("6.895", "6.89", "(1 / 0.145)")}") == []
  expect clashes("a_kpa = b_bar * {each("100.05", "99.99", "0.01", "10")}")
    == ["1: assigns bar to kPa"]
  near_one = "unit atm = 101325 Pa\nsuffix _atm = atm"
  expect clashes("a_bar = b_atm * 1.01325", near_one) == []
  expect clashes("a_bar = b_atm * 1.014", near_one) == ["1: assigns atm to bar"]
  expect clashes("a_bar = 0.0981 * depth_m") == ["1: assigns m to bar"]
}

test "a conversion may be raised, split in parts or written on both sides" {
  code = each(
    "a_pa = b_kpa * 10 ** 3",
    "a_kpa = b_psi / 14.5038 * 100",
    "a_kpa = rho_kg_m3 * 9.81 * d_m / 1000",
    "a_kpa = ((b_bar * 100) ** 2 + (c_bar * 100) ** 2) ** 0.5",
    "x = b_bar * 100; y_pa = x * 1000; x + c_kpa",
    "x = b_bar * 100; y_bar = x / 100; x + c_kpa",
    "a_kpa = b_bar * 100 + c_psi * 6.895",
    "a_bpd = b_m3h * 150.96 + c_m3h * 151",
    "a_kpa = b_bar * 100 if c else d_kpa",
    "a_kpa = x * 100; x + b_bar",
    "margin = 1.1; a_pa = b_bar * 100 * 1000 * margin",
    "x = b_bar * 100\n{"x = x * 1.01\n".repeat(20)}a_kpa = x",
  )

  expect clashes(code) == []
  expect clashes("a_pa = b_kpa * 1000", "constant WATER = 1000 kg/m^3") == []
}

test "several numbers are the conversion in either order, even if one of them is squared" {
  (plain, squared) = ("x = a_kpa * 100", "y = (a_bar ** 0.5 * 100) ** 2")
  expect clashes("{each("{plain}; {squared}", "{squared}; {plain}")}; x + y") == []
}

test "a product that has been read keeps its unit, and passes it on" {
  expect clashes("x = a_bar * 100; y_pa = x * 1000; x + b_bar") == ["1: adds bar to kPa"]
  expect clashes("x = a_bar * 100; y = x * 0.9; y + b_bar; x + c_kpa") == ["1: adds kPa to bar"]
  expect clashes("a_kpa = b_bar * 100 + c_bar") == ["1: assigns bar to kPa"]
  expect clashes("def f(p_bar): return p_bar * 100\nf(a_bar) + b_kpa; f(a_bar) + c_bar")
    == ["2: adds bar to kPa"]
  expect clashes("def to_kpa(p): return p * 100\nto_kpa(a_bar); to_kpa(b_kpa)")
    == ["2: passes kPa for bar"]
  scaling = "def f(x): return x * 100\na_kpa = f(b_bar)\n"
  expect clashes("{scaling}c_m = f(d_m); c_kpa = f(d_bar)") == []
  expect clashes("{scaling}c_bar = f(d_bar)") == ["3: assigns kPa to bar"]
}

test "one member's conversion doesn't cover another's" {
  code = each(
    "a_kpa = [b_bar * 100, c_bar]",
    "a_kpa = np.array([b_bar * 100, c_bar])",
    "xs = [b_bar * 100]; xs.append(c_bar); a_kpa = xs",
    "for x in [b_bar * 100, c_bar]: a_kpa = x",
  )

  expect clashes("import numpy as np\n{code}") == ["2: assigns bar to kPa"]
}

test "a whole conversion is a count of anything that isn't written with its units" {
  (number, above, below) = each(
    ("24", "h", "d"),
    ("60", "s", "min"),
    ("3600", "s", "h"),
    ("86400", "s", "d"),
    ("1e5", "Pa", "bar"),
  )

  known = samples.sample_table()
  for suffix in known.suffixes {
    written = known.units.written(suffix.unit)
    names = written.split_in(ascii_set("*/^()")).list()
    expected = if names.has(above) or names.has(below) { 1 } else { 0 }
    (whole, part) = ("a{suffix.text}", "b{suffix.text}")
    for code in [
      "{whole} = {number} * {part}",
      "{part} = {whole} / {number}",
      "{part} = 1 / {number} * {whole}",
      "x = 2 * {number} * {part}; x > {whole}",
      "def f(v): return v * {number}\n{whole} = f({part})",
      "{whole} = {number} * {part} + {number} * {part}",
      "{whole} = {number} * x; x + {part}",
    ] {
      expect (code, clashes(code).size) == (code, expected)
    }
  }
}

test "a count may stand beside a conversion, or another count" {
  code = each(
    "a_kpa = 24 * b_bar * 100",
    "a_ft = 60 * b_m / 0.3048",
    "a_m = 24 * 60 * b_m + 3600 * c_m",
    "a_m = 60 * b_m + 60 * t_min * v_m_s",
    "stands = 3; a_m = stands * 60 * b_m",
    "for x in [24 * b_bar, c_bar]: a_bar += x",
  )

  expect clashes(code, "suffix _min = min") == []
}

test "only a bare conversion is a count, and it doesn't hide a clash" {
  expect clashes("a_bar = HOURS_PER_DAY * {each("", "1 * ")}b_bar").size == 1
  expect clashes("a_m = 1000 * b_m", "constant WATER = 1000 kg/m^3").size == 1
  expect clashes("a_bar = 14.5038 * b_bar\na_psi = 24 * b_bar").size == 2
  expect clashes("margin = 0.9; a_m3d = 24 * b_m3d * margin")
    == ["1: uses 0.9 as the conversion d/h"]
  expect clashes("x = 24 * a_bar; x + b_bar; x + c_bar * HOURS_PER_DAY")
    == ["1: adds h*bar/d to bar"]
}

test "another name for a rate is written with its divisor, and a length isn't with a volume" {
  expect clashes("a_sm3d = 24 * b_sm3d", "unit sm3d = m^3/d\nsuffix _sm3d = sm3d").size == 1
  litres = "unit L = 0.001 m^3\nconversion L_PER_M3 = L/m^3"
  expect clashes("a_m = 1000 * b_m\na_m3 = 1000 * b_m3", litres) == ["2: assigns L to m^3"]
}

test "a value of unknown unit may be converted on one path, by any number" {
  function = "def f(x, c):\n if c: x = x * NUMBER\n return x\n"
  expect clashes("{function.replace("NUMBER", "24")}a_m3d = f(b_m3h, c)") == []
  expect clashes("{function.replace("NUMBER", "100")}a_kpa = f(b_bar, c) + f(b_kpa, c)") == []
  expect clashes("{function.replace("NUMBER", "1.1")}a_kpa = f(b_bar, c)")
    == ["4: assigns bar to kPa"]
}

// Each scales VALUE by a number, and sets that against GOAL.
const scaling_routes: List<Text> = [
  "GOAL = VALUE SCALED",
  "abs(GOAL - GOAL) < 2 * VALUE SCALED",
  "x = VALUE SCALED\nx + VALUE\nx + GOAL",
  "VALUE SCALED + VALUE SCALED > GOAL",
  "def f(x):\n h = x SCALED\n return x + h\nGOAL = f(VALUE)",
  "def f(x): return x SCALED\nGOAL = f(VALUE)",
  "VALUE SCALED / GOAL > 0.9",
  "GOAL = VALUE SCALED * (1 - cut)",
  "for x in [GOAL, VALUE SCALED]: total += x",
]

// Each whole conversion, and its inverse as someone might write it.
const inverses: List<(Text, Text)> = [
  ("100000", "1e-5"),
  ("100000", "10 ** -5"),
  ("24", "0.04167"),
  ("24", "(1 / 24)"),
  ("60", "0.0166667"),
  ("3600", "2.778e-4"),
  ("86400", "1.1574e-5"),
]

// Pairs that mean the same, with the whole number as N and its inverse as INVERSE.
const spellings: List<(Text, Text)> = [
  ("/ N", "* INVERSE"),
  ("* N", "/ INVERSE"),
  ("/ n", "* k"),
  ("/ n", "* (1 / n)"),
  ("/ n", "* n ** -1"),
  ("* n", "/ k"),
  ("/ n", "/ (1 / k)"),
]

const meetings: List<(Text, Text)> = [
  ("m", "m"),
  ("m", "ft"),
  ("psi", "psi"),
  ("bar", "bar"),
  ("pa", "bar"),
  ("bar", "pa"),
  ("pa", "psi"),
  ("m3d", "m3h"),
  ("m3d", "m3d"),
  ("s", "h"),
]

// A named number that's wrong is reported where it's given, in its own words.
fn verdicts(code: Str) -> List<Text> {
  clashes(code).map(clash => if clash.contains(": uses ") { "a wrong number" } else { clash })
}

test "multiplying by a whole conversion's inverse passes or clashes just as dividing by it does" {
  set_time_limit(120s)
  route = "n = N; k = INVERSE\n{scaling_routes[each(0..scaling_routes.size)]}"
  (plain, inverted) = spellings[each(0..spellings.size)]
  for (whole, inverse) in inverses {
    for (from, to) in meetings {
      codes = [plain, inverted].map(
        scaling => route
          .replace("SCALED", scaling)
          .replace("VALUE", "a_{from}")
          .replace("GOAL", "b_{to}")
          .replace("INVERSE", inverse)
          .replace("N", whole)
      )
      expect (codes[1], verdicts(codes[1])) == (codes[1], verdicts(codes[0]))
    }
  }
}

test "a right line that divides by a constant's value may multiply by its inverse instead" {
  (code, divisor, inverse) = each(
    ("h_m = p_pa / rho_kg_m3 ?", "9.81", "0.102"),
    ("h_m = p_kpa * 1000 / rho_kg_m3 ?", "9.80665", "0.10197"),
    ("v_m3 = mass_kg ?", "1025", "9.756e-4"),
  )

  more = "constant RHO = 1025 kg/m^3"
  expect clashes(code.replace("?", "/ {divisor}"), more) == []
  expect clashes(code.replace("?", "* {inverse}"), more) == []
  expect clashes(code.replace("?", each("* 0.11", "/ {inverse}")), more).size == 1
  expect clashes("a_bar = b_bar * {inverse}", more) == []
}
