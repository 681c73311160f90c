import ./samples { clashes }

test "adding or comparing different units is reported, even when both are pressures" {
  expect clashes("a_bar + b_psi") == ["1: adds psi to bar"]
  expect clashes("a_bpd - b_m3d") == ["1: subtracts m^3/d from bbl/d"]
  expect clashes("a_m % b_ft") == ["1: takes a remainder by ft of m"]
  expect clashes("a_m {each("<", "<=", "==", "!=", ">", ">=")} b_bar") == ["1: compares bar with m"]
  expect clashes("a_m < 5 < b_ft") == ["1: compares ft with m"]
  expect clashes("a_bar += b_psi") == ["1: adds psi to bar"]
  expect clashes("a_bar: float = -b_psi") == ["1: assigns psi to bar"]
}

test "the same unit isn't reported, however it's spelled" {
  expect clashes("p_pa = rho_kg_m3 * G * depth_m + top_pa") == []
  expect clashes("p_psi = p_bar * PSI_PER_BAR\nq_m3h = q_bpd / BBL_PER_M3 / HOURS_PER_DAY") == []
  expect clashes("rho_kg_m3 * G * depth_m + top_bar") == ["1: adds bar to Pa"]
}

test "strings, `is` and `in` have no units" {
  expect clashes("a_m is b_ft\na_m in b_ft\n'%f' % a_m + '%f' % b_ft") == []
  expect clashes("f'\{a_m + b_ft}'") == ["1: adds ft to m"]
}

test "`in` compares with each member of a list that's written out" {
  expect clashes("a_m in (1, b_m, c_ft)") == ["1: compares ft with m"]
  expect clashes("a_m + b_ft not in []") == ["1: adds ft to m"]
}

test "units are inferred forward and backward through assignments" {
  expect clashes("p = a_bar\nq = p / 2\nq + b_psi") == ["3: adds psi to bar"]
  expect clashes("limit = 200\nx = limit\nx > a_bar\nlimit > b_psi") == ["4: compares psi with bar"]
  expect clashes("p_bar = gradient * depth_m\np_bar = gradient * depth_ft")
    == ["2: assigns ft*bar/m to bar"]
}

test "a variable that's given a new value gets a new unit" {
  expect clashes("p = a_bar\np = p * PSI_PER_BAR\np + b_psi\np = depth_m\np + c_m") == []
  expect clashes("a = b = 0\na + x_m\nb + y_ft") == []
}

test "too little evidence isn't a clash, but sides that can never agree are" {
  expect clashes("x * y + a_bar\nx + b_m\nz ** n + c_ft") == []
  expect clashes("x * a_m + x * b_ft") == ["1: adds ?*ft to ?*m"]
  expect clashes("x + x / b_s") == ["1: adds ?/s to ?"]
}

test "exponents are exact" {
  expect clashes("side_m = volume_m3 ** (1 / 3)\nside_m = (a_m ** 0.1) ** 10") == []
  expect clashes("side_m = volume_m3 ** 0.333") == ["1: assigns m^(999/1000) to m"]
  expect clashes("a_bar ** -0.5 + b_psi ** -0.5") == ["1: adds 1/psi^(1/2) to 1/bar^(1/2)"]
  expect clashes("a_m ** (1 / 0) + b_ft\na_m ** 9 ** 9 ** 9 + b_ft") == []
  expect clashes("a_m = 2 ** n * b_ft") == ["1: assigns ft to m"]
}

test "one clash doesn't hide the next" {
  expect clashes("x = a_bar + b_psi\nx + c_m") == ["1: adds psi to bar", "2: adds m to bar"]
}

test "a type or infinity doesn't tie two units together" {
  expect clashes("df = df.astype(\{'p_bar': float, 'depth_m': float})") == []
  expect clashes("from math import inf\na_bar < inf\nb_m < inf") == []
}

const blanks: List<Text> = ["np.nan", "-math.inf", "float('inf')", "float('NaN')", "pd.NA"]

test "what isn't an amount suits every unit, under any name" {
  (opening, name) = each(
    ("pass", each("float", "int", "str", "object", "max", "sum")),
    ("from numpy import inf, nan", each("inf", "nan")),
    ("from math import *", each("inf", "nan")),
    ("from math import inf as BIG", "BIG"),
    ("BIG = {blanks[each(0..blanks.size)]}", "BIG"),
  )

  use = each("\{'a_bar': $, 'b_m': $}", "f(a_bar=$, b_m=$)", "a_bar < $; b_m < $")
  expect clashes("import math, numpy as np; {opening}\n{use.replace("$", name)}") == []
}

test "a variable that only starts as infinity has one unit" {
  code = each(
    "for p in ps:\n if a_psi < best: best = b_bar",
    "def f():\n global best\n best = b_bar\nf(); best < a_psi",
    "def f(p): return p < best\nf(b_bar); best = a_psi; f(b_bar)",
  )

  expect clashes("best = float('inf')\n{code}").size == 1
}
