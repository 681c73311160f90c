import ./main { run_script }
import ./samples { clashes, library_clashes, pascals, vessel_table }

test "min, max, sum and their like combine their arguments" {
  expect library_clashes(
    "{each("max", "min", "np.maximum", "math.isclose", "range", "np.linspace")}(a_m, b_ft)"
  ) == ["1: compares ft with m"]
  expect library_clashes("{each("sum", "np.mean", "math.fsum")}([a_bar, 2, b_psi])")
    == ["1: adds psi to bar"]
  expect library_clashes("np.clip(a_m, 0, b_ft)") == ["1: compares ft with m"]
  expect library_clashes("math.hypot(a_m, b_ft)\na_m.add(b_ft)")
    == ["1: adds ft to m", "2: adds ft to m"]
  expect library_clashes("np.where(c, a_m, b_ft)") == ["1: may give ft in place of m"]
  expect library_clashes("max([a_m, b_ft], key=f)") == []
}

test "a result keeps its argument's unit" {
  expect library_clashes(
    "a_psi = {each("abs", "float", "np.array", "sorted", "max", "sum")}(xs_bar)"
  ) == ["1: assigns bar to psi"]
  expect library_clashes("a_psi = round(frame['p_bar'].values.mean(), digits)")
    == ["1: assigns bar to psi"]
  expect library_clashes("a_psi = row.get('p_bar', 0)") == ["1: assigns bar to psi"]
  expect library_clashes("a_psi = np.interp(d_ft, ds_m, ps_bar)")
    == ["1: compares m with ft", "1: assigns bar to psi"]
}

test "roots and powers are exact" {
  expect library_clashes("v_m_s = math.sqrt(2 * G * h_m)\na_m = np.cbrt(b_m3)\nc_m2 = pow(a_m, 2)")
    == []
  expect library_clashes("from math import sqrt as root, pi\na_m = root(b_ft2 / pi)")
    == ["2: assigns ft to m"]
  expect library_clashes("a_m = math.pi * np.square(b_m)") == ["1: assigns m^2 to m"]
}

test "counts and logarithms are pure numbers, which can also stand alone" {
  expect library_clashes("n = len(xs)\na_psi = sum(xs_bar) / (n - 1)") == ["2: assigns bar to psi"]
  expect library_clashes("a_bar = math.exp(math.log(b_psi))\nfor t_s in range(len(xs)):\n pass")
    == []
}

test "zip and enumerate keep each list's unit" {
  expect library_clashes("\nfor i, (p, d) in enumerate(zip(ps_bar, ds_m)):\n i + a_s\n p + d")
    == ["4: adds m to bar"]
}

test "a list has the units of what's appended to it" {
  expect library_clashes("ps = []\nfor x in xs_bar:\n if x:\n  ps.append(x)\nmax(ps) > a_psi")
    == ["5: compares psi with bar"]
  row = "row = []\nrow.append(a_bar)\nrow.extend([b_psi])\n"
  expect library_clashes("{row}row[0] + c_m") == []
  expect library_clashes("{row}sum(row)") == ["4: adds psi to bar"]
  expect library_clashes("ps_bar.append(a_psi)") == ["1: assigns psi to bar"]
}

test "a script's own function comes before a builtin" {
  expect library_clashes("pass\ndef max(a, b):\n return a\nmax(a_m, b_s)\nother.sqrt(a_m) + b_s")
    == []
}

test "the usual ways to use math, numpy and pandas are checked" {
  expect library_clashes("from math import *\narea_m2 = pi * bore_ft ** 2 / 4")
    == ["2: assigns ft^2 to m^2"]
  expect library_clashes("depths_m = np.r_[0, tops_m]\ndepths_m + a_ft") == ["2: adds ft to m"]
  expect library_clashes("df['p_bar'].mul(0.9) > rating_psi") == ["1: compares psi with bar"]
  expect library_clashes("max(ps_bar, default=a_psi)") == ["1: may give psi in place of bar"]
  expect library_clashes("row.get('p_bar', a_psi)") == ["1: may give psi in place of bar"]
}

// Each is code that uses a library, and the plain Python that means the same for units.
const equivalents: List<(Text, Text)> = [
  ("from math import *; pi * $ + ?", "3.14 * $ + ?"),
  ("from numpy import *; e * $ + ?", "2.7 * $ + ?"),
  ("from scipy import constants; x_bar = constants.atm; x_bar + ?", "x_bar + ?"),
  ("x_bar = np.r_[0, 1]; x_bar + ?", "x_bar + ?"),
  ("np.absolute($) + ?", "abs($) + ?"),
  ("np.float64($) + ?", "float($) + ?"),
  ("np.fmax($, ?)", "max($, ?)"),
  ("np.fmin($, ?)", "min($, ?)"),
  ("np.greater($, ?)", "$ > ?"),
  ("np.less_equal($, ?)", "$ <= ?"),
  ("x_m = np.multiply($, ?)", "x_m = $ * ?"),
  ("x_m = np.divide($, ?)", "x_m = $ / ?"),
  ("x_m = $.mul(?)", "x_m = $ * ?"),
  ("x_m = $.div(other=?)", "x_m = $ / ?"),
  ("x_psi = $.multiply(14.5038)", "x_psi = $ * 14.5038"),
  ("math.isclose($, 1, abs_tol=?)", "$ < ?"),
  ("np.allclose($, 1, atol=?)", "$ < ?"),
  ("np.interp(t, ts, $, left=?)", "$ if c else ?"),
  ("max($, default=?)", "$ if c else ?"),
  ("min($, key=f, default=?)", "$ if c else ?"),
  ("row.get('$', ?)", "$ if c else ?"),
  ("row.pop('$', ?)", "$ if c else ?"),
  ("row.setdefault('$', ?)", "$ if c else ?"),
  ("row.pop('$') + ?", "row['$'] + ?"),
]

test "a library's function or constant is reported just as the plain Python would be" {
  (library, plain) = equivalents[each(0..equivalents.size)]
  (first, second) = (each("a_bar", "a_m"), each("b_bar", "b_psi"))
  expect library_clashes(library.replace("$", first).replace("?", second))
    == library_clashes(plain.replace("$", first).replace("?", second))
}

test "one default or tolerance may serve for several units" {
  use = each("row.get('$', SMALL)", "max($, default=SMALL)", "np.isclose($, 1, atol=SMALL)")
  expect library_clashes("SMALL = 1e-9; {use.replace("$", "a_bar")}; {use.replace("$", "b_m")}")
    == []
}

test "numpy from an unseen script isn't taken for the data" {
  expect clashes("from common import *\na_bar = np.abs(x_bar)\nb_m = np.abs(y_m)") == []
}

test "wherever a module comes from, its calls have nothing to do with each other" {
  opening = each(
    "from common import *",
    "from common import $",
    "try: import numpy as $\nexcept ImportError: $ = None",
    "$ = load()",
  )

  (module, function) = (each("np", "stats"), each("abs", "mean", "max", "median", "array"))
  calls = "a_bar = $.{function}(x_bar)\nb_m = $.{function}(y_m)"
  expect clashes("{opening}\n{calls}".replace("$", module)) == []
  expect clashes("{opening}\n{calls}\nc_psi = $.{function}(x_bar)".replace("$", "np")).size == 1
}

test "a value that only looks like a module or a text is still checked" {
  expect clashes("pd = a_bar - b_bar\npd.max() > c_psi") == ["2: compares psi with bar"]
  expect library_clashes("line = '12 34'\nfloat(line[:2]) + a_bar > c_psi")
    == ["2: compares psi with bar"]
  expect library_clashes("a_bar.float() > c_psi") == ["1: compares psi with bar"]
}

test "a limit of clip and an absolute tolerance need the data's unit" {
  code = """
    import numpy as np
    a = np.clip(whp_bar, 0, topo_psi)
    b_m3d = np.interp(p_bar, ps_bar, qs_m3d)
    c = np.isclose(a_psi, b_psi, atol=tol_bar)
    """
  ran = run_script(code, vessel_table(pascals))
  expect ran.exit == 1
  expect ran.out == """
    a.py:2: compares psi with bar
        a = np.clip(whp_bar, 0, topo_psi)
      `whp_bar` is bar
        a.py:2: whp_bar has the suffix _bar
      `topo_psi` is psi
        a.py:2: topo_psi has the suffix _psi
      suggestion: multiply `topo_psi` by 1 / PSI_PER_BAR
        that factor is exactly 8896443230521/129032000000000, or about 0.0689476

    a.py:4: compares bar with psi
        c = np.isclose(a_psi, b_psi, atol=tol_bar)
      `a_psi` is psi
        a.py:4: a_psi has the suffix _psi
      `tol_bar` is bar
        a.py:4: tol_bar has the suffix _bar
      suggestion: multiply `tol_bar` by PSI_PER_BAR
        that factor is exactly 129032000000000/8896443230521, or about 14.5038

    2 clashes in 1 script

    """
}
