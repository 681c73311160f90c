import ./main { run_script }
import ./samples { library_clashes, vessel_table }

test "a list that meets an array, or is put in order, has its members checked" {
  expect library_clashes("gauges = [a_bar, b_bar]\ndf['line_psi'] - gauges")
    == ["2: subtracts bar from psi"]
  expect library_clashes("pd.concat([df['a_bar'], df['b_psi']]) > limit_bar")
    == ["1: compares psi with bar"]
  expect library_clashes("highest = sorted([a_bar, b_psi])[-1]") == ["1: compares psi with bar"]
  expect library_clashes("volumes_m3 = np.array(areas_m2) * [a_m, b_m]") == []
}

type Suffix = bar | psi | m

// `$` stands for the members.
const holders: List<Text> = [
  "[$]",
  "($)",
  "[v for v in [$]]",
  "np.array([$])",
  "pd.concat([$])",
  "list([$])[n:]",
]

// Each of these sets every member of xs against `?`.
const meetings: List<Text> = [
  "xs - ?",
  "? - xs",
  "xs % ?",
  "xs > ?",
  "? == xs",
  "0 < xs < ?",
  "xs - [?, ?]",
  "np.maximum(xs, ?)",
  "np.subtract(?, xs)",
  "np.allclose(xs, ?)",
  "np.clip(xs, ?, None)",
  "pd.Series(xs).gt(?)",
]

// And each of these sets them against each other.
const orderings: List<Text> = [
  "sorted(xs)",
  "xs.sort()",
  "np.sort(xs)",
  "np.diff(xs)",
  "np.percentile(xs, 90)",
  "np.nanmedian(xs)",
  "xs.quantile(0.9)",
  "np.max(xs, 0)",
]

test "however values are held, they clash with just those of another unit that they meet" (
  units: [Suffix; 3],
  holder: u8,
  use: u8,
) {
  members = "a_{units[0].name}, b_{units[1].name}"
  opening = "xs = {holders[Int(holder) % holders.size].replace("$", members)}\n"
  meeting = meetings[Int(use) % meetings.size].replace("?", "c_{units[2].name}")
  expect library_clashes("{opening}{meeting}").is_empty() == units.all(unit => unit == units[0])
  expect library_clashes("{opening}{orderings[Int(use) % orderings.size]}").is_empty()
    == (units[0] == units[1])
}

test "a list in a quotient is an array, and in a product it may be one or be repeated" {
  list = each("[a_m, b_m]", "[v for v in vs_m]")
  quotient = each("t_s = $ / cs_ft", "t_s = cs_ft / $")
  expect library_clashes(quotient.replace("$", list))
    == library_clashes(quotient.replace("$", "vs_m"))
  expect library_clashes("as_m2 = {list} * cs_m\nds_m = {list} * n_days") == []
  expect library_clashes("ds_ft = {each("[a_m] * n_days", "{list} * n", "24 * {list}")}") != []
}

test "a row of mixed units may meet another row, a bare number or something unknown" {
  row = each("[a_bar, b_m]", "np.array([a_bar, b_m])")
  use = each("xs - np.array([c_bar, d_m])", "xs > 0", "xs - ys", "sorted(xs, key=f)", "xs * 2")
  expect library_clashes("xs = {row}\n{use}") == []
  expect library_clashes("xs = np.array([a_bar, b_psi]) * factors\nxs > limit_bar") == []
  expect library_clashes("rows = [('p', a_bar), ('d', b_m)]\nsorted(rows); rows.sort()") == []
}

test "stacked columns only meet along the first axis" {
  call = each("np.diff($, ?)", "np.percentile($, 90, ?)", "np.sort($, ?)", "np.max($, ?)")
  expect library_clashes(call.replace("$", "[as_bar, bs_m]").replace("?", "axis=1")) == []
  expect library_clashes(call.replace("$", "[as_bar, bs_m]").replace("?", "axis=0")).size == 1
}

test "what numpy appends is checked" {
  expect library_clashes("top = np.append(a_bar, b_psi).max()") == ["1: compares psi with bar"]
}

test "an appended array is reported just as a concatenated one" (units: [Suffix; 3], use: u8) {
  (first, second) = ("a_{units[0].name}", "b_{units[1].name}")
  uses = meetings + orderings + ["xs.max()", "d_bar = xs", "for x in xs: x + ?"]
  code = uses[Int(use) % uses.size].replace("?", "c_{units[2].name}")
  for (appended, joined) in [
    ("np.append($, ?)", "np.concatenate([$, ?])"),
    ("np.append($, [0, ?])", "np.concatenate([$, ?])"),
    ("np.append(np.append([], $), values=?)", "np.concatenate([$, ?])"),
    ("np.append(arr=$, values=?)", "np.concatenate([$, ?])"),
    ("np.append($, ?, 1)", "np.concatenate([$, ?], 1)"),
    ("np.append($, ?, axis=1)", "np.concatenate([$, ?], axis=1)"),
  ] {
    found = [appended, joined].map(call => {
      library_clashes("xs = {call.replace("$", first).replace("?", second)}\n{code}")
    })

    expect (appended, found[0]) == (appended, found[1])
  }
}

// Each prints `$` and then `?`, with a format that isn't known to be a text.
const printings: List<Text> = [
  "print(FMT % $); print(FMT % ?)",
  "print(FMT % $ + FMT % ?)",
  "print(FMT % ($,), FMT % (?, ?), FMT % ($, ?))",
  "print((FMT * n) % $, (FMT * n) % ?)",
  "print(config.fmt % $ + config.fmt % ?)",
  "row = \{'a_bar': FMT % $, 'b_m': FMT % ?}",
  "row = \{'a_bar': FMT % read(), 'b_m': FMT % read()}",
  "x, y = read(), read(); print(FMT % x, FMT % y); x + $; y + ?",
  "for x in [$, ?]: print(FMT % x)",
  "def show(x): print(FMT % x)\nshow($); show(?)",
  "def show(fmt, x): print(fmt % x)\nshow(FMT, $); show(FMT, ?)",
]

test "a % never ties two values together through a left side of unknown unit" (units: [Suffix; 2]) {
  for opening in ["from config import FMT", "FMT = read()", "pass"] {
    for printing in printings {
      code = printing.replace("$", "a_{units[0].name}").replace("?", "b_{units[1].name}")
      expect (code, library_clashes("{opening}\n{code}")) == (code, [])
    }
  }
}

test "a remainder is still checked where that gives its left side no unit" {
  expect library_clashes("a_m % x\nx + b_ft") == ["2: adds ft to m"]
  expect library_clashes("(x * a_m) % (x * b_ft)") == ["1: takes a remainder by ?*ft of ?*m"]
  expect library_clashes("100 % a_m + b_ft") == ["1: adds ft to m"]
  expect library_clashes("y = x % 60\nx + a_s\ny + b_m") == ["3: adds m to s"]
}

test "printing isn't reported, and what's appended is" {
  code = """
    import numpy as np
    from config import FMT
    print(FMT % p_bar)
    print(FMT % q_m3d)
    top = np.append(a_bar, b_psi).max()
    """
  ran = run_script(code, vessel_table())
  expect ran.exit == 1
  expect ran.out == """
    a.py:5: compares psi with bar
        top = np.append(a_bar, b_psi).max()
      `a_bar` is bar
        a.py:5: a_bar has the suffix _bar
      `b_psi` is psi
        a.py:5: b_psi has the suffix _psi
      suggestion: multiply `b_psi` by 1 / PSI_PER_BAR
        that factor is exactly 8896443230521/129032000000000, or about 0.0689476

    1 clash in 1 script

    """
}
