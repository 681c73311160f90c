import ./samples { clashes }

test "a tuple keeps a unit for each member" {
  expect clashes("p, d = a_bar, b_m\np, d = d, p\np + c_m\nd + c_psi") == ["4: adds psi to bar"]
  expect clashes("row = (a_bar, b_m)\nrow[0] + c_bar\nrow[-1] + c_ft\nrow[7] + c_s")
    == ["3: adds ft to m"]
  expect clashes(
    "def f(x):\n if x:\n  return x, 0\n return x * 2, b_m\np_bar, d_ft = f(a_bar)"
  ).size == 1
  expect clashes("(a_bar, b_m) < (c_bar, d_ft)") == ["1: compares ft with m"]
  expect clashes("p = a_m\np, *rest = read()\np + b_bar\nrest[0] + c_s") == []
}

test "every member of a labeled list has its unit" {
  expect clashes("ps_bar = [1, a_bar, b_psi]") == ["1: assigns psi to bar"]
  expect clashes("ps = [a_bar, *bs_psi]\n\nps_bar = ps") == ["3: assigns psi to bar"]
  expect clashes("ps_bar += [a_psi]") == ["1: assigns psi to bar"]
  expect clashes("ps_bar[{each("0", "i", "1:")}] = a_psi") == ["1: assigns psi to bar"]
  expect clashes("low, high = limits_bar\nlow < a_psi") == ["2: compares psi with bar"]
}

test "the fields of an unlabeled record needn't agree" {
  expect clashes("row[0] + a_bar\nrow[1] + b_m\nrow[DEPTH] + c_ft\nrow['t'] + d_s") == []
  expect clashes("p, d = row\np + a_bar\nd + b_m") == []
  expect clashes("row = [a_bar] + [b_m]\nfor x in row:\n x + c_bar").size == 1
  expect clashes("row = ('a', 0.098)\np_bar = row[1] * depth_m") == []
}

test "a key's suffix labels its value" {
  expect clashes("row['p_bar'] + row['q_psi']") == ["1: adds psi to bar"]
  expect clashes("\{'p_bar': a_psi, key_m: b_bar, **more}") == ["1: assigns psi to bar"]
  expect clashes("frame['depth_m'] = a_ft") == ["1: assigns ft to m"]
}

test "a loop or a comprehension passes over items of one unit" {
  expect clashes("limits = [1, 2]\nfor x in limits:\n x > a_bar\nlimits[0] > b_psi")
    == ["4: compares psi with bar"]
  expect clashes("ps = [0] * n\nfor i in r:\n ps[i + 1] = a_bar\nps[-1] + b_psi")
    == ["4: adds psi to bar"]
  expect clashes("for p, d in [(a_bar, b_m), (0, c_m)]:\n p + d") == ["2: adds m to bar"]
  expect clashes("x = a_m\nps_psi = [x * 2 for x in xs_bar if x > b_bar]\nx + c_m")
    == ["2: assigns bar to psi"]
}

test "an unlabeled array may be converted in place" {
  expect clashes("ps = xs_bar * 1\nfor i in r:\n ps[i] = ps[i] * 14.5038\nps[0] + a_psi") == []
}

test "nesting doesn't grow without end" {
  expect clashes("x = a_m\n{"x = (x, x)\n".repeat(100)}x") == []
}

test "the columns of a fixed-width line needn't agree" {
  expect clashes("for line in log:\n p_bar = float(line[0:8])\n depth_m = float(line[8:16])") == []
}

// Each reads a field of `$`, and `?` tells the fields apart.
const fields: List<Text> = [
  "$[?]",
  "$[?:1?]",
  "float($[?:])",
  "float($[:?])",
  "int($[-?:])",
  "float($[start:start + ?])",
  "float($[?:1?].strip())",
  "float($.split()[?])",
]

test "two fields of a record are unrelated, however each is read" {
  (first, second) = (fields[each(0..fields.size)], fields[each(0..fields.size)])
  code = "p_bar = {first.replace("?", "1")}\ndepth_m = {second.replace("?", "2")}"
  expect clashes(code.replace("$", "line")) == []
}

test "but a slice of an array has its unit" {
  expect clashes("a_psi = {each("ps_bar[2:5]", "float(ps_bar[:1])")}") == ["1: assigns bar to psi"]
  expect clashes("def steps(xs): return xs[1:] - xs[:-1]\na_psi = steps(ps_bar)")
    == ["2: assigns bar to psi"]
}

test "a list that's changed in place has its new members, and a copy has the old ones" {
  expect clashes("ps = [a_bar, b_psi]\nps[1] = ps[1] / PSI_PER_BAR\nsum(ps)") == []
  expect clashes("ps = [a_bar, b_psi]\nps.pop(0)\nps[0] + c_psi") == []
  expect clashes("ps = [a_bar, b_psi]\nrest = ps.copy(); rest.pop()\nfor p in ps: total_bar += p")
    == ["3: adds psi to bar"]
}
