import ./samples { clashes }

test "a tuple keeps a unit for each member" {
  expect clashes("p, d = a_bar, b_m\np, d = d, p\np + c_m\nd + c_psi") == ["4: adds psi to bar"]
  expect clashes("row = (a_bar, b_m)\nrow[0] + c_bar\nrow[-1] + c_ft\nrow[7] + c_s")
    == ["3: adds ft to m"]
  expect clashes(
    "def f(x):\n if x:\n  return x, 0\n return x * 2, b_m\np_bar, d_ft = f(a_bar)"
  ).size == 1
  expect clashes("(a_bar, b_m) < (c_bar, d_ft)") == ["1: compares ft with m"]
  expect clashes("p = a_m\np, *rest = read()\np + b_bar\nrest[0] + c_s") == []
}

test "every member of a labeled list has its unit" {
  expect clashes("ps_bar = [1, a_bar, b_psi]") == ["1: assigns psi to bar"]
  expect clashes("ps = [a_bar, *bs_psi]\n\nps_bar = ps") == ["3: assigns psi to bar"]
  expect clashes("ps_bar += [a_psi]") == ["1: assigns psi to bar"]
  expect clashes("ps_bar[{each("0", "i", "1:")}] = a_psi") == ["1: assigns psi to bar"]
  expect clashes("low, high = limits_bar\nlow < a_psi") == ["2: compares psi with bar"]
}

test "the fields of an unlabeled record needn't agree" {
  expect clashes("row[0] + a_bar\nrow[1] + b_m\nrow[DEPTH] + c_ft\nrow['t'] + d_s") == []
  expect clashes("p, d = row\np + a_bar\nd + b_m") == []
  expect clashes("row = [a_bar] + [b_m]\nfor x in row:\n x + c_bar").size == 1
  expect clashes("row = ('a', 0.098)\np_bar = row[1] * depth_m") == []
}

test "a key's suffix labels its value" {
  expect clashes("row['p_bar'] + row['q_psi']") == ["1: adds psi to bar"]
  expect clashes("\{'p_bar': a_psi, key_m: b_bar, **more}") == ["1: assigns psi to bar"]
  expect clashes("frame['depth_m'] = a_ft") == ["1: assigns ft to m"]
}

test "a loop or a comprehension passes over items of one unit" {
  expect clashes("limits = [1, 2]\nfor x in limits:\n x > a_bar\nlimits[0] > b_psi")
    == ["4: compares psi with bar"]
  expect clashes("ps = [0] * n\nfor i in r:\n ps[i + 1] = a_bar\nps[-1] + b_psi")
    == ["4: adds psi to bar"]
  expect clashes("for p, d in [(a_bar, b_m), (0, c_m)]:\n p + d") == ["2: adds m to bar"]
  expect clashes("x = a_m\nps_psi = [x * 2 for x in xs_bar if x > b_bar]\nx + c_m")
    == ["2: assigns bar to psi"]
}

test "an unlabeled array may be converted in place" {
  expect clashes("ps = xs_bar * 1\nfor i in r:\n ps[i] = ps[i] * 14.5038\nps[0] + a_psi") == []
}

test "nesting doesn't grow without end" {
  expect clashes("x = a_m\n{"x = (x, x)\n".repeat(100)}x") == []
}

test "the columns of a fixed-width line needn't agree" {
  expect clashes("for line in log:\n p_bar = float(line[0:8])\n depth_m = float(line[8:16])") == []
}

// Each reads a field of `$`, and `?` tells the fields apart.
const fields: List<Text> = [
  "$[?]",
  "$[?:1?]",
  "float($[?:])",
  "float($[:?])",
  "int($[-?:])",
  "float($[start:start + ?])",
  "float($[?:1?].strip())",
  "float($.split()[?])",
]

test "two fields of a record are unrelated, however each is read" {
  (first, second) = (fields[each(0..fields.size)], fields[each(0..fields.size)])
  code = "p_bar = {first.replace("?", "1")}\ndepth_m = {second.replace("?", "2")}"
  expect clashes(code.replace("$", "line")) == []
}

test "but a slice of an array has its unit" {
  expect clashes("a_psi = {each("ps_bar[2:5]", "float(ps_bar[:1])")}") == ["1: assigns bar to psi"]
  expect clashes("def steps(xs): return xs[1:] - xs[:-1]\na_psi = steps(ps_bar)")
    == ["2: assigns bar to psi"]
}

test "a list that's changed in place has its new members, and a copy has the old ones" {
  expect clashes("ps = [a_bar, b_psi]\nps[1] = ps[1] / PSI_PER_BAR\nsum(ps)") == []
  expect clashes("ps = [a_bar, b_psi]\nps.pop(0)\nps[0] + c_psi") == []
  expect clashes("ps = [a_bar, b_psi]\nrest = ps.copy(); rest.pop()\nfor p in ps: total_bar += p")
    == ["3: adds psi to bar"]
}

type Pressure = bar | psi

type Change = set(u8, Pressure) | convert(u8) | pop(u8) | pop_last | delete(u8) | change_a_copy(u8)

fn other_than(unit: Pressure) -> Pressure {
  if unit is :bar { :psi } else { :bar }
}

fn conversion_of(unit: Pressure) -> Str {
  if unit is :bar { "* 14.5038" } else { "/ 14.5038" }
}

const copies: List<Text> = ["xs.copy()", "list(xs)", "xs[:]", "xs + []", "[*xs]"]

// Makes the change to the model, and returns its Python.
fn Change.apply(self, edit units: List<Pressure>) -> Text {
  match self {
    :set(at, unit) => {
      units[Int(at) % units.size] = unit
      "xs[{Int(at) % units.size}] = c_{unit.name}"
    }
    :convert(position) => {
      at = Int(position) % units.size
      units[at] = other_than(units[at])
      "xs[{at}] = xs[{at}] {conversion_of(other_than(units[at]))}"
    }
    :pop(position) | :delete(position) => {
      at = Int(position) % units.size
      _ = units.remove(at)
      if self is :pop(_) { "xs.pop({at})" } else { "del xs[{at - units.size - 1}]" }
    }
    :pop_last => {
      _ = units.pop()
      "xs.pop()"
    }
    :change_a_copy(way) => "ys = {copies[Int(way) % copies.size]}; ys[0] = 0; ys.pop()"
  }
}

test "after any changes at fixed positions, a list is checked by the members that it has" (
  start: [Pressure; 4],
  changes: [Change; 3],
) {
  var units: List<Pressure> = copy start[..]
  var code = "xs = [{units.map(unit => "a_{unit.name}").join(", ")}]"
  for change in changes { code.add("\n{change.apply(edit units)}") }
  expect clashes("{code}\nsum(xs)").is_empty() == units.all(unit => unit == units[0])
  expect clashes("{code}\nfor x in xs: total_bar += x").is_empty() == not units.has(:psi)
  expect clashes("{code}\nxs[0] + b_bar").is_empty() == (units[0] is :bar)
  expect clashes("{code}\nxs.pop() + b_bar").is_empty() == (units.last() == :bar)
}

test "a list or an array that's converted or emptied in place has just its new unit" {
  start = each("[a_psi, b_psi]", "[p for p in ps_psi]")
  change = each(
    "for i in range(len(xs)): xs[i] = xs[i] / PSI_PER_BAR",
    "for i, x in enumerate(xs): xs[i] = x / 14.5038",
    "xs[:] = [x / PSI_PER_BAR for x in xs]",
    "xs = np.array(xs); xs[:] = xs / PSI_PER_BAR",
    "xs.clear(); xs.append(c_bar)",
  )

  expect clashes("xs = {start}\n{change}\nsum(xs) + d_bar") == []
  expect clashes("xs = {start}\n{change}\nsum(xs) + d_psi") != []
}

test "filling a parameter in place says what unit it has" {
  expect clashes("def fill(out): out[:] = a_bar\nfill(bs_psi)") == ["2: passes psi for bar"]
}

test "a list whose change can't be followed keeps its members, but not their positions" {
  change = each("xs.reverse()", "xs.sort(key=f)", "xs.pop(k)", "xs.remove(v)", "del xs[:k]")
  expect clashes("xs = [a_bar, b_psi]\n{change}\nxs[0] + c_psi") == []
  expect clashes("xs = [a_bar, b_psi]\n{change}\nsum(xs)") == ["3: adds psi to bar"]
  expect clashes("xs = [a_bar] * n\nfor i in r: xs[i] = b_psi\nsum(xs)") == ["3: adds psi to bar"]
}
