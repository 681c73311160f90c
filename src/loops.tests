import ./samples { clashes }

table Reading | code: Str {
  choke       | "choke_bar"
  line        | "line_bar"
  riser       | "riser_psi"
  depth       | "depth_m"
  converted   | "choke_bar * PSI_PER_BAR"
}

table Line | code: Str {
  prints   | "print(x)"
  signs    | "bad = x < 0"
  adds     | "total += x"
  scales   | "total = total + abs(x) * 2"
  limits   | "high = x > limit_bar"
  shares   | "low = floor < x"
  assigns  | "out_psi = x"
  passes   | "check(x)"
  converts | "x = x * PSI_PER_BAR"
  follows  | "step = x - last; last = x"
  guards   | "if x > 0: total += x"
  cleans   | "x.dropna().gt(limit_bar)"
}

table Walk  | header: Str {
  directly  | "for x in xs:"
  numbered  | "for i, x in enumerate(xs):"
  zipped    | "for name, x in zip(names, xs):"
  by_index  | "for i in range(len(xs)):"
  collected | "for x in [y for y in xs]:"
}

const opening = "def check(p_bar): pass\ntotal = 0; floor = 5; last = None"

fn lines_of(code: Str) -> List<Int> { clashes(code).filter_map(clash => clash.cut(':').0.to_int()) }

test "a loop clashes on just the lines where writing it out for each item would" (
  readings: [Reading; 3],
  body: [Line; 3],
  walk: Walk,
) {
  // With items of one unit a loop isn't written out, since it may run any number of times.
  items: List<Text> = readings.map(reading => "{reading.code}") + ["far_ft"]
  statements = body.map(line => "{line.code}")
  written_out = items.map(item => "x = {item}\n{statements.join("\n")}").join("\n")
  expected = lines_of("{opening}\n{written_out}").map(line => (line - 4) % 4)

  first = if walk is :by_index { "x = xs[i]" } else { "pass" }
  looped = "xs = [{items.join(", ")}]\n{walk.header}\n {first}\n {statements.join("\n ")}"
  expect Set.of(lines_of("{opening}\n{looped}").map(line => line - 6)) == Set.of(expected)
}

test "a comprehension clashes just as its list would" (readings: [Reading; 3]) {
  element = each("abs(x)", "x ** 2", "x > limit_bar")
  items = readings.map(reading => "{reading.code}")
  listed = items.map(item => element.replace("x", "({item})")).join(", ")
  expect lines_of("sum({element} for x in [{items.join(", ")}, far_ft])")
    == lines_of("sum([{listed}, {element.replace("x", "far_ft")}])")
}
