import ./main { run_script }
import ./samples { clashes, pascals, vessel_table }

table Reading | code: Str {
  choke       | "choke_bar"
  line        | "line_bar"
  riser       | "riser_psi"
  depth       | "depth_m"
  converted   | "choke_bar * PSI_PER_BAR"
}

table Line | code: Str {
  prints   | "print(x)"
  signs    | "bad = x < 0"
  adds     | "total += x"
  scales   | "total = total + abs(x) * 2"
  limits   | "high = x > limit_bar"
  shares   | "low = floor < x"
  assigns  | "out_psi = x"
  passes   | "check(x)"
  converts | "x = x * PSI_PER_BAR"
  follows  | "step = x - last; last = x"
  guards   | "if x > 0: total += x"
  cleans   | "x.dropna().gt(limit_bar)"
}

table Walk  | header: Str {
  directly  | "for x in xs:"
  numbered  | "for i, x in enumerate(xs):"
  zipped    | "for name, x in zip(names, xs):"
  by_index  | "for i in range(len(xs)):"
  collected | "for x in [y for y in xs]:"
}

const opening = "def check(p_bar): pass\ntotal = 0; floor = 5; last = None"

fn lines_of(code: Str) -> List<Int> { clashes(code).filter_map(clash => clash.cut(':').0.to_int()) }

test "a loop clashes on just the lines where writing it out for each item would" (
  readings: [Reading; 3],
  body: [Line; 3],
  walk: Walk,
) {
  // With items of one unit a loop isn't written out, since it may run any number of times.
  items: List<Text> = readings.map(reading => "{reading.code}") + ["far_ft"]
  statements = body.map(line => "{line.code}")
  written_out = items.map(item => "x = {item}\n{statements.join("\n")}").join("\n")
  expected = lines_of("{opening}\n{written_out}").map(line => (line - 4) % 4)

  first = if walk is :by_index { "x = xs[i]" } else { "pass" }
  looped = "xs = [{items.join(", ")}]\n{walk.header}\n {first}\n {statements.join("\n ")}"
  expect Set.of(lines_of("{opening}\n{looped}").map(line => line - 6)) == Set.of(expected)
}

test "a comprehension clashes just as its list would" (readings: [Reading; 3]) {
  element = each("abs(x)", "x ** 2", "x > limit_bar")
  items = readings.map(reading => "{reading.code}")
  listed = items.map(item => element.replace("x", "({item})")).join(", ")
  expect lines_of("sum({element} for x in [{items.join(", ")}, far_ft])")
    == lines_of("sum([{listed}, {element.replace("x", "far_ft")}])")
}

const losses = "losses = [choke_bar, riser_psi]; total = 0\n"

test "a mixed list is followed however it's built, nested or walked" {
  code = each(
    "for x in sorted(losses, key=rank):\n total += x",
    "xs = []; xs.append(a_bar); xs.append(b_psi)\nfor x in xs: total += x",
    "for xs in [[a_bar], [b_bar, c_psi]]:\n for x in xs: total += x",
    "for name, x in [('choke', a_bar), ('riser', b_psi)]:\n total += x",
    "for i in range(1, len(losses)):\n losses[i] - losses[i - 1]",
    "for i, _ in enumerate(losses, start=1):\n total += losses[i - 1]",
    "for x, top in zip(losses, tops_bar):\n x > top",
    "for x in [-a_bar, -b_psi]:\n total += x",
    "for x in [read(), choke_bar]:\n x > top_psi",
    "pass\nmax(x for xs in [losses] for x in xs if x > 0)",
    "pass\nfor p_bar in losses: pass",
    "def add(a, b): return sum(x for x in (a, b))\nadd(a_bar, b_psi)",
  )

  expect lines_of("{losses}{code}") == [3]
}

test "each item may be converted by its own factor" {
  code = each(
    "for p, k in [(choke_bar, 14.5038), (riser_psi, 1)]: total += p * k",
    "for p, k in zip(losses, [PSI_PER_BAR, 1]): total_psi += p * k",
    "ks = [14.5038, 1]\nfor p, k in zip(losses, ks): total_psi += p * k",
    "for i, p in enumerate(losses): total_psi += p * ks[i]",
    "for name, p in zip(names, losses): total_psi += p * ks[name]",
    "ks = [PSI_PER_BAR, 1]\ntotal_psi = sum(losses[i] * ks[i] for i in range(len(losses)))",
    "for p, top in zip(losses, [top_bar, top_psi]): p > top",
  )

  expect clashes("{losses}{code}") == []
}

test "a wrong factor, and a clash that no item causes, are each reported once" {
  expect clashes("for p, k in [(a_bar, 14.7), (b_psi, 1)]: total_psi += p * k")
    == ["1: uses 14.7 as the conversion psi/bar"]
  expect clashes("{losses}for x in losses: k = 1.1; a_psi = b_bar * k; a_m + b_ft")
    == ["2: adds ft to m", "2: uses 1.1 as the conversion psi/bar"]
  expect clashes("{losses}for i, x in enumerate(losses): ys[i] + a_m; ys[i] + b_ft")
    == ["2: adds ft to m"]
}

test "a loop may collect mixed items in a set" {
  collecting = "{losses}seen = set()\nfor x in losses: seen.add(x)\n"
  expect clashes(collecting) == []
  expect clashes("{collecting}sum(seen)") == ["4: adds psi to bar"]
}

test "break and continue end a pass as they would in Python" {
  expect clashes("{losses}for x in losses:\n total += x\n break") == []
  expect clashes("{losses}for x in losses:\n if x < 0: break\nprint(x)") == []
  expect lines_of("{losses}for x in losses:\n if x < 0: continue\n x > top_bar") == [4]
}

test "deeply nested loops don't take a pass for every combination" {
  set_time_limit(120s)
  clauses = List.filled_by(30, level => "for x{level} in losses").join(" ")
  expect lines_of("{losses}[x29 > top_bar {clauses}]") == [2]
  squares = "losses = [x for x in losses for y in losses]; ".repeat(12)
  expect Set.of(lines_of("{losses}{squares}sum(losses)")) == Set.of([2])
}

const rows = "rows = [(choke_bar, 'bar', True), (riser_psi, 'psi', False)]; total = 0\n"

test "each item may be converted on a branch of its own" {
  body = each(
    "if unit == 'bar': p = p * PSI_PER_BAR\n total_psi += p",
    "if unit not in ('psi', 'psig'): total += p * 14.5038\n else: total += p",
    "total += p * PSI_PER_BAR if is_metric else p",
    "if not is_metric: continue\n total_bar += p",
    "if i != 0: p /= PSI_PER_BAR\n total += p",
    "match unit:\n  case 'bar': q = p * PSI_PER_BAR\n  case _: q = p\n total += q",
  )

  expect clashes("{rows}for i, (p, unit, is_metric) in enumerate(rows):\n {body}") == []
  expect clashes("{rows}sum(p for p, unit, _ in rows if unit == 'bar')") == []
}

test "a branch is checked for the items that may take it, and even if none does" {
  header = "{rows}for p, unit, _ in rows:\n"
  expect lines_of(
    "{header} if {each("unit == 'psi'", "unit in wanted", "unit != 0")}: total_bar += p"
  ) == [3]
  expect lines_of("{header} if unit == 'kpa': a_m + b_ft; total += p") == [3]
  expect lines_of("{header} unit = read()\n if unit == 'bar': total_bar += p") == [4]
  expect lines_of("{header} n = 0; n += k\n if n == 1: total_bar += p") == [4]
  expect lines_of("{rows}[a_m + b_ft for p, unit, _ in rows if unit == 'kpa']") == [2]
}

test "a loop doesn't see the items that were sliced off, replaced or removed" {
  code = each(
    "xs = [d_m, a_bar, b_bar, t_s][1:-1]",
    "xs = [a_bar, b_psi]; xs = xs[:1]",
    "xs = [a_bar, d_m, b_bar][::2]",
    "xs = [a_bar, b_psi]; xs[1] /= PSI_PER_BAR",
    "xs = [a_psi, b_psi]\nfor i in range(2): xs[i] = xs[i] / PSI_PER_BAR",
    "xs = [a_bar, b_psi]\nfor i, x in enumerate(xs): xs[i] = x * ks[i]",
    "xs = [d_m, a_bar]; {each("xs.pop(0)", "xs.remove(d_m)", "del xs[0]")}",
  )

  expect clashes("{code}\nfor {each("x in xs", "i, x in enumerate(xs)")}: total_bar += x") == []
}

test "but it sees those that are left" {
  code = each("xs = xs[1:]", "xs = xs[::-1]", "xs = xs[n:]", "xs[0] = c_bar", "xs[i] = c_psi")
  expect lines_of("xs = [a_bar, b_psi, b_bar]; {code}\nfor x in xs: total_bar += x") == [2]
}

test "rows that are gathered under a condition don't double in each pass" {
  items = "a_bar, b_psi, ".repeat(30)
  gathering = "rows = []\nfor x in [{items}]:\n if x: rows += [('p', x)]\n"
  expect lines_of("{gathering}for _, p in rows: total_bar += p") == [4]
}

test "a function's loop sees the mixed items that it's given" {
  adding = "{losses}def add(xs):\n for x in xs: total += x\n"
  expect clashes("{adding}add(losses); add([a_bar, b_bar]); add([a_m, b_m])")
    == ["3: adds psi to bar"]
  expect clashes("{adding}def outer(ys): add(xs=ys)\nouter(losses)") == ["3: adds psi to bar"]
  expect clashes("{losses}def show(xs):\n for x in xs: print(x)\nshow(losses)") == []
  expect clashes("{losses}def f(xs_bar):\n for x in xs_bar: x + a_bar\nf(losses)")
    == ["4: passes psi for bar"]
}

test "following a list into a function ends, even if it recurs or the calls fan out" {
  expect clashes("{losses}def f(xs): return f(xs + [a_m]) or f(xs[1:])\nf(losses)") == []
  calls = List.filled_by(40, n => "def f{n + 1}(xs): f{n}(xs); f{n}(xs)").join("\n")
  expect clashes("{losses}def f0(xs): sum(xs)\n{calls}\nf40(losses)") == ["2: adds psi to bar"]
}

test "a loop that adds different units names the items, and cites its own line" {
  code = """
    losses = [choke_bar, riser_psi]
    total = 0
    for loss in losses:
        total += loss
    """
  ran = run_script(code, vessel_table())
  expect ran.exit == 1
  expect ran.out == """
    a.py:4: adds psi to bar
        total += loss
      `choke_bar` is bar
        a.py:1: losses = [choke_bar, riser_psi]
        a.py:1: choke_bar has the suffix _bar
        a.py:3: for loss in losses:
      `riser_psi` is psi
        a.py:1: losses = [choke_bar, riser_psi]
        a.py:1: riser_psi has the suffix _psi
        a.py:3: for loss in losses:
      suggestion: multiply `riser_psi` by 1 / PSI_PER_BAR
        that factor is exactly 8896443230521/129032000000000, or about 0.0689476

    1 clash in 1 script

    """
}

test "a loop may print mixed items, compare them with a number or convert each" {
  code = """
    for reading in [choke_bar, riser_psi, depth_m]:
        if reading < 0:
            print("bad sensor", reading)
    total_psi = 0
    for p, factor in [(choke_bar, PSI_PER_BAR), (riser_psi, 1)]:
        total_psi += p * factor
    """
  ran = run_script(code, vessel_table())
  expect ran.exit == 0 and ran.out == "0 clashes in 1 script\n"
}

test "the odd item is the one to convert, on either side and through a power" {
  code = each(
    "for x in losses:\n  x > limit_bar",
    "for x in losses:\n  limit_bar < x",
    "for x in losses:\n  x - limit_bar",
    "for x in losses:\n  force = x * area_m2; total += force",
    "for i in range(len(losses)):\n  total += losses[i]",
    "for x in losses:\n  total_psi += x * PSI_PER_BAR",
    "for y in [2 * x for x in losses]:\n  total += y",
    "pass\nsum(abs(x) for x in losses)",
    "pass\nsum(x ** 2 for x in losses)",
    "pass\nmax(1 / x for x in losses)",
  )

  ran = run_script("losses = [choke_bar, riser_psi]; total = 0\n{code}")
  expect ran.exit == 1
  expect ran.out.starts_with("a.py:3: ") and ran.out.ends_with("\n1 clash in 1 script\n")
  expect ran.out.contains("suggestion: multiply `riser_psi` by 1 / PSI_PER_BAR\n")
  expect ran.out.contains(": {code.lines().first_where(line => line.contains("for")) else ""}\n")
}

test "the odd item is the one to convert, even if a function compares it with another argument" {
  code = "def plus(a, b): return a + b\nfor x in [choke_bar, riser_psi]:\n  plus(x, limit_bar)"
  ran = run_script(code)
  expect ran.exit == 1
  expect ran.out.contains("suggestion: multiply `riser_psi` by 1 / PSI_PER_BAR\n")
}

test "the later item is the odd one, even if the first gave the other argument its unit" {
  code = "def plus(a, b): return a + b\nfor x in [a_bar, k * PSI_PER_BAR]:\n  plus(x, k)"
  ran = run_script(code)
  expect ran.exit == 1
  expect ran.out.contains("suggestion: multiply `k * PSI_PER_BAR` by 1 / PSI_PER_BAR\n")
}

test "after its loop a total is named as itself, and the loop's variable has no one unit" {
  code = "total = 0\nfor x in [a_bar, b_m]:\n  total += x\ntotal + c_psi"
  ran = run_script(code, options: "--units")
  expect ran.exit == 1
  expect ran.out.starts_with("a.py:1: total is bar\na.py:2: x is unknown\n")
  expect ran.out.contains("  `total` is bar\n")
}

test "an item may be converted in its list, or on a branch of its own" {
  code = """
    perdas = [choke_bar, riser_psi]
    perdas[1] = perdas[1] / PSI_PER_BAR
    total_bar = sum(perdas)
    for p, unidade in [(a_bar, "bar"), (b_psi, "psi")]:
        if unidade == "psi":
            p = p / 14.5038
        soma_bar += p
    """
  ran = run_script(code, vessel_table(pascals))
  expect ran.exit == 0 and ran.out == "0 clashes in 1 script\n"
}
