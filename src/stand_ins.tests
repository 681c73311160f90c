// Water cuts and margins in drawn scripts. The model takes each as a pure number, so a line is
// wrong just if its two units differ, and it knows each unit's size as a float.
import sim
import ./main { run_script }
import ./measures { Measure }
import ./reports { Script, reports }
import ./samples { clashes, sample_table, vessel_table }

const tried: List<Measure> = [:kpa, :bar, :psi, :m3d, :m3h, :bpd]

const opening = """
  import numpy as np
  class Well: pass
  well = Well()
  """

// A value of unknown unit, and a line that sets it up. `$` tells one from another.
data Holder { code: Text, setup: Text = "pass" }

const variables: List<Holder> = [
  Holder { code: "v$" },
  Holder { code: "v$", setup: "v$ = read()" },
  Holder { code: "v$", setup: "v$ = df['x'] / 100" },
  Holder { code: "v$", setup: "v$ = x$ / y$" },
  Holder { code: "v$", setup: "v$ = x$ / c_bar" },
  Holder { code: "v$", setup: "v$ = x$ if c else y$" },
  Holder { code: "well.v$" },
]

// Each sets CUT against the number 0.5.
const meetings: List<Text> = [
  "CUT > 0.5",
  "0 < CUT <= 0.5",
  "print(0.5 - CUT / 100)",
  "print(CUT + 0.5)",
  "print(min(CUT, 0.5))",
  "np.isclose(CUT.mean(), 0.5)",
]

// Each sets FROM against GOAL, by a product that has CUT in it.
const products: List<Text> = [
  "GOAL = FROM * CUT",
  "GOAL = FROM * (1 - CUT)",
  "GOAL = FROM / (1 + CUT / 100)",
  "GOAL > (1 + CUT) ** 2 * FROM",
  "GOAL + FROM * CUT ** 2",
  "GOAL = 0.9 * FROM.mul(CUT.clip(0, 1))",
  "GOAL = FROM - FROM * CUT",
  "y = CUT * FROM; GOAL = y",
]

// `factor` is what the advice has to multiply by, if the line is wrong.
data Line { code: Text, factor: F64? = none }

fn draw_product(code: Str) -> Line {
  from = sim.one_of(tried)
  to = sim.one_of(from.alike(tried))
  Line {
    code: code.replace("FROM", "a_{from.name}").replace("GOAL", "b_{to.name}"),
    factor: if from == to { none } else { from.size / to.size },
  }
}

// Each value meets a number, and has a product to itself. The lines come in any order.
fn draw_lines(
  holders: [Holder],
  meeting_forms: [Text],
  product_forms: [Text],
  definitions: Str = "",
) -> List<Line> {
  var setup = (definitions.lines() + opening.lines()).map(code => Line { code })
  var lines = List<Line>(), cuts = List<Text>()
  for at in 0..Sim.below(3) + 1 {
    holder = sim.one_of(holders)
    cut = holder.code.replace("$", "{at}")
    setup.push(Line { code: holder.setup.replace("$", "{at}") })
    var added: List<Line> = [Line { code: sim.one_of(meeting_forms).replace("CUT", cut) }]
    for _ in 0..Sim.below(2) + 1 {
      added.push(draw_product(sim.one_of(product_forms).replace("CUT", cut)))
    }

    if not cuts.is_empty() and Sim.below(2) == 1 {
      added.push(draw_product("GOAL = FROM * (1 - {sim.one_of(cuts)}) * (1 + {cut})"))
    }

    for line in added { lines.insert(Sim.below(lines.size + 1), line) }
    cuts.push(cut)
  }

  // Bar times a percentage is kPa, so beside that pair a 100 may well be the right conversion.
  has_pair = lines.any(line => line.code.contains("_kpa") and line.code.contains("_bar"))
  divisor = if has_pair { "/ 50" } else { "/ 100" }
  (setup + lines).map(line => Line { ..line, code: line.code.replace("/ 100", divisor) })
}

// Returns what's amiss, unless just the wrong lines are reported and each one's advice mends it.
fn complaint(lines: [Line]) -> Text? {
  script = Script { path: "a.py", lines: lines.map(line => line.code) }
  found = reports(sample_table(), [script])
  shown = "\n{script.lines.join("\n")}\n{found.map(each => each.text).join("")}"
  wrong = List.filled_by(lines.size, at => at + 1).filter(at => lines[at - 1].factor is not none)
  if found.map(each => each.at.number).sorted() != wrong { return "wrong lines{shown}" }
  for each in found {
    factor = lines[each.at.number - 1].factor else panic("the line is wrong")
    suggestion = each.suggestion else return "no conversion is suggested{shown}"
    if ((each.suggested_number() else 0.0) / factor - 1.0).abs() > 0.000001 {
      return "wrong factor{shown}"
    }

    after = reports(sample_table(suggestion.conversion else ""), suggestion.applied([script]))
    if after.map(left => left.at.number).sorted() != wrong.filter(at => at != each.at.number) {
      return "the advice for line {each.at.number} doesn't mend just it{shown}"
    }
  }

  none
}

test "a variable that meets a number never stands in for a conversion" (_run: u64) {
  expect complaint(draw_lines(variables, meetings, products)) is none
}

// Returns the lines that the last report cites for the side that arrives.
fn evidence(code: Str) -> List<Text> {
  script = Script { path: "a.py", lines: code.lines().map(line => "{line}") }
  found = reports(sample_table(), [script]).last() else return []
  side = found.text.cut_text("\n  `").1?.cut_text("\n  `").1 else panic("a clash has two sides")
  side.cut_text("\n  suggestion").0
    .lines()[1..]
    .filter(line => not line.contains("has the suffix"))
    .map(line => "{line.trim().trim_prefix("a.py:")}")
}

test "a side cites the first number, and the lines that lead from it to the value" {
  wrong = "a_m3d = b_bpd * (1 - v)"
  expect evidence("v = read()\nv > 0\nv > 0.2; v < 0.8\n{wrong}") == ["3: 0.2 is a bare number"]
  expect evidence("{wrong}\nv > 0.2") == ["1: 1 is a bare number"]
  expect evidence("w = v\nw > 0.2\n{wrong}") == ["1: w = v", "2: 0.2 is a bare number"]
  expect evidence("w > 0.2\nw + v\n{wrong}") == ["1: 0.2 is a bare number", "2: w + v"]
}

test "once a value is a pure number, it clashes as one on any line" {
  expect clashes("a_m3d = b_bpd * (1 - v)\nv + c_m")
    == ["1: assigns bbl/d to m^3/d", "2: adds m to a pure number"]
}

test "a product that converts by the right number passes, with a water cut or a margin in it" {
  code = each(
    "a_kpa = b_bar * 100 * (1 + v)",
    "a_bpd = b_m3d * (1 - v / 100) * 6.2898",
    "a_m = b_m * v; a_kpa = b_bar * (100 + 100 * v)",
    "k = 100; a_kpa = b_bar * k * (1 + v)",
    "a_m3d = b_m3h * (24 - stopped)",
    "r > 0.9 / PSI_PER_BAR; a_bar = r * b_psi",
    "v > 0; v - 0.0; a_psi = b_bar * v",
  )

  expect clashes(code) == []
}

test "the 100 of a percentage isn't taken for the conversion, either way round" {
  opening_line = "{each("", "v = x / c_bar; ")}{each("pass", "a_m = b_m * (1 - v)", "a_m = b_m * (1 - v / 100)")}"
  line = Line { code: "a_kpa = b_bar {each("*", "/")} (1 + v / 100)", factor: 100.0 }
  expect complaint([Line { code: opening_line }, line]) is none
}

test "a real ratio isn't made a pure number, even downstream of a water cut" {
  gas = "unit scf = ft^3\nsuffix _scf = scf\nsuffix _gor = scf/bbl"
  code = "oil = a_bbl * (1 - v)\noil_m3 = oil\nr > 500\ngas_scf = oil * r"
  expect clashes(code, gas) == ["2: assigns bbl to m^3"]
  expect clashes("q = a_bpd * (1 - v)\nq_m3d = q\nq_bbl = q * (t + 1)\nt + t_days")
    == ["2: assigns bbl/d to m^3/d"]
}

test "a ratio that's worked out from labeled values is converted itself, even if it's a factor" {
  ratio = each(
    "r = a_bar / b_psi",
    "r = x / y; x + a_bar; y + b_psi",
    "r = x / b_psi; a_bar = 2 * x",
    "r = x / b_psi; z = r * b_psi; x + a_bar",
    "r = x / b_psi; a_m * a_bar + a_m * x",
    "r = read(); r + a_bar / b_psi",
  )

  expect clashes("{ratio}\ny_m = c_m * (1 - r)") == ["2: subtracts bar/psi from a pure number"]
}

const functions = """
  def rest(cut): return 1 - cut
  def same(cut): return cut
  def check(cut): return cut > 0.5
  def part(whole, cut): return whole * cut
  def oil(whole, cut): return whole * (1 - cut / 100)
  def both(first, second, cut): return oil(first, cut), oil(second, cut)
  def is_over(p, top, margin): return p > top * (1 + margin)
  def is_near(p, top, margin): return p > top * margin
  def alarm(margin, p, top): return is_over(p, top, margin)
  def sample():
    cut = read()
    return cut, 0
  def measured(whole):
    cut = read()
    return whole * (1 - cut)
  """

const meetings_in_calls: List<Text> = ["rest(CUT)", "check(CUT)", "same(CUT) > 0.5"]

const products_in_calls: List<Text> = [
  "GOAL = FROM * rest(CUT)",
  "GOAL = FROM * same(CUT)",
  "GOAL = part(FROM, CUT)",
  "GOAL = oil(FROM, cut=CUT)",
  "GOAL = both(a_m, FROM, CUT)[1]",
  "GOAL = measured(FROM); CUT * a_m + a_m",
  "is_over(GOAL, FROM, CUT)",
  "is_near(GOAL, FROM, CUT)",
  "alarm(CUT, GOAL, FROM)",
]

test "nor does one that meets the number, or is a factor, inside a function" (_run: u64) {
  holders = variables + [Holder { code: "v$", setup: "v$, _ = sample()" }]
  lines = draw_lines(holders, meetings + meetings_in_calls, products + products_in_calls, functions)
  expect complaint(lines) is none
}

// Returns the clashes of a line that comes after the functions, without its number.
fn clashes_of_call(code: Str) -> List<Text> {
  line = "{functions.lines().size + 1}: "
  clashes("{functions}\n{code}").map(clash => "{clash.trim_prefix(line)}")
}

test clashes_of_call {
  // Another call may give the same parameter a unit.
  "a_m3d = b_bpd * rest(v); c_bar = rest(w)" => ["assigns bbl/d to m^3/d"]
  "a_m3d = oil(b_bpd, df['x'])"              => ["assigns bbl/d to m^3/d"]
  "v > 0.5; is_near(a_bar, b_psi, v)"        => ["passes psi for bar"]
  "a_bar = both(c_m, b_kpa, v)[1]"           => ["assigns kPa to bar"]
  "a_bar = oil(b_kpa, v)"                    => ["assigns kPa to bar"]
  "a_m3d = oil(b_bpd * BBL_PER_M3 ** -1, v)" => []
  "oil(b_m3d, a_bar / b_psi)"                => ["5: subtracts bar/psi from a pure number"]
  "check(rest(a_bar / b_psi))"               => [
    "1: subtracts bar/psi from a pure number",
    "3: compares a pure number with bar/psi",
  ]

  // A number that's passed is checked as the conversion, and that's the only report.
  "a_m3d = oil(b_bpd, 30)"                   => ["uses 30 as the conversion m^3/bbl"]
  "is_over(a_bar, b_psi, 0.1)"               => ["uses 0.1 as the conversion bar/psi"]
  "k = 0.1; alarm(k, a_bar, b_psi)"          => ["uses 0.1 as the conversion bar/psi"]
}

test "a function that calls another twice has just the wrong call's value made pure" {
  code = """
    def rest(x): return 1 - x
    def f(a, b): return rest(a), rest(b)
    cut, p = f(v, c_bar)
    a_m3d = b_bpd * cut
    """
  expect clashes(code) == ["4: assigns bbl/d to m^3/d"]
}

test "a call cites the value's first number, and no other call" {
  (oil, wrong) = ("def oil(q, cut): return q * (1 - cut)", "a_m3d = oil(b_bpd, v)")
  body = "2: {oil}"
  expect evidence("v > 0.2\n{oil}\n{wrong}") == ["1: 0.2 is a bare number", body, "3: {wrong}"]
  expect evidence("\n{oil}\n{wrong}\n{wrong}") == [body, "2: 1 is a bare number", "4: {wrong}"]
  expect evidence("\n{oil}\noil(b_m, v)\na_m3d = b_bpd * v")
    == ["2: 1 is a bare number", "3: oil(b_m, v)"]
}

const fields: List<Holder> = [
  Holder { code: "df['v$']" },
  Holder { code: "df.v$" },
  Holder { code: "df.loc[rows, 'v$']" },
  Holder { code: "row$[3]" },
  Holder { code: "row.get('v$', 0)" },
  Holder { code: "wells['a'].test.v$" },
  Holder { code: "well.data['v$']" },
  Holder { code: "config.v$", setup: "import config" },
  Holder { code: "limits$['v']", setup: "limits$ = \{'v': 0.3}" },
]

test "nor does a column, a key or an attribute of an unknown object" (_run: u64) {
  forms = meetings + meetings_in_calls + ["w = CUT; w > 0.5"]
  expect complaint(draw_lines(fields, forms, products + products_in_calls, functions)) is none
}

test "nor does any other code of unknown unit, where it meets the number" {
  cut = each("read()", "df['a'] / df['b']", "cuts[well]", "float(line[8:16])", "(a_m > b_m)")
  line = Line { code: "a_kpa = b_bar * {each("(1 - {cut})", "min({cut}, 1)")}", factor: 100.0 }
  expect complaint([line]) is none
}

fn is_reported(code: Str) -> Bool { not clashes("{code}\na_psi = b_bar * df['k']").is_empty() }

test is_reported {
  "df['k'] > 1"                                   => true
  "df.k.fillna(0).max() > 1"                      => true
  "df['k'] > 1; df = df.dropna()"                 => true
  "if df['k'].max() > 1: df['k'] = df['k'] / 100" => true
  "def f(): return df['k'] > 1"                   => true

  // These are other values, or don't meet a number.
  "df['k'] > 0"                                   => false
  "df['j'] > 1"                                   => false
  "other['k'] > 1"                                => false
  "def f(df): return df['k'] > 1"                 => false
  "df['k'] > 1; df = read()"                      => false
  "df['k'] > 1; df['k'] = read()"                 => false
  "df['k'].count() > 1"                           => false

  // These are the conversion.
  "df['k'] = PSI_PER_BAR; df['k'] > 1"            => false
  "df.k = a_psi / b_bar; df['k'] > 1"             => false
  "df = \{'k': 14.5038}; df['k'] > 1"             => false
  "df['k'] > 0.9 * PSI_PER_BAR"                   => false
}

test "a column that nothing makes a ratio is still unknown each time it's read" {
  expect clashes("df['x'] > 5; df['x'] + a_bar; df['x'] + b_psi; c_m = 1 - df['x']") == []
}

test "a column cites its first number, and a variable that's read from one cites no more" {
  expect evidence("df['v'] > 0.2\na_m3d = b_bpd * (1 - df['v'])") == ["1: 0.2 is a bare number"]
  expect evidence("v = df['v'] / 100\na_m3d = b_bpd * (1 - v)") == ["2: 1 is a bare number"]
  expect evidence("v = df['v']\nv > 0.2\na_m3d = b_bpd * df['v']")
    == ["1: v = df['v']", "2: 0.2 is a bare number"]
}

test "a column that one line shows to be pure doesn't hide another's clash" {
  code = "a_m = b_m * (1 - df.loss)\na_m3d = b_bpd * (1 - df.loss) * (1 - df.cut)"
  expect clashes(code) == ["2: assigns bbl/d to m^3/d"]
}

test "a column that's made pure as an argument is pure in every read" {
  code = "{functions}\na_m3d = oil(b_bpd, df.cut)\ndf.cut + c_m"
  expect clashes(code) == ["16: assigns bbl/d to m^3/d", "17: adds m to a pure number"]
}

test "an attribute cites its number, and not the lines that set it" {
  code = """
    class Well:
      def __init__(self, cut): self.cut = cut
    well = Well(v)
    a_m3d = b_bpd * (1 - well.cut)
    """
  expect evidence(code) == ["4: 1 is a bare number"]
}

test "a margin isn't blamed for a ratio that it's compared with" {
  expect clashes("a_bar / b_psi > 1 + margin") == ["1: compares a pure number with bar/psi"]
}

// Each sets the pure number that CUT makes against a ratio, which is GOAL over FROM.
const sums: List<Text> = [
  "GOAL / FROM > 1 + CUT",
  "GOAL / FROM - (1 - CUT / 100)",
  "GOAL / FROM < min(CUT, 1)",
  "y = 1 - CUT; GOAL / FROM + y",
  "GOAL / FROM > rest(CUT)",
  "GOAL / FROM > CUT.clip(0, 1)",
]

test "nor does one whose sum with a number meets a ratio" (_run: u64) {
  expect complaint(draw_lines(variables + fields, meetings, sums + products, functions)) is none
}

test "a water cut that's compared with a named limit isn't a named number itself" {
  expect clashes("top = 0.9\nv > top\na_m3d = b_bpd * (1 - v)") == ["3: assigns bbl/d to m^3/d"]
}

test "a column that's made pure leaves the function that it's passed to free for other calls" {
  code = "def rest(x): return 1 - x\na_m3d = b_bpd * rest(df.cut)\nc_bar = rest(d_bar) + rest(w)"
  expect clashes(code) == ["2: assigns bbl/d to m^3/d"]
}

test "a water cut isn't blamed for a missing conversion, and a right line isn't reported" {
  code = """
    oleo_m3d = liq_bpd * (1 - bsw)
    saida_m3d = entrada_m3d * (1 - bsw)
    """
  ran = run_script(code, vessel_table())
  expect ran.exit == 1
  expect ran.out == """
    a.py:1: assigns bbl/d to m^3/d
        oleo_m3d = liq_bpd * (1 - bsw)
      `oleo_m3d` is m^3/d
        a.py:1: oleo_m3d has the suffix _m3d
      `liq_bpd * (1 - bsw)` is bbl/d
        a.py:1: 1 is a bare number
        a.py:1: liq_bpd has the suffix _bpd
      suggestion: multiply `liq_bpd * (1 - bsw)` by 1 / BBL_PER_M3
        that factor is exactly 9936705933/62500000000, or about 0.158987

    1 clash in 1 script

    """
}

test "a water cut is a pure number on the lines before its bare number too" {
  code = """
    agua_m3d = liq_bpd * bsw / 100
    oleo_m3d = liq_bpd * (1 - bsw / 100)
    """
  ran = run_script(code, vessel_table())
  expect ran.exit == 1
  expect ran.out == """
    a.py:1: assigns bbl/d to m^3/d
        agua_m3d = liq_bpd * bsw / 100
      `agua_m3d` is m^3/d
        a.py:1: agua_m3d has the suffix _m3d
      `liq_bpd * bsw / 100` is bbl/d
        a.py:1: liq_bpd has the suffix _bpd
        a.py:2: 1 is a bare number
      suggestion: multiply `liq_bpd * bsw / 100` by 1 / BBL_PER_M3
        that factor is exactly 9936705933/62500000000, or about 0.158987

    a.py:2: assigns bbl/d to m^3/d
        oleo_m3d = liq_bpd * (1 - bsw / 100)
      `oleo_m3d` is m^3/d
        a.py:2: oleo_m3d has the suffix _m3d
      `liq_bpd * (1 - bsw / 100)` is bbl/d
        a.py:2: 1 is a bare number
        a.py:2: liq_bpd has the suffix _bpd
      suggestion: multiply `liq_bpd * (1 - bsw / 100)` by 1 / BBL_PER_M3
        that factor is exactly 9936705933/62500000000, or about 0.158987

    2 clashes in 1 script

    """
}

test "a margin isn't blamed for a missing conversion" {
  code = """
    alto = p_bar > limite_psi * (1 + tol)
    """
  ran = run_script(code, vessel_table())
  expect ran.exit == 1
  expect ran.out == """
    a.py:1: compares psi with bar
        alto = p_bar > limite_psi * (1 + tol)
      `p_bar` is bar
        a.py:1: p_bar has the suffix _bar
      `limite_psi * (1 + tol)` is psi
        a.py:1: 1 is a bare number
        a.py:1: limite_psi has the suffix _psi
      suggestion: multiply `limite_psi * (1 + tol)` by 1 / PSI_PER_BAR
        that factor is exactly 8896443230521/129032000000000, or about 0.0689476

    1 clash in 1 script

    """
}

test "a water cut that's only compared with a number is a pure number too" {
  code = """
    if bsw > 0.5:
        agua_m3d = liq_bpd * bsw
    """
  ran = run_script(code, vessel_table())
  expect ran.exit == 1
  expect ran.out == """
    a.py:2: assigns bbl/d to m^3/d
        agua_m3d = liq_bpd * bsw
      `agua_m3d` is m^3/d
        a.py:2: agua_m3d has the suffix _m3d
      `liq_bpd * bsw` is bbl/d
        a.py:1: 0.5 is a bare number
        a.py:2: liq_bpd has the suffix _bpd
      suggestion: multiply `liq_bpd * bsw` by 1 / BBL_PER_M3
        that factor is exactly 9936705933/62500000000, or about 0.158987

    1 clash in 1 script

    """
}

test "meeting a bare number doesn't make a value a pure number by itself" {
  code = """
    oleo_m3d = liq_bpd * (1 - bsw) * (1 / BBL_PER_M3)
    p = lida + 1
    topo_bar = 2 * p
    liquido = liq_bpd * (1 - perda)
    x_psi = p_bar * fator
    """
  ran = run_script(code, vessel_table(), "--units")
  expect ran.exit == 0
  expect ran.out == """
    a.py:1: oleo_m3d is m^3/d
    a.py:2: p is bar
    a.py:3: topo_bar is bar
    a.py:4: liquido is unknown
    a.py:5: x_psi is psi

    0 clashes in 1 script

    """
}

test "a ratio of labeled values is converted itself, and a named number is a wrong conversion" {
  code = """
    bsw = agua_m3d / liq_bpd
    seco = 1 - bsw
    margem = 0.1
    teste_psi = p_bar * (1 + margem)
    """
  ran = run_script(code, vessel_table())
  expect ran.exit == 1
  expect ran.out == """
    a.py:2: subtracts m^3/bbl from a pure number
        seco = 1 - bsw
      `1` is a pure number
        a.py:2: 1 is a bare number
      `bsw` is m^3/bbl
        a.py:1: bsw = agua_m3d / liq_bpd
        a.py:1: agua_m3d has the suffix _m3d
        a.py:1: liq_bpd has the suffix _bpd
      suggestion: multiply `bsw` by BBL_PER_M3
        that factor is exactly 62500000000/9936705933, or about 6.28981

    a.py:3: uses 0.1 as the conversion psi/bar
        margem = 0.1
      `margem` is psi/bar
        a.py:4: teste_psi = p_bar * (1 + margem)
        a.py:4: p_bar has the suffix _bar
        a.py:4: teste_psi has the suffix _psi
      that conversion is exactly 129032000000000/8896443230521, or about 14.5038

    2 clashes in 1 script

    """
}

test "a function's water cut is reported on the calling line" {
  code = """
    def oleo(liq, bsw):
        return liq * (1 - bsw)
    a_m3d = oleo(liq_bpd, corte)
    b_m3d = oleo(liq_m3d, corte)
    """
  ran = run_script(code, vessel_table())
  expect ran.exit == 1
  expect ran.out == """
    a.py:3: assigns bbl/d to m^3/d
        a_m3d = oleo(liq_bpd, corte)
      `a_m3d` is m^3/d
        a.py:3: a_m3d has the suffix _m3d
      `oleo(liq_bpd, corte)` is bbl/d
        a.py:2: return liq * (1 - bsw)
        a.py:2: 1 is a bare number
        a.py:3: a_m3d = oleo(liq_bpd, corte)
        a.py:3: liq_bpd has the suffix _bpd
      suggestion: multiply `oleo(liq_bpd, corte)` by 1 / BBL_PER_M3
        that factor is exactly 9936705933/62500000000, or about 0.158987

    1 clash in 1 script

    """
}

test "a function that compares with a margin is reported on the calling line" {
  code = """
    def alto(p, limite, tol):
        return p > limite * (1 + tol)
    alto(p_bar, limite_psi, folga)
    alto(p_bar, limite_bar, folga)
    """
  ran = run_script(code, vessel_table())
  expect ran.exit == 1
  expect ran.out == """
    a.py:3: passes psi for bar
        alto(p_bar, limite_psi, folga)
      `limite` is bar
        a.py:2: return p > limite * (1 + tol)
        a.py:2: 1 is a bare number
        a.py:3: alto(p_bar, limite_psi, folga)
        a.py:3: p_bar has the suffix _bar
      `limite_psi` is psi
        a.py:3: limite_psi has the suffix _psi
      suggestion: multiply `limite_psi` by 1 / PSI_PER_BAR
        that factor is exactly 8896443230521/129032000000000, or about 0.0689476

    1 clash in 1 script

    """
}

test "a water cut in a column doesn't hide a missing conversion" {
  code = """
    df["oleo_m3d"] = df["liq_bpd"] * (1 - df["bsw"])
    """
  ran = run_script(code, vessel_table())
  expect ran.exit == 1
  expect ran.out == """
    a.py:1: assigns bbl/d to m^3/d
        df["oleo_m3d"] = df["liq_bpd"] * (1 - df["bsw"])
      `df["oleo_m3d"]` is m^3/d
        a.py:1: oleo_m3d has the suffix _m3d
      `df["liq_bpd"] * (1 - df["bsw"])` is bbl/d
        a.py:1: 1 is a bare number
        a.py:1: liq_bpd has the suffix _bpd
      suggestion: multiply `df["liq_bpd"] * (1 - df["bsw"])` by 1 / BBL_PER_M3
        that factor is exactly 9936705933/62500000000, or about 0.158987

    1 clash in 1 script

    """
}
