// Does what a report suggests, and works out in plain numbers whether the value is then right.
import ./checker
import ./main { run_script }
import ./measures { Measure, pairs }
import ./report
import ./reports { Report, Script, reports }
import ./samples { clashes, sample_table, source, vessel_table }

const tried: List<Measure> = [:pa, :kpa, :bar, :psi, :m3d, :m3h, :bpd]

fn reports_of(code: Str) -> List<Report> {
  reports(sample_table(), [Script { path: "a.py", lines: code.lines().map(line => "{line}") }])
}

fn is_near(a: F64, b: F64) -> Bool { (a / b - 1.0).abs() < 0.001 }

// A factor as it's written, and its value.
data Factor { code: Text, value: F64, is_divisor: Bool }

fn Factor.scale(self) -> F64 {
  if @is_divisor { 1.0 / @value } else { @value }
}

fn Factor.turned(self) -> Factor { Factor { ..self, is_divisor: not @is_divisor } }

fn Factor.written_in(self, route: Str) -> Text {
  route.replace("OP", if @is_divisor { "/" } else { "*" }).replace("FACTOR", @code)
}

// Returns each way of writing a factor that scales by this ratio.
fn factors_for(ratio: F64) -> List<Factor> {
  var named: List<(Text, F64)> = [
    ("PSI_PER_BAR", 14.503774),
    ("BAR_TO_PSI", 14.503774),
    ("k", 14.5038),
    ("BBL_PER_M3", 6.289811),
    ("HOURS_PER_DAY", 24.0),
    ("10 ** 3", 1000.0),
    ("10 ** 5", 100000.0),
  ]

  named.extend([ratio, 1.0 / ratio].map(value => (value.to_fixed(10), value)))
  named
    .flat_map(((code, value)) => [true, false].map(is_divisor => Factor {
      code,
      value,
      is_divisor,
    }))
    .filter(factor => is_near(factor.scale(), ratio))
}

// Each sets FROM, scaled by the factor, against GOAL.
const routes: List<Text> = [
  "GOAL = FROM OP FACTOR",
  "FROM OP FACTOR > GOAL",
  "GOAL = a_m / b_m OP FACTOR * -FROM",
  "x = FROM OP FACTOR\ny = x\nGOAL + y",
  "x = FROM\nx OP= FACTOR\nGOAL = x",
  "GOAL = (FROM OP FACTOR).dropna().max() + 5",
  "GOAL = ((FROM OP FACTOR) ** 2) ** 0.5",
  "a_m / (FROM OP FACTOR) + a_m / GOAL",
  "GOAL = x OP FACTOR\nx + FROM",
  "def f(v): return v OP FACTOR\nGOAL = f(FROM)",
  "def f(v): return v OP FACTOR > GOAL\nf(FROM)",
  "for x in [GOAL, FROM OP FACTOR]: total += x",
  "for x in [FROM, a_m]:\n GOAL = x OP FACTOR\n break",
]

test "after the advice for a wrong-way conversion, the value is right and there's no report" {
  route = "k = 14.5038\n{routes[each(0..routes.size)]}"
  for (from, to) in pairs(tried) {
    script = route.replace("FROM", "a_{from.name}").replace("GOAL", "b_{to.name}")
    line = (script.lines().find_where(each => each.contains("FACTOR")) else panic("it has one")) + 1
    for factor in factors_for(to.size / from.size) {
      code = factor.written_in(script)
      [found] = reports_of(code) else panic("expected one report for\n{code}")
      way = if factor.is_divisor { "multiply by it" } else { "divide by it" }
      is_turned = found.text.contains("`{factor.code}` on a.py:{line} goes the wrong way: {way}")
      scale = if is_turned {
        factor.turned().scale()
      } else {
        factor.scale() * (found.suggested_number() else 1.0)
      }

      expect (code, is_near(scale, from.size / to.size)) == (code, true)
      if is_turned {
        expect (code, clashes(factor.turned().written_in(script))) == (code, [])
      }
    }
  }
}

// Returns the factor that the last report turns over, with its line and what to do by it.
fn turn(code: Str) -> Text {
  found = reports_of(code).last() else return "no report"
  advice = found.text.cut_text("  suggestion: `").1 else return "none"
  "{advice.replace("` on a.py", "").replace(" goes the wrong way:", "").cut_text(" by it").0}"
}

test turn {
  "a_m3h = 24 * b_m3d"                                      => "24:1 divide"
  "a_psi = b_bar * (1 / PSI_PER_BAR)"                       => "PSI_PER_BAR:1 multiply"
  "a_ft2 = b_m2 * M_PER_FT ** 2"                            => "M_PER_FT:1 divide"
  "t_s = t_days / (24 * 60 * 60)"                           => "24 * 60 * 60:1 multiply"
  "a_kpa = b_bar.div(1e2)"                                  => "1e2:1 multiply"
  "def f(x):\n if c: x /= 100\n return x\na_kpa = f(b_bar)" => "100:2 multiply"

  // Other numbers may then be conversions or counts.
  "a_kpa = b_psi * 14.5038 * 100"                           => "14.5038:1 divide"
  "a_psi = 24 * b_bar / PSI_PER_BAR"                        => "PSI_PER_BAR:1 multiply"

  // A number that isn't the table's has to be its product's only bare one.
  "a_kpa = b_psi / PSI_PER_BAR / 100"                       => "100:1 multiply"
  "a_kpa = (0.9 * b_bar + c_bar) / 100"                     => "100:1 multiply"
  "a_kpa = b_psi / 14.5038 / 100"                           => "none"
  "x = b_bar * 90\na_kpa = x / 100"                         => "none"
  "a_kpa = b_bar / BAR_TO_KPA"                              => "none"

  // Turning one over has to be enough.
  "a_kpa = b_bar / 100 + c_bar / 100"                       => "none"
  "a_kpa = np.array([b_bar / 100, c_bar / 100])"            => "none"

  // A product that has agreed is right as it stands, though a name in it may be wrong elsewhere.
  "x = b_bar / 100\nx + a_bar\nx + c_kpa"                   => "none"
  "def f(p): return p / PSI_PER_BAR\na_bar = f(b_psi)\nc_psi = f(d_bar)" => "none"
  "for x in [a_psi, b_bar]: c_bar = x / 14.5038"            => "none"
  "n = 24\na_h = b_days * n\nc_m3h = c_m3d * n"             => "n:3 divide"
  "x = b_bar / 100\nx + 0.1 * x > c_kpa"                    => "100:1 multiply"

  // Of several, the last is named.
  "x = b_bar / PSI_PER_BAR\na_bar = x / 14.5038"            => "14.5038:2 multiply"
  "a_kpa * 100 > b_bar / 100.0"                             => "100.0:1 multiply"
}

test "a wrong-way conversion is remembered through many margins" {
  expect turn("x = b_bar / PSI_PER_BAR\n{"x = x * 1.01\n".repeat(20)}a_psi = x")
    == "PSI_PER_BAR:1 multiply"
}

// Returns the reports, and the unit of each variable that's called x.
fn output_for(code: Str) -> List<Text> {
  (known, sources) = (sample_table(), [source(code)])
  analysis = checker.analyze(known, sources, lists_variables: true)
  report.of_findings(known, sources, analysis)
    + report.of_variables(known, sources, analysis)
      .lines()
      .filter(line => line.contains(": x is"))
      .map(line => "{line}")
}

// Each sets COUNT of a_bar against GOAL, if against anything.
const counting_routes: List<Text> = [
  "x = COUNT * a_bar",
  "GOAL = COUNT * a_bar",
  "a_bar / COUNT > GOAL",
  "x = 1 / COUNT * a_bar\nGOAL - x",
  "x = COUNT * COUNT * a_bar\nGOAL = x",
  "COUNT * a_bar + COUNT * GOAL",
  "y = a_bar\ny *= COUNT\nGOAL = y",
  "x = COUNT * a_bar\ny = COUNT * b_bar\nx + y\ny + GOAL",
  "x = COUNT * a_bar\nx + COUNT * x > GOAL",
  "GOAL = COUNT * a_bar / 100",
  "GOAL = COUNT * a_bar / PSI_PER_BAR",
  "GOAL = COUNT * a_bar * (q_m3h * HOURS_PER_DAY / q_m3d)",
  "k = 1.1\nb_psi = COUNT * a_bar * k",
  "def f(p):\n x = COUNT * p\n return x\nGOAL = f(a_bar)",
  "for p in [GOAL, a_bar]: GOAL += COUNT * p",
  "for p in [GOAL, COUNT * a_bar]: GOAL += p",
  "y = COUNT * a_bar if c else GOAL",
]

test "a count is reported, listed and kept in the advice just as any other number is" {
  route = counting_routes[each(0..counting_routes.size)]
  for (count, other) in [("24", "23"), ("60", "59"), ("3600", "3500"), ("86400", "86000")] {
    for goal in ["b_psi", "b_kpa", "b_m"] {
      code = route.replace("GOAL", goal)
      outputs = [count, other].map(number => {
        output_for(code.replace("COUNT", number)).join("\n").replace(other, count)
      })

      expect outputs[0] == outputs[1]
    }
  }
}

test "a factor isn't turned over if some of a list's members have it already" {
  members = each("f(a_kpa), b_kpa", "b_kpa, f(a_kpa)")
  expect turn("def f(p): return p * 100\nfor x in [{members}]: f(x) < c_bar") == "none"
  expect turn("x = a_bar / 100\nfor p in [x, b_bar / 100]: total += p\nx + c_kpa") == "none"
}

test "a factor isn't turned over for a clash that would then come back in another unit" {
  (opening, as_kpa, as_psi) = ("x = a_bar / PSI_PER_BAR * 6.895", "x + b_kpa", "x + c_psi")
  expect turn("{opening}\n{as_kpa}\n{as_kpa}") == "PSI_PER_BAR:1 multiply"
  expect turn("{opening}\n{each("{as_kpa}\n{as_psi}", "{as_psi}\n{as_kpa}")}") == "none"
}

test "a factor isn't turned over if another call would read a function's number otherwise" {
  (function, wrong) = ("def f(p): return p * 100", "f(a_psi * PSI_PER_BAR)")
  expect turn("{function}\nb_kpa = f(b_bar)\nc_kpa = {wrong}") == "PSI_PER_BAR:3 divide"
  expect turn("{function}\nb_kpa = f(b_bar)\nc_bar = {wrong}") == "none"
  expect turn("{function}\nb_bar = f(b_bar)\nc_kpa = {wrong}") == "none"
}

test "a bare number that goes the wrong way is named, with its own line" {
  code = """
    p_kpa = p_bar / 100
    p = line_bar / 100
    total = riser_kpa + p
    """
  ran = run_script(code, vessel_table())
  expect ran.exit == 1
  expect ran.out == """
    a.py:1: assigns bar to kPa
        p_kpa = p_bar / 100
      `p_kpa` is kPa
        a.py:1: p_kpa has the suffix _kpa
      `p_bar / 100` is bar
        a.py:1: p_bar has the suffix _bar
      suggestion: `100` on a.py:1 goes the wrong way: multiply by it instead of dividing

    a.py:3: adds bar to kPa
        total = riser_kpa + p
      `riser_kpa` is kPa
        a.py:3: riser_kpa has the suffix _kpa
      `p` is bar
        a.py:2: p = line_bar / 100
        a.py:2: line_bar has the suffix _bar
      suggestion: `100` on a.py:2 goes the wrong way: multiply by it instead of dividing

    2 clashes in 1 script

    """
}

test "so is one of the table's conversions, but not one bare number of several" {
  code = """
    p_psi = p_bar / 14.5038
    q_m3d = 0.9 * q_bpd * BBL_PER_M3
    limit_kpa = rating_bar * 90 / 100
    """
  ran = run_script(code, vessel_table())
  expect ran.exit == 1
  expect ran.out == """
    a.py:1: assigns bar^2/psi to psi
        p_psi = p_bar / 14.5038
      `p_psi` is psi
        a.py:1: p_psi has the suffix _psi
      `p_bar / 14.5038` is bar^2/psi
        a.py:1: 14.5038 is read as PSI_PER_BAR
        a.py:1: p_bar has the suffix _bar
      suggestion: `14.5038` on a.py:1 goes the wrong way: multiply by it instead of dividing

    a.py:2: assigns bbl^2/(m^3*d) to m^3/d
        q_m3d = 0.9 * q_bpd * BBL_PER_M3
      `q_m3d` is m^3/d
        a.py:2: q_m3d has the suffix _m3d
      `0.9 * q_bpd * BBL_PER_M3` is bbl^2/(m^3*d)
        a.py:2: BBL_PER_M3 is declared on line 21 of the table
        a.py:2: q_bpd has the suffix _bpd
      suggestion: `BBL_PER_M3` on a.py:2 goes the wrong way: divide by it instead of multiplying

    a.py:3: assigns bar to kPa
        limit_kpa = rating_bar * 90 / 100
      `limit_kpa` is kPa
        a.py:3: limit_kpa has the suffix _kpa
      `rating_bar * 90 / 100` is bar
        a.py:3: rating_bar has the suffix _bar
      suggestion: multiply `rating_bar * 90 / 100` by 100
        that factor is exactly 100

    3 clashes in 1 script

    """
}
