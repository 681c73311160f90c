// Ratios that meet numbers, checked against a model that knows each unit's size as a float.
import ./reports { Script, reports }
import ./samples { sample_table }

// `size` is in pascals, or in cubic metres per day.
table Measure | is_rate: Bool | size: F64 {
  kpa         | false         | 1000.0
  bar         | false         | 100000.0
  psi         | false         | 6894.757293168
  m3d         | true          | 1.0
  m3h         | true          | 24.0
  bpd         | true          | 0.158987294928
}

// The import shares the first line, so it doesn't move the line numbers.
fn clashes(code: Str, more_table: Str = "") -> List<Text> {
  samples.clashes("import numpy as np; {code}", more_table)
}

// Each sets ABOVE over BELOW against NUMBER, just once.
const meetings: List<Text> = [
  "ABOVE / BELOW > NUMBER",
  "NUMBER <= ABOVE / BELOW",
  "0 < ABOVE / BELOW < NUMBER",
  "x = NUMBER - ABOVE / BELOW",
  "x = 0.7 * ABOVE / BELOW + -NUMBER",
  "r = ABOVE / BELOW\nr == NUMBER",
  "r = ABOVE / BELOW\nr not in (0, NUMBER)",
  "min(ABOVE / BELOW, NUMBER)",
  "sum([NUMBER, 0, ABOVE / BELOW])",
  "np.isclose(ABOVE / BELOW, NUMBER)",
  "np.clip(ABOVE / BELOW, 0, NUMBER)",
  "ABOVE.div(BELOW).dropna().gt(NUMBER)",
  "np.array([0, NUMBER]) < ABOVE / BELOW",
  "np.array([c_m, ABOVE / BELOW]) > NUMBER",
  "(c_m, ABOVE / BELOW) > (5, NUMBER)",
  "for p in [BELOW, ABOVE]: p / BELOW > NUMBER",
  "x / y > NUMBER\nx + ABOVE\ny + BELOW",
  "def f(p, top): return p / top > NUMBER\nf(ABOVE, BELOW)",
  "def f(r): return r > NUMBER\ndef g(p): return f(p / BELOW)\ng(ABOVE)",
  "def f(p): return p / top > NUMBER\ntop = read()\nf(ABOVE)\ntop + BELOW",
  "def f(p):\n def g(): return p / BELOW > NUMBER\n return g()\nf(ABOVE)",
  "class C:\n def f(self): return self.p / BELOW > NUMBER\nc = C(); c.f(); c.p = ABOVE",
]

test "a ratio of two units only passes against zero or its conversion, and the advice mends it" {
  meeting = "import numpy as np\n{meetings[each(0..meetings.size)]}"
  known = sample_table()
  for above in Measure.all {
    for below in Measure.all.filter(other => other.is_rate == above.is_rate) {
      code = meeting.replace("ABOVE", "a_{above.name}").replace("BELOW", "b_{below.name}")
      conversion = below.size / above.size
      for number in [0.0, conversion, 0.9, 1.0, 60.0, conversion * 1.01, 1.0 / conversion] {
        lines = code.replace("NUMBER", number.to_fixed(10)).lines().map(line => "{line}")
        script = Script { path: "a.py", lines }
        found = reports(known, [script])
        is_right = above == below or number == 0.0 or number == conversion
        expect (lines, found.size) == (lines, if is_right { 0 } else { 1 })

        suggestion = found.first()?.suggestion else continue
        (top, bottom) = suggestion.exact.cut('/')
        factor = (top.to_float() else 0.0) / ((bottom else "1").to_float() else 0.0)
        expect (factor * conversion - 1.0).abs() < 0.000001
        after = reports(sample_table(suggestion.conversion else ""), suggestion.applied([script]))
        expect (lines, after.map(report => report.text)) == (lines, [])
      }
    }
  }
}
