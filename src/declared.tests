// What the checker makes of declarations.
import ./main { run_script }
import ./reports { Script, reports }
import ./samples { clashes, sample_table, vessel_table }

fn report_on(code: Str, more_table: Str = "") -> Text {
  script = Script { path: "a.py", lines: code.lines().map(line => "{line}") }
  reports(sample_table(more_table), [script]).map(found => found.text).join("")
}

// Each gives NUMBER to the name k.
const givings: List<Text> = [
  "k = NUMBER",
  "k = -NUMBER",
  "k = 2 * NUMBER / 2",
  "k = [0, NUMBER]",
  "k = np.array([NUMBER])",
  "k = NUMBER if c else 0",
  "x = NUMBER; k = x",
  "for k in [NUMBER]: pass",
  "k.append(NUMBER)",
  "k[i] = NUMBER",
  "k[i:] = [NUMBER]",
  "well.k = NUMBER",
  "df['k'] = NUMBER",
  "df.loc[rows, 'k'] = NUMBER",
  "row = \{'k': NUMBER}",
  "unseen(k=NUMBER)",
  "def k(): return NUMBER",
  "f = lambda k: 0; f(NUMBER)",
  "f = lambda k: 0; f(k=NUMBER)",
  "f = lambda k=NUMBER: 0; f(); f()",
]

test "a number that's given to a declared ratio has to be its conversion, or zero" {
  code = givings[each(0..givings.size)]
  for (unit, right, wrong) in [("psi/bar", "14.5", "14.7"), ("kPa/bar", "100", "100.01")] {
    names = "name k = {unit}"
    for number in [right, "0"] { expect clashes(code.replace("NUMBER", number), names) == [] }
    [found] = clashes(code.replace("NUMBER", wrong), names) else panic("expected one for {code}")
    expect found.replace("-", "") == "1: uses {wrong} as the conversion {unit}"
  }
}

test "a declared ratio that a suffix marks as real may be given any number" {
  code = givings[each(0..givings.size)].replace("NUMBER", "500")
  expect clashes(code, "name k = ft^3/bbl\nsuffix _gor = {each("ft^3/bbl", "bbl/ft^3")}") == []
  expect clashes(code, "name k = {each("bar", "bar/m", "1")}") == []
}

test "a suffix frees a declared ratio even if the table lists it as a conversion" {
  expect clashes("k = 3", "name k = bbl/m^3\nsuffix _cgr = bbl/m^3") == []
}

test "a declaration doesn't mark a ratio as real" {
  expect clashes("r > 0.9", "name r = bar/psi") == ["1: compares a pure number with bar/psi"]
  expect clashes("r > 0; r > 0.06895", "name r = bar/psi") == []
}

test "a name that's declared as a conversion may go the wrong way" {
  expect report_on("a_psi = b_bar / k", "name k = psi/bar").contains("`k` on a.py:1 goes the wrong")
}

test "the 100 of a percentage is a plain factor beside a name that's declared pure" {
  line = each(
    "a_bar = b_kpa * (1 - cut / 100)",
    "a_kpa = b_bar * (1 + cut / 100)",
    "share = df['cut'].mean() / 100; a_bar = b_kpa * (1 - share)",
  )

  expect report_on(line, "name cut = 1").contains("  suggestion: multiply `b_")
}

test "a power of what's declared pure cites the declaration" {
  code = each("a_psi = b_bar * (1 + rate) ** n", "a_psi + 2 * pow(rate, n) * b_bar")
  expect report_on(code, "name rate = 1").contains("a.py:1: rate is declared on line")
}

test "a water cut is still one after it's scaled by what's declared pure" {
  code = "print(1 - cut * fe)\na_m3d = b_bpd * cut"
  expect clashes(code, "name fe = 1") == ["2: assigns bbl/d to m^3/d"]
}

test "declaring a name settles what two water cuts or a conversion's value would hide" {
  two_cuts = "oil_m3d = liq_bpd * (1 - bsw) * (1 - loss)"
  stopped = "daily_m3d = q_m3h * (24 - stopped)"
  margin = "p_kpa = p_bar * (100 + margin) / 100"
  expect clashes(each(two_cuts, stopped, margin)) == []
  expect clashes(two_cuts, "name {each("bsw", "loss")} = 1") == ["1: assigns bbl/d to m^3/d"]
  expect clashes(stopped, "name stopped = h") == ["1: assigns m^3 to m^3/d"]
  expect clashes(stopped, "name stopped = h/d") == []
  expect clashes(margin, "name margin = 1") == ["1: assigns bar to kPa"]
}

test "a declared number doesn't take its neighbor's unit, even in a product of numbers" {
  limit = each("5000", "-5000", "0.9 * 5000", "5000 + 10", "5000 / 2 ** 3", "max(5000, 10)", "k")
  code = "k = 5000; a_$ > {limit}  # unitcheck: 5000 = psi"
  expect clashes(code.replace("$", "bar")) == ["1: compares psi with bar"]
  expect clashes(code.replace("$", "psi")) == []
  expect report_on(code.replace("$", "bar")).contains("a.py:1: 5000 is declared in the comment")
}

test "a declared number isn't reread as a constant, a conversion or a count" {
  for (code, entry, wanted) in [
    ("a_m_s = 9.80665 * t_s", "9.80665 = 1", "assigns s to m/s"),
    ("a_psi = 14.5038 * b_bar", "14.5038 = 1", "assigns bar to psi"),
    ("a_kpa = b_bar * 100", "100 = 1", "assigns bar to kPa"),
    ("a_m3d = b_m3h * (2 * 12)", "12 = 1", "assigns m^3/h to m^3/d"),
    ("a_bar = 24 * b_bar", "24 = h/d", "assigns h*bar/d to bar"),
  ] {
    expect clashes(code) == [] and clashes("{code}  # unitcheck: {entry}") == ["1: {wanted}"]
  }
}

test "a declared number keeps its value as an exponent or a position" {
  code = each(
    "2 * a_m ** 2 + b_ft2",
    "2 / a_m ** -2 + b_ft2",
    "pow(a_m, 2) + b_ft2",
    "(a_m ** 4) ** (1 / 2) + b_ft2",
    "xs = [a_s, a_s, a_m2]; xs[2] + b_ft2",
    "xs = [a_s, a_s, a_m2]; xs.pop(2) + b_ft2",
    "xs = [a_s, a_s, a_m2]; max(xs[2:]) + b_ft2",
  )

  expect clashes("{code}  # unitcheck: 2 = 1") == ["1: adds ft^2 to m^2"]
}

test "declared numbers are items of a loop like any others" {
  code = "for top in [300, -5000]:  # unitcheck: 300 = bar, 5000 = psi\n  a_bar > top"
  expect report_on(code).contains("suggestion: multiply `-5000` by 1 / PSI_PER_BAR")
  expect clashes(code) == ["2: compares psi with bar"]
}

test "a ratio of declared numbers doesn't pass against a bare one" {
  expect clashes("300 / 5000 > 0.9  # unitcheck: 300 = bar, 5000 = psi")
    == ["1: compares a pure number with bar/psi"]
}

test "a number that's declared as a ratio is reported once, unless it's right or real" {
  code = "k = 14.7; a_psi = 14.7 * b_bar  # unitcheck: 14.7 = psi/bar"
  expect clashes(code, each("", "name k = psi/bar")) == ["1: uses 14.7 as the conversion psi/bar"]
  expect clashes(code.replace("14.7", "14.5")) == []
  expect clashes(code, "suffix _ratio = bar/psi") == []
}

test "a number that's declared as a conversion may go the wrong way" {
  expect report_on("a_psi = b_bar / 14.5038  # unitcheck: 14.5038 = psi/bar")
    .contains("`14.5038` on a.py:1 goes the wrong way: multiply by it")
}

test "a column only meets a number through a factor that has no unit" {
  code = "df.x * 30 > 5  # unitcheck: 30 = UNIT\na_psi = b_bar * df.x"
  expect clashes(code.replace("UNIT", "1")) == ["2: assigns bar to psi"]
  expect clashes(code.replace("UNIT", "d")) == []
}

test "a declared variable is labeled wherever it's used, and its comment is cited" {
  use = each("p + a_psi", "p = a_psi", "f = lambda: p + a_psi", "def f(): global p; p = a_psi")
  declaring = "p = read()  # unitcheck: p = bar"
  for (code, used, declared) in [("{use}\n{declaring}", 1, 2), ("{declaring}\n{use}", 2, 1)] {
    expect clashes(code).map(clash => clash.cut(':').0.to_int() else 0) == [used]
    expect report_on(code)
      .contains("  `p` is bar\n    a.py:{declared}: p is declared in the comment\n")
  }
}

test "another variable of the same name isn't touched" {
  other = each(
    "def f(p): return p + a_psi",
    "def f():\n p = a_psi\n return lambda: p + b_psi",
    "[p + a_psi for p in xs]",
    "class A:\n p = a_psi\nA.p + b_psi",
    "unseen(p=a_psi); well.p = a_psi; df['p'] = a_psi",
  )

  expect clashes("p = read()  # unitcheck: p = bar\n{other}") == []
  expect clashes("def g(p):  # unitcheck: p = bar\n pass\n{other}\np = a_psi") == []
}

test "a declared parameter labels its argument, whatever the table says of its name" {
  call = each("f($)", "f(p_m=$)", "def g(): return f($)")
  code = "def f(p_m):  # unitcheck: p_m = bar\n return f(p_m=p_m)\n{call}"
  names = each("", "name p_m = ft")
  expect clashes(code.replace("$", "a_psi"), names) == ["3: passes psi for bar"]
  expect clashes(code.replace("$", "a_bar"), names) == []
}

test "a number that's given to a ratio that a comment declares has to be its conversion" {
  code = each("k = 14.7", "k = [14.7]", "f = lambda k: 0; f(14.7)", "def f(k=14.7): pass")
  commented = "{code}  # unitcheck: k = psi/bar"
  expect clashes(commented) == ["1: uses 14.7 as the conversion psi/bar"]
  expect clashes(commented.replace("14.7", "14.5")) == []
}

test "a class's declared variable is labeled in its instances and its subclasses" {
  field = each("p_m = 0", "p_m: float = 0", "p_m: float")
  use = each(
    "A.p_m + $",
    "B().p_m + $",
    "b = B(); b.p_m = $",
    "B(p_m=$)",
    "class C(B): f = lambda self: self.p_m + $",
  )

  code = "class A:\n {field}  # unitcheck: p_m = bar\nclass B(A): pass\n{use}"
  expect report_on(code.replace("$", "a_psi")).contains("a.py:2: p_m is declared in the comment")
  expect clashes(code.replace("$", "a_bar")) == []
}

test "a declared field is checked by position, and a subclass may have its own" {
  class = "class A:\n p: float  # unitcheck: p = bar\n"
  expect clashes("{class}A(a_psi)") == ["3: assigns psi to bar"]
  expect clashes("{class}class B(A):\n p = a_psi\nB().p + b_psi; A().p + b_bar") == []
}

// Returns the reports on a.py, whichever order the scripts are named in.
fn importing(code: Str) -> Text {
  var scripts = [
    ("a.py", code),
    ("lib.py", "top_m = read()  # unitcheck: top_m = bar\n_low = 0  # unitcheck: _low = bar"),
    ("middle.py", "from lib import *\nfrom a import *"),
  ].map(((path, text)) => Script { path, lines: text.lines().map(line => "{line}") })

  if each(true, false) { scripts.reverse() }
  reports(sample_table(), scripts).map(found => found.text).join("")
}

test "a declared variable is labeled in a script that imports it" {
  (opening, name) = each(
    ("import lib", "lib.top_m"),
    ("import middle", "middle.top_m"),
    ("from lib import top_m", "top_m"),
    ("from lib import *", "top_m"),
    ("from middle import top_m", "top_m"),
    ("from middle import *", "top_m"),
    ("def f():\n from lib import top_m", " top_m"),
  )

  code = "{opening}\n{name} {each("+", "=")}"
  expect importing("{code} a_bar") == ""
  expect importing("{code} a_psi")
    .contains("` is bar\n    lib.py:1: top_m is declared in the comment\n")
}

test "a variable that isn't imported, or has a label of its own, keeps that" {
  expect importing("import lib\ntop_m + a_m") == ""
  expect importing("from lib import *\n_low = a_psi\ndef f(top_m): top_m + a_m") == ""
  expect importing("from lib import top_m as x\nx = x * PSI_PER_BAR\nx + a_psi") == ""
  expect importing("from unseen import p_m  # unitcheck: p_m = psi\np_m + a_psi") == ""
  line = each("from lib import top_m as x_psi", "from lib import top_m  # unitcheck: top_m = psi")
  expect importing(line).starts_with("a.py:1: assigns bar to psi")
}

// Returns the factor that's suggested, after checking that it removes the only clash.
fn mending_factor(code: Str) -> Text {
  scripts = [Script { path: "a.py", lines: code.lines().map(line => "{line}") }]
  [found] = reports(sample_table(), scripts) else return "expected one report"
  suggestion = found.suggestion else return "no suggestion"
  after = reports(sample_table(suggestion.conversion else ""), suggestion.applied(scripts))
  if after.is_empty() { suggestion.factor } else { "{suggestion.factor} leaves a report" }
}

test mending_factor {
  "a_bar > 1  # unitcheck: 1 = psi"                    => "1.0 / PSI_PER_BAR"
  "a_bar > 1 + 1.0  # unitcheck: 1 = psi, 1.0 = psi"   => "1.00 / PSI_PER_BAR"
  "a_bar > b_psi * (1 - cut)  # unitcheck: 1 = 1"      => "1 / PSI_PER_BAR"
  "x = 1  # unitcheck: 1 = psi\na_bar > x"             => "1 / PSI_PER_BAR"
  "a_ft2 > 2 * b_m  # unitcheck: 2 = m"                => "1 / M_PER_FT ** 2"
  "x = y * 100\na_kpa > 100  # unitcheck: 100 = bar"   => "100.0"
  "x = y * 100\na_bar > 0.01  # unitcheck: 0.01 = kPa" => "0.010"
}

test "a declared number is compared by an equality too" {
  code = each("$ == 5000", "$ != 5000", "$ not in (0, 5000)", "5000 == $", "$ in [-5000]")
  commented = "{code}  # unitcheck: 5000 = psi"
  expect report_on(commented.replace("$", "a_bar")).contains(": 5000 is declared in the comment")
  expect clashes(commented.replace("$", "a_bar")).size == 1
  expect clashes(commented.replace("$", "a_psi")) == []
}

test "the table declares a column and an attribute" {
  names = """
    name "PT-1201 #2" = bar  # the wellhead
    name pmta = psi
    """
  code = """
    pico = df["PT-1201 #2"].dropna().max()
    if pico > poco.pmta:
        print("alarme")
    """
  ran = run_script(code, vessel_table(names))
  expect ran.exit == 1
  expect ran.out == """
    a.py:2: compares psi with bar
        if pico > poco.pmta:
      `pico` is bar
        a.py:1: pico = df["PT-1201 #2"].dropna().max()
        a.py:1: PT-1201 #2 is declared on line 24 of the table
      `poco.pmta` is psi
        a.py:2: pmta is declared on line 25 of the table
      suggestion: multiply `poco.pmta` by 1 / PSI_PER_BAR
        that factor is exactly 8896443230521/129032000000000, or about 0.0689476

    1 clash in 1 script

    """
}

test "the table declares a pure number" {
  names = """
    name bsw = 1
    name fe = 1
    """
  code = """
    fe = 0.87
    oleo_m3d = liq_bpd * (1 - bsw) * fe
    """
  ran = run_script(code, vessel_table(names), "--units")
  expect ran.exit == 1
  expect ran.out == """
    a.py:1: fe is a pure number
    a.py:2: oleo_m3d is m^3/d

    a.py:2: assigns bbl/d to m^3/d
        oleo_m3d = liq_bpd * (1 - bsw) * fe
      `oleo_m3d` is m^3/d
        a.py:2: oleo_m3d has the suffix _m3d
      `liq_bpd * (1 - bsw) * fe` is bbl/d
        a.py:2: bsw is declared on line 24 of the table
        a.py:2: fe is declared on line 25 of the table
        a.py:2: liq_bpd has the suffix _bpd
      suggestion: multiply `liq_bpd * (1 - bsw) * fe` by 1 / BBL_PER_M3
        that factor is exactly 9936705933/62500000000, or about 0.158987

    1 clash in 1 script

    """
}

test "a declared number has its unit on its own line, and on no other" {
  code = """
    alta = p_bar > 5000  # unitcheck: 5000 = psi
    outra = p_bar > 5000
    """
  ran = run_script(code, vessel_table())
  expect ran.exit == 1
  expect ran.out == """
    a.py:1: compares psi with bar
        alta = p_bar > 5000  # unitcheck: 5000 = psi
      `p_bar` is bar
        a.py:1: p_bar has the suffix _bar
      `5000` is psi
        a.py:1: 5000 is declared in the comment
      suggestion: multiply `5000` by 1 / PSI_PER_BAR
        that factor is exactly 8896443230521/129032000000000, or about 0.0689476

    1 clash in 1 script

    """
}

test "a number that's declared as a conversion has to be that conversion" {
  code = """
    a_psi = a_bar * 14.5038  # unitcheck: 14.5038 = psi/bar
    b_psi = b_bar * 14.7  # unitcheck: 14.7 = psi/bar
    """
  ran = run_script(code, vessel_table())
  expect ran.exit == 1
  expect ran.out == """
    a.py:2: uses 14.7 as the conversion psi/bar
        b_psi = b_bar * 14.7  # unitcheck: 14.7 = psi/bar
      `14.7` is psi/bar
        a.py:2: 14.7 is declared in the comment
      that conversion is exactly 129032000000000/8896443230521, or about 14.5038

    1 clash in 1 script

    """
}

test "a comment outranks the table's name, which outranks a suffix" {
  names = """
    suffix _m3 = m^3
    name p = bar
    name fator_m = 1
    name unused = psi
    """
  code = """
    mes_m3 = q_m3d * 30  # unitcheck: 30 = d
    dia = q_m3h * 24  # um dia  # unitcheck: 24 = h
    fundo_bar = 0.0981 * prof_m  # unitcheck: 0.0981 = bar/m  # agua doce
    # velho = q_m3d * 31  # unitcheck: 31 = d
    nota = "# unitcheck: nada"
    p = ler()  # unitcheck: p = psi
    fator_m = ler()
    def f():
        p = ler()
        P = ler()
    """
  ran = run_script(code, vessel_table(names), "--units")
  expect ran.exit == 0
  expect ran.out == """
    a.py:1: mes_m3 is m^3
    a.py:2: dia is m^3
    a.py:3: fundo_bar is bar
    a.py:6: p is psi
    a.py:7: fator_m is a pure number
    a.py:9: p is bar
    a.py:10: P is unknown

    0 clashes in 1 script

    """
}

test "a declared parameter is checked in each call of just its function" {
  code = """
    def oleo(liq, fe):  # unitcheck: liq = m^3/d, fe = 1
        return liq * fe

    def dobro(liq):
        return 2 * liq

    a_m3d = oleo(teste_bpd, 0.87)
    b_bpd = dobro(teste_bpd)
    """
  ran = run_script(code, vessel_table())
  expect ran.exit == 1
  expect ran.out == """
    a.py:7: passes bbl/d for m^3/d
        a_m3d = oleo(teste_bpd, 0.87)
      `liq` is m^3/d
        a.py:1: liq is declared in the comment
      `teste_bpd` is bbl/d
        a.py:7: teste_bpd has the suffix _bpd
      suggestion: multiply `teste_bpd` by 1 / BBL_PER_M3
        that factor is exactly 9936705933/62500000000, or about 0.158987

    1 clash in 1 script

    """
}
