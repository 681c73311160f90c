// Numbers that have to be right, since they're used as conversions.
import ./main { run_script }
import ./measures { Measure, pairs }
import ./samples { clashes, vessel_table }

test "a wrong number under a conversion's name is reported" {
  expect clashes("FT_PER_M = 0.3048\ndepth_ft = depth_m * FT_PER_M")
    == ["1: uses 0.3048 as the conversion ft/m"]
  expect clashes("BAR_TO_KPA = 1000\np_kpa = p_bar * BAR_TO_KPA")
    == ["1: uses 1000 as the conversion kPa/bar"]
  expect clashes("def f(p_bar, PSI_PER_BAR=14.7): pass")
    == ["1: uses 14.7 as the conversion psi/bar"]
}

const tried: List<Measure> = [:pa, :kpa, :bar, :psi, :m, :ft]

// Each gives the number `?` the name `$`.
const namings: List<Text> = [
  "$ = ?",
  "def f($=?): pass",
  "f($=?)",
  "factors = \{'$': ?}",
  "factors['$'] = ?",
  "settings.$ = ?",
  "class C:\n def __init__(self): self.$ = ?",
  "def f():\n global $\n $ = ?",
]

test "wherever a conversion is named and given a number, just a wrong one is reported" {
  (from, to) = pairs(tried)[each(0..pairs(tried).size)]
  naming = namings[each(0..namings.size)]
  names: List<Text> = ["{from.name}_to_{to.name}", "{to.name}_per_{from.name}"]
  ratio = from.size / to.size
  for name in names + names.map(name => name.upper_ascii()) {
    code = naming.replace("$", name)
    expect clashes(code.replace("?", "{ratio}")) == []
    for wrong in [1.0 / ratio, ratio * 10.0, ratio * 1.01] {
      expect clashes(code.replace("?", "{wrong}")).size == 1
    }
  }
}

test "a real ratio may have any value" {
  more = "unit scf = ft^3\nsuffix _scf = scf\nsuffix _scf_bbl = scf/bbl"
  expect clashes("SCF_PER_BBL = 500; PSI_PER_FT = 0.45; water_bbl_per_m3 = 0.4", more) == []
}

test "without a suffix, a number is a real ratio just if it meets a name that labels one" {
  more = "unit scf = ft^3\nsuffix _scf = scf"
  code = each(
    "k = 500; $ > k",
    "k = 500; $ = k; a_scf = b_bbl * k",
    "def f(gor, top=500): return gor > top\nf($)",
    "$ = 500",
  )

  expect clashes(code.replace("$", "gor_scf_per_bbl"), more) == []
  expect clashes(code.replace("$", each("SCF_PER_BBL", "_scf_per_bbl")), more)
    == ["1: uses 500 as the conversion scf/bbl"]
  expect clashes("k = 500; a_scf = b_bbl * k", more) == ["1: uses 500 as the conversion scf/bbl"]
}

test "marking a ratio as real doesn't excuse a conversion that the table or a name declares" {
  more = "suffix _cut = bbl/m^3\nsuffix _gain = kPa/bar"
  expect clashes(
    "k = 1.1; a_bbl = b_m3 * k\nBAR_TO_KPA = 1000\nj = 20; on_h_per_days > j",
    more,
  ).size == 3
}

test "a conversion with a root in it is checked too" {
  expect clashes("k = 3.808; a_bar ** 0.5 * k + b_psi ** 0.5; (a_psi / b_bar) ** 0.5 > 3.808") == []
  expect clashes("k = 0.9; (a_psi / b_bar) ** 0.5 > k").size == 1
}

test "a margin doesn't hide a clash, even if it's one of several or an attribute" {
  wrong = "1: uses 1.1 as the conversion psi/bar"
  expect clashes("for margin in (1.1, 1.2): p_bar * margin > rating_psi").has(wrong)
  expect clashes("p_bar * (1.1 if is_test else 1.2) > rating_psi").has(wrong)
  expect clashes("class Well: pass\nw = Well(); w.margin = 1.1\np_bar * w.margin > rating_psi")
    == ["2: uses 1.1 as the conversion psi/bar"]
}

// Each brings the number `?` to the expression `$`, as k.
const routes: List<Text> = [
  "k = ?\n$",
  "j = ?; k = j\n$",
  "if c: k = ?\nelse: k = 0\n$",
  "k = ? if c else 0\n$",
  "k = 0 if c else ?\n$",
  "k = np.where(c, ?, 0)\n$",
  "for k in (0, ?): $",
  "[$ for k in [?]]",
  "ks = [0, ?]\nfor k in ks: $",
  "ks = [?, ?]\nfor i in r:\n k = ks[i]\n $",
  "for _, k in enumerate([?, ?]): $",
  "class C:\n def __init__(self): self.k = ?\nk = C().k\n$",
  "@dataclass\nclass C:\n k: float\nk = C(?).k\n$",
  "def f():\n global k\n k = ?\nf()\n$",
  "def f(): j = ?; return j\nk = f()\n$",
  "def f(j): return j\nk = f(?)\n$",
  "def f(j=?): return j\nk = f()\n$",
  "def f(j): return j\ndef g(): return f(j=?)\nk = g()\n$",
  "def f(p): j = ?; return p * j\ndef g(p): return f(p) / p\nk = g(a_m)\n$",
  "def f(p_bar, k, rating_psi, rating_bar): $\nf(a_bar, ?, b_psi, c_bar)",
]

test "however a number reaches a product, it only passes for a conversion that it is" {
  code = "import numpy as np\n{routes[each(0..routes.size)]}"
  converting = code.replace("$", "p_bar * k > rating_psi")
  expect clashes(converting.replace("?", "14.5038")) == []
  expect clashes(converting.replace("?", each("1.1", "14.7"))) != []
  expect clashes(code.replace("$", "p_bar * k > rating_bar").replace("?", "1.1")) == []
}

test "a named number only passes for its own conversion, whether or not the table lists that" {
  route = "import numpy as np\n{routes[each(0..routes.size)]}"
  for (from, to) in pairs(tried) {
    (value, goal, ratio) = ("a_{from.name}", "b_{to.name}", from.size / to.size)
    for use in ["{value} * k > {goal}", "{goal} / {value} > k"] {
      script = route.replace("$", use)
      expect (script, clashes(script.replace("?", "{ratio}"))) == (script, [])
      for wrong in [1.1, 1.0, ratio * 1.01] {
        expect (script, clashes(script.replace("?", "{wrong}")).is_empty()) == (script, false)
      }
    }
  }
}

test "a function's margin doesn't hide a clash in a call" {
  wrong: List<Text> = ["1: uses 1.1 as the conversion psi/bar"]
  expect clashes("def design(p): k = 1.1; return p * k\nlimit_psi = design(p_bar)") == wrong
  expect clashes("def design(p, k=1.1): return p * k\nlimit_psi = design(p_bar)") == wrong
}

test "a function's numbers don't multiply as its calls fan out" {
  calls = List.filled_by(60, n => "def f{n + 1}(p): return f{n}(p) + f{n}(p)").join("\n")
  expect clashes("def f0(p): low = 5; return p + low\n{calls}\nf60(a_bar) + b_psi")
    == ["62: adds psi to bar"]
}

test "a number that's solved as a conversion has to have its value" {
  expect clashes("margin = 1.1\na_psi = a_bar * margin")
    == ["1: uses 1.1 as the conversion psi/bar"]
  expect clashes("k = 24\na_m3h = a_m3d * k") == ["1: uses 24 as the conversion d/h"]
  expect clashes("BBL_PER_M3 = 0.159") == ["1: uses 0.159 as the conversion bbl/m^3"]
  expect clashes("BAR_TO_PSI = 14.7") == ["1: uses 14.7 as the conversion psi/bar"]
  expect clashes("BAR_TO_PSI = 14.5\nPSI_PER_BAR = 1 / 0.0689476\nonline_h_per_days = 20") == []
  gas = "unit scf = ft^3\nsuffix _scf = scf\nsuffix _scf_bbl = scf/bbl"
  expect clashes("gor = 500\na_scf = a_bbl * gor", gas) == []
}

test "a wrong conversion is reported with the lines that make it one" {
  ran = run_script("k = 14.7\na_psi = a_bar * k")
  expect ran.exit == 1
  expect ran.out == """
    a.py:1: uses 14.7 as the conversion psi/bar
        k = 14.7
      `k` is psi/bar
        a.py:2: a_psi = a_bar * k
        a.py:2: a_bar has the suffix _bar
        a.py:2: a_psi has the suffix _psi
      that conversion is exactly 129032000000000/8896443230521, or about 14.5038

    1 clash in 1 script

    """
}

test "a named number has to be right even if the table lacks its conversion" {
  code = """
    k = 1.1
    p_kpa = p_bar * k
    KPA_PER_BAR = 1000
    """
  ran = run_script(code, vessel_table())
  expect ran.exit == 1
  expect ran.out == """
    a.py:1: uses 1.1 as the conversion kPa/bar
        k = 1.1
      `k` is kPa/bar
        a.py:2: p_kpa = p_bar * k
        a.py:2: p_bar has the suffix _bar
        a.py:2: p_kpa has the suffix _kpa
      that conversion is exactly 100

    a.py:3: uses 1000 as the conversion kPa/bar
        KPA_PER_BAR = 1000
      `KPA_PER_BAR` is kPa/bar
        a.py:3: KPA_PER_BAR has the suffix _kpa per _bar
      that conversion is exactly 100

    2 clashes in 1 script

    """
}
