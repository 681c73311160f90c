// Dictionaries, and the columns of a frame.
import ./main { run_script }
import ./samples { clashes, pascals, vessel_table }

// Each is a dictionary in psi.
const dictionaries: List<(Text, Text)> = [
  ("pass", "limits_psi"),
  ("pass", "rig.limits_psi"),
  ("pass", "config['limits_psi']"),
  ("pass", "limits_psi['north']"),
  ("pass", "limits_psi[field]"),
  ("limits = load()  # unitcheck: limits = psi", "limits"),
]

const keys: List<Text> = ["well", "'P-1'", "7", "f'P-\{n}'", "('P', 1)", "well.name", "'P-' + n"]

// Each sets `?` against what `$` has under KEY.
const reads: List<Text> = [
  "? > $[KEY]",
  "? > $.get(KEY)",
  "? > $.get(KEY, 0)",
  "? > $.pop(KEY)",
  "? > $.setdefault(KEY, 5000)",
  "$.get(KEY, ?)",
  "$.pop(KEY, ?)",
  "for well in wells: ? > $.get(KEY)",
  "x = $.copy(); ? > x[KEY]",
  "def f(): return $\n? > f()[KEY]",
  "class C:\n def __init__(self, d): self.d = d\n? > C($).d[KEY]",
]

const stores: List<Text> = [
  "$[KEY] = ?",
  "$[KEY] += ?",
  "$.setdefault(KEY, ?)",
  "$.update(\{KEY: ?})",
  "$ = \{'P-0': 5000, KEY: ?}",
]

test "however a key is written, its value has the dictionary's unit, or else the key's own" {
  use = (reads + stores)[each(0..reads.size + stores.size)]
  for (opening, dictionary) in dictionaries {
    for key in keys + ["'top_bar'"] {
      code = "{opening}\n{use.replace("$", dictionary).replace("KEY", key)}"
      (right, wrong) = if key == "'top_bar'" { ("a_bar", "a_psi") } else { ("a_psi", "a_bar") }
      expect (code, clashes(code.replace("?", right))) == (code, [])
      expect (code, clashes(code.replace("?", wrong)).size) == (code, 1)
    }
  }
}

test "a frame whose unit only comes from some of its columns gives none to the others" {
  opening = each(
    "for name in names: df[name] > a_bar",
    "def f(d):\n for name in names: d[name] > a_bar\nf(df)",
    "def f():\n d = read()\n for name in names: d[name] > a_bar\n return d\ndf = f()",
    "df = \{}\nfor name in names: df[name] = a_bar",
  )

  expect clashes("{opening}\ndf['depth'] + b_m; df.get(key) + b_m; df['t'] = c_s") == []
}

test "an unlabeled copy of a dictionary may be converted in place, by any key" {
  key = keys[each(0..keys.size)]
  expect clashes("x = limits_psi.copy(); x[{key}] /= PSI_PER_BAR; x[{key}] > a_bar") == []
}

test "what's read or stored by key has the dictionary's unit, unless the key has a label" {
  code = """
    limites_psi = \{"P-1": 5000}
    a = whp_bar > limites_psi["P-1"]
    b = whp_bar > limites_psi.get(poco)
    limites_psi["P-1"] = a_bar
    c = whp_psi > limites_psi["P-1"]
    d = whp_bar > limites_psi["topo_bar"]
    """
  ran = run_script(code, vessel_table())
  expect ran.exit == 1
  expect ran.out == """
    a.py:2: compares psi with bar
        a = whp_bar > limites_psi["P-1"]
      `whp_bar` is bar
        a.py:2: whp_bar has the suffix _bar
      `limites_psi["P-1"]` is psi
        a.py:2: limites_psi has the suffix _psi
      suggestion: multiply `limites_psi["P-1"]` by 1 / PSI_PER_BAR
        that factor is exactly 8896443230521/129032000000000, or about 0.0689476

    a.py:3: compares psi with bar
        b = whp_bar > limites_psi.get(poco)
      `whp_bar` is bar
        a.py:3: whp_bar has the suffix _bar
      `limites_psi.get(poco)` is psi
        a.py:3: limites_psi has the suffix _psi
      suggestion: multiply `limites_psi.get(poco)` by 1 / PSI_PER_BAR
        that factor is exactly 8896443230521/129032000000000, or about 0.0689476

    a.py:4: assigns bar to psi
        limites_psi["P-1"] = a_bar
      `limites_psi["P-1"]` is psi
        a.py:4: limites_psi has the suffix _psi
      `a_bar` is bar
        a.py:4: a_bar has the suffix _bar
      suggestion: multiply `a_bar` by PSI_PER_BAR
        that factor is exactly 129032000000000/8896443230521, or about 14.5038

    3 clashes in 1 script

    """
}

test "a dictionary's entries are stored by key, and a key's label outlasts re.sub" {
  code = """
    import re
    limites_psi = \{"P-1": a_bar, "P-2": 4800, "teste_bar": b_bar}
    alto = float(re.sub(",", ".", row["p_bar"])) > topo_psi
    """
  ran = run_script(code, vessel_table(pascals))
  expect ran.exit == 1
  expect ran.out == """
    a.py:2: assigns bar to psi
        limites_psi = \{"P-1": a_bar, "P-2": 4800, "teste_bar": b_bar}
      `limites_psi` is psi
        a.py:2: limites_psi has the suffix _psi
      `a_bar` is bar
        a.py:2: a_bar has the suffix _bar
      suggestion: multiply `a_bar` by PSI_PER_BAR
        that factor is exactly 129032000000000/8896443230521, or about 14.5038

    a.py:3: compares psi with bar
        alto = float(re.sub(",", ".", row["p_bar"])) > topo_psi
      `float(re.sub(",", ".", row["p_bar"]))` is bar
        a.py:3: p_bar has the suffix _bar
      `topo_psi` is psi
        a.py:3: topo_psi has the suffix _psi
      suggestion: multiply `topo_psi` by 1 / PSI_PER_BAR
        that factor is exactly 8896443230521/129032000000000, or about 0.0689476

    2 clashes in 1 script

    """
}

test "a frame with a suffix labels all its unlabeled columns" {
  expect clashes("df_bar['tempo'] + a_s\ndf_bar['tempo_s'] + a_s") == ["1: adds s to bar"]
}
