import ./main { run_script }
import ./samples { library_clashes, vessel_table }

// `$` stands for the data, and `?` for another value that needs its unit.
const steps: List<Text> = [
  "$.dropna()",
  "$.fillna(0)",
  "$.ffill()",
  "$.bfill(limit=n)",
  "$.interpolate('time')",
  "$.shift(n)",
  "$.head(n)",
  "$.tail(n)",
  "$.sort_values()",
  "$.quantile(level)",
  "$.cummax()",
  "$.cummin()",
  "$.to_numpy()",
  "pd.to_numeric($, errors='coerce')",
  "pd.Series($, ts_s)",
  "pd.Series(data=$)",
  "$.agg('max')",
  "np.nan_to_num($)",
  "np.quantile($, level)",
  "$.rolling(n).mean()",
  "$.rolling(window_s).sum()",
  "$.resample('1h').min()",
  "$.resample(rule).max()",
  "$.resample('1h').agg('mean')",
  "$.ewm(span=n).mean()",
  "$.expanding().median()",
  "$.drop_duplicates()",
  "$.sort_index()",
  "$.reset_index(drop=True)",
  "$.nlargest(n)",
  "$.replace(-999, np.nan)",
  "$.where(ok)",
  "$.clip(lower=0)",
  "$.loc[ok & (t > 0)]",
  "$[~np.isnan(t)]",
  "$.iloc[1:]",
  "np.sort($)",
  "pd.concat([$])",
  "$.groupby(wells).last()",
  "float($.strip())",
  "float($.lstrip(' ').rstrip('\\n'))",
  "float($.replace('.', '').replace(',', '.'))",
  "float(str($).replace(',', '.', 1))",
  "float(re.sub(',', '.', $))",
  "$.str.strip().astype(float)",
  "$.astype(str).str.replace(',', '.', regex=False).astype(float)",
  "pd.to_numeric($.str.replace(pat=',', repl='.'))",
  "$.str.replace(r'[\\s\\.]+', '', regex=True)",
  "$.replace(',', '.', regex=True)",
]

const uses: List<Text> = [
  "$ + ?",
  "$ > ?",
  "$.add(?)",
  "$.add(other=?)",
  "$.sub(?)",
  "$.sub(other=?, axis=n)",
  "$.gt(?)",
  "$.ge(?)",
  "$.lt(?)",
  "$.le(?)",
  "$.eq(?)",
  "$.ne(other=?)",
  "$.between(?, 9)",
  "$.between(0, ?)",
  "$.between(left=0, right=?)",
  "$.fillna(?)",
  "$.fillna(value=?)",
  "$.shift(1, fill_value=?)",
  "$.add(1, fill_value=?)",
  "$.to_numpy(na_value=?)",
  "$.where(ok, ?)",
  "$.mask(bad, other=?)",
  "$.replace(-999, ?)",
  "np.nan_to_num($, nan=?)",
  "np.nan_to_num($, True, 0, ?)",
  "$.clip(?)",
  "$.clip(lower=?)",
  "$.clip(0, upper=?)",
  "np.clip($, a_min=0, a_max=?)",
  "np.clip($, max=?)",
  "sum($, ?)",
  "sum($, start=?)",
  "np.sum($, initial=?)",
]

type Suffix = bar | psi | m
type Column = by_key | by_rows | by_variable | by_function

test "after any cleaning, a column clashes with just the values in another unit" (
  column: Column,
  chain: [u8; 3],
  used: u8,
  pair: (Suffix, Suffix),
  is_counted: Bool,
) {
  (own, other) = (pair.0.name, pair.1.name)
  cleaning = chain.map(at => steps[Int(at) % steps.size])
  var data: Text = match column {
    :by_key => "df['p_{own}']"
    :by_rows => "df.loc[ok, 'p_{own}']"
    :by_variable | :by_function => "p"
  }

  for step in cleaning { data = step.replace("$", data) }
  if is_counted { data += ".count()" }
  opening = if column is :by_function {
    "\ndef clean(p): return {data}\nx = clean(p_{own})"
  } else {
    "\np = p_{own}\nx = {data}"
  }

  use = uses[Int(used) % uses.size].replace("$", "x").replace("?", "v_{other}")
  found = library_clashes("{opening}\n{use}")
  expect found.size == if own == other or is_counted { 0 } else { 1 }
  expect found.all(clash => clash.starts_with("4: "))
}

test "each step keeps the unit, and each use checks it" {
  for step in steps {
    expect library_clashes("a_psi = {step.replace("$", "b_bar")}") == ["1: assigns bar to psi"]
  }

  for use in uses {
    expect library_clashes(use.replace("$", "a_bar").replace("?", "b_psi")).size == 1
    expect library_clashes(use.replace("$", "a_bar").replace("?", "b_bar")) == []
  }
}

test "a method is worded like its operator, and the value that it's given is the one that arrives" {
  expect library_clashes("a_bar.sub(b_psi) + c_m")
    == ["1: subtracts psi from bar", "1: adds m to bar"]
  expect library_clashes("a_bar.between(b_psi, c_bar) + d_m") == ["1: compares psi with bar"]
  expect library_clashes("a_bar.clip(b_psi, c_bar)") == ["1: compares psi with bar"]
  expect library_clashes("import operator; operator.add(a_bar, b_psi)") == ["1: adds psi to bar"]
  expect library_clashes("a_bar.fillna(b_psi)") == ["1: may give psi in place of bar"]
  expect library_clashes("sum([a_bar, b_bar], c_psi)") == ["1: adds psi to bar"]
}

test "only a labeled column of loc has a unit, which an assignment needs too" {
  expect library_clashes("df.loc[{each("ok", ":", "1:3")}, 'p_bar'] = a_psi")
    == ["1: assigns psi to bar"]
  expect library_clashes("df.at[i, 'p_bar'] + a_psi") == ["1: adds psi to bar"]
  expect library_clashes("df.loc[ok, 'p'] + a_psi; df.loc[ok, ['p_bar', 'd_m']] + a_psi") == []
  expect library_clashes("df.loc[a_m > b_ft, 'p_bar']") == ["1: compares ft with m"]
}

test "an index that may name a record's field keeps only a unit that's known" {
  expect library_clashes("a_bar.loc[ok] + b_psi") == ["1: adds psi to bar"]
  expect library_clashes("row.loc[first] + a_bar; row.loc[second] + b_m") == []
}

test "what isn't the data, or an amount of it, says nothing of its unit" {
  expect library_clashes("a_bar.rolling(3).{each("count", "var", "size")}() + b_m") == []
  expect library_clashes("a_bar.{each("gt(0)", "isna()", "agg('count')")}.sum() + b_m") == []
  expect library_clashes("np.sum(a_bar, axis); np.sum(b_m, axis); a_bar.sum(axis); b_m.sum(axis)")
    == []
  expect library_clashes(
    "pd.concat([a_bar, b_m], axis=1).mean(); a_bar.reset_index().iloc[0] + b_m"
  ) == []
  expect library_clashes("\nfor depth, part in a_bar.groupby(ds_m):\n depth > b_m") == []
}

test "a call that only has a step's name isn't one" {
  call = each("head($)", "pump.head($)", "curve.interpolate($)", "pattern.sub(blank, $)")
  expect library_clashes(
    "import pump; a_m = {call.replace("$", "q_m3h")}; b_ft = {call.replace("$", "q_bpd")}"
  ) == []
  expect library_clashes("a_bar = float(line.replace('P', '')); b_m = float(line.replace('D', ''))")
    == []
}

const separators: List<Text> = ["','", "'.'", "' '", "', '", "'\\xa0'"]
const other_texts: List<Text> = ["'bar'", "'0'", "'-'", "',0'", "'+'"]

test "a replacement keeps the unit just if it only swaps or removes commas, points or spaces" {
  route = each(
    "x = row['p_bar'].replace(ARGUMENTS)",
    "x = df.p_bar.str.replace(ARGUMENTS)",
    "x = re.sub(ARGUMENTS, a_bar)",
    "def f(text): return float(text.strip().replace(ARGUMENTS))\nf(a_m); x = f(a_bar)",
  )

  for before in separators + other_texts + ["''"] {
    for after in separators + other_texts + ["''"] {
      is_kept = separators.has(before) and (separators.has(after) or after == "''")
      code = "\n{route.replace("ARGUMENTS", "{before}, {after}")}\nx > b_psi"
      expect (code, library_clashes(code).size) == (code, if is_kept { 1 } else { 0 })
    }
  }
}

test "any other change to a text leaves its unit unknown" {
  change = each("upper()", "split(',')", "zfill(5)", "removesuffix('0')", "format(n)")
  expect library_clashes("a_bar.{each("", "str.")}{change} > b_psi") == []
  other =
    each(".len()", "[0]", ".get(0)", ".pad(5)", ".replace(a, b)", ".replace(pat='0', repl='')")
  expect library_clashes("a_bar.str{other} > b_psi") == []
}

test "tidying ties no two fields of a line together, nor two numbers that are being printed" {
  expect library_clashes("a_bar = float(line[:8].replace(',', '.')); b_m = float(line[8:].strip())")
    == []
  expect library_clashes("str(a_bar).replace('.', ',') + gap + str(b_m).replace('.', ',')") == []
}

test "a water cut with a decimal comma is still one value" {
  read = each("float(row['cut'].strip())", "df.cut.str.replace(',', '.').astype(float)")
  expect library_clashes("{read} < 0.5\na_m3d = b_bpd * {read}") == ["2: assigns bbl/d to m^3/d"]
}

test "some rows of a column keep their unit when they're tidied, even before that's known" {
  rows =
    each("p[1:].str.strip()", "p.iloc[1:].str.replace(',', '.')", "p.iloc[1:].replace(',', '.')")
  expect library_clashes("\ndef clean(p): return {rows}\nclean(a_bar) > b_psi")
    == ["3: compares psi with bar"]
}

test "any two steps keep a parameter's unit" {
  outer = steps[each(0..steps.size)]
  for inner in steps {
    code =
      "\ndef clean(p): return {outer.replace("$", inner.replace("$", "p"))}\nclean(a_bar) > b_psi"
    expect (code, library_clashes(code)) == (code, ["3: compares psi with bar"])
  }
}

test "a cleaned column keeps its unit, and a count doesn't" {
  code = """
    import pandas as pd
    df = pd.read_csv("well.csv")
    whp = df["whp_bar"].dropna().rolling(3).mean()
    alarm = whp.max() > rating_psi
    enough = df["whp_bar"].count() > df["line_psi"].count()
    """
  ran = run_script(code, vessel_table())
  expect ran.exit == 1
  expect ran.out == """
    a.py:4: compares psi with bar
        alarm = whp.max() > rating_psi
      `whp.max()` is bar
        a.py:3: whp = df["whp_bar"].dropna().rolling(3).mean()
        a.py:3: whp_bar has the suffix _bar
      `rating_psi` is psi
        a.py:4: rating_psi has the suffix _psi
      suggestion: multiply `rating_psi` by 1 / PSI_PER_BAR
        that factor is exactly 8896443230521/129032000000000, or about 0.0689476

    1 clash in 1 script

    """
}

test "a column that's filled or selected is checked, by an operator or a method" {
  code = """
    drop = df["whp_bar"].fillna(0).to_numpy() - line_psi
    high = df.loc[ok, "whp_bar"].gt(rating_psi)
    """
  ran = run_script(code, vessel_table())
  expect ran.exit == 1
  expect ran.out == """
    a.py:1: subtracts psi from bar
        drop = df["whp_bar"].fillna(0).to_numpy() - line_psi
      `df["whp_bar"].fillna(0).to_numpy()` is bar
        a.py:1: whp_bar has the suffix _bar
      `line_psi` is psi
        a.py:1: line_psi has the suffix _psi
      suggestion: multiply `line_psi` by 1 / PSI_PER_BAR
        that factor is exactly 8896443230521/129032000000000, or about 0.0689476

    a.py:2: compares psi with bar
        high = df.loc[ok, "whp_bar"].gt(rating_psi)
      `df.loc[ok, "whp_bar"]` is bar
        a.py:2: whp_bar has the suffix _bar
      `rating_psi` is psi
        a.py:2: rating_psi has the suffix _psi
      suggestion: multiply `rating_psi` by 1 / PSI_PER_BAR
        that factor is exactly 8896443230521/129032000000000, or about 0.0689476

    2 clashes in 1 script

    """
}

test "stripping a text or replacing its decimal comma keeps the unit, and other changes don't" {
  code = """
    a = float(row["p_bar"].strip().replace(",", ".")) > top_psi
    b = df["p_bar"].str.replace(",", ".").astype(float) > top_psi
    c = float(row["p_psi"].replace(".", "").replace(",", ".")) > top_psi
    coluna_psi = coluna_bar.replace("bar", "psi")
    """
  ran = run_script(code, vessel_table())
  expect ran.exit == 1
  expect ran.out == """
    a.py:1: compares psi with bar
        a = float(row["p_bar"].strip().replace(",", ".")) > top_psi
      `float(row["p_bar"].strip().replace(",", "."))` is bar
        a.py:1: p_bar has the suffix _bar
      `top_psi` is psi
        a.py:1: top_psi has the suffix _psi
      suggestion: multiply `top_psi` by 1 / PSI_PER_BAR
        that factor is exactly 8896443230521/129032000000000, or about 0.0689476

    a.py:2: compares psi with bar
        b = df["p_bar"].str.replace(",", ".").astype(float) > top_psi
      `df["p_bar"].str.replace(",", ".").astype(float)` is bar
        a.py:2: p_bar has the suffix _bar
      `top_psi` is psi
        a.py:2: top_psi has the suffix _psi
      suggestion: multiply `top_psi` by 1 / PSI_PER_BAR
        that factor is exactly 8896443230521/129032000000000, or about 0.0689476

    2 clashes in 1 script

    """
}
