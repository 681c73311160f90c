import ./samples { clashes, sample_table }

fn unit_of(name: Str, more: Str = "") -> Text? {
  known = sample_table(more)
  known.units.written((try of_value(known, name)).unit)
}

test "the longest suffix gives the unit, in any case" {
  expect unit_of("pressão_bar") == "bar"
  expect unit_of("MAX_DEPTH_M") == "m"
  expect unit_of("rho_kg_m3") == "kg/m^3"
  expect unit_of("G") == "m/s^2"
  expect unit_of(each("m", "bar", "crowbar", "p_bar2", "g", "", "é")) is none
}

test "case tells two suffixes apart, or else the name has no unit" {
  more = "unit mPa = 0.001 Pa\nunit MPa = 1e6 Pa\nsuffix _mPa = mPa\nsuffix _MPa = MPa"
  expect unit_of("p_mPa", more) == "mPa" and unit_of("p_MPa", more) == "MPa"
  expect unit_of("P_MPA", more) is none
}

test "per, to and from change what a suffix means" {
  expect unit_of("gradient_bar_per_m") == "bar/m"
  expect unit_of("m_per_s_per_s") == "m/s^2"
  expect unit_of(each("cost_per_bbl", "per_h", "depth_from_ft")) is none
  expect unit_of("BAR_TO_PSI") == "psi/bar"
  expect unit_of("psi_from_bar") == "psi"
  expect unit_of(each("upper_m", "depth_to_seabed_m", "depth_per_stage_m")) == "m"
  expect of_result(sample_table(), "bar_to_psi")?.reason == "has the suffix _psi"
}

test "a suffix with an accent or a micro sign labels a name" {
  more = "unit µm = 1e-6 m\nsuffix _pés = ft\nsuffix _µm = µm"
  expect unit_of("LÂMINA_PÉS", more) == "ft"
  expect clashes("grain_µm + a_m", more) == ["1: adds m to µm"]
  expect clashes("top_ºC + a_m", "unit C\nsuffix _ºC = C") == ["1: adds m to C"]
}

test "the table's name labels just that name, and outranks a suffix" {
  more = "name whp = bar\nname top_m = ft\nname BAR_TO_PSI = 1\nname _x = m"
  expect unit_of("whp", more) == "bar" and unit_of("top_m", more) == "ft"
  expect unit_of("BAR_TO_PSI", more) == "1" and unit_of("TOP_M", more) == "m"
  expect unit_of(each("WHP", "whp2", "a_whp", "whp_per_m", "whp_from_psi", "x_per_m"), more) is none
}

test "the table's name labels whatever a suffix would" {
  name = each("whp", "values", "µ")
  code = each(
    "$ + a_psi",
    "$ = a_psi",
    "def f($): return $ + a_psi",
    "well.$ + a_psi",
    "well.$ = a_psi",
    "unseen($=a_psi)",
    "df['$'] + a_psi",
    "df.loc[rows, '$'] + a_psi",
    "row.get('$') + a_psi",
    "row = \{'$': a_psi}",
    "def $(): return a_psi",
    "gauge.$() + a_psi",
  )

  [found] = clashes(code.replace("$", name), "name {name} = bar") else panic("expected one clash")
  expect [found] == clashes(code.replace("$", "whp_bar"))
}
