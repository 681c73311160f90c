import ./samples { clashes, sample_table }

fn unit_of(name: Str, more: Str = "") -> Text? {
  known = sample_table(more)
  known.units.written((try of_value(known, name)).unit)
}

test "the longest suffix gives the unit, in any case" {
  expect unit_of("pressão_bar") == "bar"
  expect unit_of("MAX_DEPTH_M") == "m"
  expect unit_of("rho_kg_m3") == "kg/m^3"
  expect unit_of("G") == "m/s^2"
  expect unit_of(each("m", "bar", "crowbar", "p_bar2", "g", "", "é")) is none
}

test "case tells two suffixes apart, or else the name has no unit" {
  more = "unit mPa = 0.001 Pa\nunit MPa = 1e6 Pa\nsuffix _mPa = mPa\nsuffix _MPa = MPa"
  expect unit_of("p_mPa", more) == "mPa" and unit_of("p_MPa", more) == "MPa"
  expect unit_of("P_MPA", more) is none
}

test "per, to and from change what a suffix means" {
  expect unit_of("gradient_bar_per_m") == "bar/m"
  expect unit_of("m_per_s_per_s") == "m/s^2"
  expect unit_of(each("cost_per_bbl", "per_h", "depth_from_ft")) is none
  expect unit_of("BAR_TO_PSI") == "psi/bar"
  expect unit_of("psi_from_bar") == "psi"
  expect unit_of(each("upper_m", "depth_to_seabed_m", "depth_per_stage_m")) == "m"
  expect of_result(sample_table(), "bar_to_psi")?.reason == "has the suffix _psi"
}

test "a suffix with an accent or a micro sign labels a name" {
  more = "unit µm = 1e-6 m\nsuffix _pés = ft\nsuffix _µm = µm"
  expect unit_of("LÂMINA_PÉS", more) == "ft"
  expect clashes("grain_µm + a_m", more) == ["1: adds m to µm"]
  expect clashes("top_ºC + a_m", "unit C\nsuffix _ºC = C") == ["1: adds m to C"]
}
