// Bare numbers, and those that are read as one of the table's constants.
import ./samples { clashes }

test "a bare number takes the unit of what it meets" {
  expect clashes("a_bar = 200\n2 * a_bar + 1.5 > -3 * 4") == []
  expect clashes("2 * a_bar + 1 > b_psi") == ["1: compares psi with bar"]
}

test "a factor that's written as one of the table's constants has its unit" {
  expect clashes("p_psi = p_bar * {each("14.5038", "14.5", "14.503773773", "(1 / 0.0689476)")}")
    == []
  expect clashes("p_bar = 0.0689476 * p_psi\na_ft2 = 3.28084 ** 2 * a_m2") == []
  expect clashes("t_s = t_days * (24 * 60 * 60)\np_pa = p_bar * 10 ** 5") == []
  expect clashes("p_pa = rho_kg_m3 * 9.81 * depth_m") == []
  expect clashes("p_psi = p_bar / 14.5038") == ["1: assigns bar^2/psi to psi"]
  expect clashes("p_psi = p_bar * {each("14.7", "1", "0")}") == ["1: assigns bar to psi"]
}

test "a number that only resembles a constant is left alone" {
  expect clashes("a_bar = b_bar * {each("1.02", "0.98", "24.01")}") == []
  expect clashes("a_bar = 14.5038\nlow = 14.5\nlow < a_bar\nn = 24\nb_m = n * c_m") == []
}

test "a number that could be either of two constants is unknown" {
  more = "conversion PA_PER_KPA = Pa/kPa\nconstant WATER = 1000 kg/m^3"
  expect clashes("a_pa = a_kpa * 1000\nmass_kg = 1000 * volume_m3", more) == []
}

test "a script's own name for a constant works like the table's" {
  expect clashes("k = 14.5038\np_psi = p_bar / k") == ["2: assigns bar^2/psi to psi"]
  expect clashes("k = 14.5038\na_psi = 200 * k\nb_psi = 200 * PSI_PER_BAR\nc_psi = c_bar * k") == []
  expect clashes("n = 24\na_h = 3 * n\nb_h = b_days * n\nc_ft = c_m * n")
    == ["4: assigns m*h/d to ft"]
  expect clashes("PSI_PER_BAR + M_PER_FT") == ["1: adds m/ft to psi/bar"]
}

test "a product of named constants has a unit" {
  expect clashes("a_ft_per_s_per_s = G / M_PER_FT\na_m + M_PER_FT ** 2")
    == ["2: adds m^2/ft^2 to m"]
  expect clashes("a_ft_per_s_per_s = G * M_PER_FT") == ["1: assigns m^2/(s^2*ft) to ft/s^2"]
}
