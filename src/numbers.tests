import ./samples { clashes }

test "a wrong number under a conversion's name is reported" {
  expect clashes("FT_PER_M = 0.3048\ndepth_ft = depth_m * FT_PER_M")
    == ["1: uses 0.3048 as the conversion ft/m"]
  expect clashes("BAR_TO_KPA = 1000\np_kpa = p_bar * BAR_TO_KPA")
    == ["1: uses 1000 as the conversion kPa/bar"]
  expect clashes("def f(p_bar, PSI_PER_BAR=14.7): pass")
    == ["1: uses 14.7 as the conversion psi/bar"]
}
