import ./samples

// The imports share the first line, so they don't move the line numbers.
fn clashes(code: Str) -> List<Text> { samples.clashes("import numpy as np, pandas as pd; {code}") }

test "a list that meets an array, or is put in order, has its members checked" {
  expect clashes("gauges = [a_bar, b_bar]\ndf['line_psi'] - gauges")
    == ["2: subtracts bar from psi"]
  expect clashes("pd.concat([df['a_bar'], df['b_psi']]) > limit_bar")
    == ["1: compares psi with bar"]
  expect clashes("highest = sorted([a_bar, b_psi])[-1]") == ["1: compares psi with bar"]
  expect clashes("volumes_m3 = np.array(areas_m2) * [a_m, b_m]") == []
}
