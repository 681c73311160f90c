#!/bin/sh
# Runs the built program on long scripts, each with one clash at the end of a long chain of evidence.
set -e
printf 'unit bar\nunit psi = 0.0689476 bar\nsuffix _bar = bar\nsuffix _psi = psi\n' > units

# Writes `first`, then `step` for each number below `count`, and then `last`.
check() {
  awk -v count="$1" -v first="$2" -v step="$3" -v last="$4" 'BEGIN {
    print first
    for (i = 0; i < count; i++) { line = step; gsub(/THIS/, i, line); gsub(/NEXT/, i + 1, line); print line }
    gsub(/THIS/, count, last)
    print last
  }' > long.py
  status=0
  "$PROGRAM" --table units long.py > report || status=$?
  test "$status" = 1
  test "$(tail -n 1 report)" = '1 clash in 1 script'
}

check 50000 'x0 = a_bar' 'xNEXT = xTHIS * 1.5 + yTHIS' 'xTHIS + b_psi'
check 10000 'x = a_bar' 'if cTHIS: x = yTHIS' 'x + b_psi'
check 2000 'if c: x = a_bar' 'elif cTHIS: x = yTHIS' 'x + b_psi'
check 1000 'def f0(p): return p + a_bar' 'def fNEXT(p): return fTHIS(p) + kTHIS' 'fTHIS(b_psi)'
check 1000 'xs = [a_bar]' 'if cTHIS: xs.append(yTHIS)' 'max(xs) + b_psi'
check 20000 'x = a_bar' 'x = x * 1.NEXT' 'x + b_psi'
check 10000 'xs = [' 'aTHIS_bar,' 'b_psi]\nfor x in xs: total += x'
echo 'conversion PSI_PER_BAR = psi/bar' >> units
check 20000 'x = a_bar' 'x = x * PSI_PER_BAR / 14.5038' 'x + b_psi'
check 20000 'r = x / y' 'zTHIS + 1 > 5' 'r > 0.9; x + a_bar; y + b_psi'
check 300 'def f0(p): return p / b_psi > 0.9' 'def fNEXT(p): return fTHIS(p)' 'fTHIS(a_bar)'
check 20000 'x = a_bar * (1 - cut)' 'x = x * 1.NEXT' 'x + b_psi'
check 10000 'x = a_bar' 'df.yTHIS_bar = x * (1 - df.cutTHIS)' 'b_psi + x * df.cut0'
check 500 'x0 = cut' 'xNEXT = xTHIS + 1' 'b_psi = a_bar * xTHIS'
check 300 'def f0(p, cut): return p * (1 - cut)' 'def fNEXT(p, cut): return fTHIS(p, cut)' 'b_psi = fTHIS(a_bar, v)'
check 20000 'x0 = a_bar' 'xNEXT = xTHIS * 1.5  # unitcheck: xNEXT = bar, 1.5 = 1' 'xTHIS + b_psi'
check 20000 'x = 0' 'x = x + yTHIS * 2  # unitcheck: x = bar, 2 = 1' 'x + b_psi'
check 2000 'if c: x = 0' 'elif cTHIS: x = yTHIS  # unitcheck: x = bar' 'x + b_psi'
echo 'constant TOP = 400 bar' >> units
check 10000 'x0 = 0.9 * TOP' 'xNEXT = xTHIS * 0.5 + 0.NEXT * TOP' 'xTHIS + b_psi'
check 5000 'xs = [' '0.NEXT * TOP,' '0.5 * TOP]\nxs[i] + b_psi'
check 300 'def f0(p): return p > 0.9 * TOP' 'def fNEXT(p): return fTHIS(p), p < TOP / 2' 'fTHIS(b_psi)'
check 10000 'd_bar = {' '"kTHIS": float(yTHIS.replace(",", ".")) * 1e-5,' '}\nd_bar["k0"] + b_psi'
awk 'BEGIN { for (i = 0; i < 20000; i++) print "name p" i " = bar" }' >> units
check 20000 'x = 0' 'x = x + pTHIS' 'x + b_psi'
