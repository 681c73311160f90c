#!/bin/sh
# Runs the built program on real folders.
set -e
printf 'unit bar\nunit psi = 0.0689476 bar\nsuffix _bar = bar\nsuffix _psi = psi\n' > units

run() {
  status=0
  "$PROGRAM" --table units "$@" > report 2> errors || status=$?
}

# A pipe that's named like a script mustn't be waited for, nor a link followed out of the folder.
mkdir -p odd/sub
echo 'a_bar + b_psi' > outside.py
echo 'a_bar + b_bar' > odd/s.py
mkfifo odd/pipe odd/pipe.py
ln -s ../outside.py odd/out.py
ln -s .. odd/sub/loop
run odd
test "$status" = 2
test "$(cat report)" = '0 clashes in 1 script'
grep -qF 'unitcheck: odd/pipe.py: ' errors
grep -qF 'unitcheck: odd/out.py: access is denied' errors

rm odd/pipe.py
mv odd/out.py odd/out.xlsx
run odd
test "$status" = 0
test ! -s errors

# A script is the same one by any spelling, and two pipes that are named are two scripts.
run odd "$PWD/odd/s.py" odd/sub/loop
test "$status" = 0
test "$(cat report errors)" = '0 clashes in 1 script'
echo 'a_bar + b_bar' | { echo 'a_bar + b_psi' | run /dev/fd/3 /dev/stdin; } 3<&0
test "$(tail -n 1 report)" = '1 clash in 2 scripts'

# A link out of the folder may hide scripts, so it's an error until it's named too.
mkdir elsewhere
echo 'a_bar + b_psi' > elsewhere/t.py
ln -s ../elsewhere odd/shared
run odd
test "$status" = 2
grep -qF "unitcheck: odd/shared: the link can't be followed" errors
for link in "$PWD/odd/shared" odd/shared/ ./odd/shared/.; do
  run odd "$link"
  test "$status" = 1
  test ! -s errors
  test "$(tail -n 1 report)" = '1 clash in 2 scripts'
done

# Each of 10,000 scripts imports a limit from an earlier one, and has a leftover beside it.
mkdir -p $(seq -f 'fpso/p%g/sub' 0 99)
echo 'top = 3  # unitcheck: top = bar' > fpso/s0.py
awk 'BEGIN {
  for (i = 1; i < 10000; i++) {
    stem = "fpso/p" i % 100 "/sub/s" i
    print "import os\nfrom math import pi\nfrom s" int(i / 2) " import top\nx = a_bar + top" > (stem ".py")
    print "1;2" > (stem ".csv")
    close(stem ".py"); close(stem ".csv")
  }
}'
echo 'top + b_psi' >> fpso/p99/sub/s9999.py
run fpso
test "$status" = 1
test "$(tail -n 1 report)" = '1 clash in 10,000 scripts'
mv report by_folder
run $(ls fpso/s0.py fpso/*/sub/*.py | LC_ALL=C sort)
cmp report by_folder
run fpso "$PWD/fpso"
cmp report by_folder
