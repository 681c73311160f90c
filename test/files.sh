#!/bin/sh
# Runs the built program on real files: Latin-1 scripts, one that mustn't be run, and a broken one.
set -e
printf 'unit m\nunit ft = 0.3048 m\nsuffix _m = m\nsuffix _ft = ft\nconversion M_PER_FT = m/ft\n' > units

run() {
  status=0
  "$PROGRAM" --table units "$@" > report 2> errors || status=$?
}

printf '# coding: latin-1\nl\342mina = a_ft\nb_m + l\342mina\n' > latin.py
run latin.py
test "$status" = 1
grep -qF 'latin.py:3: adds ft to m' report
grep -qF 'multiply `lâmina` by M_PER_FT' report

printf 'print("it ran")\nopen("trace", "w")\nraise SystemExit(9)\n' > harmful.py
run harmful.py
test "$status" = 0
test "$(cat report errors)" = '0 clashes in 1 script'
test ! -e trace

printf 'x = (\n' > broken.py
run broken.py harmful.py
test "$status" = 2
grep -qF 'broken.py:1:' errors

printf '# coding: latin-1\r\nl\342mina = 30  # unitcheck: l\342mina = ft\r\nb_m + l\342mina\r\n' > declared.py
run declared.py
test "$status" = 1
grep -qF 'declared.py:2: lâmina is declared in the comment' report
