// What `--units` lists.
import ./main { run_script }
import ./samples { pascals, vessel_table }

test "--units lists what was inferred, and a variable with too little evidence stays unknown" {
  code = """
    import os
    def double(x):
        y = 2 * x
        return y
    limit, name = 200, "P-1"
    a, b = read(), read()
    product = a * b
    product + area_m2 + double(c_m2)
    root = double(limit + top_bar) ** 0.5
    k = 14.5038
    """
  ran = run_script(code, options: "--units")
  expect ran.exit == 0
  expect ran.out == """
    a.py:2: x is set by each call: m^2, bar
    a.py:3: y is set by each call: m^2, bar
    a.py:5: limit is bar
    a.py:6: a is unknown
    a.py:6: b is unknown
    a.py:7: product is m^2
    a.py:9: root is bar^(1/2)
    a.py:10: k is psi/bar

    0 clashes in 1 script

    """
}

test "a parameter is listed with each call's unit, and a root with its exact power" {
  code = """
    import math
    def dobro(x):
        return 2 * x
    a = dobro(whp_bar)
    b = dobro(prof_m)
    raiz = math.sqrt(a)
    solto = ler()
    """
  ran = run_script(code, vessel_table(pascals), "--units")
  expect ran.exit == 0
  expect ran.out == """
    a.py:2: x is set by each call: bar, m
    a.py:4: a is bar
    a.py:5: b is m
    a.py:6: raiz is bar^(1/2)
    a.py:7: solto is unknown

    0 clashes in 1 script

    """
}
