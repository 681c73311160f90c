// What `--units` lists.
import ./main { run_script }

test "--units lists what was inferred, and a variable with too little evidence stays unknown" {
  code = """
    import os
    def double(x):
        y = 2 * x
        return y
    limit, name = 200, "P-1"
    a, b = read(), read()
    product = a * b
    product + area_m2 + double(c_m2)
    root = double(limit + top_bar) ** 0.5
    k = 14.5038
    """
  ran = run_script(code, options: "--units")
  expect ran.exit == 0
  expect ran.out == """
    a.py:2: x is set by each call: m^2, bar
    a.py:3: y is set by each call: m^2, bar
    a.py:5: limit is bar
    a.py:6: a is unknown
    a.py:6: b is unknown
    a.py:7: product is m^2
    a.py:9: root is bar^(1/2)
    a.py:10: k is psi/bar

    0 clashes in 1 script

    """
}
