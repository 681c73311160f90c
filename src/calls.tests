import ./main { run_script }
import ./samples { clashes }

test "an argument has to suit its parameter" {
  function = "def f(p_bar, *rest, depth_m=0, **more):\n pass\n"
  expect clashes("{function}f(a_psi)") == ["3: passes psi for bar"]
  expect clashes("{function}f(1, a_psi, depth_m=b_ft)") == ["3: passes ft for m"]
  expect clashes("{function}f(*xs, a_psi)\nf(a_bar, b_ft, other=c_ft)") == []
  expect clashes("def f(p_bar=LIMIT_PSI):\n pass\nf()") == ["1: passes psi for bar"]
}

test "a parameter's unit is inferred from the body, and an argument's from the parameter" {
  function = "def over(p):\n return p > LIMIT_BAR\n"
  expect clashes("{function}over(a_psi)") == ["3: passes psi for bar"]
  expect clashes("{function}x = read()\nover(x)\nx + a_psi") == ["5: adds psi to bar"]
}

test "one function serves several units, and each call is checked" {
  function = "def average(a, b):\n return (a + b) / 2\n"
  expect clashes("{function}a_bar = average(b_bar, c_bar)\na_m = average(b_m, 3)") == []
  expect clashes("{function}average(b_bar, c_psi)") == ["3: passes psi for bar"]
  expect clashes(
    "{function}def twice(x):\n return average(x, x) * 2\na_m = twice(b_m)\nc_m = twice(b_ft)"
  ) == ["6: assigns ft to m"]
  expect clashes("rate = lambda v, t: v / t\nq_m3d = rate(a_m3, b_h)")
    == ["2: assigns m^3/h to m^3/d"]
}

test "a function's name labels its result" {
  expect clashes("def top_bar():\n return a_psi\ntop_bar() + b_bar") == ["2: returns psi as bar"]
  expect clashes("def bar_to_psi(p):\n return p * 14.5038\nbar_to_psi(a_psi)")
    == ["3: passes psi for bar"]
  expect clashes("gauge.read_psi() + a_bar") == ["1: adds bar to psi"]
  expect clashes("def ps_bar():\n yield a_psi") == ["2: returns psi as bar"]
}

test "a function's results have to agree" {
  expect clashes("def f(c):\n if c:\n  return a_m\n if d:\n  return None\n return b_ft")
    == ["6: may give ft in place of m"]
}

test "a function that isn't in the scripts is checked only by names" {
  expect clashes("f(a_bar) + f(b_m)\nplot(depth_m=a_ft)") == ["2: passes ft for m"]
  expect clashes("well.depth_m = a_ft\nwell.depth + b_ft + well.top_m")
    == ["1: assigns ft to m", "2: adds m to ft"]
}

test "a function may be called from above its definition, or by itself" {
  expect clashes("def a():\n return b(x_psi)\ndef b(p):\n return p + y_bar")
    == ["2: passes psi for bar"]
  expect clashes("def f(n, p_bar):\n return f(n - 1, p_bar * 14.5038)") == ["2: passes psi for bar"]
  expect clashes("def f(x):\n return g(x)\ndef g(x):\n return f(x)\nf(a_m) + g(b_s)") == []
}

test "a variable from outside has one unit in every call" {
  function = "def over(p):\n return p > limit\n"
  expect clashes("{function}limit = 5\nover(a_bar)\nover(b_psi)") == ["5: passes psi for bar"]
  expect clashes("{function}limit = a_bar\nover(a_bar)\nlimit = b_psi") == []
  expect clashes("{function}def g():\n over(a_bar)\nlimit = a_bar\ng()\nlimit = b_psi\ng()")
    == ["7: may give psi in place of bar"]
  expect clashes("def set():\n global p\n p = a_bar\nset()\np + b_psi") == ["5: adds psi to bar"]
}

test "a local variable hides an outer one" {
  expect clashes("p = a_m\ndef f():\n p = b_bar\n return p + c_bar\np + d_m") == []
  expect clashes(
    "def f(p):\n def g():\n  return p * a_m\n return g()\na_m2 = f(b_m)\nc_m2 = f(b_ft)"
  ) == ["6: assigns m*ft to m^2"]
}

test "an inner function that's returned doesn't tie its maker to one unit" {
  code = "def make(k):\n return lambda x: x + k\nmake(a_m)(b_m)\nmake(a_bar)(b_bar)"
  expect clashes(code) == []
}

test "evidence is followed through a call" {
  code = "def head(depth):\n  p = depth * rho_kg_m3 * G\n  return p\n\nx = head(a_m)\nx > top_bar"
  ran = run_script(code)
  expect ran.exit == 1
  expect ran.out.lines()[2..10] == [
    "  `x` is Pa",
    "    a.py:2: p = depth * rho_kg_m3 * G",
    "    a.py:2: G is declared on line 56 of the table",
    "    a.py:2: rho_kg_m3 has the suffix _kg_m3",
    "    a.py:3: return p",
    "    a.py:5: x = head(a_m)",
    "    a.py:5: a_m has the suffix _m",
    "  `top_bar` is bar",
  ]
}
