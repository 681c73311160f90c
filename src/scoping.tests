import ./samples { source }

// Returns the lines of each variable that's called p, with a * where it's assigned.
fn lines_of_p(code: Str) -> Text {
  script = source(code).script
  found = variables(script).filter(variable => variable.name == "p").map(variable => {
    marks = variable.uses.map(node => {
      "{script.expressions[node].span.line}{if variable.assignments.has(node) { "*" } else { "" }}"
    })

    Set.of(marks).keys().sorted().join(" ")
  })

  found.sorted().join(", ")
}

test lines_of_p {
  "print(p)\np = 1\ndef f():\n return p"                    => "1 2* 4"
  "p = 1\ndef f():\n print(p)\n p = 2"                      => "1*, 3 4*"
  "p = 1\ndef f(\n  p=\n  p):\n return p"                   => "1* 4, 3* 5"
  "p = 1\nf(p=2)\nx.p\nx['p']"                              => "1*"
  "def f(p):\n def g():\n  nonlocal p\n  p = 1"             => "1* 4*"
  "def f(p):\n def g():\n  global p\n  p = 1\nprint(p)"     => "1*, 4* 5"
  "p = 1\nf(lambda p:\n p)\nf(lambda:\n p)"                 => "1* 5, 2* 3"
  "p = 1\n[p\n for p in\n p\n if p]"                        => "1* 4, 2 3* 5"
  "def f():\n [(p := x) for x in xs]\n return p\nprint(p)"  => "2* 3, 4"
  "p = 1\nclass A:\n x = p\n p = 2\n y = p\n def f():\n  p" => "1* 3 7, 4* 5"
  "def p():\n pass\nclass p:\n pass\nimport p\np: float"    => "1 3 5 6"
}

test "each way of assigning a variable makes it the function's own" {
  line = each(
    "a, (b, *p) = xs",
    "p += 1",
    "p: float = 1",
    "p = lambda: 1",
    "for p in xs: pass",
    "with f() as p: pass",
    "from lib import x as p",
    "match x:\n  case [p]: pass",
  )

  expect lines_of_p("print(p)\ndef f():\n {line}").starts_with("1, ")
  expect lines_of_p("print(p)\ndef f():\n {line}").ends_with("*")
}

test "a variable is found in each kind of expression" {
  code = each(
    "-p + 1",
    "0 < p",
    "p == 1",
    "a if p else b",
    "a or p",
    "p.x",
    "[*p]",
    "\{p: 1}",
    "\{1: p}",
    "xs[p]",
    "xs[:p]",
    "p(1)",
    "f(p)",
    "f(x=p)",
    "f(**p)",
    "f'\{p}'",
    "p.x = 1",
    "del p[0]",
    "while p: pass",
    "class A(p): pass",
    "def f(): yield p",
  )

  expect lines_of_p("p = 1\n{code}") == "1* 2"
}
