import ./main { run_script }
import ./samples { clashes, pascals, vessel_table }

test "a unit that's set in a branch is known after it" {
  expect clashes("if c:\n p = a_bar\nelse:\n p = 0\np + b_psi") == ["5: adds psi to bar"]
  expect clashes("p = None\ntry:\n p = a_bar\nexcept E:\n pass\np + b_psi")
    == ["6: adds psi to bar"]
  expect clashes("(a_bar {each("if c else", "or")} 0) + b_psi") == ["1: adds psi to bar"]
  expect clashes("if (p := a_bar) > 0:\n p + b_psi") == ["2: adds psi to bar"]
}

test "paths that leave different units clash only if the variable is read" {
  both = "if c:\n p = a_bar\nelif d:\n p = b_psi\n"
  expect clashes("{both}p = c_m\np + d_m") == []
  expect clashes("{both}p * 2\np * 3") == ["4: may give psi in place of bar"]
  expect clashes("a_bar if c else b_psi") == ["1: may give psi in place of bar"]
  expect clashes("p = a_m\nmatch c:\n case 1:\n  p = b_ft\np * 2")
    == ["4: may give ft in place of m"]
}

test "one branch doesn't see another's values, nor does the code after a raise" {
  expect clashes("p = a_bar\nif c:\n p = b_psi\nelse:\n p + c_bar") == []
  expect clashes("p = a_bar\nif c:\n p = b_psi\n raise E\np + c_bar") == []
  expect clashes("if a_bar or b_m:\n pass") == []
}

test "a value of unknown unit may be converted on one path" {
  expect clashes("if imperial:\n p = p / PSI_PER_BAR\nelse:\n p = p\nx_bar = p") == []
  expect clashes("p = raw\nif imperial:\n p = p / PSI_PER_BAR\nx_bar = p") == []
}

test "a loop carries a value to its next iteration" {
  code = "last = None\nwhile c:\n last + a_bar\n last = b_psi\n {each("pass", "continue")}"
  expect clashes(code) == ["4: may give psi in place of bar"]
  expect clashes("t = 0\nfor x in xs_m:\n t += x\nt + a_ft") == ["4: adds ft to m"]
  expect clashes("p = a_bar\nwhile c:\n p = p * PSI_PER_BAR") == ["3: may give psi in place of bar"]
}

test "loops may reuse a variable" {
  expect clashes("for x in xs_m:\n t = x\n t = t / M_PER_FT\nfor x in xs_bar:\n t = x\n t + a_bar")
    == []
  expect clashes("p = a_bar\nwhile True:\n p = b_psi\n break\np + c_psi") == []
  expect clashes("p = a_m\nwith f() as p:\n p + b_ft") == []
}

test "a break and a loop's else both reach the code after it" {
  code = "for x in xs:\n if x:\n  p = a_bar\n  break\nelse:\n p = b_psi\np * 2"
  expect clashes(code) == ["6: may give psi in place of bar"]
}

test "a reading with a fallback keeps its unit" {
  expect clashes("p = gauge_bar or backup_bar\np > rating_psi") == ["2: compares psi with bar"]
  expect clashes("p = gauge_bar or backup_psi") == ["1: may give psi in place of bar"]
}

type Option = a_bar | b_bar | a_psi | a_m | unlabeled

// Each gives one of `$` and `?`.
const choices: List<Text> = [
  "p = $ if c else ?",
  "p = $ or ?",
  "p = $ or ? or 0",
  "p = c and $ or ?",
  "p = c and ($ or ?)",
  "p = $ or ? or []",
  "p = $; p = p or ?",
  "p = (lambda x, y: x or y)($, ?)",
]

test "however a value is chosen, it clashes just as after `if` and `else`" (
  first: Option,
  second: Option,
  limit: Option,
  way: u8,
) {
  choice = choices[Int(way) % choices.size].replace("$", first.name).replace("?", second.name)
  branches = "if c: p = {first.name}\nelse: p = {second.name}"
  expect clashes("{choice}\np > {limit.name}").is_empty()
    == clashes("{branches}\np > {limit.name}").is_empty()
}

test "values that are only tested for truth needn't agree" {
  code = each(
    "if $: pass",
    "while c and ($): pass",
    "assert $",
    "x = not ($)",
    "x = bool($)",
    "x = 1 if $ else 2",
    "x = ($) and c",
    "[x for x in xs if $]",
    "$",
  )

  expect clashes(code.replace("$", each("a_bar or b_m", "a_bar and b_m"))) == []
  expect clashes(code.replace("$", "c or a_bar > b_psi")) == ["1: compares psi with bar"]
  expect clashes("row = row or (0, 0)\nrow[0] + a_bar\nrow[1] + b_m") == []
}

test "a path that exits doesn't reach the code after it" {
  expect clashes("p = a_psi\nif c:\n p = a_bar\n sys.exit(p)\np + b_psi") == []
}

test "a path is joined to the others just if it goes on" {
  (ending, goes_on) = each(
    (each("raise E", "return", "sys.exit(1)", "exit()", "quit()", "os._exit(1)"), false),
    (each("pass", "log.exit(1)", "c and sys.exit(1)"), true),
  )

  found = clashes("def f():\n p = a_psi\n if c:\n  p = a_bar\n  {ending}\n p + b_psi")
  expect found.is_empty() != goes_on
  expect clashes("sys.exit(a_bar > b_psi)") == ["1: compares psi with bar"]
}

test "a choice and a result are each reported in their own words" {
  code = """
    p = a_bar if metrico else b_psi
    def fundo_bar():
        return c_psi
    """
  ran = run_script(code, vessel_table(pascals))
  expect ran.exit == 1
  expect ran.out == """
    a.py:1: may give psi in place of bar
        p = a_bar if metrico else b_psi
      `a_bar` is bar
        a.py:1: a_bar has the suffix _bar
      `b_psi` is psi
        a.py:1: b_psi has the suffix _psi
      suggestion: multiply `b_psi` by 1 / PSI_PER_BAR
        that factor is exactly 8896443230521/129032000000000, or about 0.0689476

    a.py:3: returns psi as bar
        return c_psi
      `fundo_bar` is bar
        a.py:2: fundo_bar has the suffix _bar
      `c_psi` is psi
        a.py:3: return c_psi
        a.py:3: c_psi has the suffix _psi
      suggestion: multiply `c_psi` by 1 / PSI_PER_BAR
        that factor is exactly 8896443230521/129032000000000, or about 0.0689476

    2 clashes in 1 script

    """
}
