import ./samples { sample_table, source }

// Returns each declaration with how many places it has, or else why the script is refused.
fn declared(code: Str) -> Text {
  known = sample_table()
  found = of_script(known, source(code).script) catch e { return "{e.line}: {e.message}" }
  found.map(one => "{one.subject} = {known.units.written(one.unit)} x{one.nodes.size}").join(", ")
}

test "a comment may follow another, and runs to the next #" {
  comment = each(
    "# unitcheck: 30 = d, 2 = 1",
    "#unitcheck:30=d,2=1",
    "# a month, or 2 # unitcheck: 30 = d, 2 = 1 # 31 = h",
    "# unitcheck: 30 = d  # unitcheck: 2 = 1, 30 = d",
  )

  expect declared("é = 30 * '#' * 2 * -30 + 30.0  {comment}\ny = 30") == "30 = d x2, 2 = 1 x1"
}

test "a number is spelled as on its line, without its sign" {
  number = each("1e3", "1E-3", "1_000", "0x1F", ".5", "5.", "0.50")
  code = each("x = $", "x = -$", "x = +($)", "f'\{x * $}'", "f(\n$", "'''\n''' * $")
  closing = if code.starts_with("f(") { "\n)" } else { "" }
  expect declared("{code.replace("$", number)}  # unitcheck: {number} = m/s{closing}")
    == "{number} = m/s x1"
}

test "a string, a line that's commented out and any other comment declare nothing" {
  code = each(
    "x = '# unitcheck: nothing'",
    "x = '''\n30 # unitcheck: 30 = d\n'''",
    "# x = 30  # unitcheck: 30 = d",
    "f(\n  # 30,  # unitcheck: 30 = d\n)",
    "# # unitcheck: 30 = d",
    "x = 30  # run unitcheck: it helps",
    "x = 30  # unitcheck reads this",
  )

  expect declared(code) == ""
}

test "a comment that can't be read is refused" {
  entries = each("", "30", "= d", "30 = d,", "30 = d,, 30 = d", "30 # = d")
  expect declared("\nx = 30  # unitcheck: {entries}")
    == "2: expected a name or a number, then = and its unit"
  unit = each("", "d h", "d = h", "(d", "d^", "0", "d; 2 = h")
  expect declared("x = 30  # unitcheck: 30 = {unit}").starts_with("1: the unit of 30 can't be read")
  expect declared("x = 30  # unitcheck: 30 = {"(".repeat(300)}")
    == "1: the parentheses are nested too deeply"
  expect declared("x = 30  # unitcheck: 30 = 24 h") == "1: 30 is given a unit, with no number"
  expect declared("x = 30  # unitcheck: 30 = dia") == "1: the table has no unit named dia"
}

test "a number has to be on the comment's own line" {
  code =
    each("y = 30\nx = 30.0", "y = 30\nx = '30'", "y = 30\nx30 = 130", "y = (30 *\n2)", "y = 30\n")
  expect declared("{code}  # unitcheck: 30 = d").starts_with("2: 30 isn't a number")
  expect declared("x = -30  # unitcheck: -30 = d").starts_with("1: -30 isn't a number")
}

test "a number may only be given the same unit again" {
  expect declared("x = 30  # unitcheck: 30 = Pa, 30 = N/m^2") == "30 = Pa x1"
  expect declared("x = 30  # unitcheck: 30 = d, 30 = h")
    == "1: 30 is already declared as d on line 1"
}

test "a damaged comment is read or refused, with no panic" (text: Text) {
  _ = declared(
    "x = 30  # unitcheck: 30{text.replace("\n", "").replace("\r", "").replace("\0", "")}"
  )
}

test "a name has to be a variable that the line assigns, or a parameter on it" {
  code = each(
    "p = 1\nprint(p)",
    "p = 1\nP = 1",
    "p = 1\nf(p=1)",
    "p = 1\nwell.p = 1",
    "p = 1\ndf['p'] = 1",
    "p = 1\np[0] = 1",
    "p = 1\np: float",
    "p = 1\ndef p(): pass",
    "p = 1\nclass p: pass",
    "p = 1\nimport p",
    "p = 1\n",
    "def f(p,\n q): pass",
    "p = (1 +\n 2)",
  )

  expect declared("{code}  # unitcheck: p = bar")
    == "2: p isn't a number on this line, a variable that it assigns or a parameter"
}

test "a name is read as Python spells it" {
  expect declared("µ = 1  # unitcheck: µ = m\nprint(µ)") == "μ = m x2"
}

test "a comment declares each variable of that name on its line" {
  expect declared("p = f(lambda p: p)  # unitcheck: p = m") == "p = m x2, p = m x1"
}

test "a variable may only be given the same unit again" {
  first = "p = 1  # unitcheck: p = Pa"
  expect declared("{first}\np = 2  # unitcheck: p = N/m^2") == "p = Pa x2"
  expect declared("{first}\ndef f():\n p = 2  # unitcheck: p = m") == "p = Pa x1, p = m x1"
  expect declared("{first}\ndef f():\n global p\n p = 2  # unitcheck: p = m")
    == "4: p is already declared as Pa on line 1"
}

test "a comment can't declare one of the table's constants or conversions" {
  (name, unit) = each(("G", "m/s^2"), ("G", "m"), ("PSI_PER_BAR", "psi/bar"))
  expect declared("{name} = 9.8  # unitcheck: {name} = {unit}")
    == "1: {name} is one of the table's constants or conversions"
}
