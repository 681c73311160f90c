// Generated scripts, checked against a model that runs them on units in place of numbers.
import ./samples { clashes }

type Name = x | y | z

// The model's unit is the exponents of bar, psi and the metre.
type Exponents = [Int; 3]

table Factor | code: Str     | bar: Int | psi: Int | metre: Int {
  two        | "2"           | 0        | 0        | 0
  pressure   | "a_bar"       | 1        | 0        | 0
  other      | "a_psi"       | 0        | 1        | 0
  depth      | "a_m"         | 0        | 0        | 1
  conversion | "PSI_PER_BAR" | -1       | 1        | 0
  literal    | "14.5038"     | -1       | 1        | 0
}

// Each way of writing a step means the same.
type Style = directly | by_call | by_tuple | by_branch

type Step =
  | multiply(Name, Name, Factor, Style)
  | divide(Name, Name, Factor, Style)
  | add(Name, Name, Name, Style)
  | compare(Name, Name, Style)

const opening = """
  def times(a, b): return a * b
  def over(a, b): return times(a, b ** -1)
  def plus(a, b): return a + b
  def less(a, b): return plus(a, -b) < 0
  x, y, z = a_bar, a_psi, a_bar
  """

fn written(
  target: Str,
  left: Name,
  operator: Str,
  function: Str,
  right: Str,
  style: Style,
) -> Text {
  code = "{left.name} {operator} {right}"
  match style {
    :directly => "{target} = {code}"
    :by_call => "{target} = {function}({left.name}, {right})"
    :by_tuple => "t = (a_m, {code}); _, {target} = t"
    :by_branch => "{target} = {code} if c else 0"
  }
}

// A bare number that's passed to a function has no unit to bring, so it's given one.
fn factor_code(factor: Factor, style: Style) -> Text {
  if style is :by_call { "({factor.code} * a_m / a_m)" } else { factor.code }
}

fn scaled(unit: Exponents, factor: Factor, sign: Int) -> Exponents {
  [unit[0] + sign * factor.bar, unit[1] + sign * factor.psi, unit[2] + sign * factor.metre]
}

test "exactly the lines that combine different units are reported" (steps: List<Step>) {
  var units: [Exponents; 3] = [[1, 0, 0], [0, 1, 0], [1, 0, 0]]
  var lines: List<Text> = [opening], expected = List<Int>()
  for at, step in steps {
    line = opening.lines().size + at + 1
    match step {
      :multiply(target, left, factor, style) => {
        lines.push(written(target.name, left, "*", "times", factor_code(factor, style), style))
        units[Int(target)] = scaled(units[Int(left)], factor, 1)
      }
      :divide(target, left, factor, style) => {
        lines.push(written(target.name, left, "/", "over", factor_code(factor, style), style))
        units[Int(target)] = scaled(units[Int(left)], factor, -1)
      }
      :add(target, left, right, style) => {
        lines.push(written(target.name, left, "+", "plus", right.name, style))
        if units[Int(left)] != units[Int(right)] { expected.push(line) }
        units[Int(target)] = units[Int(left)]
      }
      :compare(left, right, style) => {
        lines.push(written("flag", left, "<", "less", right.name, style))
        if units[Int(left)] != units[Int(right)] { expected.push(line) }
      }
    }
  }

  expect clashes(lines.join("\n")).filter_map(clash => clash.cut(':').0.to_int()) == expected
}
