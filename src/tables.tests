// Drawn tables, checked against a model that multiplies each unit out.
import sim
import ./fraction { Fraction }
import ./reports { Script, reports }
import ./unit_table { UnitTable }

// The model's unit is its exponents of the two base units and of 2, 3 and 5, in steps of 1/256.
type Exponents = [Int; 5]
const whole = 256

data Drawn { text: Text, exponents: Exponents }

table Number | text: Str | twos: Int | threes: Int | fives: Int {
  one        | "1"       | 0         | 0           | 0
  unity      | "3/3"     | 0         | 0           | 0
  two        | "2"       | 1         | 0           | 0
  half       | "0.5"     | -1        | 0           | 0
  third      | "1/3"     | 0         | -1          | 0
  four       | "4"       | 2         | 0           | 0
  six        | "6"       | 1         | 1           | 0
  dozen      | "12"      | 2         | 1           | 0
  thousand   | "1e3"     | 3         | 0           | 3
  gross      | "1.44"    | 2         | 2           | -2
}

fn combined(a: Exponents, b: Exponents, halves: Int) -> Exponents {
  var sum = a
  for at in 0..5 { sum[at] += b[at] * halves / 2 }
  sum
}

// Most products are one unit, so that many of them measure the same thing.
fn draw_product(units: [Drawn]) -> Drawn {
  first = sim.one_of(units)
  if Sim.below(3) < 2 { return first }
  (second, (power, halves)) = (sim.one_of(units), sim.one_of([("1", 2), ("-1", -2), ("(1/2)", 1)]))
  if halves == 1 and Sim.below(2) == 0 {
    return Drawn { text: "{first.text}^{power}", exponents: combined([0; 5], first.exponents, 1) }
  }

  exponents = combined(first.exponents, second.exponents, halves)
  Drawn { text: "{first.text} * {second.text}^{power}", exponents }
}

fn is_convertible(a: Drawn, b: Drawn) -> Bool { a.exponents[..2] == b.exponents[..2] }

// Returns how many of `to` make one `from`, unless that has a root in it.
fn ratio(from: Drawn, to: Drawn) -> Text? {
  var value = Fraction.whole(1)
  for at, prime in [2, 3, 5] {
    steps = from.exponents[at + 2] - to.exponents[at + 2]
    if steps % whole != 0 { return none }
    value = value.times(try Fraction.whole(prime).power(Fraction.whole(steps / whole)))
  }

  value.exact_text()
}

// Returns a table, and the unit of each of its suffixes `_s0`, `_s1` and so on.
fn draw_table() -> (Text, List<Drawn>) {
  var text = "unit a\nunit b\n"
  var units: List<Drawn> = [
    Drawn { text: "a", exponents: [whole, 0, 0, 0, 0] },
    Drawn { text: "b", exponents: [0, whole, 0, 0, 0] },
  ]

  for at in 0..5 {
    (number, product) = (sim.one_of(Number.all), draw_product(units))
    text.add("unit u{at} = {number.text} * {product.text}\n")
    primes: Exponents = [0, 0, number.twos, number.threes, number.fives]
    units.push(Drawn { text: "u{at}", exponents: combined(product.exponents, primes, 2 * whole) })
  }

  suffixes = units + List.filled_by(2, _ => draw_product(units))
  for at, unit in suffixes { text.add("suffix _s{at} = {unit.text}\n") }
  for at in 0..Sim.below(12) {
    from = sim.one_of(suffixes)
    to = sim.one_of(suffixes.filter(other => is_convertible(from, other)))
    if ratio(from, to) is not none { text.add("conversion C{at} = ({to.text})/({from.text})\n") }
  }

  (text, suffixes)
}

fn parsed(text: Str) -> UnitTable {
  UnitTable.parse(text) catch e { panic("line {e.line}: {e.message}, in\n{text}") }
}

test "in any table, just the units that differ are reported, with a suggestion that works" (
  _run: u64,
) {
  (text, suffixes) = draw_table()
  known = parsed(text)
  var script = Script { path: "a.py", lines: [] }, pairs = List<(Drawn, Drawn)>()
  for i, to in suffixes {
    for j, from in suffixes {
      script.lines.push("x_s{i} + y_s{j}")
      pairs.push((from, to))
    }
  }

  found = reports(known, [script])
  for at, (from, to) in pairs {
    report = found.first_where(each => each.at.number == at + 1)
    context = "{text}{report?.text else script.lines[at]}"
    expect (context, report is none) == (context, from.exponents == to.exponents)
    expect (context, report?.suggestion is not none)
      == (context, report is not none and is_convertible(from, to))

    suggestion = report?.suggestion else continue
    if ratio(from, to) is some(exact) { expect (context, suggestion.exact) == (context, exact) }
    mended = Script { ..script, lines: [suggestion.applied([script])[0].lines[at]] }
    left = reports(parsed("{text}{suggestion.conversion else ""}"), [mended])
    expect (context, left.map(each => each.text)) == (context, [])
  }
}

test "a conversion is suggested even if a root is hidden in a unit's definition" {
  text =
    "unit b\nunit area = 12 * b^2\nunit side = area^(1/2)\nsuffix _b = b\nsuffix _side = side\n"
  script = Script { path: "a.py", lines: ["x_b + y_side"] }
  suggestion = reports(parsed(text), [script])[0].suggestion else panic("they're convertible")
  expect suggestion.conversion == "conversion NAME = b^2/side^2"
  expect suggestion.factor == "NAME ** (1 / 2)"
}
