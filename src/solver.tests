import ./units { Definition }

fn metre_and_second() -> Units {
  Units([Definition { name: "m", amount: none }, Definition { name: "s", amount: none }])
}

fn on_line(line: Size) -> Fact { Fact { script: 0, line } }

test "two equations are solved together, to exact exponents" {
  units = metre_and_second()
  var solver = Solver()
  (x, y, unused) = (solver.fresh(0), solver.fresh(0), solver.fresh(0))
  (m, s) = (Quantity.of(Powers.of(0)), Quantity.of(Powers.of(1)))

  expect solver.equate(units, solver.product(x, y, Fraction.whole(2)), m, on_line(1)) is none
  expect solver.known_unit(x) is none and solver.known_unit(y) is none
  expect solver.equate(units, unused, s, on_line(2)) is none
  expect solver.equate(units, solver.product(x, y, Fraction.whole(-1)), s, on_line(3)) is none
  expect solver.known_unit(x).map(unit => units.written(unit)) == "m^(1/3)*s^(2/3)"

  sides = solver.equate(units, y, m, on_line(4)) else panic("a clash")
  expect solver.evidence.facts(sides.left.reason) == [on_line(1), on_line(3)]
}

test "a long chain that's solved from its far end is followed" {
  units = metre_and_second()
  var solver = Solver()
  chain = List.filled_by(20_000, _ => solver.fresh(0))
  for at in reverse 1..chain.size {
    _ = solver.equate(units, chain[at], chain[at - 1], on_line(at))
  }

  _ = solver.equate(units, chain[0], Quantity.of(Powers.of(0)), on_line(0))
  expect solver.known_unit(chain[19_999]) == Powers.of(0)
}

// The model knows only ranks of integer matrices. A row is an equation's exponents of four
// unknowns, and then of the metre.
type Exponent = Int where -2 <= it <= 2
type Row = [Int; 5]

fn rank(rows: [Row], columns: Int) -> Int {
  var left = copy rows, found = 0
  for column in 0..columns {
    at = left.find_where(row => row[column] != 0) else continue
    pivot = left.remove(at)
    found += 1
    for edit row in left {
      factor = row[column]
      for i in 0..5 { row[i] = row[i] * pivot[column] - pivot[i] * factor }
    }
  }

  found
}

fn is_consistent(rows: [Row]) -> Bool { rank(rows, 4) == rank(rows, 5) }

test "clashes, unknowns and evidence agree with linear algebra" (
  equations: List<[Exponent; 5]>,
  depths: [Bool; 4],
) {
  units = metre_and_second()
  rows: List<Row> = equations.map(e => [Int(e[0]), e[1], e[2], e[3], e[4]])
  var solver = Solver(), accepted = List<Row>()
  unknowns = depths.map(is_deep => solver.fresh(if is_deep { 1 } else { 0 }))
  for line, row in rows {
    var left = Quantity.of(Powers.one())
    for i, unknown in unknowns { left = solver.product(left, unknown, Fraction.whole(row[i])) }
    right = Quantity.of(Powers.of(0).raised(Fraction.whole(row[4])))
    mismatch = solver.equate(units, left, right, on_line(line))
    expect (mismatch is none) == is_consistent(accepted + [row])

    sides = mismatch else {
      accepted.push(row)
      continue
    }

    // The lines that are cited are enough to show the clash.
    cited = solver.evidence.facts(sides.left.reason).map(fact => rows[fact.line])
    expect not is_consistent(cited + [row])
  }

  for i, unknown in unknowns {
    var guess: Row = [0; 5]
    guess[i] = 1
    is_determined = rank(accepted + [guess], 4) == rank(accepted, 4)
    expect (solver.known_unit(unknown) is not none) == is_determined
  }
}
