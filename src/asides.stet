// The line that made a bare number a plain factor is seldom worth citing, as a margin would be one
// anyway. But after `x = p_bar * 100` and `x + a_bar`, it's only that line that keeps x from being
// kPa. So it's kept as an aside, and cited if the number could have made a difference.
part of solver

// Opens the asides that a clash between these sides depends on. They're then cited wherever they
// occur, since a sum that clashed passes its unit on.
pub fn Solver.open_asides(edit self, units: Units, left: Quantity, right: Quantity) {
  closed = @evidence.asides(left.reason) + @evidence.asides(right.reason)
  if closed.is_empty() { return }
  keys = Set.of(closed + left.numerals.exponents.keys() + right.numerals.exponents.keys()).keys()
  ranked = keys.sorted_by(key => -@readings[key].distance)
  furthest = ranked.first_items(max_open_numerals)
  could_close_gap = units.rough_logarithm(left.unit, right.unit) is some(gap)
    and can_reach(gap, furthest.map(key => @readings[key].distance), max_reread_numerals)
  for key in closed {
    if (could_close_gap and furthest.has(key)) or @follows_a_conversion(key) {
      @evidence.open_aside(key)
    }
  }
}

// A closed numeral has left its product, so its power there is no longer known.
const usual_powers: List<F64> = [1.0, -1.0, 2.0, -2.0, 0.5, -0.5]

// Says whether `count` of these logarithms, or fewer, can add up to about `gap`.
fn can_reach(gap: F64, distances: [F64], count: Int) -> Bool {
  if gap.abs() < 0.003 { return true }
  if count == 0 or distances.is_empty() { return false }
  (first, rest) = (distances[0], distances[1..])
  can_reach(gap, rest, count)
    or usual_powers.any(power => can_reach(gap - power * first, rest, count - 1))
}

// Says whether a numeral was tied to another, as in `a * 100 + b * 100`, that has been reread.
fn Solver.follows_a_conversion(self, key: Int) -> Bool {
  var next = key
  while @readings[next].correction is some(correction) {
    if not correction.unit.is_one() { return true }
    next = correction.numerals.exponents.keys().first() else break
  }

  false
}
