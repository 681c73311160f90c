// Counts that no agreement has settled. The 24 in `pump_psi = 24 * stage_bar` is a count though the
// sides clash either way. A clash teaches nothing, so this only changes what's shown.
part of solver

// Returns the most numerals that can be counts, with none of these settled products then written
// with their conversions' units.
pub fn Solver.counts_in(self, known: UnitTable, products: [Quantity]) -> List<Int> {
  keys = Set.of(products.flat_map(product => product.numerals.exponents.keys())).keys()
  open = keys.filter(key => @readings[key].numeral.may_be_count).sorted()
  @most_counts(known, products, open, []) else panic("no counts at all are always possible")
}

// Adds as many of `open` as it can to `counts`, which the products are already without.
fn Solver.most_counts(
  self,
  known: UnitTable,
  products: [Quantity],
  open: [Int],
  counts: [Int],
) -> List<Int>? {
  key = open.first() else {
    are_possible = counts.all(count => products.all(product => {
      not known.is_written_with(product.unit, @readings[count].numeral.unit)
    }))

    return if are_possible { copy counts } else { none }
  }

  more = @most_counts(known, products.map(each => @counted(each, key)), open[1..], counts + [key])
  if more?.size == counts.size + open.size { return more }

  // Another that's just like this one would do no better in its place.
  unlike = open[1..].filter(other => {
    @readings[other].numeral.unit != @readings[key].numeral.unit
      or products.any(
        each => each.numerals.exponents.get(other) != each.numerals.exponents.get(key)
      )
  })

  fewer = @most_counts(known, products, unlike, counts)
  [more, fewer].filter_map(found => copy found).max_by(found => found.size)
}

// Returns the settled product as it would be if these counts were no conversion's value.
pub fn Solver.without_counts(edit self, product: Quantity, counts: [Int]) -> Quantity {
  claim @is_tidied_from(old self)

  var plain = @settle(product)
  if counts.is_empty() { return plain }
  for key in counts { plain = @counted(plain, key) }

  // Two numbers on one line share a fact, which one that's still a conversion needs.
  needed = plain.numerals.exponents.keys().map(key => @readings[key].numeral.fact)
  facts = counts.map(key => @readings[key].numeral.fact).filter(fact => not needed.has(fact))
  tied = @evidence.asides(plain.reason)
    .filter(key => facts.has(@readings[@representative(key)].numeral.fact))
    .map(key => @readings[key].numeral.fact)
  for fact in Set.of(facts + tied) {
    for each in [fact] + (copy @echoes.get(fact) else []) {
      plain.reason = @evidence.without(each, plain.reason)
    }
  }

  plain
}

// Is `without_counts`, for a product that meets no other.
pub fn Solver.by_itself(edit self, known: UnitTable, product: Quantity) -> Quantity {
  settled = @settle(product)
  @without_counts(settled, @counts_in(known, [settled]))
}

// Notes a fact that's only evidence if these numerals are conversions, as the line `p *= 24` is.
pub fn Solver.note_echo(edit self, numerals: Powers, fact: Fact) {
  for key, _ in numerals.exponents {
    @echoes.get_or_insert(@readings[key].numeral.fact, []).push_unique(fact)
  }
}

// Returns the numeral that stands for this one, as one does for both in `24 * a + 24 * b`.
fn Solver.representative(self, key: Int) -> Int {
  var last = key
  while @readings[last].correction?.numerals.exponents.keys().first() is some(next) { last = next }
  last
}
