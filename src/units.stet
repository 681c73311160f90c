// What the named units mean. A unit is a product of powers of them, keyed by their positions.
import ./coprime { Basis }
import ./fraction { Fraction }
import ./powers { Powers }

pub type Unit = Powers

// A positive number of some unit, such as 0.3048 m.
pub data Amount { number: Fraction, unit: Unit }

// A base unit has no amount. Any other is an amount of units that come before it.
pub data Definition { name: Text, amount: Amount? }

// A unit in terms of the base units: what it measures, and how many of them it holds.
data Meaning { dimension: Powers, size: Powers }

pub type Units { names: List<Text>, meanings: List<Meaning>, expansions: List<Unit>, basis: Basis }

pub fn Units.new(definitions: [Definition]) -> Units {
  basis = Basis.of(definitions.filter_map(definition => definition.amount?.number))
  var units = Units {
    names: definitions.map(definition => definition.name),
    meanings: [],
    expansions: [],
    basis,
  }

  for key, definition in definitions {
    meaning = if definition.amount is some(amount) {
      inner = units.meaning(amount.unit)
      Meaning { ..inner, size: inner.size.times(units.basis.powers_of(amount.number)) }
    } else {
      Meaning { dimension: Powers.of(key), size: Powers.one() }
    }

    units.meanings.push(meaning)
    units.expansions.push(
      if definition.amount is some(amount) and amount.number.to_int() == 1 {
        units.without_aliases(amount.unit)
      } else {
        Powers.of(key)
      }
    )
  }

  units
}

fn Units.meaning(self, unit: Unit) -> Meaning {
  var dimension = Powers.one(), size = Powers.one()
  for key, exponent in unit.exponents {
    dimension.multiply(@meanings[key].dimension, exponent)
    size.multiply(@meanings[key].size, exponent)
  }

  Meaning { dimension, size }
}

// Spells out each unit that's only another name for a product, as bpd may be for bbl/d.
pub fn Units.without_aliases(self, unit: Unit) -> Unit {
  var expanded = Powers.one()
  for key, exponent in unit.exponents { expanded.multiply(@expansions[key], exponent) }
  expanded
}

// Says whether numbers in these two units can be added. Pa and N/m^2 can, but bar and psi can't.
pub fn Units.are_same(self, a: Unit, b: Unit) -> Bool {
  difference = @meaning(a.over(b))
  difference.dimension.is_one() and difference.size.is_one()
}

// Says whether the two measure the same kind of thing, as bar and psi do.
pub fn Units.are_convertible(self, a: Unit, b: Unit) -> Bool {
  @meaning(a.over(b)).dimension.is_one()
}

// Returns how many of `to` make one `from`, or none if no fraction can say.
pub fn Units.ratio(self, from: Unit, to: Unit) -> Fraction? {
  if not @are_convertible(from, to) { return none }
  @basis.ratio_of(@meaning(from.over(to)).size)
}

// Writes how many of `to` make one `from`, exactly, even if that has a root in it.
pub fn Units.ratio_text(self, from: Unit, to: Unit) -> Text {
  @basis.exact_text(@meaning(from.over(to)).size)
}

pub fn Units.named(self) -> List<Unit> { List.filled_by(@names.size, key => Powers.of(key)) }
pub fn Units.written(self, unit: Unit) -> Text { unit.written(key => @names[key]) }
