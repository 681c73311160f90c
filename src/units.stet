// What the named units mean. A unit is a product of powers of them, keyed by their positions.
import ./coprime { Basis }
import ./fraction { Fraction }
import ./math/primes { Prime }
import ./math/rational { Rational, difference_is_zero, identities, one, zero }
import ./math/weights { Weights }
import ./powers { Powers }

pub type Unit = Powers

// A positive number of some unit, such as 0.3048 m. The number is 1 if none is written.
pub data Amount { number: Fraction, unit: Unit, is_number_written: Bool = false }

// A base unit has no amount. Any other is an amount of units that come before it.
pub data Definition { name: Text, amount: Amount? }

// Multiplied out, any unit is a product of powers of base units and of primes. These are its atoms.
// With ft = 0.3048 m, those of ft are m * 3 * 127 * 2^-1 * 5^-4.
pub spec type Atom = base(Int) | prime(Prime)

// Gives each named unit the exponent of `atom` in it, so that any unit weighs its own exponent of
// that atom. This is what a table means, and the claims below go by nothing else.
pub spec fn scale_for(definitions: [Definition], atom: Atom) -> Weights {
  claim result.values.size == definitions.size

  last = definitions.last() else return Weights { values: [] }
  key = definitions.size - 1
  earlier = scale_for(definitions[..key], atom)
  exponent = match (last.amount, atom) {
    (some(amount), :base(_)) => amount.unit.weight(earlier)
    (some(amount), :prime(prime)) =>
      amount.unit.weight(earlier).plus(Rational.whole(amount.number.count_of(prime)))
    (none, :base(base)) => if base == key { one() } else { zero() }
    (none, :prime(_)) => zero()
  }

  Weights { values: earlier.values + [exponent] }
}

// A unit in terms of the base units: what it measures, and how many of them it holds.
data Meaning { dimension: Powers, size: Powers }

spec fn Meaning.exponent(self, atom: Atom, basis: Basis) -> Rational {
  match atom {
    :base(key) => @dimension.exponent(key)
    :prime(prime) => @size.weight(basis.scale(prime))
  }
}

pub type Units {
  names: List<Text>,
  meanings: List<Meaning>,
  expansions: List<Unit>,
  basis: Basis,
  pub readonly definitions: ProofOnly<List<Definition>>,
}
  claim are_meanings_of(@meanings, @definitions, @basis)

spec fn are_meanings_of(meanings: [Meaning], definitions: [Definition], basis: Basis) -> Bool {
  meanings.size == definitions.size
    and (every meaning in meanings { basis.covers(meaning.size) })
    and every atom: Atom {
      every key in 0..meanings.size {
        meanings[key].exponent(atom, basis) == scale_for(definitions, atom).at(key)
      }
    }
}

pub spec fn Units.scale(self, atom: Atom) -> Weights { scale_for(@definitions, atom) }

pub fn Units.new(definitions: [Definition]) -> Units {
  claim identical(result.definitions, definitions)

  basis = Basis.of(definitions.filter_map(definition => definition.amount?.number))
  var units = Units {
    names: definitions.map(definition => definition.name),
    meanings: [],
    expansions: [],
    basis,
    definitions: proof_only([]),
  }

  for definition in definitions { units.define(definition) }

  units
}

fn Units.define(edit self, definition: Definition) {
  claim identical(@definitions, old @definitions + [definition])

  key = @meanings.size
  meaning = if definition.amount is some(amount) {
    inner = @meaning(amount.unit)
    Meaning { ..inner, size: inner.size.times(@basis.powers_of(amount.number)) }
  } else {
    Meaning { dimension: Powers.of(key), size: Powers.one() }
  }

  @expansions.push(
    if definition.amount is some(amount) and amount.number.to_int() == 1 {
      @without_aliases(amount.unit)
    } else {
      Powers.of(key)
    }
  )

  spec all = @definitions + [definition]
  prove identical(all[..key], @definitions)
  prove every atom: Atom {
    identical(scale_for(all, atom).values, @scale(atom).values + [meaning.exponent(atom, @basis)])
  } by {
    unfold scale_for(all, atom)
    cases atom
  }

  @meanings.push(meaning)
  @definitions = proof_only(all)
}

fn Units.meaning(self, unit: Unit) -> Meaning {
  claim @basis.covers(result.size)
  claim every atom: Atom { result.exponent(atom, @basis) == unit.weight(@scale(atom)) }

  var meaning = Meaning { dimension: Powers.one(), size: Powers.one() }
  spec var left = unit.entries()
  prove every atom: Atom { @is_partway(meaning, left, unit, atom) } by {
    identities(unit.weight(@scale(atom)))
  }

  for key, exponent in unit.exponents {
    invariant @basis.covers(meaning.size)
    invariant every at: Int { left.get(at) == _rest.get(at) }
    invariant every atom: Atom { @is_partway(meaning, left, unit, atom) }

    spec before = meaning
    meaning.dimension.multiply(@meanings[key].dimension, exponent)
    meaning.size.multiply(@meanings[key].size, exponent)
    prove every atom: Atom { @is_partway(meaning, left.without(key), unit, atom) } by {
      prove @is_partway(before, left, unit, atom)
      prove @meanings[key].exponent(atom, @basis) == @scale(atom).at(key)
      identities(exponent.value())
      identities(zero())
      prove meaning.exponent(atom, @basis) == before.exponent(atom, @basis)
          .plus(exponent.value().times(@meanings[key].exponent(atom, @basis))) by {
        cases atom
      }

      prove weights.exponent_of(left, key) == exponent.value()
      @scale(atom).of_next(left, key, before.exponent(atom, @basis))
    }

    spec left = left.without(key)
  }

  prove every atom: Atom { meaning.exponent(atom, @basis) == unit.weight(@scale(atom)) } by {
    prove @is_partway(meaning, left, unit, atom)
    @scale(atom).of_none_left(left, meaning.exponent(atom, @basis))
  }

  meaning
}

spec fn Units.is_partway(
  self,
  done: Meaning,
  left: SpecMap<Int, Fraction>,
  unit: Unit,
  atom: Atom,
) -> Bool {
  done.exponent(atom, @basis).plus(@scale(atom).of(left)) == unit.weight(@scale(atom))
}

// Spells out each unit that's only another name for a product, as bpd may be for bbl/d.
pub fn Units.without_aliases(self, unit: Unit) -> Unit {
  var expanded = Powers.one()
  for key, exponent in unit.exponents { expanded.multiply(@expansions[key], exponent) }
  expanded
}

pub spec fn Units.agree_in(self, a: Unit, b: Unit, atom: Atom) -> Bool {
  a.weight(@scale(atom)) == b.weight(@scale(atom))
}

pub spec fn Units.agree(self, a: Unit, b: Unit) -> Bool {
  every atom: Atom { @agree_in(a, b, atom) }
}

pub spec fn Units.agree_in_bases(self, a: Unit, b: Unit) -> Bool {
  every key: Int { @agree_in(a, b, :base(key)) }
}

// Says whether numbers in these two units can be added. Pa and N/m^2 can, but bar and psi can't.
pub fn Units.are_same(self, a: Unit, b: Unit) -> Bool {
  // They're the same exactly when they multiply out to the same base units and the same number.
  claim result == @agree(a, b)

  difference = @quotient(a, b)
  proof if not difference.size.is_one() {
    prove not @agree_in(a, b, :prime(@basis.prime_in(difference.size)))
  }

  prove every prime: Prime {
    if difference.size.is_one() { @agree_in(a, b, :prime(prime)) }
  } by {
    difference.size.weighs_nothing(@basis.scale(prime))
  }

  difference.dimension.is_one() and difference.size.is_one()
}

// Returns the meaning of `a` over `b`.
fn Units.quotient(self, a: Unit, b: Unit) -> Meaning {
  claim @basis.covers(result.size)
  claim every atom: Atom {
    result.exponent(atom, @basis) == a.weight(@scale(atom)).minus(b.weight(@scale(atom)))
  }

  claim every atom: Atom {
    (result.exponent(atom, @basis) == zero()) == @agree_in(a, b, atom)
  } by {
    difference_is_zero(a.weight(@scale(atom)), b.weight(@scale(atom)))
  }

  claim result.dimension.exponents.is_empty() == @agree_in_bases(a, b) by {
    if not result.dimension.exponents.is_empty() {
      key = result.dimension.exponents.entry_list()[0].key
      result.dimension.has_key(key)
    }
  }

  @meaning(a.over(b))
}

// Says whether the two measure the same kind of thing, as bar and psi do.
pub fn Units.are_convertible(self, a: Unit, b: Unit) -> Bool {
  claim result == @agree_in_bases(a, b)

  @quotient(a, b).dimension.is_one()
}

// Says that one `from` is exactly `number` of `to`.
pub spec fn Units.is_ratio(self, from: Unit, number: Fraction, to: Unit) -> Bool {
  number.is_positive() and @agree_in_bases(from, to) and every prime: Prime {
    scale = @scale(:prime(prime))
    Rational.whole(number.count_of(prime)) == from.weight(scale).minus(to.weight(scale))
  }
}

// Returns how many of `to` make one `from`, or none if no fraction can say.
pub fn Units.ratio(self, from: Unit, to: Unit) -> Fraction? {
  claim if result is some(number) { @is_ratio(from, number, to) }

  if not @are_convertible(from, to) { return none }
  difference = @quotient(from, to)

  @basis.ratio_of(difference.size)
}

// The harm to rule out: bar and psi passing as the same. If a table defines a unit as any number
// but 1 of some other, those two don't agree.
pub proof fn a_multiple_is_another_unit(units: Units, key: Size, named: Unit, amount: Amount) {
  require key < units.definitions.size, identical(units.definitions[key].amount, some(amount))
  require every other: Int { not amount.unit.exponents.has(other) or other < key }
  require every scale: Weights { named.weight(scale) == scale.at(key) }
  require amount.number.is_positive(), not amount.number.is_exactly(1, 1)
  claim not units.agree(named, amount.unit)

  prime = Prime.telling_apart(amount.number.numerator.value(), amount.number.denominator.value())
  (atom, count) = (Atom.prime(prime), Rational.whole(amount.number.count_of(prime)))
  (earlier, scale) = (scale_for(units.definitions[..key], atom), units.scale(atom))
  later_lines_change_nothing(units.definitions, key + 1, atom)
  prove scale.at(key) == amount.unit.weight(earlier).plus(count)

  earlier.agree_on(scale, amount.unit.entries())
  rational.whole_numbers(amount.number.count_of(prime), 0)
  rational.adding_changes(amount.unit.weight(scale), count)
}

proof fn later_lines_change_nothing(definitions: [Definition], count: Int, atom: Atom) {
  require 0 <= count <= definitions.size
  decreases definitions.size
  claim every key in 0..count {
    scale_for(definitions, atom).at(key) == scale_for(definitions[..count], atom).at(key)
  }

  if count < definitions.size {
    later_lines_change_nothing(definitions[..definitions.size - 1], count, atom)
  }
}

// Writes how many of `to` make one `from`, exactly, even if that has a root in it.
pub fn Units.ratio_text(self, from: Unit, to: Unit) -> Text {
  @basis.exact_text(@quotient(from, to).size)
}

// Returns about the logarithm of how many of `to` make one `from`, if they measure the same thing.
pub fn Units.rough_logarithm(self, from: Unit, to: Unit) -> F64? {
  difference = @quotient(from, to)
  if difference.dimension.is_one() { @basis.rough_logarithm(difference.size) } else { none }
}

// Returns the least whole power of a unit whose size has no root in it.
pub fn Units.rootless_power(self, unit: Unit) -> Fraction {
  var power = Fraction.whole(1)
  for _, exponent in @meaning(unit).size.exponents {
    power = power.times(Fraction.of(exponent.times(power).denominator))
  }

  power
}

pub fn Units.named(self) -> List<Unit> { List.filled_by(@names.size, key => Powers.of(key)) }
pub fn Units.written(self, unit: Unit) -> Text { unit.written(key => @names[key]) }
