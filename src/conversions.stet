// Finds the table's conversions that turn one unit into another.
import ./fraction { Fraction }
import ./powers { Powers }
import ./unit_table { UnitTable }
import ./units { Unit }

// Multiply by the conversion with this name, raised to this power.
pub data Step { name: Text, exponent: Fraction }

// A longer chain than this would be no help to read, and slow to find.
const max_steps = 4

// Returns the fewest steps. It goes by the units' names and not their sizes, so that it never
// offers litres per cubic metre for turning kPa into Pa.
pub fn find(known: UnitTable, from: Unit, to: Unit) -> List<Step>? {
  choices = known.constants.values()
    .filter(constant => constant.is_conversion)
    .map(constant => { (constant.name, known.units.without_aliases(constant.unit)) })

  needed = known.units.without_aliases(to.over(from))
  for count in 1..=max_steps {
    if search(choices, needed, count) is some(steps) { return steps }
  }

  none
}

// Some step has to cancel the first unit that's left, so only those are tried.
fn search(choices: [(Text, Unit)], needed: Unit, count: Int) -> List<Step>? {
  if needed.is_one() { return [] }
  if count == 0 { return none }
  first = needed.exponents.entry_list()[0]
  for (name, unit) in choices {
    exponent = first.value.over(unit.exponents.get(first.key) else continue) else continue
    rest = search(choices, needed.over(unit.raised(exponent)), count - 1) else continue
    return [Step { name, exponent }] + rest
  }

  none
}

// A conversion that the table lacks, and the power of it that's needed.
pub data Missing { unit: Unit, exponent: Fraction }

// The table only takes a conversion whose value is a fraction. So for (Pa/kPa)^(1/2) this returns
// Pa/kPa, to the power 1/2.
pub fn missing(known: UnitTable, from: Unit, to: Unit) -> Missing {
  needed = known.simplest(to).over(known.simplest(from))
  whole = Missing { unit: copy needed, exponent: Fraction.whole(1) }
  powers = [Fraction.whole(1)]
    + needed.exponents.values().filter_map(exponent => exponent.abs().inverse())
    + [known.units.rootless_power(needed)]
  power = powers.first_where(
    each => known.units.ratio(Powers.one(), needed.raised(each)) is not none
  ) else return whole
  Missing { unit: needed.raised(power), exponent: power.inverse() else panic("a power isn't zero") }
}

// Writes the steps as a factor in Python, such as `BBL_PER_M3 / HOURS_PER_DAY`.
pub fn python_text(steps: [Step]) -> Text {
  var product = Powers.one()
  for at, step in steps {
    // The search may take one conversion twice.
    product.multiply_by(steps.find_where(other => other.name == step.name) else at, step.exponent)
  }

  product
    .written(key => steps[key].name)
    .replace("*", " * ")
    .replace("/", " / ")
    .replace("^", " ** ")
}
