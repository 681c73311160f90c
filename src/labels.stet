// What a name, or a number's value, says about its unit.
import unicode
import ./conversions
import ./declarations { Declaration }
import ./evidence { Fact }
import ./fraction { Fraction }
import ./powers { Powers }
import ./unit_table { Suffix, UnitTable, is_written_for }
import ./units { Unit }

// `reason` completes a sentence that begins with the name.
pub data Label {
  unit: Unit,
  reason: Text,
  is_conversion: Bool = false,
  is_two_units: Bool = false,  // as FT_PER_M is, and slope_ft_per_m isn't
  is_declared: Bool = false,
  comment: Fact? = none,  // what's cited in place of the name's own line
}

// Says whether a ratio with this label is a factor between two units, and not some real amount.
pub fn Label.names_factor(self) -> Bool { @is_conversion or @is_two_units or @is_declared }

// Returns the unit of a variable, a parameter, an attribute or a key with this name.
pub fn of_value(known: UnitTable, name: Str) -> Label? {
  if known.constants.get(name) is some(constant) {
    reason = "is declared on line {constant.line} of the table"
    return Label { unit: constant.unit, reason, is_conversion: constant.is_conversion }
  }

  if of_declared(known, name) is some(label) { return label }

  // BAR_TO_PSI is a factor, and not a pressure.
  if longest_suffix(known, name) is some(to)
      and before_word(name, to, "to") is some(head)
      and longest_suffix(known, "_{head}") is some(from)
      and known.units.are_convertible(from.unit, to.unit) {
    reason = "reads as {from.text} to {to.text}"
    return Label { unit: to.unit.over(from.unit), reason, is_conversion: true }
  }

  of_suffix(known, name)
}

fn of_declared(known: UnitTable, name: Str) -> Label? {
  declared = try known.names.get(name)
  reason = "is declared on line {declared.line} of the table"
  Label { unit: declared.unit, reason, is_declared: true }
}

pub fn of_comment(declaration: Declaration, script: Size) -> Label {
  reason = "is declared in the comment"
  comment = Fact { script, line: declaration.line, remark: "{declaration.subject} {reason}" }
  Label { unit: declaration.unit, reason, is_declared: true, comment }
}

// Says whether a unit is one of the table's own conversions, either way round. A chain of them
// would take in real ratios, such as cubic feet of gas per barrel of oil.
pub fn is_listed(known: UnitTable, unit: Unit) -> Bool {
  conversions.find(known, Powers.one(), unit) is some([_])
}

// Returns the unit of what a function with this name returns.
pub fn of_result(known: UnitTable, name: Str) -> Label? {
  of_declared(known, name) else of_suffix(known, name)
}

fn of_suffix(known: UnitTable, name: Str) -> Label? {
  suffix = try longest_suffix(known, name)

  // Neither cost_per_bbl nor psi_from_bar is in the unit that it ends with.
  if before_word(name, suffix, "from") is some(head) { return of_suffix(known, "_{head}") }
  if before_word(name, suffix, "per") is some(head) {
    above = try of_suffix(known, "_{head}")
    return Label {
      unit: above.unit.over(suffix.unit),
      reason: "{above.reason} per {suffix.text}",
      is_two_units: is_suffix(known, "_{head.trim_prefix("_")}"),
    }
  }

  Label { unit: suffix.unit, reason: "has the suffix {suffix.text}" }
}

fn is_suffix(known: UnitTable, name: Str) -> Bool {
  longest_suffix(known, name)?.text.size == name.size
}

// If `word` comes just before the name's suffix, returns what comes before that.
fn before_word(name: Str, suffix: Suffix, word: Str) -> Str? {
  stem = name[..name.size - suffix.text.size]
  if stem.equals_no_case_ascii(word) { return "" }
  (head, last) = stem.cut_last('_')
  if (try last).equals_no_case_ascii(word) { head } else { none }
}

fn ends_in_any_case(name: Str, suffix: Str) -> Bool {
  ending = name.last_bytes(suffix.size)
  if suffix.bytes.is_ascii() { return ending.equals_no_case_ascii(suffix) }
  ending.size == suffix.size and unicode.fold_simple(ending) == unicode.fold_simple(suffix)
}

// Case only matters where it tells two suffixes apart, such as _mPa and _MPa.
fn longest_suffix(known: UnitTable, name: Str) -> Suffix? {
  fitting = known.suffixes.filter(suffix => ends_in_any_case(name, suffix.text))
  size = try fitting.map(suffix => suffix.text.size).max()
  longest = fitting.filter(suffix => suffix.text.size == size)
  if longest.all(suffix => known.units.are_same(suffix.unit, longest[0].unit)) { return longest[0] }
  longest.first_where(suffix => name.ends_with(suffix.text))
}

// Returns a label for each constant that a script could mean by this number.
pub fn of_number(known: UnitTable, number: Fraction) -> List<Label> {
  var found = List<Label>()
  for name, constant in known.constants {
    if stands_for(number, constant.value) {
      found.push(Label {
        unit: constant.unit,
        reason: "is read as {name}",
        is_conversion: constant.is_conversion,
      })
    } else if constant.is_conversion
        and constant.value.inverse() is some(inverse)
        and stands_for(number, inverse) {
      found.push(Label {
        unit: constant.unit.inverse(),
        reason: "is read as 1 / {name}",
        is_conversion: true,
      })
    }
  }

  found
}

// Says whether a number is a conversion that's whole either way round, as 24 and 0.04167 are.
pub fn is_whole_conversion(known: UnitTable, number: Fraction) -> Bool {
  of_number(known, number).any(label => {
    label.is_conversion
      and (number.is_whole()
        or number.inverse()?.is_whole() == true
        or known.units.ratio(label.unit, Powers.one())?.is_whole() == true)
  })
}

// Returns the unit that a number has if it's one over a constant, as 0.102 may be over G.
pub fn inverse_constant(known: UnitTable, number: Fraction) -> Unit? {
  constant = try known.constants.values().first_where(each => {
    not each.is_conversion and each.value.inverse() is some(inverse) and stands_for(number, inverse)
  })

  constant.unit.inverse()
}

// Near 1 a match has to be closer, or a 2% margin would be taken for 1.0197 kgf/cm² per bar.
pub fn stands_for(number: Fraction, exact: Fraction) -> Bool {
  if not is_written_for(number, exact) { return false }
  error = number.minus(exact).abs()
  error.times(Fraction.whole(100)).is_less_than(exact.minus(Fraction.whole(1)).abs())
}
