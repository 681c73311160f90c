// What a name says about its unit.
import ./unit_table { Suffix, UnitTable }
import ./units { Unit }

// `reason` completes a sentence that begins with the name.
pub data Label { unit: Unit, reason: Text }

// Returns the unit of a variable, a parameter, an attribute or a key with this name.
pub fn of_value(known: UnitTable, name: Str) -> Label? {
  if known.constants.get(name) is some(constant) {
    return Label { unit: constant.unit, reason: "is declared on line {constant.line} of the table" }
  }

  // BAR_TO_PSI is a factor, and not a pressure.
  if longest_suffix(known, name) is some(to)
      and before_word(name, to, "to") is some(head)
      and longest_suffix(known, "_{head}") is some(from)
      and known.units.are_convertible(from.unit, to.unit) {
    return Label { unit: to.unit.over(from.unit), reason: "reads as {from.text} to {to.text}" }
  }

  of_result(known, name)
}

// Returns the unit of what a function with this name returns.
pub fn of_result(known: UnitTable, name: Str) -> Label? {
  suffix = try longest_suffix(known, name)

  // Neither cost_per_bbl nor psi_from_bar is in the unit that it ends with.
  if before_word(name, suffix, "from") is some(head) { return of_result(known, "_{head}") }
  if before_word(name, suffix, "per") is some(head) {
    above = try of_result(known, "_{head}")
    return Label { unit: above.unit.over(suffix.unit), reason: "{above.reason} per {suffix.text}" }
  }

  Label { unit: suffix.unit, reason: "has the suffix {suffix.text}" }
}

// If `word` comes just before the name's suffix, returns what comes before that.
fn before_word(name: Str, suffix: Suffix, word: Str) -> Str? {
  stem = name[..name.size - suffix.text.size]
  if stem.equals_no_case_ascii(word) { return "" }
  (head, last) = stem.cut_last('_')
  if (try last).equals_no_case_ascii(word) { head } else { none }
}

// Case only matters where it tells two suffixes apart, such as _mPa and _MPa.
fn longest_suffix(known: UnitTable, name: Str) -> Suffix? {
  fitting = known.suffixes.filter(suffix => {
    name.last_bytes(suffix.text.size).equals_no_case_ascii(suffix.text)
  })

  size = try fitting.map(suffix => suffix.text.size).max()
  longest = fitting.filter(suffix => suffix.text.size == size)
  if longest.all(suffix => known.units.are_same(suffix.unit, longest[0].unit)) { return longest[0] }
  longest.first_where(suffix => name.ends_with(suffix.text))
}
