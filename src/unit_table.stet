// The engineers' table of units, name suffixes, declared names and constants.
import scan { Scanner }
import unicode
import ./amounts { UnknownUnit, read_amount, read_name }
import ./fraction { Fraction }
import ./powers { Powers }
import ./units { Definition, Unit, Units }

pub data Suffix { text: Text, unit: Unit }

// A conversion, such as PSI_PER_BAR, is a constant whose value follows exactly from its unit.
pub data Constant { name: Text, value: Fraction, unit: Unit, is_conversion: Bool, line: Int }

// What a `name` line says of a name that the scripts use.
pub data Name { unit: Unit, line: Int }

pub type UnitTable {
  pub readonly units: Units,
  pub readonly positions: Map<Text, Int>,  // of each unit, by its name
  pub readonly suffixes: List<Suffix>,
  pub readonly names: Map<Text, Name>,
  pub readonly constants: Map<Text, Constant>,
}

pub data TableError { line: Int, message: Text }

type Draft {
  definitions: List<Definition> = [],
  positions: Map<Text, Int> = Map(),
  suffixes: List<Suffix> = [],
  names: Map<Text, Name> = Map(),
  unquoted: List<Text> = [],  // the names that are written as Python's are
  constants: Map<Text, Constant> = Map(),
  numbered: Set<Text> = Set(),  // the constants whose number is written
}

pub fn UnitTable.parse(text: Str) -> UnitTable {
  var draft = Draft {}
  for index, content in text.trim_prefix("\u{feff}").lines() {
    line = index + 1
    var input = scan.new(content, scan.Comments { line: "#" })
    if input.skip_to_token() is none { continue }
    draft.read_line(edit input, line) catch e {
      fail match e {
        scan.ParseError(error) => TableError { line, message: error.message }
        UnknownUnit(unit) => TableError {
          line,
          message: "no unit named {unit.name} is declared above this line",
        }
        TooDeep(_) => TableError { line, message: "the parentheses are nested too deeply" }
      }
    }
  }

  // Python respells a name in NFKC, which changes the µ of _µm and the º of _ºC.
  for suffix in copy draft.suffixes {
    respelled = unicode.nfkc(suffix.text)
    if not draft.suffixes.any(other => other.text == respelled) {
      draft.suffixes.push(Suffix { text: respelled, unit: suffix.unit })
    }
  }

  for name in draft.unquoted {
    declared = copy draft.names.get(name) else panic("it has been declared")
    _ = draft.names.get_or_insert(unicode.nfkc(name), declared)
  }

  units = Units(draft.definitions)
  for _, edit constant in draft.constants {
    if constant.is_conversion {
      constant.value = exact_value(units, constant, draft.numbered.has(constant.name))
    }
  }

  UnitTable {
    units,
    positions: draft.positions,
    suffixes: draft.suffixes,
    names: draft.names,
    constants: draft.constants,
  }
}

fn Draft.read_line(edit self, edit input: Scanner, line: Int) {
  match read_name(edit input) {
    "unit" => @read_unit(edit input)
    "suffix" => @read_suffix(edit input)
    "name" => @read_declared_name(edit input, line)
    "conversion" => @read_constant(edit input, line, is_conversion: true)
    "constant" => @read_constant(edit input, line, is_conversion: false)
    else => fail input.error("expected unit, suffix, name, conversion or constant")
  }

  input.expect_end()
}

fn Draft.read_unit(edit self, edit input: Scanner) {
  name = read_name(edit input)
  if @positions.has(name) { fail input.error("the unit {name} is declared twice") }
  amount = if input.eat_token("=") { some(read_amount(edit input, @positions)) } else { none }
  @positions[name] = @definitions.size
  @definitions.push(Definition { name, amount })
}

fn Draft.read_suffix(edit self, edit input: Scanner) {
  text = read_name(edit input)
  if not text.starts_with("_") or text == "_" {
    fail input.error("a suffix is an underscore and a word, such as _bar")
  }

  if @suffixes.any(suffix => suffix.text == text) {
    fail input.error("the suffix {text} is declared twice")
  }

  input.expect_token("=")
  amount = read_amount(edit input, @positions)
  if amount.number.to_int() != 1 {
    fail input.error("a suffix stands for a unit, with no number")
  }

  @suffixes.push(Suffix { text, unit: amount.unit })
}

fn Draft.read_declared_name(edit self, edit input: Scanner, line: Int) {
  is_quoted = input.eat_token("\"")
  name = if is_quoted { input.eat_until('"') } else { read_name(edit input) }
  if is_quoted and not input.eat("\"") { fail input.error("the name has no closing quote") }
  if @names.has(name) { fail input.error("the name {name} is declared twice") }
  if @constants.has(name) {
    fail input.error("{name} is already a constant or a conversion")
  }

  input.expect_token("=")
  amount = read_amount(edit input, @positions)
  if amount.number.to_int() != 1 { fail input.error("a name is given a unit, with no number") }
  @names[name] = Name { unit: amount.unit, line }
  if not is_quoted { @unquoted.push(name) }
}

fn Draft.read_constant(edit self, edit input: Scanner, line: Int, is_conversion: Bool) {
  name = read_name(edit input)
  if @constants.has(name) { fail input.error("the constant {name} is declared twice") }
  if @names.has(name) { fail input.error("{name} is already declared as a name") }
  input.expect_token("=")
  amount = read_amount(edit input, @positions)
  @constants[name] = Constant { name, value: amount.number, unit: amount.unit, is_conversion, line }
  if amount.is_number_written { @numbered.add(name) }
}

pub fn UnitTable.spellings(self) -> List<Unit> {
  [Powers.one()] + @units.named() + @suffixes.map(suffix => suffix.unit)
}

// Returns the way that the table would write this unit, such as Pa for kg/(m*s^2).
pub fn UnitTable.simplest(self, unit: Unit) -> Unit {
  spellings = @spellings()
  if spellings.has(unit) { return unit }
  spellings.first_where(spelling => @units.are_same(spelling, unit)) else unit
}

// Says whether a unit cancels in kind but not in size, as bar/psi does.
pub fn UnitTable.is_uneven(self, unit: Unit) -> Bool {
  @units.are_convertible(unit, Powers.one()) and not @units.are_same(unit, Powers.one())
}

// Says whether a number is how someone might write a conversion, even one that has a root in it.
pub fn UnitTable.is_value_of(self, written: Fraction, conversion: Unit) -> Bool {
  if @units.ratio(Powers.one(), conversion) is some(exact) { return is_written_for(written, exact) }
  @units.rough_logarithm(Powers.one(), conversion) is some(logarithm)
    and (written.rough_logarithm() - logarithm).abs() < 0.001
}

// Returns each ratio that has a suffix and is of the same kind as this one, both ways round. Size
// alone would make kPa/bar a percentage.
pub fn UnitTable.suffixed_ratios(self, ratio: Unit) -> List<Unit> {
  parts = @terms(ratio)
  @suffixes
    .filter(
      suffix => @is_uneven(suffix.unit) and @terms(suffix.unit)
        .any(term => { parts.any(part => @units.are_convertible(part, term)) })
    )
    .flat_map(suffix => [suffix.unit, suffix.unit.inverse()])
}

// Returns bbl and m^3 for bbl/m^3.
fn UnitTable.terms(self, unit: Unit) -> List<Unit> {
  @units.without_aliases(unit).exponents.map((key, power) => Powers.of(key).raised(power.abs()))
}

// Says whether a unit is written with either of a conversion's units, as m^3/d is with h/d.
pub fn UnitTable.is_written_with(self, unit: Unit, conversion: Unit) -> Bool {
  parts = @written_parts(@simplest(unit))
  @written_parts(conversion).any(part => parts.any(other => {
    // A length isn't written with m^3.
    other.key == part.key
      and (part.value.abs().to_int() == 1 or other.value.over(part.value)?.is_whole() == true)
  }))
}

// Another name for a rate, as bpd may be for bbl/d, is written with its parts too. Pa isn't one.
fn UnitTable.written_parts(self, unit: Unit) -> List<MapEntry<Int, Fraction>> {
  unit.exponents.entry_list() + unit.exponents.keys().flat_map(key => {
    parts = @units.without_aliases(Powers.of(key)).exponents.entry_list()
    divisors = parts.filter(part => part.value.is_negative())
    if divisors is [divisor] and divisor.value.to_int() == -1 { divisors } else { [] }
  })
}

// A conversion's value may be left out or rounded, but it mustn't contradict the units.
fn exact_value(units: Units, conversion: Constant, is_number_written: Bool) -> Fraction {
  (line, unit) = (conversion.line, units.written(conversion.unit))
  exact = units.ratio(Powers.one(), conversion.unit)
    else fail TableError { line, message: "{unit} isn't an exact ratio of two units of one kind" }

  if is_number_written and not is_written_for(conversion.value, exact) {
    fail TableError { line, message: "the units make this {exact.exact_text()} {unit}" }
  }

  exact
}

// Says whether `written` is how someone might write `exact`, as 14.5 is for 14.50377…. It has to
// be within 0.1%, and nobody rounds a whole number.
pub fn is_written_for(written: Fraction, exact: Fraction) -> Bool {
  if exact.is_whole() { return written == exact }
  written.minus(exact).abs().times(Fraction.whole(1000)).is_less_than(exact)
}
