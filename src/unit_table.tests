import ./main { run_script }
import ./samples { sample_table, vessel_table }

fn value_of(name: Str) -> Text? { sample_table().constants.get(name)?.value.exact_text() }

// These are the definitions in NIST's Special Publication 811, multiplied out.
test "a conversion's value is exact, however the table rounds it" {
  expect value_of("PSI_PER_BAR") == "129032000000000/8896443230521"
  expect value_of("BBL_PER_M3") == "62500000000/9936705933"
  expect value_of("PA_PER_BAR") == "100000"
  expect value_of("G") == "196133/20000"
}

fn suffix_unit(text: Str) -> Text {
  parsed = UnitTable.parse("\u{feff}unit m\r\nunit µs # a comment\n\nsuffix _x = {text}")
  parsed.units.written(parsed.suffixes[0].unit)
}

test "units are multiplied, divided and raised" {
  expect suffix_unit("m / µs / µs") == "m/µs^2"
  expect suffix_unit("m**2 * µs^-1") == "m^2/µs"
  expect suffix_unit("(m/µs)^(-2/3)") == "µs^(2/3)/m^(2/3)"
  expect suffix_unit("1/m^1.852") == "1/m^(463/250)"
  expect suffix_unit("1") == "1"
}

fn refusal(line: Str) -> Text {
  _ = UnitTable.parse("unit m\nunit ft = 0.3048 m\nsuffix _m = m\nconstant K = 2\n{line}") catch e {
    return "{e.line}: {e.message}"
  }

  "accepted"
}

test "a mistake in the table is refused with its line" {
  expect refusal("units s") == "5: expected unit, suffix, name, conversion or constant"
  expect refusal("unit m") == "5: the unit m is declared twice"
  expect refusal("suffix _m = ft") == "5: the suffix _m is declared twice"
  expect refusal("constant K = 3") == "5: the constant K is declared twice"
  expect refusal("unit x = 2 x") == "5: no unit named x is declared above this line"
  expect refusal("unit x = 0 m") == "5: an amount can't be zero"
  expect refusal("unit x = 1 000 m") == "5: expected * or / between two numbers"
  expect refusal("unit x = m^(1/0)") == "5: an exponent can't divide by zero"
  expect refusal("unit x = 9^999999 m")
    == "5: this power of a number is too long, or isn't a fraction"
  expect refusal("unit x = {"(".repeat(300)}") == "5: the parentheses are nested too deeply"
  expect refusal("suffix ft = ft") == "5: a suffix is an underscore and a word, such as _bar"
  expect refusal("suffix _km = 1000 m") == "5: a suffix stands for a unit, with no number"
  expect refusal("conversion C = m") == "5: m isn't an exact ratio of two units of one kind"
  expect refusal("conversion C = 0.3048 ft/m") == "5: the units make this 1250/381 ft/m"
  expect refusal(each("unit x = m ft", "unit x = 0,3 m", "unit x = -1 m", "unit"))
    .starts_with("5: ")
}

test "a damaged table is read or refused, with no panic" (position: u16, byte: u8) {
  var bytes = copy samples.example_table.bytes
  at = Int(position) % bytes.size
  bytes[at] = byte
  _ = UnitTable.parse(bytes.utf8_lossy()) catch _ {}
}

test "however a conversion's number is written, it's accepted just if it's right" {
  form = each("$ m/ft", "$ * m/ft", "m/ft * $", "m * ($) / ft", "$ m / (1 ft)", "($ m/ft)^1")
  expect refusal("conversion C = {form.replace("$", each("0.3048", "0.305", "3048/10000"))}")
    == "accepted"
  expect refusal("conversion C = {form.replace("$", each("1", "1.0", "3/3", "1^2", "2", "0.31"))}")
    == "5: the units make this 381/1250 m/ft"
}

test "a conversion's number may be left out, and the 1 of 1/ft isn't one" {
  expect refusal("conversion C = {each("m/ft", "m^1 * ft^-1", "1/ft * m", "1/(ft/m)", "1 m/m")}")
    == "accepted"
}

test "a name may have anything but a quote in it, and a comment may have anything" {
  name = each("PT-1201", "a #2", " d'água = m ", "#", "")
  known = sample_table("name \"{name}\" = bar  # the \"wellhead")
  expect known.names.keys() == ["{name}"]
}

test "a mistake in a name is refused with its line" {
  expect refusal("name p = m\nname {each("p", `"p"`)} = {each("m", "ft")}")
    == "6: the name p is declared twice"
  expect refusal("name K = m") == "5: K is already a constant or a conversion"
  expect refusal("name C = m\n{each("constant C = 2 m", "conversion C = m/ft")}")
    == "6: C is already declared as a name"
  expect refusal("name p = 1000 m") == "5: a name is given a unit, with no number"
  expect refusal("name p = bar") == "5: no unit named bar is declared above this line"
  expect refusal(`name "p = m`) == "5: the name has no closing quote"
  expect refusal(each("name PT-1 = m", "name p", "name p = # m", "name = m", `name "a"b" = m`))
    .starts_with("5: ")
}

test "a conversion that's written as 1 is refused" {
  ran = run_script(
    "p_psi = p_bar * PSI_PER_BAR",
    vessel_table().replace("= psi/bar", "= 1 psi/bar"),
  )
  expect ran.exit == 2 and ran.out == ""
  expect ran.errors
    == ["unitcheck: units:20: the units make this 129032000000000/8896443230521 psi/bar"]
}

test "a name that the table declares twice stops the check" {
  ran = run_script("x = whp", vessel_table("name whp = bar\nname \"whp\" = psi"))
  expect ran.exit == 2
  expect ran.out == "" and ran.errors == ["unitcheck: units:25: the name whp is declared twice"]
}
