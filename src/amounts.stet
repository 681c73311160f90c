// Reads an amount as the table writes it, such as `0.3048 m`, `kg/(m*s^2)` or `bar^(1/2)`.
import scan { Scanner }
import ./fraction { Fraction }
import ./powers { Powers }
import ./units { Amount }

// Any character outside ASCII may be in a name, as in µm, °C or _pés.
const name_bytes = ascii_set_where(c => c is 'a'..='z' | 'A'..='Z' | '0'..='9' | '_')
const number_bytes = ascii_set("0123456789.")

pub data UnknownUnit { name: Text }

pub fn read_name(edit input: Scanner) -> Str {
  if input.skip_to_token() is none | some('0'..='9') { fail input.error("expected a name") }
  name = input.eat_chars_while(c => Int(c) > 127 or name_bytes.has(u8(Int(c))))
  if name.is_empty() { fail input.error("expected a name") }
  name
}

// `known` gives the position of each unit that has been declared so far.
pub fn read_amount(edit input: Scanner, known: Map<Text, Int>) -> Amount {
  max_depth 200

  var amount = Amount { number: Fraction.whole(1), unit: Powers.one() }, is_divisor = false
  loop {
    is_number = is_at_number(edit input)
    factor = read_power(edit input, known)
    term = if is_divisor { raised(input, factor, Fraction.whole(-1)) } else { factor }
    is_divisor = input.eat_token("/")

    // The 1 of 1/s is just part of how that unit is spelled.
    is_spelling = is_number and is_divisor and term.number.to_int() == 1
    amount = Amount {
      number: amount.number.times(term.number),
      unit: amount.unit.times(term.unit),
      is_number_written: amount.is_number_written or (term.is_number_written and not is_spelling),
    }

    // Only a number may leave out the * after it, since kg/m s could be read two ways.
    if is_divisor or input.eat_token("*") { continue }
    if not is_number or input.skip_to_token() is none | some(')') { return amount }
    if is_at_number(edit input) { fail input.error("expected * or / between two numbers") }
  }
}

fn read_power(edit input: Scanner, known: Map<Text, Int>) -> Amount {
  base = read_base(edit input, known)
  if not (input.eat_token("^") or input.eat_token("**")) { return base }
  exponent = read_exponent(edit input)
  raised(input, base, exponent)
}

fn raised(input: Scanner, base: Amount, exponent: Fraction) -> Amount {
  unit = base.unit.raised(exponent)
  if base.number.to_int() == 1 { return Amount { ..base, unit } }
  number = base.number.power(exponent)
    else fail input.error("this power of a number is too long, or isn't a fraction")
  Amount { ..base, number, unit }
}

fn read_base(edit input: Scanner, known: Map<Text, Int>) -> Amount {
  if input.eat_token("(") {
    inner = read_amount(edit input, known)
    input.expect_token(")")
    return inner
  }

  if is_at_number(edit input) {
    number = read_number(edit input)
    if number.is_zero() { fail input.error("an amount can't be zero") }
    return Amount { number, unit: Powers.one(), is_number_written: true }
  }

  name = read_name(edit input)
  key = known.get(name) else fail UnknownUnit { name }
  Amount { number: Fraction.whole(1), unit: Powers.of(key) }
}

// Reads 2, -1, 0.5 or (-1/2).
fn read_exponent(edit input: Scanner) -> Fraction {
  is_grouped = input.eat_token("(")
  is_negative = input.eat_token("-")
  var exponent = read_number(edit input)
  if is_grouped {
    if input.eat_token("/") {
      divisor = read_number(edit input)
      exponent = exponent.over(divisor) else fail input.error("an exponent can't divide by zero")
    }

    input.expect_token(")")
  }

  if is_negative { exponent.negated() } else { exponent }
}

fn is_at_number(edit input: Scanner) -> Bool {
  input.skip_to_token() is some(byte) and number_bytes.has(byte)
}

fn read_number(edit input: Scanner) -> Fraction {
  _ = input.skip_to_token()
  start = input.offset()
  input.skip_while(number_bytes)
  if input.eat("e") or input.eat("E") {
    _ = input.eat("-") or input.eat("+")
    input.skip_while(number_bytes)
  }

  Fraction.parse(input.text_since(start)) else fail input.error("expected a number")
}
