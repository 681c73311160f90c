fn number(text: Str) -> Fraction { Fraction.parse(text) else panic("a number") }

fn defined(name: Str, count: Str, unit: Unit) -> Definition {
  Definition { name, amount: Amount { number: number(count), unit } }
}

test "units are the same only if they have the same dimension and size" {
  (m, s, ft, yd, fathom) = (Powers.of(0), Powers.of(1), Powers.of(2), Powers.of(3), Powers.of(4))
  units = Units([
    Definition { name: "m", amount: none },
    Definition { name: "s", amount: none },
    defined("ft", "0.3048", m),
    defined("yd", "3", ft),
    defined("fathom", "1.8288", m),
  ])

  expect not units.are_same(m, ft) and units.are_convertible(m, ft)
  expect not units.are_same(m, s) and units.ratio(m, s) is none
  expect units.ratio(fathom, yd) == number("2")
  expect units.ratio_text(m, ft) == "1250/381"
  expect units.ratio_text(fathom.raised(number("0.5")), yd.raised(number("0.5"))) == "2^(1/2)"
  expect units.written(ft.over(s)) == "ft/s"
}

test "a difference that floats would lose still counts" {
  (m, nearly, again) = (Powers.of(0), Powers.of(1), Powers.of(2))
  units = Units([
    Definition { name: "m", amount: none },
    defined("nearly", "1.00000000000000000000001", m),
    defined("again", "1", m),
  ])

  expect not units.are_same(m, nearly) and units.are_same(m, again)
}
