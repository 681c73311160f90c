import ./samples { clashes }

// The model knows each unit's size as a float, and nothing of the table's conversions.
table Measure | suffix: Str | is_rate: Bool | size: F64 {
  pascal      | "_pa"       | false         | 1.0
  kilopascal  | "_kpa"      | false         | 1000.0
  bar         | "_bar"      | false         | 100000.0
  psi         | "_psi"      | false         | 6894.757293168
  kgfcm2      | "_kgfcm2"   | false         | 98066.5
  m3d         | "_m3d"      | true          | 1.0
  m3h         | "_m3h"      | true          | 24.0
  bpd         | "_bpd"      | true          | 0.158987294928
}

// Each leaves the product of VALUE and NUMBER in x. INVERSE is one over that number.
const routes: List<Text> = [
  "x = VALUE * NUMBER",
  "x = NUMBER * VALUE",
  "x = VALUE / INVERSE",
  "x = 0.9 * NUMBER * -VALUE",
  "y = VALUE * NUMBER; z = y * 1.1; _, x = 0, z",
  "x = VALUE * NUMBER + VALUE * NUMBER",
  "x = abs(VALUE.dropna() * NUMBER).max()",
  "x = np.array([VALUE * NUMBER, VALUE / INVERSE])",
  "def f(v): return v * NUMBER\nx = f(VALUE)",
  "def f(): return VALUE * NUMBER\nx = f()",
  "x = 0\nfor v in VALUE: x += v * NUMBER",
]

fn script(route: Str, value: Str, number: F64) -> Text {
  code = route
    .replace("VALUE", value)
    .replace("NUMBER", number.to_fixed(10))
    .replace("INVERSE", (1.0 / number).to_fixed(10))
  "import numpy as np\n{code}\n"
}

test "a product passes as a unit if its number is the right ratio, and then as no other" {
  route = routes[each(0..routes.size)]
  for from in Measure.all {
    for to in Measure.all.filter(other => other != from and other.is_rate == from.is_rate) {
      (value, ratio) = ("a{from.suffix}", from.size / to.size)
      (as_new, as_old) = ("x + b{to.suffix}\n", "x + c{from.suffix}\n")
      right = script(route, value, ratio)
      expect clashes("{right}{as_new}{as_new}") == []
      expect clashes("{right}{as_new}{as_old}").size == 1
      expect clashes("{right}{as_old}{as_new}").size == 1
      expect clashes("{script(route, value, ratio * 1.002)}{as_new}").size == 1
      expect clashes("{script(route, value, 1.0 / ratio)}{as_new}").size == 1
    }
  }
}
