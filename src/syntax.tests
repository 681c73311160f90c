// These tests call the real Python, in its sandbox.

fn excerpts(source: [u8]) -> List<Text> {
  script = Python.parse(source)
  script.expressions.map(expression => script.excerpt(expression.span))
}

test "arithmetic is read, with the code of each part" {
  expect excerpts("x = (a +\r\n     2.50)") == ["x", "a", "2.50", "a + 2.50"]
  expect Python.parse("x -= 1_0.5e1").expressions.map(expression => expression.form)
    == [:variable("x"), :number("105.0"), :binary(0, :subtract, 1)]
}

test "a script may name its encoding, or begin with a byte-order mark" {
  latin = concat(["# coding: latin-1\npress", [0xe3], "o = vaz", [0xe3], "o"])
  expect excerpts(latin) == ["pressão", "vazão"]
  expect excerpts("\u{feff}é = b") == ["é", "b"]
}

test "what Python can't read is refused" {
  expect Python.parse("x = 1\nprint 'old'") fails Unparsable { line: 2, .. }
  expect Python.parse(concat(["\n\n\nx = '", [0xe3], "'"])) fails Unparsable { line: 4, .. }
  expect Python.parse(each("x = \0", "# coding: runes", "# coding: hex")) fails Unparsable { .. }
}

test "a long sum is read, and an endless one is refused" {
  expect Python.parse("a{" + a".repeat(3000)}").expressions.size == 6001
  expect Python.parse("a{" + a".repeat(each(40_000, 100_000))}") fails Unparsable {
    line: none,
    message: "it is nested too deeply",
  }
}

test "odd literals cross from Python" {
  expect Python.parse(`'\ud800', 1e999, 2j, b'x', True`).expressions.size == 6
  expect Python.parse("0x{"f".repeat(5000)}").expressions.size == 1
}
