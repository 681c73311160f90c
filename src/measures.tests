// A model of the example table's units, which knows their sizes as floats and nothing of the
// table's conversions. Each case is named like its suffix.

pub type Kind = pressure | rate | length

// `size` is in pascals, in cubic metres per day, or in metres.
pub table Measure | kind: Kind | size: F64 {
  pa              | :pressure  | 1.0
  kpa             | :pressure  | 1000.0
  bar             | :pressure  | 100000.0
  psi             | :pressure  | 6894.757293168
  kgfcm2          | :pressure  | 98066.5
  m3d             | :rate      | 1.0
  m3h             | :rate      | 24.0
  bpd             | :rate      | 0.158987294928
  m               | :length    | 1.0
  ft              | :length    | 0.3048
}

// Returns those that measure the same thing as this one, which may be among them.
pub fn Measure.alike(self, among: [Measure]) -> List<Measure> {
  among.filter(other => other.kind == @kind)
}

// Returns each two of these that measure the same thing, both ways round.
pub fn pairs(among: [Measure]) -> List<(Measure, Measure)> {
  among.flat_map(from => from.alike(among).filter(to => to != from).map(to => (from, to)))
}
