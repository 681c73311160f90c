// The example table, which most tests use.
import ./unit_table { UnitTable }

pub const table_bytes: [u8] = embed "../examples/units.txt"

// `more` is added at the end of the table.
pub fn sample_table(more: Str = "") -> UnitTable {
  UnitTable.parse("{table_bytes.utf8_lossy()}{more}") catch e { panic("{e.message}") }
}
