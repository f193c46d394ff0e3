// What's known about a join: its tables' sizes, columns and keys, but none of their rows.

pub type RowCount = Int where it >= 0

// A position in `Join.columns`. Tables that have the same column are joined on it.
pub type ColumnId = Size

// A position in a list of tables.
pub type TableId = Size

pub data Table {
  name: Text,
  rows: RowCount,
  columns: List<ColumnId>,
  keys: List<List<ColumnId>>,  // No two rows agree on all the columns of a key.
}

// A table that's described with no key may repeat a row. It gets a column of its own that numbers
// its rows, as its key, so that the rest of the program never has to think about repeats.
pub type Column = named(Text) | row_number

pub data Join { tables: List<Table>, columns: List<Column> }
