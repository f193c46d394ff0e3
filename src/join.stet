// What's known about a join: its tables' sizes, columns and keys, but none of their rows.

pub type RowCount = Int where it >= 0

// A position in `Join.columns`. Tables that have the same column are joined on it.
pub type ColumnId = Size

// A position in a list of tables.
pub type TableId = Size

pub data Table {
  name: Text,
  rows: RowCount,
  columns: List<ColumnId>,
  keys: List<List<ColumnId>>,  // No two rows agree on all the columns of a key.
}

// A table that's described with no key may repeat a row. It gets a column of its own that numbers
// its rows, as its key, so that the rest of the program never has to think about repeats.
pub type Column = named(Text) | row_number

pub data Join { tables: List<Table>, columns: List<Column> }

// Some of a join's tables, with none of them twice.
pub spec fn is_selection(ids: [TableId], table_count: Int) -> Bool {
  ids.all_distinct(id => id) and every id in ids { id < table_count }
}

// Every table of a join, once.
pub spec fn is_order(ids: [TableId], table_count: Int) -> Bool {
  ids.size == table_count
    and is_selection(ids, table_count)
    and every id in 0..table_count { ids.any(each => each == id) }
}

pub proof fn full_selection_is_order(ids: [TableId], table_count: Int) {
  require is_selection(ids, table_count)
  claim if ids.size == table_count { is_order(ids, table_count) }
  claim if table_count >= 0 and (every id in 0..table_count { ids.any(each => each == id) }) {
    is_order(ids, table_count)
  }

  pigeonhole_in_range(ids, id => Int(id), 0, max(table_count, 0))
  if every id in 0..table_count { ids.any(each => each == id) } {
    pigeonhole(range_list(0, table_count), id => id, ids.map(id => Int(id)))
  }
}
