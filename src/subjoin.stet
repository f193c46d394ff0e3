// The join of some of the tables, such as those that an order has joined so far.
import ./ceiling { Ceiling }
import ./covers
import ./join { ColumnId, Table, TableId }
import ./root { Root }

// The ceiling on the join of some of the tables, which doesn't depend on their order.
pub fn ceiling_after(tables: [Table], joined: [TableId]) -> Ceiling {
  claim if succeeds { is_about(result, tables, joined) }

  covers.lowest_ceiling(joined.sorted().map(id => tables[id]))
}

// The same ceiling's value, which is quicker to find, for choosing an order.
pub fn value_after(tables: [Table], joined: [TableId]) -> Root {
  covers.lowest_value(joined.sorted().map(id => tables[id]))
}

// The ceiling is for the joined tables, in the order of the description.
pub spec fn is_about(bound: Ceiling, tables: [Table], joined: [TableId]) -> Bool {
  bound.tables.size == joined.size
    and every at, id in joined.sorted() { tables.get(id) == bound.tables[at] }
}

// Whether `next` shares no column with the tables that are joined already.
pub fn is_cross_product(tables: [Table], joined: [TableId], next: TableId) -> Bool {
  not tables[next].columns.any(column => has_column(tables, joined, column))
}

pub fn has_column(tables: [Table], joined: [TableId], column: ColumnId) -> Bool {
  joined.any(id => tables[id].columns.has(column))
}
