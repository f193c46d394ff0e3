// What's known about a join: its tables' sizes, columns, keys and limits, but none of their rows.
import ./names

pub type RowCount = Int where it >= 0

// A position in `Join.columns`. Tables that have the same column are joined on it.
pub type ColumnId = Size

// A position in a list of tables.
pub type TableId = Size

// No more than this many of a table's rows, counting repeats, agree on all the columns. A limit of
// 1 is kept as a key.
//
// A described limit always has a column. But tenants.stet takes the tenant out of every table for
// the search for an order, and a limit on the tenant alone is then left with none.
pub data Limit { rows: RowCount, columns: List<ColumnId> } where rows >= 2

pub data Table {
  name: Text,
  rows: RowCount,
  columns: List<ColumnId>,
  keys: List<List<ColumnId>>,  // No two rows agree on all the columns of a key.
  limits: List<Limit> = [],
}

// Whether the known columns include one of the table's keys, and so pick out at most one row.
pub fn Table.has_key_among(self, is_known: fn(ColumnId) -> Bool) -> Bool {
  @keys.any(key => key.all(column => is_known(column)))
}

// This is only ever true once the tenant has been taken out.
pub fn Table.has_limit_per_tenant(self) -> Bool { @limits.any(limit => limit.columns.is_empty()) }

// A table that's described with no key may repeat a row. It gets a column of its own that numbers
// its rows, as its key, so that the rest of the program never has to think about repeats.
pub type Column = named(Text) | row_number

pub type Join {
  pub readonly described: List<Table> = [],  // as the description has them
  pub readonly tables: List<Table> = [],     // the same, with row numbers where there's no key
  pub readonly columns: List<Column> = [],
  by_outline: Map<Text, List<ColumnId>> = Map(),  // to find a case clash quickly
}
  claim adds_row_numbers(@described, @tables)
  claim every each in @described { are_named(each.columns, @columns) }
  claim every id, each in @tables {
    every column in each.columns { column < @columns.size }
      and (not @described[id].keys.is_empty() or @columns[row_number_of(each)] is :row_number)
  }
  claim every id, column in @columns {
    if column is :named(name) {
      @by_outline.get(names.outline(name)) is some(ids) and ids.has(id)
    }
  }

  // No two columns differ only in case.
  claim every id, column in @columns {
    if column is :named(name) {
      not @columns[..id].any(earlier => is_case_clash(earlier, name))
    }
  }

  // No column that's called just `id` is, by itself, a key of two tables.
  claim every later, each in @described {
    every column in each.columns {
      if is_called_id(@columns[column]) and each.keys.has([column]) {
        every earlier in 0..later { not @described[earlier].keys.has([column]) }
      }
    }
  }

// A column that a new table can't have, since it's likely to be a slip.
pub data Refusal { column: Text, clash: Clash }

pub type Clash =
  | case_of(ColumnId)  // Its name differs only in case from this earlier column's.
  | id_of(TableId)     // It's called just `id`, and by itself keys this earlier table too.

pub fn Join.new() -> Join {
  claim result.described.is_empty()

  Join {}
}

pub fn Join.find_column(self, name: Str) -> ColumnId? {
  @columns.find_where(column => column is :named(text) and text == name)
}

pub fn Join.column_name(self, column: ColumnId) -> Text {
  match @columns[column] {
    :named(name) => name
    :row_number => "(row number)"
  }
}

// A name that several tables use is one column.
pub fn Join.add_column(edit self, name: Str) -> ColumnId {
  claim if succeeds {
    result < @columns.size and @columns[result] is :named(text) and text == name
  }

  claim (old @columns).is_prefix_of(@columns) and @described == old @described
  claim if fails { @columns.any(earlier => is_case_clash(earlier, name)) }

  if @find_column(name) is some(column) { return column }
  edit alike = @by_outline.get_or_insert(names.outline(name), [])
  for earlier in alike {
    if is_case_clash(@columns[earlier], name) {
      fail Refusal { column: name, clash: :case_of(earlier) }
    }
  }

  alike.push(@columns.size)
  @columns.push(:named(name))
  @columns.size - 1
}

fn is_case_clash(earlier: Column, name: Str) -> Bool {
  earlier is :named(text) and names.differ_only_in_case(text, name)
}

fn is_called_id(column: Column) -> Bool { column is :named("id" | "ID" | "Id" | "iD") }

// A table's own `id` seldom means the same as another's, so joining on it is likely to be a slip.
pub fn Join.check_ids(self, added: Table) {
  proved require are_named(added.columns, @columns)
  claim succeeds == @has_no_id_clash(added)

  for column in added.columns {
    if not (is_called_id(@columns[column]) and added.keys.has([column])) { continue }
    earlier = @described.find_where(each => each.keys.has([column])) else continue
    fail Refusal { column: @column_name(column), clash: :id_of(earlier) }
  }
}

pub spec fn Join.has_no_id_clash(self, added: Table) -> Bool {
  every column in added.columns {
    if @columns.get(column) is some(named) and is_called_id(named) and added.keys.has([column]) {
      every earlier in @described { not earlier.keys.has([column]) }
    }
  }
}

pub fn Join.add_table(edit self, added: Table) {
  proved require are_named(added.columns, @columns) and @has_no_id_clash(added)
  claim @described == old @described + [added]

  var numbered = added
  if added.keys.is_empty() {
    numbered.columns.push(@columns.size)
    numbered.keys.push([@columns.size])
    @columns.push(:row_number)
  }

  @described.push(added)
  @tables.push(numbered)
}

// The order of the description.
pub fn as_listed(tables: [Table]) -> List<TableId> {
  claim is_order(result, tables.size) and every at, id in result { id == at }

  List.filled_by(tables.size, id => TableId(id))
}

// One more than the highest column that any of the tables has.
pub fn column_count(tables: [Table]) -> Size {
  var count: Size = 0
  for each in tables {
    for column in each.columns { count = max(count, column + 1) }
  }

  count
}

pub spec fn are_named(ids: [ColumnId], columns: [Column]) -> Bool {
  every id in ids { id < columns.size and columns[id] is :named(_) }
}

// The tables are the described ones, except that each with no key has one more column, as its key.
// Nothing else has that column.
pub spec fn adds_row_numbers(described: [Table], tables: [Table]) -> Bool {
  described.size == tables.size and every id, each in tables {
    if described[id].keys.is_empty() {
      number = row_number_of(each)
      each.name == described[id].name
        and each.rows == described[id].rows
        and each.columns == described[id].columns + [number]
        and each.keys == [[number]]
        and each.limits == described[id].limits
        and not described[id].columns.has(number)
        and every other in 0..tables.size { other == id or not tables[other].columns.has(number) }
    } else {
      each == described[id]
    }
  }
}

pub spec fn row_number_of(numbered: Table) -> ColumnId { numbered.columns.last() else 0 }

// Some of a join's tables, with none of them twice.
pub spec fn is_selection(ids: [TableId], table_count: Int) -> Bool {
  ids.all_distinct(id => id) and every id in ids { id < table_count }
}

// Every table of a join, once.
pub spec fn is_order(ids: [TableId], table_count: Int) -> Bool {
  ids.size == table_count
    and is_selection(ids, table_count)
    and every id in 0..table_count { ids.any(each => each == id) }
}

pub proof fn full_selection_is_order(ids: [TableId], table_count: Int) {
  require is_selection(ids, table_count)
  claim if ids.size == table_count { is_order(ids, table_count) }
  claim if table_count >= 0 and (every id in 0..table_count { ids.any(each => each == id) }) {
    is_order(ids, table_count)
  }

  pigeonhole_in_range(ids, id => Int(id), 0, max(table_count, 0))
  if every id in 0..table_count { ids.any(each => each == id) } {
    pigeonhole(range_list(0, table_count), id => id, ids.map(id => Int(id)))
  }
}
