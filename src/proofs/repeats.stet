// Why a ceiling also holds where tables with no key repeat rows. Write each row's position into its
// table's row-number column. That data respects the numbered tables, and its join is just as large.
part of guarantee

proof fn repeats_are_allowed_for(
  described: [Table],
  bound: Ceiling,
  database: Database,
  rows: [Joined],
) {
  require adds_row_numbers(described, bound.tables)
  require respects(database, described), respects_limits(database, described)
  require is_result(rows, database, described)
  claim rows.size <= bound.value.floor.value()

  numbers = number_columns(described, bound.tables)
  width = full_width
  numbered = numbered_database(database, numbers, width)
  results = rows.map(joined => numbered_result(joined, numbers, width))
  numbering_respects_keys(described, bound.tables, database, width)
  numbering_respects_limits(described, bound.tables, database, width)
  prove every joined in rows {
    is_in_join(numbered_result(joined, numbers, width), numbered, bound.tables)
  } by {
    numbering_keeps_result(described, bound.tables, database, joined, width)
  }

  no_data_exceeds_a_ceiling(bound, numbered, results)
}

// Each table's row-number column, or -1 if it has none.
spec fn number_columns(described: [Table], tables: [Table]) -> [Int] {
  claim result.size == min(described.size, tables.size)
  claim every id, number in result {
    number == if described[id].keys.is_empty() { Int(row_number_of(tables[id])) } else { -1 }
  }

  range_list(0, min(described.size, tables.size)).map(id => {
    if described[id].keys.is_empty() { Int(row_number_of(tables[id])) } else { -1 }
  })
}

spec fn numbered_row(row: Row, number_column: Int, position: Int, width: Int) -> Row {
  claim every column in 0..width {
    result.values.get(column)
      == if column == number_column { position } else { code_at(row, column) }
  }

  Row {
    values: range_list(0, width).map(column => {
      if column == number_column { position } else { code_at(row, column) }
    }),
  }
}

spec fn numbered_rows(rows: [Row], number_column: Int, width: Int) -> [Row] {
  claim result.size == rows.size
  claim every at, row in result { row == numbered_row(rows[at], number_column, at, width) }

  range_list(0, rows.size).map(at => numbered_row(rows[at], number_column, at, width))
}

spec fn numbered_database(database: Database, numbers: [Int], width: Int) -> Database {
  claim result.tables.size == database.tables.size
  claim every id, rows in result.tables {
    rows == numbered_rows(database.tables[id], numbers.get(id) else -1, width)
  }

  Database {
    tables: range_list(0, database.tables.size).map(id => {
      numbered_rows(database.tables[id], numbers.get(id) else -1, width)
    }),
  }
}

spec fn result_value(joined: Joined, numbers: [Int], column: Int) -> Int {
  id = numbers.find_where(number => number == column) else return code_at(joined.row, column)
  joined.sources.get(id) else 0
}

spec fn numbered_result(joined: Joined, numbers: [Int], width: Int) -> Joined {
  claim result.sources == joined.sources
  claim every column in 0..width {
    result.row.values.get(column) == result_value(joined, numbers, column)
  }

  values = range_list(0, width).map(column => result_value(joined, numbers, column))
  Joined { row: Row { values }, sources: joined.sources }
}

proof fn numbering_respects_keys(
  described: [Table],
  tables: [Table],
  database: Database,
  width: Int,
) {
  require adds_row_numbers(described, tables), respects(database, described), width >= full_width
  claim respects(numbered_database(database, number_columns(described, tables), width), tables)
}

proof fn numbering_respects_limits(
  described: [Table],
  tables: [Table],
  database: Database,
  width: Int,
) {
  require adds_row_numbers(described, tables),
    respects_limits(database, described),
    width >= full_width

  spec numbers = number_columns(described, tables)
  claim respects_limits(numbered_database(database, numbers, width), tables)

  prove every id, rows in database.tables {
    every limit in tables[id].limits {
      stays_within(numbered_rows(rows, numbers[id], width), limit)
    }
  } by {
    numbering_stays_within(rows, numbers[id], limit, width)
  }
}

proof fn numbering_stays_within(rows: [Row], number_column: Int, limit: Limit, width: Int) {
  require stays_within(rows, limit), width >= full_width

  spec numbered = numbered_rows(rows, number_column, width)
  claim stays_within(numbered, limit)

  prove every at, row in numbered {
    numbered.count(other => agree(row, other, limit.columns)) <= limit.rows
  } by {
    fewer_agree(numbered, rows, at, limit.columns, rows.size)
  }
}

proof fn numbering_keeps_result(
  described: [Table],
  tables: [Table],
  database: Database,
  joined: Joined,
  width: Int,
) {
  require adds_row_numbers(described, tables), is_in_join(joined, database, described)
  require width >= full_width

  spec numbers = number_columns(described, tables)
  claim is_in_join(
    numbered_result(joined, numbers, width),
    numbered_database(database, numbers, width),
    tables,
  )
}

proof fn selection_keeps_row_numbers(described: [Table], tables: [Table], ids: [TableId]) {
  require adds_row_numbers(described, tables), is_selection(ids, tables.size)
  claim adds_row_numbers(selected(described, ids), selected(tables, ids))
}
