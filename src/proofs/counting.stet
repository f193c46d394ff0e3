// Why no data can exceed a ceiling. The induction is on the rows of the result, and its bound
// counts only the rows of each table that they use. Two rows of the result have to differ in some
// covered column, so that column splits the result into two smaller parts. A table whose weight
// counts toward the column gives no row to both parts, which makes room to add their bounds up.
part of guarantee

spec fn uses_row(rows: [Joined], id: Int, source: Int) -> Bool {
  any joined in rows { joined.sources.get(id) == source }
}

spec fn used_count(rows: [Joined], id: Int, size: Int) -> Int {
  claim 0 <= result <= max(size, 0)

  if size <= 0 {
    0
  } else {
    used_count(rows, id, size - 1) + Int(uses_row(rows, id, size - 1))
  }
}

// How many rows of each table the result uses.
spec fn usage(database: Database, rows: [Joined]) -> [Int] {
  claim result.size == database.tables.size
  claim every id, used in result { used == used_count(rows, id, database.tables[id].size) }

  range_list(0, database.tables.size).map(id => used_count(rows, id, database.tables[id].size))
}

proof fn count_is_bounded(tables: [Table], cover: Cover, database: Database, rows: [Joined]) {
  require is_cover(tables, cover), respects(database, tables), is_result(rows, database, tables)
  claim Int(rows.size).power(cover.denominator)
    <= weighted_product(usage(database, rows), cover.weights, tables.size)
  decreases rows.size

  used = usage(database, rows)
  if rows.size == 0 {
    product_grows_with_bases(used, used, cover.weights, tables.size)
  } else if rows.size == 1 {
    prove every id, count in used { count >= 1 } by {
      used_row_counts(rows, id, rows[0].sources[id], database.tables[id].size)
    }

    product_is_positive(used, cover.weights, tables.size)
    power_of_one(cover.denominator)
  } else {
    covered_columns_identify(tables, cover, database, rows[0], rows[1])
    if cover.covered.first_where(c => rows[0].row.values.get(c) != rows[1].row.values.get(c))
        is some(column) {
      value = rows[0].row.values.get(column)
      same = rows.filter(joined => joined.row.values.get(column) == value)
      others = rows.filter(joined => joined.row.values.get(column) != value)

      // Each part has a row, so each is smaller than the whole.
      prove same.has(rows[0]) and others.has(rows[1])
      filter_is_result(rows, database, tables, joined => joined.row.values.get(column) == value)
      filter_is_result(rows, database, tables, joined => joined.row.values.get(column) != value)
      count_is_bounded(tables, cover, database, same)
      count_is_bounded(tables, cover, database, others)
      usage_splits(tables, cover, database, rows, same, others, column)
      bounds_add_up(
        tables,
        cover,
        column,
        usage(database, same),
        usage(database, others),
        used,
        same.size,
        others.size,
      )
    }
  }
}

proof fn filter_is_result(
  rows: [Joined],
  database: Database,
  tables: [Table],
  keep: fn(Joined) -> Bool,
) {
  require is_result(rows, database, tables)
  claim is_result(rows.filter(keep), database, tables)
}

// Two rows of the result that agree where a chain starts take the same row from each table in it.
proof fn chain_determines(
  tables: [Table],
  database: Database,
  start: [ColumnId],
  lookups: [Lookup],
  a: Joined,
  b: Joined,
  count: Int,
) {
  require respects(database, tables),
    is_in_join(a, database, tables),
    is_in_join(b, database, tables)
  require is_chain(tables, start, lookups), agree(a.row, b.row, start), 0 <= count <= lookups.size
  claim every at in 0..count {
    a.sources[lookups[at].table_id] == b.sources[lookups[at].table_id]
      and agree(a.row, b.row, tables[lookups[at].table_id].columns)
  }

  if count > 0 {
    chain_determines(tables, database, start, lookups, a, b, count - 1)
  }
}

proof fn covered_columns_identify(
  tables: [Table],
  cover: Cover,
  database: Database,
  a: Joined,
  b: Joined,
) {
  require is_cover(tables, cover), respects(database, tables)
  require is_in_join(a, database, tables), is_in_join(b, database, tables)
  claim if agree(a.row, b.row, cover.covered) { a.sources == b.sources }

  if agree(a.row, b.row, cover.covered) {
    chain_determines(tables, database, cover.covered, cover.lookups, a, b, cover.lookups.size)
  }
}

// Each part uses no more of a table than the whole does. If the table's weight counts toward the
// column, that's true of both parts together.
spec fn is_split(
  tables: [Table],
  weights: [Weight],
  column: ColumnId,
  first: [Int],
  second: [Int],
  whole: [Int],
) -> Bool {
  weights.size == tables.size
    and first.size == tables.size
    and second.size == tables.size
    and whole.size == tables.size
    and every id in 0..tables.size {
      0 <= first[id] <= whole[id]
        and 0 <= second[id] <= whole[id]
        and (not is_known(tables, tables[id].columns, weights[id].lookups, column)
          or first[id] + second[id] <= whole[id])
    }
}

proof fn usage_splits(
  tables: [Table],
  cover: Cover,
  database: Database,
  rows: [Joined],
  first: [Joined],
  second: [Joined],
  column: ColumnId,
) {
  require is_cover(tables, cover), respects(database, tables), is_result(rows, database, tables)
  require every a in first { rows.has(a) }, every b in second { rows.has(b) }
  require every a in first {
    every b in second { a.row.values.get(column) != b.row.values.get(column) }
  }

  claim is_split(
    tables,
    cover.weights,
    column,
    usage(database, first),
    usage(database, second),
    usage(database, rows),
  )

  prove every id, contents in database.tables {
    used_count(first, id, contents.size) <= used_count(rows, id, contents.size)
      and used_count(second, id, contents.size) <= used_count(rows, id, contents.size)
  }

  prove every id, contents in database.tables {
    if is_known(tables, tables[id].columns, cover.weights[id].lookups, column) {
      used_count(first, id, contents.size) + used_count(second, id, contents.size)
        <= used_count(rows, id, contents.size)
    }
  } by {
    prove every a in first {
      every b in second { a.sources.get(id) != b.sources.get(id) }
    } by {
      row_determines(tables, database, id, cover.weights[id].lookups, column, a, b)
    }

    disjoint_parts_use_less(rows, first, second, id, contents.size)
  }
}

proof fn row_determines(
  tables: [Table],
  database: Database,
  id: Int,
  lookups: [Lookup],
  column: ColumnId,
  a: Joined,
  b: Joined,
) {
  require respects(database, tables),
    is_in_join(a, database, tables),
    is_in_join(b, database, tables)
  require 0 <= id < tables.size, is_chain(tables, tables[id].columns, lookups)
  require is_known(tables, tables[id].columns, lookups, column)
  claim if a.sources[id] == b.sources[id] { a.row.values.get(column) == b.row.values.get(column) }

  if a.sources[id] == b.sources[id] {
    chain_determines(tables, database, tables[id].columns, lookups, a, b, lookups.size)
  }
}

proof fn used_row_counts(rows: [Joined], id: Int, source: Int, size: Int) {
  require 0 <= source < size, uses_row(rows, id, source)
  claim used_count(rows, id, size) >= 1
}

proof fn disjoint_parts_use_less(
  rows: [Joined],
  first: [Joined],
  second: [Joined],
  id: Int,
  size: Int,
) {
  require every a in first { rows.has(a) }, every b in second { rows.has(b) }
  require every a in first {
    every b in second { a.sources.get(id) != b.sources.get(id) }
  }

  claim used_count(first, id, size) + used_count(second, id, size) <= used_count(rows, id, size)
}

// If parts of x and y rows are each within their own bound, x + y is within the whole's.
proof fn bounds_add_up(
  tables: [Table],
  cover: Cover,
  column: ColumnId,
  first: [Int],
  second: [Int],
  whole: [Int],
  x: Int,
  y: Int,
) {
  require x >= 1, y >= 1, is_split(tables, cover.weights, column, first, second, whole)
  require weight_on(tables, cover.weights, column, tables.size) >= cover.denominator
  require x.power(cover.denominator) <= weighted_product(first, cover.weights, tables.size)
  require y.power(cover.denominator) <= weighted_product(second, cover.weights, tables.size)
  claim (x + y).power(cover.denominator) <= weighted_product(whole, cover.weights, tables.size)

  degree = Int(cover.denominator)
  weight = weight_on(tables, cover.weights, column, tables.size)
  a = weighted_product(first, cover.weights, tables.size)
  b = weighted_product(second, cover.weights, tables.size)
  n = weighted_product(whole, cover.weights, tables.size)
  blend_of_products(tables, cover.weights, column, first, second, whole, x, y, tables.size)
  inequalities.sum_is_within_whole(a, b, n, x, y, degree, weight)
}

proof fn blend_of_products(
  tables: [Table],
  weights: [Weight],
  column: ColumnId,
  first: [Int],
  second: [Int],
  whole: [Int],
  x: Int,
  y: Int,
  count: Int,
) {
  require x >= 1, y >= 1, 0 <= count <= tables.size
  require is_split(tables, weights, column, first, second, whole)
  claim inequalities.has_slack(
    weighted_product(first, weights, count),
    weighted_product(second, weights, count),
    weighted_product(whole, weights, count),
    x,
    y,
    weight_on(tables, weights, column, count),
  )

  if count == 0 {
    inequalities.slack_of_parts(1, 1, 1, x, y, 0)
  } else {
    id = count - 1
    numerator = Int(weights[id].numerator)
    slack = Int(is_known(tables, tables[id].columns, weights[id].lookups, column))
    blend_of_products(tables, weights, column, first, second, whole, x, y, id)
    inequalities.slack_of_parts(first[id], second[id], whole[id], x, y, slack)
    inequalities.slack_of_powers(first[id], second[id], whole[id], x, y, slack, numerator)
    inequalities.slack_of_products(
      weighted_product(first, weights, id),
      weighted_product(second, weights, id),
      weighted_product(whole, weights, id),
      weight_on(tables, weights, column, id),
      first[id].power(numerator),
      second[id].power(numerator),
      whole[id].power(numerator),
      slack * numerator,
      x,
      y,
    )
  }
}

proof fn product_grows_with_bases(low: [Int], high: [Int], weights: [Weight], count: Int) {
  require 0 <= count <= weights.size, low.size == weights.size, high.size == weights.size
  require every id, base in low { 0 <= base <= high[id] }
  claim 0 <= weighted_product(low, weights, count) <= weighted_product(high, weights, count)

  if count > 0 {
    id = count - 1
    numerator = weights[id].numerator
    product_grows_with_bases(low, high, weights, id)
    power_grows_with_base(low[id], high[id], numerator)
  }
}

proof fn product_is_positive(bases: [Int], weights: [Weight], count: Int) {
  require every base in bases { base >= 1 }
  claim weighted_product(bases, weights, count) >= 1
}

proof fn power_of_one(n: Int) { claim Int(1).power(n) == 1 }
