// The theorem that the command rests on: no data can exceed a ceiling. It's the bound of Atserias,
// Grohe and Marx, with keys and limits. Nothing here runs. This file says what the theorem means,
// and proofs/counting.stet says why it's true.
part proofs/counting, proofs/limits, proofs/repeats, proofs/rows

import ./analysis { Analysis, Step }
import ./ceiling { Ceiling, Cover, Lookup, Weight, is_chain, is_cover, is_known, sizes }
import ./ceiling { weight_on, weighted_product }
import ./join { ColumnId, Limit, Table, TableId, adds_row_numbers, is_selection, row_number_of }
import ./places { Place }
import ./proofs/inequalities
import ./root
import ./subjoin

// A row has a value at the position of each of its table's columns. Its other items don't matter.
pub spec data Row { values: List<Int> }

// The rows of each table.
pub spec data Database { tables: List<List<Row>> }

// A row of a join's result, and the position of the row that it takes from each table.
pub spec data Joined { row: Row, sources: List<Int> }

pub spec fn agree(a: Row, b: Row, columns: [ColumnId]) -> Bool {
  every column in columns { a.values.get(column) == b.values.get(column) }
}

// No table has more rows than its size, or two rows that agree on one of its keys.
pub spec fn respects(database: Database, tables: [Table]) -> Bool {
  database.tables.size == tables.size and every id, rows in database.tables {
    rows.size <= tables[id].rows and every key in tables[id].keys {
      every i, a in rows {
        every j, b in rows { i == j or not agree(a, b, key) }
      }
    }
  }
}

pub spec fn respects_limits(database: Database, tables: [Table]) -> Bool {
  database.tables.size == tables.size and every id, rows in database.tables {
    every limit in tables[id].limits { stays_within(rows, limit) }
  }
}

// No more rows than the limit allows, counting repeats, agree on its columns.
pub spec fn stays_within(rows: [Row], limit: Limit) -> Bool {
  every row in rows {
    rows.count(other => agree(row, other, limit.columns)) <= limit.rows
  }
}

// The row takes one row from each table, and matches it in all of that table's columns.
pub spec fn is_in_join(joined: Joined, database: Database, tables: [Table]) -> Bool {
  joined.sources.size == tables.size
    and database.tables.size == tables.size
    and every id, source in joined.sources {
      0 <= source < database.tables[id].size
        and agree(joined.row, database.tables[id][source], tables[id].columns)
    }
}

// Each row is in the join, and no combination of the tables' rows is listed twice.
pub spec fn is_result(rows: [Joined], database: Database, tables: [Table]) -> Bool {
  rows.all_distinct(joined => joined.sources)
    and every joined in rows { is_in_join(joined, database, tables) }
}

// The data only has to fit the tables as they're described, so one with no key may repeat rows.
pub proof fn no_data_exceeds_the_whole_join(found: Analysis, database: Database, rows: [Joined]) {
  require respects(database, found.join.described), respects_limits(database, found.join.described)
  require is_result(rows, database, found.join.described)
  claim rows.size <= found.whole.value.floor.value()

  repeats_are_allowed_for(found.join.described, found.whole, database, rows)
}

// The same for each step in the report, where the data is that of the tables joined so far.
pub proof fn no_data_exceeds_a_step(
  found: Analysis,
  step: Step,
  database: Database,
  rows: [Joined],
) {
  spec tables = selected(found.join.described, step.joined.sorted())

  require is_reported(step, found)
  require respects(database, tables), respects_limits(database, tables)
  require is_result(rows, database, tables)

  claim rows.size <= step.ceiling.value.floor.value()

  reported_step_is_about_its_tables(step, found)

  // No table is in a step twice, so each still has its row numbers to itself.
  selection_keeps_row_numbers(found.join.described, found.join.tables, step.joined.sorted())
  repeats_are_allowed_for(tables, step.ceiling, database, rows)
}

pub spec fn is_reported(step: Step, found: Analysis) -> Bool {
  found.recommended.steps.has(step)
    or found.asked.any(plan => plan.steps.has(step))
    or (found.as_listed is some(plan) and plan.steps.has(step))
    or found.risky_openings.has(step)
}

proof fn reported_step_is_about_its_tables(step: Step, found: Analysis) {
  require is_reported(step, found)
  claim is_selection(step.joined.sorted(), found.join.tables.size)
  claim subjoin.is_about(step.ceiling, found.join.tables, step.joined)

  prove is_selection(step.joined, found.join.tables.size)
}

pub spec fn selected(tables: [Table], ids: [TableId]) -> [Table] {
  claim if ids.all(id => id < tables.size) {
    result.size == ids.size and every at, id in ids { result[at] == tables[id] }
  }

  ids.filter_map(id => tables.get(id))
}

pub proof fn no_data_exceeds_a_ceiling(bound: Ceiling, database: Database, rows: [Joined]) {
  require respects(database, bound.tables), respects_limits(database, bound.tables)
  require is_result(rows, database, bound.tables)
  claim rows.size <= bound.value.floor.value()

  limits_are_allowed_for(bound, database, rows)
}

// A ceiling that uses no limit has just its tables as factors, so it holds even if limits are
// wrong.
pub proof fn no_data_exceeds_the_factors(bound: Ceiling, database: Database, rows: [Joined]) {
  require respects(database, bound.factors), is_result(rows, database, bound.factors)
  claim rows.size <= bound.value.floor.value()

  count_is_bounded(bound.factors, bound.cover, database, rows)
  product_grows_with_bases(
    usage(database, rows),
    sizes(bound.factors),
    bound.cover.weights,
    bound.factors.size,
  )
  power_grows_with_base(
    min(bound.value.floor.value() + 1, rows.size),
    rows.size,
    bound.value.degree,
  )
}

// The theorem's conditions can be met: here two orders join the same customer.
pub proof fn conditions_are_satisfiable(orders: Table, customers: Table) {
  require orders.rows == 2, orders.columns == [0, 1], orders.keys == [[0]]
  require customers.rows == 1, customers.columns == [1], customers.keys == [[1]]

  spec first = Row { values: [1, 7] }
  spec second = Row { values: [2, 7] }
  spec database = Database { tables: [[first, second], [Row { values: [0, 7] }]] }
  spec rows = [Joined { row: first, sources: [0, 0] }, Joined { row: second, sources: [1, 0] }]
  claim respects(database, [orders, customers]) and is_result(rows, database, [orders, customers])
}

// They can be met by rows that repeat, if the table has no key.
pub proof fn rows_may_repeat(visits: Table) {
  require visits.rows == 2, visits.columns == [0], visits.keys.is_empty()

  spec row = Row { values: [7] }
  spec database = Database { tables: [[row, row]] }
  spec rows = [Joined { row, sources: [0] }, Joined { row, sources: [1] }]
  claim respects(database, [visits]) and is_result(rows, database, [visits])
}

// They can be met by a table that reaches its limit, and has more rows than that in all.
pub proof fn a_limit_may_be_reached(payments: Table, limit: Limit) {
  require payments.rows == 3, payments.columns == [0], payments.keys.is_empty()
  require payments.limits == [limit], limit.rows == 2, limit.columns == [0]

  spec row = Row { values: [7] }
  spec database = Database { tables: [[row, row, Row { values: [8] }]] }
  claim respects(database, [payments]) and respects_limits(database, [payments])
  claim not stays_within([row, row, row], limit)
}
