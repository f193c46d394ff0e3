// Orders for a join in which every table has the same column, such as `tenant`.
//
// The weights in any ceiling add up to at least 1, so that column is always covered, at no cost.
// The tables that it determines are then lookups, and their columns are free too. So the ceilings
// are those of the other tables, without all these columns. The search for an order runs on that
// smaller join, since here it couldn't tell a dimension or a cross product from any other step.
import ./covers
import ./join { ColumnId, Limit, Table, TableId, is_order, is_selection }
import ./orders
import ./root { Root }
import ./subjoin

// Leaving them out never raises the largest ceiling, whatever the keys are. But a column that some
// keys lack may be what the join is about, such as `user_id`, so a small join settles ties with it.
pub fn should_leave_out_shared_columns(described: [Table]) -> Bool {
  described.size > orders.small_join_tables or has_column_in_every_key(described)
}

// Whether a column is in every table and every key. A table of tenants may have other keys as well.
fn has_column_in_every_key(described: [Table]) -> Bool {
  shared_columns(described).any(column => described.all(each => {
    each.keys.has([column]) or each.keys.all(key => key.has(column))
  }))
}

type Split {
  free: Set<ColumnId>,     // the columns that every table has, and those that they determine
  lookups: List<TableId>,  // the tables that they determine, in an order that looks each one up
  others: List<TableId>,
}

fn Split.new(tables: [Table]) -> Split {
  claim is_partition(result.others, result.lookups, tables.size)

  var free = shared_columns(tables), others = join.as_listed(tables), lookups = List<TableId>()
  while others.find_where(id => tables[id].has_key_among(column => free.has(column))) is some(at) {
    invariant is_partition(others, lookups, tables.size)

    id = others.remove(at)
    free.extend(tables[id].columns)
    lookups.push(id)
  }

  Split { free, lookups, others }
}

// Each table is in just one of the lists, once.
spec fn is_partition(left: [TableId], right: [TableId], table_count: Int) -> Bool {
  is_selection(left, table_count)
    and is_selection(right, table_count)
    and left.size + right.size == table_count
    and every id in left { not right.has(id) }
}

// Returns an order whose largest ceiling is the lowest of any, as `orders.recommend` does.
pub fn recommend(tables: [Table], whole: Root) -> List<TableId> {
  claim if succeeds { is_order(result, tables.size) }

  Split { free, lookups, others } = Split(tables)
  if free.is_empty() or others.is_empty() or tables.size <= 2 {
    return orders.recommend(tables, whole)
  }

  // With an empty table first, every ceiling is 0.
  if tables.any(each => each.rows == 0) {
    return join.as_listed(tables).sorted_by(id => tables[id].rows)
  }

  smaller = others.map(id => without(tables[id], free))
  if smaller.any(each => each.has_limit_per_tenant()) {
    return recommend_with_limits_per_tenant(tables, smaller, others, lookups, whole)
  }

  // Once the lookups are set aside, the rest may have another column in common.
  rest = recommend(smaller, whole)
  with_lookups(tables, rest.map(at => others[at]), lookups)
}

// With a limit per tenant, a step may need a table's weight only to count the tenants, so they
// aren't free, and any small table may lower its ceiling. This searches as if every step knew that
// there are no more tenants than the smallest table has rows. No real order does better than that,
// so one that does as well is the best.
fn recommend_with_limits_per_tenant(
  tables: [Table],
  smaller: [Table],
  others: [TableId],
  lookups: [TableId],
  whole: Root,
) -> List<TableId> {
  proved require is_partition(others, lookups, tables.size) and smaller.size == others.size
  claim if succeeds { is_order(result, tables.size) }

  smallest = tables.find_min_by(each => each.rows) else panic("there are tables")
  columns = shared_columns(tables).keys()
  tenants = Table { name: "tenants", rows: tables[smallest].rows, columns, keys: [columns] }
  given = lookups.map(id => tables[id]) + [tenants]
  rest = orders
    .recommend_by(smaller, whole, joined => {
      value_with(given, tables, joined.map(at => others[at]))
    })
    .map(at => others[at])

  var peak = whole
  for count in 2..rest.size {
    peak = root.higher(peak, value_with(given, tables, rest[..count]))
  }

  var order = with_lookups(tables, rest, lookups)
  while first_step_above(tables, order, peak) is some(step) {
    // The step may only lack the smallest table.
    at = order.find(smallest) else panic("an order has every table")
    if at <= step { return orders.recommend(tables, peak) }
    for before in reverse step..at { order.swap(before, before + 1) }
    if order[1] < order[0] { order.swap(0, 1) }
  }

  order
}

fn value_with(given: [Table], tables: [Table], joined: [TableId]) -> Root {
  covers.lowest_value(joined.sorted().map(id => tables[id]) + given)
}

// The position of the first table whose step has a ceiling above `peak`.
fn first_step_above(tables: [Table], order: [TableId], peak: Root) -> Size? {
  for at in 1..order.size {
    if subjoin.value_after(tables, order[..at + 1]).compare(peak) > 0 { return at }
  }

  none
}

// The lookups follow the smaller table of the first step. Their ceilings are then at most its size,
// which that step's ceiling is never below.
fn with_lookups(tables: [Table], take order: List<TableId>, lookups: [TableId]) -> List<TableId> {
  proved require is_partition(order, lookups, tables.size)
  claim is_order(result, tables.size)

  if order.size >= 2 and tables[order[1]].rows < tables[order[0]].rows { order.swap(0, 1) }
  var longer = order[..1] + lookups + order[1..]

  // Like any other first step, this one names its tables in the order of the description.
  if longer[1] < longer[0] { longer.swap(0, 1) }
  proof join.full_selection_is_order(longer, tables.size)
  longer
}

fn shared_columns(tables: [Table]) -> Set<ColumnId> {
  var shared = Set.of(tables[0].columns)
  for each in tables[1..] { shared = shared.intersection(Set.of(each.columns)) }
  shared
}

fn without(each: Table, free: Set<ColumnId>) -> Table {
  Table {
    ..each,
    columns: each.columns.filter(column => not free.has(column)),
    keys: each.keys.map(key => key.filter(column => not free.has(column))),
    limits: each.limits.map(limit => Limit {
      ..limit,
      columns: limit.columns.filter(column => not free.has(column)),
    }),
  }
}
