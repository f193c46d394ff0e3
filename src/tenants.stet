// Takes a column that every table has, such as `tenant`, out of the search for an order.
// strategy.stet decides when to.
//
// The weights in any ceiling add up to at least 1, so that column is always covered, at no cost.
// The tables that it determines are then lookups, and their columns are free too. So the ceilings
// are those of the other tables, without all these columns. The search for an order runs on that
// smaller join, since here it couldn't tell a dimension or a cross product from any other step.
import ./covers
import ./join { ColumnId, Limit, Table, TableId, is_order, is_selection }
import ./orders
import ./root { Root }
import ./subjoin

// A join, and the smaller one that's left without its tenant columns.
pub type Split {
  pub readonly tables: [Table],
  pub readonly free: Set<ColumnId>,   // the columns in every table, and those that they determine
  lookups: List<TableId>,             // the tables that they determine, in an order of lookups
  others: List<TableId>,              // the rest of the tables
  pub readonly smaller: List<Table>,  // `others`, without the free columns
}
  claim is_partition(@others, @lookups, @tables.size) and @smaller.size == @others.size

pub fn Split.new(tables: [Table]) -> Split {
  claim result.tables == tables

  var free = shared_columns(tables), others = join.as_listed(tables), lookups = List<TableId>()
  while others.find_where(id => tables[id].has_key_among(column => free.has(column))) is some(at) {
    invariant is_partition(others, lookups, tables.size)

    id = others.remove(at)
    free.extend(tables[id].columns)
    lookups.push(id)
  }

  smaller = others.map(id => without(tables[id], free))
  Split { tables, free, lookups, others, smaller }
}

// Each table is in just one of the lists, once.
spec fn is_partition(left: [TableId], right: [TableId], table_count: Int) -> Bool {
  is_selection(left, table_count)
    and is_selection(right, table_count)
    and left.size + right.size == table_count
    and every id in left { not right.has(id) }
}

pub fn shared_columns(tables: [Table]) -> Set<ColumnId> {
  var shared = Set.of(tables[0].columns)
  for each in tables[1..] { shared = shared.intersection(Set.of(each.columns)) }
  shared
}

fn without(each: Table, free: Set<ColumnId>) -> Table {
  Table {
    ..each,
    columns: each.columns.filter(column => not free.has(column)),
    keys: each.keys.map(key => key.filter(column => not free.has(column))),
    limits: each.limits.map(limit => Limit {
      ..limit,
      columns: limit.columns.filter(column => not free.has(column)),
    }),
  }
}

// Turns an order of the smaller join into one of the whole join. The lookups follow the smaller
// table of the first step. Their ceilings are then at most its size, which that step's ceiling is
// never below.
pub fn Split.with_lookups(self, smaller_order: [TableId]) -> List<TableId> {
  proved require is_order(smaller_order, @smaller.size)
  claim is_order(result, @tables.size)

  var order = smaller_order.map(at => @others[at])
  if order.size >= 2 and @tables[order[1]].rows < @tables[order[0]].rows { order.swap(0, 1) }
  var longer = order[..1] + @lookups + order[1..]

  // Like any other first step, this one names its tables in the order of the description.
  if longer[1] < longer[0] { longer.swap(0, 1) }
  proof join.full_selection_is_order(longer, @tables.size)
  longer
}

// An order of the whole join. No order's largest ceiling is below `least_peak`, so if this one's
// isn't above it, it's the best.
pub data Draft { order: List<TableId>, least_peak: Root }

// With a limit per tenant, a step may need a table's weight only to count the tenants, so they
// aren't free, and any small table may lower its ceiling. This searches as if every step knew how
// many tenants there can be. No real order does better than that.
pub fn Split.draft(self, whole: Root) -> Draft {
  claim if succeeds { is_order(result.order, @tables.size) }

  given = @lookups.map(id => @tables[id]) + [possible_tenants(@tables)]
  order = orders.recommend_by(@smaller, whole, joined => @value_with(given, joined))
  var least_peak = whole
  for count in 2..order.size {
    least_peak = root.higher(least_peak, @value_with(given, order[..count]))
  }

  Draft { order: @with_lookups(order), least_peak }
}

// A made-up table which says that there are no more tenants than the smallest table has rows.
fn possible_tenants(tables: [Table]) -> Table {
  columns = shared_columns(tables).keys()
  Table { name: "tenants", rows: tables[smallest_table(tables)].rows, columns, keys: [columns] }
}

fn smallest_table(tables: [Table]) -> TableId {
  tables.find_min_by(each => each.rows) else panic("there are tables")
}

// The ceiling on some of the smaller join's tables, as they were in the whole one, and the given.
fn Split.value_with(self, given: [Table], joined: [TableId]) -> Root {
  covers.lowest_value(joined.map(at => @others[at]).sorted().map(id => @tables[id]) + given)
}

// A step that's above the least peak may only lack the smallest table, which counts the tenants, so
// this moves that table ahead of it. Returns none if that isn't enough.
pub fn Draft.mended(self, tables: [Table]) -> List<TableId>? {
  proved require is_order(@order, tables.size)
  claim if succeeds and result is some(order) { is_order(order, tables.size) }

  smallest = smallest_table(tables)
  var order = @order
  while first_step_above(tables, order, @least_peak) is some(step) {
    at = order.find(smallest) else panic("an order has every table")
    if at <= step { return none }
    for before in reverse step..at { order.swap(before, before + 1) }
    if order[1] < order[0] { order.swap(0, 1) }
  }

  order
}

// The position of the first table whose step has a ceiling above `peak`.
fn first_step_above(tables: [Table], order: [TableId], peak: Root) -> Size? {
  for at in 1..order.size {
    if subjoin.value_after(tables, order[..at + 1]).compare(peak) > 0 { return at }
  }

  none
}
