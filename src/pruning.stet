// Says which tables the search for an order can skip, without missing the order whose peak, or
// largest ceiling, is lowest. The report's "no order's is lower" rests on this reasoning, which
// isn't proved. It's tested against every order of small joins.
//
// 1. A table whose key is among the columns so far is a lookup. It raises no ceiling, now or at any
//    later step, so it may as well come next.
// 2. A table that can't lower any ceiling may as well come last. The rest are the `Core`.
// 3. A `Dimension` of the core is worth joining early only to complete another table's key or
//    limit, and then the smallest one for each column will do.
import ./join { ColumnId, Table, TableId }
import ./subjoin { has_column, is_cross_product }

// A table can only lower a ceiling if it's empty, or has a column in another table's key or limit.
// The core is what's left once all other tables are set aside, one after another.
pub type Core {
  pub readonly tables: List<Table>,  // all of the join's, with only their useful keys
  dimensions: List<Dimension>,       // smallest first
  others: List<TableId>,             // the rest of the core, such as fact tables
}

// A table that the rest of the core only ever looks up, by any of its keys. Joined before any table
// that can look it up, it multiplies the ceiling by its size. That only pays if it and other
// dimensions complete one of a table's keys or limits. Otherwise it may as well come later.
type Dimension {
  id: TableId,
  columns: List<ColumnId>,  // its own and its twins', which are the dimensions that it looks up
}

// The tables that have to be tried after `order`. No other can lead to a lower peak than these.
pub fn Core.narrow_choices(self, order: [TableId]) -> List<TableId> {
  claim every id in result { id < @tables.size and not order.has(id) }

  remaining = @remaining(order)
  if @smallest_lookup(order, remaining) is some(id) { return [id] }

  needed = if @has_all_others(order) {
    @finishing_tables(remaining)
  } else {
    @next_tables(order, @waiting(order))
  }

  remaining.filter(id => needed.has(id))
}

// The narrow choices, and more that can't lower the peak but may settle a tie better.
pub fn Core.wide_choices(self, order: [TableId]) -> List<TableId> {
  claim every id in result { id < @tables.size and not order.has(id) }

  remaining = @remaining(order)
  if order.size < 2 { return remaining }
  if @smallest_lookup(order, remaining) is some(id) { return [id] }
  if @has_all_others(order) { return remaining }

  // A table that shares a column may avoid a cross product, so it's tried too, unless the order has
  // just taken one for the sake of a key.
  waiting = @waiting(order)
  needed = @next_tables(order, waiting)
  is_committed = waiting.any(each => was_crossed(@tables, order, each.id))
  remaining.filter(id => {
    needed.has(id) or not (is_committed or is_cross_product(@tables, order, id))
  })
}

fn Core.remaining(self, order: [TableId]) -> List<TableId> {
  claim every id in result { id < @tables.size and not order.has(id) }

  join.as_listed(@tables).filter(id => not order.has(id))
}

fn Core.smallest_lookup(self, order: [TableId], remaining: [TableId]) -> TableId? {
  claim if result is some(id) { remaining.has(id) }

  lookups = remaining.filter(id => {
    @tables[id].has_key_among(column => has_column(@tables, order, column))
  })

  lookups.min_by(id => @tables[id].rows)
}

fn Core.has_all_others(self, order: [TableId]) -> Bool { @others.all(id => order.has(id)) }

// The dimensions that have been joined ahead of all the other tables that can look them up.
fn Core.waiting(self, order: [TableId]) -> List<Dimension> {
  joined = @others.filter(id => order.has(id))
  @dimensions.filter(each => {
    order.has(each.id) and not joined.any(id => each.meets(@tables[id].columns))
  })
}

// The tables that meet all the waiting dimensions, and a dimension toward each of their keys and
// limits.
fn Core.next_tables(self, order: [TableId], waiting: [Dimension]) -> List<TableId> {
  targets = @others.filter(id => {
    not order.has(id) and waiting.all(each => each.meets(@tables[id].columns))
  })

  keys = targets.flat_map(id => keys_and_limits(@tables[id]))
  keys.filter_map(key => @next_dimension(order, waiting, key)) + targets
}

// The smallest dimension for a column that the key still lacks, if dimensions can complete the key
// and it needs all those that are waiting.
fn Core.next_dimension(self, order: [TableId], waiting: [Dimension], key: [ColumnId]) -> TableId? {
  if not waiting.all(each => each.meets(key)) { return none }
  missing = key.filter(column => not has_column(@tables, order, column))
  if not missing.all(column => @dimensions.any(each => each.columns.has(column))) { return none }
  @dimensions.first_where(each => each.meets(missing))?.id
}

// Once `others` are all joined, these are steps that keep every later ceiling within the whole
// join's: the smallest dimension that's left, and then any table that none of the rest leads to.
fn Core.finishing_tables(self, remaining: [TableId]) -> List<TableId> {
  if @dimensions.first_where(each => remaining.has(each.id)) is some(each) { return [each.id] }
  remaining.filter(id => {
    not remaining.any(other => other != id and leads_to(@tables[other], @tables[id]))
  })
}

// Whether the step that brought in the table was a cross product. The first step brings in two.
fn was_crossed(tables: [Table], order: [TableId], id: TableId) -> Bool {
  at = max(order.find(id) else panic("the table is in the order"), 1)
  is_cross_product(tables, order[..at], order[at])
}

pub fn Core.new(given: [Table]) -> Core {
  claim result.tables.size == given.size

  tables = given.map(each => Table { ..each, keys: useful_keys(given, each) })
  var ids = join.as_listed(tables)
  while ids.find_where(id => not may_lower_a_ceiling(tables, ids, id)) is some(at) {
    _ = ids.remove(at)
  }

  // A column that's in none of the core's keys or limits determines nothing there, so it doesn't
  // matter which tables share it.
  keyed = Set.of(ids.flat_map(id => keys_and_limits(tables[id]).join([])))
  trimmed =
    tables.map(each => Table { ..each, columns: each.columns.filter(column => keyed.has(column)) })

  dimensions = ids.filter(id => is_dimension(trimmed, ids, id)).sorted_by(id => tables[id].rows)
  Core {
    tables,
    dimensions: dimensions.map(id => Dimension(trimmed, dimensions, id)),
    others: ids.filter(id => not dimensions.has(id)),
  }
}

// A key lowers no ceiling if it contains another key. Nor does one with a column that no other
// table has, so long as its table has some key left.
fn useful_keys(tables: [Table], owner: Table) -> List<List<ColumnId>> {
  useful = owner.keys.filter(key => {
    key.all(column => tables.count(each => each.columns.has(column)) > 1)
      and not owner.keys.any(other => other.size < key.size and other.all(each => key.has(each)))
  })

  if not useful.is_empty() { return useful }
  [owner.keys.min_by(key => key.size) else panic("every table has a key")]
}

fn may_lower_a_ceiling(tables: [Table], among: [TableId], id: TableId) -> Bool {
  tables[id].rows == 0 or among.any(other => other != id and leads_to(tables[id], tables[other]))
}

// Whether a table has a column in one of the target's keys or limits.
fn leads_to(each: Table, target: Table) -> Bool {
  target.keys.any(key => has_any(each, key))
    or target.limits.any(limit => has_any(each, limit.columns))
}

fn keys_and_limits(each: Table) -> List<List<ColumnId>> {
  each.keys + each.limits.map(limit => limit.columns)
}

fn has_any(each: Table, columns: [ColumnId]) -> Bool {
  columns.any(column => each.columns.has(column))
}

fn can_look_up(each: Table, target: Table) -> Bool {
  target.has_key_among(column => each.columns.has(column))
}

fn is_dimension(tables: [Table], among: [TableId], id: TableId) -> Bool {
  each = tables[id]
  neighbors = among.filter(other => other != id and has_any(tables[other], each.columns))
  each.rows > 0
    and neighbors.all(other => can_look_up(tables[other], each))
    and not may_beat_a_smaller_twin(tables, neighbors, each)
}

// Of two twins, only the smaller is tried. That's safe because a dimension multiplies a ceiling by
// its size, but one with a limit per tenant may multiply it by less.
fn may_beat_a_smaller_twin(tables: [Table], neighbors: [TableId], each: Table) -> Bool {
  each.has_limit_per_tenant() and neighbors.any(other => can_look_up(each, tables[other]))
}

fn Dimension.new(tables: [Table], dimensions: [TableId], id: TableId) -> Dimension {
  var twins: List<TableId> = [id], rest = dimensions.filter(other => other != id)
  while rest.find_where(other => not is_cross_product(tables, twins, other)) is some(at) {
    twins.push(rest.remove(at))
  }

  Dimension { id, columns: twins.flat_map(twin => tables[twin].columns) }
}

fn Dimension.meets(self, columns: [ColumnId]) -> Bool { @columns.any(each => columns.has(each)) }
