// Join orders. An order starts with two tables, and each later step joins one more to the result.
import ./join { ColumnId, Table, TableId, is_order, is_selection }
import ./root { Root }
import ./subjoin

// The start of an order.
type Prefix {
  order: List<TableId>,
  peak: Root,  // No order that starts this way has a lower largest ceiling.
  last_ceiling: Root,
  ends_in_cross_product: Bool,
}

// Returns an order whose largest ceiling is the lowest of any. No order's may be below
// `known_peak`, which is true of the whole join's ceiling.
pub fn recommend(tables: [Table], known_peak: Root) -> List<TableId> {
  claim if succeeds { is_order(result, tables.size) }

  recommend_by(tables, known_peak, joined => subjoin.value_after(tables, joined))
}

// The same, where `value_of` gives the ceiling on some of the tables.
pub fn recommend_by<E>(
  tables: [Table],
  known_peak: Root,
  value_of: fn([TableId]) -> Root fails E,
) -> List<TableId> {
  claim if succeeds { is_order(result, tables.size) }

  all_ids = join.as_listed(tables)
  if tables.size <= 2 { return all_ids }

  least_peak = root.higher(known_peak, unavoidable_peak(all_ids, value_of))
  var values = Map<List<TableId>, Root>()
  wide = search(tables, :wide, least_peak, joined => {
    values.get_or_insert(joined.sorted(), value_of(joined))
  })

  if wide is some(order) { return order }

  // This meets many of the sets that the wide search did.
  search(tables, :narrow, least_peak, joined => values.get(joined.sorted()) else value_of(joined))
    else panic("a narrow search always finds an order")
}

// Either search finds the lowest peak. A narrow one tries only the steps that it needs for that. A
// wide one tries more, to settle ties better, and hands over to a narrow one if they're too many.
type Breadth = wide | narrow

// Even a search that tries every set of this many tables takes a fraction of a second.
pub const small_join_tables = 10

// This is Dijkstra's search over sets of tables, where a path costs as much as its worst step.
fn search<E>(
  given: [Table],
  breadth: Breadth,
  least_peak: Root,
  value_of: fn([TableId]) -> Root fails E,
) -> List<TableId>? {
  claim if succeeds and result is some(order) { is_order(order, given.size) }

  tables = given.map(each => Table { ..each, keys: useful_keys(given, each) })
  all_ids = join.as_listed(tables)
  core = Core(tables, all_ids)
  var frontier = Heap<Prefix>(), seen = Set<List<TableId>>()
  for first in worth_joining(tables, all_ids, core, breadth, []) {
    for second in worth_joining(tables, all_ids, core, breadth, [first]) {
      invariant every prefix in frontier.items() { is_selection(prefix.order, tables.size) }

      (low, high) = (min(first, second), max(first, second))
      if not seen.add([low, high]) { continue }
      frontier.push(extended(tables, [low], high, least_peak, value_of), is_more_promising)
    }
  }

  // That's enough for any small join, and for any search that seldom has to go back.
  max_wide_sets = (1 << small_join_tables) + tables.size * tables.size
  while frontier.pop(is_more_promising) is some(prefix) {
    invariant every each in frontier.items() { is_selection(each.order, tables.size) }

    proof join.full_selection_is_order(prefix.order, tables.size)
    if prefix.order.size == tables.size { return prefix.order }
    if breadth is :wide and seen.size > max_wide_sets { return none }
    for next in worth_joining(tables, all_ids, core, breadth, prefix.order) {
      // Peaks only rise, so the first way that's found to a set of tables is as good as any.
      if not seen.add(((copy prefix.order) + [next]).sorted()) { continue }
      frontier.push(extended(tables, prefix.order, next, prefix.peak, value_of), is_more_promising)
    }
  }

  panic("every prefix can be completed")
}

// A key lowers no ceiling if it contains another key. Nor does one with a column that no other
// table has, so long as its table has some key left.
fn useful_keys(tables: [Table], owner: Table) -> List<List<ColumnId>> {
  useful = owner.keys.filter(key => {
    key.all(column => tables.count(each => each.columns.has(column)) > 1)
      and not owner.keys.any(other => other.size < key.size and other.all(each => key.has(each)))
  })

  if not useful.is_empty() { return useful }
  [owner.keys.min_by(key => key.size) else panic("every table has a key")]
}

// Every order has a step with all the tables but one. Starting from the lowest such ceiling spares
// the search from telling apart the orders that stay below it.
fn unavoidable_peak<E>(all_ids: [TableId], value_of: fn([TableId]) -> Root fails E) -> Root {
  var lowest: Root? = none
  for last in all_ids {
    value = value_of(all_ids.filter(id => id != last))
    if lowest is some(rival) and rival.compare(value) <= 0 { continue }
    lowest = value
  }

  lowest else panic("there are tables")
}

fn extended<E>(
  tables: [Table],
  order: [TableId],
  next: TableId,
  peak: Root,
  value_of: fn([TableId]) -> Root fails E,
) -> Prefix {
  claim if succeeds { result.order == order + [next] }

  longer = order + [next]
  value = value_of(longer)
  Prefix {
    order: longer,
    peak: root.higher(peak, value),
    last_ceiling: value,
    ends_in_cross_product: subjoin.is_cross_product(tables, order, next),
  }
}

// The tables to try next. The ones that it leaves out can't lead to a lower peak.
fn worth_joining(
  tables: [Table],
  all_ids: [TableId],
  core: Core,
  breadth: Breadth,
  order: [TableId],
) -> List<TableId> {
  claim every id in result { all_ids.has(id) and not order.has(id) }

  remaining = all_ids.filter(id => not order.has(id))
  if breadth is :wide and order.size < 2 { return remaining }

  // A table whose key is among the columns so far raises no ceiling, now or at any later step.
  lookups = remaining.filter(id => {
    tables[id].has_key_among(column => subjoin.has_column(tables, order, column))
  })

  if lookups.min_by(id => tables[id].rows) is some(smallest) { return [smallest] }

  if core.others.all(id => order.has(id)) {
    if breadth is :wide { return remaining }
    finishing = core.finishing_tables(tables, remaining)
    return remaining.filter(id => finishing.has(id))
  }

  waiting = core.waiting(tables, order)
  needed = core.next_tables(tables, order, waiting)
  if breadth is :narrow { return remaining.filter(id => needed.has(id)) }

  // A table that shares a column may avoid a cross product, so it's tried too, unless the order has
  // just taken one for the sake of a key.
  is_committed = waiting.any(each => was_crossed(tables, order, each.id))
  remaining.filter(id => {
    needed.has(id) or not (is_committed or subjoin.is_cross_product(tables, order, id))
  })
}

// Whether the step that brought in the table was a cross product. The first step brings in two.
fn was_crossed(tables: [Table], order: [TableId], id: TableId) -> Bool {
  at = max(order.find(id) else panic("the table is in the order"), 1)
  subjoin.is_cross_product(tables, order[..at], order[at])
}

// A table can only lower a ceiling if it's empty, or has a column in another table's key or limit.
// Any other table may as well come last. The core is what's left once those are set aside, one
// after another.
type Core {
  dimensions: List<Dimension>,  // smallest first
  others: List<TableId>,
}

// A table that the rest of the core only ever looks up, by any of its keys. Joined before any table
// that can look it up, it multiplies the ceiling by its size. That only pays if it and other
// dimensions complete one of a table's keys or limits. Otherwise it may as well come later.
type Dimension {
  id: TableId,
  columns: List<ColumnId>,  // its own and its twins', which are the dimensions that it looks up
}

fn Core.new(tables: [Table], all_ids: [TableId]) -> Core {
  var ids = copy all_ids
  while ids.find_where(id => not may_lower_a_ceiling(tables, ids, id)) is some(at) {
    _ = ids.remove(at)
  }

  // A column that's in none of the core's keys or limits determines nothing there, so it doesn't
  // matter which tables share it.
  keyed = Set.of(ids.flat_map(id => keys_and_limits(tables[id]).join([])))
  trimmed =
    tables.map(each => Table { ..each, columns: each.columns.filter(column => keyed.has(column)) })

  dimensions = ids.filter(id => is_dimension(trimmed, ids, id)).sorted_by(id => tables[id].rows)
  Core {
    dimensions: dimensions.map(id => Dimension(trimmed, dimensions, id)),
    others: ids.filter(id => not dimensions.has(id)),
  }
}

fn may_lower_a_ceiling(tables: [Table], among: [TableId], id: TableId) -> Bool {
  tables[id].rows == 0 or among.any(other => other != id and leads_to(tables[id], tables[other]))
}

// Whether a table has a column in one of the target's keys or limits.
fn leads_to(each: Table, target: Table) -> Bool {
  target.keys.any(key => has_any(each, key))
    or target.limits.any(limit => has_any(each, limit.columns))
}

fn keys_and_limits(each: Table) -> List<List<ColumnId>> {
  each.keys + each.limits.map(limit => limit.columns)
}

fn has_any(each: Table, columns: [ColumnId]) -> Bool {
  columns.any(column => each.columns.has(column))
}

fn can_look_up(each: Table, target: Table) -> Bool {
  target.has_key_among(column => each.columns.has(column))
}

fn is_dimension(tables: [Table], among: [TableId], id: TableId) -> Bool {
  each = tables[id]
  neighbors = among.filter(other => other != id and has_any(tables[other], each.columns))
  each.rows > 0
    and neighbors.all(other => can_look_up(tables[other], each))
    and not may_beat_a_smaller_twin(tables, neighbors, each)
}

// Of two twins, only the smaller is tried. That's safe because a dimension multiplies a ceiling by
// its size, but one with a limit per tenant may multiply it by less.
fn may_beat_a_smaller_twin(tables: [Table], neighbors: [TableId], each: Table) -> Bool {
  each.has_limit_per_tenant() and neighbors.any(other => can_look_up(each, tables[other]))
}

fn Dimension.new(tables: [Table], dimensions: [TableId], id: TableId) -> Dimension {
  var twins: List<TableId> = [id], rest = dimensions.filter(other => other != id)
  while rest.find_where(other => not subjoin.is_cross_product(tables, twins, other)) is some(at) {
    twins.push(rest.remove(at))
  }

  Dimension { id, columns: twins.flat_map(twin => tables[twin].columns) }
}

fn Dimension.meets(self, columns: [ColumnId]) -> Bool { @columns.any(each => columns.has(each)) }

// The dimensions that have been joined ahead of all the other tables that can look them up.
fn Core.waiting(self, tables: [Table], order: [TableId]) -> List<Dimension> {
  joined = @others.filter(id => order.has(id))
  @dimensions.filter(each => {
    order.has(each.id) and not joined.any(id => each.meets(tables[id].columns))
  })
}

// The tables that meet all the waiting dimensions, and a dimension toward each of their keys and
// limits.
fn Core.next_tables(
  self,
  tables: [Table],
  order: [TableId],
  waiting: [Dimension],
) -> List<TableId> {
  targets = @others.filter(id => {
    not order.has(id) and waiting.all(each => each.meets(tables[id].columns))
  })

  keys = targets.flat_map(id => keys_and_limits(tables[id]))
  keys.filter_map(key => @next_dimension(tables, order, waiting, key)) + targets
}

// The smallest dimension for a column that the key still lacks, if dimensions can complete the key
// and it needs all those that are waiting.
fn Core.next_dimension(
  self,
  tables: [Table],
  order: [TableId],
  waiting: [Dimension],
  key: [ColumnId],
) -> TableId? {
  if not waiting.all(each => each.meets(key)) { return none }
  missing = key.filter(column => not subjoin.has_column(tables, order, column))
  if not missing.all(column => @dimensions.any(each => each.columns.has(column))) { return none }
  @dimensions.first_where(each => each.meets(missing))?.id
}

// Once `others` are all joined, these are steps that keep every later ceiling within the whole
// join's: the smallest dimension that's left, and then any table that none of the rest leads to.
fn Core.finishing_tables(self, tables: [Table], remaining: [TableId]) -> List<TableId> {
  if @dimensions.first_where(each => remaining.has(each.id)) is some(each) { return [each.id] }
  remaining.filter(id => {
    not remaining.any(other => other != id and leads_to(tables[other], tables[id]))
  })
}

// Only the peak decides which order wins. The rest breaks ties: finish what's been started, avoid a
// cross product, keep the next result small, and follow the description.
fn is_more_promising(a: Prefix, b: Prefix) -> Bool {
  by_peak = a.peak.compare(b.peak)
  if by_peak != 0 { return by_peak < 0 }
  if a.order.size != b.order.size { return a.order.size > b.order.size }
  if a.ends_in_cross_product != b.ends_in_cross_product { return b.ends_in_cross_product }
  by_ceiling = a.last_ceiling.compare(b.last_ceiling)
  if by_ceiling != 0 { by_ceiling < 0 } else { a.order < b.order }
}
