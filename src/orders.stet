// Join orders. An order starts with two tables, and each later step joins one more to the result.
import ./ceiling { Ceiling }
import ./covers
import ./join { ColumnId, Table, TableId, is_order, is_selection }
import ./root { Root }

// The ceiling on the join of some of the tables, which doesn't depend on their order.
pub fn ceiling_after(tables: [Table], joined: [TableId]) -> Ceiling {
  claim if succeeds { is_about(result, tables, joined) }

  covers.lowest_ceiling(joined.sorted().map(id => tables[id]))
}

// The ceiling is for the joined tables, in the order of the description.
pub spec fn is_about(bound: Ceiling, tables: [Table], joined: [TableId]) -> Bool {
  bound.tables.size == joined.size
    and every at, id in joined.sorted() { tables.get(id) == bound.tables[at] }
}

// The order of the description.
pub fn as_listed(tables: [Table]) -> List<TableId> {
  claim is_order(result, tables.size) and every at, id in result { id == at }

  List.filled_by(tables.size, id => TableId(id))
}

// The start of an order.
type Prefix {
  order: List<TableId>,
  peak: Root,  // No order that starts this way has a lower largest ceiling.
  last_ceiling: Root,
  ends_in_cross_product: Bool,
}

// Returns an order whose largest ceiling is the lowest of any. This is Dijkstra's search over sets
// of tables, where a path costs as much as its worst step.
pub fn recommend(tables: [Table], whole: Root) -> List<TableId> {
  claim if succeeds { is_order(result, tables.size) }

  all_ids = as_listed(tables)
  if tables.size <= 2 { return all_ids }

  var frontier = Heap<Prefix>(), seen = Set<List<TableId>>()
  least_peak = unavoidable_peak(tables, all_ids, whole)
  core = core_of(tables, all_ids)
  for second in all_ids {
    invariant every prefix in frontier.items() { is_selection(prefix.order, tables.size) }

    for first in 0..second {
      frontier.push(extended(tables, [first], second, least_peak), is_more_promising)
    }
  }

  while frontier.pop(is_more_promising) is some(prefix) {
    invariant every each in frontier.items() { is_selection(each.order, tables.size) }

    proof join.full_selection_is_order(prefix.order, tables.size)
    if prefix.order.size == tables.size { return prefix.order }
    for next in worth_joining(tables, all_ids, core, prefix.order) {
      // Peaks only rise, so the first way that's found to a set of tables is as good as any.
      if not seen.add(((copy prefix.order) + [next]).sorted()) { continue }
      frontier.push(extended(tables, prefix.order, next, prefix.peak), is_more_promising)
    }
  }

  panic("every prefix can be completed")
}

// Every order ends with all the tables but one, and then all of them. Starting from the ceilings of
// those steps spares the search from telling apart the orders that stay below them.
fn unavoidable_peak(tables: [Table], all_ids: [TableId], whole: Root) -> Root {
  var lowest: Root? = none
  for last in all_ids {
    value = ceiling_after(tables, all_ids.filter(id => id != last)).value
    if lowest is some(rival) and rival.compare(value) <= 0 { continue }
    lowest = value
  }

  higher(whole, lowest else panic("there are tables"))
}

fn extended(tables: [Table], order: [TableId], next: TableId, peak: Root) -> Prefix {
  claim if succeeds { result.order == order + [next] }

  longer = order + [next]
  value = ceiling_after(tables, longer).value
  Prefix {
    order: longer,
    peak: higher(peak, value),
    last_ceiling: value,
    ends_in_cross_product: is_cross_product(tables, order, next),
  }
}

// The tables to try next. The ones that it leaves out can't lead to a lower peak.
fn worth_joining(
  tables: [Table],
  all_ids: [TableId],
  core: [TableId],
  order: [TableId],
) -> List<TableId> {
  claim every id in result { all_ids.has(id) and not order.has(id) }

  remaining = all_ids.filter(id => not order.has(id))

  // A table whose key is among the columns so far raises no ceiling, now or at any later step.
  lookups = remaining.filter(id => {
    tables[id].keys.any(key => key.all(column => has_column(tables, order, column)))
  })

  if lookups.min_by(id => tables[id].rows) is some(smallest) { return [smallest] }
  if core.all(id => order.has(id)) { return remaining }

  // The others could all wait for the core, but those that share a column may avoid a cross
  // product.
  remaining.filter(id => core.has(id) or not is_cross_product(tables, order, id))
}

// A table can only lower a ceiling if it's empty, or has a column in another table's key. Any other
// table may as well come last. The core is what's left once those are set aside, one after another.
fn core_of(tables: [Table], all_ids: [TableId]) -> List<TableId> {
  var core = copy all_ids
  while core.find_where(id => not may_lower_a_ceiling(tables, core, id)) is some(at) {
    _ = core.remove(at)
  }

  core
}

fn may_lower_a_ceiling(tables: [Table], among: [TableId], id: TableId) -> Bool {
  tables[id].rows == 0 or among.any(other => {
    other != id and tables[other].keys.any(key => key.any(column => tables[id].columns.has(column)))
  })
}

// Only the peak decides which order wins. The rest breaks ties: finish what's been started, avoid a
// cross product, keep the next result small, and follow the description.
fn is_more_promising(a: Prefix, b: Prefix) -> Bool {
  by_peak = a.peak.compare(b.peak)
  if by_peak != 0 { return by_peak < 0 }
  if a.order.size != b.order.size { return a.order.size > b.order.size }
  if a.ends_in_cross_product != b.ends_in_cross_product { return b.ends_in_cross_product }
  by_ceiling = a.last_ceiling.compare(b.last_ceiling)
  if by_ceiling != 0 { by_ceiling < 0 } else { a.order < b.order }
}

// Whether `next` shares no column with the tables that are joined already.
pub fn is_cross_product(tables: [Table], joined: [TableId], next: TableId) -> Bool {
  not tables[next].columns.any(column => has_column(tables, joined, column))
}

fn has_column(tables: [Table], joined: [TableId], column: ColumnId) -> Bool {
  joined.any(id => tables[id].columns.has(column))
}

fn higher(a: Root, b: Root) -> Root {
  if a.compare(b) >= 0 { a } else { b }
}
