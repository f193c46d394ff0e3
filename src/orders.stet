// Searches for the order whose peak, which is its largest ceiling, is lowest. An order starts with
// two tables, and each later step joins one more to the result.
import ./join { Table, TableId, is_order, is_selection }
import ./pruning { Core }
import ./root { Root }
import ./subjoin

// The start of an order.
type Prefix {
  order: List<TableId>,
  peak: Root,  // No order that starts this way has a lower largest ceiling.
  last_ceiling: Root,
  ends_in_cross_product: Bool,
}

// Returns an order whose largest ceiling is the lowest of any. No order's may be below
// `known_peak`, which is true of the whole join's ceiling.
pub fn recommend(tables: [Table], known_peak: Root) -> List<TableId> {
  claim if succeeds { is_order(result, tables.size) }

  recommend_by(tables, known_peak, joined => subjoin.value_after(tables, joined))
}

// The same, where `value_of` gives the ceiling on some of the tables.
pub fn recommend_by<E>(
  tables: [Table],
  known_peak: Root,
  value_of: fn([TableId]) -> Root fails E,
) -> List<TableId> {
  claim if succeeds { is_order(result, tables.size) }

  all_ids = join.as_listed(tables)
  if tables.size <= 2 { return all_ids }

  least_peak = root.higher(known_peak, unavoidable_peak(all_ids, value_of))
  var values = Map<List<TableId>, Root>()
  wide = search(tables, :wide, least_peak, joined => {
    values.get_or_insert(joined.sorted(), value_of(joined))
  })

  if wide is some(order) { return order }

  // This meets many of the sets that the wide search did.
  search(tables, :narrow, least_peak, joined => values.get(joined.sorted()) else value_of(joined))
    else panic("a narrow search always finds an order")
}

// Either search finds the lowest peak. A narrow one tries only the steps that it needs for that. A
// wide one tries more, to settle ties better, and hands over to a narrow one if they're too many.
type Breadth = wide | narrow

// How many sets of tables a wide search may meet. That's every set of ten tables, and enough more
// for any search that seldom has to go back.
fn max_wide_sets(table_count: Size) -> Int { (1 << 10) + table_count * table_count }

// This is Dijkstra's search over sets of tables, where a path costs as much as its worst step.
fn search<E>(
  tables: [Table],
  breadth: Breadth,
  least_peak: Root,
  value_of: fn([TableId]) -> Root fails E,
) -> List<TableId>? {
  claim if succeeds and result is some(order) { is_order(order, tables.size) }

  core = Core(tables)
  var frontier = Heap<Prefix>(), seen = Set<List<TableId>>()
  for first in next_choices(core, breadth, []) {
    for second in next_choices(core, breadth, [first]) {
      invariant every prefix in frontier.items() { is_selection(prefix.order, tables.size) }

      (low, high) = (min(first, second), max(first, second))
      if not seen.add([low, high]) { continue }
      frontier.push(extended(tables, [low], high, least_peak, value_of), is_more_promising)
    }
  }

  while frontier.pop(is_more_promising) is some(prefix) {
    invariant every each in frontier.items() { is_selection(each.order, tables.size) }

    proof join.full_selection_is_order(prefix.order, tables.size)
    if prefix.order.size == tables.size { return prefix.order }
    if breadth is :wide and seen.size > max_wide_sets(tables.size) { return none }
    for next in next_choices(core, breadth, prefix.order) {
      // Peaks only rise, so the first way that's found to a set of tables is as good as any.
      if not seen.add(((copy prefix.order) + [next]).sorted()) { continue }
      frontier.push(extended(tables, prefix.order, next, prefix.peak, value_of), is_more_promising)
    }
  }

  panic("every prefix can be completed")
}

fn next_choices(core: Core, breadth: Breadth, order: [TableId]) -> List<TableId> {
  claim every id in result { id < core.tables.size and not order.has(id) }

  match breadth {
    :wide => core.wide_choices(order)
    :narrow => core.narrow_choices(order)
  }
}

// Every order has a step with all the tables but one. Starting from the lowest such ceiling spares
// the search from telling apart the orders that stay below it.
fn unavoidable_peak<E>(all_ids: [TableId], value_of: fn([TableId]) -> Root fails E) -> Root {
  var lowest: Root? = none
  for last in all_ids {
    value = value_of(all_ids.filter(id => id != last))
    if lowest is some(rival) and rival.compare(value) <= 0 { continue }
    lowest = value
  }

  lowest else panic("there are tables")
}

fn extended<E>(
  tables: [Table],
  order: [TableId],
  next: TableId,
  peak: Root,
  value_of: fn([TableId]) -> Root fails E,
) -> Prefix {
  claim if succeeds { result.order == order + [next] }

  longer = order + [next]
  value = value_of(longer)
  Prefix {
    order: longer,
    peak: root.higher(peak, value),
    last_ceiling: value,
    ends_in_cross_product: subjoin.is_cross_product(tables, order, next),
  }
}

// Only the peak decides which order wins. The rest breaks ties: finish what's been started, avoid a
// cross product, keep the next result small, and follow the description.
fn is_more_promising(a: Prefix, b: Prefix) -> Bool {
  by_peak = a.peak.compare(b.peak)
  if by_peak != 0 { return by_peak < 0 }
  if a.order.size != b.order.size { return a.order.size > b.order.size }
  if a.ends_in_cross_product != b.ends_in_cross_product { return b.ends_in_cross_product }
  by_ceiling = a.last_ceiling.compare(b.last_ceiling)
  if by_ceiling != 0 { by_ceiling < 0 } else { a.order < b.order }
}
