// Chooses how to search for a join's order. Each method finds an order whose largest ceiling is the
// lowest of any. They differ in how long that takes, and in how they settle ties.
import ./join { Join, Table, TableId, is_order }
import ./orders
import ./root { Root }
import ./tenants { Split }

// Even a search that tries every set of this many tables takes a fraction of a second.
const small_join_tables = 10

type Method =
  | plain                          // search the join as it is
  | smallest_first                 // there's an empty table, and every ceiling with it is 0
  | without_tenants(Split)         // order the smaller join, and put the lookups back
  | with_limits_per_tenant(Split)  // draft an order from the smaller join, and mend it

// `whole` is the whole join's ceiling.
pub fn recommend(join: Join, whole: Root) -> List<TableId> {
  claim if succeeds { is_order(result, join.tables.size) }

  best_order(join.tables, whole, keeps_shared_columns(join.described))
}

// Leaving out the columns that every table has never raises the largest ceiling, whatever the keys
// are. But one that some keys lack may be what the join is about, such as `user_id`, so a small
// join keeps it to settle ties with. A table of tenants may have other keys as well.
fn keeps_shared_columns(described: [Table]) -> Bool {
  described.size <= small_join_tables
    and not tenants.shared_columns(described).any(column => described.all(each => {
      each.keys.has([column]) or each.keys.all(key => key.has(column))
    }))
}

fn method_for(tables: [Table], keeps_shared: Bool) -> Method {
  claim if result is :without_tenants(split) | :with_limits_per_tenant(split) {
    split.tables.size == tables.size
  }

  if keeps_shared or tables.size <= 2 { return :plain }
  split = Split(tables)
  if split.free.is_empty() or split.smaller.is_empty() { return :plain }
  if tables.any(each => each.rows == 0) { return :smallest_first }
  if split.smaller.any(each => each.has_limit_per_tenant()) {
    return :with_limits_per_tenant(split)
  }

  :without_tenants(split)
}

fn best_order(tables: [Table], whole: Root, keeps_shared: Bool) -> List<TableId> {
  claim if succeeds { is_order(result, tables.size) }

  match method_for(tables, keeps_shared) {
    :plain => orders.recommend(tables, whole)
    :smallest_first => join.as_listed(tables).sorted_by(id => tables[id].rows)

    // Once the lookups are set aside, the rest may have another column in common.
    :without_tenants(split) => split.with_lookups(best_order(split.smaller, whole, false))

    // A draft that can't be mended still gives the plain search a peak to start from.
    :with_limits_per_tenant(split) => {
      draft = split.draft(whole)
      draft.mended(tables) else orders.recommend(tables, draft.least_peak)
    }
  }
}
