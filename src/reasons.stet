// Picks the reason that the report gives for each column of a ceiling. The tables here are the
// ceiling's factors, so they include the limits that it uses.
import ./ceiling { Ceiling, Lookup, is_known, weight_on }
import ./join { ColumnId, TableId }

// The weights of `holders` count toward a column because they have it, and those of `through_keys`
// because their rows determine it.
pub data Coverage { holders: List<TableId>, through_keys: List<TableId> }

pub type Reason = covered(Coverage) | determined(Lookup)

// The column has to be in one of the ceiling's factors.
pub fn reason_for(bound: Ceiling, column: ColumnId) -> Reason {
  claim match result {
    :covered(coverage) => covers_in_full(coverage, bound, column)
    :determined(lookup) => determines(lookup, bound, column)
  }

  if bound.cover.covered.has(column) { return :covered(coverage_of(bound, column)) }

  at = first_lookup(bound, column) else panic("a cover looks up every table")
  :determined(bound.cover.lookups[at])
}

// Each table is listed once and under the right heading, and their weights add up to at least 1.
pub spec fn covers_in_full(coverage: Coverage, bound: Ceiling, column: ColumnId) -> Bool {
  are_contributors(coverage.holders, bound, column, true)
    and are_contributors(coverage.through_keys, bound, column, false)
    and total_numerator(coverage.holders, bound) + total_numerator(coverage.through_keys, bound)
      >= bound.cover.denominator
}

pub spec fn are_contributors(
  ids: [TableId],
  bound: Ceiling,
  column: ColumnId,
  hold_it: Bool,
) -> Bool {
  ids.all_distinct(id => id) and every id in ids {
    id < bound.factors.size
      and bound.factors[id].columns.has(column) == hold_it
      and is_known(
        bound.factors,
        bound.factors[id].columns,
        bound.cover.weights[id].lookups,
        column,
      )
  }
}

pub spec fn total_numerator(ids: [TableId], bound: Ceiling) -> Int {
  ids.sum(id => bound.cover.weights.get(id)?.numerator else 0)
}

// The key is a real one, of a table that has the column. The key's own columns are all nearer to
// being covered, so reasons never go in a circle.
pub spec fn determines(lookup: Lookup, bound: Ceiling, column: ColumnId) -> Bool {
  found = bound.factors.get(lookup.table_id) else return false
  key = found.keys.get(lookup.key_index) else return false
  found.columns.has(column) and every part in key {
    found.columns.has(part) and distance(bound, part) < distance(bound, column)
  }
}

// How many lookups it takes to get from the covered columns to this one.
pub spec fn distance(bound: Ceiling, column: ColumnId) -> Int {
  claim result >= 0

  if bound.cover.covered.has(column) { return 0 }
  1 + (first_lookup(bound, column) else bound.cover.lookups.size)
}

fn first_lookup(bound: Ceiling, column: ColumnId) -> Size? {
  bound.cover.lookups.find_where(each => bound.factors[each.table_id].columns.has(column))
}

// Tables that only determine the column are listed if the others fall short.
fn coverage_of(bound: Ceiling, column: ColumnId) -> Coverage {
  proved require bound.cover.covered.has(column)
  claim covers_in_full(result, bound, column)

  var holders = List<TableId>(), through_keys = List<TableId>(), holders_total = 0
  for id, each in bound.factors {
    invariant holders.all(other => other < id) and through_keys.all(other => other < id)
    invariant holders_total == total_numerator(holders, bound)
    invariant holders_total + total_numerator(through_keys, bound)
      == weight_on(bound.factors, bound.cover.weights, column, id)

    weight = bound.cover.weights[id]
    if weight.numerator == 0 { continue }
    if each.columns.has(column) {
      holders.push(id)
      holders_total += weight.numerator
    } else if is_known(bound.factors, each.columns, weight.lookups, column) {
      through_keys.push(id)
    }
  }

  if holders_total >= bound.cover.denominator { through_keys.clear() }
  Coverage { holders, through_keys }
}
