// Finds the lowest ceiling on the join of some tables.
//
// A column needs no weight if keys determine it from columns that have. Keys may offer several such
// choices of columns to cover, and there are two searches over those choices:
// - `cheapest_by_keys`, in this file, tries them by branch and bound. It ignores limits.
// - `cheapest_by_cuts`, in cuts.stet, is for a join with limits, where they're too many for that.
//
// `lowest_value` runs the second if any limit could help, and otherwise the first. `lowest_ceiling`
// always runs the first, and keeps the second's answer only if it's lower. The two are tested
// against each other, so don't merge them.
part cuts

import big { Nat }
import ./ceiling { Ceiling, Cover, Lookup, Weight }
import ./join { ColumnId, Table }
import ./places { Place }
import ./root { Root }
import ./simplex { Fractions, Tableau }

// All that follows from some columns by way of keys.
type Closure { known: List<Bool>, lookups: List<Lookup> }

// Key columns that the same tables count toward, so that covering one covers them all. Other
// columns aren't worth covering, since they determine nothing.
type Group { columns: List<ColumnId>, holders: List<Bool> }

type GroupId = Size

type Search {
  tables: [Table],
  column_count: Size,
  groups: List<Group>,
  reaches: List<Closure>,  // what a row of each table determines
}

// Weights that haven't been checked yet, and the groups that they were chosen to cover.
type Candidate { weights: Fractions, required: List<GroupId>, value: Root }

// It uses limits only if they make it lower, since a database doesn't enforce them.
pub fn lowest_ceiling(tables: [Table]) -> Ceiling {
  claim if succeeds { result.tables == tables }
  claim if succeeds {
    lowest_without_limits(tables) returns plain
      and (result == plain or result.value.compare(plain.value) < 0)
  }

  plain = lowest_without_limits(tables)
  offered = useful_places(tables)
  if offered.is_empty() { return plain }

  factors = places.factors_of(tables, offered)
  limited = ceiling_with_limits(tables, offered, Search(factors).cheapest_by_cuts())
  if limited.value.compare(plain.value) < 0 { limited } else { plain }
}

// The value of the lowest ceiling, without the work of checking it or finding its reasons. It's for
// choosing an order, and is never printed.
pub fn lowest_value(tables: [Table]) -> Root {
  offered = useful_places(tables)
  if offered.is_empty() { return Search(tables).cheapest_by_keys().value }

  factors = places.factors_of(tables, offered)
  search = Search(factors)
  search.value_of(search.cheapest_by_cuts())
}

// A limit can't lower a ceiling of 0, and says nothing unless it's below its table's size.
fn useful_places(tables: [Table]) -> List<Place> {
  if tables.any(each => each.rows == 0) { return [] }
  places.all_places(tables).filter(place => place.limit.rows < tables[place.owner].rows)
}

fn lowest_without_limits(tables: [Table]) -> Ceiling {
  claim if succeeds { result.tables == tables and result.places.is_empty() }

  search = Search(tables)
  best = search.cheapest_by_keys()
  Ceiling.checked(copy tables, search.cover_for(best.weights, best.required))
    else panic("the search's weights aren't a cover")
}

fn Search.cheapest_by_keys(self) -> Candidate {
  if @tables.any(each => each.rows == 0) {
    // Any cover that gives the empty table a weight makes the product 0.
    weights = Fractions { numerators: List.filled(@tables.size, 1), denominator: 1 }
    return Candidate { weights, required: @group_ids(), value: @value_of(weights) }
  }

  var best: Candidate? = none
  @branch([], [], edit best)
  best else panic("covering every key is always a choice")
}

fn Search.new(tables: [Table]) -> Search {
  column_count = join.column_count(tables)
  var key_columns = Set<ColumnId>()
  for each in tables {
    for key in each.keys { key_columns.extend(key) }
  }

  reaches = tables.map(each => closure_of(tables, column_count, each.columns))
  var groups = List<Group>()
  for column in key_columns {
    holders = reaches.map(reach => reach.known[column])
    if groups.find_where(group => group.holders == holders) is some(id) {
      groups[id].columns.push(column)
    } else {
      groups.push(Group { columns: [column], holders })
    }
  }

  Search { tables, column_count, groups, reaches }
}

// Improves `best` with the covers that include `required`. Those that include a group in `tried`
// have been seen already.
fn Search.branch(
  self,
  take required: List<GroupId>,
  take tried: List<GroupId>,
  edit best: Candidate?,
) {
  while @next_choices(required, @group_ids()) is some(all_choices) {
    choices = all_choices.filter(id => not tried.has(id))
    if choices.size == 1 {
      required.push(choices[0])
      continue
    }

    if best is some(rival) and @value_of(@cheapest(required)).compare(rival.value) >= 0 { return }
    for id in choices {
      @branch((copy required) + [id], copy tried, edit best)
      tried.push(id)
    }

    return
  }

  weights = @cheapest(required)
  value = @value_of(weights)
  if best is some(rival) and value.compare(rival.value) >= 0 { return }
  best = Candidate { weights, required, value }
}

// Returns some more groups, one of which any cover has to include, or none if `required`
// determines everything. They tend to be the later ones in `order`, which has every group.
fn Search.next_choices(self, required: [GroupId], order: [GroupId]) -> List<GroupId>? {
  var short = closure_of(@tables, @column_count, @columns_in(required))
  if @is_complete(short) { return none }

  // Grow the closure as far as it goes while it still falls short. Every cover goes outside it.
  var outside = List<GroupId>()
  for id in order {
    group = @groups[id]
    if group.columns.all(column => short.known[column]) { continue }
    var grown = short
    for column in group.columns { grown.known[column] = true }
    grown.follow_keys(@tables)
    if @is_complete(grown) { outside.push(id) } else { short = grown }
  }

  // If covering one group always covers another, it's enough to try the other.
  outside.filter(id => not outside.any(other => other != id and @covering_implies(id, other)))
}

fn Search.group_ids(self) -> List<GroupId> { List.filled_by(@groups.size, id => GroupId(id)) }

fn Search.columns_in(self, ids: [GroupId]) -> List<ColumnId> {
  ids.flat_map(id => @groups[id].columns)
}

fn Search.is_complete(self, closure: Closure) -> Bool { closure.lookups.size == @tables.size }

fn Search.covering_implies(self, id: GroupId, other: GroupId) -> Bool {
  every at, holds in @groups[id].holders { not holds or @groups[other].holders[at] }
}

fn Search.cheapest(self, required: [GroupId]) -> Fractions {
  holders = required.map(id => @groups[id].holders)
  simplex.cheapest_weights(@tables.map(each => each.rows), holders)
}

fn Search.value_of(self, weights: Fractions) -> Root {
  var product = Nat.from_u64(1)
  for id, each in @tables {
    product = product.mul(Nat.from_u64(u64(each.rows)).pow(weights.numerators[id]))
  }

  Root(product, weights.denominator)
}

fn Search.cover_for(self, fractions: Fractions, required: [GroupId]) -> Cover {
  // A column that its own tables happen to cover is simplest to explain that way.
  var totals = List.filled(@column_count, 0), weights = List<Weight>()
  for id, numerator in fractions.numerators {
    for column in @tables[id].columns { totals[column] += numerator }
    lookups: List<Lookup> = if numerator == 0 { [] } else { @reaches[id].lookups }
    weights.push(Weight { numerator, lookups })
  }

  var covered = Set.of(@columns_in(required))
  for column, total in totals {
    if total >= fractions.denominator { _ = covered.add(column) }
  }

  lookups = closure_of(@tables, @column_count, covered.keys()).lookups
  Cover { denominator: fractions.denominator, weights, covered: covered.keys(), lookups }
}

fn closure_of(tables: [Table], column_count: Size, start: [ColumnId]) -> Closure {
  var closure = Closure { known: List.filled(column_count, false), lookups: [] }
  for column in start { closure.known[column] = true }
  closure.follow_keys(tables)
  closure
}

fn Closure.follow_keys(edit self, tables: [Table]) {
  var is_found = List.filled(tables.size, false)
  for lookup in @lookups { is_found[lookup.table_id] = true }
  loop {
    found_before = @lookups.size
    for table_id, each in tables {
      if is_found[table_id] { continue }
      key_index = each.keys.find_where(key => key.all(column => @known[column])) else continue
      for column in each.columns { @known[column] = true }
      is_found[table_id] = true
      @lookups.push(Lookup { table_id, key_index })
    }

    if @lookups.size == found_before { return }
  }
}
