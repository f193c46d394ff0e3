// Searches for the lowest ceiling on the join of some tables.
//
// A column needs no weight if keys determine it from columns that have. Keys may offer several such
// choices of columns to cover, so this is a branch-and-bound search over them.
import big { Nat }
import ./ceiling { Ceiling, Cover, Lookup, Weight }
import ./join { ColumnId, Table }
import ./root { Root }
import ./simplex { Fractions }

// All that follows from some columns by way of keys.
type Closure { known: List<Bool>, lookups: List<Lookup> }

type Search {
  tables: [Table],
  column_count: Size,
  key_columns: List<ColumnId>,  // Only these are worth covering, as no others determine anything.
  reaches: List<Closure>,       // what a row of each table determines
}

pub fn lowest_ceiling(tables: [Table]) -> Ceiling {
  claim if succeeds { result.tables == tables }

  search = Search(tables)
  var best: Ceiling? = none
  if tables.any(each => each.rows == 0) {
    // Any cover that gives the empty table a weight makes the product 0.
    all_ones = Fractions { numerators: List.filled(tables.size, 1), denominator: 1 }
    best = search.ceiling_for(all_ones, search.key_columns)
  } else {
    search.branch([], [], edit best)
  }

  best else panic("covering every key is always a choice")
}

fn Search.new(tables: [Table]) -> Search {
  var column_count: Size = 0, key_columns = List<ColumnId>()
  for each in tables {
    for column in each.columns { column_count = max(column_count, column + 1) }
    for key in each.keys {
      for column in key { key_columns.push_unique(column) }
    }
  }

  reaches = tables.map(each => closure_of(tables, column_count, each.columns))
  Search { tables, column_count, key_columns, reaches }
}

// Improves `best` with the covers that include `required`. Those that include a column in `tried`
// have been seen already.
fn Search.branch(
  self,
  take required: List<ColumnId>,
  take tried: List<ColumnId>,
  edit best: Ceiling?,
) {
  claim if (old best) is none or (old best)?.tables == @tables {
    best is none or best?.tables == @tables
  }

  while @next_choices(required) is some(all_choices) {
    choices = all_choices.filter(column => not tried.has(column))
    if choices.size == 1 {
      required.push(choices[0])
      continue
    }

    if best is some(rival) and @value_of(@cheapest(required)).compare(rival.value) >= 0 { return }
    for column in choices {
      @branch((copy required) + [column], copy tried, edit best)
      tried.push(column)
    }

    return
  }

  found = @ceiling_for(@cheapest(required), required)
  if best is some(rival) and found.value.compare(rival.value) >= 0 { return }
  best = found
}

// Returns some more columns, one of which any cover has to include, or none if `required`
// determines everything.
fn Search.next_choices(self, required: [ColumnId]) -> List<ColumnId>? {
  var short = closure_of(@tables, @column_count, required)
  if @is_complete(short) { return none }

  // Grow the closure as far as it goes while it still falls short. Every cover goes outside it.
  var outside = List<ColumnId>()
  for column in @key_columns {
    if short.known[column] { continue }
    var grown = short
    grown.known[column] = true
    grown.follow_keys(@tables)
    if @is_complete(grown) { outside.push(column) } else { short = grown }
  }

  // If covering one column always covers another, it's enough to try the other.
  var choices = List<ColumnId>()
  for column in outside {
    if choices.any(other => @covering_implies(column, other)) { continue }
    choices.retain(other => not @covering_implies(other, column))
    choices.push(column)
  }

  choices
}

fn Search.is_complete(self, closure: Closure) -> Bool { closure.lookups.size == @tables.size }

fn Search.covering_implies(self, column: ColumnId, other: ColumnId) -> Bool {
  @reaches.all(reach => not reach.known[column] or reach.known[other])
}

fn Search.cheapest(self, required: [ColumnId]) -> Fractions {
  holders = required.map(column => @reaches.map(reach => reach.known[column]))
  simplex.cheapest_weights(@tables.map(each => each.rows), holders)
}

fn Search.value_of(self, weights: Fractions) -> Root {
  var product = Nat.from_u64(1)
  for id, each in @tables {
    product = product.mul(Nat.from_u64(u64(each.rows)).pow(weights.numerators[id]))
  }

  Root(product, weights.denominator)
}

fn Search.ceiling_for(self, fractions: Fractions, required: [ColumnId]) -> Ceiling {
  claim result.tables == @tables

  // A column that its own tables happen to cover is simplest to explain that way.
  var totals = List.filled(@column_count, 0), weights = List<Weight>()
  for id, numerator in fractions.numerators {
    for column in @tables[id].columns { totals[column] += numerator }
    lookups: List<Lookup> = if numerator == 0 { [] } else { @reaches[id].lookups }
    weights.push(Weight { numerator, lookups })
  }

  var covered = copy required
  for column, total in totals {
    if total >= fractions.denominator { covered.push_unique(column) }
  }

  lookups = closure_of(@tables, @column_count, covered).lookups
  cover = Cover { denominator: fractions.denominator, weights, covered, lookups }
  Ceiling.checked(copy @tables, cover) else panic("the search's weights aren't a cover")
}

fn closure_of(tables: [Table], column_count: Size, start: [ColumnId]) -> Closure {
  var closure = Closure { known: List.filled(column_count, false), lookups: [] }
  for column in start { closure.known[column] = true }
  closure.follow_keys(tables)
  closure
}

fn Closure.follow_keys(edit self, tables: [Table]) {
  var is_found = List.filled(tables.size, false)
  for lookup in @lookups { is_found[lookup.table_id] = true }
  loop {
    found_before = @lookups.size
    for table_id, each in tables {
      if is_found[table_id] { continue }
      key_index = each.keys.find_where(key => key.all(column => @known[column])) else continue
      for column in each.columns { @known[column] = true }
      is_found[table_id] = true
      @lookups.push(Lookup { table_id, key_index })
    }

    if @lookups.size == found_before { return }
  }
}
