// A ceiling on the join of some tables. The only way to get one is to offer weights that pass the
// check in this module, so the code that searches for weights doesn't have to be trusted.
import big { Nat }
import ./join { ColumnId, Table, TableId }
import ./places { Place, are_factors, are_places, factors_of }
import ./root { Degree, Root }

// One use of a key: once its columns are known, so is the table's row, and so are all its columns.
pub data Lookup { table_id: TableId, key_index: Size }

pub data Weight {
  numerator: Size,

  // What a row of the table determines. The weight counts toward those columns as well as its own.
  lookups: List<Lookup>,
}

// Weights for some tables, and the reasons why they account for every column.
pub data Cover {
  denominator: Degree,
  weights: List<Weight>,    // one for each table
  covered: List<ColumnId>,  // The weights on each of these add up to at least 1.
  lookups: List<Lookup>,    // These start from `covered`, and find the row of every table.
}

pub type Ceiling {
  pub readonly tables: List<Table>,
  pub readonly places: List<Place>,   // for the limits that it uses
  pub readonly factors: List<Table>,  // the tables and then those limits, which is what has weights
  pub readonly cover: Cover,
  pub readonly value: Root,
}
  claim are_places(@tables, @places) and are_factors(@factors, @tables, @places)
  claim is_cover(@factors, @cover)

  // The value is the product of the sizes and limits, each raised to its weight.
  claim @value.degree == @cover.denominator
  claim @value.radicand.value() == weighted_product(sizes(@factors), @cover.weights, @factors.size)

// Returns none if the cover leaves anything unaccounted for, or a place isn't a real one.
pub fn Ceiling.checked(
  take tables: List<Table>,
  take cover: Cover,
  take places: List<Place> = [],
) -> Ceiling? {
  claim (result is not none)
    == (are_places(old tables, old places)
      and is_cover(factors_of(old tables, old places), old cover))
  claim if result is some(ceiling) {
    ceiling.tables == old tables and ceiling.cover == old cover and ceiling.places == old places
  }

  if not are_places(tables, places) { return none }
  factors = factors_of(tables, places)
  if not check_cover(factors, cover) { return none }

  var product = Nat.from_u64(1)
  for id, each in factors {
    product = product.mul(root.raise(Nat.from_u64(u64(each.rows)), cover.weights[id].numerator))
  }

  value = Root(product, cover.denominator)
  Ceiling { tables, places, factors, cover, value }
}

pub spec fn sizes(tables: [Table]) -> [Int] { tables.map(each => Int(each.rows)) }

// The product of the first `count` bases, each raised to the numerator of its weight.
pub spec fn weighted_product(bases: [Int], weights: [Weight], count: Int) -> Int {
  if count <= 0 or count > bases.size or count > weights.size { return 1 }
  weighted_product(bases, weights, count - 1) * bases[count - 1].power(weights[count - 1].numerator)
}

pub spec fn is_cover(tables: [Table], cover: Cover) -> Bool {
  cover.weights.size == tables.size
    and (every id, each in tables { is_chain(tables, each.columns, cover.weights[id].lookups) })
    and (every column in cover.covered {
      weight_on(tables, cover.weights, column, tables.size) >= cover.denominator
    })
    and is_chain(tables, cover.covered, cover.lookups)
    and (every id in 0..tables.size { cover.lookups.any(lookup => lookup.table_id == id) })
}

// The sum of the numerators that count toward a column, among the first `count` tables.
pub spec fn weight_on(tables: [Table], weights: [Weight], column: ColumnId, count: Int) -> Int {
  claim result >= 0

  if count <= 0 or count > tables.size or count > weights.size { return 0 }
  weight = weights[count - 1]
  counts = is_known(tables, tables[count - 1].columns, weight.lookups, column)
  weight_on(tables, weights, column, count - 1) + (if counts { weight.numerator } else { 0 })
}

fn check_cover(tables: [Table], cover: Cover) -> Bool {
  claim result == is_cover(tables, cover)

  if cover.weights.size != tables.size { return false }
  for id, each in tables {
    if not is_chain(tables, each.columns, cover.weights[id].lookups) { return false }
    if not cover.lookups.any(lookup => lookup.table_id == id) { return false }
  }

  is_chain(tables, cover.covered, cover.lookups)
    and cover.covered.all(
      column => total_weight(tables, cover.weights, column) >= cover.denominator
    )
}

fn total_weight(tables: [Table], weights: [Weight], column: ColumnId) -> Int {
  require weights.size == tables.size
  claim result == weight_on(tables, weights, column, tables.size)

  var total = 0
  for id, weight in weights {
    if is_known(tables, tables[id].columns, weight.lookups, column) { total += weight.numerator }
  }

  total
}

// Whether each lookup uses a real key, whose columns are in `start` or come from earlier lookups.
pub fn is_chain(tables: [Table], start: [ColumnId], lookups: [Lookup]) -> Bool {
  every at, lookup in lookups {
    lookup.table_id < tables.size
      and lookup.key_index < tables[lookup.table_id].keys.size
      and tables[lookup.table_id].keys[lookup.key_index].all(column => {
        tables[lookup.table_id].columns.has(column)
          and is_known(tables, start, lookups[..at], column)
      })
  }
}

// Whether a column is in `start`, or in a table that's looked up.
pub fn is_known(tables: [Table], start: [ColumnId], lookups: [Lookup], column: ColumnId) -> Bool {
  start.has(column) or lookups.any(lookup => {
    lookup.table_id < tables.size and tables[lookup.table_id].columns.has(column)
  })
}
