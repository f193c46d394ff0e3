// A slow, plain way to find the lowest ceiling, for the tests. It shares no code with the search,
// and has no simplex method, no pruning and no floats.
import big { Nat }
import ./join { ColumnId, Table }
import ./root { Root }

// The `degree`th root of `radicand`.
pub data Value { radicand: Nat, degree: Size }

pub fn value_of(found: Root) -> Value { Value { radicand: found.radicand, degree: found.degree } }

pub fn compare(a: Value, b: Value) -> Int {
  a.radicand.pow(b.degree).compare(b.radicand.pow(a.degree))
}

// The columns that follow from these by way of keys.
pub fn determined(tables: [Table], take columns: Set<ColumnId>) -> Set<ColumnId> {
  for _ in tables {
    for each in tables {
      if each.keys.any(key => key.all(column => columns.has(column))) {
        columns.extend(each.columns)
      }
    }
  }

  columns
}

// Whichever columns are covered, the cheapest weights for them are at a corner: k tables have a
// weight, and those add up to exactly 1 on k of the columns. So this tries every such corner.
pub fn lowest_value(tables: [Table]) -> Value {
  if tables.any(each => each.rows == 0) { return Value { radicand: Nat.zero(), degree: 1 } }

  columns = Set.of(tables.flat_map(each => each.columns)).keys()
  reaches = tables.map(each => determined(tables, Set.of(each.columns)))
  counts_toward = columns.map(column => reaches.map(reach => Int(reach.has(column))))
  equations = Set.of(counts_toward).keys()

  var lowest: Value? = none
  for count in 1..=tables.size {
    equation_choices = choices(equations.size, count)
    for weighted in choices(tables.size, count) {
      for tight in equation_choices {
        matrix = tight.map(at => weighted.map(id => equations[at][id]))
        (numerators, degree) = solve(matrix) else continue
        if numerators.any(numerator => numerator <= 0) { continue }

        var covered = Set<ColumnId>()
        for at, column in columns {
          var total = 0
          for place, id in weighted { total += numerators[place] * counts_toward[at][id] }
          if total >= degree { _ = covered.add(column) }
        }

        if determined(tables, covered).size < columns.size { continue }
        var radicand = Nat.from_u64(1)
        for place, id in weighted {
          radicand = radicand.mul(Nat.from_u64(u64(tables[id].rows)).pow(numerators[place]))
        }

        value = Value { radicand, degree }
        if lowest is some(rival) and compare(rival, value) <= 0 { continue }
        lowest = value
      }
    }
  }

  lowest else panic("covering every column has a corner")
}

// Every way to choose `count` of the numbers below `size`.
pub fn choices(size: Size, count: Size) -> List<List<Size>> {
  if count == 0 { return [[]] }
  if count > size { return [] }
  choices(size - 1, count) + choices(size - 1, count - 1).map(chosen => chosen + [size - 1])
}

// Cramer's rule, for the numerators and the denominator that make each row add up to 1.
fn solve(matrix: [List<Int>]) -> (List<Int>, Size)? {
  denominator = determinant(matrix)
  if denominator == 0 { return none }
  numerators = List.filled_by(matrix.size, at => {
    var with_ones = copy matrix
    for edit row in with_ones { row[at] = 1 }
    determinant(with_ones) * denominator.sign()
  })

  (numerators, denominator.abs())
}

// Expands along the first row. The bits of `removed` are the columns that earlier rows have taken.
fn determinant(rows: [List<Int>], removed: Int = 0) -> Int {
  first = rows.first() else return 1
  var total = 0, sign = 1
  for at, entry in first {
    if ((removed >> at) & 1) == 1 { continue }
    if entry != 0 {
      total += sign * entry * determinant(rows[1..], removed | (1 << at))
    }

    sign = -sign
  }

  total
}
