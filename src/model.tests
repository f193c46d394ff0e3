// A slow, plain way to find the lowest ceiling and the best order, for the tests. It shares no code
// with the searches, and has no simplex method and no floats.
import big { Nat }
import ./join { ColumnId, Table, TableId }
import ./root { Root }

// The `degree`th root of `radicand`.
pub data Value { radicand: Nat, degree: Size }

pub fn value_of(found: Root) -> Value { Value { radicand: found.radicand, degree: found.degree } }

pub fn compare(a: Value, b: Value) -> Int {
  a.radicand.pow(b.degree).compare(b.radicand.pow(a.degree))
}

pub fn Value.floor(self) -> Nat { Root(@radicand, @degree).floor }

// The columns that follow from these by way of keys.
pub fn determined(tables: [Table], take columns: Set<ColumnId>) -> Set<ColumnId> {
  for _ in tables {
    for each in tables {
      if each.keys.any(key => key.all(column => columns.has(column))) {
        columns.extend(each.columns)
      }
    }
  }

  columns
}

// Whichever columns are covered, the cheapest weights for them are at a corner: k bases have a
// weight, and those add up to exactly 1 on k of the columns. So this tries every such corner.
pub fn lowest_value(given: [Table]) -> Value {
  if given.any(each => each.rows == 0) { return Value { radicand: Nat.zero(), degree: 1 } }

  // A limit's place is one more column of its table, and makes a key with the limit's columns. The
  // limit's weight counts toward that place alone.
  var tables = copy given, columns = Set.of(given.flat_map(each => each.columns)).keys()
  var bases = List<Int>(), reaches = List<Set<ColumnId>>()
  for id, each in given {
    for limit in each.limits {
      place: ColumnId = 1 + (columns.max() else panic("a table has a column"))
      columns.push(place)
      tables[id].columns.push(place)
      tables[id].keys.push(limit.columns + [place])
      bases.push(limit.rows)
      reaches.push(Set.of([place]))
    }
  }

  for each in tables {
    bases.push(each.rows)
    reaches.push(determined(tables, Set.of(each.columns)))
  }

  counts_toward = columns.map(column => reaches.map(reach => Int(reach.has(column))))
  equations = Set.of(counts_toward).keys()

  var lowest: Value? = none
  for count in 1..=bases.size {
    equation_choices = choices(equations.size, count)
    for weighted in choices(bases.size, count) {
      for tight in equation_choices {
        matrix = tight.map(at => weighted.map(id => equations[at][id]))
        (numerators, degree) = solve(matrix) else continue
        if numerators.any(numerator => numerator <= 0) { continue }

        var covered = Set<ColumnId>()
        for at, column in columns {
          var total = 0
          for place, id in weighted { total += numerators[place] * counts_toward[at][id] }
          if total >= degree { _ = covered.add(column) }
        }

        if determined(tables, covered).size < columns.size { continue }
        var radicand = Nat.from_u64(1)
        for place, id in weighted {
          radicand = radicand.mul(Nat.from_u64(u64(bases[id])).pow(numerators[place]))
        }

        value = Value { radicand, degree }
        if lowest is some(rival) and compare(rival, value) <= 0 { continue }
        lowest = value
      }
    }
  }

  lowest else panic("covering every column has a corner")
}

// The lowest ceiling on each set of two or more tables, by their ids in rising order.
pub type StepValues = Map<List<TableId>, Value>

pub fn step_values(tables: [Table]) -> StepValues {
  var values = Map<List<TableId>, Value>()
  for count in 2..=tables.size {
    for ids in choices(tables.size, count) { values[ids] = lowest_value(ids.map(id => tables[id])) }
  }

  values
}

pub fn value_after(values: StepValues, joined: [TableId]) -> Value {
  values.get(joined.sorted()) else panic("a step joins two or more different tables")
}

pub fn peak_of(values: StepValues, order: [TableId]) -> Value {
  var peak = value_after(values, order)
  for count in 2..order.size {
    value = value_after(values, order[..count])
    if compare(value, peak) > 0 { peak = value }
  }

  peak
}

// Whether any order that begins with `start` keeps all its ceilings below `peak`.
pub fn can_stay_below(
  values: StepValues,
  table_count: Size,
  peak: Value,
  start: [TableId] = [],
) -> Bool {
  if start.size >= 2 and compare(value_after(values, start), peak) >= 0 { return false }
  if start.size == table_count { return true }
  for next in 0..table_count {
    if start.has(next) { continue }
    if can_stay_below(values, table_count, peak, start + [next]) { return true }
  }

  false
}

// Every way to choose `count` of the numbers below `size`.
fn choices(size: Size, count: Size) -> List<List<Size>> {
  if count == 0 { return [[]] }
  if count > size { return [] }
  choices(size - 1, count) + choices(size - 1, count - 1).map(chosen => chosen + [size - 1])
}

// Cramer's rule, for the numerators and the denominator that make each row add up to 1.
fn solve(matrix: [List<Int>]) -> (List<Int>, Size)? {
  denominator = determinant(matrix)
  if denominator == 0 { return none }
  numerators = List.filled_by(matrix.size, at => {
    var with_ones = copy matrix
    for edit row in with_ones { row[at] = 1 }
    determinant(with_ones) * denominator.sign()
  })

  (numerators, denominator.abs())
}

// Expands along the first row. The bits of `removed` are the columns that earlier rows have taken.
fn determinant(rows: [List<Int>], removed: Int = 0) -> Int {
  first = rows.first() else return 1
  var total = 0, sign = 1
  for at, entry in first {
    if ((removed >> at) & 1) == 1 { continue }
    if entry != 0 {
      total += sign * entry * determinant(rows[1..], removed | (1 << at))
    }

    sign = -sign
  }

  total
}
