// Finds the weights that cover some columns with the lowest product of sizes.
//
// In logarithms that's a linear program. This runs the simplex method on its dual, which gives the
// columns as much as it can, while each table's columns share at most the logarithm of its size.
// Each right-hand side is kept exactly, as whole multiples of the tables' logarithms, so two can be
// compared by raising the sizes to those multiples.
import big { Nat }
import ./join { RowCount }
import ./root { Degree }

// Fractions in lowest terms, one for each table.
pub data Fractions { numerators: List<Size>, denominator: Degree }

// A number in the tableau outgrew 32 bits. As an exponent, it would make gigabytes of digits.
pub type ExponentTooLarge {}

type Entry = i32

// A row has an entry for each column of the join, one for each table, and a last one for the
// objective's denominator. The tables' entries are also the multiples in the row's right-hand side.
// Each row is kept in its own lowest terms, so that unrelated tables don't make its entries grow.
pub type Tableau {
  rows: List<List<Entry>>,  // one for each table
  objective: List<Entry>,
  basis: List<Size>,
  column_count: Size,
}

// `holders[column][table]` says whether the table's weight counts toward the column. No size may be
// 0, and each column needs a holder.
pub fn cheapest_weights(sizes: [RowCount], holders: [List<Bool>]) -> Fractions {
  require holders.all(column => column.size == sizes.size and column.has(true))

  var tableau = Tableau(sizes.size, holders)
  tableau.solve(sizes)
}

// Returns the cheapest weights for the columns so far. The sizes have to be the same each time.
pub fn Tableau.solve(edit self, sizes: [RowCount]) -> Fractions {
  require not sizes.has(0)

  // Always choosing the first candidate is Bland's rule, which keeps ties from making a cycle.
  while @objective.find_where(entry => entry < 0) is some(entering) {
    @pivot(@tightest_row(sizes, entering), entering)
  }

  last = @objective.size - 1
  Fractions {
    numerators: @objective[@column_count..last].map(weight => Size(weight)),
    denominator: @objective[last],
  }
}

// Adds one more column to cover. The next `solve` goes on from the last one's answer.
pub fn Tableau.add_column(edit self, holders: [Bool]) {
  require holders.size == @rows.size and holders.has(true)

  at = @column_count
  for edit row in @rows { insert_entry(edit row, at, holders) }
  insert_entry(edit @objective, at, holders)
  for edit variable in @basis {
    if variable >= at { variable += 1 }
  }

  @column_count += 1
}

// A row's entries from `at` on say how much of each of the first tableau's rows it's made of.
fn insert_entry(edit row: List<Entry>, at: Size, holders: [Bool]) {
  var entry = -Int(row[row.size - 1])
  for id, holds in holders {
    if holds { entry += row[at + id] }
  }

  row.insert(at, Entry.of(entry) else fail ExponentTooLarge {})
}

// Whether the sizes have a lower product with these weights than with the rival's.
pub fn is_cheaper(sizes: [RowCount], weights: Fractions, rival: Fractions) -> Bool {
  exponents = List.filled_by(sizes.size, id => {
    weights.numerators[id] * rival.denominator - rival.numerators[id] * weights.denominator
  })

  compare_with_one(sizes, exponents) < 0
}

// Whether the holders' weights add up to at least 1.
pub fn Fractions.add_up(self, holders: [Bool]) -> Bool { @total(holders) >= @denominator }

// The sum of the holders' numerators.
pub fn Fractions.total(self, holders: [Bool]) -> Int {
  var total = 0
  for id, holds in holders {
    if holds { total += @numerators[id] }
  }

  total
}

pub fn Tableau.new(table_count: Size, holders: [List<Bool>]) -> Tableau {
  width = holders.size + table_count + 1
  rows = List.filled_by(table_count, id => List.filled_by(width, at => {
    Entry(if at < holders.size { holders[at][id] } else { at - holders.size == id })
  }))

  Tableau {
    rows,
    objective: List.filled_by(width, at => if at < holders.size {
      -1
    } else {
      Entry(at == width - 1)
    }),
    basis: List.filled_by(table_count, id => holders.size + id),
    column_count: holders.size,
  }
}

// The row with the least ratio of its right-hand side to its entry for the entering variable.
fn Tableau.tightest_row(self, sizes: [RowCount], entering: Size) -> Size {
  var tightest: Size? = none
  for at, row in @rows {
    if row[entering] <= 0 { continue }
    if tightest is some(rival_at) {
      rival = @rows[rival_at]
      exponents = List.filled_by(sizes.size, id => {
        cross_product(row, rival, @column_count + id, entering)
      })

      order = compare_with_one(sizes, exponents)
      if order > 0 or (order == 0 and @basis[at] > @basis[rival_at]) { continue }
    }

    tightest = at
  }

  tightest else panic("every column has a holder, so the dual is bounded")
}

fn cross_product(row: [Entry], other: [Entry], at: Size, pivot_at: Size) -> Int {
  Int(row[at]) * other[pivot_at] - Int(other[at]) * row[pivot_at]
}

fn Tableau.pivot(edit self, leaving: Size, entering: Size) {
  pivot_row = copy @rows[leaving]
  for at, edit row in @rows {
    if at != leaving { eliminate(edit row, pivot_row, entering) }
  }

  eliminate(edit @objective, pivot_row, entering)
  @basis[leaving] = entering
}

// Makes the row's entry for the entering variable 0, and leaves the row in lowest terms.
fn eliminate(edit row: [Entry], pivot_row: [Entry], entering: Size) {
  if row[entering] == 0 { return }
  combined = List.filled_by(row.size, at => cross_product(row, pivot_row, at, entering))
  var divisor = 0
  for entry in combined {
    divisor = divisor.gcd(entry)
    if divisor == 1 { break }
  }

  for at, entry in combined {
    row[at] = Entry.of(entry / divisor) else fail ExponentTooLarge {}
  }
}

// Returns -1, 0 or 1 as the product of the sizes, each to its exponent, is below, at or above 1.
fn compare_with_one(sizes: [RowCount], exponents: [Int]) -> Int {
  obvious_order(sizes, exponents) else compare_powers(sizes, exponents)
}

// Powers may have millions of digits, so they're skipped where logarithms leave no doubt. Each term
// adds an error of under 1e-15 of `magnitude`, and the margin is a million times that.
fn obvious_order(sizes: [RowCount], exponents: [Int]) -> Int? {
  var total = 0.0, magnitude = 0.0
  for id, exponent in exponents {
    if exponent == 0 { continue }
    term = F64(exponent) * F64(sizes[id]).ln()
    total += term
    magnitude += term.abs()
  }

  margin = magnitude * F64(sizes.size) * 1e-9
  if total > margin { 1 } else if total < -margin { -1 } else { none }
}

fn compare_powers(sizes: [RowCount], exponents: [Int]) -> Int {
  // Tables of equal size are the usual cause of a tie, and their powers cancel.
  var by_size = Map<RowCount, Int>()
  for id, exponent in exponents {
    if exponent != 0 {
      edit total = by_size.get_or_insert(sizes[id], 0)
      total = total.checked_add(exponent) else fail ExponentTooLarge {}
    }
  }

  var divisor = 0
  for _, exponent in by_size { divisor = divisor.gcd(exponent) }

  var above = Nat.from_u64(1), below = Nat.from_u64(1)
  for size, exponent in by_size {
    if exponent == 0 { continue }
    reduced = Degree.of(exponent.abs() / divisor) else fail ExponentTooLarge {}
    power = Nat.from_u64(u64(size)).pow(reduced)
    if exponent > 0 { above = above.mul(power) } else { below = below.mul(power) }
  }

  above.compare(below)
}
