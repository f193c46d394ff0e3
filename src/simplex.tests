import random

// Each column is given as the list of its holders.
fn solve(sizes: [RowCount], columns: [List<Int>]) -> Text {
  holders = columns.map(column => List.filled_by(sizes.size, id => column.has(id)))
  weights = cheapest_weights(sizes, holders)
  "{weights.numerators} / {weights.denominator}"
}

const triangle: List<List<Int>> = [[0, 1], [1, 2], [0, 2]]

test "a triangle gets halves until one table outgrows the product of the others" {
  expect solve([100, 100, 100], triangle) == "[1, 1, 1] / 2"
  expect solve([100, 100, 9_999], triangle) == "[1, 1, 1] / 2"
  expect solve([100, 100, 10_001], triangle) == "[1, 1, 0] / 1"
}

test "a difference of one row in 2^62 decides" {
  side = 1 << 31
  expect solve([side, side, side * side - 1], triangle) == "[1, 1, 1] / 2"
  expect solve([side, side, side * side + 1], triangle) == "[1, 1, 0] / 1"
}

test "four tables that each lack one of four columns get thirds" {
  expect solve([8, 8, 8, 8], [[1, 2, 3], [0, 2, 3], [0, 1, 3], [0, 1, 2]]) == "[1, 1, 1, 1] / 3"
}

test "an entry that outgrows 32 bits is a failure, and not a panic" {
  var row: List<Entry> = [-100_000, 0, 1]
  expect eliminate(edit row, [1, 100_000, 0], 0) fails ExponentTooLarge {}
}

type SmallSize = Int where 1 <= it <= 12
type HolderBits = Int where 1 <= it <= 15

// A corner of the program for four tables has a denominator of at most 3, so sixths include them
// all.
test "no weights in sixths are cheaper" (sizes: [SmallSize; 4], columns: [HolderBits; 5]) {
  holders = columns.map(bits => List.filled_by(4, id => ((bits >> id) & 1) == 1))
  found = cheapest_weights(sizes.map(size => RowCount(size)), holders)
  expect 6 % found.denominator == 0
  sixths = in_sixths(found)
  expect covers(holders, sixths)

  for code in 0..7 * 7 * 7 * 7 {
    other = [code % 7, code / 7 % 7, code / 49 % 7, code / 343]
    if covers(holders, other) { expect product(sizes, sixths) <= product(sizes, other) }
  }
}

test "columns that are added one at a time get weights that are just as cheap" (
  sizes: [SmallSize; 4],
  columns: [HolderBits; 5],
) {
  rows = sizes.map(size => RowCount(size))
  holders = columns.map(bits => List.filled_by(4, id => ((bits >> id) & 1) == 1))
  var tableau = Tableau(4, []), before = Fractions { numerators: [0, 0, 0, 0], denominator: 1 }
  for at, column in holders {
    tableau.add_column(column)
    found = tableau.solve(rows)
    cost = product(sizes, in_sixths(found))
    expect covers(holders[..at + 1], in_sixths(found))
    expect cost == product(sizes, in_sixths(cheapest_weights(rows, holders[..at + 1])))
    expect is_cheaper(rows, before, found) == (product(sizes, in_sixths(before)) < cost)
    before = found
  }
}

fn in_sixths(weights: Fractions) -> List<Int> {
  weights.numerators.map(numerator => numerator * 6 / weights.denominator)
}

fn covers(holders: [List<Bool>], sixths: [Int]) -> Bool {
  holders.all(column => [0, 1, 2, 3].sum(id => if column[id] { sixths[id] } else { 0 }) >= 6)
}

fn product(sizes: [SmallSize], exponents: [Int]) -> i128 {
  var result: i128 = 1
  for id, size in sizes { result *= size.pow(exponents[id]) }
  result
}

type PositiveSize = Int where it >= 1

test "the shortcuts agree with plain powers" (terms: List<(PositiveSize, i8)>) {
  var above = Nat.from_u64(1), below = Nat.from_u64(1)
  for (size, exponent) in terms {
    power = Nat.from_u64(u64(size)).pow(Int(exponent).abs())
    if exponent > 0 { above = above.mul(power) } else { below = below.mul(power) }
  }

  sizes = terms.map(term => RowCount(term.0))
  expect compare_with_one(sizes, terms.map(term => Int(term.1))) == above.compare(below)
}

test "logarithms never settle a tie or a near one" (a: u32, b: u16) {
  (x, y) = (Int(a) + 2, Int(b) + 2)
  offset = each(-1, 0, 1)
  expect compare_with_one([x * y + offset, x, y], [7, -7, -7]) == offset
}

// Each group has one table more than its denominator, and each of its columns lacks one of them.
test "parts that share no column get the weights that they'd get alone, however many" (seed: u32) {
  var rng = random.new(seed)
  var columns = List<List<Int>>(), denominators = List<Int>()
  for _ in 0..10 + rng.below(30) {
    denominator = 2 + rng.below(4)
    group = List.filled_by(denominator + 1, at => denominators.size + at)
    for lacking in group { columns.push(group.filter(id => id != lacking)) }
    denominators.grow_by(group.size, denominator)
  }

  rng.shuffle(edit columns)
  holders = columns.map(column => List.filled_by(denominators.size, id => column.has(id)))
  found = cheapest_weights(denominators.map(_ => RowCount(1_000)), holders)
  for id, denominator in denominators {
    expect found.numerators[id] * denominator == found.denominator
  }
}
