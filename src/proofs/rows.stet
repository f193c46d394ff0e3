// What limits.stet and repeats.stet share. Each rewrites the data with more columns, a place or a
// row number, and then counts the rows that agree.
part of guarantee

// A new column may come after the end of a row, so the rewritten rows are all padded to one width.
// A `ColumnId` is a `Size`, so rows of this width have every column that there could be, and no
// proof has to work out the highest one in use. Such rows are never built, since proofs don't run.
const full_width = Size.largest() + 1

// A padded row's value in an old column. A missing value gets a code of its own, so that padding
// never makes two rows agree.
spec fn code_at(row: Row, column: Int) -> Int {
  if row.values.get(column) is some(value) { 2 * value + 1 } else { 0 }
}

// How many of the first `count` rows agree with this one.
spec fn agreeing(rows: [Row], row: Row, columns: [ColumnId], count: Int) -> Int {
  claim result >= 0

  if count <= 0 or count > rows.size { return 0 }
  agreeing(rows, row, columns, count - 1) + Int(agree(row, rows[count - 1], columns))
}

proof fn fewer_agree(fine: [Row], coarse: [Row], at: Int, columns: [ColumnId], count: Int) {
  require fine.size == coarse.size, 0 <= at < fine.size
  require every other, row in fine {
    if agree(fine[at], row, columns) { agree(coarse[at], coarse[other], columns) }
  }

  claim agreeing(fine, fine[at], columns, count) <= agreeing(coarse, coarse[at], columns, count)
}
