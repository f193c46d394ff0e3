# Notes

## Open questions about the spec
None.

## Rules that must always hold
1. No data that respects the sizes, keys and limits gives more rows than a printed ceiling. That
   goes for short forms too, so they're rounded up, as is the number after "stay within".
2. Every ceiling comes with its weights, and is the sizes and limits raised to those weights,
   rounded down. A short form is made from that whole number.
3. Under those weights, every column is covered in full or determined by a key. A limit's columns
   and its place make a key, and the limit's weight counts toward that place alone.
4. Ceilings are compared exactly. Rounding never picks the winner.
5. No other weights give a lower ceiling.
6. No order has a lower largest ceiling than the recommended one. The search for an order never
   gives up, however long it takes.
7. A description with a mistake in it gets an error that names the line, and never a ceiling.
8. A description with two columns that differ only in case never gets a ceiling.
9. Adding a limit, or lowering one, never raises a ceiling.
10. A ceiling that would be as low without limits uses none.
11. `--short` changes how ceilings are written, and never the orders, weights, reasons, verdicts or
    `!` flags.
12. A description in which `id` alone keys two tables never gets a ceiling.

## Other rules that a user would notice
- A table with no key may repeat a row, so it has a weight of at least 1 unless one of its limits
  makes up the rest. The word `distinct` says that it doesn't repeat any.
- A limit counts in every step that has its table, and in no other. It's never a step itself, and
  never counts as the largest table.
- A limit of 1 is a key, and is reported as one. A limit of 0 is a mistake, and so is a table's
  second limit on the same columns, in any order, even if one of the two is 1.
- A limit's number is written as a size is, and its columns as a key's are. `at`, `most` and `per`
  may be names.
- Wherever weights are listed or multiplied, a table's limits follow it, in the order written. The
  table of weights lists every limit. One whose weight is above 0 adds a line for its place at the
  end of that ceiling's columns, and one whose weight is 0 plays no part in the reasons.
- A step could balloon if its ceiling is above both the whole join's and the size of the largest
  table. That's judged by the ceilings in full, which are rounded down. So with `--short`, a step
  with a `!` may show the same number as the one after "stay within".
- An order adds one table at a time, and may have cross products. Plans that join two intermediate
  results aren't considered.
- An order's largest ceiling includes the final result's, but not the size of its first table.
- If an order's largest ceiling is higher than the recommended order's, but both round down to the
  same number, the report says that the recommended order's is "lower by less than a row". That
  sentence compares two ceilings with the same short form, so its number stays in full with `--short`.
- Among orders that tie, the recommendation is chosen a step at a time. It prefers a lookup by key
  (after the first step), then a step that isn't a cross product, then the smaller ceiling. Once it
  has crossed in a table toward another's key or limit, it goes on to complete that. So another
  order may have fewer cross products, or smaller ceilings at the steps that aren't the largest.
- In a join of over ten tables whose best order is hard to find, ties are settled among fewer orders.
  A table that can't lower any ceiling then comes as a lookup or at the end, even where it could have
  avoided a cross product.
- A tenant column is one that's in every table, whatever the keys are. A join with such columns takes
  about as long as it does without them, unless a limit is on them alone. In a join of up to ten
  tables, they count as ordinary columns, unless one is also in every key of each table that it
  doesn't key by itself.
- With a tenant column, ties are settled without the columns that every table has. The tables that
  those determine, such as a table of tenants, come at the start, with one other table that's small
  enough to keep the largest ceiling as low as it can be. With a limit on the tenant alone, the
  smallest table may come early too, or ties may be settled as if there were no tenant column.
- The list of first steps that could balloon leaves out cross products.
- A join of one table has no steps, so its report has no orders.
- If a step has an empty table, its ceiling is 0, every table's weight is shown as 1, and every
  limit's as 0.
- Names are made of any script's letters, marks and digits, and `_`, `.` and `$`. It doesn't matter
  whether an accent is written as part of its letter or after it.
- Columns' case is compared letter for letter, in one table or across tables: `É` clashes with `é`,
  but not `é` with `e`, nor `ß` with `ss`. Two small forms of one capital, such as `σ` and `ς`, clash
  too. The error points at the later spelling where it first appears, and names the first table
  that has the earlier one.
- Turkish `İ` and `i` differ only in case, and so do `I` and `ı`, so `MÜŞTERİ_ID` and `müşteri_id`
  are refused. `ı` and `i` are different letters, and so are `İ` and `I`.
- The error for an `id` that keys two tables points at that name in the second such table's list of
  columns, spells it as written, and names the first two such tables. It comes ahead of any mistake
  after that key. With `id` in one table and `ID` in another, the error is the one for case.
- Case matters in a table's name, so `R` and `r` may be two tables, and `R` may have a column `r`. A
  `key` or an `order` has to spell a name as it was declared.
- A size is a whole number up to 2^63 - 1. Commas or underscores have to mark thousands.
- An `order` line has to name every table once.
- An error points at the first thing that can't be read. If a line stops short, and the next one
  begins with a keyword or there is none, it points at the end of the short line.
- Line breaks don't matter, except that they end a `#` comment. LF, CR LF and CR all count. Any
  other kind in a comment, such as a form feed or U+2028, is a mistake.
- A `#` that touches the end of a name is a mistake, and doesn't start a comment.
