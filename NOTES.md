# Notes

## Open questions about the spec
None.

## Rules that must always hold
1. No data that respects the sizes, keys and limits gives more rows than a printed ceiling. That
   goes for short forms too, so they're rounded up, as is the number after "stay within".
2. Every ceiling comes with its weights, and is the sizes and limits raised to those weights,
   rounded down. A short form is made from that whole number.
3. Under those weights, every column is covered in full or determined by a key. A limit's columns
   and its place make a key, and the limit's weight counts toward that place alone.
4. Ceilings are compared exactly. Rounding never picks the winner.
5. No other weights give a lower ceiling.
6. No order has a lower largest ceiling than the recommended one. The search for an order never
   gives up, however long it takes.
7. A description with a mistake in it gets an error that names the line, and never a ceiling. Two
   columns that differ only in case are a mistake, and so is an `id` that alone keys two tables.
8. Adding a limit, or lowering one, never raises a ceiling. A ceiling that would be as low without
   limits uses none.
9. `--short` changes how ceilings are written, and never the orders, weights, reasons, verdicts or
   `!` flags.

## Other rules that a user would notice

### The description
- Line breaks don't matter, except that they end a `#` comment. LF, CR LF and CR all count. Any
  other kind in a comment, such as a form feed or U+2028, is a mistake, and so is a `#` that touches
  the end of a name.
- Names are made of any script's letters, marks and digits, and `_`, `.` and `$`, and may be spelled
  like keywords. It doesn't matter whether an accent is written as part of its letter or after it.
- Only columns clash by case, so `R` and `r` may be two tables, and `R` may have a column `r`. A
  `key` or an `order` has to spell a name as it was declared. Columns are compared letter for
  letter, in one table or across tables: `É` clashes with `é`, and `σ` with `ς`, but not `é` with
  `e`, nor `ß` with `ss`. Turkish `İ` clashes with `i`, and `I` with `ı`, but not `ı` with `i`, nor
  `İ` with `I`.
- A size or a limit is a whole number up to 2^63 - 1. Commas or underscores have to mark thousands.
- A limit's columns are written as a key's are. A limit of 0 is a mistake, and so is a table's
  second limit on the same columns, in any order, even if one of the two is 1.

### Errors
- An error points at the first thing that can't be read. If a line stops short, and the next one
  begins with a keyword or there is none, it points at the end of the short line.
- The error for a refused column points at it in the list of the first table that clashes, spells it
  as written, and names the first table that it clashes with. One for an `id` comes ahead of any
  mistake after that key. With `id` in one table and `ID` in another, the error is the one for case.

### Ceilings and weights
- A table with no key has a weight of at least 1, unless one of its limits makes up the rest.
- A limit counts in every step that has its table, and in no other. It's never a step itself, and
  never counts as the largest table.
- Wherever weights are listed or multiplied, a table's limits follow it, in the order written. The
  table of weights lists every limit. One whose weight is above 0 adds a line for its place at the
  end of that ceiling's columns.
- If a step has an empty table, its ceiling is 0, every table's weight is shown as 1, and every
  limit's as 0.

### Orders
- A join of one table has no steps, so its report has no orders.
- An order's largest ceiling includes the final result's, but not the size of its first table.
- If an order's largest ceiling is higher than the recommended order's, but both round down to the
  same number, the report says that the recommended order's is "lower by less than a row". That
  sentence's number stays in full with `--short`.
- Among orders that tie, the recommendation is chosen a step at a time. It prefers a lookup by key
  (after the first step), then a step that isn't a cross product, then the smaller ceiling. Once it
  has crossed in a table toward another's key or limit, it goes on to complete that. So another
  order may have fewer cross products, or smaller ceilings at the steps that aren't the largest.
  Two kinds of join settle ties among fewer orders:
  - In one of over ten tables whose best order is hard to find, a table that can't lower any ceiling
    comes as a lookup or at the end, even where it could have avoided a cross product.
  - With a tenant column, they're settled without the columns that every table has. Any such column
    counts as a tenant, but in a join of up to ten tables, only if one is also in every key of each
    table that it doesn't key by itself. The tables that those columns determine, such as a table of
    tenants, come at the start, with one other table that's small enough to keep the largest ceiling
    as low as it can be. With a limit on the tenant alone, the smallest table may come early too, or
    ties may be settled as if there were no tenant column.
