# Notes

## Open questions about the spec
- **May a table with no key repeat a row?** The textbook bound assumes not, but SQL allows it, and
  repeats would break a ceiling. So here it may, and such a table always has a weight of at least 1.
  The word `distinct` says that it doesn't.
- **What is "balloon"?** Here, a step could balloon if its ceiling is above both the whole join's
  ceiling and the size of the largest table, by however little.
- **What is an "order"?** Here, one that adds a table at a time. Plans that join two intermediate
  results aren't considered. Cross products are.

## Rules that must always hold
1. No data that respects the sizes and keys gives more rows than a printed ceiling.
2. Every ceiling comes with its weights, and is the sizes raised to those weights, rounded down.
3. Under those weights, every column is covered in full or determined by a key.
4. Ceilings are compared exactly. Rounding never picks the winner.
5. No other weights give a lower ceiling.
6. No order has a lower largest ceiling than the recommended one.
7. A description with a mistake in it gets an error that names the line, and never a ceiling.
