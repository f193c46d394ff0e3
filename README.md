# joinbound

How big can this join get? From table sizes and keys alone, `joinbound` proves a ceiling on a join
and on each of its steps. It recommends the order whose largest ceiling is lowest, and flags orders
that could balloon.

    stet release -o out/joinbound
    out/joinbound examples/follows.join
    out/joinbound --explain < examples/triangle.join

## Describing a join

    # Who likes a post by someone they follow?
    table follows 2,000,000 rows (reader, author) distinct
    table likes   5,000,000 rows (reader, post) distinct
    table posts     800,000 rows (post, author) key (post)

    order follows, likes, posts

- **Tables are joined on every column whose name they share.** So give `posts.id` and
  `likes.post_id` one name, and keep two unrelated `name` columns apart, as in `users.name`. You only
  need the columns that are joined or in a key. To use a table twice, describe it under two names.
- Two columns that differ only in case, such as `Customer_ID` and `customer_id`, are a mistake. Spell
  them alike to join them, or rename one.
- A size is the most rows that the table has. Use a true count or an overestimate.
- `key (a, b)` says that no two rows agree on both a and b. A table may have several keys. A UNIQUE
  column that can be NULL isn't one, since NULLs repeat.
- `distinct` says that no two rows agree on all the listed columns. With no `key` and no `distinct`,
  rows may repeat, and the ceilings allow for that.
- Each `order` line asks about an order of your own. With none, the tables' order is checked.

## Reading the report
It begins with the whole join's ceiling, which is the product of the sizes, each raised to its
table's weight. For examples/triangle.join:

    The join has at most 94,868,329 rows: 40,000^(1/2) × 900,000^(1/2) × 250,000^(1/2), rounded down.

Each column is then accounted for. Either the weights of its tables add up to at least 1, or a key
determines it from such columns. A weight that's marked "through keys" belongs to a table whose row
determines the column without having it. `--explain` shows this for every step too.

Then come the orders. For examples/follows.join:

    Recommended order: likes, posts, follows
    Its largest ceiling is 5,000,000 rows, and no order's is lower.

      Step             Ceiling    Weights
      likes + posts  5,000,000    likes 1
      + follows      5,000,000    likes 1

    Your order: follows, likes, posts
    Its largest ceiling is 10,000,000,000,000 rows, where the recommended order's is 5,000,000.
    It could balloon at !, though the tables and the final result stay within 5,000,000 rows.

      Step                        Ceiling     Weights
      follows + likes  10,000,000,000,000  !  follows 1, likes 1
      + posts                   5,000,000     likes 1

A ceiling is a worst case, and not an estimate. With keys of several columns, it may be higher than
any data can reach. An order adds one table at a time, so a plan that joins two intermediate results
may stay small even where every order could balloon.

The exit code is 0 for a report, even with flags, 1 for a mistake in the description, 2 for a wrong
option or a file that can't be read, 3 if output was lost, and 141 if its reader closed the pipe.
It's 4 if the search for weights meets an exponent above 2^31, even on its way to simpler ones.

## What you can rely on
The proofs start from the tables and orders as they were read, and stop at the numbers and reasons
that the report is written from. They don't say that a run finishes.

**Proved**
- No data that respects the sizes and keys gives the whole join, or any step in the report, more
  rows than its ceiling, even if the tables with no key repeat rows. src/guarantee.stet states this
  in terms of rows, for inner joins on equal columns.
- Each ceiling is exactly the sizes raised to its weights, rounded down.
- Comparing two ceilings gives the same answer as comparing their integer powers.
- Where a column is called covered, the listed weights count toward it and add up to at least 1.
  Where it's called determined, the key is a real one, of a table that has the column, and such
  reasons never go in a circle.
- Every order in the report, including the recommended one, names each table once, and each of its
  steps has a ceiling for the tables joined so far. With two tables or more, every `order` line is
  reported on.
- An order's largest ceiling is that of one of its steps, and none of its steps has a higher one.
- The test for ballooning passes exactly when a step's ceiling is above every table's size and the
  whole join's ceiling. The list of first steps has all the pairs of tables that share a column and
  pass that test, and no others.
- A join never has two columns that differ only in case, and a column is refused for its case only
  if it clashes with another. Which names count as differing only in case is only tested.

**Checked on every run:** a ceiling's weights cover every column in full, or leave it to a key. The
program would stop before it printed one that didn't. The proofs about rows and reasons rest on this
check, and so don't trust the search for weights.

**Only tested**
- That no other weights give a lower ceiling. Random joins of up to eight tables are compared with a
  model that tries every candidate (src/model.tests). On its way to the weights, the search uses
  logarithms where the answer is far from a tie, and integer powers otherwise.
- That no other order has a lower largest ceiling, which "no order's is lower" and "Like every
  order" both rely on. Every order of up to seven tables is tried, with the model's ceilings, and
  of nine with the program's own. With tenant columns, it's six and eight.
- Reading the description, and naming the line of a mistake. Every letter in Unicode is tried
  against its other case.
- Writing the report, which includes placing each `!` and listing the worst first step first. Random
  reports are read back: their weights and reasons are checked against the description, their flags
  against the model, and their ceilings against rows that SQLite joins.
- The exit codes.

**Time.** Typical joins of 40 tables take under a second, and so does a fact table with 200 lookups.
Several fact tables that share 30 dimensions can take a few seconds. A tenant column, which is one
that's in every table and every key, adds next to nothing, and nor does a table of tenants. But the
searches are exact, and exponential at worst, and there's no time limit. These can be slow, and a
few more tables make them far slower:
- Four or more fact tables whose shared dimensions have keys of several columns, not counting a
  tenant column. One such join of 25 tables took 12 seconds.
- Such a warehouse with a column that's nearly a tenant column, but is missing from one table or
  from the dimensions' keys. 25 tables took 7 to 10 seconds.
- Tables that overlap heavily. 30 that each had a random half of 30 columns took 11 seconds.
- Weights with a common denominator in the thousands. 35 tables that were built to need one took
  18 seconds.
- A cycle that's built to defeat the search for an order. One among 20 tables took 21 seconds.
