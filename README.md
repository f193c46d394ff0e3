# joinbound

How big can this join get? `joinbound` answers that when you know a database's table sizes and keys,
but can't see its rows. It proves a ceiling on the rows of a join, and on each step along the way.
It recommends the order whose largest ceiling is lowest, and flags orders that could balloon.

## An example
The file examples/follows.join describes three tables, and asks about one order of joining them.

```
# Who likes a post by someone they follow?
table follows 2,000,000 rows (reader, author) distinct
table likes   5,000,000 rows (reader, post) distinct
table posts     800,000 rows (post, author) key (post)

order follows, likes, posts
```

Build the program, and run it on that file:

```
stet release -o out/joinbound
out/joinbound examples/follows.join
```

It prints this report:

```
The join has at most 5,000,000 rows.

  Table         Rows  Weight
  follows  2,000,000  0
  likes    5,000,000  1
  posts      800,000  0

  Column  In              Accounted for
  reader  follows, likes  covered: likes 1
  author  follows, posts  determined by the key (post) of posts
  post    likes, posts    covered: likes 1

Recommended order: likes, posts, follows
Its largest ceiling is 5,000,000 rows, and no order's is lower.

  Step             Ceiling    Weights
  likes + posts  5,000,000    likes 1
  + follows      5,000,000    likes 1

Your order: follows, likes, posts
Its largest ceiling is 10,000,000,000,000 rows, where the recommended order's is 5,000,000.
It could balloon at !, though the tables and the final result stay within 5,000,000 rows.

  Step                        Ceiling     Weights
  follows + likes  10,000,000,000,000  !  follows 1, likes 1
  + posts                   5,000,000     likes 1

Any order that starts with one of these could balloon.

  Step                        Ceiling     Weights
  follows + likes  10,000,000,000,000  !  follows 1, likes 1
  follows + posts   1,600,000,000,000  !  follows 1, posts 1
```

So the join can't have more than 5,000,000 rows. Starting with `follows` and `likes` could make ten
trillion on the way there, and the recommended order never goes above five million.

With no file, the program reads standard input. `--explain` accounts for the columns of every step,
and `--short` writes big ceilings as in "4.8 trillion".

## Describing a join
Give each table a name, a size, its columns, and any keys and limits.

- **Tables are joined on every column whose name they share.** So give `posts.id` and
  `likes.post_id` one name, and keep two unrelated `name` columns apart, as in `users.name`. You only
  need the columns that are joined, or in a key or a limit. To use a table twice, describe it under
  two names.
- Two columns that differ only in case, such as `Customer_ID` and `customer_id`, are a mistake. Spell
  them alike to join them, or rename one.
- It's a mistake for a column called just `id`, `ID`, `Id` or `iD` to be, by itself, a key of two
  tables. Rename one to keep them apart, or both to join them. A limit of 1 on it counts as that key,
  and so does `distinct` where it's the only column. **Only this slip is caught.** Any other name
  that's shared by accident is joined on, as is an `id` that keys only one table by itself, and the
  ceiling may then be too low for the join that you meant.
- A size is the most rows that the table has. Use a true count or an overestimate.
- `key (a, b)` says that no two rows agree on both a and b. A table may have several keys. A UNIQUE
  column that can be NULL isn't one, since NULLs repeat.
- `distinct` says that no two rows agree on all the listed columns. With no `key` and no `distinct`,
  rows may repeat, and the ceilings allow for that.
- `at most 5 rows per (a, b)` is a limit. It says that no more than five rows, counting repeats,
  agree on both a and b. A table may have several among its keys. A limit of 1 is a key.
- Each `order` line asks about an order of your own, and has to name every table once. With none,
  the report checks the order in which the tables are listed.

## Reading the report
The report begins with the whole join's ceiling, which is the product of the sizes, each raised to
its table's weight. Weights may be fractions, as they are for examples/triangle.join:

    The join has at most 94,868,329 rows: 40,000^(1/2) × 900,000^(1/2) × 250,000^(1/2), rounded down.

Each column is then accounted for. Either the weights of its tables add up to at least 1, or a key
determines it from such columns. A weight that's marked "through keys" belongs to a table whose row
determines the column without having it. `--explain` shows this for every step too.

Then come the orders, with a ceiling for each step. An order adds one table at a time, and may have
cross products. A step could balloon, and gets a `!`, if its ceiling is above both the whole join's
and the size of the largest table. That's judged by the ceilings in full, which are rounded down.

A ceiling is a worst case, and not an estimate. With keys of several columns, it may be higher than
any data can reach. Plans that join two intermediate results aren't considered, and one may stay
small even where every order could balloon.

The exit code is 0 for a report, even with flags, 1 for a mistake in the description, 2 for a wrong
option or a file that can't be read, 3 if output was lost, and 141 if its reader closed the pipe.
It's 4 if the search for weights meets an exponent above 2^31, even on its way to simpler ones.

## Short ceilings
`--short` writes a ceiling of 1,000,000 or more with three significant digits. It always rounds up,
so that the number is still a ceiling.

| In full | Short |
|-|-|
| 999,999 | 999,999 |
| 1,234,000 | 1.24 million |
| 999,600,000 | 1 billion |
| 4,800,000,000,000 | 4.8 trillion |
| 1,250,000,000,000,000 | 1.25e15 |

Sizes and limits stay in full in the formula and under Rows. So do two ceilings that a sentence
compares, if their short forms would be the same. The orders, verdicts and flags go by the ceilings
in full, so a step with a `!` may look no larger than the final result. It works with `--explain`.

## Limits
Without its limit, examples/payments.join would get a ceiling of 4,800,000,000,000 rows:

    table items    4,000,000 rows (item_id, order_id) key (item_id)
    table payments 1,200,000 rows (payment_id, order_id) key (payment_id)
      at most 5 rows per (order_id)

    The join has at most 20,000,000 rows: 4,000,000 × 5.

This query measures that limit. It counts the rows whose `order_id` is NULL as one more group.

    SELECT MAX(n) FROM (SELECT COUNT(*) AS n FROM payments GROUP BY order_id) counts;

Number the payments of each order from 1 up, and call that a row's place. The place and `order_id`
make a key, and there are only five places. The report calls the limit `payments per (order_id)`,
and gives it a weight, which counts toward that place alone:

    payment_id            payments  determined by (order_id) and the place in payments
    (place per order_id)  payments  covered: payments per (order_id) 1

- **A ceiling is only as true as the limits that it uses,** which are those with a weight above 0.
  A database doesn't enforce them, so one that you measure today may be wrong tomorrow. A ceiling
  that would be as low without limits uses none.
- **A ceiling may be looser than the limits allow.** It's the lowest that any weights give, but
  there may be no data that reaches it.

## What you can rely on
The proofs are about the numbers, orders and reasons that the program works out. Reading your
description and writing the report are only tested, and nothing proves that a run finishes.

### Proved
- No data that respects the sizes, keys and limits gives the whole join, or any step in the report,
  more rows than its ceiling, even if the tables with no key repeat rows. src/guarantee.stet states
  this in terms of rows, for inner joins on equal columns.
- Each ceiling is exactly the sizes and limits raised to its weights, rounded down.
- The rounding for `--short` never lowers a ceiling. It goes up no further than it must to reach
  three significant digits, and only a ceiling below 1,000,000 has no short form. Writing the
  rounded number with its unit or power of ten is only tested.
- The comparison that ranks steps and orders by their ceilings is exact, even where two round down
  to the same number. The search for weights also has a quicker comparison, which is only tested.
- Where a column is called covered, the listed weights count toward it and add up to at least 1.
  Where it's called determined, a table with that column really has the key or the limit that's
  named. Such reasons never go in a circle.
- Every order in the report, including the recommended one, names each table once, and each of its
  steps has a ceiling for the tables joined so far. With two tables or more, every `order` line is
  reported on.
- An order's largest ceiling is that of one of its steps, and none of its steps has a higher one.
- A step counts as one that could balloon exactly when its ceiling is above every table's size and
  the whole join's ceiling. The list of first steps that could balloon has every such pair of tables
  that share a column, and no others.
- A join never has two columns that differ only in case, and a column is refused for its case only
  if it clashes with another. Which names count as differing only in case is only tested.
- A join never has an `id` that is, by itself, a key of two tables, and the check for one finds
  nothing else. That `distinct` and a limit of 1 are read as keys is only tested.

### Checked on every run
The program checks that a ceiling's weights cover every column in full, or leave it to a key, and
that each limit that it uses belongs to one of its tables. It would stop before it printed a ceiling
that didn't pass. The proofs about rows and reasons rest on this check, and so don't trust the
search for weights. A ceiling with limits is also compared with the best that was found without
them, and is kept only if it's lower.

### Only tested
- No other weights give a lower ceiling. Random joins of up to eight tables are compared with a
  model that tries every candidate (src/model.tests). With limits, joins of five tables are compared
  with the model, and joins of nine with the search that's used without limits. The search's quicker
  comparison uses logarithms where the answer is far from a tie, and integer powers otherwise.
- Adding a limit, or lowering one, never raises a ceiling. A limit whose weight is 0 is in none of a
  ceiling's reasons.
- No other order has a lower largest ceiling than the recommended one. The report's "no order's is
  lower" and "Like every order" both rely on this. The tests try every order of random joins, with
  and without tenant columns and limits. The largest of these joins have seven to nine tables,
  depending on the kind, and the narrower search that larger joins may need is tried on them too.
  Warehouses of 25 to 40 tables have to keep their ceilings when they're given tenants, more keys or
  shared lookups.
- The description is read as it's written, and an error names the line of the mistake. Every letter
  in Unicode is tried against its other case.
- The report says what was worked out, with each `!` in its place and the worst first step listed
  first. Random reports are read back: their weights and reasons are checked against the
  description, their flags against the model, and their ceilings against rows that SQLite joins.
- `--short` changes nothing but how ceilings are written. Random reports are compared, line by line,
  with the same reports in full.
- The exit codes are the ones listed above.

## How long it takes
Typical joins of 40 tables take under a second, and so does a fact table with 200 lookups. So do
several fact tables that share 30 dimensions, even if they use different keys of those, the keys
have several columns, or the dimensions share lookups. A tenant column, which is one that's in every
table, adds next to nothing, whichever keys it's in, unless a limit is on it alone. A table of
tenants adds next to nothing too. With a limit on every foreign key, typical joins of 20 tables take
under a second.

But the searches are exact, and exponential at worst, and there's no time limit. Nothing is printed
until they end. These shapes are still slow, and a few more tables make them far slower:
- A warehouse can stall if its tenant column is missing from a table, such as a lookup of plans or
  countries. Of 48 with 30 to 43 tables, 15 ran past 20 seconds. One of 31 tables was stopped after
  9 minutes, with 5 GB in use.
- Several fact tables that share many dimensions can be slow with a limit on every foreign key. With
  tight limits, 7 of 18 with 30 tables took over 5 seconds, and half of those with 40 ran past 20.
- A warehouse can be slow if the columns of the dimensions' lookups are also in other tables' keys
  or limits. With such columns in the fact tables' keys, the slowest of 60 with about 40 tables took
  21 seconds. With limits on them in the dimensions, the slowest of 60 took 12 seconds. With a
  second table for some lookups, the slowest of 400 took 4 seconds.
- One table with very many limits takes longer. A fact table with 50 lookups and a limit for each
  took under a second, and ones with 100 took up to 8 seconds.
- Tables that overlap heavily need weights with large denominators. Thirty of one size that each had
  a random half of 30 columns took up to 5 seconds. With 35, the exit code may be 4.
- A cycle can be built to defeat the search for an order. A triangle beside a chain of tiny tables
  took 5 seconds with 20 tables, and 24 with 22.
