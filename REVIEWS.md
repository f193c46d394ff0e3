# Reviews

## 2027-01-07, at 1b41c6e
I found no wrong ceiling, wrong order or panic. Two kinds of warehouse take minutes where a second
would do. Each input below is a Python program that prints the description.

### Bug 1. One more key on a fact table stalls a warehouse with tenants
There are 30 tables, with `tenant` in every table, and in every key but the last one. That key says
that one fact table's own id is unique across tenants.

    sizes = [63409, 58240, 5, 7, 18186, 6484, 3264, 77, 1685, 1700, 1304, 16, 274, 186, 5669,
        94773, 59194, 888, 317, 50, 4, 4, 390, 85, 162]
    facts = [
        (876858909, [0, 4, 5, 6, 7, 8, 9, 12, 14, 16, 20, 23, 24]),
        (8620510, [1, 5, 7, 8, 9, 11, 13, 14, 16, 17, 21]),
        (154266107, [1, 2, 3, 5, 6, 9, 10, 11, 14, 16, 17, 18, 19, 21, 22, 24]),
        (2700774, [0, 3, 7, 11, 12, 14, 15, 16, 19, 20, 22, 23]),
    ]
    print("table tenants 50 rows (tenant) key (tenant)")
    for i, rows in enumerate(sizes):
        print(f"table d{i} {rows} rows (tenant, k{i}) key (tenant, k{i})")
    for i, (rows, ids) in enumerate(facts):
        key = "tenant, " + ", ".join(f"k{j}" for j in ids)
        print(f"table f{i} {rows} rows (id{i}, {key}) key ({key})")
    print("  key (id3)")

- **Right answer:** a report in seconds. Without the last line it takes 0.1 s, and so it does with
  that line but with no `tenant` or `tenants`. Both give the whole join
  1,444,546,512,147,065,445,909,587 rows, and the recommended order a largest ceiling of
  2,374,700,262,314,291,642,704,680. No other table has `id3`, so that key can't change them.
- **What it did:** it had printed nothing after 8 minutes, and held over 5 GB, when I stopped it.
  With such a key on each fact table, 7 of 20 random warehouses of this size ran past 8 s.
- NOTES.md doesn't count this as a tenant column. But README.md warns only of one that's missing
  from a table or from the dimensions' keys, and here it's in all of those.

### Bug 2. A warehouse whose dimensions share lookups takes over a minute
There are 40 tables, with no tenant and no limit: five fact tables, 25 dimensions that are keyed by
one column, and ten small lookups. Up to three dimensions use each lookup, as when customers and
stores are joined on their country.

    sizes = [36, 9, 191, 15, 6, 202, 42736, 12648, 8774, 31, 822, 55, 18, 9, 29, 47167, 16987,
        13487, 12647, 23, 78, 2095, 6216, 22177, 28855]
    lookups = [4, 4, 6, 9, 27, 5, 5, 71, 8, 3]
    users = [[10, 12, 21], [0, 9, 18], [9, 19], [2], [16, 17], [2, 6, 13], [18, 23], [1], [3, 7,
        19], [2, 9, 23]]
    facts = [
        (20796024, [0, 1, 2, 5, 8, 10, 12, 13, 15, 16, 18, 20, 21]),
        (471060288, [0, 1, 4, 5, 6, 9, 11, 14, 15, 16, 17, 18, 21, 23, 24]),
        (115759918, [2, 3, 5, 7, 9, 10, 12, 14, 16, 17, 18, 21, 22]),
        (10983426, [0, 2, 3, 8, 11, 13, 14, 16, 18, 19, 20, 23, 24]),
        (87965618, [4, 9, 11, 13, 14, 15, 17, 19, 20, 22, 23, 24]),
    ]
    for i, rows in enumerate(sizes):
        more = "".join(f", s{j}" for j, ids in enumerate(users) if i in ids)
        print(f"table d{i} {rows} rows (k{i}{more}) key (k{i})")
    for i, rows in enumerate(lookups):
        print(f"table l{i} {rows} rows (s{i}) key (s{i})")
    for i, (rows, ids) in enumerate(facts):
        columns = ", ".join(f"k{j}" for j in ids)
        print(f"table f{i} {rows} rows ({columns}) distinct")

- **Right answer:** a report in seconds. README.md says "a few seconds" for several fact tables that
  share 30 dimensions, and doesn't list this shape as slow. If each lookup is left to its first user
  alone, the whole join's ceiling and the recommended order's largest are the same, and take 1 s.
- **What it did:** it took 98 s and 785 MB. Of 30 random warehouses of this shape, 11 ran past 8 s.
  With four fact tables and eight lookups, 7 of 30 did, and the six that I timed took 14 to 72 s.

### For the owner to decide
README.md names each of these gaps, but they could hurt a user.
- **A tenant column that's missing from the dimensions' keys** is said to take 7 to 10 s for 25
  tables. With 30, there may be no answer. Bug 1's input, without its last line and with each
  dimension keyed by its `k` alone, was also stopped at 8 minutes and 5 GB. Ids that are unique
  across tenants are common. Should this be quick too? While any slow search runs, nothing is
  printed, not even the whole join's ceiling.
- **Columns that are copied from a schema can give a ceiling that's too low for the join that was
  meant.** `table orders 1,000 rows (id, customer_id) key (id)` with
  `table items 50,000 rows (id, order_id) key (id)` is joined on `id`, and gets "at most 1,000 rows".
  The join on `order_id` can have 50,000. Should a bare `id` that keys two tables get a warning?
- **With `--short`, a warning can seem to contradict itself.** Take `a` (x, y) and `b` (y, z), of
  1,001 rows each, and `c` (x, y, z), of 1,000,001, all `distinct`. Their order as listed flags
  "1.01 million  !", under a sentence that says that the tables and the result "stay within 1.01
  million rows". The ticket asks for this, but a client who reads it may be puzzled.

### What I tried
- About 387,000 random joins of three to nine tables, with several keys, limits, tenants, limits per
  tenant, empty tables and many ties. Each recommended order was compared with every order, by the
  printed ceilings. One step of each, of up to five tables, was compared with a separate model in
  floats, unless it had an empty table. All agreed.
- 10,000 reports with `--short --explain` against the same in full, and the edges of its rounding.
- 40,000 descriptions that were cut short or had odd characters put in. Each got a report, or an
  error with a line and no report.
- By hand: keywords as names, sizes of 0, 1, 2^63 - 1 and 2^63, unfinished lines, empty input, a
  folder as the file, and a report piped back in.
- Times for about 1,400 joins of 20 to 40 tables: trees of foreign keys, stars, snowflakes and
  cycles, with and without limits and tenants. The only slow ones besides those above were
  warehouses of 30 tables with a limit on every foreign key, as README.md says.

## 2027-01-07, second review, at 3d620bb
The code is the same as in the review above, and its two bugs are still open. I found no wrong
ceiling, wrong order or panic, but one more kind of warehouse that takes minutes.

### Bug 3. A warehouse takes minutes if its fact tables use different keys of the dimensions
There are 35 tables, with no tenant, limit or shared lookup. Each of 30 dimensions has two keys, an
id and a code such as a SKU. Three fact tables refer to them by id, and two by code, as imported
data often does. This Python program prints the description.

    sizes = [343, 1044, 45598, 393, 609, 1390, 21, 636, 2160, 11705, 8, 73, 8, 13912, 4173, 4,
        83151, 69408, 2771, 1862, 16, 3, 754, 5, 22, 38, 4, 386, 303, 19539]
    facts = [
        (36088791, "id", [0, 5, 6, 10, 12, 13, 14, 15, 16, 20, 24, 25, 26]),
        (15569446, "id", [0, 1, 4, 5, 6, 7, 10, 11, 12, 13, 14, 16, 17, 20, 21, 23, 25, 26, 28,
            29]),
        (818063787, "id", [1, 2, 4, 7, 9, 11, 12, 13, 15, 16, 17, 18, 19, 21, 22, 27]),
        (397719608, "code", [0, 1, 3, 5, 6, 8, 10, 13, 16, 17, 18, 20, 22, 23, 26, 27, 28]),
        (1608156, "code", [0, 4, 5, 7, 8, 9, 10, 12, 13, 14, 17, 19, 24, 26, 27, 28, 29]),
    ]
    for i, rows in enumerate(sizes):
        print(f"table d{i} {rows} rows (id{i}, code{i}) key (id{i}) key (code{i})")
    for i, (rows, kind, ids) in enumerate(facts):
        columns = ", ".join(f"{kind}{j}" for j in ids)
        print(f"table f{i} {rows} rows ({columns}) distinct")

- **Right answer:** a report in seconds. README.md says "a few seconds" for several fact tables that
  share 30 dimensions. It warns of dimensions whose keys have several columns, but each of these has
  one. With `"id"` for all five fact tables, it takes 0.4 s. Both give the whole join
  698,690,856,220,750,938,522 rows, and the recommended order a largest ceiling of
  33,006,598,657,754,556,320,640.
- **What it did:** it took 276 s and 2.2 GB. Of 40 random warehouses of this shape, 9 ran past 8 s,
  and two more that I timed took 218 and 272 s. With only one fact table by code, 5 of 40 took 10 to
  52 s. With 30 tables, six of them fact tables, and each shared dimension used by code in one of
  those, 16 of 40 ran past 8 s. The five that I timed took 38 to 209 s.

### For the owner to decide
README.md names these gaps, or ones much like them, but they could hurt a user.
- **Looking up each tenant's plan turns 0.1 s into nearly 9 minutes.** Take Bug 1's input without
  its last line, and give `tenants` a column `plan`. That still takes 0.1 s. Add
  `table plans 4 rows (plan) key (plan)`, and it takes 520 s and 5.7 GB, for the same two ceilings.
  README.md says that a tenant column that's missing from one table took 7 to 10 s for 25 tables. But
  a lookup that all tenants share, such as plans or currencies, is common. Should it be quick too?
- **Limits on the dimensions can be slow, even with none on a fact table.** I took 20 warehouses of
  29 tables, in which every order's largest ceiling is above the whole join's. About two dimensions
  in five got a lookup of their own, and a limit on its column. Four of them, now of 41 to 44
  tables, took 9 to 36 s. Without the limits, none took over 2 s. README.md warns only of a limit on
  every foreign key.

### What I tried
- About 200,000 joins of up to 12 tables, with twin dimensions, several keys, limits, and up to two
  tenant columns. Each recommended order was compared with the best of all orders, worked out from
  the printed ceilings of every set of tables. 4,300 had ten tables or more. Half of the joins were
  bred, by small changes, to have few good orders. All agreed.
- About 17,000 larger joins, most of 16 to 30 tables. Shuffling the tables and columns never changed
  the whole join's ceiling or the recommended order's largest, and one more limit never raised them.
- Times for about 3,000 joins, most of 20 to 40 tables: ids beside natural keys, link tables, nested
  keys, tables of 200 columns, cycles with child tables, bridge tables, round sizes, an empty table,
  and limits per tenant. Only the shapes above, and those in the first review, ran past 8 s. Bug 1
  also happens when the extra key is on a dimension.
- By hand: links, a named pipe that's written in two parts, `/dev/stdin`, odd file names, closed
  input and output, a full disk, repeated options, the same description twice, UTF-16, other
  countries' ways of writing numbers, and names in wide scripts.
- I didn't go through README.md's proved list again, since the issue says to skip that.
