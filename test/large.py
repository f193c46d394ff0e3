#!/usr/bin/env python3
"""Runs large joins through the built program: some with known ceilings, and random warehouses."""
import os
import random
import re
import subprocess
import time

import warehouses


def table(name, rows, columns, keys="distinct"):
    return f"table {name} {rows} rows ({', '.join(columns)}) {keys}\n"


def report_on(tables, seconds=120):
    return subprocess.check_output(
        [os.environ["PROGRAM"]], input="".join(map(str, tables)), encoding="utf-8", timeout=seconds
    )


def expect_ceiling(tables, ceiling):
    report = report_on(tables)
    assert report.startswith(f"The join has at most {ceiling:,} rows"), report[:200]
    assert "Recommended order" in report


# A fact table with 200 lookups.
keys = [f"k{i}" for i in range(200)]
lookups = [table(f"by_{key}", 10 + i, [key], f"key ({key})") for i, key in enumerate(keys)]
expect_ceiling([table("facts", 10**9, ["id"] + keys, "key (id)")] + lookups, 10**9)

# A cycle of 41 tables, of nearly the largest size. Each gets a weight of 1/2.
side = 3_037_000_499
expect_ceiling([table(f"t{i}", side**2, [f"c{i}", f"c{(i + 1) % 41}"]) for i in range(41)], side**41)

# Every pair of 10 columns.
pairs = [(i, j) for i in range(10) for j in range(i)]
expect_ceiling([table(f"t{i}_{j}", 10**6, [f"c{i}", f"c{j}"]) for i, j in pairs], 10**30)

# Twenty tables that each lack one of twenty columns. Each gets a weight of 1/19.
expect_ceiling(
    [table(f"t{i}", 3**19, [f"c{j}" for j in range(20) if j != i]) for i in range(20)], 3**20
)

# Twenty tables of 100 columns, all of which are in their keys.
expect_ceiling(
    [table(f"t{i}", 1000, ["shared"] + [f"c{i}_{j}" for j in range(99)]) for i in range(20)], 10**60
)

# Four fact tables that share 21 dimensions, whose cross products are too many to try.
dimension_sizes = [383, 151, 13, 25091, 3, 578, 34861, 7, 986, 1883, 4]
dimension_sizes += [160, 4630, 342, 5791, 16, 37, 9, 600, 45418, 1435]
facts = [
    (434_629_865, [0, 4, 5, 6, 8, 11, 12, 13, 14, 15, 16, 18, 20]),
    (1_796_841, [0, 1, 4, 5, 8, 9, 11, 13, 15, 16, 17, 18, 20]),
    (986_036_092, [2, 6, 7, 9, 10, 13, 14, 17, 18, 19]),
    (908_270_025, [0, 3, 4, 6, 7, 11, 13, 15, 19]),
]
assert "is 74,855,315,835,059,147,355,719 rows, and no order's is lower" in report_on(
    [table(f"d{i}", rows, [f"k{i}"], f"key (k{i})") for i, rows in enumerate(dimension_sizes)]
    + [table(f"f{i}", rows, [f"k{j}" for j in ids]) for i, (rows, ids) in enumerate(facts)],
    seconds=15,
)

# The same shape, with a tenant in every table and every key, and then with a table of tenants too.
dimension_sizes = [602797, 548450, 19, 26, 150485, 47846, 22317, 347, 10708, 10814, 8054]
dimension_sizes += [61, 1423, 928, 41215, 942101, 558441, 5258, 1675, 219, 15]
facts = [
    (479_418_302, [0, 1, 3, 4, 5, 8, 10, 11, 12, 13, 14, 16, 19, 20]),
    (312_301_067, [1, 5, 7, 9, 11, 13, 17]),
    (744_877_977, [0, 2, 6, 10, 11, 12, 14, 15, 17, 18, 20]),
    (1_500_640, [3, 6, 7, 8, 11, 13, 15, 18, 19]),
]
warehouse = [
    table(f"d{i}", rows, ["tenant", f"c{i}"], f"key (tenant, c{i})")
    for i, rows in enumerate(dimension_sizes)
]
for i, (rows, ids) in enumerate(facts):
    warehouse.append(table(f"f{i}", rows, ["tenant"] + [f"c{j}" for j in ids]))
for tenants in [], [table("tenants", 8, ["tenant"], "key (tenant)")]:
    report = report_on(warehouse + tenants, seconds=5)
    assert report.startswith("The join has at most 128,396,194,751,486,397,492,968 rows")
    assert "is 349,088,161,262,533,405,433,760 rows, and no order's is lower" in report


def ceilings_in(report):
    """The whole join's ceiling, and the recommended order's largest."""
    patterns = r"The join has at most ([\d,]+)", r"Recommended order.*\n.* is ([\d,]+) row"
    return [re.search(pattern, report)[1] for pattern in patterns]


# Each is another way to build the same warehouse, so it changes neither of its two ceilings.
variations = [
    warehouses.with_shared_lookups,
    warehouses.with_spare_keys,
    warehouses.with_codes,
    warehouses.with_tenants_in_some_keys,
]

# The slowest takes about a second, so the limits only catch a search that has gone exponential.
for seed in range(60):
    rng = random.Random(seed)
    warehouse = warehouses.random_warehouse(rng, 25 + seed % 16)
    start = time.monotonic()
    expected = ceilings_in(report_on(warehouse, seconds=30))
    limit = 5 + 5 * (time.monotonic() - start)

    shared = warehouses.with_tenants_in_every_key(seed, warehouse)
    assert ceilings_in(report_on(shared, seconds=limit)) == expected, seed

    combined = warehouse
    for vary in variations:
        assert ceilings_in(report_on(vary(rng, warehouse), seconds=limit)) == expected, (seed, vary)
        combined = vary(rng, combined)
    assert ceilings_in(report_on(combined, seconds=limit)) == expected, seed

# Twenty tables with a limit on every foreign key.
schema = """
table t0 359621 rows (id0) distinct
table t1 31308976 rows (id1, id0) key (id1) at most 2602 rows per (id0)
table t2 3598 rows (id2, id1) key (id2) at most 50 rows per (id1)
table t3 24143 rows (id3, id2, id1) key (id3) at most 89 rows per (id2) at most 47 rows per (id1)
table t4 904 rows (id4, id0) key (id4) at most 5 rows per (id0)
table t5 68626 rows (id5, id2) key (id5) at most 843 rows per (id2)
table t6 46529 rows (id3, id4) distinct at most 86 rows per (id3) at most 439 rows per (id4)
table t7 33642 rows (id5, id2) distinct at most 30 rows per (id5) at most 202 rows per (id2)
table t8 13753188 rows (id8, id5, id0) key (id8)
  at most 6859 rows per (id5) at most 1657 rows per (id0)
table t9 857170 rows (id9, id5) key (id9) at most 618 rows per (id5)
table t10 240 rows (id10, id4, id0) key (id10) at most 50 rows per (id4) at most 41 rows per (id0)
table t11 5798 rows (id11, id0) key (id11) at most 44 rows per (id0)
table t12 486625 rows (id12, id11) key (id12) at most 3063 rows per (id11)
table t13 107776 rows (id10, id4) distinct at most 7574 rows per (id10) at most 3671 rows per (id4)
table t14 5619 rows (id14, id8) key (id14) at most 36 rows per (id8)
table t15 56488046 rows (id15, id5, id14) key (id15)
  at most 16573 rows per (id5) at most 271066 rows per (id14)
table t16 68754330 rows (id16, id11) key (id16) at most 178141 rows per (id11)
table t17 42138 rows (id17, id4) key (id17) at most 772 rows per (id4)
table t18 30992 rows (id0, id15) distinct at most 3 rows per (id0) at most 33 rows per (id15)
table t19 1190387 rows (id9, id5) distinct at most 50 rows per (id9) at most 54 rows per (id5)
"""
assert ceilings_in(report_on([schema], seconds=5)) == ["20,891,630,312,016,183,000"] * 2

# Warehouses of twenty tables with as many limits, and then with a tenant in each of them too.
for seed in range(40):
    rng = random.Random(seed)
    warehouse = [warehouses.with_random_limits(rng, each) for each in warehouses.random_warehouse(rng, 20)]
    expected = ceilings_in(report_on(warehouse, seconds=10))

    shared = warehouses.with_tenants_in_every_key(seed, warehouse)
    assert ceilings_in(report_on(shared, seconds=10)) == expected, seed

# Warehouses in which no tenant has more than half of a table.
for seed in range(60):
    shared = [
        warehouses.with_limit_per_tenant(each)
        for each in warehouses.random_warehouse(random.Random(seed), 25 + seed % 6)
    ]
    tenants = [table("tenants", 50, ["tenant"], "key (tenant)")] * (seed % 2)
    assert "Recommended order" in report_on(shared + tenants, seconds=15)

# A tenant that's missing from one fact table's second key, and then from every dimension's key.
dimension_sizes = [63409, 58240, 5, 7, 18186, 6484, 3264, 77, 1685, 1700, 1304, 16, 274, 186, 5669]
dimension_sizes += [94773, 59194, 888, 317, 50, 4, 4, 390, 85, 162]
facts = [
    (876_858_909, [0, 4, 5, 6, 7, 8, 9, 12, 14, 16, 20, 23, 24]),
    (8_620_510, [1, 5, 7, 8, 9, 11, 13, 14, 16, 17, 21]),
    (154_266_107, [1, 2, 3, 5, 6, 9, 10, 11, 14, 16, 17, 18, 19, 21, 22, 24]),
    (2_700_774, [0, 3, 7, 11, 12, 14, 15, 16, 19, 20, 22, 23]),
]
for in_key, last_key in ("tenant, ", "key (id3)"), ("", ""):
    warehouse = [table("tenants", 50, ["tenant"], "key (tenant)")]
    for i, rows in enumerate(dimension_sizes):
        warehouse.append(table(f"d{i}", rows, ["tenant", f"k{i}"], f"key ({in_key}k{i})"))
    for i, (rows, ids) in enumerate(facts):
        key = ["tenant"] + [f"k{j}" for j in ids]
        warehouse.append(table(f"f{i}", rows, [f"id{i}"] + key, f"key ({', '.join(key)})"))
    assert ceilings_in(report_on(warehouse + [last_key], seconds=10)) == [
        "1,444,546,512,147,065,445,909,587",
        "2,374,700,262,314,291,642,704,680",
    ]

# Three fact tables refer to the dimensions by id, and two by code.
dimension_sizes = [343, 1044, 45598, 393, 609, 1390, 21, 636, 2160, 11705, 8, 73, 8, 13912, 4173]
dimension_sizes += [4, 83151, 69408, 2771, 1862, 16, 3, 754, 5, 22, 38, 4, 386, 303, 19539]
facts = [
    (36_088_791, [0, 5, 6, 10, 12, 13, 14, 15, 16, 20, 24, 25, 26]),
    (15_569_446, [0, 1, 4, 5, 6, 7, 10, 11, 12, 13, 14, 16, 17, 20, 21, 23, 25, 26, 28, 29]),
    (818_063_787, [1, 2, 4, 7, 9, 11, 12, 13, 15, 16, 17, 18, 19, 21, 22, 27]),
    (397_719_608, [0, 1, 3, 5, 6, 8, 10, 13, 16, 17, 18, 20, 22, 23, 26, 27, 28]),
    (1_608_156, [0, 4, 5, 7, 8, 9, 10, 12, 13, 14, 17, 19, 24, 26, 27, 28, 29]),
]
warehouse = [
    table(f"d{i}", rows, [f"id{i}", f"code{i}"], f"key (id{i}) key (code{i})")
    for i, rows in enumerate(dimension_sizes)
]
for i, (rows, ids) in enumerate(facts):
    warehouse.append(table(f"f{i}", rows, [f"id{j}" if i < 3 else f"code{j}" for j in ids]))
assert ceilings_in(report_on(warehouse, seconds=10)) == [
    "698,690,856,220,750,938,522",
    "33,006,598,657,754,556,320,640",
]

# Up to three dimensions share each of ten lookups.
dimension_sizes = [36, 9, 191, 15, 6, 202, 42736, 12648, 8774, 31, 822, 55, 18, 9, 29, 47167]
dimension_sizes += [16987, 13487, 12647, 23, 78, 2095, 6216, 22177, 28855]
lookups = [(4, [10, 12, 21]), (4, [0, 9, 18]), (6, [9, 19]), (9, [2]), (27, [16, 17])]
lookups += [(5, [2, 6, 13]), (5, [18, 23]), (71, [1]), (8, [3, 7, 19]), (3, [2, 9, 23])]
facts = [
    (20_796_024, [0, 1, 2, 5, 8, 10, 12, 13, 15, 16, 18, 20, 21]),
    (471_060_288, [0, 1, 4, 5, 6, 9, 11, 14, 15, 16, 17, 18, 21, 23, 24]),
    (115_759_918, [2, 3, 5, 7, 9, 10, 12, 14, 16, 17, 18, 21, 22]),
    (10_983_426, [0, 2, 3, 8, 11, 13, 14, 16, 18, 19, 20, 23, 24]),
    (87_965_618, [4, 9, 11, 13, 14, 15, 17, 19, 20, 22, 23, 24]),
]
warehouse = []
for i, rows in enumerate(dimension_sizes):
    columns = [f"s{j}" for j, (_, ids) in enumerate(lookups) if i in ids]
    warehouse.append(table(f"d{i}", rows, [f"k{i}"] + columns, f"key (k{i})"))
for i, (rows, _) in enumerate(lookups):
    warehouse.append(table(f"l{i}", rows, [f"s{i}"], f"key (s{i})"))
for i, (rows, ids) in enumerate(facts):
    warehouse.append(table(f"f{i}", rows, [f"k{j}" for j in ids]))
assert ceilings_in(report_on(warehouse, seconds=10)) == [
    "31,723,732,435,625,931,027,570",
    "53,863,718,593,181,742,181,010",
]

# The same, with each dimension called `distinct` as well, which its key already implies.
restated = [each + "distinct\n" for each in warehouse[:25]] + warehouse[25:]
assert ceilings_in(report_on(restated, seconds=10)) == ceilings_in(report_on(warehouse))
