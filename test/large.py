#!/usr/bin/env python3
"""Runs large joins through the built program: some with known ceilings, and random warehouses.

The time limits only catch a search that has gone exponential. To run one check, pass -k WORD.
"""
import os
import random
import re
import subprocess
import time
import unittest
from dataclasses import replace

import warehouses
from warehouses import Table, distinct_table, fixed_warehouse, keyed_table, random_warehouse
from warehouses import tenants_table, with_column, with_key, with_stand_ins, with_tenant


def report_on(tables, seconds):
    description = "".join(map(str, tables))
    return subprocess.check_output(
        [os.environ["PROGRAM"]], input=description, encoding="utf-8", timeout=seconds
    )


def ceilings_of(tables, seconds=120):
    """The whole join's ceiling, and the recommended order's largest."""
    report = report_on(tables, seconds)
    whole = re.match(r"The join has at most ([\d,]+) row", report)
    peak = re.search(r"Recommended order.*\n.* is ([\d,]+) rows?, and no order's is lower", report)
    assert whole and peak, report[:200]
    return int(whole[1].replace(",", "")), int(peak[1].replace(",", ""))


class RegularShapes(unittest.TestCase):
    """Joins whose whole ceiling can be worked out by hand."""

    def expect_ceiling(self, tables, expected):
        whole, _ = ceilings_of(tables)
        self.assertEqual(whole, expected)

    def test_a_fact_table_with_200_lookups(self):
        keys = [f"k{i}" for i in range(200)]
        lookups = [keyed_table(f"by_{key}", 10 + i, [key]) for i, key in enumerate(keys)]
        self.expect_ceiling([keyed_table("facts", 10**9, ["id"] + keys)] + lookups, 10**9)

    def test_a_cycle_of_41_tables_of_nearly_the_largest_size(self):
        # Each gets a weight of 1/2.
        side = 3_037_000_499
        lists = [[f"c{i}", f"c{(i + 1) % 41}"] for i in range(41)]
        tables = [distinct_table(f"t{i}", side**2, columns) for i, columns in enumerate(lists)]
        self.expect_ceiling(tables, side**41)

    def test_every_pair_of_10_columns(self):
        pairs = [(i, j) for i in range(10) for j in range(i)]
        tables = [distinct_table(f"t{i}_{j}", 10**6, [f"c{i}", f"c{j}"]) for i, j in pairs]
        self.expect_ceiling(tables, 10**30)

    def test_20_tables_that_each_lack_one_of_20_columns(self):
        # Each gets a weight of 1/19.
        lists = [[f"c{j}" for j in range(20) if j != i] for i in range(20)]
        tables = [distinct_table(f"t{i}", 3**19, columns) for i, columns in enumerate(lists)]
        self.expect_ceiling(tables, 3**20)

    def test_20_tables_with_100_columns_in_their_keys(self):
        lists = [["shared"] + [f"c{i}_{j}" for j in range(99)] for i in range(20)]
        tables = [distinct_table(f"t{i}", 1000, columns) for i, columns in enumerate(lists)]
        self.expect_ceiling(tables, 10**60)


SCHEMA_WITH_LIMITS = """
table t0 359621 rows (id0) distinct
table t1 31308976 rows (id1, id0) key (id1) at most 2602 rows per (id0)
table t2 3598 rows (id2, id1) key (id2) at most 50 rows per (id1)
table t3 24143 rows (id3, id2, id1) key (id3) at most 89 rows per (id2) at most 47 rows per (id1)
table t4 904 rows (id4, id0) key (id4) at most 5 rows per (id0)
table t5 68626 rows (id5, id2) key (id5) at most 843 rows per (id2)
table t6 46529 rows (id3, id4) distinct at most 86 rows per (id3) at most 439 rows per (id4)
table t7 33642 rows (id5, id2) distinct at most 30 rows per (id5) at most 202 rows per (id2)
table t8 13753188 rows (id8, id5, id0) key (id8)
  at most 6859 rows per (id5) at most 1657 rows per (id0)
table t9 857170 rows (id9, id5) key (id9) at most 618 rows per (id5)
table t10 240 rows (id10, id4, id0) key (id10) at most 50 rows per (id4) at most 41 rows per (id0)
table t11 5798 rows (id11, id0) key (id11) at most 44 rows per (id0)
table t12 486625 rows (id12, id11) key (id12) at most 3063 rows per (id11)
table t13 107776 rows (id10, id4) distinct at most 7574 rows per (id10) at most 3671 rows per (id4)
table t14 5619 rows (id14, id8) key (id14) at most 36 rows per (id8)
table t15 56488046 rows (id15, id5, id14) key (id15)
  at most 16573 rows per (id5) at most 271066 rows per (id14)
table t16 68754330 rows (id16, id11) key (id16) at most 178141 rows per (id11)
table t17 42138 rows (id17, id4) key (id17) at most 772 rows per (id4)
table t18 30992 rows (id0, id15) distinct at most 3 rows per (id0) at most 33 rows per (id15)
table t19 1190387 rows (id9, id5) distinct at most 50 rows per (id9) at most 54 rows per (id5)
"""


class HardCases(unittest.TestCase):
    """Joins with known ceilings, in shapes that can stall a search."""

    def test_dimensions_whose_cross_products_are_too_many_to_try(self):
        dimensions, facts = fixed_warehouse(
            [383, 151, 13, 25091, 3, 578, 34861, 7, 986, 1883, 4]
            + [160, 4630, 342, 5791, 16, 37, 9, 600, 45418, 1435],
            [
                (434_629_865, [0, 4, 5, 6, 8, 11, 12, 13, 14, 15, 16, 18, 20]),
                (1_796_841, [0, 1, 4, 5, 8, 9, 11, 13, 15, 16, 17, 18, 20]),
                (986_036_092, [2, 6, 7, 9, 10, 13, 14, 17, 18, 19]),
                (908_270_025, [0, 3, 4, 6, 7, 11, 13, 15, 19]),
            ],
        )
        _, peak = ceilings_of(dimensions + facts, seconds=15)
        self.assertEqual(peak, 74_855_315_835_059_147_355_719)

    def test_a_tenant_in_every_key_with_or_without_a_table_of_tenants(self):
        dimensions, facts = fixed_warehouse(
            [602797, 548450, 19, 26, 150485, 47846, 22317, 347, 10708, 10814, 8054]
            + [61, 1423, 928, 41215, 942101, 558441, 5258, 1675, 219, 15],
            [
                (479_418_302, [0, 1, 3, 4, 5, 8, 10, 11, 12, 13, 14, 16, 19, 20]),
                (312_301_067, [1, 5, 7, 9, 11, 13, 17]),
                (744_877_977, [0, 2, 6, 10, 11, 12, 14, 15, 17, 18, 20]),
                (1_500_640, [3, 6, 7, 8, 11, 13, 15, 18, 19]),
            ],
        )
        tables = [with_tenant(table) for table in dimensions + facts]
        expected = 128_396_194_751_486_397_492_968, 349_088_161_262_533_405_433_760
        self.assertEqual(ceilings_of(tables, seconds=5), expected)
        self.assertEqual(ceilings_of(tables + [tenants_table(8)], seconds=5), expected)

    def test_a_tenant_that_some_keys_lack(self):
        dimensions, facts = fixed_warehouse(
            [63409, 58240, 5, 7, 18186, 6484, 3264, 77, 1685, 1700, 1304, 16, 274, 186, 5669]
            + [94773, 59194, 888, 317, 50, 4, 4, 390, 85, 162],
            [
                (876_858_909, [0, 4, 5, 6, 7, 8, 9, 12, 14, 16, 20, 23, 24]),
                (8_620_510, [1, 5, 7, 8, 9, 11, 13, 14, 16, 17, 21]),
                (154_266_107, [1, 2, 3, 5, 6, 9, 10, 11, 14, 16, 17, 18, 19, 21, 22, 24]),
                (2_700_774, [0, 3, 7, 11, 12, 14, 15, 16, 19, 20, 22, 23]),
            ],
        )
        facts = [
            Table(table.name, table.rows, [f"id{i}"] + table.columns, keys=[table.columns])
            for i, table in enumerate(map(with_tenant, facts))
        ]
        expected = 1_444_546_512_147_065_445_909_587, 2_374_700_262_314_291_642_704_680

        with self.subTest("one fact table's second key"):
            tables = [with_tenant(table) for table in dimensions]
            tables += facts[:3] + [with_key(facts[3], ["id3"])]
            self.assertEqual(ceilings_of([tenants_table(50)] + tables, seconds=10), expected)

        with self.subTest("every dimension's key"):
            tables = [with_tenant(table, in_keys=False) for table in dimensions] + facts
            self.assertEqual(ceilings_of([tenants_table(50)] + tables, seconds=10), expected)

    def test_three_fact_tables_use_ids_and_two_use_codes(self):
        dimensions, facts = fixed_warehouse(
            [343, 1044, 45598, 393, 609, 1390, 21, 636, 2160, 11705, 8, 73, 8, 13912, 4173]
            + [4, 83151, 69408, 2771, 1862, 16, 3, 754, 5, 22, 38, 4, 386, 303, 19539],
            [
                (36_088_791, [0, 5, 6, 10, 12, 13, 14, 15, 16, 20, 24, 25, 26]),
                (
                    15_569_446,
                    [0, 1, 4, 5, 6, 7, 10, 11, 12, 13, 14, 16, 17, 20, 21, 23, 25, 26, 28, 29],
                ),
                (818_063_787, [1, 2, 4, 7, 9, 11, 12, 13, 15, 16, 17, 18, 19, 21, 22, 27]),
                (397_719_608, [0, 1, 3, 5, 6, 8, 10, 13, 16, 17, 18, 20, 22, 23, 26, 27, 28]),
                (1_608_156, [0, 4, 5, 7, 8, 9, 10, 12, 13, 14, 17, 19, 24, 26, 27, 28, 29]),
            ],
        )
        tables = [
            with_key(with_column(table, f"code{i}"), [f"code{i}"])
            for i, table in enumerate(dimensions)
        ]
        codes = {f"k{i}": [f"code{i}"] for i in range(len(dimensions))}
        tables += facts[:3] + [with_stand_ins(table, codes) for table in facts[3:]]
        expected = 698_690_856_220_750_938_522, 33_006_598_657_754_556_320_640
        self.assertEqual(ceilings_of(tables, seconds=10), expected)

    def test_up_to_three_dimensions_share_each_of_ten_lookups(self):
        dimensions, facts = fixed_warehouse(
            [36, 9, 191, 15, 6, 202, 42736, 12648, 8774, 31, 822, 55, 18, 9, 29, 47167]
            + [16987, 13487, 12647, 23, 78, 2095, 6216, 22177, 28855],
            [
                (20_796_024, [0, 1, 2, 5, 8, 10, 12, 13, 15, 16, 18, 20, 21]),
                (471_060_288, [0, 1, 4, 5, 6, 9, 11, 14, 15, 16, 17, 18, 21, 23, 24]),
                (115_759_918, [2, 3, 5, 7, 9, 10, 12, 14, 16, 17, 18, 21, 22]),
                (10_983_426, [0, 2, 3, 8, 11, 13, 14, 16, 18, 19, 20, 23, 24]),
                (87_965_618, [4, 9, 11, 13, 14, 15, 17, 19, 20, 22, 23, 24]),
            ],
        )

        # Each lookup's size, and the dimensions that use it.
        shared = [(4, [10, 12, 21]), (4, [0, 9, 18]), (6, [9, 19]), (9, [2]), (27, [16, 17])]
        shared += [(5, [2, 6, 13]), (5, [18, 23]), (71, [1]), (8, [3, 7, 19]), (3, [2, 9, 23])]
        lookups = []
        for i, (rows, users) in enumerate(shared):
            lookups.append(keyed_table(f"l{i}", rows, [f"s{i}"]))
            for at in users:
                dimensions[at] = with_column(dimensions[at], f"s{i}")
        expected = 31_723_732_435_625_931_027_570, 53_863_718_593_181_742_181_010
        self.assertEqual(ceilings_of(dimensions + lookups + facts, seconds=10), expected)

        with self.subTest("each dimension is called distinct, which its key already implies"):
            restated = [replace(table, distinct=True) for table in dimensions]
            self.assertEqual(ceilings_of(restated + lookups + facts, seconds=10), expected)

    def test_20_tables_with_a_limit_on_every_foreign_key(self):
        expected = 20_891_630_312_016_183_000
        self.assertEqual(ceilings_of([SCHEMA_WITH_LIMITS], seconds=5), (expected, expected))


# Each is another way to build the same warehouse, so it changes neither of its two ceilings.
VARIATIONS = [
    warehouses.with_shared_lookups,
    warehouses.with_spare_keys,
    warehouses.with_codes,
    warehouses.with_tenants_in_some_keys,
]


class RandomWarehouses(unittest.TestCase):
    """The slowest of these takes about a second."""

    def test_25_to_40_tables_keep_their_ceilings_however_they_are_built(self):
        for seed in range(60):
            with self.subTest(seed=seed):
                rng = random.Random(seed)
                plain = random_warehouse(rng, 25 + seed % 16)
                start = time.monotonic()
                expected = ceilings_of(plain, seconds=30)
                seconds = 5 + 5 * (time.monotonic() - start)

                shared = warehouses.with_tenants_in_every_key(seed, plain)
                self.assertEqual(ceilings_of(shared, seconds), expected, "tenants in every key")

                combined = plain
                for vary in VARIATIONS:
                    varied = vary(rng, plain)
                    self.assertEqual(ceilings_of(varied, seconds), expected, vary.__name__)
                    combined = vary(rng, combined)
                self.assertEqual(ceilings_of(combined, seconds), expected, "all the variations")

    def test_20_tables_with_many_limits_keep_their_ceilings_with_tenants(self):
        for seed in range(40):
            with self.subTest(seed=seed):
                rng = random.Random(seed)
                plain = random_warehouse(rng, 20)
                limited = [warehouses.with_random_limits(rng, table) for table in plain]
                shared = warehouses.with_tenants_in_every_key(seed, limited)
                self.assertEqual(ceilings_of(shared, seconds=10), ceilings_of(limited, seconds=10))

    def test_25_to_30_tables_with_limits_per_tenant_get_an_order(self):
        for seed in range(60):
            with self.subTest(seed=seed):
                plain = random_warehouse(random.Random(seed), 25 + seed % 6)
                tables = [warehouses.with_limit_per_tenant(table) for table in plain]
                if seed % 2 == 1:
                    tables.append(tenants_table(50))
                self.assertIn("Recommended order", report_on(tables, seconds=15))


if __name__ == "__main__":
    unittest.main()
