#!/usr/bin/env python3
"""Runs large joins, whose ceilings are known, through the built program."""
import os
import subprocess


def table(name, rows, columns, keys="distinct"):
    return f"table {name} {rows} rows ({', '.join(columns)}) {keys}\n"


def expect_ceiling(tables, ceiling):
    report = subprocess.check_output(
        [os.environ["PROGRAM"]], input="".join(tables), encoding="utf-8", timeout=120
    )
    assert report.startswith(f"The join has at most {ceiling:,} rows"), report[:200]
    assert "Recommended order" in report


# A fact table with 200 lookups.
keys = [f"k{i}" for i in range(200)]
lookups = [table(f"by_{key}", 10 + i, [key], f"key ({key})") for i, key in enumerate(keys)]
expect_ceiling([table("facts", 10**9, ["id"] + keys, "key (id)")] + lookups, 10**9)

# A cycle of 41 tables, of nearly the largest size. Each gets a weight of 1/2.
side = 3_037_000_499
expect_ceiling([table(f"t{i}", side**2, [f"c{i}", f"c{(i + 1) % 41}"]) for i in range(41)], side**41)

# Every pair of 10 columns.
pairs = [(i, j) for i in range(10) for j in range(i)]
expect_ceiling([table(f"t{i}_{j}", 10**6, [f"c{i}", f"c{j}"]) for i, j in pairs], 10**30)

# Twenty tables that each lack one of twenty columns. Each gets a weight of 1/19.
expect_ceiling(
    [table(f"t{i}", 3**19, [f"c{j}" for j in range(20) if j != i]) for i in range(20)], 3**20
)

# Twenty tables of 100 columns, all of which are in their keys.
expect_ceiling(
    [table(f"t{i}", 1000, ["shared"] + [f"c{i}_{j}" for j in range(99)]) for i in range(20)], 10**60
)
