#!/usr/bin/env python3
"""Checks the printed report against real rows.

It makes up small tables, describes their true sizes and keys to the built program, and has SQLite
count each step. It also redoes the report's arithmetic from the printed weights.
"""
import itertools
import math
import os
import random
import re
import sqlite3
import subprocess
from collections import namedtuple
from fractions import Fraction

Table = namedtuple("Table", "columns rows keys")


def random_table(rng):
    columns = rng.sample("abcde", rng.randint(1, 3))
    grid = list(itertools.product(range(rng.randint(2, 3)), repeat=len(columns)))
    rows = rng.choices(
        [grid, rng.sample(grid, rng.randint(1, len(grid))), rng.choices(grid, k=6), []],
        weights=[15, 15, 8, 1],
    )[0]
    true_keys = [
        key
        for size in range(1, len(columns) + 1)
        for key in itertools.combinations(columns, size)
        if len({tuple(row[columns.index(c)] for c in key) for row in rows}) == len(rows)
    ]
    return Table(columns, rows, true_keys[: rng.choice([0, 1, 2, 2, 3])])


def describe(tables, order):
    lines = [
        f"table {name} {len(table.rows)} rows ({', '.join(table.columns)})"
        + "".join(f" key ({', '.join(key)})" for key in table.keys)
        for name, table in tables.items()
    ]
    return "\n".join(lines + [f"order {', '.join(order)}"])


def printed_steps(report):
    """Yields the tables, the ceiling and the weights of each step in the report."""
    pattern = r"^  (\w+ )?\+ (\w+)(?: \(cross product\))? +([\d,]+) +!? *(\w.*)$"
    joined = []
    for first, added, ceiling, weights in re.findall(pattern, report, re.MULTILINE):
        joined = ([first.strip()] if first else joined) + [added]
        pairs = (term.split() for term in weights.split(", "))
        yield joined, int(ceiling.replace(",", "")), {name: Fraction(w) for name, w in pairs}


def determined(tables, columns):
    known = set(columns)
    for table in list(tables) * len(tables):
        if any(known.issuperset(key) for key in table.keys):
            known.update(table.columns)
    return known


def check_weights(step, ceiling, weights):
    degree = math.lcm(*(weight.denominator for weight in weights.values()))
    product = math.prod(len(step[name].rows) ** int(w * degree) for name, w in weights.items())
    assert ceiling**degree <= product < (ceiling + 1) ** degree, "the weights give another ceiling"

    columns = {column for table in step.values() for column in table.columns}
    reach = {name: determined(step.values(), step[name].columns) for name in weights}
    covered = [c for c in columns if sum(w for name, w in weights.items() if c in reach[name]) >= 1]
    assert determined(step.values(), covered) == columns, "a column isn't accounted for"
    assert all(table.keys or weights.get(name, 0) >= 1 for name, table in step.items()), "repeats"


def check(tables, order):
    """Returns how many steps have rows, and as many as their ceiling."""
    database = sqlite3.connect(":memory:")
    for name, table in tables.items():
        database.execute(f"create table {name} ({', '.join(table.columns)})")
        marks = ", ".join("?" * len(table.columns))
        database.executemany(f"insert into {name} values ({marks})", table.rows)

    def count(names):
        return database.execute(f"select count(*) from {' natural join '.join(names)}").fetchone()[0]

    description = describe(tables, order)
    report = subprocess.check_output([os.environ["PROGRAM"]], input=description, encoding="utf-8")
    try:
        whole = int(re.match(r"The join has at most ([\d,]+)", report)[1].replace(",", ""))
        assert count(tables) <= whole, "the whole join exceeds its ceiling"

        steps, reached = list(printed_steps(report)), 0
        assert len(steps) >= 2 * (len(tables) - 1), "steps are missing"
        for joined, ceiling, weights in steps:
            assert count(joined) <= ceiling, f"{joined} exceeds its ceiling"
            assert len(joined) < len(tables) or ceiling == whole, "the last step isn't the whole"
            check_weights({name: tables[name] for name in joined}, ceiling, weights)
            reached += 0 < count(joined) == ceiling
        return reached
    except AssertionError:
        print(description, report, sep="\n\n")
        raise


rng = random.Random(1)
reached = 0
for _ in range(1500):
    tables = {f"t{at}": random_table(rng) for at in range(rng.randint(2, 5))}
    reached += check(tables, rng.sample(list(tables), len(tables)))

# If the data stayed far below the ceilings, one that's too low would go unnoticed.
assert reached >= 1000, reached

square = list(itertools.product(range(10), repeat=2))
triangle = {name: Table(list(name), square, [tuple(name)]) for name in ["ab", "bc", "ac"]}
assert check(triangle, list(triangle)) == 2, "full squares reach the fractional ceiling of 1,000"
