#!/usr/bin/env python3
"""Checks the printed report against real rows.

It makes up small tables, describes their true sizes, keys and limits to the built program, and has
SQLite count each step. It also redoes the report's arithmetic from the printed weights.
"""
import itertools
import math
import os
import random
import re
import sqlite3
import subprocess
from collections import Counter, namedtuple
from fractions import Fraction

Table = namedtuple("Table", "columns rows keys limits", defaults=[{}])


def random_table(rng):
    columns = rng.sample("abcde", rng.randint(1, 3))
    grid = list(itertools.product(range(rng.randint(2, 3)), repeat=len(columns)))
    rows = rng.choices(
        [grid, rng.sample(grid, rng.randint(1, len(grid))), rng.choices(grid, k=6), []],
        weights=[15, 15, 8, 1],
    )[0]
    true_keys = [
        key
        for size in range(1, len(columns) + 1)
        for key in itertools.combinations(columns, size)
        if len({tuple(row[columns.index(c)] for c in key) for row in rows}) == len(rows)
    ]
    return Table(columns, rows, true_keys[: rng.choice([0, 1, 2, 2, 3])])


def with_limits(rng, table):
    """Measures up to three limits, each of which the rows reach."""
    limits = {}
    for _ in range(rng.randint(0, 3)):
        columns = tuple(sorted(rng.sample(table.columns, rng.randint(1, len(table.columns)))))
        groups = Counter(tuple(row[table.columns.index(c)] for c in columns) for row in table.rows)
        limits[columns] = max(groups.values(), default=1)
    return table._replace(limits=limits)


def describe(tables, order):
    lines = [
        f"table {name} {len(table.rows)} rows ({', '.join(table.columns)})"
        + "".join(f" key ({', '.join(key)})" for key in table.keys)
        + "".join(f" at most {n} rows per ({', '.join(on)})" for on, n in table.limits.items())
        for name, table in tables.items()
    ]
    return "\n".join(lines + [f"order {', '.join(order)}"])


def printed_steps(report):
    """Yields the tables, the ceiling and the weights of each step in the report."""
    pattern = r"^  (\w+ )?\+ (\w+)(?: \(cross product\))? +([\d,]+) +!? *(\w.*)$"
    joined = []
    for first, added, ceiling, weights in re.findall(pattern, report, re.MULTILINE):
        joined = ([first.strip()] if first else joined) + [added]
        pairs = re.findall(r"(\w+(?: per \(.*?\))?) ([\d/]+)", weights)
        yield joined, int(ceiling.replace(",", "")), {name: Fraction(w) for name, w in pairs}


def determined(tables, columns):
    known = set(columns)
    for table in list(tables) * len(tables):
        if any(known.issuperset(key) for key in table.keys):
            known.update(table.columns)
    return known


def limit_name(name, columns):
    return f"{name} per ({', '.join(columns)})"


def with_places(name, table):
    """Adds a column for each limit's place, and one that tells repeated rows apart."""
    columns, keys = table.columns + [f"{name} row"], table.keys + [(f"{name} row",)]
    for on, rows in table.limits.items():
        place = (limit_name(name, on),) if rows > 1 else ()
        columns.extend(place)
        keys.append(on + place)
    return table._replace(columns=columns, keys=keys)


def check_weights(step, ceiling, weights):
    bases = {name: len(table.rows) for name, table in step.items()}
    bases |= {limit_name(name, on): n for name in step for on, n in step[name].limits.items()}
    degree = math.lcm(*(weight.denominator for weight in weights.values()))
    product = math.prod(bases[name] ** int(w * degree) for name, w in weights.items())
    assert ceiling**degree <= product < (ceiling + 1) ** degree, "the weights give another ceiling"
    assert all(t.keys or t.limits or weights.get(n, 0) >= 1 for n, t in step.items()), "repeats"

    step = {name: with_places(name, table) for name, table in step.items()}
    columns = {column for table in step.values() for column in table.columns}
    reach = {name: {name} for name in bases}
    reach |= {name: determined(step.values(), step[name].columns) for name in step}
    covered = [c for c in columns if sum(w for name, w in weights.items() if c in reach[name]) >= 1]
    assert determined(step.values(), covered) == columns, "a column isn't accounted for"


def check(tables, order):
    """Returns the weights of each step that has rows, and as many as its ceiling."""
    database = sqlite3.connect(":memory:")
    for name, table in tables.items():
        database.execute(f"create table {name} ({', '.join(table.columns)})")
        marks = ", ".join("?" * len(table.columns))
        database.executemany(f"insert into {name} values ({marks})", table.rows)

    def count(names):
        return database.execute(f"select count(*) from {' natural join '.join(names)}").fetchone()[0]

    description = describe(tables, order)
    report = subprocess.check_output([os.environ["PROGRAM"]], input=description, encoding="utf-8")
    try:
        whole = int(re.match(r"The join has at most ([\d,]+)", report)[1].replace(",", ""))
        assert count(tables) <= whole, "the whole join exceeds its ceiling"

        steps, reached = list(printed_steps(report)), []
        assert len(steps) >= 2 * (len(tables) - 1), "steps are missing"
        for joined, ceiling, weights in steps:
            assert count(joined) <= ceiling, f"{joined} exceeds its ceiling"
            assert len(joined) < len(tables) or ceiling == whole, "the last step isn't the whole"
            check_weights({name: tables[name] for name in joined}, ceiling, weights)
            if 0 < count(joined) == ceiling:
                reached.append(weights)
        return reached
    except AssertionError:
        print(description, report, sep="\n\n")
        raise


rng = random.Random(1)
reached = 0
for _ in range(1500):
    tables = {f"t{at}": random_table(rng) for at in range(rng.randint(2, 5))}
    reached += len(check(tables, rng.sample(list(tables), len(tables))))

# If the data stayed far below the ceilings, one that's too low would go unnoticed.
assert reached >= 1000, reached

reached = 0
for _ in range(1500):
    tables = {f"t{at}": with_limits(rng, random_table(rng)) for at in range(rng.randint(2, 5))}
    steps = check(tables, rng.sample(list(tables), len(tables)))
    reached += sum(any(" per " in name for name in weights) for weights in steps)

assert reached >= 500, reached

square = list(itertools.product(range(10), repeat=2))
triangle = {name: Table(list(name), square, [tuple(name)]) for name in ["ab", "bc", "ac"]}
assert len(check(triangle, list(triangle))) == 2, "full squares reach a fractional ceiling of 1,000"
