#!/usr/bin/env python3
"""Checks reports with --short against the same reports in full, shortened here by the rules."""
import os
import random
import re
import subprocess
from collections import Counter
from decimal import ROUND_CEILING, Context

three_digits_up = Context(prec=3, rounding=ROUND_CEILING)
seen = Counter()


def shorten(in_full):
    rows = int(in_full.replace(",", ""))
    if rows < 10**6:
        return in_full
    rounded = three_digits_up.create_decimal(rows)
    assert rounded >= rows, "data could exceed a lower ceiling"
    for power, unit in (6, "million"), (9, "billion"), (12, "trillion"):
        if rounded < 10 ** (power + 3):
            seen[unit] += 1
            return f"{rounded.scaleb(-power).normalize():f} {unit}"
    seen["power"] += 1
    return f"{rounded.normalize():e}".replace("+", "")


def shorten_line(line):
    if found := re.fullmatch(r"(The join has at most )([\d,]+)(.*)", line):
        start, rows, rest = found.groups()
        if shorten(rows) != rows and ", rounded down" in rest:
            seen["not rounded down"] += 1
            rest = rest.replace(", rounded down", "")
        return start + shorten(rows) + rest
    if found := re.fullmatch(r"Its largest ceiling is ([\d,]+) rows?, where .* is (.*)\.", line):
        peak, lowest = found.groups()
        if lowest == "lower by less than a row" or shorten(peak) == shorten(lowest):
            seen["both in full"] += shorten(peak) != peak
            return line
    if not line.startswith(" "):
        return re.sub(r"(?:(?<= is )|(?<= within ))[\d,]+", lambda rows: shorten(rows[0]), line)
    return re.sub(r"^(  (?:\w+ )?\+ .*?  )([\d,]+)", lambda step: step[1] + shorten(step[2]), line)


def without_padding(line):
    return re.sub(r"  +", "  ", line)


def check(description, options):
    full, short = (
        subprocess.check_output(
            [os.environ["PROGRAM"], *options, *extra], input=description, encoding="utf-8"
        ).splitlines()
        for extra in ([], ["--short"])
    )
    assert len(short) == len(full), description
    for before, after in zip(full, short):
        expected = shorten_line(before)
        assert without_padding(after) == without_padding(expected), (description, after, expected)


def random_description(rng):
    """Sizes that are close to each other give different ceilings with the same short form."""
    scale, spread = 10 ** rng.uniform(2, 9), rng.choice([0.001, 0.001, 2])
    lines = []
    for at in range(rng.randint(1, 5)):
        columns = rng.sample("abcd", rng.choice([1, 2, 2, 2, 3]))
        rows = int(scale * 10 ** rng.uniform(-spread, spread))
        key = rng.choices(["distinct", f"key ({columns[0]})", ""], [8, 1, 1])[0]
        limit = f"at most {2 + rows // 50} rows per ({columns[-1]})" if rng.random() < 0.2 else ""
        lines.append(f"table t{at} {rows} rows ({', '.join(columns)}) {key} {limit}")
    return "\n".join(lines)


rng = random.Random(1)
for _ in range(3000):
    check(random_description(rng), rng.choice([[], ["--explain"]]))

for kind in "million", "billion", "trillion", "power", "not rounded down", "both in full":
    assert seen[kind] >= 20, seen

# Forty tables of the largest size, whose ceiling has 759 digits.
check("".join(f"table t{at} {2**63 - 1} rows (shared, c{at})\n" for at in range(40)), [])
