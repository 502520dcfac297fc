#!/usr/bin/env python3
"""Runs a large territory with 20 years of reports, and checks that every year adds up.

Then it gives the gardens years, and checks the accounts, one year's page by area and the rotation.
"""
import math
import random
import sys
from collections import Counter
from fractions import Fraction

from layers import CATEGORIES, ROTATION_COLUMNS, csv_rows, run

CLEARINGS = int(sys.argv[1]) if len(sys.argv) > 1 else 5000
EAST, NORTH = 500_000, 9_300_000
rng = random.Random(1)


def blob(x, y, radius, corners):
    ring = []
    for at in range(corners):
        angle = 2 * math.pi * at / corners
        reach = radius * (1 + rng.uniform(-4, 4) / corners)
        ring.append([round(x + reach * math.cos(angle)), round(y + reach * math.sin(angle))])
    return ring


def anywhere():
    return EAST + rng.uniform(-45_000, 45_000), NORTH + rng.uniform(-45_000, 45_000)


def report(fronts):
    x, y = rng.choice(fronts)
    ring = blob(rng.gauss(x, 600), rng.gauss(y, 600), rng.uniform(50, 400), 50)
    return {"year": rng.randrange(2005, 2025)}, [ring]


boundary = blob(EAST, NORTH, 50_000, 20_000)
fronts = [anywhere() for _ in range(CLEARINGS // 50)]
layers = {
    "territory": [({}, [boundary])],
    "clearing": [report(fronts) for _ in range(CLEARINGS)],
    "regrowth": [report(fronts) for _ in range(CLEARINGS // 4)],
    "gardens": [report(fronts) for _ in range(CLEARINGS // 20)],
    "areas": [({"name": f"Area {at}"}, [blob(*anywhere(), 12_000, 500)]) for at in range(20)],
}

rows = csv_rows(run(layers, "--csv"))
assert len(rows) == 22 * 2 * 20, len(rows)

totals = Counter()
for row in rows:
    if row["scope"] == "territory":
        totals[row["year"]] += sum(Fraction(row[f"{name}_ha"]) for name in CATEGORIES) * 10_000

# Each of a year's twelve figures is rounded by at most half a square meter.
sides = zip(boundary, boundary[1:] + boundary[:1])
territory = Fraction(sum(x1 * y2 - x2 * y1 for (x1, y1), (x2, y2) in sides), 2)
for year, total in totals.items():
    assert abs(total - territory) <= 6, (year, total, territory)


def both_accounts(rows):
    sums = Counter()
    for row in rows:
        for name in CATEGORIES:
            cell = row["scope"], row["name"], row["year"], name
            sums[cell] += Fraction(row[f"{name}_ha"]) * 10_000
    return sums


for properties, _ in layers["gardens"]:
    first = properties.pop("year")
    properties.update(first_year=first, last_year=first + rng.randrange(4))

dated_rows = csv_rows(run(layers, "--csv"))

# Two rounded figures are within a square meter of any other two with the same exact sum.
before, after = both_accounts(rows), both_accounts(dated_rows)
assert before.keys() == after.keys()
for cell in before:
    assert abs(before[cell] - after[cell]) <= 1, cell

# Many of the named areas overlap, and yet each total is the whole territory's.
_, *tables = run(layers, "--by-area", "2020").stdout.split("\n\n")
for account, table in zip(["outside_gardens", "gardens"], tables, strict=True):
    whole, *parts = (
        [row[f"{name}_ha"] for name in CATEGORIES]
        for row in dated_rows
        if (row["account"], row["year"]) == (account, "2020")
    )
    assert [line.split()[-6:] for line in table.splitlines()[2:]] == [*parts, whole], table

rows = csv_rows(run(layers, "--rotation", "--csv"))
years = {year for properties, _ in layers["gardens"] for year in properties.values()}
assert len(rows) == 22 * len(years), len(rows)

kept = Counter()
for row in rows:
    *parts, in_use, fallow = (Fraction(row[f"{name}_ha"]) * 10_000 for name in ROTATION_COLUMNS)
    section = row["scope"], row["name"]
    assert abs(sum(parts) - in_use) <= 2 and abs(kept[section] - parts[0]) <= 1, row
    kept[section] = in_use - fallow
