#!/usr/bin/env python3
"""Runs a clearing with 40,000 holes, and then the same with a piece inside its last hole."""
from layers import csv_rows, run

SIDE = 200


def square(x, y, size):
    return [[x, y], [x + size, y], [x + size, y + size], [x, y + size]]


boundary = square(0, 0, 100 * SIDE)
holes = [square(100 * x + 10, 100 * y + 10, 50) for x in range(SIDE) for y in range(SIDE)]
rings = [boundary, *holes]
layers = {"territory": [({}, [boundary])], "clearing": [({"year": 2020}, rings)]}
assert csv_rows(run(layers, "--csv"))[0]["first_clearing_ha"] == "30000.0000"

x, y = holes[-1][0]
rings.append(square(x + 10, y + 10, 20))
output = run(layers, exit_code=1)
assert not output.stdout and "features[0].geometry.coordinates[40001]" in output.stderr, output
