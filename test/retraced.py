#!/usr/bin/env python3
"""Runs 325 clearings that are traced afresh in each of 20 years, which has to take under a minute.

For another size, give the numbers of clearings and years. That only prints its time.
"""
import hashlib
import math
import os
import random
import sys

from layers import run

CLEARINGS, YEARS = map(int, sys.argv[1:] or [325, 20])
WOBBLE = 10  # How many meters a corner may wander.
rng = random.Random(1)


def outline(x, y, radius, **properties):
    reaches = [(radius + rng.uniform(-WOBBLE, WOBBLE), at * math.tau / 50) for at in range(50)]
    ring = [[round(x + r * math.cos(a)), round(y + r * math.sin(a))] for r, a in reaches]
    return properties, [ring]


sites = [(n % 25 * 2000, n // 25 * 2000, rng.uniform(100, 400)) for n in range(CLEARINGS)]
ledger = run({
    "territory": [outline(24000, 12000, 50000)],
    "areas": [outline(n % 5 * 10000, n // 5 * 10000, 4900, name=f"Village {n}") for n in range(20)],
    "clearing": [outline(*site, year=2024 - back) for site in sites for back in range(YEARS)],
}).stdout

# This is the processor's time, since other scripts run beside this one.
seconds = os.times().children_user + os.times().children_system
print(f"{seconds:.0f} seconds")
if not sys.argv[1:]:
    # The map is too large for the slow model, so this is a record of its whole ledger.
    digest = "3072bb3c327357ec32682cc06820605403e42e74c279afab08c973158f26fb7a"
    assert hashlib.sha256(ledger.encode()).hexdigest() == digest, ledger
    assert seconds < 60, seconds
