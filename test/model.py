#!/usr/bin/env python3
"""Compares what's printed with a slow model, on random slanted outlines with holes.

The model shares neither the program's arithmetic nor its sweep. It cuts the whole map at every
corner and crossing, and tests the middle of each piece against every outline.
"""
import random
import re
from collections import Counter
from fractions import Fraction
from itertools import combinations, groupby, product, zip_longest

from layers import CATEGORIES, ROTATION_COLUMNS, MultiPolygon, csv_rows, mixed_number, run

LAYERS = ["territory", "clearing", "regrowth", "gardens", "areas"]  # In the order they're read.
YEARS = range(2020, 2025)
CALENDAR = range(2017, 2029)  # It runs a year past any garden's first or last, on each side.
ACCOUNTS = {"outside_gardens": "Outside gardens", "gardens": "Community gardens"}
ALSO_CLEARED = "is also reported as cleared that year"
NO_CLEARING = "has no earlier clearing on record"
IDLE_HOLE = "is a hole that takes no ground from its polygon. Separate pieces need a MultiPolygon"
SWALLOWED = (
    "is a polygon whose holes take all of its ground away. "
    "The outer ring comes first, and only once"
)
seen = set()  # The kinds of ground that the random maps have had, so that none goes untried.


def sides(ring):
    return zip(ring, ring[1:] + ring[:1])


def height(edge, x):
    (x1, y1), (x2, y2) = edge
    return y1 + Fraction(y2 - y1, x2 - x1) * (x - x1)


def pieces(rings):
    """Yields the middle and the area of each piece."""
    edges = [sorted((a, b)) for ring in rings for a, b in sides(ring) if a[0] != b[0]]
    cuts = {Fraction(x) for ring in rings for x, _ in ring}
    for a, b in combinations(edges, 2):
        left, right = max(a[0][0], b[0][0]), min(a[1][0], b[1][0])
        before, after = (height(a, x) - height(b, x) for x in (left, right))
        if left < right and before * after < 0:
            cuts.add(left + (right - left) * before / (before - after))
    cuts = sorted(cuts)
    for left, right in zip(cuts, cuts[1:]):
        x = (left + right) / 2
        heights = sorted({height(edge, x) for edge in edges if edge[0][0] < x < edge[1][0]})
        for bottom, top in zip(heights, heights[1:]):
            yield x, (bottom + top) / 2, (right - left) * (top - bottom)


def goes_around(ring, x, y):
    scale = x.denominator * y.denominator
    x, y = x.numerator * y.denominator, y.numerator * x.denominator
    turns = 0
    for (x1, y1), (x2, y2) in sides(ring):
        side = (x2 - x1) * (y - y1 * scale) - (y2 - y1) * (x - x1 * scale)
        # A side has its western end only, so that a corner due south of the point counts once.
        turns += x1 * scale <= x < x2 * scale and side > 0
        turns -= x2 * scale <= x < x1 * scale and side < 0
    return turns != 0


def covering(outlines, x, y):
    return [
        properties
        for properties, (outer, *holes) in outlines
        if goes_around(outer, x, y) and not any(goes_around(hole, x, y) for hole in holes)
    ]


def idle_rings(rings):
    """Returns the indexes of a polygon's rings that enclose some ground, but to no effect.

    That's a first ring whose holes leave it no ground, or a hole that takes none away.
    """
    around = [
        {at for at, ring in enumerate(rings) if goes_around(ring, x, y)}
        for x, y, _ in pieces(rings)
    ]
    return [
        ring
        for ring in range(len(rings))
        if any(ring in here for here in around) and {0, ring} not in around
    ]


def model_refusals(layers):
    for layer, outlines in layers.items():
        for at, (_, rings) in enumerate(outlines):
            is_multi = isinstance(rings, MultiPolygon)
            for part, polygon in enumerate(rings if is_multi else [rings]):
                path = f"features[{at}].geometry.coordinates" + (f"[{part}]" if is_multi else "")
                for ring in idle_rings(polygon):
                    place, fault = (f"{path}[{ring}]", IDLE_HOLE) if ring else (path, SWALLOWED)
                    seen.add(fault)
                    yield f'forest-ledger: {layer}.geojson: "{place}": {fault}\n'


def history(years, clearing, regrowth):
    state = "never_cleared"
    for year in years:
        category = state
        if {"year": year} in clearing:
            changes = {"never_cleared": "first_clearing", "still_regrowing": "repeat_clearing"}
            category, state = changes.get(state, state), "still_cleared"
        elif {"year": year} in regrowth and state == "still_cleared":
            category, state = "regrowth", "still_regrowing"
        yield str(year), category


def survey(layers):
    """Yields the area of each kind of ground in the territory, and what covers it in each layer."""
    rings = [ring for outlines in layers.values() for _, rings in outlines for ring in rings]
    areas, kinds = Counter(), {}
    for x, y, area in pieces(rings):
        if covering(layers["territory"], x, y):
            here = {layer: covering(outlines, x, y) for layer, outlines in layers.items()}
            kind = tuple(id(properties) for found in here.values() for properties in found)
            areas[kind] += area
            kinds[kind] = here
    for kind, here in kinds.items():
        yield areas[kind], here


def years_of(layers):
    return sorted({properties["year"] for properties, _ in layers["clearing"] + layers["regrowth"]})


def is_garden(gardens, year):
    return any(
        (garden.get("first_year") or year) <= year <= (garden.get("last_year") or year)
        for garden in gardens
    )


def garden_ends(layers):
    ends = ["first_year", "last_year"]
    return sorted({garden.get(end) for garden, _ in layers["gardens"] for end in ends} - {None})


def scopes_of(here):
    named = {("named_area", properties["name"]) for properties in here["areas"]}
    return {("territory", "")} | (named or {("outside_named_areas", "")})


def account_of(here, year):
    return "gardens" if is_garden(here["gardens"], year) else "outside_gardens"


def model_ledger(layers, ground):
    ledger = Counter()
    years = years_of(layers)
    for area, here in ground:
        for scope in scopes_of(here):
            for year, category in history(years, here["clearing"], here["regrowth"]):
                ledger[(*scope, account_of(here, int(year)), year, category)] += area
    return ledger


def model_rotation(layers, ground):
    rotation = Counter()
    origins = {
        "never_cleared": "from_never_cleared",
        **dict.fromkeys(["regrowth", "still_regrowing"], "from_regrowing"),
        **dict.fromkeys(["first_clearing", "repeat_clearing", "still_cleared"], "from_cleared"),
    }
    for area, here in ground:
        categories = dict(history(CALENDAR, here["clearing"], here["regrowth"]))
        for scope, year in product(scopes_of(here), garden_ends(layers)):
            before, now, after = (is_garden(here["gardens"], year + step) for step in (-1, 0, 1))
            if now:
                origin = "carried_over" if before else origins[categories[str(year - 1)]]
                past = range(CALENDAR[0], year)
                was_garden = any(is_garden(here["gardens"], earlier) for earlier in past)
                if origin == "from_never_cleared" and was_garden:
                    origin = "from_regrowing"
                    seen.add("replanted")
                for column in [origin, "in_use"] + ([] if after else ["left_fallow"]):
                    rotation[(*scope, str(year), column)] += area
    return rotation


def scope_titles(layers):
    names = dict.fromkeys(properties["name"] for properties, _ in layers["areas"])
    return {
        ("territory", ""): "Whole territory",
        **{("named_area", name): f"Area: {name}" for name in names},
        ("outside_named_areas", ""): "Outside the named areas",
    }


def model_sections(layers, ground):
    """Yields each section's scope, its heading and what covers each of its pieces."""
    for scope, title in scope_titles(layers).items():
        included = [(area, here) for area, here in ground if scope in scopes_of(here)]
        heading = f"== {title} ({hectares(sum(area for area, _ in included))} ha) =="
        yield scope, heading, [here for _, here in included]


def model_tables(layers, ground, ledger):
    """Yields the lines of the rounded tables, without their padding or their blank lines."""
    years = years_of(layers)
    for scope, heading, included in model_sections(layers, ground):
        yield heading
        for account, title in ACCOUNTS.items():
            rows = [
                [ledger[(*scope, account, str(year), name)] for name in CATEGORIES]
                for year in years
            ]
            if any(account_of(here, year) == account for here in included for year in CALENDAR):
                yield from model_table(title, years, rows, bool(garden_ends(layers)))
            else:
                yield f"{title}: none"


def model_table(heading, years, rows, is_by_year):
    yield f"{heading}: " + ("area by year" if is_by_year else f"{hectares(sum(rows[0]))} ha")
    yield header(CATEGORIES + ["area"] if is_by_year else CATEGORIES)
    for year, areas in zip(years, rows):
        yield table_line(year, areas + [sum(areas)] if is_by_year else areas)
    yield table_line("Total", [sum(column) for column in zip(*rows)][:3])


def header(columns, label="year"):
    return " ".join(name.replace("_", " ").capitalize() for name in [label, *columns])


def table_line(label, areas):
    return " ".join([str(label), *map(hectares, areas)])


def unpadded(output):
    return [" ".join(line.split()) for line in output.stdout.splitlines() if line]


def hectares(area):
    return "%d.%04d" % divmod((2 * area + 1) // 2, 10_000)


def model_warnings(layers, ground):
    used = {id(properties) for _, here in ground for found in here.values() for properties in found}
    for layer, outlines in layers.items():
        unused = [at for at, (properties, _) in enumerate(outlines) if id(properties) not in used]
        if unused:
            seen.add("unused")
            yield (
                f"{layer}.geojson: no ground in the territory is covered by {len(unused)} of its "
                f"{len(outlines)} outlines, starting with features[{unused[0]}]"
            )

    set_aside = Counter()
    for area, here in ground:
        cleared = {properties["year"] for properties in here["clearing"]}
        for year in {properties["year"] for properties in here["regrowth"]}:
            if year in cleared:
                set_aside[year, ALSO_CLEARED] += area
            elif all(later > year for later in cleared):
                set_aside[year, NO_CLEARING] += area
    for year, reason in product(YEARS, [ALSO_CLEARED, NO_CLEARING]):
        if area := set_aside[year, reason]:
            seen.add(reason)
            yield f"{year}: {square_meters(area)} m2 of regrowth isn't counted, since it {reason}"


def square_meters(area):
    whole, part = divmod(area, 1)
    return f"{whole} {part}" if part else f"{whole}"


def random_layers(rng, reach, has_years):
    def ring():
        return [[rng.randint(-reach, reach) for _ in "xy"] for _ in range(rng.randint(3, 4))]

    def polygon():
        return [ring() for _ in range(rng.choice([1, 1, 1, 2]))]

    def garden():
        first = rng.choice(CALENDAR[1:-3])
        last = first + rng.randint(0, 2)
        first, last = rng.choice([(first, last)] * 3 + [(first, None), (None, last)])
        return {"first_year": first, "last_year": last}, polygon()

    triangle = [[-reach, -reach], [reach, 1 - reach], [0, reach]]
    layers = {
        "territory": [({}, [triangle]), ({}, polygon())],
        "clearing": [({"year": rng.choice(YEARS)}, polygon()) for _ in range(5)],
        "regrowth": [({"year": rng.choice(YEARS)}, polygon()) for _ in range(3)],
        "gardens": [({}, polygon())],
        "areas": [({"name": rng.choice("AB")}, polygon()) for _ in range(2)],
    }
    if has_years:
        layers["gardens"] += [garden() for _ in range(4)]
    return layers


def account_label(gardens):
    runs = groupby(CALENDAR, lambda year: is_garden(gardens, year))
    spans = []
    for years in [list(years) for held, years in runs if held]:
        first = "" if years[0] == CALENDAR[0] else years[0]
        last = "" if years[-1] == CALENDAR[-1] else years[-1]
        spans.append(f"{first}" if first == last else f"{first}..{last}")
    return " ".join(["gardens", *spans]).strip() if spans else "outside_gardens"


def check_ledger(layers, ground, warnings):
    expected = model_ledger(layers, ground)
    printed = Counter()
    output = run(layers, "--csv", "--exact")
    for row in csv_rows(output):
        for category in CATEGORIES:
            cell = row["scope"], row["name"], row["account"], row["year"], category
            printed[cell] += mixed_number(row[f"{category}_m2"])
    assert output.stderr.splitlines() == warnings, (layers, output.stderr, warnings)
    for cell in printed.keys() | expected.keys():
        assert printed[cell] == expected[cell], (layers, cell, printed[cell], expected[cell])
    tables = unpadded(run(layers))
    for line, expected_line in zip_longest(tables, model_tables(layers, ground, expected)):
        assert line == expected_line, (layers, line, expected_line)
    seen.update(cell[-1] for cell in expected)


def check_trapezoids(layers, ground):
    """Checks each listed trapezoid against the model at its middle, and then their total area."""
    total = 0
    for row in csv_rows(run(layers, "--trapezoids")):
        west, east, *heights = map(mixed_number, list(row.values())[:6])
        x, y = (west + east) / 2, sum(heights) / 4
        area = (east - west) * (sum(heights[2:]) - sum(heights[:2])) / 2
        reports = (covering(layers[layer], x, y) for layer in ("clearing", "regrowth"))
        changes = [" ".join(step) for step in history(YEARS, *reports) if step[1] in CATEGORIES[:3]]
        assert area > 0 and row["history"] == "; ".join(changes), row
        assert covering(layers["territory"], x, y), row
        assert row["account"] == account_label(covering(layers["gardens"], x, y)), row
        names = {properties["name"] for properties in covering(layers["areas"], x, y)}
        assert row["named_areas"] == "; ".join(sorted(names)), row
        account, *spans = re.sub(r"\d+", "Y", row["account"]).split()
        seen.update(spans or [account], [row["named_areas"]])
        if len(spans) > 1:
            seen.add("several spans")
        total += area
    assert total == sum(area for area, _ in ground), layers


def check_rotation(layers, ground, warnings):
    expected = model_rotation(layers, ground)
    years = garden_ends(layers)
    rows, lines = [], []
    for scope, heading, _ in model_sections(layers, ground):
        lines += [heading, header(ROTATION_COLUMNS) if years else "No garden has years."]
        for year in years:
            areas = [expected[(*scope, str(year), column)] for column in ROTATION_COLUMNS]
            rows.append([*scope, str(year), *map(square_meters, areas)])
            lines.append(table_line(year, areas))
    output = run(layers, "--rotation", "--csv", "--exact")
    assert [list(row.values()) for row in csv_rows(output)] == rows, layers
    assert output.stderr.splitlines() == warnings, layers
    assert unpadded(run(layers, "--rotation")) == lines, layers
    seen.update(cell[-1] for cell in expected)


def model_by_area(layers, ground, year, figure):
    """Yields the lines of one year's page, without their padding or their blank lines."""
    _, *rows = ((title, {scope}) for scope, title in scope_titles(layers).items())
    rows.append(("Total", {scope for _, scopes in rows for scope in scopes}))
    yield f"== {year} by area =="
    for account, heading in ACCOUNTS.items():
        yield heading
        yield header(CATEGORIES, "where")
        for title, scopes in rows:
            areas = Counter()
            for area, here in ground:
                if scopes & scopes_of(here) and account_of(here, year) == account:
                    categories = dict(history(YEARS, here["clearing"], here["regrowth"]))
                    areas[categories[str(year)]] += area
            yield " ".join([title, *(figure(areas[name]) for name in CATEGORIES)])


def check_by_area(layers, ground, warnings):
    for year in YEARS:
        option = "--by-area", str(year)
        if year not in years_of(layers):
            output = run(layers, *option, exit_code=1)
            [message] = output.stderr.splitlines()
            assert output.stdout == "" and str(year) in message, layers
            seen.add("no report")
            continue
        exact, rounded = run(layers, *option, "--exact"), run(layers, *option)
        assert unpadded(exact) == list(model_by_area(layers, ground, year, square_meters)), layers
        assert unpadded(rounded) == list(model_by_area(layers, ground, year, hectares)), layers
        assert exact.stderr.splitlines() == warnings, layers


def check_refusal(layers, *options):
    """Checks that a map is refused just when it has an idle ring, and for the first one."""
    refusal = next(model_refusals(layers), None)
    output = run(layers, *options, exit_code=1 if refusal else 0)
    if refusal:
        assert (output.stdout, output.stderr) == ("", refusal), (layers, output.stderr)
    seen.add("refused" if refusal else "accepted")


def random_holes(rng):
    """Returns a map whose rings often touch, coincide, nest, cross themselves or have no area."""

    def ring():
        corners = [[rng.randint(0, 4) for _ in "xy"] for _ in range(rng.randint(3, 5))]
        (x1, y1), (x2, y2) = corners[:2]
        box = [[x1, y1], [x2, y1], [x2, y2], [x1, y2]]
        return rng.choice([box, box, box, corners, corners, corners + corners[::-1]])

    def polygon():
        outer = rng.choice([ring(), [[0, 0], [4, 0], [4, 4], [0, 4]]])
        return [outer] + [ring() for _ in range(rng.choice([0, 1, 2, 3, 4]))]

    # The territory misses some of the polygons.
    layers = {"territory": [({}, [[[-1, -1], [3, -1], [-1, 3]]])]}
    for _ in range(rng.randint(1, 2)):
        layer = rng.choice(LAYERS)
        rings = rng.choice([polygon(), MultiPolygon([polygon(), polygon()])])
        layers.setdefault(layer, []).append(({"year": 2020, "name": "A"}, rings))
    return {layer: layers[layer] for layer in LAYERS if layer in layers}


for seed in range(400):
    rng = random.Random(seed)
    options = rng.choice([[], ["--exact"], ["--csv"], ["--trapezoids"]])
    check_refusal(random_holes(rng), *options)

# In the last two maps, a corner is due south of a trapezoid's middle.
maps = [*enumerate([2, 3, 5, 1000, 100_000_000] * 4), (20, 2), (32, 5)]
for (seed, reach), has_years in product(maps, [False, True]):
    layers = random_layers(random.Random(seed), reach, has_years)
    check_refusal(layers)
    # Each polygon has at most one hole, so it has no idle ring once that's gone.
    for outlines in layers.values():
        for _, rings in outlines:
            if idle_rings(rings):
                rings.pop()
    ground = list(survey(layers))
    warnings = [f"forest-ledger: warning: {warning}" for warning in model_warnings(layers, ground)]
    check_ledger(layers, ground, warnings)
    check_trapezoids(layers, ground)
    check_rotation(layers, ground, warnings)
    check_by_area(layers, ground, warnings)
assert seen == {
    *CATEGORIES, *ROTATION_COLUMNS,
    "gardens", "outside_gardens", "..Y", "Y..Y", "Y", "Y..", "several spans",
    "", "A", "B", "A; B",
    "unused", ALSO_CLEARED, NO_CLEARING,
    "refused", "accepted", "no report", "replanted", IDLE_HOLE, SWALLOWED,
}, seen
