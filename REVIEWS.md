# Reviews

The first review's bug has since been fixed, and so have cases 2, 4, 8, 9 and 10, though a file that names no grid at its top level still can't be checked. The owner has decided that the other cases stay as they are.

## 2027-01-08, at 2b0e976

I found one bug, of time and memory. I found no panic, and no figure that breaks a stated rule.

### Bug: clearings that are traced again each year take minutes and gigabytes

**Input.** A few hundred separate clearings, each reported every year with corners that wander by up to 10 m, as when it's traced afresh from that year's images. That's SPEC.md's "overlapping outlines of forest clearing year after year". Run the script below with the arguments in the table, and then `tmp/main --territory t.json --areas a.json --clearing c.json`.

```python
import json, math, random, sys
clearings, years, wobble = map(int, sys.argv[1:])
rng = random.Random(1)
def outline(x, y, radius, **properties):
    reaches = [(radius + rng.uniform(-wobble, wobble), at * math.tau / 50) for at in range(50)]
    ring = [[round(x + r * math.cos(a)), round(y + r * math.sin(a))] for r, a in reaches]
    geometry = {"type": "Polygon", "coordinates": [ring + ring[:1]]}
    return {"type": "Feature", "properties": properties, "geometry": geometry}
sites = [(n % 25 * 2000, n // 25 * 2000, rng.uniform(100, 400)) for n in range(clearings)]
for name, features in {
    "t": [outline(24000, 12000, 50000)],
    "a": [outline(n % 5 * 10000, n // 5 * 10000, 4900, name=f"Village {n}") for n in range(20)],
    "c": [outline(*site, year=2024 - back) for site in sites for back in range(years)],
}.items():
    json.dump({"type": "FeatureCollection", "features": features}, open(f"{name}.json", "w"))
```

**Right answer.** The ledger in seconds rather than minutes, and within a laptop's memory. Each of these maps has about 6,500 outlines and 325,000 corners. For that size README.md gave about 5 seconds and 400 MB, and none of the slow cases that it named applies.

**What it did** (one run each, on an idle machine):

| Clearings, years, wobble in meters | The ledger | With `--by-area 2020` |
|-|-|-|
| `6500 1 10` | 0.9 s, 49 MB | |
| `325 20 0` | 0.4 s, 49 MB | |
| `325 20 2` | 35 s, 1.6 GB | |
| `325 20 10` | **121 s, 4.6 GB** | 34 s, 3.4 GB |
| `175 37 10` | **380 s, 8.9 GB** | 62 s, 6.6 GB |

Some of that work is needed, since `325 20 10` has 4.4 million trapezoids. But `--by-area` slices the same map in a fraction of the time. Running that map a clearing at a time takes about as long in all, but only 77 MB, and its first clearings add up to the same figures, within rounding.

### For the owner to decide

Each of these follows a ticket, README.md or NOTES.md, so it isn't counted as a bug. Each could mislead, and gives exit code 0 and no warning.

1. **A year with only a regrowth report gets a `--by-area` page that shows no clearing.** With clearing in 2020 and regrowth in 2023, `--by-area 2023` has zeros for both kinds of clearing. So if that year's clearing file is forgotten, the page says that nothing was cleared.
2. **A garden's years are lost if their names are in capitals,** as a shapefile's often are. A 4 ha garden with `{"FIRST_YEAR": 2022}` is charged with a clearing from 2020. So is one with `{"year": 2022, "last_year": 2024}`.
3. **A piece that barely overlaps its polygon vanishes.** Rings of 1 ha and 64 ha in one Polygon, which share 1 m², give 0.9999 ha of clearing.
4. **Two grids can still be mixed.** `EPSG:31982+5773` and `EPSG:29192+5773` pass as one, since they end in the same code for heights. So do their forms such as `urn:ogc:def:crs,crs:EPSG::31982,crs:EPSG::5773`. A 25 ha clearing that's reported on both, 64 m apart, gains 3.2 ha of first clearing. The same happens if one file names no grid.
5. **A grid that's unfit for areas is accepted,** even if every file names it. That goes for Web Mercator, and for `EPSG:4326` in whole degrees, where a territory 2 degrees square is 0.0004 ha. Only an outline that's rounded away to nothing gets a warning.
6. **The `--by-area` page doesn't say that areas overlap.** Rows of 20, 15 and 0 ha have a "Total" of 25 ha. That's right by SPEC.md, but to someone who only has the page, it looks like a wrong sum. See the question in NOTES.md.
7. **Other marks for an apostrophe still split an area.** Ka'apor and Ka´apor (U+00B4, which has a key on Brazilian keyboards) get separate rows. So do spellings with U+0060, U+02BB and U+A78C.

### What I tried

- About 3,200 random maps against an exact model of my own, with rings that cross themselves, holes, shared edges, coordinates at the limits, the years 1000 and 9999, shifting gardens and overlapping areas. It agreed on which to refuse. On the other 1,548, it agreed on the ledger, the rotation, a year by area (exact and rounded) and the trapezoids' total area.
- `--by-area` with odd years, given twice, and with each option that it excludes.
- Names that look like the page's own rows, formulas or numbers, or have wide, combining or invisible characters.
- Files that are cut short, empty, doubled, nested, in UTF-16, linked, piped slowly or given twice, and ones with repeated keys or odd numbers. Output to a full disk and a closed pipe, and very long or very many warnings.
- 250,000 pixel squares (3 s), 37,000 repeated outlines (2 s), 3,000 named areas (11 s) and 50,000 outlines along one north-south line (16 s).

I also read each of README.md's proved rules against its claims. Those hold, apart from wording that's now corrected: the sums are of exact figures and not of printed ones, `--by-area` has the ledger's refusals too, and one check that was said to be on every run is only made for the ledger.

## 2027-01-08, a second review, at 81ec401

I looked where the review above didn't, and found no new bug. The code hasn't changed since, so its bug and its seven cases are still open.

### For the owner to decide

Each of these follows a ticket, README.md or NOTES.md, so it isn't counted as a bug. All but the last give exit code 0 and no warning.

8. **The rotation calls a replanted fallow "never cleared".** A 4 ha garden holds from 2000 to 2003, and again from 2015, and no clearing report covers it. The row for 2015 has 4 ha "From never cleared", and none "From regrowing". A garden is no report, but the rotation is meant to show that gardens reuse old fallows, and here it suggests that they took new forest. That goes for any garden that's older than the reports, or too small to be in them.
9. **A hole that swallows its polygon loses the whole piece.** A 2020 clearing is a MultiPolygon of a 1 ha piece and a 64 ha piece with a 1 ha hole, but that hole is listed first. The ledger has 1 ha of clearing, and not 64 ha. The same happens if the 64 ha ring is given twice. There's a warning only if the outline has no other piece in the territory.
10. **A grid that's named in another form isn't checked.** With `"crs": {"type": "EPSG", "properties": {"code": 31982}}` in two files and the code 29192 in a third, a 25 ha clearing that's reported on both grids, 64 m apart, gains 3.2 ha of first clearing. Files also pass with `"crs": "EPSG:29192"`, or a `crs` on each geometry. And as in case 4, `EPSG:32718 WGS 84` and `EPSG:32719 WGS 84` are one grid, since both end in 84.
11. **A mistyped year moves a first clearing.** If ground is reported in 2020 and in 1021 (for 2021), it's first cleared in 1021, and 2020 shows no clearing. The ledger has a row for 1021, but `--by-area` has no row to give it away. A year of 9999, a common mark for "unknown", is counted too.
12. **A ring that traces its own hole has to run the other way around it.** One ring goes around 100 ha, and then around a 64 ha island of forest inside. That's 36 ha of clearing if the two loops run opposite ways, and 100 ha if they run the same way (the nonzero rule).
13. **Rounding to whole meters can get a sound file refused.** The ring (0, 0.4), (100, 0.4), (100, 30.4) has the hole (48.4, 14.6), (52.4, 15.6), (51, 15.6) wholly inside it. Once they're rounded, as README.md says to do, that sliver is wholly outside. The run stops with "Separate pieces need a MultiPolygon", where the cure is to delete the sliver.

### What I tried

- **Known answers.** 40 random rasters of 40 by 40 pixels, traced into MultiPolygons with many holes that touch at corners, on square and slanted grids. Every exact figure in the ledger matched a count of the pixels.
- **The same map, moved.** A map of 345 outlines and 46,000 corners was transposed, turned, sheared and moved to the coordinates' limits, with its features shuffled. Its exact ledger and rotation never changed. Its 76,332 trapezoids, added up by their printed accounts, names and histories, gave the ledger's changes to within rounding.
- **Other large maps.** 37 years of reprojected pixel outlines (3 s), 100,000 outlines that mostly miss the territory (8 s), a boundary of a million corners (6 s), a MultiPolygon of 100,000 pieces (4 s), 300 alerts on one site (6 s), 40 nested yearly outlines (2 s), and 196 named areas that tile the territory (8 s). `--exact` took at most 17 s on maps of 6,500 outlines, and its long warnings came out whole.
- **Two slow maps,** which are too contrived to count as bugs, but may help to test a fix for the one above. 200 named areas, each 24 km across and so heavily overlapping, with 5,000 clearings over 40 years and 5,000 dated gardens, take 66 s and 1.6 GB (11 s with `--by-area`). 500 long strips of clearing across 500 of regrowth take 42 s and 1.2 GB. Each time is from one run.
- **Odd input.** Years and coordinates in many spellings, members of the wrong type, and ignored properties that are in Latin-1, NaN or 200,000 levels deep. Names with Indigenous letters, direction marks or half a surrogate pair, and names that CSV has to escape.
- **The system.** Closed standard streams, a limit on file size, a slow non-blocking pipe, signals before the output begins, a file name that isn't UTF-8, and the program's output as its input. Output that was lost never gave exit code 0. Warnings that can't be written are dropped, and the exit code is still 0.
