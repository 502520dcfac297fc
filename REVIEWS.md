# Reviews

## 2027-01-08, at 2b0e976

I found one bug, of time and memory. I found no panic, and no figure that breaks a stated rule.

### Bug: clearings that are traced again each year take minutes and gigabytes

**Input.** A few hundred separate clearings, each reported every year with corners that wander by up to 10 m, as when it's traced afresh from that year's images. That's SPEC.md's "overlapping outlines of forest clearing year after year". Run the script below with the arguments in the table, and then `tmp/main --territory t.json --areas a.json --clearing c.json`.

```python
import json, math, random, sys
clearings, years, wobble = map(int, sys.argv[1:])
rng = random.Random(1)
def outline(x, y, radius, **properties):
    reaches = [(radius + rng.uniform(-wobble, wobble), at * math.tau / 50) for at in range(50)]
    ring = [[round(x + r * math.cos(a)), round(y + r * math.sin(a))] for r, a in reaches]
    geometry = {"type": "Polygon", "coordinates": [ring + ring[:1]]}
    return {"type": "Feature", "properties": properties, "geometry": geometry}
sites = [(n % 25 * 2000, n // 25 * 2000, rng.uniform(100, 400)) for n in range(clearings)]
for name, features in {
    "t": [outline(24000, 12000, 50000)],
    "a": [outline(n % 5 * 10000, n // 5 * 10000, 4900, name=f"Village {n}") for n in range(20)],
    "c": [outline(*site, year=2024 - back) for site in sites for back in range(years)],
}.items():
    json.dump({"type": "FeatureCollection", "features": features}, open(f"{name}.json", "w"))
```

**Right answer.** The ledger in seconds rather than minutes, and within a laptop's memory. Each of these maps has about 6,500 outlines and 325,000 corners. For that size README.md gave about 5 seconds and 400 MB, and none of the slow cases that it named applies.

**What it did** (one run each, on an idle machine):

| Clearings, years, wobble in meters | The ledger | With `--by-area 2020` |
|-|-|-|
| `6500 1 10` | 0.9 s, 49 MB | |
| `325 20 0` | 0.4 s, 49 MB | |
| `325 20 2` | 35 s, 1.6 GB | |
| `325 20 10` | **121 s, 4.6 GB** | 34 s, 3.4 GB |
| `175 37 10` | **380 s, 8.9 GB** | 62 s, 6.6 GB |

Some of that work is needed, since `325 20 10` has 4.4 million trapezoids. But `--by-area` slices the same map in a fraction of the time. Running that map a clearing at a time takes about as long in all, but only 77 MB, and its first clearings add up to the same figures, within rounding.

### For the owner to decide

Each of these follows a ticket, README.md or NOTES.md, so it isn't counted as a bug. Each could mislead, and gives exit code 0 and no warning.

1. **A year with only a regrowth report gets a `--by-area` page that shows no clearing.** With clearing in 2020 and regrowth in 2023, `--by-area 2023` has zeros for both kinds of clearing. So if that year's clearing file is forgotten, the page says that nothing was cleared.
2. **A garden's years are lost if their names are in capitals,** as a shapefile's often are. A 4 ha garden with `{"FIRST_YEAR": 2022}` is charged with a clearing from 2020. So is one with `{"year": 2022, "last_year": 2024}`.
3. **A piece that barely overlaps its polygon vanishes.** Rings of 1 ha and 64 ha in one Polygon, which share 1 m², give 0.9999 ha of clearing.
4. **Two grids can still be mixed.** `EPSG:31982+5773` and `EPSG:29192+5773` pass as one, since they end in the same code for heights. So do their forms such as `urn:ogc:def:crs,crs:EPSG::31982,crs:EPSG::5773`. A 25 ha clearing that's reported on both, 64 m apart, gains 3.2 ha of first clearing. The same happens if one file names no grid.
5. **A grid that's unfit for areas is accepted,** even if every file names it. That goes for Web Mercator, and for `EPSG:4326` in whole degrees, where a territory 2 degrees square is 0.0004 ha. Only an outline that's rounded away to nothing gets a warning.
6. **The `--by-area` page doesn't say that areas overlap.** Rows of 20, 15 and 0 ha have a "Total" of 25 ha. That's right by SPEC.md, but to someone who only has the page, it looks like a wrong sum. See the question in NOTES.md.
7. **Other marks for an apostrophe still split an area.** Ka'apor and Ka´apor (U+00B4, which has a key on Brazilian keyboards) get separate rows. So do spellings with U+0060, U+02BB and U+A78C.

### What I tried

- About 3,200 random maps against an exact model of my own, with rings that cross themselves, holes, shared edges, coordinates at the limits, the years 1000 and 9999, shifting gardens and overlapping areas. It agreed on which to refuse. On the other 1,548, it agreed on the ledger, the rotation, a year by area (exact and rounded) and the trapezoids' total area.
- `--by-area` with odd years, given twice, and with each option that it excludes.
- Names that look like the page's own rows, formulas or numbers, or have wide, combining or invisible characters.
- Files that are cut short, empty, doubled, nested, in UTF-16, linked, piped slowly or given twice, and ones with repeated keys or odd numbers. Output to a full disk and a closed pipe, and very long or very many warnings.
- 250,000 pixel squares (3 s), 37,000 repeated outlines (2 s), 3,000 named areas (11 s) and 50,000 outlines along one north-south line (16 s).

I also read each of README.md's proved rules against its claims. Those hold, apart from wording that's now corrected: the sums are of exact figures and not of printed ones, `--by-area` has the ledger's refusals too, and one check that was said to be on every run is only made for the ledger.
