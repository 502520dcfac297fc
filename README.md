# Forest Clearing Year Ledger

Overlays yearly clearing and regrowth outlines on a territory, slices them into exact trapezoids, and gives each a history. It prints first-time clearing, repeat clearing and regrowth by year and by named area, with the community's gardens in a separate account. It can also put one year's named areas side by side, or show how the gardens rotate.

## Running it

    stet build -o tmp/forest-ledger
    tmp/forest-ledger --territory example/territory.geojson --areas example/areas.geojson \
      --clearing example/clearing.geojson --regrowth example/regrowth.geojson \
      --gardens example/gardens.geojson

That prints [example/ledger.txt](example/ledger.txt), which begins:

    == Whole territory (200.0000 ha) ==

    Outside gardens: 196.0000 ha
    Year   First clearing  Repeat clearing  Regrowth  Still cleared  Still regrowing  Never cleared
    2020          14.0000           0.0000    0.0000         0.0000           0.0000       182.0000
    2021           0.0000           0.0000    0.0000        14.0000           0.0000       182.0000
    2022           0.0000           0.0000    4.0000        10.0000           0.0000       182.0000
    2023           1.0833           1.9167    0.0000        10.0000           2.0833       180.9167
    Total         15.0833           1.9167    4.0000

There's a row for each year that has a report. The first three categories are what changed that year, and the other three are the rest of the ground. "Never cleared" means that no clearing is on record.

Each figure is rounded to the nearest square meter, so a row's printed figures may miss their total by up to three. The exact ones never do.

| Option | Prints |
|-|-|
| `--exact` | exact square meters, such as `10833 1/3`. On a large map the fractions are very long |
| `--csv` | the ledger for a spreadsheet, with or without `--exact` |
| `--trapezoids` | CSV of each trapezoid, in place of the ledger: the x of its two sides, the y of its four corners, its account, its named areas and its history |
| `--rotation` | the gardens' [rotation](#rotation), in place of the ledger. It works with `--exact` and `--csv`, but not with `--trapezoids` |
| `--by-area YEAR` | [one year by area](#one-year-by-area), in place of the ledger. It works with `--exact`, but not with `--csv`, `--rotation` or `--trapezoids` |

## One year by area

Add `--by-area 2023` to the command above, and it prints [example/by-area.txt](example/by-area.txt), which begins:

    == 2023 by area ==

    Outside gardens
    Where                    First clearing  Repeat clearing  Regrowth  Still cleared  Still regrowing  Never cleared
    Area: Upper River                1.0833           1.9167    0.0000         0.0000           2.0833        90.9167
    Outside the named areas          0.0000           0.0000    0.0000        10.0000           0.0000        90.0000
    Total                            1.0833           1.9167    0.0000        10.0000           2.0833       180.9167

A table for "Community gardens" follows. Both are always printed, even if all their figures are zero. Each row has the figures that the ledger gives it for that year and account, and the rows are in the ledger's order.

"Total" is all the ground in the rows above it, which is the whole territory's in that account. **Ground where named areas overlap is in each of their rows, but only once in the total,** so a column that's added up by hand may come to more. A total is worked out exactly, and only then rounded.

A YEAR that isn't from 1000 to 9999 is a wrong option. A run with no named area is invalid input, and so is a year with no clearing or regrowth report, since a page of zeros would say that nothing was cleared. A report that misses the territory still counts. The warnings and the other refusals are the ledger's.

## Gardens' years

A garden may have a `first_year` and a `last_year`, and holds from the first through the last. One that's missing or null leaves that end open, so a garden with neither holds for every year. Any other value that isn't a year is refused, and so is a last year before the first. Both names have to be in small letters: one with any capitals, such as a shapefile's `FIRST_YEAR`, is refused unless it's null. **A garden's `year` is ignored,** and a file gets a warning if some garden in it has a `year`, in capitals or not, but no `first_year`.

In each year, ground is in the gardens' account just when some garden that covers it holds that year. It takes its history along, so ground that outsiders cleared in 2020 and the community planted in 2023 is a first clearing outside the gardens, and later "still cleared" inside them. A garden is no report of clearing or regrowth, and gives the ledger no row.

[example/shifting-gardens.geojson](example/shifting-gardens.geojson) has 2 ha with `{"first_year": 2021, "last_year": 2022}`, and 6 ha with `{"first_year": 2023}`.

    tmp/forest-ledger --territory example/territory.geojson \
      --clearing example/clearing.geojson --regrowth example/regrowth.geojson \
      --gardens example/shifting-gardens.geojson

That ledger ends:

    Community gardens: area by year
    Year   First clearing  Repeat clearing  Regrowth  Still cleared  Still regrowing  Never cleared    Area
    2020           0.0000           0.0000    0.0000         0.0000           0.0000         0.0000  0.0000
    2021           2.0000           0.0000    0.0000         0.0000           0.0000         0.0000  2.0000
    2022           0.0000           0.0000    0.0000         2.0000           0.0000         0.0000  2.0000
    2023           0.0000           1.9167    0.0000         2.0000           2.0833         0.0000  6.0000
    Total          2.0000           1.9167    0.0000

If any garden has a first or last year:
- Every account gives its area by year, in a last column, and that's a row's total in `--csv`. An account is "none" only if it has no ground in any year, reported or not.
- In `--trapezoids`, ground that's a garden in only some years has an account such as `gardens ..2012 2015..2017 2020 2022..`. The spans are in order, and are joined where they overlap or no year lies between them. Other ground is `gardens` or `outside_gardens`.

### Rotation

Add `--rotation` to that command, and it shows that 4 ha of the new garden is on ground that was regrowing:

    == Whole territory (200.0000 ha) ==

    Year  Carried over  From never cleared  From regrowing  From cleared  In use  Left fallow
    2021        0.0000              2.0000          0.0000        0.0000  2.0000       0.0000
    2022        2.0000              0.0000          0.0000        0.0000  2.0000       2.0000
    2023        0.0000              0.0000          4.0000        2.0000  6.0000       0.0000

It has the ledger's sections, warnings and refusals. There's a row for each year that's any garden's first or last, even if that garden misses the section or the territory. With no such year, each table is replaced by "No garden has years.", and `--csv` prints only its header.

| Column | Ground that's a garden this year |
|-|-|
| Carried over | and was in the year before |
| From never cleared, From regrowing, From cleared | but wasn't in the year before, by how it lay after the reports of earlier years. This year's reports don't count. Ground with no earlier clearing report is "From regrowing" if it was a garden in any earlier year |
| In use | all of it, which is the sum of the four figures before |
| Left fallow | but not in the next. The rest is the next row's "Carried over" |

The year before and the next are calendar years. Ground that passes straight from one garden to another is carried over, and isn't left fallow.

## Input

Each file is a GeoJSON FeatureCollection, or one Feature, of Polygons and MultiPolygons. Every ring after a polygon's first is a hole, so an outline in several pieces has to be a MultiPolygon. Only `--territory` is required, and you can repeat an option to give it more files. Clearing and regrowth features need a `year` property, and named areas a `name`. Gardens may have [years](#gardens-years). Other properties are ignored.

A hole is refused if it encloses some ground but takes none away, as a separate piece would. That is, none of its ground is both inside its polygon's first ring and outside that polygon's other holes. **A hole that's only partly outside, or that encloses no ground, is accepted,** since rounding to whole meters makes those. So a piece that overlaps its polygon, however little, is still taken for a hole.

A polygon is refused if its first ring encloses some ground but its holes take all of it away, as when a hole is listed first, or the outer ring twice. Both checks go for every file, in or out of the territory.

Coordinates are whole meters, and **all files have to be on the same map grid**, such as one UTM zone. Nothing is reprojected, and areas are measured on that grid, so avoid Web Mercator. From a GIS, export each layer in that grid with a coordinate precision of 0.

A run is refused if two files name different grids. A file names its grid by the `crs` at its top level, in the first of these forms that fits:
- text, such as `"EPSG:31982"`
- the text at `crs.properties.name`
- `{"type": "EPSG", "properties": {"code": 31982}}`, which means `EPSG:31982`. The code may be text.

Two names that both contain "EPSG", in any case, and end in digits are one grid if those last numbers are equal, as `EPSG:31982` and `urn:ogc:def:crs:EPSG::31982` are. But a name with four digits in a row before its last number, such as `EPSG:31982+5773`, only matches the same text, and so does any other name. **A file that names no grid, or the wrong one, can't be checked.** One that names none goes with any grid.

Warnings on standard error tell of gardens with a `year` but no `first_year`, of outlines that cover no ground in the territory, and of regrowth that's set aside because the ground was also cleared that year, or was never cleared ([NOTES.md](NOTES.md)). The exit code is 0 even with warnings, 1 for invalid input, 2 for a wrong option or an unreadable file, and 3 if the ledger couldn't be written. A pipe that's closed early gives 141, and a failed check (below) 101.

## How far to trust it

The program first *sweeps* the map: it slices it into trapezoids, and finds which of the outlines' rings go around each. Trapezoids with the same report years, garden years and named areas make one *patch*, once the reports that only repeat how the ground lay are left out. It then adds up the patches for each *section*, which is the whole territory, a named area, or the ground outside the named areas.

These limits apply to all that's proved below:
- **The sweep isn't proved, and nor is handing each trapezoid to its patch.** So it's only checked and tested that the patches cover the territory, with no ground counted twice.
- The sums are of exact areas. Each rounded figure may be off by half a square meter, so printed figures may not quite add up.
- The proofs are about runs that finish, and don't rule out a crash.

**Proved,** for a patch of ground, given the years of the reports that cover it:
- Repeating or reordering reports changes nothing.
- Leaving out the reports that only repeat how it lay changes no year's category, how it began any year, or which regrowth is set aside. Each year that's kept has a change, or regrowth that's set aside.
- It's a first clearing in the year of its earliest clearing report, and in no other.
- A later clearing report counts just when regrowth was reported in a year between it and the clearing report before it.
- It counts as regrowth just when it lay cleared, and is reported as regrown but not as cleared.
- It's still regrowing from the year after that until its next clearing report, and at no other time.
- It begins each year as the ledger left it the year before, whatever is reported that year or later. The rotation starts from that.
- The history that's worked out for `--trapezoids` has each change that counts, once and in order of year.

**Proved,** for a trapezoid, given its shape and which rings go around it:
- It's left out just when no polygon of the territory covers it. A hole only takes ground from its own polygon.
- It has the clearing years, regrowth years and names of all the outlines that cover it, and of no others.
- It's a garden in just the years when some garden that covers it holds. Its spans of years are in order, with at least one year between any two.
- For the check of the rings, it marks just the rings around it as enclosing ground. It marks a first ring as keeping ground just when it lies in that ring and in none of the polygon's holes. It marks a hole as taking ground away just when it lies in that hole and in the polygon's first ring, but in none of the polygon's other holes.
- Adding it to a patch adds exactly its width times its mean height, and changes no other patch.

**Proved,** for the input, given those marks and the grid that's recorded for each file:
- The check of the rings fails just when some first ring encloses ground but keeps none, or some hole encloses ground but takes none away. It picks out such a ring.
- No two files that are accepted have different grids, and a file's grid is refused just when an earlier file has another. Reading a grid's name, and telling whether two names are one grid, are only tested.

**Proved,** for the ledger, given the outlines and the patches:
- The whole territory comes first. If there are named areas, each follows once, in the order given, and then the ground outside them.
- Each account has one row for each year with a report, from the earliest, and no others.
- Each yearly figure is the sum of just the patches in its section and category, with those that are gardens that year apart from the rest. A category's total is the sum of its yearly figures, and a row's area is the sum of its categories.
- A category's sum over both accounts is that of all the section's patches in it, whatever the gardens' years.
- The accounts' areas are by year just when some garden has a first or last year.
- In every year, the categories of both accounts add up exactly to the area of the section's patches.
- Ground that's reported as regrown is counted, or was regrowing already, or is set aside for just one reason: it was also cleared that year, or was never cleared.
- An exact figure is its area's true value, and a rounded one is the nearest square meter, with a half rounded up. Only an area of exactly zero is taken for none.

**Proved,** for the rotation, given the outlines and the patches:
- It has the ledger's sections, and each has one row for each year that's some garden's first or last, from the earliest, and no others.
- Each figure is the sum of just the patches in its section that fit its column.
- A patch that was a garden, or was reported as cleared, in an earlier year is never "From never cleared".
- "In use" is exactly the sum of the four figures before it.
- "In use" less "Left fallow" is exactly the next row's "Carried over", if each patch has its trapezoids' garden years.

**Proved,** for one year by area, given the outlines and the patches:
- Apart from the ledger's refusals, it's refused just when there's no named area, or that year has neither a clearing nor a regrowth report.
- Each table has a row for each of the ledger's sections after the whole territory, in the same order.
- A row has exactly the ledger's figures for its section, year and account, and "Total" has the whole territory's.
- The two "Total" rows add up exactly to the area of the patches, however the named areas overlap.
- If no named areas overlap, and every patch is in some row, each total is exactly the sum of the figures above it. That every patch is in some row is only tested.

**Checked on every run.** If one of these failed, the program would stop and print no ledger:
- No trapezoid, and no gap between outlines, is inside out, as one would be if the sweep missed a crossing.
- The trapezoids add up to the areas of the rings around them, as measured from the rings' corners without the sweep. This is one exact sum, in which each ring has its own weight, so ground that's given to the wrong outlines upsets it. Mistakes that cancel, such as two equal pieces that trade places, would pass.
- The patches add up exactly to the territory's area, as found by sweeping its boundary alone.
- If no garden has years, no patch moves between the ledger's accounts. This one is skipped with `--by-area`, `--rotation` and `--trapezoids`.
- Reducing a fraction leaves no remainder. The proof of the exact figures rests on this.

**Only tested:**
- The sweep, and the sum that checks it.
- The loop that hands each trapezoid to its patch and to the check of the rings, and the command that joins the proved parts.
- Reading the files and their years, matching the spellings of a name, and listing the outlines that miss the territory.
- That fractions are in their lowest terms, and all the printing: the tables, each kind of CSV, the warnings and the refusals.

The tests compare exact results with two independent models, and one of those also works out the tables, the rotation, each year by area, the warnings, which polygons and holes are refused, and each trapezoid's account, names and history. They run a polygon with 40,000 holes, and a territory of 6,500 outlines and 350,000 corners, which takes about 5 seconds and 300 MB. Eight times as many outlines take about a minute and 1.6 GB. Gardens' years cost more where gardens overlap: with 5,000 crowded ones over 70 years, the smaller territory takes about 17 seconds and 700 MB, and so does its rotation. Time grows much faster with thousands of named areas, or with tens of thousands of outlines along one north-south line.

Clearings that are traced afresh each year, with corners that wander by up to 10 m, make millions of trapezoids. 325 of them over 20 years take about 17 seconds and 400 MB, and 175 over 37 years about 30 seconds and 450 MB ([test/retraced.py](test/retraced.py), which the tests run at the first size). Retraced outlines still cost more where each year's tracing matters, as it does for gardens of one year each, and for regrowth with no earlier clearing. 325 of either over 20 years take about 2 minutes and 4 to 5 GB.
