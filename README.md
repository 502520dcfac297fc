# Forest Clearing Year Ledger

This program is for a territory's mapping team, which gets new outlines of forest clearing every year. Those outlines overlap each other and the earlier years', so adding up their areas would count the same ground many times.

Give it the territory's boundary and the outlines of clearing and regrowth, and it prints a ledger. For each year, that says how much forest was cleared for the first time, how much was cleared again after growing back, and how much began to regrow. It gives those figures for the whole territory and for each area that you name. The community's own gardens are kept in a separate account, so they're never mixed up with other clearing.

## Printing a ledger

Build the program, and run it on the example's files. Both commands are run from this folder.

    stet build -o tmp/forest-ledger
    tmp/forest-ledger --territory example/territory.geojson --areas example/areas.geojson \
      --clearing example/clearing.geojson --regrowth example/regrowth.geojson \
      --gardens example/gardens.geojson

That prints [example/ledger.txt](example/ledger.txt), which begins:

    == Whole territory (200.0000 ha) ==

    Outside gardens: 196.0000 ha
    Year   First clearing  Repeat clearing  Regrowth  Still cleared  Still regrowing  Never cleared
    2020          14.0000           0.0000    0.0000         0.0000           0.0000       182.0000
    2021           0.0000           0.0000    0.0000        14.0000           0.0000       182.0000
    2022           0.0000           0.0000    4.0000        10.0000           0.0000       182.0000
    2023           1.0833           1.9167    0.0000        10.0000           2.0833       180.9167
    Total         15.0833           1.9167    4.0000

A table for "Community gardens" follows, and those two tables make up a *section*. The whole territory's comes first. If you gave named areas, each has a section next, in the order given, and a last one has the ground outside them all.

A *report* is an outline of clearing or regrowth, and there's a row for each year that has one. The figures are in hectares. In each year, all of the account's ground is in exactly one of the six columns.

| Column | What it counts |
|-|-|
| First clearing | This ground was reported as cleared this year, and never before. |
| Repeat clearing | This ground was regrowing, and was reported as cleared again this year. |
| Regrowth | This ground lay cleared, and was reported as regrown this year, but not as cleared. |
| Still cleared | This ground was cleared in an earlier year, and no regrowth has counted since. It stays here even if it's reported as cleared again. |
| Still regrowing | This ground's regrowth counted in an earlier year, and it hasn't been cleared since. |
| Never cleared | This ground has no clearing on record, up to and including this year. |

The first three columns are what changed that year, so only they have a "Total". Each figure is rounded to the nearest square meter, so a row's printed figures may miss the account's area by up to three. The exact ones never do.

Add `--csv` to get the ledger for a spreadsheet. Add `--exact`, with or without that, to get exact square meters, such as `10833 1/3`. On a large map those fractions are very long.

## The files to give it

| Option | What its features are | What each one needs |
|-|-|-|
| `--territory` | They make up the territory. Ground outside it is never counted. | It needs no properties. |
| `--clearing` | They outline ground that was seen to be cleared. | It needs a `year`. |
| `--regrowth` | They outline ground that was seen to be regrowing. | It needs a `year`. |
| `--gardens` | They outline the community's gardens. | It may have a `first_year` and a `last_year`. |
| `--areas` | They outline the areas that you want figures for. | It needs a `name`. |

Only `--territory` is required, and you can repeat an option to give it more files. Other properties are ignored. The folder [example](example) has a small file of each kind.

Each file is a GeoJSON FeatureCollection, or one Feature, of Polygons and MultiPolygons. Every ring after a polygon's first is a hole, so an outline in several pieces has to be a MultiPolygon.

Coordinates are whole meters, and **all files have to be on the same map grid**, such as one UTM zone. Nothing is reprojected, and areas are measured on that grid, so avoid Web Mercator. From a GIS, export each layer in that grid with a coordinate precision of 0.

### Gardens' years

A garden may have a `first_year` and a `last_year`, and holds from the first through the last. One that's missing or null leaves that end open, so a garden with neither holds for every year. Any other value that isn't a year is refused, and so is a last year before the first. Both names have to be in small letters: one with any capitals, such as a shapefile's `FIRST_YEAR`, is refused unless it's null. **A garden's `year` is ignored,** and a file gets a warning if some garden in it has a `year`, in capitals or not, but no `first_year`.

In each year, ground is in the gardens' account just when some garden that covers it holds that year. It takes its history along, so ground that outsiders cleared in 2020 and the community planted in 2023 is a first clearing outside the gardens, and later "still cleared" inside them. A garden is no report of clearing or regrowth, and gives the ledger no row.

[example/shifting-gardens.geojson](example/shifting-gardens.geojson) has 2 ha with `{"first_year": 2021, "last_year": 2022}`, and 6 ha with `{"first_year": 2023}`.

    tmp/forest-ledger --territory example/territory.geojson \
      --clearing example/clearing.geojson --regrowth example/regrowth.geojson \
      --gardens example/shifting-gardens.geojson

That ledger ends:

    Community gardens: area by year
    Year   First clearing  Repeat clearing  Regrowth  Still cleared  Still regrowing  Never cleared    Area
    2020           0.0000           0.0000    0.0000         0.0000           0.0000         0.0000  0.0000
    2021           2.0000           0.0000    0.0000         0.0000           0.0000         0.0000  2.0000
    2022           0.0000           0.0000    0.0000         2.0000           0.0000         0.0000  2.0000
    2023           0.0000           1.9167    0.0000         2.0000           2.0833         0.0000  6.0000
    Total          2.0000           1.9167    0.0000

If any garden has a first or last year, every account gives its area by year, in a last column, and that's a row's total in `--csv`. An account is "none" only if it has no ground in any year, reported or not.

## Other outputs

Each of these options prints something else in place of the ledger, and no two of them go together.

### One year by area

Add `--by-area 2023` to the first example, and it puts that year's named areas side by side. It prints [example/by-area.txt](example/by-area.txt), which begins:

    == 2023 by area ==

    Outside gardens
    Where                    First clearing  Repeat clearing  Regrowth  Still cleared  Still regrowing  Never cleared
    Area: Upper River                1.0833           1.9167    0.0000         0.0000           2.0833        90.9167
    Outside the named areas          0.0000           0.0000    0.0000        10.0000           0.0000        90.0000
    Total                            1.0833           1.9167    0.0000        10.0000           2.0833       180.9167

A table for "Community gardens" follows. Both are always printed, even if all their figures are zero. Each row has the figures that the ledger gives it for that year and account, and the rows are in the ledger's order.

"Total" is all the ground in the rows above it, which is the whole territory's in that account. **Ground where named areas overlap is in each of their rows, but only once in the total,** so a column that's added up by hand may come to more. A total is worked out exactly, and only then rounded.

This option works with `--exact`, but not with `--csv`. A year that isn't from 1000 to 9999 is a wrong option. A run with no named area is invalid input, and so is a year with no clearing or regrowth report, since a page of zeros would say that nothing was cleared. A report that misses the territory still counts. The warnings and the other refusals are the ledger's.

### The gardens' rotation

Add `--rotation` to the example with shifting gardens, and it shows where each year's garden ground came from. Here, 4 ha of the new garden is on ground that was regrowing:

    == Whole territory (200.0000 ha) ==

    Year  Carried over  From never cleared  From regrowing  From cleared  In use  Left fallow
    2021        0.0000              2.0000          0.0000        0.0000  2.0000       0.0000
    2022        2.0000              0.0000          0.0000        0.0000  2.0000       2.0000
    2023        0.0000              0.0000          4.0000        2.0000  6.0000       0.0000

This option works with `--exact` and `--csv`. It has the ledger's sections, warnings and refusals. There's a row for each year that's any garden's first or last, even if that garden misses the section or the territory. With no such year, each table is replaced by "No garden has years.", and `--csv` prints only its header.

Every column counts only ground that's a garden in the row's year.

| Column | What it counts |
|-|-|
| Carried over | This ground was a garden in the year before too. |
| From never cleared, From regrowing, From cleared | This ground wasn't, and goes by how it lay after the reports of earlier years. This year's reports don't count. Ground with no earlier clearing report is "From regrowing" if it was a garden in any earlier year. |
| In use | This is all of the gardens' ground, which is the sum of the four figures before. |
| Left fallow | This ground isn't a garden in the next year. The rest is the next row's "Carried over". |

The year before and the next are calendar years. Ground that passes straight from one garden to another is carried over, and isn't left fallow.

### Every piece of ground

To work out its figures, the program slices the territory into trapezoids that no outline runs through. Add `--trapezoids` to see them as CSV. Each row has the x of a trapezoid's two sides, the y of its four corners, its account, its named areas and its history.

The account is `gardens` or `outside_gardens`, except that ground that's a garden in only some years has one such as `gardens ..2012 2015..2017 2020 2022..`. Those spans are in order, and are joined where they overlap or no year lies between them.

## Warnings and refusals

Warnings go to standard error, and the ledger is still printed. There are three kinds:
- Some of a file's outlines cover no ground in the territory. That can mean that the file is on the wrong grid.
- Some regrowth is set aside and isn't counted, because the ground was also reported as cleared that year, or has no earlier clearing on record. If it was cleared before the records begin, add a clearing outline with an earlier year.
- A garden has a `year` but no `first_year`.

The exit code is 0 even with warnings, 1 for invalid input, 2 for a wrong option or an unreadable file, and 3 if the ledger couldn't be written. A pipe that's closed early gives 141, and a [failed check](#checked-on-every-run) 101. [NOTES.md](NOTES.md) has the finer rules about years, names, shapes and grids.

### Holes that are refused

A hole is refused if it encloses some ground but takes none away, as a separate piece would. That is, none of its ground is both inside its polygon's first ring and outside that polygon's other holes. **A hole that's only partly outside, or that encloses no ground, is accepted,** since rounding to whole meters makes those. So a piece that overlaps its polygon, however little, is still taken for a hole.

A polygon is refused if its first ring encloses some ground but its holes take all of it away, as when a hole is listed first, or the outer ring twice. Both checks go for every file, in or out of the territory.

### Grids that are refused

A run is refused if two files name different grids. A file names its grid by the `crs` at its top level, in the first of these forms that fits:
- text, such as `"EPSG:31982"`
- the text at `crs.properties.name`
- `{"type": "EPSG", "properties": {"code": 31982}}`, which means `EPSG:31982`. The code may be text.

Two names that both contain "EPSG", in any case, and end in digits are one grid if those last numbers are equal, as `EPSG:31982` and `urn:ogc:def:crs:EPSG::31982` are. But a name with four digits in a row before its last number, such as `EPSG:31982+5773`, only matches the same text, and so does any other name. **A file that names no grid, or the wrong one, can't be checked.** One that names none goes with any grid.

## How far to trust it

Some of the program's promises are proved, which means that the compiler has shown that they hold for every input. Others are checked each time that it runs, and the rest are only tested.

The program slices the map into pieces (the trapezoids), works out each piece's history, and adds up the pieces. Four limits apply to all of the proofs:
- **The slicing isn't proved.** The proofs take it as given where each piece lies, which rings go around it, and that it's handed on once to be added up. So it's only checked and tested that the pieces cover the territory, with no ground counted twice.
- Reading the files, joining the proved steps together and printing are only tested.
- The sums are of exact areas. Each rounded figure may be off by half a square meter, so printed figures may not quite add up.
- The proofs are about runs that finish, and don't rule out a crash.

### Proved

- **Reporting ground twice doesn't count it twice.** A piece adds exactly its own area, however many outlines cover it, and repeating or reordering its reports changes nothing. To save time, the program leaves out reports that only repeat how the ground lay. That changes no figure, and no regrowth that's set aside.
- **Ground is first cleared only once, and is cleared again only after regrowth.** The first clearing is in the year of its earliest clearing report. A later one counts just when regrowth was reported in a year between it and the clearing report before it.
- **All reported regrowth is accounted for, and none is made up.** It counts just when the ground lay cleared, and is reported as regrown but not as cleared. The ground is then still regrowing until its next clearing report, and at no other time. Any other regrowth was regrowing already, or is set aside for just one reason: the ground was also cleared that year, or was never cleared.
- **Every year adds up.** The six columns of both accounts add up exactly to the area of the section's pieces. Each figure is the sum of just the pieces that belong in it, and each total or area by year is the sum of its figures.
- **The gardens are kept apart.** A piece is in the gardens' account in just the years when some garden that covers it holds. Those years never change a column's sum over both accounts. Areas are given by year just when some garden has a first or last year.
- **Only the right outlines count.** A piece is left out just when it's outside the territory. Otherwise it has the years and names of all the outlines that cover it, and of no others. A hole only takes ground from its own polygon.
- **No section or year is missing or repeated.** The sections are in the order described above, and each account has one row for each year with a report, from the earliest.
- **Figures are exact, or are rounded correctly.** A rounded one is the nearest square meter, with a half rounded up. Only an area of exactly zero is taken for none.
- **Files that name different grids are never mixed.** A file's grid is refused just when an earlier file has another. Reading a grid's name, and telling whether two names are one grid, are only tested.
- **A misplaced hole is caught.** The check of the rings fails just when some polygon's first ring encloses ground but keeps none, or some hole encloses ground but takes none away. It picks out such a ring.
- **A year by area agrees with the ledger.** It has the ledger's sections and figures, and "Total" has the whole territory's. The two totals add up exactly to the pieces' area, however the named areas overlap. If none overlap, each total is the sum of the figures above it, provided that every piece is in some row, which is only tested. Apart from the ledger's refusals, it's refused just when there's no named area or no report that year.
- **The rotation balances.** "In use" is exactly the sum of the four figures before it. Less "Left fallow", it's exactly the next row's "Carried over", provided that pieces keep their garden years on the way to being added up. The rotation has the ledger's sections, and one row for each year that's some garden's first or last, from the earliest. Each figure is the sum of just the pieces that fit its column.
- **The rotation never calls used ground new forest.** Ground that was a garden, or was reported as cleared, in an earlier year is never "From never cleared". The rotation starts from how the ledger left the ground the year before, whatever is reported later.
- **A trapezoid's history is complete.** It has each change that counts, once and in order of year. Its spans of garden years are in order, with at least one year between any two.

### Checked on every run

If one of these checks failed, the program would stop and print no ledger:
- No piece, and no gap between outlines, is inside out, as one would be if the slicing missed a place where two outlines cross.
- The pieces add up to the areas of the rings around them, as measured from the rings' corners without any slicing. This is one exact sum, in which each ring has its own weight, so ground that's given to the wrong outlines upsets it. Mistakes that cancel, such as two equal pieces that trade places, would pass.
- The pieces add up exactly to the territory's area, as found by slicing its boundary alone.
- If no garden has years, no ground moves between the ledger's accounts. This check is skipped with `--by-area`, `--rotation` and `--trapezoids`.
- Reducing a fraction leaves no remainder. The proof of the exact figures rests on this.

### Only tested

These jobs are tested, but aren't proved:
- The program slices the map, and checks that with the sum above.
- It hands each piece on to be added up and to have its rings checked, and joins the proved steps into one command.
- It reads the files and their years, matches the spellings of a name, and lists the outlines that miss the territory.
- It puts fractions in their lowest terms, and prints the tables, each kind of CSV, the warnings and the refusals.

The tests compare exact results with two independent models. One of those also works out the tables, the rotation, each year by area, the warnings, which polygons and holes are refused, and each trapezoid's account, names and history. To run the proofs and the tests, use `stet prove --thorough` and `stet test --thorough --scripts`.

## Time and memory

A territory with 6,500 outlines and 350,000 corners takes about 5 seconds and 300 MB. Eight times as many outlines take about a minute and 1.6 GB. The tests run the smaller one, and also a polygon with 40,000 holes.

Some maps cost more:
- Gardens' years cost more where gardens overlap. With 5,000 crowded ones over 70 years, the smaller territory takes about 17 seconds and 700 MB, and so does its rotation.
- Clearings that are traced afresh each year, with corners that wander by up to 10 m, make millions of pieces. Over 20 years, 325 of them take about 17 seconds and 400 MB. Over 37 years, 175 take about 30 seconds and 450 MB. [test/retraced.py](test/retraced.py) makes such maps, and the tests run the first.
- Retraced outlines cost the most where each year's tracing matters, as it does for gardens of one year each, and for regrowth with no earlier clearing. Over 20 years, 325 of either take about 2 minutes and 4 to 5 GB.
- Time grows much faster with thousands of named areas, or with tens of thousands of outlines along one north-south line.
