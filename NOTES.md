# Notes

## Rules that must always hold
1. Overlapping reports from one year never count the same ground twice.
2. Ground is cleared for the first time only once, in the year of its earliest clearing report. It counts as cleared again only after recorded regrowth.
3. In every year, the exact areas of all the categories add up to the territory's area. Ground outside the territory is never counted.
4. A change is in the gardens' account just when its ground was a garden that year, so it's never counted with what happens outside them. Gardens' years only move ground between the two accounts, and never change a category's sum over both.
5. No ledger is ever printed from files that name different grids.
6. A ring that encloses ground is never accepted to no effect. A polygon's first ring has to keep some of its ground, and a hole has to take some away.
7. Rotation balances exactly. "In use" is the sum of the four figures before it, and "In use" less "Left fallow" is the next row's "Carried over".
8. In the rotation, ground that was a garden in an earlier year is never "From never cleared".
9. In `--by-area`, a named area's figures are exactly those that the ledger gives it for that year and account.

## Other rules
These are the ones that neither SPEC.md nor README.md gives.

### Reports and years
- Regrowth that's reported again, on ground that's still regrowing, isn't counted again and gets no warning.
- A year has four digits, and may be written as a number or as text.
- A year has a row even if all of its reports miss the territory. With no reports at all, `--csv` prints only its header.

### Gardens
- Only a missing or null year leaves a garden's end open. So a garden from 1000 to 9999 is new in 1000, is left fallow in 9999, and isn't "always a garden".
- A garden's `FIRST_YEAR` or `LAST_YEAR` is refused even beside the same name in small letters. Only A to Z count as capitals.
- A null `year` or `first_year` counts as missing for the warning about a garden's `year`.

### Named areas
- Named areas may overlap. Shared ground appears in each of them, and once in the whole territory.
- Features with one name are one named area, even if they differ in case, in how an accent was typed, in invisible characters, in spaces at the ends, or in the kind or number of spaces between words. The apostrophes ' (U+0027), ‘ (U+2018), ’ (U+2019) and ʼ (U+02BC) count as one character, but a name without one is a different name. The first spelling is printed.
- A name has to be text with something visible in it, and can't have control characters.

### Shapes and grids
- A coordinate is within 100,000,000 meters of zero. One with a fraction is refused, and never rounded. An altitude is ignored.
- A feature with no geometry is refused, and never skipped.
- A ring has to end at its first position. It may run either way, and one that crosses itself covers all the ground that it winds around (the nonzero rule).
- A hole that's given twice is refused, since neither copy takes any ground that the other doesn't. Only the first ring that's at fault is named, so a polygon that its holes leave with no ground is refused for that, even if one of them also takes nothing away.
- The territory is all the ground in any of its features, and is refused if there's none.
- A grid's name that's empty names no grid, and nor does a `crs` on a feature inside a collection. A file with no features still names its grid. Leading zeros don't change an EPSG number.
- A `crs` with a code needs the type "EPSG", in any case. An empty name doesn't win over the code, and an empty code names no grid. The number 31982.0 is the code 31982, and one that isn't whole is taken as it's written.

### Output
- A warning about a file comes each time that the file is given. A run that's refused has no warnings.
- With `--by-area`, the ledger's refusals come first, then the one for no named area, and then the one for a year with no report. A named area counts even if it misses the territory. The warnings are about every year, and not just the page's.
- If `--by-area` is given twice, the last year is the one that's printed.
- `--trapezoids` sorts a trapezoid's named areas, and puts "; " between them. A name with a semicolon or a double quote is put in double quotes, and its own are doubled.
- A sliver of set-aside regrowth under half a square meter still gets its warning, as 0.0000 ha.
- CSV begins with a byte-order mark, and a cell that a spreadsheet might run as a formula, such as a negative fraction, begins with an apostrophe. So does a name that it would change, such as 007.
