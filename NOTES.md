# Notes

## Open questions for the owner
- Should the warning about a garden's `year` be reworded? It ends "so one with no first_year or last_year holds for every year", which doesn't explain a garden with a `year` and a `last_year`. The words are kept, since a garden with only a `year` has to get the same answer as before.

## Rules that must always hold
1. Overlapping reports from one year never count the same ground twice.
2. Ground is cleared for the first time only once, in the year of its earliest clearing report.
3. Ground counts as cleared again only after recorded regrowth.
4. In every year, the exact areas of all the categories add up to the territory's area.
5. What happens in the community's gardens is never counted with what happens outside them.
6. Ground outside the territory is never counted.
7. No ledger is ever printed from files that name different grids.
8. A ring that encloses ground is never taken for a hole that takes nothing away.
9. A change is in the gardens' account just when its ground was a garden that year.
10. Gardens' years only move ground between the two accounts. They never change any category's sum over both.
11. Rotation balances exactly. "In use" is the sum of the four figures before it, and "In use" less "Left fallow" is the next row's "Carried over".
12. In `--by-area`, a named area's figures are exactly those that the ledger gives it for that year and account.
13. In the rotation, ground that was a garden in an earlier year is never "From never cleared".
14. A polygon whose first ring encloses ground is never accepted with none of it left.

## Other rules
- Clearing wins over regrowth in the same year. The regrowth is set aside with a warning.
- Regrowth on ground with no earlier clearing on record is set aside with a warning, and a later clearing there is a first clearing. If the ground was cleared before the records begin, add a clearing outline with an earlier year.
- Named areas may overlap. Shared ground appears in each of them, and once in the whole territory and in the "Total" of `--by-area`.
- With `--by-area`, the ledger's refusals come first, then the one for no named area, and then the one for a year with no report. A named area counts even if it misses the territory. The warnings are about every year, and not just the page's.
- If `--by-area` is given twice, the last year is the one that's printed.
- Only a missing or null year leaves a garden's end open. So a garden from 1000 to 9999 is new in 1000, is left fallow in 9999, and isn't "always a garden".
- A null `year` or `first_year` counts as missing for the warning about a garden's `year`. Like the other warnings, it comes each time that the file is given, and not at all if the run is refused.
- A garden's `FIRST_YEAR` or `LAST_YEAR` is refused even beside the same name in small letters. Only A to Z count as capitals.
- A year has four digits, and may be written as a number or as text.
- A coordinate is within 100,000,000 meters of zero. One with a fraction is refused, and never rounded. An altitude is ignored.
- A grid's name that's empty names no grid, and nor does a `crs` on a feature inside a collection. A file with no features still names its grid. Leading zeros don't change an EPSG number.
- A `crs` with a code needs the type "EPSG", in any case. An empty name doesn't win over the code, and an empty code names no grid. The number 31982.0 is the code 31982, and one that isn't whole is taken as it's written.
- A ring has to end at its first position. It may run either way, and one that crosses itself covers all the ground that it winds around (the nonzero rule).
- A hole only takes ground from its own polygon. One that's given twice is refused, since neither copy takes any ground that the other doesn't. Only the first ring that's at fault is named, so a polygon that its holes leave with no ground is refused for that, even if one of them also takes nothing away.
- The territory is all the ground in any of its features, and is refused if there's none.
- Features with one name are one named area, even if they differ in case, in how an accent was typed, in invisible characters, in spaces at the ends, or in the kind or number of spaces between words. The apostrophes ' (U+0027), ‘ (U+2018), ’ (U+2019) and ʼ (U+02BC) count as one character, but a name without one is a different name. The first spelling is printed, and areas come in the order that they were given.
- A name has to be text with something visible in it, and can't have control characters.
- A feature with no geometry is refused, and never skipped.
- A year has a row even if all of its reports miss the territory. With no reports at all, `--csv` prints only its header.
- If there are named areas, a last section has the ground that's in none of them.
- Regrowth that's reported again, on ground that's still regrowing, isn't counted again and gets no warning.
- `--trapezoids` sorts a trapezoid's named areas, and puts "; " between them. A name with a semicolon or a double quote is put in double quotes, and its own are doubled.
- Half a square meter is rounded up. A smaller sliver of set-aside regrowth still gets its warning, as 0.0000 ha.
- CSV begins with a byte-order mark, and a cell that a spreadsheet might run as a formula, such as a negative fraction, begins with an apostrophe. So does a name that it would change, such as 007.
