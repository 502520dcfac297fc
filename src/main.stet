// The command: reads the layers that it's given, and prints their ledger.
import cli
import io
import system
import ./audit
import ./by_area { Page }
import ./geojson { Layer, LayerFile, Layout }
import ./grid { Grid }
import ./history { Year }
import ./ledger
import ./names
import ./overlay { Outline, Overlay, Patch }
import ./report
import ./rotation
import ./sweep

// The sweep isn't proved, so nothing may run it without the audit.
claim never uses sweep.slice except [audit.checked_slice]

// No output begins until the rings have been checked.
claim before io.with_stdout(_) { Input.checked_overlay returned _ }

// Prints first-time clearing, repeat clearing and regrowth, by year and by named area.
// Each file is GeoJSON in whole meters. Repeat an option to give it several files.
data Options {
  territory: List<cli.File>,  // the territory's boundary (required)
  clearing: List<cli.File>,   // clearing outlines, each with a "year"
  regrowth: List<cli.File>,   // regrowth outlines, each with a "year"
  gardens: List<cli.File>,    // the community's gardens, with any "first_year" and "last_year"
  areas: List<cli.File>,      // named areas, each with a "name"
  exact: Bool,                // print exact square meters, in place of rounded hectares
  csv: Bool,                  // print CSV, for a spreadsheet
  trapezoids: Bool,           // print each trapezoid and its history as CSV, and no ledger
  rotation: Bool,             // print the gardens' rotation, and no ledger
  by_area: Year?,             // print that year's named areas side by side, and no ledger
}
  where territory.size > 0, "--territory is required",
    not (rotation and trapezoids), "--rotation can't be used with --trapezoids",
    by_area is none or not (csv or rotation or trapezoids),
    "--by-area can't be used with --csv, --rotation or --trapezoids"

Options is cli.Cli {
  territory as "--territory FILE"
  clearing as "--clearing FILE"
  regrowth as "--regrowth FILE"
  gardens as "--gardens FILE"
  areas as "--areas FILE"
  by_area as "--by-area YEAR"
}

// The ways that a run can fail. Each one holds the message for the user.
type Failure = invalid_input(Text) | read_failed(Text) | write_failed(Text)

// A file, whose outlines are those from `start` up to `end` in the input.
type Source {
  name: Text,
  grid: Grid?,
  layout: Layout,
  has_ignored_year: Bool,
  start: Size,
  end: Size,
}

spec fn Source.can_overlay(self, other: Source) -> Bool {
  if @grid is some(own) and other.grid is some(others) { own.is_same_as(others) } else { true }
}

type Input { outlines: List<Outline> = [], sources: List<Source> = [] }
  // No two files name different grids.
  claim every source in @sources {
    every other in @sources { source.can_overlay(other) }
  }

// The files so far are on one grid, so it's enough to compare with the first that names it.
fn Input.check_grid(self, name: Str, grid: Grid) {
  claim fails == any source in @sources {
    source.grid is some(earlier) and not earlier.is_same_as(grid)
  }

  first = @sources.first_where(source => source.grid is not none) else return
  if first.grid is some(earlier) and not earlier.is_same_as(grid) {
    fail Failure.invalid_input(
      "{first.name} names the grid \"{earlier.name}\", but {name} names \"{grid.name}\": "
        + "export them on one grid"
    )
  }
}

fn Input.read_layer(edit self, files: [cli.File], layer: Layer) {
  for file in files {
    contents = io.read(file.path()) catch e { fail Failure.read_failed("{e}") }
    LayerFile { outlines, grid, layout, has_ignored_year } = geojson.read_layer(
      contents, layer,
    ) catch e {
      fail Failure.invalid_input("{file.text()}: {e}")
    }

    if grid is some(named) { @check_grid(file.text(), named) }
    start = @outlines.size
    @outlines.append(outlines)
    end = @outlines.size
    @sources.push(Source { name: file.text(), grid, layout, has_ignored_year, start, end })
  }
}

// A separate piece that's saved as a hole would be left out of every figure, and so would one whose
// hole is saved as its outer ring.
fn Input.checked_overlay(self) -> Overlay {
  claim if succeeds { result.idle_ring is none }

  found = Overlay(@outlines)
  idle = found.idle_ring else return found
  source = @sources.first_where(source => idle.outline < source.end)
    else panic("every outline is from a file")
  path = source.layout.polygon_path(idle.outline - source.start, idle.part)
  if idle.ring == 0 {
    fail Failure.invalid_input(
      "{source.name}: \"{path}\": is a polygon whose holes take all of its ground away. "
        + "The outer ring comes first, and only once"
    )
  }

  fail Failure.invalid_input(
    "{source.name}: \"{path}[{idle.ring}]\": is a hole that takes no ground from its polygon. "
      + "Separate pieces need a MultiPolygon"
  )
}

fn read_input(options: Options) -> Input {
  var input = Input {}
  input.read_layer(options.territory, :territory)
  if overlay.territory_area(input.outlines).is_zero() {
    _ = input.checked_overlay()  // If its ground was taken for a hole, that's the fault to report.
    fail Failure.invalid_input("the territory's boundary encloses no ground")
  }

  input.read_layer(options.clearing, :clearing)
  input.read_layer(options.regrowth, :regrowth)
  input.read_layer(options.gardens, :gardens)
  input.read_layer(options.areas, :named_areas)
  names.unify_names(edit input.outlines)
  input
}

fn warn(message: Str) {
  Log.line("forest-ledger: warning: {system.unquoted_line(message)}")
}

// A file on the wrong map grid would otherwise pass for a year with no clearing.
fn warn_of_unused(source: Source, unused_outlines: [Size]) {
  unused = unused_outlines.filter(index => source.start <= index < source.end)
  first = unused.first() else return
  warn(
    "{source.name}: no ground in the territory is covered by {unused.size} of its "
      + "{source.end - source.start} outlines, starting with features[{first - source.start}]"
  )
}

fn warn_of_ignored_year(source: Source) {
  if not source.has_ignored_year { return }
  warn(
    "{source.name}: a garden's year is ignored, so one with no first_year or last_year "
      + "holds for every year"
  )
}

fn summary(options: Options, outlines: [Outline], patches: [Patch], unit: report.Unit) -> Text {
  if options.rotation {
    sections = rotation.sections(outlines, patches)
    if options.csv { return report.rotation_spreadsheet(sections, unit) }
    return report.rotation_tables(sections, unit)
  }

  sections = ledger.sections(outlines, patches)
  if options.csv { report.spreadsheet(sections, unit) } else { report.tables(sections, unit) }
}

fn page_by_area(outlines: [Outline], patches: [Patch], year: Year) -> Page {
  Page(outlines, patches, year) catch refusal {
    reason = match refusal {
      :no_named_area => "there's no named area, so give some with --areas"
      :no_report => "no clearing or regrowth was reported for that year"
    }

    fail Failure.invalid_input("--by-area {year}: {reason}")
  }
}

fn run(options: Options) {
  input = read_input(options)
  Overlay { patches, unused_outlines, .. } = input.checked_overlay()

  // This comes before the warnings, since a run that's refused has none.
  var page: Page? = none
  if options.by_area is some(year) { page = page_by_area(input.outlines, patches, year) }

  unit: report.Unit = if options.exact { :exact_square_meters } else { :rounded_hectares }
  for source in input.sources {
    warn_of_ignored_year(source)
    warn_of_unused(source, unused_outlines)
  }

  for set_aside in ledger.set_aside_regrowth(input.outlines, patches) {
    for message in report.warnings(set_aside, unit) { warn(message) }
  }

  io.with_stdout(print => {
    if options.trapezoids { return report.print_trapezoids(input.outlines, print) }
    if page is some(found) { return print(report.by_area_tables(found, unit)) }
    print(summary(options, input.outlines, patches, unit))
  }) catch e {
    fail Failure.write_failed("the output is incomplete: {e.text()}")
  }
}

// Prints the message on standard error, with any control characters escaped, and returns the code.
fn report_error(exit_code: u8, message: Str) -> u8 {
  io.report(exit_code, "forest-ledger: {system.unquoted_line(message)}")
}

fn main() -> u8 {
  options = cli.read<Options>("forest-ledger") catch e { return cli.report(e) }
  run(options) catch failure {
    return match failure {
      :invalid_input(message) => report_error(1, message)
      :read_failed(message) => report_error(2, message)
      :write_failed(message) => report_error(3, message)
    }
  }

  0
}
