// The command: reads the layers that it's given, and prints their ledger.
import cli
import io
import system
import ./audit
import ./by_area { Page }
import ./failure { Failure }
import ./history { Year }
import ./input { Input }
import ./ledger
import ./overlay { Outline, Overlay, Patch }
import ./report { Unit }
import ./rotation
import ./sweep

// The sweep isn't proved, so nothing may run it without the audit.
claim never uses sweep.slice except [audit.checked_slice]

// No output begins until the rings have been checked.
claim before io.with_stdout(_) { Input.checked_overlay returned _ }

// Prints first-time clearing, repeat clearing and regrowth, by year and by named area.
// Each file is GeoJSON in whole meters. Repeat an option to give it several files.
data Options {
  territory: List<cli.File>,  // the territory's boundary (required)
  clearing: List<cli.File>,   // clearing outlines, each with a "year"
  regrowth: List<cli.File>,   // regrowth outlines, each with a "year"
  gardens: List<cli.File>,    // the community's gardens, with any "first_year" and "last_year"
  areas: List<cli.File>,      // named areas, each with a "name"
  exact: Bool,                // print exact square meters, in place of rounded hectares
  csv: Bool,                  // print CSV, for a spreadsheet
  trapezoids: Bool,           // print each trapezoid and its history as CSV, and no ledger
  rotation: Bool,             // print the gardens' rotation, and no ledger
  by_area: Year?,             // print that year's named areas side by side, and no ledger
}
  where territory.size > 0, "--territory is required",
    not (rotation and trapezoids), "--rotation can't be used with --trapezoids",
    by_area is none or not (csv or rotation or trapezoids),
    "--by-area can't be used with --csv, --rotation or --trapezoids"

Options is cli.Cli {
  territory as "--territory FILE"
  clearing as "--clearing FILE"
  regrowth as "--regrowth FILE"
  gardens as "--gardens FILE"
  areas as "--areas FILE"
  by_area as "--by-area YEAR"
}

// What a run prints. A page is worked out as soon as it's chosen, since it may be refused.
type Output = ledger | ledger_csv | rotation | rotation_csv | by_area(Page) | trapezoids

fn read_input(options: Options) -> Input {
  var input = Input()
  input.read_layer(options.territory, :territory)
  input.check_territory()
  input.read_layer(options.clearing, :clearing)
  input.read_layer(options.regrowth, :regrowth)
  input.read_layer(options.gardens, :gardens)
  input.read_layer(options.areas, :named_areas)
  input
}

fn page_by_area(outlines: [Outline], patches: [Patch], year: Year) -> Page {
  Page(outlines, patches, year) catch refusal {
    reason = match refusal {
      :no_named_area => "there's no named area, so give some with --areas"
      :no_report => "no clearing or regrowth was reported for that year"
    }

    fail Failure.invalid_input("--by-area {year}: {reason}")
  }
}

// Options has already refused the flags that can't go together.
fn Output.new(options: Options, outlines: [Outline], patches: [Patch]) -> Output {
  if options.by_area is some(year) { return :by_area(page_by_area(outlines, patches, year)) }
  if options.trapezoids { return :trapezoids }
  if options.rotation {
    return if options.csv { :rotation_csv } else { :rotation }
  }

  if options.csv { :ledger_csv } else { :ledger }
}

fn Output.write(self, outlines: [Outline], patches: [Patch], unit: Unit) {
  io.with_stdout(print => match self {
    :ledger => print(report.tables(ledger.sections(outlines, patches), unit))
    :ledger_csv => print(report.spreadsheet(ledger.sections(outlines, patches), unit))
    :rotation => print(report.rotation_tables(rotation.sections(outlines, patches), unit))
    :rotation_csv => print(report.rotation_spreadsheet(rotation.sections(outlines, patches), unit))
    :by_area(page) => print(report.by_area_tables(page, unit))
    :trapezoids => report.print_trapezoids(outlines, print)
  }) catch e {
    fail Failure.write_failed("the output is incomplete: {e.text()}")
  }
}

fn warn(message: Str) {
  Log.line("forest-ledger: warning: {system.unquoted_line(message)}")
}

fn run(options: Options) {
  input = read_input(options)
  Overlay { patches, unused_outlines, .. } = input.checked_overlay()
  unit: Unit = if options.exact { :exact_square_meters } else { :rounded_hectares }

  // This comes before the warnings, since a run that's refused has none.
  output = Output(options, input.outlines, patches)

  for message in input.warnings(unused_outlines) { warn(message) }
  for set_aside in ledger.set_aside_regrowth(input.outlines, patches) {
    for message in report.warnings(set_aside, unit) { warn(message) }
  }

  output.write(input.outlines, patches, unit)
}

// Prints the message on standard error, with any control characters escaped, and returns the code.
fn report_error(exit_code: u8, message: Str) -> u8 {
  io.report(exit_code, "forest-ledger: {system.unquoted_line(message)}")
}

fn main() -> u8 {
  options = cli.read<Options>("forest-ledger") catch e { return cli.report(e) }
  run(options) catch failure {
    return match failure {
      :invalid_input(message) => report_error(1, message)
      :read_failed(message) => report_error(2, message)
      :write_failed(message) => report_error(3, message)
    }
  }

  0
}
