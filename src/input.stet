// Gathers the outlines from all of a run's files, and words what's wrong with any of those files.
import cli
import io
import ./cover { RingPlace }
import ./failure { Failure }
import ./geojson { FileDetails, Layer, LayerFile }
import ./grid { Grid }
import ./names
import ./overlay { Outline, Overlay }

// A file, whose outlines are those from `start` up to `end` in the input.
type Source { name: Text, details: FileDetails, start: Size, end: Size }

spec fn Source.can_overlay(self, other: Source) -> Bool {
  if @details.grid is some(own) and other.details.grid is some(others) {
    own.is_same_as(others)
  } else {
    true
  }
}

pub type Input { pub readonly outlines: List<Outline>, sources: List<Source> }
  // No two files name different grids.
  claim every source in @sources {
    every other in @sources { source.can_overlay(other) }
  }

pub fn Input.new() -> Input { Input { outlines: [], sources: [] } }

// The files so far are on one grid, so it's enough to compare with the first that names it.
fn Input.check_grid(self, name: Str, grid: Grid) {
  claim fails == any source in @sources {
    source.details.grid is some(earlier) and not earlier.is_same_as(grid)
  }

  first = @sources.first_where(source => source.details.grid is not none) else return
  if first.details.grid is some(earlier) and not earlier.is_same_as(grid) {
    fail Failure.invalid_input(
      "{first.name} names the grid \"{earlier.name}\", but {name} names \"{grid.name}\": "
        + "export them on one grid"
    )
  }
}

pub fn Input.read_layer(edit self, files: [cli.File], layer: Layer) {
  for file in files {
    contents = io.read(file.path()) catch e { fail Failure.read_failed("{e}") }
    LayerFile { outlines, details } = geojson.read_layer(contents, layer) catch e {
      fail Failure.invalid_input("{file.text()}: {e}")
    }

    if details.grid is some(named) { @check_grid(file.text(), named) }
    start = @outlines.size
    @outlines.append(outlines)
    end = @outlines.size
    @sources.push(Source { name: file.text(), details, start, end })
  }

  if layer is :named_areas { names.unify_names(edit @outlines) }
}

fn Input.ring_refusal(self, idle: RingPlace) -> Failure {
  source = @sources.first_where(source => idle.outline < source.end)
    else panic("every outline is from a file")
  path = source.details.layout.polygon_path(idle.outline - source.start, idle.part)
  :invalid_input(match idle.fault() {
    :swallowed_polygon =>
      "{source.name}: \"{path}\": is a polygon whose holes take all of its ground away. "
        + "The outer ring comes first, and only once"
    :idle_hole(ring) =>
      "{source.name}: \"{path}[{ring}]\": is a hole that takes no ground from its polygon. "
        + "Separate pieces need a MultiPolygon"
  })
}

// A separate piece that's saved as a hole would be left out of every figure, and so would one whose
// hole is saved as its outer ring.
pub fn Input.checked_overlay(self) -> Overlay {
  claim if succeeds { result.idle_ring is none }

  found = Overlay(@outlines)
  if found.idle_ring is some(idle) { fail @ring_refusal(idle) }
  found
}

// Refuses a territory with no ground. If an idle ring is to blame, that's the fault to report.
pub fn Input.check_territory(self) {
  if not overlay.territory_area(@outlines).is_zero() { return }
  if Overlay(@outlines).idle_ring is some(idle) { fail @ring_refusal(idle) }
  fail Failure.invalid_input("the territory's boundary encloses no ground")
}

fn Source.ignored_year_warning(self) -> Text? {
  if not @details.has_ignored_year { return none }
  "{@name}: a garden's year is ignored, so one with no first_year or last_year holds for every year"
}

// A file on the wrong map grid would otherwise pass for a year with no clearing.
fn Source.unused_warning(self, unused_outlines: [Size]) -> Text? {
  unused = unused_outlines.filter(index => @start <= index < @end)
  first = try unused.first()
  "{@name}: no ground in the territory is covered by {unused.size} of its "
    + "{@end - @start} outlines, starting with features[{first - @start}]"
}

pub fn Input.warnings(self, unused_outlines: [Size]) -> List<Text> {
  var warnings = List<Text>()
  for source in @sources {
    if source.ignored_year_warning() is some(warning) { warnings.push(warning) }
    if source.unused_warning(unused_outlines) is some(warning) { warnings.push(warning) }
  }

  warnings
}
