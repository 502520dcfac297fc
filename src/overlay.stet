// Lays all the outlines over the territory, and finds the history of each piece of it.
import ./area { Area }
import ./audit
import ./cover { RingPlace, RingSurvey, RingTable }
import ./gardens { GardenYears, Span }
import ./geometry { Ring, Trapezoid }
import ./history { History, Year }
import ./ratio
import ./windings { Windings }

pub data Polygon { outer: Ring, holes: List<Ring> = [] }

pub type Role = territory | garden(Span) | named_area(Text) | clearing(Year) | regrowth(Year)

pub fn Role.year(self) -> Year? {
  match self {
    :clearing(year) | :regrowth(year) => year
    :territory | :garden(_) | :named_area(_) => none
  }
}

// An outline covers the ground that any of its polygons does.
pub data Outline { role: Role, polygons: List<Polygon> }

// The outlines that cover a trapezoid in the territory, and all that they say of it.
pub data Coverage {
  outlines: List<Size>,  // Their indexes, perhaps with repeats.
  reports: History = History {},
  garden_years: GardenYears = GardenYears([]),
  named_areas: List<Text> = [],
}

// What tells one patch from another. Its history leaves out the reports that only repeat how the
// ground lay, so it can't say in which years the ground was reported.
pub data Ground { history: History, garden_years: GardenYears, named_areas: List<Text> }

// All the trapezoids with the same Ground. They needn't touch.
pub data Patch { ground: Ground, area: Area }

pub data Overlay {
  patches: List<Patch>,
  unused_outlines: List<Size>,  // The indexes of those that cover nothing in the territory.
  idle_ring: RingPlace?,        // The first that encloses some ground, but to no effect.
}

// Whether it has what an outline in this role says of the ground. Gardens' spans are joined, so
// those are claimed year by year instead.
spec fn Coverage.records(self, role: Role) -> Bool {
  match role {
    :territory | :garden(_) => true
    :named_area(name) => @named_areas.has(name)
    :clearing(year) => @reports.cleared.has(year)
    :regrowth(year) => @reports.regrown.has(year)
  }
}

spec fn has_role(outlines: [Outline], indexes: [Size], role: Role) -> Bool {
  any index in indexes { index < outlines.size and outlines[index].role == role }
}

spec fn Role.is_garden_in(self, year: Int) -> Bool { self is :garden(span) and span.has(year) }

spec fn has_garden(outlines: [Outline], indexes: [Size], year: Int) -> Bool {
  any index in indexes {
    index < outlines.size and outlines[index].role.is_garden_in(year)
  }
}

// The lists are sorted and have no repeats, so that ground with the same facts compares as equal.
fn Coverage.new(outlines: [Outline], take covering: List<Size>) -> Coverage {
  claim result.outlines == covering
  claim every role: Role {
    result.records(role) == (role is :territory | :garden(_) or has_role(outlines, covering, role))
  }

  claim every year: Int {
    result.garden_years.has(year) == has_garden(outlines, covering, year)
  }

  var found = Coverage { outlines: [] }, spans = List<Span>()
  for at, index in covering {
    invariant every role: Role {
      found.records(role)
        == (role is :territory | :garden(_) or has_role(outlines, covering[..at], role))
    }

    invariant every year: Int {
      gardens.any_has(spans, year) == has_garden(outlines, covering[..at], year)
    }

    match outlines[index].role {
      :territory => {}
      :garden(span) => spans.push(span)
      :named_area(name) => found.named_areas.push_unique(name)
      :clearing(year) => found.reports.cleared.push_unique(year)
      :regrowth(year) => found.reports.regrown.push_unique(year)
    }
  }

  found.garden_years = GardenYears(spans)
  found.named_areas.sort()
  found.reports.cleared.sort()
  found.reports.regrown.sort()
  found.outlines = covering
  found
}

// With every report, a clearing that's traced afresh in n years could make 2^n patches.
fn Coverage.into_ground(take self) -> Ground {
  claim result.garden_years == @garden_years and result.named_areas == @named_areas
  claim every year: Year {
    result.history.category(year) == @reports.category(year)
      and result.history.condition_before(year) == @reports.condition_before(year)
      and result.history.sets_regrowth_aside(year) == @reports.sets_regrowth_aside(year)
  }

  Ground {
    history: @reports.without_repeats(),
    garden_years: take @garden_years,
    named_areas: take @named_areas,
  }
}

spec fn is_covered_as(role: Role, outlines: [Outline], windings: Windings) -> Bool {
  any index, outline in outlines {
    outline.role == role and cover.covers(outlines, index, windings)
  }
}

// Each of the years comes from one of these gardens, with all of that one's.
pub spec fn are_whole_gardens(years: GardenYears, outlines: [Outline]) -> Bool {
  every year: Int {
    if years.has(year) {
      any outline in outlines {
        outline.role.is_garden_in(year) and every other: Int {
          if outline.role.is_garden_in(other) { years.has(other) }
        }
      }
    }
  }
}

fn coverage_of(ring_table: RingTable, windings: Windings) -> Coverage? {
  spec given = ring_table.outlines

  // Ground is left out just when it's outside the territory.
  claim (result is not none) == is_covered_as(:territory, given, windings)

  // It has the reports' years and the names of all the outlines that cover it, and of no others.
  claim if result is some(found) {
    every role: Role {
      role is :garden(_) or found.records(role) == is_covered_as(role, given, windings)
    }
  }

  // It's a garden in just the years when some garden that covers it holds.
  claim if result is some(found) {
    every year: Int {
      found.garden_years.has(year) == any index, outline in given {
        outline.role.is_garden_in(year) and cover.covers(given, index, windings)
      }
    }
  }

  claim if result is some(found) { are_whole_gardens(found.garden_years, given) }

  claim if result is some(found) {
    every index: Size {
      found.outlines.has(index) == cover.covers(given, index, windings)
    }
  }

  covering = ring_table.covering_outlines(windings)
  if not covering.any(index => ring_table.outlines[index].role is :territory) { return none }
  Coverage(ring_table.outlines, covering)
}

// Visits each trapezoid in the territory.
// Visits each trapezoid in the territory. `survey` is shown the rings around each trapezoid, in the
// territory or not.
fn slice_territory<E>(
  ring_table: RingTable,
  survey: fn(Windings),
  visit: fn(Trapezoid, take Coverage) fails E,
) {
  audit.checked_slice(ring_table.rings, (trapezoid, windings) => {
    survey(windings)
    if take coverage_of(ring_table, windings) is some(coverage) { visit(trapezoid, coverage) }
  })
}

pub fn each_trapezoid<E>(outlines: [Outline], visit: fn(Trapezoid, Coverage) fails E) {
  slice_territory(RingTable(outlines), _ => {}, (trapezoid, coverage) => visit(trapezoid, coverage))
}

// Measures the territory from its boundary alone.
pub fn territory_area(outlines: [Outline]) -> Area {
  var area = Area.zero()
  boundary = outlines.filter(outline => outline.role is :territory)
  each_trapezoid(boundary, (trapezoid, _) => trapezoid.add_to(edit area))
  area
}

// The trapezoid counts once, in the patch for its own ground, however many outlines cover it.
fn add_to_patch(edit areas: Map<Ground, Area>, ground: Ground, trapezoid: Trapezoid) {
  claim areas.get(ground) is some(now)
    and now.value().equals(
      if (old areas).get(ground) is some(was) {
        was.value().plus(trapezoid.area())
      } else {
        trapezoid.area()
      }
    )
  claim every other: Ground {
    other == ground or identical(areas.get(other), (old areas).get(other))
  }

  edit area = areas.get_or_insert(ground, Area.zero())
  trapezoid.add_to(edit area)
}

// The area of each patch so far, and whether each outline has covered any of them.
type Tally { areas: Map<Ground, Area>, is_used: List<Bool> }

fn Tally.new(outline_count: Size) -> Tally {
  Tally { areas: Map(), is_used: List.filled(outline_count, false) }
}

fn Tally.add(edit self, trapezoid: Trapezoid, take coverage: Coverage) {
  for index in coverage.outlines { @is_used[index] = true }
  add_to_patch(edit @areas, coverage.into_ground(), trapezoid)
}

fn Tally.patches(self) -> List<Patch> { @areas.map((ground, area) => Patch { ground, area }) }

fn Tally.unused_outlines(self) -> List<Size> {
  var unused = List<Size>()
  for index, is_used in @is_used {
    if not is_used { unused.push(index) }
  }

  unused
}

// The sweep isn't proved, so make sure that it neither lost ground nor made any up.
fn check_total(patches: [Patch], territory: Area) {
  claim area.total_value(patches.map(patch => patch.area)).equals(territory.value())

  var total = Area.zero()
  for patch in patches { total.add(patch.area) }
  exact = total.exact()
  if exact != territory.exact() { panic("the patches don't add up to the territory") }

  spec parts = patches.map(patch => patch.area)
  proof area.values_add_up(parts, total)
  proof ratio.equals_is_transitive(total.value(), exact.value(), territory.value())
}

pub fn Overlay.new(outlines: [Outline]) -> Overlay {
  // This holds because it's checked on every call.
  claim area.total_value(result.patches.map(patch => patch.area))
    .equals(territory_area(outlines).value())

  ring_table = RingTable(outlines)
  var survey = RingSurvey(ring_table), tally = Tally(outlines.size)
  slice_territory(
    ring_table,
    windings => survey.add(windings),
    (trapezoid, coverage) => tally.add(trapezoid, coverage),
  )

  patches = tally.patches()
  check_total(patches, territory_area(outlines))
  Overlay { patches, unused_outlines: tally.unused_outlines(), idle_ring: survey.first_idle() }
}
