// Lays all the outlines over the territory, and finds the history of each piece of it.
import unicode
import ./area { Area }
import ./audit
import ./cover { RingTable }
import ./geometry { Ring, Trapezoid }
import ./history { History, Year }

pub data Polygon { outer: Ring, holes: List<Ring> = [] }

pub type Role = territory | garden | named_area(Text) | clearing(Year) | regrowth(Year)

pub fn Role.year(self) -> Year? {
  match self {
    :clearing(year) | :regrowth(year) => year
    :territory | :garden | :named_area(_) => none
  }
}

// An outline covers the ground that any of its polygons does.
pub data Outline { role: Role, polygons: List<Polygon> }

// Gives names that differ only in case, or in how an accent was typed, the first one's spelling.
pub fn unify_names(edit outlines: [Outline]) {
  var spellings = Map<Text, Text>()
  for edit outline in outlines {
    if edit outline.role is :named_area(name) {
      name = spellings.get_or_insert(unicode.name_key(name), name)
    }
  }
}

// All that's known about some ground in the territory.
pub data Ground {
  history: History = History {},
  is_garden: Bool = false,
  named_areas: List<Text> = [],
}

// All the trapezoids about which the same things are known. They needn't touch.
pub data Patch { ground: Ground, area: Area }

pub data Overlay {
  patches: List<Patch>,
  unused_outlines: List<Size>,  // The indexes of those that cover nothing in the territory.
}

// The lists are sorted and have no repeats, so that ground with the same facts compares as equal.
fn ground_under(outlines: [Outline], covering: [Size]) -> Ground {
  var ground = Ground {}
  for index in covering {
    match outlines[index].role {
      :territory => {}
      :garden => ground.is_garden = true
      :named_area(name) => ground.named_areas.push_unique(name)
      :clearing(year) => ground.history.cleared.push_unique(year)
      :regrowth(year) => ground.history.regrown.push_unique(year)
    }
  }

  ground.named_areas.sort()
  ground.history.cleared.sort()
  ground.history.regrown.sort()
  ground
}

// Visits each trapezoid in the territory, with the indexes of the outlines that cover it.
fn slice_territory<E>(outlines: [Outline], visit: fn(Trapezoid, [Size]) fails E) {
  ring_table = RingTable(outlines)
  audit.checked_slice(ring_table.rings, (trapezoid, windings) => {
    covering = ring_table.covering_outlines(windings)
    if covering.any(index => outlines[index].role is :territory) { visit(trapezoid, covering) }
  })
}

pub fn each_trapezoid<E>(outlines: [Outline], visit: fn(Trapezoid, Ground) fails E) {
  slice_territory(outlines, (trapezoid, covering) => {
    visit(trapezoid, ground_under(outlines, covering))
  })
}

// Measures the territory from its boundary alone.
pub fn territory_area(outlines: [Outline]) -> Area {
  var area = Area.zero()
  boundary = outlines.filter(outline => outline.role is :territory)
  slice_territory(boundary, (trapezoid, _) => trapezoid.add_to(edit area))
  area
}

pub fn Overlay.new(outlines: [Outline]) -> Overlay {
  var areas = Map<Ground, Area>(), total = Area.zero()
  var is_used = List.filled(outlines.size, false)
  slice_territory(outlines, (trapezoid, covering) => {
    for index in covering { is_used[index] = true }
    edit area = areas.get_or_insert(ground_under(outlines, covering), Area.zero())
    trapezoid.add_to(edit area)
  })

  // The sweep isn't proved, so make sure that it neither lost ground nor made any up.
  for _, area in areas { total.add(area) }
  if total.exact() != territory_area(outlines).exact() {
    panic("the patches don't add up to the territory")
  }

  var unused_outlines = List<Size>()
  for index, used in is_used {
    if not used { unused_outlines.push(index) }
  }

  Overlay { patches: areas.map((ground, area) => Patch { ground, area }), unused_outlines }
}
