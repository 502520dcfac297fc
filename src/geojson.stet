// Reads a layer of outlines from GeoJSON whose coordinates are whole meters.
import json { Node }
import unicode
import ./gardens { Span }
import ./geometry { Corner, Meters, Ring, max_meters }
import ./grid { Grid }
import ./history { Year }
import ./names { name_key }
import ./overlay { Outline, Polygon, Role }

// What a file's features are.
pub type Layer = territory | gardens | named_areas | clearing | regrowth

// A GIS writes whole numbers as 5 or as 5.0, so both are accepted.
fn read_meters(node: Node) -> Meters {
  node.decimal(-max_meters, max_meters, places: 0) catch _ {
    fail node.error("must be a whole number of meters, from -{max_meters} to {max_meters}")
  }
}

// Anything after x and y, such as an altitude, is ignored.
fn read_corner(node: Node) -> Corner {
  Corner { x: read_meters(node.item(0)), y: read_meters(node.item(1)) }
}

fn read_ring(node: Node) -> Ring {
  var corners = node.items().map(read_corner)
  if corners.size < 4 { fail node.error("must have at least 4 positions") }
  if corners.pop() != corners[0] { fail node.error("must end at its first position") }
  corners
}

fn read_polygon(node: Node) -> Polygon {
  var rings = node.items().map(read_ring)
  if rings.is_empty() { fail node.error("must have an outer ring") }
  outer = rings.remove(0)
  Polygon { outer, holes: rings }
}

fn read_polygons(geometry: Node) -> List<Polygon> {
  coordinates = geometry.at("coordinates")
  match geometry.at("type").as_text() {
    some("Polygon") => [read_polygon(coordinates)]
    some("MultiPolygon") => coordinates.items().map(read_polygon)
    else => fail geometry.error("must be a Polygon or a MultiPolygon")
  }
}

// Some sources keep the year in a text column.
fn read_year(node: Node) -> Year {
  number: Int? = if node.as_text() is some(text) {
    text.to_int()
  } else {
    node.decimal(Int.min_value(), Int.max_value(), places: 0) catch _ { none }
  }

  if number is some(whole) and Year.of(whole) is some(year) { return year }
  fail node.error("must be a year of four digits")
}

fn read_end(node: Node) -> Year? {
  if node.has_value() { read_year(node) } else { none }
}

// Returns each way that these names are written, in capitals or not, among the properties that
// aren't null.
fn spellings_of(properties: Node, names: [Str]) -> List<Text> {
  members = properties.as_object() else return []
  members
    .filter(
      member => member.value.has_value()
        and names.any(name => member.name.equals_no_case_ascii(name))
    )
    .map(member => "{member.name}")
}

fn read_span(properties: Node) -> Span {
  // A shapefile's names are often in capitals, and ignoring one would leave that end open.
  for name in spellings_of(properties, ["first_year", "last_year"]) {
    if name != name.lower_ascii() {
      fail properties.at(name).error("has capitals: write it in small letters")
    }
  }

  first = read_end(properties.at("first_year"))
  last = read_end(properties.at("last_year"))
  if not gardens.is_in_order(first, last) {
    fail properties.at("last_year").error("can't be before first_year")
  }

  Span { first, last }
}

// Whoever gave a garden a `year` but no `first_year` probably meant it to begin then.
fn has_year_but_no_start(garden: Node) -> Bool {
  properties = garden.at("properties")
  not spellings_of(properties, ["year"]).is_empty() and not properties.at("first_year").has_value()
}

fn read_name(node: Node) -> Text {
  written = node.text()
  name = unicode.trim(written)
  if name_key(name).is_empty() { fail node.error("can't be blank") }
  if name.char_list().any(letter => letter.is_unsafe_to_print()) {
    fail node.error("can't have control characters")
  }

  name
}

fn read_feature(feature: Node, layer: Layer) -> Outline {
  properties = feature.at("properties")
  role: Role = match layer {
    :territory => :territory
    :gardens => :garden(read_span(properties))
    :named_areas => :named_area(read_name(properties.at("name")))
    :clearing => :clearing(read_year(properties.at("year")))
    :regrowth => :regrowth(read_year(properties.at("year")))
  }

  Outline { role, polygons: read_polygons(feature.at("geometry")) }
}

// A number that isn't whole is kept as it's written, so that its file is still checked.
fn read_code(node: Node) -> Text {
  match node.value() {
    :text(code) => code
    :number(written) => {
      whole = node.decimal(Int.min_value(), Int.max_value(), places: 0) catch _ { return written }
      "{whole}"
    }
    else => ""
  }
}

fn read_grid(crs: Node) -> Grid? {
  name = crs.as_text() else crs.at("properties").at("name").as_text() else ""
  if not name.is_empty() { return Grid(name) }

  is_epsg = crs.at("type").as_text() is some(kind) and kind.equals_no_case_ascii("EPSG")
  code = read_code(crs.at("properties").at("code"))
  if is_epsg and not code.is_empty() { Grid("EPSG:{code}") } else { none }
}

// How a file nests its polygons, which is all that it takes to point to one later on.
pub type Layout { is_collection: Bool, is_multipolygon: List<Bool> }

// Writes the path as a json.Error does.
pub fn Layout.polygon_path(self, feature: Size, part: Size) -> Text {
  to_feature = if @is_collection { "features[{feature}]." } else { "" }
  to_part = if @is_multipolygon[feature] { "[{part}]" } else { "" }
  "{to_feature}geometry.coordinates{to_part}"
}

// What there is to know about a file, apart from its outlines.
pub data FileDetails {
  grid: Grid?,
  layout: Layout,
  has_ignored_year: Bool,  // Whether some garden has a `year`, but no `first_year`.
}

// There's one outline for each feature, in order.
pub data LayerFile { outlines: List<Outline>, details: FileDetails }

pub fn read_layer(source: [u8], layer: Layer) -> LayerFile {
  document = json.parse(source)
  root = document.root()
  is_collection = match root.at("type").as_text() {
    some("FeatureCollection") => true
    some("Feature") => false
    else => fail root.at("type").error("must be FeatureCollection or Feature")
  }

  features: List<Node> = if is_collection { root.at("features").items().list() } else { [root] }
  is_multipolygon =
    features.map(feature => feature.at("geometry").at("type").as_text() is some("MultiPolygon"))
  LayerFile {
    outlines: features.map(feature => read_feature(feature, layer)),
    details: FileDetails {
      grid: read_grid(root.at("crs")),
      layout: Layout { is_collection, is_multipolygon },
      has_ignored_year: layer is :gardens and features.any(has_year_but_no_start),
    },
  }
}
