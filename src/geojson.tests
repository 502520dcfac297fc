import ./features { collection, feature, with_crs }
import ./names { count_areas }
import ./shapes { outline, ring }

const triangle = "[[0,0],[4,0],[0,4],[0,0]]"

fn refusal(source: Str, layer: Layer = :territory) -> Text {
  _ = read_layer(source, layer) catch e { return "{e.path} {e.reason}" }
  "accepted"
}

test "a year may be a number or text, and a position may have an altitude" {
  year = each("2020", "2020.0", `"2020"`)
  source =
    feature(`{"source":"patrol","year":` + year + `}`, "[[[0,0],[4.0,0,81.5],[0,-4e0],[0,0]]]")
  expect read_layer(source, :clearing).outlines
    == [outline(:clearing(2020), ring([(0, 0), (4, 0), (0, -4)]))]
  expect read_layer(source, :regrowth).outlines[0].role == :regrowth(2020)
  expect read_layer(source, :gardens).outlines[0].role == :garden(Span {})
}

test "a collection may hold polygons with holes and several parts" {
  parts = feature(`{"name":" Igarapé "}`, "[[{triangle},{triangle}],[{triangle}]]", "MultiPolygon")
  outlines = read_layer(collection([parts]), :named_areas).outlines
  expect outlines.map(found => found.role) == [:named_area("Igarapé")]
  expect outlines[0].polygons.map(polygon => polygon.holes.size) == [1, 0]
}

test "a file is read with the extra members that a GIS exports" {
  source = "\u{feff}"
    + `{ "type": "FeatureCollection", "name": "desmatamento", "xy_coordinate_resolution": 1,`
    + `"crs": { "type": "name", "properties": { "name": "urn:ogc:def:crs:EPSG::31982" } },`
    + "\r\n"
    + `"features": [ { "type": "Feature", "id": 7, "bbox": [ 500000, 9300000, 500090, 9300060 ],`
    + `"properties": { "year": 2021, "area_km": 2.7e-3, "scene": null, "state": "Par\u00e1" },`
    + `"geometry": { "type": "MultiPolygon", "coordinates": [ [ [ [ 500000.0, 9300000.0, 0.0 ],`
    + `[ 500000.0, 9300060.0, 0.0 ], [ 500090.0, 9300000.0, 0.0 ], [ 500000.0, 9300000.0, 0.0 ]`
    + `] ] ] } } ] }`
  corners = ring([(500_000, 9_300_000), (500_000, 9_300_060), (500_090, 9_300_000)])
  expect read_layer(source, :clearing).outlines == [outline(:clearing(2021), corners)]
}

fn grid_of(crs: Str) -> Grid? {
  read_layer(with_crs(collection([]), crs), :territory).details.grid
}

// Each is a crs, with # in place of its code. Those in one row name one grid.
const crs_forms: List<List<Text>> = [
  [
    `{"type":"name","properties":{"name":"urn:ogc:def:crs:EPSG:9.8.15:#"}}`,
    `"EPSG:#"`,
    `"WGS 84 / UTM 22S, v123 epsg 00#"`,
    `{"type":"EPSG","properties":{"code":#}}`,
    `{"type":"epsg","properties":{"code":#.0}}`,
    `{"type":"EPSG","properties":{"code":"#"}}`,
    `{"type":"EPSG","properties":{"code":4326,"name":"EPSG:#"}}`,
    `{"type":"EPSG","properties":{"code":#,"name":""}}`,
    `{"type":"EPSG","properties":{"code":#,"name":null}}`,
  ],
  [
    `{"type":"name","properties":{"name":"EPSG:#+5773"}}`,
    `"EPSG:#+5773"`,
    `{"type":"EPSG","properties":{"code":"#+5773"}}`,
  ],
  [`"epsg:#+5773"`],
  [`"urn:ogc:def:crs,crs:EPSG::#,crs:EPSG::5773"`],
  [`"EPSG:# WGS 84"`],
  [`"SIRGAS 2000 EPSG:#"`],
  [`{"type":"EPSG","properties":{"code":#.5}}`, `"EPSG:#.5"`],
]

test "two files are on one grid just when they have one code, in forms that mean the same" {
  var named = List<(Int, Str, Grid)>()
  for row, forms in crs_forms {
    for form in forms {
      for code in ["31982", "29192", "5773"] {
        grid = grid_of(form.replace("#", code))
        expect grid is not none
        if grid is some(found) { named.push((row, code, found)) }
      }
    }
  }

  for (row, code, grid) in named {
    for (other_row, other_code, other) in named {
      expect grid.is_same_as(other) == (row == other_row and code == other_code)
    }
  }
}

type Code = Int where 1000 <= it <= 99_999
type NamePart = number(u16) | plus | colon | space | epsg

fn NamePart.text(self) -> Text {
  match self {
    :number(number) => "{number}"
    :plus => "+"
    :colon => ":"
    :space => " "
    :epsg => "EPSG"
  }
}

test "names with different codes are never one grid, whatever is around the code" (
  before: List<NamePart>,
  after: List<NamePart>,
  code: Code,
  other: Code,
) {
  (start, end) = (before.map(part => part.text()).join(""), after.map(part => part.text()).join(""))
  expect Grid("{start}EPSG:{code}{end}").is_same_as(Grid("{start}EPSG:{other}{end}"))
    == (code == other)
}

test "degrees and other bad coordinates are refused, and never rounded" {
  x = each("-52.3", "100000001", "-100000001", "1e400", "null", `"4"`)
  expect refusal(feature("null", "[[[0,0],[{x},0],[0,4],[0,0]]]"))
    == "geometry.coordinates[0][1][0] must be a whole number of meters, from -100000000 to 100000000"
}

test "a shape that isn't a closed polygon is refused" {
  expect refusal(feature("null", "[[[0,0],[4,0],[4,4],[0,4]]]"))
    == "geometry.coordinates[0] must end at its first position"
  expect refusal(feature("null", "[[]]"))
    == "geometry.coordinates[0] must have at least 4 positions"
  expect refusal(feature("null", "[]")) == "geometry.coordinates must have an outer ring"
  expect refusal(feature("null", "[0,0]", "Point"))
    == "geometry must be a Polygon or a MultiPolygon"
  expect refusal("[]") == "type must be FeatureCollection or Feature"
}

test "a report needs a year, and a named area a name" {
  properties = each("null", `{"year":21}`, `{"year":2020.5}`, `{"year":"2020-08-01"}`)
  expect refusal(feature(properties, "[{triangle}]"), :clearing)
    == "properties.year must be a year of four digits"
  expect refusal(feature(`{"name":" "}`, "[{triangle}]"), :named_areas)
    == "properties.name can't be blank"
  expect refusal(feature(`{"name":"a\u001b[2Jb"}`, "[{triangle}]"), :named_areas)
    == "properties.name can't have control characters"
}

test "a garden's first and last years are written as any year is" {
  year = each("2020", "2020.0", `"2020"`)
  source = feature(`{"first_year":` + year + `,"last_year":` + year + `}`, "[{triangle}]")
  expect read_layer(source, :gardens).outlines[0].role == :garden(Span { first: 2020, last: 2020 })
}

test "a first or last year that isn't a year is refused, but only on a garden" {
  name = each("first_year", "last_year")
  value = each("0", "999", "10000", "2020.5", `""`, `"null"`, `"2020-08-01"`, "false", "[]", `{}`)
  source = feature(`{"year":2020,"` + name + `":` + value + `}`, "[{triangle}]")
  expect refusal(source, :gardens) == "properties.{name} must be a year of four digits"
  expect refusal(source, :clearing) == "accepted"
}

test "a garden needs no properties" {
  source = feature(each("null", "[]", "7", `{"first_year":null,"last_year":null}`), "[{triangle}]")
  expect read_layer(source, :gardens).outlines[0].role == :garden(Span {})
}

type YearName = year | first_year | last_year
data YearProperty { name: YearName, capitals: u16?, is_null: Bool }

// Each bit of `capitals` puts one letter in capitals.
fn YearProperty.written(self) -> Text {
  var written = ""
  for at, letter in @name.name.char_list() {
    is_capital = @capitals is some(bits) and (bits >> at) % 2 == 1
    written.add(if is_capital { "{letter}".upper_ascii() } else { "{letter}" })
  }

  written
}

test "a garden's year, however it's spelled, is used, refused or warned of" (
  drawn: List<YearProperty>,
) {
  properties = Map.of(drawn, property => (property.written(), property)).values()
  members = properties.map(property => {
    "\"{property.written()}\":" + if property.is_null { "null" } else { "2020" }
  })

  source = feature(`{` + members.join(",") + `}`, "[{triangle}]")
  given = properties.filter(property => not property.is_null)

  unread =
    given.filter(property => property.name != :year and property.written() != property.name.name)
  if unread.first() is some(first) {
    expect refusal(source, :gardens)
      == "properties.{first.written()} has capitals: write it in small letters"
  } else {
    names = given.map(property => property.name)
    first: Year? = if names.has(:first_year) { 2020 } else { none }
    last: Year? = if names.has(:last_year) { 2020 } else { none }
    file = read_layer(source, :gardens)
    expect file.outlines[0].role == :garden(Span { first, last })
    expect file.details.has_ignored_year == (names.has(:year) and first is none)
  }

  // Other layers have no use for these years.
  expect not read_layer(source, :territory).details.has_ignored_year
}

test "a name that shows nothing is blank" {
  expect refusal(feature(`{"name":"\u200b \ufeff"}`, "[{triangle}]"), :named_areas)
    == "properties.name can't be blank"
}

test "no space or invisible character in Unicode makes a name, or tells two apart" {
  for code in 0..=0x10ffff {
    unseen = Char.of(u32(code)) else continue
    if not unseen.is_space() and not unicode.is_default_ignorable(unseen) { continue }

    properties = json.object().put("name", "{unseen}").finish()
    expect refusal(feature(properties, "[{triangle}]"), :named_areas)
      == "properties.name can't be blank"
    expect count_areas(["Rio Azul", "{unseen} Rio {unseen} Azul {unseen}"]) == 1
    seen: Text = if unseen.is_space() { "Rio Azul" } else { "RioAzul" }
    expect count_areas([seen, "Rio{unseen}Azul"]) == 1
  }
}

test "damaged input is read or refused, and never panics" (position: u8, byte: u8?, layer: Layer) {
  var source = feature(`{"name":"A","year":2020}`, "[{triangle}]").into_bytes()
  at = Int(position) % source.size
  if byte is some(changed) { source[at] = changed } else { source.truncate(at) }
  _ = read_layer(source, layer) catch _ { return }
}
