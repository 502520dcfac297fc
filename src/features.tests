// Writes GeoJSON for the tests of the reader and of the command.

// `properties` and `coordinates` are JSON.
pub fn feature(properties: Str, coordinates: Str, shape: Str = "Polygon") -> Text {
  `{"type":"Feature","properties":`
    + properties
    + `,"geometry":{"type":"`
    + shape
    + `","coordinates":`
    + coordinates
    + `}}`
}

pub fn collection(features: [Text]) -> Text {
  `{"type":"FeatureCollection","features":[` + features.join(",") + `]}`
}

// The coordinates of one ring.
pub fn rectangle(west: Int, south: Int, east: Int, north: Int) -> Text {
  "[[{west},{south}],[{east},{south}],[{east},{north}],[{west},{north}],[{west},{south}]]"
}

// A plot is a feature with both a year and a name, so it can be in any kind of file.
pub fn plot_of(
  coordinates: Str,
  year: Int = 2020,
  name: Str = "A",
  shape: Str = "Polygon",
) -> Text {
  feature("\{\"year\":{year},\"name\":\"{name}\"}", coordinates, shape)
}

pub fn plot(
  west: Int,
  south: Int,
  east: Int,
  north: Int,
  year: Int = 2020,
  name: Str = "A",
) -> Text {
  plot_of("[{rectangle(west, south, east, north)}]", year, name)
}

// `properties` are the members of a JSON object, without its braces.
pub fn garden(west: Int, south: Int, east: Int, north: Int, properties: Str = "") -> Text {
  feature(`{` + properties + `}`, "[{rectangle(west, south, east, north)}]")
}

// `file` is a feature or a collection, and `crs` is JSON.
pub fn with_crs(file: Str, crs: Str) -> Text { `{"crs":` + crs + "," + file[1..] }
