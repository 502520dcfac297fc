import ./shapes { box, outline }

// Most of these mean something to a CSV reader or a spreadsheet.
table Symbol  | written: Str {
  letter      | "a"
  digit       | "0"
  space       | " "
  semicolon   | ";"
  comma       | ","
  quote       | `"`
  apostrophe  | "'"
  equals_sign | "="
}

fn spelled(symbols: [Symbol]) -> Text { symbols.map(symbol => symbol.written).join("").trim() }

// Reads the names back from the row of a trapezoid that's in all of these areas.
fn listed_names(names: [Text]) -> List<Text> {
  square = box(0, 0, 1, 1)
  outlines = [outline(:territory, square)] + names.map(name => outline(:named_area(name), square))
  var output = ""
  print_trapezoids(outlines, piece => output.add(piece.utf8_lossy()))

  var reader = csv.named_reader(output, ',')
  expect reader.next()
  cell = csv.unescape_formula(reader.get("named_areas") else panic("the column is missing"))
  rows = csv.rows(csv.repair(cell, ';', csv.Leniency { trim_around_quotes: true }), ';')
  rows.flat_map(row => row.map(name => "{name.trim()}"))
}

test "a trapezoid's named areas read back as they were given" (drawn: List<List<Symbol>>) {
  names = drawn.map(symbols => spelled(symbols)).filter(name => not name.is_empty())
  expect listed_names(names) == Set.of(names).keys().sorted()
}

test "names with quotes and semicolons read back" {
  names: List<Text> = [`"`, `"Lake`, "Lake; Village", `Village"`]
  expect listed_names(names) == names
}
