// Writes the ledger out.
import csv
import unicode { Align }
import ./area { Area, Denominator }
import ./by_area
import ./gardens { GardenYears }
import ./history { Category }
import ./ledger { Scope, Section, SetAside, Table }
import ./overlay { Outline }
import ./rotation { Column }

const byte_order_mark = "\u{feff}"  // Without it, Excel garbles the accents in a CSV file's names.

type Hectares = Decimal(4)  // The last place is one square meter.

pub table Unit        | symbol: Str {
  rounded_hectares    | "ha"
  exact_square_meters | "m2"
}

fn Unit.figure(self, area: Area) -> Text {
  match self {
    :rounded_hectares => Hectares.units(area.rounded()).text()
    :exact_square_meters => area.exact().text()
  }
}

fn Unit.figures(self, areas: [Area]) -> List<Text> { areas.map(area => @figure(area)) }
fn Unit.quantity(self, area: Area) -> Text { "{@figure(area)} {@symbol}" }

fn title(scope: Scope) -> Text {
  match scope {
    :whole_territory => "Whole territory"
    :named_area(name) => "Area: {name}"
    :outside_named_areas => "Outside the named areas"
  }
}

fn banner(scope: Scope, area: Area, unit: Unit) -> Text {
  "== {title(scope)} ({unit.quantity(area)}) ==\n"
}

fn total_over_years(table: Table, category: Category) -> Area {
  claim every d: Denominator {
    result.numerator(d) == table.rows.sum(row => row.areas[Int(category)].numerator(d))
  }

  var total = Area.zero()
  for row in table.rows { total.add(row.areas[Int(category)]) }
  total
}

// Only changes are added up, since the other categories hold the same ground year after year.
fn totals(table: Table) -> List<Area> {
  changes = Category.all.filter(category => category.is_change)
  changes.map(category => total_over_years(table, category))
}

fn account_table(heading: Str, table: Table, unit: Unit) -> Text {
  if table.area.is_zero() { return "{heading}: none\n" }
  size = if table.is_by_year { "area by year" } else { unit.quantity(table.area) }
  caption = "{heading}: {size}\n"
  if table.rows.is_empty() { return caption + "No clearing or regrowth was reported.\n" }

  var titles = Category.all.map(category => "{category.title}")
  if table.is_by_year { titles.push("Area") }
  var lines: List<List<Text>> = [labeled("Year", titles)]
  for row in table.rows {
    var figures = unit.figures(row.areas)
    if table.is_by_year { figures.push(unit.figure(row.area())) }
    lines.push(labeled("{row.year}", figures))
  }

  lines.push(labeled("Total", unit.figures(totals(table))))
  caption + unicode.format_table(lines, [Align.left] + titles.map(_ => Align.right))
}

fn labeled(label: Text, cells: [Text]) -> List<Text> { [label] + cells }

pub fn tables(sections: [Section], unit: Unit) -> Text {
  var blocks = List<Text>()
  for section in sections {
    blocks.push(banner(section.scope, section.area, unit))
    blocks.push(account_table("Outside gardens", section.outside_gardens, unit))
    blocks.push(account_table("Community gardens", section.gardens, unit))
  }

  blocks.join("\n")
}

fn write_account(edit writer: csv.Writer, scope: Scope, label: Text, table: Table, unit: Unit) {
  // An exact figure is slow to work out, so one that's the same in every row is reused.
  fixed_total: Text? = if table.is_by_year { none } else { unit.figure(table.area) }
  for row in table.rows {
    total = fixed_total else unit.figure(row.area())
    labels: List<Text> = [scope_kind(scope), scope_name(scope), label, "{row.year}"]
    writer.write_row(labels + unit.figures(row.areas) + [total])
  }
}

table scope_kind(scope: Scope) -> Str {
  :whole_territory     => "territory"
  :named_area(_)       => "named_area"
  :outside_named_areas => "outside_named_areas"
}

fn scope_name(scope: Scope) -> Text {
  if scope is :named_area(name) { name } else { "" }
}

// For rows that begin with a scope's kind and name.
fn section_writer() -> csv.Writer {
  csv.Writer.for_people(',', [:general, :words], line_ending: :lf)
}

// Writes CSV, with a row for each section, account and year.
pub fn spreadsheet(sections: [Section], unit: Unit) -> Text {
  var writer = section_writer()
  var header: List<Text> = ["scope", "name", "account", "year"]
  for category in Category.all { header.push("{category.name}_{unit.symbol}") }
  writer.write_row(header + ["total_{unit.symbol}"])
  for section in sections {
    write_account(edit writer, section.scope, "outside_gardens", section.outside_gardens, unit)
    write_account(edit writer, section.scope, "gardens", section.gardens, unit)
  }

  "{byte_order_mark}{writer.take_text()}"
}

fn rotation_table(rows: [rotation.Row], unit: Unit) -> Text {
  if rows.is_empty() { return "No garden has years.\n" }

  var lines: List<List<Text>> = [labeled("Year", Column.all.map(column => "{column.title}"))]
  for row in rows { lines.push(labeled("{row.year}", unit.figures(row.areas))) }
  unicode.format_table(lines, [Align.left] + Column.all.map(_ => Align.right))
}

pub fn rotation_tables(sections: [rotation.Section], unit: Unit) -> Text {
  var blocks = List<Text>()
  for section in sections {
    blocks.push(banner(section.scope, section.area, unit))
    blocks.push(rotation_table(section.rows, unit))
  }

  blocks.join("\n")
}

// Writes CSV, with a row for each section and year.
pub fn rotation_spreadsheet(sections: [rotation.Section], unit: Unit) -> Text {
  var writer = section_writer()
  header: List<Text> = ["scope", "name", "year"]
  writer.write_row(header + Column.all.map(column => "{column.name}_{unit.symbol}"))
  for section in sections {
    for row in section.rows {
      labels: List<Text> = [scope_kind(section.scope), scope_name(section.scope), "{row.year}"]
      writer.write_row(labels + unit.figures(row.areas))
    }
  }

  "{byte_order_mark}{writer.take_text()}"
}

fn by_area_table(heading: Str, table: by_area.Table, unit: Unit) -> Text {
  var lines: List<List<Text>> = [labeled("Where", Category.all.map(category => "{category.title}"))]
  for line in table.lines {
    lines.push(labeled(title(line.scope), unit.figures(line.row.areas)))
  }

  lines.push(labeled("Total", unit.figures(table.total.areas)))
  "{heading}\n" + unicode.format_table(lines, [Align.left] + Category.all.map(_ => Align.right))
}

pub fn by_area_tables(page: by_area.Page, unit: Unit) -> Text {
  blocks: List<Text> = [
    "== {page.year} by area ==\n",
    by_area_table("Outside gardens", page.outside_gardens, unit),
    by_area_table("Community gardens", page.gardens, unit),
  ]
  blocks.join("\n")
}

// Semicolons separate a trapezoid's names, so one that could be misread is quoted as in CSV.
fn list_item(name: Str) -> Text {
  if name.has(';') or name.has('"') { `"` + name.replace(`"`, `""`) + `"` } else { name }
}

fn account_label(years: GardenYears) -> Text {
  if years.is_shifting() {
    return "gardens " + years.spans.map(span => "{span}").join(" ")
  }

  if years.is_always() { "gardens" } else { "outside_gardens" }
}

// Writes CSV, with a row for each trapezoid. There may be millions, so they're printed one by one.
pub fn print_trapezoids<E>(outlines: [Outline], print: fn([u8]) fails E) {
  print(byte_order_mark)
  print("west,east,southwest,southeast,northwest,northeast,account,named_areas,history\n")
  var formats = List.filled(6, csv.ColumnFormat.general)  // The coordinates come before the words.
  formats.grow_by(3, :words)
  var writer = csv.Writer.for_people(',', formats, line_ending: :lf)
  overlay.each_trapezoid(outlines, (trapezoid, coverage) => {
    sides = [trapezoid.left, trapezoid.right]
    for side in sides { writer.write_cell(side.fraction().text()) }
    for line in [trapezoid.bottom, trapezoid.top] {
      for side in sides { writer.write_cell(line.height_at(side).text()) }
    }

    changes = coverage.reports.changes().map(((year, category)) => "{year} {category.name}")
    writer.write_cell(account_label(coverage.garden_years))
    writer.write_cell(coverage.named_areas.map(name => list_item(name)).join("; "))
    writer.write_cell(changes.join("; "))
    writer.end_row()
    print(writer.take_text())
  })
}

pub fn warnings(set_aside: SetAside, unit: Unit) -> List<Text> {
  reasons = [
    (set_aside.also_cleared, "is also reported as cleared that year"),
    (set_aside.never_cleared, "has no earlier clearing on record"),
  ]
  reasons.filter(((area, _)) => not area.is_zero()).map(((area, reason)) => {
    "{set_aside.year}: {unit.quantity(area)} of regrowth isn't counted, since it {reason}"
  })
}
