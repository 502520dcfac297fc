// Writes all that a run prints about its map: the ledger and the rotation as tables or CSV, one
// year's page by area, the trapezoids, and the warnings about regrowth that's set aside.
import csv
import unicode { Align }
import ./area { Area, Denominator }
import ./by_area
import ./gardens { Account, GardenYears }
import ./history { Category }
import ./ledger { Scope, Section, SetAside, Table }
import ./overlay { Outline }
import ./rotation { Column }

const byte_order_mark = "\u{feff}"  // Without it, Excel garbles the accents in a CSV file's names.

type Hectares = Decimal(4)  // The last place is one square meter.

pub table Unit        | symbol: Str {
  rounded_hectares    | "ha"
  exact_square_meters | "m2"
}

fn Unit.figure(self, area: Area) -> Text {
  match self {
    :rounded_hectares => Hectares.units(area.rounded()).text()
    :exact_square_meters => area.exact().text()
  }
}

fn Unit.figures(self, areas: [Area]) -> List<Text> { areas.map(area => @figure(area)) }
fn Unit.quantity(self, area: Area) -> Text { "{@figure(area)} {@symbol}" }

fn title(scope: Scope) -> Text {
  match scope {
    :whole_territory => "Whole territory"
    :named_area(name) => "Area: {name}"
    :outside_named_areas => "Outside the named areas"
  }
}

fn labeled(label: Text, cells: [Text]) -> List<Text> { [label] + cells }

// Each line is a label, which goes on the left, and then figures. A line may stop short.
fn lay_out(label_title: Text, titles: [Text], take lines: List<List<Text>>) -> Text {
  lines.insert(0, labeled(label_title, titles))
  unicode.format_table(lines, [Align.left] + titles.map(_ => Align.right))
}

// Every block ends its last line, so this leaves an empty one between them.
fn spaced(blocks: [Text]) -> Text { blocks.join("\n") }

fn under_banner(banner: Str, blocks: [Text]) -> Text { "== {banner} ==\n\n{spaced(blocks)}" }

fn section_text(scope: Scope, area: Area, unit: Unit, blocks: [Text]) -> Text {
  under_banner("{title(scope)} ({unit.quantity(area)})", blocks)
}

fn category_titles() -> List<Text> { Category.all.map(category => "{category.title}") }

fn total_over_years(table: Table, category: Category) -> Area {
  claim every d: Denominator {
    result.numerator(d) == table.rows.sum(row => row.areas[Int(category)].numerator(d))
  }

  var total = Area.zero()
  for row in table.rows { total.add(row.areas[Int(category)]) }
  total
}

// Only changes are added up, since the other categories hold the same ground year after year.
fn totals(table: Table) -> List<Area> {
  changes = Category.all.filter(category => category.is_change)
  changes.map(category => total_over_years(table, category))
}

fn account_table(account: Account, table: Table, unit: Unit) -> Text {
  if table.area.is_zero() { return "{account.title}: none\n" }
  size = if table.is_by_year { "area by year" } else { unit.quantity(table.area) }
  caption = "{account.title}: {size}\n"
  if table.rows.is_empty() { return caption + "No clearing or regrowth was reported.\n" }

  var titles = category_titles()
  if table.is_by_year { titles.push("Area") }
  var lines = table.rows.map(row => {
    var figures = unit.figures(row.areas)
    if table.is_by_year { figures.push(unit.figure(row.area())) }
    labeled("{row.year}", figures)
  })

  lines.push(labeled("Total", unit.figures(totals(table))))
  caption + lay_out("Year", titles, lines)
}

pub fn tables(sections: [Section], unit: Unit) -> Text {
  spaced(sections.map(section => {
    blocks = Account.all.map(account => account_table(account, section.table(account), unit))
    section_text(section.scope, section.area, unit, blocks)
  }))
}

fn write_account(edit writer: csv.Writer, section: Section, account: Account, unit: Unit) {
  table = section.table(account)

  // An exact figure is slow to work out, so one that's the same in every row is reused.
  fixed_total: Text? = if table.is_by_year { none } else { unit.figure(table.area) }
  for row in table.rows {
    total = fixed_total else unit.figure(row.area())
    labels: List<Text> = scope_cells(section.scope) + [account.name, "{row.year}"]
    writer.write_row(labels + unit.figures(row.areas) + [total])
  }
}

table scope_kind(scope: Scope) -> Str {
  :whole_territory     => "territory"
  :named_area(_)       => "named_area"
  :outside_named_areas => "outside_named_areas"
}

fn scope_cells(scope: Scope) -> List<Text> {
  [scope_kind(scope), if scope is :named_area(name) { name } else { "" }]
}

// For rows that begin with a scope's cells.
fn section_writer() -> csv.Writer {
  csv.Writer.for_people(',', [:general, :words], line_ending: :lf)
}

// Writes CSV, with a row for each section, account and year.
pub fn spreadsheet(sections: [Section], unit: Unit) -> Text {
  var writer = section_writer()
  var header: List<Text> = ["scope", "name", "account", "year"]
  for category in Category.all { header.push("{category.name}_{unit.symbol}") }
  writer.write_row(header + ["total_{unit.symbol}"])
  for section in sections {
    for account in Account.all { write_account(edit writer, section, account, unit) }
  }

  "{byte_order_mark}{writer.take_text()}"
}

fn rotation_table(rows: [rotation.Row], unit: Unit) -> Text {
  if rows.is_empty() { return "No garden has years.\n" }

  lines = rows.map(row => labeled("{row.year}", unit.figures(row.areas)))
  lay_out("Year", Column.all.map(column => "{column.title}"), lines)
}

pub fn rotation_tables(sections: [rotation.Section], unit: Unit) -> Text {
  spaced(sections.map(section => {
    section_text(section.scope, section.area, unit, [rotation_table(section.rows, unit)])
  }))
}

// Writes CSV, with a row for each section and year.
pub fn rotation_spreadsheet(sections: [rotation.Section], unit: Unit) -> Text {
  var writer = section_writer()
  header: List<Text> = ["scope", "name", "year"]
  writer.write_row(header + Column.all.map(column => "{column.name}_{unit.symbol}"))
  for section in sections {
    for row in section.rows {
      labels: List<Text> = scope_cells(section.scope) + ["{row.year}"]
      writer.write_row(labels + unit.figures(row.areas))
    }
  }

  "{byte_order_mark}{writer.take_text()}"
}

fn by_area_table(account: Account, table: by_area.Table, unit: Unit) -> Text {
  var lines = table.lines.map(line => labeled(title(line.scope), unit.figures(line.row.areas)))
  lines.push(labeled("Total", unit.figures(table.total.areas)))
  "{account.title}\n" + lay_out("Where", category_titles(), lines)
}

pub fn by_area_tables(page: by_area.Page, unit: Unit) -> Text {
  blocks = Account.all.map(account => by_area_table(account, page.table(account), unit))
  under_banner("{page.year} by area", blocks)
}

// Semicolons separate a trapezoid's names, so one that could be misread is quoted as in CSV.
fn list_item(name: Str) -> Text {
  if name.has(';') or name.has('"') { `"` + name.replace(`"`, `""`) + `"` } else { name }
}

fn account_label(years: GardenYears) -> Text {
  if years.is_never() { return Account.outside_gardens.name }
  if years.is_always() { return Account.gardens.name }
  "{Account.gardens.name} " + years.spans.map(span => "{span}").join(" ")
}

// Writes CSV, with a row for each trapezoid. There may be millions, so they're printed one by one.
pub fn print_trapezoids<E>(outlines: [Outline], print: fn([u8]) fails E) {
  print(byte_order_mark)
  print("west,east,southwest,southeast,northwest,northeast,account,named_areas,history\n")
  var formats = List.filled(6, csv.ColumnFormat.general)  // The coordinates come before the words.
  formats.grow_by(3, :words)
  var writer = csv.Writer.for_people(',', formats, line_ending: :lf)
  overlay.each_trapezoid(outlines, (trapezoid, coverage) => {
    sides = [trapezoid.left, trapezoid.right]
    for side in sides { writer.write_cell(side.fraction().text()) }
    for line in [trapezoid.bottom, trapezoid.top] {
      for side in sides { writer.write_cell(line.height_at(side).text()) }
    }

    changes = coverage.reports.changes().map(((year, category)) => "{year} {category.name}")
    writer.write_cell(account_label(coverage.garden_years))
    writer.write_cell(coverage.named_areas.map(name => list_item(name)).join("; "))
    writer.write_cell(changes.join("; "))
    writer.end_row()
    print(writer.take_text())
  })
}

pub fn warnings(set_aside: SetAside, unit: Unit) -> List<Text> {
  reasons = [
    (set_aside.also_cleared, "is also reported as cleared that year"),
    (set_aside.never_cleared, "has no earlier clearing on record"),
  ]
  reasons.filter(((area, _)) => not area.is_zero()).map(((area, reason)) => {
    "{set_aside.year}: {unit.quantity(area)} of regrowth isn't counted, since it {reason}"
  })
}
