// Writes the ledger out.
import unicode { Align }
import ./area { Area }
import ./history { Category }
import ./ledger { Account, Scope, Section }

type Hectares = Decimal(4)  // The last place is one square meter.

fn figure(area: Area) -> Text { Hectares.units(area.rounded()).text() }

fn title(scope: Scope) -> Text {
  match scope {
    :whole_territory => "Whole territory"
    :named_area(name) => "Area: {name}"
    :outside_named_areas => "Outside the named areas"
  }
}

// Only changes are added up, since the other categories hold the same ground year after year.
fn totals(account: Account) -> List<Area> {
  Category.all.filter(category => category.is_change).map(category => {
    var total = Area.zero()
    for row in account.rows { total.add(row.areas[Int(category)]) }
    total
  })
}

fn account_table(heading: Str, account: Account) -> Text {
  if account.area.is_zero() { return "{heading}: none\n" }
  caption = "{heading}: {figure(account.area)} ha\n"
  if account.rows.is_empty() { return caption + "No clearing or regrowth was reported.\n" }

  var lines: List<List<Text>> = [labeled("Year", Category.all.map(category => "{category.title}"))]
  for row in account.rows { lines.push(labeled("{row.year}", row.areas.map(figure))) }
  lines.push(labeled("Total", totals(account).map(figure)))
  caption + unicode.format_table(lines, [Align.left] + Category.all.map(_ => Align.right))
}

fn labeled(label: Text, cells: [Text]) -> List<Text> { [label] + cells }

pub fn tables(sections: [Section]) -> Text {
  var blocks = List<Text>()
  for section in sections {
    blocks.push("== {title(section.scope)} ({figure(section.area)} ha) ==\n")
    blocks.push(account_table("Outside gardens", section.outside_gardens))
    blocks.push(account_table("Community gardens", section.gardens))
  }

  blocks.join("\n")
}
