// Exports the deliveries as CSV, in the unit that the page shows.
import browser
import csv
import ./display
import ./rules/units { Unit }
import ./water
import ./words { Notation }

// A spreadsheet that expects semicolons also expects a decimal comma.
pub table Dialect | separator: csv.Separator | in_cells: Notation {
  english         | ','                      | :plain
  dutch           | ';'                      | :dutch
}

// A detail's whole liters are written as on the card, unless a Dutch reader would take the comma
// for a decimal one. All else is written as in the cells beside it.
table in_details(dialect: Dialect, unit: Unit) -> Notation {
  :english | :liters       => :page
  :english | :cubic_meters => :plain
  :dutch   | _             => :dutch
}

data Row {
  name: Text,
  priority: Text = "",
  demand: Text = "",
  delivery: Text = "",
  limit: Text = "",
  detail: Text = "",
  minimum: Text = "",
  minimum_priority: Text = "",
  lack: Text = "",
}

fn Row.cells(self) -> List<Text> {
  [@name, @priority, @demand, @delivery, @limit, @detail, @minimum, @minimum_priority, @lack]
}

pub fn download(dialect: Dialect) {
  network = water.shown.network
  var out = csv.Writer.for_people(dialect.separator, [:words])
  out.write_row(headings(display.unit).cells())
  for at in 0..network.users.size { out.write_row(user_row(at, dialect).cells()) }

  // These make the delivery column add up to the supply.
  out.write_row(Row { name: "Lost on the way", delivery: cell(display.plan.lost, dialect) }.cells())
  out.write_row(Row { name: "Unused", delivery: cell(display.plan.unused, dialect) }.cells())

  // Excel needs the byte-order mark to read accented letters.
  Files.download(File(["\u{feff}{out.take_text()}"], "{network.title}.csv"))
}

fn headings(unit: Unit) -> Row {
  Row {
    name: "User",
    priority: "Priority",
    demand: "Demand ({unit.label})",
    delivery: "Delivery ({unit.label})",
    limit: "Limit",
    detail: "Detail",
    minimum: "Minimum ({unit.label})",
    minimum_priority: "Minimum's priority",
    lack: "Minimum lacks ({unit.label})",
  }
}

fn user_row(at: Size, dialect: Dialect) -> Row {
  network = water.shown.network
  (user, cause, shown) = (network.users[at], water.causes[at], display.plan.users[at])
  detail = words.detail_lines(network, user, cause, shown.owed, figure => amount(figure, dialect))
  var row = Row {
    name: user.name,
    priority: "{user.column + 1}",
    demand: cell(shown.demand.whole, dialect),
    delivery: cell(shown.demand.part, dialect),
    limit: words.limit_title(cause.limit),
    detail: detail.join(" "),
  }

  if user.minimum > 0 {
    row.minimum = cell(shown.minimum.whole, dialect)
    row.minimum_priority = "{user.minimum_column + 1}"
    row.lack = cell(shown.minimum.rest, dialect)
  }

  row
}

fn cell(figure: Int, dialect: Dialect) -> Text {
  words.number(figure, display.unit, notation: dialect.in_cells)
}

// A figure within a detail, with its unit.
fn amount(figure: Int, dialect: Dialect) -> Text {
  unit = display.unit
  "{words.number(figure, unit, notation: in_details(dialect, unit))} {unit.label}"
}
