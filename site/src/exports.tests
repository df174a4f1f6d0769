import test_tabs { BrowserTab, css }
import ./example
import ./page {
  canal, card_of, choose_item, exported, open_in_cubic_meters, open_with, polder, with_two_minimums,
}
import ./rules/edits
import ./rules/network { Network }
import ./rules/samples { large, sample, with_drawn_minimums, with_minimum }

with test_tabs

test "the export has each delivery and limit, and accounts for the supply" {
  tab = open_with(polder())
  choose_item(tab, "Export the deliveries as CSV")
  expect tab.downloads()[0].text().lines()[1..] == [
    "A,1,200,200,Served in full,From Canal 1,,,",
    "B,2,150,100,Narrow channel,Canal 2 is full,,,",
    "C,2,500,500,Served in full,From Canal 3,,,",
    "D,3,400,125,Higher priority,Others use the river first,,,",
    "E,4,200,0,Higher priority,Others use the river first,,,",
    "Lost on the way,,,75,,,,,",
    "Unused,,,0,,,,,",
  ]
}

// Excel takes 3-4 for a date.
test "the export keeps a spreadsheet from garbling a name" {
  var users = copy polder().users
  (users[0].name, users[1].name, users[2].name) = ("Fryslân", "3-4", "007")
  tab = open_with(Network { ..polder(), users })
  expect exported(tab)[1..4].map(row => copy row[0]) == ["Fryslân", "'3-4", "'007"]
}

// In l/s, the Dutch export has the other's cells, but for the details' commas for thousands.
fn expect_same_cells(tab: BrowserTab) {
  var expected = exported(tab)
  for edit row in expected {
    row[5] = row[5].split_text(", ").map(part => Text(part.replace(",", ""))).join(", ")
  }

  expect exported(tab, is_dutch: true) == expected
}

test "the export for Dutch spreadsheets has the same cells, with semicolons between them" {
  var users = copy example.dry_summer.users
  users[0].name = "Dike; north, 2"
  tab = open_with(Network { ..example.dry_summer, users })
  expect_same_cells(tab)
  rows = exported(tab, is_dutch: true)
  expect rows.size == 14 and rows.all(row => row.size == 9)
  expect rows[1]
    == ["Dike; north, 2", "1", "1100", "1100", "Served in full", "From Peat canal", "", "", ""]
}

test "the Dutch export keeps names from being garbled, and a shortage's parts in one cell" {
  base = sample(3000, [(0, 2000, 0)], [(1, 1000, 0), (1, 3000, 1)] + List.filled(5, (0, 1, 3)))
  names: List<network.Name> = ["Fryslân", "3-4", "007", "=1+1", "a;=1+1", `"b";c`, "1,50"]
  tab = open_with(Network {
    ..base,
    users: base.users.map(user => network.User { ..user, name: names[user.id] }),
  })

  expect_same_cells(tab)
  rows = exported(tab, is_dutch: true)
  expect rows[1..8].map(row => copy row[0])
    == ["Fryslân", "'3-4", "'007", "'=1+1", "a;'=1+1", `"b";c`, "'1,50"]
  expect rows[2][5] == "1000 l/s to higher priorities, 1000 l/s to Canal 1"
}

test "the Dutch export's details have no comma for thousands, though the card and the other's do" {
  tab = open_with(edits.with_supply(example.dry_summer, 5000))
  (plain, dutch) = (exported(tab), exported(tab, is_dutch: true))
  expect dutch[9][0] == "Dairy pastures"
  expect dutch[9][5] == "1757 l/s to higher priorities, 43 l/s to the river"
  expect plain[9][5] == "1,757 l/s to higher priorities, 43 l/s to the river"
  expect card_of(tab, "Dairy pastures").contains("1,757 l/s to higher priorities")
}

test "both exports end with the minimum, its priority and what it lacks" {
  tab = open_with(with_two_minimums())
  expect_same_cells(tab)
  rows = exported(tab, is_dutch: true)
  expect rows.size == 14 and rows.all(row => row.size == 9)
  expect rows[0][6..].join(" | ") == "Minimum (l/s) | Minimum's priority | Minimum lacks (l/s)"
  expect rows[11].join(" | ")
    == "Reed marsh | 4 | 400 | 85 | Narrow channel | For the minimum: Fen culvert is full | 100 | 1 | 15"
  expect rows[9][0] == "Dairy pastures" and rows[9][6..].join(",") == "300,2,0"
  expect rows[1][0] == "Peat dike" and rows[1][6..].join(",") == ",,"
}

test "both exports follow the switch, and the Dutch one has a decimal comma" {
  tab = open_with(with_minimum(canal(), 2, 600, 2))
  in_liters = (exported(tab), exported(tab, is_dutch: true))
  tab.click("m³/s")
  (plain, dutch) = (exported(tab), exported(tab, is_dutch: true))
  expect plain[0] == dutch[0]
  expect plain.map(row => row.join("|")) == [
    "User|Priority|Demand (m³/s)|Delivery (m³/s)|Limit|Detail|Minimum (m³/s)|Minimum's priority|Minimum lacks (m³/s)",
    "A|1|0.80|0.80|Served in full|From Canal 1|||",
    "B|2|1.50|0.40|Higher priority|0.80 m³/s to higher priorities, 0.30 m³/s to Canal 1|||",
    "C|3|0.90|0.50|Higher priority|For the whole demand: Others use the river first|0.60|3|0.10",
    "Lost on the way|||0.30|||||",
    "Unused|||0.00|||||",
  ]
  expect dutch[1..].map(row => row.join("|")) == [
    "A|1|0,80|0,80|Served in full|From Canal 1|||",
    "B|2|1,50|0,40|Higher priority|0,80 m³/s to higher priorities, 0,30 m³/s to Canal 1|||",
    "C|3|0,90|0,50|Higher priority|For the whole demand: Others use the river first|0,60|3|0,10",
    "Lost on the way|||0,30|||||",
    "Unused|||0,00|||||",
  ]
  tab.click("l/s")
  expect (exported(tab), exported(tab, is_dutch: true)) == in_liters
}

test "the largest flow has a mark for thousands on its card, and none in the exports" {
  tab = open_in_cubic_meters(sample(1_000_000, [], [(0, 1_000_000, 0)]))
  expect tab.texts(css(".delivery")) == ["1,000.00 of 1,000.00 m³/s"]
  (plain, dutch) = (exported(tab), exported(tab, is_dutch: true))
  expect plain[1][2..4] == ["1000.00", "1000.00"] and dutch[1][2..4] == ["1000,00", "1000,00"]
}

test "an export is named after the exercise, and in m³/s a short user may seem to have its demand" {
  tab = open_in_cubic_meters(sample(1238, [], [(0, 1240, 0)]))
  choose_item(tab, "Rename…")
  tab.type("Name", "July")
  tab.click("Save")
  expect exported(tab, is_dutch: true)[1][2..4] == ["1,24", "1,24"]
  choose_item(tab, "Export the deliveries as CSV")
  file = tab.downloads()[1]
  expect file.name == "July.csv"
  expect file.text().lines()[1] == "A,1,1.24,1.24,River,The supply runs out,,,"
}

// What a Dutch reader takes each number in a row for, in thousandths. A comma is a decimal point.
fn read_in_dutch(row: [Text]) -> List<Int> {
  thousandths(row.map(cell => Text(cell.replace(",", "."))))
}

fn read_in_english(row: [Text]) -> List<Int> {
  thousandths(row.map(cell => Text(cell.replace(",", ""))))
}

fn thousandths(row: [Text]) -> List<Int> {
  row.join(" ").words().filter_map(word => ((try word.to_float()) * 1000.0).round().to_int())
}

test "a Dutch reader finds the same amounts in that export as an English one does in the other" {
  set_time_limit(120s)
  for seed in 0..4 {
    big = large(u32(seed))
    tab = open_with(
      with_drawn_minimums(Network { ..big, users: big.users[..min(big.users.size, 12)] }, u32(seed))
    )
    for unit in ["l/s", "m³/s"] {
      tab.click(unit)
      (plain, dutch) = (exported(tab), exported(tab, is_dutch: true))
      expect plain.size == dutch.size
      for at, row in dutch {
        expect read_in_dutch(row) == read_in_english(plain[at]) and not row.join("").has('.')
      }
    }

    tab.close()
  }
}

test "a name's own point or comma is left alone in the exports" {
  var network = canal()
  network.channels[1].name = "St. Jan 1,5"
  dutch = exported(open_in_cubic_meters(network), is_dutch: true)
  expect dutch[2][5] == "0,80 m³/s to higher priorities, 0,30 m³/s to St. Jan 1,5"
}
