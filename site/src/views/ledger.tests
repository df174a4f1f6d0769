import test_tabs { BrowserTab, css }
import ../example
import ../page { open_with, polder }
import ../rules/samples { sample, with_minimum }

with test_tabs

fn rows(tab: BrowserTab, table: Str) -> List<Text> {
  tab.texts(css(".{table} tbody td"))
    .filter(text => text != "")
    .chunks(7)
    .map(cells => cells.join(" | "))
}

test "the tables have each channel's and each user's figures" {
  tab = open_with(polder())
  tab.click("Channels and users")
  expect rows(tab, "channels") == [
    "Canal 1 | River | 500 | 375 | 125 | 20 | 75",
    "Canal 2 | Canal 1 | 100 | 100 | 0 | 0 | 0",
    "Canal 3 | River | 900 | 625 | 275 | 0 | 0",
  ]
  expect rows(tab, "users") == [
    "A | Canal 1 | 1 | 200 | 200 | 0 | Served in full",
    "B | Canal 2 | 2 | 150 | 100 | 50 | Narrow channel",
    "C | Canal 3 | 2 | 500 | 500 | 0 | Served in full",
    "D | Canal 3 | 3 | 400 | 125 | 275 | Higher priority",
    "E | Canal 1 | 4 | 200 | 0 | 200 | Higher priority",
  ]
}

test "a row of a sorted table edits its own user" {
  tab = open_with(polder())
  tab.click("Channels and users")
  tab.click("Demand")
  tab.click("Edit B")
  tab.type("Demand, in l/s", "20")
  tab.click("Save")
  expect rows(tab, "users")[0] == "B | Canal 2 | 2 | 20 | 20 | 0 | Served in full"
}

test "empty tables say so" {
  tab = open_with(sample(5, [], []))
  tab.click("Channels and users")
  expect tab.is_visible("There are no channels yet.") and tab.is_visible("There are no users yet.")
}

test "the table of users ends with the minimum, its priority and what it lacks, or with blanks" {
  tab = open_with(with_minimum(with_minimum(polder(), 1, 120, 3), 4, 9, 0))
  tab.click("Channels and users")
  last_three = ":nth-last-child(-n + 3)"
  expect tab.texts(css(".users th{last_three}")) == ["Minimum", "Its priority", "Lacks"]
  expect tab.texts(css(".users tbody tr:has(button) td{last_three}"))
      .chunks(3)
      .map(cells => cells.join(","))
    == [",,", "120,4,20", ",,", ",,", "9,1,0"]
}

test "every column of the table of users is in view on a laptop, even with the largest figures" {
  largest = sample(0, [], [(0, 1_000_000, 3), (0, 1_000_000, 0)])
  tab = open_with(with_minimum(largest, 0, 1_000_000, 0))
  tab.resize(1280, 740)
  tab.click("Channels and users")
  (last, panel) =
    (tab.bounding_box(css(".users th:last-child")), tab.bounding_box(css(".panel:has(.users)")))
  expect last.x + last.width <= panel.x + panel.width
  expect not tab.overflows_horizontally(css(".users :is(td, th *)"))
}

test "on a wider screen the spare room goes to the limits, so that each has one line" {
  tab = open_with(example.dry_summer)
  tab.resize(1440, 900)
  tab.click("Channels and users")
  expect tab.bounding_box(css(".users th:last-child")).width <= 71.0
  expect tab.bounding_box(css(".users th:nth-last-child(4)")).width >= 140.0
}
