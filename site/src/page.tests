// What the page tests share: networks that can be worked out by hand, and ways to work the page and
// to read it.
import csv
import json
import test_tabs { BrowserTab, TabStorageArea, css, open_tab }
import ./example
import ./rules/edits
import ./rules/network { Flow, Network }
import ./rules/samples { sample, with_minimum }

// River (1,000) ─┬─ Canal 1 (500, loses 20%): A, E ── Canal 2 (100): B
//                └─ Canal 3 (900): C, D
//
// A gets its 200, and B the 100 that Canal 2 carries, which together take 375 from the river.
// C gets its 500. That leaves 125 for D, and nothing for E.
pub fn polder() -> Network {
  sample(
    1000,
    [(0, 500, 20), (1, 100, 0), (0, 900, 0)],
    [(1, 200, 0), (2, 150, 1), (3, 500, 1), (3, 400, 2), (1, 200, 3)],
  )
}

// A and B each ask the river for 100. A has priority 2. B has priority 4, and a minimum of 30 at 1.
pub fn cattle(supply: Flow) -> Network {
  with_minimum(sample(supply, [], [(0, 100, 1), (0, 100, 3)]), 1, 30, 0)
}

// River (2,000) ─┬─ Canal 1 (1,500, loses 20%): A, B
//                └─ C
pub fn canal() -> Network {
  sample(2000, [(0, 1500, 20)], [(1, 800, 0), (1, 1500, 1), (0, 900, 2)])
}

// The example at 7,000 l/s, with minimums for Dairy pastures and Reed marsh.
pub fn with_two_minimums() -> Network {
  with_minimum(with_minimum(edits.with_supply(example.dry_summer, 7000), 8, 300, 1), 10, 100, 0)
}

// The polder as a file, in which the river has a source.
pub fn with_stray_river() -> Text {
  json.encode(polder()).replace(`"River","source":0`, `"River","source":7`)
}

pub fn open_with(network: Network) -> BrowserTab { open_with_text(json.encode(network)) }

pub fn open_in_cubic_meters(network: Network) -> BrowserTab {
  tab = open_with(network)
  tab.click("m³/s")
  tab
}

// Opens the page in a browser that holds this text as its exercise. Earlier releases used `:local`.
pub fn open_with_text(text: Str, area: TabStorageArea = :unsent) -> BrowserTab {
  tab = open_tab("/")
  reload_with(tab, text, area: area)
  tab
}

pub fn reload_with(tab: BrowserTab, text: Str, area: TabStorageArea = :unsent) {
  tab.store(area, "exercise", text)
  tab.reload()
}

// The first release wrote no version.
pub fn as_first_release(saved: Str) -> Text {
  expect saved.contains(`"stet_version":2,`)
  saved.replace(`"stet_version":2,`, "")
}

pub fn choose_item(tab: BrowserTab, item: Str) {
  tab.click("Exercise")
  tab.click(item)
}

pub fn open_file(tab: BrowserTab, bytes: [u8]) {
  tab.add_file("plan.json", "application/json", bytes)
  tab.type(css("input[type=file]"), "plan.json")
}

// Each notice, without its button.
pub fn notices(tab: BrowserTab) -> List<Text> {
  tab.texts(css(".toasts > *")).map(notice => Text(notice.replace(" ×", "")))
}

// The rows of the export with commas, or of the one for Dutch spreadsheets.
pub fn exported(tab: BrowserTab, is_dutch: Bool = false) -> List<List<Text>> {
  earlier = tab.downloads().size
  choose_item(
    tab,
    if is_dutch { "Export as CSV for Dutch spreadsheets" } else { "Export the deliveries as CSV" },
  )
  file = tab.downloads()[earlier]

  // Excel reads a file as UTF-8 only if it starts with a byte-order mark.
  expect file.body.starts_with(if is_dutch { "\u{feff}User;" } else { "\u{feff}User," })
  csv.rows(file.text(), if is_dutch { ';' } else { ',' })
}

// The line that accounts for the supply.
pub fn supply_line(tab: BrowserTab) -> Text { tab.texts(css(".sum")).join("") }

// The text of one part of a user's card.
pub fn on_card(tab: BrowserTab, name: Str, part: Str) -> Text {
  tab.texts(css("[data-user='{name}'] {part}")).join(" | ")
}

// A card's limit, and what it says under that.
pub fn card_of(tab: BrowserTab, name: Str) -> Text {
  on_card(tab, name, ".limit > :is(strong, .detail)")
}

pub fn names_in(tab: BrowserTab, priority: Int) -> Text {
  tab.texts(css(".priority.column-{priority} .name")).join(" ")
}

// Each card's delivery, in the order of the board.
pub fn deliveries(tab: BrowserTab) -> Text { tab.texts(css(".delivery b")).join(" ") }

// Lifts a card with the keys, and carries it some columns to the right.
pub fn carry(tab: BrowserTab, name: Str, columns: Int) {
  tab.press_in("Move {name}", "space")
  for _ in 0..columns { tab.press("right") }
}

pub fn open_channel(tab: BrowserTab, name: Str) { tab.click(css(".map .name", text: name)) }

pub fn ask_about(tab: BrowserTab, name: Str) { tab.click(css("[data-user='{name}'] .name")) }
