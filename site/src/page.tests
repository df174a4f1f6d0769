// What the page tests share: a network that can be worked out by hand, and ways to read the page.
import json
import test_tabs { BrowserTab, css, open_tab }
import ./rules/network { Flow, Network }
import ./rules/samples { sample, with_minimum }

// River (1,000) ─┬─ Canal 1 (500, loses 20%): A, E ── Canal 2 (100): B
//                └─ Canal 3 (900): C, D
//
// A gets its 200, and B the 100 that Canal 2 carries, which together take 375 from the river.
// C gets its 500. That leaves 125 for D, and nothing for E.
pub fn polder() -> Network {
  sample(
    1000,
    [(0, 500, 20), (1, 100, 0), (0, 900, 0)],
    [(1, 200, 0), (2, 150, 1), (3, 500, 1), (3, 400, 2), (1, 200, 3)],
  )
}

// A and B each ask the river for 100. A has priority 2. B has priority 4, and a minimum of 30 at 1.
pub fn cattle(supply: Flow) -> Network {
  with_minimum(sample(supply, [], [(0, 100, 1), (0, 100, 3)]), 1, 30, 0)
}

pub fn open_with(network: Network) -> BrowserTab {
  tab = open_tab("/")
  tab.store(:unsent, "exercise", json.encode(network))
  tab.reload()
  tab
}

// The text of one part of a user's card.
pub fn on_card(tab: BrowserTab, name: Str, part: Str) -> Text {
  tab.texts(css("[data-user='{name}'] {part}")).join(" | ")
}

// A card's limit, and what it says under that.
pub fn card_of(tab: BrowserTab, name: Str) -> Text {
  on_card(tab, name, ".limit > :is(strong, .detail)")
}

pub fn names_in(tab: BrowserTab, priority: Int) -> Text {
  tab.texts(css(".priority.column-{priority} .name")).join(" ")
}

// Each card's delivery, in the order of the board.
pub fn deliveries(tab: BrowserTab) -> Text { tab.texts(css(".delivery b")).join(" ") }

// Lifts a card with the keys, and carries it some columns to the right.
pub fn carry(tab: BrowserTab, name: Str, columns: Int) {
  tab.press_in("Move {name}", "space")
  for _ in 0..columns { tab.press("right") }
}

pub fn ask_about(tab: BrowserTab, name: Str) { tab.click(css("[data-user='{name}'] .name")) }
