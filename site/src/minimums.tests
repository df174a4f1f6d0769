// Vital minimums, in each place where the page shows them.
import test_tabs { BrowserTab, css, open_tab }
import ./page { ask_about, card_of, carry, cattle, deliveries, on_card, open_with, supply_line }
import ./rules/samples { sample, with_minimum, with_other_ids }

with test_tabs

fn give_minimum(tab: BrowserTab, name: Str, minimum: Int, priority: Str) {
  ask_about(tab, name)
  tab.click("Edit")
  tab.type("Vital minimum, in l/s", "{minimum}")
  tab.type("Minimum's priority", priority)
  tab.click("Save")
}

// The example at 7,000 l/s, with drinking water for the cattle.
fn with_dairy_minimum() -> BrowserTab {
  tab = open_tab("/")
  tab.type("Slide the river supply", "7000")
  give_minimum(tab, "Dairy pastures", 300, "2: Utilities")
  tab
}

fn with_marsh_minimum_too() -> BrowserTab {
  tab = with_dairy_minimum()
  give_minimum(tab, "Reed marsh", 100, "1: Safety")
  tab
}

fn delivered(tab: BrowserTab, names: [Text]) -> List<Text> {
  names.map(name => on_card(tab, name, ".delivery b"))
}

test "a card says that its minimum is met, and explains the remainder" {
  tab = open_with(cattle(100))
  expect tab.texts(css(".delivery")) == ["70 of 100 l/s", "30 of 100 l/s"]
  expect tab.texts(css(".board .minimum")) == ["Minimum 30 l/s at priority 1: met"]
  expect card_of(tab, "A") == "Higher priority | Others use the river first"
  expect card_of(tab, "B") == "Higher priority | For the remainder: Others use the river first"
  ask_about(tab, "B")
  expect tab.texts(css(".why p"))[..3] == [
    "Higher priority: 70 l/s short of the remainder",
    "There's no more to be had from the river, which serves A first.",
    "Minimum 30 l/s at priority 1: met",
  ]
}

test "a card says what its minimum lacks, and explains that" {
  tab = open_with(cattle(20))
  expect deliveries(tab) == "0 20"
  expect on_card(tab, "B", ".minimum") == "Minimum 30 l/s at priority 1: lacks 10 l/s"
  expect card_of(tab, "B") == "River | For the minimum: The supply runs out"
  expect card_of(tab, "A") == "Higher priority | 20 l/s to higher priorities, 80 l/s to the river"
  ask_about(tab, "B")
  expect tab.texts(css(".why p"))[..2] == [
    "River: 10 l/s short of the minimum",
    "The river has too little for priority 1. No lower priority gets any.",
  ]
  ask_about(tab, "A")
  expect tab.texts(css(".reason"))
    == ["There's no more to be had from the river, which serves B first."]
}

test "a minimum that's no higher than its card is remembered, and the demand is one portion" {
  tab = open_with(with_minimum(sample(120, [], [(0, 100, 0), (0, 100, 0)]), 1, 70, 2))
  expect on_card(tab, "B", ".minimum") == "Minimum 70 l/s at priority 3: lacks 10 l/s"
  expect card_of(tab, "B") == "River | For the whole demand: The supply runs out"
  tab.type("River supply", "200")
  tab.press("enter")
  expect card_of(tab, "B") == "Served in full | From the river"
}

test "a user isn't its own higher priority" {
  tab = open_with(with_minimum(sample(80, [], [(0, 100, 3)]), 0, 50, 0))
  expect deliveries(tab) == "80"
  expect card_of(tab, "A") == "River | For the remainder: The supply runs out"
  give_minimum(tab, "A", 100, "1: Safety")
  expect deliveries(tab) == "80" and on_card(tab, "A", ".minimum b") == "lacks 20 l/s"
  expect card_of(tab, "A") == "River | For the minimum: The supply runs out"
}

test "the cattle's drinking water comes out of priority 3" {
  tab = with_dairy_minimum()
  expect delivered(tab, ["Dairy pastures", "Greenhouses", "Pear orchards", "Paper mill"])
    == ["300", "581", "402", "313"]
  expect supply_line(tab) == "6,466 delivered + 534 lost on the way + 0 unused = 7,000 l/s"
  expect totals(tab)[1] == "2,900 of 2,900 l/s" and totals(tab)[3] == "0 of 4,300 l/s"
  expect card_of(tab, "Pear orchards")
    == "Higher priority | 138 l/s to higher priorities, 360 l/s to Orchard ditch"
}

test "a minimum shares a narrow channel with the column that it's served in" {
  tab = with_marsh_minimum_too()
  expect delivered(tab, ["Reed marsh", "Raised bog"]) == ["85", "485"]
  expect on_card(tab, "Reed marsh", ".minimum b") == "lacks 15 l/s"
  expect card_of(tab, "Reed marsh") == "Narrow channel | For the minimum: Fen culvert is full"
  expect card_of(tab, "Raised bog") == "Narrow channel | Fen culvert is full"
}

test "minimums hold up a smaller demand, are undone and redone, and outlast a reload" {
  tab = with_marsh_minimum_too()
  both = tab.texts(css(".board .minimum"))
  expect both.size == 2
  tab.click("Edit")
  tab.type("Demand, in l/s", "99")
  tab.click("Save")
  expect tab.has_text(css("dialog [role=alert]"), "minimum is larger than the demand")
  tab.click("Cancel")
  expect on_card(tab, "Reed marsh", ".delivery") == "85 of 400 l/s"
  tab.click("Undo")
  expect tab.texts(css(".board .minimum")) == ["Minimum 300 l/s at priority 2: met"]
  tab.click("Redo")
  expect tab.texts(css(".board .minimum")) == both
  tab.reload()
  expect tab.texts(css(".board .minimum")) == both
}

fn totals(tab: BrowserTab) -> List<Text> { tab.texts(css(".priority .total")) }

fn listed_in(tab: BrowserTab, priority: Int) -> List<Text> {
  tab.texts(css(".priority.column-{priority} .served-minimums li"))
}

test "the columns and the bar count water where it's served" {
  tab = open_with(cattle(100))
  expect totals(tab) == ["30 of 30 l/s", "70 of 100 l/s", "Drop a card here", "0 of 70 l/s"]
  for at, size in [30, 70, 0, 0] {
    expect tab.attribute(css(".part:nth-child({at + 1})"), "style") == "flex-grow: {size};"
  }
}

test "a column lists the minimums that it serves for cards elsewhere, and follows a held card" {
  tab = open_with(with_other_ids(with_minimum(cattle(100), 0, 10, 1)))
  expect listed_in(tab, 1) == ["B 30 of 30 l/s"] and tab.count(css(".served-minimums")) == 1
  carry(tab, "A", 1)
  expect listed_in(tab, 2) == ["A 10 of 10 l/s"]
  tab.press("escape")
  tab.click(css(".served-minimums button"))
  expect tab.texts(css("#findings h2")) == ["B"]
}

test "a column whose card has no remainder doesn't ask for a card" {
  tab = open_with(with_minimum(sample(80, [], [(0, 100, 3)]), 0, 100, 0))
  expect totals(tab) == ["80 of 100 l/s", "Drop a card here", "Drop a card here", "0 of 0 l/s"]
  expect listed_in(tab, 1) == ["A 80 of 100 l/s"]
}

test "users below their minimum are marked on the board and the map, and counted" {
  tab = open_with(with_minimum(cattle(0), 0, 1, 1))
  for (supply, names, count) in [
    (29, "A B", "2 users are below their minimums"),
    (30, "A", "1 user is below its minimum"),
    (31, "", "Every minimum is met"),
  ] {
    tab.type("Slide the river supply", "{supply}")
    expect tab.texts(css(".below-count")) == [count]
    for part in [".board", ".map"] {
      marked = tab.texts(css("{part} .user.below:has([aria-label='Below its minimum']) .name"))
      expect marked.join(" ") == names
    }
  }

  expect open_with(cattle(20)).texts(css(".below-count")) == ["1 user is below its minimum"]
}

test "the example has no minimums, and the page says nothing of them" {
  expect not open_tab("/").screen().lower_ascii().contains("minimum")
}

fn crossings(tab: BrowserTab) -> List<Text> { tab.texts(css(".crossing")) }

test "who would gain is given in whole deliveries" {
  tab = open_with(cattle(100))
  expect tab.texts(css(".freed b")) == ["29 l/s"] and tab.texts(css(".gainers")) == ["B +29"]
  ask_about(tab, "A")
  expect tab.texts(css(".transfers li")) == ["A −29", "B +29"] and crossings(tab) == []
  tab.click("Try priority 1")
  expect crossings(tab) == ["B falls below its minimum."]
}

test "a move names who falls below a minimum or reaches one, while it's held and after" {
  tab = open_with(cattle(100))
  tab.press_in("Move A", "space")
  tab.press("left")
  expect delivered(tab, ["A", "B"]) == ["77", "23"]
  expect crossings(tab) == ["B falls below its minimum."]
  expect tab.texts(css(".below-count")) == ["1 user is below its minimum"]
  tab.press("space")
  expect crossings(tab) == ["B falls below its minimum."]
  expect on_card(tab, "B", ".minimum b") == "lacks 7 l/s"
  carry(tab, "A", 1)
  expect crossings(tab) == ["B reaches its minimum."]
  tab.press("space")
  expect crossings(tab) == ["B reaches its minimum."] and deliveries(tab) == "70 30"
}

test "a card that leaves its minimum's column is split, and is whole again when it's back" {
  tab = open_with(with_minimum(sample(120, [], [(0, 100, 0), (0, 100, 0)]), 1, 50, 0))
  expect deliveries(tab) == "60 60" and on_card(tab, "B", ".minimum b") == "met"
  carry(tab, "B", 3)
  tab.press("space")
  expect deliveries(tab) == "80 40" and crossings(tab) == ["B falls below its minimum."]
  expect on_card(tab, "B", ".minimum") == "Minimum 50 l/s at priority 1: lacks 10 l/s"
  ask_about(tab, "B")
  tab.click("Try priority 1")
  tab.click("Move to priority 1")
  expect deliveries(tab) == "60 60" and tab.count(css(".served-minimums")) == 0
}

test "a move names everyone who crosses a minimum, however many there are" {
  var network = sample(60, [], [(0, 60, 0)] + List.filled(6, (0, 10, 1)))
  for at in 0..7 { network = with_minimum(network, at, 5, 3) }

  tab = open_with(network)
  carry(tab, "A", 3)
  expect crossings(tab)
    == ["A falls below its minimum.", "B, C, D, E, F and G reach their minimums."]
}

test "a card that's dropped on a column's list of minimums lands in that column" {
  tab = open_with(cattle(100))
  tab.drag(css("[data-user='A'] .gauge"), css(".served-minimums .served"))
  expect deliveries(tab) == "77 23" and crossings(tab) == ["B falls below its minimum."]
}
