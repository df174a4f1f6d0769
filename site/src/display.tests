import test_tabs { BrowserTab, css, open_tab }
import ./page {
  ask_about, canal, card_of, carry, choose_item, exported, open_in_cubic_meters, open_with,
  supply_line,
}
import ./rules/network { Network }
import ./rules/samples { largest_networks, sample, seeded, with_drawn_minimums, with_minimum }

with test_tabs

test "the supply's line, the columns, the cards and the map are in m³/s" {
  tab = open_in_cubic_meters(canal())
  expect supply_line(tab) == "1.70 delivered + 0.30 lost on the way + 0.00 unused = 2.00 m³/s"
  cards: List<Text> = ["0.80 of 0.80 m³/s", "0.40 of 1.50 m³/s", "0.50 of 0.90 m³/s"]
  expect tab.texts(css(".delivery")) == cards and tab.texts(css(".total"))[..3] == cards
  expect tab.texts(css(".board .share")) == ["100%", "27%", "56%"]
  expect card_of(tab, "B")
    == "Higher priority | 0.80 m³/s to higher priorities, 0.30 m³/s to Canal 1"
  expect tab.texts(css(".map .channel"))
    == ["River 2.00 of 2.00 m³/s used up", "Canal 1 1.50 of 1.50 m³/s, loses 0.30 full"]
}

test "a user's panel follows the switch to m³/s" {
  tab = open_in_cubic_meters(canal())
  ask_about(tab, "B")
  expect tab.texts(css(".verdict, .owed"))
    == ["Higher priority: 1.10 m³/s short", "0.80 m³/s to higher priorities, 0.30 m³/s to Canal 1"]
  ask_about(tab, "A")
  expect tab.texts(css(".reason")) == ["All 0.80 m³/s arrive from Canal 1."]

  narrow = open_in_cubic_meters(sample(2000, [(0, 1500, 0)], [(1, 1800, 0)]))
  ask_about(narrow, "A")
  expect narrow.has_text(css(".reason"), "Canal 1 can carry only 1.50 m³/s,")
}

test "a minimum is in m³/s on its card and in the column that serves it" {
  tab = open_in_cubic_meters(with_minimum(with_minimum(canal(), 2, 600, 2), 1, 250, 0))
  expect tab.texts(css(".board .minimum"))
    == ["Minimum 0.25 m³/s at priority 1: met", "Minimum 0.60 m³/s at priority 3: lacks 0.10 m³/s"]
  expect tab.texts(css(".served")) == ["0.25 of 0.25 m³/s"]
}

test "what's typed stays in l/s, and says so" {
  tab = open_with(canal())
  slider = "Slide the river supply"
  stops = [tab.attribute(slider, "max"), tab.attribute(slider, "step")]
  tab.click("m³/s")
  expect [tab.attribute(slider, "max"), tab.attribute(slider, "step")] == stops
  expect tab.value("River supply") == "2000" and tab.texts(css(".controls .input")) == ["l/s"]
  tab.type("River supply", "2000000")
  tab.press("enter")
  expect tab.has_text(css(".toasts"), "Enter a whole number from 0 to 1,000,000 l/s.")
  ask_about(tab, "A")
  tab.click("Edit")
  expect tab.value("Demand, in l/s") == "800" and not tab.has_text(css("dialog"), "m³/s")
  expect tab.texts(css("dialog small")).map(hint => hint.contains("l/s")) == [true, true]
  tab.click("Cancel")
  tab.click(css(".map .name", text: "Canal 1"))
  expect tab.value("Capacity, in l/s") == "1500" and tab.has_text(css("dialog"), "1,000,000 l/s")
}

test "the choice of unit isn't undone, and outlasts a reload and another exercise" {
  tab = open_in_cubic_meters(canal())
  expect tab.is_disabled("Undo")
  tab.type("River supply", "3000")
  tab.press("enter")
  expect supply_line(tab) == "2.10 delivered + 0.30 lost on the way + 0.60 unused = 3.00 m³/s"
  tab.click("l/s")
  tab.click("m³/s")
  tab.click("Undo")
  expect supply_line(tab).ends_with("= 2.00 m³/s") and tab.is_disabled("Undo")
  tab.reload()
  expect supply_line(tab).ends_with("= 2.00 m³/s")
    and tab.attribute("m³/s", "aria-pressed") == "true"
  choose_item(tab, "Load the example")
  tab.click("Replace")
  expect supply_line(tab) == "9.18 delivered + 0.82 lost on the way + 0.00 unused = 10.00 m³/s"
}

test "the unit isn't saved in a file, and a browser that has never chosen shows l/s" {
  tab = open_in_cubic_meters(canal())
  choose_item(tab, "Save as a file")
  expect supply_line(open_tab("/", browser: "another computer")).ends_with("= 10,000 l/s")
  tab.click("l/s")
  choose_item(tab, "Save as a file")
  expect tab.downloads()[0].body == tab.downloads()[1].body
  expect supply_line(tab) == "1,700 delivered + 300 lost on the way + 0 unused = 2,000 l/s"
}

test "another tab follows the choice of unit, and keeps its open form and its Undo" {
  tab = open_with(canal())
  tab.type("Slide the river supply", "1000")
  tab.click("Add user")
  open_tab("/").click("m³/s")
  tab.click("Cancel")
  tab.click("Undo")
  expect supply_line(tab).ends_with("= 2.00 m³/s")
}

test "a saved unit that can't be read gives l/s, and leaves the exercise alone" {
  tab = open_with(canal())
  tab.store(:local, "unit", "gallons")
  tab.reload()
  expect supply_line(tab).ends_with("= 2,000 l/s") and tab.count(css(".alert")) == 0
}

test "the switch of unit still works when the browser's storage is full" {
  tab = open_with(canal())
  tab.set_storage_full(true)
  tab.click("m³/s")
  expect supply_line(tab).ends_with("= 2.00 m³/s")
}

test "a figure is rounded, and the supply's line still adds up" {
  (demand, gets, unused) =
    each((1232, "1.23", "0.77"), (1238, "1.24", "0.76"), (1235, "1.24", "0.76"))
  tab = open_in_cubic_meters(sample(2000, [], [(0, demand, 0)]))
  expect tab.texts(css(".delivery")) == ["{gets} of {gets} m³/s"]
  expect card_of(tab, "A") == "Served in full | From the river"
  expect supply_line(tab) == "{gets} delivered + 0.00 lost on the way + {unused} unused = 2.00 m³/s"
}

test "a user who lacks a few liters isn't said to lack nothing" {
  tab = open_in_cubic_meters(with_minimum(sample(1238, [], [(0, 1240, 0)]), 0, 1240, 0))
  ask_about(tab, "A")
  expect tab.texts(css(".verdict")) == ["River: 0.01 m³/s short of the whole demand"]
  expect tab.has_text(css(".board .minimum"), "lacks 0.01 m³/s")
  expect tab.texts(css(".board .share")) == ["99%"]
}

test "who would gain, and a move's outcome, are in m³/s" {
  tab = open_in_cubic_meters(canal())
  expect tab.texts(css(".demotions li")).has("B would give up 0.32 m³/s C +0.40")
  ask_about(tab, "C")
  expect tab.texts(css(".helpers li")).has("B +0.40")
  carry(tab, "B", 2)
  expect tab.is_visible("Where the water goes, in m³/s")
  expect tab.texts(css(".transfers li")) == ["B −0.32", "C +0.40", "Lost on the way −0.08"]
  expect tab.texts(css(".board .change")) == ["−0.32", "+0.40"]
  expect tab.texts(css(".map .change")).sorted() == ["+0.40", "−0.32"]
}

// A frees 314 l/s, of which B gains 106, and C and D 104 each.
test "a move's figures add up, and are the same wherever they're shown" {
  tab = open_in_cubic_meters(sample(314, [], [(0, 314, 0), (0, 106, 1), (0, 104, 1), (0, 104, 1)]))
  expect tab.texts(css(".gainers"))[0] == "B +0.11 C +0.10 D +0.10"

  // With 316, which is rounded up, somebody has to gain the extra hundredth.
  other =
    open_in_cubic_meters(sample(316, [], [(0, 316, 0), (0, 109, 1), (0, 104, 1), (0, 103, 1)]))
  expect other.texts(css(".demotions li"))[0] == "A would give up 0.32 m³/s B +0.11 C +0.11 D +0.10"
  ask_about(other, "C")
  expect other.texts(css(".helpers li")) == ["A +0.11"]
  carry(other, "A", 3)
  expect other.texts(css(".transfers li")) == ["A −0.32", "B +0.11", "C +0.11", "D +0.10"]
  expect other.texts(css(".board .change")) == ["−0.32", "+0.11", "+0.11", "+0.10"]
}

test "a move of a few liters still names everyone who gains" {
  tab = open_in_cubic_meters(sample(3, [], [(0, 3, 0), (0, 2, 1), (0, 1, 1)]))
  expect tab.texts(css(".demotions li"))[0] == "A would give up 0.01 m³/s B +0.01 C 0.00"
}

test "As the river falls is in m³/s" {
  tab = open_in_cubic_meters(with_minimum(canal(), 2, 600, 2))
  tab.click("As the river falls")
  expect tab.texts(css(".least")) == ["The least supply that meets every minimum is 2.10 m³/s."]
  expect tab.texts(css(".enough"))[0] == "gets all that the canals can bring at 1.00 m³/s"
  expect tab.texts(css(".axis span")) == ["0.00", "0.68", "1.35", "2.03", "2.70"]
  expect tab.is_visible("River supply, in m³/s")
  expect tab.attribute(css(".minimum-line"), "aria-label") == "Minimum 0.60 m³/s"
}

test "a supply that's needed is rounded up, so that it's enough" {
  tab = open_in_cubic_meters(with_minimum(sample(5, [], [(0, 2101, 0)]), 0, 1101, 0))
  tab.click("As the river falls")
  expect tab.texts(css(".least b")) == ["1.11 m³/s"]
  expect tab.texts(css(".enough")) == ["gets all that the canals can bring at 2.11 m³/s"]
}

test "a minimum or a column that no supply can serve is described in m³/s" {
  network = sample(5, [(0, 500, 0)], [(1, 900, 0), (0, 1_000_000, 1)])
  tab = open_in_cubic_meters(with_minimum(network, 0, 503, 0))
  tab.click("As the river falls")
  expect tab.has_text(css(".least"), "Even at 1,000.00 m³/s:")
  expect tab.has_text(css(".least"), "A lacks 0.01 m³/s.")
  expect tab.texts(css(".enough"))[1] == "is still short at the largest supply, 1,000.00 m³/s"
}

fn cells(tab: BrowserTab, name: Str) -> Text {
  tab.texts(css("tr:has([aria-label='Edit {name}']) td")).join(" | ")
}

test "both tables have their water in m³/s, and their other numbers as they were" {
  tab = open_in_cubic_meters(with_minimum(canal(), 2, 600, 2))
  tab.click("Channels and users")
  expect tab.has_text(css(".hint"), "Water is in m³/s.")
  expect cells(tab, "Canal 1") == "Canal 1 | River | 1.50 | 1.50 | 0.00 | 20 | 0.30"
  expect cells(tab, "C") == "C | River | 3 | 0.90 | 0.50 | 0.40 | Higher priority | 0.60 | 3 | 0.10"
  expect cells(tab, "A") == "A | Canal 1 | 1 | 0.80 | 0.80 | 0.00 | Served in full |  |  | "
  tab.click("l/s")
  expect cells(tab, "C") == "C | River | 3 | 900 | 500 | 400 | Higher priority | 600 | 3 | 100"
}

test "a table sorts figures in m³/s as numbers" {
  tab = open_in_cubic_meters(sample(0, [], [(0, 10_000, 0), (0, 1_000_000, 0), (0, 9_000, 0)]))
  tab.click("Channels and users")
  tab.click("Demand")
  expect tab.texts(css(".users td:nth-child(4)")) == ["9.00", "10.00", "1,000.00"]
}

fn hundredths(text: Str) -> Int {
  expect text.size >= 4 and text[text.size - 3] is '.' | ','
  text.replace(",", "").replace(".", "").to_int() else panic("{text} isn't a figure")
}

fn expect_one_set_of_figures(network: Network) {
  tab = open_with(network)
  tab.click("l/s")
  (limits, shares, saved) =
    (tab.texts(css(".limit strong")), tab.texts(css(".share")), tab.stored(:unsent, "exercise"))
  exact = exported(tab)[1..].map(row => row[3].to_int() else panic("that's a delivery"))
  tab.click("m³/s")
  expect tab.texts(css(".limit strong")) == limits and tab.texts(css(".share")) == shares
  expect tab.stored(:unsent, "exercise") == saved and not tab.has_text(css(".workspace"), "l/s")

  [delivered, lost, unused, supply] = tab.texts(css(".sum b"))
      .map(text => hundredths(text.cut(' ').0))
    else panic("the line has four figures")
  expect delivered + lost + unused == supply
  expect tab.texts(css(".total"))
      .filter(text => text.ends_with("m³/s"))
      .sum(text => hundredths(text.cut(' ').0))
    == delivered

  (plain, dutch) = (exported(tab), exported(tab, is_dutch: true))
  in_export = plain[1..].map(row => hundredths(row[3]))
  expect dutch[1..].map(row => hundredths(row[3])) == in_export and in_export.sum() == supply
  for at, figure in in_export { expect (figure * 10 - exact[at]).abs() < 10 }

  order = List.filled_by(network.users.size, at => at).sorted_by(at => network.users[at].column)
  expect tab.texts(css(".delivery b")).map(hundredths) == order.map(at => in_export[at])
  expect tab.texts(css(".detail")) == order.map(at => Text(plain[at + 1][5]))

  // A table only draws the rows that are in view.
  tab.resize(1440, 9000)
  tab.click("Channels and users")
  expect tab.texts(css(".users td:nth-child(5)")).map(hundredths) == order.map(at => in_export[at])

  tab.close()
}

test "the line, the columns, the cards and the exports agree and add up, and nothing else changes" {
  set_time_limit(240s)
  for seed in 0..10 {
    expect_one_set_of_figures(with_drawn_minimums(seeded(u32(seed)), u32(seed)))
  }
}

test "in a largest network, the line, the columns, the cards and the exports agree and add up" {
  set_time_limit(240s)
  expect_one_set_of_figures(with_drawn_minimums(largest_networks()[0], 1))
}
