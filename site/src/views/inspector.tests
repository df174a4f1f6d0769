import test_tabs { BrowserTab, css, open_tab }
import ../page { ask_about, deliveries, names_in, open_with, polder, supply_line }
import ../rules/samples { sample }

with test_tabs

fn why(tab: BrowserTab) -> List<Text> { tab.texts(css(".why p")) }

test "a user behind a narrow channel is told that no move would help" {
  tab = open_with(polder())
  ask_about(tab, "B")
  expect why(tab) == [
    "Narrow channel: 50 l/s short",
    "Canal 2 can carry only 100 l/s, so more water in the river wouldn't help.",
    "Moving any one other user down wouldn't help.",
  ]
}

test "an outranked user is told who goes first, and whose move would help most" {
  tab = open_with(polder())
  ask_about(tab, "D")
  expect why(tab) == [
    "Higher priority: 275 l/s short",
    "There's no more to be had from the river, which serves A, B and C first.",
  ]
  expect tab.texts(css(".helpers li")) == ["C +275", "A +250", "B +125"]
  tab.click(css(".helpers button", text: "A"))
  expect why(tab) == ["Served in full", "All 200 l/s arrive from Canal 1."]
}

test "a panel names three of the many who go first, lists four helpers, and counts the others" {
  tab = open_with(sample(60, [], List.filled(6, (0, 10, 0)) + [(0, 100, 1)]))
  ask_about(tab, "G")
  expect tab.has_text(css(".reason"), "the river, which serves A, B, C and 3 others first.")
  expect tab.texts(css(".helpers li")) == ["A +10", "B +10", "C +10", "D +10"]
  expect tab.texts(css(".why .more")) == ["and 2 more"]
}

test "an outranked user is told if the water that goes first never arrives" {
  tab = open_with(sample(99, [(0, 999, 99)], [(1, 5, 0), (0, 5, 1)]))
  ask_about(tab, "B")
  expect why(tab) == [
    "Higher priority: 5 l/s short",
    "There's no more to be had from the river. What it carries for higher priorities is all lost on the way.",
  ]
  expect tab.texts(css(".helpers li")) == ["A +5"]
}

test "a user who'd gain little by going first is told how little" {
  tab = open_tab("/")
  tab.type("Slide the river supply", "7000")
  ask_about(tab, "Pear orchards")
  expect why(tab)[..2]
    == ["Higher priority: 387 l/s short", "27 l/s to higher priorities, 360 l/s to Orchard ditch"]
}

test "a user that the river holds back is told so" {
  tab = open_with(polder())
  ask_about(tab, "A")
  tab.type("Slide the river supply", "100")
  expect why(tab)[..2] == [
    "River: 120 l/s short",
    "The river has too little for priority 1. No lower priority gets any.",
  ]
}

test "trying a column changes nothing until the move is made" {
  tab = open_with(polder())
  ask_about(tab, "C")
  expect tab.is_disabled("Try priority 2")
  expect tab.texts(css(".transfers li")) == ["C −350", "D +275", "E +60", "Lost on the way +15"]

  // C and D would share 625 l/s, and each get 69% of its demand.
  tab.click("Try priority 3")
  expect tab.texts(css(".transfers li")) == ["C −153", "D +153"]
  expect tab.texts(css(".bystanders li"))[1] == "E: others take all the freed water first."
  expect deliveries(tab) == "200 100 500 125 0"
  tab.click("Move to priority 3")
  expect names_in(tab, 3) == "D C" and deliveries(tab) == "200 100 278 347 0"
}

// This is README.md's worked example.
test "at 7,000 l/s, the example's power station would free water for five users, but not the marsh" {
  tab = open_tab("/")
  tab.type("River supply", "7000")
  tab.press("enter")
  expect supply_line(tab) == "6,463 delivered + 537 lost on the way + 0 unused = 7,000 l/s"
  ask_about(tab, "Power station")
  expect tab.texts(css(".transfers li")) == [
    "Power station −1,305",
    "Greenhouses +560",
    "Paper mill +360",
    "Potato fields +163",
    "Dairy pastures +123",
    "Pear orchards +27",
    "Lost on the way +72",
  ]
  expect tab.texts(css(".bystanders li"))
    == ["Reed marsh: held at Fen culvert, which is full and carries no water for Power station."]
}

test "a user at the bottom is tried a column higher, to show who would pay" {
  tab = open_with(polder())
  ask_about(tab, "E")
  expect tab.texts(css(".transfers li")) == ["D −48", "E +38", "Lost on the way +10"]
}

test "the map traces the way to a user, who can be chosen there or in the overview" {
  tab = open_with(polder())
  expect tab.count(css(".route")) == 0
  tab.click(css(".map .name", text: "D"))
  expect tab.texts(css(".subject .name")) == ["D", "D"]

  // The way runs from D's row up to Canal 3's, and from there to the river's.
  expect tab.attribute(css(".route"), "d")
    == "M59 241 V290.5 q0 16 16 16 H96M22 22 V225 q0 16 16 16 H59"
  tab.click("Close")
  tab.click(css(".mover", text: "B"))
  expect tab.texts(css("#findings h2")) == ["B"]
}

test "a card that's dragged by its name is moved, and not taken as clicked" {
  tab = open_with(polder())
  tab.drag(css("[data-user='C'] .name"), css(".column-4 .cards"))
  expect tab.texts(css("#findings h2")) == ["C moved from priority 2 to priority 4"]
}
