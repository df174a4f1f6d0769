import test_tabs { BrowserTab, css }
import ../page { carry, deliveries, open_with, polder }
import ../rules/network { Column, Demand }
import ../rules/samples { sample, with_other_ids }

with test_tabs

fn heading(tab: BrowserTab) -> Text { tab.texts(css("#findings h2")).join("") }

test "the overview says who would gain from each move down, and the largest comes first" {
  tab = open_with(polder())
  expect tab.texts(css(".mover")) == ["C", "A", "B", "D"]
  expect tab.texts(css(".freed b")) == ["350 l/s", "200 l/s", "100 l/s", "48 l/s"]
  expect tab.texts(css(".gainers")) == ["D +275 E +60", "D +250", "D +125", "E +38"]
}

test "the overview says so when no move helps, or there's nobody to move" {
  expect open_with(sample(99, [], [(0, 5, 0)])).has_text(css("#findings"), "Nobody would.")
  expect open_with(sample(99, [], [(0, 5, 3)]))
    .has_text(css("#findings"), "There's nobody above priority 4")
}

test "those who would give up nothing share the last row, where each can be clicked" {
  users: List<(Size, Demand, Column)> = [(0, 100, 0), (0, 100, 0), (0, 100, 1), (0, 100, 2)]
  tab = open_with(sample(300, [], users))
  expect tab.texts(css(".mover")) == ["A", "B", "C"]
  expect tab.texts(css(".freed b")) == ["100 l/s", "100 l/s", "100 l/s"]
  expect tab.texts(css(".demotions li"))[3..] == ["D would give up nothing. Nobody gains."]

  other = open_with(with_other_ids(sample(300, [], users + [(0, 100, 2)])))
  expect other.texts(css(".demotions li"))[3..] == ["D and E would give up nothing. Nobody gains."]
  other.click(css(".idle button", text: "E"))
  expect heading(other) == "E"
}

test "the row of those who'd give up nothing names them all, and is left out if there are none" {
  tab = open_with(sample(9, [], [(0, 9, 0)] + List.filled(6, (0, 9, 2))))
  expect tab.texts(css(".idle button")) == ["B", "C", "D", "E", "F", "G"]
  expect open_with(polder()).count(css(".idle")) == 0
}

// B's 5 l/s would all be lost on the way to C, while A's 20 would bring C 2.
test "a user who would give up water keeps its own row, even if nobody gains" {
  tab = open_with(sample(25, [(0, 99, 90)], [(0, 20, 0), (0, 5, 0), (1, 9, 1)]))
  expect tab.texts(css(".mover")) == ["A", "B"]
  expect tab.texts(css(".gainers")) == ["C +2", "Nobody gains"]
  expect tab.texts(css(".idle button")) == ["C"]
}

// All 5 l/s that A is sent are lost on the way.
test "a user who would give up nothing keeps its own row if somebody gains" {
  tab = open_with(sample(5, [(0, 99, 90)], [(1, 5, 0), (0, 5, 1)]))
  expect tab.texts(css(".demotions li"))
    == ["A would give up nothing B +5", "B would give up nothing. Nobody gains."]
}

test "an exercise with no users says how to begin" {
  tab = open_with(sample(99, [], []))
  tab.click("Add a channel")
  expect tab.texts(css("dialog h2")) == ["New channel"]
}

test "a held card shows what dropping it would do, and Escape takes that back" {
  tab = open_with(polder())
  carry(tab, "C", 2)
  expect heading(tab) == "If you drop C in priority 4"

  // A held card keeps its place in the document until it's dropped.
  expect deliveries(tab) == "200 100 150 400 60"
  expect tab.texts(css(".board .change")) == ["−350", "+275", "+60"]
  expect tab.texts(css(".map .change")) == ["+60", "−350", "+275"]
  tab.press("escape")
  expect tab.count(css(".change")) == 0 and deliveries(tab) == "200 100 500 125 0"
  expect heading(tab) == "Who would gain if a user moved down to priority 4?"
}

test "after a drop, the report accounts for the freed water and for who is left out" {
  tab = open_with(polder())
  carry(tab, "C", 2)
  tab.press("space")
  expect heading(tab) == "C moved from priority 2 to priority 4"
  expect tab.texts(css(".transfers li")) == ["C −350", "D +275", "E +60", "Lost on the way +15"]
  expect tab.texts(css(".bystanders li"))
    == ["B: held at Canal 2, which is full and carries no water for C."]
  tab.click("Close")
  expect tab.count(css(".change")) == 0
}

// A gives up 5 l/s, and B's canal would need 10 for a single liter to arrive.
test "nobody is said to take freed water that's all lost on the way" {
  tab = open_with(sample(5, [(0, 99, 90)], [(0, 5, 0), (1, 5, 1)]))
  carry(tab, "A", 3)
  expect tab.texts(css(".transfers li")) == ["A −5", "Lost on the way +5"]
  expect tab.texts(css(".bystanders li")) == ["B: all the freed water is lost on the way."]
}

test "a move's report follows the supply" {
  tab = open_with(polder())
  carry(tab, "C", 2)
  tab.press("space")
  tab.type("Slide the river supply", "600")

  // Before the move, B and C would share 350 l/s, and each get 51% of its demand.
  expect tab.texts(css(".transfers li")) == ["C −254", "D +225", "B +24", "Lost on the way +5"]
}

test "a move that changes nothing says so" {
  tab = open_with(polder())
  carry(tab, "A", 1)
  tab.press("space")
  expect tab.is_visible("The delivery to A is the same in either column, so nobody gains or loses.")
}

test "the columns' totals follow a held card" {
  tab = open_with(polder())
  carry(tab, "C", 2)
  expect tab.texts(css(".priority .total"))
    == ["200 of 200 l/s", "100 of 150 l/s", "400 of 400 l/s", "210 of 700 l/s"]
}

test "the report's bars are to scale, with half of a track for the largest change" {
  tab = open_with(sample(100, [], [(0, 100, 0), (0, 75, 1), (0, 25, 2)]))
  carry(tab, "A", 3)
  for at, width in ["50%", "37.5%", "12.5%"] {
    expect tab.attribute(css(".transfers li:nth-child({at + 1}) .track span"), "style")
      == "width: {width};"
  }
}

test "the overview counts the gainers that it has no room for" {
  tab = open_with(sample(60, [], [(0, 60, 0)] + List.filled(6, (0, 10, 1))))
  expect tab.texts(css(".gainers"))[0] == "B +10 C +10 D +10 E +10 and 2 more"
}

test "those who gain nothing are grouped by cause, and all are named" {
  users: List<(Size, Demand, Column)> = [
    (0, 50, 0), (0, 99, 1), (2, 5, 1), (1, 9, 0), (0, 5, 2), (2, 5, 1), (1, 9, 0), (0, 5, 2),
  ]
  tab = open_with(sample(60, [(0, 10, 0), (0, 0, 0)], users + List.filled(3, (2, 5, 3))))
  carry(tab, "A", 3)
  expect tab.texts(css(".bystanders li")) == [
    "C, F, I, J and K: held at Canal 2, which is closed and carries no water for A.",
    "D and G: held at Canal 1, which is full and carries no water for A.",
    "E and H: others take all the freed water first.",
  ]
}
