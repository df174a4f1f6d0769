import test_tabs { css }
import ../page { open_with, polder }
import ../rules/samples { sample }

with test_tabs

test "the outlook says how much each column needs, and marks the supply" {
  tab = open_with(polder())
  tab.click("As the river falls")
  expect tab.texts(css(".enough"))
      .map(text => Text(text.replace("gets all that the canals can bring at ", "")))
    == ["250 l/s", "875 l/s", "1,275 l/s", "1,400 l/s"]
  expect tab.texts(css(".outlook .share")) == ["100%", "67%", "100%", "31%", "0%"]
  expect tab.texts(css(".axis span")) == ["0", "400", "800", "1,200", "1,600"]
  expect tab.attribute(css(".strips"), "style") == "--now: 62.5%;"
}

test "a column that needs more than the largest supply isn't said to have enough at it" {
  tab = open_with(sample(9, [], [(0, 600_000, 0), (0, 400_000, 1), (0, 5, 2)]))
  tab.click("As the river falls")
  expect tab.texts(css(".enough")) == [
    "gets all that the canals can bring at 600,000 l/s",
    "gets all that the canals can bring at 1,000,000 l/s",
    "is still short at the largest supply, 1,000,000 l/s",
  ]
}

test "a strip rises from where the columns above have enough, to what its channel allows" {
  tab = open_with(polder())
  tab.click("As the river falls")

  // The scale ends at 1,600. D starts at 875 and is full at 1,275, and E never gets more than half.
  d = tab.attribute(css("[data-strip='D'] polygon"), "points") else ""
  expect d.contains("54.7,100.0 56.3,93.8") and d.contains("79.7,0.0")
  e = tab.attribute(css("[data-strip='E'] polygon"), "points") else ""
  expect e.contains("79.7,100.0") and e.ends_with("100.0,50.0 100,100")
}

test "choosing a user on the map goes back to the board" {
  tab = open_with(polder())
  tab.click("As the river falls")
  tab.click(css(".map .name", text: "D"))
  expect tab.texts(css("#findings h2")) == ["D"]
}

test "an empty outlook says what to do" {
  tab = open_with(sample(0, [], []))
  tab.click("As the river falls")
  expect tab.is_visible("Add a user to see how it fares as the river falls.")
}
