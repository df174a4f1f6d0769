import test_tabs { css }
import ../example
import ../page { cattle, open_with, polder }
import ../rules/network { Network }
import ../rules/samples { sample, with_minimum, with_other_ids }

with test_tabs

test "the outlook says how much each column needs, and marks the supply" {
  tab = open_with(polder())
  tab.click("As the river falls")
  expect tab.texts(css(".enough"))
      .map(text => Text(text.replace("gets all that the canals can bring at ", "")))
    == ["250 l/s", "875 l/s", "1,275 l/s", "1,400 l/s"]
  expect tab.texts(css(".outlook .share")) == ["100%", "67%", "100%", "31%", "0%"]
  expect tab.texts(css(".axis span")) == ["0", "400", "800", "1,200", "1,600"]
  expect tab.attribute(css(".strips"), "style") == "--now: 62.5%;"
}

test "a column that needs more than the largest supply isn't said to have enough at it" {
  tab = open_with(sample(9, [], [(0, 600_000, 0), (0, 400_000, 1), (0, 5, 2)]))
  tab.click("As the river falls")
  expect tab.texts(css(".enough")) == [
    "gets all that the canals can bring at 600,000 l/s",
    "gets all that the canals can bring at 1,000,000 l/s",
    "is still short at the largest supply, 1,000,000 l/s",
  ]
}

// What each heading says of its column, with just the supply where it gives one.
fn headings(network: Network, unit: Str = "l/s") -> List<Text> {
  tab = open_with(network)
  tab.click(unit)
  tab.click("As the river falls")
  said = tab.texts(css(".enough"))
  tab.close()
  said.map(text => Text(text.replace("gets all that the canals can bring at ", "")))
}

test "a heading speaks of the whole deliveries of just the users under it" {
  network = sample(9, [], [(0, 1000, 1), (0, 100, 3)])
  expect headings(with_minimum(network, 1, 100, 0)) == ["1,100 l/s", "100 l/s"]
  expect headings(with_minimum(network, 1, 60, 0)) == ["1,060 l/s", "1,100 l/s"]
}

test "a column that's served in full isn't called short because one above it is" {
  expect headings(with_minimum(sample(9, [], [(0, 1_000_000, 1), (0, 100, 3)]), 1, 100, 0))
    == ["is still short at the largest supply, 1,000,000 l/s", "100 l/s"]
}

test "a column that the canals leave dry is given no supply" {
  expect headings(sample(9, [(0, 500, 0)], [(1, 500, 0), (0, 1000, 1), (1, 200, 3)]))
    == ["500 l/s", "1,500 l/s", "stays dry, as no supply brings it water"]
}

test "a column isn't said to stay dry if just one of its users is behind a closed channel" {
  expect headings(sample(9, [(0, 0, 0)], [(1, 500, 1), (0, 1000, 1)])) == ["1,000 l/s"]
}

test "a heading doesn't wait for a minimum that's served beside its users" {
  network = with_minimum(sample(9, [(0, 100, 0)], [(1, 500, 1), (0, 1000, 3)]), 1, 1000, 1)
  expect headings(network) == ["298 l/s", "1,100 l/s"]
  expect headings(network, unit: "m³/s") == ["0.30 m³/s", "1.10 m³/s"]
}

test "each of the example's columns is given the supply that it needs" {
  expect headings(example.dry_summer) == ["2,564 l/s", "5,218 l/s", "7,648 l/s", "10,952 l/s"]
}

test "a strip rises from where the columns above have enough, to what its channel allows" {
  tab = open_with(polder())
  tab.click("As the river falls")

  // The scale ends at 1,600. D starts at 875 and is full at 1,275, and E never gets more than half.
  d = tab.attribute(css("[data-strip='D'] polygon"), "points") else ""
  expect d.contains("54.7,100.0 56.3,93.8") and d.contains("79.7,0.0")
  e = tab.attribute(css("[data-strip='E'] polygon"), "points") else ""
  expect e.contains("79.7,100.0") and e.ends_with("100.0,50.0 100,100")
}

test "choosing a user on the map goes back to the board" {
  tab = open_with(polder())
  tab.click("As the river falls")
  tab.click(css(".map .name", text: "D"))
  expect tab.texts(css("#findings h2")) == ["D"]
}

test "an empty outlook says what to do" {
  tab = open_with(sample(0, [], []))
  tab.click("As the river falls")
  expect tab.is_visible("Add a user to see how it fares as the river falls.")
}

test "a minimum is marked on its strip, and the least supply that meets them all is given" {
  tab = open_with(with_other_ids(cattle(100)))
  tab.click("As the river falls")
  expect tab.count(css(".minimum-line")) == 1
  expect tab.attribute(css("[data-strip='B'] [aria-label='Minimum 30 l/s']"), "style")
    == "bottom: 30%;"
  expect tab.texts(css(".least")) == ["The least supply that meets every minimum is 30 l/s."]
}

test "if no supply meets them all, the outlook names who stays below, and what holds each back" {
  dairy = with_minimum(example.dry_summer, 8, 300, 1)
  tab = open_with(dairy)
  tab.click("As the river falls")
  expect tab.texts(css(".least b")) == ["5,546 l/s"]
  marsh = open_with(with_minimum(dairy, 10, 100, 0))
  marsh.click("As the river falls")
  expect marsh.texts(css(".least :is(p, li)")) == [
    "No supply meets every minimum. Even at 1,000,000 l/s:",
    "Reed marsh lacks 15 l/s. It's held at Fen culvert, which is full.",
  ]
}

test "a minimum may be held back by a closed channel, or by a dry river even at its largest" {
  network = sample(0, [(0, 0, 0)], [(0, 999_999, 0), (0, 9, 3), (1, 9, 3)])
  tab = open_with(with_minimum(with_minimum(network, 1, 5, 1), 2, 9, 0))
  tab.click("As the river falls")
  expect tab.texts(css(".least li")) == [
    "B lacks 4 l/s. It's held at the river, which is used up.",
    "C lacks 9 l/s. It's held at Canal 1, which is closed.",
  ]
}
