import test_tabs { css }
import ../page { open_with, polder }
import ../rules/samples { sample }

with test_tabs

test "the map follows each branch, with its flow, its loss and its users' shares" {
  tab = open_with(polder())
  expect tab.texts(css(".map .name"))
    == ["River", "Canal 1", "A", "E", "Canal 2", "B", "Canal 3", "C", "D"]
  expect tab.texts(css(".map small"))
    == ["1,000 of 1,000 l/s", "375 of 500 l/s, loses 75", "100 of 100 l/s", "625 of 900 l/s"]
  expect tab.texts(css(".map .share")) == ["100%", "0%", "67%", "100%", "31%"]
  expect tab.texts(css(".map .rank")) == ["1", "4", "2", "2", "3"]
  expect tab.texts(css(".map .full :is(.name, .flag)")) == ["River", "used up", "Canal 2", "full"]
}

test "a dry river and a closed channel are marked as such" {
  tab = open_with(sample(0, [(0, 0, 0)], []))
  expect tab.texts(css(".map .flag")) == ["dry", "closed"]
}

test "water is drawn as wide as the square root of its flow, and not at all where it's dry" {
  tab = open_with(sample(400, [(0, 100, 75)], [(1, 25, 0), (1, 25, 1)]))

  // The six beds come first. The widest stream is for 400 l/s.
  widths = List.filled_by(
    6,
    at => tab.attribute(css(".map path:nth-child({at + 7})"), "stroke-width") else "",
  )
  expect widths == ["11.5", "11.5", "5.75", "5.75", "0", "0"]
  expect tab.count(css(".ripple")) == 4
}
