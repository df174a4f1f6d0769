import test_tabs { css }
import ../page { open_with, polder, supply_line }
import ../rules/network { Network }
import ../rules/samples { sample, with_minimum }

with test_tabs

test "the map follows each branch, with its flow, its loss and its users' shares" {
  tab = open_with(polder())
  expect tab.texts(css(".map .name"))
    == ["River", "Canal 1", "A", "E", "Canal 2", "B", "Canal 3", "C", "D"]
  expect tab.texts(css(".map small"))
    == ["1,000 of 1,000 l/s", "375 of 500 l/s, loses 75", "100 of 100 l/s", "625 of 900 l/s"]
  expect tab.texts(css(".map .share")) == ["100%", "0%", "67%", "100%", "31%"]
  expect tab.texts(css(".map .rank")) == ["1", "4", "2", "2", "3"]
  expect tab.texts(css(".map .full :is(.name, .flag)")) == ["River", "used up", "Canal 2", "full"]
}

test "a dry river and a closed channel are marked as such" {
  tab = open_with(sample(0, [(0, 0, 0)], []))
  expect tab.texts(css(".map .flag")) == ["dry", "closed"]
}

test "what arrives is rounded down, so each channel that loses 1% of a trickle loses 1 l/s" {
  tab = open_with(sample(100, [(0, 100, 1), (1, 100, 1), (2, 100, 1)], [(3, 10, 0)]))
  expect tab.texts(css(".map small"))[1..]
    == ["13 of 100 l/s, loses 1", "12 of 100 l/s, loses 1", "11 of 100 l/s, loses 1"]
  expect supply_line(tab) == "10 delivered + 3 lost on the way + 87 unused = 100 l/s"
}

test "water is drawn as wide as the square root of its flow, and not at all where it's dry" {
  tab = open_with(sample(400, [(0, 100, 75)], [(1, 25, 0), (1, 25, 1)]))

  // The six beds come first. The widest stream is for 400 l/s.
  widths = List.filled_by(
    6,
    at => tab.attribute(css(".map path:nth-child({at + 7})"), "stroke-width") else "",
  )
  expect widths == ["11.5", "11.5", "5.75", "5.75", "0", "0"]
  expect tab.count(css(".ripple")) == 4
}

// Each channel is the only branch of the one before it, and has a user. The last one is full.
fn chain(length: Size) -> Network {
  network = sample(
    9000,
    List.filled_by(length, at => (at, if at == length - 1 { 10 } else { 9000 }, 1)),
    List.filled_by(length, at => (at + 1, 100, 3)),
  )
  var users = copy network.users
  users[length - 1].name = "Reed marsh"
  with_minimum(Network { ..network, users }, length - 1, 50, 0)
}

test "the shares, the flags and the deepest names of a long chain stay in view" {
  set_time_limit(120s)
  length = each(12, 60)
  tab = open_with(chain(length))
  for width in [1280, 1181, 360] {
    tab.resize(width, 740)
    expect not tab.overflows_horizontally(css(".map"))
    expect not tab.overflows_horizontally(css(".map .name"))
    map = tab.bounding_box(css(".map"))
    for part in [".flag", ".below .share", ".below .rank"] {
      box = tab.bounding_box(css(".map {part}"))
      expect box.width > 0.0 and box.x + box.width <= map.x + map.width
    }

    // The water still ends at the deepest user.
    (water, node) =
      (tab.bounding_box(css(".drawing > svg")), tab.bounding_box(css(".map .below .node")))
    expect (water.x + water.width - (node.x + node.width / 2.0)).abs() < 1.0
  }
}
