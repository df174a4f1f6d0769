import test_tabs { css, open_tab }
import ../page { carry, deliveries, names_in, on_card, open_with, polder }
import ../rules/network { Network }
import ../rules/samples { sample }

with test_tabs

test "the page opens on the example" {
  tab = open_tab("/")
  expect names_in(tab, 1) == "Peat dike Ring dike Raised bog"
  expect on_card(tab, "Pear orchards", ".delivery") == "540 of 900 l/s"
}

test "each card shows its delivery and its limit" {
  tab = open_with(polder())
  expect tab.texts(css(".delivery"))
    == ["200 of 200 l/s", "100 of 150 l/s", "500 of 500 l/s", "125 of 400 l/s", "0 of 200 l/s"]
  expect tab.texts(css(".board .share")) == ["100%", "67%", "100%", "31%", "0%"]
  expect tab.attribute(css("[data-user='D'] .gauge div"), "style") is some(style)
    and style.contains("31.25%")
  expect on_card(tab, "A", ".limit > :not(svg)") == "Served in full | From Canal 1"
  expect on_card(tab, "B", ".limit > :not(svg)") == "Narrow channel | Canal 2 is full"
  expect on_card(tab, "D", ".limit > :not(svg)") == "Higher priority | Others use the river first"
  expect tab.texts(css(".priority .total"))
    == ["200 of 200 l/s", "600 of 650 l/s", "125 of 400 l/s", "0 of 200 l/s"]
}

test "a card doesn't blame the river for a shortage that nearly all goes to a higher priority" {
  tab = open_with(sample(100, [], [(0, 99, 0), (0, 101, 1)]))
  expect deliveries(tab) == "99 1" and on_card(tab, "B", ".limit strong") == "Higher priority"
}

test "dragging a card to another column shares the water again, and that's saved" {
  tab = open_with(polder())
  tab.hover(css("[data-user='C'] .gauge"))
  tab.pointer_down()
  tab.point_at(css(".column-4 .cards"), 60.0, 180.0)
  tab.pointer_up()
  tab.reload()
  expect names_in(tab, 2) == "B" and names_in(tab, 4) == "E C"
  expect deliveries(tab) == "200 100 400 60 150"
}

test "a card can be moved with the keys, and an empty column says what to do" {
  tab = open_with(polder())
  carry(tab, "A", 1)
  tab.press("space")
  expect names_in(tab, 1) == "" and names_in(tab, 2) == "A B C"
  expect tab.texts(css(".column-1 .total")) == ["Drop a card here"]
}

test "Escape puts a lifted card back" {
  tab = open_with(polder())
  carry(tab, "C", 2)
  tab.press("escape")
  expect names_in(tab, 2) == "B C" and deliveries(tab) == "200 100 500 125 0"
}

test "a long name stays on its card, and clear of the handle" {
  var users = copy polder().users
  users[0].name = "Drinkwaterbedrijf Noord-Holland"
  tab = open_with(Network { ..polder(), users })
  expect not tab.bounding_box(css(".column-1 .user .name"))
    .overlaps(tab.bounding_box("Move Drinkwaterbedrijf Noord-Holland"))
  expect not tab.overflows_horizontally(css(".cards"))
}
