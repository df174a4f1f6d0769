import json
import test_tabs { css, open_blank_tab }
import ../page { deliveries, on_card, open_with, polder, reload_with, supply_line }

with test_tabs

test "the supply is accounted for, in figures and in the bar" {
  tab = open_with(polder())
  expect supply_line(tab) == "925 delivered + 75 lost on the way + 0 unused = 1,000 l/s"
  for at, size in [200, 600, 125, 0, 75, 0] {
    expect tab.attribute(css(".part:nth-child({at + 1})"), "style") == "flex-grow: {size};"
  }
}

test "a typed supply is shared, and what the channels can't carry stays unused" {
  tab = open_with(polder())
  tab.type("River supply", "2000")
  tab.press("enter")
  expect deliveries(tab) == "200 100 500 400 100"
  expect supply_line(tab) == "1,300 delivered + 100 lost on the way + 600 unused = 2,000 l/s"
}

test "sliding the supply down makes the river the first column's limit, and that's saved" {
  tab = open_with(polder())
  tab.type("Slide the river supply", "100")
  tab.reload()
  expect tab.value("River supply") == "100" and deliveries(tab) == "80 0 0 0 0"
  expect on_card(tab, "A", ".limit > :not(svg)") == "River | The supply runs out"
}

test "a dry river delivers nothing" {
  tab = open_with(polder())
  tab.type("Slide the river supply", "0")
  expect supply_line(tab) == "0 delivered + 0 lost on the way + 0 unused = 0 l/s"
}

test "a supply that isn't a whole number in range changes nothing" {
  for typed in ["", "lots", "-5", "2.5", "1000001"] {
    tab = open_with(polder())
    tab.type("River supply", typed)
    tab.press("enter")
    expect deliveries(tab) == "200 100 500 125 0"
  }
}

test "a supply that's out of range is told what's accepted, and the ends of the range are" {
  tab = open_with(polder())
  tab.type("River supply", each("2000000", "1000001", "-1"))
  tab.press("enter")
  expect tab.has_text(css(".toasts"), "River supply: Enter a whole number from 0 to 1,000,000 l/s.")
  expect tab.value("River supply") == "1000" and not tab.screen().contains("isn't valid")
  for (typed, delivered) in [("0", "0 0 0 0 0"), ("1000000", "200 100 500 400 100")] {
    tab.type("River supply", typed)
    tab.press("enter")
    expect deliveries(tab) == delivered
  }
}

test "a supply that isn't a whole number is told what's accepted" {
  tab = open_with(polder())
  hint = "Enter a whole number from 0 to 1,000,000 l/s."
  expect not tab.is_visible(hint)
  tab.type("River supply", each("lots", "2.5", "99999999999999999999"))
  tab.press("enter")
  expect tab.is_visible(hint)
}

test "a supply can be typed as the page writes it" {
  tab = open_with(polder())
  tab.type("River supply", "2,000")
  tab.press("enter")
  expect deliveries(tab) == "200 100 500 400 100"
}

test "a Dutch browser gets the same figures, and a number that could be read in two ways is refused" {
  tab = open_blank_tab()
  tab.set_language("nl")
  tab.visit("/")
  reload_with(tab, json.encode(polder()))
  for typed in ["2,000", "2.000"] {
    tab.type("River supply", typed)
    tab.press("enter")
    expect supply_line(tab) == "925 delivered + 75 lost on the way + 0 unused = 1,000 l/s"
  }

  tab.type("River supply", "2000")
  tab.press("enter")
  expect deliveries(tab) == "200 100 500 400 100"
}
