import test_tabs { css, open_tab }
import ./page { carry, deliveries, names_in, open_with, polder }

with test_tabs

test "Undo and Redo step through moves and supplies" {
  tab = open_with(polder())
  expect tab.is_disabled("Undo") and tab.is_disabled("Redo")
  carry(tab, "C", 2)
  tab.press("space")
  tab.type("Slide the river supply", "0")
  tab.click("Undo")
  expect tab.value("River supply") == "1000" and names_in(tab, 2) == "B"
  tab.press("ctrl+z")
  expect deliveries(tab) == "200 100 500 125 0" and tab.count(css(".change")) == 0
  expect tab.is_disabled("Undo")
  tab.press("ctrl+shift+z")
  tab.reload()
  expect names_in(tab, 2) == "B"
}

test "Ctrl+Y redoes a change, and a new change after Undo leaves nothing to redo" {
  tab = open_tab("/")
  tab.type("Slide the river supply", "9000")
  tab.click("Undo")
  expect tab.value("River supply") == "10000"
  tab.press("ctrl+y")
  expect tab.value("River supply") == "9000"
  tab.click("Undo")
  expect not tab.is_disabled("Redo")
  tab.type("Slide the river supply", "8000")
  expect tab.is_disabled("Redo")
}

test "a change in another tab shows here, and can't be undone from here" {
  tab = open_with(polder())
  tab.type("Slide the river supply", "500")
  other = open_tab("/")
  other.type("Slide the river supply", "0")
  expect deliveries(tab) == "0 0 0 0 0" and tab.is_disabled("Undo")
}
