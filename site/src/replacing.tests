import json
import test_tabs { css, open_tab, role }
import ./example
import ./page { choose_item, deliveries, names_in, notices, open_file, open_with, polder }
import ./rules/edits
import ./rules/network { Network }
import ./rules/samples { sample, seeded }

with test_tabs

test "one click on Start an empty exercise doesn't lose the only copy" {
  tab = open_with(polder())
  choose_item(tab, "Start an empty exercise")
  tab.reload()
  expect deliveries(tab) == "200 100 500 125 0"
}

test "nothing in the menu, and no file, replaces an exercise without asking" {
  tab = open_with(polder())
  board = tab.screen()
  tab.click("Exercise")
  items = tab.texts(role(:menuitem))
  tab.press("escape")
  expect items.size >= 5
  for item in items {
    choose_item(tab, item)
    tab.press("escape")
    tab.reload()
    expect tab.screen() == board
  }

  open_file(tab, json.encode(seeded(1)).bytes)
  tab.press("escape")
  tab.reload()
  expect tab.screen() == board
}

test "a file is only said to be opened once the person has agreed" {
  tab = open_with(polder())
  file = json.encode(sample(9, [], [(0, 7, 0)]))
  open_file(tab, file.bytes)
  expect tab.is_visible("Replace Sample?")
  tab.click("Cancel")
  expect deliveries(tab) == "200 100 500 125 0" and not tab.screen().contains("Opened plan.json")
  open_file(tab, file.bytes)
  tab.click("Replace")
  expect deliveries(tab) == "7" and tab.screen().contains("Opened plan.json")
}

test "the example and an empty exercise are replaced without a question" {
  tab = open_tab("/")
  choose_item(tab, "Start an empty exercise")
  expect deliveries(tab) == ""
  choose_item(tab, "Load the example")
  expect names_in(tab, 2) == "Waterworks Power station"
}

test "loading the example can be undone" {
  tab = open_with(polder())
  choose_item(tab, "Load the example")
  tab.click("Replace")
  expect names_in(tab, 2) == "Waterworks Power station"
  tab.click("Undo")
  expect names_in(tab, 2) == "B C"
}

test "a file that replaces nothing is said to be open already, and Undo isn't promised" {
  tab = open_tab("/")
  tab.type("Slide the river supply", "9000")
  tab.type("Slide the river supply", "8000")
  choose_item(tab, "Save as a file")
  open_file(tab, tab.downloads()[0].body)
  expect notices(tab) == ["This exercise is already open."]
  expect tab.value("River supply") == "8000"
}

test "the question before replacing an exercise names all that ends Undo" {
  tab = open_tab("/")
  tab.type("Slide the river supply", "9000")
  tab.type("Slide the river supply", "8000")
  choose_item(tab, "Load the example")
  expect tab.has_text(
    css("dialog"),
    "Undo can bring it back until you close or reload this page, another tab changes the exercise, or you make 200 more changes.",
  )
  tab.click("Replace")
  tab.click("Undo")
  expect tab.value("River supply") == "8000"
}

test "whatever is open and whatever is opened, Undo is promised just if it brings back what was here" {
  set_time_limit(120s)
  exercises = [example.blank, polder(), Network { ..polder(), title: "July" }]
  (held, opened) = (exercises[each(0..3)], exercises[each(0..3)])
  tab = open_with(edits.with_supply(held, 0))
  tab.type("River supply", "{held.supply()}")
  tab.press("enter")
  open_file(tab, json.encode(opened).bytes)
  var here = copy held
  if tab.is_visible("Replace") {
    // Another tab may open the same file while the question waits.
    if each(false, true) {
      here = opened
      tab.store(:unsent, "exercise", json.encode(here))
    }

    tab.click("Replace")
  }

  expect tab.stored(:unsent, "exercise") == json.encode(opened)
  is_promised = tab.has_text(css(".toasts"), "Undo")
  expect is_promised == (here != opened)
  expect is_promised != tab.has_text(css(".toasts"), "already open")
  if is_promised {
    tab.click("Undo")
    expect tab.stored(:unsent, "exercise") == json.encode(here)
  }
}

test "a replaced exercise can be brought back until as many changes as the question says" {
  set_time_limit(120s)
  tab = open_with(polder())
  choose_item(tab, "Start an empty exercise")
  counts = tab.texts(css("dialog")).join("").words().filter_map(word => word.to_int())
  expect counts.size == 1
  tab.click("Replace")

  // The question doesn't name these, so they mustn't end Undo.
  other = open_tab("/")
  other.click("m³/s")
  other.close()
  open_file(tab, json.encode(example.blank).bytes)
  open_file(tab, "nonsense".bytes)

  changes = counts[0] - each(1, 0)
  for change in 0..changes { tab.type("Slide the river supply", "{change % 2 * 100}") }

  for _ in 0..=changes { tab.press("ctrl+z") }

  expect (tab.stored(:unsent, "exercise") == json.encode(polder())) == (changes < counts[0])
}
