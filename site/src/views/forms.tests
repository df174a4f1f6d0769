import test_tabs { BrowserTab, css, open_tab }
import ../page { ask_about, cattle, deliveries, names_in, on_card, open_channel, open_with, polder }
import ../rules/samples { sample, with_minimum, with_other_ids }

with test_tabs

fn is_open(tab: BrowserTab) -> Bool { tab.count(css("dialog form")) == 1 }

test "a network can be entered from nothing" {
  tab = open_with(sample(100, [], []))
  tab.click("Add channel")
  tab.type("Name", " Mill race ")
  tab.type("Capacity, in l/s", "80")
  tab.type("Loss, in percent", "25")
  tab.click("Save")
  tab.click("Add user")
  tab.type("Name", "Tulips")
  tab.type("Demand, in l/s", "90")
  tab.type("Draws from", "Mill race")
  tab.type("Priority", "2: Utilities")
  tab.click("Save")
  expect names_in(tab, 2) == "Tulips" and deliveries(tab) == "60"
  expect on_card(tab, "Tulips", ".detail") == "Mill race is full"
}

test "widening a channel lets more through, and the form starts from what's saved" {
  tab = open_with(polder())
  open_channel(tab, "Canal 2")
  expect tab.value("Name") == "Canal 2" and tab.value("Capacity, in l/s") == "100"
  tab.type("Capacity, in l/s", "120")
  tab.click("Save")
  expect deliveries(tab) == "200 120 500 100 0"
}

test "a channel can be given another source, but not one of its own branches" {
  tab = open_with(polder())
  open_channel(tab, "Canal 1")
  expect tab.texts(css("dialog option")) == ["River", "Canal 3"]
  tab.type("Branches from", "Canal 3")
  tab.click("Save")
  expect deliveries(tab) == "200 100 500 25 0"
  expect on_card(tab, "D", ".detail") == "Others use Canal 3 first"
}

test "removing a channel keeps its users, and Undo brings it back" {
  tab = open_with(polder())
  open_channel(tab, "Canal 1")
  tab.click("Remove")
  expect deliveries(tab) == "200 100 500 200 0" and on_card(tab, "A", ".detail") == "From the river"
  tab.click("Undo")
  expect deliveries(tab) == "200 100 500 125 0"
}

test "a user can be changed, and then removed" {
  tab = open_with(polder())
  ask_about(tab, "C")
  tab.click("Edit")
  tab.type("Demand, in l/s", "300")
  tab.click("Save")
  expect deliveries(tab) == "200 100 300 325 0"
  tab.click("Edit")
  tab.click("Remove")
  expect names_in(tab, 2) == "B" and tab.count(css(".subject")) == 0
}

test "a form with a mistake stays open and saves nothing" {
  for (name, demand) in [("", "5"), ("  ", "5"), ("a", "5"), ("F", ""), ("F", "0"), ("F", "x")] {
    tab = open_with(polder())
    tab.click("Add user")
    tab.type("Name", name)
    tab.type("Demand, in l/s", demand)
    tab.click("Save")
    expect is_open(tab) and tab.count(css("[data-user]")) == 5
    tab.close()
  }
}

test "a name that's in use is pointed out" {
  tab = open_with(polder())
  open_channel(tab, "Canal 2")
  expect not tab.is_visible("That name is already in use.")
  tab.type("Name", "canal 3 ")
  expect tab.is_visible("That name is already in use.")
}

test "a channel's form points out a repeated name that the browser already held" {
  var channels = copy polder().channels
  channels[3].name = "Canal 2"
  tab = open_with(Network { ..polder(), channels })
  open_channel(tab, "Canal 1")
  expect not tab.is_visible("That name is already in use.")
  tab.click("Cancel")
  tab.click(css(".map li:nth-child(5) .name"))
  expect tab.value("Name") == "Canal 2" and tab.is_visible("That name is already in use.")
}

test "a form that's abandoned changes nothing, and is blank the next time" {
  tab = open_with(polder())
  tab.click("Add user")
  tab.type("Name", "Half done")
  tab.press("escape")
  expect not is_open(tab) and tab.is_disabled("Undo")
  tab.click("Add user")
  expect tab.value("Name") == ""
}

test "a form closes if another tab changes what it's about" {
  tab = open_with(polder())
  open_channel(tab, "Canal 3")
  other = open_tab("/")
  open_channel(other, "Canal 1")
  other.click("Remove")
  expect not is_open(tab)
    and tab.is_visible("The form was closed, because another tab changed the exercise.")
}

test "a full exercise says that it takes no more" {
  tab = open_with(sample(9, List.filled(60, (0, 9, 0)), List.filled(100, (0, 1, 3))))
  tab.click("Add user")
  tab.click("Add channel")
  expect tab.is_visible("An exercise can have at most 100 users.")
  expect tab.is_visible("An exercise can have at most 60 channels.")
}

test "a user's kind is kept" {
  tab = open_with(polder())
  ask_about(tab, "A")
  tab.click("Edit")
  tab.type("Kind", "Nature reserve")
  tab.click("Save")
  tab.click("Edit")
  expect tab.value("Kind") == "nature"
}

test "the keys can't undo the channel that an open form is about" {
  tab = open_with(polder())
  tab.click("Add channel")
  tab.type("Name", "Mill race")
  tab.type("Capacity, in l/s", "80")
  tab.click("Save")
  open_channel(tab, "Mill race")
  tab.press_in("Cancel", "ctrl+z")
  expect is_open(tab) and tab.count(css(".map .name", text: "Mill race")) == 1
}

test "saving any form as it opens changes nothing" {
  tab = open_with(with_other_ids(with_minimum(with_minimum(polder(), 3, 50, 1), 0, 9, 2)))
  for name in ["Canal 1", "Canal 2", "Canal 3"] {
    open_channel(tab, name)
    tab.click("Save")
  }

  for name in ["A", "B", "C", "D", "E"] {
    ask_about(tab, name)
    tab.click("Edit")
    tab.click("Save")
  }

  expect not is_open(tab) and tab.is_disabled("Undo")
}

test "a new user has no minimum, and one that it's given has priority 1" {
  tab = open_with(sample(100, [], [(0, 100, 1)]))
  tab.click("Add user")
  expect tab.value("Vital minimum, in l/s") == "0" and tab.value("Minimum's priority") == "0"
  tab.type("Name", "B")
  tab.type("Demand, in l/s", "100")
  tab.type("Vital minimum, in l/s", "30")
  tab.click("Save")
  expect deliveries(tab) == "70 30"
}

test "a minimum is taken away by a 0 or a blank" {
  tab = open_with(cattle(100))
  ask_about(tab, "B")
  tab.click("Edit")
  tab.type("Vital minimum, in l/s", each("0", ""))
  tab.click("Save")
  expect deliveries(tab) == "100 0"
}

test "a minimum may be the whole demand, and any other mistake in it saves nothing" {
  tab = open_with(cattle(100))
  ask_about(tab, "B")
  tab.click("Edit")
  for typed in ["x", "-1", "2.5", "1000001", "101"] {
    tab.type("Vital minimum, in l/s", typed)
    tab.click("Save")
    expect is_open(tab) and deliveries(tab) == "70 30"
  }

  expect tab.has_text(css("dialog [role=alert]"), "The vital minimum is larger than the demand.")
  tab.type("Vital minimum, in l/s", "100")
  expect tab.count(css("dialog [role=alert]")) == 0
  tab.click("Save")
  expect deliveries(tab) == "0 100"
}
