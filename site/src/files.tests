import random
import test_tabs { BrowserTab, css, open_tab, role }
import ./example
import ./page {
  as_first_release, choose_item, deliveries, names_in, open_channel, open_with, polder, reload_with,
  with_stray_river, with_two_minimums,
}
import ./rules/edits
import ./rules/network { Network }
import ./rules/samples { sample, seeded, with_minimum }

with test_tabs

fn open_file(tab: BrowserTab, bytes: [u8]) {
  tab.add_file("plan.json", "application/json", bytes)
  tab.type(css("input[type=file]"), "plan.json")
}

// Each notice, without its button.
fn notices(tab: BrowserTab) -> List<Text> {
  tab.texts(css(".toasts > *")).map(notice => Text(notice.replace(" ×", "")))
}

test "a saved file brings the exercise back after it has been cleared" {
  tab = open_with(polder())
  choose_item(tab, "Rename…")
  tab.type("Name", "July")
  tab.click("Save")
  choose_item(tab, "Save as a file")
  choose_item(tab, "Start an empty exercise")
  tab.click("Replace")
  expect deliveries(tab) == ""
  expect tab.downloads()[0].name == "July.json"
  open_file(tab, tab.downloads()[0].body)
  expect deliveries(tab) == "200 100 500 125 0" and tab.texts(css("hgroup p")) == ["July"]
}

test "the largest exercise, with the longest names, opens again once it's saved" {
  set_time_limit(120s)
  full =
    sample(1_000_000, List.filled(60, (0, 1_000_000, 99)), List.filled(100, (60, 1_000_000, 3)))
  tab = open_with(Network {
    ..full,
    channels: full.channels.map(channel => network.Channel {
      ..channel,
      name: channel.name + "💧".repeat(32),
    }),
    users: full.users.map(user => network.User { ..user, name: user.name + "💧".repeat(38) }),
  })

  choose_item(tab, "Save as a file")
  choose_item(tab, "Start an empty exercise")
  tab.click("Replace")
  open_file(tab, tab.downloads()[0].body)
  expect tab.texts(css(".delivery b")) == List.filled(100, Text("100"))
}

test "a file of 1,000,000 bytes opens, and one that's a byte longer is too large" {
  tab = open_tab("/")
  file = json.encode(polder()).pad_end(1_000_000)
  open_file(tab, "{file} ".bytes)
  expect notices(tab) == ["plan.json couldn't be opened as an exercise: it's too large."]
  expect tab.is_disabled("Undo")
  open_file(tab, file.bytes)
  expect deliveries(tab) == "200 100 500 125 0"
}

test "one click on Start an empty exercise doesn't lose the only copy" {
  tab = open_with(polder())
  choose_item(tab, "Start an empty exercise")
  tab.reload()
  expect deliveries(tab) == "200 100 500 125 0"
}

test "nothing in the menu, and no file, replaces an exercise without asking" {
  tab = open_with(polder())
  board = tab.screen()
  tab.click("Exercise")
  items = tab.texts(role(:menuitem))
  tab.press("escape")
  expect items.size >= 5
  for item in items {
    choose_item(tab, item)
    tab.press("escape")
    tab.reload()
    expect tab.screen() == board
  }

  open_file(tab, json.encode(seeded(1)).bytes)
  tab.press("escape")
  tab.reload()
  expect tab.screen() == board
}

test "a file is only said to be opened once the person has agreed" {
  tab = open_with(polder())
  file = json.encode(sample(9, [], [(0, 7, 0)]))
  open_file(tab, file.bytes)
  expect tab.is_visible("Replace Sample?")
  tab.click("Cancel")
  expect deliveries(tab) == "200 100 500 125 0" and not tab.screen().contains("Opened plan.json")
  open_file(tab, file.bytes)
  tab.click("Replace")
  expect deliveries(tab) == "7" and tab.screen().contains("Opened plan.json")
}

test "the example and an empty exercise are replaced without a question" {
  tab = open_tab("/")
  choose_item(tab, "Start an empty exercise")
  expect deliveries(tab) == ""
  choose_item(tab, "Load the example")
  expect names_in(tab, 2) == "Waterworks Power station"
}

test "loading the example can be undone" {
  tab = open_with(polder())
  choose_item(tab, "Load the example")
  tab.click("Replace")
  expect names_in(tab, 2) == "Waterworks Power station"
  tab.click("Undo")
  expect names_in(tab, 2) == "B C"
}

test "a file that replaces nothing is said to be open already, and Undo isn't promised" {
  tab = open_tab("/")
  tab.type("Slide the river supply", "9000")
  tab.type("Slide the river supply", "8000")
  choose_item(tab, "Save as a file")
  open_file(tab, tab.downloads()[0].body)
  expect notices(tab) == ["This exercise is already open."]
  expect tab.value("River supply") == "8000"
}

test "the question before replacing an exercise names all that ends Undo" {
  tab = open_tab("/")
  tab.type("Slide the river supply", "9000")
  tab.type("Slide the river supply", "8000")
  choose_item(tab, "Load the example")
  expect tab.has_text(
    css("dialog"),
    "Undo can bring it back until you close or reload this page, another tab changes the exercise, or you make 200 more changes.",
  )
  tab.click("Replace")
  tab.click("Undo")
  expect tab.value("River supply") == "8000"
}

test "whatever is open and whatever is opened, Undo is promised just if it brings back what was here" {
  set_time_limit(120s)
  exercises = [example.blank, polder(), Network { ..polder(), title: "July" }]
  (held, opened) = (exercises[each(0..3)], exercises[each(0..3)])
  tab = open_with(edits.with_supply(held, 0))
  tab.type("River supply", "{held.supply()}")
  tab.press("enter")
  open_file(tab, json.encode(opened).bytes)
  var here = copy held
  if tab.is_visible("Replace") {
    // Another tab may open the same file while the question waits.
    if each(false, true) {
      here = opened
      tab.store(:unsent, "exercise", json.encode(here))
    }

    tab.click("Replace")
  }

  expect tab.stored(:unsent, "exercise") == json.encode(opened)
  is_promised = tab.has_text(css(".toasts"), "Undo")
  expect is_promised == (here != opened)
  expect is_promised != tab.has_text(css(".toasts"), "already open")
  if is_promised {
    tab.click("Undo")
    expect tab.stored(:unsent, "exercise") == json.encode(here)
  }
}

test "a replaced exercise can be brought back until as many changes as the question says" {
  set_time_limit(120s)
  tab = open_with(polder())
  choose_item(tab, "Start an empty exercise")
  counts = tab.texts(css("dialog")).join("").words().filter_map(word => word.to_int())
  expect counts.size == 1
  tab.click("Replace")

  // The question doesn't name these, so they mustn't end Undo.
  other = open_tab("/")
  other.click("m³/s")
  other.close()
  open_file(tab, json.encode(example.blank).bytes)
  open_file(tab, "nonsense".bytes)

  changes = counts[0] - each(1, 0)
  for change in 0..changes { tab.type("Slide the river supply", "{change % 2 * 100}") }

  for _ in 0..=changes { tab.press("ctrl+z") }

  expect (tab.stored(:unsent, "exercise") == json.encode(polder())) == (changes < counts[0])
}

test "a file that isn't an exercise is refused, with the reason" {
  tab = open_with(polder())
  open_file(tab, json.encode(polder()).replace(`"source":1`, `"source":2`).bytes)
  expect tab.has_text(css(".toasts"), "Canal 2's source must be the number of an earlier channel")
  open_file(tab, [255, 254, 0])
  expect tab.has_text(css(".toasts"), "it isn't text")
  expect deliveries(tab) == "200 100 500 125 0" and tab.is_disabled("Undo")
}

// The second user, Farm, asks for 400 l/s through Canal, with a minimum of 100.
fn with_farm() -> Network {
  network = with_minimum(sample(900, [(0, 500, 10)], [(0, 50, 0), (1, 400, 3)]), 1, 100, 0)
  var channels = copy network.channels, users = copy network.users
  (channels[1].name, users[1].name) = ("Canal", "Farm")
  Network { ..network, channels, users }
}

// Opens a faulty file over another exercise, which has to stay as it is.
fn expect_refusal(file: Str, why: Str) {
  tab = open_with(polder())
  open_file(tab, file.bytes)
  expect notices(tab) == ["plan.json couldn't be opened as an exercise: {why}"]
  expect tab.stored(:unsent, "exercise") == json.encode(polder()) and tab.is_disabled("Undo")
  expect deliveries(tab) == "200 100 500 125 0"
}

test "a faulty entry is refused in a plain sentence, which says whose it is and what's wrong" {
  tab = open_with(with_farm())
  choose_item(tab, "Save as a file")
  file = tab.downloads()[0].text()
  other = open_tab("/", browser: "another computer")
  open_file(other, file.bytes)
  expect other.stored(:unsent, "exercise") == json.encode(with_farm())

  (good, bad, why) = each(
    (`"minimum": 100`, `"minimun": 100`, `Farm has a field "minimun" that the page doesn't know.`),
    (`"minimum": 100`, `"minimum": 500`, "Farm's minimum is larger than its demand."),
    (
      `"minimum": 100`,
      `"minimum": -1`,
      "Farm's minimum must be a whole number from 0 to its demand.",
    ),
    (
      `"loss_percent": 10`,
      `"loss_percent": 100`,
      "Canal's loss must be a whole number from 0 to 99.",
    ),
    (`"Farm"`, `""`, "user 2's name must be text of up to 40 characters that isn't blank."),
  )
  expect_refusal(file.replace(good, bad), why)
}

test "so is one in the first release's file, with nothing said of upgrading" {
  file = """
    \{"title": "Old", "channels": [\{"name": "River", "source": 0, "capacity": 900, "loss_percent": 0}],
    "users": [
    \{"id": 0, "name": "Dike", "kind": "dike", "channel": 0, "demand": 50, "column": 0, "place": 0},
    \{"id": 1, "name": "Farm", "kind": "farm", "channel": 0, "demand": 400, "column": 3, "place": 0}]}
    """
  tab = open_tab("/", browser: "another computer")
  open_file(tab, file.bytes)
  expect deliveries(tab) == "50 400" and tab.count(css(".board .minimum")) == 0
  expect_refusal(
    file.replace("400", "-1"),
    "Farm's demand must be a whole number from 1 to 1,000,000.",
  )
}

test "a refusal fits a phone, even with the longest name" {
  tab = open_tab("/")
  tab.resize(360, 740)
  open_file(tab, json.encode(with_farm()).replace(`"Farm"`, "\"{"W".repeat(40)}\",\"x\":1").bytes)
  expect tab.has_text(css(".toasts"), "W".repeat(40))
  expect not tab.overflows_horizontally(css(".toasts > *"))
}

test "a file is refused if two users or two channels have the same name" {
  tab = open_with(polder())
  open_file(tab, json.encode(polder()).replace(`"name":"D"`, `"name":"b"`).bytes)
  expect tab.has_text(css(".toasts"), "two users are called b")
  open_file(tab, json.encode(polder()).replace(`"name":"Canal 3"`, `"name":"Canal 1"`).bytes)
  expect tab.has_text(css(".toasts"), "two channels are called Canal 1")
  expect tab.is_disabled("Undo")
}

test "a name that ends in a full stop doesn't give the refusal two" {
  file = json.encode(polder()).replace(`"A"`, `"Hoek B.V."`).replace(`"B"`, `"Hoek B.V."`)
  expect_refusal(file, "two users are called Hoek B.V.")
}

test "such an exercise isn't saved as a file that wouldn't open, and the page says what to do" {
  var users = copy polder().users
  users[2].name = "B"
  tab = open_with(Network { ..polder(), users })
  choose_item(tab, "Save as a file")
  expect tab.downloads().is_empty()
  expect tab.has_text(css(".toasts"), "two users are called B. Rename one of them, and save again.")
}

// An exercise that a browser could hold, in which a name may be odd or repeated.
fn with_drawn_names(seed: u32) -> Network {
  odd: List<network.Name> = ["Café", "CAFE\u{301}", "river", "a", " Canal 1", `"\`, "💧\n💧"]
  drawn = seeded(seed)
  var rng = random.new(seed), users = copy drawn.users, channels = copy drawn.channels
  for _ in 0..2 { users[rng.below(users.size)].name = odd[rng.below(odd.size)] }

  channels[rng.below(channels.size)].name = odd[rng.below(odd.size)]
  Network { ..drawn, users, channels }
}

test "any file that the page saves opens elsewhere as the same exercise" {
  set_time_limit(120s)
  var refused = 0
  for seed in 0..20 {
    held = with_drawn_names(u32(seed))
    tab = open_with(held)
    earlier = tab.downloads().size
    choose_item(tab, "Save as a file")
    if tab.downloads().get(earlier) is some(file) {
      other = open_tab("/", browser: "computer {seed}")
      open_file(other, file.body)
      choose_item(other, "Save as a file")
      expect json.decode<Network>(other.downloads()[0].text()) == held
      other.close()
    } else {
      expect names.clash(held) is not none and tab.has_text(css(".toasts"), "wasn't saved")
      refused += 1
    }

    tab.close()
  }

  expect 0 < refused < 10
}

test "a file whose river has a source is refused" {
  tab = open_with(polder())
  open_file(tab, with_stray_river().bytes)
  expect tab.has_text(css(".toasts"), "River's source must be 0")
  expect tab.is_disabled("Undo")
}

test "the first release's file opens, and a source that its river was given does no harm" {
  tab = open_tab("/")
  open_file(tab, as_first_release(with_stray_river()).bytes)
  expect deliveries(tab) == "200 100 500 125 0"
  open_channel(tab, "Canal 1")
  tab.click("Remove")
  expect deliveries(tab) == "200 100 500 200 0"
}

test "a file keeps the minimums, and is refused if one is larger than its demand" {
  tab = open_with(with_two_minimums())
  choose_item(tab, "Save as a file")
  file = tab.downloads()[0].text()
  other = open_tab("/", browser: "another computer")
  expect file.contains(`"minimum": 100`)
  open_file(other, file.replace(`"minimum": 100`, `"minimum": 401`).bytes)
  expect other.has_text(css(".toasts"), "Reed marsh's minimum is larger than its demand")
  expect other.is_disabled("Undo")
  open_file(other, file.bytes)
  expect other.texts(css(".board .minimum"))
    == ["Minimum 300 l/s at priority 2: met", "Minimum 100 l/s at priority 1: lacks 15 l/s"]
}

test "a file or a browser's exercise from before there were minimums opens with none" {
  earlier = json.encode(polder()).replace(`,"minimum":0,"minimum_column":0`, "")
  expect not earlier.contains("minimum")
  tab = open_tab("/")
  if each(true, false) { open_file(tab, earlier.bytes) } else { reload_with(tab, earlier) }
  expect deliveries(tab) == "200 100 500 125 0" and tab.count(css(".board .minimum")) == 0
}
