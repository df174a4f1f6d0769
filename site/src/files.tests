import random
import test_tabs { css, open_tab }
import ./page {
  as_first_release, choose_item, deliveries, open_channel, open_file, open_with, polder,
  reload_with, with_stray_river, with_two_minimums,
}
import ./rules/network { Network }
import ./rules/samples { sample, seeded }

with test_tabs

test "a saved file brings the exercise back after it has been cleared" {
  tab = open_with(polder())
  choose_item(tab, "Rename…")
  tab.type("Name", "July")
  tab.click("Save")
  choose_item(tab, "Save as a file")
  choose_item(tab, "Start an empty exercise")
  tab.click("Replace")
  expect deliveries(tab) == ""
  expect tab.downloads()[0].name == "July.json"
  open_file(tab, tab.downloads()[0].body)
  expect deliveries(tab) == "200 100 500 125 0" and tab.texts(css("hgroup p")) == ["July"]
}

test "the largest exercise, with the longest names, opens again once it's saved" {
  set_time_limit(120s)
  full =
    sample(1_000_000, List.filled(60, (0, 1_000_000, 99)), List.filled(100, (60, 1_000_000, 3)))
  tab = open_with(Network {
    ..full,
    channels: full.channels.map(channel => network.Channel {
      ..channel,
      name: channel.name + "💧".repeat(32),
    }),
    users: full.users.map(user => network.User { ..user, name: user.name + "💧".repeat(38) }),
  })

  choose_item(tab, "Save as a file")
  choose_item(tab, "Start an empty exercise")
  tab.click("Replace")
  open_file(tab, tab.downloads()[0].body)
  expect tab.texts(css(".delivery b")) == List.filled(100, Text("100"))
}

test "an exercise that repeats a name isn't saved as a file, and the page says what to do" {
  var users = copy polder().users
  users[2].name = "B"
  tab = open_with(Network { ..polder(), users })
  choose_item(tab, "Save as a file")
  expect tab.downloads().is_empty()
  expect tab.has_text(css(".toasts"), "two users are called B. Rename one of them, and save again.")
}

// An exercise that a browser could hold, in which a name may be odd or repeated.
fn with_drawn_names(seed: u32) -> Network {
  odd: List<network.Name> = ["Café", "CAFE\u{301}", "river", "a", " Canal 1", `"\`, "💧\n💧"]
  drawn = seeded(seed)
  var rng = random.new(seed), users = copy drawn.users, channels = copy drawn.channels
  for _ in 0..2 { users[rng.below(users.size)].name = odd[rng.below(odd.size)] }

  channels[rng.below(channels.size)].name = odd[rng.below(odd.size)]
  Network { ..drawn, users, channels }
}

test "any file that the page saves opens elsewhere as the same exercise" {
  set_time_limit(120s)
  var refused = 0
  for seed in 0..20 {
    held = with_drawn_names(u32(seed))
    tab = open_with(held)
    earlier = tab.downloads().size
    choose_item(tab, "Save as a file")
    if tab.downloads().get(earlier) is some(file) {
      other = open_tab("/", browser: "computer {seed}")
      open_file(other, file.body)
      choose_item(other, "Save as a file")
      expect json.decode<Network>(other.downloads()[0].text()) == held
      other.close()
    } else {
      expect names.clash(held) is not none and tab.has_text(css(".toasts"), "wasn't saved")
      refused += 1
    }

    tab.close()
  }

  expect 0 < refused < 10
}

test "the first release's file opens, and a source that its river was given does no harm" {
  tab = open_tab("/")
  open_file(tab, as_first_release(with_stray_river()).bytes)
  expect deliveries(tab) == "200 100 500 125 0"
  open_channel(tab, "Canal 1")
  tab.click("Remove")
  expect deliveries(tab) == "200 100 500 200 0"
}

test "a file keeps the minimums, and is refused if one is larger than its demand" {
  tab = open_with(with_two_minimums())
  choose_item(tab, "Save as a file")
  file = tab.downloads()[0].text()
  other = open_tab("/", browser: "another computer")
  expect file.contains(`"minimum": 100`)
  open_file(other, file.replace(`"minimum": 100`, `"minimum": 401`).bytes)
  expect other.has_text(css(".toasts"), "Reed marsh's minimum is larger than its demand")
  expect other.is_disabled("Undo")
  open_file(other, file.bytes)
  expect other.texts(css(".board .minimum"))
    == ["Minimum 300 l/s at priority 2: met", "Minimum 100 l/s at priority 1: lacks 15 l/s"]
}

test "a file or a browser's exercise from before there were minimums opens with none" {
  earlier = json.encode(polder()).replace(`,"minimum":0,"minimum_column":0`, "")
  expect not earlier.contains("minimum")
  tab = open_tab("/")
  if each(true, false) { open_file(tab, earlier.bytes) } else { reload_with(tab, earlier) }
  expect deliveries(tab) == "200 100 500 125 0" and tab.count(css(".board .minimum")) == 0
}
