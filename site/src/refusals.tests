// What the page says and does when it refuses a file. exercise_file.tests tries many more faults.
import json
import test_tabs { css, open_tab }
import ./page { choose_item, deliveries, notices, open_file, open_with, polder, with_stray_river }
import ./rules/network { Network }
import ./rules/samples { sample, with_minimum }

with test_tabs

// The second user, Farm, asks for 400 l/s through Canal, with a minimum of 100.
fn with_farm() -> Network {
  network = with_minimum(sample(900, [(0, 500, 10)], [(0, 50, 0), (1, 400, 3)]), 1, 100, 0)
  var channels = copy network.channels, users = copy network.users
  (channels[1].name, users[1].name) = ("Canal", "Farm")
  Network { ..network, channels, users }
}

// Opens a faulty file over another exercise, which has to stay as it is.
fn expect_refusal(file: Str, why: Str) {
  tab = open_with(polder())
  open_file(tab, file.bytes)
  expect notices(tab) == ["plan.json couldn't be opened as an exercise: {why}"]
  expect tab.stored(:unsent, "exercise") == json.encode(polder()) and tab.is_disabled("Undo")
  expect deliveries(tab) == "200 100 500 125 0"
}

test "a file that isn't an exercise is refused, with the reason" {
  tab = open_with(polder())
  open_file(tab, json.encode(polder()).replace(`"source":1`, `"source":2`).bytes)
  expect tab.has_text(css(".toasts"), "Canal 2's source must be the number of an earlier channel")
  open_file(tab, [255, 254, 0])
  expect tab.has_text(css(".toasts"), "it isn't text")
  expect deliveries(tab) == "200 100 500 125 0" and tab.is_disabled("Undo")
}

test "a file of 1,000,000 bytes opens, and one that's a byte longer is too large" {
  tab = open_tab("/")
  file = json.encode(polder()).pad_end(1_000_000)
  open_file(tab, "{file} ".bytes)
  expect notices(tab) == ["plan.json couldn't be opened as an exercise: it's too large."]
  expect tab.is_disabled("Undo")
  open_file(tab, file.bytes)
  expect deliveries(tab) == "200 100 500 125 0"
}

test "a faulty entry is refused in a plain sentence, which says whose it is and what's wrong" {
  tab = open_with(with_farm())
  choose_item(tab, "Save as a file")
  file = tab.downloads()[0].text()
  other = open_tab("/", browser: "another computer")
  open_file(other, file.bytes)
  expect other.stored(:unsent, "exercise") == json.encode(with_farm())

  (good, bad, why) = each(
    (`"minimum": 100`, `"minimun": 100`, `Farm has a field "minimun" that the page doesn't know.`),
    (`"minimum": 100`, `"minimum": 500`, "Farm's minimum is larger than its demand."),
    (
      `"minimum": 100`,
      `"minimum": -1`,
      "Farm's minimum must be a whole number from 0 to its demand.",
    ),
    (
      `"loss_percent": 10`,
      `"loss_percent": 100`,
      "Canal's loss must be a whole number from 0 to 99.",
    ),
    (`"Farm"`, `""`, "user 2's name must be text of up to 40 characters that isn't blank."),
  )
  expect_refusal(file.replace(good, bad), why)
}

test "a faulty entry in the first release's file is named, with nothing said of upgrading" {
  file = """
    \{"title": "Old", "channels": [\{"name": "River", "source": 0, "capacity": 900, "loss_percent": 0}],
    "users": [
    \{"id": 0, "name": "Dike", "kind": "dike", "channel": 0, "demand": 50, "column": 0, "place": 0},
    \{"id": 1, "name": "Farm", "kind": "farm", "channel": 0, "demand": 400, "column": 3, "place": 0}]}
    """
  tab = open_tab("/", browser: "another computer")
  open_file(tab, file.bytes)
  expect deliveries(tab) == "50 400" and tab.count(css(".board .minimum")) == 0
  expect_refusal(
    file.replace("400", "-1"),
    "Farm's demand must be a whole number from 1 to 1,000,000.",
  )
}

test "a refusal fits a phone, even with the longest name" {
  tab = open_tab("/")
  tab.resize(360, 740)
  open_file(tab, json.encode(with_farm()).replace(`"Farm"`, "\"{"W".repeat(40)}\",\"x\":1").bytes)
  expect tab.has_text(css(".toasts"), "W".repeat(40))
  expect not tab.overflows_horizontally(css(".toasts > *"))
}

test "a file is refused if two users or two channels have the same name" {
  tab = open_with(polder())
  open_file(tab, json.encode(polder()).replace(`"name":"D"`, `"name":"b"`).bytes)
  expect tab.has_text(css(".toasts"), "two users are called b")
  open_file(tab, json.encode(polder()).replace(`"name":"Canal 3"`, `"name":"Canal 1"`).bytes)
  expect tab.has_text(css(".toasts"), "two channels are called Canal 1")
  expect tab.is_disabled("Undo")
}

test "a name that ends in a full stop doesn't give the refusal two" {
  file = json.encode(polder()).replace(`"A"`, `"Hoek B.V."`).replace(`"B"`, `"Hoek B.V."`)
  expect_refusal(file, "two users are called Hoek B.V.")
}

test "a file whose river has a source is refused" {
  tab = open_with(polder())
  open_file(tab, with_stray_river().bytes)
  expect tab.has_text(css(".toasts"), "River's source must be 0")
  expect tab.is_disabled("Undo")
}
