// What a shortage is said to be owed to, in each place where the page says it.
import test_tabs { css, open_tab }
import ./page { ask_about, card_of, carry, exported, on_card, open_with, supply_line }
import ./rules/models { parts_by_the_book, poured }
import ./rules/network { Column, Demand, Network }
import ./rules/samples { sample, seeded, with_other_ids }

with test_tabs

// The second user's delivery and card. The export has to say the same.
fn second_card(network: Network) -> Text {
  tab = open_with(network)
  card = "{on_card(tab, "B", ".delivery b")} | {card_of(tab, "B")}"
  expect exported(tab)[2][3..6].join(" | ") == card
  tab.close()
  card
}

test "a user who'd be a liter short anyway is told so, and one who wouldn't be has no parts" {
  expect second_card(sample(100, [], [(0, 99, 0), (0, 101, 1)]))
    == "1 | Higher priority | 99 l/s to higher priorities, 1 l/s to the river"
  expect second_card(sample(100, [], [(0, 99, 0), (0, 100, 1)]))
    == "1 | Higher priority | Others use the river first"
}

test "a tie goes to the higher priority, and a liter more to the river" {
  expect second_card(sample(100, [], [(0, 40, 0), (0, 140, 1)]))
    == "60 | Higher priority | 40 l/s to higher priorities, 40 l/s to the river"
  expect second_card(sample(100, [], [(0, 40, 0), (0, 141, 1)]))
    == "60 | River | 40 l/s to higher priorities, 41 l/s to the river"
}

test "a shortage in a shared ditch is split between the higher priority and the ditch" {
  expect second_card(sample(1000, [(0, 200, 10)], [(1, 150, 0), (1, 200, 1)]))
    == "30 | Higher priority | 150 l/s to higher priorities, 20 l/s to Canal 1"
  expect second_card(sample(1000, [(0, 200, 10)], [(1, 150, 0), (1, 400, 1)]))
    == "30 | Narrow channel | 150 l/s to higher priorities, 220 l/s to Canal 1"
}

test "widening a channel may bring less than is owed to it, since the next one then fills" {
  users: List<(Size, Demand, Column)> = [(2, 150, 0), (2, 400, 1)]
  expect second_card(sample(1000, [(0, 220, 0), (1, 200, 0)], users))
    == "50 | Narrow channel | 150 l/s to higher priorities, 200 l/s to Canal 2"
  expect second_card(sample(1000, [(0, 220, 0), (1, 1000, 0)], users))
    == "70 | Narrow channel | 150 l/s to higher priorities, 180 l/s to Canal 1"
}

test "a user who's left nothing still blames the higher priority, and is told how little that is" {
  expect second_card(sample(100, [], [(0, 100, 0), (0, 1000, 1)]))
    == "0 | Higher priority | 100 l/s to higher priorities, 900 l/s to the river"
}

test "water that's all lost on its way to a higher priority is owed to that priority" {
  network = sample(1, [(0, 100, 5)], [(1, 10, 0), (0, 10, 1)])
  expect second_card(network)
    == "0 | Higher priority | 1 l/s to higher priorities, 9 l/s to the river"
  tab = open_with(network)
  expect card_of(tab, "A") == "River | The supply runs out"
  expect supply_line(tab) == "0 delivered + 1 lost on the way + 0 unused = 1 l/s"
}

test "a ditch that would hold a user back is named, and only called full when it is" {
  tab = open_tab("/")
  expect card_of(tab, "Pear orchards") == "Narrow channel | Orchard ditch is full"
  tab.type("Slide the river supply", "7000")
  parts = "27 l/s to higher priorities, 360 l/s to Orchard ditch"
  expect card_of(tab, "Pear orchards") == "Higher priority | {parts}"
  expect exported(tab)[7]
    == ["Pear orchards", "3", "900", "513", "Higher priority", parts, "", "", ""]
  ask_about(tab, "Pear orchards")
  expect tab.texts(css(".why p"))[1..3] == [
    parts,
    "There's no more to be had from the river, which serves Peat dike, Ring dike, Raised bog and 2 others first.",
  ]
}

test "the table of users has the card's limit" {
  tab = open_with(sample(100, [], [(0, 40, 0), (0, 140, 1)]))
  tab.click("Channels and users")
  expect tab.texts(css(".users tbody td")).filter(text => text != "").last() == "Higher priority"
}

test "a shortage's parts follow a held card" {
  tab = open_with(sample(100, [], [(0, 40, 0), (0, 140, 2), (0, 30, 1)]))
  expect card_of(tab, "B") == "Higher priority | 70 l/s to higher priorities, 40 l/s to the river"
  carry(tab, "A", 3)
  expect card_of(tab, "B") == "River | 30 l/s to higher priorities, 40 l/s to the river"
  tab.press("escape")
  expect card_of(tab, "B") == "Higher priority | 70 l/s to higher priorities, 40 l/s to the river"
}

// The scale ends at 3,000, so the middle of the slider is 1,500.
test "a shortage's parts follow the slider while it's held, on the card and in the panel" {
  tab = open_with(sample(2000, [], [(0, 1000, 0), (0, 1700, 1)]))
  ask_about(tab, "B")
  middle = tab.bounding_box("Slide the river supply").width / 2.0
  tab.point_at("Slide the river supply", middle + 50.0, 8.0)
  tab.pointer_down()
  tab.point_at("Slide the river supply", middle, 8.0)
  expect tab.value("River supply") == "1500" and tab.is_disabled("Undo")
  parts = "1,000 l/s to higher priorities, 200 l/s to the river"
  expect on_card(tab, "B", ".detail") == parts and tab.texts(css(".owed")) == [parts]
}

test "the card, the panel and the export give both parts of a shortage just if it has two" {
  set_time_limit(240s)
  var to_the_river = 0, to_a_channel = 0
  for seed in 0..25 {
    network = with_other_ids(seeded(u32(seed)))
    tab = open_with(network)
    rows = exported(tab)
    for at, (gain, rest, place) in parts_by_the_book(network, poured) {
      name = network.users[at].name
      ask_about(tab, name)
      (card, panel) = (on_card(tab, name, ".detail"), tab.texts(css(".why p")))
      expect rows[at + 1][5] == card
      if gain > 0 and rest > 0 and place is some(channel) {
        owed = if channel == 0 { "the river" } else { "Canal {channel}" }
        expect card == "{gain} l/s to higher priorities, {rest} l/s to {owed}" and panel[1] == card
        if channel == 0 { to_the_river += 1 } else { to_a_channel += 1 }
      } else {
        expect not card.contains("l/s to") and not panel.join(" ").contains("l/s to")
      }
    }

    tab.close()
  }

  expect to_the_river >= 5 and to_a_channel >= 5
}
