// What a shortage is said to be owed to, in each place where the page says it.
import csv
import test_tabs { BrowserTab, css }
import ./page { ask_about, on_card, open_with }
import ./rules/models { liter_by_liter, parts_by_the_book }
import ./rules/samples { seeded, with_other_ids }

with test_tabs

fn exported(tab: BrowserTab) -> List<List<Text>> {
  tab.click("Exercise")
  tab.click("Export the deliveries as CSV")
  file = tab.downloads().last() else panic("nothing was exported")
  csv.rows(file.text(), ',')
}

test "the card, the panel and the export give both parts of a shortage just if it has two" {
  set_time_limit(120s)
  var to_the_river = 0, to_a_channel = 0
  for seed in 0..25 {
    network = with_other_ids(seeded(u32(seed)))
    tab = open_with(network)
    rows = exported(tab)
    for at, (gain, rest, place) in parts_by_the_book(network, liter_by_liter) {
      name = network.users[at].name
      ask_about(tab, name)
      (card, panel) = (on_card(tab, name, ".detail"), tab.texts(css(".why p")))
      expect rows[at + 1][5] == card
      if gain > 0 and rest > 0 and place is some(channel) {
        owed = if channel == 0 { "the river" } else { "Canal {channel}" }
        expect card == "{gain} l/s to higher priorities, {rest} l/s to {owed}" and panel[1] == card
        if channel == 0 { to_the_river += 1 } else { to_a_channel += 1 }
      } else {
        expect not card.contains("l/s to") and not panel.join(" ").contains("l/s to")
      }
    }

    tab.close()
  }

  expect to_the_river >= 5 and to_a_channel >= 5
}
