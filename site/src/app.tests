import test_tabs { BrowserTab, css, open_tab }
import ./example
import ./page { ask_about, carry, open_with, polder }
import ./rules/models { by_search, limits_by_the_book, parts_by_the_book }
import ./rules/network { Channel, Name, Network, User, max_flow, max_users }
import ./rules/samples {
  largest_networks, seeded, shared_as_users, with_drawn_minimums, with_minimum, with_other_ids,
}
import ./words

with test_tabs

test "every view fits a phone" {
  tab = open_tab("/")
  tab.resize(360, 740)
  ask_about(tab, "Power station")
  for pane in Pane.all {
    tab.click(pane.label)
    expect not tab.overflows_horizontally(css("html"))
  }
}

// The example, with each name made into one word of the greatest length.
fn with_longest_names() -> Network {
  base = example.dry_summer
  Network {
    title: stretched(base.title),
    channels: base.channels.map(channel => Channel { ..channel, name: stretched(channel.name) }),
    users: base.users.map(user => User { ..user, name: stretched(user.name) }),
  }
}

fn stretched(name: Str) -> Name { name.replace(" ", "").pad_end(40, 'm') }

// The map is left out, since its rows have a fixed height and end a long name with dots on purpose.
fn cut_off_parts(tab: BrowserTab) -> List<Text> {
  parts: List<Text> = ["html", "hgroup", ".cards", ".user", ".panel", "td", "th *"]
  parts.filter(
    part => not tab.texts(css(part)).is_empty() and tab.overflows_horizontally(css(part))
  )
}

test "no view cuts off its text, even with the longest names" {
  set_time_limit(120s)
  for network in [with_longest_names(), example.dry_summer] {
    tab = open_with(network)
    for width in [1280, 360] {
      tab.resize(width, 740)
      for pane in Pane.all {
        tab.click(pane.label)
        expect cut_off_parts(tab) == []
      }

      tab.click(css(".map .name", text: network.users[7].name))
      expect cut_off_parts(tab) == []
      tab.click("Close")
    }

    tab.close()
  }
}

test "a shortage's parts fit a phone, even with the longest names" {
  network = with_longest_names()
  tab = open_with(network)
  tab.resize(360, 740)
  tab.type("Slide the river supply", "3000")
  ask_about(tab, network.users[6].name)
  expect tab.has_text(css(".owed"), network.channels[5].name) and cut_off_parts(tab) == []
}

test "minimums fit too, in both units, even with the longest names and the largest figures" {
  set_time_limit(120s)
  var users = copy with_longest_names().users
  users[8].demand = max_flow
  network = with_minimum(
    with_minimum(Network { ..with_longest_names(), users }, 8, max_flow, 2),
    10,
    100,
    0,
  )
  tab = open_with(network)
  tab.click(each("l/s", "m³/s"))
  for width in [1280, 360] {
    tab.resize(width, 740)
    for pane in Pane.all {
      tab.click(pane.label)
      expect cut_off_parts(tab) == []
    }

    tab.click(css(".map .name", text: network.users[2].name))
    expect tab.count(css(".crossing")) == 1 and cut_off_parts(tab) == []
    expect not tab.overflows_horizontally(css(".priority, .served-minimums ul"))
    tab.click("Close")
  }
}

// The figures among the elements that match, without their commas.
fn figures(texts: [Text]) -> List<Int> { texts.filter_map(text => text.replace(",", "").to_int()) }

test "the cards' deliveries add up to the sum that the page shows" (seed: u32) {
  set_time_limit(120s)
  network = seeded(seed)
  tab = open_with(network)
  sum = figures(tab.texts(css(".sum b")))
  expect figures(tab.texts(css(".delivery b"))).sum() == sum[0]
  expect sum.sum() == network.supply()
}

test "clicking and typing at random never breaks the page" {
  set_time_limit(120s)
  open_with(each(polder(), with_minimum(polder(), 4, 150, 1))).run_random_steps(80)
}

// The other tests of large networks run as native code, and the page runs as JavaScript.
test "the page shows the models' answers for the largest networks" {
  set_time_limit(120s)
  for network in largest_networks()[..2] {
    tab = open_with(network)
    (deliveries, limits) = (by_search(network), limits_by_the_book(network, shared_as_users))
    cards = List.filled_by(max_users, at => at).sorted_by(at => network.users[at].column)
    expect tab.texts(css(".board .name")) == cards.map(at => Text(network.users[at].name))
    expect figures(tab.texts(css(".delivery b"))) == cards.map(at => deliveries[at])
    expect tab.texts(css(".limit strong")) == cards.map(at => Text(words.limit_title(limits[at])))
    expect figures(tab.texts(css(".sum b"))).sum() == max_flow

    parts = parts_by_the_book(network, shared_as_users)
    split = cards.map(at => parts[at]).filter(((gain, rest, _)) => gain > 0 and rest > 0)
    expect not split.is_empty()
    expect tab.texts(css(".detail span:not(:only-child)")).map(line => Text(line.cut(' ').0))
      == split
        .map(((gain, rest, _)) => [gain, rest])
        .flat_map(pair => pair.map(n => n.with_commas()))
    tab.close()
  }
}

test "the page shows the model's deliveries, and who's below a minimum, for a largest network" {
  set_time_limit(120s)
  network = with_drawn_minimums(largest_networks()[0], 1)
  tab = open_with(network)
  deliveries = by_search(network)
  cards = List.filled_by(max_users, at => at).sorted_by(at => network.users[at].column)
  expect figures(tab.texts(css(".delivery b"))) == cards.map(at => deliveries[at])

  below = cards.filter(at => deliveries[at] < network.users[at].minimum)
  expect tab.texts(css(".board .below .name")) == below.map(at => Text(network.users[at].name))
  expect tab.texts(css(".below-count")) == ["{below.size} users are below their minimums"]
}

// What the page shows along the way through each thing that names a user by its id or position.
fn screens_of_a_tour(network: Network) -> List<Text> {
  tab = open_with(network)
  var screens: List<Text> = [tab.screen()]
  tab.click(css(".mover", text: "D"))
  screens.push(tab.screen())
  tab.click(css(".helpers button", text: "C"))
  tab.click("Move to priority 4")
  screens.push(tab.screen())
  carry(tab, "A", 2)
  screens.push(tab.screen())
  tab.press("space")
  tab.click(css(".map .name", text: "B"))
  tab.click("Edit")
  tab.type("Demand, in l/s", "70")
  tab.click("Save")
  screens.push(tab.screen())
  tab.click("Edit")
  tab.click("Remove")
  for pane in Pane.all {
    tab.click(pane.label)
    screens.push(tab.screen())
  }

  tab.close()
  screens
}

test "the page reads the same when the users' ids aren't their positions" {
  set_time_limit(120s)
  expect screens_of_a_tour(with_other_ids(polder())) == screens_of_a_tour(polder())
}
