import ./samples { sample, seeded }
import ./sharing { share }

fn three_farms() -> Network { sample(100, [], [(0, 50, 0), (0, 50, 0), (0, 50, 1)]) }

fn names_in(network: Network, column: Column) -> Text {
  cards_in(network, column).map(user => Text(user.name)).join("")
}

// Each channel and each user, with the name of what feeds it.
fn links(network: Network) -> List<Text> {
  var found = List<Text>()
  for channel in network.channels[1..] {
    found.push("{channel.name} < {network.channels[channel.source].name}")
  }

  for user in network.users {
    found.push("{user.name} < {network.channels[user.channel].name}")
  }

  found.sorted()
}

test "a card lands above the one it's dropped on, or else at the bottom" {
  expect names_in(with_move(three_farms(), 2, 0, above: 1), 0) == "ACB"
  expect names_in(with_move(three_farms(), 2, 0), 0) == "ABC"
  expect names_in(with_move(three_farms(), 0, 0), 0) == "BA"
  expect names_in(with_move(three_farms(), 0, 1), 0) == "B"
}

test "after any moves, the board reads as if the cards had been moved by hand" (
  seed: u32,
  moves: [(u8, Column, u8)],
) {
  var network = seeded(seed)
  var board = List.filled_by(
    4,
    column => network.users.filter(user => user.column == column).map(user => user.id),
  )
  for (pick, column, slot) in moves {
    id = Size(pick) % network.users.size
    for edit cards in board { cards.retain(other => other != id) }
    at = Size(slot) % (board[column].size + 1)
    network = with_move(network, id, column, above: board[column].get(at))
    board[column].insert(at, id)
    expect List.filled_by(4, shown => cards_in(network, shown).map(user => user.id)) == board
  }
}

test "a card's place in its column changes nobody's water" (seed: u32, pick: u8) {
  network = seeded(seed)
  user = network.users[Size(pick) % network.users.size]
  expect share(with_move(network, user.id, user.column)) == share(network)
}

test "an edited user keeps its place, unless it changes column" {
  network = three_farms()
  expect names_in(with_user(network, User { ..network.users[0], name: "Z", place: 9 }), 0) == "ZB"
  expect names_in(with_user(network, User { ..network.users[0], column: 1 }), 1) == "CA"
}

test "a new user has an id of its own, and goes to the bottom of its column" {
  network = without_user(three_farms(), 1)
  newcomer = User { ..network.users[0], id: unused_id(network), name: "N" }
  expect names_in(with_user(network, newcomer), 0) == "AN"
}

test "a removed channel's users and branches are joined to its source" {
  network = sample(9, [(0, 5, 0), (1, 5, 0), (2, 5, 0)], [(2, 1, 0), (3, 1, 0)])
  expect links(without_channel(network, 2))
    == ["A < Canal 1", "B < Canal 3", "Canal 1 < River", "Canal 3 < Canal 1"]
}

test "a channel can't be fed by itself or by one of its branches" {
  expect possible_sources(sample(9, [(0, 5, 0), (1, 5, 0), (0, 5, 0)], []), 1) == [0, 3]
}

test "giving a channel another source changes that link alone" (
  seed: u32,
  pick: u8,
  source_pick: u8,
) {
  network = seeded(seed)
  if network.channels.size == 1 { return }
  at = 1 + Size(pick) % (network.channels.size - 1)
  sources = possible_sources(network, at)
  channel = Channel { ..network.channels[at], source: sources[Size(source_pick) % sources.size] }

  kept = links(network).filter(link => not link.starts_with("{channel.name} <"))
  new_link = "{channel.name} < {network.channels[channel.source].name}"
  expect links(with_channel(network, at, channel)) == (kept + [new_link]).sorted()
}
