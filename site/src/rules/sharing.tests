import ./models { by_search, liter_by_liter }
import ./samples { generated, large, sample, seeded, with_drawn_minimums, with_minimum }

test "each column is served before the next gets anything" {
  users: List<(Size, Demand, Column)> = [(0, 60, 3), (0, 60, 0), (0, 60, 1)]
  expect share(sample(200, [], users)).deliveries == [60, 60, 60]
  expect share(sample(100, [], users)).deliveries == [0, 60, 40]
  expect share(sample(0, [], users)).deliveries == [0, 0, 0]
}

test "a column's shortage is the same part of each user's demand" {
  expect share(sample(200, [], [(0, 100, 0), (0, 300, 0)])).deliveries == [50, 150]
}

test "a far user gets the same share as a near one, and the river pays for the loss" {
  water = share(sample(150, [(0, 999, 50)], [(0, 100, 0), (1, 100, 0)]))
  expect water.deliveries == [50, 50]
  expect water.flows == [150, 100]
}

test "what a narrow channel can't carry goes to the rest of the column" {
  network = sample(150, [(0, 40, 0)], [(1, 50, 0), (1, 150, 0), (0, 200, 0)])
  expect share(network).deliveries == [10, 30, 110]
}

test "a lower column gets water that can't reach a higher one, but not behind the same bottleneck" {
  network = sample(150, [(0, 40, 0)], [(1, 100, 0), (1, 10, 1), (0, 200, 2)])
  expect share(network).deliveries == [40, 0, 110]
}

test "a last liter that's too little to arrive isn't handed to a lower column" {
  water = share(sample(101, [(0, 999, 50)], [(1, 100, 0), (0, 100, 1)]))
  expect water.deliveries == [50, 0]
  expect water.flows == [101, 101]
}

test "the largest flows and the worst losses are shared exactly" {
  network =
    sample(1_000_000, [(0, 1_000_000, 99), (1, 1_000_000, 99)], [(2, 1_000_000, 0), (0, 1, 0)])
  expect share(network).deliveries == [99, 1]
}

test "a network with no users leaves the river alone" {
  expect share(sample(50, [(0, 10, 5)], [])).flows == [0, 0]
}

test "odd networks are shared as if liter by liter" (
  supply: u8,
  channels: [(u8, u8, u8)],
  users: [(u8, u8, u8)],
) {
  network = generated(supply, channels, users)
  expect share(network) == liter_by_liter(network)
}

test "busy networks are shared as if liter by liter" (seed: u32) {
  network = seeded(seed)
  expect share(network) == liter_by_liter(network)
}

test "networks of up to 60 channels and 100 users are shared as if liter by liter" (seed: u32) {
  set_time_limit(120s)
  network = large(seed, most_flow: 300)
  expect share(network) == liter_by_liter(network)
}

test "flows of up to 1,000,000 l/s are shared as by a model that searches for each delivery" (
  seed: u32,
) {
  set_time_limit(120s)
  network = large(seed)
  expect share(network).deliveries.map(delivery => Int(delivery)) == by_search(network)
}

test "taking the lower columns off the board changes nothing for the higher ones" (
  seed: u32,
  last: Column,
) {
  network = seeded(seed)
  everybody = share(network)
  without_lower = Network { ..network, users: network.users.filter(user => user.column <= last) }
  expect share(without_lower).deliveries
    == without_lower.users.map(user => everybody.deliveries[user.id])
}

test "taking the lower columns off a large network changes nothing for the higher ones" (
  seed: u32,
  last: Column,
) {
  set_time_limit(120s)
  network = large(seed)
  everybody = share(network)
  without_lower = Network { ..network, users: network.users.filter(user => user.column <= last) }
  for at, delivery in share(without_lower).deliveries {
    position = network.users.find(without_lower.users[at]) else panic("it came from there")
    expect delivery == everybody.deliveries[position]
  }
}

test "a minimum is served in its own column, and the remainder in the card's" {
  for (supply, a, b) in [(20, 0, 20), (100, 70, 30), (150, 100, 50)] {
    network = with_minimum(sample(supply, [], [(0, 100, 1), (0, 100, 3)]), 1, 30, 0)
    expect share(network).deliveries == [a, b]
  }
}

test "a minimum shares like a user, and an odd liter goes to the user who was entered first" {
  expect share(with_minimum(sample(100, [], [(0, 100, 0), (0, 100, 3)]), 1, 30, 0)).deliveries
    == [77, 23]
  expect share(with_minimum(sample(5, [], [(0, 99, 3), (0, 10, 0)]), 0, 10, 0)).deliveries == [3, 2]
  expect share(with_minimum(sample(5, [], [(0, 10, 0), (0, 99, 3)]), 1, 10, 0)).deliveries == [3, 2]
}

test "a minimum makes no difference unless its column is above the card's" {
  network = sample(120, [], [(0, 100, 1), (0, 100, 1)])
  expect share(with_minimum(network, 1, 90, each(1, 2, 3))).deliveries == [60, 60]
}

test "portions are shared as if each were a user, liter by liter" (
  supply: u8,
  channels: [(u8, u8, u8)],
  users: [(u8, u8, u8)],
  seed: u32,
) {
  for plain in [generated(supply, channels, users), seeded(seed)] {
    network = with_drawn_minimums(plain, seed)
    expect share(network) == liter_by_liter(network)
  }
}

test "the portions of large networks are shared as if each were a user, by both models" (
  seed: u32,
) {
  set_time_limit(120s)
  trickle = with_drawn_minimums(large(seed, most_flow: 300), seed)
  expect share(trickle) == liter_by_liter(trickle)
  network = with_drawn_minimums(large(seed), seed)
  expect share(network).deliveries.map(delivery => Int(delivery)) == by_search(network)
}

test "a new, larger or higher minimum never brings its user less, or another more" (
  seed: u32,
  pick: u8,
  more: u8,
  column: Column,
) {
  network = with_drawn_minimums(seeded(seed), seed)
  me = Size(pick) % network.users.size
  was = network.users[me]
  stronger = with_minimum(
    network,
    me,
    was.minimum + Int(more) % (was.demand - was.minimum + 1),
    if was.minimum == 0 { column } else { min(column, was.minimum_column) },
  )

  (before, after) = (share(network).deliveries, share(stronger).deliveries)
  for user, now in after {
    expect if user == me { now >= before[user] } else { now <= before[user] }
  }
}
