import ./limits { causes }
import ./samples { large, sample, seeded, with_drawn_minimums, with_minimum }

test "the most usable supply counts the losses, and not what the channels can't carry" {
  expect most_usable(sample(0, [(0, 500, 20), (0, 30, 0)], [(1, 200, 0), (2, 900, 3)])) == 280
}

test "a scale of supplies ends at a round number that covers the supply" {
  expect top_supply(sample(0, [], [])) == 100
  expect top_supply(sample(10, [], [(0, 12_345, 0)])) == 14_000
  expect top_supply(sample(4321, [], [(0, 5, 0)])) == 6400
  expect top_supply(sample(10, [], [(0, 999_999, 0)])) == 1_000_000
}

test "the chart bends where a column and those above it can take no more" {
  network = sample(5, [(0, 500, 20), (0, 30, 0)], [(1, 200, 0), (2, 900, 2), (0, 7, 3)])
  expect List.filled_by(4, column => bend_after(network, column)) == [250, 250, 280, 287]
}

test "more water in the river never hurts anybody, and never helps one behind a narrow channel" (
  seed: u32,
) {
  network = seeded(seed)
  (now, wetter) =
    (Allocation(network), Allocation(edits.with_supply(network, network.supply() + 40)))
  for user, cause in causes(now) {
    expect wetter.delivery(user) >= now.delivery(user)
    if cause.limit is :narrow_channel(_) { expect wetter.delivery(user) == now.delivery(user) }
  }
}

test "at the bend after a column, it has all that it can get, and the lower ones have nothing" (
  seed: u32,
  column: Column,
) {
  set_time_limit(120s)
  network = large(seed)
  bend = bend_after(network, column) else return
  (water, flooded) =
    (share(edits.with_supply(network, bend)), share(edits.with_supply(network, max_flow)))
  for at, user in network.users {
    if user.column <= column {
      expect water.deliveries[at] == flooded.deliveries[at]
    } else {
      expect water.deliveries[at] == 0
    }
  }
}

test "there's a bend after a column just if the river then holds back nobody in it or above it" (
  seed: u32,
  column: Column,
) {
  set_time_limit(120s)
  network = large(seed)
  bend = bend_after(network, column)
  shared = Allocation(edits.with_supply(network, bend else max_flow))
  held_by_river = List
    .filled_by(network.users.size, at => at)
    .filter(at => network.users[at].column <= column and shared.held_at(at) == river)
  expect held_by_river.is_empty() == (bend is not none)
}

test "the chart of a large network runs from a dry river to its top, and no share ever falls" {
  set_time_limit(120s)
  for seed in 0..3 {
    network = large(u32(seed))
    all = readings(network, top_supply(network))
    expect all[0].supply == 0 and all[all.size - 1].supply == top_supply(network)
    for at in 1..all.size {
      expect all[at - 1].supply < all[at].supply
      for user, delivery in all[at].deliveries { expect delivery >= all[at - 1].deliveries[user] }
    }
  }
}

test "the bend after a column counts each minimum once, in the column that serves it" {
  network = with_minimum(sample(5, [], [(0, 100, 0), (0, 100, 3)]), 1, 30, 1)
  expect List.filled_by(4, column => bend_after(network, column)) == [100, 130, 130, 200]
}

test "with minimums, a column's portions have all that they can get at the bend after it" (
  seed: u32,
  column: Column,
) {
  network = with_drawn_minimums(seeded(seed), seed)
  bend = bend_after(network, column) else panic("these users ask for little")
  totals = Allocation(edits.with_supply(network, bend)).balance().by_column
  expect totals[..column + 1] == at_largest_supply(network).balance().by_column[..column + 1]
  expect totals[column + 1..].sum() == 0
}
