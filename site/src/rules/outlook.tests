import ./limits { limits }
import ./samples { sample, seeded }

test "the most usable supply counts the losses, and not what the channels can't carry" {
  expect most_usable(sample(0, [(0, 500, 20), (0, 30, 0)], [(1, 200, 0), (2, 900, 3)])) == 280
}

test "a scale of supplies ends at a round number that covers the supply" {
  expect top_supply(sample(0, [], [])) == 100
  expect top_supply(sample(10, [], [(0, 12_345, 0)])) == 14_000
  expect top_supply(sample(4321, [], [(0, 5, 0)])) == 6400
  expect top_supply(sample(10, [], [(0, 999_999, 0)])) == 1_000_000
}

test "a column has enough once it and those above it can take no more" {
  network = sample(5, [(0, 500, 20), (0, 30, 0)], [(1, 200, 0), (2, 900, 2), (0, 7, 3)])
  expect List.filled_by(4, column => enough_for(network, column)) == [250, 250, 280, 287]
}

test "more water in the river never hurts anybody, and never helps one behind a narrow channel" (
  seed: u32,
) {
  network = seeded(seed)
  (now, wetter) =
    (Allocation(network), Allocation(edits.with_supply(network, network.supply() + 40)))
  for user, limit in limits(now) {
    expect wetter.delivery(user) >= now.delivery(user)
    if limit is :narrow_channel(_) { expect wetter.delivery(user) == now.delivery(user) }
  }
}
