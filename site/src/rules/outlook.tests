import ./samples { sample }

test "the most usable supply counts the losses, and not what the channels can't carry" {
  expect most_usable(sample(0, [(0, 500, 20), (0, 30, 0)], [(1, 200, 0), (2, 900, 3)])) == 280
}

test "a scale of supplies ends at a round number that covers the supply" {
  expect top_supply(sample(0, [], [])) == 100
  expect top_supply(sample(10, [], [(0, 12_345, 0)])) == 14_000
  expect top_supply(sample(4321, [], [(0, 5, 0)])) == 4400
  expect top_supply(sample(10, [], [(0, 999_999, 0)])) == 1_000_000
}
