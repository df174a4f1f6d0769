import ../example
import ./models { by_search }
import ./samples { large, sample, seeded, with_drawn_minimums, with_minimum }

test "the least supply counts all that's served before a minimum is met" {
  expect least_supply(with_minimum(sample(0, [], [(0, 100, 1), (0, 100, 3)]), 1, 30, 0)) == 30
  expect least_supply(with_minimum(sample(0, [], [(0, 100, 0), (0, 100, 3)]), 1, 30, 0)) == 127
  expect least_supply(with_minimum(sample(0, [], [(0, 100, 0), (0, 100, 0)]), 1, 50, 0)) == 100
  expect least_supply(with_minimum(sample(0, [], [(0, 100, 0), (0, 100, 3)]), 1, 50, 0)) == 149
  expect least_supply(with_minimum(example.dry_summer, 8, 300, 1)) == 5546
}

test "the least supply may be anything from nothing to the largest, and is none beyond that" {
  users: List<(Size, network.Demand, network.Column)> = [(0, 999_999, 0), (0, 5, 3)]
  expect least_supply(sample(9, [], users)) == 0
  expect least_supply(with_minimum(sample(9, [], users), 0, 1, 0)) == 1
  expect least_supply(with_minimum(sample(9, [], users), 1, 1, 1)) == 1_000_000
  expect least_supply(with_minimum(sample(9, [], users), 1, 2, 1)) is none
}

fn is_met(network: Network, supply: Flow) -> Bool {
  deliveries = by_search(edits.with_supply(network, supply))
  List.filled_by(deliveries.size, at => at).all(at => deliveries[at] >= network.users[at].minimum)
}

test "by the slow model, the least supply meets every minimum, and a liter less doesn't" (
  seed: u32,
  pick: u8,
) {
  set_time_limit(120s)
  big = large(seed)
  at = Size(pick) % big.users.size
  one_minimum = with_minimum(big, at, big.users[at].demand.ceil_div(9), Int(pick) % 4)
  for network in [with_drawn_minimums(seeded(seed), seed), one_minimum] {
    if least_supply(network) is some(least) {
      expect is_met(network, least) and (least == 0 or not is_met(network, least - 1))
    } else {
      expect not is_met(network, max_flow)
    }
  }
}
