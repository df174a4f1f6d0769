import ./models { portions_of, poured }
import ./samples { sample, seeded, with_drawn_minimums }

test "deliveries, losses and unused water are each counted once" {
  shared =
    Allocation(sample(1000, [(0, 500, 20), (1, 100, 50)], [(1, 60, 0), (2, 80, 2), (0, 7, 2)]))
  expect shared.balance() == Balance { by_column: [60, 0, 57, 0], lost: 90, unused: 793 }
  expect [shared.flow(1), shared.loss(1), shared.flow(2), shared.loss(2)] == [200, 40, 100, 50]
  expect shared.shortage(1) == 30 and shared.held_at(1) == 2 and shared.held_at(0) is none
}

test "a dry river has nothing to account for" {
  shared = Allocation(sample(0, [(0, 500, 20)], [(1, 60, 0)]))
  expect shared.balance() == Balance { by_column: [0, 0, 0, 0], lost: 0, unused: 0 }
}

test "a column's total is what its portions receive" (seed: u32) {
  network = with_drawn_minimums(seeded(seed), seed)
  all = portions_of(network)
  var by_column = List.filled(4, 0)
  for at, delivery in poured(network, all).deliveries { by_column[all[at].column] += delivery }

  expect Allocation(network).balance().by_column == by_column
}
