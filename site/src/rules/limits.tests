import ./edits
import ./models { Card, cards_by_the_book, limits_by_the_book, parts_by_the_book, poured }
import ./samples {
  generated, large, sample, seeded, shared_as_users, with_drawn_minimums, with_minimum,
}

fn limits(shared: Allocation) -> List<Limit> { causes(shared).map(cause => cause.limit) }

fn parts(shared: Allocation) -> List<(Int, Int, Size?)> {
  causes(shared).map(cause => (cause.to_higher, cause.to_place, cause.place))
}

test "the first column can only be held by the river or a channel" {
  shared = Allocation(sample(100, [(0, 10, 0)], [(0, 200, 0), (1, 200, 0)]))
  expect limits(shared) == [:river_supply, :narrow_channel(1)]
}

test "a higher priority is the limit of a user who would otherwise have enough" {
  expect limits(Allocation(sample(100, [], [(0, 60, 0), (0, 60, 1)])))
    == [:served, :higher_priority(0)]
  behind_a_culvert = sample(999, [(0, 100, 0)], [(1, 60, 2), (1, 60, 1)])
  expect limits(Allocation(behind_a_culvert)) == [:higher_priority(1), :served]
}

test "a higher priority is the limit of a user for whom it leaves nothing" {
  shared = Allocation(sample(100, [], [(0, 100, 0), (0, 500, 1)]))
  expect limits(shared) == [:served, :higher_priority(0)]
}

test "a small higher priority isn't blamed for a river or a channel that's too small anyway" {
  expect limits(Allocation(sample(100, [], [(0, 1, 0), (0, 500, 1)]))) == [:served, :river_supply]
  behind_a_culvert = sample(999, [(0, 100, 0)], [(1, 1, 0), (1, 500, 1)])
  expect limits(Allocation(behind_a_culvert)) == [:served, :narrow_channel(1)]
}

test "a higher priority is the limit if half of the shortage is owed to it, and not if less is" {
  expect limits(Allocation(sample(100, [], [(0, 40, 0), (0, 140, 1)])))[1] == :higher_priority(0)
  expect limits(Allocation(sample(100, [], [(0, 40, 0), (0, 141, 1)])))[1] == :river_supply
  ditch: List<(Size, network.Flow, network.LossPercent)> = [(0, 200, 10)]
  expect limits(Allocation(sample(999, ditch, [(1, 150, 0), (1, 330, 1)])))[1]
    == :higher_priority(1)
  expect limits(Allocation(sample(999, ditch, [(1, 150, 0), (1, 331, 1)])))[1] == :narrow_channel(1)
}

test "a closed channel is the limit, even when a higher priority has the whole river" {
  shared = Allocation(sample(100, [(0, 0, 0)], [(0, 100, 0), (1, 5, 1)]))
  expect limits(shared) == [:served, :narrow_channel(1)]
}

test "a dry river is everybody's limit" {
  expect limits(Allocation(sample(0, [], [(0, 5, 0), (0, 5, 3)]))) == [:river_supply, :river_supply]
}

test "a higher priority is the limit now, even if a channel would be the limit later" {
  shared = Allocation(sample(100, [(0, 50, 0)], [(0, 80, 0), (1, 60, 1)]))
  expect limits(shared) == [:served, :higher_priority(0)]
}

test "only the higher columns that receive water through a channel are said to go first" {
  users: List<(Size, network.Demand, Column)> = [
    (1, 10, 0), (0, 10, 0), (2, 10, 0), (1, 99, 1), (1, 99, 1),
  ]
  shared = Allocation(sample(999, [(0, 50, 0), (1, 0, 0)], users))
  expect higher_users(shared, 3, 1, 1) == [0]
}

test "a higher priority is blamed even if its water is all lost on the way" {
  shared = Allocation(sample(99, [(0, 999, 99)], [(1, 5, 0), (0, 5, 1)]))
  expect shared.water.deliveries == [0, 0]
  expect limits(shared) == [:river_supply, :higher_priority(0)]
}

test "a higher priority isn't blamed if the user would get no more without it" {
  shared = Allocation(sample(99, [(0, 999, 99)], [(0, 5, 0), (1, 5, 1)]))
  expect shared.water.deliveries == [5, 0] and limits(shared) == [:served, :river_supply]
}

test "the cards of odd networks follow the written rule" (
  supply: u8,
  channels: [(u8, u8, u8)],
  users: [(u8, u8, u8)],
) {
  network = generated(supply, channels, users)
  expect limits(Allocation(network)) == limits_by_the_book(network, poured)
  expect parts(Allocation(network)) == parts_by_the_book(network, poured)
}

test "the cards of busy networks follow the written rule" (seed: u32) {
  network = seeded(seed)
  expect limits(Allocation(network)) == limits_by_the_book(network, poured)
  expect parts(Allocation(network)) == parts_by_the_book(network, poured)
}

test "the cards of large networks follow the written rule" (seed: u32) {
  set_time_limit(120s)
  network = large(seed)
  expect limits(Allocation(network)) == limits_by_the_book(network, shared_as_users)
  expect parts(Allocation(network)) == parts_by_the_book(network, shared_as_users)
}

// Without this, a slip in the generator could leave the large tests with nothing hard to try.
test "the large networks reach the page's limits, and have every kind of card" {
  networks = List.filled_by(20, seed => large(u32(seed)))
  expect networks.any(
    network => network.channels.size == 61
      and network.users.size == 100
      and network.supply() == 1_000_000
  )
  expect networks.any(network => models.route(network, network.channels.size - 1).size == 61)

  cards = networks.flat_map(network => limits(Allocation(network)))
  expect cards.count(card => card is :served) >= 50
  expect cards.count(card => card is :river_supply) >= 50
  expect cards.count(card => card is :narrow_channel(_)) >= 50
  expect cards.count(card => card == :higher_priority(river)) >= 50
  expect cards.count(card => card is :higher_priority(full) and full != river) >= 50
}

fn cards(network: Network) -> List<Card> {
  causes(Allocation(network)).map(cause => Card {
    column: cause.column,
    limit: cause.limit,
    to_higher: cause.to_higher,
    to_place: cause.to_place,
    place: cause.place,
  })
}

test "a card explains the minimum while that's short, and then the remainder" {
  network = with_minimum(sample(20, [], [(0, 100, 1), (0, 100, 3)]), 1, 30, 0)
  expect cards(network)[1]
    == Card { column: 0, limit: :river_supply, to_higher: 0, to_place: 10, place: river }
  expect cards(edits.with_supply(network, 30))[1]
    == Card { column: 3, limit: :river_supply, to_higher: 0, to_place: 70, place: river }
  expect cards(edits.with_supply(network, 40))[1]
    == Card { column: 3, limit: :higher_priority(river), to_higher: 10, to_place: 60, place: river }
}

test "a user isn't its own higher priority, but its minimum is another's" {
  network = with_minimum(sample(80, [], [(0, 100, 3), (0, 50, 3)]), 0, 50, 0)
  shared = Allocation(network)
  expect shared.water.deliveries == [65, 15]
  expect parts(shared) == [(0, 35, river), (25, 10, river)]
  expect higher_users(shared, 0, river, 3) == [] and higher_users(shared, 1, river, 3) == [0]
}

test "the cards of users with minimums follow the written rule" (
  supply: u8,
  channels: [(u8, u8, u8)],
  users: [(u8, u8, u8)],
  seed: u32,
) {
  for plain in [generated(supply, channels, users), seeded(seed)] {
    network = with_drawn_minimums(plain, seed)
    expect cards(network) == cards_by_the_book(network, poured)
  }
}

test "the cards of large networks with minimums follow the written rule, for up to 100 portions" (
  seed: u32,
) {
  set_time_limit(120s)
  plain = large(seed)
  network =
    with_drawn_minimums(Network { ..plain, users: plain.users[..plain.users.size / 2] }, seed)
  expect cards(network) == cards_by_the_book(network, shared_as_users)
}
