import ./models { liter_by_liter }
import ./samples { sample, seeded, with_drawn_minimums }

test "a move's water goes to the next in line, less what's lost on the longer way" {
  shared = Allocation(sample(100, [(0, 999, 50)], [(0, 100, 0), (1, 80, 1), (0, 10, 2)]))
  trial = try_move(shared, 0, 3)
  expect trial.effect
    == Effect { changes: [-100, 50, 0], lost: 50, unused: 0, fallen: [], risen: [] }
  expect trial.freed() == 100 and trial.effect.gainers() == [1] and trial.effect.losers() == [0]
  expect trial.bystanders == [Bystander { user: 2, obstacle: :taken_by_others }]
}

test "the next in line gains nothing if its own channel is full" {
  shared = Allocation(sample(100, [(0, 20, 0)], [(0, 80, 0), (1, 50, 1), (0, 30, 2)]))
  trial = try_move(shared, 0, 3)
  expect trial.effect.changes == [-30, 0, 30]
  expect trial.bystanders == [Bystander { user: 1, obstacle: :other_channel(1) }]
}

test "a user that was already ahead of the mover gains nothing" {
  shared = Allocation(sample(100, [(0, 20, 0)], [(1, 50, 0), (0, 80, 1), (0, 30, 2)]))
  expect try_move(shared, 1, 3).bystanders == [Bystander { user: 0, obstacle: :other_channel(1) }]
}

test "a move that frees nothing has no bystanders" {
  shared = Allocation(sample(500, [(0, 20, 0)], [(0, 80, 0), (1, 50, 1)]))
  trial = try_move(shared, 0, 3)
  expect trial.effect.changes == [0, 0] and trial.bystanders.is_empty()
}

test "the largest gains and the most helpful moves come first" {
  shared = Allocation(sample(100, [], [(0, 20, 0), (0, 80, 1), (0, 50, 2), (0, 200, 2), (0, 5, 3)]))
  trials = demotions(shared)
  expect trials.map(trial => (trial.mover, trial.freed())) == [(1, 80), (0, 20), (2, 0), (3, 0)]
  expect trials[0].effect.gainers() == [3, 2]
  expect helpful_to(2, trials).map(trial => (trial.mover, trial.effect.changes[2]))
    == [(1, 16), (0, 4)]
}

test "a user never gains by moving down" (seed: u32) {
  for trial in demotions(Allocation(seeded(seed))) { expect trial.freed() >= 0 }
}

test "a move never changes how much is left in the river" (seed: u32, to: Column) {
  shared = Allocation(seeded(seed))
  for user in 0..shared.network.users.size { expect try_move(shared, user, to).effect.unused == 0 }
}

test "a move to the last column helps the others as much as any smaller move down" (seed: u32) {
  shared = Allocation(seeded(seed))
  for last in demotions(shared) {
    for to in last.from..last_column {
      for user, change in try_move(shared, last.mover, to).effect.changes {
        if user != last.mover { expect 0 <= change <= last.effect.changes[user] }
      }
    }
  }
}

test "a move leaves the minimum where it is, and names whoever crosses one" (
  seed: u32,
  pick: u8,
  to: Column,
) {
  network = with_drawn_minimums(seeded(seed), seed)
  mover = Size(pick) % network.users.size
  var users = copy network.users
  users[mover].column = to
  was = liter_by_liter(network).deliveries
  now = liter_by_liter(Network { ..network, users }).deliveries

  effect = try_move(Allocation(network), mover, to).effect
  everybody = List.filled_by(users.size, at => at)
  expect effect.changes == everybody.map(at => now[at] - was[at])
  expect effect.fallen == everybody.filter(at => now[at] < users[at].minimum <= was[at])
  expect effect.risen == everybody.filter(at => was[at] < users[at].minimum <= now[at])
  if to >= network.users[mover].column {
    expect everybody.all(at => if at == mover { now[at] <= was[at] } else { now[at] >= was[at] })
  }
}
