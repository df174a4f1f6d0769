import ../example
import ./network { Network }
import ./samples { large, sample, seeded, with_drawn_minimums }

fn figures_for(network: Network) -> Figures {
  shared = Allocation(network)
  of_plan(shared, limits.causes(shared), :cubic_meters)
}

test "a delivery and the unused water aren't both rounded up" {
  shown = figures_for(sample(2000, [], [(0, 1235, 0)]))
  expect (shown.delivered, shown.lost, shown.unused) == (1240, 0, 760)
  expect shown.users[0].demand == Fill { part: 1240, whole: 1240, rest: 0 }
}

test "a hundred small deliveries add up to their column, and each is still served in full" {
  shown = figures_for(sample(2000, [], List.filled(100, (0, 14, 0))))
  expect shown.columns[0] == Fill { part: 1400, whole: 1400, rest: 0 }
  expect shown.users.count(user => user.demand == Fill { part: 20, whole: 20, rest: 0 }) == 40
  expect shown.users.count(user => user.demand == Fill { part: 10, whole: 10, rest: 0 }) == 60
}

test "a user's trickle shows, but unused water of a few liters is rounded like any other" {
  trickle = figures_for(sample(2000, [], [(0, 1, 0)]))
  expect (trickle.users[0].demand.part, trickle.delivered, trickle.unused) == (10, 10, 1990)
  nearly_all = figures_for(sample(2000, [], [(0, 1996, 0)]))
  expect (nearly_all.delivered, nearly_all.unused) == (2000, 0)
}

// Waterworks frees 410 l/s, of which Paper mill gains 360 and Potato fields 46, and 4 are lost.
test "a move's loss of a few liters doesn't push a gain off its nearest figure" {
  shown = of_move(what_if.try_move(Allocation(example.dry_summer), 3, 3), :cubic_meters)
  expect (shown.changes[3], shown.changes[7], shown.changes[9], shown.lost) == (-410, 360, 50, 0)
}

fn is_near(figure: Int, amount: Int, unit: Unit) -> Bool {
  if unit == :liters { figure == amount } else { figure % 10 == 0 and (figure - amount).abs() < 10 }
}

fn expect_fill(shown: Fill, part: Int, whole: Int, unit: Unit) {
  expect is_near(shown.part, part, unit) and is_near(shown.whole, whole, unit)
  expect is_near(shown.rest, whole - part, unit) and shown.part <= shown.whole
}

fn positions(count: Size) -> List<Size> { List.filled_by(count, at => at) }

fn expect_true_figures(network: Network, unit: Unit) {
  shared = Allocation(network)
  causes = limits.causes(shared)
  (shown, balance) = (of_plan(shared, causes, unit), shared.balance())
  expect (shown.supply - network.supply()).abs() <= 5 or network.supply() < 5
  expect is_near(shown.delivered, balance.delivered(), unit)
    and is_near(shown.lost, balance.lost, unit)
  expect shown.delivered + shown.lost + shown.unused == shown.supply
  expect shown.users.sum(user => user.demand.part) == shown.delivered
  expect shown.columns.sum(column => column.part) == shown.delivered
  expect shown.channels.sum(channel => channel.loss) == shown.lost

  var by_column = List.filled(column_count, 0), drawn = List.filled(network.channels.size, 0)
  for at, user in network.users {
    (own, cause) = (shown.users[at], causes[at])
    expect_fill(own.demand, shared.delivery(at), user.demand, unit)
    expect_fill(own.minimum, user.minimum - shared.lack(at), user.minimum, unit)
    expect own.minimum.whole <= own.demand.whole and own.minimum.rest <= own.demand.rest
    expect if shared.lack(at) > 0 {
      own.minimum.part == own.demand.part
    } else {
      own.minimum.whole <= own.demand.part
    }

    expect is_near(own.owed.to_higher, cause.to_higher, unit)
      and is_near(own.owed.to_place, cause.to_place, unit)
    is_about_minimum = portions.is_split(user) and shared.lack(at) > 0
    expect own.owed.to_higher + own.owed.to_place
      == if is_about_minimum { own.minimum.rest } else { own.demand.rest }

    apart = if portions.is_split(user) { own.minimum.part } else { 0 }
    by_column[user.minimum_column] += apart
    by_column[user.column] += own.demand.part - apart
    drawn[user.channel] += own.demand.part
  }

  expect shown.columns.map(column => column.part) == by_column
  for at, own in shown.channels {
    expect_fill(own.capacity, shared.flow(at), network.channels[at].capacity, unit)
    expect is_near(own.loss, shared.loss(at), unit)
    passed_on = network.branches(at).sum(branch => shown.channels[branch].capacity.part)
    expect own.capacity.part == own.loss + drawn[at] + passed_on
  }
}

test "a plan's figures are near its amounts, agree with each other and add up" (seed: u32) {
  set_time_limit(120s)
  for network in [seeded(seed), large(seed, most_flow: 3000), large(seed)] {
    for unit in Unit.all {
      expect_true_figures(
        if seed % 3 == 0 { network } else { with_drawn_minimums(network, seed) },
        unit,
      )
    }
  }
}

test "a move's figures are near its changes and add up, whether it's up or down" (
  seed: u32,
  pick: u8,
  to: Column,
) {
  set_time_limit(120s)
  for network in [seeded(seed), large(seed)] {
    shared = Allocation(with_drawn_minimums(network, seed))
    trial = what_if.try_move(shared, Size(pick) % network.users.size, to)
    for unit in Unit.all {
      shown = of_move(trial, unit)
      expect shown.changes.sum() + shown.lost == 0 and is_near(shown.lost, trial.effect.lost, unit)
      expect (shown.changes[trial.mover] == 0) == (trial.freed() == 0)
      for at, change in trial.effect.changes { expect is_near(shown.changes[at], change, unit) }
    }
  }
}
