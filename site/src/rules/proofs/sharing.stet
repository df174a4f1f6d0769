part of sharing

// The user has a portion in the column, and less than it's due at the level.
spec fn is_behind(
  network: Network,
  water: Water,
  column: Column,
  level: Level,
  user: Size,
) -> Bool {
  require has_shape(network, water), user < network.users.size

  wanted_in(network.users[user], column) > 0
    and water.deliveries[user] < due(network.users[user], column, level)
}

// The user has all that it asks for above this column, or was stopped in its turn.
spec fn is_done_above(network: Network, water: Water, column: Int, user: Size) -> Bool {
  require has_shape(network, water), user < network.users.size

  water.deliveries[user] >= wanted_above(network.users[user], column)
    or is_stopped_in_turn(network, water, user)
}

// Each user in the column is at the level, or was stopped in its turn on the way there.
spec fn stands_at(network: Network, water: Water, column: Column, level: Level) -> Bool {
  is_within(network, water, Turn { column, level, raised: 0 })
    and every user in 0..network.users.size {
      if is_behind(network, water, column, level, user) { is_stopped_in_turn(network, water, user) }
    }
}

// A user who's behind has met a bottleneck. If that was in this very step, it was in its turn.
spec fn has_drawn(
  network: Network,
  water: Water,
  column: Column,
  level: Level,
  user: Size,
) -> Bool {
  require has_shape(network, water), user < network.users.size

  if is_behind(network, water, column, level, user) {
    is_blocked(network, water, user)
      and if water.deliveries[user]
          >= turns.asked(network, Turn { column, level: level - 1, raised: 0 }, user) {
            is_stopped_in_turn(network, water, user)
          }
  }
}

// Water was only added, and everything behind a bottleneck was left as it was.
spec fn builds_on(network: Network, before: Water, after: Water) -> Bool {
  has_shape(network, before)
    and has_shape(network, after)
    and (every channel in 0..network.channels.size {
      if bottleneck(network, before.flows, channel) is not none {
        bottleneck(network, after.flows, channel) == bottleneck(network, before.flows, channel)
      }
    })
    and every user in 0..network.users.size {
      after.deliveries[user] >= before.deliveries[user]
        and if is_blocked(network, before, user) {
          after.deliveries[user] == before.deliveries[user]
        }
    }
}

proof fn one_delivery_changed(network: Network, before: [Flow], after: [Flow], user: Size) {
  require user < network.users.size == before.size, before.size == after.size
  require every other in 0..after.size { other == user or after[other] == before[other] }
  claim every channel in 0..network.channels.size {
    promises.delivered_at(network, after, channel)
      == promises.delivered_at(network, before, channel)
        + if channel == network.users[user].channel { after[user] - before[user] } else { 0 }
  } by {
    sum_differs_at(
      range_list(0, after.size),
      user,
      at => if network.users[at].channel == channel { Int(after[at]) } else { 0 },
      at => if network.users[at].channel == channel { Int(before[at]) } else { 0 },
    )
  }
}

proof fn bottlenecks_stay(network: Network, before: [Flow], after: [Flow]) {
  require network.channels.size == before.size == after.size
  require every at in 0..after.size {
    if bottleneck(network, before, at) is not none { after[at] == before[at] }
  }

  claim every at in 0..after.size {
    if bottleneck(network, before, at) is not none {
      bottleneck(network, after, at) == bottleneck(network, before, at)
    }
  }
}

proof fn blocked_behind_full(network: Network, flows: [Flow], channel: Size, limit: Size) {
  require channel < network.channels.size == flows.size, limit < flows.size
  require network.passes(channel, limit), flows[limit] == network.channels[limit].capacity
  claim bottleneck(network, flows, channel) is not none
  decreases channel

  if channel != limit {
    blocked_behind_full(network, flows, network.channels[channel].source, limit)
  }
}

// Nobody behind a bottleneck gets any more, so a user who was stopped in turn stays so.
proof fn stays_stopped(network: Network, before: Water, after: Water, user: Size) {
  require builds_on(network, before, after), user < network.users.size
  require is_stopped_in_turn(network, before, user)
  claim is_stopped_in_turn(network, after, user)
    and after.deliveries[user] == before.deliveries[user]

  if bottleneck(network, before.flows, network.users[user].channel) is some(limit) {
    prove every other in 0..network.users.size {
      if network.passes(network.users[other].channel, limit) { is_blocked(network, before, other) }
    } by {
      blocked_behind_full(network, before.flows, network.users[other].channel, limit)
    }
  }
}

proof fn all_stay_stopped(network: Network, before: Water, after: Water) {
  require builds_on(network, before, after)
  claim every user in 0..network.users.size {
    if is_stopped_in_turn(network, before, user) { is_stopped_in_turn(network, after, user) }
  } by {
    stays_stopped(network, before, after, user)
  }
}

proof fn one_more_has_drawn(
  network: Network,
  before: Water,
  after: Water,
  column: Column,
  level: Level,
  user: Size,
) {
  spec turn = Turn { column, level: level - 1, raised: user + 1 }
  spec wanted = wanted_in(network.users[user], column)
  spec received = after.deliveries[user] - wanted_above(network.users[user], column)

  require user < network.users.size, level > 0
  require is_possible(network, after),
    builds_on(network, before, after),
    is_within(network, after, turn)
  require every done in 0..user {
    has_drawn(network, before, column, level, done)
      and after.deliveries[done] == before.deliveries[done]
  }

  require is_blocked(network, after, user) or not is_behind(network, after, column, level, user)

  claim every done in 0..user + 1 { has_drawn(network, after, column, level, done) }

  all_stay_stopped(network, before, after)
  if is_behind(network, after, column, level, user)
      and received >= turns.part_of(wanted, level - 1) {
    turns.level_of_next_liter(wanted, received, level - 1)
    turns.level_of_next_liter(wanted, received, level)
    turns.stops_in_turn(network, after, user)
  }
}

// Two portions whose levels are at most one step apart have the same share, to within a liter.
proof fn one_step_is_even(
  ours: Demand,
  we_get: Flow,
  theirs: Demand,
  they_get: Flow,
  low: Level,
  high: Level,
) {
  require high <= low + 1
  require we_get >= turns.part_of(ours, low), they_get <= turns.part_of(theirs, high)
  claim (they_get - 1) * ours < (we_get + 1) * theirs

  // Their share less a liter is below the higher level, and ours plus a liter reaches it.
  prove (they_get - 1) * full_level < theirs * high and ours * high <= (we_get + 1) * full_level
  prove (they_get - 1) * full_level * ours < theirs * high * ours
}

proof fn stopped_in_turn_is_fair(network: Network, water: Water, user: Size) {
  spec ours = network.users[user]
  spec next = turns.turn_after(network, user, water.deliveries[user])

  require user < network.users.size, has_shape(network, water)
  require is_stopped_in_turn(network, water, user), water.deliveries[user] < ours.demand

  claim is_fairly_held(network, water, user)

  prove every other in 0..network.users.size {
    if water.deliveries[other] <= turns.asked(network, next, other) {
      promises.owes_nothing(network, water, other, user)
    }
  } by {
    spec theirs = network.users[other]
    if wanted_in(theirs, next.column) > 0 {
      one_step_is_even(
        wanted_in(ours, next.column),
        portions.received_in(ours, water.deliveries[user], next.column),
        wanted_in(theirs, next.column),
        portions.received_in(theirs, water.deliveries[other], next.column),
        next.level,
        next.level + 1,
      )
    }
  }
}

proof fn turns_are_fair(network: Network, water: Water) {
  require is_possible(network, water), turns.follows_the_turns(network, water)
  claim every user in 0..network.users.size { is_treated_fairly(network, water, user) } by {
    if water.deliveries[user] < network.users[user].demand {
      stopped_in_turn_is_fair(network, water, user)
    }
  }
}

proof fn level_rises(
  network: Network,
  before: Water,
  after: Water,
  column: Column,
  level: Level,
  next: Level,
) {
  require is_possible(network, before),
    stands_at(network, before, column, level),
    builds_on(network, before, after)
  require is_within(network, after, Turn { column, level: next, raised: 0 })
  require every user in 0..network.users.size { has_drawn(network, after, column, next, user) }
  require next == level + 1 or every user in 0..network.users.size {
    is_blocked(network, before, user) or not is_behind(network, after, column, next, user)
  }

  claim stands_at(network, after, column, next)

  prove every user in 0..network.users.size {
    if is_behind(network, after, column, next, user) { is_stopped_in_turn(network, after, user) }
  } by {
    if is_behind(network, before, column, level, user) {
      stays_stopped(network, before, after, user)
    } else if is_blocked(network, before, user) {
      // It was exactly at the level when its bottleneck formed, so its next turn came after that.
      spec liters = before.deliveries[user]
      spec above = wanted_above(network.users[user], column)
      prove above <= liters < above + wanted_in(network.users[user], column)
      turns.level_of_next_liter(wanted_in(network.users[user], column), liters - above, level)
      turns.moves_on(
        network,
        before,
        Turn { column, level, raised: 0 },
        turns.turn_after(network, user, liters),
      )
      turns.stops_in_turn(network, before, user)

      // Nothing has changed behind that bottleneck since.
      stays_stopped(network, before, after, user)
    }
  }
}
