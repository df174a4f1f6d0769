part of sharing

// Nobody in this column or a lower one has had any water yet.
spec fn is_dry_from(network: Network, water: Water, column: Int) -> Bool {
  has_shape(network, water) and every user in 0..network.users.size {
    if network.users[user].column >= column { water.deliveries[user] == 0 }
  }
}

// Nobody in the column is above the level, and the lower columns are still dry.
spec fn is_at_most(network: Network, water: Water, column: Column, level: Level) -> Bool {
  is_dry_from(network, water, column + 1) and every user in 0..network.users.size {
    if network.users[user].column == column {
      water.deliveries[user] <= due(network.users[user].demand, level)
    }
  }
}

// Each user in the column is at the level, or was fairly stopped on the way there.
spec fn stands_at(network: Network, water: Water, column: Column, level: Level) -> Bool {
  is_at_most(network, water, column, level) and every user in 0..network.users.size {
    if is_behind(network, water, column, level, user) { is_fairly_held(network, water, user) }
  }
}

spec fn has_drawn(
  network: Network,
  water: Water,
  column: Column,
  level: Level,
  user: Size,
) -> Bool {
  require has_shape(network, water), user < network.users.size

  is_blocked(network, water, user) or not is_behind(network, water, column, level, user)
}

// Water was only added, and everything behind a bottleneck was left as it was.
spec fn builds_on(network: Network, before: Water, after: Water) -> Bool {
  has_shape(network, before)
    and has_shape(network, after)
    and (every channel in 0..network.channels.size {
      if bottleneck(network, before.flows, channel) is not none {
        bottleneck(network, after.flows, channel) == bottleneck(network, before.flows, channel)
      }
    })
    and every user in 0..network.users.size {
      after.deliveries[user] >= before.deliveries[user]
        and if is_blocked(network, before, user) {
          after.deliveries[user] == before.deliveries[user]
        }
    }
}

proof fn one_delivery_changed(network: Network, before: [Flow], after: [Flow], user: Size) {
  require user < network.users.size == before.size, before.size == after.size
  require every other in 0..after.size { other == user or after[other] == before[other] }
  claim every channel in 0..network.channels.size {
    promises.delivered_at(network, after, channel)
      == promises.delivered_at(network, before, channel)
        + if channel == network.users[user].channel { after[user] - before[user] } else { 0 }
  } by {
    sum_differs_at(
      range_list(0, after.size),
      user,
      at => if network.users[at].channel == channel { Int(after[at]) } else { 0 },
      at => if network.users[at].channel == channel { Int(before[at]) } else { 0 },
    )
  }
}

proof fn bottlenecks_stay(network: Network, before: [Flow], after: [Flow]) {
  require network.channels.size == before.size == after.size
  require every at in 0..after.size {
    if bottleneck(network, before, at) is not none { after[at] == before[at] }
  }

  claim every at in 0..after.size {
    if bottleneck(network, before, at) is not none {
      bottleneck(network, after, at) == bottleneck(network, before, at)
    }
  }
}

proof fn blocked_behind_full(network: Network, flows: [Flow], channel: Size, limit: Size) {
  require channel < network.channels.size == flows.size, limit < flows.size
  require network.passes(channel, limit), flows[limit] == network.channels[limit].capacity
  claim bottleneck(network, flows, channel) is not none
  decreases channel

  if channel != limit {
    blocked_behind_full(network, flows, network.channels[channel].source, limit)
  }
}

// Nobody behind a bottleneck gets any more, so what was fair there stays fair.
proof fn stays_held(network: Network, before: Water, after: Water, user: Size) {
  require builds_on(network, before, after), user < network.users.size
  require is_fairly_held(network, before, user)
  claim is_fairly_held(network, after, user)

  if bottleneck(network, before.flows, network.users[user].channel) is some(limit) {
    prove every other in 0..network.users.size {
      if network.passes(network.users[other].channel, limit) { is_blocked(network, before, other) }
    } by {
      blocked_behind_full(network, before.flows, network.users[other].channel, limit)
    }
  }
}

proof fn all_stay_fair(network: Network, before: Water, after: Water) {
  require builds_on(network, before, after), is_possible(network, after)
  claim every user in 0..network.users.size {
    if is_treated_fairly(network, before, user) { is_treated_fairly(network, after, user) }
  } by {
    if is_fairly_held(network, before, user) { stays_held(network, before, after, user) }
  }
}

// Two users whose levels are at most one step apart have the same share, to within a liter.
proof fn one_step_is_even(
  ours: Demand,
  we_get: Flow,
  theirs: Demand,
  they_get: Flow,
  low: Level,
  high: Level,
) {
  require high <= low + 1, we_get >= due(ours, low), they_get <= due(theirs, high)
  claim (they_get - 1) * ours < (we_get + 1) * theirs

  // Their share less a liter is below the higher level, and ours plus a liter reaches it.
  prove (they_get - 1) * full_level < theirs * high and ours * high <= (we_get + 1) * full_level
  prove (they_get - 1) * full_level * ours < theirs * high * ours
}

proof fn stopped_in_step(network: Network, water: Water, user: Size, low: Level, high: Level) {
  require user < network.users.size, high <= low + 1
  require is_at_most(network, water, network.users[user].column, high)
  require is_blocked(network, water, user),
    water.deliveries[user] >= due(network.users[user].demand, low)
  claim is_fairly_held(network, water, user)

  prove every other in 0..network.users.size {
    promises.owes_nothing(network, water, other, user)
  } by {
    if network.users[other].column == network.users[user].column {
      one_step_is_even(
        network.users[user].demand,
        water.deliveries[user],
        network.users[other].demand,
        water.deliveries[other],
        low,
        high,
      )
    }
  }
}

proof fn level_rises(
  network: Network,
  before: Water,
  after: Water,
  column: Column,
  level: Level,
  next: Level,
) {
  require stands_at(network, before, column, level), builds_on(network, before, after)
  require is_at_most(network, after, column, next)
  require every user in 0..network.users.size { has_drawn(network, after, column, next, user) }
  require next == level + 1 or every user in 0..network.users.size {
    is_blocked(network, before, user) or not is_behind(network, after, column, next, user)
  }

  claim stands_at(network, after, column, next)

  prove every user in 0..network.users.size {
    if is_behind(network, after, column, next, user) { is_fairly_held(network, after, user) }
  } by {
    if is_behind(network, before, column, level, user) {
      stays_held(network, before, after, user)
    } else if is_blocked(network, before, user) {
      // It was exactly at the level when its bottleneck formed, and has been held since.
      stopped_in_step(network, before, user, level, level)
      stays_held(network, before, after, user)
    } else {
      stopped_in_step(network, after, user, level, next)
    }
  }
}
