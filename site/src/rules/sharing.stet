// Shares the water. The columns are served in turn. Within one, everybody's share of their demand
// rises together, like a water level, and each user stops where a bottleneck forms above it.
import ./canals { bottleneck, draw }
import ./network { Column, Demand, Flow, Network, column_count }
import ./promises { Water, has_shape, is_fairly_held, is_possible, is_treated_fairly }

part proofs/sharing

// A level is a share of demand, out of this. No demand is larger, so one step of the level is never
// more than one liter a second to anybody.
const full_level = 1 << 20

type Level = Int where 0 <= it <= full_level

pub fn share(network: Network) -> Water {
  claim is_possible(network, result)
  claim every user in 0..network.users.size { is_treated_fairly(network, result, user) }
  claim terminates
  claim never panics except ["deep recursion"]

  var water = Water {
    flows: List.filled(network.channels.size, 0),
    deliveries: List.filled(network.users.size, 0),
  }

  for column in 0..column_count {
    invariant every user in 0..network.users.size {
      if network.users[user].column < column { is_treated_fairly(network, water, user) }
    }

    spec before = water
    serve(network, edit water, column)
    proof all_stay_fair(network, before, water)
  }

  water
}

// Raises a column's level to the top. It leaps wherever that leaves nobody behind, and otherwise
// halves the leap, so each new bottleneck is met in a single step.
fn serve(network: Network, edit water: Water, column: Column) {
  proved require is_possible(network, water) and is_dry_from(network, water, column)
  claim is_possible(network, water) and is_dry_from(network, water, column + 1)
  claim builds_on(network, old water, water)
  claim every user in 0..network.users.size {
    if network.users[user].column == column { is_treated_fairly(network, water, user) }
  }

  var level: Level = 0, leap: Level = full_level
  while level < full_level {
    // Each accepted trial is possible, and leaves alone whatever was already behind a bottleneck.
    invariant is_possible(network, water) and builds_on(network, old water, water)
    invariant stands_at(network, water, column, level)
    decreases (full_level - level, leap)

    next = min(level + leap, full_level)
    trial = raised(network, water, column, next)
    if leap == 1 or not strands_anybody(network, water, trial, column, next) {
      proof level_rises(network, water, trial, column, level, next)
      (water, level) = (trial, next)
    }

    leap = if leap == 1 { full_level } else { leap / 2 }
  }
}

// What a user is due at a level.
fn due(demand: Demand, level: Level) -> Flow {
  claim (result - 1) * full_level < demand * level <= result * full_level
  claim result <= demand

  (demand * level).ceil_div(full_level)
}

// The water once each user in the column has drawn as much as it can of what it's due at `level`.
fn raised(network: Network, water: Water, column: Column, level: Level) -> Water {
  proved require is_possible(network, water) and is_at_most(network, water, column, level)
  claim is_possible(network, result) and builds_on(network, water, result)
  claim is_at_most(network, result, column, level)
  claim every user in 0..network.users.size { has_drawn(network, result, column, level, user) }

  var higher = copy water
  for at, user in network.users {
    invariant is_possible(network, higher) and builds_on(network, water, higher)
    invariant is_at_most(network, higher, column, level)
    invariant every done in 0..at { has_drawn(network, higher, column, level, done) }

    if user.column == column { top_up(network, edit higher, at, due(user.demand, level)) }
  }

  higher
}

fn top_up(network: Network, edit water: Water, user: Size, goal: Flow) {
  proved require is_possible(network, water) and user < network.users.size
  proved require water.deliveries[user] <= goal <= network.users[user].demand
  claim is_possible(network, water) and builds_on(network, old water, water)
  claim water.deliveries[user] <= goal
  claim water.deliveries[user] == goal or is_blocked(network, water, user)
  claim every other in 0..network.users.size {
    other == user or water.deliveries[other] == (old water).deliveries[other]
  }

  wanted = goal - water.deliveries[user]
  water.deliveries[user] += draw(network, edit water.flows, network.users[user].channel, wanted)
  proof one_delivery_changed(network, (old water).deliveries, water.deliveries, user)
  proof bottlenecks_stay(network, (old water).flows, water.flows)
}

// Whether a user who could still draw before the trial falls short in it.
fn strands_anybody(
  network: Network,
  before: Water,
  trial: Water,
  column: Column,
  level: Level,
) -> Bool {
  proved require has_shape(network, before) and has_shape(network, trial)
  claim result or every user in 0..network.users.size {
    is_blocked(network, before, user) or not is_behind(network, trial, column, level, user)
  }

  for user in 0..network.users.size {
    if is_behind(network, trial, column, level, user) and not is_blocked(network, before, user) {
      return true
    }
  }

  false
}

fn is_behind(network: Network, water: Water, column: Column, level: Level, user: Size) -> Bool {
  network.users[user].column == column
    and water.deliveries[user] < due(network.users[user].demand, level)
}

fn is_blocked(network: Network, water: Water, user: Size) -> Bool {
  bottleneck(network, water.flows, network.users[user].channel) is not none
}
