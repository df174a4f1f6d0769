// Shares the water. The columns are served in turn. Within one, every portion's share rises
// together, like a water level, and each user stops where a bottleneck forms above it.
import ./canals { bottleneck, draw }
import ./network { Column, Demand, Flow, Network, User, column_count }
import ./portions { demand_above, portion, wanted_above, wanted_in }
import ./promises { Water, has_shape, is_fairly_held, is_possible, is_treated_fairly }
import ./turns { Turn, full_level, is_stopped_in_turn, is_within }

part proofs/sharing

pub type Level = Int where 0 <= it <= full_level

pub fn share(network: Network) -> Water {
  claim is_possible(network, result)
  claim every user in 0..network.users.size { is_treated_fairly(network, result, user) }
  claim turns.follows_the_turns(network, result)
  claim terminates
  claim never panics except ["deep recursion"]

  var water = Water {
    flows: List.filled(network.channels.size, 0),
    deliveries: List.filled(network.users.size, 0),
  }

  proof turns.starts_within(network, water)
  for column in 0..column_count {
    // The portions in the columns above this one have had their turns.
    invariant every user in 0..network.users.size { is_done_above(network, water, column, user) }

    spec before = water
    serve(network, edit water, column)
    proof all_stay_stopped(network, before, water)
  }

  proof turns_are_fair(network, water)
  water
}

// Raises a column's level to the top. It leaps wherever that leaves nobody behind, and otherwise
// halves the leap, so each new bottleneck is met in a single step.
fn serve(network: Network, edit water: Water, column: Column) {
  proved require is_possible(network, water)
    and is_within(network, water, Turn { column, level: 0, raised: 0 })
  proved require every user in 0..network.users.size { is_done_above(network, water, column, user) }
  claim is_possible(network, water)
    and is_within(network, water, Turn { column: column + 1, level: 0, raised: 0 })
  claim builds_on(network, old water, water)
  claim every user in 0..network.users.size {
    if wanted_in(network.users[user], column) > 0 {
      is_done_above(network, water, column + 1, user)
    }
  }

  var level: Level = 0, leap: Level = full_level
  while level < full_level {
    // Each accepted trial is possible, and leaves alone whatever was already behind a bottleneck.
    invariant is_possible(network, water) and builds_on(network, old water, water)

    // Whoever is below the level was stopped in its turn.
    invariant stands_at(network, water, column, level)
    decreases (full_level - level, leap)

    next = min(level + leap, full_level)
    proof turns.moves_on(
      network,
      water,
      Turn { column, level, raised: 0 },
      Turn { column, level: next - 1, raised: 0 },
    )
    if raised(network, water, column, next, may_strand: leap == 1) is some(trial) {
      proof level_rises(network, water, trial, column, level, next)
      (water, level) = (trial, next)
    }

    leap = if leap == 1 { full_level } else { leap / 2 }
  }
}

// What a user is due in all, once this column is at a level.
pub fn due(user: User, column: Column, level: Level) -> Flow {
  claim result == wanted_above(user, column) + turns.part_of(wanted_in(user, column), level)
  claim result <= user.demand

  demand_above(user, column) + (portion(user, column) * level).ceil_div(full_level)
}

// The water once each user in the column has drawn as much as it can of what it's due at `level`.
// Unless `may_strand`, it's none as soon as a user who could still draw before falls short.
fn raised(
  network: Network,
  water: Water,
  column: Column,
  level: Level,
  may_strand: Bool = false,
) -> Water? {
  proved require is_possible(network, water) and level > 0
  proved require is_within(network, water, Turn { column, level: level - 1, raised: 0 })
  claim if may_strand { result is not none }
  claim if result is some(trial) {
    is_possible(network, trial)
      and builds_on(network, water, trial)
      and is_within(network, trial, Turn { column, level, raised: 0 })
      and (every user in 0..network.users.size { has_drawn(network, trial, column, level, user) })
      and (may_strand or every user in 0..network.users.size {
        is_blocked(network, water, user) or not is_behind(network, trial, column, level, user)
      })
  }

  var higher = copy water
  for at, user in network.users {
    // The users before this one have had their turn at the level, and the rest haven't yet.
    invariant is_within(network, higher, Turn { column, level: level - 1, raised: at })

    spec before = higher
    spec turn = Turn { column, level: level - 1, raised: at + 1 }
    proof turns.moves_on(network, higher, Turn { ..turn, raised: at }, turn)
    if portion(user, column) > 0 {
      goal = due(user, column, level)
      top_up(network, edit higher, at, goal)
      if higher.deliveries[at] < goal and not may_strand and not is_blocked(network, water, at) {
        return none
      }

      proof turns.draw_stays_within(network, before, higher, turn, at, network.channels.size - 1)
    }

    proof one_more_has_drawn(network, before, higher, column, level, at)
  }

  higher
}

fn top_up(network: Network, edit water: Water, user: Size, goal: Flow) {
  proved require is_possible(network, water) and user < network.users.size
  proved require water.deliveries[user] <= goal <= network.users[user].demand
  claim is_possible(network, water) and builds_on(network, old water, water)
  claim water.deliveries[user] <= goal
  claim water.deliveries[user] == goal or is_blocked(network, water, user)
  claim every other in 0..network.users.size {
    other == user or water.deliveries[other] == (old water).deliveries[other]
  }

  claim turns.took_what_it_needed(network, (old water).flows, water, user, goal)

  wanted = goal - water.deliveries[user]
  water.deliveries[user] += draw(network, edit water.flows, network.users[user].channel, wanted)
  proof one_delivery_changed(network, (old water).deliveries, water.deliveries, user)
  proof bottlenecks_stay(network, (old water).flows, water.flows)
}

fn is_blocked(network: Network, water: Water, user: Size) -> Bool {
  bottleneck(network, water.flows, network.users[user].channel) is not none
}
