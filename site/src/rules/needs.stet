// What supply the users whose cards are in one column need, for all that the canals can bring them.
import ./allocation { Allocation }
import ./comparisons { differs_only_in_supply }
import ./network { Column, Flow, Network, max_flow, river }
import ./portions { demand_above, portion, short_column }
import ./sharing { due }
import ./turns { full_level, load, turn_after }

pub type Need = still_short | stays_dry | enough_at(Flow)

// `flooded` is the plan at the largest supply. A user counts with its whole delivery, wherever its
// minimum is served.
pub fn of_column(flooded: Allocation, column: Column) -> Need {
  spec is_short = any at, user in flooded.network.users {
    user.column == column and flooded.held_at(at) == river
  }

  spec is_dry = every at, user in flooded.network.users {
    if user.column == column { flooded.delivery(at) == 0 }
  }

  require flooded.network.supply() == max_flow
  claim (result == :still_short) == is_short
  claim (result == :stays_dry) == (is_dry and not is_short)

  // They have as much at that supply and at each larger one, and one of them has less below it.
  claim every plan: Allocation {
    if result is :enough_at(least) and differs_only_in_supply(flooded.network, plan.network) {
      has_as_much(plan, flooded, column) == (plan.network.supply() >= least)
    }
  }

  var needed = 0, gets_water = false
  for at, user in flooded.network.users {
    // `needed` is the least supply for the users before this one.
    invariant 0 <= needed <= max_flow
    invariant every plan: Allocation {
      if differs_only_in_supply(flooded.network, plan.network) {
        (plan.network.supply() >= needed) == every other in 0..at {
          if flooded.network.users[other].column == column {
            plan.water.deliveries[other] >= flooded.water.deliveries[other]
          }
        }
      }
    }

    if user.column != column { continue }
    if flooded.held_at(at) == river { return :still_short }
    if flooded.delivery(at) == 0 { continue }
    gets_water = true
    for_last_liter = supply_for_next_liter(flooded.network, at, flooded.delivery(at) - 1)

    // At any supply, the user gets that liter just if the river can give this much.
    proof comparisons.only_the_river_decides(flooded, flooded, at, flooded.delivery(at) - 1)
    needed = max(needed, for_last_liter)
  }

  if gets_water { :enough_at(needed) } else { :stays_dry }
}

// What the river has to give by the time that a user, who has this many liters, asks for one more.
// A search among the supplies would have to share the water some twenty times for each column.
fn supply_for_next_liter(network: Network, user: Size, liters: Flow) -> Int {
  spec turn = turn_after(network, user, liters)

  require user < network.users.size, liters < network.users[user].demand
  claim result == load(network, turn, river)

  asker = network.users[user]
  column = short_column(asker, liters)
  level = (liters - demand_above(asker, column)) * full_level / portion(asker, column)

  // What's wanted at the end of each channel. Those who were entered first are a step ahead.
  var wanted = List.filled(network.channels.size, 0)
  for at, other in network.users {
    invariant every channel, sum in wanted {
      sum == range_list(0, at).sum(earlier => if network.users[earlier].channel == channel {
        turns.asked(network, turn, earlier)
      } else {
        0
      })
    }

    wanted[other.channel] += due(other, column, if at <= user { level + 1 } else { level })
  }

  for at in reverse 1..network.channels.size {
    // The branches that are done so far have been added to their sources.
    invariant every upper, sum in wanted {
      sum == turns.load_from(network, turn, upper, max(at, upper + 1))
    }

    channel = network.channels[at]
    intake = (wanted[at] * 100).ceil_div(100 - channel.loss_percent)
    prove min(intake, channel.capacity) == turns.intake_for(channel, load(network, turn, at))
    wanted[channel.source] += min(intake, channel.capacity)
  }

  wanted[river]
}

// If I believe my column's heading, no other supply would have brought me more.
pub proof fn heading_costs_me_nothing(
  flooded: Allocation,
  chosen: Allocation,
  other: Allocation,
  me: Size,
) {
  spec network = flooded.network

  require network.supply() == max_flow, me < network.users.size
  require differs_only_in_supply(network, chosen.network),
    differs_only_in_supply(network, other.network)

  claim match of_column(flooded, network.users[me].column) {
    :enough_at(least) => if chosen.network.supply() >= least {
      chosen.delivery(me) >= other.delivery(me)
    }
    :stays_dry => other.delivery(me) == 0
    :still_short => true
  }

  comparisons.loses_nothing(other, flooded, me)
}

spec fn has_as_much(plan: Allocation, other: Allocation, column: Column) -> Bool {
  require plan.network.users.size == other.network.users.size

  every at, user in plan.network.users {
    if user.column == column { plan.water.deliveries[at] >= other.water.deliveries[at] }
  }
}
