// What supply the users whose cards are in one column need, for all that the canals can bring them.
import ./allocation { Allocation }
import ./comparisons { differs_only_in_supply }
import ./network { Column, Flow, max_flow, river }
import ./outlook

pub type Need = still_short | stays_dry | enough_at(Flow)

// `flooded` is the plan at the largest supply. A user counts with its whole delivery, wherever its
// minimum is served.
pub fn of_column(flooded: Allocation, column: Column) -> Need {
  spec is_short = any at, user in flooded.network.users {
    user.column == column and flooded.held_at(at) == river
  }

  spec is_dry = every at, user in flooded.network.users {
    if user.column == column { flooded.delivery(at) == 0 }
  }

  require flooded.network.supply() == max_flow
  claim (result == :still_short) == is_short
  claim (result == :stays_dry) == (is_dry and not is_short)

  // They have as much at that supply and at each larger one, and one of them has less below it.
  claim every plan: Allocation {
    if result is :enough_at(least) and differs_only_in_supply(flooded.network, plan.network) {
      has_as_much(plan, flooded, column) == (plan.network.supply() >= least)
    }
  }

  :enough_at(outlook.enough_for(flooded.network, column) else return :still_short)
}

spec fn has_as_much(plan: Allocation, other: Allocation, column: Column) -> Bool {
  require plan.network.users.size == other.network.users.size

  every at, user in plan.network.users {
    if user.column == column { plan.water.deliveries[at] >= other.water.deliveries[at] }
  }
}
