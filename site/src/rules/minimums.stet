// Who is below a vital minimum, and what supply it would take for nobody to be.
import ./allocation { Allocation }
import ./comparisons { differs_only_in_supply }
import ./edits
import ./network { Flow, Network, max_flow }

part proofs/minimums

// The users whose whole delivery is less than their minimum, in the network's order.
pub fn users_below(shared: Allocation) -> List<Size> {
  claim every user in result { user < shared.network.users.size }
  claim every at, user in shared.network.users {
    result.count_of(at) == if shared.delivery(at) < user.minimum { 1 } else { 0 }
  }

  var found = List<Size>()
  for user in 0..shared.network.users.size {
    if shared.lack(user) > 0 { found.push(user) }
  }

  found
}

// The least supply that meets every minimum. It's none if even the largest doesn't.
pub fn least_supply(network: Network) -> Flow? {
  claim every plan: Allocation {
    if differs_only_in_supply(network, plan.network) {
      meets_every_minimum(plan) == (result is some(least) and plan.network.supply() >= least)
    }
  }

  claim terminates

  if not is_enough(network, max_flow) { return none }
  var too_little = -1, enough: Flow = max_flow
  while enough - too_little > 1 {
    // Every supply from `enough` up meets them all, and none up to `too_little` does.
    invariant every plan: Allocation {
      if differs_only_in_supply(network, plan.network) {
        (if plan.network.supply() >= enough { meets_every_minimum(plan) })
          and if plan.network.supply() <= too_little { not meets_every_minimum(plan) }
      }
    }

    decreases enough - too_little

    supply = (too_little + enough) / 2
    if is_enough(network, supply) { enough = supply } else { too_little = supply }
  }

  enough
}

// More supply never leaves anybody with less, so one try settles all the supplies on one side.
fn is_enough(network: Network, supply: Flow) -> Bool {
  claim every plan: Allocation {
    if differs_only_in_supply(network, plan.network) {
      (if result and plan.network.supply() >= supply { meets_every_minimum(plan) })
        and if not result and plan.network.supply() <= supply { not meets_every_minimum(plan) }
    }
  }

  tried = Allocation(edits.with_supply(network, supply))
  proof more_supply_meets_them_too(network, tried)
  below = users_below(tried)
  prove if not below.is_empty() { below.count_of(below[0]) > 0 }
  below.is_empty()
}

spec fn meets_every_minimum(plan: Allocation) -> Bool {
  every at, user in plan.network.users { plan.water.deliveries[at] >= user.minimum }
}
