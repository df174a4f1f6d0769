// How the same plan fares at other supplies.
import ./allocation { Allocation }
import ./edits
import ./network { Flow, Network, max_flow, river }

// The most that the users can take from the river, however much it has.
pub fn most_usable(network: Network) -> Flow {
  Allocation(edits.with_supply(network, max_flow)).flow(river)
}

// A round number for the top of a scale of supplies, with some room beyond what can be used.
pub fn top_supply(network: Network) -> Flow {
  claim result >= network.supply() and result >= 100

  needed = max(max(most_usable(network) * 11 / 10, network.supply()), 100)
  var unit = 100
  while unit * 100 <= needed { unit *= 10 }

  min(needed.ceil_div(unit) * unit, max_flow)
}
