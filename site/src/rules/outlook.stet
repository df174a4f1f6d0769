// How the same plan fares at other supplies.
import ./allocation { Allocation }
import ./edits
import ./network { Column, Flow, Network, column_count, max_flow, river }
import ./portions
import ./sharing { share }

pub fn at_largest_supply(network: Network) -> Allocation {
  Allocation(edits.with_supply(network, max_flow))
}

// The most that the users can take from the river, however much it has.
pub fn most_usable(network: Network) -> Flow { at_largest_supply(network).flow(river) }

// A round number for the top of a scale of supplies, with some room beyond what can be used. For a
// larger supply it doubles, so that it doesn't shift with each move of the slider.
pub fn top_supply(network: Network) -> Flow {
  claim result >= network.supply() and result >= 100

  needed = max(most_usable(network) * 11 / 10, 100)
  var unit = 100
  while unit * 100 <= needed { unit *= 10 }

  var top = needed.ceil_div(unit) * unit
  while top < network.supply() { top *= 2 }

  min(top, max_flow)
}

// The supply at which the chart's curves bend, because the portions in this column and above it can
// take no more, and the next column begins to fill. It's none if the river would hold one of them
// back even at the largest supply. This only picks readings. A column's heading comes from
// needs.stet, and goes by cards and not by portions.
fn bend_after(network: Network, column: Column) -> Flow? {
  users = network.users.filter_map(user => portions.down_to(user, column))
  flooded = at_largest_supply(Network { ..network, users })
  for user in 0..users.size {
    if flooded.held_at(user) == river { return none }
  }

  flooded.flow(river)
}

// What each user would receive at one supply.
pub data Reading { supply: Flow, deliveries: List<Flow> }

const even_steps = 48

// Readings from a dry river up to `top`, in order. The bend after each column is among them, since
// even steps would cut its corner.
pub fn readings(network: Network, top: Flow) -> List<Reading> {
  var supplies = Set<Flow>()
  for step in 0..=even_steps { supplies.add(top * step / even_steps) }

  for column in 0..column_count {
    if bend_after(network, column) is some(bend) { supplies.add(min(bend, top)) }
  }

  var found = List<Reading>()
  for supply in supplies {
    found.push(Reading { supply, deliveries: share(edits.with_supply(network, supply)).deliveries })
  }

  found.sorted_by(reading => reading.supply)
}
