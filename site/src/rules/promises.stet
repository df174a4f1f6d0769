// The board's rules, written for the prover. Every Allocation is proved to keep them.
import ./canals { last_full, left_at_end, total_loss, within_capacity }
import ./network { Flow, Network, river }
import ./portions { next_column, received_in, wanted_above, wanted_in }

// What enters each channel and what each user receives, both in the network's order.
pub data Water { flows: List<Flow>, deliveries: List<Flow> }

pub spec fn has_shape(network: Network, water: Water) -> Bool {
  water.flows.size == network.channels.size and water.deliveries.size == network.users.size
}

// What the users at the end of a channel receive between them.
pub spec fn delivered_at(network: Network, deliveries: [Flow], channel: Int) -> Int {
  require deliveries.size == network.users.size

  range_list(0, deliveries.size)
    .sum(user => if network.users[user].channel == channel { Int(deliveries[user]) } else { 0 })
}

// Water could really flow like this. No channel is over its capacity, nobody gets more than they
// asked for, and the water adds up at the end of each channel and over the whole network.
pub spec fn is_possible(network: Network, water: Water) -> Bool {
  has_shape(network, water)
    and within_capacity(network, water.flows)
    and (every user in 0..network.users.size {
      water.deliveries[user] <= network.users[user].demand
    })
    and (every channel in 0..network.channels.size {
      left_at_end(network, water.flows, channel) == delivered_at(network, water.deliveries, channel)
    })
    and water.flows[river] == water.deliveries.sum() + total_loss(network, water.flows)
}

// `other` has no claim to give way to the first portion of `user` that's short. It receives nothing
// in a lower column. If it has a portion in the same one, then handing over a single liter would
// leave that with the smaller share.
pub spec fn owes_nothing(network: Network, water: Water, other: Int, user: Int) -> Bool {
  require has_shape(network, water), 0 <= other < network.users.size, 0 <= user < network.users.size

  (theirs, ours) = (network.users[other], network.users[user])
  (they_get, we_get) = (water.deliveries[other], water.deliveries[user])
  column = next_column(ours, we_get)
  they_get <= wanted_above(theirs, column + 1)
    and if wanted_in(theirs, column) > 0 {
      (received_in(theirs, they_get, column) - 1) * wanted_in(ours, column)
        < (received_in(ours, we_get, column) + 1) * wanted_in(theirs, column)
    }
}

// The user's water has to pass a bottleneck, and nobody else behind that owes it any.
pub spec fn is_fairly_held(network: Network, water: Water, user: Int) -> Bool {
  require has_shape(network, water), 0 <= user < network.users.size

  last_full(network, water.flows, network.users[user].channel) is some(limit)
    and every other in 0..network.users.size {
      if network.way_to(network.users[other].channel).has(limit) {
        owes_nothing(network, water, other, user)
      }
    }
}

pub spec fn is_treated_fairly(network: Network, water: Water, user: Int) -> Bool {
  require has_shape(network, water), 0 <= user < network.users.size

  water.deliveries[user] == network.users[user].demand or is_fairly_held(network, water, user)
}
