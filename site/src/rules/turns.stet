// The order in which liters are asked for, and whether the canals have room for each, written for
// the prover. This fixes every delivery exactly, so it lets two allocations be compared.
import ./canals { arriving, last_full }
import ./network { Channel, Flow, Network, User, column_count }
import ./portions { next_column, wanted_above, wanted_in }
import ./promises { Water, has_shape }

part proofs/turns

// A level is a share of a portion, out of this. No demand is larger, so one step of the level is
// never more than one liter a second to anybody.
pub const full_level = 1 << 20

// A moment in the asking. The higher columns have asked for all that they want, and the lower ones
// for nothing. This one has asked up to `level`, and its users before `raised` for one step more.
pub spec data Turn { column: Int, level: Int, raised: Int }

pub spec fn part_of(portion: Int, level: Int) -> Int { (portion * level).ceil_div(full_level) }

// All that a user has asked for by this turn.
pub spec fn asked(network: Network, turn: Turn, user: Int) -> Int {
  require 0 <= user < network.users.size

  asker = network.users[user]
  level = if user < turn.raised { turn.level + 1 } else { turn.level }
  wanted_above(asker, turn.column) + part_of(wanted_in(asker, turn.column), level)
}

// The turn in which a user asks for one more liter, when it has asked for `liters` already.
pub spec fn turn_after(network: Network, user: Int, liters: Int) -> Turn {
  require 0 <= user < network.users.size

  asker = network.users[user]
  column = next_column(asker, liters)
  level = (liters - wanted_above(asker, column)) * full_level / wanted_in(asker, column)
  Turn { column, level, raised: user + 1 }
}

// What would enter a channel for `wanted` to reach its end, or else as much as fits.
pub spec fn intake_for(channel: Channel, wanted: Int) -> Int {
  min((wanted * 100).ceil_div(100 - channel.loss_percent), channel.capacity)
}

// What's wanted at a channel's end by this turn: by its users, and by its branches.
pub spec fn load(network: Network, turn: Turn, channel: Int) -> Int {
  require 0 <= channel < network.channels.size

  load_from(network, turn, channel, channel + 1)
}

// The same, leaving out the branches that are listed before `first`.
pub spec fn load_from(network: Network, turn: Turn, channel: Int, first: Int) -> Int {
  require 0 <= channel < first <= network.channels.size
  decreases network.channels.size - first

  if first == network.channels.size { return asked_at(network, turn, channel) }
  branch = network.channels[first]
  load_from(network, turn, channel, first + 1)
    + if branch.source == channel {
      intake_for(branch, load_from(network, turn, first, first + 1))
    } else {
      0
    }
}

pub spec fn asked_at(network: Network, turn: Turn, channel: Int) -> Int {
  range_list(0, network.users.size).sum(user => if network.users[user].channel == channel {
    asked(network, turn, user)
  } else {
    0
  })
}

pub spec fn has_room(network: Network, turn: Turn, channel: Size) -> Bool {
  require channel < network.channels.size

  here = network.channels[channel]
  load(network, turn, channel) <= arriving(here.capacity, here.loss_percent)
}

// No user has more than it has asked for by this turn, and no channel carries more than that takes.
pub spec fn is_within(network: Network, water: Water, turn: Turn) -> Bool {
  has_shape(network, water)
    and (every user in 0..network.users.size {
      water.deliveries[user] <= asked(network, turn, user)
    })
    and every at in 0..network.channels.size {
      water.flows[at] <= intake_for(network.channels[at], load(network, turn, at))
    }
}

// The user's next liter found no room at its bottleneck, and nobody behind that has been given a
// liter that was asked for later.
pub spec fn is_stopped_in_turn(network: Network, water: Water, user: Int) -> Bool {
  require has_shape(network, water), 0 <= user < network.users.size

  next = turn_after(network, user, water.deliveries[user])
  last_full(network, water.flows, network.users[user].channel) is some(limit)
    and limit < network.channels.size
    and not has_room(network, next, limit)
    and every other in 0..network.users.size {
      if network.way_to(network.users[other].channel).has(limit) {
        water.deliveries[other] <= asked(network, next, other)
      }
    }
}

pub spec fn is_served_in_turn(network: Network, water: Water, user: Int) -> Bool {
  require has_shape(network, water), 0 <= user < network.users.size

  water.deliveries[user] == network.users[user].demand or is_stopped_in_turn(network, water, user)
}

// Everybody has asked for all that they want.
pub spec fn last_turn() -> Turn { Turn { column: column_count, level: 0, raised: 0 } }

pub spec fn follows_the_turns(network: Network, water: Water) -> Bool {
  is_within(network, water, last_turn())
    and every user in 0..network.users.size { is_served_in_turn(network, water, user) }
}
