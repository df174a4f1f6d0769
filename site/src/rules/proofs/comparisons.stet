part of comparisons

proof fn has_same_ways(one: Network, other: Network, channel: Size, upstream: Size) {
  require has_same_layout(one, other), channel < one.channels.size
  claim one.passes(channel, upstream) == other.passes(channel, upstream)
  decreases channel

  if channel != river {
    has_same_ways(one, other, one.channels[channel].source, upstream)
  }
}

proof fn ways_join(network: Network, channel: Size, middle: Size, top: Size) {
  require channel < network.channels.size,
    network.passes(channel, middle),
    network.passes(middle, top)
  claim network.passes(channel, top)
  decreases channel

  if channel != middle {
    ways_join(network, network.channels[channel].source, middle, top)
  }
}

// Whatever holds this channel back, if anything does, is on the way to `home` too.
spec fn shares_its_limit(shared: Allocation, channel: Size, home: Size) -> Bool {
  require channel < shared.network.channels.size, home < shared.network.channels.size

  if bottleneck(shared.network, shared.water.flows, channel) is some(limit) {
    shared.network.passes(home, limit)
  }
}

// If the users of those channels have all that they've asked for, then so do the channels.
proof fn load_is_met(shared: Allocation, turn: Turn, home: Size, channel: Size) {
  spec network = shared.network
  spec water = shared.water

  require home < network.channels.size,
    channel < network.channels.size,
    shares_its_limit(shared, channel, home)
  require every user in 0..network.users.size {
    if shares_its_limit(shared, network.users[user].channel, home) {
      asked(network, turn, user) <= water.deliveries[user]
    }
  }

  claim turns.unmet(network, water, turn, channel) <= 0

  decreases network.channels.size - channel

  prove every at in 1..network.channels.size {
    if network.channels[at].source == channel {
      intake_for(network.channels[at], load(network, turn, at)) <= water.flows[at]
    }
  } by {
    if not shared.is_full(at) { load_is_met(shared, turn, home, at) }
  }

  turns.all_is_met(network, water, turn, channel)
}

// Of two users' next liters, one is asked for first.
proof fn one_asks_first(network: Network, me: Size, mine: Int, other: Size, theirs: Int) {
  spec my_turn = turn_after(network, me, mine)
  spec their_turn = turn_after(network, other, theirs)

  require me < network.users.size, other < network.users.size, me != other
  require 0 <= mine < network.users[me].demand, 0 <= theirs < network.users[other].demand

  claim asked(network, my_turn, other) <= theirs or asked(network, their_turn, me) <= mine

  if (my_turn.column, my_turn.level, me) < (their_turn.column, their_turn.level, other) {
    turns.asked_grows(network, my_turn, network, Turn { ..their_turn, raised: other }, other)
  } else {
    turns.asked_grows(network, their_turn, network, Turn { ..my_turn, raised: me }, me)
  }
}

proof fn asks_within_demand(network: Network, me: Size, liters: Int, other: Size) {
  spec turn = turn_after(network, me, liters)

  require me < network.users.size,
    other < network.users.size,
    0 <= liters < network.users[me].demand

  claim 0 <= asked(network, turn, other) <= network.users[other].demand
  claim asked(network, turn, me) <= liters + 1

  turns.asks_for_one_more(network, me, liters)
}

// Anybody who shares my limit and was refused an earlier liter would have kept me from this one.
pub proof fn had_room(shared: Allocation, me: Size, liters: Int, channel: Size) {
  spec network = shared.network
  spec turn = turn_after(network, me, liters)
  spec home = network.users[me].channel

  require me < network.users.size, 0 <= liters < shared.delivery(me), network.passes(home, channel)

  claim has_room(network, turn, channel)

  prove every other in 0..network.users.size {
    if shares_its_limit(shared, network.users[other].channel, home) {
      asked(network, turn, other) <= shared.water.deliveries[other]
    }
  } by {
    asks_within_demand(network, me, liters, other)
    if other != me and shared.delivery(other) < network.users[other].demand {
      one_asks_first(network, me, liters, other, shared.delivery(other))
    }
  }

  if bottleneck(network, shared.water.flows, channel) is some(limit) {
    ways_join(network, home, channel, limit)
  }

  load_is_met(shared, turn, home, channel)
}

// There was none for my next liter, so there's none for a later one.
proof fn has_no_room(shared: Allocation, me: Size, liters: Int) {
  spec network = shared.network
  spec next = turn_after(network, me, shared.delivery(me))
  spec later = turn_after(network, me, liters)

  require me < network.users.size, shared.delivery(me) <= liters < network.users[me].demand

  claim shared.held_at(me) is some(full) and not has_room(network, later, full)

  turns.asks_for_one_more(network, me, shared.delivery(me))
  turns.asks_for_one_more(network, me, liters)
  prove next.column < later.column or (next.column == later.column and next.level <= later.level)
  prove every other in 0..network.users.size {
    asked(network, next, other) <= asked(network, later, other)
  } by {
    turns.asked_grows(network, next, network, later, other)
  }

  if shared.held_at(me) is some(full) { turns.load_grows(network, next, network, later, full) }
}

proof fn has_no_more_ahead(before: Network, after: Network, me: Size, liters: Int, channel: Size) {
  spec was = turn_after(before, me, liters)
  spec now = turn_after(after, me, liters)

  require me < before.users.size, channel < before.channels.size, has_same_layout(before, after)
  require 0 <= liters < min(before.users[me].demand, after.users[me].demand)
  require asks_no_later(before, after, me, liters)

  claim load(after, now, channel) <= load(before, was, channel)

  turns.asks_for_one_more(before, me, liters)

  // If I've asked for at least as much at every level, then this liter comes at no higher a level.
  if asks_no_more(before.users[me], was.column, after.users[me], now.column)
      and now.level > was.level {
    turns.asked_grows(before, was, after, Turn { ..now, raised: me }, me)
  }

  // By my turn, nobody has asked for more than they had before.
  prove every other in 0..before.users.size {
    asked(after, now, other) <= asked(before, was, other)
  } by {
    if other != me { turns.asked_grows(after, now, before, was, other) }
  }

  turns.load_grows(after, now, before, was, channel)
}

pub proof fn keeps_a_liter(before: Allocation, after: Allocation, me: Size, liters: Int) {
  require me < before.network.users.size, has_same_layout(before.network, after.network)
  require liters < after.network.users[me].demand
  require 0 <= liters < before.delivery(me),
    asks_no_later(before.network, after.network, me, liters)
  require after.network.supply() >= before.network.supply()
  claim after.delivery(me) > liters

  if after.delivery(me) <= liters and after.held_at(me) is some(full) {
    has_no_room(after, me, liters)
    has_same_ways(before.network, after.network, before.network.users[me].channel, full)
    had_room(before, me, liters, full)
    has_no_more_ahead(before.network, after.network, me, liters, full)
  }
}

proof fn gives_all_that_is_wanted(shared: Allocation) {
  spec network = shared.network

  claim shared.flow(river) == min(load(network, turns.last_turn(), river), network.supply())

  if not shared.is_full(river) { load_is_met(shared, turns.last_turn(), river, river) }
}
