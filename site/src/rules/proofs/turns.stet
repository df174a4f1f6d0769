part of turns

// A user's next liter is asked for at the first level that would give it more than it has.
pub proof fn level_of_next_liter(portion: Int, liters: Int, level: Int) {
  require portion > 0, liters >= 0
  claim (part_of(portion, level) <= liters) == (level <= liters * full_level / portion)
}

// One user asks for no more than the other, both as its column begins and as that ends.
pub spec fn asks_no_more(one: User, its_column: Int, other: User, column: Int) -> Bool {
  wanted_above(one, its_column) <= wanted_above(other, column)
    and wanted_above(one, its_column + 1) <= wanted_above(other, column + 1)
}

// What's been asked at a level lies that far between the two, so it grows with each of them.
pub proof fn part_grows(
  from: Int,
  to: Int,
  level: Int,
  higher_from: Int,
  higher_to: Int,
  higher: Int,
) {
  require from <= to, higher_from <= higher_to, from <= higher_from, to <= higher_to
  require 0 <= level <= higher <= full_level
  claim from + part_of(to - from, level) <= higher_from + part_of(higher_to - higher_from, higher)
}

// A user has asked for no more by the first turn, in one network, than by the second in the other.
pub proof fn asked_grows(one: Network, first: Turn, other: Network, second: Turn, user: Size) {
  spec less = one.users[user]
  spec more = other.users[user]

  require user < one.users.size == other.users.size
  require 0 <= first.level < full_level, 0 <= second.level < full_level
  require wanted_above(less, first.column + 1) <= wanted_above(more, second.column)
    or (asks_no_more(less, first.column, more, second.column)
      and (first.level < second.level
        or (first.level == second.level and first.raised <= second.raised)))

  claim asked(one, first, user) <= asked(other, second, user)

  if wanted_above(less, first.column + 1) > wanted_above(more, second.column) {
    part_grows(
      wanted_above(less, first.column),
      wanted_above(less, first.column) + wanted_in(less, first.column),
      if user < first.raised { first.level + 1 } else { first.level },
      wanted_above(more, second.column),
      wanted_above(more, second.column) + wanted_in(more, second.column),
      if user < second.raised { second.level + 1 } else { second.level },
    )
  }
}

// In the turn after some liters, a user asks for just one more, which it hadn't a step before.
pub proof fn asks_for_one_more(network: Network, user: Size, liters: Int) {
  spec turn = turn_after(network, user, liters)
  spec above = wanted_above(network.users[user], turn.column)
  spec wanted = wanted_in(network.users[user], turn.column)

  require user < network.users.size, 0 <= liters < network.users[user].demand

  claim 0 <= turn.level < full_level and asked(network, turn, user) == liters + 1
  claim above + part_of(wanted, turn.level) <= liters
}

pub proof fn intake_grows(channel: Channel, less: Int, more: Int) {
  require less <= more
  claim intake_for(channel, less) <= intake_for(channel, more)
}

// A flow is enough for what's wanted just if that much of it arrives.
pub proof fn intake_against(channel: Channel, wanted: Int, flow: Flow) {
  require flow <= channel.capacity
  claim if wanted <= arriving(flow, channel.loss_percent) { intake_for(channel, wanted) <= flow }
  claim if wanted > arriving(flow, channel.loss_percent) {
    intake_for(channel, wanted) >= min(flow + 1, channel.capacity)
  }

  claim if wanted >= arriving(flow, channel.loss_percent)
      and canals.is_all_needed(flow, channel.loss_percent) {
    intake_for(channel, wanted) >= flow
  }
}

// The same canals and users in the same places. The supply, the demands and the columns may differ.
pub spec fn has_same_layout(one: Network, other: Network) -> Bool {
  one.channels.size == other.channels.size
    and one.users.size == other.users.size
    and (every at in 1..one.channels.size { one.channels[at] == other.channels[at] })
    and every user in 0..one.users.size { one.users[user].channel == other.users[user].channel }
}

// What would enter the branches of a channel, from the one listed at `first` on.
pub spec fn branch_intake(network: Network, turn: Turn, channel: Int, first: Int) -> Int {
  require first >= 0

  range_list(first, network.channels.size).sum(at => if network.channels[at].source == channel {
    intake_for(network.channels[at], load(network, turn, at))
  } else {
    0
  })
}

proof fn load_from_is_a_sum(network: Network, turn: Turn, channel: Int, first: Int) {
  require 0 <= channel < network.channels.size, 1 <= first <= network.channels.size
  claim load_from(network, turn, channel, max(first, channel + 1))
    == asked_at(network, turn, channel) + branch_intake(network, turn, channel, first)
  decreases network.channels.size - first

  if first < network.channels.size { load_from_is_a_sum(network, turn, channel, first + 1) }
}

// Only the users behind a channel make up its load.
pub proof fn load_grows(one: Network, first: Turn, other: Network, second: Turn, channel: Size) {
  require has_same_layout(one, other), channel < one.channels.size
  require every user in 0..one.users.size {
    if one.passes(one.users[user].channel, channel) {
      asked(one, first, user) <= asked(other, second, user)
    }
  }

  claim load(one, first, channel) <= load(other, second, channel)
  decreases one.channels.size - channel

  prove every at in 1..one.channels.size {
    if one.channels[at].source == channel {
      intake_for(one.channels[at], load(one, first, at))
        <= intake_for(other.channels[at], load(other, second, at))
    }
  } by {
    load_grows(one, first, other, second, at)
    intake_grows(one.channels[at], load(one, first, at), load(other, second, at))
  }

  load_from_is_a_sum(one, first, channel, 1)
  load_from_is_a_sum(other, second, channel, 1)
  sum_le(
    range_list(0, one.users.size),
    user => if one.users[user].channel == channel { asked(one, first, user) } else { 0 },
    user => if other.users[user].channel == channel { asked(other, second, user) } else { 0 },
  )
  sum_le(
    range_list(1, one.channels.size),
    at => if one.channels[at].source == channel {
      intake_for(one.channels[at], load(one, first, at))
    } else {
      0
    },
    at => if other.channels[at].source == channel {
      intake_for(other.channels[at], load(other, second, at))
    } else {
      0
    },
  )
}

// Within one column, or from its end to the start of the next.
pub spec fn is_no_later(first: Turn, second: Turn) -> Bool {
  (first.column == second.column
      and (first.level < second.level
        or (first.level == second.level and first.raised <= second.raised)))
    or (first == Turn { column: second.column - 1, level: full_level, raised: 0 }
      and second.level == 0
      and second.raised == 0)
}

pub proof fn stays_within(network: Network, water: Water, first: Turn, second: Turn) {
  require is_within(network, water, first)
  require every user in 0..network.users.size {
    asked(network, first, user) <= asked(network, second, user)
  }

  claim is_within(network, water, second)

  prove every at in 0..network.channels.size {
    water.flows[at] <= intake_for(network.channels[at], load(network, second, at))
  } by {
    load_grows(network, first, network, second, at)
  }
}

proof fn sum_gap(less: [Int], more: [Int]) {
  require less.size == more.size, every at in 0..less.size { less[at] <= more[at] }
  claim less.sum() <= more.sum()
  claim every at in 0..less.size {
    if less[at] < more[at] { less.sum() < more.sum() }
  }
}

// Nobody has more than they've asked for, and nor has any channel that's listed after this one.
pub spec fn is_within_below(network: Network, water: Water, turn: Turn, channel: Int) -> Bool {
  promises.is_possible(network, water)
    and (every user in 0..network.users.size {
      water.deliveries[user] <= asked(network, turn, user)
    })
    and every at in 0..network.channels.size {
      if at > channel {
        water.flows[at] <= intake_for(network.channels[at], load(network, turn, at))
      }
    }
}

// How much more is wanted at a channel's end than arrives there.
pub spec fn unmet(network: Network, water: Water, turn: Turn, channel: Int) -> Int {
  require has_shape(network, water), 0 <= channel < network.channels.size

  load(network, turn, channel)
    - arriving(water.flows[channel], network.channels[channel].loss_percent)
}

pub proof fn all_is_wanted(network: Network, water: Water, turn: Turn, channel: Int) {
  require 0 <= channel < network.channels.size, is_within_below(network, water, turn, channel)
  claim unmet(network, water, turn, channel) >= 0
  claim every user in 0..network.users.size {
    if network.users[user].channel == channel
        and water.deliveries[user] < asked(network, turn, user) {
      unmet(network, water, turn, channel) > 0
    }
  }

  claim every at in 1..network.channels.size {
    if network.channels[at].source == channel
        and water.flows[at] < intake_for(network.channels[at], load(network, turn, at)) {
      unmet(network, water, turn, channel) > 0
    }
  }

  prove canals.left_at_end(network, water.flows, channel)
    == promises.delivered_at(network, water.deliveries, channel)

  spec users = range_list(0, network.users.size)
  spec given = users.map(user => if network.users[user].channel == channel {
    Int(water.deliveries[user])
  } else {
    0
  })

  spec wanted = users.map(user => if network.users[user].channel == channel {
    asked(network, turn, user)
  } else {
    0
  })

  spec channels = range_list(1, network.channels.size)
  spec entering = channels.map(at => if network.channels[at].source == channel {
    Int(water.flows[at])
  } else {
    0
  })

  spec intakes = channels.map(at => if network.channels[at].source == channel {
    intake_for(network.channels[at], load(network, turn, at))
  } else {
    0
  })

  prove given.sum() == promises.delivered_at(network, water.deliveries, channel)
  prove entering.sum() == canals.onward(network, water.flows, channel)
  load_from_is_a_sum(network, turn, channel, 1)
  prove wanted.sum() + intakes.sum() == load(network, turn, channel)
  sum_gap(given, wanted)
  sum_gap(entering, intakes)
  prove every at in 1..network.channels.size {
    if network.channels[at].source == channel {
      entering[at - 1] == water.flows[at]
        and intakes[at - 1] == intake_for(network.channels[at], load(network, turn, at))
    }
  }
}

pub proof fn all_is_met(network: Network, water: Water, turn: Turn, channel: Int) {
  require 0 <= channel < network.channels.size, promises.is_possible(network, water)
  require every user in 0..network.users.size {
    if network.users[user].channel == channel {
      asked(network, turn, user) <= water.deliveries[user]
    }
  }

  require every at in 1..network.channels.size {
    if network.channels[at].source == channel {
      intake_for(network.channels[at], load(network, turn, at)) <= water.flows[at]
    }
  }

  claim unmet(network, water, turn, channel) <= 0

  load_from_is_a_sum(network, turn, channel, 1)
  prove asked_at(network, turn, channel)
    <= promises.delivered_at(network, water.deliveries, channel)
  prove branch_intake(network, turn, channel, 1) <= canals.onward(network, water.flows, channel)
}

// A shortage is felt at each channel above it, as far as the first that's full.
pub proof fn shortage_climbs(network: Network, water: Water, turn: Turn, from: Size, to: Size) {
  require from < network.channels.size,
    network.passes(from, to),
    is_within_below(network, water, turn, to)
  require unmet(network, water, turn, from) > 0
  require canals.bottleneck(network, water.flows, from) is some(limit) and limit <= to
  claim to <= from and unmet(network, water, turn, to) > 0
  decreases from

  if from != to {
    spec source = network.channels[from].source
    all_is_wanted(network, water, turn, source)
    shortage_climbs(network, water, turn, source, to)
  }
}

// A user who meets a bottleneck before any later liter has been given out is stopped in turn.
pub proof fn stops_in_turn(network: Network, water: Water, user: Size) {
  spec next = turn_after(network, user, water.deliveries[user])
  spec home = network.users[user].channel

  require user < network.users.size,
    promises.is_possible(network, water),
    is_within(network, water, next)
  require canals.bottleneck(network, water.flows, home) is not none

  claim is_stopped_in_turn(network, water, user)

  all_is_wanted(network, water, next, home)
  if canals.bottleneck(network, water.flows, home) is some(limit) {
    shortage_climbs(network, water, next, home, limit)
  }
}

pub proof fn moves_on(network: Network, water: Water, first: Turn, second: Turn) {
  require is_within(network, water, first), is_no_later(first, second)
  claim is_within(network, water, second)

  stays_within(network, water, first, second)
}

// Any channel that now carries a liter too many lies between the user and what left it short.
pub spec fn took_what_it_needed(
  network: Network,
  before: [Flow],
  water: Water,
  user: Size,
  goal: Int,
) -> Bool {
  require has_shape(network, water), before.size == water.flows.size, user < network.users.size

  home = network.users[user].channel
  every at in 0..network.channels.size {
    water.flows[at] == before[at]
      or canals.is_all_needed(water.flows[at], network.channels[at].loss_percent)
      or (water.deliveries[user] < goal
        and network.passes(home, at)
        and canals.bottleneck(network, water.flows, home) is some(limit)
        and limit <= at)
  }
}

// Works up from the last channel, whose branches are all known to be within the turn.
pub proof fn draw_stays_within(
  network: Network,
  before: Water,
  after: Water,
  turn: Turn,
  user: Size,
  last: Int,
) {
  require user < network.users.size, -1 <= last < network.channels.size
  require is_within(network, before, turn), is_within_below(network, after, turn, last)
  require took_what_it_needed(network, before.flows, after, user, asked(network, turn, user))
  claim is_within(network, after, turn)
  decreases last + 1

  if last >= 0 {
    spec here = network.channels[last]
    all_is_wanted(network, after, turn, last)
    intake_against(here, load(network, turn, last), after.flows[last])
    if after.flows[last] != before.flows[last]
        and not canals.is_all_needed(after.flows[last], here.loss_percent) {
      all_is_wanted(network, after, turn, network.users[user].channel)
      shortage_climbs(network, after, turn, network.users[user].channel, last)
    }

    draw_stays_within(network, before, after, turn, user, last - 1)
  }
}

proof fn nothing_asked_at_first(network: Network, channel: Int, first: Int) {
  require 0 <= channel < first <= network.channels.size
  claim load_from(network, Turn { column: 0, level: 0, raised: 0 }, channel, first) == 0
  decreases network.channels.size - first

  if first < network.channels.size {
    nothing_asked_at_first(network, channel, first + 1)
    nothing_asked_at_first(network, first, first + 1)
  }
}

pub proof fn starts_within(network: Network, water: Water) {
  spec start = Turn { column: 0, level: 0, raised: 0 }

  require has_shape(network, water), every flow in water.flows { flow == 0 }
  require every delivery in water.deliveries { delivery == 0 }

  claim is_within(network, water, start)

  prove every at in 0..network.channels.size { load(network, start, at) == 0 } by {
    nothing_asked_at_first(network, at, at + 1)
  }
}
