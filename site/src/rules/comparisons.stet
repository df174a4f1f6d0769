// What's true of any two allocations that differ by a move, a supply, a demand or a minimum. The
// page's findings rest on these. Nothing here runs.
import ./allocation { Allocation }
import ./canals { arriving, bottleneck }
import ./network { Column, Network, User, river }
import ./portions { next_column, received_in, wanted_above, wanted_in }
import ./turns {
  Turn, asked, asks_no_more, has_room, has_same_layout, intake_for, load, turn_after,
}

part proofs/comparisons

// A user gets a liter just if, in the turn that it asks for it, there's room all along its way.
pub proof fn delivered_if_there_is_room(shared: Allocation, me: Size, liters: Int) {
  spec network = shared.network

  require me < network.users.size, 0 <= liters < network.users[me].demand

  claim (shared.delivery(me) > liters) == every channel in 0..network.channels.size {
    if network.passes(network.users[me].channel, channel) {
      has_room(network, turn_after(network, me, liters), channel)
    }
  }

  if shared.delivery(me) > liters {
    prove every channel in 0..network.channels.size {
      if network.passes(network.users[me].channel, channel) {
        has_room(network, turn_after(network, me, liters), channel)
      }
    } by {
      had_room(shared, me, liters, channel)
    }
  } else {
    has_no_room(shared, me, liters)
  }
}

// When I ask for this liter, nobody has caught up with me or overtaken me, and nobody who isn't
// below me asks for more. If I share a column with somebody, I ask for it no later within that.
pub spec fn asks_no_later(before: Network, after: Network, me: Size, liters: Int) -> Bool {
  require me < before.users.size == after.users.size

  (was, now) = (before.users[me], after.users[me])
  (from, to) = (next_column(was, liters), next_column(now, liters))
  every other in 0..before.users.size {
    other == me
      or wanted_above(after.users[other], to + 1) <= wanted_above(before.users[other], from)
      or (asks_no_more(after.users[other], to, before.users[other], from)
        and asks_no_more(was, from, now, to))
  }
}

// That holds for every liter of my demand.
pub spec fn stands_no_worse(before: Network, after: Network, me: Size) -> Bool {
  require me < before.users.size

  has_same_layout(before, after)
    and after.users[me].demand == before.users[me].demand
    and every liters in 0..before.users[me].demand { asks_no_later(before, after, me, liters) }
}

// I then lose nothing, unless the river falls. So another's move down never costs me water, nor
// does my own move up, more supply, or anything that a lower column asks for.
pub proof fn loses_nothing(before: Allocation, after: Allocation, me: Size) {
  require me < before.network.users.size, stands_no_worse(before.network, after.network, me)
  require after.network.supply() >= before.network.supply()
  claim after.delivery(me) >= before.delivery(me)

  if before.delivery(me) > 0 { keeps_a_liter(before, after, me, before.delivery(me) - 1) }
}

pub spec fn differs_only_in_supply(one: Network, other: Network) -> Bool {
  has_same_layout(one, other) and one.users == other.users
}

// If a channel holds me back, no amount of water in the river would bring me more.
pub proof fn river_is_no_help(now: Allocation, other: Allocation, me: Size) {
  require me < now.network.users.size, stands_no_worse(other.network, now.network, me)
  require now.held_at(me) is some(full) and full != river
  claim other.delivery(me) <= now.delivery(me)

  if other.delivery(me) > now.delivery(me) and now.held_at(me) is some(full) {
    has_same_ways(now.network, other.network, now.network.users[me].channel, full)
    had_room(other, me, now.delivery(me), full)
    has_no_more_ahead(other.network, now.network, me, now.delivery(me), full)
  }
}

// A liter that I get at one supply has room in the channels. So at another, I get it just if the
// river can give all that's wanted of it by then.
pub proof fn only_the_river_decides(now: Allocation, other: Allocation, me: Size, liters: Int) {
  spec (ours, theirs) = (now.network, other.network)
  spec turn = turn_after(ours, me, liters)

  require me < ours.users.size, 0 <= liters < now.delivery(me), differs_only_in_supply(ours, theirs)

  claim (other.delivery(me) > liters) == (theirs.supply() >= load(ours, turn, river))

  prove every channel in 0..ours.channels.size {
    load(theirs, turn, channel) == load(ours, turn, channel)
      and theirs.passes(ours.users[me].channel, channel)
        == ours.passes(ours.users[me].channel, channel)
  } by {
    turns.load_grows(ours, turn, theirs, turn, channel)
    turns.load_grows(theirs, turn, ours, turn, channel)
    has_same_ways(ours, theirs, ours.users[me].channel, channel)
  }

  delivered_if_there_is_room(now, me, liters)
  delivered_if_there_is_room(other, me, liters)
}

// What's asked for in the lower columns makes no difference to my portion in this one, even if it's
// my own remainder.
pub proof fn lower_columns_change_nothing(
  one: Allocation,
  other: Allocation,
  column: Column,
  me: Size,
) {
  spec mine = one.network.users[me]

  require me < one.network.users.size, has_same_layout(one.network, other.network)
  require one.network.supply() == other.network.supply()
  require every at, user in one.network.users {
    every upper in 0..column + 1 {
      wanted_in(other.network.users[at], upper) == wanted_in(user, upper)
    }
  }

  claim received_in(mine, one.delivery(me), column)
    == received_in(other.network.users[me], other.delivery(me), column)

  prove every at, user in one.network.users {
    wanted_above(other.network.users[at], column) == wanted_above(user, column)
      and wanted_above(other.network.users[at], column + 1) == wanted_above(user, column + 1)
  } by {
    prove wanted_in(other.network.users[at], 0) == wanted_in(user, 0)
    prove column < 1 or wanted_in(other.network.users[at], 1) == wanted_in(user, 1)
    prove column < 2 or wanted_in(other.network.users[at], 2) == wanted_in(user, 2)
    prove column < 3 or wanted_in(other.network.users[at], 3) == wanted_in(user, 3)
  }

  spec in_one = received_in(mine, one.delivery(me), column)
  spec in_other = received_in(mine, other.delivery(me), column)
  if in_one > 0 {
    keeps_a_liter(one, other, me, wanted_above(mine, column) + in_one - 1)
  }

  if in_other > 0 {
    keeps_a_liter(other, one, me, wanted_above(mine, column) + in_other - 1)
  }
}

// Only my minimum differs, and it's new, larger or at a higher priority.
pub spec fn has_stronger_minimum(before: Network, after: Network, me: Size) -> Bool {
  require me < before.users.size

  was = before.users[me]
  now = after.users.get(me) else return false
  after.channels == before.channels
    and after.users == before.users.with_item_at(me, now)
    and now == User { ..was, minimum: now.minimum, minimum_column: now.minimum_column }
    and now.minimum >= was.minimum
    and (was.minimum == 0 or now.minimum_column <= was.minimum_column)
}

// Protecting me never brings me less, and never brings another more.
pub proof fn minimum_only_protects(before: Allocation, after: Allocation, me: Size) {
  require me < before.network.users.size, has_stronger_minimum(before.network, after.network, me)
  claim after.delivery(me) >= before.delivery(me)
  claim every other in 0..before.network.users.size {
    if other != me { after.delivery(other) <= before.delivery(other) }
  } by {
    loses_nothing(after, before, other)
  }

  loses_nothing(before, after, me)
}

// The columns never change how much the river gives.
pub proof fn takes_the_same_from_the_river(one: Allocation, other: Allocation) {
  require has_same_layout(one.network, other.network),
    one.network.supply() == other.network.supply()
  require every at, user in one.network.users { other.network.users[at].demand == user.demand }
  claim one.flow(river) == other.flow(river)

  gives_all_that_is_wanted(one)
  gives_all_that_is_wanted(other)
  turns.load_grows(one.network, turns.last_turn(), other.network, turns.last_turn(), river)
  turns.load_grows(other.network, turns.last_turn(), one.network, turns.last_turn(), river)
}
