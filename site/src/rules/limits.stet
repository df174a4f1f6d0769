// Says what keeps each user short. That's always about the first of its portions that's short.
import ./allocation { Allocation }
import ./comparisons
import ./network { Column, Network, User, column_count, river }
import ./portions { demand_above, next_column, portion, received_in, wanted_above, wanted_in }
import ./turns

part proofs/limits

// A case's number is the channel that's full, which for a higher priority may be the river.
pub type Limit = served | river_supply | narrow_channel(Size) | higher_priority(Size)

// The limit of a user's portion in `column`, and the two parts of its shortage. `to_higher` is what
// it would gain if that column went first. The rest is owed to the place that would then hold it
// back, which needn't be full now.
pub data Cause { column: Column, limit: Limit, to_higher: Int, to_place: Int, place: Size? }

// Each user's cause, in the network's order.
pub fn causes(shared: Allocation) -> List<Cause> {
  claim result.size == shared.network.users.size
  claim every user, cause in result { is_true_of(shared, user, cause.limit) }
  claim every user, cause in result { is_blamed_by_the_rule(shared, user, cause.limit) }
  claim every user, cause in result { points_to_the_remedy(shared, user, cause.limit) }
  claim every user, cause in result { splits_the_shortage(shared, user, cause) }
  claim every cause in result { agrees_with_its_figures(cause) }
  claim terminates
  claim never panics except ["deep recursion"]

  unopposed =
    List.filled_by(column_count, column => Allocation(with_column_first(shared.network, column)))
  var found = List<Cause>()
  for at, user in shared.network.users {
    column = portions.short_column(user, shared.delivery(at))

    // Only a remainder that's short needs a plan of its own, in which its minimum stays ahead.
    if demand_above(user, column) > 0 and shared.shortage(at) > 0 {
      own = Allocation(with_minimum_ahead(unopposed[column].network, at, user))
      found.push(cause_of(shared, at, own))
    } else {
      found.push(cause_of(shared, at, unopposed[column]))
    }
  }

  found
}

fn cause_of(shared: Allocation, user: Size, unopposed: Allocation) -> Cause {
  require user < shared.network.users.size
  proved require shared.shortage(user) == 0 or goes_first(shared, unopposed.network, user)
  claim is_true_of(shared, user, result.limit) and is_blamed_by_the_rule(shared, user, result.limit)
  claim points_to_the_remedy(shared, user, result.limit)
  claim splits_the_shortage(shared, user, result) and agrees_with_its_figures(result)

  me = shared.network.users[user]
  column = portions.short_column(me, shared.delivery(user))
  full = shared.held_at(user) else {
    proof stays_served(shared, user)
    return Cause { column, limit: :served, to_higher: 0, to_place: 0, place: none }
  }

  proof going_first_gives_one_answer(shared, unopposed, user)
  has = portions.served(me, shared.delivery(user), column)
  would_have = portions.served(me, unopposed.delivery(user), column)
  (to_higher, to_place) = (would_have - has, portion(me, column) - would_have)
  place = if to_place > 0 { unopposed.held_at(user) } else { none }

  // Something is always full when a portion is short. Higher priorities are blamed instead if
  // they're owed half or more, if they leave it nothing, or if it's only held there by them.
  if to_higher > 0 and (to_higher >= to_place or has == 0 or place != full) {
    proof gains_only_from_a_rival(shared, unopposed, user, full)
    return Cause { column, limit: :higher_priority(full), to_higher, to_place, place }
  }

  limit: Limit = if full == river { :river_supply } else { :narrow_channel(full) }
  Cause { column, limit, to_higher, to_place, place }
}

// When a column goes first, its portions are served here, which leaves room for a minimum ahead.
const front: Column = 1

// Each user's portion in this column is served before all the rest of what anybody asks for.
//
// Moving the cards wouldn't do, since a portion may be just a minimum or a remainder. But a minimum
// is the way to have any part of a demand served apart, so the portion is made into one. The user's
// real minimum is then part of that or of the rest, and each user keeps its position and its
// demand.
fn with_column_first(network: Network, first: Column) -> Network {
  claim result.channels == network.channels and result.users.size == network.users.size
  claim every at, was in network.users {
    is_put_first(was, first, result.users[at]) and wanted_above(result.users[at], front) == 0
  }

  Network {
    ..network,
    users: network.users.map(user => User {
      ..user,
      minimum: portion(user, first),
      minimum_column: front,
      column: front + 1,
    }),
  }
}

// For a remainder that goes first, its user's own minimum has to stay ahead of it. `column_first`
// is from `with_column_first`, and `user` is as it was before that. It gets its real minimum back,
// in the column before `front`, and its card goes to `front`, beside the others' portions.
fn with_minimum_ahead(column_first: Network, at: Size, user: User) -> Network {
  var users = copy column_first.users
  users[at] = User { ..user, minimum_column: front - 1, column: front }
  Network { ..column_first, users }
}

// The other users who receive water through the channel in a column above this one.
pub fn higher_users(shared: Allocation, me: Size, channel: Size, column: Column) -> List<Size> {
  claim every other in result { outranks_at(shared, other, me, channel, column) }
  claim every other in 0..shared.network.users.size {
    result.count_of(other) == if outranks_at(shared, other, me, channel, column) { 1 } else { 0 }
  }

  var found = List<Size>()
  for at, user in shared.network.users {
    invariant every other in 0..shared.network.users.size {
      found.count_of(other)
        == if other < at and outranks_at(shared, other, me, channel, column) { 1 } else { 0 }
    }

    is_drawing = shared.delivery(at) > 0 and shared.network.passes(user.channel, channel)
    if at != me and demand_above(user, column) > 0 and is_drawing { found.push(at) }
  }

  found
}

// A card never blames something that isn't in the user's way.
spec fn is_true_of(shared: Allocation, user: Size, limit: Limit) -> Bool {
  require user < shared.network.users.size

  users = shared.network.users
  match limit {
    :served => shared.delivery(user) == users[user].demand
    :river_supply => shared.held_at(user) == river
    :narrow_channel(full) => shared.held_at(user) == full and full != river
    :higher_priority(full) => shared.held_at(user) == full and has_a_rival_at(shared, user, full)
  }
}

// The column of the portion that a user's card explains.
spec fn column_of(shared: Allocation, user: Size) -> Int {
  require user < shared.network.users.size

  next_column(shared.network.users[user], shared.water.deliveries[user])
}

spec fn portion_wants(shared: Allocation, user: Size) -> Int {
  require user < shared.network.users.size

  wanted_in(shared.network.users[user], column_of(shared, user))
}

// What that portion receives in a plan, which may be another one.
spec fn portion_gets(shared: Allocation, user: Size, plan: Allocation) -> Int {
  require user < shared.network.users.size == plan.network.users.size

  received_in(shared.network.users[user], plan.water.deliveries[user], column_of(shared, user))
}

// The nearest full place on that portion's way in a plan, if it's short there.
spec fn portion_held_at(shared: Allocation, user: Size, plan: Allocation) -> Size? {
  require user < shared.network.users.size == plan.network.users.size

  if portion_gets(shared, user, plan) < portion_wants(shared, user) {
    plan.held_at(user)
  } else {
    none
  }
}

// Another user has a portion in a higher column, and this channel on its way.
spec fn has_a_rival_at(shared: Allocation, user: Size, channel: Size) -> Bool {
  require user < shared.network.users.size

  any at, other in shared.network.users {
    at != user
      and wanted_above(other, column_of(shared, user)) > 0
      and shared.network.passes(other.channel, channel)
  }
}

spec fn outranks_at(
  shared: Allocation,
  other: Int,
  me: Size,
  channel: Size,
  column: Column,
) -> Bool {
  users = shared.network.users
  0 <= other < users.size
    and other != me
    and min(shared.delivery(other), wanted_above(users[other], column)) > 0
    and shared.network.passes(users[other].channel, channel)
}

// README.md's rule for when a card says "Higher priority". `is_true_of` settles the other cases.
spec fn is_blamed_by_the_rule(shared: Allocation, user: Size, limit: Limit) -> Bool {
  require user < shared.network.users.size

  (has, wants) = (portion_gets(shared, user, shared), portion_wants(shared, user))
  if has == wants { return limit is not :higher_priority(_) }
  any first: Allocation {
    goes_first(shared, first.network, user)
      and (limit is :higher_priority(_))
        == (portion_gets(shared, user, first) > has
          and ((portion_gets(shared, user, first) - has) * 2 >= wants - has
            or has == 0
            or portion_held_at(shared, user, first) != shared.held_at(user)))
  }
}

// If a card says "Higher priority", then putting the portion's column first brings it more. If it
// doesn't, then that brings it no more, or else just adds to what it had, and makes up less than
// half of what it lacks.
spec fn points_to_the_remedy(shared: Allocation, user: Size, limit: Limit) -> Bool {
  require user < shared.network.users.size

  (has, wants) = (portion_gets(shared, user, shared), portion_wants(shared, user))
  every first: Allocation {
    if goes_first(shared, first.network, user) {
      would_have = portion_gets(shared, user, first)
      if limit is :higher_priority(_) {
        would_have > has
      } else {
        would_have <= has or (has > 0 and would_have - has < wants - would_have)
      }
    }
  }
}

// Neither part is negative, and they add up to the shortage of the first portion that's short. The
// first is just what that would gain if its column went first, and the rest is owed to the nearest
// place that's full then.
spec fn splits_the_shortage(shared: Allocation, user: Size, cause: Cause) -> Bool {
  require user < shared.network.users.size

  has = portion_gets(shared, user, shared)
  cause.column == column_of(shared, user)
    and cause.to_higher >= 0
    and cause.to_place >= 0
    and cause.to_higher + cause.to_place == portion_wants(shared, user) - has
    and (cause.place is none) == (cause.to_place == 0)
    and (every first: Allocation {
      if goes_first(shared, first.network, user) {
        cause.to_higher == portion_gets(shared, user, first) - has
      }
    })
    and (cause.place is none or any first: Allocation {
      goes_first(shared, first.network, user) and cause.place == first.held_at(user)
    })
}

// A card's limit never contradicts the figures under it. Higher priorities are only named if some
// is owed to them. The river or a channel is only named if more is owed to a place, and where the
// card gives both parts, it's that place.
spec fn agrees_with_its_figures(cause: Cause) -> Bool {
  match cause.limit {
    :served => cause.to_higher == 0 and cause.to_place == 0
    :higher_priority(_) => cause.to_higher > 0
    :river_supply =>
      cause.to_higher < cause.to_place and (cause.to_higher == 0 or cause.place == river)
    :narrow_channel(full) =>
      cause.to_higher < cause.to_place and (cause.to_higher == 0 or cause.place == full)
  }
}

// The same canals and users, with the column of my short portion served before all the others.
// Nothing is ahead of it but my own minimum, if that portion is my remainder.
spec fn goes_first(shared: Allocation, after: Network, me: Size) -> Bool {
  require me < shared.network.users.size

  (before, column) = (shared.network, column_of(shared, me))
  after.channels == before.channels
    and after.users.size == before.users.size
    and every at, was in before.users {
      now = after.users[at]
      is_put_first(was, column, now)
        and wanted_above(now, front) == if at == me { wanted_above(was, column) } else { 0 }
    }
}

spec fn is_put_first(was: User, column: Int, now: User) -> Bool {
  now.channel == was.channel
    and now.demand == was.demand
    and wanted_in(now, front) == wanted_in(was, column)
}
