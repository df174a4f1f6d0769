// Says what keeps each user short.
import ./allocation { Allocation }
import ./comparisons
import ./network { Column, Network, User, column_count, river }
import ./turns

part proofs/limits

// A case's number is the channel that's full, which for a higher priority may be the river.
pub type Limit = served | river_supply | narrow_channel(Size) | higher_priority(Size)

// A user's limit, and the two parts of its shortage. `to_higher` is what it would gain if its
// column went first. The rest is owed to the place that would then hold it back, which needn't be
// full now.
pub data Cause { limit: Limit, to_higher: Int, to_place: Int, place: Size? }

// Each user's cause, in the network's order.
pub fn causes(shared: Allocation) -> List<Cause> {
  claim result.size == shared.network.users.size
  claim every user, cause in result { is_true_of(shared, user, cause.limit) }
  claim every user, cause in result { is_blamed_by_the_rule(shared, user, cause.limit) }
  claim every user, cause in result { points_to_the_remedy(shared, user, cause.limit) }
  claim every user, cause in result { splits_the_shortage(shared, user, cause) }
  claim every cause in result { agrees_with_its_figures(cause) }
  claim terminates
  claim never panics except ["deep recursion"]

  unopposed =
    List.filled_by(column_count, column => Allocation(with_column_first(shared.network, column)))
  var found = List<Cause>()
  for at, user in shared.network.users { found.push(cause_of(shared, at, unopposed[user.column])) }

  found
}

fn cause_of(shared: Allocation, user: Size, unopposed: Allocation) -> Cause {
  require user < shared.network.users.size
  proved require goes_first(shared.network, unopposed.network, shared.network.users[user].column)
  claim is_true_of(shared, user, result.limit) and is_blamed_by_the_rule(shared, user, result.limit)
  claim points_to_the_remedy(shared, user, result.limit)
  claim splits_the_shortage(shared, user, result) and agrees_with_its_figures(result)

  proof going_first_gives_one_answer(shared.network, unopposed, user)
  proof comparisons.loses_nothing(shared, unopposed, user)
  full = shared.held_at(user)
    else return Cause { limit: :served, to_higher: 0, to_place: 0, place: none }
  to_higher = unopposed.delivery(user) - shared.delivery(user)
  (to_place, place) = (unopposed.shortage(user), unopposed.held_at(user))

  // Something is always full when a user is short. Higher priorities are blamed instead if they're
  // owed half or more, if they leave the user nothing, or if it's only held there because of them.
  if to_higher > 0 and (to_higher >= to_place or shared.delivery(user) == 0 or place != full) {
    proof gains_only_from_a_rival(shared, unopposed, user, full)
    return Cause { limit: :higher_priority(full), to_higher, to_place, place }
  }

  limit: Limit = if full == river { :river_supply } else { :narrow_channel(full) }
  Cause { limit, to_higher, to_place, place }
}

fn with_column_first(network: Network, first: Column) -> Network {
  claim goes_first(network, result, first)

  Network {
    ..network,
    users: network.users.map(user => User {
      ..user,
      column: if user.column == first { 0 } else { 1 },
    }),
  }
}

// The users in columns above this one who receive water through the channel.
pub fn higher_users(shared: Allocation, channel: Size, column: Column) -> List<Size> {
  claim every other in result { outranks_at(shared, other, channel, column) }
  claim every other in 0..shared.network.users.size {
    result.count_of(other) == if outranks_at(shared, other, channel, column) { 1 } else { 0 }
  }

  var found = List<Size>()
  for at, user in shared.network.users {
    invariant every other in 0..shared.network.users.size {
      found.count_of(other)
        == if other < at and outranks_at(shared, other, channel, column) { 1 } else { 0 }
    }

    is_drawing = shared.delivery(at) > 0 and shared.network.passes(user.channel, channel)
    if user.column < column and is_drawing { found.push(at) }
  }

  found
}

// A card never blames something that isn't in the user's way.
spec fn is_true_of(shared: Allocation, user: Size, limit: Limit) -> Bool {
  require user < shared.network.users.size

  users = shared.network.users
  match limit {
    :served => shared.delivery(user) == users[user].demand
    :river_supply => shared.held_at(user) == river
    :narrow_channel(full) => shared.held_at(user) == full and full != river
    :higher_priority(full) =>
      shared.held_at(user) == full and has_a_rival_at(shared.network, user, full)
  }
}

// A user in a higher column has this channel on its way.
spec fn has_a_rival_at(network: Network, user: Size, channel: Size) -> Bool {
  require user < network.users.size

  any other in network.users {
    other.column < network.users[user].column and network.passes(other.channel, channel)
  }
}

spec fn outranks_at(shared: Allocation, other: Int, channel: Size, column: Column) -> Bool {
  users = shared.network.users
  0 <= other < users.size
    and users[other].column < column
    and shared.delivery(other) > 0
    and shared.network.passes(users[other].channel, channel)
}

// README.md's rule for when a card says "Higher priority". `is_true_of` settles the other cases.
spec fn is_blamed_by_the_rule(shared: Allocation, user: Size, limit: Limit) -> Bool {
  require user < shared.network.users.size

  has = shared.water.deliveries[user]
  any first: Allocation {
    goes_first(shared.network, first.network, shared.network.users[user].column)
      and (limit is :higher_priority(_))
        == (first.water.deliveries[user] > has
          and ((first.water.deliveries[user] - has) * 2 >= shared.network.users[user].demand - has
            or has == 0
            or first.held_at(user) != shared.held_at(user)))
  }
}

// If a card says "Higher priority", then putting the user's column first brings it more. If it
// doesn't, then that brings it no more, or else just adds to what it had, and makes up less than
// half of what it lacks.
spec fn points_to_the_remedy(shared: Allocation, user: Size, limit: Limit) -> Bool {
  require user < shared.network.users.size

  (me, has) = (shared.network.users[user], shared.water.deliveries[user])
  every first: Allocation {
    if goes_first(shared.network, first.network, me.column) {
      would_have = first.water.deliveries[user]
      if limit is :higher_priority(_) {
        would_have > has
      } else {
        would_have <= has or (has > 0 and would_have - has < me.demand - would_have)
      }
    }
  }
}

// Neither part is negative, and they add up to the shortage. The first is just what the user would
// gain if its column went first, and the rest is owed to the nearest place that's full then.
spec fn splits_the_shortage(shared: Allocation, user: Size, cause: Cause) -> Bool {
  require user < shared.network.users.size

  (me, has) = (shared.network.users[user], shared.water.deliveries[user])
  cause.to_higher >= 0
    and cause.to_place >= 0
    and cause.to_higher + cause.to_place == me.demand - has
    and (cause.place is none) == (cause.to_place == 0)
    and (every first: Allocation {
      if goes_first(shared.network, first.network, me.column) {
        cause.to_higher == first.water.deliveries[user] - has
      }
    })
    and any first: Allocation {
      goes_first(shared.network, first.network, me.column) and cause.place == first.held_at(user)
    }
}

// A card's limit never contradicts the figures under it. Higher priorities are only named if some
// is owed to them. The river or a channel is only named if more is owed to a place, and where the
// card gives both parts, it's that place.
spec fn agrees_with_its_figures(cause: Cause) -> Bool {
  match cause.limit {
    :served => cause.to_higher == 0 and cause.to_place == 0
    :higher_priority(_) => cause.to_higher > 0
    :river_supply =>
      cause.to_higher < cause.to_place and (cause.to_higher == 0 or cause.place == river)
    :narrow_channel(full) =>
      cause.to_higher < cause.to_place and (cause.to_higher == 0 or cause.place == full)
  }
}

// The same canals and users, with this column's users served before all the others.
spec fn goes_first(before: Network, after: Network, column: Column) -> Bool {
  after.channels == before.channels
    and after.users.size == before.users.size
    and every at, was in before.users {
      now = after.users[at]
      now.channel == was.channel
        and now.demand == was.demand
        and (now.column == 0) == (was.column == column)
    }
}
