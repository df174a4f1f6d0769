// Says what keeps each user short.
import ./allocation { Allocation }
import ./comparisons
import ./network { Column, Network, User, column_count, river }
import ./turns

part proofs/limits

// A case's number is the channel that's full, which for a higher priority may be the river.
pub type Limit = served | river_supply | narrow_channel(Size) | higher_priority(Size)

// Each user's limit, in the network's order.
pub fn limits(shared: Allocation) -> List<Limit> {
  claim result.size == shared.network.users.size
  claim every user, limit in result { is_true_of(shared, user, limit) }
  claim every user, limit in result { is_blamed_by_the_rule(shared, user, limit) }
  claim every user, limit in result { points_to_the_remedy(shared, user, limit) }
  claim terminates
  claim never panics except ["deep recursion"]

  unopposed =
    List.filled_by(column_count, column => Allocation(with_column_first(shared.network, column)))
  var found = List<Limit>()
  for at, user in shared.network.users { found.push(limit_of(shared, at, unopposed[user.column])) }

  found
}

// Something is always full when a user is short. If it would get more without the higher columns,
// they're blamed when that's at least half of what it lacks, when they leave it nothing, or when
// that place would no longer hold it back.
fn limit_of(shared: Allocation, user: Size, unopposed: Allocation) -> Limit {
  require user < shared.network.users.size
  proved require goes_first(shared.network, unopposed.network, shared.network.users[user].column)
  claim is_true_of(shared, user, result) and is_blamed_by_the_rule(shared, user, result)
  claim points_to_the_remedy(shared, user, result)

  proof going_first_gives_one_answer(shared.network, unopposed, user)
  full = shared.held_at(user) else return :served
  gain = unopposed.delivery(user) - shared.delivery(user)
  is_half = gain * 2 >= shared.shortage(user)
  if gain > 0 and (is_half or shared.delivery(user) == 0 or unopposed.held_at(user) != full) {
    proof gains_only_from_a_rival(shared, unopposed, user, full)
    return :higher_priority(full)
  }

  if full == river { :river_supply } else { :narrow_channel(full) }
}

fn with_column_first(network: Network, first: Column) -> Network {
  claim goes_first(network, result, first)

  Network {
    ..network,
    users: network.users.map(user => User {
      ..user,
      column: if user.column == first { 0 } else { 1 },
    }),
  }
}

// The users in columns above this one who receive water through the channel.
pub fn higher_users(shared: Allocation, channel: Size, column: Column) -> List<Size> {
  claim every other in result { outranks_at(shared, other, channel, column) }
  claim every other in 0..shared.network.users.size {
    result.count_of(other) == if outranks_at(shared, other, channel, column) { 1 } else { 0 }
  }

  var found = List<Size>()
  for at, user in shared.network.users {
    invariant every other in 0..shared.network.users.size {
      found.count_of(other)
        == if other < at and outranks_at(shared, other, channel, column) { 1 } else { 0 }
    }

    is_drawing = shared.delivery(at) > 0 and shared.network.passes(user.channel, channel)
    if user.column < column and is_drawing { found.push(at) }
  }

  found
}

// A card never blames something that isn't in the user's way.
spec fn is_true_of(shared: Allocation, user: Size, limit: Limit) -> Bool {
  require user < shared.network.users.size

  users = shared.network.users
  match limit {
    :served => shared.delivery(user) == users[user].demand
    :river_supply => shared.held_at(user) == river
    :narrow_channel(full) => shared.held_at(user) == full and full != river
    :higher_priority(full) =>
      shared.held_at(user) == full and has_a_rival_at(shared.network, user, full)
  }
}

// A user in a higher column has this channel on its way.
spec fn has_a_rival_at(network: Network, user: Size, channel: Size) -> Bool {
  require user < network.users.size

  any other in network.users {
    other.column < network.users[user].column and network.passes(other.channel, channel)
  }
}

spec fn outranks_at(shared: Allocation, other: Int, channel: Size, column: Column) -> Bool {
  users = shared.network.users
  0 <= other < users.size
    and users[other].column < column
    and shared.delivery(other) > 0
    and shared.network.passes(users[other].channel, channel)
}

// README.md's rule for when a card says "Higher priority". `is_true_of` settles the other cases.
spec fn is_blamed_by_the_rule(shared: Allocation, user: Size, limit: Limit) -> Bool {
  require user < shared.network.users.size

  has = shared.water.deliveries[user]
  any first: Allocation {
    goes_first(shared.network, first.network, shared.network.users[user].column)
      and (limit is :higher_priority(_))
        == (first.water.deliveries[user] > has
          and (first.water.deliveries[user] - has >= first.shortage(user)
            or has == 0
            or first.held_at(user) != shared.held_at(user)))
  }
}

// If a card says "Higher priority", then putting the user's column first brings it more. If it
// doesn't, then that brings it no more, or else just adds to what it had, and makes up less than
// half of what it lacks.
spec fn points_to_the_remedy(shared: Allocation, user: Size, limit: Limit) -> Bool {
  require user < shared.network.users.size

  (me, has) = (shared.network.users[user], shared.water.deliveries[user])
  every first: Allocation {
    if goes_first(shared.network, first.network, me.column) {
      would_have = first.water.deliveries[user]
      if limit is :higher_priority(_) {
        would_have > has
      } else {
        would_have <= has or (has > 0 and would_have - has < me.demand - would_have)
      }
    }
  }
}

// The same canals and users, with this column's users served before all the others.
spec fn goes_first(before: Network, after: Network, column: Column) -> Bool {
  after.channels == before.channels
    and after.users.size == before.users.size
    and every at, was in before.users {
      now = after.users[at]
      now.channel == was.channel
        and now.demand == was.demand
        and (now.column == 0) == (was.column == column)
    }
}
