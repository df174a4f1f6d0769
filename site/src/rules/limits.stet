// Says what keeps each user short.
import ./allocation { Allocation }
import ./network { Column, Network, column_count, river }

// A case's number is the channel that's full, which for a higher priority may be the river.
pub type Limit = served | river_supply | narrow_channel(Size) | higher_priority(Size)

// Each user's limit, in the network's order.
pub fn limits(shared: Allocation) -> List<Limit> {
  claim result.size == shared.network.users.size
  claim every user, limit in result { is_true_of(shared, user, limit) }
  claim every user, limit in result { is_blamed_by_the_rule(shared, user, limit) }
  claim every user, limit in result { points_to_the_remedy(shared, user, limit) }
  claim terminates
  claim never panics except ["deep recursion"]

  unopposed = holds_if_unopposed(shared.network)
  var found = List<Limit>()
  for at in 0..shared.network.users.size { found.push(limit_of(shared, at, unopposed[at])) }

  found
}

// Something is always full when a user is short. The blame goes to the higher columns that draw
// through it if they leave the user nothing, or if it wouldn't hold the user back without them.
fn limit_of(shared: Allocation, user: Size, held_unopposed: Size?) -> Limit {
  require user < shared.network.users.size
  proved require is_hold_if_unopposed(shared.network, user, held_unopposed)
  claim is_true_of(shared, user, result) and is_blamed_by_the_rule(shared, user, result)

  full = shared.held_at(user) else return :served
  is_outranked = not higher_users(shared, full, shared.network.users[user].column).is_empty()
  if is_outranked and (shared.delivery(user) == 0 or held_unopposed != full) {
    return :higher_priority(full)
  }

  if full == river { :river_supply } else { :narrow_channel(full) }
}

// The users in columns above this one whose water passes through the channel.
pub fn higher_users(shared: Allocation, channel: Size, column: Column) -> List<Size> {
  claim every other in result { outranks_at(shared, other, channel, column) }
  claim every other in 0..shared.network.users.size {
    result.count_of(other) == if outranks_at(shared, other, channel, column) { 1 } else { 0 }
  }

  var found = List<Size>()
  for at, user in shared.network.users {
    invariant every other in 0..shared.network.users.size {
      found.count_of(other)
        == if other < at and outranks_at(shared, other, channel, column) { 1 } else { 0 }
    }

    is_drawing = shared.delivery(at) > 0 and shared.network.passes(user.channel, channel)
    if user.column < column and is_drawing { found.push(at) }
  }

  found
}

// Where each user would be held if the columns above its own were empty.
fn holds_if_unopposed(network: Network) -> List<Size?> {
  claim result.size == network.users.size
  claim every user, hold in result { is_hold_if_unopposed(network, user, hold) }

  var holds: List<Size?> = List.filled(network.users.size, none)
  for column in 0..column_count {
    invariant every done, hold in holds {
      if network.users[done].column < column { is_hold_if_unopposed(network, done, hold) }
    }

    alone = Allocation(only_column(network, column))
    for at, user in alone.network.users {
      invariant every done, hold in holds {
        if network.users[done].column < column
            or alone.network.users[..at].has(network.users[done]) {
          is_hold_if_unopposed(network, done, hold)
        }
      }

      position = network.position_of(user.id) else panic("the user came from this network")
      holds[position] = alone.held_at(at)
    }
  }

  holds
}

fn only_column(network: Network, column: Column) -> Network {
  Network { ..network, users: network.users.filter(user => user.column == column) }
}

// A card never blames something that isn't in the user's way.
spec fn is_true_of(shared: Allocation, user: Size, limit: Limit) -> Bool {
  require user < shared.network.users.size

  users = shared.network.users
  match limit {
    :served => shared.delivery(user) == users[user].demand
    :river_supply => shared.held_at(user) == river
    :narrow_channel(full) => shared.held_at(user) == full and full != river
    :higher_priority(full) => shared.held_at(user) == full
      and any other in 0..users.size { outranks_at(shared, other, full, users[user].column) }
  }
}

spec fn outranks_at(shared: Allocation, other: Int, channel: Size, column: Column) -> Bool {
  users = shared.network.users
  0 <= other < users.size
    and users[other].column < column
    and shared.delivery(other) > 0
    and shared.network.passes(users[other].channel, channel)
}

// README.md's rule for when a card says "Higher priority". `is_true_of` settles the other cases.
spec fn is_blamed_by_the_rule(shared: Allocation, user: Size, limit: Limit) -> Bool {
  require user < shared.network.users.size

  users = shared.network.users
  full = shared.held_at(user) else return limit == :served
  is_outranked = any other in 0..users.size { outranks_at(shared, other, full, users[user].column) }
  any hold: Size? {
    is_hold_if_unopposed(shared.network, user, hold)
      and (limit is :higher_priority(_))
        == (is_outranked and (shared.delivery(user) == 0 or hold != full))
  }
}

// `hold` is where the user is held when its column has the same canals and supply to itself.
spec fn is_hold_if_unopposed(network: Network, user: Size, hold: Size?) -> Bool {
  require user < network.users.size

  any alone: Allocation {
    alone.network.channels == network.channels
      and alone.network.users
        == network.users.filter(other => other.column == network.users[user].column)
      and any at, twin in alone.network.users {
        twin == network.users[user] and hold == alone.held_at(at)
      }
  }
}

// What a planner does about a card is never in vain. If it says "Higher priority", then putting the
// user's column first brings it more. If it doesn't, then that brings it no more, or else just adds
// to what it had and still leaves it short.
spec fn points_to_the_remedy(shared: Allocation, user: Size, limit: Limit) -> Bool {
  require user < shared.network.users.size

  (me, has) = (shared.network.users[user], shared.water.deliveries[user])
  every first: Allocation {
    if goes_first(shared.network, first.network, me.column) {
      would_have = first.water.deliveries[user]
      if limit is :higher_priority(_) {
        would_have > has
      } else {
        would_have <= has or (has > 0 and would_have < me.demand)
      }
    }
  }
}

// The same canals and users, with this column's users served before all the others.
spec fn goes_first(before: Network, after: Network, column: Column) -> Bool {
  after.channels == before.channels
    and after.users.size == before.users.size
    and every at, was in before.users {
      now = after.users[at]
      now.channel == was.channel
        and now.demand == was.demand
        and (now.column == 0) == (was.column == column)
    }
}
