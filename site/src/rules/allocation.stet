// A network together with its shared water. The page takes every figure from one of these.
import ./canals { arriving, bottleneck, total_loss }
import ./network { Column, Flow, Network, column_count, river }
import ./portions { received_in, wanted_in }
import ./promises { Water, is_possible, is_treated_fairly }
import ./sharing
import ./turns { follows_the_turns }

part proofs/allocation

pub type Allocation { pub readonly network: Network, pub readonly water: Water }
  claim is_possible(@network, @water)
  claim every user in 0..@network.users.size { is_treated_fairly(@network, @water, user) }
  claim follows_the_turns(@network, @water)

pub fn Allocation.new(take network: Network) -> Allocation {
  claim result.network == network

  water = sharing.share(network)
  Allocation { network, water }
}

// A user is named by its position in the network's list, here and in the other rules.
pub fn Allocation.delivery(self, user: Size) -> Flow { @water.deliveries[user] }

pub fn Allocation.shortage(self, user: Size) -> Int {
  @network.users[user].demand - @delivery(user)
}

// How far a user is below its minimum.
pub fn Allocation.lack(self, user: Size) -> Flow {
  claim (result == 0) == (@delivery(user) >= @network.users[user].minimum)
  claim result == 0 or @delivery(user) + result == @network.users[user].minimum

  max(@network.users[user].minimum - @delivery(user), 0)
}

// What enters a channel.
pub fn Allocation.flow(self, channel: Size) -> Flow { @water.flows[channel] }

pub fn Allocation.loss(self, channel: Size) -> Flow {
  @flow(channel) - arriving(@flow(channel), @network.channels[channel].loss_percent)
}

pub fn Allocation.is_full(self, channel: Size) -> Bool {
  @flow(channel) == @network.channels[channel].capacity
}

// The full channel, or the river, that keeps a user short. It's none for one that's served in full.
pub fn Allocation.held_at(self, user: Size) -> Size? {
  require user < @network.users.size
  claim (result is none) == (@shortage(user) == 0)
  claim result is none
    or result == canals.last_full(@network, @water.flows, @network.users[user].channel)
  claim if result is some(at) {
    @is_full(at) and @network.passes(@network.users[user].channel, at)
  }

  if @shortage(user) == 0 { return none }
  bottleneck(@network, @water.flows, @network.users[user].channel)
}

// Where the supply goes. `by_column` has what's served in each column.
pub data Balance { by_column: List<Int>, lost: Int, unused: Int }

pub fn Balance.delivered(self) -> Int { @by_column.sum() }

pub fn Allocation.balance(self) -> Balance {
  claim result.by_column.sum() + result.lost + result.unused == @network.supply()
  claim result.by_column.sum() == @water.deliveries.sum()
  claim result.lost == total_loss(@network, @water.flows)
  claim result.lost >= 0 and result.unused >= 0
  claim result.by_column.size == column_count
  claim every column, total in result.by_column {
    total == range_list(0, @network.users.size)
      .sum(at => received_in(@network.users[at], @water.deliveries[at], column))
  }

  var by_column = List.filled(column_count, 0), lost = 0
  for at, user in @network.users {
    division = portions.divide(user, @delivery(at))
    by_column[division.minimum_column] += division.to_minimum
    by_column[user.column] += division.to_remainder
  }

  for channel in 0..@network.channels.size {
    invariant lost == range_list(0, channel)
      .sum(at => @water.flows[at] - arriving(@water.flows[at], @network.channels[at].loss_percent))

    lost += @loss(channel)
  }

  Balance { by_column, lost, unused: @network.supply() - @flow(river) }
}

// The harms that must never happen, in the words of those whom they would hurt.

pub proof fn no_channel_overflows(shared: Allocation, channel: Size) {
  require channel < shared.network.channels.size
  claim shared.flow(channel) <= shared.network.channels[channel].capacity
}

// If my minimum or my remainder is short, something on my way from the river is full, and not a
// drop that passes it is served in a lower column. So shutting off those columns would make no
// room.
pub proof fn no_lower_column_has_my_water(shared: Allocation, me: Size, column: Column) {
  spec users = shared.network.users

  require me < users.size
  require received_in(users[me], shared.delivery(me), column) < wanted_in(users[me], column)

  claim any full in 0..shared.network.channels.size {
    shared.network.passes(users[me].channel, full)
      and shared.is_full(full)
      and every other in 0..users.size {
        every lower in column + 1..column_count {
          if received_in(users[other], shared.delivery(other), lower) > 0 {
            not shared.network.passes(users[other].channel, full)
          }
        }
      }
  }

  if shared.held_at(me) is some(full) {
    prove every other in 0..users.size {
      if shared.network.passes(users[other].channel, full) {
        promises.owes_nothing(shared.network, shared.water, other, me)
      }
    }
  }
}

// If a portion of mine is short though every channel on my way has room, then the river is used up,
// and no lower column gets anything at all.
pub proof fn no_water_passes_me_by(shared: Allocation, me: Size, column: Column) {
  spec users = shared.network.users

  require me < users.size
  require received_in(users[me], shared.delivery(me), column) < wanted_in(users[me], column)
  require every channel in 1..shared.network.channels.size {
    if shared.network.passes(users[me].channel, channel) { not shared.is_full(channel) }
  }

  claim shared.flow(river) == shared.network.supply()
  claim every other in 0..users.size {
    every lower in column + 1..column_count {
      received_in(users[other], shared.delivery(other), lower) == 0
    }
  } by {
    all_water_is_from_the_river(shared.network, users[other].channel)
  }
}
