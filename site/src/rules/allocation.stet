// A network together with its shared water. The page takes every figure from one of these.
import ./canals { arriving, bottleneck, total_loss }
import ./network { Flow, Network, column_count, river }
import ./promises { Water, is_possible, is_treated_fairly }
import ./sharing
import ./turns { follows_the_turns }

part proofs/allocation

pub type Allocation { pub readonly network: Network, pub readonly water: Water }
  claim is_possible(@network, @water)
  claim every user in 0..@network.users.size { is_treated_fairly(@network, @water, user) }
  claim follows_the_turns(@network, @water)

pub fn Allocation.new(take network: Network) -> Allocation {
  claim result.network == network

  water = sharing.share(network)
  Allocation { network, water }
}

// A user is named by its position in the network's list, here and in the other rules.
pub fn Allocation.delivery(self, user: Size) -> Flow { @water.deliveries[user] }

pub fn Allocation.shortage(self, user: Size) -> Int {
  @network.users[user].demand - @delivery(user)
}

// What enters a channel.
pub fn Allocation.flow(self, channel: Size) -> Flow { @water.flows[channel] }

pub fn Allocation.loss(self, channel: Size) -> Flow {
  @flow(channel) - arriving(@flow(channel), @network.channels[channel].loss_percent)
}

pub fn Allocation.is_full(self, channel: Size) -> Bool {
  @flow(channel) == @network.channels[channel].capacity
}

// The full channel, or the river, that keeps a user short. It's none for one that's served in full.
pub fn Allocation.held_at(self, user: Size) -> Size? {
  require user < @network.users.size
  claim (result is none) == (@shortage(user) == 0)
  claim result is none
    or result == canals.last_full(@network, @water.flows, @network.users[user].channel)
  claim if result is some(at) {
    @is_full(at) and @network.passes(@network.users[user].channel, at)
  }

  if @shortage(user) == 0 { return none }
  bottleneck(@network, @water.flows, @network.users[user].channel)
}

// Where the supply goes. `by_column` has what's delivered to each column.
pub data Balance { by_column: List<Int>, lost: Int, unused: Int }

pub fn Balance.delivered(self) -> Int { @by_column.sum() }

pub fn Allocation.balance(self) -> Balance {
  claim result.by_column.sum() + result.lost + result.unused == @network.supply()
  claim result.by_column.sum() == @water.deliveries.sum()
  claim result.lost == total_loss(@network, @water.flows)
  claim result.lost >= 0 and result.unused >= 0
  claim result.by_column.size == column_count
  claim every column, total in result.by_column {
    total == range_list(0, @network.users.size)
      .sum(at => if @network.users[at].column == column { Int(@water.deliveries[at]) } else { 0 })
  }

  var by_column = List.filled(column_count, 0), lost = 0
  for at, user in @network.users { by_column[user.column] += @delivery(at) }

  for channel in 0..@network.channels.size {
    invariant lost == range_list(0, channel)
      .sum(at => @water.flows[at] - arriving(@water.flows[at], @network.channels[at].loss_percent))

    lost += @loss(channel)
  }

  Balance { by_column, lost, unused: @network.supply() - @flow(river) }
}

// The harms that must never happen, in the words of those whom they would hurt.

pub proof fn no_channel_overflows(shared: Allocation, channel: Size) {
  require channel < shared.network.channels.size
  claim shared.flow(channel) <= shared.network.channels[channel].capacity
}

// If I'm short, something on my way from the river is full, and not a drop that passes it is
// delivered to a lower column. So shutting off the lower columns would make no room for me.
pub proof fn no_lower_column_has_my_water(shared: Allocation, me: Size) {
  spec users = shared.network.users

  require me < users.size, shared.delivery(me) < users[me].demand

  claim any full in 0..shared.network.channels.size {
    shared.network.passes(users[me].channel, full)
      and shared.is_full(full)
      and every other in 0..users.size {
        if users[other].column > users[me].column and shared.delivery(other) > 0 {
          not shared.network.passes(users[other].channel, full)
        }
      }
  }

  if shared.held_at(me) is some(full) {
    prove every other in 0..users.size {
      if shared.network.passes(users[other].channel, full) {
        promises.owes_nothing(shared.network, shared.water, other, me)
      }
    }
  }
}

// If I'm short though every channel on my way has room, then the river is used up, and no lower
// column gets anything at all.
pub proof fn no_water_passes_me_by(shared: Allocation, me: Size) {
  spec users = shared.network.users

  require me < users.size, shared.delivery(me) < users[me].demand
  require every channel in 1..shared.network.channels.size {
    if shared.network.passes(users[me].channel, channel) { not shared.is_full(channel) }
  }

  claim shared.flow(river) == shared.network.supply()
  claim every other in 0..users.size {
    if users[other].column > users[me].column { shared.delivery(other) == 0 }
  } by {
    all_water_is_from_the_river(shared.network, users[other].channel)
  }
}
