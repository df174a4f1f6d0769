// The network as a list of rows, in the order that someone would meet them by following each
// branch.
import ./allocation { Allocation }
import ./network { Network, river }

// A channel or a user, by its position in the network.
pub type Stop = channel(Size) | user(Size)

// `fed_by` is the row of the channel that supplies this one. The river's is its own.
pub data Row { key stop: Stop, depth: Size, fed_by: Size }

// Each channel is followed by its users, and then by each of its branches.
pub fn rows(network: Network) -> List<Row> {
  var found = List<Row>()
  add_branch(network, edit found, river, 0, 0)
  found
}

fn add_branch(network: Network, edit found: List<Row>, channel: Size, depth: Size, fed_by: Size) {
  row = found.size
  found.push(Row { stop: :channel(channel), depth, fed_by })
  for at, user in network.users {
    if user.channel == channel {
      found.push(Row { stop: :user(at), depth: depth + 1, fed_by: row })
    }
  }

  for branch in network.branches(channel) {
    add_branch(network, edit found, branch, depth + 1, row)
  }
}

// The channels alone, in the same order.
pub fn channels(network: Network) -> List<Size> {
  rows(network).filter_map(row => if row.stop is :channel(at) { some(at) } else { none })
}

// The water that goes into a channel or to a user.
pub fn intake(shared: Allocation, stop: Stop) -> Int {
  match stop {
    :channel(at) => shared.flow(at)
    :user(at) => shared.delivery(at)
  }
}

// The most that could go there.
pub fn room(network: Network, stop: Stop) -> Int {
  match stop {
    :channel(at) => network.channels[at].capacity
    :user(at) => network.users[at].demand
  }
}

// The stops that a row's channel has yet to feed as it reaches that row, including the row's own.
pub fn still_to_feed(all: [Row], row: Size) -> List<Stop> {
  all[row..].filter(later => later.fed_by == all[row].fed_by).map(later => later.stop)
}
