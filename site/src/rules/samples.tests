// Short ways for tests to write a network.
import random
import ./models { Portion }
import ./network {
  Channel, Column, Demand, Flow, LossPercent, Network, User, max_channels, max_flow, max_users,
}
import ./promises { Water }
import ./sharing

// Each channel is (source, capacity, percent lost), and they're numbered from 1. Each user is
// (channel, demand, column), and they're named A to Z, then A1 to Z1, and so on.
pub fn sample(
  supply: Flow,
  channels: [(Size, Flow, LossPercent)],
  users: [(Size, Demand, Column)],
) -> Network {
  var all_channels: List<Channel> = [
    Channel { name: "River", source: 0, capacity: supply, loss_percent: 0 },
  ]
  for at, (source, capacity, loss_percent) in channels {
    all_channels.push(Channel { name: "Canal {at + 1}", source, capacity, loss_percent })
  }

  var all_users = List<User>()
  for id, (channel, demand, column) in users {
    name = "{Char(u8(65 + id % 26))}{if id < 26 { "" } else { "{id / 26}" }}"
    all_users.push(User { id, name, kind: :farm, channel, demand, column, place: id })
  }

  Network { title: "Sample", channels: all_channels, users: all_users }
}

// A network from generated bytes. The numbers are small, so that limits and ties are common.
pub fn generated(supply: u8, channels: [(u8, u8, u8)], users: [(u8, u8, u8)]) -> Network {
  var links = List<(Size, Flow, LossPercent)>()
  for (source, capacity, loss) in channels[..min(channels.size, 8)] {
    links.push((Size(source) % (links.size + 1), Int(capacity), Int(loss) % 100))
  }

  takers: List<(Size, Demand, Column)> = users[..min(users.size, 10)].map(
    ((channel, demand, column)) => (
      Size(channel) % (links.size + 1),
      Int(demand) % 90 + 1,
      Int(column) % 4,
    )
  )
  sample(Int(supply), links, takers)
}

// A network whose channels are mostly open, which generated bytes seldom are.
pub fn seeded(seed: u32) -> Network {
  var rng = random.new(seed)
  channels = List.filled_by(
    rng.below(8),
    _ => (u8(rng.below(256)), u8(20 + rng.below(150)), u8(rng.below(30))),
  )
  users = List.filled_by(
    2 + rng.below(8),
    _ => (u8(rng.below(256)), u8(rng.below(256)), u8(rng.below(4))),
  )
  generated(u8(rng.below(256)), channels, users)
}

// A network of any size that the page accepts, and half of the time of the largest. It may be one
// long chain, flat or bushy. Its users' ids aren't in the order of the list.
pub fn large(seed: u32, most_flow: Demand = max_flow) -> Network {
  var rng = random.new(seed)
  is_largest = rng.below(2) == 0
  channel_count = if is_largest { max_channels } else { rng.below(max_channels + 1) }
  user_count = if is_largest { max_users } else { 1 + rng.below(max_users) }
  reach = [1, 3, max_channels][rng.below(3)]
  most_loss = [0, 3, 20][rng.below(3)]
  most_demand = max(most_flow / [1, 20, 60][rng.below(3)], 1)

  var channels = List<(Size, Flow, LossPercent)>()
  for at in 0..channel_count {
    source = at - rng.below(min(reach, at + 1))
    capacity = match rng.below(40) {
      0 => if at > 20 { 0 } else { most_flow }
      1..=15 => rng.below(most_flow / (1 + at / 4) + 1)
      else => most_flow
    }

    channels.push(
      (source, capacity, if rng.below(60) == 0 { 99 } else { rng.below(most_loss + 1) })
    )
  }

  var users = List<(Size, Demand, Column)>()
  for _ in 0..user_count {
    demand = if rng.below(8) == 0 {
      most_demand
    } else {
      1 + rng.below(most_demand / [1, 1, 100][rng.below(3)] + 1)
    }

    users.push((rng.below(channel_count + 1), min(demand, most_flow), rng.below(4)))
  }

  with_other_ids(
    sample(if rng.below(3) == 0 { most_flow } else { rng.below(most_flow + 1) }, channels, users)
  )
}

// A few networks that have the most channels and users, and the largest supply.
pub fn largest_networks() -> List<Network> {
  List
    .filled_by(20, seed => large(u32(seed)))
    .filter(network => network.users.size == max_users and network.supply() == max_flow)
}

// A sample's ids are its users' positions, which would hide one that's taken for the other.
pub fn with_other_ids(network: Network) -> Network {
  Network {
    ..network,
    users: network.users.map(user => User { ..user, id: (user.id * 37 + 2) % 101 }),
  }
}

// Gives the user at this position a vital minimum.
pub fn with_minimum(network: Network, at: Size, minimum: Flow, minimum_column: Column) -> Network {
  var users = copy network.users
  users[at] = User { ..users[at], minimum, minimum_column }
  Network { ..network, users }
}

// Gives some or all of the users a minimum, which may be a single liter or the whole demand.
pub fn with_drawn_minimums(network: Network, seed: u32) -> Network {
  var rng = random.new(seed ^ 0x5eed), users = copy network.users
  one_in = 1 + rng.below(3)
  for edit user in users {
    if rng.below(one_in) != 0 { continue }
    user.minimum = [1, user.demand, 1 + rng.below(user.demand)][min(rng.below(8), 2)]
    user.minimum_column = min(rng.below(4), rng.below(4))
  }

  Network { ..network, users }
}

// For flows that are too large to pour, this has the real sharing serve each portion as a user. So
// there can be at most 100 of them.
pub fn shared_as_users(network: Network, portions: [Portion]) -> Water {
  var users = List<User>()
  for id, portion in portions {
    (channel, demand, column) = (portion.channel, portion.demand, portion.column)
    users.push(User { id, name: "Portion", kind: :farm, channel, demand, column })
  }

  sharing.share(Network { ..network, users })
}
