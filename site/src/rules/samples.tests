// Short ways for tests to write a network.
import random
import ./network { Channel, Column, Demand, Flow, LossPercent, Network, User }

// Each channel is (source, capacity, percent lost), and they're numbered from 1. Each user is
// (channel, demand, column), and they're named A, B, C and so on.
pub fn sample(
  supply: Flow,
  channels: [(Size, Flow, LossPercent)],
  users: [(Size, Demand, Column)],
) -> Network {
  var all_channels: List<Channel> = [
    Channel { name: "River", source: 0, capacity: supply, loss_percent: 0 },
  ]
  for at, (source, capacity, loss_percent) in channels {
    all_channels.push(Channel { name: "Canal {at + 1}", source, capacity, loss_percent })
  }

  var all_users = List<User>()
  for id, (channel, demand, column) in users {
    name = "{Char(u8(65 + id % 26))}"
    all_users.push(User { id, name, kind: :farm, channel, demand, column, place: id })
  }

  Network { title: "Sample", channels: all_channels, users: all_users }
}

// A network from generated bytes. The numbers are small, so that limits and ties are common.
pub fn generated(supply: u8, channels: [(u8, u8, u8)], users: [(u8, u8, u8)]) -> Network {
  var links = List<(Size, Flow, LossPercent)>()
  for (source, capacity, loss) in channels[..min(channels.size, 8)] {
    links.push((Size(source) % (links.size + 1), Int(capacity), Int(loss) % 100))
  }

  takers: List<(Size, Demand, Column)> = users[..min(users.size, 10)].map(
    ((channel, demand, column)) => (
      Size(channel) % (links.size + 1),
      Int(demand) % 90 + 1,
      Int(column) % 4,
    )
  )
  sample(Int(supply), links, takers)
}

// A network whose channels are mostly open, which generated bytes seldom are.
pub fn seeded(seed: u32) -> Network {
  var rng = random.new(seed)
  channels = List.filled_by(
    rng.below(8),
    _ => (u8(rng.below(256)), u8(20 + rng.below(150)), u8(rng.below(30))),
  )
  users = List.filled_by(
    2 + rng.below(8),
    _ => (u8(rng.below(256)), u8(rng.below(256)), u8(rng.below(4))),
  )
  generated(u8(rng.below(256)), channels, users)
}
