// Short ways for tests to write a network.
import ./network { Channel, Column, Demand, Flow, LossPercent, Network, User }

// Each channel is (source, capacity, percent lost), and they're numbered from 1. Each user is
// (channel, demand, column), and they're named A, B, C and so on.
pub fn sample(
  supply: Flow,
  channels: [(Size, Flow, LossPercent)],
  users: [(Size, Demand, Column)],
) -> Network {
  var all_channels: List<Channel> = [
    Channel { name: "River", source: 0, capacity: supply, loss_percent: 0 },
  ]
  for at, (source, capacity, loss_percent) in channels {
    all_channels.push(Channel { name: "Canal {at + 1}", source, capacity, loss_percent })
  }

  var all_users = List<User>()
  for id, (channel, demand, column) in users {
    name = "{Char(u8(65 + id % 26))}"
    all_users.push(User { id, name, kind: :farm, channel, demand, column, place: id })
  }

  Network { title: "Sample", channels: all_channels, users: all_users }
}
