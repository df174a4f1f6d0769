part of edits

// Listing just these channels, in this order, makes a Network.
spec fn can_be_listed(channels: [Channel], users: [User], order: [Size]) -> Bool {
  1 <= order.size <= max_channels + 1
    and (every was in order { was < channels.size })
    and order[0] == river
    and channels[river].source == river
    and channels[river].loss_percent == 0
    and (every at in 1..order.size { order[..at].has(channels[order[at]].source) })
    and users.size <= max_users
    and (every user in users { order.has(user.channel) })
    and every later in 0..users.size {
      every at in 0..later { users[at].id != users[later].id }
    }
}

// `order` has every channel. Those behind `at` come last, and each part keeps the order that it
// had.
spec fn lists_branch_last(network: Network, at: Size, order: [Size]) -> Bool {
  order.size == network.channels.size
    and (every listed in order { listed < network.channels.size })
    and (every channel in 0..network.channels.size { order.has(channel) })
    and every later in 0..order.size {
      every earlier in 0..later {
        if network.passes(order[earlier], at) == network.passes(order[later], at) {
          order[earlier] < order[later]
        } else {
          network.passes(order[later], at)
        }
      }
    }
}

proof fn sources_come_first(network: Network, at: Size, channel: Channel, order: [Size]) {
  spec channels = network.channels.with_item_at(at, channel)

  require river < at < network.channels.size, lists_branch_last(network, at, order)
  require channel.source < network.channels.size, not network.passes(channel.source, at)

  claim can_be_listed(channels, network.users, order)

  prove order.has(river) and not network.passes(river, at)
  prove every later in 1..order.size { order[..later].has(channels[order[later]].source) } by {
    spec source = channels[order[later]].source
    prove order[later] != river and order.has(source)
  }
}

// A channel that nothing refers to can be left out.
proof fn listed_without(channels: [Channel], users: [User], gone: Size, order: [Size]) {
  require river < gone < channels.size, order.size == channels.size - 1
  require every at, was in order {
    was == if at < gone { at } else { at + 1 }
  }

  require every at in 1..channels.size { channels[at].source < at and channels[at].source != gone }
  require every user in users { user.channel < channels.size and user.channel != gone }
  claim every at in 1..order.size { order[..at].has(channels[order[at]].source) } by {
    spec source = channels[order[at]].source
    prove order[..at][if source < gone { source } else { source - 1 }] == source
  }

  claim every user in users { order.has(user.channel) } by {
    prove order[if user.channel < gone { user.channel } else { user.channel - 1 }] == user.channel
  }
}
