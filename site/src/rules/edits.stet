// The changes that staff make. Each gives a new Network, so none can leave a broken one behind.
import ./network { Channel, Column, Flow, Network, User, river }

pub fn with_supply(network: Network, supply: Flow) -> Network {
  claim result.supply() == supply and result.users == network.users

  var channels = copy network.channels
  channels[river].capacity = supply
  Network { ..network, channels }
}

// The cards of a column, from the top.
pub fn cards_in(network: Network, column: Column) -> List<User> {
  network.users.filter(user => user.column == column).sorted_by(user => user.place)
}

// Puts a user's card in a column, above the card with the id `above`, or else at the bottom.
// `users` keeps its order, since that decides who gets an odd liter, and a card's place mustn't.
pub fn with_move(network: Network, id: Size, column: Column, above: Size? = none) -> Network {
  var order = cards_in(network, column).map(user => user.id).filter(other => other != id)
  order.insert(order.find_where(other => other == above) else order.size, id)

  var users = copy network.users
  for edit user in users {
    place = order.find(user.id) else continue
    (user.column, user.place) = (column, place)
  }

  Network { ..network, users }
}

pub fn unused_id(network: Network) -> Size {
  var id: Size = 0
  while network.position_of(id) is not none { id += 1 }

  id
}

// Replaces the user that has this id, or adds one. A card that's new to its column goes at the
// bottom.
pub fn with_user(network: Network, user: User) -> Network {
  var users = copy network.users
  if network.position_of(user.id) is some(at) {
    users[at] = User { ..user, place: users[at].place }
    if network.users[at].column == user.column { return Network { ..network, users } }
  } else {
    users.push(user)
  }

  with_move(Network { ..network, users }, user.id, user.column)
}

pub fn without_user(network: Network, id: Size) -> Network {
  Network { ..network, users: network.users.filter(user => user.id != id) }
}

pub fn with_new_channel(network: Network, channel: Channel) -> Network {
  Network { ..network, channels: network.channels + [channel] }
}

// The channels that could feed this one without making a loop.
pub fn possible_sources(network: Network, channel: Size) -> List<Size> {
  all_channels(network).filter(other => not network.passes(other, channel))
}

// Replaces a channel. If it's given another source, all that's behind it comes along.
pub fn with_channel(network: Network, at: Size, channel: Channel) -> Network {
  require at != river,
    channel.source < network.channels.size,
    not network.passes(channel.source, at)

  var channels = copy network.channels
  channels[at] = channel
  if channel.source < at { return Network { ..network, channels } }

  // A channel has to be listed after its source, so this one's branch moves to the end.
  branch = all_channels(network).filter(other => network.passes(other, at))
  renumbered(network.title, channels, network.users, possible_sources(network, at) + branch)
}

// Takes a channel out. Its users and its branches are joined to its source.
pub fn without_channel(network: Network, at: Size) -> Network {
  require at != river

  source = network.channels[at].source
  var channels = copy network.channels, users = copy network.users
  for edit channel in channels {
    if channel.source == at { channel.source = source }
  }

  for edit user in users {
    if user.channel == at { user.channel = source }
  }

  renumbered(network.title, channels, users, all_channels(network).filter(other => other != at))
}

fn all_channels(network: Network) -> List<Size> { List.filled_by(network.channels.size, at => at) }

// Lists just the channels in `order`, and gives each reference to one its new number.
fn renumbered(title: network.Name, channels: [Channel], users: [User], order: [Size]) -> Network {
  Network {
    title,
    channels: order.map(at => Channel {
      ..channels[at],
      source: place_in(order, channels[at].source),
    }),
    users: users.map(user => User { ..user, channel: place_in(order, user.channel) }),
  }
}

fn place_in(order: [Size], channel: Size) -> Size {
  order.find(channel) else panic("a channel that's in use is never left out")
}
