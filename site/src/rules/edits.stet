// The changes that staff make. Each gives a new Network, so none can leave a broken one behind.
import ./network { Channel, Column, Flow, Network, User, max_channels, max_users, river }

part proofs/edits

pub fn with_supply(network: Network, supply: Flow) -> Network {
  claim result.supply() == supply and result.users == network.users
  claim result.title == network.title
  claim result.channels
    == [Channel { ..network.channels[river], capacity: supply }] + network.channels[1..]
  claim never panics

  var channels = copy network.channels
  channels[river].capacity = supply
  Network { ..network, channels }
}

// The cards of a column, from the top.
pub fn cards_in(network: Network, column: Column) -> List<User> {
  claim is_permutation(result, network.users.filter(user => user.column == column))
  claim every at in 1..result.size { result[at - 1].place <= result[at].place }

  network.users.filter(user => user.column == column).sorted_by(user => user.place)
}

// Puts a user's card in a column, above the card with the id `above`, or else at the bottom.
// `users` keeps its order, since that decides who gets an odd liter, and a card's place mustn't.
pub fn with_move(network: Network, id: Size, column: Column, above: Size? = none) -> Network {
  // That user's column changes, and the places of the cards in its new column, and nothing else.
  claim has_same_canals(network, result) and result.users.size == network.users.size
  claim every at, was in network.users {
    is_same_but_for_place(result.users[at], if was.id == id { User { ..was, column } } else { was })
  }

  claim every at, was in network.users {
    if was.id != id and was.column != column { result.users[at] == was }
  }

  claim never panics

  var order = cards_in(network, column).map(user => user.id).filter(other => other != id)
  order.insert(order.find_where(other => other == above) else order.size, id)
  prove every user in network.users {
    if order.has(user.id) { user.id == id or user.column == column }
  }

  var users = copy network.users
  for edit user in users {
    place = order.find(user.id) else continue
    (user.column, user.place) = (column, place)
  }

  Network { ..network, users }
}

pub fn unused_id(network: Network) -> Size {
  claim every user in network.users { user.id != result }

  var id: Size = 0
  while network.position_of(id) is not none { id += 1 }

  id
}

// Replaces the user that has this id, or adds one. A card that's new to its column goes at the
// bottom.
pub fn with_user(network: Network, user: User) -> Network {
  spec position = network.position_of(user.id) else network.users.size

  require user.channel < network.channels.size
  require network.users.size < max_users or network.position_of(user.id) is not none
  claim has_same_canals(network, result)
  claim result.users.size == max(network.users.size, position + 1)
  claim every at, now in result.users {
    is_same_but_for_place(now, if at == position { user } else { network.users[at] })
  }

  claim never panics

  var users = copy network.users
  if network.position_of(user.id) is some(at) {
    users[at] = User { ..user, place: users[at].place }
    if network.users[at].column == user.column { return Network { ..network, users } }
  } else {
    users.push(user)
  }

  with_move(Network { ..network, users }, user.id, user.column)
}

pub fn without_user(network: Network, id: Size) -> Network {
  claim has_same_canals(network, result)
  claim result.users
    == if network.position_of(id) is some(at) { network.users.without(at) } else { network.users }
  claim never panics

  Network { ..network, users: network.users.filter(user => user.id != id) }
}

pub fn with_new_channel(network: Network, channel: Channel) -> Network {
  require network.channels.size <= max_channels, channel.source < network.channels.size
  claim result.title == network.title and result.users == network.users
  claim result.channels == network.channels + [channel]
  claim never panics

  Network { ..network, channels: network.channels + [channel] }
}

// The channels that could feed this one without making a loop.
pub fn possible_sources(network: Network, channel: Size) -> List<Size> {
  claim is_ascending(result) and every other in result { other < network.channels.size }
  claim every other in 0..network.channels.size {
    result.has(other) == not network.way_to(other).has(channel)
  }

  all_channels(network).filter(other => not network.passes(other, channel))
}

// Replaces a channel. If it's given another source, all that's behind it comes along.
pub fn with_channel(network: Network, at: Size, channel: Channel) -> Network {
  require river < at < network.channels.size,
    channel.source < network.channels.size,
    not network.passes(channel.source, at)

  // The channels may be listed in another order, but all else is as it was.
  claim result.title == network.title
  claim any order: List<Size> {
    is_permutation(order, all_channels(network))
      and is_relisted(network.channels.with_item_at(at, channel), network.users, order, result)
  }

  claim never panics except ["deep recursion"]

  var channels = copy network.channels
  channels[at] = channel
  if channel.source < at { return Network { ..network, channels } }

  order = with_branch_last(network, at)
  proof sources_come_first(network, at, channel, order)
  renumbered(network.title, channels, network.users, order)
}

// A channel has to be listed after its source, so one that's given a later source moves to the end,
// along with its branch.
fn with_branch_last(network: Network, at: Size) -> List<Size> {
  claim is_permutation(result, all_channels(network)) and lists_branch_last(network, at, result)

  rest = possible_sources(network, at)
  branch = all_channels(network).filter(other => network.passes(other, at))
  prove is_ascending(branch) and every listed in branch {
    listed < network.channels.size and network.passes(listed, at)
  }

  // Each channel is in just one of the two.
  prove rest == all_channels(network).filter(other => not network.passes(other, at))
  prove is_permutation(rest + branch, all_channels(network))
  rest + branch
}

// Takes a channel out. Its users and its branches are joined to its source.
pub fn without_channel(network: Network, at: Size) -> Network {
  spec heir = network.channels[at].source

  require river < at < network.channels.size
  claim result.title == network.title
  claim is_relisted(
    network.channels.map(was => if was.source == at {
      Channel { ..was, source: heir }
    } else {
      was
    }),
    network.users.map(was => if was.channel == at { User { ..was, channel: heir } } else { was }),
    all_channels(network).without(at),
    result,
  )
  claim never panics

  source = network.channels[at].source
  var channels = copy network.channels, users = copy network.users
  for edit channel in channels {
    if channel.source == at { channel.source = source }
  }

  for edit user in users {
    if user.channel == at { user.channel = source }
  }

  var order = all_channels(network)
  order.remove(at)
  proof listed_without(channels, users, at, order)
  renumbered(network.title, channels, users, order)
}

fn all_channels(network: Network) -> List<Size> {
  claim result.size == network.channels.size and every at, listed in result { listed == at }

  List.filled_by(network.channels.size, at => at)
}

// Lists just the channels in `order`, and gives each reference to one its new number.
fn renumbered(title: network.Name, channels: [Channel], users: [User], order: [Size]) -> Network {
  proved require can_be_listed(channels, users, order)
  claim result.title == title and is_relisted(channels, users, order, result)
  claim never panics

  Network {
    title,
    channels: order.map(at => Channel {
      ..channels[at],
      source: place_in(order, channels[at].source),
    }),
    users: users.map(user => User { ..user, channel: place_in(order, user.channel) }),
  }
}

fn place_in(order: [Size], channel: Size) -> Size {
  order.find(channel) else panic("a channel that's in use is never left out")
}

pub spec fn has_same_canals(before: Network, after: Network) -> Bool {
  after.title == before.title and after.channels == before.channels
}

pub spec fn is_same_but_for_place(user: User, other: User) -> Bool {
  user == User { ..other, place: user.place }
}

// `after` has these channels and users, and only the channels' numbers differ. For each of its
// channels, `order` has the old number.
pub spec fn is_relisted(channels: [Channel], users: [User], order: [Size], after: Network) -> Bool {
  after.channels.size == order.size
    and after.users.size == users.size
    and (every at, now in after.channels {
      order[at] < channels.size
        and now == Channel { ..channels[order[at]], source: now.source }
        and order[now.source] == channels[order[at]].source
    })
    and every at, now in after.users {
      now == User { ..users[at], channel: now.channel } and order[now.channel] == users[at].channel
    }
}

pub spec fn is_ascending(numbers: [Size]) -> Bool {
  every later in 0..numbers.size {
    every at in 0..later { numbers[at] < numbers[later] }
  }
}
