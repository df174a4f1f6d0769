// Slow, plain versions of the rules, which call none of the code that they check.
import ./limits { Limit }
import ./network { Flow, Network }
import ./promises { Water }

// The channels from the river down to this one.
pub fn route(network: Network, channel: Size) -> List<Size> {
  if channel == 0 { return [0] }
  route(network, network.channels[channel].source) + [channel]
}

// A slow model. It sends one liter at a time to the driest user in the highest column that can
// still be reached, and follows that liter until it's lost or arrives.
pub fn liter_by_liter(network: Network) -> Water {
  users = network.users
  positions = List.filled_by(users.size, user => user)
  routes = users.map(user => route(network, user.channel))
  var flows: List<Flow> = List.filled(network.channels.size, 0)
  var deliveries: List<Flow> = List.filled(network.users.size, 0)
  loop {
    waiting = positions.filter(user => {
      deliveries[user] < users[user].demand
        and routes[user].all(at => flows[at] < network.channels[at].capacity)
    })

    next = waiting.min_by(
      user => (users[user].column, deliveries[user] * 1_000_000 / users[user].demand)
    ) else return Water { flows, deliveries }

    var has_arrived = true
    for at in routes[next] {
      kept = 100 - network.channels[at].loss_percent
      flows[at] += 1
      has_arrived = flows[at] * kept / 100 > (flows[at] - 1) * kept / 100
      if not has_arrived { break }
    }

    if has_arrived { deliveries[next] += 1 }
  }
}

// The nearest full place on the way of a user who's short.
fn holder(network: Network, water: Water, user: Size) -> Size? {
  if water.deliveries[user] == network.users[user].demand { return none }
  route(network, network.users[user].channel)
    .last_where(at => water.flows[at] == network.channels[at].capacity)
}

// What each shortage is owed to, by README.md's words: so much to higher priorities, and so much to
// a place. It takes the higher columns off the board, where the real code moves them down.
pub fn parts_by_the_book(network: Network, share: fn(Network) -> Water) -> List<(Int, Int, Size?)> {
  water = share(network)
  without_higher = List.filled_by(4, column => Network {
    ..network,
    users: network.users.filter(user => user.column >= column),
  })

  waters_without = without_higher.map(rest => share(rest))

  var found = List<(Int, Int, Size?)>()
  for at, user in network.users {
    (rest, water_without) = (without_higher[user.column], waters_without[user.column])
    twin = rest.users.find(user) else panic("its own column is kept")
    gain = water_without.deliveries[twin] - water.deliveries[at]
    found.push((gain, user.demand - water.deliveries[at] - gain, holder(rest, water_without, twin)))
  }

  found
}

// Each card's limit, by README.md's words.
pub fn limits_by_the_book(network: Network, share: fn(Network) -> Water) -> List<Limit> {
  water = share(network)
  var found = List<Limit>()
  for at, (gain, rest, place) in parts_by_the_book(network, share) {
    full = holder(network, water, at) else {
      found.push(:served)
      continue
    }

    is_half_or_more = gain * 2 >= gain + rest
    found.push(
      if is_half_or_more or (gain > 0 and (water.deliveries[at] == 0 or place != full)) {
        :higher_priority(full)
      } else if full == 0 {
        :river_supply
      } else {
        :narrow_channel(full)
      }
    )
  }

  found
}

// A model for flows that are too large to pour. It finds each user's delivery by itself, as the
// last of its liters that fits on top of all that everybody has asked for by then.
pub fn by_search(network: Network) -> List<Int> {
  List.filled_by(network.users.size, user => {
    var fits = 0, too_many = network.users[user].demand + 1
    while too_many - fits > 1 {
      liters = (fits + too_many) / 2
      if has_room_for(network, user, liters) { fits = liters } else { too_many = liters }
    }

    fits
  })
}

// A share rises in this many steps, and within a step the users ask in the order of the list.
const steps = 1_048_576

fn has_room_for(network: Network, user: Size, liters: Int) -> Bool {
  me = network.users[user]
  my_step = (liters - 1) * steps / me.demand + 1
  var wanted = List.filled(network.channels.size, 0)
  for at, other in network.users {
    step = if other.column < me.column { steps } else if at <= user { my_step } else { my_step - 1 }
    if other.column <= me.column {
      wanted[other.channel] += (other.demand * step).ceil_div(steps)
    }
  }

  var on_my_way = me.channel
  for at, channel in reverse network.channels {
    needed = (wanted[at] * 100).ceil_div(100 - channel.loss_percent)
    if at == on_my_way {
      if needed > channel.capacity { return false }
      on_my_way = channel.source
    }

    wanted[channel.source] += min(needed, channel.capacity)
  }

  true
}
