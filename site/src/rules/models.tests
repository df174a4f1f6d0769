// Slow, plain versions of the rules, which call none of the code that they check.
import ./limits { Limit }
import ./network { Flow, Network }
import ./promises { Water }

// The channels from the river down to this one.
pub fn route(network: Network, channel: Size) -> List<Size> {
  if channel == 0 { return [0] }
  route(network, network.channels[channel].source) + [channel]
}

// The models share among portions, each of which is like a user of its own.
pub data Portion { user: Size, channel: Size, demand: Int, column: Int }

// The portions, in the order that their users were entered.
pub fn portions_of(network: Network) -> List<Portion> {
  var found = List<Portion>()
  for at, user in network.users {
    whole = Portion { user: at, channel: user.channel, demand: user.demand, column: user.column }
    if user.column > user.minimum_column {
      found.push(Portion { ..whole, demand: user.minimum, column: user.minimum_column })
      found.push(Portion { ..whole, demand: user.demand - user.minimum })
    } else {
      found.push(whole)
    }
  }

  found.filter(portion => portion.demand > 0)
}

// What each user receives, given what each portion does.
fn totals(network: Network, received: [Flow]) -> List<Flow> {
  var deliveries: List<Flow> = List.filled(network.users.size, 0)
  for at, portion in portions_of(network) { deliveries[portion.user] += received[at] }

  deliveries
}

pub fn liter_by_liter(network: Network) -> Water {
  water = poured(network, portions_of(network))
  Water { flows: water.flows, deliveries: totals(network, water.deliveries) }
}

// A slow model. It sends one liter at a time to the driest portion in the highest column that can
// still be reached, and follows that liter until it's lost or arrives.
pub fn poured(network: Network, portions: [Portion]) -> Water {
  positions = List.filled_by(portions.size, portion => portion)
  routes = portions.map(portion => route(network, portion.channel))
  var flows: List<Flow> = List.filled(network.channels.size, 0)
  var deliveries: List<Flow> = List.filled(portions.size, 0)
  loop {
    waiting = positions.filter(portion => {
      deliveries[portion] < portions[portion].demand
        and routes[portion].all(at => flows[at] < network.channels[at].capacity)
    })

    next = waiting.min_by(
      at => (portions[at].column, deliveries[at] * 1_000_000 / portions[at].demand)
    ) else return Water { flows, deliveries }

    var has_arrived = true
    for at in routes[next] {
      kept = 100 - network.channels[at].loss_percent
      flows[at] += 1
      has_arrived = flows[at] * kept / 100 > (flows[at] - 1) * kept / 100
      if not has_arrived { break }
    }

    if has_arrived { deliveries[next] += 1 }
  }
}

// The nearest full place on the way of a portion that's short.
fn holder(network: Network, water: Water, portions: [Portion], at: Size) -> Size? {
  if water.deliveries[at] == portions[at].demand { return none }
  route(network, portions[at].channel)
    .last_where(channel => water.flows[channel] == network.channels[channel].capacity)
}

// What a card says, and the column of the portion that it's about.
pub data Card { column: Int, limit: Limit, to_higher: Int, to_place: Int, place: Size? }

// Each card, by README.md's words. To put a column first it takes the others off the board, where
// the real code moves them down.
pub fn cards_by_the_book(network: Network, pour: fn(Network, [Portion]) -> Water) -> List<Card> {
  all = portions_of(network)
  water = pour(network, all)
  alone = List.filled_by(4, column => pour(network, all.filter(other => other.column == column)))

  var found = List<Card>()
  for user in 0..network.users.size {
    own = List.filled_by(all.size, at => at).filter(at => all[at].user == user)
    at = own.first_where(mine => water.deliveries[mine] < all[mine].demand) else own[own.size - 1]
    (me, has) = (all[at], water.deliveries[at])
    full = holder(network, water, all, at) else {
      found.push(Card { column: me.column, limit: :served, to_higher: 0, to_place: 0, place: none })
      continue
    }

    kept = all.filter(
      other => other.column == me.column or (other.user == user and other.column < me.column)
    )
    first = if at == own[0] { copy alone[me.column] } else { pour(network, kept) }
    twin = kept.find(me) else panic("its own column is kept")
    (gain, place) = (first.deliveries[twin] - has, holder(network, first, kept, twin))
    rest = me.demand - has - gain
    limit: Limit = if gain * 2 >= gain + rest or (gain > 0 and (has == 0 or place != full)) {
      :higher_priority(full)
    } else if full == 0 {
      :river_supply
    } else {
      :narrow_channel(full)
    }

    found.push(Card { column: me.column, limit, to_higher: gain, to_place: rest, place })
  }

  found
}

// What each shortage is owed to: so much to higher priorities, and so much to a place.
pub fn parts_by_the_book(
  network: Network,
  pour: fn(Network, [Portion]) -> Water,
) -> List<(Int, Int, Size?)> {
  cards_by_the_book(network, pour).map(card => (card.to_higher, card.to_place, card.place))
}

pub fn limits_by_the_book(network: Network, pour: fn(Network, [Portion]) -> Water) -> List<Limit> {
  cards_by_the_book(network, pour).map(card => card.limit)
}

// A model for flows that are too large to pour. It finds each portion's delivery by itself, as the
// last of its liters that fits on top of all that everybody has asked for by then.
pub fn by_search(network: Network) -> List<Int> {
  portions = portions_of(network)
  received = List.filled_by(portions.size, portion => searched(network, portions, portion))
  totals(network, received).map(delivery => Int(delivery))
}

fn searched(network: Network, portions: [Portion], portion: Size) -> Flow {
  var fits = 0, too_many = portions[portion].demand + 1
  while too_many - fits > 1 {
    liters = (fits + too_many) / 2
    if has_room_for(network, portions, portion, liters) { fits = liters } else { too_many = liters }
  }

  fits
}

// A share rises in this many steps, and within a step the users ask in the order of the list.
const steps = 1_048_576

fn has_room_for(network: Network, portions: [Portion], mine: Size, liters: Int) -> Bool {
  me = portions[mine]
  my_step = (liters - 1) * steps / me.demand + 1
  var wanted = List.filled(network.channels.size, 0)
  for at, other in portions {
    step = if other.column < me.column { steps } else if at <= mine { my_step } else { my_step - 1 }
    if other.column <= me.column {
      wanted[other.channel] += (other.demand * step).ceil_div(steps)
    }
  }

  var on_my_way = me.channel
  for at, channel in reverse network.channels {
    needed = (wanted[at] * 100).ceil_div(100 - channel.loss_percent)
    if at == on_my_way {
      if needed > channel.capacity { return false }
      on_my_way = channel.source
    }

    wanted[channel.source] += min(needed, channel.capacity)
  }

  true
}
