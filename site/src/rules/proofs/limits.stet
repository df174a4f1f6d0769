part of limits

// Once a user's column goes first, the order of the others makes no difference to it.
proof fn going_first_gives_one_answer(network: Network, one: Allocation, me: Size) {
  require me < network.users.size, goes_first(network, one.network, network.users[me].column)
  claim every other: Allocation {
    if goes_first(network, other.network, network.users[me].column) {
      other.water.deliveries[me] == one.water.deliveries[me]
    }
  } by {
    comparisons.loses_nothing(one, other, me)
    comparisons.loses_nothing(other, one, me)
  }
}

// With no higher user behind my bottleneck, going first would find it just as full by my turn.
proof fn gains_only_from_a_rival(shared: Allocation, first: Allocation, me: Size, full: Size) {
  spec liters = shared.water.deliveries[me]

  require me < shared.network.users.size, shared.held_at(me) == full
  require goes_first(shared.network, first.network, shared.network.users[me].column)
  require first.water.deliveries[me] > liters

  claim has_a_rival_at(shared.network, me, full)

  if not has_a_rival_at(shared.network, me, full) {
    comparisons.had_room(first, me, liters, full)
    turns.load_grows(
      shared.network,
      turns.turn_after(shared.network, me, liters),
      first.network,
      turns.turn_after(first.network, me, liters),
      full,
    )
  }
}
