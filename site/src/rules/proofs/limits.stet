part of limits

// Going first costs a portion nothing, and the order of the other columns then makes no difference.
proof fn going_first_gives_one_answer(shared: Allocation, one: Allocation, me: Size) {
  require me < shared.network.users.size, goes_first(shared, one.network, me)
  claim one.delivery(me) >= shared.delivery(me)
  claim every other: Allocation {
    if goes_first(shared, other.network, me) {
      portion_gets(shared, me, other) == portion_gets(shared, me, one)
    }
  } by {
    // Each plan brings it as much as the other.
    gets_as_much_first(shared, one, other, me)
    gets_as_much_first(shared, other, one, me)
  }

  if shared.delivery(me) > 0 {
    comparisons.keeps_a_liter(shared, one, me, shared.delivery(me) - 1)
  }
}

proof fn stays_served(shared: Allocation, me: Size) {
  require me < shared.network.users.size, shared.shortage(me) == 0
  claim every first: Allocation {
    if goes_first(shared, first.network, me) { first.delivery(me) == shared.delivery(me) }
  } by {
    going_first_gives_one_answer(shared, first, me)
  }
}

proof fn gets_as_much_first(shared: Allocation, one: Allocation, other: Allocation, me: Size) {
  require me < shared.network.users.size
  require goes_first(shared, one.network, me), goes_first(shared, other.network, me)
  claim portion_gets(shared, me, other) >= portion_gets(shared, me, one)

  if portion_gets(shared, me, one) > 0 {
    spec ahead = wanted_above(one.network.users[me], front)
    comparisons.keeps_a_liter(one, other, me, ahead + portion_gets(shared, me, one) - 1)
  }
}

// With no higher user behind my bottleneck, going first would find it just as full by my turn.
proof fn gains_only_from_a_rival(shared: Allocation, first: Allocation, me: Size, full: Size) {
  spec liters = shared.water.deliveries[me]

  require me < shared.network.users.size, shared.held_at(me) == full
  require goes_first(shared, first.network, me)
  require first.water.deliveries[me] > liters

  claim has_a_rival_at(shared, me, full)

  if not has_a_rival_at(shared, me, full) {
    comparisons.had_room(first, me, liters, full)
    turns.load_grows(
      shared.network,
      turns.turn_after(shared.network, me, liters),
      first.network,
      turns.turn_after(first.network, me, liters),
      full,
    )
  }
}
