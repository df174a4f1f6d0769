part of minimums

proof fn more_supply_meets_them_too(network: Network, tried: Allocation) {
  require differs_only_in_supply(network, tried.network)
  claim every plan: Allocation {
    if differs_only_in_supply(network, plan.network) {
      (if plan.network.supply() >= tried.network.supply() and meets_every_minimum(tried) {
        meets_every_minimum(plan)
      })
        and if plan.network.supply() <= tried.network.supply() and meets_every_minimum(plan) {
          meets_every_minimum(tried)
        }
    }
  } by {
    if plan.network.supply() >= tried.network.supply() { nobody_has_less(tried, plan) }
    if plan.network.supply() <= tried.network.supply() { nobody_has_less(plan, tried) }
  }
}

proof fn nobody_has_less(drier: Allocation, wetter: Allocation) {
  require differs_only_in_supply(drier.network, wetter.network)
  require drier.network.supply() <= wetter.network.supply()
  claim every user in 0..drier.network.users.size {
    wetter.water.deliveries[user] >= drier.water.deliveries[user]
  } by {
    comparisons.loses_nothing(drier, wetter, user)
  }
}
