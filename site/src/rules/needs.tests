import ./edits
import ./models { by_search }
import ./network { Network }
import ./outlook { at_largest_supply }
import ./samples { large, seeded, with_drawn_minimums }

// What the slow model gives the users whose cards are in this column.
fn deliveries_at(network: Network, column: Column, supply: Flow) -> List<Int> {
  all = by_search(edits.with_supply(network, supply))
  List
    .filled_by(all.size, at => at)
    .filter(at => network.users[at].column == column)
    .map(at => all[at])
}

test "by the slow model, a column's supply gives its users all they can get, and less doesn't" (
  seed: u32,
  column: Column,
) {
  set_time_limit(120s)
  for drawn in [seeded(seed), large(seed)] {
    network = with_drawn_minimums(drawn, seed)
    need = of_column(at_largest_supply(network), column)
    if need == :still_short { continue }
    most = deliveries_at(network, column, max_flow)
    expect (need == :stays_dry) == (most.sum() == 0)
    if need is :enough_at(least) {
      expect deliveries_at(network, column, least) == most
      expect deliveries_at(network, column, least - 1).sum() < most.sum()
    }
  }
}
