import ./models { route }
import ./samples { large, sample }

fn forked() -> Network {
  sample(100, [(0, 50, 50), (0, 50, 0), (1, 50, 0)], [(3, 10, 0), (1, 5, 0), (2, 7, 0)])
}

test "a branch is listed whole before the next one, with its users first" {
  expect rows(forked()).map(row => (row.stop, row.depth, row.fed_by)) == [
    (:channel(0), 0, 0),
    (:channel(1), 1, 0),
    (:user(1), 2, 1),
    (:channel(3), 2, 1),
    (:user(0), 3, 3),
    (:channel(2), 1, 0),
    (:user(2), 2, 5),
  ]
  expect channels(forked()) == [0, 1, 3, 2]
}

test "a channel's water dwindles as each branch and user takes its part" {
  (shared, all) = (Allocation(forked()), rows(forked()))
  flowing = List.filled_by(6, row => still_to_feed(all, row + 1).sum(stop => intake(shared, stop)))
  expect flowing == [37, 15, 10, 10, 7, 7]
}

test "every channel and user has one row, below the row of what feeds it" (seed: u32) {
  network = large(seed)
  all = rows(network)
  expect all.size == network.channels.size + network.users.size
  expect Set.of(all.map(row => row.stop)).size == all.size
  for at in 1..all.size {
    source = match all[at].stop {
      :channel(channel) => network.channels[channel].source
      :user(user) => network.users[user].channel
    }

    expect all[at].fed_by < at and all[all[at].fed_by].stop == :channel(source)
    expect all[at].depth == route(network, source).size
  }
}
