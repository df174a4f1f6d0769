// Who gains and who loses when a user is moved to another column.
import ./allocation { Allocation }
import ./canals
import ./comparisons
import ./edits
import ./minimums
import ./network { Column, Network, User, column_count, river }

part proofs/what_if

pub const last_column: Column = column_count - 1

// How a move changes the water. `changes` has each user's gain, which is negative for a loss.
// `fallen` has those who fall below their minimum, and `risen` those who reach it.
pub data Effect {
  changes: List<Int>,
  lost: Int,
  unused: Int,
  fallen: List<Size>,
  risen: List<Size>,
}

// Whatever one user gives up turns up somewhere: with other users, in the losses or in the river.
pub fn compare(before: Allocation, after: Allocation) -> Effect {
  require before.network.users.size == after.network.users.size
  claim result.changes.size == after.network.users.size
  claim every user, change in result.changes {
    change == after.delivery(user) - before.delivery(user)
  }

  claim lists_who_falls(before, after, result.fallen)
    and lists_who_falls(after, before, result.risen)
  claim result.unused
    == (after.network.supply() - after.flow(river)) - (before.network.supply() - before.flow(river))
  claim result.changes.sum() + result.lost + result.unused
    == after.network.supply() - before.network.supply()

  var changes = List<Int>()
  for user in 0..after.network.users.size {
    changes.push(after.delivery(user) - before.delivery(user))
  }

  (was, now) = (before.balance(), after.balance())
  Effect {
    changes,
    lost: now.lost - was.lost,
    unused: now.unused - was.unused,
    fallen: who_falls(before, after),
    risen: who_falls(after, before),
  }
}

fn who_falls(from: Allocation, to: Allocation) -> List<Size> {
  require from.network.users.size == to.network.users.size
  claim lists_who_falls(from, to, result)

  minimums.users_below(to).filter(user => from.lack(user) == 0)
}

// The users who gain, with the largest gain first.
pub fn Effect.gainers(self) -> List<Size> {
  claim every user in result { user < @changes.size }
  claim every user, change in @changes {
    result.count_of(user) == if change > 0 { 1 } else { 0 }
  }

  claim every at in 1..result.size { @changes[result[at - 1]] >= @changes[result[at]] }

  @users_where(change => change > 0).sorted_by(user => -@changes[user])
}

// The users who lose, with the largest loss first.
pub fn Effect.losers(self) -> List<Size> {
  claim every user in result { user < @changes.size }
  claim every user, change in @changes {
    result.count_of(user) == if change < 0 { 1 } else { 0 }
  }

  claim every at in 1..result.size { @changes[result[at - 1]] <= @changes[result[at]] }

  @users_where(change => change < 0).sorted_by(user => @changes[user])
}

fn Effect.users_where(self, is_wanted: fn(Int) -> Bool) -> List<Size> {
  var found = List<Size>()
  for user, change in @changes {
    if is_wanted(change) { found.push(user) }
  }

  found
}

// Why a user who's short gets none of the water that a move frees. It's never that the user
// was ahead of the mover already, since the mover then had no water that could have helped it.
pub type Obstacle = other_channel(Size) | taken_by_others | lost_on_the_way

pub data Bystander { key user: Size, obstacle: Obstacle }

// A move that has been tried out, and not made.
pub data Trial {
  key mover: Size,
  from: Column,
  to: Column,
  effect: Effect,
  bystanders: List<Bystander>,
}

// What the mover gives up, which is negative if it gains.
pub fn Trial.freed(self) -> Int { -@effect.changes[@mover] }

// Each obstacle that a bystander meets, once, in the order that they first come up.
pub fn Trial.obstacles(self) -> List<Obstacle> {
  claim every obstacle: Obstacle {
    result.count_of(obstacle)
      == if any bystander in @bystanders { bystander.obstacle == obstacle } { 1 } else { 0 }
  }

  var found = List<Obstacle>()
  for bystander in @bystanders {
    if not found.has(bystander.obstacle) { found.push(bystander.obstacle) }
  }

  found
}

pub fn Trial.left_out_by(self, obstacle: Obstacle) -> List<Size> {
  @bystanders.filter(bystander => bystander.obstacle == obstacle).map(bystander => bystander.user)
}

pub fn try_move(before: Allocation, mover: Size, to: Column) -> Trial {
  require mover < before.network.users.size
  claim result.mover == mover and result.to == to and is_true_of(before, result)

  // A move down costs nobody but the mover, and a move up helps nobody else.
  claim every user, change in result.effect.changes {
    (if to >= result.from {
      if user == mover { change <= 0 } else { change >= 0 }
    })
      and if to <= result.from {
        if user == mover { change >= 0 } else { change <= 0 }
      }
  }

  claim result.effect.unused == 0 and result.effect.changes.sum() + result.effect.lost == 0

  // Others are only said to take the water if somebody gains.
  claim every bystander in result.bystanders {
    if bystander.obstacle is :taken_by_others {
      any change in result.effect.changes { change > 0 }
    }
  }

  claim terminates
  claim never panics except ["deep recursion"]

  after = Allocation(edits.with_move(before.network, before.network.users[mover].id, to))
  effect = compare(before, after)
  proof move_has_one_direction(before, after, mover, to)
  proof comparisons.takes_the_same_from_the_river(before, after)
  var bystanders = List<Bystander>()
  for user, change in effect.changes {
    invariant lists_bystanders(before, after, mover, bystanders, user)

    if effect.changes[mover] >= 0 or user == mover or change != 0 { continue }
    full = after.held_at(user) else continue
    bystanders.push(Bystander { user, obstacle: obstacle(before.network, effect, mover, full) })
  }

  Trial { mover, from: before.network.users[mover].column, to, effect, bystanders }
}

fn obstacle(network: Network, effect: Effect, mover: Size, full: Size) -> Obstacle {
  if not network.passes(network.users[mover].channel, full) { return :other_channel(full) }
  if effect.changes.any(change => change > 0) { :taken_by_others } else { :lost_on_the_way }
}

// Tries moving each user to the last column. The move that frees the most comes first.
pub fn demotions(shared: Allocation) -> List<Trial> {
  claim are_demotions(shared, result)
  claim every at in 1..result.size {
    result[at - 1].effect.changes[result[at - 1].mover]
      <= result[at].effect.changes[result[at].mover]
  }

  var trials = List<Trial>()
  for at, user in shared.network.users {
    if user.column != last_column { trials.push(try_move(shared, at, last_column)) }
  }

  trials.sorted_by(trial => -trial.freed())
}

// Those of the trials that would bring this user more, with the best first.
pub fn helpful_to(user: Size, trials: [Trial]) -> List<Trial> {
  require every trial in trials { user < trial.effect.changes.size }
  claim is_permutation(result, trials.filter(trial => trial.effect.changes[user] > 0))
  claim every at in 1..result.size {
    result[at - 1].effect.changes[user] >= result[at].effect.changes[user]
  }

  trials
    .filter(trial => trial.effect.changes[user] > 0)
    .sorted_by(trial => -trial.effect.changes[user])
}

// `after` differs from `before` in the mover's column and in the cards' places, and that's all.
pub spec fn is_move(before: Network, after: Network, mover: Size, to: Column) -> Bool {
  mover < before.users.size
    and after.channels == before.channels
    and after.users.size == before.users.size
    and every at, was in before.users {
      edits.is_same_but_for_place(
        after.users[at],
        if at == mover { User { ..was, column: to } } else { was },
      )
    }
}

// It lists, once each, those who have their minimum in one plan and are below it in the other.
pub spec fn lists_who_falls(from: Allocation, to: Allocation, listed: [Size]) -> Bool {
  require from.network.users.size == to.network.users.size

  (every user in listed { user < to.network.users.size })
    and every user in 0..to.network.users.size {
      had_it = from.water.deliveries[user] >= from.network.users[user].minimum
      has_it = to.water.deliveries[user] >= to.network.users[user].minimum
      listed.count_of(user) == if had_it and not has_it { 1 } else { 0 }
    }
}

// The trial's figures and bystanders are what that move really gives.
pub spec fn is_true_of(before: Allocation, trial: Trial) -> Bool {
  users = before.network.users
  trial.mover < users.size
    and trial.from == users[trial.mover].column
    and trial.effect.changes.size == users.size
    and any after: Allocation {
      is_move(before.network, after.network, trial.mover, trial.to)
        and (every user, change in trial.effect.changes {
          change == after.water.deliveries[user] - before.water.deliveries[user]
        })
        and lists_bystanders(before, after, trial.mover, trial.bystanders, users.size)
        and lists_who_falls(before, after, trial.effect.fallen)
        and lists_who_falls(after, before, trial.effect.risen)
    }
}

// Of the first `count` users, it lists those who stay as short as they were though the mover gives
// something up. Each is told of its own bottleneck, unless that's on the mover's way too.
pub spec fn lists_bystanders(
  before: Allocation,
  after: Allocation,
  mover: Size,
  listed: [Bystander],
  count: Int,
) -> Bool {
  require mover < before.network.users.size == after.network.users.size,
    count <= after.network.users.size

  (users, was, now) = (before.network.users, before.water.deliveries, after.water.deliveries)
  (every user in 0..count {
    listed.any(bystander => bystander.user == user)
      == (now[mover] < was[mover] and now[user] == was[user] and now[user] < users[user].demand)
  })
    and every bystander in listed {
      bystander.user < count
        and canals.last_full(
          after.network,
          after.water.flows,
          after.network.users[bystander.user].channel,
        ) is some(full)
        and bystander.obstacle
          == if not before.network.way_to(users[mover].channel).has(full) {
            Obstacle.other_channel(full)
          } else if every user in 0..users.size { now[user] <= was[user] } {
            Obstacle.lost_on_the_way
          } else {
            Obstacle.taken_by_others
          }
    }
}

// There's a true trial of a move to the last column for each user who isn't there yet.
pub spec fn are_demotions(shared: Allocation, trials: [Trial]) -> Bool {
  (every trial in trials {
    trial.to == last_column and trial.from != last_column and is_true_of(shared, trial)
  })
    and every at, user in shared.network.users {
      user.column == last_column or any trial in trials { trial.mover == at }
    }
}

// The page only tries moves to the last column, and then speaks of every move down. That's enough:
// if any move down would bring me more, the trial of that mover shows at least as much.
pub proof fn no_helpful_move_is_missed(
  shared: Allocation,
  trials: [Trial],
  after: Allocation,
  mover: Size,
  to: Column,
  me: Size,
) {
  require are_demotions(shared, trials), is_move(shared.network, after.network, mover, to)
  require to >= shared.network.users[mover].column
  require me < shared.network.users.size, after.delivery(me) > shared.delivery(me)
  claim any trial in trials {
    trial.mover == mover and trial.effect.changes[me] >= after.delivery(me) - shared.delivery(me)
  }

  move_has_one_direction(shared, after, mover, to)
  if trials.first_where(trial => trial.mover == mover) is some(trial) {
    prove every last: Allocation {
      if is_move(shared.network, last.network, mover, last_column) {
        last.water.deliveries[me] >= after.water.deliveries[me]
      }
    } by {
      comparisons.loses_nothing(after, last, me)
    }
  }
}
