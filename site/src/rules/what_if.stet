// Who gains and who loses when a user is moved to another column.
import ./allocation { Allocation }
import ./edits
import ./network { Column, Network, column_count }

pub const last_column: Column = column_count - 1

// How a move changes the water. `changes` has each user's gain, which is negative for a loss.
pub data Effect { changes: List<Int>, lost: Int, unused: Int }

// Whatever one user gives up turns up somewhere: with other users, in the losses or in the river.
pub fn compare(before: Allocation, after: Allocation) -> Effect {
  require before.network.users.size == after.network.users.size
  claim result.changes.size == after.network.users.size
  claim every user, change in result.changes {
    change == after.delivery(user) - before.delivery(user)
  }

  claim result.changes.sum() + result.lost + result.unused
    == after.network.supply() - before.network.supply()

  var changes = List<Int>()
  for user in 0..after.network.users.size {
    changes.push(after.delivery(user) - before.delivery(user))
  }

  (was, now) = (before.balance(), after.balance())
  Effect { changes, lost: now.lost - was.lost, unused: now.unused - was.unused }
}

// The users who gain, with the largest gain first.
pub fn Effect.gainers(self) -> List<Size> {
  @users_where(change => change > 0).sorted_by(user => -@changes[user])
}

// The users who lose, with the largest loss first.
pub fn Effect.losers(self) -> List<Size> {
  @users_where(change => change < 0).sorted_by(user => @changes[user])
}

fn Effect.users_where(self, is_wanted: fn(Int) -> Bool) -> List<Size> {
  var found = List<Size>()
  for user, change in @changes {
    if is_wanted(change) { found.push(user) }
  }

  found
}

// Why a user who's short gets none of the water that a move frees. It's never that the user
// was ahead of the mover already, since the mover then had no water that could have helped it.
pub type Obstacle = other_channel(Size) | taken_by_others

pub data Bystander { key user: Size, obstacle: Obstacle }

// A move that has been tried out, and not made.
pub data Trial {
  key mover: Size,
  from: Column,
  to: Column,
  effect: Effect,
  bystanders: List<Bystander>,
}

// What the mover gives up, which is negative if it gains.
pub fn Trial.freed(self) -> Int { -@effect.changes[@mover] }

pub fn try_move(before: Allocation, mover: Size, to: Column) -> Trial {
  after = Allocation(edits.with_move(before.network, before.network.users[mover].id, to))
  effect = compare(before, after)
  var bystanders = List<Bystander>()
  for user, change in effect.changes {
    if effect.changes[mover] >= 0 or user == mover or change != 0 { continue }
    full = after.held_at(user) else continue
    bystanders.push(Bystander { user, obstacle: obstacle(before.network, mover, full) })
  }

  Trial { mover, from: before.network.users[mover].column, to, effect, bystanders }
}

fn obstacle(network: Network, mover: Size, full: Size) -> Obstacle {
  is_on_movers_way = network.passes(network.users[mover].channel, full)
  if is_on_movers_way { :taken_by_others } else { :other_channel(full) }
}

// Tries moving each user to the last column. The move that frees the most comes first.
pub fn demotions(shared: Allocation) -> List<Trial> {
  var trials = List<Trial>()
  for at, user in shared.network.users {
    if user.column != last_column { trials.push(try_move(shared, at, last_column)) }
  }

  trials.sorted_by(trial => -trial.freed())
}

// Those of the trials that would bring this user more, with the best first.
pub fn helpful_to(user: Size, trials: [Trial]) -> List<Trial> {
  trials
    .filter(trial => trial.effect.changes[user] > 0)
    .sorted_by(trial => -trial.effect.changes[user])
}
