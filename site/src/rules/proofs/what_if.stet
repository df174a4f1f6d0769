part of what_if

proof fn move_has_one_direction(before: Allocation, after: Allocation, mover: Size, to: Column) {
  spec from = before.network.users[mover].column

  require is_move(before.network, after.network, mover, to)

  claim every user in 0..before.network.users.size {
    if to == from or (to > from) != (user == mover) {
      after.delivery(user) >= before.delivery(user)
    }
  } by {
    comparisons.loses_nothing(before, after, user)
  }

  claim every user in 0..before.network.users.size {
    if to == from or (to > from) == (user == mover) {
      after.delivery(user) <= before.delivery(user)
    }
  } by {
    comparisons.loses_nothing(after, before, user)
  }
}
