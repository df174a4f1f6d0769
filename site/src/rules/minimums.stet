// Who is below a vital minimum.
import ./allocation { Allocation }

// The users whose whole delivery is less than their minimum, in the network's order.
pub fn users_below(shared: Allocation) -> List<Size> {
  claim every user in result { user < shared.network.users.size }
  claim every at, user in shared.network.users {
    result.count_of(at) == if shared.delivery(at) < user.minimum { 1 } else { 0 }
  }

  var found = List<Size>()
  for user in 0..shared.network.users.size {
    if shared.lack(user) > 0 { found.push(user) }
  }

  found
}
