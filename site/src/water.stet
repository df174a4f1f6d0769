// The water that follows from the exercise, and from a slider or a card that's being held.
import ./cards
import ./exercise
import ./rules/allocation { Allocation }
import ./rules/edits
import ./rules/limits
import ./rules/network { Column, Network }
import ./rules/what_if { Trial }
import ./screen
import ./slider

live supply = slider.tried_supply else exercise.network.supply()

// The water with every card where it was last put down.
pub live settled = Allocation(edits.with_supply(exercise.network, @supply))

// The water that the page draws, which is as if the held card had been dropped.
pub live shown = if cards.held is some((id, to)) {
  moved(@settled.network, id, to)
} else {
  @settled
}

pub live causes = limits.causes(@shown)

// The move that's being made, or else the one that was just made.
pub live current_move = find_current_move()

// The user that the page is about, by its position.
pub live subject: Size? = match (@current_move, screen.topic) {
  (some(trial), _) => trial.mover
  (none, :user(id)) => exercise.network.position_of(id)
  else => none
}

pub live demotions = what_if.demotions(@settled)

fn moved(from: Network, id: Size, to: Column) -> Allocation {
  Allocation(edits.with_move(from, id, to))
}

fn find_current_move() -> Trial? {
  if cards.held is some((id, to)) {
    return what_if.try_move(@settled, try exercise.network.position_of(id), to)
  }

  if cards.board.holding is not none { return none }
  :moved(id, from) = screen.topic else return none
  user = try exercise.network.position_of(id)
  what_if.try_move(moved(@settled.network, id, from), user, exercise.network.users[user].column)
}
