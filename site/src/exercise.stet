// The planning exercise that's open, and the water that follows from it.
import storage
import extra/sortable
import ./example
import ./rules/allocation { Allocation }
import ./rules/edits
import ./rules/limits
import ./rules/network { Column, Flow, column_count }

live saved = storage.slot("exercise", example.dry_summer)
pub live network = @saved.value

// Where the slider is while it's held. Only letting go of it changes the exercise.
var tried_supply: Flow? = none

pub live shown = Allocation(edits.with_supply(@network, @tried_supply else @network.supply()))
pub live user_limits = limits.limits(@shown)

live columns = List.filled_by(column_count, column => edits.cards_in(@network, column))

pub live board = sortable.board(
  @columns,
  user => user.id,
  user => user.name,
  on.move: move_card(value.id, value.to.list, value.before),
)

pub fn move_card(id: Size, column: Column, above: Size?) {
  @saved.set(edits.with_move(@network, id, column, above: above))
}

// A slider that's let go where it began sends no change, so coming back there ends the trial.
pub fn try_supply(supply: Flow) {
  @tried_supply = if supply == @network.supply() { none } else { supply }
}

pub fn set_supply(supply: Flow) {
  @tried_supply = none
  @saved.set(edits.with_supply(@network, supply))
}
