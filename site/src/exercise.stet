// The planning exercise that's open, and the water that follows from it.
import storage
import extra/sortable
import ./example
import ./rules/allocation { Allocation }
import ./rules/edits
import ./rules/limits
import ./rules/network { Column, column_count }

live saved = storage.slot("exercise", example.dry_summer)
pub live network = @saved.value

pub live shown = Allocation(@network)
pub live user_limits = limits.limits(@shown)

live columns = List.filled_by(column_count, column => edits.cards_in(@network, column))

pub live board = sortable.board(
  @columns,
  user => user.id,
  user => user.name,
  on.move: move_card(value.id, value.to.list, value.before),
)

pub fn move_card(id: Size, column: Column, above: Size?) {
  @saved.set(edits.with_move(@network, id, column, above: above))
}
