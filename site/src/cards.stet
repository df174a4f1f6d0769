// The cards in their columns, and the one that's held. Only dropping it changes the exercise.
import extra/sortable
import ./exercise
import ./rules/edits
import ./rules/network { Column, column_count }

live columns = List.filled_by(column_count, column => edits.cards_in(exercise.network, column))

pub live board = sortable.board(
  @columns,
  user => user.id,
  user => user.name,
  on.move: exercise.move_card(value.id, value.to.list, value.before),
)

// The card that's being held over another column, and that column.
pub live held: (Size, Column)? = if @board.planned is some(move)
    and move.to.list != move.from.list {
  (move.id, move.to.list)
} else {
  none
}
