// The planning exercise that's open, and the water that follows from it.
import extra/sortable
import extra/undo
import widgets/dialog
import widgets/toasts
import ./browser_storage
import ./example
import ./rules/allocation { Allocation }
import ./rules/edits
import ./rules/limits
import ./rules/network { Column, Flow, Network, column_count }
import ./rules/what_if { Trial }

pub table Pane | label: Str {
  board        | "Priority board"
  outlook      | "As the river falls"
  ledger       | "Channels and users"
}

// What the panel under the board is about. A user is named by its id, which outlasts an edit.
pub type Topic = overview | user(id: Size) | moved(id: Size, from: Column)

// The form that's open, and the position of what it edits, which is none for something new.
pub type Form = user(at: Size?) | channel(at: Size?) | title

live stored = browser_storage.exercise(on.outside_change: follow_other_tab())

pub live network = @stored.network
pub live is_unreadable = @stored.is_unreadable
pub live latest_unreadable = @stored.latest_unreadable

pub var history = undo.History<Network>.new(max_steps: 200)
pub var pane = Pane.board
pub var topic = Topic.overview
pub var form: Form? = none

// Where the slider is while it's held. Only letting go of it changes the exercise.
var tried_supply: Flow? = none

live columns = List.filled_by(column_count, column => edits.cards_in(@network, column))

pub live board = sortable.board(
  @columns,
  user => user.id,
  user => user.name,
  on.move: move_card(value.id, value.to.list, value.before),
)

// The card that's being held over another column, and that column.
pub live held: (Size, Column)? = if @board.planned is some(move)
    and move.to.list != move.from.list {
  (move.id, move.to.list)
} else {
  none
}

// The water with every card where it was last put down.
pub live settled = Allocation(edits.with_supply(@network, @tried_supply else @network.supply()))

// The water that the page draws, which is as if the held card had been dropped.
pub live shown = if @held is some((id, to)) { moved(@settled.network, id, to) } else { @settled }
pub live causes = limits.causes(@shown)

// The move that's being made, or else the one that was just made.
pub live current_move = find_current_move()

// The user that the page is about, by its position.
pub live subject: Size? = match (@current_move, @topic) {
  (some(trial), _) => trial.mover
  (none, :user(id)) => @network.position_of(id)
  else => none
}

pub live demotions = what_if.demotions(@settled)

fn moved(from: Network, id: Size, to: Column) -> Allocation {
  Allocation(edits.with_move(from, id, to))
}

fn find_current_move() -> Trial? {
  if @held is some((id, to)) {
    return what_if.try_move(@settled, try @network.position_of(id), to)
  }

  if @board.holding is not none { return none }
  :moved(id, from) = @topic else return none
  user = try @network.position_of(id)
  what_if.try_move(moved(@settled.network, id, from), user, @network.users[user].column)
}

// Every edit goes through here, and is one step for Undo.
fn change_to(next: Network) {
  @tried_supply = none
  if next == @network { return }
  @history.record(@network)
  @stored.save(next)
}

pub fn undo_step() {
  var earlier = copy @network
  if @history.undo(edit earlier) { return_to(earlier) }
}

pub fn redo_step() {
  var later = copy @network
  if @history.redo(edit later) { return_to(later) }
}

fn return_to(version: Network) {
  @tried_supply = none
  @stored.save(version)
  if @topic is :moved(_, _) { @topic = :overview }
}

// Undo would erase the other tab's work, and the last move or an open form may no longer apply.
fn follow_other_tab() {
  @history.clear()
  if @form is not none {
    toasts.show("The form was closed, because another tab changed the exercise.")
  }

  @form = none
  @topic = :overview
}

pub fn move_card(id: Size, column: Column, above: Size?) {
  from = @network.users[@network.position_of(id) else return].column
  change_to(edits.with_move(@network, id, column, above: above))
  if column != from { @topic = :moved(id, from) }
}

// The panel takes the focus, which also brings it into view on a small screen.
pub fn ask_about(id: Size) {
  @pane = :board
  @topic = :user(id)
  Window.focus("findings")
}

pub fn show_pane(chosen: Pane) { @pane = chosen }

pub fn show_overview() { @topic = :overview }

pub fn try_supply(supply: Flow) { @tried_supply = supply }

pub fn forget_tried_supply() { @tried_supply = none }

pub fn set_supply(supply: Flow) { change_to(edits.with_supply(@network, supply)) }

pub fn open_form(next: Form) { @form = next }

pub fn close_form() { @form = none }

// Makes the change that the open form asks for.
pub fn submit(next: Network) {
  change_to(next)
  @form = none
  if @topic is :moved(id, _) { @topic = :user(id) }
}

pub type Opening = replaced | already_open | declined

// Replaces the exercise, unless the person would rather keep it. The browser holds just one, and
// Undo doesn't last, so it asks unless there's nothing to lose.
pub fn open(take other: Network) -> Opening {
  is_own_work = @network != example.dry_summer and @network != example.blank
  if is_own_work and other != @network {
    is_agreed = await dialog.confirm(
      "Replace {@network.title}?",
      detail: "Undo can bring it back until you close or reload this page, another tab changes the exercise, or you make {@history.max_steps} more changes. To keep it, cancel and save it as a file.",
      accept: "Replace",
      is_destructive: true,
    )
    if not is_agreed { return :declined }
  }

  // Another tab may have changed the exercise while the question waited.
  opening: Opening = if other == @network { :already_open } else { :replaced }
  change_to(other)
  @form = none
  @topic = :overview
  opening
}
