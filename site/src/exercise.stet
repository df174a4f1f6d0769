// The planning exercise that's open, and each way of changing it, including Undo.
import extra/undo
import widgets/toasts
import ./browser_storage
import ./rules/edits
import ./rules/network { Column, Flow, Network }
import ./screen
import ./slider

live stored = browser_storage.exercise(on.outside_change: follow_other_tab())

pub live network = @stored.network
pub live is_unreadable = @stored.is_unreadable
pub live latest_unreadable = @stored.latest_unreadable

pub var history = undo.History<Network>.new(max_steps: 200)

pub fn set_supply(supply: Flow) { change_to(edits.with_supply(@network, supply)) }

pub fn move_card(id: Size, column: Column, above: Size?) {
  from = @network.users[@network.position_of(id) else return].column
  change_to(edits.with_move(@network, id, column, above: above))
  if column != from { screen.show_topic(:moved(id, from)) }
}

// Makes the change that the open form asks for.
pub fn submit(next: Network) {
  change_to(next)
  screen.close_form()
  if screen.topic is :moved(id, _) { screen.show_topic(:user(id)) }
}

// This doesn't ask the person first, which replacing.stet does.
pub fn replace_with(other: Network) {
  change_to(other)
  screen.start_over()
}

// Every edit goes through here, and is one step for Undo.
fn change_to(next: Network) {
  slider.forget_tried_supply()
  if next == @network { return }
  @history.record(@network)
  @stored.save(next)
}

pub fn undo_step() {
  var earlier = copy @network
  if @history.undo(edit earlier) { return_to(earlier) }
}

pub fn redo_step() {
  var later = copy @network
  if @history.redo(edit later) { return_to(later) }
}

fn return_to(version: Network) {
  slider.forget_tried_supply()
  @stored.save(version)
  if screen.topic is :moved(_, _) { screen.show_topic(:overview) }
}

// Undo would erase the other tab's work, and the last move or an open form may no longer apply.
fn follow_other_tab() {
  @history.clear()
  if screen.form is not none {
    toasts.show("The form was closed, because another tab changed the exercise.")
  }

  screen.start_over()
}
