// What the person has open: a pane, a topic in the panel under the board, and perhaps a form. None
// of it is saved.
import ./rules/network { Column }

pub table Pane | label: Str {
  board        | "Priority board"
  outlook      | "As the river falls"
  ledger       | "Channels and users"
}

// What the panel under the board is about. A user is named by its id, which outlasts an edit.
pub type Topic = overview | user(id: Size) | moved(id: Size, from: Column)

// The form that's open, and the position of what it edits, which is none for something new.
pub type Form = user(at: Size?) | channel(at: Size?) | title

pub var pane = Pane.board
pub var topic = Topic.overview
pub var form: Form? = none

pub fn show_pane(chosen: Pane) { @pane = chosen }

pub fn show_topic(chosen: Topic) { @topic = chosen }

// The panel takes the focus, which also brings it into view on a small screen.
pub fn ask_about(id: Size) {
  @pane = :board
  @topic = :user(id)
  Window.focus("findings")
}

pub fn open_form(next: Form) { @form = next }

pub fn close_form() { @form = none }

// Call this when there's another exercise, to which the topic and the form may not apply.
pub fn start_over() {
  @form = none
  @topic = :overview
}
