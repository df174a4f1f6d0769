// The buttons that act on the whole exercise.
import icons { Icon }
import uploads
import widgets/menus { MenuItem }
import ../example
import ../exercise
import ../exports
import ../files
import ../replacing
import ../rules/network { Network }
import ../screen
import ./forms

pub view Toolbar() {
  <div class="toolbar">
    <button aria-label="Add channel" on.click={forms.add_channel()}>
      <Icon name={icons.plus}/>
      <span class="wide-only">"Add channel"</span>
      <span class="narrow-only">"Channel"</span>
    </button>
    <button aria-label="Add user" on.click={forms.add_user()}>
      <Icon name={icons.plus}/>
      <span class="wide-only">"Add user"</span>
      <span class="narrow-only">"User"</span>
    </button>
    <button
      class="ghost icon"
      aria-label="Undo"
      data-tip="Undo"
      disabled={not exercise.history.can_undo()}
      on.click={exercise.undo_step()}
    >
      <Icon name={icons.undo_2}/>
    </button>
    <button
      class="ghost icon"
      aria-label="Redo"
      data-tip="Redo"
      disabled={not exercise.history.can_redo()}
      on.click={exercise.redo_step()}
    >
      <Icon name={icons.redo_2}/>
    </button>
    <uploads.FileButton
      class="ghost"
      accept=".json,application/json"
      multiple={false}
      on.files={for file in value { files.open(file) }}
    >
      "Open"
    </uploads.FileButton>
    <ExerciseMenu/>
  </div>
}

view ExerciseMenu() {
  <menus.Menu class="ghost">
    view label() { "Exercise" <Icon name={icons.chevron_down}/> }
    <MenuItem on.click={screen.open_form(:title)}>"Rename…"</MenuItem>
    <MenuItem on.click={files.save()}>"Save as a file"</MenuItem>
    <MenuItem on.click={exports.download(:english)}>"Export the deliveries as CSV"</MenuItem>
    <MenuItem on.click={exports.download(:dutch)}>"Export as CSV for Dutch spreadsheets"</MenuItem>
    if exercise.latest_unreadable is not none {
      <MenuItem on.click={files.download_unreadable()}>"Download the unreadable exercise"</MenuItem>
    }
    <hr/>
    <MenuItem on.click={start_from(example.blank)}>"Start an empty exercise"</MenuItem>
    <MenuItem on.click={start_from(example.dry_summer)}>"Load the example"</MenuItem>
  </menus.Menu>
}

action start_from(other: Network) {
  skip if running

  _ = await replacing.open(other)
}
