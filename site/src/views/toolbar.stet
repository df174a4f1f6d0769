// The buttons that act on the whole exercise.
import icons { Icon }
import ../exercise
import ./forms

pub view Toolbar() {
  <div class="toolbar">
    <button on.click={forms.add_channel()}><Icon name={icons.plus}/>"Add channel"</button>
    <button on.click={forms.add_user()}><Icon name={icons.plus}/>"Add user"</button>
    <button
      class="ghost icon"
      aria-label="Undo"
      data-tip="Undo"
      disabled={not exercise.history.can_undo()}
      on.click={exercise.undo_step()}
    >
      <Icon name={icons.undo_2}/>
    </button>
    <button
      class="ghost icon"
      aria-label="Redo"
      data-tip="Redo"
      disabled={not exercise.history.can_redo()}
      on.click={exercise.redo_step()}
    >
      <Icon name={icons.redo_2}/>
    </button>
  </div>
}
