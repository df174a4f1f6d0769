import icons { Icon }
import widgets/dialog
import widgets/shortcuts
import widgets/tabs
import widgets/toasts
import widgets/tooltips
import ./exercise
import ./screen { Pane }
import ./files
import ./views/board { Board }
import ./views/findings { Findings }
import ./views/forms { OpenForm }
import ./views/ledger { Ledger }
import ./views/map { CanalMap }
import ./views/outlook { Outlook }
import ./views/supply { Supply }
import ./views/toolbar { Toolbar }

type Step = undo | redo

const commands: List<shortcuts.Command<Step>> = [
  shortcuts.Command { id: Step.undo, label: "Undo", keys: "mod+z" },
  shortcuts.Command { id: Step.redo, label: "Redo", keys: "mod+shift+z" },
  shortcuts.Command { id: Step.redo, label: "Redo", keys: "mod+y" },
]

view Page() {
  var listener = shortcuts.Listener()

  <div
    class="page"
    on.keydown={match @listener.press(event, commands) else return {
      :undo => exercise.undo_step()
      :redo => exercise.redo_step()
    }}
  >
    <header class="masthead">
      <span class="mark"><Icon name={icons.droplets}/></span>
      <hgroup>
        <h1>"Drought Water Priority Board"</h1>
        <p>{exercise.network.title}</p>
      </hgroup>
      <Toolbar/>
    </header>
    <main>
      if exercise.is_unreadable {
        <p class="alert warning" role="alert">
          "The exercise saved in this browser couldn't be read, so this is the example."
          <button class="link" on.click={files.download_unreadable()}>
            "Download the saved exercise"
          </button>
        </p>
      }
      <Supply/>
      <div class="workspace">
        <Desk/>
        <CanalMap/>
      </div>
    </main>
    <OpenForm/>
    <dialog.ConfirmDialog/>
    <toasts.ToastList/>
    <tooltips.Tooltips/>
  </div>
}

view Desk() {
  <div class="desk">
    <tabs.Tabs
      id="panes"
      aria-label="Views"
      items={Pane.all}
      selected={screen.pane}
      on.select={screen.show_pane(value)}
    >
      view label(pane) { {pane.label} }
    </tabs.Tabs>
    <tabs.Panel id="panes" class="pane">
      match screen.pane {
        :board => {
          <Board/>
          <Findings/>
        }
        :outlook => <Outlook/>
        :ledger => <Ledger/>
      }
    </tabs.Panel>
  </div>
}
