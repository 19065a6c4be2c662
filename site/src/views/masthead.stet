// The bar along the top, and its keyboard shortcuts.
import icons { Icon }
import widgets/shortcuts { Command }
import ../state/history

type Shortcut = undo | redo

const commands: List<Command<Shortcut>> = [
  Command { id: :undo, label: "Undo", keys: "mod+z" },
  Command { id: :redo, label: "Redo", keys: "mod+shift+z" },
]

var listener = shortcuts.Listener()

pub fn press(key: KeyEvent) {
  match @listener.press(key, commands) {
    some(:undo) => history.undo()
    some(:redo) => history.redo()
    none => {}
  }
}

pub view Masthead() {
  <header class="dark">
    <h1><Icon name={icons.plane_takeoff}/> "May this footage be deleted?"</h1>
    <button
      class="ghost icon"
      aria-label="Undo"
      data-tip="Undo"
      disabled={not history.can_undo}
      on.click={history.undo()}
    >
      <Icon name={icons.undo_2}/>
    </button>
    <button
      class="ghost icon"
      aria-label="Redo"
      data-tip="Redo"
      disabled={not history.can_redo}
      on.click={history.redo()}
    >
      <Icon name={icons.redo_2}/>
    </button>
  </header>
}
