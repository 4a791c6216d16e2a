// Undo and Redo, for the square and for the figure editor.
import icons { Icon }
import widgets/shortcuts { Command }

pub type Direction = undo | redo

pub const commands: List<Command<Direction>> = [
  Command { id: Direction.undo, label: "Undo", keys: "mod+z" },
  Command { id: Direction.redo, label: "Redo", keys: "mod+shift+z" },
]

pub view UndoButtons(can_undo: Bool, can_redo: Bool, on.step: Direction) {
  <button
    type="button"
    class="ghost icon"
    aria-label="Undo"
    data-tip="Undo"
    disabled={not can_undo}
    on.click={on.step(:undo)}
  >
    <Icon name={icons.undo_2}/>
  </button>
  <button
    type="button"
    class="ghost icon"
    aria-label="Redo"
    data-tip="Redo"
    disabled={not can_redo}
    on.click={on.step(:redo)}
  >
    <Icon name={icons.redo_2}/>
  </button>
}
