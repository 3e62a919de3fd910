// Undo and Redo, for a sketch or for the workshop's draft.
import icons { Icon }

pub view UndoButtons(can_undo: Bool, can_redo: Bool, on.undo, on.redo) {
  <button class="icon" aria-label="Undo" disabled={not can_undo} on.click={on.undo()}>
    <Icon name={icons.undo_2}/>
  </button>
  <button class="icon" aria-label="Redo" disabled={not can_redo} on.click={on.redo()}>
    <Icon name={icons.redo_2}/>
  </button>
}
