// The keyboard's shortcuts.
import widgets/shortcuts { Command }
import ./game
import ./pad
import ./workshop

pub type Action = undo | redo

pub const all: List<Command<Action>> = [
  Command { id: Action.undo, label: "Undo", keys: "mod+z" },
  Command { id: Action.redo, label: "Redo", keys: "mod+shift+z" },
]

var listener = shortcuts.Listener()

pub fn press(key: KeyEvent) {
  asked = @listener.press(key, all) else return
  match asked {
    :undo if game.here == :workshop => workshop.undo_change()
    :redo if game.here == :workshop => workshop.redo_change()
    :undo => pad.undo_change()
    :redo => pad.redo_change()
  }
}
