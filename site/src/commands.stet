// What the masthead's buttons and the keyboard's shortcuts do.
import widgets/shortcuts
import widgets/toasts
import ./desk
import ./words

pub type Shortcut = undo | redo

pub const all: List<shortcuts.Command<Shortcut>> = [
  shortcuts.Command { id: Shortcut.undo, label: "Undo", keys: "mod+z" },
  shortcuts.Command { id: Shortcut.redo, label: "Redo", keys: "mod+shift+z" },
]

var listener = shortcuts.Listener()

pub fn press(key: KeyEvent) {
  shortcut = @listener.press(key, all) else return
  match shortcut {
    :undo => undo()
    :redo => redo()
  }
}

// The rows that change may be out of sight, so these say what they did.
pub fn undo() {
  summary = words.summary(desk.books.entries.last()?.change else return)
  desk.undo()
  toasts.show("Undone: {summary}.")
}

pub fn redo() {
  summary = words.summary(desk.books.undone.last()?.change else return)
  desk.redo()
  toasts.show("Redone: {summary}.")
}
