// What the masthead's buttons and the keyboard's shortcuts do.
import browser
import unicode
import widgets/dialog
import widgets/shortcuts
import ./announce
import ./desk
import ./report
import ./unread_save
import ./words

pub type Shortcut = undo | redo

pub const all: List<shortcuts.Command<Shortcut>> = [
  shortcuts.Command { id: Shortcut.undo, label: "Undo", keys: "mod+z" },
  shortcuts.Command { id: Shortcut.redo, label: "Redo", keys: "mod+shift+z" },
]

var listener = shortcuts.Listener()

pub fn press(key: KeyEvent) {
  shortcut = @listener.press(key, all) else return
  match shortcut {
    :undo => undo()
    :redo => redo()
  }
}

// The rows that change may be out of sight, so these say what they did.
pub fn undo() {
  if desk.undo() is some(change) {
    announce.show("Undone: {words.summary(change, desk.county)}.")
  }
}

pub fn redo() {
  if desk.redo() is some(change) {
    announce.show("Redone: {words.summary(change, desk.county)}.")
  }
}

pub fn download_returns() {
  download(file_name("returns.csv"), report.returns_csv(desk.books, desk.county))
}

pub fn download_journal() {
  download(file_name("journal.csv"), report.journal_csv(desk.books, desk.county))
}

// As in "larkin-journal.csv".
fn file_name(ending: Str) -> Text {
  name = unicode.words(unicode.lower(desk.county.name)).join("-")
  "{name.strip_suffix("-county") else name}-{ending}"
}

// Excel needs the byte-order mark to read UTF-8.
fn download(name: Str, text: Str) { Files.download(File(["\u{feff}{text}"], name)) }

pub action ask_to_start_over() {
  skip if running

  canvass = copy desk.canvass
  detail = "Every figure goes back to what was first reported. This can't be undone."
  if await dialog.confirm(
    "Start over?",
    detail: detail,
    accept: "Erase the journal",
    is_destructive: true,
  ) {
    desk.start_over(canvass)
  }
}

pub fn download_unread_save(text: Str) {
  Files.download(File([text], file_name("unread-save.txt")))
}

pub action ask_to_discard_unread_save(text: Text) {
  skip if running

  detail = "It can't be brought back, so download it first if you may need it. Your new work stays as it is."
  if await dialog.confirm(
    "Discard the unread save?",
    detail: detail,
    accept: "Discard",
    is_destructive: true,
  ) {
    unread_save.discard(text)
  }
}
