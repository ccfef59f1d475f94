// Keeps the latest save that couldn't be read, until the clerk discards it.
import storage
import ./desk

// A save that can't be read stays in place until the next one, when the desk's slot moves it here.
// If this is taken, it adds ".2", ".3" and so on.
const unread_key = "canvass.unread"

pub var kept: Text? = none

live other_tabs = storage.watch(desk.save_key, on.outside_change: look_again())

// A tab that has missed another's write first meets it when it makes a change of its own.
task follow_own_saves {
  restart on desk.latest_save

  look_again()
}

fn look_again() {
  drop_earlier_ones()
  @kept = desk.unreadable_text() else last_moved()
}

// Oldest first.
fn moved_keys() -> List<Text> {
  keys = Storage.keys(:unsent).filter(key => key.starts_with(unread_key))
  keys.sorted_by(key => (key.size, key[..]))
}

fn last_moved() -> Text? { Storage.get(:unsent, try moved_keys().last()) }

fn drop_earlier_ones() {
  numbered = moved_keys().filter(key => key != unread_key)
  if not numbered.is_empty() and Storage.set(:unsent, unread_key, last_moved()) {
    for key in numbered { _ = Storage.set(:unsent, key, none) }
  }
}

// A later one may have taken its place since the clerk was asked.
pub fn discard(asked_about: Str) {
  look_again()
  if @kept != asked_about { return }
  for key in moved_keys() { _ = Storage.set(:unsent, key, none) }
  desk.drop_unreadable_save()
  look_again()
}
