// Typing, pasting, copying and dragging in the grid, wherever its own way won't do.
import browser
import router
import extra/data_table/clipboard_text
import extra/data_table/grid
import ../browse
import ../review
import ../sheet { TableRow }
import ../typed_figure

// The grid's own editor shows the text that it's given, so "blank" would vanish as it was typed.
pub view FigureEditor(editing: grid.Editing<TableRow>) {
  var typed = editing.text

  <input
    id={browse.cursor.editor_id}
    autocomplete="off"
    aria-label={editing.column.label}
    aria-invalid={editing.problem is not none}
    value={edit @typed}
    on.input={browse.cursor.set_text(typed_figure.for_grid(value))}
    on.blur={_ = browse.cursor.keep()}
  />
}

task guard_typed_figure {
  run while browse.cursor.editing is not none

  await router.ask_before_leaving("Leave, and lose the figure that you're typing?")
}

// The grid announces an edit as a change, though it's only been proposed. This takes that back.
task retract_grid_announcement {
  run while review.pending is not none

  browse.cursor.cancel()
}

// By now the grid has refused a paste that has commas or "blank", so this offers it again without.
pub fn paste_plainly(paste: TextEvent) {
  if paste.in_text_field { return }
  pasted = clipboard_text.read(paste.text)
  plain = pasted.map(cells => cells.map(text => typed_figure.for_grid(text)))
  if plain != pasted {
    browse.cursor.paste(TextEvent { ..paste, text: clipboard_text.write(plain) })
  }
}

// The grid lets no key that it uses bubble up, so this catches the keys for Copy on their way down.
pub fn take_over_copying(box: HTMLElement) {
  box.on_keydown(key => {
    is_copy = (key.ctrl_key or key.meta_key) and not key.alt_key and key.key is "c" | "C"
    if is_copy and key.target?.as<HTMLElement>()?.get_attribute("role") == "grid" {
      key.prevent_default()
      key.stop_propagation()
      copy_block()
    }
  }, capture: true)
}

// The grid copies a blank as an empty cell, and has no setting for that. So it's left to announce
// the copy, and then this replaces its text.
action copy_block() {
  skip if running

  block = browse.cursor.block else return
  chosen = browse.table.visible_columns[block.left..block.right + 1]
  positions = browse.cursor.lines[block.top..block.bottom + 1].filter_map(line => line.position())
  copied = browse.table.rows_at(positions).map(row => row.copied(chosen))
  if copied.is_empty() { return }
  browse.cursor.copy_block()
  _ = await Clipboard.write(clipboard_text.write(copied))
}

// Where the pointer went down, until it moves.
var pressed_at: (F64, F64)? = none

// The grid extends its block to any cell that a held pointer enters. A pointer that hasn't moved
// enters one when the rows move under it, so this keeps that from the grid.
pub fn drag_only_by_hand(box: HTMLElement) {
  box.on_pointerdown(press => @pressed_at = (press.client_x, press.client_y), capture: true)
  box.on_pointermove(move => {
    if @pressed_at != (move.client_x, move.client_y) { @pressed_at = none }
  }, capture: true)

  box.on_pointerenter(entry => {
    if @pressed_at == (entry.client_x, entry.client_y) { entry.stop_propagation() }
  }, capture: true)
}
