// The table of every precinct's returns, with its toolbar and its footnote.
import browser
import extra/data_table
import extra/data_table/grid
import ../browse
import ../desk
import ../printing
import ../sheet { Grouping, Showing }
import ../sidebar_state
import ./cells { FigureEditor, GroupCell, RowCell }
import ./printout { Printout }

pub view Returns() {
  <section class="returns" aria-label="Returns">
    <Toolbar/>
    <grid.Grid
      table={browse.table}
      cursor={browse.cursor}
      label="Precincts"
      id="returns-grid"
      class="pin-first"
      hidden={printing.is_under_way}
      on.mount={
        take_over_copying(element)
        drag_only_by_hand(element)
      }
      on.paste={browse.paste_plainly(event)}
    >
      view cell(row, field) {
        <div class="row-cell" on.pointerdown={sidebar_state.turn_to(:precinct)}>
          <RowCell row={row} field={field}/>
        </div>
      }
      view editor(editing) { <FigureEditor editing={editing}/> }
      view subtotal(group, field) {
        <GroupCell group={group} members={browse.members_of(group.name)} field={field}/>
      }
    </grid.Grid>
    if printing.is_under_way { <Printout/> }
    <Footnote/>
  </section>
}

// The grid lets no key that it uses bubble up, so this catches the keys for Copy on their way down.
fn take_over_copying(box: HTMLElement) {
  box.on_keydown(key => {
    is_copy = (key.ctrl_key or key.meta_key) and not key.alt_key and key.key is "c" | "C"
    if is_copy and key.target?.as<HTMLElement>()?.get_attribute("role") == "grid" {
      key.prevent_default()
      key.stop_propagation()
      browse.copy_block()
    }
  }, capture: true)
}

// Where the pointer went down, until it moves.
var pressed_at: (F64, F64)? = none

// The grid extends its block to any cell that a held pointer enters. A pointer that hasn't moved
// enters one when the rows move under it, so this keeps that from the grid.
fn drag_only_by_hand(box: HTMLElement) {
  box.on_pointerdown(press => @pressed_at = (press.client_x, press.client_y), capture: true)
  box.on_pointermove(move => {
    if @pressed_at != (move.client_x, move.client_y) { @pressed_at = none }
  }, capture: true)

  box.on_pointerenter(entry => {
    if @pressed_at == (entry.client_x, entry.client_y) { entry.stop_propagation() }
  }, capture: true)
}

// There's no column chooser, since that could hide the unexplained ballots.
view Toolbar() {
  <div class="table-toolbar">
    <data_table.Search table={browse.table}/>
    <label class="picker">
      "Show"
      <select value={browse.showing} on.change={browse.show(value)}>
        for showing in Showing.all { <option value={showing.name}>{showing.label}</option> }
      </select>
    </label>
    <label class="picker">
      "Group by"
      <select value={browse.grouping} on.change={browse.group_by(value)}>
        for grouping in Grouping.all { <option value={grouping.name}>{grouping.label}</option> }
      </select>
    </label>
    <div class="filters">
      for field in ["place", "style", "scanner"] {
        <data_table.Filter table={browse.table} field={field}/>
      }
    </div>
  </div>
}

view Footnote() {
  <p class="footnote">
    if browse.is_filtered {
      <mark>
        "Showing {(browse.table.total else 0).with_commas()} of {desk.totals.precincts.with_noun("precinct", "precincts")}."
      </mark>
      " Group totals and the verdict still count the rest. "
      <button class="link" on.click={browse.clear_filters()}>"Show all"</button>
    } else {
      <span class="instructions">
        "Double-click a figure, or type over it, to correct it. Bars are ruled every 10 ballots. "
        "≥ marks a total with a blank in it, and † a note in the log."
      </span>
    }
  </p>
}
