// The table of every precinct's returns, with its toolbar and its footnote.
import browser
import extra/data_table
import extra/data_table/grid
import ../browse
import ../desk
import ../printing
import ../sheet { Grouping, Showing }
import ../sidebar_state
import ./cells { GroupCell, RowCell }
import ./grid_input { FigureEditor }
import ./printout { Printout }

pub view Returns() {
  <section class="returns" aria-label="Returns">
    <Toolbar/>
    <grid.Grid
      table={browse.table}
      cursor={browse.cursor}
      label="Precincts"
      id="returns-grid"
      class="pin-first"
      hidden={printing.is_under_way}
      on.mount={
        grid_input.take_over_copying(element)
        grid_input.drag_only_by_hand(element)
      }
      on.paste={grid_input.paste_plainly(event)}
    >
      view cell(row, field) {
        <div class="row-cell" on.pointerdown={sidebar_state.turn_to(:precinct)}>
          <RowCell row={row} field={field}/>
        </div>
      }
      view editor(editing) { <FigureEditor editing={editing}/> }
      view subtotal(group, field) {
        <GroupCell group={group} members={browse.members_of(group.name)} field={field}/>
      }
    </grid.Grid>
    if printing.is_under_way { <Printout/> }
    <Footnote/>
  </section>
}

// There's no column chooser, since that could hide the unexplained ballots.
view Toolbar() {
  <div class="table-toolbar">
    <data_table.Search table={browse.table}/>
    <label class="picker">
      "Show"
      <select value={browse.showing} on.change={browse.show(value)}>
        for showing in Showing.all { <option value={showing.name}>{showing.label}</option> }
      </select>
    </label>
    <label class="picker">
      "Group by"
      <select value={browse.grouping} on.change={browse.group_by(value)}>
        for grouping in Grouping.all { <option value={grouping.name}>{grouping.label}</option> }
      </select>
    </label>
    <div class="filters">
      for field in ["place", "style", "scanner"] {
        <data_table.Filter table={browse.table} field={field}/>
      }
    </div>
  </div>
}

view Footnote() {
  <p class="footnote">
    if browse.is_filtered {
      <mark>
        "Showing {(browse.table.total else 0).with_commas()} of {desk.totals.precincts.with_noun("precinct", "precincts")}."
      </mark>
      " Group totals and the verdict still count the rest. "
      <button class="link" on.click={browse.clear_filters()}>"Show all"</button>
    } else {
      <span class="instructions">
        "Double-click a figure, or type over it, to correct it. Bars are ruled every 10 ballots. "
        "≥ marks a total with a blank in it, and † a note in the log."
      </span>
    }
  </p>
}
