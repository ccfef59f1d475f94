// The table of every precinct's returns, with its toolbar and its footnote.
import extra/data_table
import extra/data_table/grid
import ../browse
import ../desk
import ../sheet { Grouping, Showing }
import ../sidebar
import ./cells { GroupCell, LineCell }

pub view Returns() {
  <section class="returns" aria-label="Returns">
    <Toolbar/>
    <grid.Grid
      table={browse.table}
      cursor={browse.cursor}
      label="Precincts"
      id="returns-grid"
      class="pin-first"
      on.input={browse.drop_typed_commas()}
      on.paste={browse.drop_pasted_commas(event)}
    >
      view cell(line, field) {
        <div class="line-cell" on.pointerdown={sidebar.turn_to(:precinct)}>
          <LineCell line={line} field={field}/>
        </div>
      }
      view subtotal(group, field) { <GroupCell group={group} field={field}/> }
    </grid.Grid>
    <Footnote/>
  </section>
}

// There's no column chooser, since that could hide the unexplained ballots.
view Toolbar() {
  <div class="table-toolbar">
    <data_table.Search table={browse.table}/>
    <label class="picker">
      "Show"
      <select value={browse.showing} on.change={browse.show(value)}>
        for showing in Showing.all { <option value={showing.name}>{showing.label}</option> }
      </select>
    </label>
    <label class="picker">
      "Group by"
      <select value={browse.grouping} on.change={browse.group_by(value)}>
        for grouping in Grouping.all { <option value={grouping.name}>{grouping.label}</option> }
      </select>
    </label>
    <div class="filters">
      for field in ["place", "style", "scanner"] {
        <data_table.Filter table={browse.table} field={field}/>
      }
    </div>
  </div>
}

view Footnote() {
  <p class="footnote">
    if browse.is_filtered {
      <mark>"Showing {browse.table.total else 0} of {desk.totals.precincts} precincts."</mark>
      " Group totals and the verdict still count the rest. "
      <button class="link" on.click={browse.clear_filters()}>"Show all"</button>
    } else {
      <span class="instructions">
        "Double-click a figure, or type over it, to correct it. Bars are ruled every 10 ballots. "
        "≥ marks a total with a blank in it, and † a note in the log."
      </span>
    }
  </p>
}
