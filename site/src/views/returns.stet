// The table of every precinct's returns, with its toolbar.
import extra/data_table
import extra/data_table/grid
import ../browse
import ../sidebar
import ../sheet { Grouping }
import ./cells { GroupCell, LineCell }

pub view Returns() {
  <section class="returns" aria-label="Returns">
    <data_table.Toolbar table={browse.table}>
      <label class="picker">
        "Group by"
        <select value={browse.grouping} on.change={browse.group_by(value)}>
          for grouping in Grouping.all { <option value={grouping.name}>{grouping.label}</option> }
        </select>
      </label>
    </data_table.Toolbar>
    <grid.Grid
      table={browse.table}
      cursor={browse.cursor}
      label="Precincts"
      id="returns-grid"
      class="pin-first"
      on.input={browse.drop_typed_commas()}
    >
      view cell(line, field) {
        <div class="line-cell" on.pointerdown={sidebar.open(:precinct)}>
          <LineCell line={line} field={field}/>
        </div>
      }
      view subtotal(group, field) { <GroupCell group={group} field={field}/> }
    </grid.Grid>
  </section>
}
