// How the clerk is looking at the table, and where her cursor is. It never changes the desk.
import extra/data_table
import extra/data_table/cells { Cell }
import extra/data_table/grid
import ./desk
import ./review
import ./rules/figures { Figures }
import ./sheet { Grouping, Showing, TableRow, figure_in }
import ./sidebar_state

const default_sort = "precinct"

pub var grouping = Grouping.place

var query = data_table.Query {}

pub live showing = Showing.from_name(@query.filter_value("showing")) else Showing.everything
pub live is_filtered = @query.is_filtered()

live columns = sheet.columns(sheet.rows_of(desk.books.reported, desk.county))
live first_sort = @query.order(default_sort)

live rows =
  sheet.with_group_headings(sheet.rows_of(desk.figures, desk.county), @grouping, @first_sort)

pub live table = data_table.table(
  @rows.filter(row => @showing.includes(row, desk.received)),
  row => row.name,
  @columns,
  query: @query,
  default_sort: default_sort,
  is_paged: false,
  own_filters: ["showing"],
  on.query: @query = value,
)

pub live cursor = grid.cursor(
  @table,
  can_edit: (_, field) => figure_in(field) is not none,
  group_by: if @grouping == :ungrouped { "" } else { "heading" },
  on.edit: hand_to_review(value),
  on.open: sidebar_state.open(:precinct),
)

pub live current_row = row_at_cursor()

fn hand_to_review(edits: [grid.Edit<TableRow>]) { review.propose_edits(edits, "{@cursor.id}") }

// Whichever tab begins a new canvass, nothing that was meant for the last one carries over.
task follow_canvass {
  restart on desk.canvass

  @cursor.cancel()
  clear_filters()
  for group in copy @cursor.groups { @cursor.set_folded(group, false) }
}

pub fn group_by(choice: Grouping) { @grouping = choice }

pub fn show(choice: Showing) {
  @table.show(
    @query.with_filter_value("showing", if choice == :everything { "" } else { choice.name })
  )
}

pub fn clear_filters() { @table.show(@query.unfiltered()) }

// This includes the precincts that a filter hides, so that no filter can make a group look clean.
pub fn members_of(group: Str) -> List<Figures> {
  sheet.members_of(@rows, @grouping, group).map(row => row.figures)
}

// Puts the cursor on a precinct, first clearing any filter or fold that hides it.
pub action go_to(row: Size) {
  restart if running

  sidebar_state.set_raised(false)
  if not @table.matching_rows().any(it => it.index == row) { clear_filters() }

  name = copy @rows[row].group(@grouping)
  if @cursor.groups.first_where(group => group.name == name) is some(group) {
    @cursor.set_folded(group, false)
  }

  await next_draw()
  line = @cursor.lines.find_where(line => row_on(line) == row) else return
  Window.focus(@cursor.id)
  @cursor.go_to(Cell { line, column: 0 })

  // The grid would leave it at the very edge, away from its neighbors.
  await next_draw()
  Window.scroll_to_row("returns-grid", @cursor.key_of(@cursor.lines.get(line) else return), -160.0)
}

fn row_at_cursor() -> Size? { row_on(try @cursor.lines.get(try @cursor.cell?.line)) }

// A group's heading has no row.
fn row_on(line: data_table.Line) -> Size? { @table.row_at(try line.position())?.record.index }
