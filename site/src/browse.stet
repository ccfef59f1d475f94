// How the clerk is looking at the table. It reads the desk, and never changes it.
import router
import extra/data_table
import extra/data_table/cells { Cell }
import extra/data_table/clipboard_text
import extra/data_table/grid
import ./desk
import ./review
import ./rules/change { Correction }
import ./rules/figures { Figure, Figures }
import ./sheet { Grouping, Showing, TableRow, figure_in }
import ./sidebar_state
import ./words

const default_sort = "precinct"

pub var grouping = Grouping.place

var query = data_table.Query {}

pub live showing = Showing.from_name(@query.filter_value("showing")) else Showing.everything
pub live is_filtered = @query.is_filtered()

live columns = sheet.columns(sheet.rows_of(desk.books.reported, desk.county))
live first_sort = @query.order(default_sort)

live rows =
  sheet.with_group_headings(sheet.rows_of(desk.figures, desk.county), @grouping, @first_sort)

pub live table = data_table.table(
  @rows.filter(row => @showing.includes(row, desk.received)),
  row => row.name,
  @columns,
  query: @query,
  default_sort: default_sort,
  is_paged: false,
  own_filters: ["showing"],
  on.query: @query = value,
)

pub live cursor = grid.cursor(
  @table,
  can_edit: (_, field) => figure_in(field) is not none,
  group_by: if @grouping == :ungrouped { "" } else { "heading" },
  on.edit: propose_edits(value),
  on.open: sidebar_state.open(:precinct),
)

pub live current_row = row_at_cursor()

// The grid announces an edit as a change, though it's only been proposed. This takes that back.
task retract_grid_announcement {
  run while review.pending is not none

  @cursor.cancel()
}

task guard_typed_figure {
  run while @cursor.editing is not none

  await router.ask_before_leaving("Leave, and lose the figure that you're typing?")
}

// Whichever tab begins a new canvass, nothing that was meant for the last one carries over.
task follow_canvass {
  restart on desk.canvass

  @cursor.cancel()
  clear_filters()
  for group in copy @cursor.groups { @cursor.set_folded(group, false) }
}

pub fn group_by(choice: Grouping) { @grouping = choice }

pub fn show(choice: Showing) {
  @table.show(
    @query.with_filter_value("showing", if choice == :everything { "" } else { choice.name })
  )
}

pub fn clear_filters() { @table.show(@query.unfiltered()) }

// This includes the precincts that a filter hides, so that no filter can make a group look clean.
pub fn members_of(group: Str) -> List<Figures> {
  sheet.members_of(@rows, @grouping, group).map(row => row.figures)
}

// Puts the cursor on a precinct, first clearing any filter or fold that hides it.
pub action go_to(row: Size) {
  restart if running

  sidebar_state.set_raised(false)
  if not @table.matching_rows().any(it => it.index == row) { clear_filters() }

  name = copy @rows[row].group(@grouping)
  if @cursor.groups.first_where(group => group.name == name) is some(group) {
    @cursor.set_folded(group, false)
  }

  await next_draw()
  line = @cursor.lines.find_where(line => row_on(line) == row) else return
  Window.focus(@cursor.id)
  @cursor.go_to(Cell { line, column: 0 })

  // The grid would leave it at the very edge, away from its neighbors.
  await next_draw()
  Window.scroll_to_row("returns-grid", @cursor.key_of(@cursor.lines.get(line) else return), -160.0)
}

fn row_at_cursor() -> Size? { row_on(try @cursor.lines.get(try @cursor.cell?.line)) }

// A group's heading has no row.
fn row_on(line: data_table.Line) -> Size? { @table.row_at(try line.position())?.record.index }

pub fn type_figure(typed: Str) { @cursor.set_text(words.for_grid(typed)) }

// By now the grid has refused a paste that has commas or "blank", so this offers it again without.
pub fn paste_plainly(paste: TextEvent) {
  if paste.in_text_field { return }
  pasted = clipboard_text.read(paste.text)
  plain = pasted.map(cells => cells.map(text => words.for_grid(text)))
  if plain != pasted {
    @cursor.paste(TextEvent { ..paste, text: clipboard_text.write(plain) })
  }
}

// The grid copies a blank as an empty cell, and has no setting for that. So it's left to announce
// the copy, and then this replaces its text.
pub action copy_block() {
  skip if running

  block = @cursor.block else return
  chosen = @table.visible_columns[block.left..block.right + 1]
  positions = @cursor.lines[block.top..block.bottom + 1].filter_map(line => line.position())
  copied = @table.rows_at(positions).map(row => row.copied(chosen))
  if copied.is_empty() { return }
  @cursor.copy_block()
  _ = await Clipboard.write(clipboard_text.write(copied))
}

fn propose_edits(edits: [grid.Edit<TableRow>]) {
  var corrections = List<Correction>()
  for it in edits {
    for figure in Figure.all {
      (from, to) = (it.before.figures.get(figure), it.after.figures.get(figure))
      if from != to {
        corrections.push(Correction { row: it.before.index, figure, from, to })
      }
    }
  }

  if not corrections.is_empty() {
    review.propose(review.Proposal { change: :correct(corrections), origin: "{@cursor.id}" })
  }
}
