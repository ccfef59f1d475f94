// What the clerk may see of a row in a file that was refused, and when it's withheld.
import unicode
import ./columns { Column, Layout }
import ./file_rows { FileRow }

const max_characters = 40

pub data Cell { heading: Text, text: Text, is_at_fault: Bool }

// Why a row might hold candidates' votes under a heading that's read.
pub type Doubt = wrong_cell_count | line_break | second_headings

pub type Excerpt = headed(List<Cell>) | withheld(Doubt)

// `body` has all the rows below the file's headings, and `at_fault` has positions in `row`.
pub fn excerpt_of(row: FileRow, body: [FileRow], layout: Layout, at_fault: [Size]) -> Excerpt {
  spec cells = row.cells
  spec under = layout.columns

  // Nothing is shown of a row whose cells may have slipped, or been stretched over others, or be
  // another table's. Every other row is shown.
  claim (result is :headed(_))
    == (not is_in_second_table(row, body, layout)
      and cells.size == under.size
      and every at in 0..cells.size {
        under[at] is none or not (cells[at].has('\n') or cells[at].has('\r'))
      })

  // The reason that's given is a true one.
  claim (result is :withheld(:second_headings)) == is_in_second_table(row, body, layout)
  claim (result is :withheld(:wrong_cell_count))
    == (not is_in_second_table(row, body, layout) and cells.size != under.size)

  // Each cell that's read is shown, in order, with its own heading and mark.
  claim if result is :headed(shown) {
    shown.size == read_before(under, under.size) and every at in 0..cells.size {
      if under[at] is some(column) {
        shown.get(read_before(under, at)) == Cell {
          heading: column.heading(),
          text: shortened(cells[at]),
          is_at_fault: at_fault.has(at),
        }
      }
    }
  }

  // And no other is.
  claim if result is :headed(shown) {
    every place in 0..shown.size {
      any at in 0..cells.size { under[at] is not none and read_before(under, at) == place }
    }
  }

  if is_in_second_table(row, body, layout) { return :withheld(:second_headings) }
  if row.cells.size != layout.columns.size { return :withheld(:wrong_cell_count) }

  var shown = List<Cell>()
  for at, cell in row.cells {
    column = layout.columns[at] else continue
    if cell.has('\n') or cell.has('\r') { return :withheld(:line_break) }
    shown.push(Cell {
      heading: column.heading(),
      text: shortened(cell),
      is_at_fault: at_fault.has(at),
    })
  }

  :headed(shown)
}

// Whether it's at or below a second row of headings.
fn is_in_second_table(row: FileRow, body: [FileRow], layout: Layout) -> Bool {
  body.any(above => above.number <= row.number and is_second_headings(above, layout))
}

// A second table needn't be as wide as the first, so this takes a row of any length. If the heading
// Precinct is repeated, the word counts under any of them.
fn is_second_headings(row: FileRow, layout: Layout) -> Bool {
  for at in 0..min(row.cells.size, layout.columns.size) {
    if layout.columns[at] is some(:precinct) and Column.precinct.is_headed(row.cells[at]) {
      return true
    }
  }

  false
}

spec fn read_before(under: [Column?], at: Size) -> Int {
  under[..at].count(column => column is not none)
}

// Whatever an ignored column holds, the clerk sees the same. Unless a row has a cell for each
// heading, any of its cells might be that column's.
pub proof fn hides_ignored_columns(
  one: FileRow,
  one_body: [FileRow],
  other: FileRow,
  other_body: [FileRow],
  layout: Layout,
  at_fault: [Size],
) {
  require is_in_second_table(one, one_body, layout) == is_in_second_table(other, other_body, layout)
  require one.cells.size == other.cells.size
  require if one.cells.size == layout.columns.size {
    every at in 0..one.cells.size {
      layout.columns[at] is none or one.cells[at] == other.cells[at]
    }
  }

  claim excerpt_of(one, one_body, layout, at_fault)
    == excerpt_of(other, other_body, layout, at_fault)
}

fn shortened(cell: Str) -> Text {
  trimmed = unicode.trim(cell)
  start = unicode.first_graphemes(trimmed, max_characters)
  if start.size < trimmed.size { "{start}…" } else { trimmed }
}
