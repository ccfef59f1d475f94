// What the clerk may see of a row in a file that was refused.
import unicode

const max_characters = 40

pub data Cell { heading: Text, text: Text, is_at_fault: Bool }

// Why a row might hold candidates' votes under a heading that's read.
pub type Doubt = wrong_cell_count | line_break | second_headings

pub type Excerpt = headed(List<Cell>) | withheld(Doubt)

// `cells` aren't trimmed yet. `headings` has none for each column that's ignored, and `at_fault`
// has positions in the row. A second table begins at a second row of headings.
pub fn excerpt_of(
  cells: [Text],
  headings: [Text?],
  at_fault: [Size],
  is_in_second_table: Bool,
) -> Excerpt {
  // Nothing is shown of a row whose cells may have slipped, or been stretched over others, or be
  // another table's. Every other row is shown.
  claim (result is :headed(_))
    == (not is_in_second_table and cells.size == headings.size and every at in 0..cells.size {
      headings[at] is none or not (cells[at].has('\n') or cells[at].has('\r'))
    })

  // The reason that's given is a true one.
  claim (result is :withheld(:second_headings)) == is_in_second_table
  claim (result is :withheld(:wrong_cell_count))
    == (not is_in_second_table and cells.size != headings.size)

  // Each cell that's read is shown, in order, with its own heading and mark.
  claim if result is :headed(shown) {
    shown.size == read_before(headings, headings.size) and every at in 0..cells.size {
      if headings[at] is some(heading) {
        shown.get(read_before(headings, at))
          == Cell { heading, text: shortened(cells[at]), is_at_fault: at_fault.has(at) }
      }
    }
  }

  // And no other is.
  claim if result is :headed(shown) {
    every place in 0..shown.size {
      any at in 0..cells.size {
        headings[at] is not none and read_before(headings, at) == place
      }
    }
  }

  if is_in_second_table { return :withheld(:second_headings) }
  if cells.size != headings.size { return :withheld(:wrong_cell_count) }

  var shown = List<Cell>()
  for at, cell in cells {
    heading = headings[at] else continue
    if cell.has('\n') or cell.has('\r') { return :withheld(:line_break) }
    shown.push(Cell { heading, text: shortened(cell), is_at_fault: at_fault.has(at) })
  }

  :headed(shown)
}

spec fn read_before(headings: [Text?], at: Size) -> Int {
  headings[..at].count(heading => heading is not none)
}

// Whatever an ignored column holds, the clerk sees the same. Unless a row has a cell for each
// heading, any of its cells might be that column's.
pub proof fn hides_ignored_columns(
  one: [Text],
  other: [Text],
  headings: [Text?],
  at_fault: [Size],
  is_in_second_table: Bool,
) {
  require one.size == other.size
  require if one.size == headings.size {
    every at in 0..one.size { headings[at] is none or one[at] == other[at] }
  }

  claim excerpt_of(one, headings, at_fault, is_in_second_table)
    == excerpt_of(other, headings, at_fault, is_in_second_table)
}

fn shortened(cell: Str) -> Text {
  trimmed = unicode.trim(cell)
  start = unicode.first_graphemes(trimmed, max_characters)
  if start.size < trimmed.size { "{start}…" } else { trimmed }
}
