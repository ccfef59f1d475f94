// What the clerk may see of a row in a file that was refused.
import unicode

const max_characters = 40

pub data Cell { heading: Text, text: Text, is_at_fault: Bool }

// A row with too many or too few cells is `bare`, since they may be under the wrong headings. It's
// `withheld` if one of those is an ignored column's.
pub type Excerpt = headed(List<Cell>) | bare(List<Text>) | withheld

// `headings` has none for each column that's ignored, and `at_fault` has positions in the row.
pub fn excerpt_of(cells: [Text], headings: [Text?], at_fault: [Size]) -> Excerpt {
  if cells.size != headings.size {
    if headings.any(heading => heading is none) { return :withheld }
    return :bare(cells.map(cell => shortened(cell)))
  }

  var shown = List<Cell>()
  for at, cell in cells {
    heading = headings[at] else continue
    shown.push(Cell { heading, text: shortened(cell), is_at_fault: at_fault.has(at) })
  }

  :headed(shown)
}

fn shortened(cell: Str) -> Text {
  start = unicode.first_graphemes(cell, max_characters)
  if start.size < cell.size { "{start}…" } else { cell }
}
