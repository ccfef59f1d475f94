// What the clerk may see of a row in a file that was refused.
import unicode

const max_characters = 40

pub data Cell { heading: Text, text: Text, is_at_fault: Bool }

// A row with too many or too few cells is `bare`, since they may be under the wrong headings. It's
// `withheld` if one of those is an ignored column's.
pub type Excerpt = headed(List<Cell>) | bare(List<Text>) | withheld

// `headings` has none for each column that's ignored, and `at_fault` has positions in the row.
pub fn excerpt_of(cells: [Text], headings: [Text?], at_fault: [Size]) -> Excerpt {
  claim (result is :headed(_)) == (cells.size == headings.size)
  claim (result is :withheld) == (cells.size != headings.size and headings.has(none))
  claim if result is :bare(texts) { texts == cells.map(cell => shortened(cell)) }

  // Nothing is shown of a row whose cells may have slipped, or been stretched over others.
  claim result is :withheld or (cells.size == headings.size and every at in 0..cells.size {
    headings[at] is none or not (cells[at].has('\n') or cells[at].has('\r'))
  })

  // Each cell that's read is shown, in order, with its own heading and mark.
  claim if result is :headed(shown) {
    shown.size == read_before(headings, headings.size) and every at in 0..cells.size {
      if headings[at] is some(heading) {
        shown.get(read_before(headings, at))
          == Cell { heading, text: shortened(cells[at]), is_at_fault: at_fault.has(at) }
      }
    }
  }

  // And no other is.
  claim if result is :headed(shown) {
    every place in 0..shown.size {
      any at in 0..cells.size {
        headings[at] is not none and read_before(headings, at) == place
      }
    }
  }

  if cells.size != headings.size {
    if headings.any(heading => heading is none) { return :withheld }
    return :bare(cells.map(cell => shortened(cell)))
  }

  var shown = List<Cell>()
  for at, cell in cells {
    heading = headings[at] else continue
    shown.push(Cell { heading, text: shortened(cell), is_at_fault: at_fault.has(at) })
  }

  :headed(shown)
}

spec fn read_before(headings: [Text?], at: Size) -> Int {
  headings[..at].count(heading => heading is not none)
}

// Whatever an ignored column holds, the clerk sees the same. Unless a row has a cell for each
// heading, any of its cells might be that column's.
pub proof fn hides_ignored_columns(
  one: [Text],
  other: [Text],
  headings: [Text?],
  at_fault: [Size],
) {
  require one.size == other.size and headings.has(none)
  require if one.size == headings.size {
    every at in 0..one.size { headings[at] is none or one[at] == other[at] }
  }

  claim excerpt_of(one, headings, at_fault) == excerpt_of(other, headings, at_fault)
}

fn shortened(cell: Str) -> Text {
  start = unicode.first_graphemes(cell, max_characters)
  if start.size < cell.size { "{start}…" } else { cell }
}
