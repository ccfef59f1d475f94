// Why a file was refused: which of its problems are listed, and which row follows each.
import ./columns { Layout }
import ./excerpt { Excerpt, excerpt_of }
import ./file_rows { FileRow }
import ./problems { Problem }

const max_listed = 10

// `excerpts` has the row to show after a listed problem, by that problem's position.
pub data Refusal { problems: List<Problem>, excerpts: Map<Size, Excerpt> = Map() }

pub fn Refusal.listed(self) -> [Problem] { @problems[..min(@problems.size, max_listed)] }

// Only the listed problems get their rows, so a file with thousands costs no more.
pub fn refusal_of(take problems: List<Problem>, body: [FileRow], layout: Layout) -> Refusal {
  claim result.problems == old problems
  claim every at in 0..result.listed().size {
    result.excerpts.has(at) == (row_after(at, result.listed(), body) is not none)
  }

  // The row that's shown is the one that its problem names.
  claim every at, excerpt in result.excerpts {
    at < result.listed().size and any row in body {
      result.problems[at].row == row.number
        and excerpt == excerpt_of(row, body, layout, marks_in(row, result.listed(), layout))
    }
  }

  refusal = Refusal { problems }
  listed = refusal.listed()
  var excerpts = Map<Size, Excerpt>()
  for at in 0..listed.size {
    row = row_after(at, listed, body) else continue
    excerpts[at] = excerpt_of(row, body, layout, marks_in(row, listed, layout))
  }

  Refusal { ..refusal, excerpts }
}

fn marks_in(row: FileRow, listed: [Problem], layout: Layout) -> List<Size> {
  claim every position: Size {
    result.has(position) == any problem in listed {
      problem.row == row.number
        and problem.column is some(column)
        and layout.position_of(column) == position
    }
  }

  its_own = listed.filter(problem => problem.row == row.number)
  its_own.filter_map(problem => layout.position_of(try problem.column))
}

// The row to show after the problem at `at`, if that's the last one listed for it. `body` has
// neither the headings nor a row with a broken quote, so those are never shown.
fn row_after(at: Size, listed: [Problem], body: [FileRow]) -> FileRow? {
  claim if result is some(row) { body.has(row) and listed[at].row == row.number }
  claim (result is not none)
    == (body.any(row => listed[at].row == row.number)
      and every later in at + 1..listed.size { listed[later].row != listed[at].row })

  number = try listed[at].row
  if listed[at + 1..].any(later => later.row == number) { return none }
  body.first_where(row => row.number == number)
}
