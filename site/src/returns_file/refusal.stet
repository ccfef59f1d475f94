// Why a file was refused: which of its problems are listed, and which row follows each.
import ./columns { Column }
import ./excerpt { Excerpt, excerpt_of }
import ./file_rows { Line }
import ./problems { Problem }

const max_listed = 10

// `excerpts` has the row to show after a listed problem, by that problem's position.
pub data Refusal { problems: List<Problem>, excerpts: Map<Size, Excerpt> = Map() }

pub fn Refusal.listed(self) -> [Problem] { @problems[..min(@problems.size, max_listed)] }

// Only the listed problems get their rows, so a file with thousands costs no more.
pub fn refusal_of(
  take problems: List<Problem>,
  body: [Line],
  headings: [Text?],
  positions: Map<Column, Size>,
) -> Refusal {
  claim result.problems == old problems
  claim every at in 0..result.listed().size {
    result.excerpts.has(at) == (line_after(at, result.listed(), body) is not none)
  }

  // The row that's shown is the one that its problem names.
  claim every at, excerpt in result.excerpts {
    at < result.listed().size and any line in body {
      result.problems[at].row == line.number
        and excerpt == excerpt_of(
          line.cells,
          headings,
          marks_in(line, result.listed(), positions),
          is_in_second_table(line, body, headings),
        )
    }
  }

  refusal = Refusal { problems }
  listed = refusal.listed()
  var excerpts = Map<Size, Excerpt>()
  for at in 0..listed.size {
    line = line_after(at, listed, body) else continue
    marks = marks_in(line, listed, positions)
    excerpts[at] = excerpt_of(line.cells, headings, marks, is_in_second_table(line, body, headings))
  }

  Refusal { ..refusal, excerpts }
}

// Whether it's at or below a second row of headings.
fn is_in_second_table(line: Line, body: [Line], headings: [Text?]) -> Bool {
  body.any(above => above.number <= line.number and is_second_headings(above, headings))
}

// A second table needn't be as wide as the first, so this takes a row of any length.
fn is_second_headings(line: Line, headings: [Text?]) -> Bool {
  for at in 0..min(line.cells.size, headings.size) {
    if headings[at] == Column.precinct.heading() and Column.precinct.is_headed(line.cells[at]) {
      return true
    }
  }

  false
}

fn marks_in(line: Line, listed: [Problem], positions: Map<Column, Size>) -> List<Size> {
  claim every position: Size {
    result.has(position) == any problem in listed {
      problem.row == line.number
        and problem.column is some(column)
        and positions.get(column) == position
    }
  }

  its_own = listed.filter(problem => problem.row == line.number)
  its_own.filter_map(problem => positions.get(try problem.column))
}

// The row to show after the problem at `at`, if that's the last one listed for it. `body` has
// neither the headings nor a row with a broken quote, so those are never shown.
fn line_after(at: Size, listed: [Problem], body: [Line]) -> Line? {
  claim if result is some(line) { body.has(line) and listed[at].row == line.number }
  claim (result is not none)
    == (body.any(line => listed[at].row == line.number)
      and every later in at + 1..listed.size { listed[later].row != listed[at].row })

  row = try listed[at].row
  if listed[at + 1..].any(later => later.row == row) { return none }
  body.first_where(line => line.number == row)
}
