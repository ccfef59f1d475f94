// The clerk's work as CSV files, for the canvass board.
import csv
import ./county/county { County }
import ./rules/figures { Figure }
import ./rules/ledger { Ledger, Line }
import ./rules/tally { Tally }
import ./words

// A spreadsheet's arithmetic reads an empty cell as 0, so a blank is spelled out.
fn cell(count: Int?) -> Text {
  if count is some(known) { "{known}" } else { "blank" }
}

// A line for each precinct, with today's figures and then those first reported.
pub fn returns_csv(books: Ledger, county: County) -> Text {
  var out = csv.Writer.for_people(',')
  for name in ["Precinct", "Polling place", "Ballot style", "Scanner", "Standing", "Unexplained"] {
    out.write_cell(name)
  }

  for figure in Figure.all { out.write_cell(figure.label) }
  for figure in Figure.all { out.write_cell("{figure.label} as first reported") }

  for row, figures in books.figures() {
    out.end_row()
    precinct = county.precincts[row]
    for text in [precinct.name, precinct.place, precinct.style, precinct.scanner] {
      out.write_cell(text)
    }

    out.write_cell(words.standing(figures))
    out.write_cell(words.unexplained(Tally.of([figures])))
    for figure in Figure.all { out.write_cell(cell(figures.get(figure))) }
    for figure in Figure.all { out.write_cell(cell(books.reported[row].get(figure))) }
  }

  out.take_text()
}

fn kind_of(line: Line) -> Str {
  match line {
    :recorded(entry) => match entry.change {
      :correct(_) => "Correction"
      :reassign(_) => "Reassignment"
      :update(_) => "Update"
    }
    :undid(_, _) => "Undo"
    :redid(_, _) => "Redo"
  }
}

// A row for each figure that each of the journal's lines changed.
pub fn journal_csv(books: Ledger, county: County) -> Text {
  var out = csv.Writer.for_people(',')
  out.write_row(["Entry", "Time", "Kind", "Precinct", "Figure", "From", "To", "Reason"])
  for at, revised in books.revisions() {
    line = books.journal[at]
    time = if line.time() is some(known) { "{known}" } else { "unknown" }
    reason = if line is :recorded(entry) { entry.reason } else { words.line_summary(line, county) }
    for it in revised {
      (precinct, from, to) = (county.name_of(it.row), cell(it.from), cell(it.to))
      out.write_row(["{at + 1}", time, kind_of(line), precinct, it.figure.label, from, to, reason])
    }
  }

  out.take_text()
}
