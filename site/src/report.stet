// The clerk's work as CSV files, for the canvass board.
import csv
import ./county/county
import ./rules/figures { Figure }
import ./rules/ledger { Ledger }
import ./rules/tally { Tally }
import ./words

// A spreadsheet's arithmetic reads an empty cell as 0, so a blank is spelled out.
fn cell(count: Int?) -> Text {
  if count is some(known) { "{known}" } else { "blank" }
}

// A line for each precinct, with today's figures and then those first reported.
pub fn returns_csv(books: Ledger) -> Text {
  var out = csv.Writer.for_people(',')
  for name in ["Precinct", "Polling place", "Ballot style", "Scanner", "Standing", "Unexplained"] {
    out.write_cell(name)
  }

  for figure in Figure.all { out.write_cell(figure.label) }
  for figure in Figure.all { out.write_cell("{figure.label} as first reported") }

  for row, figures in books.figures() {
    out.end_row()
    precinct = county.all[row]
    for text in ["{precinct.number}", precinct.place, precinct.style, precinct.scanner] {
      out.write_cell(text)
    }

    out.write_cell(words.standing(figures))
    out.write_cell(words.unexplained(Tally.of([figures])))
    for figure in Figure.all { out.write_cell(cell(figures.get(figure))) }
    for figure in Figure.all { out.write_cell(cell(books.reported[row].get(figure))) }
  }

  out.take_text()
}

// A line for each figure that each entry changed.
pub fn journal_csv(books: Ledger) -> Text {
  var out = csv.Writer.for_people(',')
  out.write_row(["Entry", "Time", "Kind", "Precinct", "Figure", "From", "To", "Reason"])
  var before = books.reported
  for it in books.stack().standing {
    at = it.number - 1
    :recorded(entry) = books.journal[at] else panic("only a change can stand")
    after = entry.change.applied_to(before)
    kind = if entry.change is :reassign(_) { "Reassignment" } else { "Correction" }
    for row in entry.change.rows() {
      for figure in Figure.all {
        (from, to) = (cell(before[row].get(figure)), cell(after[row].get(figure)))
        if from == to { continue }
        (index, number) = ("{at + 1}", "{county.all[row].number}")
        out.write_row([index, "{entry.at}", kind, number, figure.label, from, to, entry.reason])
      }
    }

    before = after
  }

  out.take_text()
}
