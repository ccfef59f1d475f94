// Splits a CSV file into the rows that a spreadsheet would show.
import csv
import unicode
import ./problems { Problem }

// One of the spreadsheet's rows, with all of its cells. They aren't trimmed, since that would hide
// a line break at either end of one.
pub data FileRow { number: Int, cells: List<Text> }

// Returns the rows that aren't empty, and any problem that kept the rest from being read.
pub fn split_rows(text: Str) -> (List<FileRow>, Problem?) {
  unmarked = text.strip_prefix("\u{feff}") else text
  strict = csv.repair(unmarked, ',', leniency: csv.Leniency { trim_around_quotes: true })
  var reader = csv.reader_with_blank_lines(strict, ',')
  var rows = List<FileRow>(), number = 0
  loop {
    number += 1
    has_row = reader.next() catch e {
      return (rows, Problem { fault: :not_csv(e.kind), row: number })
    }

    if not has_row { return (rows, none) }
    cells = reader.row.map(cell => Text(cell))
    if cells.any(cell => not unicode.trim(cell).is_empty()) { rows.push(FileRow { number, cells }) }
  }
}
