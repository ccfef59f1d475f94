// Reads a spreadsheet of returns, whole or not at all.
import csv
import unicode
import ./county/county { County, Precinct }
import ./excerpt { Excerpt, excerpt_of }
import ./rules/figures { Figure, Figures, all_blank }
import ./words

const max_precincts = 2000
const max_name_length = 20
const max_listed = 10

// The columns that can be read. Any other may hold candidates' votes.
type Column = precinct | place | style | scanner | figure(Figure) | log

fn Column.heading(self) -> Str {
  match self {
    :precinct => "Precinct"
    :place => "Polling place"
    :style => "Ballot style"
    :scanner => "Scanner"
    :figure(figure) => figure.label
    :log => "Log"
  }
}

fn Column.is_headed(self, cell: Str) -> Bool {
  unicode.equals_no_case(@heading(), unicode.trim(cell))
}

const name_columns: List<Column> = [:precinct, :place, :style, :scanner]
const figure_columns: List<Column> = Figure.all.map(figure => Column.figure(figure))

// None of these holds text, so a refused file's cells are only ever shown by way of an Excerpt.
type Fault =
  | not_text
  | not_csv(csv.ErrorKind)
  | missing_heading
  | repeated_heading
  | no_figures
  | no_precincts
  | too_many_precincts(Int)
  | wrong_cell_count(found: Int, wanted: Int)
  | empty
  | name_too_long
  | listed_before(row: Int)
  | not_in_county
  | not_a_figure

// `row` is the number that a spreadsheet shows.
pub type Problem { fault: Fault, row: Int? = none, column: Column? = none }

// `excerpts` has the row to show after a listed problem, by that problem's position.
pub data Refusal { problems: List<Problem>, excerpts: Map<Size, Excerpt> = Map() }

pub fn Refusal.listed(self) -> [Problem] { @problems[..min(@problems.size, max_listed)] }

pub fn Problem.sentence(self) -> Text {
  match (@row, @column) {
    (some(row), some(column)) => "Row {row}, {column.heading()}: {@fault.sentence()}"
    (some(row), none) => "Row {row}: {@fault.sentence()}"
    (none, some(column)) => "{column.heading()}: {@fault.sentence()}"
    (none, none) => @fault.sentence()
  }
}

fn Fault.sentence(self) -> Text {
  match self {
    :not_text => "It can't be read as UTF-8 text. Save it from the spreadsheet as “CSV UTF-8”."
    :not_csv(kind) => "It can't be read as CSV from here on, since {kind.message()}."
    :missing_heading => "This heading is missing."
    :repeated_heading => "This heading is repeated."
    :no_figures => "It needs one of the headings {Figure.all.map(it => it.label).join(", ")}."
    :no_precincts => "It lists no precincts."
    :too_many_precincts(count) =>
      "It lists {count.with_commas()} precincts, and the most is {max_precincts.with_commas()}."
    :wrong_cell_count(found, wanted) =>
      "It has {found.with_noun("cell", "cells")}, and the headings have {wanted}."
    :empty => "This can't be empty."
    :name_too_long => "A precinct's name has up to {max_name_length} characters."
    :listed_before(row) => "This precinct is already listed, in row {row}."
    :not_in_county => "This precinct isn't in the county."
    :not_a_figure => "A figure is a whole number from 0 to 999,999, or blank."
  }
}

// A county's returns as first reported. The two lists are in the file's order.
pub data FirstReturns { precincts: List<Precinct>, reported: List<Figures> }
  where 1 <= precincts.size and precincts.size == reported.size

// `text` is none if the file isn't UTF-8.
pub fn read_canvass(text: Str?) -> FirstReturns {
  rows = read_rows(text, :canvass)
  places = spelled_alike(rows, :place)
  styles = spelled_alike(rows, :style)
  scanners = spelled_alike(rows, :scanner)
  precincts = List.filled_by(rows.size, at => Precinct {
    name: rows[at].cell(:precinct),
    place: places[at],
    style: styles[at],
    scanner: scanners[at],
    log: if rows[at].cell(:log).is_empty() { [] } else { [rows[at].cell(:log)] },
  })

  FirstReturns { precincts, reported: rows.map(row => row.figures()) }
}

// `sent` has a row for each of the county's precincts, which is blank wherever the file is silent.
// `missing` has the figures that the file has no column for.
pub data LateReturns { sent: List<Figures>, missing: List<Figure> }

pub fn read_update(text: Str?, county: County) -> LateReturns {
  var row_of = Map<Text, Size>()
  for at, precinct in county.precincts { row_of[unicode.name_key(precinct.name)] = at }

  rows = read_rows(text, :update(Set.of(row_of.keys())))
  var sent = List.filled(county.precincts.size, all_blank)
  for row in rows {
    at = row_of.get(unicode.name_key(row.cell(:precinct)))
      else panic("read_rows would have refused it")
    sent[at] = row.figures()
  }

  missing = Figure.all.filter(figure => not rows.any(row => row.cells.has(:figure(figure))))
  LateReturns { sent, missing }
}

// An update has the keys of the names that it may list.
type Purpose = canvass | update(known: Set<Text>)

// A column's names, each spelled as it was first written.
fn spelled_alike(rows: [Row], column: Column) -> List<Text> {
  var first = Map<Text, Text>(), names = List<Text>()
  for row in rows {
    name = row.cell(column)
    names.push(first.get_or_insert(unicode.name_key(name), name))
  }

  names
}

// One precinct's trimmed cells. There's no room here for those of an ignored column.
data Row { cells: Map<Column, Text> }

// A column that the file may leave out is then empty.
fn Row.cell(self, column: Column) -> Text { @cells.get(column) else "" }

fn Row.figures(self) -> Figures {
  var figures = all_blank
  for figure in Figure.all {
    typed = words.as_typed(@cell(:figure(figure))) else panic("read_rows would have refused it")
    figures = figures.having(figure, typed.count)
  }

  figures
}

// Fails with the problems of the whole file, and then those of each row from left to right.
fn read_rows(text: Str?, purpose: Purpose) -> List<Row> {
  (lines, broken) = split_lines(text else fail Refusal { problems: [Problem { fault: :not_text }] })
  header = lines.first()
    else fail Refusal { problems: [broken else Problem { fault: :no_precincts }] }

  var problems = List<Problem>()
  listed = lines.size - 1
  if listed == 0 and broken is none { problems.push(Problem { fault: :no_precincts }) }
  if listed > max_precincts {
    problems.push(Problem { fault: :too_many_precincts(listed) })
  }

  positions = find_columns(header, purpose, edit problems)

  var rows = List<Row>(), first_listed = Map<Text, Int>()
  for line in lines[1..] {
    // Its cells may be under the wrong headings, so none of them is read.
    if line.cells.size != header.cells.size {
      fault = Fault.wrong_cell_count(line.cells.size, header.cells.size)
      problems.push(Problem { fault, row: line.number })
      continue
    }

    var cells = Map<Column, Text>()
    for column, position in positions {
      cell = unicode.trim(line.cells[position])
      var fault = fault_in(cell, column, purpose)
      if fault is none and column == :precinct {
        first = copy first_listed.get_or_insert(unicode.name_key(cell), line.number)
        if first != line.number { fault = :listed_before(first) }
      }

      if fault is some(found) {
        problems.push(Problem { fault: found, row: line.number, column })
      }

      cells[column] = cell
    }

    rows.push(Row { cells })
  }

  if broken is some(problem) { problems.push(problem) }
  if not problems.is_empty() {
    headings = header.cells.map(cell => column_under(cell, purpose).map(it => Text(it.heading())))
    fail refusal_of(problems, lines[1..], headings, positions)
  }

  rows
}

// Only the listed problems get their rows, so a file with thousands costs no more.
fn refusal_of(
  take problems: List<Problem>,
  body: [Line],
  headings: [Text?],
  positions: Map<Column, Size>,
) -> Refusal {
  claim result.problems == old problems
  claim every at in 0..result.listed().size {
    result.excerpts.has(at) == (line_after(at, result.listed(), body) is not none)
  }

  // The row that's shown is the one that its problem names.
  claim every at, excerpt in result.excerpts {
    at < result.listed().size and any line in body {
      result.problems[at].row == line.number
        and excerpt == excerpt_of(
          line.cells,
          headings,
          marks_in(line, result.listed(), positions),
          is_in_second_table(line, body, headings),
        )
    }
  }

  refusal = Refusal { problems }
  listed = refusal.listed()
  var excerpts = Map<Size, Excerpt>()
  for at in 0..listed.size {
    line = line_after(at, listed, body) else continue
    marks = marks_in(line, listed, positions)
    excerpts[at] = excerpt_of(line.cells, headings, marks, is_in_second_table(line, body, headings))
  }

  Refusal { ..refusal, excerpts }
}

// Whether it's at or below a second row of headings.
fn is_in_second_table(line: Line, body: [Line], headings: [Text?]) -> Bool {
  body.any(above => above.number <= line.number and is_second_headings(above, headings))
}

// A second table needn't be as wide as the first, so this takes a row of any length.
fn is_second_headings(line: Line, headings: [Text?]) -> Bool {
  for at in 0..min(line.cells.size, headings.size) {
    if headings[at] == Column.precinct.heading() and Column.precinct.is_headed(line.cells[at]) {
      return true
    }
  }

  false
}

fn marks_in(line: Line, listed: [Problem], positions: Map<Column, Size>) -> List<Size> {
  claim every position: Size {
    result.has(position) == any problem in listed {
      problem.row == line.number
        and problem.column is some(column)
        and positions.get(column) == position
    }
  }

  its_own = listed.filter(problem => problem.row == line.number)
  its_own.filter_map(problem => positions.get(try problem.column))
}

// The row to show after the problem at `at`, if that's the last one listed for it. `body` has
// neither the headings nor a row with a broken quote, so those are never shown.
fn line_after(at: Size, listed: [Problem], body: [Line]) -> Line? {
  claim if result is some(line) { body.has(line) and listed[at].row == line.number }
  claim (result is not none)
    == (body.any(line => listed[at].row == line.number)
      and every later in at + 1..listed.size { listed[later].row != listed[at].row })

  row = try listed[at].row
  if listed[at + 1..].any(later => later.row == row) { return none }
  body.first_where(line => line.number == row)
}

fn fault_in(cell: Str, column: Column, purpose: Purpose) -> Fault? {
  match column {
    :precinct | :place | :style | :scanner if cell.is_empty() => :empty
    :precinct if purpose is :update(known) and not known.has(unicode.name_key(cell)) =>
      :not_in_county
    :precinct if unicode.grapheme_count(cell) > max_name_length => :name_too_long
    :figure(_) if words.as_typed(cell) is none => :not_a_figure
    else => none
  }
}

fn required_columns(purpose: Purpose) -> List<Column> {
  if purpose is :canvass { name_columns + figure_columns } else { [:precinct] }
}

// Returns none if the column is ignored.
fn column_under(heading: Str, purpose: Purpose) -> Column? {
  optional: List<Column> = if purpose is :canvass { [:log] } else { figure_columns }
  wanted = required_columns(purpose) + optional
  wanted.first_where(it => it.is_headed(heading))
}

// Where each column that's read is, from left to right.
fn find_columns(header: Line, purpose: Purpose, edit problems: List<Problem>) -> Map<Column, Size> {
  var positions = Map<Column, Size>(), repeated = Set<Column>()
  for position, heading in header.cells {
    column = column_under(heading, purpose) else continue
    if positions.has(column) { _ = repeated.add(column) } else { positions[column] = position }
  }

  for column in required_columns(purpose) {
    if not positions.has(column) { problems.push(Problem { fault: :missing_heading, column }) }
  }

  if purpose is :update(_) and not figure_columns.any(column => positions.has(column)) {
    problems.push(Problem { fault: :no_figures })
  }

  for column in repeated {
    problems.push(Problem { fault: :repeated_heading, row: header.number, column })
  }

  positions
}

// One of the spreadsheet's rows, with all of its cells. They aren't trimmed, since that would hide
// a line break at either end of one.
data Line { number: Int, cells: List<Text> }

// Returns the rows that aren't empty, and any problem that kept the rest from being read.
fn split_lines(text: Str) -> (List<Line>, Problem?) {
  unmarked = text.strip_prefix("\u{feff}") else text
  strict = csv.repair(unmarked, ',', leniency: csv.Leniency { trim_around_quotes: true })
  var reader = csv.reader_with_blank_lines(strict, ',')
  var lines = List<Line>(), number = 0
  loop {
    number += 1
    has_row = reader.next() catch e {
      return (lines, Problem { fault: :not_csv(e.kind), row: number })
    }

    if not has_row { return (lines, none) }
    cells = reader.row.map(cell => Text(cell))
    if cells.any(cell => not unicode.trim(cell).is_empty()) { lines.push(Line { number, cells }) }
  }
}
