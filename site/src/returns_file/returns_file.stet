// Reads a spreadsheet of returns, whole or not at all.
import unicode
import ../county/county { County, Precinct }
import ../rules/figures { Figure, Figures, all_blank }
import ../words
import ./columns { Column, Layout, Purpose }
import ./file_rows { split_rows }
import ./problems { Fault, Problem, max_name_length, max_precincts }
import ./refusal { Refusal, refusal_of }

// A county's returns as first reported. The two lists are in the file's order.
pub data FirstReturns { precincts: List<Precinct>, reported: List<Figures> }
  where 1 <= precincts.size and precincts.size == reported.size

// `text` is none if the file isn't UTF-8.
pub fn read_canvass(text: Str?) -> FirstReturns {
  rows = read_rows(text, :canvass)
  places = spelled_alike(rows, :place)
  styles = spelled_alike(rows, :style)
  scanners = spelled_alike(rows, :scanner)
  precincts = List.filled_by(rows.size, at => Precinct {
    name: rows[at].cell(:precinct),
    place: places[at],
    style: styles[at],
    scanner: scanners[at],
    log: if rows[at].cell(:log).is_empty() { [] } else { [rows[at].cell(:log)] },
  })

  FirstReturns { precincts, reported: rows.map(row => row.figures()) }
}

// `sent` has a row for each of the county's precincts, which is blank wherever the file is silent.
// `missing` has the figures that the file has no column for.
pub data LateReturns { sent: List<Figures>, missing: List<Figure> }

pub fn read_update(text: Str?, county: County) -> LateReturns {
  var row_of = Map<Text, Size>()
  for at, precinct in county.precincts { row_of[unicode.name_key(precinct.name)] = at }

  rows = read_rows(text, :update(Set.of(row_of.keys())))
  var sent = List.filled(county.precincts.size, all_blank)
  for row in rows {
    at = row_of.get(unicode.name_key(row.cell(:precinct)))
      else panic("read_rows would have refused it")
    sent[at] = row.figures()
  }

  missing = Figure.all.filter(figure => not rows.any(row => row.cells.has(:figure(figure))))
  LateReturns { sent, missing }
}

// A column's names, each spelled as it was first written.
fn spelled_alike(rows: [Row], column: Column) -> List<Text> {
  var first = Map<Text, Text>(), names = List<Text>()
  for row in rows {
    name = row.cell(column)
    names.push(first.get_or_insert(unicode.name_key(name), name))
  }

  names
}

// One precinct's trimmed cells. There's no room here for those of an ignored column.
data Row { cells: Map<Column, Text> }

// A column that the file may leave out is then empty.
fn Row.cell(self, column: Column) -> Text { @cells.get(column) else "" }

fn Row.figures(self) -> Figures {
  var figures = all_blank
  for figure in Figure.all {
    typed = words.as_typed(@cell(:figure(figure))) else panic("read_rows would have refused it")
    figures = figures.having(figure, typed.count)
  }

  figures
}

// Fails with the problems of the whole file, and then those of each row from left to right.
fn read_rows(text: Str?, purpose: Purpose) -> List<Row> {
  (lines, broken) = split_rows(text else fail Refusal { problems: [Problem { fault: :not_text }] })
  header = lines.first()
    else fail Refusal { problems: [broken else Problem { fault: :no_precincts }] }

  var problems = List<Problem>()
  listed = lines.size - 1
  if listed == 0 and broken is none { problems.push(Problem { fault: :no_precincts }) }
  if listed > max_precincts {
    problems.push(Problem { fault: :too_many_precincts(listed) })
  }

  layout = Layout.of(header.cells, purpose)
  problems += problems_with_headings(layout, header.number, purpose)
  cells_read = layout.cells_read()

  var rows = List<Row>(), first_listed = Map<Text, Int>()
  for line in lines[1..] {
    // Its cells may be under the wrong headings, so none of them is read.
    if line.cells.size != header.cells.size {
      fault = Fault.wrong_cell_count(line.cells.size, header.cells.size)
      problems.push(Problem { fault, row: line.number })
      continue
    }

    var cells = Map<Column, Text>()
    for (position, column) in cells_read {
      cell = unicode.trim(line.cells[position])
      var fault = fault_in(cell, column, purpose)
      if fault is none and column == :precinct {
        first = copy first_listed.get_or_insert(unicode.name_key(cell), line.number)
        if first != line.number { fault = :listed_before(first) }
      }

      if fault is some(found) {
        problems.push(Problem { fault: found, row: line.number, column })
      }

      cells[column] = cell
    }

    rows.push(Row { cells })
  }

  if broken is some(problem) { problems.push(problem) }
  if not problems.is_empty() { fail refusal_of(problems, lines[1..], layout) }

  rows
}

fn fault_in(cell: Str, column: Column, purpose: Purpose) -> Fault? {
  match column {
    :precinct | :place | :style | :scanner if cell.is_empty() => :empty
    :precinct if purpose is :update(known) and not known.has(unicode.name_key(cell)) =>
      :not_in_county
    :precinct if unicode.grapheme_count(cell) > max_name_length => :name_too_long
    :figure(_) if words.as_typed(cell) is none => :not_a_figure
    else => none
  }
}

fn problems_with_headings(layout: Layout, row: Int, purpose: Purpose) -> List<Problem> {
  missing = purpose.required_columns().filter(column => not layout.has(column))
  var found = missing.map(column => Problem { fault: :missing_heading, column })
  if purpose is :update(_) and layout.missing_figures() == Figure.all {
    found.push(Problem { fault: :no_figures })
  }

  found + layout.repeated().map(column => Problem { fault: :repeated_heading, row, column })
}
