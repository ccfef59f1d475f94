// Which of a file's columns are read, and where they are.
import unicode
import ../rules/figures { Figure }

// The columns that can be read. Any other may hold candidates' votes.
pub type Column = precinct | place | style | scanner | figure(Figure) | log

pub fn Column.heading(self) -> Str {
  match self {
    :precinct => "Precinct"
    :place => "Polling place"
    :style => "Ballot style"
    :scanner => "Scanner"
    :figure(figure) => figure.label
    :log => "Log"
  }
}

pub fn Column.is_headed(self, cell: Str) -> Bool {
  unicode.equals_no_case(@heading(), unicode.trim(cell))
}

const name_columns: List<Column> = [:precinct, :place, :style, :scanner]
const figure_columns: List<Column> = Figure.all.map(figure => Column.figure(figure))

// An update has the county's row for each precinct that it may list, by its name's key.
pub type Purpose = canvass | update(county_rows: Map<Text, Size>)

pub fn Purpose.required_columns(self) -> List<Column> {
  if self is :canvass { name_columns + figure_columns } else { [:precinct] }
}

fn Purpose.optional_columns(self) -> List<Column> {
  if self is :canvass { [:log] } else { figure_columns }
}

// What's under each of a file's headings, from left to right. An ignored column is none.
pub data Layout { columns: List<Column?> }

pub fn Layout.of(headings: [Text], purpose: Purpose) -> Layout {
  wanted = purpose.required_columns() + purpose.optional_columns()
  Layout { columns: headings.map(heading => wanted.first_where(it => it.is_headed(heading))) }
}

// Under a repeated heading, it's the first column that's read.
pub fn Layout.position_of(self, column: Column) -> Size? { @columns.find(some(column)) }

pub fn Layout.has(self, column: Column) -> Bool { @columns.has(some(column)) }

// The positions of the cells that are read, from left to right, each with its column.
pub fn Layout.cells_read(self) -> List<(Size, Column)> {
  var seen = Set<Column>(), found = List<(Size, Column)>()
  for position, under in @columns {
    if under is some(column) and seen.add(column) { found.push((position, column)) }
  }

  found
}

pub fn Layout.repeated(self) -> List<Column> {
  var seen = Set<Column>(), repeats = Set<Column>()
  for under in @columns {
    if under is some(column) and not seen.add(column) { _ = repeats.add(column) }
  }

  repeats.keys()
}

pub fn Layout.missing_figures(self) -> List<Figure> {
  Figure.all.filter(figure => not @has(:figure(figure)))
}
