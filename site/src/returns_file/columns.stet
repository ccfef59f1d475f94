// The columns of a file of returns.
import unicode
import ../rules/figures { Figure }

// The columns that can be read. Any other may hold candidates' votes.
pub type Column = precinct | place | style | scanner | figure(Figure) | log

pub fn Column.heading(self) -> Str {
  match self {
    :precinct => "Precinct"
    :place => "Polling place"
    :style => "Ballot style"
    :scanner => "Scanner"
    :figure(figure) => figure.label
    :log => "Log"
  }
}

pub fn Column.is_headed(self, cell: Str) -> Bool {
  unicode.equals_no_case(@heading(), unicode.trim(cell))
}

pub const name_columns: List<Column> = [:precinct, :place, :style, :scanner]
pub const figure_columns: List<Column> = Figure.all.map(figure => Column.figure(figure))
