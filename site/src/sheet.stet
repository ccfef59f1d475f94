// The table's rows and columns.
import fields
import extra/data_table { Column, FilterOption, column }
import extra/text_order
import ./county/county { County, Precinct }
import ./headings { GroupTotal, Ranked }
import ./rules/figures { Count, Figure, Figures }
import ./rules/tally { Tally }

// The table sorts, filters and edits by a record's fields, so all that it shows is spelled out.
pub data Line {
  row: Size,
  // The name is searched as it's written, and sorted in the county's own order.
  name: Text,
  precinct: Ranked,
  place: Text,
  style: Text,
  scanner: Text,
  figures: Figures,
  paper_gap: Int?,
  voter_gap: Int?,
  unexplained: Int?,
  // The longer of its two bars, which is negative for a short. The bars are sorted by this.
  lean: Int?,
  heading: Ranked = Ranked {},
}

pub Line is fields.Fields

pub fn lines_of(rows: [Figures], county: County) -> List<Line> {
  // Every precinct has one line, with its own figures.
  claim result.map(line => line.figures) == rows
  claim every row, line in result { line.row == row }

  List.filled_by(rows.size, row => line_of(row, rows[row], county.precincts[row]))
}

fn line_of(row: Size, figures: Figures, precinct: Precinct) -> Line {
  is_unknown = figures.has_blank() and figures.unexplained() == 0
  lean = if figures.over() >= figures.short() { figures.over() } else { -figures.short() }
  Line {
    row,
    name: precinct.name,
    precinct: Ranked { name: precinct.name, rank: row },
    place: precinct.place,
    style: "Style {precinct.style}",
    scanner: "Scanner {precinct.scanner}",
    figures,
    paper_gap: figures.paper_gap(),
    voter_gap: figures.voter_gap(),
    unexplained: if is_unknown { none } else { figures.unexplained() },
    lean: if is_unknown { none } else { lean },
  }
}

// Its cells as they go to a spreadsheet, which would add up an empty one as 0.
pub fn Line.copied(self, chosen: [Column]) -> List<Text> {
  known = fields.values(self).filter(it => not it.text.is_empty())
  chosen.map(wanted => known.first_where(it => it.name == wanted.field)?.text else "blank")
}

pub table Grouping | label: Str      | field: Str {
  place            | "Polling place" | "place"
  style            | "Ballot style"  | "style"
  scanner          | "Scanner"       | "scanner"
  ungrouped        | "Nothing"       | ""
}

pub fn Line.group(self, grouping: Grouping) -> Str {
  match grouping {
    :place => @place
    :style => @style
    :scanner => @scanner
    :ungrouped => ""
  }
}

// The precincts that a group's heading adds up.
pub fn members_of(lines: [Line], grouping: Grouping, name: Str) -> List<Line> {
  claim every line: Line {
    result.has(line) == (lines.has(line) and line.group(grouping) == name)
  }

  claim Tally.of(result.map(line => line.figures)).unexplained == share_of(lines, grouping, name)

  // Without this step, the proof takes a long search.
  proof filter_sum(lines, line => line.group(grouping) == name, line => line.figures.unexplained())
  lines.filter(line => line.group(grouping) == name)
}

// Gives each line its group's heading. Pass the whole county's, since a heading adds up them all.
pub fn with_headings(
  take lines: List<Line>,
  grouping: Grouping,
  sort: data_table.Sort,
) -> List<Line> {
  totals = group_names(lines, grouping).map(name => GroupTotal {
    name,
    tally: Tally.of(members_of(lines, grouping, name).map(line => line.figures)),
  })

  names = headings.in_order(totals, sort).map(group => group.name)
  for edit line in lines {
    name = Text(line.group(grouping))
    line.heading = Ranked { name, rank: names.find(name) else panic("every group has a total") }
  }

  lines
}

fn group_names(lines: [Line], grouping: Grouping) -> List<Text> {
  Set.of(lines.map(line => Text(line.group(grouping)))).keys()
}

// A group's share of the unexplained ballots.
spec fn share_of(lines: [Line], grouping: Grouping, name: Str) -> Int {
  lines.sum(line => if line.group(grouping) == name { line.figures.unexplained() } else { 0 })
}

// However the county is grouped, every precinct is in just one group, and the groups' unexplained
// ballots add up to the county's. It's the grid that draws one heading for each name.
pub proof fn groups_divide_the_county(lines: [Line], grouping: Grouping, names: [Text]) {
  require every line in lines { names.count(name => name == line.group(grouping)) == 1 }
  claim every line in lines {
    names.count(name => members_of(lines, grouping, name).has(line)) == 1
  }

  claim names.sum(name => share_of(lines, grouping, name))
    == Tally.of(lines.map(line => line.figures)).unexplained

  shares_add_up(lines, grouping, names)
}

proof fn shares_add_up(lines: [Line], grouping: Grouping, names: [Text]) {
  claim names.sum(name => share_of(lines, grouping, name)) == lines.sum(
    line => names.count(name => name == line.group(grouping)) * line.figures.unexplained()
  )

  if names.size > 0 { shares_add_up(lines, grouping, names[..names.size - 1]) }
}

pub table Showing | label: Str {
  everything      | "All precincts"
  unresolved      | "Unresolved"
  over            | "Over"
  short           | "Short"
  incomplete      | "Incomplete"
  corrected       | "Corrected"
}

pub fn Showing.includes(self, line: Line, received: [Figures]) -> Bool {
  match self {
    :everything => true
    :unresolved => not line.figures.is_balanced()
    :over => line.figures.over() > 0
    :short => line.figures.short() > 0
    :incomplete => line.figures.has_blank()
    :corrected => line.figures != received[line.row]
  }
}

// The figure that a column shows, if it shows one.
pub fn figure_in(field: Str) -> Figure? { Figure.from_name(try field.strip_prefix("figures.")) }

fn figure_column(figure: Figure, width: data_table.Width) -> Column {
  column("figures.{figure.name}", figure.label, width: width, searchable: false)
}

// These are only for filtering. Their options come from the whole county, or the table would drop a
// filter as soon as the choice under Show left it no rows.
fn group_column(lines: [Line], grouping: Grouping) -> Column {
  names = group_names(lines, grouping).sorted_by(name => text_order.sort_key(name))
  options = names.map(name => FilterOption { value: name, label: name })
  column(grouping.field, grouping.label, options: options, hidden: true)
}

// Without a label for each, the grid would respell a heading, as it does a case's name.
fn heading_column(groups: [Column]) -> Column {
  column(
    "heading",
    "Group",
    options: groups.flat_map(it => it.options),
    hidden: true,
    searchable: false,
  )
}

pub fn columns(lines: [Line]) -> List<Column> {
  place = group_column(lines, :place)
  style = group_column(lines, :style)
  scanner = group_column(lines, :scanner)
  [
    column("precinct", "Precinct", width: 168, also_shows: ["name", "place", "style", "scanner"]),
    place,
    style,
    scanner,
    heading_column([place, style, scanner]),
    column("lean", "◂ Short | Over ▸", width: 208, searchable: false),
    column("unexplained", "Unexplained", width: 80, searchable: false),
    figure_column(:issued, 56),
    figure_column(:scanned, 60),
    figure_column(:spoiled, 54),
    figure_column(:provisional, 74),
    figure_column(:unused, 56),
    figure_column(:check_ins, 68),
    column("paper_gap", "Paper", width: 50, searchable: false),
    column("voter_gap", "Voters", width: 52, searchable: false),
  ]
}
