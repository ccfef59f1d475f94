// The table's rows and columns.
import fields
import extra/data_table { Column, FilterOption, column }
import extra/text_order
import ./county/county { County, Precinct }
import ./group_order { GroupTotal, Ranked }
import ./rules/figures { Count, Figure, Figures }
import ./rules/tally { Tally }

// The table sorts, filters and edits by a record's fields, so all that it shows is spelled out.
pub data TableRow {
  // Its place in the county's lists.
  index: Size,
  // The name is searched as it's written, and sorted in the county's own order.
  name: Text,
  precinct: Ranked,
  place: Text,
  style: Text,
  scanner: Text,
  figures: Figures,
  paper_gap: Int?,
  voter_gap: Int?,
  unexplained: Int?,
  // The longer of its two bars, which is negative for a short. The bars are sorted by this.
  lean: Int?,
  heading: Ranked = Ranked {},
}

pub TableRow is fields.Fields

pub fn rows_of(all: [Figures], county: County) -> List<TableRow> {
  // Every precinct has one row, with its own figures.
  claim result.map(row => row.figures) == all
  claim every index, row in result { row.index == index }

  List.filled_by(all.size, index => row_of(index, all[index], county.precincts[index]))
}

fn row_of(index: Size, figures: Figures, precinct: Precinct) -> TableRow {
  is_unknown = figures.has_blank() and figures.unexplained() == 0
  lean = if figures.over() >= figures.short() { figures.over() } else { -figures.short() }
  TableRow {
    index,
    name: precinct.name,
    precinct: Ranked { name: precinct.name, rank: index },
    place: precinct.place,
    style: "Style {precinct.style}",
    scanner: "Scanner {precinct.scanner}",
    figures,
    paper_gap: figures.paper_gap(),
    voter_gap: figures.voter_gap(),
    unexplained: if is_unknown { none } else { figures.unexplained() },
    lean: if is_unknown { none } else { lean },
  }
}

// Its cells as they go to a spreadsheet, which would add up an empty one as 0.
pub fn TableRow.copied(self, chosen: [Column]) -> List<Text> {
  known = fields.values(self).filter(it => not it.text.is_empty())
  chosen.map(wanted => known.first_where(it => it.name == wanted.field)?.text else "blank")
}

pub table Grouping | label: Str      | field: Str {
  place            | "Polling place" | "place"
  style            | "Ballot style"  | "style"
  scanner          | "Scanner"       | "scanner"
  ungrouped        | "Nothing"       | ""
}

pub fn TableRow.group(self, grouping: Grouping) -> Str {
  match grouping {
    :place => @place
    :style => @style
    :scanner => @scanner
    :ungrouped => ""
  }
}

// The precincts that a group's heading adds up.
pub fn members_of(rows: [TableRow], grouping: Grouping, name: Str) -> List<TableRow> {
  claim every row: TableRow {
    result.has(row) == (rows.has(row) and row.group(grouping) == name)
  }

  claim Tally.of(result.map(row => row.figures)).unexplained == share_of(rows, grouping, name)

  // Without this step, the proof takes a long search.
  proof filter_sum(rows, row => row.group(grouping) == name, row => row.figures.unexplained())
  rows.filter(row => row.group(grouping) == name)
}

// Gives each row its group's heading. Pass the whole county's, since a heading adds up them all.
pub fn with_group_headings(
  take rows: List<TableRow>,
  grouping: Grouping,
  sort: data_table.Sort,
) -> List<TableRow> {
  totals = group_names(rows, grouping).map(name => GroupTotal {
    name,
    tally: Tally.of(members_of(rows, grouping, name).map(row => row.figures)),
  })

  names = group_order.in_order(totals, sort).map(group => group.name)
  for edit row in rows {
    name = Text(row.group(grouping))
    row.heading = Ranked { name, rank: names.find(name) else panic("every group has a total") }
  }

  rows
}

fn group_names(rows: [TableRow], grouping: Grouping) -> List<Text> {
  Set.of(rows.map(row => Text(row.group(grouping)))).keys()
}

// A group's share of the unexplained ballots.
spec fn share_of(rows: [TableRow], grouping: Grouping, name: Str) -> Int {
  rows.sum(row => if row.group(grouping) == name { row.figures.unexplained() } else { 0 })
}

// However the county is grouped, every precinct is in just one group, and the groups' unexplained
// ballots add up to the county's. It's the grid that draws one heading for each name.
pub proof fn groups_divide_the_county(rows: [TableRow], grouping: Grouping, names: [Text]) {
  require every row in rows { names.count(name => name == row.group(grouping)) == 1 }
  claim every row in rows {
    names.count(name => members_of(rows, grouping, name).has(row)) == 1
  }

  claim names.sum(name => share_of(rows, grouping, name))
    == Tally.of(rows.map(row => row.figures)).unexplained

  shares_add_up(rows, grouping, names)
}

proof fn shares_add_up(rows: [TableRow], grouping: Grouping, names: [Text]) {
  claim names.sum(name => share_of(rows, grouping, name))
    == rows.sum(row => names.count(name => name == row.group(grouping)) * row.figures.unexplained())

  if names.size > 0 { shares_add_up(rows, grouping, names[..names.size - 1]) }
}

pub table Showing | label: Str {
  everything      | "All precincts"
  unresolved      | "Unresolved"
  over            | "Over"
  short           | "Short"
  incomplete      | "Incomplete"
  corrected       | "Corrected"
}

pub fn Showing.includes(self, row: TableRow, received: [Figures]) -> Bool {
  match self {
    :everything => true
    :unresolved => not row.figures.is_balanced()
    :over => row.figures.over() > 0
    :short => row.figures.short() > 0
    :incomplete => row.figures.has_blank()
    :corrected => row.figures != received[row.index]
  }
}

// The figure that a column shows, if it shows one.
pub fn figure_in(field: Str) -> Figure? { Figure.from_name(try field.strip_prefix("figures.")) }

fn figure_column(figure: Figure, width: data_table.Width) -> Column {
  column("figures.{figure.name}", figure.label, width: width, searchable: false)
}

// These are only for filtering. Their options come from the whole county, or the table would drop a
// filter as soon as the choice under Show left it no rows.
fn group_column(rows: [TableRow], grouping: Grouping) -> Column {
  names = group_names(rows, grouping).sorted_by(name => text_order.sort_key(name))
  options = names.map(name => FilterOption { value: name, label: name })
  column(grouping.field, grouping.label, options: options, hidden: true)
}

// Without a label for each, the grid would respell a heading, as it does a case's name.
fn heading_column(groups: [Column]) -> Column {
  column(
    "heading",
    "Group",
    options: groups.flat_map(it => it.options),
    hidden: true,
    searchable: false,
  )
}

pub fn columns(rows: [TableRow]) -> List<Column> {
  place = group_column(rows, :place)
  style = group_column(rows, :style)
  scanner = group_column(rows, :scanner)
  [
    column("precinct", "Precinct", width: 168, also_shows: ["name", "place", "style", "scanner"]),
    place,
    style,
    scanner,
    heading_column([place, style, scanner]),
    column("lean", "◂ Short | Over ▸", width: 208, searchable: false),
    column("unexplained", "Unexplained", width: 80, searchable: false),
    figure_column(:issued, 56),
    figure_column(:scanned, 60),
    figure_column(:spoiled, 54),
    figure_column(:provisional, 74),
    figure_column(:unused, 56),
    figure_column(:check_ins, 68),
    column("paper_gap", "Paper", width: 50, searchable: false),
    column("voter_gap", "Voters", width: 52, searchable: false),
  ]
}
