// How the clerk is looking at the table. It reads the desk, and never changes it.
import extra/data_table
import extra/data_table/grid
import ./desk
import ./rules/figures { Figures }
import ./sheet { Grouping }

pub var grouping = Grouping.place

live lines = sheet.lines_of(desk.figures)

pub live table = data_table.table(
  @lines,
  line => line.number,
  sheet.columns(),
  default_sort: "number",
  is_paged: false,
)

pub live cursor = grid.cursor(@table, can_edit: (_, _) => false, group_by: @grouping.field)

pub fn group_by(choice: Grouping) { @grouping = choice }

// This includes the precincts that a filter hides, so that no filter can make a group look clean.
pub fn members_of(group: Str) -> List<Figures> {
  @lines.filter(line => line.group(@grouping) == group).map(line => line.figures)
}
