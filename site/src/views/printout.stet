// The grid's rows and columns in a plain table, which takes its place on paper. The grid itself
// takes many times as long to lay out there. The styles for paper are all in print.css.
import extra/data_table { Group }
import ../browse
import ../desk
import ../rules/tally { Tally }
import ../sheet { TableRow, figure_in }
import ../words
import ./bars { percent_of_scale }
import ./cells { GroupCell, RowCell, detail_of, remark_on }

// A bar's cell is 5.6rem wide in print.css, so this leaves room for the number at its tip.
const full_bar_in_rem = 4.0

pub view Printout() {
  <table class="printout">
    <thead>
      <tr>
        // The bars take two cells, one for each side.
        for column in browse.table.visible_columns key column.field {
          <th colspan={if column.field == "lean" { 2 } else { 1 }}>
            {column.label}
          </th>
        }
      </tr>
    </thead>
    <tbody>
      for at, line in browse.cursor.lines key at {
        match line {
          :heading(place) => <PrintedGroup group={browse.cursor.groups[place]}/>
          :row(position) => if browse.table.row_at(position) is some(row) {
            <PrintedRow row={row.record}/>
          }
        }
      }
    </tbody>
  </table>
}

view PrintedGroup(group: Group) {
  members = browse.members_of(group.name)

  <tr class="heading">
    for column in browse.table.visible_columns key column.field {
      match column.field {
        "precinct" => <td>{group.label}</td>
        "lean" => <PrintedBars tally={Tally.of(members)}/>
        else => <td><GroupCell group={group} members={members} field={column.field}/></td>
      }
    }
  </tr>
}

// Every element adds to the time that printing takes, so on paper most cells hold bare text.
view PrintedRow(row: TableRow) {
  tally = Tally.of([row.figures])
  log_mark = if desk.county.precincts[row.index].log.is_empty() { "" } else { " †" }

  <tr>
    for column in browse.table.visible_columns key column.field {
      match column.field {
        "precinct" => <td>"{row.name}{log_mark} " <small>{detail_of(row)}</small></td>
        "lean" => <PrintedBars tally={tally} remark={remark_on(row)}/>
        "unexplained" => <td class="unexplained" class.quiet={tally.balanced == 1}>
          {words.unexplained(tally)}
        </td>
        else => if bare_text(row, column.field) is some(text) {
          <td>{text}</td>
        } else {
          <td><RowCell row={row} field={column.field}/></td>
        }
      }
    }
  </tr>
}

// Returns none for a cell that has to be drawn as it is on the screen, such as a corrected figure.
fn bare_text(row: TableRow, field: Str) -> Text? {
  if field == "paper_gap" { return words.gap(row.paper_gap) }
  if field == "voter_gap" { return words.gap(row.voter_gap) }
  figure = try figure_in(field)
  count = try row.figures.get(figure)
  if count == desk.books.reported[row.index].get(figure) { words.count(count) } else { none }
}

// The bars' rules and breaks are left out, since gradients and masks are very slow to print.
view PrintedBars(tally: Tally, remark: Str = "") {
  (short, over) = (tally.short, tally.over)

  <td class="short">
    if short > 0 {
      {short.with_commas()} <PrintedBar ballots={short}/>
    } else if over > 0 and not remark.is_empty() {
      <i>{remark}</i>
    }
  </td>
  <td class="over">
    if over > 0 {
      <PrintedBar ballots={over}/> {over.with_commas()}
    } else if not remark.is_empty() {
      <i>{remark}</i>
    }
  </td>
}

view PrintedBar(ballots: Int) {
  length = full_bar_in_rem * F64(percent_of_scale(ballots)) / 100.0

  <span class="bar" style.width="{length}rem"></span>
}
