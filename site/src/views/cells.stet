// What's in each cell of the table.
import extra/data_table { Group }
import ../browse
import ../desk
import ../hint_words
import ../rules/figures { Count, Figure, Figures }
import ../rules/tally { Tally, column_total }
import ../sheet { Grouping, TableRow, figure_in }
import ../words
import ./bars { Bars }

pub view RowCell(row: TableRow, field: Str) {
  if figure_in(field) is some(figure) {
    <FigureCell row={row} figure={figure}/>
    return
  }

  match field {
    "precinct" => <Name row={row}/>
    "lean" => <Bars tally={Tally.of([row.figures])} remark={remark_on(row)}/>
    "unexplained" => <Unexplained tally={Tally.of([row.figures])}/>
    "paper_gap" => <Gap amount={row.paper_gap}/>
    "voter_gap" => <Gap amount={row.voter_gap}/>
    else => "{browse.table.cell_text(row, field)}"
  }
}

// The two checks get no subtotal, since adding up their signed gaps would let them cancel.
pub view GroupCell(group: Group, members: [Figures], field: Str) {
  live tally = Tally.of(members)

  if figure_in(field) is some(figure) {
    <span class="subtotal">{words.total(column_total(members, figure))}</span>
  } else if field == "unexplained" {
    <Unexplained tally={@tally}/>
  } else if field == "lean" {
    <Bars tally={@tally}/>
  } else if field == "voter_gap" and members.size > group.positions.size {
    <small class="left-out">"with {members.size - group.positions.size} hidden"</small>
  }
}

pub fn remark_on(row: TableRow) -> Text {
  if desk.hints_for(row.index).first() is some(hint) {
    return hint_words.kind_of(hint, desk.county).remark
  }

  if row.figures.has_blank() { "incomplete" } else { "" }
}

// Beside the name goes whatever the group's heading doesn't already say.
pub fn detail_of(row: TableRow) -> Text {
  if browse.grouping == :place { "{row.style} · {row.scanner}" } else { row.place }
}

view Name(row: TableRow) {
  <div class="precinct-name">
    <b class="precinct-number">{row.name}</b>
    <span class="log-mark">
      if not desk.county.precincts[row.index].log.is_empty() {
        <abbr title="Has a note in the log">"†"</abbr>
      }
    </span>
    " "
    <small>{detail_of(row)}</small>
  </div>
}

view FigureCell(row: TableRow, figure: Figure) {
  <RevisedFigure
    count={row.figures.get(figure)}
    reported={desk.books.reported[row.index].get(figure)}
    cell_name="{row.name}-{figure.name}"
  />
}

// Today's figure, after its first report struck out if the two differ.
pub view RevisedFigure(count: Count?, reported: Count?, cell_name: Str? = none) {
  if count != reported {
    <del title="First reported">{words.count(reported)}</del> " "
  }
  <span data-cell={cell_name} class.blank={count is none} class.corrected={count != reported}>
    {words.count(count)}
  </span>
}

view Unexplained(tally: Tally) {
  <span class="unexplained" class.quiet={tally.balanced == tally.precincts}>
    {words.unexplained(tally)}
  </span>
}

pub view Gap(amount: Int?) {
  <span
    class="gap"
    class.over={amount is some(gap) and gap > 0}
    class.short={amount is some(gap) and gap < 0}
    class.quiet={amount == 0}
  >
    {words.gap(amount)}
  </span>
}
