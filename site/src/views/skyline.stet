// The whole county on one line, with overs above it and shorts below, and its totals underneath.
import ../browse
import ../desk
import ../rules/figures { Figure, Figures }
import ../rules/tally { column_total }
import ../sidebar
import ../words
import ./bars { full_scale, percent_of_scale }

pub view Skyline() {
  <figure>
    <figcaption>
      <span class="kicker">"Every precinct, in order"</span>
      <span class="legend">
        <i class="ring"></i> "Incomplete" <i class="shadow"></i> "As first reported"
      </span>
    </figcaption>
    <div class="chart">
      <div class="axis" aria-hidden="true">
        <span class="over">"{full_scale} over"</span>
        <span>"0"</span>
        <span class="short">"{full_scale} short"</span>
      </div>
      <div class="plot">
        for row, figures in desk.figures key row {
          if figures.is_balanced() and desk.books.reported[row].is_balanced() { continue }
          <Spike row={row} figures={figures}/>
        }
      </div>
    </div>
    <dl class="county-totals" aria-label="County totals">
      for figure in Figure.all {
        <div><dt>{figure.label}</dt><dd>{words.total(column_total(desk.figures, figure))}</dd></div>
      }
    </dl>
  </figure>
}

view Spike(row: Size, figures: Figures) {
  precinct = desk.county.precincts[row]
  reported = desk.books.reported[row]
  label = "{precinct.name}, {precinct.place}: {words.standing(figures)}"

  <SpikeButton row={row} label={label}>
    <span class="side over"><Column ballots={figures.over()} at_first={reported.over()}/></span>
    <span class="side short"><Column ballots={figures.short()} at_first={reported.short()}/></span>
    if figures.has_blank() { <i class="ring"></i> }
  </SpikeButton>
}

// This follows and moves the table's cursor, so it's the one part of the chart that may read the
// filters. The keyboard reaches the same precincts through the table, so it isn't a tab stop.
view SpikeButton(row: Size, label: Str, children: view()) {
  <button
    class="plain spike"
    class.chosen={browse.current_row == row}
    style.left="{F64(row) * 100.0 / F64(desk.county.precincts.size)}%"
    tabindex="-1"
    aria-label={label}
    data-tip={label}
    on.click={
      browse.go_to(row)
      sidebar.open(:precinct)
    }
  >
    children()
  </button>
}

view Column(ballots: Int, at_first: Int) {
  if at_first > ballots {
    <i class="shadow" style.height="{percent_of_scale(at_first)}%"></i>
  }
  if ballots > 0 {
    <i
      class="ink"
      class.off-scale={ballots > full_scale}
      style.height="{percent_of_scale(ballots)}%"
    ></i>
  }
  if ballots > full_scale { <b>{ballots.with_commas()}</b> }
}
