// The whole county on one line, with overs above it and shorts below, and its totals underneath.
import page
import ../browse
import ../desk
import ../printing
import ../rules/figures { Figure, Figures }
import ../rules/tally { column_total }
import ../sidebar_state
import ../spike_numbers { Number, numbers_for }
import ../words
import ./bars { full_scale, percent_of_scale }

// The plot's width, as spike_numbers counts it. Paper can't be measured, but there the plot spans
// the sheet, which the table keeps at least this wide.
const room_on_paper = 480
var room_on_screen: Size = 0
live room = if printing.is_under_way { room_on_paper } else { @room_on_screen }

live overs = numbers_for(desk.figures.map(it => it.over()), full_scale, @room)
live shorts = numbers_for(desk.figures.map(it => it.short()), full_scale, @room)

task follow_width {
  loop {
    await next_draw()
    if measured_room() is some(measured) { @room_on_screen = measured }
    await Window.wait_for(["resize"])
  }
}

pub view Skyline() {
  <figure>
    <figcaption>
      <span class="kicker">"Every precinct, in order"</span>
      <span class="legend">
        <i class="ring"></i> "Incomplete" <i class="shadow"></i> "As first reported"
      </span>
    </figcaption>
    <div class="chart">
      <div class="axis" aria-hidden="true">
        <span class="over">"{full_scale} over"</span>
        <span>"0"</span>
        <span class="short">"{full_scale} short"</span>
      </div>
      <div class="plot">
        for row, figures in desk.figures key row {
          if figures.is_balanced() and desk.books.reported[row].is_balanced() { continue }
          <Spike
            row={row}
            figures={figures}
            over_number={@overs.first_where(it => it.row == row)}
            short_number={@shorts.first_where(it => it.row == row)}
          />
        }
      </div>
    </div>
    <dl class="county-totals" aria-label="County totals">
      for figure in Figure.all {
        <div><dt>{figure.label}</dt><dd>{words.total(column_total(desk.figures, figure))}</dd></div>
      }
    </dl>
  </figure>
}

// A label on the axis is as high as the type's size. There's no answer while the chart is hidden.
fn measured_room() -> Size? {
  (plot, label) = (try page.rect(".plot"), try page.rect(".axis span"))
  if label.height == 0.0 { return none }
  Size.of(try (plot.width * 10.0 / label.height).floor().to_int())
}

view Spike(row: Size, figures: Figures, over_number: Number?, short_number: Number?) {
  precinct = desk.county.precincts[row]
  reported = desk.books.reported[row]
  label = "{precinct.name}, {precinct.place}: {words.standing(figures)}"

  <SpikeButton row={row} label={label}>
    <span class="side over">
      <Column ballots={figures.over()} at_first={reported.over()} number={over_number}/>
    </span>
    <span class="side short">
      <Column ballots={figures.short()} at_first={reported.short()} number={short_number}/>
    </span>
    if figures.has_blank() { <i class="ring"></i> }
  </SpikeButton>
}

// This follows and moves the table's cursor, so it's the one part of the chart that may read the
// filters. The keyboard reaches the same precincts through the table, so it isn't a tab stop.
view SpikeButton(row: Size, label: Str, children: view()) {
  <button
    class="plain spike"
    class.chosen={browse.current_row == row}
    style.left="{F64(row) * 100.0 / F64(desk.county.precincts.size)}%"
    tabindex="-1"
    aria-label={label}
    data-tip={label}
    on.click={
      browse.go_to(row)
      sidebar_state.open(:precinct)
    }
  >
    children()
  </button>
}

view Column(ballots: Int, at_first: Int, number: Number?) {
  if at_first > ballots {
    <i class="shadow" style.height="{percent_of_scale(at_first)}%"></i>
  }
  if ballots > 0 {
    <i
      class="ink"
      class.off-scale={ballots > full_scale}
      style.height="{percent_of_scale(ballots)}%"
    ></i>
  }
  if number is some(placed) {
    <b style.margin-left="{F64(placed.shift()) / 10.0}em">{placed.ballots.with_commas()}</b>
  }
}
