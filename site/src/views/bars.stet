// Shorts to the left of a center line and overs to the right, over a rule at every ten ballots.
import ../rules/hints { pack_size }
import ../rules/tally { Tally }

// Every bar has one fixed scale, so that bars can be compared, and shrink as they're explained.
pub const full_scale = pack_size

// `remark` is written on whichever side is free.
pub view Bars(tally: Tally, remark: Str = "") {
  (short, over) = (tally.short, tally.over)
  caveat = if tally.incomplete > 0 { ", and a blank could hide more" } else { "" }

  <span class="bars" role="img" aria-label={"{short} short, {over} over{caveat}. {remark}".trim()}>
    <span class="half short">
      <Bar ballots={short} remark={if over > 0 { remark } else { "" }}/>
    </span>
    <span class="half over"><Bar ballots={over} remark={remark}/></span>
  </span>
}

view Bar(ballots: Int, remark: Str) {
  if ballots > 0 {
    <span
      class="bar"
      class.off-scale={ballots > full_scale}
      style.width="{percent_of_scale(ballots)}%"
    ></span>
    <b class.long={ballots >= 1000}>{ballots.with_commas()}</b>
  } else if not remark.is_empty() {
    <i>{remark}</i>
  }
}

pub fn percent_of_scale(ballots: Int) -> Int { min(ballots, full_scale) * 100 / full_scale }
