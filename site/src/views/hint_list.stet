// Hints, set as a column of news briefs.
import ../browse
import ../desk
import ../hint_words
import ../review { Proposal }
import ../rules/hints { Hint }

// A crowded hall has a hint for every pair in it. Of more than this, only those in view are drawn.
const max_drawn_at_once = 100

pub view HintList() {
  <p class="standfirst">
    if not desk.open_hints.is_empty() {
      "Guesses from the arithmetic alone. None changes a figure until you've reviewed and recorded it."
    } else if desk.verdict == :reconciled {
      "There's nothing left to explain."
    } else {
      "The arithmetic has no more guesses. Click a precinct to read its poll workers' log, or group by scanner or ballot style to look for a pattern."
    }
  </p>
  if desk.hints_set_aside > 0 {
    <button class="link" on.click={desk.bring_back_hints()}>
      "Bring back {desk.hints_set_aside.with_noun("hint", "hints")}"
    </button>
  }
  <HintBriefs all={desk.open_hints}/>
}

pub view HintBriefs(all: [Hint]) {
  if all.size > max_drawn_at_once {
    for hint in all key hint row_height 160 { <HintBrief hint={hint}/> }
  } else {
    for hint in all key hint { <HintBrief hint={hint}/> }
  }
}

view HintBrief(hint: Hint) {
  live row = hint.change().rows()[0]
  live kind = hint_words.kind_of(hint, desk.county)
  live rivals = desk.rivals_of(hint)

  fn propose() {
    review.propose(Proposal {
      change: hint.change(),
      origin: "sidebar-content",
      suggested_reason: @kind.reason,
    })
  }

  <article class="brief" data-hint={desk.county.name_of(@row)}>
    <p class="kicker">{desk.county.precincts[@row].place}</p>
    <h3>{@kind.remark}</h3>
    <p class="evidence">{hint_words.evidence(hint, desk.figures, desk.county)}</p>
    if @rivals > 0 {
      <p class="warning">"{@rivals.with_noun("other hint fits", "other hints fit")} too."</p>
    }
    <div class="row">
      <button class="small" on.click={propose()}>"Review…"</button>
      <button class="small ghost" on.click={browse.go_to(@row)}>"Show in table"</button>
      <button class="small ghost end" on.click={desk.set_aside(hint)}>"Set aside"</button>
    </div>
  </article>
}
