// All that's known about one precinct: its sums, its log, its hints and its changes.
import ../desk
import ../review
import ../rules/figures { Figure }
import ../words
import ./cells { Gap, RevisedFigure }
import ./changes { PollLog }
import ./hint_list { HintBriefs }
import ./journal { JournalEntry }

pub view Worksheet(row: Size) {
  precinct = desk.county.precincts[row]
  figures = desk.figures[row]

  <header class="worksheet">
    <p class="kicker">{precinct.place}</p>
    <h2>"Precinct {precinct.name} is {words.standing(figures)}"</h2>
    <p class="muted">"Style {precinct.style} · Scanner {precinct.scanner}"</p>
  </header>
  <PollLog row={row}/>
  <dl aria-label="Paper check">
    for figure in [Figure.scanned, :spoiled, :provisional, :unused] {
      <Term row={row} figure={figure}/>
    }
    <div class="sum">
      <dt>"Came back"</dt><dd>{figures.paper_back()?.with_commas() else "?"}</dd>
    </div>
    <Term row={row} figure={:issued}/>
    <div class="answer"><dt>"Paper check"</dt><dd><Gap amount={figures.paper_gap()}/></dd></div>
  </dl>
  <dl aria-label="Voter check">
    <div>
      <dt>"Scanned + provisional"</dt><dd>{figures.ballots_cast()?.with_commas() else "?"}</dd>
    </div>
    <Term row={row} figure={:check_ins}/>
    <div class="answer"><dt>"Voter check"</dt><dd><Gap amount={figures.voter_gap()}/></dd></div>
  </dl>
  <button class="small" on.click={review.begin_reassigning(row)}>"Reassign ballots…"</button>
  <HintBriefs all={desk.hints_for(row)}/>
  for at, line in reverse desk.books.journal key at {
    if line is :recorded(entry) and entry.change.rows().has(row) {
      <JournalEntry number={at + 1} entry={entry} only_row={row}/>
    }
  }
}

view Term(row: Size, figure: Figure) {
  count = desk.figures[row].get(figure)
  reported = desk.books.reported[row].get(figure)

  <div>
    <dt>{figure.label}</dt>
    <dd><RevisedFigure count={count} reported={reported}/></dd>
  </div>
}
