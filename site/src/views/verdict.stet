// The countywide verdict, set as a front-page headline.
import ../desk
import ../rules/figures { Figures }
import ../rules/tally { Tally, Verdict, verdict_on }

pub view Headline() {
  <hgroup class="verdict" class.reconciled={desk.verdict == :reconciled} aria-live="polite">
    <p class="kicker">"Countywide verdict"</p>
    <h1>{headline(desk.verdict, desk.totals)}</h1>
    <p class="deck">{deck(desk.verdict, desk.totals)}</p>
    if desk.verdict == :unexplained and desk.totals.incomplete > 0 {
      <p class="standfirst caveat">
        "Blanks in {desk.totals.incomplete.with_noun("precinct", "precincts")} could hide more."
      </p>
    }
  </hgroup>
}

// The verdict on figures that aren't today's yet.
pub view Forecast(title: Str, rows: [Figures]) {
  (verdict, totals) = (verdict_on(rows), Tally.of(rows))

  <div class="verdict forecast" class.reconciled={verdict == :reconciled} role="status">
    <p class="kicker">{title}</p>
    <h3>{headline(verdict, totals)}</h3>
    <p>{deck(verdict, totals)}</p>
  </div>
}

fn headline(verdict: Verdict, totals: Tally) -> Text {
  match verdict {
    :unexplained => "{totals.unexplained.with_noun("ballot", "ballots")} unexplained"
    :incomplete => "{totals.incomplete.with_noun("precinct", "precincts")} incomplete"
    :reconciled => "Every ballot accounted for"
  }
}

fn deck(verdict: Verdict, totals: Tally) -> Text {
  match verdict {
    :unexplained => "{overs_and_shorts(totals)} {progress(totals)}"
    :incomplete => "Nothing is over or short yet, but a blank isn't a zero. {progress(totals)}"
    :reconciled if totals.precincts == 1 => "The paper and the poll book agree in the one precinct."
    :reconciled =>
      "The paper and the poll books agree in all {totals.precincts.with_commas()} precincts."
  }
}

fn overs_and_shorts(totals: Tally) -> Text {
  sides = "{totals.over.with_commas()} over and {totals.short.with_commas()} short"
  found = "{sides} in {totals.off.with_noun("precinct", "precincts")}"
  if totals.over == 0 or totals.short == 0 { return "{found}." }
  "{found}, which an ordinary total would pass off as\u{a0}{(totals.over - totals.short).abs().with_commas()}."
}

fn progress(totals: Tally) -> Text {
  balanced = "So far {totals.balanced.with_commas()} of {totals.precincts.with_commas()} balance"
  if totals.incomplete == 0 { return "{balanced}." }
  "{balanced}, and blanks in {totals.incomplete.with_commas()} could hide more."
}
