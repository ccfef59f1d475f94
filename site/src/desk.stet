// The clerk's work, and all that follows from it. Nothing here knows how the table is filtered.
import ./county/county
import ./rules/hints { Hint }
import ./rules/ledger { Ledger }
import ./rules/tally { Tally, verdict_on }

pub var books = Ledger(county.reported)

pub live figures = @books.figures()
pub live totals = Tally.of(@figures)
pub live verdict = verdict_on(@figures)
pub live open_hints = hints.find(@figures, county.halls)

pub fn hints_for(row: Size) -> List<Hint> {
  @open_hints.filter(hint => hint.change().rows().has(row))
}
