// How figures are written, wherever they appear.
import ./rules/figures { Count }
import ./rules/tally { ColumnTotal, Tally }

pub fn count(figure: Count?) -> Text { figure?.with_commas() else "blank" }

pub fn gap(amount: Int?) -> Text {
  known = amount else return "?"
  if known == 0 { return "✓" }
  "{if known > 0 { "+" } else { "−" }}{known.abs().with_commas()}"
}

pub fn total(sum: ColumnTotal) -> Text {
  match sum {
    :exactly(amount) => amount.with_commas()
    :at_least(0) => "?"
    :at_least(amount) => "≥{amount.with_commas()}"
  }
}

// A blank may be hiding more unexplained ballots than those that are known.
pub fn unexplained(tally: Tally) -> Text {
  total(
    if tally.incomplete > 0 { :at_least(tally.unexplained) } else { :exactly(tally.unexplained) }
  )
}
