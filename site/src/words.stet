// How figures are written, wherever they appear.
import ./county/county { County }
import ./rules/change { Change, Correction }
import ./rules/figures { Count, Figure, Figures }
import ./rules/ledger { Line }
import ./rules/news { News }
import ./rules/tally { ColumnTotal, Tally }

pub fn count(figure: Count?) -> Text { figure?.with_commas() else "blank" }

pub fn gap(amount: Int?) -> Text {
  known = amount else return "?"
  if known == 0 { return "✓" }
  "{if known > 0 { "+" } else { "−" }}{known.abs().with_commas()}"
}

pub fn total(sum: ColumnTotal) -> Text {
  match sum {
    :exactly(amount) => amount.with_commas()
    :at_least(0) => "?"
    :at_least(amount) => "≥{amount.with_commas()}"
  }
}

// A blank may be hiding more unexplained ballots than those that are known.
pub fn unexplained(tally: Tally) -> Text {
  total(
    if tally.incomplete > 0 { :at_least(tally.unexplained) } else { :exactly(tally.unexplained) }
  )
}

pub fn standing(figures: Figures) -> Text {
  var parts = List<Text>()
  if figures.over() > 0 { parts.push("{figures.over().with_commas()} over") }
  if figures.short() > 0 { parts.push("{figures.short().with_commas()} short") }
  if figures.has_blank() { parts.push("incomplete") }
  if parts.is_empty() { "balanced" } else { parts.join(", ") }
}

// As in "Issued, Spoiled or Unused".
pub fn any_of(figures: [Figure]) -> Text {
  var text = ""
  for at, figure in figures {
    if at > 0 {
      text.add(if at == figures.size - 1 { " or " } else { ", " })
    }

    text.add(figure.label)
  }

  text
}

// As in "14 scanned ballots".
pub fn amount_of(amount: Int, figure: Figure) -> Text {
  amount.with_noun(figure.unit, "{figure.unit}s")
}

pub fn summary(change: Change, county: County) -> Text {
  match change {
    :reassign(move) => {
      (from, to) = (county.name_of(move.from), county.name_of(move.to))
      "Moved {amount_of(move.count, move.figure)} from {from} to {to}"
    }
    :correct([only]) => "Corrected {revision(only, county)}"
    :correct(several) => "Corrected {several.size} figures"
    :update(update) => "Updated from {update.file_name}, with news of {update.news.size.with_noun("figure", "figures")}"
  }
}

pub fn line_summary(line: Line, county: County) -> Text {
  match line {
    :recorded(entry) => summary(entry.change, county)
    :undid(number, _) => "Undid No. {number}"
    :redid(number, _) => "Redid No. {number}"
  }
}

pub fn revision(it: Correction, county: County) -> Text {
  "{it.figure.label.lower_ascii()} in {county.name_of(it.row)} from {count(it.from)} to {count(it.to)}"
}

// A piece of an update's news, and what came of it.
pub fn outcome(it: News, county: County) -> Text {
  cell = "{it.figure.label.lower_ascii()} in {county.name_of(it.row)}"
  (received, mine, sent) = (count(it.received), count(it.mine), count(it.sent))
  match it.choice {
    some(choice) =>
      "{cell}: {received} last received, {mine} mine, {sent} the file's. Chose “{choice.label}”"
    none if it.mine == it.sent =>
      "{cell}: {received} last received, {sent} both mine and the file's"
    none => "{cell} from {mine} to {sent}"
  }
}
