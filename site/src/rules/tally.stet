// Totals for a group of precincts, or for the whole county.
import ./figures { Figure, Figures }

// Overs and shorts are added up apart, so there's nowhere for them to cancel.
pub data Tally {
  precincts: Int,
  balanced: Int,
  off: Int,
  incomplete: Int,
  over: Int,
  short: Int,
  unexplained: Int,
}

pub fn Tally.of(rows: [Figures]) -> Tally {
  claim result.unexplained == rows.sum(row => row.unexplained())
  claim every row in rows { result.unexplained >= row.unexplained() }
  claim result.over == rows.sum(row => row.over()) and result.short == rows.sum(row => row.short())
  claim result.precincts == rows.size
  claim result.balanced == rows.count(row => row.is_balanced())
  claim result.off == rows.count(row => row.unexplained() > 0)
  claim result.incomplete == rows.count(row => row.has_blank())

  // No precinct goes unmentioned.
  claim result.balanced + result.off + result.incomplete >= rows.size

  over = rows.sum(row => row.over())
  short = rows.sum(row => row.short())
  Tally {
    precincts: rows.size,
    balanced: rows.count(row => row.is_balanced()),
    off: rows.count(row => row.unexplained() > 0),
    incomplete: rows.count(row => row.has_blank()),
    over,
    short,
    unexplained: over + short,
  }
}

pub type Verdict = unexplained | incomplete | reconciled

pub fn verdict_on(rows: [Figures]) -> Verdict {
  claim (result == :reconciled) == every row in rows { row.is_balanced() }
  claim (result == :unexplained) == any row in rows { row.unexplained() > 0 }
  claim every row in rows {
    if row.has_blank() { result != :reconciled }
  }

  if rows.any(row => row.unexplained() > 0) { return :unexplained }
  if rows.any(row => row.has_blank()) { :incomplete } else { :reconciled }
}

// A column that has a blank has no total, only a floor under one.
pub type ColumnTotal = exactly(Int) | at_least(Int)

pub fn column_total(rows: [Figures], figure: Figure) -> ColumnTotal {
  claim (result is :at_least(_)) == any row in rows { row.get(figure) is none }
  claim match result {
    :exactly(total) | :at_least(total) => total == rows.filter_map(row => row.get(figure)).sum()
  }

  known = rows.sum(row => row.get(figure) else 0)
  if rows.any(row => row.get(figure) is none) { :at_least(known) } else { :exactly(known) }
}

// A floor is never too high: whatever a blank turns out to be, it goes on top.
pub proof fn a_floor_holds(rows: [Figures], filled: [Figures], figure: Figure) {
  require filled.size == rows.size
  require every at, row in rows {
    row.get(figure) is none or row.get(figure) == filled[at].get(figure)
  }

  claim if column_total(rows, figure) is :at_least(floor)
      and column_total(filled, figure) is :exactly(total) {
    floor <= total
  }
}
