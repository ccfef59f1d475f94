// The three ways to change the county's figures. A precinct is known by its row in the list.
import json { Json }
import ./figures { Count, Figure, Figures, max_count }
import ./news { Update }
import ./tally { column_total }

// `from` is what the clerk saw, so a correction can't overwrite a figure that has changed since.
pub data Correction { row: Size, figure: Figure, from: Count?, to: Count? }

pub data Reassignment { from: Size, to: Size, figure: Figure, count: Count }

// A paste corrects several figures at once.
pub type Change = correct(List<Correction>) | reassign(Reassignment) | update(Update)
pub Change is Json

pub fn Correction.fits(self, rows: [Figures]) -> Bool {
  @row < rows.size and rows[@row].get(@figure) == @from and @to != @from
}

pub type Obstacle = unknown_precinct | same_precinct | nothing_to_move | blank | too_few | too_many

pub fn Reassignment.obstacle(self, rows: [Figures]) -> Obstacle? {
  // A move can be made just when both figures are filled in, and both would still be counts.
  claim (result is none)
    == (@from != @to
      and @count > 0
      and rows.get(@from) is some(source)
      and source.get(@figure) is some(spare)
      and spare >= @count
      and rows.get(@to) is some(target)
      and target.get(@figure) is some(held)
      and held + @count <= max_count)

  if @from >= rows.size or @to >= rows.size { return :unknown_precinct }
  if @from == @to { return :same_precinct }
  giver = rows[@from].get(@figure) else return :blank
  taker = rows[@to].get(@figure) else return :blank
  if @count == 0 { return :nothing_to_move }
  if @count > giver { return :too_few }
  if taker + @count > max_count { return :too_many }
  none
}

pub fn Change.fits(self, rows: [Figures]) -> Bool {
  // Ballots never move into a blank, or out of one.
  claim if result and self is :reassign(move) {
    rows[move.from].get(move.figure) is not none and rows[move.to].get(move.figure) is not none
  }

  // No correction overwrites a figure that the clerk hasn't seen, even as one of several.
  claim if result and self is :correct(corrections) {
    every it in corrections { rows[it.row].get(it.figure) == it.from }
  }

  // No fair change is refused, which would keep all the other rules too.
  claim if self is :reassign(move) and move.obstacle(rows) is none { result }
  claim if self is :correct(corrections) and not corrections.is_empty() {
    result or any it in corrections {
      it.row >= rows.size or rows[it.row].get(it.figure) != it.from or it.to == it.from
    }
  }

  match self {
    :correct(corrections) => not corrections.is_empty() and corrections.all(it => it.fits(rows))
    :reassign(move) => move.obstacle(rows) is none
    :update(update) => not update.news.is_empty() and update.news.all(it => it.fits(rows))
  }
}

// Returns the county's figures as they'd be after this change.
pub fn Change.applied_to(self, rows: [Figures]) -> List<Figures> {
  require @fits(rows)
  claim result.size == rows.size
  claim if self is :correct(corrections) { result == corrected(rows, corrections) }
  claim if self is :reassign(move) { result == reassigned(rows, move) }

  // No ballot is made or lost by being reassigned. This doesn't rest on `column_total`.
  claim if self is :reassign(_) {
    every figure: Figure {
      result.sum(row => row.get(figure) else 0) == rows.sum(row => row.get(figure) else 0)
    }
  }

  // No reassignment fills in a blank, or leaves one behind.
  claim if self is :reassign(_) {
    every row in 0..rows.size {
      every figure: Figure {
        (result[row].get(figure) is none) == (rows[row].get(figure) is none)
      }
    }
  }

  match self {
    :correct(corrections) => corrected(rows, corrections)
    :reassign(move) => reassigned(rows, move)
    :update(update) => corrected(rows, outcomes(update))
  }
}

// Unlike the clerk's own corrections, some of these may leave their figure as it is.
fn outcomes(update: Update) -> List<Correction> {
  update.news.map(it => Correction {
    row: it.row,
    figure: it.figure,
    from: it.mine,
    to: it.outcome(),
  })
}

// Given the figures that this change left, returns those that it was applied to.
pub fn Change.taken_back_from(self, rows: [Figures]) -> List<Figures> {
  proved require any before: List<Figures> { @fits(before) and @applied_to(before) == rows }

  match self {
    :correct(corrections) => corrected(rows, inverted(corrections))
    :reassign(move) => reassigned(rows, Reassignment { ..move, from: move.to, to: move.from })
    :update(update) => corrected(rows, inverted(outcomes(update)))
  }
}

fn inverted(corrections: [Correction]) -> List<Correction> {
  corrections.map(it => Correction { ..it, from: it.to, to: it.from })
}

pub proof fn taking_back_restores(change: Change, before: List<Figures>) {
  require before.size <= Size.max_items() and change.fits(before)
  claim change.taken_back_from(change.applied_to(before)) == before

  if change is :correct(corrections) { inverting_restores(corrections, before) }
  if change is :update(update) { inverting_restores(outcomes(update), before) }
  restored = change.taken_back_from(change.applied_to(before))
  prove every row in 0..before.size {
    every figure: Figure { restored[row].get(figure) == before[row].get(figure) }
  }
}

proof fn inverting_restores(corrections: List<Correction>, before: List<Figures>) {
  require before.size <= Size.max_items() and corrections.size <= Size.max_items()
  require every it in corrections {
    it.row < before.size and before[it.row].get(it.figure) == it.from
  }

  claim every row in 0..before.size {
    every figure: Figure {
      corrected(corrected(before, corrections), inverted(corrections))[row].get(figure)
        == before[row].get(figure)
    }
  }
}

// An update gives each figure that it has news of its outcome, and changes no other.
pub proof fn updating_settles(update: Update, before: List<Figures>, after: List<Figures>) {
  require before.size <= Size.max_items() and news.has_each_cell_once(update.news)
  require Change.update(update).fits(before) and after == Change.update(update).applied_to(before)
  claim every it in update.news { after[it.row].get(it.figure) == it.outcome() }
  claim every row in 0..before.size {
    every figure: Figure {
      after[row].get(figure) == before[row].get(figure)
        or any it in update.news { it.row == row and it.figure == figure }
    }
  }
}

fn corrected(rows: [Figures], corrections: [Correction]) -> List<Figures> {
  proved require every it in corrections { it.row < rows.size }
  claim result.size == rows.size

  // Each figure is either as it was, or what a correction of that very figure asked for.
  claim every row in 0..rows.size {
    every figure: Figure {
      result[row].get(figure) == rows[row].get(figure) or any it in corrections {
        it.row == row and it.figure == figure and it.to == result[row].get(figure)
      }
    }
  }

  // Each correction is made, unless a later one is of the same figure.
  claim every at, it in corrections {
    result[it.row].get(it.figure) == it.to or any later in at + 1..corrections.size {
      corrections[later].row == it.row and corrections[later].figure == it.figure
    }
  }

  // So a figure that's named is what one of its corrections asked for.
  claim every named in corrections {
    any it in corrections {
      it.row == named.row and it.figure == named.figure and result[it.row].get(it.figure) == it.to
    }
  }

  var after: List<Figures> = rows
  for it in corrections { after[it.row] = after[it.row].having(it.figure, it.to) }
  after
}

fn reassigned(rows: [Figures], move: Reassignment) -> List<Figures> {
  proved require move.obstacle(rows) is none
  claim result.size == rows.size

  // The county's total stays the same in every column.
  claim every figure: Figure { column_total(result, figure) == column_total(rows, figure) }

  // The ballots do leave and arrive, and no third precinct or other column is touched.
  claim rows[move.from].get(move.figure) is some(had)
    and result[move.from].get(move.figure) is some(has)
    and has == had - move.count
  claim rows[move.to].get(move.figure) is some(had)
    and result[move.to].get(move.figure) is some(has)
    and has == had + move.count
  claim every row in 0..rows.size {
    row == move.from or row == move.to or result[row] == rows[row]
  }

  claim every row in 0..rows.size {
    every other: Figure {
      other == move.figure or result[row].get(other) == rows[row].get(other)
    }
  }

  giver = rows[move.from].get(move.figure) else panic("a blank is an obstacle")
  taker = rows[move.to].get(move.figure) else panic("a blank is an obstacle")
  var after: List<Figures> = rows
  after[move.from] = rows[move.from].having(move.figure, giver - move.count)
  after[move.to] = rows[move.to].having(move.figure, taker + move.count)
  after
}

// The rows that it changes or has news of, each once.
pub fn Change.rows(self) -> List<Size> {
  claim every row: Size {
    result.has(row) == match self {
      :correct(corrections) => any it in corrections { it.row == row }
      :reassign(move) => row == move.from or row == move.to
      :update(update) => any it in update.news { it.row == row }
    }
  }

  match self {
    :correct(corrections) => Set.of(corrections.map(it => it.row)).keys()
    :reassign(move) => [move.from, move.to]
    :update(update) => Set.of(update.news.map(it => it.row)).keys()
  }
}

// Whether one of its precincts has changed since the clerk saw it. Any figure counts, since there's
// more than one way to mend the same discrepancy.
pub fn Change.touches_changed_precinct(self, seen: [Figures], today: [Figures]) -> Bool {
  @rows().any(row => seen.get(row) != today.get(row))
}

spec fn is_difference(it: Correction, before: [Figures], after: [Figures]) -> Bool {
  it.fits(before) and after.get(it.row) is some(now) and now.get(it.figure) == it.to
}

// Each of these is a figure that went from one count to the other, and no such figure is left out.
pub spec fn are_differences(listed: [Correction], before: [Figures], after: [Figures]) -> Bool {
  every it: Correction { listed.has(it) == is_difference(it, before, after) }
}

// They come in the order of `rows`, which has every row that differs.
pub fn differences(rows: [Size], before: [Figures], after: [Figures]) -> List<Correction> {
  proved require before.size == after.size
  proved require every row, figures in before { rows.has(row) or after[row] == figures }
  claim are_differences(result, before, after)

  var found = List<Correction>()
  for done, row in rows {
    for at, figure in Figure.all {
      invariant every it: Correction {
        found.has(it)
          == (is_difference(it, before, after)
            and (rows[..done].has(it.row) or (it.row == row and Int(it.figure) < at)))
      }

      (from, to) = (before[row].get(figure), after[row].get(figure))
      if from != to { found.push(Correction { row, figure, from, to }) }
    }
  }

  found
}
