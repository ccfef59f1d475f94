// Likely explanations for a discrepancy. A hint is only a value: it's the ledger that makes a
// change, once the clerk has accepted it.
import json { Json }
import ./change { Change, Correction, Reassignment }
import ./figures { Count, Figure, Figures }

pub const pack_size = 50

// To miss more packs than this would take something other than a slip in counting.
const max_packs_missed = 3

pub type Hint = mix_up(Reassignment) | swapped_digits(Correction) | miscounted_packs(Correction)
pub Hint is Json

pub fn Hint.change(self) -> Change {
  match self {
    :mix_up(move) => :reassign(move)
    :swapped_digits(correction) | :miscounted_packs(correction) => :correct([correction])
  }
}

// `halls` has each row's polling place. Mix-ups come first, since they explain two rows at once.
pub fn find(rows: [Figures], halls: [Text]) -> List<Hint> {
  require halls.size == rows.size
  claim every hint in result { is_helpful(hint, rows, halls) }

  // Every mirrored pair in a hall gets its hint, however many other pairs there are.
  claim every move: Reassignment {
    if is_called_for(move, rows, halls) { result.has(:mix_up(move)) }
  }

  var hints = mix_ups(rows, halls).map(move => Hint.mix_up(move))
  for row, figures in rows {
    for correction in balancing(rows, row, digit_swaps(figures)) {
      hints.push(:swapped_digits(correction))
    }

    for correction in balancing(rows, row, pack_recounts(figures)) {
      hints.push(:miscounted_packs(correction))
    }
  }

  hints
}

// A hint can always be accepted. A correction then balances its precinct, and a mix-up stays within
// one hall and leaves fewer ballots unexplained in both precincts.
spec fn is_helpful(hint: Hint, rows: [Figures], halls: [Text]) -> Bool {
  match hint {
    :mix_up(move) => halls.get(move.from) == halls.get(move.to) and explained_by(move, rows) > 0
    :swapped_digits(correction) | :miscounted_packs(correction) =>
      balances(correction, rows) and correction.from is not none
  }
}

// `is_helpful` shares its helpers with the search, so this says what accepting such a hint does
// without them.
pub proof fn accepting_a_hint_helps(hint: Hint, rows: [Figures], halls: [Text]) {
  require is_helpful(hint, rows, halls)
  claim hint.change().fits(rows)
  claim if hint.change().applied_to(rows) returns after {
    match hint {
      :mix_up(_) => after.sum(row => row.unexplained()) < rows.sum(row => row.unexplained())
      :swapped_digits(fix) | :miscounted_packs(fix) => after[fix.row].is_balanced()
    }
  }

  // No precinct that it touches is left as badly off as it was, whatever another one gains.
  claim if hint.change().applied_to(rows) returns after {
    every row, before in rows {
      after[row] == before or after[row].unexplained() < before.unexplained()
    }
  }
}

// The move can be made, and is the one that would balance two neighbors who mirror each other.
spec fn is_called_for(move: Reassignment, rows: [Figures], halls: [Text]) -> Bool {
  halls.get(move.from) == halls.get(move.to) and mends_a_mirror(move, rows)
}

spec fn mends_a_mirror(move: Reassignment, rows: [Figures]) -> Bool {
  if move.obstacle(rows) is not none { return false }
  (giver, taker, gap) = (rows[move.from], rows[move.to], move.count)
  match move.figure {
    :scanned => has_gaps(giver, gap, gap) and has_gaps(taker, -gap, -gap)
    :unused => has_gaps(giver, gap, 0) and has_gaps(taker, -gap, 0)
    :check_ins => has_gaps(giver, 0, -gap) and has_gaps(taker, 0, gap)
    else => false
  }
}

// Whenever ballots stray between two precincts that would have balanced, moving them back mends a
// mirror. So `find` offers that move, if the two share a hall.
pub proof fn strays_leave_a_mirror(truth: [Figures], stray: Reassignment) {
  require stray.obstacle(truth) is none and stray.figure is :scanned | :unused | :check_ins
  require truth[stray.from].is_balanced() and truth[stray.to].is_balanced()
  claim if Change.reassign(stray).applied_to(truth) returns reported {
    mends_a_mirror(Reassignment { ..stray, from: stray.to, to: stray.from }, reported)
  }
}

spec fn has_gaps(figures: Figures, paper: Int, voters: Int) -> Bool {
  figures.paper_gap() == paper and figures.voter_gap() == voters
}

fn mix_ups(rows: [Figures], halls: [Text]) -> List<Reassignment> {
  require halls.size == rows.size
  claim every move in result { is_helpful(:mix_up(move), rows, halls) }
  claim every move: Reassignment {
    if is_called_for(move, rows, halls) { result.has(move) }
  }

  var moves = List<Reassignment>()
  for over in 0..rows.size {
    // Pairs are tried in order, and none of those passed so far has been missed.
    invariant every move: Reassignment {
      if is_called_for(move, rows, halls) and over_and_short(move).0 < over { moves.has(move) }
    }

    if rows[over].over() == 0 { continue }
    for short in 0..rows.size {
      invariant every move: Reassignment {
        if is_called_for(move, rows, halls) and over_and_short(move) < (over, short) {
          moves.has(move)
        }
      }

      if halls[over] == halls[short] and mix_up(rows, over, short) is some(move) {
        moves.push(move)
      }
    }
  }

  moves
}

// The row that a move's hint finds over, and the one that it finds short.
spec fn over_and_short(move: Reassignment) -> (Int, Int) {
  if move.figure == :check_ins { (move.to, move.from) } else { (move.from, move.to) }
}

// If one precinct is over by as much as the other is short, this returns the move that explains
// the most. Scanned ballots win a tie.
fn mix_up(rows: [Figures], over: Size, short: Size) -> Reassignment? {
  require over < rows.size and short < rows.size
  claim every move: Reassignment {
    if mends_a_mirror(move, rows) and over_and_short(move) == (over, short) { result == move }
  }

  count = try Count.of(rows[over].over())
  if count != rows[short].short() { return none }
  var best = Reassignment { from: over, to: short, figure: :scanned, count }
  unused = Reassignment { from: over, to: short, figure: :unused, count }
  if explained_by(unused, rows) > explained_by(best, rows) { best = unused }

  // Too many check-ins leave a precinct short of ballots, so those move the other way.
  check_ins = Reassignment { from: short, to: over, figure: :check_ins, count }
  if explained_by(check_ins, rows) > explained_by(best, rows) { best = check_ins }
  if explained_by(best, rows) > 0 { best } else { none }
}

// How many fewer ballots the move would leave unexplained. It's 0 for one that can't be made, or
// that doesn't help both precincts.
fn explained_by(move: Reassignment, rows: [Figures]) -> Int {
  if move.obstacle(rows) is not none { return 0 }
  after = Change.reassign(move).applied_to(rows)
  in_giver = rows[move.from].unexplained() - after[move.from].unexplained()
  in_taker = rows[move.to].unexplained() - after[move.to].unexplained()
  if in_giver > 0 and in_taker > 0 { in_giver + in_taker } else { 0 }
}

// What a figure might really have been.
data Guess { figure: Figure, count: Int }

fn balancing(rows: [Figures], row: Size, guesses: [Guess]) -> List<Correction> {
  require row < rows.size
  proved require every guess in guesses { rows[row].get(guess.figure) is not none }
  claim every correction in result { balances(correction, rows) and correction.from is not none }

  corrections = guesses.filter_map(guess => {
    count = try Count.of(guess.count)
    some(Correction { row, figure: guess.figure, from: rows[row].get(guess.figure), to: count })
  })

  corrections.filter(correction => balances(correction, rows))
}

fn balances(correction: Correction, rows: [Figures]) -> Bool {
  correction.fits(rows)
    and rows[correction.row].having(correction.figure, correction.to).is_balanced()
}

// Each figure with each pair of neighboring digits exchanged. That includes a leading zero, since
// 30 that's typed as 03 is kept as 3.
fn digit_swaps(figures: Figures) -> List<Guess> {
  claim every guess in result { figures.get(guess.figure) is not none }

  if figures.unexplained() == 0 { return [] }
  var guesses = List<Guess>()
  for figure in Figure.all {
    count = figures.get(figure) else continue
    for place in [1, 10, 100, 1000, 10_000] {
      if count < place { break }
      (left, right) = (count / (place * 10) % 10, count / place % 10)
      guesses.push(Guess { figure, count: count + (right - left) * 9 * place })
    }
  }

  guesses
}

// Only unused and issued ballots are counted by the pack. The unused ones are counted late at
// night, so they're the suspects unless there are too few of them to be.
fn pack_recounts(figures: Figures) -> List<Guess> {
  (some(gap), some(unused), some(issued)) =
    (figures.paper_gap(), figures.unused, figures.issued) else return []
  if gap % pack_size != 0 or gap.abs() > max_packs_missed * pack_size { return [] }
  if gap > unused { return [Guess { figure: :issued, count: issued + gap }] }
  [Guess { figure: :unused, count: unused - gap }]
}
