// Likely explanations for a discrepancy. A hint is only a value: it's the ledger that makes a
// change, once the clerk has accepted it.
import json { Json }
import ./change { Change, Correction, Reassignment }
import ./figures { Count, Figure, Figures, max_count }

pub const pack_size = 50

// To miss more packs than this would take something other than a slip in counting.
const max_packs_missed = 3

pub type Hint = mix_up(Reassignment) | swapped_digits(Correction) | miscounted_packs(Correction)
pub Hint is Json

pub fn Hint.change(self) -> Change {
  match self {
    :mix_up(move) => :reassign(move)
    :swapped_digits(correction) | :miscounted_packs(correction) => :correct([correction])
  }
}

// `halls` has each row's polling place. Mix-ups come first, since they explain two rows at once.
pub fn find(rows: [Figures], halls: [Text]) -> List<Hint> {
  require halls.size == rows.size
  claim every hint in result { is_helpful(hint, rows, halls) }

  var hints = mix_ups(rows, halls).map(move => Hint.mix_up(move))
  for row, figures in rows {
    for correction in balancing(rows, row, digit_swaps(figures)) {
      hints.push(:swapped_digits(correction))
    }

    for correction in balancing(rows, row, pack_recounts(figures)) {
      hints.push(:miscounted_packs(correction))
    }
  }

  hints
}

// A hint can always be accepted. A correction then balances its precinct, and a mix-up stays within
// one hall and leaves fewer ballots unexplained.
spec fn is_helpful(hint: Hint, rows: [Figures], halls: [Text]) -> Bool {
  match hint {
    :mix_up(move) => halls.get(move.from) == halls.get(move.to) and explained_by(move, rows) > 0
    :swapped_digits(correction) | :miscounted_packs(correction) => balances(correction, rows)
  }
}

fn mix_ups(rows: [Figures], halls: [Text]) -> List<Reassignment> {
  require halls.size == rows.size
  claim every move in result { is_helpful(:mix_up(move), rows, halls) }

  var moves = List<Reassignment>()
  for over in 0..rows.size {
    if rows[over].over() == 0 { continue }
    for short in 0..rows.size {
      if halls[over] == halls[short] and mix_up(rows, over, short) is some(move) {
        moves.push(move)
      }
    }
  }

  moves
}

// If one precinct is over by as much as the other is short, this returns the move that explains
// the most. Scanned ballots win a tie.
fn mix_up(rows: [Figures], over: Size, short: Size) -> Reassignment? {
  require over < rows.size and short < rows.size
  claim if are_mirrored(rows[over], rows[short]) {
    result is some(move) and move.figure == :scanned and move.count == rows[over].over()
  }

  count = try Count.of(rows[over].over())
  if count != rows[short].short() { return none }
  var best = Reassignment { from: over, to: short, figure: :scanned, count }
  unused = Reassignment { from: over, to: short, figure: :unused, count }
  if explained_by(unused, rows) > explained_by(best, rows) { best = unused }

  // Too many check-ins leave a precinct short of ballots, so those move the other way.
  check_ins = Reassignment { from: short, to: over, figure: :check_ins, count }
  if explained_by(check_ins, rows) > explained_by(best, rows) { best = check_ins }
  if explained_by(best, rows) > 0 { best } else { none }
}

// The mark of the wrong scanner: both checks are over here by what they're both short there.
spec fn are_mirrored(here: Figures, there: Figures) -> Bool {
  gap = here.paper_gap() else return false
  here.voter_gap() == gap
    and there.paper_gap() == -gap
    and there.voter_gap() == -gap
    and here.scanned is some(spare)
    and 0 < gap <= spare
    and there.scanned is some(held)
    and held + gap <= max_count
}

// How many fewer ballots the move would leave unexplained. It's 0 for one that can't be made.
fn explained_by(move: Reassignment, rows: [Figures]) -> Int {
  if move.obstacle(rows) is not none { return 0 }
  after = Change.reassign(move).applied_to(rows)
  before = rows[move.from].unexplained() + rows[move.to].unexplained()
  before - after[move.from].unexplained() - after[move.to].unexplained()
}

// What a figure might really have been.
data Guess { figure: Figure, count: Int }

fn balancing(rows: [Figures], row: Size, guesses: [Guess]) -> List<Correction> {
  require row < rows.size
  claim every correction in result { balances(correction, rows) }

  corrections = guesses.filter_map(guess => {
    count = try Count.of(guess.count)
    some(Correction { row, figure: guess.figure, from: rows[row].get(guess.figure), to: count })
  })

  corrections.filter(correction => balances(correction, rows))
}

fn balances(correction: Correction, rows: [Figures]) -> Bool {
  correction.fits(rows)
    and rows[correction.row].having(correction.figure, correction.to).is_balanced()
}

// Each figure with each pair of neighboring digits exchanged. That includes a leading zero, since
// 30 that's typed as 03 is kept as 3.
fn digit_swaps(figures: Figures) -> List<Guess> {
  if figures.unexplained() == 0 { return [] }
  var guesses = List<Guess>()
  for figure in Figure.all {
    count = figures.get(figure) else continue
    for place in [1, 10, 100, 1000, 10_000] {
      if count < place { break }
      (left, right) = (count / (place * 10) % 10, count / place % 10)
      guesses.push(Guess { figure, count: count + (right - left) * 9 * place })
    }
  }

  guesses
}

// Only unused and issued ballots are counted by the pack. The unused ones are counted late at
// night, so they're the suspects unless there are too few of them to be.
fn pack_recounts(figures: Figures) -> List<Guess> {
  (some(gap), some(unused), some(issued)) =
    (figures.paper_gap(), figures.unused, figures.issued) else return []
  if gap % pack_size != 0 or gap.abs() > max_packs_missed * pack_size { return [] }
  if gap > unused { return [Guess { figure: :issued, count: issued + gap }] }
  [Guess { figure: :unused, count: unused - gap }]
}
