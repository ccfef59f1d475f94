// How hints are put to the clerk.
import ./county/county
import ./rules/change { Correction, Reassignment }
import ./rules/figures { Figures }
import ./rules/hints { Hint, pack_size }
import ./words

// The note beside a precinct's bar.
pub fn remark(hint: Hint) -> Str {
  match hint {
    :mix_up(move) if move.figure == :scanned and shares_scanner(move) => "wrong precinct?"
    :mix_up(move) if move.figure == :scanned => "wrong scanner?"
    :mix_up(move) if move.figure == :check_ins => "wrong poll book?"
    :mix_up(_) => "wrong box?"
    :swapped_digits(_) => "swapped digits?"
    :miscounted_packs(_) => "pack miscount?"
  }
}

fn shares_scanner(move: Reassignment) -> Bool {
  county.all[move.from].scanner == county.all[move.to].scanner
}

pub fn evidence(hint: Hint, rows: [Figures]) -> Text {
  match hint {
    :mix_up(move) => {
      pair = "Precinct {standing(move.from, rows)}, and its neighbor {standing(move.to, rows)}."
      verb = if move.count == 1 { "belongs" } else { "belong" }
      "{pair} Perhaps {words.amount_of(move.count, move.figure)} {verb} to {county.all[move.to].number}."
    }
    :swapped_digits(fix) => "Precinct {standing(fix.row, rows)}. {remedy(fix)}"
    :miscounted_packs(fix) => {
      packs = (rows[fix.row].unexplained() / pack_size).with_noun("pack", "packs")
      "Precinct {standing(fix.row, rows)}, which is {packs} of {pack_size}. {remedy(fix)}"
    }
  }
}

fn standing(row: Size, rows: [Figures]) -> Text {
  "{county.all[row].number} is {words.standing(rows[row])}"
}

fn remedy(fix: Correction) -> Text {
  count = fix.to else panic("a blank never balances")
  "It balances with {words.amount_of(count, fix.figure)} in place of {words.count(fix.from)}."
}

// What goes in the journal, unless the clerk writes something better.
pub fn reason(hint: Hint) -> Str {
  match hint {
    :mix_up(move) if move.figure == :scanned and shares_scanner(move) =>
      "Ballots were counted under the wrong precinct"
    :mix_up(move) if move.figure == :scanned => "Ballots went into the wrong scanner"
    :mix_up(move) if move.figure == :check_ins => "Voters signed a neighbor's poll book"
    :mix_up(_) => "Unused ballots were packed in a neighbor's box"
    :swapped_digits(_) => "Two digits were swapped"
    :miscounted_packs(_) => "The packs were miscounted"
  }
}
