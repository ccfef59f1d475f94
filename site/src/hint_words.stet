// How hints are put to the clerk.
import ./county/county { County }
import ./rules/change { Correction, Reassignment }
import ./rules/figures { Figures }
import ./rules/hints { Hint, pack_size }
import ./words

// The remark is the note beside a precinct's bar. The reason goes in the journal, unless the clerk
// writes something better.
pub table Kind    | remark: Str        | reason: Str {
  wrong_precinct  | "wrong precinct?"  | "Ballots were counted under the wrong precinct"
  wrong_scanner   | "wrong scanner?"   | "Ballots went into the wrong scanner"
  wrong_poll_book | "wrong poll book?" | "Voters signed a neighbor's poll book"
  wrong_box       | "wrong box?"       | "Unused ballots were packed in a neighbor's box"
  swapped_digits  | "swapped digits?"  | "Two digits were swapped"
  pack_miscount   | "pack miscount?"   | "The packs were miscounted"
}

pub fn kind_of(hint: Hint, county: County) -> Kind {
  match hint {
    :mix_up(move) if move.figure == :scanned and shares_scanner(move, county) => :wrong_precinct
    :mix_up(move) if move.figure == :scanned => :wrong_scanner
    :mix_up(move) if move.figure == :check_ins => :wrong_poll_book
    :mix_up(_) => :wrong_box
    :swapped_digits(_) => :swapped_digits
    :miscounted_packs(_) => :pack_miscount
  }
}

fn shares_scanner(move: Reassignment, county: County) -> Bool {
  county.precincts[move.from].scanner == county.precincts[move.to].scanner
}

pub fn evidence(hint: Hint, rows: [Figures], county: County) -> Text {
  match hint {
    :mix_up(move) => {
      pair = "Precinct {standing(move.from, rows, county)}, and its neighbor {standing(move.to, rows, county)}."
      verb = if move.count == 1 { "belongs" } else { "belong" }
      "{pair} Perhaps {words.amount_of(move.count, move.figure)} {verb} to {county.name_of(move.to)}."
    }
    :swapped_digits(fix) => "Precinct {standing(fix.row, rows, county)}. {remedy(fix)}"
    :miscounted_packs(fix) => {
      packs = (rows[fix.row].unexplained() / pack_size).with_noun("pack", "packs")
      "Precinct {standing(fix.row, rows, county)}, which is {packs} of {pack_size}. {remedy(fix)}"
    }
  }
}

fn standing(row: Size, rows: [Figures], county: County) -> Text {
  "{county.name_of(row)} is {words.standing(rows[row])}"
}

fn remedy(fix: Correction) -> Text {
  count = fix.to else panic("a blank never balances")
  "It balances with {words.amount_of(count, fix.figure)} in place of {words.count(fix.from)}."
}
