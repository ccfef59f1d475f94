// How hints are put to the clerk.
import ./rules/hints { Hint }

// The note beside a precinct's bar.
pub fn remark(hint: Hint) -> Str {
  match hint {
    :mix_up(move) if move.figure == :scanned => "wrong scanner?"
    :mix_up(move) if move.figure == :check_ins => "wrong poll book?"
    :mix_up(_) => "wrong box?"
    :swapped_digits(_) => "swapped digits?"
    :miscounted_packs(_) => "pack miscount?"
  }
}
