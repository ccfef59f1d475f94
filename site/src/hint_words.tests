import ./county/larkin
import ./rules/change { Reassignment }
import ./rules/figures { Figure }

test "a mix-up blames the scanner just when scanned ballots had another one to go into" {
  for from, giver in larkin.sample.precincts {
    for to, taker in larkin.sample.precincts {
      if from == to or giver.place != taker.place { continue }
      for figure in [Figure.scanned, :unused, :check_ins] {
        hint = Hint.mix_up(Reassignment { from, to, figure, count: 9 })
        is_shared = giver.scanner == taker.scanner
        kind = kind_of(hint, larkin.sample)
        for text in [kind.remark, kind.reason] {
          expect text.contains("wrong scanner") == (figure == :scanned and not is_shared)
          expect text.contains("wrong precinct") == (figure == :scanned and is_shared)
        }
      }
    }
  }
}
