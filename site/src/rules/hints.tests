import ./samples { seven_over, seven_short, sound }

fn in_one_hall(rows: [Figures]) -> List<Hint> { find(rows, rows.map(_ => Text("Grange"))) }

fn moved(from: Size, to: Size, figure: Figure, count: Count) -> Hint {
  :mix_up(Reassignment { from, to, figure, count })
}

fn fix(figure: Figure, from: Count, to: Count) -> Correction {
  Correction { row: 0, figure, from, to }
}

test "neighbors over and short by the same amount suggest the wrong scanner" {
  expect in_one_hall([seven_short, sound, seven_over]) == [moved(2, 0, :scanned, 7)]
}

test "there's no mix-up between halls, or between different amounts" {
  expect find([seven_over, seven_short], ["Grange", "Armory"]).is_empty()
  expect in_one_hall([seven_over, Figures { ..sound, scanned: 606 }]).is_empty()
  expect in_one_hall([seven_over, seven_over]).is_empty()
}

test "a precinct that's both over and short isn't paired with itself" {
  expect in_one_hall([Figures { ..sound, unused: 379, check_ins: 621 }]).is_empty()
}

test "if two neighbors match, both are offered" {
  expect in_one_hall([seven_over, seven_short, seven_short])
    == [moved(0, 1, :scanned, 7), moved(0, 2, :scanned, 7)]
}

test "every pair is offered, even from the two ends of the list" {
  rows = [seven_short, seven_over, seven_over, seven_short, seven_over]
  expect find(rows, ["Grange", "Armory", "Grange", "Armory", "Grange"])
    == [moved(1, 3, :scanned, 7), moved(2, 0, :scanned, 7), moved(4, 0, :scanned, 7)]
}

test "if only one check is off, it isn't the scanner" {
  expect in_one_hall([Figures { ..sound, unused: 378 }, Figures { ..sound, unused: 372 }])
    == [moved(0, 1, :unused, 3)]
  expect in_one_hall([Figures { ..sound, check_ins: 620 }, Figures { ..sound, check_ins: 614 }])
    == [moved(0, 1, :check_ins, 3)]
}

test "a second mistake, or a blank, doesn't hide a mix-up" {
  neighbor = each(Figures { ..seven_short, unused: 377 }, Figures { ..seven_short, unused: none })
  expect in_one_hall([seven_over, neighbor]) == [moved(0, 1, :scanned, 7)]
}

type Gap = Int where -3 <= it <= 3

fn off_by(paper: Gap, voters: Gap) -> Figures {
  Figures { ..sound, unused: 375 + paper, check_ins: 617 - voters }
}

test "of the moves that help both precincts, the first that explains the most is hinted" {
  set_time_limit(120s)
  gaps: List<Gap> = [-3, -2, -1, 0, 1, 2, 3]
  precincts = gaps.flat_map(paper => gaps.map(voters => off_by(paper, voters)))
  for over in precincts.filter(it => it.over() > 0) {
    for short in precincts.filter(it => it.short() == over.over()) {
      count = Count(over.over())
      moves = [
        moved(0, 1, :scanned, count),
        moved(0, 1, :unused, count),
        moved(1, 0, :check_ins, count),
      ]
      var best = List<Hint>(), least = Int.max_value()
      for move in moves {
        left = move.change().applied_to([over, short]).map(it => it.unexplained())
        if left[0] < over.unexplained() and left[1] < short.unexplained() and left.sum() < least {
          best = [move]
          least = left.sum()
        }
      }

      expect in_one_hall([over, short]).filter(hint => moves.has(hint)) == best
    }
  }
}

test "swapped digits are found in the figure that the two checks point to" {
  expect in_one_hall([Figures { ..sound, scanned: 621 }])
    == [:swapped_digits(fix(:scanned, 621, 612))]
  expect in_one_hall([Figures { ..sound, check_ins: 167 }])
    == [:swapped_digits(fix(:check_ins, 167, 617))]
}

test "a swap can leave a leading zero" {
  expect in_one_hall([Figures { ..sound, spoiled: 3, unused: 353 }])
    == [:swapped_digits(fix(:spoiled, 3, 30))]
}

test "any swap of neighboring digits is found" (unused: u16, place: u8) {
  var digits = "{unused}".into_bytes()
  if digits.size < 2 { return }
  at = Int(place) % (digits.size - 1)
  digits.swap(at, at + 1)
  typed = Count(digits.utf8_lossy().to_int() else panic("those are digits"))
  if typed == unused { return }
  figures = Figures { ..sound, issued: 625 + Int(unused), unused: typed }
  expect in_one_hall([figures]).has(:swapped_digits(fix(:unused, typed, unused)))
}

// Four of these add up to a count.
type Part = Int where 0 <= it <= 249_999

fn balanced_with(scanned: Part, spoiled: Part, provisional: Part, unused: Part) -> Figures {
  issued = scanned + spoiled + provisional + unused
  Figures { issued, scanned, spoiled, provisional, unused, check_ins: scanned + provisional }
}

test "every swap is found, in every figure and at every length" (
  a: Part,
  b: Part,
  c: Part,
  d: Part,
) {
  truth = balanced_with(a, b, c, d)
  for figure in Figure.all {
    count = truth.get(figure) else panic("none is blank")
    for at in 1.."{count}".size {
      var digits = "{count}".into_bytes()
      digits.swap(at - 1, at)
      typed = Count(digits.utf8_lossy().to_int() else panic("those are digits"))
      hints = in_one_hall([truth.having(figure, typed)])
      expect hints.has(:swapped_digits(fix(figure, typed, count))) == (typed != count)
    }
  }
}

test "every miscount of up to three unused packs is found" (
  a: Part,
  b: Part,
  c: Part,
  unused: Part,
) {
  for packs in [-3, -2, -1, 1, 2, 3] {
    counted = Count.of(unused + packs * 50) else continue
    figures = Figures { ..balanced_with(a, b, c, unused), unused: counted }
    expect in_one_hall([figures]).has(:miscounted_packs(fix(:unused, counted, unused)))
  }
}

test "paper that's off by up to three whole packs suggests a miscount" {
  unused = Count(each(225, 325, 425, 525))
  expect in_one_hall([Figures { ..sound, unused }])
    == [:miscounted_packs(fix(:unused, unused, 375))]
  expect in_one_hall([Figures { ..sound, unused: Count(each(175, 326, 575)) }]).is_empty()
}

test "with too few unused ballots to blame, it's the packs issued" {
  expect in_one_hall([Figures { ..sound, issued: 600, unused: 25 }])
    == [:miscounted_packs(fix(:issued, 600, 650))]
}

test "fifty too many scanned ballots aren't a pack" {
  expect in_one_hall([Figures { ..sound, scanned: 662 }]).is_empty()
}

test "no hint fills in a blank" {
  expect in_one_hall([sound.having(each(Figure.unused, Figure.scanned), none)]).is_empty()
}
