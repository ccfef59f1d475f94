import ./samples { seven_over, seven_short, sound }

const move_seven = Reassignment { from: 0, to: 1, figure: :scanned, count: 7 }
const fix_scanned = Correction { row: 0, figure: :scanned, from: 619, to: 612 }

test "a reassignment takes from one precinct what it gives to the other" {
  expect Change.reassign(move_seven).applied_to([seven_over, seven_short]) == [sound, sound]
}

test "a reassignment says what stands in its way" {
  pair = [sound, sound]
  expect Reassignment { ..move_seven, count: 612 }.obstacle(pair) is none
  expect Reassignment { ..move_seven, count: 613 }.obstacle(pair) == :too_few
  expect Reassignment { ..move_seven, count: 0 }.obstacle(pair) == :nothing_to_move
  expect Reassignment { ..move_seven, to: 0 }.obstacle(pair) == :same_precinct
  expect Reassignment { ..move_seven, to: 2 }.obstacle(pair) == :unknown_precinct
  expect move_seven.obstacle([sound, Figures { ..sound, scanned: 999_993 }]) == :too_many
}

test "ballots can't be moved into a blank, or out of one" {
  blank = Figures { ..sound, scanned: none }
  expect move_seven.obstacle([sound, blank]) == :blank
  expect move_seven.obstacle([blank, sound]) == :blank
}

test "a zero isn't a blank, and a blank in another column is no obstacle" {
  rows = [Figures { ..sound, scanned: 7 }, Figures { ..sound, scanned: 0, unused: none }]
  expect Change.reassign(move_seven).applied_to(rows)
    == [Figures { ..sound, scanned: 0 }, Figures { ..sound, scanned: 7, unused: none }]
}

test "several corrections are made together" {
  erase = Correction { row: 0, figure: :spoiled, from: 8, to: none }
  change = Change.correct([fix_scanned, erase])
  expect change.applied_to([seven_over, sound]) == [Figures { ..sound, spoiled: none }, sound]
  expect change.rows() == [0]
}

test "a correction has to change the figure that the clerk saw" {
  expect fix_scanned.fits([seven_over])
  expect not fix_scanned.fits([seven_short])
  expect not fix_scanned.fits([])
  expect not Correction { ..fix_scanned, to: 619 }.fits([seven_over])
  expect not Change.correct([]).fits([sound])
}
