import ./samples { seven_over, seven_short, sound }

const blank = Figures { ..sound, unused: none }

test "seven over and seven short are fourteen unexplained" {
  tally = Tally.of([seven_over, sound, seven_short])
  expect tally == Tally {
    precincts: 3,
    balanced: 1,
    off: 2,
    incomplete: 0,
    over: 7,
    short: 7,
    unexplained: 14,
  }

  expect verdict_on([seven_over, seven_short]) == :unexplained
}

test "a precinct can be both off and incomplete" {
  tally = Tally.of([Figures { ..seven_over, unused: none }, blank])
  expect tally
    == Tally { precincts: 2, balanced: 0, off: 1, incomplete: 2, over: 7, short: 0, unexplained: 7 }
}

test "one blank holds up the verdict" {
  expect verdict_on([sound, blank]) == :incomplete
  expect verdict_on([sound, sound]) == :reconciled
}

test "a column with a blank has only a floor" {
  expect column_total([sound, blank], :unused) == :at_least(375)
  expect column_total([sound, blank], :scanned) == :exactly(1224)
}

test "each column has its own total" {
  other = Figures {
    issued: 500,
    scanned: 300,
    spoiled: 20,
    provisional: 1,
    unused: 179,
    check_ins: 301,
  }

  expect Figure.all.map(figure => column_total([sound, other], figure))
    == [1500, 912, 28, 6, 554, 918].map(total => ColumnTotal.exactly(total))
}

test "a column of no precincts is 0, and a column of blanks isn't" {
  expect column_total([], :unused) == :exactly(0)
  expect column_total([blank, blank], :unused) == :at_least(0)
}
