import ./samples { seven_over, seven_short, sound }

test "a precinct balances when both checks come out even" {
  expect sound.is_balanced() and sound.unexplained() == 0
  expect not Figures { ..sound, unused: 374 }.is_balanced()
  expect not Figures { ..sound, check_ins: 618 }.is_balanced()
}

test "a stray ballot fails both checks, and counts once" {
  expect seven_over.paper_gap() == 7 and seven_over.voter_gap() == 7
  expect (seven_over.over(), seven_over.short(), seven_over.unexplained()) == (7, 0, 7)
  expect (seven_short.over(), seven_short.short(), seven_short.unexplained()) == (0, 7, 7)
}

test "an over in one check doesn't cancel a short in the other" {
  both = Figures { ..sound, unused: 379, check_ins: 621 }
  expect (both.over(), both.short(), both.unexplained()) == (4, 4, 8)
}

test "a blank doesn't balance, even where a 0 would" {
  expect Figures { ..sound, spoiled: 0, unused: 383 }.is_balanced()
  blank = Figures { ..sound, spoiled: none, unused: 383 }
  expect blank.paper_gap() is none and not blank.is_balanced()
}

test "the check that doesn't need the blank still counts" {
  expect Figures { ..seven_over, unused: none }.unexplained() == 7
  expect Figures { ..seven_short, check_ins: none }.unexplained() == 7
  expect Figures { ..sound, scanned: none }.unexplained() == 0
}
