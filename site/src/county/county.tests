import ../rules/hints

test "there are 288 precincts in 48 halls" {
  expect all.size == 288 and Set.of(halls).size == 48
  expect all[123]
    == Precinct { number: 224, place: "Heron Lake Pavilion", style: "F", scanner: "21B" }
}

test "every mistake shows, and nothing else does" {
  for row, precinct in all {
    expect (precinct.number, reported[row].is_balanced())
      == (precinct.number, mistakes_at(precinct.number).is_empty())
  }
}

test "every mistake can be traced, by a hint, a log or a pattern" {
  found = hints.find(reported, halls)
  for row, precinct in all {
    is_in_pattern = precinct.scanner == "21B" or precinct.style == "M"
    if reported[row].is_balanced() {
      expect not is_in_pattern
      continue
    }

    is_hinted =
      found.any(hint => hint.change().applied_to(reported)[row] == true_figures(precinct.number))
    expect is_hinted or is_in_pattern or not log_of(row).is_empty()
  }
}

test "every precinct reports that it was issued whole packs" {
  expect reported.all(figures => figures.issued is some(count) and count % hints.pack_size == 0)
}
