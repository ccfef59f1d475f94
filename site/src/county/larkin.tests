import ../rules/hints
import ./county { Precinct }

test "there are 288 precincts in 48 halls" {
  expect sample.precincts.size == 288 and Set.of(sample.halls()).size == 48
  expect sample.precincts[123] == Precinct {
    name: "224",
    place: "Heron Lake Pavilion",
    style: "F",
    scanner: "21B",
    log: log_of(224),
  }
}

test "every mistake shows, and nothing else does" {
  for row, precinct in sample.precincts {
    expect (precinct.name, reported[row].is_balanced())
      == (precinct.name, mistakes_at(first_number + row).is_empty())
  }
}

test "every mistake can be traced, by a hint, a log or a pattern" {
  found = hints.find(reported, sample.halls())
  for row, precinct in sample.precincts {
    is_in_pattern = precinct.scanner == "21B" or precinct.style == "M"
    if reported[row].is_balanced() {
      expect not is_in_pattern
      continue
    }

    is_hinted =
      found.any(hint => hint.change().applied_to(reported)[row] == true_figures(first_number + row))
    expect is_hinted or is_in_pattern or not precinct.log.is_empty()
  }
}

test "every precinct reports that it was issued whole packs" {
  expect reported.all(figures => figures.issued is some(count) and count % hints.pack_size == 0)
}
