fn rows_numbered(ballots: [Int], room: Size) -> List<Size> {
  numbers_for(ballots, 50, room).map(number => number.row).sorted()
}

test "just the spikes that are off the scale get numbers, if there's room" {
  expect rows_numbered([50, 51, 0, 3_999_996], 1000) == [1, 3]
  expect rows_numbered([51, 3_999_996], 30) == [0]
  expect rows_numbered([], 1000).is_empty() and rows_numbered([51], 0).is_empty()
}

test "the larger of two that would collide is kept, or else the first" {
  expect rows_numbered([0, 0, 100, 150, 0, 0], 100) == [3]
  expect rows_numbered([0, 0, 150, 150, 0, 0], 100) == [2]

  // The one in the middle isn't drawn, so the smallest needn't give way to it.
  expect rows_numbered([0, 300, 200, 100, 0, 0], 100) == [1, 3]
}

test "a number is centered on its spike, unless that would put it past an end" {
  ballots: List<Int> = [150] + List.filled(49, 0) + [150] + List.filled(48, 0) + [150]
  expect numbers_for(ballots, 50, 500).map(number => number.shift()) == [9, 0, -4]
}
