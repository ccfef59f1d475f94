// Which of the chart's numbers are drawn, and where. Distances are in tenths of the type's size,
// from the left end of the plot, which is `room` wide.

const character_width = 6
const least_gap = 5

// `spike` is where its precinct's spike stands.
pub data Number { row: Size, ballots: Int, spike: Int, left: Int, right: Int }

// The numbers for one side of the chart. `ballots` has every precinct's, in order.
pub fn numbers_for(ballots: [Int], full_scale: Int, room: Size) -> List<Number> {
  claim every number in result {
    ballots.get(number.row) == number.ballots
      and 0 <= number.left <= number.spike <= number.right <= room
  }

  claim every one in result {
    every other in result { one == other or are_apart(one, other) }
  }

  // The largest is always drawn, unless it's wider than the whole plot.
  claim every amount in ballots {
    amount <= full_scale
      or width_of(amount) > room
      or any number in result { number.ballots >= amount }
  }

  var wanted = List<Number>()
  for row, amount in ballots {
    if amount <= full_scale { continue }
    width = width_of(amount)
    if width > room { continue }
    spike = row * room / ballots.size
    left = (spike - width / 2).clamp(0, room - width)
    wanted.push(Number { row, ballots: amount, spike, left, right: left + width })
  }

  without_collisions(wanted)
}

// How far its middle is from its spike. That's 0, except near either end of the plot.
pub fn Number.shift(self) -> Int { (@left + @right) / 2 - @spike }

fn width_of(ballots: Int) -> Int { ballots.with_commas().size * character_width }

fn are_apart(one: Number, other: Number) -> Bool {
  one.right + least_gap <= other.left or other.right + least_gap <= one.left
}

fn without_collisions(wanted: [Number]) -> List<Number> {
  claim every number in result { wanted.has(number) }
  claim every one in result {
    every other in result { one == other or are_apart(one, other) }
  }

  // A number gives way only to one that's drawn, and is at least as large.
  claim every number in wanted {
    result.has(number) or any kept in result {
      kept.ballots >= number.ballots and not are_apart(kept, number)
    }
  }

  largest_first = wanted.sorted_by(it => -it.ballots)
  var drawn = List<Number>()
  for at, number in largest_first {
    invariant every kept in drawn { largest_first[..at].has(kept) }
    invariant every done in largest_first[..at] {
      drawn.has(done)
        or any kept in drawn { kept.ballots >= done.ballots and not are_apart(kept, done) }
    }

    if drawn.all(kept => are_apart(kept, number)) { drawn.push(number) }
  }

  drawn
}
