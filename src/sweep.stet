// The vector loops. They count many periods at once, one in each lane.
//
// A lane starts with the day on which its period would end if no day were skipped. The skipped days
// are then visited in the direction of the count, and each one that a period has reached pushes its
// end one day further. So a step is two comparisons and a choice, and has no branch or lookup.
import ./calendar { Day, max_day, min_day }

pub table Direction | step: i32 {
  forward           | 1
  backward          | -1
}

// No two dates are further apart than this.
pub type Period = i32 where 0 <= it <= max_day - min_day

// Each step waits for the one before it, so a row has to span several vectors to keep a core busy.
// 128 lanes ran two to four times as fast as 32, and 256 were slower again.
pub const lanes = 128
pub type Row = [i32; lanes]

// Counts each lane's period from its start, leaving out the start itself and the `skipped` days,
// which are in rising order. Days are under 2^22 and periods too, so no sum here comes near
// wrapping.
pub inline fn count_days(skipped: [Day], direction: Direction, starts: Row, periods: Row) -> Row {
  match direction {
    :forward => count_forward(skipped, starts, periods)
    :backward => count_backward(skipped, starts, periods)
  }
}

// Moves each lane that's on a `closed` day to the next open one. That's the same as counting one
// open day from the day behind it.
pub inline fn roll_days(closed: [Day], direction: Direction, days: Row) -> Row {
  var behind = days
  for k in 0..lanes { behind[k] -%= direction.step }
  count_days(closed, direction, behind, [1; lanes])
}

simd fn count_forward(skipped: [Day], starts: Row, periods: Row) -> Row {
  var ends = starts
  for k in 0..lanes { ends[k] +%= periods[k] }

  // No lane is ever past `furthest`, so the days beyond it needn't be visited.
  var furthest = latest(ends)
  nearest = earliest(starts)
  for day in skipped[skipped.partition_point(each => each <= nearest)..] {
    if day > furthest { break }
    for k in 0..lanes {
      ends[k] +%= if (starts[k] < day) & (day <= ends[k]) { 1 } else { 0 }
    }

    furthest +%= 1
  }

  ends
}

simd fn count_backward(skipped: [Day], starts: Row, periods: Row) -> Row {
  var ends = starts
  for k in 0..lanes { ends[k] -%= periods[k] }

  var furthest = earliest(ends)
  nearest = latest(starts)
  for day in reverse skipped[..skipped.partition_point(each => each < nearest)] {
    if day < furthest { break }
    for k in 0..lanes {
      ends[k] -%= if (ends[k] <= day) & (day < starts[k]) { 1 } else { 0 }
    }

    furthest -%= 1
  }

  ends
}

inline fn earliest(days: Row) -> i32 {
  var least = days[0]
  for k in 0..lanes { least = min(least, days[k]) }
  least
}

inline fn latest(days: Row) -> i32 {
  var greatest = days[0]
  for k in 0..lanes { greatest = max(greatest, days[k]) }
  greatest
}
