// The vector loops. They count many periods at once, one in each lane.
//
// A lane starts with the day on which its period would end if no day were skipped. The skipped days
// are then visited in the direction of the count, and each one that a period has reached pushes its
// end one day further. So a step is two comparisons and a choice, and has no branch or lookup.
import ./calendar { Day, is_listed, is_rising, max_day, min_day }

part proofs/sweep

pub table Direction | step: i32 {
  forward           | 1
  backward          | -1
}

// No two dates are further apart than this.
pub type Period = i32 where 0 <= it <= max_day - min_day

// Each step waits for the one before it, so the lanes have to span several vectors to keep a core
// busy. But a batch has only a few dozen counts for each method, and spare lanes cost as much as
// any.
pub const lanes = 64
pub type Lanes = [i32; lanes]

// The day that's reached by counting one day at a time. The start isn't counted, and nor are the
// `skipped` days.
pub spec fn counted_singly(skipped: [Day], direction: Direction, start: Int, days: Int) -> Int {
  decreases max(days, 0) + max(max_day - along(direction, start), 0)
  claim along(direction, start) <= along(direction, result)
  claim along(direction, result) <= max(along(direction, start), max_day) + max(days, 0)
  claim if days > 0 { not is_listed(skipped, result) }

  if days <= 0 { return start }
  next = start + along(direction, 1)
  counted_singly(skipped, direction, next, if is_listed(skipped, next) { days } else { days - 1 })
}

// The first day that isn't `closed`, starting with `day` itself.
pub spec fn rolled_singly(closed: [Day], direction: Direction, day: Int) -> Int {
  decreases max(max_day + 1 - along(direction, day), 0)
  claim result == counted_singly(closed, direction, day - along(direction, 1), 1)

  if is_listed(closed, day) {
    rolled_singly(closed, direction, day + along(direction, 1))
  } else {
    day
  }
}

// Measures days in the direction of a count.
pub spec fn along(direction: Direction, days: Int) -> Int {
  if direction is :forward { days } else { -days }
}

// A count may begin outside the calendar, where its last stage ended. From within this many days of
// 1970, no lane wraps around.
const max_start = 1 << 26

pub inline fn count_days(
  skipped: [Day],
  direction: Direction,
  starts: Lanes,
  periods: Lanes,
) -> Lanes {
  proved require can_count(skipped, starts, periods)
  claim every k in 0..lanes {
    result[k] == counted_singly(skipped, direction, starts[k], periods[k])
  }

  match direction {
    :forward => count_forward(skipped, starts, periods)
    :backward => count_backward(skipped, starts, periods)
  }
}

pub spec fn can_count(skipped: [Day], starts: Lanes, periods: Lanes) -> Bool {
  is_rising(skipped) and every k in 0..lanes {
    -max_start <= starts[k] <= max_start and 0 <= periods[k] <= max_day - min_day
  }
}

// To roll a day is to count one open day from the day behind it.
pub inline fn roll_days(closed: [Day], direction: Direction, days: Lanes) -> Lanes {
  proved require is_rising(closed) and every k in 0..lanes { -max_start < days[k] < max_start }
  claim every k in 0..lanes { result[k] == rolled_singly(closed, direction, days[k]) }

  var behind = days
  for k in 0..lanes { behind[k] -%= direction.step }
  count_days(closed, direction, behind, [1; lanes])
}

simd fn count_forward(skipped: [Day], starts: Lanes, periods: Lanes) -> Lanes {
  proved require can_count(skipped, starts, periods)
  claim every k in 0..lanes {
    result[k] == counted_singly(skipped, :forward, starts[k], periods[k])
  }

  var ends = starts
  for k in 0..lanes { ends[k] +%= periods[k] }

  // No lane is ever past `furthest`, so the days beyond it needn't be visited.
  var furthest = latest(ends)
  nearest = earliest(starts)
  spec var visited: Int = nearest
  for at in skipped.partition_point(each => each <= nearest)..skipped.size {
    invariant every i in 0..skipped.size { (i < at) == (skipped[i] <= visited) }
    invariant nearest <= visited <= max_start and furthest <= 3 * max_start + visited
    invariant every k in 0..lanes { ends[k] <= furthest }

    // Each end already allows for the days that have been visited.
    invariant every k in 0..lanes {
      is_on_track(skipped, :forward, starts[k], periods[k], visited, ends[k])
    }

    day = skipped[at]
    if day > furthest { break }
    spec before = ends
    for k in 0..lanes {
      ends[k] +%= if (starts[k] < day) & (day <= ends[k]) { 1 } else { 0 }
    }

    furthest +%= 1
    proof row_visits(skipped, :forward, starts, periods, visited, day, before, ends)
    spec visited = day
  }

  proof row_arrives(skipped, :forward, starts, periods, visited, furthest, ends)
  ends
}

simd fn count_backward(skipped: [Day], starts: Lanes, periods: Lanes) -> Lanes {
  proved require can_count(skipped, starts, periods)
  claim every k in 0..lanes {
    result[k] == counted_singly(skipped, :backward, starts[k], periods[k])
  }

  var ends = starts
  for k in 0..lanes { ends[k] -%= periods[k] }

  var furthest = earliest(ends)
  nearest = latest(starts)
  spec var visited: Int = nearest
  for at in reverse 0..skipped.partition_point(each => each < nearest) {
    invariant every i in 0..skipped.size { (i < at) == (skipped[i] < visited) }
    invariant -max_start <= visited <= nearest and furthest >= visited - 3 * max_start
    invariant every k in 0..lanes { ends[k] >= furthest }

    // Each end already allows for the days that have been visited.
    invariant every k in 0..lanes {
      is_on_track(skipped, :backward, starts[k], periods[k], visited, ends[k])
    }

    day = skipped[at]
    if day < furthest { break }
    spec before = ends
    for k in 0..lanes {
      ends[k] -%= if (ends[k] <= day) & (day < starts[k]) { 1 } else { 0 }
    }

    furthest -%= 1
    proof row_visits(skipped, :backward, starts, periods, visited, day, before, ends)
    spec visited = day
  }

  proof row_arrives(skipped, :backward, starts, periods, visited, furthest, ends)
  ends
}

inline fn earliest(days: Lanes) -> i32 {
  claim days.has(result) and every day in days { result <= day }

  var least = days[0]
  for k in 0..lanes { least = min(least, days[k]) }
  least
}

inline fn latest(days: Lanes) -> i32 {
  claim days.has(result) and every day in days { day <= result }

  var greatest = days[0]
  for k in 0..lanes { greatest = max(greatest, days[k]) }
  greatest
}
