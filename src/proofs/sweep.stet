// Why a sweep over the skipped days gives the same answer as counting singly.
part of sweep

// No skipped day lies after `from`, as far as `to`.
spec fn is_clear(skipped: [Day], direction: Direction, from: Int, to: Int) -> Bool {
  every day in skipped {
    not along(direction, from) < along(direction, day) <= along(direction, to)
  }
}

spec fn held_between(start: Int, end: Int, day: Int) -> Int {
  max(min(start, end), min(day, max(start, end)))
}

// A lane's `end` allows for every skipped day as far as `visited`. So someone who had counted
// singly to there would have just the days from there to `end` left to count.
spec fn is_on_track(
  skipped: [Day],
  direction: Direction,
  start: Int,
  period: Int,
  visited: Int,
  end: Int,
) -> Bool {
  reached = held_between(start, end, visited)
  along(direction, start) <= along(direction, end)
    and counted_singly(skipped, direction, start, period)
      == counted_singly(skipped, direction, reached, along(direction, end - reached))
}

proof fn clear_days_all_count(skipped: [Day], direction: Direction, from: Int, to: Int, days: Int) {
  require is_clear(skipped, direction, from, to), 0 <= along(direction, to - from) <= days
  decreases days
  claim counted_singly(skipped, direction, from, days)
    == counted_singly(skipped, direction, to, days - along(direction, to - from))

  if from != to {
    clear_days_all_count(skipped, direction, from + along(direction, 1), to, days - 1)
  }
}

spec fn pushed(direction: Direction, start: Int, end: Int, day: Int) -> Int {
  is_reached = along(direction, start) < along(direction, day) <= along(direction, end)
  if is_reached { end + along(direction, 1) } else { end }
}

spec fn is_next(skipped: [Day], direction: Direction, visited: Int, day: Int) -> Bool {
  is_listed(skipped, day)
    and along(direction, visited) < along(direction, day)
    and is_clear(skipped, direction, visited, day - along(direction, 1))
}

proof fn lane_visits(
  skipped: [Day],
  direction: Direction,
  start: Int,
  period: Int,
  visited: Int,
  day: Int,
  end: Int,
) {
  require is_next(skipped, direction, visited, day)
  require is_on_track(skipped, direction, start, period, visited, end)
  claim is_on_track(skipped, direction, start, period, day, pushed(direction, start, end, day))

  from = held_between(start, end, visited)
  to = held_between(start, end, day - along(direction, 1))
  clear_days_all_count(skipped, direction, from, to, along(direction, end - from))
}

proof fn row_visits(
  skipped: [Day],
  direction: Direction,
  starts: Lanes,
  periods: Lanes,
  visited: Int,
  day: Int,
  before: Lanes,
  ends: Lanes,
) {
  require is_next(skipped, direction, visited, day)
  require every k in 0..lanes {
    is_on_track(skipped, direction, starts[k], periods[k], visited, before[k])
  }

  require every k in 0..lanes { ends[k] == pushed(direction, starts[k], before[k], day) }
  claim every k in 0..lanes {
    is_on_track(skipped, direction, starts[k], periods[k], day, ends[k])
  } by {
    lane_visits(skipped, direction, starts[k], periods[k], visited, day, before[k])
  }
}

proof fn row_arrives(
  skipped: [Day],
  direction: Direction,
  starts: Lanes,
  periods: Lanes,
  visited: Int,
  furthest: Int,
  ends: Lanes,
) {
  require is_clear(skipped, direction, visited, furthest)
  require every k in 0..lanes { along(direction, ends[k]) <= along(direction, furthest) }
  require every k in 0..lanes {
    is_on_track(skipped, direction, starts[k], periods[k], visited, ends[k])
  }

  claim every k in 0..lanes {
    ends[k] == counted_singly(skipped, direction, starts[k], periods[k])
  } by {
    from = held_between(starts[k], ends[k], visited)
    clear_days_all_count(skipped, direction, from, ends[k], along(direction, ends[k] - from))
  }
}

pub proof fn roll_passes_no_open_day(closed: [Day], from: Int) {
  decreases max(max_day + 1 - from, 0)
  claim every day in from..rolled_singly(closed, :forward, from) { is_listed(closed, day) }

  if is_listed(closed, from) { roll_passes_no_open_day(closed, from + 1) }
}
