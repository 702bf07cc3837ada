fn count_singly(skipped: [Day], direction: Direction, start: i32, period: i32) -> i32 {
  var day = start, left = period
  while left > 0 {
    day += if direction is :forward { 1 } else { -1 }
    if not skipped.any(each => each == day) { left -= 1 }
  }

  day
}

// With so few days, runs of skipped days are common.
type NearDay = i32 where -20 <= it <= 20
type ShortPeriod = i32 where 0 <= it <= 30

test "each lane counts as one person would" (
  days: List<NearDay>,
  direction: Direction,
  counts: [(NearDay, ShortPeriod); lanes],
) {
  var skipped: List<Day> = days.sorted().map(day => Day(day))
  skipped.dedup()
  var starts: Lanes = [0; lanes], periods: Lanes = [0; lanes]
  for k in 0..lanes { (starts[k], periods[k]) = counts[k] }

  ends = count_days(skipped, direction, starts, periods)
  for k in 0..lanes {
    expect ends[k] == count_singly(skipped, direction, starts[k], periods[k])
  }
}

// When the lanes are all alike, the sweep visits the fewest days.
test "every way to close six days, from every start" {
  direction = each(Direction.all)
  for pattern in 0..64 {
    var skipped = List<Day>()
    for day in 0..6 {
      if (pattern >> day) % 2 == 1 { skipped.push(i32(day)) }
    }

    for start in -1..7 {
      for period in 0..4 {
        ends = count_days(skipped, direction, [i32(start); lanes], [i32(period); lanes])
        expect ends == [count_singly(skipped, direction, i32(start), i32(period)); lanes]
      }
    }
  }
}

test "a closed day rolls past its whole run, and an open day stays" {
  closed: List<Day> = [1, 2, 3, 5]
  var days: Lanes = [0; lanes]
  for k in 0..lanes { days[k] = i32(k) }
  expect roll_days(closed, :forward, days)[..7] == [0, 4, 4, 4, 4, 6, 6]
  expect roll_days(closed, :backward, days)[..7] == [0, 0, 0, 0, 4, 4, 6]
}

test "the longest period doesn't wrap" {
  longest = i32(max_day - min_day)
  expect count_days([], :forward, [max_day; lanes], [longest; lanes])[0] == max_day + longest
  expect count_days([], :backward, [min_day; lanes], [longest; lanes])[0] == min_day - longest
}
