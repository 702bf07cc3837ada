import ./fixtures { january, stormy_january }

expect "{date_of(min_day)} {date_of(max_day)}" == "0000-01-01 9999-12-31"

test "a day has its date's weekday" (day: Day) {
  expect Int(weekday_of(day)) + 1 == date_of(day).weekday()
  expect day_of(date_of(day)) == day
}

test "closed days are listed by kind" {
  calendar = Calendar(stormy_january())
  expect calendar.closed_days(Kinds {}).is_empty()
  expect calendar.closed_days(Kinds { holidays: true }) == [january(18)]
  expect calendar.closed_days(Kinds { closures: true }) == [12, 13].map(january)
  expect calendar.closed_days(all_kinds)
    == [2, 3, 9, 10, 12, 13, 16, 17, 18, 23, 24, 30, 31].map(january)
}

test "closures may overlap, come in any order and reach outside the known days" {
  spans: List<(Day, Day)> = [
    (january(30), max_day),
    (january(2), january(3)),
    (min_day, january(2)),
    (0, 9),
  ]
  closures = spans.map(((first, last)) => Closing { name: "Flood", days: Span { first, last } })
  calendar = Calendar(Schedule { ..stormy_january(), closures })
  expect calendar.closed_days(Kinds { closures: true }) == [1, 2, 3, 30, 31].map(january)
}

test "a closed day has a reason" {
  schedule = stormy_january()
  expect schedule.why_closed(january(13)) == "Storm"
  expect schedule.why_closed(january(14)) is none
  expect schedule.why_closed(january(17)) == "weekend"
  expect schedule.why_closed(january(18)) == "King Day"
}
