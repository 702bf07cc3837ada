// Counts deadlines as a clerk would, a day at a time on a wall calendar. It uses the program's
// records, but none of its functions.
import time { Date }
import ./calendar { Closing, Kinds, Schedule }
import ./counting { Method }
import ./sweep { Direction }

fn is_listed(closings: [Closing], date: Date) -> Bool {
  closings.any(each => each.days.first <= date.day_number() <= each.days.last)
}

fn is_skipped(schedule: Schedule, skips: Kinds, date: Date) -> Bool {
  if skips.weekends and schedule.weekend.any(day => Int(day) + 1 == date.weekday()) { return true }
  if skips.holidays and is_listed(schedule.holidays, date) { return true }
  skips.closures and is_listed(schedule.closures, date)
}

pub fn is_closed(schedule: Schedule, date: Date) -> Bool {
  is_skipped(schedule, Kinds { weekends: true, holidays: true, closures: true }, date)
}

// A closure is named before a holiday, and a holiday before a weekend.
pub fn why_closed(schedule: Schedule, date: Date) -> Text? {
  for closing in schedule.closures + schedule.holidays {
    if is_listed([closing], date) { return closing.name }
  }

  if is_closed(schedule, date) { "weekend" } else { none }
}

// Returns none past either end of the calendar.
fn next_date(schedule: Schedule, direction: Direction, date: Date) -> Date? {
  next = try date.plus_days(if direction is :forward { 1 } else { -1 })
  if schedule.known.first <= next.day_number() <= schedule.known.last { next } else { none }
}

fn count(schedule: Schedule, skips: Kinds, direction: Direction, start: Date, days: Int) -> Date? {
  var date = start, counted = 0
  while counted < days {
    date = try next_date(schedule, direction, date)
    if not is_skipped(schedule, skips, date) { counted += 1 }
  }

  date
}

pub fn roll(schedule: Schedule, direction: Direction, from: Date) -> Date? {
  var date = from
  while is_closed(schedule, date) { date = try next_date(schedule, direction, date) }
  date
}

// Returns the starting day, and then the day after each of the four stages. Returns none if the
// count runs off the calendar.
pub fn stops(schedule: Schedule, method: Method, start: Date, period: Int) -> List<Date>? {
  Method { rule, delivery, .. } = method
  counted = try count(schedule, rule.skips, rule.direction, start, period)
  var rolled = counted
  if rule.roll.before_delivery { rolled = try roll(schedule, rule.roll.direction, counted) }
  delivered = try count(schedule, delivery.skips, rule.direction, rolled, delivery.days)
  due = try roll(schedule, rule.roll.direction, delivered)
  found: List<Date> = [start, counted, rolled, delivered, due]
  found
}

pub fn due_date(schedule: Schedule, method: Method, start: Date, period: Int) -> Date? {
  (try stops(schedule, method, start, period))[4]
}
