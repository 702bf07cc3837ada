// Which days the court is closed, and why.
import time

// Days since 1970-01-01, for the years 0 to 9999. It's 32 bits wide to suit a vector's lanes.
pub type Day = i32 where min_day <= it <= max_day
pub const min_day = -719_528
pub const max_day = 2_932_896

pub fn day_of(date: time.Date) -> Day {
  // A date is printed as it was read.
  claim date_of(result) == date

  i32(date.day_number())
}

pub fn date_of(day: Day) -> time.Date { time.Date.from_day_number(day) }

pub table Weekday | title: Str {
  monday          | "Monday"
  tuesday         | "Tuesday"
  wednesday       | "Wednesday"
  thursday        | "Thursday"
  friday          | "Friday"
  saturday        | "Saturday"
  sunday          | "Sunday"
}

// Whether a date is on this day of the week, by the standard library's calendar.
pub spec fn falls_on(date: time.Date, weekday: Weekday) -> Bool {
  date.weekday() == match weekday {
    :monday => 1
    :tuesday => 2
    :wednesday => 3
    :thursday => 4
    :friday => 5
    :saturday => 6
    :sunday => 7
  }
}

// Day 0 was a Thursday.
pub fn weekday_of(day: Day) -> Weekday {
  claim falls_on(date_of(day), result)

  Weekday.all[(Int(day) + 3).floor_mod(7)]
}

// A run of days, with both of its ends.
pub data Span { first: Day, last: Day } where first <= last

pub fn Span.has(self, day: i32) -> Bool { @first <= day <= @last }

// A holiday or a closure.
pub data Closing { name: Text, days: Span }

// What the clerks supply. Nothing is known about a day outside `known`.
pub data Schedule {
  known: Span,
  weekend: List<Weekday>,
  holidays: List<Closing>,
  closures: List<Closing>,
}

// Returns the name of what closes the court on this day, or none if it's open.
pub fn Schedule.why_closed(self, day: Day) -> Str? {
  claim (result is not none) == is_closed(self, all_kinds, day)

  if @closures.first_where(each => each.days.has(day)) is some(closure) { return closure.name }
  if @holidays.first_where(each => each.days.has(day)) is some(holiday) { return holiday.name }
  if @weekend.has(weekday_of(day)) { "weekend" } else { none }
}

// A set of the reasons for which a day can be closed.
pub data Kinds { weekends: Bool = false, holidays: Bool = false, closures: Bool = false }

pub const all_kinds = Kinds { weekends: true, holidays: true, closures: true }
const kind_sets = 8

fn Kinds.overlaps(self, other: Kinds) -> Bool {
  (@weekends & other.weekends) | (@holidays & other.holidays) | (@closures & other.closures)
}

fn Kinds.slot(self) -> Int { Int(@weekends) + 2 * Int(@holidays) + 4 * Int(@closures) }

fn kinds_in_slot(slot: Int) -> Kinds {
  Kinds { weekends: slot % 2 == 1, holidays: slot / 2 % 2 == 1, closures: slot / 4 == 1 }
}

pub spec fn is_rising(days: [Day]) -> Bool {
  every j in 0..days.size {
    every i in 0..j { days[i] < days[j] }
  }
}

pub spec fn is_listed(days: [Day], day: Int) -> Bool {
  any each in days { each == day }
}

pub spec fn is_covered(closings: [Closing], day: Int) -> Bool {
  any closing in closings { closing.days.first <= day <= closing.days.last }
}

// Whether the clerks' lists close a day for any of these reasons.
pub spec fn is_closed(schedule: Schedule, kinds: Kinds, day: Int) -> Bool {
  (kinds.weekends and schedule.weekend.has(Weekday.all[(day + 3).floor_mod(7)]))
    or (kinds.holidays and is_covered(schedule.holidays, day))
    or (kinds.closures and is_covered(schedule.closures, day))
}

// The claims' weekends are the dates that really fall on those days of the week.
pub proof fn weekends_are_true(schedule: Schedule, date: time.Date) {
  claim is_closed(schedule, Kinds { weekends: true }, day_of(date))
    == any weekday in schedule.weekend { falls_on(date, weekday) }
}

pub spec fn are_closed_days(schedule: Schedule, kinds: Kinds, days: [Day]) -> Bool {
  is_rising(days) and every day: Int {
    is_listed(days, day)
      == (schedule.known.first <= day <= schedule.known.last and is_closed(schedule, kinds, day))
  }
}

// A schedule, with its closed days listed for each set of kinds that a rule could skip.
pub type Calendar {
  pub readonly schedule: Schedule,
  marks: List<Kinds>,
  days_by_slot: List<List<Day>>,
}
  claim are_marks_of(@schedule, @marks)
  claim @days_by_slot.size == kind_sets
  claim every slot in 0..kind_sets {
    are_closed_days(@schedule, kinds_in_slot(slot), @days_by_slot[slot])
  }

pub fn Calendar.new(take schedule: Schedule) -> Calendar {
  claim identical(result.schedule, old schedule)

  marks = mark_days(schedule)
  var days_by_slot = List<List<Day>>()
  for slot in 0..kind_sets {
    invariant days_by_slot.size == slot

    days_by_slot.push(days_marked(schedule, marks, kinds_in_slot(slot)))
  }

  Calendar { schedule, marks, days_by_slot }
}

// Returns the days that are closed for any of these reasons, in rising order.
pub fn Calendar.closed_days(self, kinds: Kinds) -> [Day] {
  claim are_closed_days(@schedule, kinds, result)

  @days_by_slot[kinds.slot()]
}

pub inline fn Calendar.is_closed_on(self, day: Day) -> Bool {
  claim result == is_closed(@schedule, all_kinds, day)

  mark = @marks.get(day - @schedule.known.first) else return @schedule.why_closed(day) is not none
  mark.overlaps(all_kinds)
}

spec fn are_marks_of(schedule: Schedule, marks: [Kinds]) -> Bool {
  first = schedule.known.first
  marks.size == schedule.known.last - first + 1 and every at, mark in marks {
    mark.weekends == is_closed(schedule, Kinds { weekends: true }, first + at)
      and mark.holidays == is_covered(schedule.holidays, first + at)
      and mark.closures == is_covered(schedule.closures, first + at)
  }
}

// Returns the reasons for which each known day is closed.
fn mark_days(schedule: Schedule) -> List<Kinds> {
  claim are_marks_of(schedule, result)

  is_holiday = covered_days(schedule.known, schedule.holidays)
  is_closure = covered_days(schedule.known, schedule.closures)
  List.filled_by(is_holiday.size, at => Kinds {
    weekends: schedule.weekend.has(weekday_of(i32(schedule.known.first + at))),
    holidays: is_holiday[at],
    closures: is_closure[at],
  })
}

// Returns whether each known day is in any of the closings.
fn covered_days(known: Span, closings: [Closing]) -> List<Bool> {
  claim result.size == known.last - known.first + 1
  claim every at in 0..result.size { result[at] == is_covered(closings, known.first + at) }

  var covered = List.filled(known.last - known.first + 1, false)
  for closing in closings {
    first: Int = max(closing.days.first, known.first) - known.first
    last: Int = min(closing.days.last, known.last) - known.first
    if first <= last { covered[first..last + 1].fill(true) }
  }

  covered
}

fn days_marked(schedule: Schedule, marks: [Kinds], kinds: Kinds) -> List<Day> {
  proved require are_marks_of(schedule, marks)
  claim are_closed_days(schedule, kinds, result)

  first = schedule.known.first
  var days = List<Day>()
  for at, mark in marks {
    invariant every day: Int {
      is_listed(days, day) == (first <= day < first + at and is_closed(schedule, kinds, day))
    }

    if mark.overlaps(kinds) { days.push(i32(first + at)) }
  }

  days
}
