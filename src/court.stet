// Reads a court's counting rules, holidays and closures.
import csv
import json { Json }
import time { Date }
import ./calendar {
  Calendar, Closing, Day, Kinds, Schedule, Span, Weekday, all_kinds, date_of, day_of, is_closed,
  is_covered,
}
import ./counting { Delivery, Method, Roll, Rule }
import ./input { BadRow, Mistakes, Name, each_row }
import ./sweep { Direction, Period, lanes, roll_days, roll_passes_no_open_day, rolled_singly }

// Nothing in rules.json has a default, since a wrong guess would give a wrong date.
data RulesFile {
  court: Name,
  calendar_from: Date,
  calendar_through: Date,
  weekend: List<Weekday>,
  rules: Map<Text, RuleEntry>,
} where calendar_from <= calendar_through, "calendar_from is after calendar_through"

data RuleEntry {
  citation: Name,
  direction: Direction,
  skips: List<Skip>,
  roll: RollEntry,
  delivery: Map<Name, DeliveryEntry>,
}

data RollEntry { citation: Name, direction: Direction, before_delivery: Bool }
data DeliveryEntry { citation: Name, days: Period, skips: List<Skip> }
type Skip = weekends | holidays | closures

RulesFile is Json

fn kinds_of(skips: [Skip]) -> Kinds {
  Kinds {
    weekends: skips.has(:weekends),
    holidays: skips.has(:holidays),
    closures: skips.has(:closures),
  }
}

pub type Rulebook {
  pub readonly court_name: Text,
  pub readonly known: Span,
  pub readonly methods: List<Method>,
  weekend: List<Weekday>,
  // Positions in `methods`, by the rule's name and then by the delivery method's.
  pub readonly positions: Map<Text, Map<Text, Size>>,
}

pub fn read_rules(text: Str) -> Rulebook {
  file = json.decode_strict<RulesFile>(text) catch e {
    fail Mistakes { messages: [if e.path.is_empty() { "{e}" } else { "{e.path}: {e.reason}" }] }
  }

  var methods = List<Method>(), positions = Map<Text, Map<Text, Size>>()
  for name, entry in file.rules {
    RollEntry { citation, direction, before_delivery } = entry.roll
    rule = Rule {
      citation: entry.citation,
      direction: entry.direction,
      skips: kinds_of(entry.skips),
      roll: Roll { citation, direction, before_delivery },
    }

    edit by_delivery = positions.get_or_insert(name, Map())
    for delivery_name, extra in entry.delivery {
      delivery = Delivery {
        citation: extra.citation,
        days: extra.days,
        skips: kinds_of(extra.skips),
      }

      by_delivery[delivery_name] = methods.size
      methods.push(Method { rule, delivery_name, delivery })
    }
  }

  known = Span { first: day_of(file.calendar_from), last: day_of(file.calendar_through) }
  Rulebook { court_name: file.court, known, methods, weekend: file.weekend, positions }
}

pub fn Rulebook.find_method(self, rule: Str, delivery: Str) -> Size {
  by_delivery = @positions.get(rule) else fail BadRow { message: "there's no rule \"{rule}\"" }
  by_delivery.get(delivery)
    else fail BadRow { message: "the rule \"{rule}\" has no delivery method \"{delivery}\"" }
}

// Refuses a date for which the holidays aren't known. That also catches most mistyped years.
pub fn Rulebook.known_day(self, date: Date) -> Day {
  day = day_of(date)
  if not @known.has(day) {
    fail BadRow { message: "{date} is outside {@calendar_text()}" }
  }

  day
}

pub fn Rulebook.calendar_text(self) -> Text {
  "the calendar in rules.json ({date_of(@known.first)} to {date_of(@known.last)})"
}

data HolidayRow { date: Date, name: Name }

HolidayRow is csv.Csv

pub fn read_holidays(text: Str) -> List<Closing> {
  var holidays = List<Closing>()
  each_row<HolidayRow>(text, [], (take row, _) => {
    day = day_of(row.date)
    holidays.push(Closing { name: row.name, days: Span { first: day, last: day } })
  })

  holidays
}

// The old dates already allow for the earlier closures.
pub data Closures { earlier: List<Closing> = [], new: List<Closing> = [] }

data ClosureRow { first: Date, last: Date, name: Name, status: Status }
type Status = earlier | new

ClosureRow is csv.Csv

pub fn read_closures(text: Str, rulebook: Rulebook) -> Closures {
  // No closure is ignored because it begins in a year that the calendar doesn't have.
  claim if succeeds {
    every closure in result.earlier + result.new { rulebook.known.has(closure.days.first) }
  }

  var closures = Closures {}
  each_row<ClosureRow>(text, [], (take row, _) => {
    (first, last) = (rulebook.known_day(row.first), day_of(row.last))
    if last < first { fail BadRow { message: "the closure ends before it begins" } }
    closing = Closing { name: row.name, days: Span { first, last } }
    match row.status {
      :earlier => closures.earlier.push(closing)
      :new => closures.new.push(closing)
    }
  })

  closures
}

// An order that a deadline which moved to before `today` may still be filed. It's then due on
// `open_day`, the first day from `today` on when the court isn't closed. That may be off the
// calendar. It doesn't help a deadline whose old date is before `first_covered`.
pub data CatchUp { citation: Text, today: Day, open_day: i32, first_covered: Day }

// Whether a deadline's old date had gone by before today, and before any of the new closures began.
pub spec fn had_passed(new_closures: [Closing], today: Day, was: Int) -> Bool {
  was < today and every closure in new_closures { was < closure.days.first }
}

// A court, with its calendar as it was before the new closures and as it is now.
pub type Court {
  pub readonly rulebook: Rulebook,
  pub readonly new_closures: List<Closing>,
  pub readonly was: Calendar,
  pub readonly now: Calendar,
  pub readonly catch_up: CatchUp? = none,
}
  claim @was.schedule.known == @rulebook.known and @now.schedule.known == @rulebook.known

  // The two calendars differ by the closures that the notices name, and by nothing else.
  claim every day: Int {
    is_closed(@now.schedule, all_kinds, day)
      == (is_closed(@was.schedule, all_kinds, day) or is_covered(@new_closures, day))
  }

  claim if @catch_up is some(order) {
    order.open_day == rolled_singly(@now.closed_days(all_kinds), :forward, order.today)
      and every day in order.today..order.open_day { is_closed(@now.schedule, all_kinds, day) }
  }

  claim if @catch_up is some(order) {
    every day: Int {
      (day < order.first_covered) == had_passed(@new_closures, order.today, day)
    }
  }

pub fn Court.new(
  take rulebook: Rulebook,
  take holidays: List<Closing>,
  closures: Closures,
) -> Court {
  claim identical(result.rulebook, old rulebook) and result.new_closures == closures.new
  claim result.catch_up is none

  // Both calendars have the court's weekend and every holiday.
  claim result.was.schedule.weekend == (old rulebook).weekend
  claim result.now.schedule.weekend == (old rulebook).weekend
  claim result.was.schedule.holidays == old holidays
  claim result.now.schedule.holidays == old holidays

  // The old one has just the earlier closures, and the new one has them all.
  claim result.was.schedule.closures == closures.earlier
  claim every day: Int {
    is_covered(result.now.schedule.closures, day)
      == (is_covered(closures.earlier, day) or is_covered(closures.new, day))
  }

  was = Schedule {
    known: rulebook.known,
    weekend: rulebook.weekend,
    holidays,
    closures: closures.earlier,
  }

  now = Schedule { ..was, closures: closures.new + closures.earlier }
  Court { rulebook, new_closures: closures.new, was: Calendar(was), now: Calendar(now) }
}

pub fn Court.order_catch_up(edit self, citation: Str, today: Day) {
  claim @catch_up is some(order) and order.citation == citation and order.today == today
  claim identical(self, Court { ..old self, catch_up: @catch_up })

  open_day = roll_days(@now.closed_days(all_kinds), :forward, [today; lanes])[0]
  proof roll_passes_no_open_day(@now.closed_days(all_kinds), today)
  var first_covered = today
  for closure in @new_closures { first_covered = min(first_covered, closure.days.first) }
  @catch_up = CatchUp { citation, today, open_day, first_covered }
}
