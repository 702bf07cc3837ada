// Reads a court's counting rules, holidays and closures.
import csv
import json { Json }
import time { Date }
import ./calendar {
  Calendar, Closing, Day, Kinds, Schedule, Span, Weekday, all_kinds, date_of, day_of, is_closed,
  is_covered,
}
import ./catch_up { CatchUp }
import ./counting { Delivery, Method, Roll, Rule }
import ./input { BadRow, Mistakes, Name, each_row }
import ./sweep { Direction, Period }

// Nothing in rules.json has a default, since a wrong guess would give a wrong date.
data RulesFile {
  court: Name,
  calendar_from: Date,
  calendar_through: Date,
  weekend: List<Weekday>,
  rules: Map<Text, RuleEntry>,
} where calendar_from <= calendar_through, "calendar_from is after calendar_through"

data RuleEntry {
  citation: Name,
  direction: Direction,
  skips: List<Skip>,
  roll: RollEntry,
  delivery: Map<Name, DeliveryEntry>,
}

data RollEntry { citation: Name, direction: Direction, before_delivery: Bool }
data DeliveryEntry { citation: Name, days: Period, skips: List<Skip> }
type Skip = weekends | holidays | closures

RulesFile is Json

fn kinds_of(skips: [Skip]) -> Kinds {
  Kinds {
    weekends: skips.has(:weekends),
    holidays: skips.has(:holidays),
    closures: skips.has(:closures),
  }
}

pub type Rulebook {
  pub readonly court_name: Text,
  pub readonly known: Span,
  pub readonly methods: List<Method>,
  weekend: List<Weekday>,
  // Positions in `methods`, by the rule's name and then by the delivery method's.
  pub readonly positions: Map<Text, Map<Text, Size>>,
}

pub fn read_rules(text: Str) -> Rulebook {
  file = json.decode_strict<RulesFile>(text) catch e {
    fail Mistakes { messages: [if e.path.is_empty() { "{e}" } else { "{e.path}: {e.reason}" }] }
  }

  var methods = List<Method>(), positions = Map<Text, Map<Text, Size>>()
  for name, entry in file.rules {
    RollEntry { citation, direction, before_delivery } = entry.roll
    rule = Rule {
      citation: entry.citation,
      direction: entry.direction,
      skips: kinds_of(entry.skips),
      roll: Roll { citation, direction, before_delivery },
    }

    edit by_delivery = positions.get_or_insert(name, Map())
    for delivery_name, extra in entry.delivery {
      delivery = Delivery {
        citation: extra.citation,
        days: extra.days,
        skips: kinds_of(extra.skips),
      }

      by_delivery[delivery_name] = methods.size
      methods.push(Method { rule, delivery_name, delivery })
    }
  }

  known = Span { first: day_of(file.calendar_from), last: day_of(file.calendar_through) }
  Rulebook { court_name: file.court, known, methods, weekend: file.weekend, positions }
}

pub fn Rulebook.find_method(self, rule: Str, delivery: Str) -> Size {
  by_delivery = @positions.get(rule) else fail BadRow { message: "there's no rule \"{rule}\"" }
  by_delivery.get(delivery)
    else fail BadRow { message: "the rule \"{rule}\" has no delivery method \"{delivery}\"" }
}

// Refuses a date for which the holidays aren't known. That also catches most mistyped years.
pub fn Rulebook.known_day(self, date: Date) -> Day {
  day = day_of(date)
  if not @known.has(day) {
    fail BadRow { message: "{date} is outside {@calendar_text()}" }
  }

  day
}

pub fn Rulebook.calendar_text(self) -> Text {
  "the calendar in rules.json ({date_of(@known.first)} to {date_of(@known.last)})"
}

data HolidayRow { date: Date, name: Name }

HolidayRow is csv.Csv

pub fn read_holidays(text: Str) -> List<Closing> {
  var holidays = List<Closing>()
  each_row<HolidayRow>(text, [], (take row, _) => {
    day = day_of(row.date)
    holidays.push(Closing { name: row.name, days: Span { first: day, last: day } })
  })

  holidays
}

// The old dates already allow for the earlier closures.
pub data Closures { earlier: List<Closing> = [], new: List<Closing> = [] }

data ClosureRow { first: Date, last: Date, name: Name, status: Status }
type Status = earlier | new

ClosureRow is csv.Csv

pub fn read_closures(text: Str, rulebook: Rulebook) -> Closures {
  // No closure is ignored because it begins in a year that the calendar doesn't have.
  claim if succeeds {
    every closure in result.earlier + result.new { rulebook.known.has(closure.days.first) }
  }

  var closures = Closures {}
  each_row<ClosureRow>(text, [], (take row, _) => {
    (first, last) = (rulebook.known_day(row.first), day_of(row.last))
    if last < first { fail BadRow { message: "the closure ends before it begins" } }
    closing = Closing { name: row.name, days: Span { first, last } }
    match row.status {
      :earlier => closures.earlier.push(closing)
      :new => closures.new.push(closing)
    }
  })

  closures
}

// A court on the day when the results go out, with its calendar as it was before the new closures
// and as it is now.
pub type Court {
  pub readonly rulebook: Rulebook,
  pub readonly new_closures: List<Closing>,
  pub readonly was: Calendar,
  pub readonly now: Calendar,
  pub readonly today: Day,
  pub readonly catch_up: CatchUp?,
}
  claim @was.schedule.known == @rulebook.known and @now.schedule.known == @rulebook.known

  // The two calendars differ by the closures that the notices name, and by nothing else.
  claim every day: Int {
    is_closed(@now.schedule, all_kinds, day)
      == (is_closed(@was.schedule, all_kinds, day) or is_covered(@new_closures, day))
  }

  claim if @catch_up is some(catch_up) { catch_up.is_right(@now, @new_closures, @today) }

// `citation` names the order to catch up, if there is one.
pub fn Court.new(
  take rulebook: Rulebook,
  take holidays: List<Closing>,
  closures: Closures,
  today: Day,
  citation: Str?,
) -> Court {
  claim identical(result.rulebook, old rulebook) and result.new_closures == closures.new
  claim result.today == today and (result.catch_up is none) == (citation is none)
  claim if result.catch_up is some(catch_up) { citation == catch_up.citation[..] }

  // Both calendars have the court's weekend and every holiday.
  claim result.was.schedule.weekend == (old rulebook).weekend
  claim result.now.schedule.weekend == (old rulebook).weekend
  claim result.was.schedule.holidays == old holidays
  claim result.now.schedule.holidays == old holidays

  // The old one has just the earlier closures, and the new one has them all.
  claim result.was.schedule.closures == closures.earlier
  claim every day: Int {
    is_covered(result.now.schedule.closures, day)
      == (is_covered(closures.earlier, day) or is_covered(closures.new, day))
  }

  was = Schedule {
    known: rulebook.known,
    weekend: rulebook.weekend,
    holidays,
    closures: closures.earlier,
  }

  now = Calendar(Schedule { ..was, closures: closures.new + closures.earlier })
  catch_up = citation.map(given => CatchUp(given, now, closures.new, today))
  Court { rulebook, new_closures: closures.new, was: Calendar(was), now, today, catch_up }
}
