// Explains counts and conflicts in sentences that a party could check against a calendar.
import ./calendar { Closing, Kinds, Schedule, date_of }
import ./counting { Method }
import ./court { Court }
import ./docket { Docket }
import ./listings { ListedChange, ListedConflict }
import ./names { first_id }
import ./revision { Dates, Recount }

// The parts of a method's sentences that are the same for every count.
data Phrases {
  period: Text,  // as in "Rule 6(a): "
  side: Text,    // " after "
  period_is: Text,
  roll: Text,
  rolls_to: Text,
  delivery: Text,
  delivery_is: Text,
}

data DayWords { date: [u8; 10], why_closed: Text? }

// The results repeat a few phrases and dates millions of times, so those are spelled out in
// advance.
pub type Wording {
  pub readonly court: read Court,
  pub readonly docket: read Docket,
  phrases: List<Phrases>,
  first_day: Int,
  days: List<DayWords>,
}

// Days that are further from today are spelled out as they're needed, since a calendar can span
// thousands of years. A small docket doesn't need even these.
const most_days_around_today = 4096

pub fn Wording.new(court: Court, docket: Docket) -> Wording {
  (known, today) = (court.rulebook.known, court.today)
  reach = min(docket.size, most_days_around_today)
  first_day = max(Int(known.first), today - reach)
  last_day = min(Int(known.last), today + reach)
  schedule = court.now.schedule
  near = Schedule {
    known,
    weekend: schedule.weekend,
    holidays: schedule.holidays.filter(each => meets(each, first_day, last_day)),
    closures: schedule.closures.filter(each => meets(each, first_day, last_day)),
  }

  days = List.filled_by(max(last_day - first_day + 1, 0), at => {
    day = i32(first_day + at)
    var date = [u8(0); 10]
    date.copy_from("{date_of(day)}")
    DayWords { date, why_closed: near.why_closed(day) }
  })

  Wording { court, docket, phrases: court.rulebook.methods.map(phrases_of), first_day, days }
}

fn meets(closing: Closing, first: Int, last: Int) -> Bool {
  closing.days.first <= last and first <= closing.days.last
}

fn phrases_of(method: Method) -> Phrases {
  Method { rule, delivery_name, delivery } = method
  side = if rule.direction is :forward { " after " } else { " before " }
  days = Int(delivery.days).with_noun("day", "days")
  Phrases {
    period: "{rule.citation}: ",
    side,
    period_is: is_after(rule.skips),
    roll: "{rule.roll.citation}: the court is closed on ",
    rolls_to: "), so that rolls {rule.roll.direction.name} to ",
    delivery: "{delivery.citation}: for delivery by {delivery_name}, {days}{side}",
    delivery_is: is_after(delivery.skips),
  }
}

fn is_after(skips: Kinds) -> Text {
  "{not_counting(skips.weekends, skips.holidays, skips.closures)} is "
}

table not_counting(weekends: Bool, holidays: Bool, closures: Bool) -> Str {
  false | false | false => ""
  true  | false | false => ", not counting weekends,"
  false | true  | false => ", not counting holidays,"
  false | false | true  => ", not counting closures,"
  true  | true  | false => ", not counting weekends or holidays,"
  true  | false | true  => ", not counting weekends or closures,"
  false | true  | true  => ", not counting holidays or closures,"
  true  | true  | true  => ", counting only open days,"
}

pub inline fn Wording.add_date(self, edit out: List<u8>, day: i32) {
  if @days.get(day - @first_day) is some(words) {
    out.extend(words.date)
  } else {
    add_far_date(edit out, day)
  }
}

fn add_far_date(edit out: List<u8>, day: i32) { out.extend("{date_of(day)}") }

fn Wording.why_closed(self, day: i32) -> Str {
  if @days.get(day - @first_day) is some(words) and words.why_closed is some(name) { return name }
  @court.now.schedule.why_closed(day) else panic("the day was found closed")
}

// Returns the citation of the rule or the order that moved a date.
pub inline fn Wording.moved_by(self, change: ListedChange) -> Str {
  recount = change.recount
  if recount.is_brought_up(change.dates) { return @catch_up_citation() }
  @court.rulebook.methods[recount.count.method].citation(recount.cause())
}

fn Wording.catch_up_citation(self) -> Str {
  if @court.catch_up is some(catch_up) {
    catch_up.citation
  } else {
    panic("only an order brings a date up")
  }
}

// Adds a sentence for each stage of a changed date's new count, leaving out those that did nothing.
pub inline fn Wording.add_explanation(
  self,
  edit out: List<u8>,
  change: ListedChange,
  separator: Str,
) {
  Recount { count, old_start, was, now } = change.recount
  (phrases, cause) = (@phrases[count.method], change.recount.cause())

  if change.source != first_id {
    @add_source(edit out, change)
    out.extend(separator)
  }

  out.extend(phrases.period)
  add_days(edit out, count.period)
  out.extend(phrases.side)
  @add_span(edit out, count.start, phrases.period_is, now.period_end)
  if cause is :period and old_start == count.start {
    @add_cause(edit out, count.start, was.period_end, now.period_end)
  }

  out.push('.')

  if now.rolled != now.period_end {
    out.extend(separator)
    @add_roll(edit out, phrases, now.period_end, now.rolled)
    if cause is :first_roll {
      @add_roll_cause(edit out, now.period_end, was.rolled, now.rolled)
    }

    out.push('.')
  }

  if now.delivery_end != now.rolled {
    out.extend(separator)
    out.extend(phrases.delivery)
    @add_span(edit out, now.rolled, phrases.delivery_is, now.delivery_end)
    if cause is :delivery {
      @add_cause(edit out, now.rolled, was.delivery_end, now.delivery_end)
    }

    out.push('.')
  }

  if now.end != now.delivery_end {
    out.extend(separator)
    @add_roll(edit out, phrases, now.delivery_end, now.end)
    if cause is :last_roll {
      @add_roll_cause(edit out, now.delivery_end, was.end, now.end)
    }

    out.push('.')
  }

  if change.recount.is_brought_up(change.dates) {
    out.extend(separator)
    out.extend(@catch_up_citation())
    out.extend(": ")
    @add_span(edit out, now.end, " has already passed, so that is brought up to ", change.dates.now)
    out.push('.')
  }
}

fn Wording.add_source(self, edit out: List<u8>, change: ListedChange) {
  (was, now) = (change.recount.old_start, change.recount.count.start)
  out.extend("It's counted from ")
  out.extend(@docket.filings.name(change.source))
  if was == now {
    out.extend(", on ")
    @add_date(edit out, now)
  } else {
    out.extend(
      if change.is_source_fixed { ", which a judge reset from " } else { ", which moved from " }
    )
    @add_span(edit out, was, " to ", now)
  }

  out.push('.')
}

inline fn add_days(edit out: List<u8>, days: Int) {
  if days == 1 { return out.extend("1 day") }
  if days < 1000 { out.extend_number(days, 10) } else { out.extend(days.with_commas()) }
  out.extend(" days")
}

inline fn Wording.add_span(self, edit out: List<u8>, from: i32, between: Str, to: i32) {
  @add_date(edit out, from)
  out.extend(between)
  @add_date(edit out, to)
}

fn Wording.add_roll(self, edit out: List<u8>, phrases: Phrases, from: i32, to: i32) {
  out.extend(phrases.roll)
  @add_date(edit out, from)
  out.extend(" (")
  out.extend(@why_closed(from))
  out.extend(phrases.rolls_to)
  @add_date(edit out, to)
}

// A roll that wasn't needed before has already named the closure.
inline fn Wording.add_roll_cause(self, edit out: List<u8>, from: i32, was: i32, now: i32) {
  if was != from { @add_cause(edit out, from, was, now) }
}

// Names the new closures that a stage met on its way from `from` to `now`.
fn Wording.add_cause(self, edit out: List<u8>, from: i32, was: i32, now: i32) {
  out.extend(" (it was ")
  @add_date(edit out, was)
  out.extend(" before the closure: ")
  next = if now > from { from + 1 } else { from - 1 }

  // The first name is kept apart, so that the usual single closure needs no list.
  var first: Str? = none, others = List<Str>()
  for closure in @court.new_closures {
    if not meets(closure, min(next, now), max(next, now)) { continue }
    if first is none {
      first = closure.name[..]
      out.extend(closure.name)
    } else if first != closure.name[..] and not others.has(closure.name) {
      others.push(closure.name)
      out.extend(", ")
      out.extend(closure.name)
    }
  }

  out.push(')')
}

pub fn Wording.add_conflict(self, edit out: List<u8>, conflict: ListedConflict) {
  (filing, dates) = (@docket.filings.name(conflict.filing), conflict.dates)
  match conflict.kind {
    :reply_before_filing(other) => {
      out.extend(filing)
      out.extend(" is due on ")
      @add_date(edit out, dates.now)
      out.extend(", before the filing that it answers: ")
      out.extend(@docket.filings.name(other.name))
      out.extend(", due on ")
      @add_date(edit out, other.dates.now)
      if dates.was < other.dates.was { out.extend(". That was also so before the closure") }
    }
    :crosses_fixed_date(other) => {
      @add_move(edit out, filing, dates)
      out.extend(", so it is now ")
      out.extend(
        if dates.now < other.dates.now {
          "before"
        } else if dates.now == other.dates.now {
          "on"
        } else {
          "after"
        }
      )
      out.extend(" the date that a judge fixed for ")
      out.extend(@docket.filings.name(other.name))
      out.extend(", ")
      @add_date(edit out, other.dates.now)
    }
    :fixed_on_closed_day => {
      @add_fixed_date(edit out, filing, dates.now)
      out.extend(", when the court is closed (")
      out.extend(@why_closed(dates.now))
      out.push(')')
    }
    :fixed_against_count(counted, method, cause) => {
      @add_fixed_date(edit out, filing, dates.now)
      out.extend(". Without that order, ")
      out.extend(@court.rulebook.methods[method].citation(cause))
      out.extend(" would move it from ")
      @add_span(edit out, counted.was, " to ", counted.now)
    }
    :moved_into_past => {
      @add_move(edit out, filing, dates)
      out.extend(", which has already passed")
    }
    :reaches_starting_day(start, method) => {
      @add_move(edit out, filing, dates)
      out.extend(", which isn't")
      out.extend(@phrases[method].side)
      out.extend("the day that it's counted from, ")
      @add_date(edit out, start)
    }
    :reply_on_same_day(other) => {
      out.extend(filing)
      out.extend(" is now due on the same day as the filing that it answers: ")
      out.extend(@docket.filings.name(other.name))
      out.extend(", due on ")
      @add_date(edit out, other.dates.now)
    }
  }

  out.push('.')
}

inline fn Wording.add_move(self, edit out: List<u8>, filing: [u8], dates: Dates) {
  out.extend(filing)
  if dates.was == dates.now {
    out.extend(" stays on ")
    @add_date(edit out, dates.now)
  } else {
    out.extend(" moved from ")
    @add_span(edit out, dates.was, " to ", dates.now)
  }
}

inline fn Wording.add_fixed_date(self, edit out: List<u8>, filing: [u8], day: i32) {
  out.extend("A judge fixed ")
  out.extend(filing)
  out.extend(" for ")
  @add_date(edit out, day)
}
