// Explains counts and conflicts in sentences that a party could check against a calendar.
import ./calendar { Kinds, date_of }
import ./conflicts { Conflict }
import ./counting { Method, Stage }
import ./court { Court }
import ./docket { Deadline }
import ./revision { Recount, dates_of }

// Returns the citation of the rule that moved a date.
pub fn moved_by(court: Court, recount: Recount) -> Str {
  citation(court.rulebook.methods[recount.count.method], recount.cause())
}

fn citation(method: Method, stage: Stage) -> Str {
  match stage {
    :period => method.rule.citation
    :first_roll | :last_roll => method.rule.roll.citation
    :delivery => method.delivery.citation
  }
}

// Adds a sentence for each stage of a changed date's new count, leaving out those that did nothing.
pub fn add_explanation(edit out: Text, court: Court, recount: Recount, separator: Str) {
  Recount { count, was, now } = recount
  method = court.rulebook.methods[count.method]
  for stage in Stage.all {
    (from, to) = (now.before(stage, count.start), now.after(stage))
    if stage is not :period {
      if from == to { continue }
      out.add(separator)
    }

    out.add("{citation(method, stage)}: ")
    match stage {
      :period => add_count(edit out, method, count.period, method.rule.skips, from, to)
      :delivery => {
        out.add("for delivery by {method.delivery_name}, ")
        add_count(edit out, method, method.delivery.days, method.delivery.skips, from, to)
      }
      :first_roll | :last_roll => add_roll(edit out, court, method, from, to)
    }

    // A roll that wasn't needed before has already named the closure.
    is_roll = stage is :first_roll | :last_roll
    if stage == recount.cause() and not (is_roll and was.after(stage) == from) {
      first = if to > from { from + 1 } else { from - 1 }
      out.add(" (it was {date_of(was.after(stage))} before the closure: ")
      out.add("{new_closures_met(court, first, to)})")
    }

    out.add(".")
  }
}

fn add_count(edit out: Text, method: Method, days: Int, skips: Kinds, from: i32, to: i32) {
  side = if method.rule.direction is :forward { "after" } else { "before" }
  left_out = not_counting(skips.weekends, skips.holidays, skips.closures)
  out.add("{days.with_noun("day", "days")} {side} {date_of(from)}{left_out} is {date_of(to)}")
}

table not_counting(weekends: Bool, holidays: Bool, closures: Bool) -> Str {
  false | false | false => ""
  true  | false | false => ", not counting weekends,"
  false | true  | false => ", not counting holidays,"
  false | false | true  => ", not counting closures,"
  true  | true  | false => ", not counting weekends or holidays,"
  true  | false | true  => ", not counting weekends or closures,"
  false | true  | true  => ", not counting holidays or closures,"
  true  | true  | true  => ", counting only open days,"
}

fn add_roll(edit out: Text, court: Court, method: Method, from: i32, to: i32) {
  reason = court.now.schedule.why_closed(from) else panic("only a closed day is rolled")
  out.add("the court is closed on {date_of(from)} ({reason}), ")
  out.add("so that rolls {method.rule.roll.direction.name} to {date_of(to)}")
}

// Names the new closures that have a day from `one` to `other`, which may be in either order.
fn new_closures_met(court: Court, one: i32, other: i32) -> Text {
  var names = List<Str>()
  for closure in court.new_closures {
    if closure.days.first <= max(one, other) and min(one, other) <= closure.days.last {
      names.push_unique(closure.name)
    }
  }

  names.join(", ")
}

pub fn describe_conflict(
  court: Court,
  deadlines: [Deadline],
  recounts: [Recount],
  conflict: Conflict,
) -> Text {
  name = deadlines[conflict.at].filing
  dates = dates_of(deadlines[conflict.at], recounts)
  (was, now) = (date_of(dates.was), date_of(dates.now))
  match conflict.kind {
    :reply_before_filing(at) => {
      filing = dates_of(deadlines[at], recounts)
      history = if dates.was < filing.was { " That was also so before the closure." } else { "" }
      "{name} is due on {now}, before the filing that it answers: "
        + "{deadlines[at].filing}, due on {date_of(filing.now)}.{history}"
    }
    :crosses_fixed_date(at) => {
      fixed = date_of(dates_of(deadlines[at], recounts).now)
      side = if now < fixed { "before" } else if now == fixed { "on" } else { "after" }
      "{name} moved from {was} to {now}, so it is now {side} the date that a judge fixed for "
        + "{deadlines[at].filing}, {fixed}."
    }
    :fixed_on_closed_day => {
      reason = court.now.schedule.why_closed(dates.now) else panic("the day was found closed")
      "A judge fixed {name} for {now}, when the court is closed ({reason})."
    }
    :fixed_against_count(count) => {
      recount = recounts[count]
      "A judge fixed {name} for {now}. Without that order, {moved_by(court, recount)} would move "
        + "it from {date_of(recount.was.due)} to {date_of(recount.now.due)}."
    }
    :moved_into_past => "{name} moved from {was} to {now}, which has already passed."
  }
}
