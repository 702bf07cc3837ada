// The last step of a calculated deadline's new count. A court may order that a deadline which moved
// to before today can still be filed, and its date is then brought up.
import ./calendar { Calendar, Closing, Day, all_kinds, is_closed }
import ./court { Court }
import ./sweep { lanes, roll_days, roll_passes_no_open_day, rolled_singly }

// Such a deadline is then due on `open_day`, the first day from today on when the court isn't
// closed. That may be off the calendar. The order doesn't help a deadline whose old date is before
// `first_covered`.
pub data CatchUp { citation: Text, open_day: i32, first_covered: Day }

// Whether a deadline's old date had gone by before today, and before any of the new closures began.
pub spec fn had_passed(new_closures: [Closing], today: Day, was: Int) -> Bool {
  was < today and every closure in new_closures { was < closure.days.first }
}

pub spec fn CatchUp.is_right(
  self,
  calendar: Calendar,
  new_closures: [Closing],
  today: Day,
) -> Bool {
  @open_day == rolled_singly(calendar.closed_days(all_kinds), :forward, today)
    and (every day in today..@open_day { is_closed(calendar.schedule, all_kinds, day) })
    and every day: Int {
      (day < @first_covered) == had_passed(new_closures, today, day)
    }
}

pub fn CatchUp.new(
  citation: Str,
  calendar: Calendar,
  new_closures: [Closing],
  today: Day,
) -> CatchUp {
  claim result.citation == citation and result.is_right(calendar, new_closures, today)

  open_day = roll_days(calendar.closed_days(all_kinds), :forward, [today; lanes])[0]
  proof roll_passes_no_open_day(calendar.closed_days(all_kinds), today)
  var first_covered = today
  for closure in new_closures { first_covered = min(first_covered, closure.days.first) }
  CatchUp { citation, open_day, first_covered }
}

// If there's an order to catch up, a date that moved to before today goes to the first open day
// that's found by going on from today, unless it had already passed.
pub spec fn brought_up(court: Court, was: Int, now: Int) -> Int {
  if court.catch_up is not none
      and now != was
      and now < court.today
      and not had_passed(court.new_closures, court.today, was) {
    rolled_singly(court.now.closed_days(all_kinds), :forward, court.today)
  } else {
    now
  }
}

// Returns the new date of a deadline whose old count ends on `was`, and whose new one ends on
// `now`.
pub inline fn bring_up(court: Court, was: i32, now: i32) -> i32 {
  claim result == brought_up(court, was, now)

  catch_up = court.catch_up else return now
  if now != was and now < court.today and was >= catch_up.first_covered {
    catch_up.open_day
  } else {
    now
  }
}
