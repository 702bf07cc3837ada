// What the results have to say about each of the docket's rows. It's all for the claims of
// `findings_of`, and none of it runs.
import ./batch { count_in, has_clear_answer, is_reply_to, is_row_of }
import ./calendar { Calendar, Day, Span, all_kinds, is_closed }
import ./counting { Count, Stops, stops_singly }
import ./court { Court }
import ./docket { Docket }
import ./findings { ConflictKind, ListedChange, ListedConflict }
import ./revision { Dates, Recount }
import ./rows { Place, Row }

// A date before the new closures and any resets, and now.
pub spec data Due { was: Int, now: Int }

// Where a row's own count ends, if it has one, when days are counted one at a time.
pub spec fn counted_due(court: Court, row: Row) -> Due {
  count = count_in(row) else return Due { was: 0, now: 0 }
  method = court.rulebook.methods.get(count.method) else return Due { was: 0, now: 0 }
  Due {
    was: stops_singly(court.was, method, count.start, count.period).due,
    now: stops_singly(court.now, method, count.start, count.period).due,
  }
}

// A judge's date is never moved, except by the judge.
pub spec fn due_of(court: Court, row: Row) -> Due {
  if row.fixed is some(day) {
    Due { was: row.reset_from else day, now: day }
  } else {
    counted_due(court, row)
  }
}

pub spec fn Due.has_moved(self) -> Bool { @was != @now }
pub spec fn Due.matches(self, dates: Dates) -> Bool { dates.was == @was and dates.now == @now }

// Whether one was before, on or after the other, and no longer is.
pub spec fn Due.crosses(self, other: Due) -> Bool {
  (@was - other.was).sign() != (@now - other.now).sign()
}

pub spec fn is_open(calendar: Calendar, day: Int) -> Bool {
  calendar.schedule.known.first <= day <= calendar.schedule.known.last
    and not is_closed(calendar.schedule, all_kinds, day)
}

spec fn are_known(known: Span, stops: Stops) -> Bool {
  every day in [stops.period_end, stops.rolled, stops.delivery_end, stops.due] {
    known.first <= day <= known.last
  }
}

pub spec fn stays_on_calendar(court: Court, count: Count) -> Bool {
  court.rulebook.methods.get(count.method) is some(method)
    and are_known(court.rulebook.known, stops_singly(court.was, method, count.start, count.period))
    and are_known(court.rulebook.known, stops_singly(court.now, method, count.start, count.period))
}

pub spec fn is_mistaken(court: Court, docket: Docket, place: Place) -> Bool {
  not has_clear_answer(docket, place)
    or (count_in(docket.row_at(place)) is some(count) and not stays_on_calendar(court, count))
}

// The change is this row's, has each stage of its two counts, and is a real one.
pub spec fn is_change_of(court: Court, docket: Docket, place: Place, change: ListedChange) -> Bool {
  row = docket.row_at(place)
  change.case == docket.case_at(place)
    and change.filing == row.filing
    and change.line == row.line
    and row.fixed is none
    and count_in(row) == change.recount.count
    and change.recount.is_right(court)
    and change.recount.was.due != change.recount.now.due
}

// How far a count's new date is from its starting day, in the direction that its rule counts.
pub spec fn days_of_room(court: Court, recount: Recount) -> Int {
  method = court.rulebook.methods.get(recount.count.method) else return 0
  (recount.now.due - recount.count.start) * if method.rule.direction is :forward { 1 } else { -1 }
}

// A conflict of one row with another, or with itself if its kind needs no other.
pub data Clash { kind: ConflictKind, place: Place, other: Place }

// README.md's table of conflicts.
pub spec fn is_conflict(
  court: Court,
  docket: Docket,
  batch: Size,
  today: Day,
  clash: Clash,
) -> Bool {
  Clash { kind, place, other } = clash
  (row, other_row) = (docket.row_at(place), docket.row_at(other))
  (due, counted) = (due_of(court, row), counted_due(court, row))
  is_row_of(docket, batch, place) and match kind {
    :reply_before_filing =>
      is_reply_to(docket, place, other) and due.now < due_of(court, other_row).now
    :crosses_fixed_date => docket.has_row(other)
      and docket.case_at(other) == docket.case_at(place)
      and other_row.fixed is not none
      and due.crosses(due_of(court, other_row))
    :fixed_on_closed_day =>
      other == place and row.fixed is some(day) and is_closed(court.now.schedule, all_kinds, day)
    :fixed_against_count =>
      other == place and row.fixed is some(day) and counted.has_moved() and counted.now != day
    :moved_into_past => other == place and row.fixed is none and due.has_moved() and due.now < today
    :reaches_starting_day => other == place
      and row.fixed is none
      and due.has_moved()
      and row.period > 0
      and row.start is some(start)
      and court.rulebook.methods.get(row.method) is some(method)
      and if method.rule.direction is :backward { due.now >= start } else { due.now <= start }
  }
}

// The listed conflict has the right kind, names and dates.
pub spec fn reports(court: Court, docket: Docket, conflict: ListedConflict, clash: Clash) -> Bool {
  (row, other_row) = (docket.row_at(clash.place), docket.row_at(clash.other))
  conflict.kind == clash.kind
    and conflict.case == docket.case_at(clash.place)
    and conflict.filing == row.filing
    and conflict.line == row.line
    and due_of(court, row).matches(conflict.dates)
    and conflict.other_filing == other_row.filing
    and if clash.kind is :fixed_against_count {
      counted_due(court, row).matches(conflict.other)
        and conflict.method == row.method
        and any recount: Recount {
          count_in(row) == recount.count
            and recount.is_right(court)
            and conflict.cause == recount.cause()
        }
    } else if clash.kind is :reaches_starting_day {
      row.start is some(start)
        and Due { was: start, now: start }.matches(conflict.other)
        and conflict.method == row.method
    } else {
      due_of(court, other_row).matches(conflict.other)
    }
}
