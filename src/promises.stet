// What the results have to say about each of the docket's rows. It's all for the claims of
// `findings_of`, and none of it runs.
import ./batch {
  depth_of, has_bad_link, has_source, is_clear, is_endless, is_row_of, refers_to, source_of,
}
import ./calendar { Calendar, Span, all_kinds, is_closed }
import ./catch_up { brought_up }
import ./conflicts { ConflictKind, OtherFiling }
import ./counting { Stops, stops_singly }
import ./court { Court }
import ./docket { Docket }
import ./edits { ListedEdit }
import ./listings { ListedChange, ListedConflict }
import ./revision { Dates, Recount }
import ./rows { Place, Row }

// A date before the new closures and any resets, and now.
pub spec data Due { was: Int, now: Int }

pub spec fn has_count(row: Row) -> Bool { row.start is not none or has_source(row) }

// Where a row's own count ends, if it has one, when days are counted one at a time from these days.
pub spec fn count_end(court: Court, row: Row, start: Due) -> Due {
  if not has_count(row) { return Due { was: 0, now: 0 } }
  method = court.rulebook.methods.get(row.method) else return Due { was: 0, now: 0 }
  Due {
    was: stops_singly(court.was, method, start.was, row.period).end,
    now: stops_singly(court.now, method, start.now, row.period).end,
  }
}

// A judge's date is never moved, except by the judge. Only a calculated one may be brought up.
pub spec fn due_from(court: Court, row: Row, start: Due) -> Due {
  if row.fixed is some(day) { return Due { was: row.reset_from else day, now: day } }
  Due { was, now } = count_end(court, row, start)
  Due { was, now: brought_up(court, was, now) }
}

// A row's starting day is its `start`, or else is found by counting along its whole chain.
pub spec fn start_of(court: Court, docket: Docket, place: Place) -> Due {
  decreases depth_of(docket, place)

  if source_of(docket, place) is some(source) and not is_endless(docket, place) {
    return due_from(court, docket.row_at(source), start_of(court, docket, source))
  }

  start = docket.row_at(place).start else 0
  Due { was: start, now: start }
}

pub spec fn due_of(court: Court, docket: Docket, place: Place) -> Due {
  due_from(court, docket.row_at(place), start_of(court, docket, place))
}

pub spec fn counted_due(court: Court, docket: Docket, place: Place) -> Due {
  count_end(court, docket.row_at(place), start_of(court, docket, place))
}

pub spec fn Due.has_moved(self) -> Bool { @was != @now }
pub spec fn Due.matches(self, dates: Dates) -> Bool { dates.was == @was and dates.now == @now }

// Whether one was before, on or after the other, and no longer is.
pub spec fn Due.crosses(self, other: Due) -> Bool {
  (@was - other.was).sign() != (@now - other.now).sign()
}

pub spec fn is_open(calendar: Calendar, day: Int) -> Bool {
  calendar.schedule.known.first <= day <= calendar.schedule.known.last
    and not is_closed(calendar.schedule, all_kinds, day)
}

spec fn are_known(known: Span, stops: Stops) -> Bool {
  every day in [stops.period_end, stops.rolled, stops.delivery_end, stops.end] {
    known.first <= day <= known.last
  }
}

pub spec fn stays_on_calendar(court: Court, docket: Docket, place: Place) -> Bool {
  (row, start) = (docket.row_at(place), start_of(court, docket, place))
  court.rulebook.methods.get(row.method) is some(method)
    and are_known(court.rulebook.known, stops_singly(court.was, method, start.was, row.period))
    and are_known(court.rulebook.known, stops_singly(court.now, method, start.now, row.period))
    and (row.fixed is not none
      or court.rulebook.known.first
        <= due_of(court, docket, place).now
        <= court.rulebook.known.last)
}

pub spec fn is_mistaken(court: Court, docket: Docket, place: Place) -> Bool {
  not is_clear(docket, :answers, place)
    or has_bad_link(docket, place)
    or (has_count(docket.row_at(place)) and not stays_on_calendar(court, docket, place))
}

// The recount has each stage of this row's two counts.
pub spec fn is_recount_of(court: Court, docket: Docket, place: Place, recount: Recount) -> Bool {
  (row, start) = (docket.row_at(place), start_of(court, docket, place))
  has_count(row)
    and recount.count.method == row.method
    and recount.count.period == row.period
    and recount.old_start == start.was
    and recount.count.start == start.now
    and recount.is_right(court)
}

// The change is this row's, names the filing that it's counted from, and is a real one.
pub spec fn is_change_of(court: Court, docket: Docket, place: Place, change: ListedChange) -> Bool {
  row = docket.row_at(place)
  change.case == docket.case_at(place)
    and change.filing == row.filing
    and change.line == row.line
    and row.fixed is none
    and is_recount_of(court, docket, place, change.recount)
    and due_of(court, docket, place).matches(change.dates)
    and change.dates.was != change.dates.now
    and change.source == row.counted_from
    and change.is_source_fixed
      == (source_of(docket, place) is some(source) and docket.row_at(source).fixed is not none)
}

// A calculated deadline's new date isn't the one on which its new count ends.
pub spec fn is_brought_up(court: Court, docket: Docket, place: Place) -> Bool {
  docket.row_at(place).fixed is none
    and due_of(court, docket, place).now != counted_due(court, docket, place).now
}

// The edit is for this row, and is one that it needs.
pub spec fn is_edit_of(court: Court, docket: Docket, place: Place, listing: ListedEdit) -> Bool {
  row = docket.row_at(place)
  listing.case == docket.case_at(place)
    and listing.filing == row.filing
    and listing.line == row.line
    and match listing.needed {
      :empty_reset_from => row.reset_from is not none
      :set_fixed(day) =>
        is_brought_up(court, docket, place) and day == due_of(court, docket, place).now
    }
}

// Every edit that this row needs is listed.
pub spec fn has_edits_for(court: Court, docket: Docket, place: Place, edits: [ListedEdit]) -> Bool {
  (docket.row_at(place).reset_from is none or any each in edits {
    each.needed is :empty_reset_from and is_edit_of(court, docket, place, each)
  })
    and (not is_brought_up(court, docket, place) or any each in edits {
      each.needed is :set_fixed(_) and is_edit_of(court, docket, place, each)
    })
}

// How far a change's new date is from its starting day, in the direction that its rule counts.
pub spec fn days_of_room(court: Court, change: ListedChange) -> Int {
  count = change.recount.count
  method = court.rulebook.methods.get(count.method) else return 0
  (change.dates.now - count.start) * if method.rule.direction is :forward { 1 } else { -1 }
}

// A hearing of this row's case was reset, and what was before it or on its day no longer is, or the
// other way around.
pub spec fn is_upset_by(court: Court, docket: Docket, place: Place, hearing: Place) -> Bool {
  due = due_of(court, docket, place)
  docket.has_row(hearing)
    and docket.case_at(hearing) == docket.case_at(place)
    and docket.row_at(hearing).reset_from is some(was)
    and docket.row_at(hearing).fixed is some(now)
    and (due.was < was, due.was == was) != (due.now < now, due.now == now)
}

// A reply is due on the day of the filing that it answers, and it wasn't before.
pub spec fn is_squeezed_by(court: Court, docket: Docket, reply: Place, filing: Place) -> Bool {
  (own, other) = (due_of(court, docket, reply), due_of(court, docket, filing))
  refers_to(docket, :answers, reply, filing) and own.now == other.now and own.was != other.was
}

// A conflict on the reply's row names the filing, and has the two of them on one day.
pub spec fn warns_of_same_day(docket: Docket, reply: Place, conflicts: [ListedConflict]) -> Bool {
  any conflict in conflicts {
    conflict.case == docket.case_at(reply)
      and conflict.line == docket.row_at(reply).line
      and conflict.kind is :reply_on_same_day(filing)
      and filing.name == docket.row_at(reply).answers
      and filing.dates.now == conflict.dates.now
  }
}

pub spec fn has_conflict_for(docket: Docket, place: Place, conflicts: [ListedConflict]) -> Bool {
  any conflict in conflicts {
    conflict.case == docket.case_at(place) and conflict.line == docket.row_at(place).line
  }
}

// A row's dates and its count can all be written in the program's own types. So whenever README.md
// says that it has a conflict, there's a `ConflictKind` with the details that `is_conflict` asks
// for.
pub spec fn can_be_told(court: Court, docket: Docket, place: Place) -> Bool {
  (any dates: Dates { due_of(court, docket, place).matches(dates) })
    and (not has_count(docket.row_at(place))
      or any recount: Recount { is_recount_of(court, docket, place, recount) })
}

// A conflict of one row with another, or with itself if its kind needs no other.
pub data Clash { kind: ConflictKind, place: Place, other: Place }

pub spec fn is_filing_of(court: Court, docket: Docket, place: Place, filing: OtherFiling) -> Bool {
  filing.name == docket.row_at(place).filing and due_of(court, docket, place).matches(filing.dates)
}

// README.md's table of conflicts. The last lines of an arm say that its kind has the right details.
pub spec fn is_conflict(court: Court, docket: Docket, batch: Size, clash: Clash) -> Bool {
  Clash { kind, place, other } = clash
  (row, other_row) = (docket.row_at(place), docket.row_at(other))
  (due, other_due) = (due_of(court, docket, place), due_of(court, docket, other))
  (start, counted) = (start_of(court, docket, place), counted_due(court, docket, place))
  is_row_of(docket, batch, place) and match kind {
    :reply_before_filing(filing) => refers_to(docket, :answers, place, other)
      and due.now < other_due.now
      and is_filing_of(court, docket, other, filing)
    :crosses_fixed_date(fixed) => docket.has_row(other)
      and docket.case_at(other) == docket.case_at(place)
      and other_row.fixed is not none
      and due.crosses(other_due)
      and is_filing_of(court, docket, other, fixed)
    :fixed_on_closed_day =>
      other == place and row.fixed is some(day) and is_closed(court.now.schedule, all_kinds, day)
    :fixed_against_count(dates, method, cause) => other == place
      and row.fixed is some(day)
      and counted.has_moved()
      and counted.now != day
      and counted.matches(dates)
      and method == row.method
      and any recount: Recount {
        is_recount_of(court, docket, place, recount) and cause == recount.cause()
      }
    :moved_into_past =>
      other == place and row.fixed is none and due.has_moved() and due.now < court.today
    :reaches_starting_day(day, method) => other == place
      and row.fixed is none
      and (due.has_moved() or start.has_moved())
      and row.period > 0
      and court.rulebook.methods.get(row.method)?.rule.direction is some(direction)
      and (if direction is :backward { due.now >= start.now } else { due.now <= start.now })
      and day == start.now
      and method == row.method
    :reply_on_same_day(filing) => refers_to(docket, :answers, place, other)
      and due.now == other_due.now
      and due.was != other_due.was
      and is_filing_of(court, docket, other, filing)
  }
}

// The listed conflict is this one, with its row's own names and dates.
pub spec fn reports(court: Court, docket: Docket, conflict: ListedConflict, clash: Clash) -> Bool {
  row = docket.row_at(clash.place)
  conflict.kind == clash.kind
    and conflict.case == docket.case_at(clash.place)
    and conflict.filing == row.filing
    and conflict.line == row.line
    and due_of(court, docket, clash.place).matches(conflict.dates)
}
