// Why what's true of a batch's deadlines is true of the docket's rows.
part of findings

spec fn is_gathered(docket: Docket, number: Size, batch: Batch) -> Bool {
  are_places_of(docket, number, batch.places)
    and batch.has_deadlines_of(docket)
    and batch.has_replies_of(docket)
}

spec fn are_recounts(court: Court, batch: Batch, recounts: [Recount]) -> Bool {
  recounts.size == batch.counts.size and every at, recount in recounts {
    recount.count == batch.counts[at]
      and recount.is_right(court)
      and is_open(court.now, recount.now.due)
  }
}

// Each deadline has its row's dates, and so has its count.
spec fn has_due_dates(court: Court, docket: Docket, batch: Batch, recounts: [Recount]) -> Bool {
  batch.deadlines.size == batch.places.size and every at, deadline in batch.deadlines {
    row = docket.row_at(batch.places[at])
    dates_in(deadline, recounts) is some(dates)
      and due_of(court, row).matches(dates)
      and if deadline.basis is :fixed(_, some(count)) {
        count < recounts.size and counted_due(court, row)
          .matches(Dates { was: recounts[count].was.due, now: recounts[count].now.due })
      }
  }
}

proof fn counts_are_rows(court: Court, docket: Docket, number: Size, batch: Batch) {
  require is_gathered(docket, number, batch)
  require every place: Place {
    if is_row_of(docket, number, place) { has_clear_answer(docket, place) }
  }

  claim (any count in batch.counts { not stays_on_calendar(court, count) }) == any place: Place {
    is_row_of(docket, number, place) and is_mistaken(court, docket, place)
  }

  prove every place in batch.places { is_row_of(docket, number, place) }
  prove every at, place in batch.places {
    if count_in(docket.row_at(place)) is some(count) { batch.counts.has(count) }
  } by {
    prove is_deadline_of(docket, place, batch.deadlines[at], batch.counts)
  }
}

proof fn dates_are_due(
  court: Court,
  docket: Docket,
  number: Size,
  batch: Batch,
  recounts: [Recount],
) {
  require is_gathered(docket, number, batch), are_recounts(court, batch, recounts)
  claim has_due_dates(court, docket, batch, recounts)
  claim every place: Place {
    row = docket.row_at(place)
    if is_row_of(docket, number, place) and row.fixed is none {
      is_open(court.now, due_of(court, row).now)
    }
  }
}

proof fn changes_are_rows(
  court: Court,
  docket: Docket,
  number: Size,
  batch: Batch,
  recounts: [Recount],
  moved: [Change],
  changes: [ListedChange],
) {
  require is_gathered(docket, number, batch), are_recounts(court, batch, recounts)
  require has_due_dates(court, docket, batch, recounts), changes.size == moved.size
  require every at, deadline in batch.deadlines {
    if dates_in(deadline, recounts) is some(dates) and dates.was != dates.now {
      any change in moved { change.at == at }
    }
  }

  require every k, change in moved {
    batch.deadlines.get(change.at) is some(deadline)
      and deadline.basis is :counted(count)
      and recounts.get(count) == change.recount
      and change.recount.was.due != change.recount.now.due
      and changes[k] == ListedChange {
        case: deadline.case,
        filing: deadline.filing,
        line: deadline.line,
        recount: change.recount,
      }
  }

  claim every place: Place {
    if is_row_of(docket, number, place) and due_of(court, docket.row_at(place)).has_moved() {
      any change in changes { is_change_of(court, docket, place, change) }
    }
  }

  claim every change in changes {
    is_open(court.now, change.recount.now.due) and any place: Place {
      is_row_of(docket, number, place) and is_change_of(court, docket, place, change)
    }
  }

  prove every k, change in moved {
    is_row_of(docket, number, batch.places[change.at])
      and is_change_of(court, docket, batch.places[change.at], changes[k])
      and is_open(court.now, changes[k].recount.now.due)
  }

  prove every at, place in batch.places {
    if due_of(court, docket.row_at(place)).has_moved() {
      any change in moved { change.at == at }
    }
  }
}

spec fn kind_of(conflict: Conflict) -> ConflictKind {
  match conflict.kind {
    :reply_before_filing(_) => :reply_before_filing
    :crosses_fixed_date(_) => :crosses_fixed_date
    :fixed_on_closed_day => :fixed_on_closed_day
    :fixed_against_count(_) => :fixed_against_count
    :moved_into_past => :moved_into_past
    :reaches_starting_day(_) => :reaches_starting_day
  }
}

spec fn other_of(conflict: Conflict) -> Size {
  match conflict.kind {
    :reply_before_filing(at) | :crosses_fixed_date(at) => at
    else => conflict.at
  }
}

spec fn is_listing(
  listing: ListedConflict,
  conflict: Conflict,
  deadlines: [Deadline],
  recounts: [Recount],
) -> Bool {
  deadline = deadlines.get(conflict.at) else return false
  other = deadlines.get(other_of(conflict)) else return false
  listing.kind == kind_of(conflict)
    and listing.case == deadline.case
    and listing.filing == deadline.filing
    and listing.line == deadline.line
    and dates_in(deadline, recounts) == listing.dates
    and listing.other_filing == other.filing
    and if conflict.kind is :fixed_against_count(count) {
      recounts.get(count) is some(recount)
        and listing.other == Dates { was: recount.was.due, now: recount.now.due }
        and listing.method == recount.count.method
        and listing.cause == recount.cause()
    } else if conflict.kind is :reaches_starting_day(count) {
      recounts.get(count) is some(recount)
        and listing.other == Dates { was: recount.count.start, now: recount.count.start }
        and listing.method == recount.count.method
    } else {
      dates_in(other, recounts) == listing.other
    }
}

spec fn clash_of(conflict: Conflict, places: [Place]) -> Clash {
  Clash {
    kind: kind_of(conflict),
    place: places.get(conflict.at) else 0,
    other: places.get(other_of(conflict)) else 0,
  }
}

spec fn is_worked_out(
  court: Court,
  docket: Docket,
  number: Size,
  batch: Batch,
  recounts: [Recount],
) -> Bool {
  is_gathered(docket, number, batch)
    and are_recounts(court, batch, recounts)
    and has_due_dates(court, docket, batch, recounts)
}

proof fn real_is_conflict(
  court: Court,
  docket: Docket,
  number: Size,
  today: Day,
  batch: Batch,
  recounts: [Recount],
  conflict: Conflict,
) {
  require is_worked_out(court, docket, number, batch, recounts)
  require conflict.at < batch.places.size, other_of(conflict) < batch.places.size
  require if conflict.kind is :fixed_against_count(count) {
    batch.deadlines[conflict.at].basis is :fixed(_, some(own)) and own == count
  }

  require if conflict.kind is :reaches_starting_day(count) {
    batch.deadlines[conflict.at].basis == :counted(count)
  }

  claim is_real(conflict, batch.deadlines, recounts, court, today)
    == is_conflict(court, docket, number, today, clash_of(conflict, batch.places))
}

proof fn listing_reports(
  court: Court,
  docket: Docket,
  number: Size,
  today: Day,
  batch: Batch,
  recounts: [Recount],
  conflict: Conflict,
  listing: ListedConflict,
) {
  require is_worked_out(court, docket, number, batch, recounts)
  require is_real(conflict, batch.deadlines, recounts, court, today)
  require is_listing(listing, conflict, batch.deadlines, recounts)
  claim reports(court, docket, listing, clash_of(conflict, batch.places))
}

// Returns the batch's own form of a conflict between two of its rows.
spec fn conflict_for(kind: ConflictKind, at: Size, other: Size, basis: Basis) -> Conflict {
  Conflict {
    at,
    kind: match kind {
      :reply_before_filing => :reply_before_filing(other)
      :crosses_fixed_date => :crosses_fixed_date(other)
      :fixed_on_closed_day => :fixed_on_closed_day
      :fixed_against_count => :fixed_against_count(basis.count() else 0)
      :moved_into_past => :moved_into_past
      :reaches_starting_day => :reaches_starting_day(basis.count() else 0)
    },
  }
}

proof fn conflict_is_real(
  court: Court,
  docket: Docket,
  number: Size,
  today: Day,
  batch: Batch,
  recounts: [Recount],
  clash: Clash,
) {
  require is_worked_out(court, docket, number, batch, recounts)
  require is_conflict(court, docket, number, today, clash)
  claim any conflict: Conflict {
    is_real(conflict, batch.deadlines, recounts, court, today)
      and clash_of(conflict, batch.places) == clash
  }

  prove batch.places.has(clash.place) and batch.places.has(clash.other)

  (at, other) = (batch.places.find(clash.place) else 0, batch.places.find(clash.other) else 0)
  found = conflict_for(clash.kind, at, other, batch.deadlines[at].basis)
  real_is_conflict(court, docket, number, today, batch, recounts, found)
}

proof fn conflicts_are_rows(
  court: Court,
  docket: Docket,
  number: Size,
  today: Day,
  batch: Batch,
  recounts: [Recount],
  found: [Conflict],
  conflicts: [ListedConflict],
) {
  require is_worked_out(court, docket, number, batch, recounts), conflicts.size == found.size
  require every conflict: Conflict {
    found.has(conflict) == is_real(conflict, batch.deadlines, recounts, court, today)
  }

  require every at, conflict in found {
    is_listing(conflicts[at], conflict, batch.deadlines, recounts)
  }

  claim every clash: Clash {
    if is_conflict(court, docket, number, today, clash) {
      any conflict in conflicts { reports(court, docket, conflict, clash) }
    }
  }

  claim every conflict in conflicts {
    any clash: Clash {
      is_conflict(court, docket, number, today, clash) and reports(court, docket, conflict, clash)
    }
  }

  prove every at, conflict in found {
    is_conflict(court, docket, number, today, clash_of(conflict, batch.places))
      and reports(court, docket, conflicts[at], clash_of(conflict, batch.places))
  } by {
    real_is_conflict(court, docket, number, today, batch, recounts, conflict)
    listing_reports(court, docket, number, today, batch, recounts, conflict, conflicts[at])
  }

  prove every clash: Clash {
    if is_conflict(court, docket, number, today, clash) {
      any conflict in found { clash_of(conflict, batch.places) == clash }
    }
  } by {
    conflict_is_real(court, docket, number, today, batch, recounts, clash)
  }
}
