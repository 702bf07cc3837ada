// Why what's true of a batch's deadlines is true of the docket's rows.
part of findings

spec fn is_gathered(docket: Docket, number: Size, batch: Batch) -> Bool {
  are_places_of(docket, number, batch.places)
    and batch.has_deadlines_of(docket)
    and batch.has_replies_of(docket)
    and batch.has_links_of(docket)
    and every place in batch.places {
      is_clear(docket, :answers, place) and not has_bad_link(docket, place)
    }
}

// The deadline `at` has its row's dates, and so has its count.
spec fn is_due(court: Court, docket: Docket, batch: Batch, revision: Revision, at: Int) -> Bool {
  deadline = batch.deadlines.get(at) else return false
  place = batch.places.get(at) else return false
  revision.dates.get(at) is some(dates)
    and due_of(court, docket, place).matches(dates)
    and if deadline.basis.count() is some(count) {
      revision.recounts.get(count) is some(recount) and is_recount_of(court, docket, place, recount)
    } else {
      not has_count(docket.row_at(place))
    }
}

spec fn has_due_dates(court: Court, docket: Docket, batch: Batch, revision: Revision) -> Bool {
  batch.deadlines.size == batch.places.size
    and revision.dates.size == batch.places.size
    and every at in 0..batch.places.size { is_due(court, docket, batch, revision, at) }
}

spec fn are_open(court: Court, batch: Batch, revision: Revision) -> Bool {
  revision.dates.size == batch.deadlines.size and every at, deadline in batch.deadlines {
    if deadline.basis is :counted(_) { is_open(court.now, revision.dates[at].now) }
  }
}

spec fn has_lost_count(court: Court, batch: Batch, revision: Revision) -> Bool {
  any deadline in batch.deadlines { is_lost(court, deadline, revision.recounts) }
}

spec fn has_mistake(court: Court, docket: Docket, batch: Batch) -> Bool {
  any place in batch.places { is_mistaken(court, docket, place) }
}

// A deadline's count is its link's if it has a source, and otherwise its row's own.
proof fn count_of_deadline(docket: Docket, batch: Batch, at: Size) {
  require batch.has_deadlines_of(docket), batch.has_links_of(docket), at < batch.places.size

  spec row = docket.row_at(batch.places[at])

  claim if batch.deadlines[at].basis.count() is some(count) {
    if has_source(row) {
      batch.links.get(count - batch.counts.size) is some(link) and link.at == at
    } else {
      count < batch.counts.size and count_in(row) == batch.counts[count]
    }
  } else {
    not has_count(row)
  }
}

// If either the counts or the rows have nothing wrong with them, then a deadline has its row's
// dates, and both are sound. This is the induction along a chain.
proof fn deadline_is_due(
  court: Court,
  docket: Docket,
  number: Size,
  batch: Batch,
  revision: Revision,
  at: Size,
) {
  decreases batch.deadlines.get(at)?.basis.count() else 0
  require is_gathered(docket, number, batch), revision.is_of(court, batch), at < batch.places.size
  require not has_lost_count(court, batch, revision) or not has_mistake(court, docket, batch)
  claim is_due(court, docket, batch, revision, at)
  claim not is_lost(court, batch.deadlines[at], revision.recounts)
  claim not is_mistaken(court, docket, batch.places[at])

  count_of_deadline(docket, batch, at)
  if batch.deadlines[at].basis.count() is some(count) {
    if count >= batch.counts.size {
      link = batch.links[count - batch.counts.size]
      prove start_of(court, docket, batch.places[at])
        == due_of(court, docket, batch.places[link.source])
      if batch.deadlines[link.source].basis is :counted(_) {
        deadline_is_due(court, docket, number, batch, revision, link.source)
      }
    }

    prove is_recount_of(court, docket, batch.places[at], revision.recounts[count])
    prove is_lost(court, batch.deadlines[at], revision.recounts)
      == not stays_on_calendar(court, docket, batch.places[at])
  }
}

proof fn counts_are_rows(
  court: Court,
  docket: Docket,
  number: Size,
  batch: Batch,
  revision: Revision,
) {
  require is_gathered(docket, number, batch), revision.is_of(court, batch)
  claim has_lost_count(court, batch, revision) == any place: Place {
    is_row_of(docket, number, place) and is_mistaken(court, docket, place)
  }

  claim has_lost_count(court, batch, revision) or has_due_dates(court, docket, batch, revision)

  if not has_lost_count(court, batch, revision) or not has_mistake(court, docket, batch) {
    prove every at, deadline in batch.deadlines {
      is_due(court, docket, batch, revision, at)
        and not is_lost(court, deadline, revision.recounts)
        and not is_mistaken(court, docket, batch.places[at])
    } by {
      deadline_is_due(court, docket, number, batch, revision, at)
    }
  }
}

proof fn dates_are_open(
  court: Court,
  docket: Docket,
  number: Size,
  batch: Batch,
  revision: Revision,
) {
  require is_worked_out(court, docket, number, batch, revision), are_open(court, batch, revision)
  claim every place: Place {
    if is_row_of(docket, number, place) and docket.row_at(place).fixed is none {
      is_open(court.now, due_of(court, docket, place).now)
    }
  }
}

spec fn is_real_change(change: Change, deadlines: [Deadline], revision: Revision) -> Bool {
  deadlines.get(change.at) is some(deadline)
    and deadline.basis is :counted(count)
    and revision.recounts.get(count) == change.recount
    and revision.dates.get(change.at) == change.dates
    and change.dates.was != change.dates.now
}

proof fn listing_is_change(
  court: Court,
  docket: Docket,
  number: Size,
  batch: Batch,
  revision: Revision,
  change: Change,
  listing: ListedChange,
) {
  require is_worked_out(court, docket, number, batch, revision)
  require is_real_change(change, batch.deadlines, revision),
    is_change_listing(listing, change, batch)
  claim is_change_of(court, docket, batch.places[change.at], listing)
}

proof fn changes_are_rows(
  court: Court,
  docket: Docket,
  number: Size,
  batch: Batch,
  revision: Revision,
  moved: [Change],
  changes: [ListedChange],
) {
  require is_worked_out(court, docket, number, batch, revision), are_open(court, batch, revision)
  require changes.size == moved.size
  require every at, deadline in batch.deadlines {
    if deadline.basis is :counted(_)
        and revision.dates.get(at) is some(dates)
        and dates.was != dates.now {
      any change in moved { change.at == at }
    }
  }

  require every k, change in moved {
    is_real_change(change, batch.deadlines, revision)
      and is_change_listing(changes[k], change, batch)
  }

  claim every place: Place {
    if is_row_of(docket, number, place)
        and docket.row_at(place).fixed is none
        and due_of(court, docket, place).has_moved() {
      any change in changes { is_change_of(court, docket, place, change) }
    }
  }

  claim every change in changes {
    is_open(court.now, change.dates.now) and any place: Place {
      is_row_of(docket, number, place) and is_change_of(court, docket, place, change)
    }
  }

  prove every k, change in moved {
    is_row_of(docket, number, batch.places[change.at])
      and is_change_of(court, docket, batch.places[change.at], changes[k])
      and is_open(court.now, changes[k].dates.now)
  } by {
    listing_is_change(court, docket, number, batch, revision, change, changes[k])
  }

  prove every at, place in batch.places {
    if docket.row_at(place).fixed is none and due_of(court, docket, place).has_moved() {
      any change in moved { change.at == at }
    }
  }
}

spec fn is_worked_out(
  court: Court,
  docket: Docket,
  number: Size,
  batch: Batch,
  revision: Revision,
) -> Bool {
  is_gathered(docket, number, batch) and has_due_dates(court, docket, batch, revision)
}

proof fn real_is_conflict(
  court: Court,
  docket: Docket,
  number: Size,
  batch: Batch,
  revision: Revision,
  conflict: Conflict,
) {
  require is_worked_out(court, docket, number, batch, revision)
  require is_real(conflict, batch.deadlines, revision, court)
  claim any other in batch.places {
    is_conflict(court, docket, number, Clash {
      kind: conflict.kind,
      place: batch.places[conflict.at],
      other,
    })
  }

  prove is_due(court, docket, batch, revision, conflict.at)
}

proof fn conflict_is_real(
  court: Court,
  docket: Docket,
  number: Size,
  batch: Batch,
  revision: Revision,
  clash: Clash,
) {
  require is_worked_out(court, docket, number, batch, revision)
  require is_conflict(court, docket, number, clash)
  claim any at, place in batch.places {
    place == clash.place
      and is_real(Conflict { at, kind: clash.kind }, batch.deadlines, revision, court)
  }

  prove batch.places.has(clash.place) and batch.places.has(clash.other)

  (at, other) = (batch.places.find(clash.place) else 0, batch.places.find(clash.other) else 0)
  prove is_due(court, docket, batch, revision, at) and is_due(court, docket, batch, revision, other)
  prove is_real(Conflict { at, kind: clash.kind }, batch.deadlines, revision, court) by {
    cases clash.kind
  }
}

proof fn conflicts_are_rows(
  court: Court,
  docket: Docket,
  number: Size,
  batch: Batch,
  revision: Revision,
  found: [Conflict],
  conflicts: [ListedConflict],
) {
  require is_worked_out(court, docket, number, batch, revision), conflicts.size == found.size
  require every conflict: Conflict {
    found.has(conflict) == is_real(conflict, batch.deadlines, revision, court)
  }

  require every at, conflict in found {
    is_conflict_listing(conflicts[at], conflict, batch.deadlines, revision)
  }

  claim has_every_clash(court, docket, number, conflicts)
  claim every conflict in conflicts {
    any clash: Clash {
      is_conflict(court, docket, number, clash) and reports(court, docket, conflict, clash)
    }
  }

  prove every at, conflict in found {
    any clash: Clash {
      is_conflict(court, docket, number, clash) and reports(court, docket, conflicts[at], clash)
    }
  } by {
    real_is_conflict(court, docket, number, batch, revision, conflict)
  }

  prove every clash: Clash {
    if is_conflict(court, docket, number, clash) {
      any conflict in found {
        conflict.kind == clash.kind and batch.places.get(conflict.at) == clash.place
      }
    }
  } by {
    conflict_is_real(court, docket, number, batch, revision, clash)
  }
}

spec fn can_all_be_told(court: Court, docket: Docket, number: Size) -> Bool {
  every place: Place {
    if is_row_of(docket, number, place) { can_be_told(court, docket, place) }
  }
}

proof fn rows_can_be_told(
  court: Court,
  docket: Docket,
  number: Size,
  batch: Batch,
  revision: Revision,
) {
  require is_worked_out(court, docket, number, batch, revision)
  claim can_all_be_told(court, docket, number)

  prove every place in batch.places { can_be_told(court, docket, place) }
}

// Returns a row as another's conflict would name it.
spec fn as_other_filing(court: Court, docket: Docket, place: Place) -> OtherFiling {
  due = due_of(court, docket, place)
  dates = Dates { was: i32.of(due.was) else 0, now: i32.of(due.now) else 0 }
  OtherFiling { name: Id.of(docket.row_at(place).filing) else 0, dates }
}

spec fn has_every_clash(
  court: Court,
  docket: Docket,
  number: Size,
  conflicts: [ListedConflict],
) -> Bool {
  every clash: Clash {
    if is_conflict(court, docket, number, clash) {
      any conflict in conflicts { reports(court, docket, conflict, clash) }
    }
  }
}

proof fn lost_periods_are_told(
  court: Court,
  docket: Docket,
  number: Size,
  changes: [ListedChange],
  conflicts: [ListedConflict],
) {
  require has_every_clash(court, docket, number, conflicts)
  require every change in changes {
    any place: Place {
      is_row_of(docket, number, place) and is_change_of(court, docket, place, change)
    }
  }

  claim every change in changes {
    if change.recount.count.period > 0 and days_of_room(court, change) <= 0 {
      any conflict in conflicts {
        conflict.case == change.case and conflict.line == change.line
      }
    }
  } by {
    prove every place: Place {
      if is_row_of(docket, number, place) and is_change_of(court, docket, place, change) {
        has_conflict_for(docket, place, conflicts)
      }
    } by {
      prove is_conflict(court, docket, number, Clash {
        kind: :reaches_starting_day(change.recount.count.start, change.recount.count.method),
        place,
        other: place,
      })
    }
  }
}

proof fn resets_are_told(court: Court, docket: Docket, number: Size, conflicts: [ListedConflict]) {
  require has_every_clash(court, docket, number, conflicts), can_all_be_told(court, docket, number)
  claim every place: Place {
    every hearing: Place {
      if is_row_of(docket, number, place) and is_upset_by(court, docket, place, hearing) {
        has_conflict_for(docket, place, conflicts)
      }
    }
  } by {
    prove is_conflict(court, docket, number, Clash {
      kind: :crosses_fixed_date(as_other_filing(court, docket, hearing)),
      place,
      other: hearing,
    })
  }
}

proof fn same_days_are_told(
  court: Court,
  docket: Docket,
  number: Size,
  conflicts: [ListedConflict],
) {
  require has_every_clash(court, docket, number, conflicts), can_all_be_told(court, docket, number)
  claim every reply: Place {
    every filing: Place {
      if is_row_of(docket, number, reply) and is_squeezed_by(court, docket, reply, filing) {
        warns_of_same_day(docket, reply, conflicts)
      }
    }
  } by {
    prove is_conflict(court, docket, number, Clash {
      kind: :reply_on_same_day(as_other_filing(court, docket, filing)),
      place: reply,
      other: filing,
    })
  }
}

proof fn edits_are_rows(
  court: Court,
  docket: Docket,
  number: Size,
  batch: Batch,
  revision: Revision,
  edits: [ListedEdit],
) {
  require is_worked_out(court, docket, number, batch, revision)
  require every at in 0..batch.deadlines.size {
    are_edits_listed(edits, at, batch.deadlines, revision)
  }

  require every each in edits {
    any at in 0..batch.deadlines.size { is_edit_listing(each, at, batch.deadlines, revision) }
  }

  claim every place: Place {
    if is_row_of(docket, number, place) { has_edits_for(court, docket, place, edits) }
  }

  claim every each in edits {
    any place: Place {
      is_row_of(docket, number, place) and is_edit_of(court, docket, place, each)
    }
  }

  prove every at, place in batch.places { has_edits_for(court, docket, place, edits) } by {
    prove are_edits_listed(edits, at, batch.deadlines, revision)
  }
}

proof fn resets_are_rows(docket: Docket, number: Size, batch: Batch) {
  require are_places_of(docket, number, batch.places), batch.has_deadlines_of(docket)
  claim every case: Id {
    (any deadline in batch.deadlines { deadline.case == case and deadline.reset_from is not none })
      == any place: Place {
        is_row_of(docket, number, place)
          and docket.case_at(place) == case
          and docket.row_at(place).reset_from is not none
      }
  }
}
