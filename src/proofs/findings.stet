// Why what's true of a batch's deadlines is true of the docket's rows.
part of findings

spec fn is_gathered(docket: Docket, number: Size, batch: Batch) -> Bool {
  are_places_of(docket, number, batch.places)
    and batch.has_deadlines_of(docket)
    and batch.has_replies_of(docket)
    and batch.has_links_of(docket)
    and every place in batch.places {
      is_clear(docket, :answers, place) and not has_bad_link(docket, place)
    }
}

spec fn are_open(court: Court, recounts: [Recount]) -> Bool {
  every recount in recounts {
    recount.is_on_calendar(court) and is_open(court.now, recount.due)
  }
}

// Each deadline has its row's dates, and so has its count.
spec fn has_due_dates(court: Court, docket: Docket, batch: Batch, recounts: [Recount]) -> Bool {
  batch.deadlines.size == batch.places.size and every at, deadline in batch.deadlines {
    place = batch.places[at]
    dates_in(deadline, recounts) is some(dates)
      and due_of(court, docket, place).matches(dates)
      and if deadline.basis.count() is some(count) {
        count < recounts.size and is_recount_of(court, docket, place, recounts[count])
      } else {
        not has_count(docket.row_at(place))
      }
  }
}

// A deadline's count is its link's if it has a source, and otherwise its row's own.
proof fn count_of_deadline(docket: Docket, batch: Batch, at: Size) {
  require batch.has_deadlines_of(docket), batch.has_links_of(docket), at < batch.places.size

  spec row = docket.row_at(batch.places[at])

  claim if batch.deadlines[at].basis.count() is some(count) {
    if has_source(row) {
      batch.links.get(count - batch.counts.size) is some(link) and link.at == at
    } else {
      count < batch.counts.size and count_in(row) == batch.counts[count]
    }
  } else {
    not has_count(row)
  }
}

// A count has its row's starting days, so long as all those before it stay on the calendar. This is
// the induction along a chain.
proof fn count_starts_right(
  court: Court,
  docket: Docket,
  number: Size,
  batch: Batch,
  recounts: [Recount],
  at: Size,
  count: Size,
) {
  decreases count
  require is_gathered(docket, number, batch), are_recounts(court, batch, batch.links.size, recounts)
  require at < batch.places.size, batch.deadlines[at].basis.count() == count
  require every k, recount in recounts { k >= count or recount.is_on_calendar(court) }
  claim count < recounts.size and is_recount_of(court, docket, batch.places[at], recounts[count])

  count_of_deadline(docket, batch, at)
  if count >= batch.counts.size {
    link = batch.links[count - batch.counts.size]
    (source, place) = (batch.deadlines[link.source], batch.places[link.source])
    prove start_of(court, docket, batch.places[at]) == due_of(court, docket, place)
    if source.basis is :counted(earlier) {
      count_starts_right(court, docket, number, batch, recounts, link.source, earlier)
    }
  }
}

proof fn recount_stays(court: Court, docket: Docket, place: Place, recount: Recount) {
  require is_recount_of(court, docket, place, recount)
  claim recount.is_on_calendar(court) == stays_on_calendar(court, docket, place)
}

// The first count that leaves the calendar is some row's.
proof fn lost_count_is_row(
  court: Court,
  docket: Docket,
  number: Size,
  batch: Batch,
  recounts: [Recount],
  count: Size,
) {
  require is_gathered(docket, number, batch), are_recounts(court, batch, batch.links.size, recounts)
  require count < recounts.size, not recounts[count].is_on_calendar(court)
  require every k, recount in recounts { k >= count or recount.is_on_calendar(court) }
  claim any place in batch.places { is_mistaken(court, docket, place) }

  if count >= batch.counts.size {
    at = batch.links[count - batch.counts.size].at
    count_starts_right(court, docket, number, batch, recounts, at, count)
    recount_stays(court, docket, batch.places[at], recounts[count])
  } else if batch.places.first_where(each => count_in(docket.row_at(each)) == batch.counts[count])
      is some(place) {
    recount_stays(court, docket, place, recounts[count])
  }
}

proof fn counts_are_due(
  court: Court,
  docket: Docket,
  number: Size,
  batch: Batch,
  recounts: [Recount],
) {
  require is_gathered(docket, number, batch), are_recounts(court, batch, batch.links.size, recounts)
  require every recount in recounts { recount.is_on_calendar(court) }
  claim has_due_dates(court, docket, batch, recounts)
  claim every place in batch.places { not is_mistaken(court, docket, place) }

  prove every at, deadline in batch.deadlines {
    place = batch.places[at]
    dates_in(deadline, recounts) is some(dates)
      and due_of(court, docket, place).matches(dates)
      and not is_mistaken(court, docket, place)
      and if deadline.basis.count() is some(count) {
        count < recounts.size and is_recount_of(court, docket, place, recounts[count])
      } else {
        not has_count(docket.row_at(place))
      }
  } by {
    if deadline.basis.count() is some(count) {
      count_starts_right(court, docket, number, batch, recounts, at, count)
    }
  }
}

proof fn counts_are_rows(
  court: Court,
  docket: Docket,
  number: Size,
  batch: Batch,
  recounts: [Recount],
) {
  require is_gathered(docket, number, batch), are_recounts(court, batch, batch.links.size, recounts)
  require recounts.size <= 1 << 48
  claim (any recount in recounts { not recount.is_on_calendar(court) }) == any place: Place {
    is_row_of(docket, number, place) and is_mistaken(court, docket, place)
  }

  if recounts.find_where(recount => not recount.is_on_calendar(court)) is some(first) {
    lost_count_is_row(court, docket, number, batch, recounts, first)
  } else {
    counts_are_due(court, docket, number, batch, recounts)
  }
}

proof fn dates_are_due(
  court: Court,
  docket: Docket,
  number: Size,
  batch: Batch,
  recounts: [Recount],
) {
  require is_gathered(docket, number, batch), are_recounts(court, batch, batch.links.size, recounts)
  require are_open(court, recounts)
  claim has_due_dates(court, docket, batch, recounts)
  claim every place: Place {
    if is_row_of(docket, number, place) and docket.row_at(place).fixed is none {
      is_open(court.now, due_of(court, docket, place).now)
    }
  }

  counts_are_due(court, docket, number, batch, recounts)
}

spec fn is_real_change(change: Change, deadlines: [Deadline], recounts: [Recount]) -> Bool {
  deadlines.get(change.at) is some(deadline)
    and deadline.basis is :counted(count)
    and recounts.get(count) == change.recount
    and change.recount.was.end != change.recount.due
}

proof fn listing_is_change(
  court: Court,
  docket: Docket,
  number: Size,
  batch: Batch,
  recounts: [Recount],
  change: Change,
  listing: ListedChange,
) {
  require is_worked_out(court, docket, number, batch, recounts)
  require is_real_change(change, batch.deadlines, recounts),
    is_change_listing(listing, change, batch)
  claim is_change_of(court, docket, batch.places[change.at], listing)
}

proof fn changes_are_rows(
  court: Court,
  docket: Docket,
  number: Size,
  batch: Batch,
  recounts: [Recount],
  moved: [Change],
  changes: [ListedChange],
) {
  require is_worked_out(court, docket, number, batch, recounts), are_open(court, recounts)
  require changes.size == moved.size
  require every at, deadline in batch.deadlines {
    if deadline.basis is :counted(_)
        and dates_in(deadline, recounts) is some(dates)
        and dates.was != dates.now {
      any change in moved { change.at == at }
    }
  }

  require every k, change in moved {
    is_real_change(change, batch.deadlines, recounts)
      and is_change_listing(changes[k], change, batch)
  }

  claim every place: Place {
    if is_row_of(docket, number, place)
        and docket.row_at(place).fixed is none
        and due_of(court, docket, place).has_moved() {
      any change in changes { is_change_of(court, docket, place, change) }
    }
  }

  claim every change in changes {
    is_open(court.now, change.recount.due) and any place: Place {
      is_row_of(docket, number, place) and is_change_of(court, docket, place, change)
    }
  }

  prove every k, change in moved {
    is_row_of(docket, number, batch.places[change.at])
      and is_change_of(court, docket, batch.places[change.at], changes[k])
      and is_open(court.now, changes[k].recount.due)
  } by {
    listing_is_change(court, docket, number, batch, recounts, change, changes[k])
  }

  prove every at, place in batch.places {
    if docket.row_at(place).fixed is none and due_of(court, docket, place).has_moved() {
      any change in moved { change.at == at }
    }
  }
}

spec fn clash_of(conflict: Conflict, places: [Place]) -> Clash {
  Clash {
    kind: kind_of(conflict),
    place: places.get(conflict.at) else 0,
    other: places.get(other_of(conflict)) else 0,
  }
}

spec fn is_worked_out(
  court: Court,
  docket: Docket,
  number: Size,
  batch: Batch,
  recounts: [Recount],
) -> Bool {
  is_gathered(docket, number, batch) and has_due_dates(court, docket, batch, recounts)
}

proof fn real_is_conflict(
  court: Court,
  docket: Docket,
  number: Size,
  batch: Batch,
  recounts: [Recount],
  conflict: Conflict,
) {
  require is_worked_out(court, docket, number, batch, recounts)
  require conflict.at < batch.places.size, other_of(conflict) < batch.places.size
  require if conflict.kind is :fixed_against_count(count) {
    batch.deadlines[conflict.at].basis is :fixed(_, some(own)) and own == count
  }

  require if conflict.kind is :reaches_starting_day(count) {
    batch.deadlines[conflict.at].basis == :counted(count)
  }

  claim is_real(conflict, batch.deadlines, recounts, court)
    == is_conflict(court, docket, number, clash_of(conflict, batch.places))
}

proof fn listing_reports(
  court: Court,
  docket: Docket,
  number: Size,
  batch: Batch,
  recounts: [Recount],
  conflict: Conflict,
  listing: ListedConflict,
) {
  require is_worked_out(court, docket, number, batch, recounts)
  require is_real(conflict, batch.deadlines, recounts, court)
  require is_conflict_listing(listing, conflict, batch.deadlines, recounts)
  claim reports(court, docket, listing, clash_of(conflict, batch.places))
}

// Returns the batch's own form of a conflict between two of its rows.
spec fn conflict_for(kind: ConflictKind, at: Size, other: Size, basis: Basis) -> Conflict {
  Conflict {
    at,
    kind: match kind {
      :reply_before_filing => :reply_before_filing(other)
      :crosses_fixed_date => :crosses_fixed_date(other)
      :fixed_on_closed_day => :fixed_on_closed_day
      :fixed_against_count => :fixed_against_count(basis.count() else 0)
      :moved_into_past => :moved_into_past
      :reaches_starting_day => :reaches_starting_day(basis.count() else 0)
      :reply_on_same_day => :reply_on_same_day(other)
    },
  }
}

proof fn conflict_is_real(
  court: Court,
  docket: Docket,
  number: Size,
  batch: Batch,
  recounts: [Recount],
  clash: Clash,
) {
  require is_worked_out(court, docket, number, batch, recounts)
  require is_conflict(court, docket, number, clash)
  claim any conflict: Conflict {
    is_real(conflict, batch.deadlines, recounts, court)
      and clash_of(conflict, batch.places) == clash
  }

  prove batch.places.has(clash.place) and batch.places.has(clash.other)

  (at, other) = (batch.places.find(clash.place) else 0, batch.places.find(clash.other) else 0)
  found = conflict_for(clash.kind, at, other, batch.deadlines[at].basis)
  real_is_conflict(court, docket, number, batch, recounts, found)
}

proof fn conflicts_are_rows(
  court: Court,
  docket: Docket,
  number: Size,
  batch: Batch,
  recounts: [Recount],
  found: [Conflict],
  conflicts: [ListedConflict],
) {
  require is_worked_out(court, docket, number, batch, recounts), conflicts.size == found.size
  require every conflict: Conflict {
    found.has(conflict) == is_real(conflict, batch.deadlines, recounts, court)
  }

  require every at, conflict in found {
    is_conflict_listing(conflicts[at], conflict, batch.deadlines, recounts)
  }

  claim every clash: Clash {
    if is_conflict(court, docket, number, clash) {
      any conflict in conflicts { reports(court, docket, conflict, clash) }
    }
  }

  claim every conflict in conflicts {
    any clash: Clash {
      is_conflict(court, docket, number, clash) and reports(court, docket, conflict, clash)
    }
  }

  prove every at, conflict in found {
    is_conflict(court, docket, number, clash_of(conflict, batch.places))
      and reports(court, docket, conflicts[at], clash_of(conflict, batch.places))
  } by {
    real_is_conflict(court, docket, number, batch, recounts, conflict)
    listing_reports(court, docket, number, batch, recounts, conflict, conflicts[at])
  }

  prove every clash: Clash {
    if is_conflict(court, docket, number, clash) {
      any conflict in found { clash_of(conflict, batch.places) == clash }
    }
  } by {
    conflict_is_real(court, docket, number, batch, recounts, clash)
  }
}

spec fn has_every_clash(
  court: Court,
  docket: Docket,
  number: Size,
  conflicts: [ListedConflict],
) -> Bool {
  every clash: Clash {
    if is_conflict(court, docket, number, clash) {
      any conflict in conflicts { reports(court, docket, conflict, clash) }
    }
  }
}

proof fn lost_periods_are_told(
  court: Court,
  docket: Docket,
  number: Size,
  changes: [ListedChange],
  conflicts: [ListedConflict],
) {
  require has_every_clash(court, docket, number, conflicts)
  require every change in changes {
    any place: Place {
      is_row_of(docket, number, place) and is_change_of(court, docket, place, change)
    }
  }

  claim every change in changes {
    if change.recount.count.period > 0 and days_of_room(court, change.recount) <= 0 {
      any conflict in conflicts {
        conflict.case == change.case and conflict.line == change.line
      }
    }
  } by {
    prove every place: Place {
      if is_row_of(docket, number, place) and is_change_of(court, docket, place, change) {
        has_conflict_for(docket, place, conflicts)
      }
    } by {
      prove is_conflict(court, docket, number, Clash {
        kind: :reaches_starting_day,
        place,
        other: place,
      })
    }
  }
}

proof fn resets_are_told(court: Court, docket: Docket, number: Size, conflicts: [ListedConflict]) {
  require has_every_clash(court, docket, number, conflicts)
  claim every place: Place {
    every hearing: Place {
      if is_row_of(docket, number, place) and is_upset_by(court, docket, place, hearing) {
        has_conflict_for(docket, place, conflicts)
      }
    }
  } by {
    prove is_conflict(court, docket, number, Clash {
      kind: :crosses_fixed_date,
      place,
      other: hearing,
    })
  }
}

proof fn same_days_are_told(
  court: Court,
  docket: Docket,
  number: Size,
  conflicts: [ListedConflict],
) {
  require has_every_clash(court, docket, number, conflicts)
  claim every reply: Place {
    every filing: Place {
      if is_row_of(docket, number, reply) and is_squeezed_by(court, docket, reply, filing) {
        warns_of_same_day(docket, reply, conflicts)
      }
    }
  } by {
    prove is_conflict(court, docket, number, Clash {
      kind: :reply_on_same_day,
      place: reply,
      other: filing,
    })
  }
}

proof fn edits_are_rows(
  court: Court,
  docket: Docket,
  number: Size,
  batch: Batch,
  recounts: [Recount],
  edits: [ListedEdit],
) {
  require is_worked_out(court, docket, number, batch, recounts)
  require every deadline in batch.deadlines { are_edits_listed(edits, deadline, recounts) }
  require every each in edits {
    any deadline in batch.deadlines { is_edit_listing(each, deadline, recounts) }
  }

  claim every place: Place {
    if is_row_of(docket, number, place) { has_edits_for(court, docket, place, edits) }
  }

  claim every each in edits {
    any place: Place {
      is_row_of(docket, number, place) and is_edit_of(court, docket, place, each)
    }
  }

  prove every at, deadline in batch.deadlines {
    every each: ListedEdit {
      is_edit_listing(each, deadline, recounts) == is_edit_of(court, docket, batch.places[at], each)
    }
  }

  prove every at, place in batch.places { has_edits_for(court, docket, place, edits) } by {
    prove are_edits_listed(edits, batch.deadlines[at], recounts)
  }
}

proof fn resets_are_rows(docket: Docket, number: Size, batch: Batch) {
  require are_places_of(docket, number, batch.places), batch.has_deadlines_of(docket)
  claim every case: Id {
    (any deadline in batch.deadlines { deadline.case == case and deadline.reset_from is not none })
      == any place: Place {
        is_row_of(docket, number, place)
          and docket.case_at(place) == case
          and docket.row_at(place).reset_from is not none
      }
  }
}
