// Finds what recounting can't settle, and a clerk or a judge has to look at.
import ./batch { Deadline }
import ./calendar { Day, all_kinds, is_closed }
import ./counting { Stage }
import ./court { Court }
import ./crossings { Crossing, changes_place, crossings_in }
import ./names { Id }
import ./positions { positions_of }
import ./revision { Dates, Recount, Revision }

// `at` is a position among a batch's deadlines.
pub data Conflict { at: Size, kind: ConflictKind }

// Each kind has what it takes to explain it, apart from the deadline's own name and dates. A
// `method` is a position in the court's list of methods.
pub type ConflictKind =
  | reply_before_filing(filing: OtherFiling)
  | crosses_fixed_date(fixed: OtherFiling)
  | fixed_on_closed_day
  | fixed_against_count(counted: Dates, method: Size, cause: Stage)
  | moved_into_past
  | reaches_starting_day(start: Day, method: Size)
  | reply_on_same_day(filing: OtherFiling)

// Another filing of the same case.
pub data OtherFiling { name: Id, dates: Dates }

spec fn is_filing_at(
  filing: OtherFiling,
  at: Size,
  deadlines: [Deadline],
  revision: Revision,
) -> Bool {
  deadlines.get(at)?.filing == filing.name and revision.dates.get(at) == filing.dates
}

// Whether there really is such a conflict.
pub spec fn is_real(
  conflict: Conflict,
  deadlines: [Deadline],
  revision: Revision,
  court: Court,
) -> Bool {
  deadline = deadlines.get(conflict.at) else return false
  dates = revision.dates.get(conflict.at) else return false
  match conflict.kind {
    :reply_before_filing(filing) => deadline.answers is some(at)
      and is_filing_at(filing, at, deadlines, revision)
      and dates.now < filing.dates.now
    :crosses_fixed_date(fixed) => changes_place(dates, fixed.dates) and any at, other in deadlines {
      other.case == deadline.case
        and other.basis is :fixed(_, _)
        and is_filing_at(fixed, at, deadlines, revision)
    }
    :fixed_on_closed_day =>
      deadline.basis is :fixed(day, _) and is_closed(court.now.schedule, all_kinds, day)
    :fixed_against_count(counted, method, cause) => deadline.basis is :fixed(day, some(at))
      and revision.recounts.get(at) is some(recount)
      and counted == Dates { was: recount.was.end, now: recount.now.end }
      and (method, cause) == (recount.count.method, recount.cause())
      and counted.now != counted.was
      and counted.now != day
    :moved_into_past =>
      deadline.basis is :counted(_) and dates.was != dates.now and dates.now < court.today
    :reaches_starting_day(start, method) => deadline.basis is :counted(at)
      and revision.recounts.get(at) is some(recount)
      and (start, method) == (recount.count.start, recount.count.method)
      and (dates.now != dates.was or start != recount.old_start)
      and recount.count.period > 0
      and court.rulebook.methods.get(method)?.rule.direction is some(direction)
      and if direction is :forward { dates.now <= start } else { dates.now >= start }
    :reply_on_same_day(filing) => deadline.answers is some(at)
      and is_filing_at(filing, at, deadlines, revision)
      and dates.now == filing.dates.now
      and dates.was != filing.dates.was
  }
}

// Returns them in order of case, and then of kind.
pub fn conflicts_in(deadlines: [Deadline], revision: Revision, court: Court) -> List<Conflict> {
  require revision.dates.size == deadlines.size

  // Every real conflict is reported, and nothing else is.
  claim every conflict: Conflict {
    result.has(conflict) == is_real(conflict, deadlines, revision, court)
  }

  claim are_by_case(result, deadlines)

  moved = positions_of(revision.dates.map(dates => dates.was != dates.now))
  fixed = positions_of(deadlines.map(deadline => deadline.basis is :fixed(_, _)))
  (early, same_day) = reply_conflicts(deadlines, revision, court)
  found = early
    + crossed_fixed_dates(deadlines, revision, court, moved, fixed)
    + fixed_on_closed_days(deadlines, revision, court, fixed)
    + fixed_against_counts(deadlines, revision, court, fixed)
    + moves_into_past(deadlines, revision, court, moved)
    + moves_to_start(deadlines, revision, court)
    + same_day
  by_case(found, deadlines)
}

pub spec fn are_by_case(conflicts: [Conflict], deadlines: [Deadline]) -> Bool {
  (every conflict in conflicts { conflict.at < deadlines.size }) and every j in 0..conflicts.size {
    every i in 0..j {
      deadlines[conflicts[i].at].case <= deadlines[conflicts[j].at].case
    }
  }
}

fn by_case(take conflicts: List<Conflict>, deadlines: [Deadline]) -> List<Conflict> {
  proved require every conflict in conflicts { conflict.at < deadlines.size }
  claim every conflict: Conflict { result.has(conflict) == (old conflicts).has(conflict) }
  claim are_by_case(result, deadlines)

  conflicts.sort_by_int(conflict => deadlines[conflict.at].case)
  conflicts
}

// These are the positions of just the deadlines whose two dates differ.
spec fn are_moved(moved: [Size], dates: [Dates]) -> Bool {
  (every at in moved { at < dates.size })
    and every at, own in dates { moved.has(at) == (own.was != own.now) }
}

// These are the positions of just the judge's dates.
spec fn are_fixed(fixed: [Size], deadlines: [Deadline]) -> Bool {
  (every at in fixed { at < deadlines.size })
    and every at, deadline in deadlines { fixed.has(at) == (deadline.basis is :fixed(_, _)) }
}

inline fn filing_at(at: Size, deadlines: [Deadline], revision: Revision) -> OtherFiling {
  OtherFiling { name: deadlines[at].filing, dates: revision.dates[at] }
}

// Returns the replies that are due before their filings, and those that are now on the same day.
fn reply_conflicts(
  deadlines: [Deadline],
  revision: Revision,
  court: Court,
) -> (List<Conflict>, List<Conflict>) {
  claim every conflict: Conflict {
    result.0.has(conflict)
      == (conflict.kind is :reply_before_filing(_)
        and is_real(conflict, deadlines, revision, court))
  }

  claim every conflict: Conflict {
    result.1.has(conflict)
      == (conflict.kind is :reply_on_same_day(_) and is_real(conflict, deadlines, revision, court))
  }

  var early = List<Conflict>(), same_day = List<Conflict>()
  replies = positions_of(deadlines.map(deadline => deadline.answers is not none))
  for done, at in replies {
    invariant every conflict: Conflict {
      early.has(conflict)
        == (replies[..done].has(conflict.at)
          and conflict.kind is :reply_before_filing(_)
          and is_real(conflict, deadlines, revision, court))
    }

    invariant every conflict: Conflict {
      same_day.has(conflict)
        == (replies[..done].has(conflict.at)
          and conflict.kind is :reply_on_same_day(_)
          and is_real(conflict, deadlines, revision, court))
    }

    answered = deadlines[at].answers else continue
    (reply, filing) = (revision.dates[at], filing_at(answered, deadlines, revision))
    if reply.now < filing.dates.now {
      early.push(Conflict { at, kind: :reply_before_filing(filing) })
    } else if reply.now == filing.dates.now and reply.was != filing.dates.was {
      same_day.push(Conflict { at, kind: :reply_on_same_day(filing) })
    }
  }

  (early, same_day)
}

fn crossed_fixed_dates(
  deadlines: [Deadline],
  revision: Revision,
  court: Court,
  moved: [Size],
  fixed: [Size],
) -> List<Conflict> {
  proved require are_moved(moved, revision.dates) and are_fixed(fixed, deadlines)
  claim every conflict: Conflict {
    result.has(conflict)
      == (conflict.kind is :crosses_fixed_date(_) and is_real(conflict, deadlines, revision, court))
  }

  crossings = crossings_in(deadlines, revision.dates, moved, fixed)
  found = crossings.map(crossing => Conflict {
    at: crossing.at,
    kind: :crosses_fixed_date(filing_at(crossing.fixed, deadlines, revision)),
  })

  prove every at, deadline in deadlines {
    every position, other in deadlines {
      if other.case == deadline.case
          and other.basis is :fixed(_, _)
          and changes_place(revision.dates[at], revision.dates[position]) {
        crossings.has(Crossing { at, fixed: position })
      }
    }
  }

  found
}

fn fixed_on_closed_days(
  deadlines: [Deadline],
  revision: Revision,
  court: Court,
  fixed: [Size],
) -> List<Conflict> {
  proved require revision.dates.size == deadlines.size and are_fixed(fixed, deadlines)
  claim every conflict: Conflict {
    result.has(conflict)
      == (conflict.kind is :fixed_on_closed_day and is_real(conflict, deadlines, revision, court))
  }

  var found = List<Conflict>()
  for done, at in fixed {
    invariant every conflict: Conflict {
      found.has(conflict)
        == (fixed[..done].has(conflict.at)
          and conflict.kind is :fixed_on_closed_day
          and is_real(conflict, deadlines, revision, court))
    }

    if deadlines[at].basis is :fixed(day, _) and court.now.is_closed_on(day) {
      found.push(Conflict { at, kind: :fixed_on_closed_day })
    }
  }

  found
}

// Finds each judge's date that the closure would have moved elsewhere, if it had been calculated.
fn fixed_against_counts(
  deadlines: [Deadline],
  revision: Revision,
  court: Court,
  fixed: [Size],
) -> List<Conflict> {
  proved require revision.dates.size == deadlines.size and are_fixed(fixed, deadlines)
  claim every conflict: Conflict {
    result.has(conflict)
      == (conflict.kind is :fixed_against_count(_, _, _)
        and is_real(conflict, deadlines, revision, court))
  }

  var found = List<Conflict>()
  for done, at in fixed {
    invariant every conflict: Conflict {
      found.has(conflict)
        == (fixed[..done].has(conflict.at)
          and conflict.kind is :fixed_against_count(_, _, _)
          and is_real(conflict, deadlines, revision, court))
    }

    :fixed(day, some(position)) = deadlines[at].basis else continue
    recount = revision.recounts[position]
    counted = Dates { was: recount.was.end, now: recount.now.end }
    if counted.now != counted.was and counted.now != day {
      kind: ConflictKind = :fixed_against_count(counted, recount.count.method, recount.cause())
      found.push(Conflict { at, kind })
    }
  }

  found
}

fn moves_into_past(
  deadlines: [Deadline],
  revision: Revision,
  court: Court,
  moved: [Size],
) -> List<Conflict> {
  proved require are_moved(moved, revision.dates)
  claim every conflict: Conflict {
    result.has(conflict)
      == (conflict.kind is :moved_into_past and is_real(conflict, deadlines, revision, court))
  }

  var found = List<Conflict>()
  for done, at in moved {
    invariant every conflict: Conflict {
      found.has(conflict)
        == (moved[..done].has(conflict.at)
          and conflict.kind is :moved_into_past
          and is_real(conflict, deadlines, revision, court))
    }

    if revision.dates[at].now < court.today and deadlines[at].basis is :counted(_) {
      found.push(Conflict { at, kind: :moved_into_past })
    }
  }

  found
}

// Finds each deadline that's now on or beyond the day that it's counted from, if either moved.
fn moves_to_start(deadlines: [Deadline], revision: Revision, court: Court) -> List<Conflict> {
  claim every conflict: Conflict {
    result.has(conflict)
      == (conflict.kind is :reaches_starting_day(_, _)
        and is_real(conflict, deadlines, revision, court))
  }

  var found = List<Conflict>()
  for at, deadline in deadlines {
    :counted(position) = deadline.basis else continue
    Recount { count, old_start, .. } = revision.recounts[position]
    Dates { was, now } = revision.dates[at]

    // The direction is hard to predict, so it isn't branched on.
    is_forward = court.rulebook.methods[count.method].rule.direction is :forward
    has_room = (now != count.start) & ((now > count.start) == is_forward)
    if not has_room and count.period > 0 and (now != was or count.start != old_start) {
      found.push(Conflict { at, kind: :reaches_starting_day(count.start, count.method) })
    }
  }

  found
}
