// Finds what recounting can't settle, and a clerk or a judge has to look at.
import ./batch { Deadline }
import ./calendar { Calendar, Day, all_kinds, is_closed }
import ./counting { Method }
import ./court { Court }
import ./crossings { changes_place, crossings_in }
import ./positions { positions_of }
import ./revision { Dates, Recount, Revision }

// `at` and the positions in a Kind are among a batch's deadlines.
pub data Conflict { at: Size, kind: Kind }

pub type Kind =
  | reply_before_filing(filing: Size)
  | crosses_fixed_date(fixed: Size)
  | fixed_on_closed_day
  | fixed_against_count(count: Size)
  | moved_into_past
  | reaches_starting_day(count: Size)
  | reply_on_same_day(filing: Size)

spec fn moved_elsewhere(recount: Recount, day: Int) -> Bool {
  recount.now.end != recount.was.end and recount.now.end != day
}

spec fn reaches_start(recount: Recount, dates: Dates, methods: [Method]) -> Bool {
  Recount { count, old_start, .. } = recount
  method = methods.get(count.method) else return false
  (dates.now != dates.was or count.start != old_start)
    and count.period > 0
    and match method.rule.direction {
      :forward => dates.now <= count.start
      :backward => dates.now >= count.start
    }
}

spec fn now_coincide(dates: Dates, other: Dates) -> Bool {
  dates.now == other.now and dates.was != other.was
}

// Whether there really is such a conflict.
pub spec fn is_real(
  conflict: Conflict,
  deadlines: [Deadline],
  revision: Revision,
  court: Court,
) -> Bool {
  deadline = deadlines.get(conflict.at) else return false
  dates = revision.dates.get(conflict.at) else return false
  match conflict.kind {
    :reply_before_filing(at) =>
      deadline.answers == at and revision.dates.get(at) is some(other) and dates.now < other.now
    :crosses_fixed_date(at) => deadlines.get(at) is some(fixed)
      and fixed.case == deadline.case
      and fixed.basis is :fixed(_, _)
      and revision.dates.get(at) is some(other)
      and changes_place(dates, other)
    :fixed_on_closed_day =>
      deadline.basis is :fixed(day, _) and is_closed(court.now.schedule, all_kinds, day)
    :fixed_against_count(at) => deadline.basis is :fixed(day, some(count))
      and count == at
      and revision.recounts.get(count) is some(recount)
      and moved_elsewhere(recount, day)
    :moved_into_past =>
      deadline.basis is :counted(_) and dates.was != dates.now and dates.now < court.today
    :reaches_starting_day(at) => deadline.basis == :counted(at)
      and revision.recounts.get(at) is some(recount)
      and reaches_start(recount, dates, court.rulebook.methods)
    :reply_on_same_day(at) => deadline.answers == at
      and revision.dates.get(at) is some(other)
      and now_coincide(dates, other)
  }
}

// Returns them in order of case, and then of kind.
pub fn conflicts_in(deadlines: [Deadline], revision: Revision, court: Court) -> List<Conflict> {
  require revision.dates.size == deadlines.size
  proved require every at, deadline in deadlines {
    if deadline.basis is :fixed(day, _) { revision.dates[at].now == day }
  }

  // Every real conflict is reported, and nothing else is.
  claim every conflict: Conflict {
    if is_real(conflict, deadlines, revision, court) { result.has(conflict) }
  }

  claim every conflict in result { is_real(conflict, deadlines, revision, court) }
  claim are_by_case(result, deadlines)

  Revision { recounts, dates } = revision
  moved = positions_of(dates.map(each => each.was != each.now))
  fixed = positions_of(deadlines.map(deadline => deadline.basis is :fixed(_, _)))
  crossed = crossings_in(deadlines, dates, moved, fixed)
    .map(crossing => Conflict { at: crossing.at, kind: :crosses_fixed_date(crossing.fixed) })

  closed = fixed_on_closed_days(dates, fixed, court.now)
  against = fixed_against_counts(deadlines, recounts, fixed)
  past = moves_into_past(deadlines, dates, moved, court.today)
  reached = moves_to_start(deadlines, dates, recounts, court.rulebook.methods)
  (early, same_day) = (early_replies(deadlines, dates), same_day_replies(deadlines, dates))
  by_case(early, crossed, closed, against, past, reached, same_day, deadlines)
}

pub spec fn are_by_case(conflicts: [Conflict], deadlines: [Deadline]) -> Bool {
  (every conflict in conflicts { conflict.at < deadlines.size }) and every j in 0..conflicts.size {
    every i in 0..j {
      deadlines[conflicts[i].at].case <= deadlines[conflicts[j].at].case
    }
  }
}

fn by_case(
  early: [Conflict],
  crossed: [Conflict],
  closed: [Conflict],
  against: [Conflict],
  past: [Conflict],
  reached: [Conflict],
  same_day: [Conflict],
  deadlines: [Deadline],
) -> List<Conflict> {
  proved require every conflict in early + crossed + closed + against + past + reached + same_day {
    conflict.at < deadlines.size
  }

  claim every conflict in early { result.has(conflict) }
  claim every conflict in crossed { result.has(conflict) }
  claim every conflict in closed { result.has(conflict) }
  claim every conflict in against { result.has(conflict) }
  claim every conflict in past { result.has(conflict) }
  claim every conflict in reached { result.has(conflict) }
  claim every conflict in same_day { result.has(conflict) }
  claim every conflict in result {
    early.has(conflict)
      or crossed.has(conflict)
      or closed.has(conflict)
      or against.has(conflict)
      or past.has(conflict)
      or reached.has(conflict)
      or same_day.has(conflict)
  }

  claim are_by_case(result, deadlines)

  var found = early + crossed + closed + against + past + reached + same_day
  found.sort_by_int(conflict => deadlines[conflict.at].case)
  found
}

fn early_replies(deadlines: [Deadline], dates: [Dates]) -> List<Conflict> {
  require dates.size == deadlines.size
  claim every at, reply in deadlines {
    if reply.answers is some(filing) {
      filing < dates.size
        and (dates[at].now >= dates[filing].now
          or result.has(Conflict { at, kind: :reply_before_filing(filing) }))
    }
  }

  claim every conflict in result {
    conflict.at < deadlines.size
      and conflict.kind is :reply_before_filing(filing)
      and deadlines[conflict.at].answers == filing
      and filing < dates.size
      and dates[conflict.at].now < dates[filing].now
  }

  var found = List<Conflict>()
  for at in positions_of(deadlines.map(deadline => deadline.answers is not none)) {
    if deadlines[at].answers is some(filing) and dates[at].now < dates[filing].now {
      found.push(Conflict { at, kind: :reply_before_filing(filing) })
    }
  }

  found
}

fn same_day_replies(deadlines: [Deadline], dates: [Dates]) -> List<Conflict> {
  require dates.size == deadlines.size
  claim every at, reply in deadlines {
    if reply.answers is some(filing) {
      filing < dates.size
        and (not now_coincide(dates[at], dates[filing])
          or result.has(Conflict { at, kind: :reply_on_same_day(filing) }))
    }
  }

  claim every conflict in result {
    conflict.at < deadlines.size
      and conflict.kind is :reply_on_same_day(filing)
      and deadlines[conflict.at].answers == filing
      and filing < dates.size
      and now_coincide(dates[conflict.at], dates[filing])
  }

  var found = List<Conflict>()
  for at in positions_of(deadlines.map(deadline => deadline.answers is not none)) {
    if deadlines[at].answers is some(filing)
        and dates[at].now == dates[filing].now
        and dates[at].was != dates[filing].was {
      found.push(Conflict { at, kind: :reply_on_same_day(filing) })
    }
  }

  found
}

fn fixed_on_closed_days(dates: [Dates], fixed: [Size], calendar: Calendar) -> List<Conflict> {
  proved require every at in fixed { at < dates.size }
  claim every conflict: Conflict {
    result.has(conflict)
      == (conflict.kind is :fixed_on_closed_day
        and fixed.has(conflict.at)
        and is_closed(calendar.schedule, all_kinds, dates[conflict.at].now))
  }

  var found = List<Conflict>()
  for at in fixed {
    if calendar.is_closed_on(dates[at].now) {
      found.push(Conflict { at, kind: :fixed_on_closed_day })
    }
  }

  found
}

// Finds each judge's date that the closure would have moved elsewhere, if it had been calculated.
fn fixed_against_counts(
  deadlines: [Deadline],
  recounts: [Recount],
  fixed: [Size],
) -> List<Conflict> {
  proved require every at in fixed { at < deadlines.size }
  claim every at in fixed {
    if deadlines[at].basis is :fixed(day, some(count)) {
      count < recounts.size
        and (not moved_elsewhere(recounts[count], day)
          or result.has(Conflict { at, kind: :fixed_against_count(count) }))
    }
  }

  claim every conflict in result {
    deadlines.get(conflict.at)?.basis is some(:fixed(day, some(count)))
      and conflict.kind == :fixed_against_count(count)
      and recounts.get(count) is some(recount)
      and moved_elsewhere(recount, day)
  }

  var found = List<Conflict>()
  for at in fixed {
    :fixed(day, some(count)) = deadlines[at].basis else continue
    Recount { was, now, .. } = recounts[count]
    if now.end != was.end and now.end != day {
      found.push(Conflict { at, kind: :fixed_against_count(count) })
    }
  }

  found
}

spec fn is_calculated(deadlines: [Deadline], at: Size) -> Bool {
  deadlines.get(at) is some(deadline) and deadline.basis is :counted(_)
}

fn moves_into_past(
  deadlines: [Deadline],
  dates: [Dates],
  moved: [Size],
  today: Day,
) -> List<Conflict> {
  claim every at in moved {
    at < dates.size
      and (dates[at].now >= today
        or not is_calculated(deadlines, at)
        or result.has(Conflict { at, kind: :moved_into_past }))
  }

  claim every conflict in result {
    conflict.kind is :moved_into_past
      and moved.has(conflict.at)
      and conflict.at < dates.size
      and dates[conflict.at].now < today
      and is_calculated(deadlines, conflict.at)
  }

  var found = List<Conflict>()
  for at in moved {
    if dates[at].now < today and deadlines[at].basis is :counted(_) {
      found.push(Conflict { at, kind: :moved_into_past })
    }
  }

  found
}

// Finds each deadline that's now on or beyond the day that it's counted from, if either moved.
fn moves_to_start(
  deadlines: [Deadline],
  dates: [Dates],
  recounts: [Recount],
  methods: [Method],
) -> List<Conflict> {
  require dates.size == deadlines.size
  claim every at, deadline in deadlines {
    if deadline.basis is :counted(count) {
      count < recounts.size
        and (not reaches_start(recounts[count], dates[at], methods)
          or result.has(Conflict { at, kind: :reaches_starting_day(count) }))
    }
  }

  claim every conflict in result {
    conflict.kind is :reaches_starting_day(count)
      and deadlines.get(conflict.at)?.basis == :counted(count)
      and recounts.get(count) is some(recount)
      and reaches_start(recount, dates[conflict.at], methods)
  }

  var found = List<Conflict>()
  for at, deadline in deadlines {
    :counted(position) = deadline.basis else continue
    Recount { count, old_start, .. } = recounts[position]
    Dates { was, now } = dates[at]

    // The direction is hard to predict, so it isn't branched on.
    is_forward = methods[count.method].rule.direction is :forward
    has_room = (now != count.start) & ((now > count.start) == is_forward)
    if not has_room and count.period > 0 and (now != was or count.start != old_start) {
      found.push(Conflict { at, kind: :reaches_starting_day(position) })
    }
  }

  found
}
