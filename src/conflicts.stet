// Finds what recounting can't settle, and a clerk or a judge has to look at.
import ./calendar { Day, Schedule }
import ./docket { Deadline }
import ./revision { Dates, Recount, dates_of }

// `at` and the positions in a Kind are among one case's deadlines.
pub data Conflict { at: Size, kind: Kind }

pub type Kind =
  | reply_before_filing(filing: Size)
  | crosses_fixed_date(fixed: Size)
  | fixed_on_closed_day
  | fixed_against_count(count: Size)
  | moved_into_past

pub fn conflicts_in(
  deadlines: [Deadline],
  recounts: [Recount],
  schedule: Schedule,
  today: Day,
) -> List<Conflict> {
  dates = deadlines.map(deadline => dates_of(deadline, recounts))
  early_replies(deadlines, dates)
    + crossings(deadlines, dates)
    + fixed_on_closed_days(deadlines, schedule)
    + fixed_against_counts(deadlines, recounts)
    + moves_into_past(dates, today)
}

fn early_replies(deadlines: [Deadline], dates: [Dates]) -> List<Conflict> {
  var found = List<Conflict>()
  for at, deadline in deadlines {
    if deadline.answers is some(filing) and dates[at].now < dates[filing].now {
      found.push(Conflict { at, kind: :reply_before_filing(filing) })
    }
  }

  found
}

// Finds each deadline that moved onto, off or across a judge's date. Those are sorted first, since
// a consolidated case can have too many deadlines to compare in pairs.
fn crossings(deadlines: [Deadline], dates: [Dates]) -> List<Conflict> {
  var orders = List<Size>()
  for at, deadline in deadlines {
    if deadline.basis is :fixed(_, _) { orders.push(at) }
  }

  orders.sort_by(at => dates[at].now)
  var found = List<Conflict>()
  for at, moved in dates {
    if moved.was == moved.now { continue }
    first = orders.partition_point(fixed => dates[fixed].now < min(moved.was, moved.now))
    end = orders.partition_point(fixed => dates[fixed].now <= max(moved.was, moved.now))
    for index in first..end {
      found.push(Conflict { at, kind: :crosses_fixed_date(orders[index]) })
    }
  }

  found
}

fn fixed_on_closed_days(deadlines: [Deadline], schedule: Schedule) -> List<Conflict> {
  var found = List<Conflict>()
  for at, deadline in deadlines {
    if deadline.basis is :fixed(day, _) and schedule.why_closed(day) is not none {
      found.push(Conflict { at, kind: :fixed_on_closed_day })
    }
  }

  found
}

// Finds each judge's date that the closure would have moved elsewhere, if it had been calculated.
fn fixed_against_counts(deadlines: [Deadline], recounts: [Recount]) -> List<Conflict> {
  var found = List<Conflict>()
  for at, deadline in deadlines {
    :fixed(day, some(count)) = deadline.basis else continue
    Recount { was, now, .. } = recounts[count]
    if now.due != was.due and now.due != day {
      found.push(Conflict { at, kind: :fixed_against_count(count) })
    }
  }

  found
}

fn moves_into_past(dates: [Dates], today: Day) -> List<Conflict> {
  var found = List<Conflict>()
  for at, moved in dates {
    if moved.now != moved.was and moved.now < today {
      found.push(Conflict { at, kind: :moved_into_past })
    }
  }

  found
}
