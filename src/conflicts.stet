// Finds what recounting can't settle, and a clerk or a judge has to look at.
import ./batch { Deadline }
import ./calendar { Day, Schedule, all_kinds, is_closed }
import ./revision { Dates, Recount, dates_of }

// `at` and the positions in a Kind are among one case's deadlines.
pub data Conflict { at: Size, kind: Kind }

pub type Kind =
  | reply_before_filing(filing: Size)
  | crosses_fixed_date(fixed: Size)
  | fixed_on_closed_day
  | fixed_against_count(count: Size)
  | moved_into_past

spec fn changes_side(dates: Dates, day: Int) -> Bool {
  (dates.was < day) != (dates.now < day) or (dates.was > day) != (dates.now > day)
}

spec fn moved_elsewhere(recount: Recount, day: Int) -> Bool {
  recount.now.due != recount.was.due and recount.now.due != day
}

pub fn conflicts_in(
  deadlines: [Deadline],
  recounts: [Recount],
  schedule: Schedule,
  today: Day,
) -> List<Conflict> {
  // A reply that's due before its filing is reported.
  claim every at, reply in deadlines {
    if reply.answers is some(filing)
        and dates_of(reply, recounts).now < dates_of(deadlines[filing], recounts).now {
      result.has(Conflict { at, kind: :reply_before_filing(filing) })
    }
  }

  // So is any deadline that's no longer on the same side of a judge's date.
  claim every at, deadline in deadlines {
    every fixed, order in deadlines {
      if order.basis is :fixed(day, _) and changes_side(dates_of(deadline, recounts), day) {
        result.has(Conflict { at, kind: :crosses_fixed_date(fixed) })
      }
    }
  }

  // So is a judge's date that's on a closed day, or whose own count has moved to another day.
  claim every at, order in deadlines {
    if order.basis is :fixed(day, _) and is_closed(schedule, all_kinds, day) {
      result.has(Conflict { at, kind: :fixed_on_closed_day })
    }
  }

  claim every at, order in deadlines {
    if order.basis is :fixed(day, some(count)) and moved_elsewhere(recounts[count], day) {
      result.has(Conflict { at, kind: :fixed_against_count(count) })
    }
  }

  dates = deadlines.map(deadline => dates_of(deadline, recounts))
  early_replies(deadlines, dates)
    + crossings(deadlines, dates)
    + fixed_on_closed_days(deadlines, schedule)
    + fixed_against_counts(deadlines, recounts)
    + moves_into_past(dates, today)
}

fn early_replies(deadlines: [Deadline], dates: [Dates]) -> List<Conflict> {
  require dates.size == deadlines.size
  claim every at, reply in deadlines {
    if reply.answers is some(filing) {
      filing < dates.size
        and (dates[at].now >= dates[filing].now
          or result.has(Conflict { at, kind: :reply_before_filing(filing) }))
    }
  }

  var found = List<Conflict>()
  for at, deadline in deadlines {
    if deadline.answers is some(filing) and dates[at].now < dates[filing].now {
      found.push(Conflict { at, kind: :reply_before_filing(filing) })
    }
  }

  found
}

// Finds each deadline that moved onto, off or across a judge's date. Those are sorted first, since
// a consolidated case can have too many deadlines to compare in pairs.
fn crossings(deadlines: [Deadline], dates: [Dates]) -> List<Conflict> {
  claim every at, moved in dates {
    every fixed, order in deadlines {
      if order.basis is :fixed(day, _) and changes_side(moved, day) {
        result.has(Conflict { at, kind: :crosses_fixed_date(fixed) })
      }
    }
  }

  orders = orders_by_day(deadlines)
  var found = List<Conflict>()
  for at, moved in dates {
    found.append(crossed_orders(orders, moved)
      .map(order => Conflict { at, kind: :crosses_fixed_date(order.at) }))
  }

  found
}

data Order { at: Size, day: Day }

spec fn are_by_day(orders: [Order]) -> Bool {
  every j in 0..orders.size {
    every i in 0..j { orders[i].day <= orders[j].day }
  }
}

fn orders_by_day(deadlines: [Deadline]) -> List<Order> {
  claim are_by_day(result)
  claim every at, deadline in deadlines {
    if deadline.basis is :fixed(day, _) { result.has(Order { at, day }) }
  }

  var orders = List<Order>()
  for at, deadline in deadlines {
    if deadline.basis is :fixed(day, _) { orders.push(Order { at, day }) }
  }

  orders.sort_by(order => order.day)
  orders
}

fn crossed_orders(orders: [Order], moved: Dates) -> [Order] {
  proved require are_by_day(orders)
  claim every order in orders {
    if changes_side(moved, order.day) { result.has(order) }
  }

  if moved.was == moved.now { return [] }
  first = orders.partition_point(order => order.day < min(moved.was, moved.now))
  end = orders.partition_point(order => order.day <= max(moved.was, moved.now))
  orders[first..end]
}

fn fixed_on_closed_days(deadlines: [Deadline], schedule: Schedule) -> List<Conflict> {
  claim every at, order in deadlines {
    if order.basis is :fixed(day, _) and is_closed(schedule, all_kinds, day) {
      result.has(Conflict { at, kind: :fixed_on_closed_day })
    }
  }

  var found = List<Conflict>()
  for at, deadline in deadlines {
    if deadline.basis is :fixed(day, _) and schedule.why_closed(day) is not none {
      found.push(Conflict { at, kind: :fixed_on_closed_day })
    }
  }

  found
}

// Finds each judge's date that the closure would have moved elsewhere, if it had been calculated.
fn fixed_against_counts(deadlines: [Deadline], recounts: [Recount]) -> List<Conflict> {
  claim every at, order in deadlines {
    if order.basis is :fixed(day, some(count)) {
      count < recounts.size
        and (not moved_elsewhere(recounts[count], day)
          or result.has(Conflict { at, kind: :fixed_against_count(count) }))
    }
  }

  var found = List<Conflict>()
  for at, deadline in deadlines {
    :fixed(day, some(count)) = deadline.basis else continue
    Recount { was, now, .. } = recounts[count]
    if now.due != was.due and now.due != day {
      found.push(Conflict { at, kind: :fixed_against_count(count) })
    }
  }

  found
}

fn moves_into_past(dates: [Dates], today: Day) -> List<Conflict> {
  var found = List<Conflict>()
  for at, moved in dates {
    if moved.now != moved.was and moved.now < today {
      found.push(Conflict { at, kind: :moved_into_past })
    }
  }

  found
}
