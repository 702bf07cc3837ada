// Finds what recounting can't settle, and a clerk or a judge has to look at.
import ./batch { Deadline }
import ./calendar { Calendar, Day, all_kinds, is_closed }
import ./names { Id }
import ./positions { positions_of }
import ./revision { Dates, Recount, dates_of }

// `at` and the positions in a Kind are among a batch's deadlines.
pub data Conflict { at: Size, kind: Kind }

pub type Kind =
  | reply_before_filing(filing: Size)
  | crosses_fixed_date(fixed: Size)
  | fixed_on_closed_day
  | fixed_against_count(count: Size)
  | moved_into_past

spec fn changes_side(dates: Dates, day: Int) -> Bool {
  (dates.was < day) != (dates.now < day) or (dates.was > day) != (dates.now > day)
}

spec fn moved_elsewhere(recount: Recount, day: Int) -> Bool {
  recount.now.due != recount.was.due and recount.now.due != day
}

// Returns them in order of case, and then of kind.
pub fn conflicts_in(
  deadlines: [Deadline],
  recounts: [Recount],
  calendar: Calendar,
  today: Day,
) -> List<Conflict> {
  // A reply that's due before its filing is reported.
  claim every at, reply in deadlines {
    if reply.answers is some(filing)
        and dates_of(reply, recounts).now < dates_of(deadlines[filing], recounts).now {
      result.has(Conflict { at, kind: :reply_before_filing(filing) })
    }
  }

  // So is any deadline that's no longer on the same side of a judge's date in its case.
  claim every at, deadline in deadlines {
    every fixed, order in deadlines {
      if order.case == deadline.case
          and order.basis is :fixed(day, _)
          and changes_side(dates_of(deadline, recounts), day) {
        result.has(Conflict { at, kind: :crosses_fixed_date(fixed) })
      }
    }
  }

  // So is a judge's date that's on a closed day, or whose own count has moved to another day.
  claim every at, order in deadlines {
    if order.basis is :fixed(day, _) and is_closed(calendar.schedule, all_kinds, day) {
      result.has(Conflict { at, kind: :fixed_on_closed_day })
    }
  }

  claim every at, order in deadlines {
    if order.basis is :fixed(day, some(count)) and moved_elsewhere(recounts[count], day) {
      result.has(Conflict { at, kind: :fixed_against_count(count) })
    }
  }

  dates = deadlines.map(deadline => dates_of(deadline, recounts))
  moved = positions_of(dates.map(each => each.was != each.now))
  orders = orders_in(deadlines)
  crossed = crossings(deadlines, dates, moved, orders)
  prove every at, deadline in deadlines {
    every fixed, order in deadlines {
      if order.case == deadline.case
          and order.basis is :fixed(day, count)
          and changes_side(dates[at], day) {
        moved.has(at)
          and orders.has(Order { at: fixed, case: order.case, day, count })
          and crossed.has(Conflict { at, kind: :crosses_fixed_date(fixed) })
      }
    }
  }

  closed = fixed_on_closed_days(orders, calendar)
  against = fixed_against_counts(orders, recounts)
  past = moves_into_past(dates, moved, today)
  by_case(early_replies(deadlines, dates), crossed, closed, against, past, deadlines)
}

fn by_case(
  early: [Conflict],
  crossed: [Conflict],
  closed: [Conflict],
  against: [Conflict],
  past: [Conflict],
  deadlines: [Deadline],
) -> List<Conflict> {
  claim every conflict in early { result.has(conflict) }
  claim every conflict in crossed { result.has(conflict) }
  claim every conflict in closed { result.has(conflict) }
  claim every conflict in against { result.has(conflict) }

  var found = early + crossed + closed + against + past
  found.sort_by_int(conflict => deadlines[conflict.at].case)
  found
}

fn early_replies(deadlines: [Deadline], dates: [Dates]) -> List<Conflict> {
  require dates.size == deadlines.size
  claim every at, reply in deadlines {
    if reply.answers is some(filing) {
      filing < dates.size
        and (dates[at].now >= dates[filing].now
          or result.has(Conflict { at, kind: :reply_before_filing(filing) }))
    }
  }

  var found = List<Conflict>()
  for at in positions_of(deadlines.map(deadline => deadline.answers is not none)) {
    if deadlines[at].answers is some(filing) and dates[at].now < dates[filing].now {
      found.push(Conflict { at, kind: :reply_before_filing(filing) })
    }
  }

  found
}

// A judge's date.
data Order { at: Size, case: Id, day: Day, count: Size? }

fn orders_in(deadlines: [Deadline]) -> List<Order> {
  claim every at, deadline in deadlines {
    if deadline.basis is :fixed(day, count) {
      result.has(Order { at, case: deadline.case, day, count })
    }
  }

  var orders = List<Order>()
  for at in positions_of(deadlines.map(deadline => deadline.basis is :fixed(_, _))) {
    Deadline { case, basis, .. } = deadlines[at]
    if basis is :fixed(day, count) { orders.push(Order { at, case, day, count }) }
  }

  orders
}

// Finds each deadline that moved onto, off or across a judge's date. Those are sorted first, since
// a consolidated case can have too many deadlines to compare in pairs.
fn crossings(
  deadlines: [Deadline],
  dates: [Dates],
  moved: [Size],
  orders: [Order],
) -> List<Conflict> {
  claim every at in moved {
    every order in orders {
      if order.case == deadlines[at].case and changes_side(dates[at], order.day) {
        result.has(Conflict { at, kind: :crosses_fixed_date(order.at) })
      }
    }
  }

  sorted = sorted_orders(orders)
  var found = List<Conflict>()
  for at in moved {
    for order in crossed_orders(sorted, deadlines[at].case, dates[at]) {
      found.push(Conflict { at, kind: :crosses_fixed_date(order.at) })
    }
  }

  found
}

// Whether an order sorts before this day of this case.
inline fn Order.is_before(self, case: Id, day: Int) -> Bool {
  (@case < case) | ((@case == case) & (@day < day))
}

spec fn are_sorted(orders: [Order]) -> Bool {
  every j in 0..orders.size {
    every i in 0..j { not orders[j].is_before(orders[i].case, orders[i].day) }
  }
}

fn sorted_orders(orders: [Order]) -> List<Order> {
  claim are_sorted(result) and every order in orders { result.has(order) }

  orders.sorted_by(order => (order.case, order.day))
}

inline fn crossed_orders(orders: [Order], case: Id, moved: Dates) -> [Order] {
  proved require are_sorted(orders)
  claim every order in orders {
    if order.case == case and changes_side(moved, order.day) { result.has(order) }
  }

  first = orders.partition_point(order => order.is_before(case, min(moved.was, moved.now)))
  var end = first
  while end < orders.size and orders[end].is_before(case, Int(max(moved.was, moved.now)) + 1) {
    end += 1
  }

  orders[first..end]
}

fn fixed_on_closed_days(orders: [Order], calendar: Calendar) -> List<Conflict> {
  claim every order in orders {
    if is_closed(calendar.schedule, all_kinds, order.day) {
      result.has(Conflict { at: order.at, kind: :fixed_on_closed_day })
    }
  }

  var found = List<Conflict>()
  for order in orders {
    if calendar.is_closed_on(order.day) {
      found.push(Conflict { at: order.at, kind: :fixed_on_closed_day })
    }
  }

  found
}

// Finds each judge's date that the closure would have moved elsewhere, if it had been calculated.
fn fixed_against_counts(orders: [Order], recounts: [Recount]) -> List<Conflict> {
  claim every order in orders {
    if order.count is some(count) {
      count < recounts.size
        and (not moved_elsewhere(recounts[count], order.day)
          or result.has(Conflict { at: order.at, kind: :fixed_against_count(count) }))
    }
  }

  var found = List<Conflict>()
  for order in orders {
    count = order.count else continue
    Recount { was, now, .. } = recounts[count]
    if now.due != was.due and now.due != order.day {
      found.push(Conflict { at: order.at, kind: :fixed_against_count(count) })
    }
  }

  found
}

fn moves_into_past(dates: [Dates], moved: [Size], today: Day) -> List<Conflict> {
  var found = List<Conflict>()
  for at in moved {
    if dates[at].now < today { found.push(Conflict { at, kind: :moved_into_past }) }
  }

  found
}
