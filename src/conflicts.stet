// Finds what recounting can't settle, and a clerk or a judge has to look at.
import ./batch { Deadline }
import ./calendar { Calendar, Day, all_kinds, is_closed }
import ./counting { Method }
import ./court { Court }
import ./names { Id }
import ./positions { positions_of }
import ./resets { Crossing, changes_place, reset_crossings }
import ./revision { Dates, Recount, Revision }

// `at` and the positions in a Kind are among a batch's deadlines.
pub data Conflict { at: Size, kind: Kind }

pub type Kind =
  | reply_before_filing(filing: Size)
  | crosses_fixed_date(fixed: Size)
  | fixed_on_closed_day
  | fixed_against_count(count: Size)
  | moved_into_past
  | reaches_starting_day(count: Size)
  | reply_on_same_day(filing: Size)

spec fn changes_side(dates: Dates, day: Int) -> Bool {
  (dates.was < day) != (dates.now < day) or (dates.was > day) != (dates.now > day)
}

spec fn moved_elsewhere(recount: Recount, day: Int) -> Bool {
  recount.now.end != recount.was.end and recount.now.end != day
}

spec fn reaches_start(recount: Recount, dates: Dates, methods: [Method]) -> Bool {
  Recount { count, old_start, .. } = recount
  method = methods.get(count.method) else return false
  (dates.now != dates.was or count.start != old_start)
    and count.period > 0
    and match method.rule.direction {
      :forward => dates.now <= count.start
      :backward => dates.now >= count.start
    }
}

spec fn now_coincide(dates: Dates, other: Dates) -> Bool {
  dates.now == other.now and dates.was != other.was
}

// Whether there really is such a conflict.
pub spec fn is_real(
  conflict: Conflict,
  deadlines: [Deadline],
  revision: Revision,
  court: Court,
) -> Bool {
  deadline = deadlines.get(conflict.at) else return false
  dates = revision.dates.get(conflict.at) else return false
  match conflict.kind {
    :reply_before_filing(at) =>
      deadline.answers == at and revision.dates.get(at) is some(other) and dates.now < other.now
    :crosses_fixed_date(at) => deadlines.get(at) is some(order)
      and order.case == deadline.case
      and order.basis is :fixed(_, _)
      and revision.dates.get(at) is some(other)
      and changes_place(dates, other)
    :fixed_on_closed_day =>
      deadline.basis is :fixed(day, _) and is_closed(court.now.schedule, all_kinds, day)
    :fixed_against_count(at) => deadline.basis is :fixed(day, some(count))
      and count == at
      and revision.recounts.get(count) is some(recount)
      and moved_elsewhere(recount, day)
    :moved_into_past =>
      deadline.basis is :counted(_) and dates.was != dates.now and dates.now < court.today
    :reaches_starting_day(at) => deadline.basis == :counted(at)
      and revision.recounts.get(at) is some(recount)
      and reaches_start(recount, dates, court.rulebook.methods)
    :reply_on_same_day(at) => deadline.answers == at
      and revision.dates.get(at) is some(other)
      and now_coincide(dates, other)
  }
}

// Returns them in order of case, and then of kind.
pub fn conflicts_in(deadlines: [Deadline], revision: Revision, court: Court) -> List<Conflict> {
  require revision.dates.size == deadlines.size
  proved require every at, deadline in deadlines {
    if deadline.basis is :fixed(day, _) { revision.dates[at].now == day }
  }

  // Every real conflict is reported, and nothing else is.
  claim every conflict: Conflict {
    if is_real(conflict, deadlines, revision, court) { result.has(conflict) }
  }

  claim every conflict in result { is_real(conflict, deadlines, revision, court) }
  claim are_by_case(result, deadlines)

  Revision { recounts, dates } = revision
  moved = positions_of(dates.map(each => each.was != each.now))
  orders = orders_in(deadlines)
  crossed = crossings(deadlines, dates, moved, orders)
    .map(crossing => Conflict { at: crossing.at, kind: :crosses_fixed_date(crossing.fixed) })

  closed = fixed_on_closed_days(orders, court.now)
  against = fixed_against_counts(orders, recounts)
  past = moves_into_past(deadlines, dates, moved, court.today)
  reached = moves_to_start(deadlines, dates, recounts, court.rulebook.methods)
  (early, same_day) = (early_replies(deadlines, dates), same_day_replies(deadlines, dates))
  by_case(early, crossed, closed, against, past, reached, same_day, deadlines)
}

pub spec fn are_by_case(conflicts: [Conflict], deadlines: [Deadline]) -> Bool {
  (every conflict in conflicts { conflict.at < deadlines.size }) and every j in 0..conflicts.size {
    every i in 0..j {
      deadlines[conflicts[i].at].case <= deadlines[conflicts[j].at].case
    }
  }
}

fn by_case(
  early: [Conflict],
  crossed: [Conflict],
  closed: [Conflict],
  against: [Conflict],
  past: [Conflict],
  reached: [Conflict],
  same_day: [Conflict],
  deadlines: [Deadline],
) -> List<Conflict> {
  proved require every conflict in early + crossed + closed + against + past + reached + same_day {
    conflict.at < deadlines.size
  }

  claim every conflict in early { result.has(conflict) }
  claim every conflict in crossed { result.has(conflict) }
  claim every conflict in closed { result.has(conflict) }
  claim every conflict in against { result.has(conflict) }
  claim every conflict in past { result.has(conflict) }
  claim every conflict in reached { result.has(conflict) }
  claim every conflict in same_day { result.has(conflict) }
  claim every conflict in result {
    early.has(conflict)
      or crossed.has(conflict)
      or closed.has(conflict)
      or against.has(conflict)
      or past.has(conflict)
      or reached.has(conflict)
      or same_day.has(conflict)
  }

  claim are_by_case(result, deadlines)

  var found = early + crossed + closed + against + past + reached + same_day
  found.sort_by_int(conflict => deadlines[conflict.at].case)
  found
}

fn early_replies(deadlines: [Deadline], dates: [Dates]) -> List<Conflict> {
  require dates.size == deadlines.size
  claim every at, reply in deadlines {
    if reply.answers is some(filing) {
      filing < dates.size
        and (dates[at].now >= dates[filing].now
          or result.has(Conflict { at, kind: :reply_before_filing(filing) }))
    }
  }

  claim every conflict in result {
    conflict.at < deadlines.size
      and conflict.kind is :reply_before_filing(filing)
      and deadlines[conflict.at].answers == filing
      and filing < dates.size
      and dates[conflict.at].now < dates[filing].now
  }

  var found = List<Conflict>()
  for at in positions_of(deadlines.map(deadline => deadline.answers is not none)) {
    if deadlines[at].answers is some(filing) and dates[at].now < dates[filing].now {
      found.push(Conflict { at, kind: :reply_before_filing(filing) })
    }
  }

  found
}

fn same_day_replies(deadlines: [Deadline], dates: [Dates]) -> List<Conflict> {
  require dates.size == deadlines.size
  claim every at, reply in deadlines {
    if reply.answers is some(filing) {
      filing < dates.size
        and (not now_coincide(dates[at], dates[filing])
          or result.has(Conflict { at, kind: :reply_on_same_day(filing) }))
    }
  }

  claim every conflict in result {
    conflict.at < deadlines.size
      and conflict.kind is :reply_on_same_day(filing)
      and deadlines[conflict.at].answers == filing
      and filing < dates.size
      and now_coincide(dates[conflict.at], dates[filing])
  }

  var found = List<Conflict>()
  for at in positions_of(deadlines.map(deadline => deadline.answers is not none)) {
    if deadlines[at].answers is some(filing)
        and dates[at].now == dates[filing].now
        and dates[at].was != dates[filing].was {
      found.push(Conflict { at, kind: :reply_on_same_day(filing) })
    }
  }

  found
}

// A judge's date.
data Order { at: Size, case: Id, day: Day, count: Size? }

spec fn is_order(order: Order, deadlines: [Deadline]) -> Bool {
  deadlines.get(order.at) is some(deadline)
    and deadline.case == order.case
    and deadline.basis == :fixed(order.day, order.count)
}

fn orders_in(deadlines: [Deadline]) -> List<Order> {
  claim every order in result { is_order(order, deadlines) }
  claim every at, deadline in deadlines {
    if deadline.basis is :fixed(day, count) {
      result.has(Order { at, case: deadline.case, day, count })
    }
  }

  var orders = List<Order>()
  fixed = positions_of(deadlines.map(deadline => deadline.basis is :fixed(_, _)))
  prove every at, deadline in deadlines {
    if deadline.basis is :fixed(_, _) { fixed.has(at) }
  }

  for at in fixed {
    Deadline { case, basis, .. } = deadlines[at]
    if basis is :fixed(day, count) { orders.push(Order { at, case, day, count }) }
  }

  orders
}

spec fn is_crossing(
  crossing: Crossing,
  deadlines: [Deadline],
  dates: [Dates],
  orders: [Order],
) -> Bool {
  deadlines.get(crossing.at) is some(deadline)
    and dates.get(crossing.at) is some(own)
    and dates.get(crossing.fixed) is some(other)
    and changes_place(own, other)
    and any order in orders { order.at == crossing.fixed and order.case == deadline.case }
}

spec fn has_crossings(
  found: [Crossing],
  at: Size,
  deadlines: [Deadline],
  dates: [Dates],
  orders: [Order],
) -> Bool {
  at < deadlines.size and at < dates.size and every order in orders {
    if order.case == deadlines[at].case
        and dates.get(order.at) is some(other)
        and changes_place(dates[at], other) {
      found.has(Crossing { at, fixed: order.at })
    }
  }
}

// Finds each deadline whose place against a judge's date has changed. They're in order of deadline,
// and then of the judge's date.
fn crossings(
  deadlines: [Deadline],
  dates: [Dates],
  moved: [Size],
  orders: [Order],
) -> List<Crossing> {
  require dates.size == deadlines.size
  proved require every order in orders {
    is_order(order, deadlines) and dates[order.at].now == order.day
  }

  proved require every at: Size {
    moved.has(at) == (at < dates.size and dates[at].was != dates[at].now)
  }

  claim every crossing in result { is_crossing(crossing, deadlines, dates, orders) }
  claim every at in 0..deadlines.size { has_crossings(result, at, deadlines, dates, orders) }

  steady = orders.filter(order => dates[order.at].was == order.day)
  found = steady_crossings(deadlines, dates, moved, steady)
  if steady.size == orders.size { return found }

  resets = orders.filter(order => dates[order.at].was != order.day).map(order => order.at)
  all = found + reset_crossings(deadlines, dates, resets)
  all.sorted_by(crossing => (crossing.at, dates[crossing.fixed].now, crossing.fixed))
}

// Finds each deadline that moved onto, off or across a judge's date that stayed. Those are sorted
// first, since a consolidated case can have too many deadlines to compare in pairs.
fn steady_crossings(
  deadlines: [Deadline],
  dates: [Dates],
  moved: [Size],
  orders: [Order],
) -> List<Crossing> {
  proved require every order in orders {
    dates.get(order.at) == Dates { was: order.day, now: order.day }
  }

  proved require every at in moved { at < dates.size and dates[at].was != dates[at].now }
  claim every crossing in result { is_crossing(crossing, deadlines, dates, orders) }
  claim every at in moved { has_crossings(result, at, deadlines, dates, orders) }

  sorted = sorted_orders(orders)
  var found = List<Crossing>()
  for done, at in moved {
    // The deadlines that are done have all of their crossings.
    invariant every i in 0..done { has_crossings(found, moved[i], deadlines, dates, orders) }

    spec before = found
    crossed = crossed_orders(sorted, deadlines[at].case, dates[at])
    for next, order in crossed {
      invariant every crossing in found { is_crossing(crossing, deadlines, dates, orders) }
      invariant every crossing in before { found.has(crossing) }
      invariant every i in 0..next { found.has(Crossing { at, fixed: crossed[i].at }) }

      found.push(Crossing { at, fixed: order.at })
    }
  }

  found
}

// Whether an order sorts before this day of this case.
inline fn Order.is_before(self, case: Id, day: Int) -> Bool {
  (@case < case) | ((@case == case) & (@day < day))
}

spec fn are_sorted(orders: [Order]) -> Bool {
  every j in 0..orders.size {
    every i in 0..j { not orders[j].is_before(orders[i].case, orders[i].day) }
  }
}

fn sorted_orders(orders: [Order]) -> List<Order> {
  claim are_sorted(result) and every order in orders { result.has(order) }
  claim every order in result { orders.has(order) }

  orders.sorted_by(order => (order.case, order.day))
}

inline fn crossed_orders(orders: [Order], case: Id, moved: Dates) -> [Order] {
  proved require are_sorted(orders) and moved.was != moved.now
  claim every order in result {
    orders.has(order) and order.case == case and changes_side(moved, order.day)
  }

  claim every order in orders {
    if order.case == case and changes_side(moved, order.day) { result.has(order) }
  }

  first = orders.partition_point(order => order.is_before(case, min(moved.was, moved.now)))
  var end = first
  while end < orders.size and orders[end].is_before(case, Int(max(moved.was, moved.now)) + 1) {
    end += 1
  }

  orders[first..end]
}

fn fixed_on_closed_days(orders: [Order], calendar: Calendar) -> List<Conflict> {
  claim every conflict in result {
    conflict.kind is :fixed_on_closed_day and any order in orders {
      order.at == conflict.at and is_closed(calendar.schedule, all_kinds, order.day)
    }
  }

  claim every order in orders {
    if is_closed(calendar.schedule, all_kinds, order.day) {
      result.has(Conflict { at: order.at, kind: :fixed_on_closed_day })
    }
  }

  var found = List<Conflict>()
  for order in orders {
    if calendar.is_closed_on(order.day) {
      found.push(Conflict { at: order.at, kind: :fixed_on_closed_day })
    }
  }

  found
}

// Finds each judge's date that the closure would have moved elsewhere, if it had been calculated.
fn fixed_against_counts(orders: [Order], recounts: [Recount]) -> List<Conflict> {
  claim every conflict in result {
    conflict.kind is :fixed_against_count(count) and count < recounts.size and any order in orders {
      order.at == conflict.at
        and order.count == count
        and moved_elsewhere(recounts[count], order.day)
    }
  }

  claim every order in orders {
    if order.count is some(count) {
      count < recounts.size
        and (not moved_elsewhere(recounts[count], order.day)
          or result.has(Conflict { at: order.at, kind: :fixed_against_count(count) }))
    }
  }

  var found = List<Conflict>()
  for order in orders {
    count = order.count else continue
    Recount { was, now, .. } = recounts[count]
    if now.end != was.end and now.end != order.day {
      found.push(Conflict { at: order.at, kind: :fixed_against_count(count) })
    }
  }

  found
}

spec fn is_calculated(deadlines: [Deadline], at: Size) -> Bool {
  deadlines.get(at) is some(deadline) and deadline.basis is :counted(_)
}

fn moves_into_past(
  deadlines: [Deadline],
  dates: [Dates],
  moved: [Size],
  today: Day,
) -> List<Conflict> {
  claim every at in moved {
    at < dates.size
      and (dates[at].now >= today
        or not is_calculated(deadlines, at)
        or result.has(Conflict { at, kind: :moved_into_past }))
  }

  claim every conflict in result {
    conflict.kind is :moved_into_past
      and moved.has(conflict.at)
      and conflict.at < dates.size
      and dates[conflict.at].now < today
      and is_calculated(deadlines, conflict.at)
  }

  var found = List<Conflict>()
  for at in moved {
    if dates[at].now < today and deadlines[at].basis is :counted(_) {
      found.push(Conflict { at, kind: :moved_into_past })
    }
  }

  found
}

// Finds each deadline that's now on or beyond the day that it's counted from, if either moved.
fn moves_to_start(
  deadlines: [Deadline],
  dates: [Dates],
  recounts: [Recount],
  methods: [Method],
) -> List<Conflict> {
  require dates.size == deadlines.size
  claim every at, deadline in deadlines {
    if deadline.basis is :counted(count) {
      count < recounts.size
        and (not reaches_start(recounts[count], dates[at], methods)
          or result.has(Conflict { at, kind: :reaches_starting_day(count) }))
    }
  }

  claim every conflict in result {
    conflict.kind is :reaches_starting_day(count)
      and deadlines.get(conflict.at)?.basis == :counted(count)
      and recounts.get(count) is some(recount)
      and reaches_start(recount, dates[conflict.at], methods)
  }

  var found = List<Conflict>()
  for at, deadline in deadlines {
    :counted(position) = deadline.basis else continue
    Recount { count, old_start, .. } = recounts[position]
    Dates { was, now } = dates[at]

    // The direction is hard to predict, so it isn't branched on.
    is_forward = methods[count.method].rule.direction is :forward
    has_room = (now != count.start) & ((now > count.start) == is_forward)
    if not has_room and count.period > 0 and (now != was or count.start != old_start) {
      found.push(Conflict { at, kind: :reaches_starting_day(position) })
    }
  }

  found
}
