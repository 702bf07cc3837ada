// Works out every deadline twice, without the new closures and with them, and says what moved it.
import ./batch { Batch, Deadline, Link }
import ./calendar { Day, all_kinds, is_closed }
import ./catch_up { had_passed }
import ./counting { Count, Stage, Trace, is_counted_singly, trace_all, trace_one }
import ./court { Court }
import ./input { Mistakes }
import ./positions { positions_of }
import ./sweep { rolled_singly }

// `count` is the new count. The old one is the same, but starts on `old_start`. `due` is the date
// that the new count results in: where `now` ends, unless that was brought up.
pub data Recount { count: Count, old_start: Day, was: Trace, now: Trace, due: i32 }

// The last step of a calculated deadline's new count. If there's an order to catch up, a date that
// moved to before today goes to the first open day that's found by going on from today, unless
// it had already passed.
pub spec fn brought_up(court: Court, was: Int, now: Int) -> Int {
  if court.catch_up is not none
      and now != was
      and now < court.today
      and not had_passed(court.new_closures, court.today, was) {
    rolled_singly(court.now.closed_days(all_kinds), :forward, court.today)
  } else {
    now
  }
}

pub spec fn Recount.is_right(self, court: Court) -> Bool {
  court.rulebook.methods.get(@count.method) is some(method)
    and is_counted_singly(court.was, method, Count { ..@count, start: @old_start }, @was)
    and is_counted_singly(court.now, method, @count, @now)
    and @due == if @count.is_fixed { @now.end } else { brought_up(court, @was.end, @now.end) }
}

pub spec fn Recount.follows(self, link: Link, start: Dates) -> Bool {
  @count.method == link.method
    and @count.period == link.period
    and @count.is_fixed == link.is_fixed
    and @old_start == start.was
    and @count.start == start.now
}

// The recount `at` is this link's, and starts on its source's dates, if that has any.
pub spec fn is_link_counted(
  court: Court,
  deadlines: [Deadline],
  recounts: [Recount],
  at: Int,
  link: Link,
) -> Bool {
  source = deadlines.get(link.source) else return false
  recount = recounts.get(at) else return false
  start = dates_in(source, recounts) else return false
  if source.basis is :counted(count) {
    count < at and (recount.follows(link, start) or not recounts[count].is_on_calendar(court))
  } else {
    recount.follows(link, start)
  }
}

// These are the recounts of all the batch's counts, and of this many of its links.
pub spec fn are_recounts(court: Court, batch: Batch, links: Int, recounts: [Recount]) -> Bool {
  0 <= links <= batch.links.size
    and recounts.size == batch.counts.size + links
    and (every recount in recounts { recount.is_right(court) })
    and (every at, count in batch.counts {
      recounts[at].count == count and recounts[at].old_start == count.start
    })
    and every j in 0..links {
      is_link_counted(court, batch.deadlines, recounts, batch.counts.size + j, batch.links[j])
    }
}

// Returns a recount for each of the batch's counts, and then for each of its links.
pub fn revise(court: Court, batch: Batch) -> List<Recount> {
  claim are_recounts(court, batch, batch.links.size, result)

  was = trace_all(court.was, court.rulebook.methods, batch.counts)
  now = trace_all(court.now, court.rulebook.methods, batch.counts)
  var recounts = List.filled_by(batch.counts.size, at => {
    recount_of(court, batch.counts[at], batch.counts[at].start, was[at], now[at])
  })

  for done, link in batch.links {
    invariant are_recounts(court, batch, done, recounts)

    // A link whose source has no dates is given its source's count, so that it has none either.
    source = batch.deadlines[link.source]
    recount =
      lost_count(court, source, recounts) else count_from(court, link, dates_of(source, recounts))
    recounts.push(recount)
  }

  recounts
}

// Returns a calculated deadline's count, if that leaves the calendar.
fn lost_count(court: Court, deadline: Deadline, recounts: [Recount]) -> Recount? {
  :counted(count) = deadline.basis else return none
  if recounts[count].is_on_calendar(court) { none } else { recounts[count] }
}

fn count_from(court: Court, link: Link, start: Dates) -> Recount {
  claim result.is_right(court) and result.follows(link, start)

  method = court.rulebook.methods[link.method]
  count = Count {
    method: link.method,
    start: start.now,
    period: link.period,
    is_fixed: link.is_fixed,
  }

  was = trace_one(court.was, method, Count { ..count, start: start.was })
  recount_of(court, count, start.was, was, trace_one(court.now, method, count))
}

// Takes the last step of a new count, which brings up a calculated date that moved into the past.
inline fn recount_of(
  court: Court,
  count: Count,
  old_start: Day,
  was: Trace,
  now: Trace,
) -> Recount {
  var due = now.end
  if court.catch_up is some(catch_up)
      and not count.is_fixed
      and due != was.end
      and due < court.today
      and was.end >= catch_up.first_covered {
    due = catch_up.open_day
  }

  Recount { count, old_start, was, now, due }
}

pub fn Recount.is_on_calendar(self, court: Court) -> Bool {
  @was.is_within(court.was.schedule.known)
    and @now.is_within(court.now.schedule.known)
    and court.now.schedule.known.has(@due)
}

// Fails if any count reaches days for which the holidays aren't known. A deadline isn't listed just
// because its source's count does.
pub fn check_calendar(court: Court, batch: Batch, recounts: [Recount]) {
  proved require every recount in recounts { recount.is_right(court) }
  claim fails == any recount in recounts { not recount.is_on_calendar(court) }

  // Whatever the rules say, nobody is sent to file on a day when the court is, or may be, closed.
  claim if succeeds {
    schedule = court.now.schedule
    every recount in recounts {
      schedule.known.has(recount.due) and not is_closed(schedule, all_kinds, recount.due)
    }
  }

  if recounts.all(recount => recount.is_on_calendar(court)) { return }
  var mistakes = Mistakes {}
  message = "the count runs off {court.rulebook.calendar_text()}"
  for deadline in batch.deadlines {
    count = deadline.basis.count() else continue
    if batch.source_for(deadline) is some(source)
        and lost_count(court, batch.deadlines[source], recounts) is not none {
      continue
    }

    if not recounts[count].is_on_calendar(court) { mistakes.add(deadline.line, message) }
  }

  fail mistakes
}

// A deadline's date before the new closures and any resets, and its date now.
pub data Dates { was: i32, now: i32 }

// None if the deadline's count isn't among these.
pub spec fn dates_in(deadline: Deadline, recounts: [Recount]) -> Dates? {
  match deadline.basis {
    :counted(count) => recounts.get(count).map(each => Dates { was: each.was.end, now: each.due })
    :fixed(day, _) => Dates { was: deadline.reset_from else day, now: day }
  }
}

pub fn dates_of(deadline: Deadline, recounts: [Recount]) -> Dates {
  claim dates_in(deadline, recounts) == result

  // A judge's date is never moved, except by the judge.
  claim if deadline.basis is :fixed(day, _) {
    result.was == (deadline.reset_from else day) and result.now == day
  }

  claim if deadline.basis is :counted(count) {
    result.was == recounts[count].was.end and result.now == recounts[count].due
  }

  match deadline.basis {
    :counted(count) => Dates { was: recounts[count].was.end, now: recounts[count].due }
    :fixed(day, _) => Dates { was: deadline.reset_from else day, now: day }
  }
}

// A deadline that has a new date. `at` is its position in its batch.
pub data Change { at: Size, recount: Recount }

pub fn changes_in(deadlines: [Deadline], recounts: [Recount]) -> List<Change> {
  // Every calculated date that moved is listed, with its own old and new dates. A judge's never is.
  claim every at, deadline in deadlines {
    dates = dates_of(deadline, recounts)
    if deadline.basis is :counted(_) and dates.was != dates.now {
      any change in result { change.at == at }
    }
  }

  claim every change in result {
    change.at < deadlines.size
      and deadlines[change.at].basis is :counted(count)
      and count < recounts.size
      and change.recount == recounts[count]
      and change.recount.was.end != change.recount.due
  }

  // None is listed twice, and they stay in order.
  claim every j in 0..result.size {
    every i in 0..j { result[i].at < result[j].at }
  }

  has_moved = deadlines.map(deadline => {
    dates = dates_of(deadline, recounts)
    dates.was != dates.now
  })

  var changes = List<Change>()
  for at in positions_of(has_moved) {
    if deadlines[at].basis is :counted(count) {
      changes.push(Change { at, recount: recounts[count] })
    }
  }

  changes
}

pub fn Recount.is_brought_up(self) -> Bool { @due != @now.end }

// Returns the stage that moved a date: the last one that the two counts began on the same day. They
// may have parted before that too, but then a roll brought them together again. If they start on
// different days and never meet, it's the period.
pub fn Recount.cause(self) -> Stage {
  claim @was.before(result, @old_start) == @now.before(result, @count.start)
    or (result is :period and @old_start != @count.start)
  claim if @was.end != @now.end {
    every stage: Stage {
      if Int(stage) >= Int(result) { @was.after(stage) != @now.after(stage) }
    }
  }

  if @was.delivery_end == @now.delivery_end { return :last_roll }
  if @was.rolled == @now.rolled { return :delivery }
  if @was.period_end == @now.period_end { :first_roll } else { :period }
}
