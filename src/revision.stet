// Works out every deadline twice, without the new closures and with them, and says what moved it.
import ./batch { Batch, Deadline }
import ./calendar { Span, all_kinds, is_closed }
import ./counting { Count, Stage, Stops, Trace, is_counted_singly, stops_singly, trace_all }
import ./court { Court }
import ./input { Mistakes }
import ./positions { positions_of }

pub data Recount { count: Count, was: Trace, now: Trace }

pub spec fn Recount.is_right(self, court: Court) -> Bool {
  court.rulebook.methods.get(@count.method) is some(method)
    and is_counted_singly(court.was, method, @count, @was)
    and is_counted_singly(court.now, method, @count, @now)
}

spec fn are_known(known: Span, stops: Stops) -> Bool {
  every day in [stops.period_end, stops.rolled, stops.delivery_end, stops.due] {
    known.first <= day <= known.last
  }
}

pub spec fn stays_on_calendar(court: Court, count: Count) -> Bool {
  court.rulebook.methods.get(count.method) is some(method)
    and are_known(court.rulebook.known, stops_singly(court.was, method, count))
    and are_known(court.rulebook.known, stops_singly(court.now, method, count))
}

// Returns a recount for each of the batch's counts. Fails if any reaches days for which the
// holidays aren't known.
pub fn revise(court: Court, batch: Batch) -> List<Recount> {
  claim fails == any count in batch.counts { not stays_on_calendar(court, count) }
  claim if succeeds { result.size == batch.counts.size }
  claim if succeeds {
    every at, recount in result {
      method = court.rulebook.methods[recount.count.method]
      recount.count == batch.counts[at]
        and is_counted_singly(court.was, method, recount.count, recount.was)
        and is_counted_singly(court.now, method, recount.count, recount.now)
    }
  }

  // Whatever the rules say, nobody is sent to file on a day when the court is, or may be, closed.
  claim if succeeds {
    schedule = court.now.schedule
    every recount in result {
      schedule.known.has(recount.now.due) and not is_closed(schedule, all_kinds, recount.now.due)
    }
  }

  was = trace_all(court.was, court.rulebook.methods, batch.counts)
  now = trace_all(court.now, court.rulebook.methods, batch.counts)
  recounts = List.filled_by(batch.counts.size, at => Recount {
    count: batch.counts[at],
    was: was[at],
    now: now[at],
  })

  if not recounts.all(recount => recount.is_on_calendar(court)) {
    fail counts_off_calendar(court, batch.deadlines, recounts)
  }

  recounts
}

fn Recount.is_on_calendar(self, court: Court) -> Bool {
  @was.is_within(court.was.schedule.known) and @now.is_within(court.now.schedule.known)
}

fn counts_off_calendar(court: Court, deadlines: [Deadline], recounts: [Recount]) -> Mistakes {
  var mistakes = Mistakes {}
  message = "the count runs off {court.rulebook.calendar_text()}"
  for deadline in deadlines {
    count = deadline.basis.count() else continue
    if not recounts[count].is_on_calendar(court) { mistakes.add(deadline.line, message) }
  }

  mistakes
}

// A deadline's date before the new closures and any resets, and its date now.
pub data Dates { was: i32, now: i32 }

// None if the deadline's count isn't among these.
pub spec fn dates_in(deadline: Deadline, recounts: [Recount]) -> Dates? {
  match deadline.basis {
    :counted(count) =>
      recounts.get(count).map(each => Dates { was: each.was.due, now: each.now.due })
    :fixed(day, _) => Dates { was: deadline.reset_from else day, now: day }
  }
}

pub fn dates_of(deadline: Deadline, recounts: [Recount]) -> Dates {
  claim dates_in(deadline, recounts) == result

  // A judge's date is never moved, except by the judge.
  claim if deadline.basis is :fixed(day, _) {
    result.was == (deadline.reset_from else day) and result.now == day
  }

  claim if deadline.basis is :counted(count) {
    result.was == recounts[count].was.due and result.now == recounts[count].now.due
  }

  match deadline.basis {
    :counted(count) => Dates { was: recounts[count].was.due, now: recounts[count].now.due }
    :fixed(day, _) => Dates { was: deadline.reset_from else day, now: day }
  }
}

// A deadline that has a new date. `at` is its position in its batch.
pub data Change { at: Size, recount: Recount }

pub fn changes_in(deadlines: [Deadline], recounts: [Recount]) -> List<Change> {
  // Every calculated date that moved is listed, with its own old and new dates. A judge's never is.
  claim every at, deadline in deadlines {
    dates = dates_of(deadline, recounts)
    if deadline.basis is :counted(_) and dates.was != dates.now {
      any change in result { change.at == at }
    }
  }

  claim every change in result {
    change.at < deadlines.size
      and deadlines[change.at].basis is :counted(count)
      and count < recounts.size
      and change.recount == recounts[count]
      and change.recount.was.due != change.recount.now.due
  }

  // None is listed twice, and they stay in order.
  claim every j in 0..result.size {
    every i in 0..j { result[i].at < result[j].at }
  }

  has_moved = deadlines.map(deadline => {
    dates = dates_of(deadline, recounts)
    dates.was != dates.now
  })

  var changes = List<Change>()
  for at in positions_of(has_moved) {
    if deadlines[at].basis is :counted(count) {
      changes.push(Change { at, recount: recounts[count] })
    }
  }

  changes
}

// Returns the stage that moved a date: the last one that the two counts began on the same day. They
// may have parted before that too, but then a roll brought them together again.
pub fn Recount.cause(self) -> Stage {
  claim @was.before(result, @count.start) == @now.before(result, @count.start)
  claim if @was.due != @now.due {
    every stage: Stage {
      if Int(stage) >= Int(result) { @was.after(stage) != @now.after(stage) }
    }
  }

  if @was.delivery_end == @now.delivery_end { return :last_roll }
  if @was.rolled == @now.rolled { return :delivery }
  if @was.period_end == @now.period_end { :first_roll } else { :period }
}
