// Works out every deadline twice, without the new closures and with them, and says what moved it.
import ./batch { Batch, Deadline, Link }
import ./calendar { Day, all_kinds, is_closed }
import ./catch_up { bring_up, brought_up }
import ./counting { Count, Stage, Trace, is_counted_singly, trace_all, trace_one }
import ./court { Court }
import ./input { Mistakes }
import ./positions { positions_of }

// A count, without the new closures and with them. `count` is the new one. The old one is the same,
// but starts on `old_start`.
pub data Recount { count: Count, old_start: Day, was: Trace, now: Trace }

// The dates that parties are told: a deadline's date before the new closures and any resets, and
// its date now.
pub data Dates { was: i32, now: i32 }

// A recount for each of a batch's counts and then for each of its links, and each deadline's dates.
pub data Revision { recounts: List<Recount>, dates: List<Dates> }

pub spec fn Recount.is_right(self, court: Court) -> Bool {
  court.rulebook.methods.get(@count.method) is some(method)
    and is_counted_singly(court.was, method, Count { ..@count, start: @old_start }, @was)
    and is_counted_singly(court.now, method, @count, @now)
}

// None if the deadline's count isn't among these.
pub spec fn dates_in(court: Court, deadline: Deadline, recounts: [Recount]) -> Dates? {
  match deadline.basis {
    :counted(count) => {
      Recount { was, now, .. } = try recounts.get(count)
      Dates { was: was.end, now: i32(brought_up(court, was.end, now.end)) }
    }
    :fixed(day, _) => Dates { was: deadline.reset_from else day, now: day }
  }
}

// Whether a deadline's count reaches a day outside the calendar, even if only by being brought up.
pub spec fn is_lost(court: Court, deadline: Deadline, recounts: [Recount]) -> Bool {
  count = deadline.basis.count() else return false
  recount = recounts.get(count) else return false
  known = court.rulebook.known
  not recount.is_on_calendar(court)
    or (deadline.basis is :counted(_)
      and not known.first <= brought_up(court, recount.was.end, recount.now.end) <= known.last)
}

pub spec fn Recount.follows(self, link: Link, start: Dates) -> Bool {
  @count.method == link.method
    and @count.period == link.period
    and @old_start == start.was
    and @count.start == start.now
}

// The recount `at` is this link's, and starts on its source's dates, if that has any.
pub spec fn is_link_counted(
  court: Court,
  deadlines: [Deadline],
  recounts: [Recount],
  at: Int,
  link: Link,
) -> Bool {
  source = deadlines.get(link.source) else return false
  recount = recounts.get(at) else return false
  start = dates_in(court, source, recounts) else return false
  if source.basis is :counted(count) {
    count < at and (recount.follows(link, start) or is_lost(court, source, recounts))
  } else {
    recount.follows(link, start)
  }
}

// These are the recounts of all the batch's counts, and of this many of its links.
pub spec fn are_recounts(court: Court, batch: Batch, links: Int, recounts: [Recount]) -> Bool {
  0 <= links <= batch.links.size
    and recounts.size == batch.counts.size + links
    and (every recount in recounts { recount.is_right(court) })
    and (every at, count in batch.counts {
      recounts[at].count == count and recounts[at].old_start == count.start
    })
    and every j in 0..links {
      is_link_counted(court, batch.deadlines, recounts, batch.counts.size + j, batch.links[j])
    }
}

pub spec fn Revision.is_of(self, court: Court, batch: Batch) -> Bool {
  are_recounts(court, batch, batch.links.size, @recounts)
    and @dates.size == batch.deadlines.size
    and every at, deadline in batch.deadlines { dates_in(court, deadline, @recounts) == @dates[at] }
}

pub fn revise(court: Court, batch: Batch) -> Revision {
  claim result.is_of(court, batch)

  was = trace_all(court.was, court.rulebook.methods, batch.counts)
  now = trace_all(court.now, court.rulebook.methods, batch.counts)
  var recounts = List.filled_by(batch.counts.size, at => {
    count = batch.counts[at]
    Recount { count, old_start: count.start, was: was[at], now: now[at] }
  })

  for done, link in batch.links {
    invariant are_recounts(court, batch, done, recounts)

    // A link whose source has no dates is given its source's count, so that it has none either.
    source = batch.deadlines[link.source]
    recount = lost_count(court, source, recounts)
      else count_from(court, link, dates_of(court, source, recounts))
    recounts.push(recount)
  }

  dates = batch.deadlines.map(deadline => dates_of(court, deadline, recounts))
  Revision { recounts, dates }
}

fn count_from(court: Court, link: Link, start: Dates) -> Recount {
  claim result.is_right(court) and result.follows(link, start)

  method = court.rulebook.methods[link.method]
  count = Count { method: link.method, start: start.now, period: link.period }
  was = trace_one(court.was, method, Count { ..count, start: start.was })
  Recount { count, old_start: start.was, was, now: trace_one(court.now, method, count) }
}

inline fn dates_of(court: Court, deadline: Deadline, recounts: [Recount]) -> Dates {
  claim dates_in(court, deadline, recounts) == result

  // A judge's date is never moved, except by the judge.
  claim if deadline.basis is :fixed(day, _) {
    result.was == (deadline.reset_from else day) and result.now == day
  }

  // A calculated date is where its count ends, and the new count has one more step.
  claim if deadline.basis is :counted(count) {
    result.was == recounts[count].was.end
      and result.now == brought_up(court, result.was, recounts[count].now.end)
  }

  match deadline.basis {
    :counted(count) => {
      Recount { was, now, .. } = recounts[count]
      Dates { was: was.end, now: bring_up(court, was.end, now.end) }
    }
    :fixed(day, _) => Dates { was: deadline.reset_from else day, now: day }
  }
}

// Whether the calculated deadline that has this count and these dates was brought up.
pub fn Recount.is_brought_up(self, dates: Dates) -> Bool { dates.now != @now.end }

pub fn Recount.is_on_calendar(self, court: Court) -> Bool {
  @was.is_within(court.was.schedule.known) and @now.is_within(court.now.schedule.known)
}

inline fn leaves_calendar(court: Court, deadline: Deadline, recounts: [Recount]) -> Bool {
  claim result == is_lost(court, deadline, recounts)

  count = deadline.basis.count() else return false
  not recounts[count].is_on_calendar(court)
    or (deadline.basis is :counted(_)
      and not court.rulebook.known.has(dates_of(court, deadline, recounts).now))
}

// Returns a calculated deadline's count, if that leaves the calendar.
fn lost_count(court: Court, deadline: Deadline, recounts: [Recount]) -> Recount? {
  :counted(count) = deadline.basis else return none
  if leaves_calendar(court, deadline, recounts) { recounts[count] } else { none }
}

// Fails if any count reaches days for which the holidays aren't known. A deadline isn't listed just
// because its source's count does.
pub fn check_calendar(court: Court, batch: Batch, revision: Revision) {
  proved require revision.is_of(court, batch)
  claim fails == any deadline in batch.deadlines { is_lost(court, deadline, revision.recounts) }

  // Whatever the rules say, nobody is sent to file on a day when the court is, or may be, closed.
  // Nor is that where the count of a judge's date ends.
  claim if succeeds {
    schedule = court.now.schedule
    every at, deadline in batch.deadlines {
      if deadline.basis.count() is some(count) {
        is_calculated = deadline.basis is :counted(_)
        day = if is_calculated { revision.dates[at].now } else { revision.recounts[count].now.end }
        schedule.known.has(day) and not is_closed(schedule, all_kinds, day)
      }
    }
  }

  recounts = revision.recounts
  lost = batch.deadlines.filter(deadline => leaves_calendar(court, deadline, recounts))
  if lost.is_empty() { return }

  var mistakes = Mistakes {}
  message = "the count runs off {court.rulebook.calendar_text()}"
  for deadline in lost {
    if batch.source_for(deadline) is some(source)
        and lost_count(court, batch.deadlines[source], recounts) is not none {
      continue
    }

    mistakes.add(deadline.line, message)
  }

  fail mistakes
}

// A calculated deadline that has a new date. `at` is its position in its batch.
pub data Change { at: Size, dates: Dates, recount: Recount }

pub fn changes_in(deadlines: [Deadline], revision: Revision) -> List<Change> {
  require revision.dates.size == deadlines.size

  // Every calculated date that moved is listed, with its own old and new dates. A judge's never is.
  claim every at, deadline in deadlines {
    if deadline.basis is :counted(_) and revision.dates[at].was != revision.dates[at].now {
      any change in result { change.at == at }
    }
  }

  claim every change in result {
    change.at < deadlines.size
      and deadlines[change.at].basis is :counted(count)
      and revision.recounts.get(count) == change.recount
      and change.dates == revision.dates[change.at]
      and change.dates.was != change.dates.now
  }

  // None is listed twice, and they stay in order.
  claim every j in 0..result.size {
    every i in 0..j { result[i].at < result[j].at }
  }

  var changes = List<Change>()
  for at in positions_of(revision.dates.map(dates => dates.was != dates.now)) {
    if deadlines[at].basis is :counted(count) {
      changes.push(Change { at, dates: revision.dates[at], recount: revision.recounts[count] })
    }
  }

  changes
}

// Returns the stage that moved a date: the last one that the two counts began on the same day. They
// may have parted before that too, but then a roll brought them together again. If they start on
// different days and never meet, it's the period.
pub fn Recount.cause(self) -> Stage {
  claim @was.before(result, @old_start) == @now.before(result, @count.start)
    or (result is :period and @old_start != @count.start)
  claim if @was.end != @now.end {
    every stage: Stage {
      if Int(stage) >= Int(result) { @was.after(stage) != @now.after(stage) }
    }
  }

  if @was.delivery_end == @now.delivery_end { return :last_roll }
  if @was.rolled == @now.rolled { return :delivery }
  if @was.period_end == @now.period_end { :first_roll } else { :period }
}
