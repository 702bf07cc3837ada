// Finds the deadlines whose place against a judge's date in their case has changed. A consolidated
// case can have too many deadlines to compare in pairs.
import ./batch { Deadline }
import ./names { Id }
import ./revision { Dates }

// Whether one was before, on or after the other, and no longer is.
pub spec fn changes_place(dates: Dates, other: Dates) -> Bool {
  (dates.was < other.was) != (dates.now < other.now)
    or (dates.was > other.was) != (dates.now > other.now)
}

// The positions of a deadline, and of the judge's date that it crosses, among a batch's deadlines.
pub data Crossing { at: Size, fixed: Size }

data Entry { case: Id, dates: Dates }

spec fn is_crossing(crossing: Crossing, entries: [Entry]) -> Bool {
  entries.get(crossing.at) is some(entry)
    and entries.get(crossing.fixed) is some(fixed)
    and entry.case == fixed.case
    and changes_place(entry.dates, fixed.dates)
}

// `moved` has the deadlines whose dates differ, and `fixed` has the judge's dates. The crossings
// are in order of deadline, and then of the judge's date.
pub fn crossings_in(
  deadlines: [Deadline],
  dates: [Dates],
  moved: [Size],
  fixed: [Size],
) -> List<Crossing> {
  require dates.size == deadlines.size
  proved require every at in fixed { at < deadlines.size }
  proved require every at: Size {
    moved.has(at) == (at < dates.size and dates[at].was != dates[at].now)
  }

  claim every crossing: Crossing {
    result.has(crossing)
      == (crossing.at < deadlines.size
        and fixed.has(crossing.fixed)
        and deadlines[crossing.at].case == deadlines[crossing.fixed].case
        and changes_place(dates[crossing.at], dates[crossing.fixed]))
  }

  entries = List.filled_by(dates.size, at => Entry { case: deadlines[at].case, dates: dates[at] })
  steady = fixed.filter(at => dates[at].was == dates[at].now)
  resets = fixed.filter(at => dates[at].was != dates[at].now)
  found = steady_crossings(entries, moved, steady)
  if resets.is_empty() { return found }

  all = found + reset_crossings(entries, resets)
  all.sorted_by(crossing => (crossing.at, dates[crossing.fixed].now, crossing.fixed))
}

// Finds each deadline that moved onto, off or across a judge's date that stayed. Once those dates
// are sorted, the ones that a deadline crosses are next to each other.
fn steady_crossings(entries: [Entry], moved: [Size], steady: [Size]) -> List<Crossing> {
  proved require every at in steady {
    at < entries.size and entries[at].dates.was == entries[at].dates.now
  }

  proved require every at in moved {
    at < entries.size and entries[at].dates.was != entries[at].dates.now
  }

  claim every crossing in result {
    steady.has(crossing.fixed) and is_crossing(crossing, entries)
  }

  claim every at in moved { has_crossings(result, at, entries, steady) }

  sorted = sorted_dates(entries, steady)
  var found = List<Crossing>()
  for done, at in moved {
    // The deadlines that are done have all of their crossings.
    invariant every i in 0..done { has_crossings(found, moved[i], entries, steady) }

    spec before = found
    crossed = crossed_dates(sorted, entries[at])
    for next, date in crossed {
      invariant every crossing in found {
        steady.has(crossing.fixed) and is_crossing(crossing, entries)
      }

      invariant every crossing in before { found.has(crossing) }
      invariant every i in 0..next { found.has(Crossing { at, fixed: crossed[i].at }) }

      found.push(Crossing { at, fixed: date.at })
    }
  }

  found
}

spec fn has_crossings(found: [Crossing], at: Size, entries: [Entry], steady: [Size]) -> Bool {
  every fixed in steady {
    if is_crossing(Crossing { at, fixed }, entries) { found.has(Crossing { at, fixed }) }
  }
}

// A judge's date that stayed.
data SteadyDate { at: Size, case: Id, day: i32 }

// Whether it sorts before this day of this case.
inline fn SteadyDate.is_before(self, case: Id, day: Int) -> Bool {
  (@case < case) | ((@case == case) & (@day < day))
}

spec fn SteadyDate.is_crossed_by(self, entry: Entry) -> Bool {
  entry.case == @case and changes_place(entry.dates, Dates { was: @day, now: @day })
}

spec fn are_sorted(dates: [SteadyDate]) -> Bool {
  every j in 0..dates.size {
    every i in 0..j { not dates[j].is_before(dates[i].case, dates[i].day) }
  }
}

fn sorted_dates(entries: [Entry], steady: [Size]) -> List<SteadyDate> {
  proved require every at in steady { at < entries.size }
  claim are_sorted(result)
  claim every at in steady {
    result.has(SteadyDate { at, case: entries[at].case, day: entries[at].dates.now })
  }

  claim every date in result {
    steady.has(date.at)
      and date.case == entries[date.at].case
      and date.day == entries[date.at].dates.now
  }

  var dates =
    steady.map(at => SteadyDate { at, case: entries[at].case, day: entries[at].dates.now })
  dates.sort_by(date => (date.case, date.day))
  dates
}

inline fn crossed_dates(sorted: [SteadyDate], entry: Entry) -> [SteadyDate] {
  proved require are_sorted(sorted) and entry.dates.was != entry.dates.now
  claim every date in result { sorted.has(date) and date.is_crossed_by(entry) }
  claim every date in sorted {
    if date.is_crossed_by(entry) { result.has(date) }
  }

  Dates { was, now } = entry.dates
  first = sorted.partition_point(date => date.is_before(entry.case, min(was, now)))
  var end = first
  while end < sorted.size and sorted[end].is_before(entry.case, Int(max(was, now)) + 1) { end += 1 }
  sorted[first..end]
}

// Finds each deadline that crosses a judge's date that was reset. Both dates may have moved, so no
// one search of a sorted list finds them. Instead the resets are halved again and again, and a
// deadline is dropped as soon as it has kept its place against all that are left.
fn reset_crossings(entries: [Entry], resets: [Size]) -> List<Crossing> {
  proved require every at in resets { at < entries.size }
  claim every crossing: Crossing {
    result.has(crossing) == (resets.has(crossing.fixed) and is_crossing(crossing, entries))
  }

  // Any order gives the same crossings, but this one lets deadlines be dropped early.
  sorted = resets.sorted_by(at => (entries[at].case, entries[at].dates.now))
  all = List<Size>.filled_by(entries.size, at => at)
  prove every at in 0..entries.size { all[at] == at and all.has(at) }

  crossings_among(entries, all, sorted)
}

fn crossings_among(entries: [Entry], candidates: [Size], resets: [Size]) -> List<Crossing> {
  proved require every at in candidates { at < entries.size }
  proved require every at in resets { at < entries.size }
  claim every crossing: Crossing {
    result.has(crossing)
      == (candidates.has(crossing.at)
        and resets.has(crossing.fixed)
        and is_crossing(crossing, entries))
  }

  if candidates.is_empty() or resets.is_empty() { return [] }
  (least, greatest) = bounds_of(entries, resets)
  left = candidates.filter(at => may_cross(entries[at], least, greatest))
  if resets.size == 1 { return left.map(at => Crossing { at, fixed: resets[0] }) }

  half = resets.size / 2
  crossings_among(entries, left, resets[..half]) + crossings_among(entries, left, resets[half..])
}

spec fn is_between(entry: Entry, least: Entry, greatest: Entry) -> Bool {
  least.case <= entry.case <= greatest.case
    and least.dates.was <= entry.dates.was <= greatest.dates.was
    and least.dates.now <= entry.dates.now <= greatest.dates.now
}

// Returns the least and the greatest value of each field.
fn bounds_of(entries: [Entry], positions: [Size]) -> (Entry, Entry) {
  proved require positions.size > 0 and every at in positions { at < entries.size }
  claim every at in positions { is_between(entries[at], result.0, result.1) }
  claim if positions.size == 1 { result == (entries[positions[0]], entries[positions[0]]) }

  var least = entries[positions[0]], greatest = entries[positions[0]]
  for at in positions[1..] {
    Entry { case, dates } = entries[at]
    (least.case, greatest.case) = (min(least.case, case), max(greatest.case, case))
    least.dates.was = min(least.dates.was, dates.was)
    least.dates.now = min(least.dates.now, dates.now)
    greatest.dates.was = max(greatest.dates.was, dates.was)
    greatest.dates.now = max(greatest.dates.now, dates.now)
  }

  (least, greatest)
}

// Whether a deadline may have crossed a reset that's within these bounds.
fn may_cross(entry: Entry, least: Entry, greatest: Entry) -> Bool {
  dates = entry.dates
  stays_before = dates.was < least.dates.was and dates.now < least.dates.now
  stays_after = dates.was > greatest.dates.was and dates.now > greatest.dates.now
  stays_on = dates == least.dates and dates == greatest.dates
  least.case <= entry.case <= greatest.case and not (stays_before or stays_after or stays_on)
}
