// Finds the deadlines whose place against a judge's date changed when that date was reset.
//
// Both dates may have moved, so no one search of a sorted list finds them, and a consolidated case
// can have too many deadlines to compare in pairs. So the resets are halved again and again, and a
// deadline is dropped as soon as it has kept its place against all that are left.
import ./batch { Deadline }
import ./names { Id }
import ./revision { Dates }

// Whether one was before, on or after the other, and no longer is.
pub spec fn changes_place(dates: Dates, other: Dates) -> Bool {
  (dates.was < other.was) != (dates.now < other.now)
    or (dates.was > other.was) != (dates.now > other.now)
}

// These are positions among a batch's deadlines.
pub data Crossing { at: Size, fixed: Size }

data Entry { case: Id, dates: Dates }

spec fn is_crossing(crossing: Crossing, entries: [Entry]) -> Bool {
  entries.get(crossing.at) is some(entry)
    and entries.get(crossing.fixed) is some(reset)
    and entry.case == reset.case
    and changes_place(entry.dates, reset.dates)
}

pub fn reset_crossings(deadlines: [Deadline], dates: [Dates], resets: [Size]) -> List<Crossing> {
  require dates.size == deadlines.size
  proved require every fixed in resets { fixed < deadlines.size }
  claim every crossing: Crossing {
    Crossing { at, fixed } = crossing
    result.has(crossing)
      == (at < deadlines.size
        and resets.has(fixed)
        and deadlines[at].case == deadlines[fixed].case
        and changes_place(dates[at], dates[fixed]))
  }

  entries = List.filled_by(dates.size, at => Entry { case: deadlines[at].case, dates: dates[at] })

  // Any order gives the same crossings, but this one lets deadlines be dropped early.
  sorted = resets.sorted_by(at => (entries[at].case, entries[at].dates.now))
  all = List<Size>.filled_by(entries.size, at => at)
  prove every at in 0..entries.size { all[at] == at and all.has(at) }

  crossings_among(entries, all, sorted)
}

fn crossings_among(entries: [Entry], candidates: [Size], resets: [Size]) -> List<Crossing> {
  proved require every at in candidates { at < entries.size }
  proved require every at in resets { at < entries.size }
  claim every crossing: Crossing {
    result.has(crossing)
      == (candidates.has(crossing.at)
        and resets.has(crossing.fixed)
        and is_crossing(crossing, entries))
  }

  if candidates.is_empty() or resets.is_empty() { return [] }
  (least, greatest) = bounds_of(entries, resets)
  left = candidates.filter(at => may_cross(entries[at], least, greatest))
  if resets.size == 1 { return left.map(at => Crossing { at, fixed: resets[0] }) }

  half = resets.size / 2
  crossings_among(entries, left, resets[..half]) + crossings_among(entries, left, resets[half..])
}

spec fn is_between(entry: Entry, least: Entry, greatest: Entry) -> Bool {
  least.case <= entry.case <= greatest.case
    and least.dates.was <= entry.dates.was <= greatest.dates.was
    and least.dates.now <= entry.dates.now <= greatest.dates.now
}

// Returns the least and the greatest value of each field.
fn bounds_of(entries: [Entry], positions: [Size]) -> (Entry, Entry) {
  proved require positions.size > 0 and every at in positions { at < entries.size }
  claim every at in positions { is_between(entries[at], result.0, result.1) }
  claim if positions.size == 1 { result == (entries[positions[0]], entries[positions[0]]) }

  var least = entries[positions[0]], greatest = entries[positions[0]]
  for at in positions[1..] {
    Entry { case, dates } = entries[at]
    (least.case, greatest.case) = (min(least.case, case), max(greatest.case, case))
    least.dates.was = min(least.dates.was, dates.was)
    least.dates.now = min(least.dates.now, dates.now)
    greatest.dates.was = max(greatest.dates.was, dates.was)
    greatest.dates.now = max(greatest.dates.now, dates.now)
  }

  (least, greatest)
}

// Whether a deadline may have crossed a reset that's within these bounds.
fn may_cross(entry: Entry, least: Entry, greatest: Entry) -> Bool {
  dates = entry.dates
  stays_before = dates.was < least.dates.was and dates.now < least.dates.now
  stays_after = dates.was > greatest.dates.was and dates.now > greatest.dates.now
  stays_on = dates == least.dates and dates == greatest.dates
  least.case <= entry.case <= greatest.case and not (stays_before or stays_after or stays_on)
}
