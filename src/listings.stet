// Changes and conflicts as they're reported. These have names and dates in place of positions, so
// they can outlast their batch.
import ./batch { Batch, Deadline }
import ./conflicts { Conflict }
import ./counting { Count, Stage }
import ./names { Id, first_id }
import ./revision { Change, Dates, Recount, Revision }

// `source` is the filing that it's counted from, or `first_id` if there's none.
pub data ListedChange {
  case: Id,
  filing: Id,
  line: Size,
  dates: Dates,
  recount: Recount,
  source: Id = first_id,
  is_source_fixed: Bool = false,
}

pub spec fn is_change_listing(listing: ListedChange, change: Change, batch: Batch) -> Bool {
  deadline = batch.deadlines.get(change.at) else return false
  listing.case == deadline.case
    and listing.filing == deadline.filing
    and listing.line == deadline.line
    and listing.dates == change.dates
    and listing.recount == change.recount
    and if deadline.basis.count() is some(count)
        and batch.links.get(count - batch.counts.size) is some(link) {
          batch.deadlines.get(link.source) is some(source)
            and listing.source == source.filing
            and listing.is_source_fixed == (source.basis is :fixed(_, _))
        } else {
          listing.source == first_id and not listing.is_source_fixed
        }
}

pub inline fn listed_change(batch: Batch, change: Change) -> ListedChange {
  claim is_change_listing(result, change, batch)

  deadline = batch.deadlines[change.at]
  Deadline { case, filing, line, .. } = deadline
  var found = ListedChange { case, filing, line, dates: change.dates, recount: change.recount }
  if batch.source_for(deadline) is some(at) {
    found.source = batch.deadlines[at].filing
    found.is_source_fixed = batch.deadlines[at].basis is :fixed(_, _)
  }

  found
}

pub table ConflictKind | label: Str {
  reply_before_filing  | "reply before filing"
  crosses_fixed_date   | "crosses fixed date"
  fixed_on_closed_day  | "fixed on closed day"
  fixed_against_count  | "fixed against count"
  moved_into_past      | "moved into past"
  reaches_starting_day | "reaches starting day"
  reply_on_same_day    | "reply on same day"
}

// `other` has the dates that the deadline conflicts with. They're those of `other_filing`, or of
// its own count, which `cause` of `method` moved, or the day that `method` counts it from.
pub data ListedConflict {
  kind: ConflictKind,
  case: Id,
  filing: Id,
  line: Size,
  dates: Dates,
  other: Dates,
  other_filing: Id,
  method: Size = 0,
  cause: Stage = :period,
}

pub spec fn kind_of(conflict: Conflict) -> ConflictKind {
  match conflict.kind {
    :reply_before_filing(_) => :reply_before_filing
    :crosses_fixed_date(_) => :crosses_fixed_date
    :fixed_on_closed_day => :fixed_on_closed_day
    :fixed_against_count(_) => :fixed_against_count
    :moved_into_past => :moved_into_past
    :reaches_starting_day(_) => :reaches_starting_day
    :reply_on_same_day(_) => :reply_on_same_day
  }
}

pub spec fn other_of(conflict: Conflict) -> Size {
  match conflict.kind {
    :reply_before_filing(at) | :crosses_fixed_date(at) | :reply_on_same_day(at) => at
    else => conflict.at
  }
}

pub spec fn is_conflict_listing(
  listing: ListedConflict,
  conflict: Conflict,
  deadlines: [Deadline],
  revision: Revision,
) -> Bool {
  deadline = deadlines.get(conflict.at) else return false
  other = deadlines.get(other_of(conflict)) else return false
  listing.kind == kind_of(conflict)
    and listing.case == deadline.case
    and listing.filing == deadline.filing
    and listing.line == deadline.line
    and revision.dates.get(conflict.at) == listing.dates
    and listing.other_filing == other.filing
    and if conflict.kind is :fixed_against_count(count) {
      revision.recounts.get(count) is some(recount)
        and listing.other == Dates { was: recount.was.end, now: recount.now.end }
        and listing.method == recount.count.method
        and listing.cause == recount.cause()
    } else if conflict.kind is :reaches_starting_day(count) {
      revision.recounts.get(count) is some(recount)
        and listing.other == Dates { was: recount.old_start, now: recount.count.start }
        and listing.method == recount.count.method
    } else {
      revision.dates.get(other_of(conflict)) == listing.other
    }
}

pub fn listed_conflict(
  deadlines: [Deadline],
  revision: Revision,
  conflict: Conflict,
) -> ListedConflict {
  claim is_conflict_listing(result, conflict, deadlines, revision)

  Deadline { case, filing, line, .. } = deadlines[conflict.at]
  dates = revision.dates[conflict.at]
  var found = ListedConflict {
    kind: :moved_into_past,
    case,
    filing,
    line,
    dates,
    other: dates,
    other_filing: filing,
  }

  match conflict.kind {
    :reply_before_filing(at) | :crosses_fixed_date(at) | :reply_on_same_day(at) => {
      found.kind = match conflict.kind {
        :crosses_fixed_date(_) => :crosses_fixed_date
        :reply_on_same_day(_) => :reply_on_same_day
        else => :reply_before_filing
      }

      (found.other, found.other_filing) = (revision.dates[at], deadlines[at].filing)
    }
    :fixed_against_count(count) => {
      recount = revision.recounts[count]
      found.kind = :fixed_against_count
      found.other = Dates { was: recount.was.end, now: recount.now.end }
      (found.method, found.cause) = (recount.count.method, recount.cause())
    }
    :fixed_on_closed_day => found.kind = :fixed_on_closed_day
    :moved_into_past => {}
    :reaches_starting_day(count) => {
      Recount { count: Count { method, start, .. }, old_start, .. } = revision.recounts[count]
      found.kind = :reaches_starting_day
      (found.other, found.method) = (Dates { was: old_start, now: start }, method)
    }
  }

  found
}
