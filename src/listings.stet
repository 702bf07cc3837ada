// Changes and conflicts as they're reported. These have names and dates in place of positions, so
// they can outlast their batch.
import ./batch { Batch, Deadline }
import ./conflicts { Conflict, ConflictKind }
import ./names { Id, first_id }
import ./revision { Change, Dates, Recount, Revision }

// `source` is the filing that it's counted from, or `first_id` if there's none.
pub data ListedChange {
  case: Id,
  filing: Id,
  line: Size,
  dates: Dates,
  recount: Recount,
  source: Id = first_id,
  is_source_fixed: Bool = false,
}

pub spec fn is_change_listing(listing: ListedChange, change: Change, batch: Batch) -> Bool {
  deadline = batch.deadlines.get(change.at) else return false
  listing.case == deadline.case
    and listing.filing == deadline.filing
    and listing.line == deadline.line
    and listing.dates == change.dates
    and listing.recount == change.recount
    and if deadline.basis.count() is some(count)
        and batch.links.get(count - batch.counts.size) is some(link) {
          batch.deadlines.get(link.source) is some(source)
            and listing.source == source.filing
            and listing.is_source_fixed == (source.basis is :fixed(_, _))
        } else {
          listing.source == first_id and not listing.is_source_fixed
        }
}

pub inline fn listed_change(batch: Batch, change: Change) -> ListedChange {
  claim is_change_listing(result, change, batch)

  deadline = batch.deadlines[change.at]
  Deadline { case, filing, line, .. } = deadline
  var found = ListedChange { case, filing, line, dates: change.dates, recount: change.recount }
  if batch.source_for(deadline) is some(at) {
    found.source = batch.deadlines[at].filing
    found.is_source_fixed = batch.deadlines[at].basis is :fixed(_, _)
  }

  found
}

pub data ListedConflict { case: Id, filing: Id, line: Size, dates: Dates, kind: ConflictKind }

pub spec fn is_conflict_listing(
  listing: ListedConflict,
  conflict: Conflict,
  deadlines: [Deadline],
  revision: Revision,
) -> Bool {
  deadline = deadlines.get(conflict.at) else return false
  listing.case == deadline.case
    and listing.filing == deadline.filing
    and listing.line == deadline.line
    and revision.dates.get(conflict.at) == listing.dates
    and listing.kind == conflict.kind
}

pub fn listed_conflict(
  deadlines: [Deadline],
  revision: Revision,
  conflict: Conflict,
) -> ListedConflict {
  claim is_conflict_listing(result, conflict, deadlines, revision)

  Deadline { case, filing, line, .. } = deadlines[conflict.at]
  ListedConflict { case, filing, line, dates: revision.dates[conflict.at], kind: conflict.kind }
}
