// Lists what has to be edited in cases.csv before another closure. src/next_run.stet says why
// that's enough.
import ./batch { Deadline }
import ./names { Id }
import ./revision { Revision }

// What a row of cases.csv needs, or the next run would have the wrong old dates.
pub type Edit = empty_reset_from | set_fixed(day: i32)

pub data ListedEdit { case: Id, filing: Id, line: Size, needed: Edit }

spec fn brought_up_to(deadline: Deadline, at: Int, revision: Revision) -> i32? {
  :counted(count) = deadline.basis else return none
  (recount, dates) = (try revision.recounts.get(count), try revision.dates.get(at))
  if dates.now != recount.now.end { dates.now } else { none }
}

// The edit is for the deadline `at`, and is one that it needs.
pub spec fn is_edit_listing(
  listing: ListedEdit,
  at: Int,
  deadlines: [Deadline],
  revision: Revision,
) -> Bool {
  deadline = deadlines.get(at) else return false
  listing.case == deadline.case
    and listing.filing == deadline.filing
    and listing.line == deadline.line
    and match listing.needed {
      :empty_reset_from => deadline.reset_from is not none
      :set_fixed(day) => brought_up_to(deadline, at, revision) == day
    }
}

// Every edit that the deadline `at` needs is listed.
pub spec fn are_edits_listed(
  edits: [ListedEdit],
  at: Int,
  deadlines: [Deadline],
  revision: Revision,
) -> Bool {
  deadline = deadlines.get(at) else return false
  Deadline { case, filing, line, .. } = deadline
  (deadline.reset_from is none
      or edits.has(ListedEdit { case, filing, line, needed: :empty_reset_from }))
    and if brought_up_to(deadline, at, revision) is some(day) {
      edits.has(ListedEdit { case, filing, line, needed: :set_fixed(day) })
    }
}

pub fn edits_in(deadlines: [Deadline], revision: Revision) -> List<ListedEdit> {
  claim every at in 0..deadlines.size { are_edits_listed(result, at, deadlines, revision) }
  claim every each in result {
    any at in 0..deadlines.size { is_edit_listing(each, at, deadlines, revision) }
  }

  var edits = List<ListedEdit>()
  for at, deadline in deadlines {
    Deadline { case, filing, line, .. } = deadline
    if deadline.reset_from is not none {
      edits.push(ListedEdit { case, filing, line, needed: :empty_reset_from })
    }

    // A date that's brought back to its old one isn't a change, but the next run needs it too.
    dates = revision.dates[at]
    if deadline.basis is :counted(count) and revision.recounts[count].is_brought_up(dates) {
      edits.push(ListedEdit { case, filing, line, needed: :set_fixed(dates.now) })
    }
  }

  edits
}
