// Lists what has to be edited in cases.csv before another closure. src/next_run.stet says why
// that's enough.
import ./batch { Deadline }
import ./names { Id }
import ./revision { Recount }

// What a row of cases.csv needs, or the next run would have the wrong old dates.
pub type Edit = empty_reset_from | set_fixed(day: i32)

pub data ListedEdit { case: Id, filing: Id, line: Size, needed: Edit }

spec fn brought_up_to(deadline: Deadline, recounts: [Recount]) -> i32? {
  :counted(count) = deadline.basis else return none
  recount = try recounts.get(count)
  if recount.due != recount.now.end { recount.due } else { none }
}

pub spec fn is_edit_listing(listing: ListedEdit, deadline: Deadline, recounts: [Recount]) -> Bool {
  listing.case == deadline.case
    and listing.filing == deadline.filing
    and listing.line == deadline.line
    and match listing.needed {
      :empty_reset_from => deadline.reset_from is not none
      :set_fixed(day) => brought_up_to(deadline, recounts) == day
    }
}

pub spec fn are_edits_listed(edits: [ListedEdit], deadline: Deadline, recounts: [Recount]) -> Bool {
  Deadline { case, filing, line, .. } = deadline
  (deadline.reset_from is none
      or edits.has(ListedEdit { case, filing, line, needed: :empty_reset_from }))
    and if brought_up_to(deadline, recounts) is some(day) {
      edits.has(ListedEdit { case, filing, line, needed: :set_fixed(day) })
    }
}

pub fn edits_in(deadlines: [Deadline], recounts: [Recount]) -> List<ListedEdit> {
  claim every deadline in deadlines { are_edits_listed(result, deadline, recounts) }
  claim every each in result {
    any deadline in deadlines { is_edit_listing(each, deadline, recounts) }
  }

  var edits = List<ListedEdit>()
  for deadline in deadlines {
    Deadline { case, filing, line, .. } = deadline
    if deadline.reset_from is not none {
      edits.push(ListedEdit { case, filing, line, needed: :empty_reset_from })
    }

    // A date that's brought back to its old one isn't a change, but the next run needs it too.
    if deadline.basis is :counted(count) and recounts[count].is_brought_up() {
      edits.push(ListedEdit { case, filing, line, needed: :set_fixed(recounts[count].due) })
    }
  }

  edits
}
