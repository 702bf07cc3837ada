// The notices that go to the parties, one for each case.
import ./calendar { date_of }
import ./court { Court }
import ./findings { Findings }
import ./listings { ListedChange, ListedConflict }
import ./names { Id }
import ./wording { Wording }

const page_break = "\u{c}"
const ending = "\nClerk of the Court\n{page_break}"

const before_conflicts = "\nThe following may need an order of the court."
const none_reset = " No date fixed by a judge has been moved."

data Notice { case: Id, changes: [ListedChange], conflicts: [ListedConflict] }

// The notice has all of its case's changes and conflicts, and no others. It isn't empty.
spec fn is_whole(notice: Notice, findings: Findings) -> Bool {
  notice.changes == findings.changes.filter(change => change.case == notice.case)
    and notice.conflicts == findings.conflicts.filter(conflict => conflict.case == notice.case)
    and notice.changes.size + notice.conflicts.size > 0
}

fn notices_in(findings: Findings) -> List<Notice> {
  // Each affected case gets one whole notice, and no other case gets any.
  claim every notice in result { is_whole(notice, findings) }
  claim every change in findings.changes {
    any notice in result { notice.case == change.case }
  }

  claim every conflict in findings.conflicts {
    any notice in result { notice.case == conflict.case }
  }

  claim every j in 0..result.size {
    every i in 0..j { result[i].case < result[j].case }
  }

  (changes, conflicts) = (findings.changes, findings.conflicts)
  var notices = List<Notice>(), change_at: Size = 0, conflict_at: Size = 0
  spec var last = -1
  while change_at < changes.size or conflict_at < conflicts.size {
    invariant every at, change in changes { (at < change_at) == (change.case <= last) }
    invariant every at, conflict in conflicts { (at < conflict_at) == (conflict.case <= last) }
    invariant every notice in notices { notice.case <= last and is_whole(notice, findings) }

    // Everything that has been passed is in a notice.
    invariant every at in 0..change_at {
      any notice in notices { notice.case == changes[at].case }
    }

    invariant every at in 0..conflict_at {
      any notice in notices { notice.case == conflicts[at].case }
    }

    // A case that has a conflict needn't have a change, or the other way around.
    (changed, conflicted) = (changes.get(change_at)?.case, conflicts.get(conflict_at)?.case)
    case: Id = min(changed else Int.max_value(), conflicted else Int.max_value())
    own_changes = run_of(changes, change_at, change => change.case == case)
    own_conflicts = run_of(conflicts, conflict_at, conflict => conflict.case == case)
    notices.push(Notice { case, changes: own_changes, conflicts: own_conflicts })
    change_at += own_changes.size
    conflict_at += own_conflicts.size
    spec last = case
  }

  notices
}

// Returns the items that belong, which have to be together and begin at `from`.
fn run_of<T: Plain + Equal>(items: [T], from: Size, belongs: fn(T) -> Bool) -> [T] {
  proved require from <= items.size and every at, item in items {
    if belongs(item) {
      from <= at and every i in from..at { belongs(items[i]) }
    }
  }

  claim result == items.filter(belongs)
  claim every at, item in items { belongs(item) == (from <= at < from + result.size) }
  claim from + result.size <= items.size

  var end = from
  while end < items.size and belongs(items[end]) { end += 1 }
  items[from..end]
}

pub fn add_notices(edit out: List<u8>, wording: Wording, findings: Findings) {
  with_changes = opening(wording, "CHANGED DEADLINES")
  without_changes = opening(wording, "A SCHEDULING CONFLICT")
  closures = "\n{closure_lines(wording.court)}"
  for notice in notices_in(findings) {
    out.extend(if notice.changes.is_empty() { without_changes } else { with_changes })
    out.extend(wording.docket.cases.name(notice.case))
    out.extend(closures)
    for change in notice.changes { add_change(edit out, wording, change) }

    if not notice.conflicts.is_empty() {
      out.extend(before_conflicts)
      if not findings.reset_cases.has(notice.case) { out.extend(none_reset) }
      out.push('\n')
    }

    for conflict in notice.conflicts {
      out.extend("  ")
      wording.add_conflict(edit out, conflict)
      out.push('\n')
    }

    out.extend(ending)
  }
}

fn opening(wording: Wording, subject: Str) -> Text {
  "{wording.court.rulebook.court_name}\nNOTICE OF {subject}\n\n"
    + "Date: {date_of(wording.court.today)}\nTo all parties in case "
}

fn closure_lines(court: Court) -> Text {
  var lines = ""
  for closure in court.new_closures {
    (first, last) = (date_of(closure.days.first), date_of(closure.days.last))
    days = if first == last { "on {first}" } else { "from {first} through {last}" }
    lines.add("\nCourthouse closed {days}: {closure.name}.\n")
  }

  lines
}

fn add_change(edit out: List<u8>, wording: Wording, change: ListedChange) {
  out.push('\n')
  out.extend(wording.docket.filings.name(change.filing))
  out.extend(" is now due on ")
  wording.add_date(edit out, change.dates.now)
  out.extend(". ")
  out.extend(wording.moved_by(change))
  out.extend(" moved it from ")
  wording.add_date(edit out, change.dates.was)
  out.extend(".\n  ")
  wording.add_explanation(edit out, change, "\n  ")
  out.push('\n')
}
