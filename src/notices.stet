// The notices that go to the parties, one for each case.
import ./calendar { date_of }
import ./court { Court }
import ./findings { Findings, ListedChange }
import ./names { Id }
import ./wording { Wording }

const page_break = "\u{c}"
const ending = "\nClerk of the Court\n{page_break}"

const before_conflicts =
  "\nThe following may need an order of the court. No date fixed by a judge has been moved.\n"

pub fn add_notices(edit out: List<u8>, wording: Wording, findings: Findings) {
  with_changes = opening(wording, "CHANGED DEADLINES")
  without_changes = opening(wording, "A SCHEDULING CONFLICT")
  closures = "\n{closure_lines(wording.court)}"
  var changes = findings.changes[..], conflicts = findings.conflicts[..]
  while changes.size + conflicts.size > 0 {
    // A case that has a conflict needn't have a change, or the other way around.
    (changed, conflicted) = (changes.first()?.case, conflicts.first()?.case)
    case: Id = min(changed else Int.max_value(), conflicted else Int.max_value())
    out.extend(if changed == case { with_changes } else { without_changes })
    out.extend(wording.docket.cases.name(case))
    out.extend(closures)
    while changes.first() is some(change) and change.case == case {
      add_change(edit out, wording, change)
      changes = changes[1..]
    }

    if conflicted == case { out.extend(before_conflicts) }
    while conflicts.first() is some(conflict) and conflict.case == case {
      out.extend("  ")
      wording.add_conflict(edit out, conflict)
      out.push('\n')
      conflicts = conflicts[1..]
    }

    out.extend(ending)
  }
}

fn opening(wording: Wording, subject: Str) -> Text {
  "{wording.court.rulebook.court_name}\nNOTICE OF {subject}\n\n"
    + "Date: {date_of(wording.today)}\nTo all parties in case "
}

fn closure_lines(court: Court) -> Text {
  var lines = ""
  for closure in court.new_closures {
    (first, last) = (date_of(closure.days.first), date_of(closure.days.last))
    days = if first == last { "on {first}" } else { "from {first} through {last}" }
    lines.add("\nCourthouse closed {days}: {closure.name}.\n")
  }

  lines
}

fn add_change(edit out: List<u8>, wording: Wording, change: ListedChange) {
  recount = change.recount
  out.push('\n')
  out.extend(wording.docket.filings.name(change.filing))
  out.extend(" is now due on ")
  wording.add_date(edit out, recount.now.due)
  out.extend(". ")
  out.extend(wording.moved_by(recount))
  out.extend(" moved it from ")
  wording.add_date(edit out, recount.was.due)
  out.extend(".\n  ")
  wording.add_explanation(edit out, recount, "\n  ")
  out.push('\n')
}
