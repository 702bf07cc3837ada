// The notices that go to the parties, one for each case.
import ./calendar { date_of }
import ./court { Court }
import ./findings { Finding, ListedChange, moved_by }
import ./wording { Wording }

const page_break = "\u{c}"
const ending = "\nClerk of the Court\n{page_break}"

const before_conflicts =
  "\nThe following may need an order of the court. No date fixed by a judge has been moved.\n"

pub fn add_notices(edit out: List<u8>, wording: Wording, findings: [Finding]) {
  with_changes = opening(wording, "CHANGED DEADLINES")
  without_changes = opening(wording, "A SCHEDULING CONFLICT")
  closures = "\n{closure_lines(wording.court)}"
  for finding in findings {
    out.extend(if finding.changes.is_empty() { without_changes } else { with_changes })
    out.extend(finding.number)
    out.extend(closures)
    for change in finding.changes { add_change(edit out, wording, change) }
    if not finding.conflicts.is_empty() { out.extend(before_conflicts) }
    for conflict in finding.conflicts {
      out.extend("  ")
      wording.add_conflict(edit out, conflict)
      out.push('\n')
    }

    out.extend(ending)
  }
}

fn opening(wording: Wording, subject: Str) -> Text {
  "{wording.court.rulebook.court_name}\nNOTICE OF {subject}\n\n"
    + "Date: {date_of(wording.today)}\nTo all parties in case "
}

fn closure_lines(court: Court) -> Text {
  var lines = ""
  for closure in court.new_closures {
    (first, last) = (date_of(closure.days.first), date_of(closure.days.last))
    days = if first == last { "on {first}" } else { "from {first} through {last}" }
    lines.add("\nCourthouse closed {days}: {closure.name}.\n")
  }

  lines
}

fn add_change(edit out: List<u8>, wording: Wording, change: ListedChange) {
  recount = change.recount
  out.push('\n')
  out.extend(change.filing)
  out.extend(" is now due on ")
  wording.add_date(edit out, recount.now.due)
  out.extend(". ")
  out.extend(moved_by(wording.court, recount))
  out.extend(" moved it from ")
  wording.add_date(edit out, recount.was.due)
  out.extend(".\n  ")
  wording.add_explanation(edit out, recount, "\n  ")
  out.push('\n')
}
