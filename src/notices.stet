// The notices that go to the parties, one for each case.
import ./calendar { Day, date_of }
import ./court { Court }
import ./findings { Finding }
import ./revision { Recount }
import ./wording

const page_break = "\u{c}"

pub fn notices(court: Court, today: Day, findings: [Finding], recounts: [Recount]) -> Text {
  closures = closure_lines(court)
  var out = ""
  for finding in findings {
    subject = if finding.changes.is_empty() { "A SCHEDULING CONFLICT" } else { "CHANGED DEADLINES" }
    out.add("{court.rulebook.court_name}\nNOTICE OF {subject}\n\n")
    out.add("Date: {date_of(today)}\nTo all parties in case {finding.case.number}\n{closures}")
    add_changes(edit out, court, finding)
    add_conflicts(edit out, court, finding, recounts)
    out.add("\nClerk of the Court\n{page_break}")
  }

  out
}

fn closure_lines(court: Court) -> Text {
  var lines = ""
  for closure in court.new_closures {
    (first, last) = (date_of(closure.days.first), date_of(closure.days.last))
    days = if first == last { "on {first}" } else { "from {first} through {last}" }
    lines.add("\nCourthouse closed {days}: {closure.name}.\n")
  }

  lines
}

fn add_changes(edit out: Text, court: Court, finding: Finding) {
  for change in finding.changes {
    recount = change.recount
    out.add(
      "\n{finding.case.deadlines[change.at].filing} is now due on {date_of(recount.now.due)}. "
    )
    out.add("{wording.moved_by(court, recount)} moved it from {date_of(recount.was.due)}.\n  ")
    wording.add_explanation(edit out, court, recount, "\n  ")
    out.add("\n")
  }
}

fn add_conflicts(edit out: Text, court: Court, finding: Finding, recounts: [Recount]) {
  if finding.conflicts.is_empty() { return }
  out.add(
    "\nThe following may need an order of the court. No date fixed by a judge has been moved.\n"
  )
  for conflict in finding.conflicts {
    out.add("  {wording.describe_conflict(court, finding.case.deadlines, recounts, conflict)}\n")
  }
}
