// What a closure means for each case. Every file of results is written from this.
import ./calendar { Day }
import ./conflicts { Conflict, conflicts_in }
import ./court { Court }
import ./docket { Deadline }
import ./revision { Dates, Recount, Revision, changes_in, dates_of }

pub data ListedChange { filing: [u8], line: Size, recount: Recount }

pub table ConflictKind | label: Str {
  reply_before_filing  | "reply before filing"
  crosses_fixed_date   | "crosses fixed date"
  fixed_on_closed_day  | "fixed on closed day"
  fixed_against_count  | "fixed against count"
  moved_into_past      | "moved into past"
}

// `other` is what the deadline conflicts with: another filing of its case, or the rule that would
// have moved it.
pub data ListedConflict {
  kind: ConflictKind,
  filing: [u8],
  line: Size,
  dates: Dates,
  other_name: [u8],
  other: Dates,
}

pub data Finding { number: [u8], changes: List<ListedChange>, conflicts: List<ListedConflict> }

// Returns the citation of the rule that moved a date.
pub fn moved_by(court: Court, recount: Recount) -> Str {
  court.rulebook.methods[recount.count.method].citation(recount.cause())
}

// Leaves out the cases that have no change and no conflict.
pub fn findings_of(court: Court, revision: Revision, today: Day) -> List<Finding> {
  var findings = List<Finding>()
  for case in revision.cases {
    var changes = List<ListedChange>(), conflicts = List<ListedConflict>()
    for change in changes_in(case.deadlines, revision.recounts) {
      deadline = case.deadlines[change.at]
      changes.push(ListedChange {
        filing: deadline.filing,
        line: deadline.line,
        recount: change.recount,
      })
    }

    for conflict in conflicts_in(case.deadlines, revision.recounts, court.now.schedule, today) {
      conflicts.push(listed(court, case.deadlines, revision.recounts, conflict))
    }

    if changes.size + conflicts.size > 0 {
      findings.push(Finding { number: case.number, changes, conflicts })
    }
  }

  findings
}

fn listed(
  court: Court,
  deadlines: [Deadline],
  recounts: [Recount],
  conflict: Conflict,
) -> ListedConflict {
  deadline = deadlines[conflict.at]
  dates = dates_of(deadline, recounts)
  (kind, other_name, other): (ConflictKind, Str, Dates) = match conflict.kind {
    :reply_before_filing(at) =>
      (:reply_before_filing, deadlines[at].filing, dates_of(deadlines[at], recounts))
    :crosses_fixed_date(at) =>
      (:crosses_fixed_date, deadlines[at].filing, dates_of(deadlines[at], recounts))
    :fixed_against_count(count) => {
      recount = recounts[count]
      (
        :fixed_against_count,
        moved_by(court, recount),
        Dates { was: recount.was.due, now: recount.now.due },
      )
    }
    :fixed_on_closed_day => (:fixed_on_closed_day, "", dates)
    :moved_into_past => (:moved_into_past, "", dates)
  }

  ListedConflict { kind, filing: deadline.filing, line: deadline.line, dates, other_name, other }
}
