// What a closure means for each case. Every file of results is written from this.
import ./calendar { Day }
import ./conflicts { Conflict, conflicts_in }
import ./court { Court }
import ./docket { Case }
import ./revision { Change, Revision, changes_in }

pub data Finding { case: read Case, changes: List<Change>, conflicts: List<Conflict> }

// Leaves out the cases that have no change and no conflict.
pub fn findings_of(court: Court, revision: Revision, today: Day) -> List<Finding> {
  var findings = List<Finding>()
  for case in revision.cases {
    changes = changes_in(case.deadlines, revision.recounts)
    conflicts = conflicts_in(case.deadlines, revision.recounts, court.now.schedule, today)
    if changes.size + conflicts.size > 0 { findings.push(Finding { case, changes, conflicts }) }
  }

  findings
}
