// What a closure means for a batch of cases. Every file of results is written from this.
import parallel
import ./batch { Deadline, gather }
import ./calendar { Day }
import ./conflicts { Conflict, conflicts_in }
import ./counting { Stage }
import ./court { Court }
import ./docket { Docket }
import ./input { Mistakes }
import ./names { Id }
import ./revision { Dates, Recount, changes_in, dates_of, revise }

pub data ListedChange { case: Id, filing: Id, line: Size, recount: Recount }

pub table ConflictKind | label: Str {
  reply_before_filing  | "reply before filing"
  crosses_fixed_date   | "crosses fixed date"
  fixed_on_closed_day  | "fixed on closed day"
  fixed_against_count  | "fixed against count"
  moved_into_past      | "moved into past"
}

// `other` has the dates that the deadline conflicts with. They're those of `other_filing`, or of
// its own count, which `cause` of `method` moved.
pub data ListedConflict {
  kind: ConflictKind,
  case: Id,
  filing: Id,
  line: Size,
  dates: Dates,
  other: Dates,
  other_filing: Id,
  method: Size = 0,
  cause: Stage = :period,
}

// Both lists are in the order of their cases' ids.
pub data Findings { changes: List<ListedChange> = [], conflicts: List<ListedConflict> = [] }

// Fails if the batch has a mistake. `mistakes_in` lists the ones to report.
pub fn findings_of(court: Court, docket: Docket, batch_number: Size, today: Day) -> Findings {
  batch = gather(docket, batch_number)
  recounts = revise(court, batch)
  var findings = Findings {}
  for case in batch.cases {
    deadlines = batch.deadlines[case.start..case.end]
    for change in changes_in(deadlines, recounts) {
      Deadline { filing, line, .. } = deadlines[change.at]
      findings.changes.push(ListedChange {
        case: case.number,
        filing,
        line,
        recount: change.recount,
      })
    }

    for conflict in conflicts_in(deadlines, recounts, court.now.schedule, today) {
      findings.conflicts.push(listed(case.number, deadlines, recounts, conflict))
    }
  }

  findings
}

fn listed(
  case: Id,
  deadlines: [Deadline],
  recounts: [Recount],
  conflict: Conflict,
) -> ListedConflict {
  Deadline { filing, line, .. } = deadlines[conflict.at]
  dates = dates_of(deadlines[conflict.at], recounts)
  var found = ListedConflict {
    kind: :moved_into_past,
    case,
    filing,
    line,
    dates,
    other: dates,
    other_filing: filing,
  }

  match conflict.kind {
    :reply_before_filing(at) | :crosses_fixed_date(at) => {
      found.kind = if conflict.kind is :crosses_fixed_date(_) {
        :crosses_fixed_date
      } else {
        :reply_before_filing
      }

      (found.other, found.other_filing) = (dates_of(deadlines[at], recounts), deadlines[at].filing)
    }
    :fixed_against_count(count) => {
      recount = recounts[count]
      found.kind = :fixed_against_count
      found.other = Dates { was: recount.was.due, now: recount.now.due }
      (found.method, found.cause) = (recount.count.method, recount.cause())
    }
    :fixed_on_closed_day => found.kind = :fixed_on_closed_day
    :moved_into_past => {}
  }

  found
}

// Returns the docket's bad replies, or if it has none, its counts that leave the calendar.
pub fn mistakes_in(court: Court, docket: Docket) -> Mistakes {
  by_batch = parallel.filled_by(docket.batch_count(), number => {
    batch = gather(docket, number) catch replies { return (replies, Mistakes {}) }
    _ = revise(court, batch) catch counts { return (Mistakes {}, counts) }
    (Mistakes {}, Mistakes {})
  })

  replies = by_batch.flat_map(each => each.0.messages)
  Mistakes {
    messages: if replies.is_empty() { by_batch.flat_map(each => each.1.messages) } else { replies },
  }
}
