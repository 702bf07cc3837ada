// What a closure means for a batch of cases. Every file of results is written from this.
import ./batch {
  Batch, Deadline, are_places_of, count_in, gather, has_bad_link, has_source, is_clear, is_row_of,
}
import ./catch_up { had_passed }
import ./conflicts { Conflict, OtherFiling, conflicts_in, is_real }
import ./court { Court }
import ./docket { Docket }
import ./edits { ListedEdit, are_edits_listed, edits_in, is_edit_listing }
import ./listings {
  ListedChange, ListedConflict, is_change_listing, is_conflict_listing, listed_change,
  listed_conflict,
}
import ./names { Id }
import ./promises {
  Clash, can_be_told, days_of_room, due_of, has_conflict_for, has_count, has_edits_for,
  is_change_of, is_conflict, is_edit_of, is_mistaken, is_open, is_recount_of, is_squeezed_by,
  is_upset_by, reports, start_of, stays_on_calendar, warns_of_same_day,
}
import ./revision { Change, Dates, Revision, changes_in, check_calendar, is_lost, revise }
import ./rows { Place }

part proofs/findings

// `reset_cases` are those that have a row with a `reset_from`.
pub type Findings {
  pub readonly changes: List<ListedChange>,
  pub readonly conflicts: List<ListedConflict>,
  pub readonly edits: List<ListedEdit>,
  pub readonly reset_cases: Set<Id>,
}
  // The changes and the conflicts are in the order of their cases' ids.
  claim every j in 0..@changes.size {
    every i in 0..j { @changes[i].case <= @changes[j].case }
  }
  claim every j in 0..@conflicts.size {
    every i in 0..j { @conflicts[i].case <= @conflicts[j].case }
  }

// Fails if the batch has a mistake. `refusal.mistakes_in` lists the ones to report.
pub fn findings_of(court: Court, docket: Docket, batch_number: Size) -> Findings {
  claim fails == any place: Place {
    is_row_of(docket, batch_number, place) and is_mistaken(court, docket, place)
  }

  // Every calculated date that moved is listed, and nothing else is.
  claim if succeeds {
    every place: Place {
      if is_row_of(docket, batch_number, place)
          and docket.row_at(place).fixed is none
          and due_of(court, docket, place).has_moved() {
        any change in result.changes { is_change_of(court, docket, place, change) }
      }
    }
  }

  claim if succeeds {
    every change in result.changes {
      any place: Place {
        is_row_of(docket, batch_number, place) and is_change_of(court, docket, place, change)
      }
    }
  }

  // The same goes for conflicts, and none escapes for want of a way to write it down.
  claim if succeeds {
    every place: Place {
      if is_row_of(docket, batch_number, place) { can_be_told(court, docket, place) }
    }
  }

  claim if succeeds {
    every clash: Clash {
      if is_conflict(court, docket, batch_number, clash) {
        any conflict in result.conflicts { reports(court, docket, conflict, clash) }
      }
    }
  }

  claim if succeeds {
    every conflict in result.conflicts {
      any clash: Clash {
        is_conflict(court, docket, batch_number, clash) and reports(court, docket, conflict, clash)
      }
    }
  }

  // And for edits.
  claim if succeeds {
    every place: Place {
      if is_row_of(docket, batch_number, place) {
        has_edits_for(court, docket, place, result.edits)
      }
    }
  }

  claim if succeeds {
    every each in result.edits {
      any place: Place {
        is_row_of(docket, batch_number, place) and is_edit_of(court, docket, place, each)
      }
    }
  }

  // Nobody is told to file on a closed day, or left with a calculated date that's now closed.
  claim if succeeds {
    every change in result.changes { is_open(court.now, change.dates.now) }
  }

  claim if succeeds {
    every place: Place {
      row = docket.row_at(place)
      if is_row_of(docket, batch_number, place) and row.fixed is none {
        is_open(court.now, due_of(court, docket, place).now)
      }
    }
  }

  // With an order to catch up, nobody is told that a paper is now due on a day gone by, unless its
  // deadline had already passed.
  claim if succeeds and court.catch_up is not none {
    every change in result.changes {
      change.dates.now >= court.today
        or had_passed(court.new_closures, court.today, change.dates.was)
    }
  }

  claim if succeeds and court.catch_up is not none {
    every conflict in result.conflicts {
      conflict.kind is not :moved_into_past
        or had_passed(court.new_closures, court.today, conflict.dates.was)
    }
  }

  // An order never gives more time to a party whose deadline had already passed.
  claim if succeeds and court.catch_up is not none {
    every change in result.changes {
      if had_passed(court.new_closures, court.today, change.dates.was) {
        change.dates.now == change.recount.now.end
      }
    }
  }

  // Only an order brings a date up, only once it has passed, and never beyond an open day.
  claim if succeeds {
    every change in result.changes {
      (counted, told) = (change.recount.now.end, change.dates.now)
      if told != counted {
        court.catch_up is not none
          and counted < court.today
          and every day in court.today..told { not is_open(court.now, day) }
      }
    }
  }

  // Nobody who was given a period loses all of it without a conflict being listed for their row.
  claim if succeeds {
    every change in result.changes {
      if change.recount.count.period > 0 and days_of_room(court, change) <= 0 {
        any conflict in result.conflicts {
          conflict.case == change.case and conflict.line == change.line
        }
      }
    }
  }

  // A reset never takes a hearing onto, off or past a deadline without a conflict for its row.
  claim if succeeds {
    every place: Place {
      every hearing: Place {
        if is_row_of(docket, batch_number, place) and is_upset_by(court, docket, place, hearing) {
          has_conflict_for(docket, place, result.conflicts)
        }
      }
    }
  }

  // No move leaves a reply on its filing's day without a warning.
  claim if succeeds {
    every reply: Place {
      every filing: Place {
        if is_row_of(docket, batch_number, reply) and is_squeezed_by(court, docket, reply, filing) {
          warns_of_same_day(docket, reply, result.conflicts)
        }
      }
    }
  }

  // No case that has a reset is taken for one whose judge's dates all stayed.
  claim if succeeds {
    every case: Id {
      result.reset_cases.has(case) == any place: Place {
        is_row_of(docket, batch_number, place)
          and docket.case_at(place) == case
          and docket.row_at(place).reset_from is not none
      }
    }
  }

  batch = gather(docket, batch_number)
  revision = revise(court, batch)
  proof counts_are_rows(court, docket, batch_number, batch, revision)
  check_calendar(court, batch, revision)
  proof dates_are_open(court, docket, batch_number, batch, revision)
  deadlines = batch.deadlines
  moved = changes_in(deadlines, revision)
  changes = moved.map(change => listed_change(batch, change))
  proof changes_are_rows(court, docket, batch_number, batch, revision, moved, changes)
  found = conflicts_in(deadlines, revision, court)
  conflicts = found.map(conflict => listed_conflict(deadlines, revision, conflict))
  proof conflicts_are_rows(court, docket, batch_number, batch, revision, found, conflicts)
  proof rows_can_be_told(court, docket, batch_number, batch, revision)
  proof lost_periods_are_told(court, docket, batch_number, changes, conflicts)
  proof resets_are_told(court, docket, batch_number, conflicts)
  proof same_days_are_told(court, docket, batch_number, conflicts)
  proof resets_are_rows(docket, batch_number, batch)
  edits = edits_in(deadlines, revision)
  proof edits_are_rows(court, docket, batch_number, batch, revision, edits)
  Findings { changes, conflicts, edits, reset_cases: cases_with_resets(deadlines) }
}

fn cases_with_resets(deadlines: [Deadline]) -> Set<Id> {
  claim every case: Id {
    result.has(case)
      == any deadline in deadlines { deadline.case == case and deadline.reset_from is not none }
  }

  var cases = Set<Id>()
  for deadline in deadlines {
    if deadline.reset_from is not none { cases.add(deadline.case) }
  }

  cases
}
