// Why the edits are enough: once they're made and the closures are marked `earlier`, the next run's
// old dates are this run's new ones. None of this runs.
import ./batch { depth_of, has_source, is_endless, source_of }
import ./calendar { Kinds, all_kinds, is_covered, is_listed }
import ./court { Court }
import ./docket { Docket }
import ./promises { due_of, is_brought_up, start_of }
import ./rows { Place }

// The next court has the same rules and holidays, and its earlier closures are all of this one's.
// It may have any new closures, and any order to catch up.
spec fn is_marked_earlier(court: Court, next: Court) -> Bool {
  (now, was) = (court.now.schedule, next.was.schedule)
  next.rulebook.methods == court.rulebook.methods
    and was.known == now.known
    and was.weekend == now.weekend
    and was.holidays == now.holidays
    and every day: Int {
      is_covered(was.closures, day) == is_covered(now.closures, day)
    }
}

// The next docket has each of this one's rows, with its edits made, at the place that `moved`
// gives. It may have other rows too. No chain of either docket is a circle.
spec fn is_edited(
  court: Court,
  docket: Docket,
  next: Docket,
  moved: SpecMap<Place, Place>,
) -> Bool {
  every place: Place {
    if docket.has_row(place) {
      moved.get(place) is some(later)
        and is_edited_row(court, docket, place, next, later)
        and not is_endless(docket, place)
        and not is_endless(next, later)
        and if source_of(docket, place) is some(source) {
          source_of(next, later) == moved.get(source)
        } else {
          source_of(next, later) is none
        }
    }
  }
}

spec fn is_edited_row(
  court: Court,
  docket: Docket,
  place: Place,
  next: Docket,
  later: Place,
) -> Bool {
  (row, edited) = (docket.row_at(place), next.row_at(later))
  (edited.method, edited.start, edited.period) == (row.method, row.start, row.period)
    and has_source(edited) == has_source(row)
    and edited.reset_from is none
    and if is_brought_up(court, docket, place) {
      edited.fixed is some(day) and day == due_of(court, docket, place).now
    } else {
      edited.fixed == row.fixed
    }
}

pub proof fn dates_carry_over(
  court: Court,
  docket: Docket,
  next_court: Court,
  next_docket: Docket,
  moved: SpecMap<Place, Place>,
  place: Place,
) {
  decreases depth_of(docket, place)
  require is_marked_earlier(court, next_court), is_edited(court, docket, next_docket, moved)
  require docket.has_row(place)
  claim moved.get(place) is some(later)
    and due_of(next_court, next_docket, later).was == due_of(court, docket, place).now

  if source_of(docket, place) is some(source) {
    dates_carry_over(court, docket, next_court, next_docket, moved, source)
  }

  (row, start) = (docket.row_at(place), start_of(court, docket, place).now)
  prove start_of(next_court, next_docket, moved.get(place) else 0).was == start
  if court.rulebook.methods.get(row.method) is some(method) {
    closed_days_agree(court, next_court, method.rule.skips)
    closed_days_agree(court, next_court, method.delivery.skips)
    closed_days_agree(court, next_court, all_kinds)
  }
}

proof fn closed_days_agree(court: Court, next: Court, kinds: Kinds) {
  spec now = court.now.closed_days(kinds)
  spec was = next.was.closed_days(kinds)

  require is_marked_earlier(court, next)

  claim was == now

  // Each day that the next run had closed before is closed in this one.
  prove every day in was { is_listed(was, day) and now.has(day) }

  // That holds the other way around too.
  prove every day in now { is_listed(now, day) and was.has(day) }

  // Both lists are in rising order, so having the same days makes them equal.
  same_members_sorted(was, now, (a, b) => a < b)
}
