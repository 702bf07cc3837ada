// Why walking back through the cases, and then sorting by case, finds each row of a batch once.
part of batch

// These are all of the cases' rows, and each case's go from its last to its first.
spec fn are_rows_of(
  docket: Docket,
  numbers: [Id],
  rows: [Row],
  owners: [Size],
  places: [Place],
) -> Bool {
  rows.size == places.size
    and owners.size == places.size
    and (every at, place in places {
      is_owned(docket, numbers, owners[at], place) and rows[at] == docket.row_at(place)
    })
    and (every j in 0..places.size {
      every i in 0..j { owners[i] != owners[j] or places[j] < places[i] }
    })
    and every place: Place {
      if docket.has_row(place) and numbers.has(docket.case_at(place)) { places.has(place) }
    }
}

spec fn is_owned(docket: Docket, numbers: [Id], owner: Size, place: Place) -> Bool {
  docket.has_row(place) and owner < numbers.size and docket.case_at(place) == numbers[owner]
}

// If it's a row of these cases, it has been found, or it's before a row of its case that's waiting.
spec fn is_ahead(
  docket: Docket,
  numbers: [Id],
  owners: [Size],
  places: [Place],
  done: Int,
  end: Int,
  place: Place,
) -> Bool {
  if 0 <= end <= min(owners.size, places.size)
      and docket.has_row(place)
      and numbers.has(docket.case_at(place)) {
    any at in 0..end {
      places[at] == place
        or (at >= done
          and place < places[at]
          and docket.case_at(places[at]) == docket.case_at(place))
    }
  }
}

// The rows before `done` have been read, and those from there to `end` are waiting, one to a case.
spec fn is_walk(
  docket: Docket,
  numbers: [Id],
  owners: [Size],
  places: [Place],
  done: Int,
  end: Int,
) -> Bool {
  0 <= done <= end <= min(owners.size, places.size)
    and (every at in 0..end { is_owned(docket, numbers, owners[at], places[at]) })
    and (every j in 0..end {
      every i in 0..j {
        owners[i] != owners[j] or (i < done and places[j] < places[i])
      }
    })
    and every place: Place { is_ahead(docket, numbers, owners, places, done, end, place) }
}

spec fn rows_in(owners: [Size], case: Int) -> Int { owners.count(owner => owner == case) }
spec fn rows_before(owners: [Size], case: Int) -> Int { owners.count(owner => owner < case) }

proof fn rows_add_up(owners: [Size], case: Int) {
  claim rows_before(owners, case + 1) == rows_before(owners, case) + rows_in(owners, case)
}

proof fn cases_are_apart(owners: [Size], a: Int, b: Int) {
  require a < b
  claim rows_before(owners, a) + rows_in(owners, a) <= rows_before(owners, b)
}

// `positions` has each row once, by case and then backward, and each of the `cases` has just its
// own.
spec fn are_grouped(owners: [Size], cases: [Case], positions: [Size]) -> Bool {
  positions.size == owners.size
    and (every position in positions { position < owners.size })
    and (every position in 0..owners.size { positions.has(position) })
    and (every number, case in cases {
      case.start <= case.end <= positions.size and every at, position in positions {
        (case.start <= at < case.end) == (owners[position] == number)
      }
    })
    and every j in 0..positions.size {
      every i in 0..j {
        owners[positions[i]] < owners[positions[j]]
          or (owners[positions[i]] == owners[positions[j]] and positions[i] > positions[j])
      }
    }
}

// The rows from `first` on have been put in order.
spec fn is_filled_from(owners: [Size], cases: [Case], positions: [Size], first: Int) -> Bool {
  0 <= first <= owners.size
    and positions.size == owners.size
    and (every number, case in cases {
      case.start == rows_before(owners, number)
        and case.end == case.start + rows_in(owners[first..], number)
        and is_run(owners, positions, case, number, first)
    })
    and every position in first..owners.size {
      cases.get(owners[position]) is some(case)
        and any at in case.start..case.end { positions.get(at) == position }
    }
}

spec fn is_run(owners: [Size], positions: [Size], case: Case, number: Int, first: Int) -> Bool {
  case.end <= positions.size
    and (every at in case.start..case.end {
      first <= positions[at] < owners.size and owners[positions[at]] == number
    })
    and every j in case.start..case.end {
      every i in case.start..j { positions[i] > positions[j] }
    }
}

proof fn row_is_filled_in(
  owners: [Size],
  cases: [Case],
  positions: [Size],
  new_cases: [Case],
  new_positions: [Size],
  position: Size,
) {
  require position < owners.size, is_filled_from(owners, cases, positions, position + 1)

  spec owner = owners[position]

  require owner < cases.size, new_cases.size == cases.size, cases[owner].end < positions.size
  require new_positions == positions.with_item_at(cases[owner].end, position)
  require every number, case in cases {
    new_cases[number].start == case.start
      and new_cases[number].end == case.end + Int(number == owner)
  }

  claim is_filled_from(owners, new_cases, new_positions, position)

  prove every number in 0..cases.size {
    rows_in(owners[position..], number)
        == rows_in(owners[position + 1..], number) + Int(number == owner)
      and rows_in(owners[position..], number) <= rows_in(owners, number)
  }

  prove every number, case in cases {
    number == owner or not case.start <= cases[owner].end < case.end
  } by {
    if number < owner { cases_are_apart(owners, number, owner) }
  }
}

// Returns the case, among the first `count`, whose rows take up this part of the positions.
spec fn case_over(owners: [Size], count: Int, at: Int) -> Int {
  claim if 0 <= at < rows_before(owners, count) and count > 0 {
    0 <= result < count and rows_before(owners, result) <= at < rows_before(owners, result + 1)
  }

  if count <= 1 { return 0 }
  if rows_before(owners, count - 1) <= at { count - 1 } else { case_over(owners, count - 1, at) }
}

proof fn filling_groups(owners: [Size], cases: [Case], positions: [Size]) {
  require is_filled_from(owners, cases, positions, 0), every owner in owners { owner < cases.size }
  claim are_grouped(owners, cases, positions)

  prove rows_before(owners, cases.size) == owners.size
  prove every number, case in cases { case.end == rows_before(owners, number + 1) } by {
    rows_add_up(owners, number)
  }

  prove every at, position in positions {
    position < owners.size and cases[owners[position]].start <= at < cases[owners[position]].end
  } by {
    number = case_over(owners, cases.size, at)
    prove cases[number].start <= at < cases[number].end
    prove is_run(owners, positions, cases[number], number, 0)
  }

  prove every b in 0..cases.size {
    every a in 0..b { cases[a].end <= cases[b].start }
  } by {
    cases_are_apart(owners, a, b)
  }
}

// The case has the rows that share this one's case, and no others.
spec fn is_case_of(docket: Docket, places: [Place], case: Case, at: Int) -> Bool {
  0 <= at < places.size and case.start <= case.end <= places.size and every other, place in places {
    (case.start <= other < case.end) == (docket.case_at(place) == docket.case_at(places[at]))
  }
}

proof fn sorted_places(
  docket: Docket,
  batch: Size,
  numbers: [Id],
  rows: [Row],
  owners: [Size],
  found: [Place],
  cases: [Case],
  positions: [Size],
  places: [Place],
) {
  require are_rising(numbers),
    every case: Id { numbers.has(case) == docket.is_in_batch(case, batch) }
  require are_rows_of(docket, numbers, rows, owners, found), are_grouped(owners, cases, positions)
  require cases.size == numbers.size, places.size == positions.size
  require every at, position in positions { places[at] == found[position] }
  claim are_places_of(docket, batch, places)
  claim every at, position in positions { is_case_of(docket, places, cases[owners[position]], at) }

  prove every position, place in found { places.has(place) } by { prove positions.has(position) }
}
