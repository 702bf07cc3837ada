// Gathers the deadlines of a batch of cases, and finds the filings that they name.
import ./calendar { Day }
import ./chains { Chains, are_closed, are_in_sequence, follow_chains, source_in }
import ./counting { Count }
import ./docket { Docket }
import ./input { Mistakes }
import ./names { Id, are_rising, first_id }
import ./rows { Place, Row }
import ./sweep { Period }

part links, proofs/batch, proofs/links, proofs/mentions

// Where a deadline's date comes from. `count` is a position in the batch's counts, followed by its
// links. A judge's date may have one too, which says what the date would be had it not been fixed.
pub type Basis = counted(count: Size) | fixed(day: Day, count: Size?)

pub fn Basis.count(self) -> Size? {
  match self {
    :counted(count) => count
    :fixed(_, count) => count
  }
}

// `answers` is a position among the batch's deadlines.
pub data Deadline {
  case: Id,
  line: Size,
  filing: Id,
  basis: Basis,
  reset_from: Day? = none,
  answers: Size? = none,
}

// A case's deadlines are those from `start` up to `end` in its batch.
data Case { start: Size, end: Size }

// The deadlines are in order of case, and then of line. The counts are kept apart from them, since
// they're all worked out together. The links are worked out after them, in their order.
//
// `places` says which of the docket's rows each deadline is.
pub data Batch {
  deadlines: List<Deadline>,
  counts: List<Count>,
  links: List<Link>,
  places: ProofOnly<List<Place>>,
}

// Whether a row is one of those that this batch is to deal with.
pub spec fn is_row_of(docket: Docket, batch: Int, place: Place) -> Bool {
  docket.has_row(place) and docket.is_in_batch(docket.case_at(place), batch)
}

// The places are those of the batch's rows, each once, in order of case and then of the file.
pub spec fn are_places_of(docket: Docket, batch: Int, places: [Place]) -> Bool {
  (every place: Place { places.has(place) == is_row_of(docket, batch, place) })
    and every j in 0..places.size {
      every i in 0..j { is_earlier(docket, places[i], places[j]) }
    }
}

pub spec fn is_earlier(docket: Docket, a: Place, b: Place) -> Bool {
  docket.case_at(a) < docket.case_at(b) or (docket.case_at(a) == docket.case_at(b) and a < b)
}

// The row's own rule, start and period, if it has them.
pub spec fn count_in(row: Row) -> Count? {
  if has_source(row) { return none }
  row.start.map(start => Count { method: row.method, start, period: row.period })
}

// A row with a fixed date is a judge's date on that day, and any other is counted. A link's count
// is left to `has_links_of`.
pub spec fn is_deadline_of(
  docket: Docket,
  place: Place,
  deadline: Deadline,
  counts: [Count],
) -> Bool {
  row = docket.row_at(place)
  deadline.case == docket.case_at(place)
    and deadline.line == row.line
    and deadline.filing == row.filing
    and deadline.reset_from == row.reset_from
    and match deadline.basis {
      :counted(at) => row.fixed is none and is_count_of(row, counts, at)
      :fixed(day, some(at)) => row.fixed == day and is_count_of(row, counts, at)
      :fixed(day, none) => row.fixed == day and count_in(row) is none
    }
}

spec fn is_count_of(row: Row, counts: [Count], at: Size) -> Bool {
  has_source(row) or (at < counts.size and count_in(row) == counts[at])
}

// The columns in which a row can name another.
pub type NameColumn = answers | counted_from

spec fn name_in(row: Row, column: NameColumn) -> Int {
  if column is :answers { row.answers } else { row.counted_from }
}

// Whether one row names another of its own case.
pub spec fn refers_to(docket: Docket, column: NameColumn, place: Place, filing: Place) -> Bool {
  name_in(docket.row_at(place), column) != first_id
    and docket.has_row(filing)
    and docket.case_at(filing) == docket.case_at(place)
    and docket.row_at(filing).filing == name_in(docket.row_at(place), column)
}

spec fn refers_only(docket: Docket, column: NameColumn, place: Place, filing: Place) -> Bool {
  filing != place and refers_to(docket, column, place, filing) and every other: Place {
    other == filing or not refers_to(docket, column, place, other)
  }
}

// Whether a row names no filing there, or exactly one other.
pub spec fn is_clear(docket: Docket, column: NameColumn, place: Place) -> Bool {
  name_in(docket.row_at(place), column) == first_id
    or any filing: Place { refers_only(docket, column, place, filing) }
}

pub spec fn Batch.has_deadlines_of(self, docket: Docket) -> Bool {
  @deadlines.size == @places.size
    and (every at, deadline in @deadlines {
      is_deadline_of(docket, @places[at], deadline, @counts)
    })
    and every count in @counts {
      any place in @places { count_in(docket.row_at(place)) == count }
    }
}

// Each reply has the position of the filing that it names, and nothing else has one.
pub spec fn Batch.has_replies_of(self, docket: Docket) -> Bool {
  @deadlines.size == @places.size and every at, reply in @deadlines {
    (reply.answers is none) == (docket.row_at(@places[at]).answers == first_id)
      and (reply.answers else 0) < @places.size
      and every filing, place in @places {
        (reply.answers == filing) == refers_to(docket, :answers, @places[at], place)
      }
  }
}

// The deadline `at` names a filing of its case. That may be listed after it, so it's looked up once
// every row has been read.
data Mention { case: Size, at: Size, name: Id }

pub fn gather(docket: Docket, batch: Size) -> Batch {
  claim if succeeds { are_places_of(docket, batch, result.places) }
  claim if succeeds {
    result.has_deadlines_of(docket)
      and result.has_replies_of(docket)
      and result.has_links_of(docket)
  }

  claim fails == any place: Place {
    is_row_of(docket, batch, place)
      and (not is_clear(docket, :answers, place) or has_bad_link(docket, place))
  }

  numbers = docket.cases_in(batch)
  (rows, owners, found) = rows_of(docket, numbers)
  (cases, positions) = by_case(numbers.size, owners)
  spec places = positions.map(position => found[position])
  proof sorted_places(docket, batch, numbers, rows, owners, found, cases, positions, places)

  var deadlines = List<Deadline>(), counts = List<Count>(), replies = List<Mention>()
  var sourced = List<Mention>()
  deadlines.reserve(rows.size)
  counts.reserve(rows.size)
  for at, position in positions {
    invariant deadlines.size == at and are_mentions_of(docket, :answers, places, cases, at, replies)
    invariant are_mentions_of(docket, :counted_from, places, cases, at, sourced)
    invariant every done, deadline in deadlines {
      is_deadline_of(docket, places[done], deadline, counts) and deadline.answers is none
    }

    invariant every count in counts {
      any place in places { count_in(docket.row_at(place)) == count }
    }

    row = rows[position]
    (case, count) = (numbers[owners[position]], counts.size)
    Row { line, filing, reset_from, .. } = row
    deadlines.push(Deadline { case, line, filing, basis: :counted(count), reset_from })
    if row.fixed is some(day) {
      deadlines[at].basis = :fixed(day, if row.start is none { none } else { count })
    } else if row.start is none and row.counted_from == first_id {
      panic("a row has a count or a judge's date")
    }

    if row.counted_from != first_id {
      sourced.push(Mention { case: owners[position], at, name: row.counted_from })
    } else if row.start is some(start) {
      counts.push(Count { method: row.method, start, period: row.period })
    }

    if row.answers != first_id {
      replies.push(Mention { case: owners[position], at, name: row.answers })
    }
  }

  proof replies_are_rows(docket, batch, places, cases, replies, deadlines, counts)
  resolve_replies(docket, cases, replies, edit deadlines)
  var gathered = Batch { deadlines, counts, links: [], places: proof_only(places) }
  link_counts(docket, proof_only(batch), cases, sourced, rows, positions, edit gathered)
  gathered
}

// Memory is fetched for this many rows at a time. A prefetch that misses the TLB holds up its core,
// and those waits only overlap in a loop that does nothing else.
const burst = 64

// Returns the cases' rows, with the position of each one's case. The rows are scattered in memory,
// so it steps back through all of the cases in turn, which lets it wait for many rows at once.
fn rows_of(docket: Docket, numbers: [Id]) -> (List<Row>, List<Size>, ProofOnly<List<Place>>) {
  proved require are_rising(numbers) and every number in numbers { docket.cases.has(number) }
  claim are_rows_of(docket, numbers, result.0, result.1, result.2)

  var places: List<Place> = numbers.map(number => docket.last_row(number))
  var owners: List<Size> = List.filled_by(numbers.size, case => case)
  var rows = List<Row>(), end = numbers.size

  while rows.size < end {
    invariant is_walk(docket, numbers, owners, places, rows.size, end)
    invariant every at, row in rows { row == docket.row_at(places[at]) }

    (first, stop) = (rows.size, min(rows.size + burst, end))
    places.grow_to(end + burst, 0)
    owners.grow_to(end + burst, 0)
    for place in places[first..stop] { docket.prefetch(place) }
    for at in first..stop {
      invariant rows.size == at and stop <= end
      invariant is_walk(docket, numbers, owners, places, at, end)

      before = docket.row_before(places[at])
      rows.push(docket.row(places[at]))
      (places[end], owners[end]) = (before, owners[at])
      end += Int(before != places[at])
    }
  }

  owners.truncate(end)
  (rows, owners, proof_only(places[..end]))
}

// Returns the cases, and the positions of their rows in order of case and then of line.
fn by_case(count: Size, owners: [Size]) -> (List<Case>, List<Size>) {
  proved require every owner in owners { owner < count }
  claim result.0.size == count and are_grouped(owners, result.0, result.1)

  var cases = List.filled(count, Case { start: 0, end: 0 })
  for owner in owners { cases[owner].end += 1 }

  var start: Size = 0
  for number, edit case in cases {
    invariant cases.size == count and start == rows_before(owners, number)
    invariant every at in 0..number {
      cases[at].start == rows_before(owners, at) and cases[at].end == cases[at].start
    }

    invariant every at in number..count { cases[at].end == rows_in(owners, at) }

    size = case.end
    (case.start, case.end) = (start, start)
    start += size
  }

  var positions = List<Size>.filled(owners.size, 0)
  for position, owner in reverse owners {
    // Each case has its own stretch of the positions, which holds those of its rows that are done.
    invariant cases.size == count and is_filled_from(owners, cases, positions, position)

    spec (last_cases, last_positions) = (cases, positions)
    positions[cases[owner].end] = position
    cases[owner].end += 1
    proof row_is_filled_in(owners, last_cases, last_positions, cases, positions, position)
  }

  proof filling_groups(owners, cases, positions)
  (cases, positions)
}

fn resolve_replies(docket: Docket, cases: [Case], replies: [Mention], edit deadlines: [Deadline]) {
  proved require are_in_cases(replies, cases, deadlines)
  claim are_answers_set(old deadlines, deadlines, replies)
  claim if succeeds {
    every reply in replies {
      resolves_to(reply, old deadlines, deadlines[reply.at].answers)
    }
  }

  claim fails == any reply in replies { not can_be_resolved(reply, old deadlines) }

  found = look_up(cases, replies, deadlines)
  var mistakes = Mistakes {}
  for done, reply in replies {
    invariant if mistakes.messages.is_empty() {
      every at in 0..done {
        resolves_to(replies[at], old deadlines, deadlines[replies[at].at].answers)
      }
    }

    edit deadline = deadlines[reply.at]
    match found[done] {
      :other(filing) => deadline.answers = filing
      :itself => mistakes.add(deadline.line, "a filing can't answer itself")
      :unclear(namesakes) => mistakes.add(deadline.line, refusal(docket, reply, namesakes))
    }
  }

  mistakes.fail_if_any()
}

// The one deadline that a name stands for, or else how many have that name.
type Named = other(Size) | itself | unclear(namesakes: Size)

// A consolidated case can have too many deadlines to search for each name.
const most_to_search = 32

// How many filings of a case have some name, and the position of the last.
data Namesakes { count: Size = 0, last: Size = 0 }

fn look_up(cases: [Case], mentions: [Mention], deadlines: [Deadline]) -> List<Named> {
  proved require are_in_cases(mentions, cases, deadlines)
  claim result.size == mentions.size
  claim every at, named in result { is_named(mentions[at], deadlines, named) }

  var all = List<Named>(), index = Map<Id, Namesakes>(), indexed: Size? = none
  all.reserve(mentions.size)
  for done, mention in mentions {
    invariant all.size == done
      and every at, named in all { is_named(mentions[at], deadlines, named) }
    invariant if indexed is some(number) {
      cases.get(number) is some(case) and is_index(index, deadlines, case)
    }

    Case { start, end } = cases[mention.case]
    found = if end - start <= most_to_search {
      search(deadlines[start..end], mention.name)
    } else {
      if indexed != mention.case {
        (index, indexed) = (index_of(deadlines[start..end]), mention.case)
      }

      index.get(mention.name) else Namesakes {}
    }

    proof namesakes_decide(mention, cases[mention.case], deadlines, found)
    if found.count != 1 {
      all.push(:unclear(found.count))
    } else {
      all.push(if start + found.last == mention.at { :itself } else { :other(start + found.last) })
    }
  }

  all
}

fn search(deadlines: [Deadline], filing: Id) -> Namesakes {
  claim are_namesakes(result, deadlines, filing)

  var count: Size = 0, last: Size = 0
  for at, deadline in deadlines {
    count += Int(deadline.filing == filing)
    last = max(last, at * Int(deadline.filing == filing))
  }

  Namesakes { count, last }
}

fn index_of(deadlines: [Deadline]) -> Map<Id, Namesakes> {
  claim every filing: Id {
    are_namesakes(result.get(filing) else Namesakes {}, deadlines, filing)
  }

  var index = Map<Id, Namesakes>()
  for at, deadline in deadlines {
    invariant every filing: Id {
      are_namesakes(index.get(filing) else Namesakes {}, deadlines[..at], filing)
    }

    edit found = index.get_or_insert(deadline.filing, Namesakes {})
    found = Namesakes { count: found.count + 1, last: at }
  }

  index
}

fn refusal(docket: Docket, mention: Mention, namesakes: Size) -> Text {
  name = docket.filings.name(mention.name).utf8_lossy()
  "this case has {if namesakes == 0 { "no filing" } else { "several filings" }} \"{name}\""
}
