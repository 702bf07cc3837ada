// Gathers the deadlines of a few hundred cases, and links replies to their filings.
import ./calendar { Day }
import ./counting { Count }
import ./docket { Docket, Place }
import ./input { Mistakes }
import ./names { Id, first_id }

// Where a deadline's date comes from. `count` is a position in the batch's counts. A judge's date
// may have one too, which says what the date would be without the order.
pub type Basis = counted(count: Size) | fixed(day: Day, count: Size?)

pub fn Basis.count(self) -> Size? {
  match self {
    :counted(count) => count
    :fixed(_, count) => count
  }
}

// `answers` is a position among the same case's deadlines.
pub data Deadline { line: Size, filing: Id, basis: Basis, answers: Size? = none }

// Its deadlines are those from `start` up to `end` in its batch.
pub data Case { number: Id, start: Size, end: Size }

// The counts are kept apart from their cases, since they're all worked out together.
pub data Batch { cases: List<Case>, deadlines: List<Deadline>, counts: List<Count> }

// A reply may be listed before its filing, so it's linked once every row has been read.
data Reply { case: Size, at: Size, answers: Id }

// Fails if a reply doesn't answer exactly one other filing.
pub fn gather(docket: Docket, batch: Size) -> Batch {
  (cases, links) = places_by_case(docket, docket.cases_in(batch))
  var deadlines = List<Deadline>(), counts = List<Count>(), replies = List<Reply>()
  deadlines.reserve(links.size)
  counts.reserve(links.size)
  for at, link in links {
    row = docket.row(link.place)
    count: Size? = if row.count is not none { counts.size } else { none }
    if row.count is some(given) { counts.push(given) }
    basis: Basis = if row.fixed is some(day) {
      :fixed(day, count)
    } else {
      :counted(count else panic("a row has a count or a judge's date"))
    }

    deadlines.push(Deadline { line: row.line, filing: row.filing, basis })
    if row.answers != first_id {
      replies.push(Reply { case: link.case, at, answers: row.answers })
    }
  }

  link_replies(docket, cases, replies, edit deadlines)
  Batch { cases, deadlines, counts }
}

// `case` is a position in the batch.
data Link { case: Size, place: Place }

// Returns the cases, and their rows in order. The rows are scattered in memory, so it takes a step
// along each chain in turn, which gives the next row of each time to arrive.
fn places_by_case(docket: Docket, numbers: [Id]) -> (List<Case>, List<Link>) {
  var queue =
    List.filled_by(numbers.size, case => Link { case, place: docket.last_row(numbers[case]) })
  for link in queue { docket.prefetch(link.place) }

  var cases = numbers.map(number => Case { number, start: 0, end: 0 })
  var done: Size = 0, end = queue.size
  while done < end {
    if end == queue.size { queue.grow_by(end, Link { case: 0, place: 0 }) }
    Link { case, place } = queue[done]
    before = docket.row_before(place)
    docket.prefetch(before)
    queue[end] = Link { case, place: before }
    end += Int(before != place)
    cases[case].end += 1
    done += 1
  }

  var start: Size = 0
  for edit case in cases {
    size = case.end
    (case.start, case.end) = (start, start)
    start += size
  }

  var links = List.filled(end, Link { case: 0, place: 0 })
  for link in reverse queue[..end] {
    links[cases[link.case].end] = link
    cases[link.case].end += 1
  }

  (cases, links)
}

// A consolidated case can have too many deadlines to search for each reply.
const most_to_search = 32

// How many filings of a case have some name, and the position of the last.
data Namesakes { count: Size = 0, last: Size = 0 }

fn link_replies(docket: Docket, cases: [Case], replies: [Reply], edit deadlines: [Deadline]) {
  var mistakes = Mistakes {}, index = Map<Id, Namesakes>(), indexed: Size? = none
  for reply in replies {
    Case { start, end, .. } = cases[reply.case]
    found = if end - start <= most_to_search {
      search(deadlines[start..end], reply.answers)
    } else {
      if indexed != reply.case {
        (index, indexed) = (index_of(deadlines[start..end]), reply.case)
      }

      index.get(reply.answers) else Namesakes {}
    }

    edit deadline = deadlines[reply.at]
    if found.count == 1 and start + found.last != reply.at {
      deadline.answers = found.last
    } else {
      mistakes.add(deadline.line, refusal(found.count, docket.filings.name(reply.answers)))
    }
  }

  mistakes.fail_if_any()
}

fn search(deadlines: [Deadline], filing: Id) -> Namesakes {
  var count: Size = 0, last: Size = 0
  for at, deadline in deadlines {
    count += Int(deadline.filing == filing)
    last = max(last, at * Int(deadline.filing == filing))
  }

  Namesakes { count, last }
}

fn index_of(deadlines: [Deadline]) -> Map<Id, Namesakes> {
  var index = Map<Id, Namesakes>()
  for at, deadline in deadlines {
    edit found = index.get_or_insert(deadline.filing, Namesakes {})
    found = Namesakes { count: found.count + 1, last: at }
  }

  index
}

fn refusal(namesakes: Size, name: [u8]) -> Text {
  match namesakes {
    0 => "this case has no filing \"{name.utf8_lossy()}\""
    1 => "a filing can't answer itself"
    else => "this case has several filings \"{name.utf8_lossy()}\""
  }
}
