// Reads the open deadlines, and groups them by case.
import csv
import time { Date }
import ./calendar { Day }
import ./counting { Count }
import ./court { Rulebook }
import ./input { BadRow, Mistakes, Name, each_row }
import ./sweep { Period }

// Where a deadline's date comes from. `count` is a position in the docket's counts. A judge's date
// may have one too, which says what the date would be without the order.
pub type Basis = counted(count: Size) | fixed(day: Day, count: Size?)

pub fn Basis.count(self) -> Size? {
  match self {
    :counted(count) => count
    :fixed(_, count) => count
  }
}

// `answers` is a position among the same case's deadlines.
pub data Deadline { line: Size, filing: Text, basis: Basis, answers: Size? = none }
pub data Case { number: Text, deadlines: List<Deadline> }

// The counts are kept apart from their cases, since they're all worked out together.
pub data Docket { cases: List<Case> = [], counts: List<Count> = [] }

data CaseRow {
  case: Name,
  filing: Name,
  rule: Text?,
  start: Date?,
  period: Period?,
  delivery: Text?,
  fixed: Date?,
  answers: Text?,
}

CaseRow is csv.Csv

// A reply may be listed before its filing, so it's linked once every row has been read.
data Reply { case: Size, at: Size, answers: Text }

pub fn read_docket(text: Str, rulebook: Rulebook) -> Docket {
  var docket = Docket {}, case_positions = Map<Text, Size>(), replies = List<Reply>()
  each_row<CaseRow>(text, (take row, line) => {
    basis = read_basis(row, rulebook, edit docket.counts)
    case = case_positions.get_or_insert(row.case, docket.cases.size)
    if case == docket.cases.size { docket.cases.push(Case { number: row.case, deadlines: [] }) }

    edit deadlines = docket.cases[case].deadlines
    if row.answers is some(answers) { replies.push(Reply { case, at: deadlines.size, answers }) }
    deadlines.push(Deadline { line, filing: row.filing, basis })
  })

  var mistakes = Mistakes {}
  replies.sort_by_int(reply => reply.case)
  for group in replies.chunks_by(reply => reply.case) {
    link_replies(edit docket.cases[group[0].case].deadlines, group, edit mistakes)
  }

  mistakes.fail_if_any()
  docket
}

// Adds the row's count to `counts`, if it has one.
fn read_basis(row: CaseRow, rulebook: Rulebook, edit counts: List<Count>) -> Basis {
  match (row.rule, row.start, row.period, row.delivery, row.fixed) {
    (none, none, none, none, some(fixed)) => :fixed(rulebook.known_day(fixed), none)
    (some(rule), some(start), some(period), some(delivery), _) => {
      method = rulebook.find_method(rule, delivery)
      count = counts.size
      counts.push(Count { method, start: rulebook.known_day(start), period })
      if row.fixed is some(fixed) {
        :fixed(rulebook.known_day(fixed), count)
      } else {
        :counted(count)
      }
    }
    else => fail BadRow {
      message: "give all of rule, start, period and delivery, or only a fixed date",
    }
  }
}

fn link_replies(edit deadlines: [Deadline], replies: [Reply], edit mistakes: Mistakes) {
  // A name that several filings share has no position.
  var positions = Map<Text, Size?>()
  for at, deadline in deadlines {
    positions[deadline.filing] = if positions.has(deadline.filing) { none } else { at }
  }

  for reply in replies {
    edit deadline = deadlines[reply.at]
    match positions.get(reply.answers) {
      none => mistakes.add(deadline.line, "this case has no filing \"{reply.answers}\"")
      some(none) => mistakes.add(deadline.line, "this case has several filings \"{reply.answers}\"")
      some(some(at)) if at == reply.at =>
        mistakes.add(deadline.line, "a filing can't answer itself")
      some(some(at)) => deadline.answers = at
    }
  }
}
