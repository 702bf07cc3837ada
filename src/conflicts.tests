import ./fixtures { harbor_court, january, revised }

fn conflicts_of(rows: [Str], today: Int = 1) -> List<Conflict> {
  (deadlines, revision) = revised(rows)
  conflicts_in(deadlines, revision, harbor_court(today: january(today)))
}

// Returns the filing on one of the rows, with these days of January as its old and new dates.
fn filing_on(rows: [Str], at: Size, was: Int, now: Int) -> OtherFiling {
  OtherFiling {
    name: revised(rows).0[at].filing,
    dates: Dates { was: january(was), now: january(now) },
  }
}

const brief = "A,Brief,after-service,2026-12-29,14,mail,,"      // It moves from 15 to 19 January.
const experts = "A,Experts,before-hearing,2027-01-20,6,hand,,"  // It moves from 11 to 7.

test "a reply may be due after its filing, but is reported if it's before it or now on its day" {
  filing = filing_on([brief], 0, was: 15, now: 19)
  reply_first = Conflict { at: 1, kind: :reply_before_filing(filing) }
  expect conflicts_of([brief, "A,Reply,before-hearing,2027-01-25,5,hand,,Brief"]) == [reply_first]
  expect conflicts_of([brief, "A,Reply,before-hearing,2027-01-25,4,hand,,Brief"])
    == [Conflict { at: 1, kind: :reply_on_same_day(filing) }]
  expect conflicts_of([brief, "A,Reply,before-hearing,2027-01-25,3,hand,,Brief"]).is_empty()
}

test "a reply that was already too early is still reported" {
  rows = ["A,Reply,,,,,2027-01-20,Brief", "A,Brief,,,,,2027-01-21,"]
  filing = filing_on(rows, 1, was: 21, now: 21)
  expect conflicts_of(rows) == [Conflict { at: 0, kind: :reply_before_filing(filing) }]
}

test "a move onto, off or across a judge's date is reported, in either direction" {
  hearings = [20, 19, 15, 14, 11, 8, 7, 6].map(day => "A,Hearing,,,,,2027-01-{day.zero_pad(2)},")
  rows = [brief, experts, hearings.join("\n")]
  crossed: List<(Size, Int)> = [(0, 15), (0, 19), (1, 7), (1, 8), (1, 11)]
  expect conflicts_of(rows) == crossed.map(((at, day)) => Conflict {
    at,
    kind: :crosses_fixed_date(filing_on(rows, 2, was: day, now: day)),
  })
}

test "another case's dates are no conflict, and each case's conflicts are together" {
  expect conflicts_of([brief, "B,Hearing,,,,,2027-01-15,"]).is_empty()
  expect conflicts_of([experts, "B,Hearing,,,,,2027-01-12,"], today: 8)
    == [Conflict { at: 0, kind: :moved_into_past }, Conflict { at: 1, kind: :fixed_on_closed_day }]
}

test "a judge's date on any kind of closed day is reported" {
  date = each("2027-01-12", "2027-01-13", "2027-01-16", "2027-01-18", "2026-12-30")
  expect conflicts_of(["A,Hearing,,,,,{date},"]) == [Conflict { at: 0, kind: :fixed_on_closed_day }]
}

test "a judge's date is reported if its own count moves to another day" {
  counted = Dates { was: january(15), now: january(19) }
  by_mail = harbor_court().rulebook.find_method("after-service", "mail")
  expect conflicts_of(["A,Brief,after-service,2026-12-29,14,mail,2027-01-15,"])
    == [Conflict { at: 0, kind: :fixed_against_count(counted, by_mail, :first_roll) }]
  expect conflicts_of(["A,Brief,after-service,2026-12-29,14,mail,2027-01-19,"]).is_empty()
  expect conflicts_of(["A,Brief,after-service,2026-12-29,30,mail,2027-01-15,"]).is_empty()
}

test "a date that moved to before today is reported" {
  expect conflicts_of([experts], today: 8) == [Conflict { at: 0, kind: :moved_into_past }]
  expect conflicts_of([experts], today: 7).is_empty()
  expect conflicts_of(["A,Unmoved,after-service,2027-01-04,1,hand,,"], today: 14).is_empty()
}
