import ./fixtures { harbor_court, january, revised }

fn conflicts_of(rows: [Str], today: Int = 1) -> List<Conflict> {
  (deadlines, revision) = revised(rows)
  conflicts_in(deadlines, revision, harbor_court(today: january(today)))
}

const brief = "A,Brief,after-service,2026-12-29,14,mail,,"      // It moves from 15 to 19 January.
const experts = "A,Experts,before-hearing,2027-01-20,6,hand,,"  // It moves from 11 to 7.

test "a reply may be due after its filing, but is reported if it's before it or now on its day" {
  reply_first = Conflict { at: 1, kind: :reply_before_filing(0) }
  expect conflicts_of([brief, "A,Reply,before-hearing,2027-01-25,5,hand,,Brief"]) == [reply_first]
  expect conflicts_of([brief, "A,Reply,before-hearing,2027-01-25,4,hand,,Brief"])
    == [Conflict { at: 1, kind: :reply_on_same_day(0) }]
  expect conflicts_of([brief, "A,Reply,before-hearing,2027-01-25,3,hand,,Brief"]).is_empty()
}

test "a reply that was already too early is still reported" {
  expect conflicts_of(["A,Reply,,,,,2027-01-20,Brief", "A,Brief,,,,,2027-01-21,"])
    == [Conflict { at: 0, kind: :reply_before_filing(1) }]
}

test "a move onto, off or across a judge's date is reported, in either direction" {
  orders = [20, 19, 15, 14, 11, 8, 7, 6].map(day => "A,Hearing,,,,,2027-01-{day.zero_pad(2)},")
  expected: List<(Size, Size)> = [(0, 4), (0, 3), (1, 8), (1, 7), (1, 6)]
  expect conflicts_of([brief, experts, orders.join("\n")])
    == expected.map(((at, fixed)) => Conflict { at, kind: :crosses_fixed_date(fixed) })
}

test "another case's dates are no conflict, and each case's conflicts are together" {
  expect conflicts_of([brief, "B,Hearing,,,,,2027-01-15,"]).is_empty()
  expect conflicts_of([experts, "B,Hearing,,,,,2027-01-12,"], today: 8)
    == [Conflict { at: 0, kind: :moved_into_past }, Conflict { at: 1, kind: :fixed_on_closed_day }]
}

test "a judge's date on any kind of closed day is reported" {
  date = each("2027-01-12", "2027-01-13", "2027-01-16", "2027-01-18", "2026-12-30")
  expect conflicts_of(["A,Hearing,,,,,{date},"]) == [Conflict { at: 0, kind: :fixed_on_closed_day }]
}

test "a judge's date is reported if its own count moves to another day" {
  expect conflicts_of(["A,Brief,after-service,2026-12-29,14,mail,2027-01-15,"])
    == [Conflict { at: 0, kind: :fixed_against_count(0) }]
  expect conflicts_of(["A,Brief,after-service,2026-12-29,14,mail,2027-01-19,"]).is_empty()
  expect conflicts_of(["A,Brief,after-service,2026-12-29,30,mail,2027-01-15,"]).is_empty()
}

test "a date that moved to before today is reported" {
  expect conflicts_of([experts], today: 8) == [Conflict { at: 0, kind: :moved_into_past }]
  expect conflicts_of([experts], today: 7).is_empty()
  expect conflicts_of(["A,Unmoved,after-service,2027-01-04,1,hand,,"], today: 14).is_empty()
}
