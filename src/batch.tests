import ./fixtures { docket_of, january }

test "rows are grouped by case, in any order" {
  docket = docket_of([
    "A,Reply,,,,,2027-01-15,Brief",
    "B,Brief,after-service,2027-01-04,7,mail,2027-01-20,",
    "A,Brief,after-service,2027-01-05,14,hand,,",
  ])

  Batch { deadlines, counts, .. } = gather(docket, 0)
  expect counts == [
    Count { method: 0, start: january(5), period: 14 },
    Count { method: 1, start: january(4), period: 7 },
  ]
  (a, b) = (deadlines[0].case, deadlines[2].case)
  expect docket.cases.name(a) == "A".bytes and docket.cases.name(b) == "B".bytes

  (reply, brief) = (deadlines[0].filing, deadlines[1].filing)
  expect docket.filings.name(reply) == "Reply".bytes and docket.filings.name(brief) == "Brief".bytes
  expect deadlines == [
    Deadline { case: a, line: 2, filing: reply, basis: :fixed(january(15), none), answers: 1 },
    Deadline { case: a, line: 4, filing: brief, basis: :counted(0) },
    Deadline { case: b, line: 3, filing: brief, basis: :fixed(january(20), 1) },
  ]
}

test "a reply has to answer exactly one other filing of its own case" {
  var rows: List<Text> = [
    "A,Brief,,,,,2027-01-05,",
    "A,Brief,,,,,2027-01-06,",
    "A,Reply,,,,,2027-01-07,Brief",
    "B,Reply,,,,,2027-01-07,Brief",
    "C,Reply,,,,,2027-01-07,Reply",
  ]

  // Large cases are indexed.
  for _ in 0..each(0, most_to_search) {
    for case in ["A", "B", "C"] { rows.push("{case},Other,,,,,2027-01-05,") }
  }

  messages: List<Text> = [
    `line 4: this case has several filings "Brief"`,
    `line 5: this case has no filing "Brief"`,
    "line 6: a filing can't answer itself",
  ]
  expect gather(docket_of([rows.join("\n")]), 0) fails Mistakes { messages }
}
