import ./court { read_rules }
import ./fixtures { cases_with, january, rules_json }

fn docket_of(rows: [Str]) -> Docket { read_docket(cases_with(rows), read_rules(rules_json)) }

test "rows are grouped by case, in any order" {
  docket = docket_of([
    "A,Reply,,,,,2027-01-15,Brief",
    "B,Brief,after-service,2027-01-04,7,mail,2027-01-20,",
    "A,Brief,after-service,2027-01-05,14,hand,,",
  ])

  expect docket.counts == [
    Count { method: 1, start: january(4), period: 7 },
    Count { method: 0, start: january(5), period: 14 },
  ]
  expect docket.cases.map(case => case.number) == ["A", "B"]
  expect docket.cases[0].deadlines == [
    Deadline { line: 2, filing: "Reply", basis: :fixed(january(15), none), answers: 1 },
    Deadline { line: 4, filing: "Brief", basis: :counted(1) },
  ]
  expect docket.cases[1].deadlines
    == [Deadline { line: 3, filing: "Brief", basis: :fixed(january(20), 0) }]
}

expect docket_of([]) == Docket {}

test "every bad row is listed" {
  rows = [
    "A,Brief,soon,2027-01-05,14,hand,,",
    "A,Brief,after-service,2027-01-05,14,pigeon,,",
    "A,Brief,after-service,2027-01-05,-1,hand,,",
    "A,Brief,after-service,2027-01-05,,hand,2027-01-20,",
    "A,Brief,,,,,,",
    "A,Brief,,,,,2072-01-05,",
    "A,\"Bri\nef\",,,,,2027-01-05,",
    "A,Brief",
  ]
  messages: List<Text> = [
    `line 2: there's no rule "soon"`,
    `line 3: the rule "after-service" has no delivery method "pigeon"`,
    "line 4: period must be 0 to 3652424",
    "line 5: give all of rule, start, period and delivery, or only a fixed date",
    "line 6: give all of rule, start, period and delivery, or only a fixed date",
    "line 7: 2072-01-05 is outside the calendar in rules.json (2026-11-01 to 2027-06-30)",
    "line 8: filing can't be blank or have control characters",
    "line 10: a row has a different number of cells than the header",
  ]
  expect docket_of(rows) fails Mistakes { messages }
}

test "a reply has to answer exactly one other filing of its own case" {
  rows = [
    "A,Brief,,,,,2027-01-05,",
    "A,Brief,,,,,2027-01-06,",
    "A,Reply,,,,,2027-01-07,Brief",
    "B,Reply,,,,,2027-01-07,Brief",
    "C,Reply,,,,,2027-01-07,Reply",
  ]
  messages: List<Text> = [
    `line 4: this case has several filings "Brief"`,
    `line 5: this case has no filing "Brief"`,
    "line 6: a filing can't answer itself",
  ]
  expect docket_of(rows) fails Mistakes { messages }
}

test "a misspelled column can't hide the judges' dates" {
  expect read_docket(
    cases_with([]).replace("fixed", "fxed"),
    read_rules(rules_json),
  ) fails Mistakes { messages: ["line 1: the header lacks fixed"] }
}
