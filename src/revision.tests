import ./calendar { date_of }
import ./fixtures {
  revised, all_dates, closures_csv, day, full_cases_with, harbor_court, harbor_files, january,
  revision_of, witness_list,
}
import ./plain_court { RunOptions }

test "only calculated dates that moved are changes" {
  (deadlines, revision) = revised([
    "A,Unmoved,after-service,2027-01-04,21,hand,,",
    "A,Moved,after-service,2027-01-05,7,hand,,",
    "A,Fixed,after-service,2027-01-05,7,hand,2027-01-12,",
  ])

  expect changes_in(deadlines, revision).map(change => change.at) == [1]
  expect revision.dates[1] == Dates { was: january(12), now: january(14) }
  expect revision.dates[2] == Dates { was: january(12), now: january(12) }
}

test "an earlier closure is in both dates" {
  recount = revision_of(["A,Answer,after-service,2026-12-23,7,hand,,"]).recounts[0]
  expect recount.was == recount.now and recount.now.end == january(1) - 1
}

fn cause_of(count: Str) -> Stage {
  recount = revision_of(["A,Brief,{count},,"]).recounts[0]
  expect recount.was.end != recount.now.end
  recount.cause()
}

test "each stage can be the cause" {
  expect cause_of("before-hearing,2027-01-20,5,hand") == :period
  expect cause_of("after-service,2027-01-05,7,mail") == :first_roll
  expect cause_of("before-hearing,2027-01-15,1,email") == :delivery
  expect cause_of("before-hearing,2027-01-13,0,hand") == :last_roll
}

test "a stage whose effect was undone isn't the cause" {
  was = Trace { period_end: 2, rolled: 4, delivery_end: 7, end: 7 }
  now = Trace { ..was, period_end: 3, end: 8 }
  count = Count { method: 0, start: 0, period: 2 }
  expect Recount { count, old_start: 0, was, now }.cause() == :last_roll
}

test "a count that leaves the calendar is refused, at either end" {
  rows = [
    "A,Last day,after-service,2027-06-29,1,hand,,",
    "A,Too late,after-service,2027-06-29,1,mail,,",
    "A,Too early,before-hearing,2026-11-02,1,hand,,",
  ]
  message = "the count runs off the calendar in rules.json (2026-11-01 to 2027-06-30)"
  expect revision_of(rows) fails Mistakes { messages: ["line 3: {message}", "line 4: {message}"] }
}

fn catching_up(today: Day, closures: Str = closures_csv) -> Court {
  harbor_court(closures, today, "Order 27-1")
}

test "a date that moved to before today is brought up to the first open day from then on" {
  (today, due) = each((7, 8), (8, 8), (9, 11), (11, 11), (12, 14), (13, 14), (14, 14), (16, 19))
  revision = revision_of([witness_list], catching_up(january(today)))
  expect revision.dates[0] == Dates { was: january(12), now: january(due) }
}

test "a date had passed if it was before today and the earliest new closure, if there's any" {
  (closures, today, due) = each(
    ("", 21, 21),
    ("", 22, 20),
    ("2027-01-04,2027-01-04,Fire,earlier", 22, 20),
    ("2027-02-01,2027-02-01,Fire,new", 22, 20),
    ("2027-02-01,2027-02-01,Fire,new\n2027-01-04,2027-01-04,Flood,new", 22, 22),
  )

  // The reset moves the brief from 21 to 20 January.
  rows = ["A,Hearing,,,,,2027-01-19,,,2027-01-20", "A,Brief,after-service,,1,hand,,,Hearing,"]
  files = harbor_files("first,last,name,status\n{closures}")
  options = RunOptions { today: date_of(january(today)), catch_up: "Order 27-1" }
  expect all_dates(files, full_cases_with(rows), options)[1]
    == Dates { was: january(21), now: january(due) }
}

test "a date that didn't move isn't brought up, and nor is the count of a judge's date" {
  rows = [
    "A,Unmoved,after-service,2027-01-04,1,hand,,",
    "A,Fixed,before-hearing,2027-01-20,5,hand,2027-01-11,",
  ]
  expect revision_of(rows, catching_up(january(14))) == revision_of(rows)
}

test "a date is refused if the calendar has no open day to bring it up to" {
  court = catching_up(day("2027-06-29"), "{closures_csv}2027-06-29,2027-06-30,Move,new")
  others = [
    "A,Unmoved,after-service,2027-01-04,1,hand,,",
    "A,Fixed,before-hearing,2027-01-20,5,hand,2027-01-11,",
  ]
  expect revision_of(others, court) == revision_of(others)

  message = "line 2: the count runs off the calendar in rules.json (2026-11-01 to 2027-06-30)"
  expect revision_of([witness_list], court) fails Mistakes { messages: [message] }
}
