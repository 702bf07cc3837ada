// Dates that a judge has reset.
import server/scenarios { run_command }
import /src/fixtures { full_cases_with }
import /src/main {
  command, conflict_sentences, expect_refused, expect_saved, result_file, result_rows, with_court,
}

test "a reset needs a judge's date, and has to be from a date within the calendar" with scenarios {
  rows = [
    "CV-1,Brief,after-service,2026-12-30,21,hand,,,,2027-01-13",
    "CV-1,Hearing,,,,,,,,2027-01-13",
    "CV-1,Hearing,,,,,2027-01-27,,,2026-01-13",
    "CV-1,Hearing,,,,,2027-01-27,,,2027-01-13",
  ]
  with_court(full_cases_with(rows), () => {
    expect_refused([
      "line 2: give reset_from only with a fixed date",
      "line 3: give reset_from only with a fixed date",
      "line 4: 2026-01-13 is outside the calendar in rules.json (2026-11-01 to 2027-06-30)",
    ])
  })
}

test "only a case that has no reset is told that no judge's date has been moved" with scenarios {
  rows = [
    "CV-1,Hearing,,,,,2027-01-13,,,",
    "CV-1,Trial,,,,,2027-02-03,,,{each("2027-02-01", "2027-02-03")}",
    "CV-2,Hearing,,,,,2027-01-13,,,",
  ]
  with_court(full_cases_with([rows.join("\n")]), () => {
    expect run_command(command()).exit_code == 0
    expect result_file("notices.txt").lines().filter(line => line.starts_with("The following")) == [
      "The following may need an order of the court.",
      "The following may need an order of the court. No date fixed by a judge has been moved.",
    ]
  })
}

test "a reset isn't a change, and two judge's dates that change places get a row each"
    with scenarios {
  rows = [
    "CV-1,Conference,,,,,2027-02-03,,,2027-01-12",
    "CV-1,Trial,,,,,2027-01-25,,,",
    "CV-2,Hearing,,,,,2027-01-11,,,2027-01-12",
  ]
  with_court(full_cases_with(rows), () => {
    expect_saved(command(), "3 deadlines checked, 0 changed, 2 conflicts", edits: 2)
    expect conflict_sentences() == [
      "Conference moved from 2027-01-12 to 2027-02-03, "
        + "so it is now after the date that a judge fixed for Trial, 2027-01-25.",
      "Trial stays on 2027-01-25, "
        + "so it is now before the date that a judge fixed for Conference, 2027-02-03.",
    ]
  })
}

test "a deadline's crossings are in the order of the judge's dates, reset or not" with scenarios {
  rows = [
    "CV-1,Brief,after-service,2026-12-29,14,mail,,,,",  // It moves from 15 to 19 January.
    "CV-1,Trial,,,,,2027-01-20,,,2027-01-15",
    "CV-1,Hearing,,,,,2027-01-19,,,",
    "CV-1,Conference,,,,,2027-01-14,,,2027-01-15",
    "CV-1,Inspection,,,,,2027-01-19,,,2027-01-15",
  ]
  with_court(full_cases_with(rows), () => {
    expect_saved(command(), "5 deadlines checked, 1 changed, 13 conflicts", edits: 3)
    briefs = conflict_sentences().filter(sentence => sentence.starts_with("Brief"))
    expect briefs.map(sentence => "{sentence.cut_text("for ").1 else ""}")
      == ["Conference, 2027-01-14.", "Hearing, 2027-01-19.", "Trial, 2027-01-20."]
  })
}

test "a brief that follows a reset hearing doesn't cross it, but one that stays may"
    with scenarios {
  rows = [
    "CV-1,Hearing,,,,,2027-01-27,,,2027-01-13",
    "CV-1,Exhibits,before-hearing,,5,hand,,,Hearing,",
    "CV-1,Closing brief,after-service,,7,hand,,,Hearing,",
    "CV-1,Brief,after-service,2026-12-30,21,hand,,,,",
  ]
  with_court(full_cases_with(rows), () => {
    expect_saved(command(), "4 deadlines checked, 2 changed, 1 conflict", edits: 1)
    expect result_rows("changes.csv")[1..] == [
      "CV-1,Exhibits,3,2027-01-06,2027-01-20,Rule 7(a)",
      "CV-1,Closing brief,4,2027-01-20,2027-02-03,Rule 6(a)",
    ]
    expect conflict_sentences() == [
      "Brief stays on 2027-01-20, "
        + "so it is now before the date that a judge fixed for Hearing, 2027-01-27.",
    ]
  })
}
