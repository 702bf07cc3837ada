// Deadlines that reach their starting day, and replies that end up on their filing's day.
import server/scenarios
import /src/fixtures { cases_with, contrary_files, full_cases_with, witness_list }
import /src/main { command, conflict_sentences, expect_saved, result_file, result_rows, with_court }

test "a paper that lands on its own hearing day keeps that date, and is reported" with scenarios {
  rows = ["CV-1,Exhibits,back-then-on,2027-01-14,2,hand,,"]
  with_court(cases_with(rows), contrary_files(), () => {
    expect_saved(command(), "1 deadline checked, 1 changed, 1 conflict")
    expect result_rows("changes.csv")[1].starts_with("CV-1,Exhibits,2,2027-01-12,2027-01-14,")
    sentence = "Exhibits moved from 2027-01-12 to 2027-01-14, "
      + "which isn't before the day that it's counted from, 2027-01-14."
    expect result_file("conflicts.csv").lines()[1]
      == "CV-1,Exhibits,2,2027-01-14,reaches starting day,\"{sentence}\""
    expect result_file("notices.txt").contains("has been moved.\n  {sentence}\n")
  })
}

test "reaching the starting day is reported in either direction, after a crossing" with scenarios {
  rows = [
    "CV-1,Exhibits,back-then-on,2027-01-14,2,hand,,",
    "CV-1,Hearing,,,,,2027-01-14,",
    "CV-2,Objection,on-then-back,2027-01-11,2,hand,,",
    "CV-3,Exhibits,back-then-on,2027-01-13,1,hand,,",
  ]
  with_court(cases_with(rows), contrary_files(), () => {
    expect_saved(command("2027-01-11"), "4 deadlines checked, 3 changed, 4 conflicts")
    expect result_rows("conflicts.csv")[1..] == [
      "CV-1,Exhibits,2,2027-01-14,crosses fixed date",
      "CV-1,Exhibits,2,2027-01-14,reaches starting day",
      "CV-2,Objection,4,2027-01-11,reaches starting day",
      "CV-3,Exhibits,5,2027-01-14,reaches starting day",
    ]
    expect result_file("notices.txt").contains(
      "Objection moved from 2027-01-13 to 2027-01-11, "
        + "which isn't after the day that it's counted from, 2027-01-11."
    )
  })
}

test "a date that stops short, has no period, stays or is fixed doesn't reach its starting day"
    with scenarios {
  rows = [
    "CV-1,Exhibits,back-then-on,2027-01-15,3,hand,,",
    "CV-2,Exhibits,back-then-on,2027-01-12,0,hand,,",
    "CV-3,Exhibits,back-then-on,2027-01-25,2,hand,,",
    "CV-4,Exhibits,back-then-on,2027-01-14,2,hand,2027-01-14,",
  ]
  with_court(cases_with(rows), contrary_files(), () => {
    expect_saved(command(), "4 deadlines checked, 2 changed, 0 conflicts")
  })
}

test "a deadline reaches its new starting day, even if it stayed" with scenarios {
  rows = [
    "CV-1,Opposition,after-service,2026-12-29,14,hand,,,,",
    "CV-1,Objection,on-then-back,,2,hand,,,Opposition,",
    "CV-2,Hearing,,,,,2027-01-22,,,2027-01-21",
    "CV-2,Objection,on-then-back,,1,hand,,,Hearing,",
  ]
  with_court(full_cases_with(rows), contrary_files(), () => {
    expect_saved(command(), "4 deadlines checked, 2 changed, 2 conflicts", edits: 1)
    expect conflict_sentences() == [
      "Objection stays on 2027-01-22, "
        + "so it is now on the date that a judge fixed for Hearing, 2027-01-22.",
      "Objection stays on 2027-01-22, which isn't after the day that it's counted from, 2027-01-22.",
    ]
  })
}

test "a reply that loses all of its time is reported, even if a judge fixed it" with scenarios {
  rows = [
    "CV-1,Opposition,after-service,2026-12-22,21,hand,,,,",
    "CV-1,Reply,after-service,2026-12-24,21,hand,,Opposition,,",
    "CV-2,Opposition,after-service,2026-12-22,21,hand,,,,",
    "CV-2,Reply,after-service,2027-01-05,7,hand,,Opposition,,",  // These were on one day before.
    "CV-3,Opposition,after-service,2026-12-22,21,hand,,,,",
    "CV-3,Reply,,,,,2027-01-14,Opposition,,",
  ]
  with_court(full_cases_with(rows), () => {
    expect_saved(command(), "6 deadlines checked, 4 changed, 3 conflicts")
    expect result_rows("conflicts.csv")[1..] == [
      "CV-1,Reply,3,2027-01-14,reply on same day",
      "CV-3,Opposition,6,2027-01-14,crosses fixed date",
      "CV-3,Reply,7,2027-01-14,reply on same day",
    ]
    sentence = "Reply is now due on the same day as the filing that it answers: Opposition, due on 2027-01-14."
    expect conflict_sentences()[0] == sentence
    expect result_file("notices.txt").contains("has been moved.\n  {sentence}\n")
  })
}

test "a reply that --catch-up puts on its filing's day is reported" with scenarios {
  rows = [
    "CV-1,Opposition,before-hearing,2027-01-25,8,hand,,,,",
    "CV-1,Reply,before-hearing,2027-01-25,7,hand,,Opposition,,",
  ]
  with_court(full_cases_with(rows), () => {
    summary = "2 deadlines checked, 2 changed, 1 conflict"
    expect_saved(command(catch_up: "Order 27-1"), summary, edits: 2)
    expect result_rows("conflicts.csv")[1..] == ["CV-1,Reply,3,2027-01-14,reply on same day"]
  })
}

test "a reply that's reset to its filing's day is reported last, even if it was early"
    with scenarios {
  rows = [
    "CV-1,Reply,,,,,2027-01-20,Opposition,,{each("2027-01-19", "2027-01-21")}",
    "CV-1,Opposition,after-service,2026-12-30,21,hand,,,,",
    "{witness_list},,",
  ]
  with_court(full_cases_with([rows.join("\n")]), () => {
    expect_saved(command(), "3 deadlines checked, 1 changed, 3 conflicts", edits: 1)
    expect result_rows("conflicts.csv")[1..] == [
      "CV-1,Opposition,3,2027-01-20,crosses fixed date",
      "CV-1,Witness list,4,2027-01-08,moved into past",
      "CV-1,Reply,2,2027-01-20,reply on same day",
    ]
  })
}
