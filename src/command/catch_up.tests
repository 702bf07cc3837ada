// Dates that moved into the past, with and without an order to catch up.
import csv
import server/scenarios { CommandResult, run_command }
import /src/fixtures { cases_with, full_cases_with, witness_list }
import /src/main {
  command, edit_rows, expect_saved, has_results, result_file, result_rows, with_court,
}

// It moves from 11 to 7 January.
const exhibits = "CV-9,Exhibits,before-hearing,2027-01-19,5,hand,,"

test "without --catch-up, a date that moved into the past stays there and is a conflict"
    with scenarios {
  with_court(cases_with([witness_list, exhibits]), () => {
    expect_saved(command(), "2 deadlines checked, 2 changed, 2 conflicts")
    expect result_rows("conflicts.csv")[1..] == [
      "CV-1,Witness list,2,2027-01-08,moved into past",
      "CV-9,Exhibits,3,2027-01-07,moved into past",
    ]
  })
}

test "--catch-up brings a date that moved into the past up to today" with scenarios {
  citation = each("Order 27-1", " \u{a0}Order 27-1\t")
  sentences = [
    "Rule 7(a): 5 days before 2027-01-20, counting only open days, is 2027-01-08 (it was 2027-01-12 before the closure: Winter storm).",
    "Order 27-1: 2027-01-08 has already passed, so that is brought up to 2027-01-14.",
  ]
  with_court(cases_with([witness_list]), () => {
    summary = "1 deadline checked, 1 changed, 0 conflicts"
    expect_saved(command(catch_up: citation), summary, edits: 1)
    expect result_file("changes.csv").lines()[1]
      == "CV-1,Witness list,2,2027-01-12,2027-01-14,Order 27-1,\"{sentences.join(" ")}\""
    expect result_file("notices.txt").contains(
      "\nWitness list is now due on 2027-01-14. Order 27-1 moved it from 2027-01-12.\n"
        + "  {sentences.join("\n  ")}\n\nClerk of the Court"
    )
  })
}

test "a date that's brought back to its old one hasn't changed, but needs its edit" with scenarios {
  with_court(cases_with([exhibits]), () => {
    summary = "1 deadline checked, 0 changed, 0 conflicts"
    expect_saved(command("2027-01-11", catch_up: "Order 27-1"), summary, edits: 1)
    expect result_file("notices.txt") == ""
    expect edit_rows() == ["CV-9,Exhibits,2,fixed,2027-01-11"]
  })
}

test "nobody is told to file today if the court is closed" with scenarios {
  (today, due) = each(("2027-01-13", "2027-01-14"), ("2027-01-16", "2027-01-19"))
  with_court(cases_with([witness_list]), () => {
    summary = "1 deadline checked, 1 changed, 0 conflicts"
    expect_saved(command(today, catch_up: "Order 27-1"), summary, edits: 1)
    expect result_rows("changes.csv")[1..] == ["CV-1,Witness list,2,2027-01-12,{due},Order 27-1"]
    expect result_file("notices.txt").contains("so that is brought up to {due}.\n")
  })
}

test "a deadline is counted from the date that its source was brought up to" with scenarios {
  rows = [
    "CV-2,Objection,after-service,,7,hand,,Witness list,Witness list,",
    "CV-2,Witness list,before-hearing,,5,hand,,,Hearing,",
    "CV-2,Hearing,,,,,2027-01-20,,,",
  ]
  with_court(full_cases_with(rows), () => {
    summary = "3 deadlines checked, 2 changed, 1 conflict"
    expect_saved(command(catch_up: "Order 27-1"), summary, edits: 1)
    expect result_rows("changes.csv")[1..] == [
      "CV-2,Objection,2,2027-01-19,2027-01-21,Rule 6(a)",
      "CV-2,Witness list,3,2027-01-12,2027-01-14,Order 27-1",
    ]
    expect result_rows("conflicts.csv")[1..] == ["CV-2,Objection,2,2027-01-21,crosses fixed date"]
  })
}

test "a deadline whose source was brought up may be brought up too" with scenarios {
  rows = [
    "CV-1,Summary,before-hearing,,2,hand,,,Brief,",
    "CV-1,Brief,after-service,2026-12-29,14,mail,,,,",  // It moves from 15 to 19 January.
  ]
  with_court(full_cases_with(rows), () => {
    summary = "2 deadlines checked, 2 changed, 1 conflict"
    expect_saved(command("2027-01-21", catch_up: "Order 27-1"), summary, edits: 2)
    expect csv.rows(result_file("changes.csv"), ',')[1][6]
      == "It's counted from Brief, which moved from 2027-01-15 to 2027-01-21. "
        + "Rule 7(a): 2 days before 2027-01-21, counting only open days, is 2027-01-19. "
        + "Order 27-1: 2027-01-19 has already passed, so that is brought up to 2027-01-21."
    expect result_rows("conflicts.csv")[1..] == ["CV-1,Summary,2,2027-01-21,reaches starting day"]
  })
}

test "a deadline that had passed follows a source that was brought up, but isn't brought up itself"
    with scenarios {
  rows = ["CV-1,Summary,before-hearing,,2,hand,,,Witness list,", "{witness_list},,"]
  with_court(full_cases_with(rows), () => {
    summary = "2 deadlines checked, 2 changed, 1 conflict"
    expect_saved(command("2027-01-19", catch_up: "Order 27-1"), summary, edits: 1)
    expect result_rows("changes.csv")[1] == "CV-1,Summary,2,2027-01-08,2027-01-14,Rule 7(a)"
    expect result_rows("conflicts.csv")[1..] == ["CV-1,Summary,2,2027-01-14,moved into past"]
  })
}

test "a paper that's brought up to its hearing day is reported" with scenarios {
  rows = ["CV-4,Hearing,,,,,2027-01-14,,,", "CV-4,Exhibits,before-hearing,,1,hand,,,Hearing,"]
  with_court(full_cases_with(rows), () => {
    summary = "2 deadlines checked, 1 changed, 2 conflicts"
    expect_saved(command(catch_up: "Order 27-1"), summary, edits: 1)
    expect result_rows("conflicts.csv")[1..] == [
      "CV-4,Exhibits,3,2027-01-14,crosses fixed date",
      "CV-4,Exhibits,3,2027-01-14,reaches starting day",
    ]
  })
}

test "a date that's brought up past a closed day onto a judge's date is reported" with scenarios {
  with_court(cases_with([witness_list, "CV-1,Conference,,,,,2027-01-14,"]), () => {
    summary = "2 deadlines checked, 1 changed, 1 conflict"
    expect_saved(command("2027-01-13", catch_up: "Order 27-1"), summary, edits: 1)
    expect result_rows("conflicts.csv")[1..]
      == ["CV-1,Witness list,2,2027-01-14,crosses fixed date"]
  })
}

test "a date that didn't move stays in the past, even if that makes a reply early" with scenarios {
  rows = [
    "CV-5,Opposition,after-service,2026-12-29,14,hand,,,,",
    "CV-5,Reply,after-service,2027-01-07,7,hand,,Opposition,,",
    "CV-6,Answer,after-service,2026-12-15,21,hand,,,,",
  ]
  with_court(full_cases_with(rows), () => {
    summary = "3 deadlines checked, 1 changed, 1 conflict"
    expect_saved(command("2027-01-15", catch_up: "Order 27-1"), summary, edits: 1)
    expect result_rows("changes.csv")[1..] == ["CV-5,Opposition,2,2027-01-12,2027-01-15,Order 27-1"]
    expect result_rows("conflicts.csv")[1..] == ["CV-5,Reply,3,2027-01-14,reply before filing"]
  })
}

test "a deadline that had passed before the storm isn't revived, and is reported" with scenarios {
  rows = ["CV-2,Experts,before-hearing,2027-02-26,60,hand,,", exhibits, witness_list]
  with_court(cases_with(rows), () => {
    summary = "3 deadlines checked, 3 changed, 2 conflicts"
    expect_saved(command(catch_up: "Order 27-1"), summary, edits: 1)
    expect result_rows("changes.csv")[1..] == [
      "CV-2,Experts,2,2026-11-27,2026-11-24,Rule 7(a)",
      "CV-9,Exhibits,3,2027-01-11,2027-01-07,Rule 7(a)",
      "CV-1,Witness list,4,2027-01-12,2027-01-14,Order 27-1",
    ]
    expect result_rows("conflicts.csv")[1..]
      == ["CV-2,Experts,2,2026-11-24,moved into past", "CV-9,Exhibits,3,2027-01-07,moved into past"]
  })
}

test "before the storm begins, a deadline has passed only if it was due before today"
    with scenarios {
  rows = [exhibits, "CV-2,Exhibits,before-hearing,2027-01-19,6,hand,,"]
  with_court(cases_with(rows), () => {
    summary = "2 deadlines checked, 1 changed, 1 conflict"
    expect_saved(command("2027-01-11", catch_up: "Order 27-1"), summary, edits: 1)
    expect result_rows("conflicts.csv")[1..] == ["CV-2,Exhibits,3,2027-01-06,moved into past"]
    expect edit_rows() == ["CV-9,Exhibits,2,fixed,2027-01-11"]
  })
}

test "--catch-up needs a citation" with scenarios {
  citation = each("", " \u{a0}\u{200b}", "Order\n27-1", "Order\u{c}27-1", "\u{1b}Order 27-1")
  with_court(() => {
    expect run_command(command(catch_up: citation))
      == CommandResult { exit_code: 2, stderr: "deadlines: --catch-up needs a citation\n" }
    expect not has_results()
  })
}
