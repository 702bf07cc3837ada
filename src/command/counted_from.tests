// Deadlines that are counted from other filings.
import csv
import server/scenarios { run_command, write_file }
import /src/fixtures { full_cases_with }
import /src/main {
  command, conflict_sentences, expect_refused, expect_saved, result_file, result_rows, with_court,
}

test "a deadline follows its source, in any order, and is listed if it moves" with scenarios {
  rows = [
    "CV-1,Surreply,after-service,,7,mail,,Reply,Reply,",
    "CV-2,Reply,after-service,,7,hand,,Opposition,Opposition,",
    "CV-1,Reply,after-service,,7,hand,,Opposition,Opposition,",
    "CV-1,Opposition,after-service,2026-12-29,14,hand,,,,",
    "CV-2,Opposition,after-service,2026-12-28,14,hand,,,,",
    "CV-3,Opposition,after-service,2026-12-30,14,hand,,,,",
    "CV-3,Reply,after-service,,3,hand,,Opposition,Opposition,",
  ]
  with_court(full_cases_with(rows), () => {
    expect_saved(command(), "7 deadlines checked, 4 changed, 0 conflicts")
    expect result_rows("changes.csv")[1..] == [
      "CV-1,Surreply,2,2027-01-29,2027-02-01,Rule 6(a)",
      "CV-1,Reply,4,2027-01-19,2027-01-21,Rule 6(a)",
      "CV-1,Opposition,5,2027-01-12,2027-01-14,Rule 6(c)",
      "CV-3,Opposition,7,2027-01-13,2027-01-14,Rule 6(c)",
    ]
  })
}

test "a count starts on a judge's date, even if that's closed or has a count too" with scenarios {
  rows = [
    "CV-1,Opposition,after-service,2026-12-29,14,hand,,,,",
    "CV-1,Reply,after-service,,7,hand,2027-01-19,Opposition,Opposition,",
    "CV-1,Surreply,after-service,,7,hand,,Reply,Reply,",
    "CV-2,Hearing,,,,,2027-01-13,,,",
    "CV-2,Closing brief,after-service,,7,hand,,,Hearing,",
  ]
  with_court(full_cases_with(rows), () => {
    expect_saved(command(), "5 deadlines checked, 1 changed, 2 conflicts")
    expect conflict_sentences() == [
      "A judge fixed Reply for 2027-01-19. "
        + "Without that order, Rule 6(a) would move it from 2027-01-19 to 2027-01-21.",
      "A judge fixed Hearing for 2027-01-13, when the court is closed (Winter storm).",
    ]
  })
}

test "an explanation opens with the filing that it's counted from" with scenarios {
  rows = [
    "CV-1,Opposition,after-service,2026-12-29,14,hand,,,,",
    "CV-1,Reply,after-service,,7,hand,,,Opposition,",
    "CV-2,Hearing,,,,,2027-01-27,,,2027-01-13",
    "CV-2,Exhibits,before-hearing,,5,hand,,,Hearing,",
    "CV-3,Hearing,,,,,2027-01-20,,,",
    "CV-3,Exhibits,before-hearing,,5,hand,,,Hearing,",
  ]
  explanations = [
    [
      "It's counted from Opposition, which moved from 2027-01-12 to 2027-01-14.",
      "Rule 6(a): 7 days after 2027-01-14 is 2027-01-21.",
    ],
    [
      "It's counted from Hearing, which a judge reset from 2027-01-13 to 2027-01-27.",
      "Rule 7(a): 5 days before 2027-01-27, counting only open days, is 2027-01-20.",
    ],
    [
      "It's counted from Hearing, on 2027-01-20.",
      "Rule 7(a): 5 days before 2027-01-20, counting only open days, is 2027-01-08 (it was 2027-01-12 before the closure: Winter storm).",
    ],
  ]
  with_court(full_cases_with(rows), () => {
    expect_saved(command(), "6 deadlines checked, 4 changed, 1 conflict", edits: 1)
    expect csv.rows(result_file("changes.csv"), ',')[2..].map(row => row[6])
      == explanations.map(sentences => sentences.join(" "))
    for [opening, period] in explanations {
      expect result_file("notices.txt").contains(".\n  {opening}\n  {period}\n\n")
    }
  })
}

test "counts that start apart but meet are moved by the stage that parts them again"
    with scenarios {
  rows = ["CV-1,Hearing,,,,,2027-01-07,,,2027-01-06", "CV-1,Brief,after-service,,3,mail,,,Hearing,"]
  with_court(full_cases_with(rows), () => {
    // The periods end on 9 and 10 January, and both roll to 11. Mail then takes them to 14.
    write_file("court/closures.csv", "first,last,name,status\n2027-01-14,2027-01-14,Flood,new")
    expect run_command(command()).exit_code == 0
    expect result_rows("changes.csv")[1..] == ["CV-1,Brief,3,2027-01-14,2027-01-15,Rule 6(c)"]
  })
}

test "counted_from takes the place of start, and of nothing else" with scenarios {
  row = each(
    "CV-1,Reply,after-service,2027-01-12,7,hand,,,Opposition,",
    "CV-1,Reply,after-service,,,hand,,,Opposition,",
    "CV-1,Reply,,,,,2027-01-20,,Opposition,",
  )
  with_court(full_cases_with(["CV-1,Opposition,after-service,2026-12-29,14,hand,,,,", row]), () => {
    expect_refused(["line 3: give counted_from with rule, period and delivery, and no start"])
  })
}

test "every row of a circle is listed, and none that only leads into it" with scenarios {
  rows = [
    "CV-1,Exhibits,after-service,,3,hand,,,Reply,",
    "CV-1,Reply,after-service,,7,hand,,,Opposition,",
    "CV-1,Opposition,after-service,,14,hand,2027-01-20,,Reply,",
  ]
  with_court(full_cases_with(rows), () => {
    expect_refused([
      `line 3: "Reply" is counted from itself`,
      `line 4: "Opposition" is counted from itself`,
    ])
  })
}

test "bad links are listed in line order, before counts that leave the calendar" with scenarios {
  rows = [
    "CV-1,Opposition,after-service,2027-06-29,14,hand,,,,",
    "CV-2,Reply,after-service,,7,hand,,,Opposition,",
    "CV-1,Motion,after-service,,7,hand,,,Motion,",
    "CV-2,Brief,after-service,,7,hand,,,Reply,",
    "CV-2,Brief,after-service,,7,hand,,,Brief,",
  ]
  with_court(full_cases_with(rows), () => {
    expect_refused([
      `line 3: this case has no filing "Opposition"`,
      `line 4: "Motion" is counted from itself`,
      `line 6: this case has several filings "Brief"`,
    ])
  })
}

test "a row isn't listed just because its source's count leaves the calendar" with scenarios {
  rows = [
    "CV-1,Opposition,after-service,2027-06-29,14,hand,,,,",
    "CV-1,Reply,after-service,,7,hand,,,Opposition,",
    "CV-1,Surreply,after-service,,7,hand,2027-06-29,,Reply,",
    "CV-1,Exhibits,after-service,,7,hand,,,Surreply,",
  ]
  message = "the count runs off the calendar in rules.json (2026-11-01 to 2027-06-30)"
  with_court(full_cases_with(rows), () => {
    expect_refused(["line 2: {message}", "line 5: {message}"])
  })
}
