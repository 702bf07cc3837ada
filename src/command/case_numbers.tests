// Case numbers that look alike, and those that are separate cases.
import sim
import server/scenarios { run_command }
import /src/fixtures { cases_with }
import /src/main { command, expect_refused, expect_saved, result_rows, with_court }
import /src/samples { any_spelling, case_parts }

test "a no-break space after a case number can't hide a judge's date" with scenarios {
  rows = ["CV-1,Brief,after-service,2027-01-05,7,hand,,", "CV-1\u{a0},Hearing,,,,,2027-01-14,"]
  with_court(cases_with(rows), () => {
    expect run_command(command()).exit_code == 0
    expect result_rows("conflicts.csv")[1..] == ["CV-1,Brief,2,2027-01-14,crosses fixed date"]
  })
}

test "a case number that's written two ways can't hide a judge's date" with scenarios {
  other = each("cv-1", "CV\u{2013}1", "CV - 1")
  rows = "CV-1,Answer,after-service,2026-12-22,21,hand,,\n{other},Hearing,,,,,2027-01-14,"
  with_court(cases_with([rows]), () => {
    expect_refused(["line 3: case \"{other}\" looks like \"CV-1\" on line 2"])
  })
}

test "a look-alike is reported before the bad reply that it causes" with scenarios {
  rows = [
    "CV-7,Answer,after-service,2026-12-22,21,hand,,",
    "CV-8,Answer,after-service,2026-12-22,21,hand,,",
    "CV – 7,Reply,after-service,2027-01-12,7,hand,,Answer",
  ]
  with_court(cases_with(rows), () => {
    expect_refused([`line 4: case "CV – 7" looks like "CV-7" on line 2`])
  })
}

test "case numbers whose parts differ are separate cases" with scenarios {
  rows = [
    "CV-1,Answer,after-service,2026-12-22,21,hand,,",
    "CV1,Hearing,,,,,2027-01-14,",
    "1-23,Answer,after-service,2026-12-22,21,hand,,",
    "12-3,Hearing,,,,,2027-01-14,",
  ]
  with_court(cases_with(rows), () => {
    expect_saved(command(), "4 deadlines checked, 2 changed, 0 conflicts")
  })
}

// It knows each row's case from how the row was made, and never asks what looks alike.
test "each row that spells its case in a later way is listed, and no other" (rows: u8)
    with scenarios {
  spellings =
    case_parts.map(parts => [any_spelling(parts), any_spelling(parts), any_spelling(parts)])
  var cases = cases_with([]), firsts = Map<Size, (Text, Int)>(), messages = List<Text>()
  for line in 2..Int(rows % 24) + 2 {
    case = Sim.below(spellings.size)
    spelling = sim.one_of(spellings[case])
    cases.add("{spelling},Hearing,,,,,2027-01-20,\n")
    (first, first_line) = firsts.get_or_insert(case, (spelling, line))
    if spelling != first {
      messages.push("line {line}: case \"{spelling}\" looks like \"{first}\" on line {first_line}")
    }
  }

  if not messages.is_empty() { return with_court(cases, () => expect_refused(messages)) }
  with_court(cases, () => { expect run_command(command()).exit_code == 0 })
}
