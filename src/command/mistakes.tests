// Files and options that are refused.
import csv
import sim
import server/scenarios { CommandResult, run_command, write_file }
import /src/docket { Portions }
import /src/fixtures { cases_csv, cases_with, holidays_csv, rules_json, witness_list }
import /src/main { command, expect_refused, expect_saved, has_results, with_court }
import /src/samples { any_court }

test "a mistake in cases.csv is listed, and nothing is written" with scenarios {
  with_court(cases_with(["A,Brief,soon,2027-01-05,7,hand,,"]), () => {
    expect_refused([`line 2: there's no rule "soon"`])
  })
}

test "a mistake in one of the court's files is listed under that file's name" with scenarios {
  (file, text, message) = each(
    (
      "rules.json",
      rules_json.replace("2026-11-01", "2028-11-01"),
      "calendar_from is after calendar_through",
    ),
    ("holidays.csv", "name\nNew Year", "line 1: the header lacks date"),
    (
      "closures.csv",
      "first,last,name,status\n2027-01-13,2027-01-12,Storm,new",
      "line 2: the closure ends before it begins",
    ),
  )
  with_court(() => {
    write_file("court/{file}", text)
    expect_refused([message], file)
  })
}

test "an earlier closure that has the wrong year is refused" with scenarios {
  with_court(() => {
    closures = "2027-01-12,2027-01-13,Winter storm,new\n2026-01-14,2026-01-14,Fire,earlier\n"
    write_file("court/closures.csv", "first,last,name,status\n{closures}")
    message = "line 3: 2026-01-14 is outside the calendar in rules.json (2026-11-01 to 2027-06-30)"
    expect_refused([message], "closures.csv")
  })
}

test "a wrong year in any closure or deadline is refused, with its line" (_run: u8) with scenarios {
  (name, sheet, column) = sim.one_of([
    ("closures.csv", any_court().closures, "first"),
    ("cases.csv", "{cases_csv}", sim.one_of(["start", "fixed", "reset_from"])),
  ])
  var rows = csv.rows(sheet, ',')
  position = rows[0].find(column) else panic("the sheet has that column")
  at = sim.one_of(List.filled_by(rows.size, row => row).filter(row => rows[row][position].has('-')))
  typo = "{sim.one_of(["0027", "2025", "2028", "2072"])}{rows[at][position][4..]}"
  rows[at][position] = typo

  var mistyped = csv.Writer.for_programs(',')
  for row in rows { mistyped.write_row(row) }
  with_court(() => {
    write_file("court/{name}", mistyped.take_text())
    calendar = "the calendar in rules.json (2026-11-01 to 2027-06-30)"
    expect_refused(["line {at + 1}: {typo} is outside {calendar}"], name)
  })
}

test "a count is refused if its days for delivery take it off the calendar" with scenarios {
  rows = [
    "CV-1,Answer,after-service,2027-06-29,1,hand,,",
    "CV-2,Answer,after-service,2027-06-29,1,mail,,",
  ]
  message = "line 3: the count runs off the calendar in rules.json (2026-11-01 to 2027-06-30)"
  with_court(cases_with(rows), () => expect_refused([message]))
}

test "a reply is refused if two filings have the name that it answers" with scenarios {
  rows = [
    "CV-1,Brief,after-service,2026-12-22,21,hand,,",
    "CV-1,Brief,after-service,2027-01-04,21,hand,,",
    "CV-1,Reply,,,,,2027-01-28,Brief",
  ]
  message = `line 4: this case has several filings "Brief"`
  with_court(cases_with(rows), () => expect_refused([message]))
}

test "a bad reply is reported before a count that leaves the calendar" with scenarios {
  var rows: List<Text> = ["A,Brief,after-service,2027-06-29,9,hand,,"]
  for case in 0..Portions {}.batch_cases { rows.push("{case},Hearing,,,,,2027-01-20,") }
  rows.push("B,Reply,,,,,2027-01-20,Brief")
  with_court(cases_with([rows.join("\n")]), () => {
    expect_refused(["line {rows.size + 1}: this case has no filing \"Brief\""])
  })
}

test "a mistake is reported even if the folder couldn't be created" with scenarios {
  with_court(cases_with(["A,Reply,,,,,2027-01-20,Brief"]), () => {
    outcome = run_command(command(out: "court"))
    expect outcome.exit_code == 1 and outcome.stderr.contains("has no filing")
  })
}

test "a docket that isn't UTF-8 can't be read, whatever else is wrong with it" with scenarios {
  with_court(() => {
    write_file("court/cases.csv", concat([each(cases_csv, "a\"b\n", ""), [u8(0xe9)]]))
    outcome = run_command(command())
    expect outcome.exit_code == 2 and outcome.stderr.contains("UTF-8")
  })
}

test "a docket can't be read even if its only byte that isn't UTF-8 is in an ignored column"
    with scenarios {
  with_court(() => {
    rows = cases_with(["A,Hearing,,,,,2027-01-20,,caf"]).replace("answers", "answers,note")
    write_file("court/cases.csv", concat([rows, [u8(0xe9)]]))
    outcome = run_command(command())
    expect outcome.exit_code == 2 and outcome.stderr.contains("UTF-8")
  })
}

test "a missing file is named" with scenarios {
  with_court(() => {
    stderr = "deadlines: \"nowhere/rules.json\": no such file or folder\n"
    expect run_command(command(folder: "nowhere")) == CommandResult { exit_code: 2, stderr }
  })
}

test "a missing holidays.csv isn't taken to mean that there are no holidays" with scenarios {
  with_court(() => {
    scenarios.main_host().edit_disk(disk => { _ = disk.files.swap_remove("court/holidays.csv") })
    stderr = "deadlines: \"court/holidays.csv\": no such file or folder\n"
    expect run_command(command()) == CommandResult { exit_code: 2, stderr }
    expect not has_results()
  })
}

test "a --today that isn't a date is a wrong option, and nothing is written" with scenarios {
  with_court(() => {
    expect run_command(command("2027-02-30")).exit_code == 2
    expect not has_results()
  })
}

test "a --today outside the calendar is refused, whatever follows rules.json" with scenarios {
  today = each("2026-01-14", "2026-10-31", "2027-07-01", "0000-01-01", "9999-12-31")
  holidays = each(holidays_csv, "broken")
  with_court(() => {
    write_file("court/holidays.csv", holidays)
    stderr = "deadlines: --today {today} is outside the calendar, 2026-11-01 through 2027-06-30\n"
    expect run_command(command(today)) == CommandResult { exit_code: 2, stderr }
    expect not has_results()
  })
}

test "--today may be the calendar's first or last day" with scenarios {
  (today, conflicts) = each(("2026-11-01", "0 conflicts"), ("2027-06-30", "1 conflict"))
  with_court(cases_with([witness_list]), () => {
    expect_saved(command(today), "1 deadline checked, 1 changed, {conflicts}")
  })
}
