// The edits that a run asks for, and the run that follows them.
import server/scenarios { run_command, write_file }
import /src/clerk { marked_earlier, with_edits }
import /src/fixtures { all_dates, closures_csv, full_cases_with, witness_list }
import /src/main { command, edit_rows, expect_saved, result_file, result_rows, with_court }
import /src/plain_court { CourtFiles, RunOptions }
import /src/revision { Dates }
import /src/samples { any_catch_up, any_closure, any_court, any_docket }

// Does what the results say, and then runs on `today`, after a closure on that one `day`. Returns
// the changes.
fn after_another_closure(day: Str, today: Str) -> List<Text> {
  cases = scenarios.read_file("court/cases.csv") else panic("there's no docket")
  write_file("court/cases.csv", with_edits(cases, result_file("edits.csv")))
  write_file("court/closures.csv", "{marked_earlier(closures_csv)}{day},{day},Ice storm,new\n")
  expect run_command(command(today, out: "next")).exit_code == 0
  copy result_rows("changes.csv", "next")[1..]
}

// Every row is compared, since the results only show the old dates of those that change again.
fn expect_dates_to_carry_over(files: CourtFiles, cases: Str, options: RunOptions) {
  with_court(cases, files, () => {
    outcome = run_command(command("{options.today}", options.catch_up))
    told = all_dates(files, cases, options) catch _ {
      expect outcome.exit_code == 1
      return
    }

    expect outcome.exit_code == 0
    edited = with_edits(cases, result_file("edits.csv"))
    var next = CourtFiles { ..files, closures: marked_earlier(files.closures) }
    expect all_dates(next, edited, options)
      == told.map(dates => Dates { was: dates.now, now: dates.now })

    // Another closure may push a long chain off the calendar.
    next.closures.add(any_closure("new"))
    later = all_dates(next, edited, any_catch_up()) catch e {
      expect e.messages.all(message => message.contains("the count runs off"))
      return
    }

    expect later.map(dates => dates.was) == told.map(dates => dates.now)
  })
}

test "edits.csv lists each reset_from, in the order and with the marks of changes.csv"
    with scenarios {
  rows = [
    "007,=A1,,,,,2027-01-27,,,2027-01-26",
    "CV-1,Hearing,,,,,2027-01-27,,,2027-01-27",
    "CV-1,Trial,,,,,2027-02-03,,,",
    "007,Trial,,,,,2027-02-03,,,2027-02-02",
  ]
  with_court(full_cases_with(rows), () => {
    expect_saved(command(), "4 deadlines checked, 0 changed, 0 conflicts", edits: 3)
    expect edit_rows()
      == ["'007,'=A1,2,reset_from,", "'007,Trial,5,reset_from,", "CV-1,Hearing,3,reset_from,"]
  })
}

test "edits.csv lists the dates that were brought up among the resets" with scenarios {
  rows = [
    "CV-2,Witness list,before-hearing,2027-01-20,5,hand,,,,",
    "CV-3,Hearing,,,,,2027-01-27,,,2027-01-27",
    "CV-2,Objections,after-service,,7,hand,,,Witness list,",
    "CV-3,Exhibits,before-hearing,2027-01-20,5,hand,,,,",
  ]
  with_court(full_cases_with(rows), () => {
    summary = "4 deadlines checked, 3 changed, 0 conflicts"
    expect_saved(command(catch_up: "Order 27-1"), summary, edits: 3)
    expect edit_rows() == [
      "CV-2,Witness list,2,fixed,2027-01-14",
      "CV-3,Hearing,3,reset_from,",
      "CV-3,Exhibits,5,fixed,2027-01-14",
    ]
  })
}

test "edits.csv is written even if there's nothing to edit" with scenarios {
  with_court(full_cases_with([]), () => {
    expect_saved(command(), "0 deadlines checked, 0 changed, 0 conflicts")
    expect result_file("edits.csv") == "\u{feff}case,filing,line,column,value\r\n"
  })
}

test "an old reset doesn't hide the next closure's change" with scenarios {
  rows = [
    "CV-1,Hearing,,,,,2027-01-27,,,2027-01-26",
    "CV-1,Exhibits,before-hearing,,5,hand,,,Hearing,",
  ]
  with_court(full_cases_with(rows), () => {
    expect_saved(command(), "2 deadlines checked, 1 changed, 0 conflicts", edits: 1)
    expect result_rows("changes.csv")[1..] == ["CV-1,Exhibits,3,2027-01-19,2027-01-20,Rule 7(a)"]
    expect after_another_closure("2027-01-22", today: "2027-01-15")
      == ["CV-1,Exhibits,3,2027-01-20,2027-01-19,Rule 7(a)"]
  })
}

test "a catch-up isn't forgotten at the next closure" with scenarios {
  objections = "CV-1,Objections,after-service,,7,hand,,,Witness list,"
  with_court(full_cases_with(["{witness_list},,", objections]), () => {
    expect run_command(command(catch_up: "Order 27-1")).exit_code == 0
    expect result_rows("changes.csv")[1..] == [
      "CV-1,Witness list,2,2027-01-12,2027-01-14,Order 27-1",
      "CV-1,Objections,3,2027-01-19,2027-01-21,Rule 6(a)",
    ]
    expect after_another_closure("2027-01-21", today: "2027-01-15")
      == ["CV-1,Objections,3,2027-01-21,2027-01-22,Rule 6(c)"]
  })
}

test "once both kinds of edit are made, there's nothing left to edit" with scenarios {
  rows = [
    "CV-1,Hearing,,,,,2027-01-27,,,",
    "CV-1,Exhibits,before-hearing,,5,hand,,,Hearing,",
    "CV-2,Witness list,before-hearing,2027-01-20,5,hand,2027-01-14,,,",
    "CV-2,Objections,after-service,,7,hand,,,Witness list,",
  ]
  with_court(full_cases_with(rows), () => {
    write_file("court/closures.csv", "{marked_earlier(closures_csv)}2027-01-21,2027-01-21,Ice,new")
    expect_saved(command("2027-01-15"), "4 deadlines checked, 2 changed, 0 conflicts")
  })
}

test "after the edits, the next run's old dates are this run's new ones" (cases: u8)
    with scenarios {
  expect_dates_to_carry_over(any_court(), any_docket(cases % 8), RunOptions {})
}

test "after --catch-up and its edits, the next run's old dates are this run's new ones" (cases: u8)
    with scenarios {
  expect_dates_to_carry_over(any_court(), any_docket(cases % 8), any_catch_up())
}
