// The example and generated dockets, from their four files to their four results.
import csv
import server/scenarios { CommandResult, run_command, write_file }
import /src/fixtures { cases_csv, cases_with, closures_csv, harbor_files, holidays_csv }
import /src/main { command, expect_saved, has_results, result_file, result_rows, with_court }
import /src/plain
import /src/plain_court { CourtFiles, RunOptions }
import /src/samples { any_catch_up, any_court, any_docket, damaged, with_clutter, with_spaces }

fn expect_results(outcome: CommandResult, expected: plain.Results) {
  expect outcome == CommandResult { stdout: expected.summary, stderr: expected.reminder }
  expect result_file("changes.csv") == expected.changes
  expect result_file("conflicts.csv") == expected.conflicts
  expect result_file("edits.csv") == expected.edits
  expect result_file("notices.txt") == expected.notices
}

fn expect_plain_results(files: CourtFiles, cases: Str, options: RunOptions = RunOptions {}) {
  with_court(cases, files, () => {
    outcome = run_command(command("{options.today}", options.catch_up))
    expected = plain.results(files, cases, options) catch e {
      expect outcome.exit_code == 1 and not has_results()

      // A message may quote a cell that has a line break.
      expect outcome.stderr.lines().size == e.messages.join("\n").lines().size + 1
      return
    }

    expect_results(outcome, expected)
  })
}

test "the example lists its eight changed dates, each with the rule that moved it" with scenarios {
  with_court(() => {
    expect run_command(command()) == CommandResult {
      stdout: "15 deadlines checked, 8 changed, 7 conflicts\n",
      stderr: "deadlines: edits.csv has 1 edit to make before another closure\n",
    }

    expect result_rows("changes.csv") == [
      "case,filing,line,old_date,new_date,moved_by",
      "CV-101,Answer,2,2027-01-12,2027-01-14,Rule 6(c)",
      "CV-102,Answer,3,2027-01-15,2027-01-19,Rule 6(c)",
      "CV-104,Opposition,5,2027-01-15,2027-01-19,Rule 6(c)",
      "CV-106,Witness list,9,2027-01-12,2027-01-08,Rule 7(a)",
      "CV-107,Brief,10,2027-01-15,2027-01-19,Rule 6(c)",
      "CV-108,Opposition,12,2027-01-12,2027-01-14,Rule 6(c)",
      "CV-108,Reply,13,2027-01-19,2027-01-21,Rule 6(a)",
      "CV-109,Exhibits,15,2027-01-06,2027-01-20,Rule 7(a)",
    ]
  })
}

test "the example lists its seven conflicts" with scenarios {
  with_court(() => {
    expect run_command(command()).exit_code == 0
    expect result_rows("conflicts.csv") == [
      "case,filing,line,date,conflict",
      "CV-104,Reply,6,2027-01-15,reply before filing",
      "CV-105,Expert report,8,2027-01-13,fixed on closed day",
      "CV-105,Expert report,8,2027-01-13,fixed against count",
      "CV-106,Witness list,9,2027-01-08,moved into past",
      "CV-107,Reply brief,11,2027-01-15,reply before filing",
      "CV-107,Brief,10,2027-01-19,crosses fixed date",
      "CV-109,Brief,16,2027-01-20,crosses fixed date",
    ]
  })
}

test "the example gives the plain version's results" with scenarios {
  expect_plain_results(harbor_files(), cases_csv)
}

test "any docket, even a damaged one, gives the plain version's results" (
  cases: u8,
  is_damaged: Bool,
) with scenarios {
  docket = any_docket(cases % 8)
  expect_plain_results(any_court(), if is_damaged { damaged(docket) } else { docket })
}

test "any docket gives the plain version's results with --catch-up, on any day" (cases: u8)
    with scenarios {
  expect_plain_results(any_court(), any_docket(cases % 8), any_catch_up())
}

// The plain version shares the program's reader, so here it's given the sheets as they were.
test "spaces around cells change nothing" (_run: u8) with scenarios {
  expected = plain.results(harbor_files(), cases_csv)
  with_court(with_spaces(cases_csv), () => {
    write_file("court/holidays.csv", with_spaces(holidays_csv))
    write_file("court/closures.csv", with_spaces(closures_csv))
    expect_results(run_command(command()), expected)
  })
}

test "empty rows and other columns change only the lines" (_run: u8) with scenarios {
  expected = plain.results(harbor_files(), cases_csv)
  cases = with_clutter(cases_csv)
  with_court(cases, () => {
    write_file("court/holidays.csv", with_clutter(holidays_csv))
    write_file("court/closures.csv", with_clutter(closures_csv))
    expect run_command(command())
      == CommandResult { stdout: expected.summary, stderr: expected.reminder }
    expect result_file("notices.txt") == expected.notices
    for row in csv.rows(result_file("changes.csv"), ',')[1..] {
      line = cases.lines()[(row[2].to_int() else panic("a line is a number")) - 1]
      expect line.contains(row[0]) and line.contains(row[1])
    }
  })
}

test "a docket may have a byte-order mark, shuffled columns and a note of two lines"
    with scenarios {
  rows = [
    "\u{feff}Filing,Note,CASE,fixed,answers,rule,start,period,delivery",
    "Opposition,\"served late,\r\nsee order\",CV-1,,,after-service,2026-12-29,14,mail",
    ",,,,,,,,",
    " Reply ,,\u{a0}CV-1,2027-01-15,Opposition,,,,\r\n",
  ]
  with_court(rows.join("\r\n"), () => {
    expect_saved(command(), "2 deadlines checked, 1 changed, 2 conflicts")
    expect result_rows("conflicts.csv")[1..] == [
      "CV-1,Reply,5,2027-01-15,reply before filing",
      "CV-1,Opposition,2,2027-01-19,crosses fixed date",
    ]
  })
}

test "with no new closure, nothing changes but standing conflicts are reported" with scenarios {
  rows = [
    "CV-1,Answer,after-service,2026-12-22,21,hand,,",
    "CV-1,Reply,,,,,2027-01-13,Answer",
    "CV-2,Hearing,,,,,2027-01-18,",
  ]
  files = harbor_files("first,last,name,status\n2027-01-12,2027-01-13,Winter storm,earlier\n")
  with_court(cases_with(rows), files, () => {
    expect_saved(command(), "3 deadlines checked, 0 changed, 3 conflicts")
    expect result_rows("conflicts.csv")[1..] == [
      "CV-1,Reply,3,2027-01-13,reply before filing",
      "CV-1,Reply,3,2027-01-13,fixed on closed day",
      "CV-2,Hearing,4,2027-01-18,fixed on closed day",
    ]
  })
}

test "a docket that has only its header is accepted" with scenarios {
  with_court(cases_with([]), () => {
    expect_saved(command(), "0 deadlines checked, 0 changed, 0 conflicts")
    expect result_file("notices.txt") == ""
  })
}
