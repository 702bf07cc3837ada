// These tests run the real main on a simulated machine, as do those in src/command/.
import csv
import shlex
import server/scenarios { CommandResult, run_command, write_file }
import ./clerk { marked_earlier, with_edits }
import ./fixtures {
  all_dates, cases_csv, cases_with, closures_csv, full_cases_with, harbor_files, holidays_csv,
  witness_list,
}
import ./plain
import ./plain_court { CourtFiles, RunOptions }
import ./revision { Dates }
import ./samples {
  any_catch_up, any_closure, any_court, any_docket, damaged, with_clutter, with_spaces,
}

// Runs a scene on a machine whose folder `court` has these files. They're the example's by default.
pub fn with_court(cases: Str = cases_csv, files: CourtFiles = harbor_files(), scene: fn()) {
  folder = [
    ("court/rules.json", files.rules.bytes),
    ("court/holidays.csv", files.holidays.bytes),
    ("court/closures.csv", files.closures.bytes),
    ("court/cases.csv", cases.bytes),
  ]
  scenarios.run(main, autostart: false, files: folder, scene)
}

pub fn command(
  today: Str = "2027-01-14",
  catch_up: Str? = none,
  folder: Str = "court",
  out: Str = "results",
) -> Text {
  var words: List<Str> = [folder, "--today", today, "--out", out]
  if catch_up is some(citation) { words.extend(["--catch-up", citation]) }
  shlex.join(words)
}

// The run exits with 0, and prints just this summary and the reminder for this many edits.
pub fn expect_saved(arguments: Str, summary: Str, edits: Int = 0) {
  expect run_command(arguments)
    == CommandResult { stdout: "{summary}\n", stderr: plain.reminder_of(edits) }
}

// The run exits with 1, lists just these mistakes, and writes nothing.
pub fn expect_refused(messages: [Text], file: Str = "cases.csv") {
  listed = messages.map(message => "{file}: {message}\n").join("")
  expect run_command(command())
    == CommandResult { exit_code: 1, stderr: "{listed}deadlines: nothing was written\n" }
  expect not has_results()
}

pub fn has_results() -> Bool {
  ["changes.csv", "conflicts.csv", "edits.csv", "notices.txt"].any(
    name => scenarios.read_file("results/{name}") is not none
  )
}

pub fn result_file(name: Str, folder: Str = "results") -> Text {
  scenarios.read_file("{folder}/{name}") else panic("it wasn't saved")
}

// Returns a sheet's rows without their last cells, which are the explanations.
pub fn result_rows(name: Str, folder: Str = "results") -> List<Text> {
  csv.rows(result_file(name, folder), ',').map(row => row[..row.size - 1].join(","))
}

pub fn edit_rows() -> List<Text> {
  csv.rows(result_file("edits.csv"), ',')[1..].map(row => row.join(","))
}

// Returns each conflict's explanation.
pub fn conflict_sentences() -> List<Text> {
  csv.rows(result_file("conflicts.csv"), ',')[1..].map(row => row[5])
}

test "the example lists its eight changed dates, each with the rule that moved it" with scenarios {
  with_court(() => {
    expect run_command(command()) == CommandResult {
      stdout: "15 deadlines checked, 8 changed, 7 conflicts\n",
      stderr: "deadlines: edits.csv has 1 edit to make before another closure\n",
    }

    expect result_rows("changes.csv") == [
      "case,filing,line,old_date,new_date,moved_by",
      "CV-101,Answer,2,2027-01-12,2027-01-14,Rule 6(c)",
      "CV-102,Answer,3,2027-01-15,2027-01-19,Rule 6(c)",
      "CV-104,Opposition,5,2027-01-15,2027-01-19,Rule 6(c)",
      "CV-106,Witness list,9,2027-01-12,2027-01-08,Rule 7(a)",
      "CV-107,Brief,10,2027-01-15,2027-01-19,Rule 6(c)",
      "CV-108,Opposition,12,2027-01-12,2027-01-14,Rule 6(c)",
      "CV-108,Reply,13,2027-01-19,2027-01-21,Rule 6(a)",
      "CV-109,Exhibits,15,2027-01-06,2027-01-20,Rule 7(a)",
    ]
  })
}

test "the example lists its seven conflicts" with scenarios {
  with_court(() => {
    expect run_command(command()).exit_code == 0
    expect result_rows("conflicts.csv") == [
      "case,filing,line,date,conflict",
      "CV-104,Reply,6,2027-01-15,reply before filing",
      "CV-105,Expert report,8,2027-01-13,fixed on closed day",
      "CV-105,Expert report,8,2027-01-13,fixed against count",
      "CV-106,Witness list,9,2027-01-08,moved into past",
      "CV-107,Reply brief,11,2027-01-15,reply before filing",
      "CV-107,Brief,10,2027-01-19,crosses fixed date",
      "CV-109,Brief,16,2027-01-20,crosses fixed date",
    ]
  })
}

// It moves from 11 to 7 January.
const exhibits = "CV-9,Exhibits,before-hearing,2027-01-19,5,hand,,"

test "--catch-up brings a date that moved into the past up to today" with scenarios {
  citation = each("Order 27-1", " \u{a0}Order 27-1\t")
  sentences = [
    "Rule 7(a): 5 days before 2027-01-20, counting only open days, is 2027-01-08 (it was 2027-01-12 before the closure: Winter storm).",
    "Order 27-1: 2027-01-08 has already passed, so that is brought up to 2027-01-14.",
  ]
  with_court(cases_with([witness_list]), () => {
    summary = "1 deadline checked, 1 changed, 0 conflicts"
    expect_saved(command(catch_up: citation), summary, edits: 1)
    expect result_file("changes.csv").lines()[1]
      == "CV-1,Witness list,2,2027-01-12,2027-01-14,Order 27-1,\"{sentences.join(" ")}\""
    expect result_file("notices.txt").contains(
      "\nWitness list is now due on 2027-01-14. Order 27-1 moved it from 2027-01-12.\n"
        + "  {sentences.join("\n  ")}\n\nClerk of the Court"
    )
  })
}

test "without --catch-up, a date that moved into the past stays there and is a conflict"
    with scenarios {
  with_court(cases_with([witness_list, exhibits]), () => {
    expect_saved(command(), "2 deadlines checked, 2 changed, 2 conflicts")
    expect result_rows("conflicts.csv")[1..] == [
      "CV-1,Witness list,2,2027-01-08,moved into past",
      "CV-9,Exhibits,3,2027-01-07,moved into past",
    ]
  })
}

test "a date that's brought back to its old one hasn't changed, but needs its edit" with scenarios {
  with_court(cases_with([exhibits]), () => {
    summary = "1 deadline checked, 0 changed, 0 conflicts"
    expect_saved(command("2027-01-11", catch_up: "Order 27-1"), summary, edits: 1)
    expect result_file("notices.txt") == ""
    expect edit_rows() == ["CV-9,Exhibits,2,fixed,2027-01-11"]
  })
}

test "nobody is told to file today if the court is closed" with scenarios {
  (today, due) = each(("2027-01-13", "2027-01-14"), ("2027-01-16", "2027-01-19"))
  with_court(cases_with([witness_list]), () => {
    summary = "1 deadline checked, 1 changed, 0 conflicts"
    expect_saved(command(today, catch_up: "Order 27-1"), summary, edits: 1)
    expect result_rows("changes.csv")[1..] == ["CV-1,Witness list,2,2027-01-12,{due},Order 27-1"]
    expect result_file("notices.txt").contains("so that is brought up to {due}.\n")
  })
}

test "a deadline is counted from the date that its source was brought up to" with scenarios {
  rows = [
    "CV-2,Objection,after-service,,7,hand,,Witness list,Witness list,",
    "CV-2,Witness list,before-hearing,,5,hand,,,Hearing,",
    "CV-2,Hearing,,,,,2027-01-20,,,",
  ]
  with_court(full_cases_with(rows), () => {
    summary = "3 deadlines checked, 2 changed, 1 conflict"
    expect_saved(command(catch_up: "Order 27-1"), summary, edits: 1)
    expect result_rows("changes.csv")[1..] == [
      "CV-2,Objection,2,2027-01-19,2027-01-21,Rule 6(a)",
      "CV-2,Witness list,3,2027-01-12,2027-01-14,Order 27-1",
    ]
    expect result_rows("conflicts.csv")[1..] == ["CV-2,Objection,2,2027-01-21,crosses fixed date"]
  })
}

test "a deadline whose source was brought up may be brought up too" with scenarios {
  rows = [
    "CV-1,Summary,before-hearing,,2,hand,,,Brief,",
    "CV-1,Brief,after-service,2026-12-29,14,mail,,,,",  // It moves from 15 to 19 January.
  ]
  with_court(full_cases_with(rows), () => {
    summary = "2 deadlines checked, 2 changed, 1 conflict"
    expect_saved(command("2027-01-21", catch_up: "Order 27-1"), summary, edits: 2)
    expect csv.rows(result_file("changes.csv"), ',')[1][6]
      == "It's counted from Brief, which moved from 2027-01-15 to 2027-01-21. "
        + "Rule 7(a): 2 days before 2027-01-21, counting only open days, is 2027-01-19. "
        + "Order 27-1: 2027-01-19 has already passed, so that is brought up to 2027-01-21."
    expect result_rows("conflicts.csv")[1..] == ["CV-1,Summary,2,2027-01-21,reaches starting day"]
  })
}

test "a deadline that had passed follows a source that was brought up, but isn't brought up itself"
    with scenarios {
  rows = ["CV-1,Summary,before-hearing,,2,hand,,,Witness list,", "{witness_list},,"]
  with_court(full_cases_with(rows), () => {
    summary = "2 deadlines checked, 2 changed, 1 conflict"
    expect_saved(command("2027-01-19", catch_up: "Order 27-1"), summary, edits: 1)
    expect result_rows("changes.csv")[1] == "CV-1,Summary,2,2027-01-08,2027-01-14,Rule 7(a)"
    expect result_rows("conflicts.csv")[1..] == ["CV-1,Summary,2,2027-01-14,moved into past"]
  })
}

test "a paper that's brought up to its hearing day is reported" with scenarios {
  rows = ["CV-4,Hearing,,,,,2027-01-14,,,", "CV-4,Exhibits,before-hearing,,1,hand,,,Hearing,"]
  with_court(full_cases_with(rows), () => {
    summary = "2 deadlines checked, 1 changed, 2 conflicts"
    expect_saved(command(catch_up: "Order 27-1"), summary, edits: 1)
    expect result_rows("conflicts.csv")[1..] == [
      "CV-4,Exhibits,3,2027-01-14,crosses fixed date",
      "CV-4,Exhibits,3,2027-01-14,reaches starting day",
    ]
  })
}

test "a date that didn't move stays in the past, even if that makes a reply early" with scenarios {
  rows = [
    "CV-5,Opposition,after-service,2026-12-29,14,hand,,,,",
    "CV-5,Reply,after-service,2027-01-07,7,hand,,Opposition,,",
    "CV-6,Answer,after-service,2026-12-15,21,hand,,,,",
  ]
  with_court(full_cases_with(rows), () => {
    summary = "3 deadlines checked, 1 changed, 1 conflict"
    expect_saved(command("2027-01-15", catch_up: "Order 27-1"), summary, edits: 1)
    expect result_rows("changes.csv")[1..] == ["CV-5,Opposition,2,2027-01-12,2027-01-15,Order 27-1"]
    expect result_rows("conflicts.csv")[1..] == ["CV-5,Reply,3,2027-01-14,reply before filing"]
  })
}

test "a deadline that had passed before the storm isn't revived, and is reported" with scenarios {
  rows = ["CV-2,Experts,before-hearing,2027-02-26,60,hand,,", exhibits, witness_list]
  with_court(cases_with(rows), () => {
    summary = "3 deadlines checked, 3 changed, 2 conflicts"
    expect_saved(command(catch_up: "Order 27-1"), summary, edits: 1)
    expect result_rows("changes.csv")[1..] == [
      "CV-2,Experts,2,2026-11-27,2026-11-24,Rule 7(a)",
      "CV-9,Exhibits,3,2027-01-11,2027-01-07,Rule 7(a)",
      "CV-1,Witness list,4,2027-01-12,2027-01-14,Order 27-1",
    ]
    expect result_rows("conflicts.csv")[1..]
      == ["CV-2,Experts,2,2026-11-24,moved into past", "CV-9,Exhibits,3,2027-01-07,moved into past"]
  })
}

test "before the storm begins, a deadline has passed only if it was due before today"
    with scenarios {
  rows = [exhibits, "CV-2,Exhibits,before-hearing,2027-01-19,6,hand,,"]
  with_court(cases_with(rows), () => {
    summary = "2 deadlines checked, 1 changed, 1 conflict"
    expect_saved(command("2027-01-11", catch_up: "Order 27-1"), summary, edits: 1)
    expect result_rows("conflicts.csv")[1..] == ["CV-2,Exhibits,3,2027-01-06,moved into past"]
    expect edit_rows() == ["CV-9,Exhibits,2,fixed,2027-01-11"]
  })
}

test "--catch-up needs a citation" with scenarios {
  citation = each("", " \u{a0}\u{200b}", "Order\n27-1", "Order\u{c}27-1", "\u{1b}Order 27-1")
  with_court(() => {
    expect run_command(command(catch_up: citation))
      == CommandResult { exit_code: 2, stderr: "deadlines: --catch-up needs a citation\n" }
    expect not has_results()
  })
}

// Does what the results say, and then runs on `today`, after a closure on that one `day`. Returns
// the changes.
fn after_another_closure(day: Str, today: Str) -> List<Text> {
  cases = scenarios.read_file("court/cases.csv") else panic("there's no docket")
  write_file("court/cases.csv", with_edits(cases, result_file("edits.csv")))
  write_file("court/closures.csv", "{marked_earlier(closures_csv)}{day},{day},Ice storm,new\n")
  expect run_command(command(today, out: "next")).exit_code == 0
  copy result_rows("changes.csv", "next")[1..]
}

test "edits.csv lists each reset_from, in the order and with the marks of changes.csv"
    with scenarios {
  rows = [
    "007,=A1,,,,,2027-01-27,,,2027-01-26",
    "CV-1,Hearing,,,,,2027-01-27,,,2027-01-27",
    "CV-1,Trial,,,,,2027-02-03,,,",
    "007,Trial,,,,,2027-02-03,,,2027-02-02",
  ]
  with_court(full_cases_with(rows), () => {
    expect_saved(command(), "4 deadlines checked, 0 changed, 0 conflicts", edits: 3)
    expect edit_rows()
      == ["'007,'=A1,2,reset_from,", "'007,Trial,5,reset_from,", "CV-1,Hearing,3,reset_from,"]
  })
}

test "edits.csv lists the dates that were brought up among the resets" with scenarios {
  rows = [
    "CV-2,Witness list,before-hearing,2027-01-20,5,hand,,,,",
    "CV-3,Hearing,,,,,2027-01-27,,,2027-01-27",
    "CV-2,Objections,after-service,,7,hand,,,Witness list,",
    "CV-3,Exhibits,before-hearing,2027-01-20,5,hand,,,,",
  ]
  with_court(full_cases_with(rows), () => {
    summary = "4 deadlines checked, 3 changed, 0 conflicts"
    expect_saved(command(catch_up: "Order 27-1"), summary, edits: 3)
    expect edit_rows() == [
      "CV-2,Witness list,2,fixed,2027-01-14",
      "CV-3,Hearing,3,reset_from,",
      "CV-3,Exhibits,5,fixed,2027-01-14",
    ]
  })
}

test "edits.csv is written even if there's nothing to edit" with scenarios {
  with_court(full_cases_with([]), () => {
    expect_saved(command(), "0 deadlines checked, 0 changed, 0 conflicts")
    expect result_file("edits.csv") == "\u{feff}case,filing,line,column,value\r\n"
  })
}

test "an old reset doesn't hide the next closure's change" with scenarios {
  rows = [
    "CV-1,Hearing,,,,,2027-01-27,,,2027-01-26",
    "CV-1,Exhibits,before-hearing,,5,hand,,,Hearing,",
  ]
  with_court(full_cases_with(rows), () => {
    expect_saved(command(), "2 deadlines checked, 1 changed, 0 conflicts", edits: 1)
    expect result_rows("changes.csv")[1..] == ["CV-1,Exhibits,3,2027-01-19,2027-01-20,Rule 7(a)"]
    expect after_another_closure("2027-01-22", today: "2027-01-15")
      == ["CV-1,Exhibits,3,2027-01-20,2027-01-19,Rule 7(a)"]
  })
}

test "a catch-up isn't forgotten at the next closure" with scenarios {
  objections = "CV-1,Objections,after-service,,7,hand,,,Witness list,"
  with_court(full_cases_with(["{witness_list},,", objections]), () => {
    expect run_command(command(catch_up: "Order 27-1")).exit_code == 0
    expect result_rows("changes.csv")[1..] == [
      "CV-1,Witness list,2,2027-01-12,2027-01-14,Order 27-1",
      "CV-1,Objections,3,2027-01-19,2027-01-21,Rule 6(a)",
    ]
    expect after_another_closure("2027-01-21", today: "2027-01-15")
      == ["CV-1,Objections,3,2027-01-21,2027-01-22,Rule 6(c)"]
  })
}

test "once both kinds of edit are made, there's nothing left to edit" with scenarios {
  rows = [
    "CV-1,Hearing,,,,,2027-01-27,,,",
    "CV-1,Exhibits,before-hearing,,5,hand,,,Hearing,",
    "CV-2,Witness list,before-hearing,2027-01-20,5,hand,2027-01-14,,,",
    "CV-2,Objections,after-service,,7,hand,,,Witness list,",
  ]
  with_court(full_cases_with(rows), () => {
    write_file("court/closures.csv", "{marked_earlier(closures_csv)}2027-01-21,2027-01-21,Ice,new")
    expect_saved(command("2027-01-15"), "4 deadlines checked, 2 changed, 0 conflicts")
  })
}

fn expect_results(outcome: CommandResult, expected: plain.Results) {
  expect outcome == CommandResult { stdout: expected.summary, stderr: expected.reminder }
  expect result_file("changes.csv") == expected.changes
  expect result_file("conflicts.csv") == expected.conflicts
  expect result_file("edits.csv") == expected.edits
  expect result_file("notices.txt") == expected.notices
}

fn expect_plain_results(files: CourtFiles, cases: Str, options: RunOptions = RunOptions {}) {
  with_court(cases, files, () => {
    outcome = run_command(command("{options.today}", options.catch_up))
    expected = plain.results(files, cases, options) catch e {
      expect outcome.exit_code == 1 and not has_results()

      // A message may quote a cell that has a line break.
      expect outcome.stderr.lines().size == e.messages.join("\n").lines().size + 1
      return
    }

    expect_results(outcome, expected)
  })
}

test "the example gives the plain version's results" with scenarios {
  expect_plain_results(harbor_files(), cases_csv)
}

test "any docket, even a damaged one, gives the plain version's results" (
  cases: u8,
  is_damaged: Bool,
) with scenarios {
  docket = any_docket(cases % 8)
  expect_plain_results(any_court(), if is_damaged { damaged(docket) } else { docket })
}

test "any docket gives the plain version's results with --catch-up, on any day" (cases: u8)
    with scenarios {
  expect_plain_results(any_court(), any_docket(cases % 8), any_catch_up())
}

// Every row is compared, since the results only show the old dates of those that change again.
fn expect_dates_to_carry_over(files: CourtFiles, cases: Str, options: RunOptions) {
  with_court(cases, files, () => {
    outcome = run_command(command("{options.today}", options.catch_up))
    told = all_dates(files, cases, options) catch _ {
      expect outcome.exit_code == 1
      return
    }

    expect outcome.exit_code == 0
    edited = with_edits(cases, result_file("edits.csv"))
    var next = CourtFiles { ..files, closures: marked_earlier(files.closures) }
    expect all_dates(next, edited, options)
      == told.map(dates => Dates { was: dates.now, now: dates.now })

    // Another closure may push a long chain off the calendar.
    next.closures.add(any_closure("new"))
    later = all_dates(next, edited, any_catch_up()) catch e {
      expect e.messages.all(message => message.contains("the count runs off"))
      return
    }

    expect later.map(dates => dates.was) == told.map(dates => dates.now)
  })
}

test "after the edits, the next run's old dates are this run's new ones" (cases: u8)
    with scenarios {
  expect_dates_to_carry_over(any_court(), any_docket(cases % 8), RunOptions {})
}

test "after --catch-up and its edits, the next run's old dates are this run's new ones" (cases: u8)
    with scenarios {
  expect_dates_to_carry_over(any_court(), any_docket(cases % 8), any_catch_up())
}

// The plain version shares the program's reader, so here it's given the sheets as they were.
test "spaces around cells change nothing" (_run: u8) with scenarios {
  expected = plain.results(harbor_files(), cases_csv)
  with_court(with_spaces(cases_csv), () => {
    write_file("court/holidays.csv", with_spaces(holidays_csv))
    write_file("court/closures.csv", with_spaces(closures_csv))
    expect_results(run_command(command()), expected)
  })
}

test "empty rows and other columns change only the lines" (_run: u8) with scenarios {
  expected = plain.results(harbor_files(), cases_csv)
  cases = with_clutter(cases_csv)
  with_court(cases, () => {
    write_file("court/holidays.csv", with_clutter(holidays_csv))
    write_file("court/closures.csv", with_clutter(closures_csv))
    expect run_command(command())
      == CommandResult { stdout: expected.summary, stderr: expected.reminder }
    expect result_file("notices.txt") == expected.notices
    for row in csv.rows(result_file("changes.csv"), ',')[1..] {
      line = cases.lines()[(row[2].to_int() else panic("a line is a number")) - 1]
      expect line.contains(row[0]) and line.contains(row[1])
    }
  })
}
