// Runs the real main on a simulated machine, for the tests in src/command/.
import csv
import shlex
import server/scenarios { CommandResult, run_command }
import ./fixtures { cases_csv, harbor_files }
import ./plain
import ./plain_court { CourtFiles }

// Runs a scene on a machine whose folder `court` has these files. They're the example's by default.
pub fn with_court(cases: Str = cases_csv, files: CourtFiles = harbor_files(), scene: fn()) {
  folder = [
    ("court/rules.json", files.rules.bytes),
    ("court/holidays.csv", files.holidays.bytes),
    ("court/closures.csv", files.closures.bytes),
    ("court/cases.csv", cases.bytes),
  ]
  scenarios.run(main, autostart: false, files: folder, scene)
}

pub fn command(
  today: Str = "2027-01-14",
  catch_up: Str? = none,
  folder: Str = "court",
  out: Str = "results",
) -> Text {
  var words: List<Str> = [folder, "--today", today, "--out", out]
  if catch_up is some(citation) { words.extend(["--catch-up", citation]) }
  shlex.join(words)
}

// The run exits with 0, and prints just this summary and the reminder for this many edits.
pub fn expect_saved(arguments: Str, summary: Str, edits: Int = 0) {
  expect run_command(arguments)
    == CommandResult { stdout: "{summary}\n", stderr: plain.reminder_of(edits) }
}

// The run exits with 1, lists just these mistakes, and writes nothing.
pub fn expect_refused(messages: [Text], file: Str = "cases.csv") {
  listed = messages.map(message => "{file}: {message}\n").join("")
  expect run_command(command())
    == CommandResult { exit_code: 1, stderr: "{listed}deadlines: nothing was written\n" }
  expect not has_results()
}

pub fn has_results() -> Bool {
  ["changes.csv", "conflicts.csv", "edits.csv", "notices.txt"].any(
    name => scenarios.read_file("results/{name}") is not none
  )
}

pub fn result_file(name: Str, folder: Str = "results") -> Text {
  scenarios.read_file("{folder}/{name}") else panic("it wasn't saved")
}

// Returns a sheet's rows without their last cells, which are the explanations.
pub fn result_rows(name: Str, folder: Str = "results") -> List<Text> {
  csv.rows(result_file(name, folder), ',').map(row => row[..row.size - 1].join(","))
}

pub fn edit_rows() -> List<Text> {
  csv.rows(result_file("edits.csv"), ',')[1..].map(row => row.join(","))
}

// Returns each conflict's explanation.
pub fn conflict_sentences() -> List<Text> {
  csv.rows(result_file("conflicts.csv"), ',')[1..].map(row => row[5])
}
