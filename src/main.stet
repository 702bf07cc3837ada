// The command itself. It reads the files, and src/results.stet writes them.
import cli
import error
import file_trees
import io
import system
import time { Date }
import ./belt { Totals }
import ./calendar { Day, date_of, day_of }
import ./court { Court, Rulebook, read_closures, read_holidays, read_rules }
import ./docket { Docket, Draft, Portions, draft_docket, read_docket }
import ./input { Mistakes, is_name, trimmed }
import ./refusal { mistakes_in }
import ./results { save_results }
import ./wording { Wording }

// It only writes by a library call that makes a whole folder or none, and that is never allowed to
// replace one.
claim never uses files except [
  files.read,
  file_trees.save_tree_with,
  file_trees.TreeWriter.add_file,
]

claim before file_trees.save_tree_with(_, options, _) {
  options.durable and not options.replace_target and not options.allow_empty_target
}

// No results are dated, or checked for moves into the past, by a day outside the court's calendar.
claim before save_results(_, wording) {
  wording.court.rulebook.known.first <= wording.court.today <= wording.court.rulebook.known.last
}

// Recalculates every open filing deadline after a courthouse closes.
data Options {
  folder: cli.File,  // has rules.json, holidays.csv, closures.csv and cases.csv
  today: Date,       // the day on which the results go out
  out: cli.File,     // a new folder for the results
  catch_up: Text?,   // an order that brings deadlines that moved into the past up to today
}

Options is cli.Cli {
  folder as "FOLDER",
  today as "--today DATE",
  out as "-o --out FOLDER",
  catch_up as "--catch-up CITATION"
}

type Failure =
  | mistakes(file: Text, Mistakes)
  | wrong_option(Text)
  | read_failed(Text)
  | write_failed(Text)

fn read_file<T: Owned>(folder: Path, name: Str, parse: fn(Str) -> T fails Mistakes) -> T {
  text = io.read_text("{folder}/{name}") catch e { fail Failure.read_failed("{e}") }
  parse(text) catch mistakes { fail Failure.mistakes(name, mistakes) }
}

// A `today` outside the calendar most likely has a mistyped year.
fn read_court(folder: Path, today: Day, citation: Str?) -> Court {
  rulebook = read_file(folder, "rules.json", read_rules)
  if not rulebook.known.has(today) {
    calendar = "{date_of(rulebook.known.first)} through {date_of(rulebook.known.last)}"
    fail Failure.wrong_option("--today {date_of(today)} is outside the calendar, {calendar}")
  }

  holidays = read_file(folder, "holidays.csv", read_holidays)
  closures = read_file(folder, "closures.csv", text => read_closures(text, rulebook))
  Court(rulebook, holidays, closures, today, citation)
}

// A file that changes or fails as it's streamed is read whole, which also words any failure.
fn read_cases(folder: Path, rulebook: Rulebook) -> Docket {
  streamed = stream_cases("{folder}/cases.csv", rulebook) catch _ { none }
  draft = streamed else return read_file(folder, "cases.csv", text => read_docket(text, rulebook))
  draft.finish() catch mistakes { fail Failure.mistakes("cases.csv", mistakes) }
}

fn stream_cases(path: Path, rulebook: Rulebook) -> Draft? {
  if io.stat(path)?.kind != :file { return none }
  file = io.open(path)
  file.fail_if_changed(() => {
    draft_docket(
      rulebook,
      file.size(),
      Portions {},
      (at, edit buffer) => file.read_at(at, edit buffer),
    )
  })
}

fn summary(docket: Docket, totals: Totals) -> Text {
  deadlines = docket.size.with_noun("deadline", "deadlines")
  conflicts = totals.conflicts.with_noun("conflict", "conflicts")
  "{deadlines} checked, {totals.changes.with_commas()} changed, {conflicts}"
}

fn run(options: Options) {
  // Dates are brought up just if that was asked for, and from the day on which the results go out.
  claim before save_results(_, wording) {
    wording.court.today == day_of(options.today)
      and (wording.court.catch_up is none) == (options.catch_up is none)
  }

  (folder, out) = (options.folder.path(), options.out.path())
  citation = options.catch_up.map(given => trimmed(given))
  if citation is some(name) and not is_name(name) {
    fail Failure.wrong_option("--catch-up needs a citation")
  }

  court = read_court(folder, day_of(options.today), citation)
  docket = read_cases(folder, court.rulebook)
  totals = save_results(out, Wording(court, docket)) catch e {
    // Replies and counts are checked as the results are written, but a mistake comes first.
    mistakes = mistakes_in(court, docket)
    if not mistakes.messages.is_empty() { fail Failure.mistakes("cases.csv", mistakes) }
    reason: Text = match e {
      error.Error(cause) => "{cause}"
      results.Abandoned(_) => "it was interrupted"
    }

    fail Failure.write_failed("can't create the folder {out}: {reason}")
  }

  // The exit code says whether there are results, so a lost summary mustn't change it.
  io.write_stdout("{summary(docket, totals)}\n") catch e {
    io.print_error("deadlines: the results were saved, but the summary was lost: {e}")
  }

  if totals.edits > 0 {
    edits = totals.edits.with_noun("edit", "edits")
    io.print_error("deadlines: edits.csv has {edits} to make before another closure")
  }
}

fn main() -> u8 {
  options = cli.read<Options>("deadlines") catch e { return cli.report(e) }
  run(options) catch failure {
    return match failure {
      :mistakes(file, mistakes) => {
        for message in mistakes.messages { io.print_error("{file}: {message}") }
        io.report(1, "deadlines: nothing was written")
      }
      :wrong_option(message) | :read_failed(message) =>
        io.report(2, "deadlines: {system.unquoted_line(message)}")
      :write_failed(message) => io.report(3, "deadlines: {system.unquoted_line(message)}")
    }
  }

  0
}
