// The command itself. It's the only module that touches files.
import cli
import file_trees
import io
import parallel
import system
import time { Date }
import ./calendar { day_of }
import ./court { Court, Rulebook, read_closures, read_holidays, read_rules }
import ./docket { Docket, Draft, Portions, draft_docket, read_docket }
import ./findings { Findings, findings_of, mistakes_in }
import ./input { Mistakes }
import ./notices { add_notices }
import ./sheets
import ./wording { Wording }

// Recalculates every open filing deadline after a courthouse closes.
data Options {
  folder: cli.File,  // has rules.json, holidays.csv, closures.csv and cases.csv
  today: Date,       // the day on which the results go out
  out: cli.File,     // a new folder for the results
}

Options is cli.Cli {
  folder as "FOLDER", today as "--today DATE", out as "-o --out FOLDER"
}

type Failure = mistakes(file: Text, Mistakes) | read_failed(Text) | write_failed(Text)

fn read_file<T: Owned>(folder: Path, name: Str, parse: fn(Str) -> T fails Mistakes) -> T {
  text = io.read_text("{folder}/{name}") catch e { fail Failure.read_failed("{e}") }
  parse(text) catch mistakes { fail Failure.mistakes(name, mistakes) }
}

fn read_court(folder: Path) -> Court {
  rulebook = read_file(folder, "rules.json", read_rules)
  holidays = read_file(folder, "holidays.csv", read_holidays)
  closures = read_file(folder, "closures.csv", text => read_closures(text, rulebook))
  Court(rulebook, holidays, closures)
}

// A pipe, or a file that changes or fails as it's read, is read whole. That also words the failure.
fn read_cases(folder: Path, rulebook: Rulebook) -> Docket {
  streamed = stream_cases("{folder}/cases.csv", rulebook) catch _ { none }
  draft = streamed else return read_file(folder, "cases.csv", text => read_docket(text, rulebook))
  draft.finish() catch mistakes { fail Failure.mistakes("cases.csv", mistakes) }
}

fn stream_cases(path: Path, rulebook: Rulebook) -> Draft? {
  if io.stat(path)?.kind != :file { return none }
  file = io.open(path)
  file.fail_if_changed(() => {
    draft_docket(
      rulebook,
      file.size(),
      Portions {},
      (at, edit buffer) => file.read_at(at, edit buffer),
    )
  })
}

// Adds a file a piece at a time, since the results can be many times larger than the docket.
fn add_file(
  edit tree: file_trees.TreeWriter,
  name: Str,
  header: Str,
  findings: [Findings],
  render: pure fn(edit List<u8>, Findings),
) {
  tree.add_file(name, add => {
    add(header)
    var bytes = List<u8>()
    for piece in findings {
      bytes.clear()
      render(edit bytes, piece)
      add(bytes)
    }
  })
}

// The folder appears whole or not at all, and never replaces anything.
fn save_results(out: Path, wording: Wording, findings: [Findings]) {
  options = system.TreeOptions { max_total_bytes: Size.largest(), mode: 0o666 }
  file_trees.save_tree_with(out, options, (edit tree) => {
    add_file(edit tree, "changes.csv", sheets.changes_header, findings, (edit bytes, piece) => {
      sheets.add_change_rows(edit bytes, wording, piece.changes)
    })

    add_file(edit tree, "conflicts.csv", sheets.conflicts_header, findings, (edit bytes, piece) => {
      sheets.add_conflict_rows(edit bytes, wording, piece.conflicts)
    })

    add_file(edit tree, "notices.txt", "", findings, (edit bytes, piece) => {
      add_notices(edit bytes, wording, piece)
    })
  })
}

fn summary(docket: Docket, findings: [Findings]) -> Text {
  deadlines = docket.size.with_noun("deadline", "deadlines")
  changes = findings.sum(finding => finding.changes.size).with_commas()
  conflicts = findings.sum(finding => finding.conflicts.size).with_noun("conflict", "conflicts")
  "{deadlines} checked, {changes} changed, {conflicts}"
}

fn run(options: Options) {
  folder = options.folder.path()
  court = read_court(folder)
  docket = read_cases(folder, court.rulebook)
  today = day_of(options.today)
  findings = parallel.filled_by(
    docket.batch_count(),
    batch => findings_of(court, docket, batch, today),
  ) catch _ {
    fail Failure.mistakes("cases.csv", mistakes_in(court, docket))
  }

  save_results(options.out.path(), Wording(court, docket, today), findings) catch e {
    fail Failure.write_failed("can't create the folder {options.out.path()}: {e}")
  }

  Console.print(summary(docket, findings))
}

fn main() -> u8 {
  options = cli.read<Options>("deadlines") catch e { return cli.report(e) }
  run(options) catch failure {
    return match failure {
      :mistakes(file, mistakes) => {
        for message in mistakes.messages { io.print_error("{file}: {message}") }
        io.report(1, "deadlines: nothing was written")
      }
      :read_failed(message) => io.report(2, "deadlines: {system.unquoted_line(message)}")
      :write_failed(message) => io.report(3, "deadlines: {system.unquoted_line(message)}")
    }
  }

  0
}
