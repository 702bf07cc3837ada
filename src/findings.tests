import sim
import time { Date }
import ./docket { Portions, read_docket }
import ./fixtures { cases_with, closures_csv, court_in, full_cases_with, harbor_files }
import ./input { Mistakes }
import ./notices { add_notices }
import ./packed_findings { PackedFindings }
import ./plain
import ./plain_court { CourtFiles, RunOptions }
import ./refusal { mistakes_in }
import ./samples { any_catch_up, any_court, any_docket, any_spelling, case_parts, damaged }
import ./sheets
import ./wording { Wording }

// Returns changes.csv, conflicts.csv, edits.csv and notices.txt.
fn files_for(court: Court, text: Str, portions: Portions) -> List<Text> {
  docket = read_docket(text, court.rulebook, portions)
  wording = Wording(court, docket)
  var changes = copy sheets.changes_header.bytes, conflicts = copy sheets.conflicts_header.bytes
  var edits = copy sheets.edits_header.bytes, notices = List<u8>()
  for batch in 0..docket.batch_count() {
    findings = findings_of(court, docket, batch) catch _ { fail mistakes_in(court, docket) }

    packed = PackedFindings(findings)
    expect packed.changes() == findings.changes and packed.conflicts() == findings.conflicts
    expect packed.edits() == findings.edits
    sheets.add_change_rows(edit changes, wording, findings.changes)
    sheets.add_conflict_rows(edit conflicts, wording, findings.conflicts)
    sheets.add_edit_rows(edit edits, wording, findings.edits)
    add_notices(edit notices, wording, findings)
  }

  [changes.utf8_lossy(), conflicts.utf8_lossy(), edits.utf8_lossy(), notices.utf8_lossy()]
}

// The docket is read and worked out in small portions, which the command itself never uses.
fn expect_portions_to_agree(files: CourtFiles, text: Str, options: RunOptions = RunOptions {}) {
  court = court_in(files, options)
  portions = Portions {
    chunk_bytes: sim.one_of([7, 100, 300, 9000]),
    batch_cases: sim.one_of([1, 2, 50]),
  }

  trace(text)
  expected = plain.results(files, text, options) catch e {
    expect files_for(court, text, portions) fails Mistakes { messages: e.messages }
    return
  }

  expect files_for(court, text, portions)
    == [expected.changes, expected.conflicts, expected.edits, expected.notices]
}

test "chunks and batches of any size give the plain version's results" (cases: u8) {
  expect_portions_to_agree(any_court(), any_docket(cases % 8))
}

test "chunks and batches of any size give the plain version's results with --catch-up" (cases: u8) {
  expect_portions_to_agree(any_court(), any_docket(cases % 8), any_catch_up())
}

test "chunks and batches of any size give the plain version's mistakes" (cases: u8) {
  (files, text) = (harbor_files(), any_docket(cases % 3))
  for _ in 0..4 { expect_portions_to_agree(files, damaged(text)) }
}

test "look-alikes are listed as in the plain version, once the rows are right" (size: u8) {
  numbers = List.filled_by(8, _ => any_spelling(sim.one_of(case_parts)))
  rows = List.filled_by(1 + size % 32, _ => "{sim.one_of(numbers)},Hearing,,,,,2027-01-20,")
  text = cases_with([rows.join("\n")])
  expect_portions_to_agree(harbor_files(), text)
  expect_portions_to_agree(harbor_files(), damaged(text))
}

// Names are drawn from so few that many are missing, shared or in circles, and if they're all
// right, the periods are so long that many chains leave the calendar.
test "bad links and chains that leave the calendar are listed as in the plain version" (
  size: u8,
  is_tangled: Bool,
) {
  var rows = List<Text>()
  for at in 0..Int(size % 7) + 1 {
    for case in ["A", "B"] {
      filing = if is_tangled and Sim.below(8) == 0 { Sim.below(7) } else { at }
      source: Text = if is_tangled {
        "{Sim.below(size % 7 + 2)}"
      } else if at > 0 {
        "{Sim.below(at)}"
      } else {
        ""
      }

      start = if source == "" { "2027-01-05" } else { "" }
      count = "{sim.one_of(["after-service", "before-hearing"])},{start},{Sim.below(70)},hand"
      fixed = sim.one_of(["", "", "", "2027-06-01"])
      answers = if is_tangled and Sim.below(40) == 0 { "Nothing" } else { "" }
      rows.insert(Sim.below(rows.size + 1), "{case},{filing},{count},{fixed},{answers},{source},")
    }
  }

  text = full_cases_with([rows.join("\n")])
  expect_portions_to_agree(harbor_files(), text)

  // A date that's brought up may leave the calendar too, or take its chain off it.
  files = harbor_files("{closures_csv}2027-06-29,2027-06-30,Move,new")
  today = Date { year: 2027, month: sim.one_of([1, 5, 6]), day: sim.one_of([13, 28, 29]) }
  expect_portions_to_agree(files, text, RunOptions { today, catch_up: "Order 27-1" })
}
