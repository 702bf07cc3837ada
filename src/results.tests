import server/scenarios { check_all_or_nothing, run_command }
import ./docket { Portions, read_docket }
import ./fixtures { cases_csv, harbor_court, harbor_files }
import ./plain

// Each case is a batch, so that the example keeps several cores busy.
fn save_by_case(cases: Str) {
  court = harbor_court()
  docket = read_docket(cases, court.rulebook, Portions { chunk_bytes: 100, batch_cases: 1 })
  totals = save_results("results", Wording(court, docket))
  Console.print("{totals.changes} {totals.conflicts} {totals.edits}")
}

fn exit_code_of(cases: Str) -> u8 {
  save_by_case(cases) catch _ { return 1 }
  0
}

fn save_example() -> u8 { exit_code_of(cases_csv) }

fn save_bad_example() -> u8 {
  exit_code_of(cases_csv.replace(",Opposition,,\n", ",Nothing,,\n"))
}

test "sections are written in order, whichever core fills them" with scenarios {
  expected = plain.results(harbor_files(), cases_csv)
  scenarios.run(save_example, autostart: false, () => {
    outcome = simulate(() => run_command(""))
    if outcome.exit_code == 0 { expect outcome.stdout == "8 7 1\n" }
    if outcome.exit_code == 0 or scenarios.read_file("results/notices.txt") is not none {
      expect scenarios.read_file("results/notices.txt") == expected.notices
      expect scenarios.read_file("results/changes.csv") == expected.changes
      expect scenarios.read_file("results/conflicts.csv") == expected.conflicts
      expect scenarios.read_file("results/edits.csv") == expected.edits
    }
  })
}

test "whatever fails, the cores stop, and the results are whole or missing" with scenarios {
  scenarios.run(save_example, autostart: false, () => check_all_or_nothing(""))
}

test "a mistake in a later batch leaves nothing" with scenarios {
  scenarios.run(save_bad_example, autostart: false, () => {
    expect run_command("").exit_code == 1
    scenarios.main_host().edit_disk(disk => { expect disk.files.is_empty() })
  })
}
