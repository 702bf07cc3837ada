// The folder of results appears whole or not at all, and replaces nothing.
import server/scenarios {
  CommandResult, check_all_or_nothing, check_concurrent, run_command, write_file,
}
import /src/fixtures { cases_csv }
import /src/main { command, with_court }

test "the results never replace a folder" with scenarios {
  with_court(() => {
    stderr = "deadlines: can't create the folder court: it already exists\n"
    expect run_command(command(out: "court")) == CommandResult { exit_code: 3, stderr }
    expect scenarios.read_file("court/cases.csv") == cases_csv
  })
}

test "the results never replace a file" with scenarios {
  with_court(() => {
    write_file("results", "mine")
    expect run_command(command()).exit_code == 3 and scenarios.read_file("results") == "mine"
  })
}

test "whatever fails, the results are whole or missing" with scenarios {
  with_court(() => check_all_or_nothing(command()))
}

test "two runs at once don't mix their results" with scenarios {
  with_court(() => check_concurrent(command(), command(), busy: ["busy"]))
}

test "the results never replace those of an earlier run" with scenarios {
  with_court(() => {
    write_file("results/changes.csv", "mine\n")
    stderr = "deadlines: can't create the folder results: it already exists\n"
    expect run_command(command()) == CommandResult { exit_code: 3, stderr }
    expect scenarios.read_file("results/changes.csv") == "mine\n"
  })
}
