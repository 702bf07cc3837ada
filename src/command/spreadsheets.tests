// Names that a spreadsheet would run or change.
import csv
import sim
import server/scenarios { run_command, write_file }
import /src/fixtures { cases_with, contrary_files, contrary_rules_json }
import /src/main { command, result_file, result_rows, with_court }

test "a name can't run as a formula" with scenarios {
  with_court(cases_with(["007,=A1,after-service,2027-01-05,7,hand,,"]), () => {
    expect run_command(command()).exit_code == 0
    expect result_rows("changes.csv")[1].starts_with("'007,'=A1,")
  })
}

test "a case number isn't left for a spreadsheet to turn into a date" with scenarios {
  with_court(cases_with(["DEC-2026,Brief,after-service,2027-01-05,7,hand,,"]), () => {
    expect run_command(command()).exit_code == 0
    expect result_rows("changes.csv")[1].starts_with("'DEC-2026,Brief,")
  })
}

test "a citation or a filing isn't left for a spreadsheet to turn into a number" with scenarios {
  with_court(cases_with(["CV-1,1-2,back-then-on,2027-01-14,2,hand,,"]), contrary_files(), () => {
    expect run_command(command()).exit_code == 0
    expect result_rows("changes.csv")[1..] == ["CV-1,'1-2,2,2027-01-12,2027-01-14,'3.1300"]
    expect result_rows("conflicts.csv")[1..] == ["CV-1,'1-2,2,2027-01-14,reaches starting day"]
    expect result_file("changes.csv").contains(" 3.1300: the court is closed")
    expect csv.rows(result_file("conflicts.csv"), ',')[1][5].starts_with("1-2 moved from")
    expect result_file("notices.txt").contains("\n1-2 is now due on 2027-01-14. 3.1300 moved it")
  })
}

test "any name gets the same cell as a case, a filing or a citation" (_run: u8) with scenarios {
  pieces = [
    "3", "1300", "007", ".", "-", "/", ":", "E", "%", "Dec", "MARCH", "true", "Rule 6(c)", "=",
  ]
  name = List<Text>.filled_by(1 + Sim.below(4), _ => sim.one_of(pieces)).join("")
  count = "back-then-on,2027-01-14,2,hand,,"
  with_court(cases_with(["{name},{name},{count}", "CV-1,{name},{count}"]), contrary_files(), () => {
    write_file("court/rules.json", contrary_rules_json.replace("3.1300", name))
    expect run_command(command()).exit_code == 0
    (changes, conflicts) =
      (csv.rows(result_file("changes.csv"), ','), csv.rows(result_file("conflicts.csv"), ','))
    cell = changes[1][0]
    for at in 1..=2 {
      expect changes[at][1] == cell and changes[at][5] == cell and conflicts[at][1] == cell
    }

    expect result_file("notices.txt").contains("\n{name} is now due on 2027-01-14. {name} moved it")
  })
}
