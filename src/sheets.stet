// The lists that clerks open in a spreadsheet.
import ./cells { FirstCells }
import ./findings { ListedChange, ListedConflict }
import ./names { Id }
import ./wording { Wording }

// Excel needs the byte-order mark to read UTF-8.
pub const changes_header = "\u{feff}case,filing,line,old_date,new_date,moved_by,explanation\r\n"
pub const conflicts_header = "\u{feff}case,filing,line,date,conflict,explanation\r\n"

pub fn add_change_rows(edit out: List<u8>, wording: Wording, changes: [ListedChange]) {
  (numbers, positions) = case_cells(wording, changes.map(change => change.case))
  for at, change in changes {
    var row = numbers.begin_row(edit out, positions[at])
    recount = change.recount
    row.add(edit out, (edit cell) => cell.extend(wording.docket.filings.name(change.filing)))
    row.add_safe(edit out, (edit cell) => cell.extend_number(change.line, 10))
    row.add_safe(edit out, (edit cell) => wording.add_date(edit cell, recount.was.due))
    row.add_safe(edit out, (edit cell) => wording.add_date(edit cell, recount.now.due))
    row.add(edit out, (edit cell) => cell.extend(wording.moved_by(recount)))
    row.add(edit out, (edit cell) => wording.add_explanation(edit cell, recount, " "))
    out.extend("\r\n")
  }
}

pub fn add_conflict_rows(edit out: List<u8>, wording: Wording, conflicts: [ListedConflict]) {
  (numbers, positions) = case_cells(wording, conflicts.map(conflict => conflict.case))
  for at, conflict in conflicts {
    var row = numbers.begin_row(edit out, positions[at])
    row.add(edit out, (edit cell) => cell.extend(wording.docket.filings.name(conflict.filing)))
    row.add_safe(edit out, (edit cell) => cell.extend_number(conflict.line, 10))
    row.add_safe(edit out, (edit cell) => wording.add_date(edit cell, conflict.dates.now))
    row.add_safe(edit out, (edit cell) => cell.extend(conflict.kind.label))
    row.add(edit out, (edit cell) => wording.add_conflict(edit cell, conflict))
    out.extend("\r\n")
  }
}

// Returns a cell for each run of rows of one case, and the position of each row's.
fn case_cells(wording: Wording, cases: [Id]) -> (FirstCells, List<Size>) {
  var numbers = List<[u8]>(), positions = List<Size>.filled(cases.size, 0)
  for at, case in cases {
    if at == 0 or case != cases[at - 1] { numbers.push(wording.docket.cases.name(case)) }
    positions[at] = numbers.size - 1
  }

  (FirstCells(numbers), positions)
}
