// The lists that clerks open in a spreadsheet.
import ./cells { FirstCells }
import ./findings { Finding, moved_by }
import ./wording { Wording }

// Excel needs the byte-order mark to read UTF-8.
pub const changes_header = "\u{feff}case,filing,line,old_date,new_date,moved_by,explanation\r\n"
pub const conflicts_header = "\u{feff}case,filing,line,date,conflict,explanation\r\n"

pub fn add_change_rows(edit out: List<u8>, wording: Wording, findings: [Finding]) {
  numbers = FirstCells(findings.map(finding => finding.number))
  for at, finding in findings {
    for change in finding.changes {
      var row = numbers.begin_row(edit out, at)
      recount = change.recount
      row.add(edit out, (edit cell) => cell.extend(change.filing))
      row.add_safe(edit out, (edit cell) => cell.extend_number(change.line, 10))
      row.add_safe(edit out, (edit cell) => wording.add_date(edit cell, recount.was.due))
      row.add_safe(edit out, (edit cell) => wording.add_date(edit cell, recount.now.due))
      row.add(edit out, (edit cell) => cell.extend(moved_by(wording.court, recount)))
      row.add(edit out, (edit cell) => wording.add_explanation(edit cell, recount, " "))
      out.extend("\r\n")
    }
  }
}

pub fn add_conflict_rows(edit out: List<u8>, wording: Wording, findings: [Finding]) {
  numbers = FirstCells(findings.map(finding => finding.number))
  for at, finding in findings {
    for conflict in finding.conflicts {
      var row = numbers.begin_row(edit out, at)
      row.add(edit out, (edit cell) => cell.extend(conflict.filing))
      row.add_safe(edit out, (edit cell) => cell.extend_number(conflict.line, 10))
      row.add_safe(edit out, (edit cell) => wording.add_date(edit cell, conflict.dates.now))
      row.add_safe(edit out, (edit cell) => cell.extend(conflict.kind.label))
      row.add(edit out, (edit cell) => wording.add_conflict(edit cell, conflict))
      out.extend("\r\n")
    }
  }
}
