// The lists that clerks open in a spreadsheet.
import csv
import ./calendar { date_of }
import ./conflicts { Kind }
import ./court { Court }
import ./findings { Finding }
import ./revision { Recount, dates_of }
import ./wording

// Excel needs the byte-order mark to read UTF-8.
pub const changes_header = "\u{feff}case,filing,line,old_date,new_date,moved_by,explanation\r\n"
pub const conflicts_header = "\u{feff}case,filing,line,date,conflict,explanation\r\n"

// A spreadsheet would turn a case number such as 27-0012 into a date, unless it's marked.
fn new_sheet() -> csv.Writer { csv.Writer.for_people(',', [:words]) }

pub fn change_rows(court: Court, findings: [Finding]) -> Text {
  var sheet = new_sheet(), explanation = ""
  for finding in findings {
    case = finding.case
    for change in finding.changes {
      deadline = case.deadlines[change.at]
      explanation.clear()
      wording.add_explanation(edit explanation, court, change.recount, " ")

      sheet.write_cell(case.number)
      sheet.write_cell(deadline.filing)
      sheet.write_cell("{deadline.line}")
      sheet.write_cell("{date_of(change.recount.was.due)}")
      sheet.write_cell("{date_of(change.recount.now.due)}")
      sheet.write_cell(wording.moved_by(court, change.recount))
      sheet.write_cell(explanation)
      sheet.end_row()
    }
  }

  sheet.take_text()
}

table label(kind: Kind) -> Str {
  :reply_before_filing(_) => "reply before filing"
  :crosses_fixed_date(_)  => "crosses fixed date"
  :fixed_on_closed_day    => "fixed on closed day"
  :fixed_against_count(_) => "fixed against count"
  :moved_into_past        => "moved into past"
}

pub fn conflict_rows(court: Court, findings: [Finding], recounts: [Recount]) -> Text {
  var sheet = new_sheet()
  for finding in findings {
    case = finding.case
    for conflict in finding.conflicts {
      deadline = case.deadlines[conflict.at]
      sheet.write_cell(case.number)
      sheet.write_cell(deadline.filing)
      sheet.write_cell("{deadline.line}")
      sheet.write_cell("{date_of(dates_of(deadline, recounts).now)}")
      sheet.write_cell(label(conflict.kind))
      sheet.write_cell(wording.describe_conflict(court, case.deadlines, recounts, conflict))
      sheet.end_row()
    }
  }

  sheet.take_text()
}
