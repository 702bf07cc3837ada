// The lists that clerks open in a spreadsheet.
import csv
import ./calendar { date_of }
import ./court { Court }
import ./docket { Case }
import ./revision { Recount, changes_in }
import ./wording

// Excel needs the byte-order mark to read UTF-8.
pub const changes_header = "\u{feff}case,filing,line,old_date,new_date,moved_by,explanation\r\n"

// A spreadsheet would turn a case number such as 27-0012 into a date, unless it's marked.
fn new_sheet() -> csv.Writer { csv.Writer.for_people(',', [:words]) }

pub fn change_rows(court: Court, cases: [Case], recounts: [Recount]) -> Text {
  var sheet = new_sheet(), explanation = ""
  for case in cases {
    for change in changes_in(case.deadlines, recounts) {
      deadline = case.deadlines[change.at]
      explanation.clear()
      wording.add_explanation(edit explanation, court, change.recount, " ")

      sheet.write_cell(case.number)
      sheet.write_cell(deadline.filing)
      sheet.write_cell("{deadline.line}")
      sheet.write_cell("{date_of(change.recount.was.due)}")
      sheet.write_cell("{date_of(change.recount.now.due)}")
      sheet.write_cell(wording.moved_by(court, change.recount))
      sheet.write_cell(explanation)
      sheet.end_row()
    }
  }

  sheet.take_text()
}
