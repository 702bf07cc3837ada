// The lists that clerks open in a spreadsheet.
import ./cells { NameCells }
import ./conflicts { ConflictKind }
import ./edits { ListedEdit }
import ./listings { ListedChange, ListedConflict }
import ./wording { Wording }

// Excel needs the byte-order mark to read UTF-8.
pub const changes_header = "\u{feff}case,filing,line,old_date,new_date,moved_by,explanation\r\n"
pub const conflicts_header = "\u{feff}case,filing,line,date,conflict,explanation\r\n"
pub const edits_header = "\u{feff}case,filing,line,column,value\r\n"

pub fn add_change_rows(edit out: List<u8>, wording: Wording, changes: [ListedChange]) {
  numbers = NameCells(changes.map(change => wording.docket.cases.name(change.case)))
  filings = NameCells(changes.map(change => wording.docket.filings.name(change.filing)))
  citations = NameCells(changes.map(change => wording.moved_by(change).bytes))
  for at, change in changes {
    var row = numbers.begin_row(edit out, at)
    row.add_name(edit out, filings, at)
    row.add_safe(edit out, (edit cell) => cell.extend_number(change.line, 10))
    row.add_safe(edit out, (edit cell) => wording.add_date(edit cell, change.dates.was))
    row.add_safe(edit out, (edit cell) => wording.add_date(edit cell, change.dates.now))
    row.add_name(edit out, citations, at)
    row.add(edit out, (edit cell) => wording.add_explanation(edit cell, change, " "))
    out.extend("\r\n")
  }
}

table label_of(kind: ConflictKind) -> Str {
  :reply_before_filing(_)       => "reply before filing"
  :crosses_fixed_date(_)        => "crosses fixed date"
  :fixed_on_closed_day          => "fixed on closed day"
  :fixed_against_count(_, _, _) => "fixed against count"
  :moved_into_past              => "moved into past"
  :reaches_starting_day(_, _)   => "reaches starting day"
  :reply_on_same_day(_)         => "reply on same day"
}

pub fn add_conflict_rows(edit out: List<u8>, wording: Wording, conflicts: [ListedConflict]) {
  numbers = NameCells(conflicts.map(conflict => wording.docket.cases.name(conflict.case)))
  filings = NameCells(conflicts.map(conflict => wording.docket.filings.name(conflict.filing)))
  for at, conflict in conflicts {
    var row = numbers.begin_row(edit out, at)
    row.add_name(edit out, filings, at)
    row.add_safe(edit out, (edit cell) => cell.extend_number(conflict.line, 10))
    row.add_safe(edit out, (edit cell) => wording.add_date(edit cell, conflict.dates.now))
    row.add_safe(edit out, (edit cell) => cell.extend(label_of(conflict.kind)))
    row.add(edit out, (edit cell) => wording.add_conflict(edit cell, conflict))
    out.extend("\r\n")
  }
}

pub fn add_edit_rows(edit out: List<u8>, wording: Wording, edits: [ListedEdit]) {
  numbers = NameCells(edits.map(each => wording.docket.cases.name(each.case)))
  filings = NameCells(edits.map(each => wording.docket.filings.name(each.filing)))
  for at, each in edits {
    var row = numbers.begin_row(edit out, at)
    row.add_name(edit out, filings, at)
    row.add_safe(edit out, (edit cell) => cell.extend_number(each.line, 10))
    match each.needed {
      :empty_reset_from => {
        row.add_safe(edit out, (edit cell) => cell.extend("reset_from"))
        row.add_safe(edit out, (edit _cell) => {})
      }
      :set_fixed(day) => {
        row.add_safe(edit out, (edit cell) => cell.extend("fixed"))
        row.add_safe(edit out, (edit cell) => wording.add_date(edit cell, day))
      }
    }

    out.extend("\r\n")
  }
}
