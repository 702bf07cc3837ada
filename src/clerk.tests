// What a clerk does to the files between one closure and the next.
import csv
import ./input { trimmed }

// Returns cases.csv with each of the edits in edits.csv made. It goes by their lines and columns.
pub fn with_edits(cases: Str, edits: Str) -> Text {
  wanted = csv.rows(edits, ',')
  var reader = csv.reader(cases, ','), sheet = csv.Writer.for_programs(',')
  var columns = List<Text>()
  while reader.next() {
    var row = copy reader.row
    if columns.is_empty() { columns = row.map(name => trimmed(name).lower_ascii()) }
    for cells in wanted.filter(cells => cells[2] == "{reader.line}") {
      (column, value) = (cells[3], cells[4])
      row[columns.find(column) else panic("cases.csv has no column {column}")] = value
    }

    sheet.write_row(row)
  }

  sheet.take_text()
}

pub fn marked_earlier(closures: Str) -> Text { closures.replace(",new\n", ",earlier\n") }
