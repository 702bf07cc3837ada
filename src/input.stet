// What the readers of the clerks' files have in common.
import csv
import unicode

// Names are printed in notices, where a line break or a page break could pass for the court's own.
pub type Name = Text where is_name(it), "can't be blank or have control characters"

pub fn is_name(text: Str) -> Bool {
  not trimmed(text).is_empty() and not text.chars.any(char => char.is_unsafe_to_print())
}

// Text that was pasted may have a no-break or zero-width space around it. Nobody can see that, so
// it mustn't make one case number into two.
pub fn trimmed(cell: Str) -> Str { unicode.trim_where(cell, is_any_space) }

pub fn is_any_space(char: Char) -> Bool {
  char.is_space() or char is '\u{200b}'..='\u{200d}' | '\u{2060}' | '\u{feff}'
}

// All that's wrong with one file, so that it can be mended in one go.
pub data Mistakes { messages: List<Text> = [] }

pub fn Mistakes.add(edit self, line: Int, message: Str) {
  claim not @messages.is_empty()

  @messages.push("line {line}: {message}")
}

// Each row is a line and its message.
pub fn Mistakes.in_line_order(take rows: List<(Size, Text)>) -> Mistakes {
  rows.sort_by_int(row => row.0)
  var mistakes = Mistakes {}
  for (line, message) in rows { mistakes.add(line, message) }
  mistakes
}

pub fn Mistakes.fail_if_any(take self) {
  if not @messages.is_empty() { fail self }
}

// Why one row is refused.
pub data BadRow { message: Text }

// Passes each row of a CSV file to `handle`, with its line number. It carries on past a bad row,
// and then fails with all of them. The header may lack the `optional` columns.
pub fn each_row<T: csv.Csv + Owned>(
  text: Str,
  optional: [Str],
  handle: fn(take T, Size) fails BadRow,
) {
  var mistakes = Mistakes {}
  _ = read_rows<T>(text, optional, 0, edit mistakes, handle)
  mistakes.fail_if_any()
}

// The same for a header and a piece of its file, which comes after `lines_before` other lines.
// Returns false if it had to stop, so that the rest of the file can't be read either.
pub fn read_rows<T: csv.Csv + Owned>(
  text: Str,
  optional: [Str],
  lines_before: Size,
  edit mistakes: Mistakes,
  handle: fn(take T, Size) fails BadRow,
) -> Bool {
  claim result or not mistakes.messages.is_empty()

  sheet = tidied(text, csv.column_names<T>(), optional)
  {
    var reader = csv.named_reader(sheet.text, ',')
    for own_line in sheet.lines {
      _ = reader.next()
      line = lines_before + own_line
      handle(decoded<T>(reader), line) catch e { mistakes.add(line, e.message) }
    }
  } catch _ {
    panic("the library reads what it wrote")
  }

  broken = sheet.broken else return true
  mistakes.add(lines_before + broken.line, broken.reason)
  false
}

fn decoded<T: csv.Csv + Owned>(reader: csv.Reader) -> T {
  reader.decode<T>() catch e {
    hint = if e.hint.is_empty() { "" } else { " ({e.hint})" }
    fail BadRow { message: "{e.column} {e.message}{hint}" }
  }
}

// Where a file stops being readable, and why.
data Broken { line: Size, reason: Text }

// `lines` says where each row of `text` was in the clerks' file.
data TidySheet { text: Text, lines: List<Size>, broken: Broken? }

// Writes a sheet out again with just these columns, trimmed cells and no empty rows. The library
// only decodes rows that it has read itself, and its own trimming only knows ASCII. A column that's
// left out is given empty cells, which it decodes faster.
fn tidied(text: Str, columns: [Text], optional: [Str]) -> TidySheet {
  var writer = csv.Writer.for_programs(','), lines = List<Size>()
  writer.write_row(columns)
  broken: Broken? = {
    var reader = csv.reader(text, ',')
    names = read_header(edit reader, columns, optional)
    positions = columns.map(name => names.find(name))
    while next_row(edit reader) {
      if reader.row.size != names.size {
        fail csv.ParseError { line: reader.line, kind: :wrong_cell_count }
      }

      for position in positions {
        writer.write_cell(if position is some(at) { trimmed(reader.row[at]) } else { "" })
      }

      writer.end_row()
      lines.push(reader.line)
    }

    none
  } catch e {
    match e {
      Broken(header) => header
      csv.ParseError(row) => Broken { line: row.line, reason: "{row.kind.message()}" }
    }
  }

  TidySheet { text: writer.take_text(), lines, broken }
}

// Returns the names of all of a sheet's columns. Each of the `wanted` has to be there just once,
// or may be left out if it's `optional`.
pub fn read_header(edit reader: csv.Reader, wanted: [Text], optional: [Str]) -> List<Text> {
  var names = List<Text>(), line: Size = 1
  if next_row(edit reader) {
    (names, line) = (reader.row.map(name => trimmed(name).lower_ascii()), reader.line)
  }

  missing = wanted.filter(name => not names.has(name) and not optional.has(name))
  if not missing.is_empty() {
    fail Broken { line, reason: "the header lacks {missing.join(", ")}" }
  }

  repeated = wanted.filter(name => names.count(other => other == name) > 1)
  if not repeated.is_empty() {
    fail Broken { line, reason: "the header repeats {repeated.join(", ")}" }
  }

  names
}

// Moves to the next row that isn't empty, if there's one. A spreadsheet saves an empty row as a
// row of empty cells.
fn next_row(edit reader: csv.Reader) -> Bool {
  while reader.next() {
    if not reader.row.all(cell => cell.is_blank()) { return true }
  }

  false
}

pub fn is_empty_row(row: [u8]) -> Bool {
  var reader = csv.reader(row.utf8() else return false, ',')
  not (next_row(edit reader) catch _ { return false })
}
