// What the readers of the clerks' files have in common.
import csv
import unicode

// Names are printed in notices, where a line break or a page break could pass for the court's own.
pub type Name = Text where is_name(it), "can't be blank or have control characters"

pub fn is_name(text: Str) -> Bool {
  not unicode.trim(text).is_empty() and not text.chars.any(char => char.is_unsafe_to_print())
}

// All that's wrong with one file, so that it can be mended in one go.
pub data Mistakes { messages: List<Text> = [] }

pub fn Mistakes.add(edit self, line: Int, message: Str) {
  claim not @messages.is_empty()

  @messages.push("line {line}: {message}")
}

pub fn Mistakes.fail_if_any(take self) {
  if not @messages.is_empty() { fail self }
}

// Why one row is refused.
pub data BadRow { message: Text }

// Passes each row of a CSV file to `handle`, with its line number. It carries on past a bad row,
// and then fails with all of them.
pub fn each_row<T: csv.Csv + Owned>(text: Str, handle: fn(take T, Size) fails BadRow) {
  var mistakes = Mistakes {}
  _ = read_rows<T>(text, 0, edit mistakes, handle)
  mistakes.fail_if_any()
}

// The same for a header and a piece of its file, which comes after `lines_before` other lines.
// Returns false if it had to stop, so that the rest of the file can't be read either.
pub fn read_rows<T: csv.Csv + Owned>(
  text: Str,
  lines_before: Size,
  edit mistakes: Mistakes,
  handle: fn(take T, Size) fails BadRow,
) -> Bool {
  claim result or not mistakes.messages.is_empty()

  (line, reason) = read_until_broken<T>(text, lines_before, edit mistakes, handle) else return true
  mistakes.add(line, reason)
  false
}

// Returns the line at which it had to stop, and why.
fn read_until_broken<T: csv.Csv + Owned>(
  text: Str,
  lines_before: Size,
  edit mistakes: Mistakes,
  handle: fn(take T, Size) fails BadRow,
) -> (Int, Text)? {
  {
    var reader = reader_of(text)
    missing = csv.column_names<T>().filter(name => not reader.names.has(name))
    if not missing.is_empty() { return (1, "the header lacks {missing.join(", ")}") }

    while reader.next() {
      // Spreadsheets often end with rows of empty cells.
      if reader.row.all(cell => cell.is_blank()) { continue }
      row = reader.decode<T>(csv.RecordOptions { trim_cells: true }) catch e {
        hint = if e.hint.is_empty() { "" } else { " ({e.hint})" }
        mistakes.add(lines_before + e.line, "{e.column} {e.message}{hint}")
        continue
      }

      line = lines_before + reader.line
      handle(row, line) catch e { mistakes.add(line, e.message) }
    }
  } catch broken {
    return (lines_before + broken.line, "{broken.kind.message()}")
  }

  none
}

pub fn reader_of(text: Str) -> csv.Reader {
  var reader = csv.named_reader(text, ',')
  reader.rename_columns(name => name.trim().lower_ascii())
  reader
}
