// Writes the cells of a sheet exactly as csv.Writer.for_people would, but in place. It only knows
// what to do with ordinary text, and asks the library about anything that might be a formula.
import csv
import masks
import ./names { Key, Names }

// A row that's being written. After a cell that a spreadsheet could misread, all are quoted.
pub type SheetRow { quotes_all: Bool }

const block = 32

fn new_writer(first: csv.ColumnFormat = :words) -> csv.Writer {
  csv.Writer.for_people(',', [first])
}

const months: List<Text> = [
  "january", "february", "march", "april", "may", "june",
  "july", "august", "september", "october", "november", "december",
]

const digits_and_separators = ascii_set("0123456789-/., ")

// A spreadsheet would turn a name such as 27-0012 or DEC-2026 into a date, unless it's marked.
// :words misses the second kind, and :codes would mark CV-101 as well.
fn format_of(name: [u8]) -> csv.ColumnFormat {
  word = name.trim_chars(digits_and_separators)
  is_month = word.size >= 3
    and months.any(month => month.bytes.first_items(word.size).equals_no_case_ascii(word))
  if is_month { :codes } else { :words }
}

// A column of case numbers, filings or citations, with a name for each row. Only the library knows
// which of them look like numbers, so it's asked about them together, and about each just once.
pub type NameCells { text: Text, starts: List<Size>, positions: List<Size> }

pub fn NameCells.new(names: [[u8]]) -> NameCells {
  var seen = Names(names.size)
  var distinct = List<[u8]>()
  var positions = List<Size>.filled(names.size, 0)
  for at, name in names {
    key = Key(name)
    positions[at] = seen.number(seen.find(key) else seen.add(key, distinct.size))
    if positions[at] == distinct.size { distinct.push(name) }
  }

  var text = "", starts: List<Size> = [0]
  for alike in distinct.chunks_by(name => format_of(name)) {
    var writer = new_writer(format_of(alike[0]))
    for name in alike {
      writer.write_cell(name.utf8() else panic("a name is text"))
      writer.write_cell("0")
      writer.end_row()
      starts.push(text.size + writer.pending_bytes())
    }

    text.add(writer.take_text())
  }

  NameCells { text, starts, positions }
}

// Returns a row's cell as it would be if it came first, and the row that it would begin.
inline fn NameCells.get(self, at: Size) -> ([u8], SheetRow) {
  position = @positions[at]
  without_probe(@text.bytes[@starts[position]..@starts[position + 1] - 2])
}

// Adds one of the cells, to begin a row.
pub inline fn NameCells.begin_row(self, edit out: List<u8>, at: Size) -> SheetRow {
  (cell, row) = @get(at)
  out.extend(cell)
  row
}

// Adds one of the cells, later in a row.
pub inline fn SheetRow.add_name(edit self, edit out: List<u8>, names: NameCells, at: Size) {
  (cell, alone) = names.get(at)
  lacks_quotes = @quotes_all and cell[0] != '"'
  out.push(',')
  if lacks_quotes { out.push('"') }
  out.extend(cell)
  if lacks_quotes { out.push('"') }
  @quotes_all = @quotes_all or alone.quotes_all
}

// The library is given a 0 after each cell, to see whether it has begun to quote everything.
fn without_probe(line: [u8]) -> ([u8], SheetRow) {
  quotes_all = line[line.size - 1] == '"'
  (line[..line.size - if quotes_all { 4 } else { 2 }], SheetRow { quotes_all })
}

// Adds a cell that's empty, or that begins with a letter or digit and has no comma or sign in it.
pub inline fn SheetRow.add_safe(self, edit out: List<u8>, write: fn(edit List<u8>)) {
  out.push(',')
  if @quotes_all { out.push('"') }
  write(edit out)
  if @quotes_all { out.push('"') }
}

// Adds a cell that isn't empty, and has no control characters.
pub inline fn SheetRow.add(edit self, edit out: List<u8>, write: fn(edit List<u8>)) {
  out.push(',')
  start = out.size
  write(edit out)
  @finish_cell(edit out, start)
}

simd fn SheetRow.finish_cell(edit self, edit out: List<u8>, start: Size) {
  require 0 < start < out.size

  end = out.size
  out.extend([u8('x'); block])
  var commas: u32 = 0, doubts: u32 = 0
  for at in start..end by block {
    bytes = out[at - 1..at + block]
    commas |= masks.bitmask_x32(k => bytes[k + 1] == ',')
    doubts |= masks.bitmask_x32(k => is_doubtful(bytes[k], bytes[k + 1]))
  }

  // A file that begins with ID is taken for another format.
  has_odd_start = not is_alphanumeric(out[start]) or out[start..start + 2] == "ID".bytes
  if doubts != 0 or has_odd_start or out[end - 1] == ' ' {
    out.truncate(end)
    @ask_library(edit out, start)
  } else if commas != 0 or @quotes_all {
    out.copy_items(start, start + 1, end - start)
    out[start] = '"'
    out[end + 1] = '"'
    out.truncate(end + 2)
  } else {
    out.truncate(end)
  }
}

inline fn is_alphanumeric(byte: u8) -> Bool { (byte -% '0' < 10) | ((byte | 0x20) -% 'a' < 26) }

// Beyond the Latin letters there are more signs, such as a full-width =. 0xa0 may be a no-break
// space.
inline fn is_doubtful(before: u8, byte: u8) -> Bool {
  (byte == '"')
    | (byte == ';')
    | (byte == '=')
    | (byte == '@')
    | (byte == '+')
    | (byte > 0xc5)
    | (byte == 0xa0)
    | ((byte == '-') & (not is_alphanumeric(before)))
}

fn SheetRow.ask_library(edit self, edit out: List<u8>, start: Size) {
  var writer = new_writer()
  (lead, lead_size) = if @quotes_all { ("(", 4) } else { ("x", 2) }
  writer.write_cell(lead)
  writer.write_cell(out[start..].utf8() else panic("a cell is text"))
  writer.write_cell("0")
  line = writer.take_text()
  (cell, row) = without_probe(line.bytes[lead_size..line.size - 2])
  out.truncate(start)
  out.extend(cell)
  self = row
}
