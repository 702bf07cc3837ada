// The quick way to read a chunk, for rows that are right and are written in the usual way. It
// gives up on any other chunk, and leaves that to `rows.decode_chunk`, which also words mistakes.
import csv
import time { Date }
import ./calendar { Day, Span, date_of, day_of }
import ./court { Rulebook }
import ./cutting { Piece }
import ./input { is_name, read_header, trimmed }
import ./names { Key, Names, first_id }
import ./rows { CaseRow, Chunk, ChunkBuilder, Row, optional_columns }
import ./splitting { Cells, cells_of }
import ./sweep { Period }

// Where each cell is in a row.
data Layout {
  columns: Size,
  case: Size,
  filing: Size,
  rule: Size,
  start: Size,
  period: Size,
  delivery: Size,
  fixed: Size,
  answers: Size,
  counted_from: Size?,
  reset_from: Size?,
}

data Month { first: Day, days: u8 }

// A rule's number is its position in `deliveries`, and a delivery's number is its method.
pub type Scanner {
  layout: Layout,
  header_lines: Size,
  rules: Names,
  deliveries: List<Names>,
  known: Span,
  first_year: Int,
  months: List<Month>,
}

// Returns none if there's something wrong with the header.
pub fn scanner_for(rulebook: Rulebook, header: [u8]) -> Scanner? {
  var reader = csv.reader(try header.utf8(), ',')
  names = read_header(edit reader, csv.column_names<CaseRow>(), optional_columns) catch _ {
    return none
  }

  layout = Layout {
    columns: names.size,
    case: try names.find("case"),
    filing: try names.find("filing"),
    rule: try names.find("rule"),
    start: try names.find("start"),
    period: try names.find("period"),
    delivery: try names.find("delivery"),
    fixed: try names.find("fixed"),
    answers: try names.find("answers"),
    counted_from: names.find("counted_from"),
    reset_from: names.find("reset_from"),
  }

  var rules = Names(), deliveries = List<Names>()
  for rule, by_delivery in rulebook.positions {
    if not is_tidy_name(rule) { continue }
    var methods = Names()
    for delivery, method in by_delivery {
      if is_tidy_name(delivery) { _ = methods.add(Key(delivery), method) }
    }

    _ = rules.add(Key(rule), deliveries.size)
    deliveries.push(methods)
  }

  known = rulebook.known
  first_year: Int = date_of(known.first).year
  months = List.filled_by(12 * (date_of(known.last).year - first_year + 1), at => {
    first = Date.of(first_year + at / 12, 1 + at % 12, 1) else panic("every month has a first day")
    Month { first: day_of(first), days: u8(first.with_day(31).day) }
  })

  header_lines = header.count(byte => byte == '\n')
  Scanner { layout, header_lines, rules, deliveries, known, first_year, months }
}

// Whether a cell is a name, and has no spaces around it to drop.
fn is_tidy_name(cell: [u8]) -> Bool {
  cell.utf8() is some(text) and is_name(text) and trimmed(text) == text
}

pub fn Scanner.scan(self, piece: Piece) -> Chunk? {
  cells = try cells_of(piece.text, piece.line_breaks, @layout.columns)
  if not cells.is_printable and piece.text.utf8() is none { return none }

  var builder = ChunkBuilder(@known, piece)
  first_line = @header_lines + piece.lines_before + 1
  for at in 0..cells.rows {
    first = at * @layout.columns
    case = key_in(cells, first + @layout.case)
    if case.bytes.is_empty() or case.bytes[0] == ' ' or case.bytes[case.bytes.size - 1] == ' ' {
      return none
    }

    if not cells.is_printable and not is_tidy_name(case.bytes) { return none }
    filing = builder.filing_position(key_in(cells, first + @layout.filing))
    answers = builder.filing_position(key_in(cells, first + @layout.answers))
    if filing == 0 { return none }

    fixed_cell = bytes_in(cells, first + @layout.fixed)
    fixed: Day? = if fixed_cell.is_empty() { none } else { try @day_in(fixed_cell) }
    var row = Row { line: first_line + at, filing, answers, fixed }
    if @layout.counted_from is some(column) {
      row.counted_from = builder.filing_position(key_in(cells, first + column))
    }

    if @layout.reset_from is some(column) and not bytes_in(cells, first + column).is_empty() {
      if fixed is none { return none }
      row.reset_from = try @day_in(bytes_in(cells, first + column))
    }

    if fixed is none or row.counted_from != 0 or not @lacks_count(cells, first) {
      methods = @deliveries[@rules.number(try @rules.find(key_in(cells, first + @layout.rule)))]
      row.method = methods.number(try methods.find(key_in(cells, first + @layout.delivery)))
      row.period = try period_in(cells, first + @layout.period)
      start = bytes_in(cells, first + @layout.start)
      if row.counted_from == 0 {
        row.start = try @day_in(start)
      } else if not start.is_empty() {
        return none
      }
    }

    builder.add(case, row)
  }

  // Each name of a filing is checked once. The first is the empty one.
  chunk = builder.finish()
  for id in chunk.filings.ids(chunk.filings.after(first_id)) {
    if not is_tidy_name(chunk.filings.name(id)) { return none }
  }

  chunk
}

inline fn bytes_in(cells: Cells, at: Size) -> [u8] {
  (from, to) = cells.range(at)
  cells.text[from..to]
}

inline fn key_in(cells: Cells, at: Size) -> Key {
  (from, to) = cells.range(at)
  Key.within(cells.text, from, to)
}

inline fn Scanner.lacks_count(self, cells: Cells, first: Size) -> Bool {
  bytes_in(cells, first + @layout.rule).is_empty()
    and bytes_in(cells, first + @layout.start).is_empty()
    and bytes_in(cells, first + @layout.period).is_empty()
    and bytes_in(cells, first + @layout.delivery).is_empty()
}

const zeros: u64 = 0x3030_3030_3030_3030

// `word` has had the code of 0 taken from each byte.
inline fn are_digits(word: u64) -> Bool {
  (((word +% 0x7676_7676_7676_7676) | word) & 0x8080_8080_8080_8080) == 0
}

// Makes each pair of digits into a number, in the low byte of its 16 bits.
inline fn pairs_in(digits: u64) -> u64 { (digits *% 10 +% (digits >> 8)) & 0x00ff_00ff_00ff_00ff }

// Reads a date such as 2027-01-14 that's within the calendar.
inline fn Scanner.day_in(self, cell: [u8]) -> Day? {
  if cell.size != 10 or cell[4] != '-' or cell[7] != '-' { return none }
  digits = (u64(cell.load_le32(0))
      | (u64(cell.load_le16(5)) << 32)
      | (u64(cell.load_le16(8)) << 48))
    ^ zeros
  if not are_digits(digits) { return none }
  pairs = pairs_in(digits)
  year = 100 * Int(pairs & 0xff) + Int((pairs >> 16) & 0xff)
  (month_number, day_number) = (Int((pairs >> 32) & 0xff), Int(pairs >> 48))
  if not 1 <= month_number <= 12 { return none }
  month = try @months.get(12 * (year - @first_year) + month_number - 1)
  day = month.first + day_number - 1
  if 1 <= day_number <= month.days and @known.first <= day <= @known.last { i32(day) } else { none }
}

// The number of digits is hard to predict, so up to four are read without a loop.
inline fn period_in(cells: Cells, at: Size) -> Period? {
  (from, to) = cells.range(at)
  if not 1 <= to - from <= 4 or from + 4 > cells.text.size {
    return Period.of(try cells.text[from..to].parse_digits(10))
  }

  digits = u64((cells.text.load_le32(from) ^ u32.wrap(zeros)) <<% (8 * (4 - (to - from))))
  if not are_digits(digits) { return none }
  pairs = pairs_in(digits)
  i32(100 * (pairs & 0xff) + ((pairs >> 16) & 0xff))
}
