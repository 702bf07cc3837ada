// Reads rows of cases.csv into numbers. Nothing here depends on the other rows.
import csv
import time { Date }
import ./calendar { Day, Span }
import ./court { Rulebook }
import ./cutting { Piece }
import ./input { BadRow, Mistakes, Name, read_rows }
import ./names { Key, Names }
import ./packed { Packed, pack }
import ./sweep { Period }

data CaseRow {
  case: Name,
  filing: Name,
  rule: Text?,
  start: Date?,
  period: Period?,
  delivery: Text?,
  fixed: Date?,
  answers: Text?,
}

CaseRow is csv.Csv

// `filing` and `answers` are positions among the chunk's names of filings, the first of which is
// empty. A row has a judge's date, a count from `start`, or both.
pub data Row {
  line: Size,
  filing: Size,
  answers: Size,
  fixed: Day? = none,
  start: Day? = none,
  method: Size = 0,
  period: Period = 0,
}

pub const max_chunk_rows = 1 << 16

// A row's place is its chunk's number times `max_chunk_rows`, plus its position there.
pub type Place = Size

// The rows of a chunk of the file. Days are stored from `day_zero`, which is just before the
// calendar and stands for none. Lines are stored less their row's position, so that they're all
// the same unless a line is skipped. The last column is a link to a place, at first the row's own.
pub type Rows { day_zero: Int, table: Packed<8> }

const link_column = 7

pub inline fn Rows.size(self) -> Size { @table.size }

pub inline fn Rows.get(self, at: Size) -> Row {
  [line, filing, answers, method, start, period, fixed, _] = @table.row(at)
  Row {
    line: line + at,
    filing,
    answers,
    fixed: if fixed == 0 { none } else { i32(@day_zero + fixed) },
    start: if start == 0 { none } else { i32(@day_zero + start) },
    method,
    period: i32(period),
  }
}

pub inline fn Rows.link(self, at: Size) -> Place { @table.get(at, link_column) }

pub inline fn Rows.set_link(edit self, at: Size, earlier: Place) {
  @table.set(at, link_column, earlier)
}

pub inline fn Rows.prefetch(self, at: Size) { @table.prefetch(at) }

// A row's case number ends at `end` in the chunk's `case_numbers`.
pub data CaseKey { end: Size, hash: u64 }

// A chunk, with the names that have yet to be matched with those of the other chunks.
pub data Chunk {
  rows: Rows,
  filings: Names,
  case_numbers: List<u8>,
  case_keys: List<CaseKey>,
  mistakes: Mistakes = Mistakes {},
  is_broken: Bool = false,
}

pub data NotUtf8 {}

// Reads any piece, by way of the CSV library.
pub fn decode_chunk(rulebook: Rulebook, header: [u8], piece: Piece) -> Chunk {
  text = concat([header, piece.text]).into_text() else fail NotUtf8 {}
  var builder = ChunkBuilder(rulebook.known, piece), mistakes = Mistakes {}
  is_whole = read_rows<CaseRow>(text, piece.lines_before, edit mistakes, (take row, line) => {
    builder.add_decoded(rulebook, row, line)
  })

  Chunk { ..builder.finish(), mistakes, is_broken: not is_whole }
}

pub type ChunkBuilder {
  day_zero: Int,
  first_place: Place,
  rows: List<[Int; 8]> = [],
  filings: Names,
  case_numbers: List<u8> = [],
  case_keys: List<CaseKey> = [],
}

pub fn ChunkBuilder.new(known: Span, piece: Piece) -> ChunkBuilder {
  first_place = piece.number * max_chunk_rows
  var builder = ChunkBuilder { day_zero: known.first - 1, first_place, filings: Names() }
  _ = builder.filings.add(Key(""))
  expected_rows = min(piece.line_breaks + 1, max_chunk_rows)
  builder.rows.reserve(expected_rows)
  builder.case_keys.reserve(expected_rows)
  builder
}

pub inline fn ChunkBuilder.filing_position(edit self, name: Key) -> Size {
  @filings.number(@filings.find(name) else @filings.add(name, @filings.size))
}

pub inline fn ChunkBuilder.add(edit self, case: Key, row: Row) {
  Row { line, filing, answers, method, period, .. } = row
  start = if row.start is some(day) { day - @day_zero } else { 0 }
  fixed = if row.fixed is some(day) { day - @day_zero } else { 0 }
  at = @rows.size
  @rows.push([line - at, filing, answers, method, start, period, fixed, @first_place + at])
  @case_numbers.extend(case.bytes)
  @case_keys.push(CaseKey { end: @case_numbers.size, hash: case.hash })
}

fn ChunkBuilder.add_decoded(edit self, rulebook: Rulebook, cells: CaseRow, line: Size) {
  var row = Row { line, filing: @filing_position(Key(cells.filing)), answers: 0 }
  match (cells.rule, cells.start, cells.period, cells.delivery, cells.fixed) {
    (none, none, none, none, some(_)) => {}
    (some(rule), some(start), some(period), some(delivery), _) => {
      row.method = rulebook.find_method(rule, delivery)
      (row.start, row.period) = (rulebook.known_day(start), period)
    }
    else => fail BadRow {
      message: "give all of rule, start, period and delivery, or only a fixed date",
    }
  }

  if cells.fixed is some(date) { row.fixed = rulebook.known_day(date) }
  if cells.answers is some(name) { row.answers = @filing_position(Key(name)) }
  @add(Key(cells.case), row)
}

pub fn ChunkBuilder.finish(take self) -> Chunk {
  ChunkBuilder { day_zero, rows, filings, case_numbers, case_keys, .. } = take self

  // A link may lead as far back as the first place.
  var spare = rows.first() else [0; 8]
  spare[link_column] = 0
  Chunk {
    rows: Rows { day_zero, table: pack(rows, spare: [spare]) },
    filings,
    case_numbers,
    case_keys,
  }
}
