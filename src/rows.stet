// Reads rows of cases.csv into numbers. Nothing here depends on the other rows.
import csv
import time { Date }
import ./calendar { Day, Span }
import ./counting { Count }
import ./court { Rulebook }
import ./cutting { Piece }
import ./input { BadRow, Mistakes, Name, read_rows }
import ./names { Key, Names }
import ./packed { Packed, pack }
import ./sweep { Period }

data CaseRow {
  case: Name,
  filing: Name,
  rule: Text?,
  start: Date?,
  period: Period?,
  delivery: Text?,
  fixed: Date?,
  answers: Text?,
}

CaseRow is csv.Csv

// `filing` and `answers` are positions among the chunk's names of filings, the first of which is
// empty. A row has a count, a judge's date or both.
pub data Row { line: Size, filing: Size, answers: Size, count: Count?, fixed: Day? }

// The rows of a chunk of the file. Days are stored from `day_zero`, which is just before the
// calendar and stands for none. Lines are stored less their row's position, so that they're all
// the same unless a line is skipped.
pub type Rows { day_zero: Int, table: Packed<7> }

pub inline fn Rows.size(self) -> Size { @table.size }

pub inline fn Rows.get(self, at: Size) -> Row {
  [line, filing, answers, method, start, period, fixed] = @table.row(at)
  Row {
    line: line + at,
    filing,
    answers,
    count: if start == 0 {
      none
    } else {
      Count { method, start: i32(@day_zero + start), period: i32(period) }
    },
    fixed: if fixed == 0 { none } else { i32(@day_zero + fixed) },
  }
}

pub inline fn Rows.prefetch(self, at: Size) { @table.prefetch(at) }

// A row's case number ends at `end` in the chunk's `case_numbers`.
pub data CaseKey { end: Size, hash: u64 }

// A chunk, with the names that have yet to be matched with those of the other chunks.
pub data Chunk {
  rows: Rows,
  filings: Names,
  case_numbers: List<u8>,
  case_keys: List<CaseKey>,
  mistakes: Mistakes = Mistakes {},
  is_broken: Bool = false,
}

pub data NotUtf8 {}

// Reads any piece, by way of the CSV library.
pub fn decode_chunk(rulebook: Rulebook, header: [u8], piece: Piece) -> Chunk {
  text = concat([header, piece.text]).into_text() else fail NotUtf8 {}
  var builder = ChunkBuilder(rulebook.known, 0), mistakes = Mistakes {}
  is_whole = read_rows<CaseRow>(text, piece.lines_before, edit mistakes, (take row, line) => {
    builder.add_decoded(rulebook, row, line)
  })

  Chunk { ..builder.finish(), mistakes, is_broken: not is_whole }
}

pub type ChunkBuilder {
  day_zero: Int,
  rows: List<[Int; 7]> = [],
  filings: Names,
  case_numbers: List<u8> = [],
  case_keys: List<CaseKey> = [],
}

pub fn ChunkBuilder.new(known: Span, expected_rows: Size) -> ChunkBuilder {
  var builder = ChunkBuilder { day_zero: known.first - 1, filings: Names() }
  _ = builder.filings.add(Key(""))
  builder.rows.reserve(expected_rows)
  builder.case_keys.reserve(expected_rows)
  builder
}

pub inline fn ChunkBuilder.filing_position(edit self, name: Key) -> Size {
  @filings.number(@filings.find(name) else @filings.add(name, @filings.size))
}

pub inline fn ChunkBuilder.add(edit self, case: Key, row: Row) {
  (method, start, period): (Int, Int, Int) = if row.count is some(count) {
    (count.method, count.start - @day_zero, count.period)
  } else {
    (0, 0, 0)
  }

  fixed = if row.fixed is some(day) { day - @day_zero } else { 0 }
  @rows.push([row.line - @rows.size, row.filing, row.answers, method, start, period, fixed])
  @case_numbers.extend(case.bytes)
  @case_keys.push(CaseKey { end: @case_numbers.size, hash: case.hash })
}

fn ChunkBuilder.add_decoded(edit self, rulebook: Rulebook, row: CaseRow, line: Size) {
  count: Count? = match (row.rule, row.start, row.period, row.delivery, row.fixed) {
    (none, none, none, none, some(_)) => none
    (some(rule), some(start), some(period), some(delivery), _) => {
      method = rulebook.find_method(rule, delivery)
      Count { method, start: rulebook.known_day(start), period }
    }
    else => fail BadRow {
      message: "give all of rule, start, period and delivery, or only a fixed date",
    }
  }

  fixed: Day? = if row.fixed is some(date) { rulebook.known_day(date) } else { none }
  filing = @filing_position(Key(row.filing))
  answers = if row.answers is some(name) { @filing_position(Key(name)) } else { 0 }
  @add(Key(row.case), Row { line, filing, answers, count, fixed })
}

pub fn ChunkBuilder.finish(take self) -> Chunk {
  ChunkBuilder { day_zero, rows, filings, case_numbers, case_keys } = take self
  Chunk { rows: Rows { day_zero, table: pack(rows) }, filings, case_numbers, case_keys }
}
