// Reads rows of cases.csv into numbers. Nothing here depends on the other rows.
import csv
import time { Date }
import ./calendar { Day, Span }
import ./court { Rulebook }
import ./cutting { Piece }
import ./input { BadRow, Mistakes, Name, read_rows }
import ./names { Key, Names }
import ./packed { Packed, pack }
import ./sweep { Period }

pub data CaseRow {
  case: Name,
  filing: Name,
  rule: Text?,
  start: Date?,
  period: Period?,
  delivery: Text?,
  fixed: Date?,
  answers: Text?,
  counted_from: Text?,
  reset_from: Date?,
}

pub CaseRow is csv.Csv

pub const optional_columns: [Str] = ["counted_from", "reset_from"]

// `filing`, `answers` and `counted_from` are positions among the chunk's names of filings, the
// first of which is empty. A row has a judge's date, a count from `start` or `counted_from`, or
// both.
pub data Row {
  line: Size,
  filing: Size,
  answers: Size,
  counted_from: Size = 0,
  fixed: Day? = none,
  reset_from: Day? = none,
  start: Day? = none,
  method: Size = 0,
  period: Period = 0,
}

pub const max_chunk_rows = 1 << 16

// A row's place is its chunk's number times `max_chunk_rows`, plus its position there.
pub type Place = Size

// The rows of a chunk of the file. Days are stored from `day_zero`, which is just before the
// calendar and stands for none. Lines are stored less their row's position, so that they're all
// the same unless a line is skipped. The last column has the place of the row before it in its
// case, which is its own until the docket sets it.
// `listed` has the rows that were put in.
pub type Rows { pub readonly listed: ProofOnly<List<Row>>, day_zero: Int, table: Packed<columns> }
  claim are_stored(@listed, @day_zero, @table.rows)

const columns = 10
const before_column = columns - 1

spec fn is_stored_day(day: Day?, day_zero: Int, stored: Int) -> Bool {
  if day is some(given) { stored == given - day_zero and stored != 0 } else { stored == 0 }
}

spec fn are_stored(rows: [Row], day_zero: Int, stored: [[Int; columns]]) -> Bool {
  stored.size == rows.size and every at, row in rows {
    stored[at][0] == row.line - at
      and stored[at][1] == row.filing
      and stored[at][2] == row.answers
      and stored[at][3] == row.method
      and is_stored_day(row.start, day_zero, stored[at][4])
      and stored[at][5] == row.period
      and is_stored_day(row.fixed, day_zero, stored[at][6])
      and is_stored_day(row.reset_from, day_zero, stored[at][7])
      and stored[at][8] == row.counted_from
  }
}

pub spec fn Rows.place_before(self, at: Int) -> Int {
  if @table.rows.get(at) is some(stored) { stored[before_column] } else { 0 }
}

pub inline fn Rows.size(self) -> Size {
  claim result == @listed.size

  @table.size
}

pub inline fn Rows.get(self, at: Size) -> Row {
  claim at < @listed.size and result == @listed[at]

  [line, filing, answers, method, start, period, fixed, reset_from, counted_from, _] =
    @table.row(at)
  Row {
    line: line + at,
    filing,
    answers,
    counted_from,
    fixed: if fixed == 0 { none } else { i32(@day_zero + fixed) },
    reset_from: if reset_from == 0 { none } else { i32(@day_zero + reset_from) },
    start: if start == 0 { none } else { i32(@day_zero + start) },
    method,
    period: i32(period),
  }
}

pub inline fn Rows.row_before(self, at: Size) -> Place {
  claim result == @place_before(at)

  @table.get(at, before_column)
}

pub inline fn Rows.set_row_before(edit self, at: Size, before: Place) {
  claim @listed == old @listed
  claim every each in 0..@listed.size {
    @place_before(each) == if each == at { before } else { (old self).place_before(each) }
  }

  @table.set(at, before_column, before)
}

pub inline fn Rows.prefetch(self, at: Size) { @table.prefetch(at) }

// A row's case number ends at `end` in the chunk's `case_numbers`.
pub data CaseKey { end: Size, hash: u64 }

// A chunk, with the names that have yet to be matched with those of the other chunks. `cases` has
// each row's case number.
pub type Chunk {
  pub readonly rows: Rows,
  pub readonly cases: ProofOnly<List<List<u8>>>,
  pub readonly filings: Names,
  pub readonly case_numbers: List<u8>,
  pub readonly case_keys: List<CaseKey>,
  pub readonly mistakes: Mistakes = Mistakes {},
  pub readonly is_broken: Bool = false,
}
  claim @cases.size == @rows.listed.size and are_keys_of(@cases, @case_numbers, @case_keys)
  claim are_filings_of(@rows.listed, @filings)
  claim not (@is_broken and @mistakes.messages.is_empty())

pub inline fn Chunk.into_parts(take self) -> (Rows, Names, List<u8>, List<CaseKey>) {
  Chunk { rows, filings, case_numbers, case_keys, .. } = take self
  (rows, filings, case_numbers, case_keys)
}

pub spec fn key_start(keys: [CaseKey], at: Int) -> Int {
  if keys.get(at - 1) is some(before) { before.end } else { 0 }
}

pub spec fn are_keys_of(cases: [List<u8>], numbers: [u8], keys: [CaseKey]) -> Bool {
  keys.size == cases.size and every at, key in keys {
    key_start(keys, at) <= key.end <= numbers.size
      and numbers[key_start(keys, at)..key.end] == cases[at]
  }
}

// Returns the name at a position among a chunk's filings.
pub spec fn filing_at(filings: Names, position: Int) -> [u8] {
  filings.name_of(filings.listed.get(position) else 0)
}

pub spec fn are_filings_of(rows: [Row], filings: Names) -> Bool {
  filings.size > 0 and filing_at(filings, 0).is_empty() and every row in rows {
    max(row.filing, max(row.answers, row.counted_from)) < filings.size
  }
}

pub data NotUtf8 {}

// Reads any piece, by way of the CSV library.
pub fn decode_chunk(rulebook: Rulebook, header: [u8], piece: Piece) -> Chunk {
  text = concat([header, piece.text]).into_text() else fail NotUtf8 {}
  var builder = ChunkBuilder(rulebook.known, piece), mistakes = Mistakes {}
  is_whole = read_rows<CaseRow>(
    text,
    optional_columns,
    piece.lines_before,
    edit mistakes,
    (take row, line) => builder.add_decoded(rulebook, row, line),
  )

  Chunk { ..builder.finish(), mistakes, is_broken: not is_whole }
}

pub type ChunkBuilder {
  pub readonly listed: ProofOnly<List<Row>> = proof_only([]),
  pub readonly cases: ProofOnly<List<List<u8>>> = proof_only([]),
  pub readonly day_zero: Int,
  pub readonly filings: Names,
  first_place: Place,
  rows: List<[Int; columns]> = [],
  case_numbers: List<u8> = [],
  case_keys: List<CaseKey> = [],
}
  claim are_stored(@listed, @day_zero, @rows) and are_filings_of(@listed, @filings)
  claim @cases.size == @listed.size and are_keys_of(@cases, @case_numbers, @case_keys)
  claim @case_numbers.size == key_start(@case_keys, @case_keys.size)
  claim every position, id in @filings.listed { @filings.number_of(id) == position }

pub fn ChunkBuilder.new(known: Span, piece: Piece) -> ChunkBuilder {
  claim result.listed.is_empty() and result.day_zero < known.first

  first_place = piece.number * max_chunk_rows
  var filings = Names()
  _ = filings.add(Key(""))
  var builder = ChunkBuilder { day_zero: known.first - 1, first_place, filings }
  expected_rows = min(piece.line_breaks + 1, max_chunk_rows)
  builder.rows.reserve(expected_rows)
  builder.case_keys.reserve(expected_rows)
  builder
}

pub inline fn ChunkBuilder.filing_position(edit self, name: Key) -> Size {
  claim result < @filings.size and filing_at(@filings, result) == name.bytes
  claim @listed == old @listed and @cases == old @cases and @day_zero == old @day_zero
  claim @filings.size >= old @filings.size and every position in 0..old @filings.size {
    filing_at(@filings, position) == filing_at(old @filings, position)
  }

  @filings.number(@filings.find(name) else @filings.add(name, @filings.size))
}

pub inline fn ChunkBuilder.add(edit self, case: Key, row: Row) {
  proved require max(row.filing, max(row.answers, row.counted_from)) < @filings.size

  // A day that was stored as 0 would be lost.
  proved require if row.start is some(day) { day > @day_zero }
  proved require if row.fixed is some(day) { day > @day_zero }
  proved require if row.reset_from is some(day) { day > @day_zero }
  claim @listed == old @listed + [row] and @cases == old @cases + [case.bytes]
  claim identical(@filings, old @filings) and @day_zero == old @day_zero

  Row { line, filing, answers, counted_from, method, period, .. } = row
  start = if row.start is some(day) { day - @day_zero } else { 0 }
  fixed = if row.fixed is some(day) { day - @day_zero } else { 0 }
  reset_from = if row.reset_from is some(day) { day - @day_zero } else { 0 }
  at = @rows.size
  before = @first_place + at
  @rows.push([
    line - at,
    filing,
    answers,
    method,
    start,
    period,
    fixed,
    reset_from,
    counted_from,
    before,
  ])
  @case_numbers.extend(case.bytes)
  @case_keys.push(CaseKey { end: @case_numbers.size, hash: case.hash })
  (@listed, @cases) = (proof_only(@listed + [row]), proof_only(@cases + [case.bytes]))
}

fn ChunkBuilder.add_decoded(edit self, rulebook: Rulebook, cells: CaseRow, line: Size) {
  require @day_zero < rulebook.known.first
  claim @day_zero == old @day_zero

  if cells.counted_from is not none
      and (cells.rule, cells.start, cells.period, cells.delivery)
        is not (some(_), none, some(_), some(_)) {
    fail BadRow { message: "give counted_from with rule, period and delivery, and no start" }
  }

  if cells.reset_from is not none and cells.fixed is none {
    fail BadRow { message: "give reset_from only with a fixed date" }
  }

  var row = Row { line, filing: @filing_position(Key(cells.filing)), answers: 0 }
  if cells.answers is some(name) { row.answers = @filing_position(Key(name)) }
  match (cells.rule, cells.start, cells.period, cells.delivery, cells.fixed) {
    (none, none, none, none, some(_)) => {}
    (some(rule), some(start), some(period), some(delivery), _) => {
      row.method = rulebook.find_method(rule, delivery)
      (row.start, row.period) = (rulebook.known_day(start), period)
    }
    (some(rule), none, some(period), some(delivery), _) if cells.counted_from is some(name) => {
      row.method = rulebook.find_method(rule, delivery)
      (row.counted_from, row.period) = (@filing_position(Key(name)), period)
    }
    else => fail BadRow {
      message: "give all of rule, start, period and delivery, or only a fixed date",
    }
  }

  if cells.fixed is some(date) { row.fixed = rulebook.known_day(date) }
  if cells.reset_from is some(date) { row.reset_from = rulebook.known_day(date) }
  @add(Key(cells.case), row)
}

pub fn ChunkBuilder.finish(take self) -> Chunk {
  claim result.rows.listed == old @listed and result.cases == old @cases
  claim identical(result.filings, old @filings)

  ChunkBuilder { listed, cases, day_zero, rows, filings, case_numbers, case_keys, .. } = take self

  // The row before may be as far back as the first place.
  var spare = rows.first() else [0; columns]
  spare[before_column] = 0
  Chunk {
    rows: Rows { listed, day_zero, table: pack(rows, spare: [spare]) },
    cases,
    filings,
    case_numbers,
    case_keys,
  }
}
